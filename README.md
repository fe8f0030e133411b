# Ruling Out the Causes

An investigation tree for a space probe's software team. The lead draws the explanations for a fault, engineers attach evidence to the causes at the tips, and the lead rules on each cause. The app carries her rulings up the tree, shows which explanations survive, and ranks the open causes by how much disproving each would close. A ruling is marked for another look when evidence arrives that she hadn't seen, on its cause or on a broader one above it. Where rival explanations need the same cause, she can share it between them. It then has a box in each place, and one record. Where one finding speaks to several causes, its author can use it on each, for or against. It stays one finding, and is withdrawn from all of them together.

Anyone on the team can try a what-if, search the evidence, read the history and print a report. NOTES.md has who may do what, and the rules.

## Starting it
    stet run --watch

Open http://127.0.0.1:8081 and create an account. With no mail settings, the code that it would mail you is printed in the terminal. Then press **Open an example**, or open an investigation of your own and add people on its Team screen. In an investigation, `/` finds a branch.

`stet build` writes the whole app to tmp/main, which serves port 8080. It starts with no settings, but nobody can join until it has a way to send mail. To have it print the mail instead, run `SMTP=log tmp/main`.

`stet prove` proves the claims, and `stet test --scripts` runs the tests. These need Node 22.15 or later, and the page's tests need Chromium.

## What's proved
### What the team is shown
For a tree of any shape, with or without a what-if (share/board_meaning.stet has the exact words):
- The board that the page is sent has the saved tree, and one tally for each cause, however many places it has, and nothing else. A tally has the latest ruling, with the title that it was saved with if the cause now has another. It counts the findings that were attached to the cause or used on it, by which way they point there, unless they've been withdrawn. It's marked just when an entry on its cause, or on any explanation above any of its places, is numbered beyond what the lead had seen. A use is such an entry, and so is the withdrawal of a finding that was used there.
- Wherever one list of evidence has a finding, it has the same words, link, file, author and date, and is struck out just if it's been withdrawn.
- Each branch gets one box. A cause stands as it was last ruled, at every place. An explanation that needs all of its branches falls just when any one falls, and one that needs just one falls just when all do. Confirmations carry up likewise, and an undecided box "no longer matters" just when something above it has fallen. Such a box is in doubt just when it would be in play if every marked ruling were open.
- Any two boxes of one cause have the same tally and standing. That they have the same title and notes rests on a check, below. A box is shared just when its cause has another, and "no longer matters here" just when it no longer matters but another is in play.
- For a box that no longer matters, the answer that settling its cause would change nothing is given just when none of its places is in play, or would be if every marked ruling were open.
- If the rulings are right, nothing true is shown as ruled out, and nothing false as confirmed. If only marked rulings are wrong, every box that they wrongly rule out or confirm carries a warning, and a box that "no longer matters" with no warning really is false, or is under an explanation that is. These are about the real rulings, and not a what-if.
- The ranking has each undecided cause that's still in play at any place, once. Each one's figure is the number of boxes that are in play now, and wouldn't be if it were ruled out everywhere. The largest come first, and ties are in the tree's order, each by its first box in play.

These stop at the values that the page is handed to draw, so that each screen shows the warnings is only tested. They cover calls that return, and that the walks of a tree always end isn't proved. Which evidence each screen lists, which way it's shown to point, its other branches, the old titles on those lists and on the rulings, what the forms to withdraw, reword, share and remove say, which box a link leads to, the order of the boxes, the number of unseen entries, the places in the ranking, the totals, the list of survivors and the sentences about what a change does are only tested.

### What can be saved
For every mutation, including any that's added later (src/rules.stet):
- Only the lead makes rulings, draws the tree, chooses the team, concludes and reopens. Anyone else can only leave the team, or as an engineer take over from a lead who's recorded as disabled. The lead stays on the team. That she's shown whom she's adding, when she copies a team, is only tested.
- Only the lead and the engineers attach evidence, each in their own name. Only a finding's author withdraws it, or uses it on another cause.
- Findings, their uses and rulings are only added to causes. A use has no words of its own, and can't be withdrawn alone. A finding isn't used if it was already withdrawn, or already on that cause. That a use stores no second copy of the file is only tested.
- Evidence, its files, rulings and the history are never changed or erased. Each new entry and ruling is saved under its own number, which is from 1 to how many there are, and with the title that its branch then has.
- Redrawing, which includes sharing, never takes the last place from a branch that has evidence or a ruling. A cause that's ruled out, confirmed or marked gets no branches, and the same evidence bears on it afterward, so no redrawing clears a cause's mark.
- No ruling can claim to have seen evidence that hasn't arrived, so new evidence is numbered beyond what any earlier ruling had seen. That the page reports truly what the lead was shown, that a ruling is refused if redrawing has changed that meanwhile, and that it's saved as she sent it, are only tested.
- No finding or use is added beyond E2000, and no ruling beyond the 2,000th. That a finding is withdrawn at most once, and that an investigation within those limits can always be read, are only tested.
- Nobody concludes while the ruling on any cause is marked, and a concluded investigation's tree, evidence and rulings don't change.
- Each change to an investigation adds to its history, in the name of whoever made it. What the history says is only tested.

These are about changes, and each is also checked as a change is saved. Of rows that are already on disk, a start only checks that each lead is on her team, and that each row belongs to its investigation. A server that refused everything would keep these rules too, so see below for the test that it doesn't.

### Who can see it
- Any query or mutation, including one that's added later, can only look inside an investigation's tree, evidence, files, rulings, conclusion and history by way of a seat on its team. The same goes for who is on that team and who leads it.
- Each of today's queries and mutations that names an investigation gives someone outside its team the same refusal, whatever is saved and whether or not it exists (src/outsiders.stet).

That doesn't stop new code from counting an investigation's rows, seeing that it has a conclusion, or giving someone a seat in an unsaved copy of the data and looking through that. That no code does is only tested. So are the refusals of a file's download and of copying another investigation's team, and that nothing leaks into replies about someone's own investigations.

The proofs take Stet's store and its sign-in on trust.

## What's checked on every change
A change is refused if it would leave a tree with a loop or a stray branch, or beyond its limits. The same goes for a shared cause that has something under it, stands twice directly under one explanation, or has another title or notes at one of its places. That this check finds just those is proved. A change is also refused if anyone but staff sets someone else's name, or records that an account is disabled.

## What's only tested
Everything that the page draws, and that the allowed things work at all.
- share/plain_model.tests is a slow model of an investigation. Random investigations, with shared causes and used findings, are compared with it box by box, with their rankings, ties and totals. src/whole_story.tests plays random ones on the real server, with crashes, and expects it to accept and refuse just the calls that the model does. Those calls are all the lead's.
- The scenes in src/ run the real page against the real server, with stale screens, races, lost replies and crashes.
- src/access.tests tries every route as outsiders and as people who have left, looks for leaks of evidence and of who is on a team, and searches for a call that breaks a rule. Its general test reports that it can't try adding people, or some of concluding and reopening, as someone who has left, so a scene there does.
- src/warnings.tests reads the warning beside every status on the tree's screens and the report, in eight random investigations.
- src/rewording.tests reads the old title wherever a finding or a ruling is shown, after six random series of rewordings.
- src/sharing.tests and src/places.tests have set cases for shared causes, on the server and on every screen.
- src/reuse.tests and src/reuse_screens.tests have those for a finding that's used on other causes.
- src/state.tests breaks each rule on purpose.
- That the diagram brings a selected box into sight, and never moves to where there's no box, is tested by measuring the boxes in the browser, on set trees and on eight random ones of up to 300 boxes.
- test/largest_tree.py, test/most_shared.py, test/most_used.py and test/longest_record.py run the largest tree, the most places, the most uses, and the most findings and rulings through the built server. slow/fullest_investigation.py reaches every limit at once, with the longest texts, on one cause, above every cause, with causes shared at every level, and with findings used on every cause. It takes minutes, so run it by hand when a limit changes. The page hasn't been tried with that much.

The page has only been tried in Chromium.

## Finding your way
- share/ has the reasoning, which both sides use. Start at logic.stet. share/proofs/ has only steps for the prover.
- src/ is the server. state.stet has what's saved, rules.stet its rules, and access.stet who may do what.
- site/ is the page, which starts at src/app.stet. package.stet limits what each side can reach.

The page uses Stet's data table, tree view, zoomable, dialogs, menus, tabs, tooltips, shortcuts, combobox and MultiSelect. It leaves these:
- `Panes`, since the panes have to stack on a phone without closing an open form. It uses their divider.
- The upload queue and drop zone, since a file is saved in one step with its evidence. It uses their progress.
- Sortable lists, since the tree view moves branches, and toasts, since each change shows where it's made.

## Accounts
Anyone can join, with a code that's mailed to their address, unless share/joining.stet says otherwise. Staff can invite members and disable them. Admins also give roles, and can demote or disable each other.

## Putting it online
**Joining has to be closed wherever strangers can reach the server.** It's open as shipped, which only suits a team's own network. Anyone who joins can take a colleague's name, learn whether an address has an account, and add people to thousands of investigations without asking them. There's no limit on one account's calls or saved text either, so one can fill the server's memory or disk.

To close it, set `anyone_may_join` to false in share/joining.stet, and make the release after that. Set ADMIN_EMAIL and ADMIN_PASSWORD, sign in as that admin, and invite everyone else from the People screen. Accounts that were made earlier still work, so disable any there that you don't know.

Stet's pages are experimental, and `stet doc KNOWN.pages` lists their known bugs.

After changing a saved type, run `stet accept` and commit saved/. For a hosting service, run `stet release --verify --target x86_64-linux-gnu` and then `stet deploy docker`, which adds a Dockerfile and out/backup. Ship everything in out/, and give it these settings. `stet doc DEPLOY BACKUPS` has the rest.
- HOST=0.0.0.0 serves other machines, and PORT is 8080 by default. HOSTS lists the names that people call it by, separated by commas, such as notes.example.com or a router's nas.lan or nas.fritz.box. The server refuses any other, apart from an address or a local name such as localhost.
- STET_BEHIND_PROXY=https says that a proxy in front of it handles TLS. With no proxy, as on a local network, set it to `none`. Passwords and cookies then travel unencrypted.
- DATA is the folder that it saves in, which has to be on a disk that lasts. After the first start, set DATA_THERE=1, so that it won't start empty if that disk is missing. Back it up with `out/backup --from FOLDER --to NEW_FOLDER`, and never with cp.
- ADMIN_EMAIL and ADMIN_PASSWORD add an admin. Use an address that's yours, since its mail can reset the password. If no admin can sign in, a new address adds another.
- SMTP is the mail relay's HOST:PORT, and SMTP_LOGIN is user:password@HOST if it needs a login. MAIL_FROM is the sender's address, and SITE_URL is where a mail's links lead.
