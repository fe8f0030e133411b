# Ruling Out the Causes

An investigation tree for a space probe's software team. The lead draws the explanations for a fault, engineers attach evidence to the causes at the tips, and the lead rules on each cause. The app carries her rulings up the tree, shows which explanations survive, and ranks the open causes by how much disproving each would close. A ruling is marked for another look when evidence arrives that she hadn't seen, on its cause or on a broader one above it. Where rival explanations need the same cause, she can share it between them. It then has a box in each place, and one record. Where one finding speaks to several causes, its author can use it on each, for or against. It stays one finding, and is withdrawn from all of them together.

Anyone on the team can try a what-if, search the evidence, read the history and print a report. NOTES.md has who may do what, and the rules.

## Starting it
    stet run --watch

Open http://127.0.0.1:8081 and create an account. With no mail settings, the code that it would mail you is printed in the terminal. Then press **Open an example**, or open an investigation of your own and add people on its Team screen. In an investigation, `/` finds a branch.

`stet build` writes the whole app to tmp/main, which serves port 8080. It starts with no settings, but nobody can join until it has a way to send mail. To have it print the mail instead, run `SMTP=log tmp/main`.

`stet prove` proves the claims, and `stet test --scripts` runs the tests. These need Node 22.15 or later, and the page's tests need Chromium.

## What's proved
### What the team is shown
These hold for a tree of any shape. share/board_meaning.stet has the exact words.
- The page is sent the saved tree, and each cause's latest ruling. If the cause has been reworded since, that comes with the title that it was made under.
- A listed ruling is said to have changed notes just when its cause's notes differ from those that it was saved with. An older one that was saved without them never is.
- A cause's for and against count the findings that were attached to it or used on it, by which way they point there. Withdrawn ones aren't counted.
- A ruling is marked just when there's evidence that's newer than the newest the lead had seen, on its cause or on an explanation above any of its places. A use counts as evidence, and so does a withdrawal, on every branch that its finding is on. Older evidence that a move or a sharing brings to a kept-open cause doesn't mark it.
- A finding is struck out just if it's been withdrawn. If a list gives it for several causes, it has the same words, link, file, author and date for each.
- Each branch gets one box, and a cause stands as it was last ruled. An explanation that needs all of its branches falls just when any one falls, and one that needs just one falls just when all do. Confirmations carry up likewise.
- An undecided box "no longer matters" just when something above it has fallen. It's then "In doubt" just when it would be in play if every marked ruling were open.
- All the boxes of a shared cause have the same ruling, mark and counts. A box says "Shared" just when its cause has another, and "No longer matters here" just when it no longer matters but another is in play.
- The ranking has each undecided cause that's in play at any place, once. Its figure is the number of boxes that would leave play if it were ruled out everywhere. The largest come first, and ties are in the tree's order.
- No two branches are given the same name for lists such as the ranking and the Evidence screen's filter, whatever their titles are.

The boxes and the ranking follow those rules during a what-if too. These three are only about the real rulings:
- If the rulings are right, nothing true is shown as ruled out, and nothing false as confirmed.
- If only marked rulings are wrong, every box that they wrongly rule out or confirm carries a warning. A box that "no longer matters" with no warning really is false, or is under an explanation that is.
- A cause that no longer matters is said to be one whose settling "would change nothing" just when none of its places is in play, or would be if every marked ruling were open.

The proofs stop at the values that the page is handed, and don't say that working them out always ends. These are only tested:
- That each screen draws those values, including the warnings.
- Which evidence a screen lists, which way it's shown to point, and its other branches.
- The old titles in the lists of evidence and of rulings.
- That every branch gets a name, what that says, and that filtering by it lists only that cause's evidence.
- The totals, the list of survivors, the number of unseen entries, the order of the boxes, and which causes share a place in the ranking.
- What the forms and the history say, and which box a link leads to.

### What can be saved
These hold for every change, including any kind that's added later (src/rules.stet):
- Only the lead makes rulings, draws the tree, chooses the team, concludes and reopens, and she stays on the team. Anyone else can leave it. An engineer can take over once staff have recorded her as disabled, even if he's the one who did.
- Only the lead and the engineers attach evidence, each in their own name. Only a finding's author withdraws it, or uses it on another cause.
- Findings, their uses and rulings are only added to causes. A use has no words of its own, and can't be withdrawn alone. A finding isn't used if it was already withdrawn, or already on that cause.
- Evidence, its files, rulings and the history are never changed or erased. Evidence and rulings are numbered in order, and saved with the title that their branch then has. A ruling is saved with its cause's notes too.
- When a branch's notes are replaced, the fault's included, the history quotes the whole of the old ones. Removing a branch doesn't keep its notes.
- Redrawing, which includes sharing, never takes the last place from a branch that has evidence or a ruling. A cause that's ruled out, confirmed or marked gets no branches, and the same evidence bears on it afterward, so no redrawing clears its mark. It can still be reworded, and keeps its ruling.
- No ruling can claim to have seen evidence that hasn't arrived, so whatever arrives later counts as unseen.
- No finding or use is added beyond E2000, and no ruling beyond the 2,000th.
- Nobody concludes while the ruling on any cause is marked. A concluded investigation's tree, evidence and rulings don't change until it's reopened.
- Each change to an investigation adds to its history, in the name of whoever made it.

Each is also checked as a change is saved. Of what's already on disk, a start only checks that each lead is on her team, and that each row belongs to its investigation.

These rules only forbid things, so a server that refused everything would keep them. These are only tested:
- That an allowed change is accepted, and is saved as it was sent. That includes a finding's cause and which way it points, a ruling's verdict, and the tree that the lead drew.
- That the page reports truly what evidence the lead was shown, and that her ruling is refused if redrawing has changed that meanwhile.
- That she's shown whom she's adding when she copies a team.
- That a finding is withdrawn at most once, and that a use stores no second copy of its file.
- That an investigation within the limits can always be read.

### Who can see it
- Reading an investigation's tree, evidence, files, rulings, conclusion or history takes a seat on its team. So does finding out who is on that team, or who leads it. That holds for any query or mutation, including one that's added later.
- Each of today's queries and mutations that names an investigation gives someone outside its team the same refusal, whatever is saved and whether or not it exists (src/outsiders.stet).

New code could still count an investigation's rows, see that it has a conclusion, test an exact guess at a row, or give someone a seat in an unsaved copy of the data and look through that. That no code does is only tested. So are the refusals of a file's download and of copying another investigation's team, and that nothing leaks into replies about someone's own investigations.

The proofs take Stet's store and its sign-in on trust.

## What's checked on every change
A change is refused if it would leave any of these:
- A tree with a loop, a stray branch, more than 10 levels under the fault, or more than 300 boxes. It's proved that the check catches the first three. That it catches too many boxes, and lets every good tree through, is only tested.
- A shared cause that has something under it, stands twice directly under one explanation, or has another title or notes at one of its places. It's proved that the check catches just those.

A change is also refused if anyone but staff sets someone else's name, or records that an account is disabled.

## What's only tested
Everything that the page draws, and that the allowed things work at all.
- share/plain_model.tests is a slow model of an investigation. Random investigations, with shared causes and used findings, are compared with it box by box, with their rankings, ties and totals. src/whole_story.tests plays random ones on the real server, with crashes, and expects it to accept and refuse just the calls that the model does. Those calls are all the lead's.
- The scenes in src/ run the real page against the real server, with stale screens, races, lost replies and crashes.
- src/access.tests tries every route as outsiders and as people who have left, looks for leaks of evidence and of who is on a team, and searches for a call that breaks a rule. Its general test reports that it can't try adding people, or some of concluding and reopening, as someone who has left, so a scene there does.
- src/warnings.tests reads the warning beside every status on the tree's screens and the report, in eight random investigations.
- src/rewording.tests reads the old title wherever a finding or a ruling is shown, after six random series of rewordings.
- src/sharing.tests and src/places.tests have set cases for shared causes, on the server and on every screen.
- src/reuse.tests and src/reuse_screens.tests have those for a finding that's used on other causes.
- src/notes.tests has set cases for notes that change under a ruling, and src/whole_story.tests edits them at random.
- src/namesakes.tests reads the names of branches that have the same title, and tries the Cause filter, on set trees and on eight random ones.
- src/report.tests reads a tree back from the report's indents, at a desk, on a phone and with the print styles. src/scrolling.tests scrolls each screen of a long investigation to its end.
- src/state.tests breaks each rule on purpose.
- That the diagram brings a selected box into sight, and never moves to where there's no box, is tested by measuring the boxes in the browser, on set trees and on eight random ones of up to 300 boxes.
- test/largest_tree.py, test/most_shared.py, test/most_used.py and test/longest_record.py run the largest tree, the most places, the most uses, and the most findings and rulings through the built server. slow/fullest_investigation.py reaches every limit at once, with the longest texts, on one cause, above every cause, with causes shared at every level, and with findings used on every cause. It takes minutes, so run it by hand when a limit changes. The page hasn't been tried with that much.

The page has only been tried in Chromium.

## Finding your way
- share/ has the reasoning, which both sides use. Start at logic.stet. share/proofs/ has only steps for the prover.
- src/ is the server. state.stet has what's saved, rules.stet its rules, and access.stet who may do what.
- site/ is the page, which starts at src/app.stet. package.stet limits what each side can reach.

The page uses Stet's data table, tree view, zoomable, dialogs, menus, tabs, tooltips, shortcuts, combobox and MultiSelect. It leaves these:
- `Panes`, since the panes have to stack on a phone without closing an open form. It uses their divider.
- The upload queue and drop zone, since a file is saved in one step with its evidence. It uses their progress.
- Sortable lists, since the tree view moves branches, and toasts, since each change shows where it's made.

## Accounts
Anyone can join, with a code that's mailed to their address, unless share/joining.stet says otherwise. Staff can invite members and disable them. Admins also give roles, and can demote or disable each other.

## Putting it online
**Joining has to be closed wherever strangers can reach the server.** It's open as shipped, which only suits a team's own network. Anyone who joins can take a colleague's name, learn whether an address has an account, and add people to thousands of investigations without asking them. There's no limit on one account's calls or saved text either, so one can fill the server's memory or disk.

To close it, set `anyone_may_join` to false in share/joining.stet, and make the release after that. Set ADMIN_EMAIL and ADMIN_PASSWORD, sign in as that admin, and invite everyone else from the People screen. Accounts that were made earlier still work, so disable any there that you don't know.

Stet's pages are experimental, and `stet doc KNOWN.pages` lists their known bugs.

After changing a saved type, run `stet accept` and commit saved/. For a hosting service, run `stet release --verify --target x86_64-linux-gnu` and then `stet deploy docker`, which adds a Dockerfile and out/backup. Ship everything in out/, and give it these settings. `stet doc DEPLOY BACKUPS` has the rest.
- HOST=0.0.0.0 serves other machines, and PORT is 8080 by default. HOSTS lists the names that people call it by, separated by commas, such as notes.example.com or a router's nas.lan or nas.fritz.box. The server refuses any other, apart from an address or a local name such as localhost.
- STET_BEHIND_PROXY=https says that a proxy in front of it handles TLS. With no proxy, as on a local network, set it to `none`. Passwords and cookies then travel unencrypted.
- DATA is the folder that it saves in, which has to be on a disk that lasts. After the first start, set DATA_THERE=1, so that it won't start empty if that disk is missing. Back it up with `out/backup --from FOLDER --to NEW_FOLDER`, and never with cp.
- ADMIN_EMAIL and ADMIN_PASSWORD add an admin. Use an address that's yours, since its mail can reset the password. If no admin can sign in, a new address adds another.
- SMTP is the mail relay's HOST:PORT, and SMTP_LOGIN is user:password@HOST if it needs a login. MAIL_FROM is the sender's address, and SITE_URL is where a mail's links lead.
