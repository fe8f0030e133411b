# Ruling Out the Causes

An investigation tree for a space probe's software team. The lead draws the explanations for a fault, engineers attach evidence to the causes at the tips, and the lead rules on each cause. The app carries her rulings up the tree, shows which explanations survive, and ranks the open causes by how much disproving each would close. A ruling is marked for another look when evidence arrives that she hadn't seen.

Anyone on the team can try a what-if, search the evidence, read the history and print a report. NOTES.md has who may do what, and the rules.

## Starting it
    stet run --watch

Open http://127.0.0.1:8081 and create an account. With no mail settings, the code that it would mail you is printed in the terminal. Then press **Open an example**, or open an investigation of your own and add people on its Team screen. In an investigation, `/` finds a branch.

`stet build` writes the whole app to tmp/main, which serves port 8080. It starts with no settings, but nobody can join until it has a way to send mail. To have it print the mail instead, run `SMTP=log tmp/main`.

`stet prove` proves the claims, and `stet test --scripts` runs the tests. These need Node 22.15 or later, and the page's tests need Chromium.

## What's proved
About the tree, for a tree of any shape (share/):
- An explanation that needs all of its branches falls just when any one falls, and one that needs just one falls just when all do.
- If the rulings on the causes are right, a true explanation is never ruled out, and a false one is never confirmed.
- The ranking has each cause that it's given once, and those that close the most come first. Finding the open causes and counting what each closes are only tested, against a plain model on generated trees.
- A ruling is marked just when its cause has evidence that's numbered beyond what the lead had seen. Gathering a cause's evidence and its latest ruling, and turning the saved branches into a tree, are only tested.

About every mutation, including any that's added later (src/rules.stet):
- Only the lead makes rulings, draws the tree, chooses the team, concludes and reopens. Anyone else can only leave the team, or as an engineer take over from a lead who's recorded as disabled.
- Only the lead and the engineers attach evidence, each in their own name.
- Evidence, its files, rulings and the history are never changed or erased.
- No ruling can claim to have seen evidence that hasn't arrived, and new evidence is numbered beyond all that has. That the page reports truly what the lead was shown is only tested.
- A concluded investigation's tree, evidence and rulings don't change.

A query or a mutation can only look inside an investigation's tree, evidence, files, rulings, conclusion and history by way of a seat on its team. Who is on a team and who leads it aren't covered by that, so their privacy is only tested.

The proofs take Stet's store on trust.

## What's checked on every change
A change is refused if it would put evidence or a ruling on anything but a cause, withdraw someone else's evidence, hide evidence, a ruling or a mark by redrawing, leave a tree with a loop or a stray branch, or leave the lead off the team.

## What's only tested
Everything that the page shows, and that the allowed things work at all. The scenes in src/ run the real page against the real server, with stale screens, races, lost replies and crashes. Others try the routes as outsiders, and search for a call that breaks a rule. That the diagram brings a selected box into sight, and never moves to where there's no box, is tested by measuring the boxes in the browser, on set trees and on eight random ones of up to 300 boxes. test/largest_tree.py runs the largest tree through the built server. The page has only been tried in Chromium.

## Finding your way
- share/ has the reasoning, which both sides use. Start at logic.stet.
- src/ is the server. state.stet has what's saved, rules.stet its rules, and access.stet who may do what.
- site/ is the page, which starts at src/app.stet. package.stet limits what each side can reach.

The page uses Stet's data table, tree view, zoomable, dialogs, menus, tabs, tooltips, shortcuts and MultiSelect. It leaves these:
- `Panes`, since the panes have to stack on a phone without closing an open form. It uses their divider.
- The upload queue and drop zone, since a file is saved in one step with its evidence. It uses their progress.
- Sortable lists, since the tree view moves branches, and toasts, since each change shows where it's made.

## Accounts
Anyone can join, with a code that's mailed to their address, unless share/joining.stet says otherwise. Staff can invite members and disable them. Admins also give roles, and can demote or disable each other.

## Putting it online
Stet's pages are experimental, and `stet doc KNOWN.pages` lists their known bugs.

After changing a saved type, run `stet accept` and commit saved/. For a hosting service, run `stet release --verify --target x86_64-linux-gnu` and then `stet deploy docker`, which adds a Dockerfile and out/backup. Ship everything in out/, and give it these settings. `stet doc DEPLOY BACKUPS` has the rest.
- HOST=0.0.0.0 serves other machines, and PORT is 8080 by default. HOSTS lists the names that people call it by, separated by commas, such as notes.example.com or a router's nas.lan or nas.fritz.box. The server refuses any other, apart from an address or a local name such as localhost.
- STET_BEHIND_PROXY=https says that a proxy in front of it handles TLS. With no proxy, as on a local network, set it to `none`. Passwords and cookies then travel unencrypted.
- DATA is the folder that it saves in, which has to be on a disk that lasts. After the first start, set DATA_THERE=1, so that it won't start empty if that disk is missing. Back it up with `out/backup --from FOLDER --to NEW_FOLDER`, and never with cp.
- ADMIN_EMAIL and ADMIN_PASSWORD add an admin. Use an address that's yours, since its mail can reset the password. If no admin can sign in, a new address adds another.
- SMTP is the mail relay's HOST:PORT, and SMTP_LOGIN is user:password@HOST if it needs a login. MAIL_FROM is the sender's address, and SITE_URL is where a mail's links lead.
