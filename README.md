# Ruling Out the Causes

When a space probe misbehaves, its software team has many explanations and little evidence. This web app keeps track of which explanations are still possible, and says what's most worth testing next.

The lead of an investigation draws the explanations as a tree, with the fault at the top and causes that someone could test at the tips. Engineers attach evidence for or against those causes, and the lead rules on each one. The app carries her rulings up the tree. If evidence arrives that she hadn't seen, it marks her ruling for another look.

## Starting it
Run this in the project's folder.

    stet run --watch

Open http://127.0.0.1:8081, press **Create an account** and fill in the form. The app then asks for a code that it has mailed to you. You haven't set up mail, so that code is printed in the terminal.

## Trying an investigation
1. Press **Open an example**. You get your own copy of an investigation into why a flight computer reset, and you're its lead. The overview beside the tree says "3 of 4 explanations survive".
2. Look under **Test next**. It begins with "Heaters and valves drew current together" and "The battery was too cold". Disproving either would close 4 of the 12 boxes that are still in play.
3. Choose "The battery was too cold", and press **Attach evidence**. Pick **Against**, write "The battery stayed above 12 °C", and press **Attach**. Your finding is numbered E9.
4. Press **Make a ruling**. Pick **Rule it out**, say why, and press **Save the ruling**. The battery's other cause was already ruled out, so "Power dipped below the reset threshold" falls.
5. Go back to the **Overview**. It now says "2 of 4 explanations survive", and **Test next** begins with "An old command was left in the timed queue", which would close 2.

Under **Waiting for the lead**, the ruling on the star tracker needs another look, since evidence came in after it. You'd have to rule on that again before you could conclude.

## Running your own
Press **New investigation** and say what went wrong. You lead any investigation that you open. Once your colleagues have accounts, add them on the **Team** screen. Engineers can attach evidence, and observers can only read.

Add the broad explanations first. Then select each one, add branches under it, and say whether it needs all of them or just one. If two explanations need the same cause, press **Share** to put it under both. If one finding speaks to several causes, its author can press **Use on another cause**.

Anyone on the team can press **What if?** to see the tree without a cause, or `/` to find a branch. They can also search the **Evidence**, read the **History** and print the **Report**, which is where the lead concludes. NOTES.md has the exact rules.

## What's proved and what's tested
`stet prove` checks the proofs, and `stet test --scripts` runs the tests. They need Node 22.15 or later, and the page's tests need Chromium.

These are proved:
- **What the screens are handed.** Each box's status and warnings, each cause's mark and its for and against, and the ranking's figures follow from the saved tree, evidence and rulings. If the rulings are right, nothing true is shown as ruled out, outside a what-if. share/board_meaning.stet has the exact words.
- **What can be saved.** Only the lead draws, rules and concludes. Only she and the engineers attach evidence, and only a finding's author withdraws it or uses it again. Evidence, rulings and the history are never changed or erased. No redrawing clears a mark, and nobody concludes while there is one. src/rules.stet has the whole list, which is also checked as each change is saved.
- **Who can see it.** Reading an investigation's tree, evidence, files, rulings, history or team takes a seat on that team.

The proofs take Stet's store and sign-in on trust, and don't say that working out an answer always ends. The rules about saving only forbid things, and most aren't checked against what's already on disk. New code could still count an investigation's rows, see that it has a conclusion, test an exact guess at a row, or give someone a seat in an unsaved copy of the data.

These are only tested:
- Each screen draws what it's handed, in the right words and order. Which evidence it lists, the totals and the list of survivors are only tested too.
- An allowed change is accepted, and is saved as it was sent. Random investigations are played on the real server, with crashes, and compared with a plain model.
- The page reports truly which evidence the lead was shown when she ruled.
- None of today's code leaks anything to an outsider in those other ways.
- The server can read an investigation at its limits. slow/fullest_investigation.py reaches them all at once, so run that by hand when a limit changes.

The page has only been tried in Chromium, and not with an investigation at every limit.

## Finding your way
share/ has the reasoning that the server and the page both use, which starts at logic.stet. src/ is the server, and site/ is the page. Read AGENTS.md before you change any of them.

The page uses Stet's data table, tree view, zoomable, dialogs, menus, tabs, tooltips, shortcuts, combobox and MultiSelect. It leaves these parts:
- It takes only the divider from `Panes`, since the panes have to stack on a phone without closing an open form.
- It has no upload queue or drop zone, since a file is saved in one step with its evidence.
- It has no sortable lists, since the tree view moves branches, and no toasts, since each change shows where it's made.

## Accounts
Anyone can join, with a code that's mailed to their address, unless share/joining.stet says otherwise. Staff can invite members and disable them. Admins also give roles, and can demote or disable each other.

## Putting it online
**Joining has to be closed wherever strangers can reach the server.** It's open as shipped, which only suits a team's own network. Anyone who joins can take a colleague's name, learn whether an address has an account, and add people to thousands of investigations without asking them. There's no limit on one account's calls or saved text either, so one can fill the server's memory or disk.

To close it, set `anyone_may_join` to false in share/joining.stet, and make the release after that. Set ADMIN_EMAIL and ADMIN_PASSWORD, sign in as that admin, and invite everyone else from the People screen. Accounts that were made earlier still work, so disable any there that you don't know.

To try a build, run `stet build` and then `SMTP=log tmp/main`, which serves port 8080 and prints its mail. That file won't start without the stet-tls-… file that's built beside it, so copy the two together.

Stet's pages are experimental, and `stet doc KNOWN.pages` lists their known bugs.

After changing a saved type, run `stet accept` and commit saved/. For a hosting service, run `stet release --verify --target x86_64-linux-gnu` and then `stet deploy docker`, which adds a Dockerfile and out/backup. Ship everything in out/, and give it these settings. `stet doc DEPLOY BACKUPS` has the rest.
- HOST=0.0.0.0 serves other machines, and PORT is 8080 by default. HOSTS lists the names that people call it by, separated by commas, such as notes.example.com or a router's nas.lan or nas.fritz.box. The server refuses any other, apart from an address or a local name such as localhost.
- STET_BEHIND_PROXY=https says that a proxy in front of it handles TLS. With no proxy, as on a local network, set it to `none`. Passwords and cookies then travel unencrypted.
- DATA is the folder that it saves in, which has to be on a disk that lasts. After the first start, set DATA_THERE=1, so that it won't start empty if that disk is missing. Back it up with `out/backup --from FOLDER --to NEW_FOLDER`, and never with cp.
- ADMIN_EMAIL and ADMIN_PASSWORD add an admin. Use an address that's yours, since its mail can reset the password. If no admin can sign in, a new address adds another.
- SMTP is the mail relay's HOST:PORT, and SMTP_LOGIN is user:password@HOST if it needs a login. MAIL_FROM is the sender's address, and SITE_URL is where a mail's links lead.
