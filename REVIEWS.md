# Reviews

## 2027-01-09, of d47fba6
Two small bugs, both on the Evidence screen. I found no wrong status, mark or ranking, no lost data, no leak and no panic.

The cases below use the tree in TICKET.md. Ann leads, and Bo is an engineer.

### Bugs
**1. The Evidence screen takes two causes that have the same title for one.**
- Input: Ann adds a "Sensor fault" under "Brownout", and another under "Software", without sharing. Bo attaches E1 against the first, and uses it for the second. He opens Evidence, and filters by Cause.
- Right answer: he can filter to either cause, and sees E1 pointing one way. NOTES.md says that causes which merely have the same title stay separate. The ticket's case 2 says that the screen, filtered to any one cause, shows which way the finding points there.
- What it did: the filter has one "Sensor fault", with a count of 2. Choosing it lists E1 as "For" and as "Against", both on "Sensor fault", and nothing in the rows says which cause is which.

**2. The Evidence screen doesn't say which way a withdrawn finding pointed.**
- Input: Bo attaches E1 against "Cold bay", uses it for "Heater on", and withdraws it. He opens Evidence.
- Right answer: E1's rows say "Against" and "For" as well as "Withdrawn", as the report does. NOTES.md says "Wherever it's shown, it says which way it points there".
- What it did: both rows say only "Withdrawn". If that's wanted, NOTES.md needs the exception.

### For the owner to decide
I saw each of these. Most follow from what NOTES.md or README.md says, so they may be deliberate. The ones that could hurt most come first.
1. **An engineer who is staff can take an investigation from its lead.** Bo disabled Ann, took over, removed her from the team and enabled her again. She was then locked out, and the history doesn't say who disabled her.
2. **A ruling follows its cause through any rewording.** Ann ruled out "Heater on", and reworded it as "Heater off". The diagram then showed "Heater off" as ruled out and "Brownout" as fallen, with no mark or old title, and she could conclude.
3. **Nobody can withdraw a finding while its author is off the team.** After Bo left, both he and Ann were refused. She'd have to add him again, and he'd have to be there to do it.
4. **A move can bring evidence that the lead never weighed to a kept-open cause, with no mark.** E1 was on "Power", which she had broken down. She kept "Patch" open on E2, and moved it under "Power". E1 then bore on it, wasn't shown as new, and didn't stop her concluding.
5. **Reaching a limit is final.** With 2,000 rulings made, one withdrawal left a mark that couldn't be cleared, so the investigation could never be concluded. One engineer's script used up all the findings in 4 seconds.
6. **While joining is open, a stranger can pass for the lead.** One joined as "Ann", opened "Reset" and added Bo, whose list then began with that one, led by "Ann".
7. **A withdrawal can do more than its form said.** The form said "This marks nothing". A use on the ruled-out "Heater on" landed while the withdrawal was on its way, and was withdrawn too, without a word.
8. **A team of only observers is stuck while its lead is disabled.** None of them can take over.
9. **Causes with the same title look alike in other lists too:** the ranking, "Waiting for the lead", the search, and the form to withdraw, which named "Sensor fault" twice.
10. **The printed report cuts a long link short,** so it can't be followed from paper. A link of about 120 characters ended in "…".

### What I tried
All of it was on the built server, with the page in Chromium.
- 60 random investigations of 160 calls each, by three people, beside a model of my own that was written from NOTES.md. They agreed on every acceptance and refusal, and on the tallies and each cause's evidence. So did the page's boxes, warnings and ranking, at 567 points. Six restarts lost nothing.
- Uses and withdrawals sent together, and a stranger's and an admin's calls.
- Files that were empty, of exactly 10 MB, a byte over, SVG, HTML and oddly named, fetched after a restart. Pictures do show, on a use too, and all 30 in a report were printed.
- A reload, a removal and new evidence while a form was open, a what-if during a ruling, and odd titles and links.
- The page with 300 boxes and 2,000 findings. No screen took over 3 seconds with findings of ordinary length, even with the most uses. With the longest texts, all on one cause, the report, that cause and its form for ruling each took 10 to 12 seconds. Listing 15 investigations that were full of findings took the server 0.4 seconds.

I didn't try a backup, an upgrade of old data, a damaged data folder or another browser.

## 2027-01-09, of f3516f2
A second review of the same code, which looked where the one above didn't. Two small bugs, both in how a large tree is shown. I found no wrong status or mark, no leak and no panic, and no evidence or ruling was lost. The two bugs above haven't been fixed yet.

### Bugs
**1. The report's text loses the tree's shape below the fifth level.**
- Input: Ann draws the chain "Power", "Battery", "Thermal control", "Heater loop" under the fault. "Heater loop" needs all of "Thermostat stuck" and "Cold bay". "Thermostat stuck" has one branch, "Welded contact". She opens Report.
- Right answer: "Welded contact" is shown under "Thermostat stuck", and "Cold bay" beside that, as they would be higher up. NOTES.md allows 10 levels, and the report is what a review reads.
- What it did: "Thermostat stuck · Needs just one of these:", "Welded contact" and "Cold bay" follow each other at the same indent. So "Cold bay" reads as one of two alternatives, when "Heater loop" can't do without it. A tree that really has "Cold bay" under "Thermostat stuck" gets the same order and indents. Only the diagram, which is tiny at that depth, shows which is which.

**2. A long outline lets the whole app scroll out of sight, for anyone who can't draw.**
- Input: Ann draws 8 explanations with 7 causes each. Bo opens the Outline in a window of 1400 × 900, and keeps turning the wheel over it.
- Right answer: the scrolling stops at the outline's last row, as it does for Ann.
- What it did: the page then scrolled on by 1,074 pixels, and the window was wholly blank until he scrolled back. The empty space was there with 33 boxes, and grew with each one. It's there at a phone's size too, where the outline is the first view, and for Ann once she has concluded.

### For the owner to decide
I saw each of these. The ones that could hurt most come first.
1. **A cause's notes can change under its ruling, and the old ones are gone.** Ann ruled out "Patch", whose notes said "Only patch 4.2", and then added "and every other patch". The ruling stood beside the new notes with no sign. The history only says "edited the notes", and doesn't even say that if the title changed in the same save. The fault's "What was observed" can be overwritten in the same way.
2. **One drop in the outline can fell an explanation, with no question.** Ann dropped the ruled-out "Patch" on the open cause "Heater on". That and "Brownout" fell at once. A removal would have warned her first.
3. **Escape throws away a form's text without asking.** Bo's details for a finding were gone when he opened the form again.
4. **Adding someone who is already on the team does nothing, and doesn't say so.** Ann added Bo as an observer. The form cleared as if that had worked, and he stayed an engineer.
5. **A withdrawal counts as a piece of evidence.** A cause whose only finding was withdrawn is under "Waiting for the lead", as "Has 2 pieces of evidence, and no ruling".
6. **On a phone, badges can squeeze a title out of the outline.** A shared cause that was marked showed one letter at the sixth level, and nothing from the eighth.

### What I tried
All of it was on the built server, with the page in Chromium.
- Upgrading data that 51b5dd8 and 0c5e5ce had saved, with a ruling half written in the old page. Nothing was lost, and the only change was the new mark that NOTES.md warns of. The old programs then refused the newer data, and left it whole.
- A journal that was cut, emptied, deleted or had a bit flipped, and uploads that were missing or damaged. The server refused to start, or failed that download. A second server on one folder was refused, and a linked folder worked.
- Eight kills during uploads by two people, one upload sent four times across a restart, a stranger's uploads, and the 1 GB limit.
- Invitations that were disabled, of a taken address or of a higher rank. A password reset that was asked for while the mail relay was down arrived after a restart, and worked once.
- Double clicks, lost replies, a slow link and a stopped server during a save. Being disabled, or taken off the team, with a form open. Evidence that arrived while the lead was concluding.
- Moves by key and by mouse, scrolling by touch, shortcuts inside forms, pasted addresses, and odd text in the filter and the searches.
- Printing trees of up to 291 boxes, printing from the dark theme, and the longest titles at a phone's size.
- Twelve pages following 291 boxes and 1,900 findings, where a new finding showed within half a second. A list of 600 investigations opened in 2 seconds.

I couldn't try a backup, since `stet deploy docker`, which makes out/backup, doesn't run with this copy of Stet. I didn't try a full disk or another browser.
