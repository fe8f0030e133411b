# Reviews

## 2027-01-09, of d47fba6
Two small bugs, both on the Evidence screen. I found no wrong status, mark or ranking, no lost data, no leak and no panic.

The cases below use the tree in TICKET.md. Ann leads, and Bo is an engineer.

### Bugs
**1. The Evidence screen takes two causes that have the same title for one.**
- Input: Ann adds a "Sensor fault" under "Brownout", and another under "Software", without sharing. Bo attaches E1 against the first, and uses it for the second. He opens Evidence, and filters by Cause.
- Right answer: he can filter to either cause, and sees E1 pointing one way. NOTES.md says that causes which merely have the same title stay separate. The ticket's case 2 says that the screen, filtered to any one cause, shows which way the finding points there.
- What it did: the filter has one "Sensor fault", with a count of 2. Choosing it lists E1 as "For" and as "Against", both on "Sensor fault", and nothing in the rows says which cause is which.

**2. The Evidence screen doesn't say which way a withdrawn finding pointed.**
- Input: Bo attaches E1 against "Cold bay", uses it for "Heater on", and withdraws it. He opens Evidence.
- Right answer: E1's rows say "Against" and "For" as well as "Withdrawn", as the report does. NOTES.md says "Wherever it's shown, it says which way it points there".
- What it did: both rows say only "Withdrawn". If that's wanted, NOTES.md needs the exception.

### For the owner to decide
I saw each of these. Most follow from what NOTES.md or README.md says, so they may be deliberate. The ones that could hurt most come first.
1. **An engineer who is staff can take an investigation from its lead.** Bo disabled Ann, took over, removed her from the team and enabled her again. She was then locked out, and the history doesn't say who disabled her.
2. **A ruling follows its cause through any rewording.** Ann ruled out "Heater on", and reworded it as "Heater off". The diagram then showed "Heater off" as ruled out and "Brownout" as fallen, with no mark or old title, and she could conclude.
3. **Nobody can withdraw a finding while its author is off the team.** After Bo left, both he and Ann were refused. She'd have to add him again, and he'd have to be there to do it.
4. **A move can bring evidence that the lead never weighed to a kept-open cause, with no mark.** E1 was on "Power", which she had broken down. She kept "Patch" open on E2, and moved it under "Power". E1 then bore on it, wasn't shown as new, and didn't stop her concluding.
5. **Reaching a limit is final.** With 2,000 rulings made, one withdrawal left a mark that couldn't be cleared, so the investigation could never be concluded. One engineer's script used up all the findings in 4 seconds.
6. **While joining is open, a stranger can pass for the lead.** One joined as "Ann", opened "Reset" and added Bo, whose list then began with that one, led by "Ann".
7. **A withdrawal can do more than its form said.** The form said "This marks nothing". A use on the ruled-out "Heater on" landed while the withdrawal was on its way, and was withdrawn too, without a word.
8. **A team of only observers is stuck while its lead is disabled.** None of them can take over.
9. **Causes with the same title look alike in other lists too:** the ranking, "Waiting for the lead", the search, and the form to withdraw, which named "Sensor fault" twice.
10. **The printed report cuts a long link short,** so it can't be followed from paper. A link of about 120 characters ended in "…".

### What I tried
All of it was on the built server, with the page in Chromium.
- 60 random investigations of 160 calls each, by three people, beside a model of my own that was written from NOTES.md. They agreed on every acceptance and refusal, and on the tallies and each cause's evidence. So did the page's boxes, warnings and ranking, at 567 points. Six restarts lost nothing.
- Uses and withdrawals sent together, and a stranger's and an admin's calls.
- Files that were empty, of exactly 10 MB, a byte over, SVG, HTML and oddly named, fetched after a restart. Pictures do show, on a use too, and all 30 in a report were printed.
- A reload, a removal and new evidence while a form was open, a what-if during a ruling, and odd titles and links.
- The page with 300 boxes and 2,000 findings. No screen took over 3 seconds with findings of ordinary length, even with the most uses. With the longest texts, all on one cause, the report, that cause and its form for ruling each took 10 to 12 seconds. Listing 15 investigations that were full of findings took the server 0.4 seconds.

I didn't try a backup, an upgrade of old data, a damaged data folder or another browser.
