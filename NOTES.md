# Notes

## Open questions
There are none.

## Who may do what
Anyone can make an account and open an investigation, which they then lead. Each investigation has its own team.

| | Lead | Engineer | Observer | Anyone else |
|-|-|-|-|-|
| See the investigation, and try a what-if | yes | yes | yes | no |
| Attach evidence, and withdraw their own or use it on another cause | yes | yes | no | no |
| Draw the tree | yes | no | no | no |
| Rule on a cause | yes | no | no | no |
| Choose the team, or hand over the lead | yes | no | no | no |
| Conclude the investigation, or reopen it | yes | no | no | no |

Staff and admins look after accounts. That doesn't let them into any investigation.

## Rules that always hold
1. An explanation that needs all of its branches falls when any one of them falls. One that needs just one falls only when all of them do.
2. An explanation that could still be true, given the rulings, is never shown as ruled out.
3. Open causes are ranked by how much of the tree disproving each one would close. Each is ranked once, as if it were ruled out at all of its places together. That counts boxes, one each: the cause's, each explanation that falls with it, the fault included, and everything under those that was still in play.
4. Only the lead makes rulings, and only the lead draws the tree. She rules on each cause, and not on each piece of evidence: she rules it out, confirms it or keeps it open.
5. A ruling is marked for another look whenever evidence that bears on its cause arrives unseen by the lead. That includes evidence that arrives while she's writing the ruling, her own later evidence, a use of an older finding, and a withdrawal, on every branch that its finding is on. The evidence that *bears on* a cause is its own, and that left on any explanation above any of its places, at any height. Only a new ruling clears the mark, and no redrawing does. A marked ruling still counts, and whatever has fallen, or no longer matters, only because of one says so.
6. Evidence and rulings are only added to the causes at the tips.
7. Only the lead and the engineers attach evidence, each in their own name.
8. Evidence, rulings and the history are never changed or erased, and a branch that has evidence or a ruling keeps at least one place in the tree.
9. Only the lead chooses the team. An investigation has one lead, who is on its team.
10. Nobody outside the team sees anything of an investigation.
11. A concluded investigation's tree, evidence and rulings don't change until the lead reopens it.
12. In a tree of any shape within the limits, selecting a branch that the diagram draws brings its box into sight.
13. The app never moves the diagram to a place where no box is in sight.
14. Nobody concludes an investigation while a ruling on one of its causes is marked for another look.
15. Each change to an investigation is noted in its history, in the name of whoever made it.
16. A ruling or a finding is never shown under a changed title without the one that it was made under. Those that were saved before titles were kept give none.
17. A shared cause is one cause. Its places never disagree about its title, notes, evidence, ruling or mark, and no redrawing loses any of those.
18. Nobody is told that settling a cause would change nothing while any of its places is in play or in doubt.
19. A finding says the same on all of its causes, apart from which way it points, and is withdrawn on all of them or on none.
20. Only its author can use a finding on another cause.
21. The report's text shows which branch each one stands directly under, at any depth. Each is indented beyond its parent and level with its siblings, on paper and on a phone too.
22. Editing notes never loses what they said. Each change to them, the fault's included, is in the history, with the whole of what they said before, or that there were none.
23. No ruling is shown beside changed notes without saying so. Those that were saved before notes were kept with them say nothing.
24. Filtering the Evidence screen to one cause never lists another's evidence. The filter stays with that cause when it's reworded or moved.

## Other rules
- The lead adds people by their email address, and they need an account first. So a lead can tell whether an address has one.
- The lead can also add the team of another investigation that she's on. She's first shown each newcomer's name and role, and nobody is added if those have changed since.
- Anyone but the lead can leave a team. A lead who hands over stays on as an engineer.
- While the lead's account is disabled, any engineer on the team can take over, even one who is staff and disabled her. A team of only observers has to wait until she's enabled.
- A tree has up to 300 boxes, and 10 levels under the fault. A branch with nothing under it is a cause, and the fault itself never is.
- An investigation takes no finding beyond E2000, and up to 2,000 rulings, so that it can always be opened. Evidence can still be withdrawn after that, but a mark can't be cleared once the rulings are used up.
- Evidence is numbered E1, E2 and so on within an investigation. Its author can withdraw it, with a reason. It's then struck out and no longer counted, and the withdrawal gets a number of its own.
- A withdrawn finding still says which way it pointed, on the Evidence screen too. That screen's filter by stance finds it under "Withdrawn" alone.
- Every ruling has a reason. A later ruling replaces an earlier one, which stays in the record.
- Giving a cause branches makes it an explanation, and its evidence stays there, where it can still be withdrawn. That's refused while it's shared, ruled out, confirmed or marked for another look. Its old ruling only counts if it becomes a cause again.
- A cause's screen and its form for ruling show all the evidence that bears on it, and name the broader branch that a piece is on. An explanation's screen shows only its own, and the report gives each piece just under the branches that it's on.
- Broader evidence isn't counted in a cause's for and against, and doesn't put a cause with no ruling under "Waiting for the lead".
- The form to withdraw evidence says how many rulings will be marked, or that none will. That counts any that are marked already.
- A ruling is judged by the number of the newest evidence that the lead had seen, however old the ruling is. So one that was saved before broader evidence counted may be marked, even in a concluded investigation, which has to be reopened to clear that.
- The lead can conclude with causes still open, and can change the team afterward.
- Evidence can have one link, and one file of up to 10 MB. Each person can upload 1 GB in all.
- Confirmations carry up too. An explanation that needs all is confirmed when all of its branches are, and one that needs just one when any is. That closes none of its rivals, since a probe can have two faults.
- An undecided cause under a fallen explanation "no longer matters", and isn't ranked. It can still get evidence and rulings.
- A box that no longer matters, but would be in play if every marked ruling were taken as open, is "In doubt", and its screen says that it may matter again. Its status, the totals and the ranking don't change. If it has its own "Another look", that takes the badge's place, except in the report's text, which gives both.
- Causes that would close as much as each other share a place in the ranking, and are listed in the tree's order, each by its first box in play.
- Rewording or moving a cause keeps its own evidence and its ruling, and rewording marks nothing. If a branch has evidence or a ruling of its own, the form to reword it says that those will stay, and that a different cause needs a new branch.
- An old title is given for as long as the branch's differs from it in any way. That includes a marked ruling under "Waiting for the lead". A withdrawal gives none, and nor does a box's status in the diagram, the outline or a list of branches.
- Wherever a ruling's reason is given, apart from the history, it says "The notes have changed since this ruling" for as long as its cause's notes differ in any way from what they were when it was saved. Editing notes marks nothing, and doesn't stop a ruling that's being written.
- A move, a sharing or the removal of a place is refused if it would change which evidence bears on a cause that's ruled out, confirmed or marked. The refusal names one such cause, and tells the lead to rule it open first.
- If one of those changes which evidence bears on a cause while the lead is writing a ruling on it, her first try to save is refused, and the form shows the evidence as it now is.
- A kept-open cause that's moved or shared is marked just when evidence that now bears on it is numbered beyond what the lead had seen. So older evidence on its new explanation doesn't mark it, though she's shown that when she next rules.
- However a branch is selected, even if it already was, the diagram keeps its zoom and moves the box as near its middle as the picture's edges allow. A box that's too large for the pane has its middle shown. Nothing moves if the box is already wholly in sight, or if "Survivors only" hides it.
- When the diagram opens, its boxes are laid out again or its pane changes size, the selected box is kept in sight, unless the person has dragged or zoomed since selecting it. If no box would be in sight, the nearest is brought in. If the tree has shrunk, the zoom comes down to the most that it now allows.
- On a phone, the tree stays above an open branch's details. The outline is shorter then, to leave room for them.
- No screen scrolls on past its content, whoever is looking. A long outline stops at its last row.
- The worked example is an ordinary investigation, in the name of whoever opens it. No investigation can be deleted, but a concluded one goes to the end of the list.

## Shared causes
- Wherever the lead can add a branch, she can instead pick an existing cause, by its title. She's shown each one's places and its status there, and isn't offered those that are directly under that branch already. It's then *shared*, and has several *places*. Each is a box, and counts toward the limits.
- Only a cause can be shared, and nothing can be put under it while it is. It can't stand twice directly under one explanation. Causes that merely have the same title stay separate.
- Its ruling carries up from every place, and a what-if and the form for ruling cover them all. Each piece of evidence that bears on it is shown, and counted as unseen, once, however many of its places are under the branch that it's on.
- No place is the original. Each can be moved or removed, and with one left it's an ordinary cause. The question before a removal names the shared causes that will stay elsewhere, and the removal is refused if those have changed since she was asked.
- A link to a place that's been removed opens the cause at its first place, and a form that's open there stays open. The history and the Evidence screen link to the cause, and not to the place that someone worked from.
- Each box is in play, or in doubt, by where it stands. An undecided one under a fallen explanation says "No longer matters here" while another place is in play. The cause only stops mattering when no place is, and its screen then says that it may matter again if any place is in doubt.
- It counts once in the totals, in each survivor's open causes, under "Waiting for the lead", and among the rulings that a withdrawal will mark. It's open there if any of its boxes is.
- Each of its boxes says "Shared" in the diagram, the outline, the lists of branches and the report. While one is selected, the diagram and the outline pick out the others.
- Its screen lists its places in the tree's order, each with the explanations above it and its status there. Choosing one selects that box.
- The ranking, the search and "Waiting for the lead" list it once, and lead to its first box in play, or else its first. The search goes by the real rulings, even during a what-if.
- The report gives its notes, evidence and ruling at its first place. The others give their status and warnings, and say where to look.

## Branches that have the same title
- Where a title belongs to several branches, each also gives the explanations above its first place, as in "Sensor fault (under Brownout)". If those read alike too, they're numbered in the tree's order, as in "Sensor fault #2 (under Software)".
- That goes for the Evidence screen's rows and filter, the ranking, a what-if's banner, "Waiting for the lead", the search and the form to withdraw, even if only one of them is in that list. The lists for picking a cause already give its places, so they only do it for one that's numbered.
- A shared cause is one branch. Explanations count as branches, and so does the fault, which always goes by its title alone.
- Titles that differ only in spare spaces count as the same. A branch is also numbered if its name would otherwise be another's title.

## Using a finding on another cause
- Wherever its author can withdraw a finding, they can *use* it on another cause. They pick that by its title, and say which way the finding points there. They're shown each cause's places, and aren't offered those that have it as their own.
- It's then that cause's own evidence too, and counts in its for and against. It has the same number, words, link, file, author and date everywhere, and its file counts once toward the author's uploads.
- Wherever it's shown, it says which way it points there, and how many other branches it's on. A shared cause is one branch. Its old title there is the one that the cause had when the finding was used on it.
- A finding that was left on an explanation can be used too, even on a cause below that. A cause lists a finding once for each branch that brings it there, and each of those can be unseen.
- A use is refused for a withdrawn finding, on a cause that has it as its own, and wherever attaching evidence would be. That includes a cause that's been reworded since they picked it.
- A use takes up the next number, which is never shown, so the numbers skip one. Marks and the limit of E2000 go by that number, and so does its place in a cause's list.
- Withdrawing it anywhere withdraws it everywhere, and one use can't be taken back alone. The form and the history name all of its branches, and the form counts each ruling that will be marked once.
- That's one withdrawal, with one number. A cause lists it, and counts it as unseen, once. The Evidence screen and the report give it, like the finding, for each branch.
