# Notes

## Open questions
There are none.

## Rules that always hold
### The team
1. Nobody does more in an investigation than this table allows. Being staff or an admin adds nothing.

   | | Lead | Engineer | Observer | Anyone else |
   |-|-|-|-|-|
   | See anything of it, or try a what-if | yes | yes | yes | no |
   | Attach evidence, in their own name | yes | yes | no | no |
   | Withdraw a finding, or use it on another cause | their own | their own | no | no |
   | Draw the tree, or rule on a cause | yes | no | no | no |
   | Choose the team, or hand over the lead | yes | no | no | no |
   | Take over while the lead's account is disabled | no | yes | no | no |
   | Leave the team | no | yes | yes | no |
   | Conclude it, or reopen it | yes | no | no | no |

2. An investigation has one lead, who is on its team.

### What survives
3. An explanation that needs all of its branches falls when any one of them falls. One that needs just one falls only when all of them do.
4. An explanation that could still be true, given the rulings, is never shown as ruled out.
5. Open causes are ranked by how much of the tree disproving each one would close. Each is ranked once, as if it were ruled out at all of its places together. That counts boxes, one each: the cause's, each explanation that falls with it, the fault included, and everything under those that was still in play.
6. Nobody is told that settling a cause would change nothing while any of its places is in play or in doubt.

### Another look
7. A ruling is *marked* for another look just when evidence that bears on its cause is numbered beyond the newest that the lead had seen.
   - The evidence that *bears on* a cause is its own, and that left on any explanation above any of its places, at any height. A use of a finding is evidence, and so is a withdrawal, on every branch that its finding is on.
   - So her own later evidence marks it, and so does what arrives while she's writing it. Older evidence that redrawing brings to a kept-open cause doesn't, and nor does a new title or new notes.
   - It holds however old the ruling is. One that was saved before broader evidence counted may be marked even in a concluded investigation.
8. Only a new ruling clears a mark, and no redrawing does.
9. A marked ruling still counts, and whatever has fallen, or no longer matters, only because of one says so.
10. Nobody concludes an investigation while a ruling on one of its causes is marked.

### The record
11. Evidence and rulings are only added to the causes at the tips. A ruling is on the whole cause, which it rules out, confirms or keeps open.
12. Evidence, rulings and the history are never changed or erased, and a branch that has evidence or a ruling keeps at least one place in the tree.
13. A concluded investigation's tree, evidence and rulings don't change until the lead reopens it.
14. Each change to an investigation is noted in its history, in the name of whoever made it. A change to notes, the fault's included, is noted with the whole of what they said before, or that there were none.
15. A shared cause is one cause. Its places never disagree about its title, notes, evidence, ruling or mark, and no redrawing loses any of those.
16. A finding has the same number, words, link, file, author and date on all of its branches, and is withdrawn on all of them or on none. Only the way that it points can differ.

### The screens
17. Wherever a ruling or a finding is shown, it gives the title that it was made under, for as long as its branch's differs from that in any way. That includes a marked ruling under "Waiting for the lead", but not a withdrawal or a box's status. A use goes by the title that its cause had when the finding was used there. Those that were saved before titles were kept give none.
18. Wherever a ruling's reason is given, apart from the history, it says "The notes have changed since this ruling" for as long as its cause's notes differ in any way from what they were when it was saved. Those that were saved before notes were kept with them say nothing.
19. Filtering the Evidence screen to one cause never lists another's evidence. The filter stays with that cause when it's reworded or moved.
20. The report's text shows which branch each one stands directly under, at any depth. Each is indented beyond its parent and level with its siblings, on paper and on a phone too.
21. In a tree of any shape within the limits, selecting a branch that the diagram draws brings its box into sight.
22. The app never moves the diagram to a place where no box is in sight.

## Other rules
### People and investigations
- The lead adds people by their email address, so she can tell whether an address has an account.
- She can also add the team of another investigation that she's on. She's first shown each newcomer's name and role, and nobody is added if those have changed since.
- A lead who hands over stays on as an engineer.
- An engineer who is staff can take over from a lead whom they disabled. A team of only observers has to wait until she's enabled.
- The lead can conclude with causes still open, and can change the team afterward.
- No investigation can be deleted, not even the example, but a concluded one goes to the end of the list.

### Limits
- A tree has up to 300 boxes, and 10 levels under the fault.
- An investigation takes no finding or use beyond E2000, and up to 2,000 rulings, so that it can always be opened. Evidence can still be withdrawn after that, but a mark can't be cleared once the rulings are used up.
- A finding can have one link, and one file of up to 10 MB. Each person can upload 1 GB in all, and a file counts once however often its finding is used.

### How a box stands
- A branch with nothing under it is a cause, but the fault never is.
- An explanation that needs all of its branches is confirmed when all of them are, and one that needs just one when any is. That closes none of its rivals, since a probe can have two faults.
- An undecided box under a fallen explanation "no longer matters". Such a cause isn't ranked, but it can get evidence and rulings.
- If that box would be in play with every marked ruling taken as open, it's "In doubt", and its screen says that it may matter again. Its own "Another look" takes that badge's place, except in the report's text, which gives both.
- Causes that would close as much as each other share a place in the ranking, and are listed in the tree's order, each by its first box in play.

### Evidence
- Evidence is numbered E1, E2 and so on within an investigation. A withdrawal takes the next number too. So does a use, but that number is never shown, so the numbers skip one. Marks, the limit and the order of a cause's list go by it.
- A cause's screen and its form for ruling show all the evidence that bears on it, and name the broader branch that a piece is on. An explanation's screen shows only its own. The Evidence screen and the report give each piece once for each branch that it's on.
- A cause's for and against count only its own findings, including those that were used on it. Broader evidence doesn't put a cause with no ruling under "Waiting for the lead".
- Wherever a finding is shown, it says which way it points there, even once it's withdrawn, and how many other branches it's on.
- Wherever its author can withdraw a finding, they can use it on another cause, even one below the explanation that it was left on. A cause then lists it once for each branch that brings it there, and each of those can be unseen.
- A use is refused for a withdrawn finding, on a cause that has it as its own, and wherever attaching evidence would be. That includes a cause that's been reworded since it was picked.
- Withdrawing a finding takes a reason. It's then struck out and no longer counted, and the Evidence screen's filter by stance finds it under "Withdrawn" alone. A cause lists the withdrawal, and counts it as unseen, once.
- The form to withdraw and the history name all of the finding's branches. The form also says how many rulings will be marked, or that none will. It counts each once, including any that are marked already.

### Rulings and redrawing
- Every ruling has a reason. A later ruling replaces an earlier one.
- Giving a cause branches makes it an explanation. Its evidence stays there, where it can still be withdrawn, and its old ruling only counts if it becomes a cause again.
- A cause that's ruled out, confirmed or marked can't be given branches. Nor can a move, a sharing or the removal of a place change which evidence bears on it. The refusal names one such cause, and tells the lead to rule it open first.
- If redrawing changes which evidence bears on a cause while the lead is writing a ruling on it, her first try to save is refused, and the form shows the evidence as it now is. A change to its notes doesn't stop her.
- A branch keeps its own evidence and its ruling when it's reworded or moved. If it has any, the form to reword it says that they'll stay, and that a different cause needs a new branch.

### Shared causes
- Wherever the lead can add a branch, she can share a cause instead. Each of its *places* is a box, and counts toward the limits.
- Only a cause can be shared, and nothing can be put under it while it is. It can't stand twice directly under one explanation.
- A cause is picked by its title, to share it or to use a finding on it. The list gives each one's places and its status there, and leaves out those that already stand there or have the finding as their own.
- No place is the original. Each can be moved or removed, and with one left it's an ordinary cause. The question before a removal names the shared causes that will stay elsewhere, and the removal is refused if those have changed since she was asked.
- Its ruling carries up from every place, and a what-if and the form for ruling cover them all.
- Each box is in play, or in doubt, by where it stands. An undecided one under a fallen explanation says "No longer matters here" while another place is in play. Once none is, the cause's screen says that it may matter again if any place is in doubt.
- Anything that lists or counts causes, or a finding's branches, has it once, and as open if any of its boxes is. Evidence above several of its places is shown, and counted as unseen, once.
- The ranking, the search and "Waiting for the lead" lead to its first box in play, or else its first. The search goes by the real rulings, even during a what-if. The history and the Evidence screen link to the cause, and not to the place that someone worked from.
- A link to a place that's been removed opens the cause at its first place, and a form that's open there stays open.
- Each of its boxes says "Shared" in the diagram, the outline, the lists of branches and the report. While one is selected, the diagram and the outline pick out the others.
- Its screen lists its places in the tree's order, each with the explanations above it and its status there. Choosing one selects that box.
- The report gives its notes, evidence and ruling at its first place. The others give their status and warnings, and say where to look.

### Branches that have the same title
- They're separate branches, so each also gives the explanations above its first place, as in "Sensor fault (under Brownout)". If those read alike too, or the name would be another's title, they're numbered in the tree's order, as in "Sensor fault #2 (under Software)".
- That goes for the Evidence screen's rows and filter, the ranking, a what-if's banner, "Waiting for the lead", the search and the form to withdraw, even if only one of them is in that list. The lists for picking a cause only do it for one that's numbered.
- Explanations count as branches, and so does the fault, which always goes by its title alone. Titles that differ only in spare spaces count as the same.

### The diagram and the layout
- However a branch is selected, even if it already was, the diagram keeps its zoom and moves the box as near its middle as the picture's edges allow. A box that's too large for the pane has its middle shown. Nothing moves if the box is already wholly in sight, or if "Survivors only" hides it.
- When the diagram opens, its boxes are laid out again or its pane changes size, the selected box is kept in sight, unless the person has dragged or zoomed since selecting it. If no box would be in sight, the nearest is brought in. If the tree has shrunk, the zoom comes down to the most that it now allows.
- On a phone, the tree stays above an open branch's details. The outline is shorter then, to leave room for them.
- No screen scrolls on past its content, whoever is looking. A long outline stops at its last row.
