// How the lead draws the tree. A call's `parent_id` and `branch_id` are box ids, though `reword`
// takes a cause id too.
import calls { Edit, Seen }
import extra/viewers/nesting { Move }
import server/backend { Tx }
import ../share/changes
import ../share/logic { Gate }
import ../share/record { Evidence, Ruling }
import ../share/texts { Notes, Title }
import ../share/tree { Branch, Misplaced, Tree, is_tree, max_branches, max_depth }
import ./access { Viewer }
import ./history { Deed }
import ./state { State }

pub data Wording { title: Title, notes: Notes }

// Adds a cause, and returns its id. If its parent was a cause, that becomes an explanation.
export mutation add(edit db: State, edit tx: Tx, id: Text, parent_id: Text, title: Title) -> Text {
  lead = access.actor(db, tx, id, :draw)
  drawn = lead.tree(db)
  parent = find_box(drawn, parent_id)
  branch = Branch { id: tx.new_id(), parent: parent.id, title }
  deed = "added “{title}” under “{parent.title}”"
  redraw(edit db, tx, lead, Redrawing { branches: drawn.branches + [branch], about: branch, deed })
  branch.id
}

// Gives a cause another place, and returns the id of the new box.
export mutation share(
  edit db: State,
  edit tx: Tx,
  id: Text,
  parent_id: Text,
  cause_id: Text,
) -> Text {
  lead = access.actor(db, tx, id, :draw)
  drawn = lead.tree(db)
  (parent, cause) = (find_box(drawn, parent_id), find_anywhere(drawn, cause_id))
  if not drawn.is_cause(cause.cause_id()) {
    fail calls.invalid("Only a cause can be shared, and “{cause.title}” isn't one.")
  }

  if parent.cause_id() == cause.cause_id() {
    fail calls.invalid("A branch can't go inside itself.")
  }

  place = Branch { ..cause, id: tx.new_id(), parent: parent.id, place_of: Text(cause.cause_id()) }
  deed = "shared “{cause.title}” under “{parent.title}”"
  branches = drawn.branches + [place]
  redraw(edit db, tx, lead, Redrawing { branches, about: place, deed, called: "That new place" })
  place.id
}

export mutation reword(
  edit db: State,
  edit tx: Tx,
  id: Text,
  branch_id: Text,
  change: Edit<Wording>,
) -> Wording {
  lead = access.actor(db, tx, id, :draw)
  drawn = lead.tree(db)
  saved = find_anywhere(drawn, branch_id)
  wording = change.over(Wording { title: saved.title, notes: saved.notes })
  reworded = Branch { ..saved, title: wording.title, notes: wording.notes }
  deed = rewording_in_words(saved, reworded)
  quote = if reworded.notes == saved.notes { "" } else { saved.notes }
  branches = replacing(drawn, reworded)
  redraw(edit db, tx, lead, Redrawing { branches, about: saved, deed, quote })
  wording
}

fn rewording_in_words(was: Branch, now: Branch) -> Text {
  retitled = "reworded “{was.title}” as “{now.title}”"
  if now.notes == was.notes { return retitled }
  before = if was.notes.is_blank() {
    "There were no notes before."
  } else {
    "Before that, they said:"
  }

  if now.title == was.title { return "edited the notes on “{was.title}”. {before}" }
  "{retitled}, and edited its notes. {before}"
}

export mutation set_gate(edit db: State, edit tx: Tx, id: Text, branch_id: Text, gate: Gate) {
  lead = access.actor(db, tx, id, :draw)
  drawn = lead.tree(db)
  saved = find_box(drawn, branch_id)
  deed = "made “{saved.title}” need {if gate == :needs_all { "all" } else { "just one" }} of its branches"
  branches = replacing(drawn, Branch { ..saved, gate })
  redraw(edit db, tx, lead, Redrawing { branches, about: saved, deed })
}

export mutation move(edit db: State, edit tx: Tx, id: Text, to: Move) {
  lead = access.actor(db, tx, id, :draw)
  drawn = lead.tree(db)
  moved = find_box(drawn, to.id)
  parent_id = to.parent else fail calls.invalid("Every branch has to be under the fault.")
  parent = find_box(drawn, parent_id)
  if drawn.limb(moved).has(parent) { fail calls.invalid("A branch can't go inside itself.") }
  deed = "moved “{moved.title}” under “{parent.title}”"
  branches = rearranged(drawn.branches, to)
  redraw(edit db, tx, lead, Redrawing { branches, about: moved, deed, called: "That move" })
}

fn rearranged(branches: [Branch], to: Move) -> List<Branch> {
  // `redraw` needs proof that no notes are lost, since a move quotes none in the history.
  claim every branch in branches {
    any it in result {
      it.cause_id() == branch.cause_id() and it.notes == branch.notes
    }
  }

  var moved: List<Branch> = branches
  _ = to.apply(
    edit moved,
    it => it.id,
    it => it.parent,
    (it, above) => Branch { ..it, parent: above },
  )
  moved
}

// `seen` has the ids of the branch and all under it, so that nothing goes which the lead wasn't
// shown. `staying` has those of the shared causes that she was told will stay elsewhere.
export mutation remove(
  edit db: State,
  edit tx: Tx,
  id: Text,
  branch_id: Text,
  seen: Seen<List<Text>>,
  // allow(unchecked-edit): a caller that leaves this out wasn't told of any, which is checked too.
  staying: Seen<Set<Text>> = Seen.of(Set<Text>()),
) {
  lead = access.actor(db, tx, id, :draw)
  drawn = lead.tree(db)
  top = find_box(drawn, branch_id)
  parent = find_box(drawn, top.parent else fail calls.invalid("The fault itself can't be removed."))
  limb = drawn.limb(top).map(branch => branch.id)
  seen.check_unchanged(limb)
  staying.check_unchanged(drawn.staying_elsewhere(limb))
  branches = drawn.branches.filter(branch => not limb.has(branch.id))
  place = if staying.value.has(top.cause_id()) { " from under “{parent.title}”" } else { "" }
  deed = "removed “{top.title}”{place}"
  redraw(edit db, tx, lead, Redrawing { branches, about: parent, deed, called: "That removal" })
}

const removed = "That branch has been removed from the tree."

fn find_box(drawn: Tree, box_id: Str) -> Branch {
  drawn.get(box_id) else fail calls.invalid(removed)
}

// For what's done to a branch as a whole, so that a cause is found at whichever place it still has.
fn find_anywhere(drawn: Tree, either_id: Str) -> Branch {
  drawn.place_for(drawn.cause_of(either_id)) else fail calls.invalid(removed)
}

pub fn find_cause(drawn: Tree, either_id: Str) -> Branch {
  cause = find_anywhere(drawn, either_id)
  if not drawn.is_cause(cause.cause_id()) {
    fail calls.invalid(
      "Evidence and rulings go on the causes at the tips, and “{cause.title}” isn't one."
    )
  }

  cause
}

// Changes a branch at all of its places, which each stay where they are.
fn replacing(drawn: Tree, changed: Branch) -> List<Branch> {
  Branch { title, notes, gate, .. } = changed
  drawn.branches.map(it => if it.cause_id() == changed.cause_id() {
    Branch { ..it, title, notes, gate }
  } else {
    it
  })
}

// A change to the tree. `branches` are all that it will have.
data Redrawing {
  branches: List<Branch>,
  // The history's entry, which links to `about`.
  about: Branch,
  deed: Text,
  quote: Text = "",
  // How a refusal begins, if this would change which evidence bears on a cause.
  called: Text = "That change",
}

// Every change to a tree is saved here.
fn redraw(edit db: State, tx: Tx, lead: Viewer, take change: Redrawing) {
  // A rule says that the history quotes any notes that are replaced, so each caller has to show it.
  proved require state.loses_no_notes(
    lead.tree(db).branches,
    change.branches,
    Text(change.about.cause_id()),
    change.quote,
  )
  claim if succeeds {
    identical(db, old db) or state.is_redrawn(old db, db, lead.investigation_id, lead.user_id)
  }

  Redrawing { branches, about, deed, quote, called } = take change
  before = lead.board(db)
  if branches == before.tree.branches { return }
  if not is_tree(branches) {
    fail calls.invalid(
      "A tree can have up to {max_branches} boxes, and {max_depth} levels under the fault."
    )
  }

  if tree.misplaced(branches) is some(problem) { fail calls.invalid(in_words(problem)) }
  redrawn = Tree { branches }
  check_hides_nothing(lead.tree(db), redrawn, lead.evidence(db), lead.rulings(db), called)
  db.trees.put(lead.investigation_id, lead.seal(redrawn))
  effect = changes.describe(before.outlook(), lead.board(db).outlook())
  branch_id = Text(about.cause_id())
  history.note(edit db, tx, lead, Deed { topic: :tree, deed, branch_id, quote, effect })
}

fn in_words(problem: Misplaced) -> Text {
  match problem {
    :has_branches(title) => "“{title}” is shared, so nothing can be put under it."
    :twice(title) => "“{title}” already stands directly under that explanation."
    :disagrees(_) => panic("a cause is reworded at all of its places together")
  }
}

fn check_hides_nothing(
  drawn: Tree,
  redrawn: Tree,
  evidence: [Evidence],
  rulings: [Ruling],
  change_called: Str,
) {
  claim succeeds == state.hides_nothing(drawn, redrawn, evidence, rulings)

  for entry in evidence { check_stays(drawn, redrawn, entry.cause_id) }
  holders = record.holders(evidence)
  for cause_id, ruling in record.in_force(rulings) {
    check_stays(drawn, redrawn, cause_id)
    is_still_a_cause = redrawn.is_cause(cause_id)
    is_alike = record.bears_alike(drawn, redrawn, holders, cause_id)
    prove is_alike == record.has_the_same_bearing(drawn, redrawn, evidence, cause_id)
    if is_still_a_cause and is_alike { continue }
    if drawn.is_cause(cause_id) and ruling.pins_its_cause(drawn, evidence) {
      title = drawn.title_of(cause_id)
      fail calls.invalid(
        if is_still_a_cause {
          "{change_called} would change which evidence bears on “{title}”. Rule that it's open first."
        } else {
          "Rule that “{title}” is open, on all of its evidence, before you break it down."
        }
      )
    }
  }
}

fn check_stays(drawn: Tree, redrawn: Tree, cause_id: Str) {
  claim succeeds == redrawn.has_a_place(cause_id)

  if redrawn.place_for(cause_id) is none {
    title = drawn.title_of(cause_id)
    fail calls.invalid("“{title}” has evidence or a ruling, so it has to stay in the tree.")
  }
}
