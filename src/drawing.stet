// How the lead draws the tree.
import calls { Edit, Seen }
import extra/viewers/nesting { Move }
import server/backend { Tx }
import ../share/changes
import ../share/logic { Gate }
import ../share/record { Evidence, Ruling }
import ../share/texts { Notes, Title }
import ../share/tree { Branch, Tree, is_tree, max_branches, max_depth }
import ./access { Viewer }
import ./history { Deed }
import ./state { State }

pub data Wording { title: Title, notes: Notes }

// Adds a cause, and returns its id. If its parent was a cause, that becomes an explanation.
export mutation add(edit db: State, edit tx: Tx, id: Text, parent_id: Text, title: Title) -> Text {
  lead = access.actor(db, tx, id, :draw)
  drawn = lead.tree(db)
  parent = find(drawn, parent_id)
  branch = Branch { id: tx.new_id(), parent: parent.id, title }
  deed = "added “{title}” under “{parent.title}”"
  redraw(edit db, tx, lead, drawn.branches + [branch], branch.id, deed)
  branch.id
}

export mutation reword(
  edit db: State,
  edit tx: Tx,
  id: Text,
  branch_id: Text,
  change: Edit<Wording>,
) -> Wording {
  lead = access.actor(db, tx, id, :draw)
  drawn = lead.tree(db)
  saved = find(drawn, branch_id)
  wording = change.over(Wording { title: saved.title, notes: saved.notes })
  reworded = Branch { ..saved, title: wording.title, notes: wording.notes }
  deed = if reworded.title == saved.title {
    "edited the notes on “{saved.title}”"
  } else {
    "reworded “{saved.title}” as “{reworded.title}”"
  }

  redraw(edit db, tx, lead, replacing(drawn, reworded), branch_id, deed)
  wording
}

export mutation set_gate(edit db: State, edit tx: Tx, id: Text, branch_id: Text, gate: Gate) {
  lead = access.actor(db, tx, id, :draw)
  drawn = lead.tree(db)
  saved = find(drawn, branch_id)
  deed = "made “{saved.title}” need {if gate == :needs_all { "all" } else { "just one" }} of its branches"
  redraw(edit db, tx, lead, replacing(drawn, Branch { ..saved, gate }), branch_id, deed)
}

export mutation move(edit db: State, edit tx: Tx, id: Text, to: Move) {
  lead = access.actor(db, tx, id, :draw)
  drawn = lead.tree(db)
  moved = find(drawn, to.id)
  parent = find(drawn, to.parent else fail calls.invalid("Every branch has to be under the fault."))
  if drawn.limb(moved).has(parent) { fail calls.invalid("A branch can't go inside itself.") }

  var rearranged = copy drawn.branches
  _ = to.apply(
    edit rearranged,
    it => it.id,
    it => it.parent,
    (it, above) => Branch { ..it, parent: above },
  )
  redraw(edit db, tx, lead, rearranged, moved.id, "moved “{moved.title}” under “{parent.title}”")
}

// `seen` has the ids of the branch and all under it, so that nothing goes which the lead wasn't
// shown.
export mutation remove(
  edit db: State,
  edit tx: Tx,
  id: Text,
  branch_id: Text,
  seen: Seen<List<Text>>,
) {
  lead = access.actor(db, tx, id, :draw)
  drawn = lead.tree(db)
  top = find(drawn, branch_id)
  if top.parent is none { fail calls.invalid("The fault itself can't be removed.") }
  limb = drawn.limb(top).map(branch => branch.id)
  seen.check_unchanged(limb)
  rest = drawn.branches.filter(branch => not limb.has(branch.id))
  redraw(edit db, tx, lead, rest, top.parent, "removed “{top.title}”")
}

pub fn find(drawn: Tree, branch_id: Str) -> Branch {
  drawn.get(branch_id) else fail calls.invalid("That branch has been removed from the tree.")
}

pub fn find_cause(drawn: Tree, cause_id: Str) -> Branch {
  cause = find(drawn, cause_id)
  if not drawn.is_cause(cause_id) {
    fail calls.invalid(
      "Evidence and rulings go on the causes at the tips, and “{cause.title}” isn't one."
    )
  }

  cause
}

fn replacing(drawn: Tree, changed: Branch) -> List<Branch> {
  drawn.branches.map(branch => if branch.id == changed.id { changed } else { branch })
}

// Every change to a tree is saved here. `branch_id` and `deed` are for the history.
fn redraw(
  edit db: State,
  tx: Tx,
  lead: Viewer,
  take all_branches: List<Branch>,
  branch_id: Text?,
  deed: Str,
) {
  before = lead.board(db)
  if all_branches == before.tree.branches { return }
  if not is_tree(all_branches) {
    fail calls.invalid(
      "A tree can have up to {max_branches} boxes, and {max_depth} levels under the fault."
    )
  }

  redrawn = Tree { branches: all_branches }
  check_hides_nothing(lead.tree(db), redrawn, lead.evidence(db), lead.rulings(db))
  db.trees.put(lead.investigation_id, lead.seal(redrawn))
  effect = changes.describe(before.outlook(), lead.board(db).outlook())
  history.note(edit db, tx, lead, Deed { topic: :tree, deed, branch_id, effect })

  // This carries the check above over to the rule in rules.stet.
  prove state.hides_nothing(
    lead.tree(old db),
    lead.tree(db),
    state.saved_rows(db.evidence, lead.investigation_id),
    state.saved_rows(db.rulings, lead.investigation_id),
  )
}

fn check_hides_nothing(drawn: Tree, redrawn: Tree, evidence: [Evidence], rulings: [Ruling]) {
  claim succeeds == state.hides_nothing(drawn, redrawn, evidence, rulings)

  for entry in evidence { check_stays(drawn, redrawn, entry.cause_id) }
  holders = record.holders(evidence)
  for cause_id, ruling in record.in_force(rulings) {
    check_stays(drawn, redrawn, cause_id)
    is_still_a_cause = redrawn.is_cause(cause_id)
    is_alike = record.bears_alike(drawn, redrawn, holders, cause_id)
    prove is_alike == record.has_the_same_bearing(drawn, redrawn, evidence, cause_id)
    if is_still_a_cause and is_alike { continue }
    if drawn.is_cause(cause_id) and ruling.pins_its_cause(drawn, evidence) {
      title = drawn.title_of(cause_id)
      fail calls.invalid(
        if is_still_a_cause {
          "That move would change which evidence bears on “{title}”. Rule that it's open first."
        } else {
          "Rule that “{title}” is open, on all of its evidence, before you break it down."
        }
      )
    }
  }
}

fn check_stays(drawn: Tree, redrawn: Tree, branch_id: Str) {
  if redrawn.place_for(branch_id) is none {
    title = drawn.title_of(branch_id)
    fail calls.invalid("“{title}” has evidence or a ruling, so it has to stay in the tree.")
  }
}
