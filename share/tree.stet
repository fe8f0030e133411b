// The tree as the lead has drawn it. logic.stet works out what's left of it.
//
// A branch has two ids.
// - Its `box_id` is `Branch.id`, which only says where it stands. `parent` is one too.
// - Its `cause_id` is what its evidence and rulings are saved under. All the places of a shared
//   cause have the same one. An explanation has one too, since it may once have been a cause.
part proofs/tree

import json { Json }
import ./logic { Gate, Node, Standing }
import ./texts { Notes, Title }

pub const max_branches = 300
pub const max_depth = 10

// The top branch is the fault, and has no parent. A branch that has others under it is an
// explanation, and one at a tip is a cause, whose gate doesn't matter. A shared cause has a branch
// for each of its places.
pub data Branch {
  key id: Text,
  parent: Text?,
  title: Title,
  notes: Notes = "",
  gate: Gate = :needs_one,
  place_of: Text? = none,  // the cause's id, if this box was added by sharing that
}

// A cause id begins as the id of a box, but outlasts that box.
pub fn Branch.cause_id(self) -> Str {
  if @place_of is some(id) { id } else { @id }
}

// Siblings are in the list's order.
pub data Tree { branches: List<Branch> } where is_tree(branches) and misplaced(branches) is none

pub Tree is Json  // The whole team sees all of it.

// Whether there's one top, and every other branch leads up to it, within the limits.
pub fn is_tree(branches: [Branch]) -> Bool {
  claim if result { is_sound(branches) }

  parents = Map.of(branches, branch => (branch.id, branch.parent))
  prove if parents.size == branches.size { has_the_parents(parents, branches) }
  parents.size == branches.size <= max_branches
    and branches.count(branch => branch.parent is none) == 1
    and branches.all(branch => reaches_top(parents, branch.id))
}

fn reaches_top(parents: Map<Text, Text?>, id: Str) -> Bool {
  claim result == leads_up(parents, id, max_depth)

  var at: Text = id
  for _ in 0..=max_depth {
    parent = parents.get(at) else return false
    at = parent else return true
  }

  false
}

// What a shared cause can't do: be more than a tip, stand twice directly under one explanation, or
// be worded differently from place to place.
pub type Misplaced = has_branches(Title) | twice(Title) | disagrees(Title)

pub fn misplaced(branches: [Branch]) -> Misplaced? {
  claim (result is none) == shares_properly(branches)

  shared = shared_causes(branches)
  for place in branches {
    if not shared.has(place.cause_id()) { continue }
    if place.parent is none or branches.any(it => it.parent == place.id) {
      return :has_branches(place.title)
    }

    if branches.any(it => it.is_twin_of(place) and it.parent == place.parent) {
      return :twice(place.title)
    }

    first = branches.first_where(it => it.cause_id() == place.cause_id()) else never
    if first.title != place.title or first.notes != place.notes { return :disagrees(place.title) }
  }

  none
}

// The ids of the causes that have several places.
pub fn shared_causes(branches: [Branch]) -> Set<Text> {
  claim every place in branches {
    result.has(place.cause_id()) == (any other in branches { other.is_twin_of(place) })
  }

  added = branches.filter(place => {
    place.place_of is not none and branches.any(it => it.is_twin_of(place))
  })

  Set.of(added.map(place => Text(place.cause_id())))
}

// Whether these are two places of one cause.
pub fn Branch.is_twin_of(self, other: Branch) -> Bool {
  @cause_id() == other.cause_id() and @id != other.id
}

pub fn Tree.fault(self) -> Branch {
  @branches.first_where(branch => branch.parent is none) else panic("a tree has a top")
}

// This and `place_for` lend the branch, since a copy would take its notes along.
pub fn Tree.get(self, box_id: Str) -> read Branch? {
  @branches.first_where(branch => branch.id == box_id)
}

// Any one of a cause's boxes, since they're all worded alike.
pub fn Tree.place_for(self, cause_id: Str) -> read Branch? {
  claim (result is not none) == @has_a_place(cause_id)
  claim if result is some(place) { @branches.has(place) and place.cause_id() == cause_id }

  @branches.first_where(branch => branch.cause_id() == cause_id)
}

// A branch's cause id, given that or the id of one of its boxes.
pub fn Tree.cause_of(self, either_id: Str) -> Text {
  if @get(either_id) is some(branch) { branch.cause_id() } else { either_id }
}

pub fn Tree.title_of(self, cause_id: Str) -> Text {
  @place_for(cause_id)?.title else "A removed branch"
}

// The title that something was made under, unless that's unknown or the branch still has it.
pub fn Tree.old_title(self, cause_id: Str, made_under: Text?) -> Text? {
  if made_under is some(title) and title != @title_of(cause_id) { title } else { none }
}

pub fn Tree.has_notes(self, cause_id: Str, notes: Str) -> Bool {
  @place_for(cause_id) is some(it) and it.notes == notes
}

pub fn Tree.under(self, box_id: Str) -> List<Branch> {
  @branches.filter(branch => branch.parent == box_id)
}

// The fault is never a cause, even before anything is drawn under it.
pub fn Tree.is_cause(self, cause_id: Str) -> Bool {
  claim result == (any place in @branches { place.cause_id() == cause_id and @is_tip(place) })

  place = @place_for(cause_id) else return false
  place.parent is not none and not @branches.any(branch => branch.parent == place.id)
}

// A branch and all that's under it, from the top down.
pub fn Tree.limb(self, top: Branch) -> List<Branch> {
  // allow(may-not-terminate): a Tree has no loops, and is at most `max_depth` deep.
  [top] + @under(top.id).flat_map(branch => @limb(branch))
}

// The ids of the causes that have a place among these boxes, and another outside them.
pub fn Tree.staying_elsewhere(self, box_ids: [Text]) -> Set<Text> {
  outside = Set.of(@branches.filter(it => not box_ids.has(it.id)).map(it => Text(it.cause_id())))
  Set.of(box_ids.map(id => @cause_of(id))).intersection(outside)
}

// The branches above this one, starting with the fault.
pub fn Tree.path_to(self, box_id: Str) -> List<Branch> {
  parent = @get(@get(box_id)?.parent else return []) else return []

  // allow(may-not-terminate): a Tree has no loops, and is at most `max_depth` deep.
  @path_to(parent.id) + [parent]
}

// The cause ids that the evidence which bears on a cause is saved under: its own, and those of the
// explanations above any of its places.
pub fn Tree.lineage(self, cause_id: Str) -> Set<Text> {
  claim every top_cause_id: Text {
    result.has(top_cause_id) == @has_a_place_in(cause_id, top_cause_id)
  }

  var found = Set<Text>()
  for place in @branches {
    if place.cause_id() == cause_id { found.extend(@lineage_at(place.id)) }
  }

  found
}

fn Tree.lineage_at(self, box_id: Str) -> List<Text> {
  claim every top_cause_id: Text { result.has(top_cause_id) == @is_within(box_id, top_cause_id) }

  branch = @get(box_id) else return []
  parent = branch.parent else return [branch.cause_id()]

  // allow(may-not-terminate): a Tree has no loops, and is at most `max_depth` deep.
  @lineage_at(parent) + [branch.cause_id()]
}

// Carries the rulings up the tree, from every place. They're by the cause's id, and a cause that
// has none is open.
pub fn Tree.weigh(self, rulings: Map<Text, Standing>) -> Node {
  claim result.id == @fault().id and @is_drawn_as(result) and has_rulings(result, rulings)

  proof is_well_formed(self)
  @node_for(@fault(), rulings)
}

fn Tree.node_for(self, branch: Branch, rulings: Map<Text, Standing>) -> Node {
  proved require @branches.has(branch)
  claim result.id == branch.id and @is_drawn_as(result) and has_rulings(result, rulings)

  proof is_well_formed(self)

  // allow(may-not-terminate): a Tree has no loops, and is at most `max_depth` deep.
  below = @under(branch.id).map(child => @node_for(child, rulings))
  prove every node in below { @is_drawn_as(node) }
  prove every node in below { has_rulings(node, rulings) }
  if below.is_empty() {
    return logic.cause(branch.id, rulings.get(branch.cause_id()) else :open, branch.place_of)
  }

  logic.explanation(branch.id, branch.gate, below)
}

// ## What the claims mean

pub spec fn Tree.with_id(self, box_id: Str) -> Branch? { branch_in(@branches, box_id) }

pub spec fn Tree.has_a_place(self, cause_id: Str) -> Bool {
  opaque
  any place in @branches { place.cause_id() == cause_id }
}

pub spec fn Tree.is_tip(self, branch: Branch) -> Bool {
  branch.parent is not none and (every it in @branches { it.parent != branch.id })
}

// Any two places of one cause are tips, under different explanations, and are worded alike.
spec fn shares_properly(branches: [Branch]) -> Bool {
  opaque
  every place in branches {
    every other in branches {
      if other.is_twin_of(place) {
        place.parent is not none
          and (every it in branches { it.parent != place.id })
          and other.parent != place.parent
          and other.title == place.title
          and other.notes == place.notes
      }
    }
  }
}

// Whether a branch is `top_box_id` itself, or is under that at any depth.
pub spec fn Tree.is_in_limb(self, box_id: Str, top_box_id: Str) -> Bool {
  decreases @depth(box_id)

  proof is_well_formed(self)

  if box_id == top_box_id { return true }
  parent = @with_id(box_id)?.parent else return false
  @is_in_limb(parent, top_box_id)
}

// The same, for a top that's known by its cause id.
pub spec fn Tree.is_within(self, box_id: Str, top_cause_id: Str) -> Bool {
  decreases @depth(box_id)

  proof is_well_formed(self)

  branch = @with_id(box_id) else return false
  if branch.cause_id() == top_cause_id { return true }
  parent = branch.parent else return false
  @is_within(parent, top_cause_id)
}

pub spec fn Tree.has_a_place_in(self, cause_id: Str, top_cause_id: Str) -> Bool {
  opaque
  any place in @branches {
    place.cause_id() == cause_id and @is_within(place.id, top_cause_id)
  }
}

// Whether a node has just the gate and the branches that the lead drew.
pub spec fn Tree.has_the_shape_of(self, node: Node) -> Bool {
  below = @branches.filter(it => it.parent == node.id)
  @with_id(node.id) is some(branch)
    and (if node.is_cause() { node.place_of == branch.place_of } else { node.gate == branch.gate })
    and node.branches.size == below.size
    and (every i, it in node.branches { it.id == below[i].id })
}

// The same, all the way down.
pub spec fn Tree.is_drawn_as(self, node: Node) -> Bool {
  @has_the_shape_of(node) and (every it in node.branches { @is_drawn_as(it) })
}

// Whether each cause under a node stands as it was ruled.
pub spec fn has_rulings(node: Node, rulings: Map<Text, Standing>) -> Bool {
  if node.is_cause() {
    return node.standing == (rulings.get(node.cause_id()) else :open)
  }

  every it in node.branches { has_rulings(it, rulings) }
}
