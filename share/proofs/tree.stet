// Shows that what `is_tree` accepts really is a tree, so that other proofs can go up and down one.
part of tree

// How many levels a branch is under the fault.
pub spec fn Tree.depth(self, id: Str) -> Int {
  opaque
  steps_up(@branches, id, max_depth) else 0
}

pub proof fn is_well_formed(drawn: Tree) {
  claim drawn.branches.all_distinct(branch => branch.id)
  claim every branch in drawn.branches { drawn.with_id(branch.id) == branch }
  claim every branch in drawn.branches { 0 <= drawn.depth(branch.id) <= max_depth }
  claim every branch in drawn.branches {
    if branch.parent is none { branch == drawn.fault() and drawn.depth(branch.id) == 0 }
  }

  claim every branch in drawn.branches {
    if branch.parent is some(parent) {
      drawn.with_id(parent) is not none and drawn.depth(branch.id) == drawn.depth(parent) + 1
    }
  }

  prove is_sound(drawn.branches)
  prove every branch in drawn.branches {
    if branch.parent is some(parent) {
      drawn.with_id(parent) is not none and drawn.depth(branch.id) == drawn.depth(parent) + 1
    }
  } by {
    if branch.parent is some(parent) {
      spare_levels_are_unused(drawn.branches, parent, max_depth - 1)
    }
  }
}

spec fn is_sound(branches: [Branch]) -> Bool {
  branches.all_distinct(branch => branch.id)
    and branches.count(branch => branch.parent is none) == 1
    and (every branch in branches { steps_up(branches, branch.id, max_depth) is not none })
}

spec fn branch_in(branches: [Branch], id: Str) -> Branch? {
  branches.first_where(branch => branch.id == id)
}

// The steps from a branch to the top, or none if it isn't reached within `levels`.
spec fn steps_up(branches: [Branch], id: Str, levels: Int) -> Int? {
  claim if result is some(steps) { 0 <= steps <= levels }

  if levels < 0 { return none }
  branch = branch_in(branches, id) else return none
  parent = branch.parent else return 0
  steps = steps_up(branches, parent, levels - 1) else return none
  steps + 1
}

spec fn leads_up(parents: Map<Text, Text?>, id: Str, levels: Int) -> Bool {
  if levels < 0 { return false }
  link = parents.get(id) else return false
  parent = link else return true
  leads_up(parents, parent, levels - 1)
}

proof fn spare_levels_are_unused(branches: [Branch], id: Str, levels: Int) {
  claim if steps_up(branches, id, levels) is some(steps) {
    steps_up(branches, id, levels + 1) == steps
  }
}

spec fn has_the_parents(parents: Map<Text, Text?>, branches: [Branch]) -> Bool {
  every id: Text {
    parents.get(id) == branch_in(branches, id).map(it => it.parent)
  }
}

proof fn leads_up_by_steps(parents: Map<Text, Text?>, branches: [Branch], id: Str, levels: Int) {
  about leads_up(parents, id, levels), has_the_parents(parents, branches)
  claim if has_the_parents(parents, branches) {
    leads_up(parents, id, levels) == (steps_up(branches, id, levels) is not none)
  }

  if levels >= 0 and branch_in(branches, id)?.parent is some(parent) {
    leads_up_by_steps(parents, branches, parent, levels - 1)
  }
}
