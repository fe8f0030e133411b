// Carries the rulings on the causes up the tree. The page uses this too, for its what-ifs.

// How many of its branches an explanation needs.
pub type Gate = needs_one | needs_all

pub type Standing = open | ruled_out | confirmed

// A cause, or an explanation with all that's under it. A cause has no branches, and its standing is
// the lead's ruling. Only this module can make a Node, so its claims hold at every level of a tree.
pub type Node {
  pub readonly id: Text,
  pub readonly place_of: Text?,  // as in a cause's Branch
  pub readonly gate: Gate,
  pub readonly branches: List<Node>,
  pub readonly standing: Standing,
}
  // An explanation that needs all of its branches falls when any one falls, and is confirmed when
  // all of them are.
  claim if @gate == :needs_all and @branches.size > 0 {
    (@standing == :ruled_out) == (any branch in @branches { branch.standing == :ruled_out })
      and (@standing == :confirmed) == (every branch in @branches { branch.standing == :confirmed })
  }
  // One that needs just one falls only when all of them do, and is confirmed when any one is.
  claim if @gate == :needs_one and @branches.size > 0 {
    (@standing == :ruled_out) == (every branch in @branches { branch.standing == :ruled_out })
      and (@standing == :confirmed) == (any branch in @branches { branch.standing == :confirmed })
  }

pub fn cause(id: Str, ruling: Standing, place_of: Text? = none) -> Node {
  claim result.id == id and result.is_cause() and result.standing == ruling
  claim result.place_of == place_of

  Node { id, place_of, gate: :needs_one, branches: [], standing: ruling }
}

pub fn explanation(id: Str, gate: Gate, take branches: List<Node>) -> Node {
  require branches.size > 0
  claim result.id == id and result.gate == gate and identical(result.branches, branches)

  (decisive, unanimous): (Standing, Standing) = match gate {
    :needs_all => (:ruled_out, :confirmed)
    :needs_one => (:confirmed, :ruled_out)
  }

  standing = if branches.any(branch => branch.standing == decisive) {
    decisive
  } else if branches.all(branch => branch.standing == unanimous) {
    unanimous
  } else {
    Standing.open
  }

  Node { id, place_of: none, gate, branches, standing }
}

pub fn Node.is_cause(self) -> Bool { @branches.is_empty() }

// A shared cause has a node for each of its places, and they all give the same for this.
pub fn Node.cause_id(self) -> Str {
  if @place_of is some(id) { id } else { @id }
}

// The ids of the boxes that are still in play. A box isn't once it has fallen, or once an
// explanation above it has, since nothing that's learned about it could then matter.
pub fn Node.in_play(self) -> List<Text> {
  claim result == still_in_play(self, :boxes)

  if @standing == :ruled_out { return [] }
  [@id] + @branches.flat_map(branch => branch.in_play())
}

pub type Sought = boxes | open_causes

// The ids are in the tree's order: each explanation, and then what's under each of its branches.
pub spec fn still_in_play(node: Node, sought: Sought) -> [Text] {
  if node.standing == :ruled_out { return [] }
  is_sought = sought == :boxes or (node.branches.is_empty() and node.standing == :open)
  (if is_sought { [node.id] } else { [] })
    + node.branches.flat_map(branch => still_in_play(branch, sought))
}
