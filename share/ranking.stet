// Ranks the open causes by how much of the tree disproving each one would close.
import ./logic { Node, Standing }

// `id` is a cause's, and `closes` is how many boxes would go out of play if that were ruled out,
// its own included.
pub data Prospect { key id: Text, closes: Int }

// The tree as it would be if these causes were ruled out, at all of their places.
pub fn without(node: Node, cause_ids: [Text]) -> Node {
  // Ruling a cause out never brings a fallen explanation back.
  claim if node.standing == :ruled_out { result.standing == :ruled_out }
  claim is_without(result, node, cause_ids)

  if node.is_cause() {
    standing = if cause_ids.has(node.cause_id()) { Standing.ruled_out } else { node.standing }
    return logic.cause(node.id, standing, node.place_of)
  }

  logic.explanation(node.id, node.gate, node.branches.map(branch => without(branch, cause_ids)))
}

// The ids of the causes that are still in play, and haven't been confirmed. A shared one is listed
// once, by its first box in play.
pub fn open_causes(node: Node) -> List<Text> {
  spec places = causes_in_play(node)
  claim result.all_distinct(id => id)
  claim every id: Text { result.has(id) == places.has(id) }
  claim every i in 1..result.size {
    (places.find(result[i - 1]) else 0) < (places.find(result[i]) else 0)
  }

  Set.of(open_places(node)).into_list()
}

// The same ids, but once for each box that's in play, in the tree's order.
fn open_places(node: Node) -> List<Text> {
  claim result == causes_in_play(node)

  if node.standing == :ruled_out { return [] }
  if node.is_cause() and node.standing == :open { return [node.cause_id()] }
  node.branches.flat_map(branch => open_places(branch))
}

// The ids of the boxes that ruling this cause out would close.
pub fn closed_by(tree: Node, cause_id: Text) -> List<Text> {
  left = Set.of(without(tree, [cause_id]).in_play())
  tree.in_play().filter(id => not left.has(id))
}

// Those that would close the most come first, and equals are in the tree's order.
pub fn rank(tree: Node) -> List<Prospect> {
  claim is_permutation(result.map(prospect => prospect.id), open_causes(tree))
  claim every prospect in result { prospect.closes == closed_by(tree, prospect.id).size }
  claim every i in 1..result.size { result[i - 1].closes >= result[i].closes }
  claim every i in 1..result.size {
    if result[i - 1].closes == result[i].closes {
      appears_before(open_causes(tree), result[i - 1].id, result[i].id)
    }
  }

  open_causes(tree)
    .map(id => Prospect { id, closes: closed_by(tree, id).size })
    .sorted_by(prospect => -prospect.closes)
}

// The place of a prospect in a ranking, from 1. Equals share a place.
pub fn place(ranking: [Prospect], prospect: Prospect) -> Int {
  1 + ranking.count(other => other.closes > prospect.closes)
}

// ## What the claims mean

pub spec fn causes_in_play(node: Node) -> [Text] {
  if node.standing == :ruled_out { return [] }
  if node.is_cause() and node.standing == :open { return [node.cause_id()] }
  node.branches.flat_map(branch => causes_in_play(branch))
}

// Whether `after` is the same tree as `before`, but with these causes ruled out.
pub spec fn is_without(after: Node, before: Node, cause_ids: [Text]) -> Bool {
  if after.id != before.id or after.branches.size != before.branches.size { return false }
  if before.is_cause() {
    return after.place_of == before.place_of
      and after.standing
        == if cause_ids.has(before.cause_id()) { :ruled_out } else { before.standing }
  }

  after.gate == before.gate
    and (every i, branch in before.branches { is_without(after.branches[i], branch, cause_ids) })
}
