// The steps behind `the_ranking_is_right`. Walking down from the fault meets each branch that's in
// play just once, since it has only one way up.
part of board

import ../logic { Sought, still_in_play }

proof fn counts_each_box_once(summed: Board, top: Node, supposed: [Text], cause_id: Text) {
  require top.id == summed.tree.fault().id and summed.is_weighed_as(top, supposed, :all)

  spec closed = ranking.closed_by(top, cause_id)
  claim closed.size
    == summed.tree.branches.count(it => summed.would_close(it.id, supposed, cause_id))

  spec after = ranking.without(top, [cause_id])
  supposes_one_more(summed, top, after, supposed, cause_id)
  lists_the_tree(summed, top, supposed)
  lists_the_tree(summed, after, supposed + [cause_id])
  prove every id: Text { closed.has(id) == summed.would_close(id, supposed, cause_id) }
  prove closed.all_distinct(id => id)

  tree.is_well_formed(summed.tree)
  spec expected = summed.tree.branches.filter(it => summed.would_close(it.id, supposed, cause_id))
  pigeonhole(expected, it => it.id, closed)
  prove every id in closed {
    summed.tree.with_id(id) is some(it) and it.id == id and expected.has(it)
  }

  pigeonhole(closed, id => id, expected.map(it => it.id))
}

proof fn supposes_one_more(
  summed: Board,
  node: Node,
  after: Node,
  supposed: [Text],
  cause_id: Text,
) {
  require summed.is_weighed_as(node, supposed, :all) and ranking.is_without(after, node, [cause_id])
  claim summed.is_weighed_as(after, supposed + [cause_id], :all)

  has_the_drawn_branches(summed, node, supposed, :all)
  prove every i, branch in node.branches {
    summed.is_weighed_as(after.branches[i], supposed + [cause_id], :all)
  } by {
    supposes_one_more(summed, branch, after.branches[i], supposed, cause_id)
  }

  prove every i, branch in node.branches { after.branches[i].id == branch.id }
  follows_from_its_branches(summed, after, supposed + [cause_id], :all)
}

spec fn Board.is_sought(self, id: Str, supposed: [Text], sought: Sought) -> Bool {
  if sought == :boxes { @is_in_play(id, supposed, :all) } else { @is_open_place(id, supposed) }
}

proof fn lists_the_tree(summed: Board, top: Node, supposed: [Text]) {
  require top.id == summed.tree.fault().id and summed.is_weighed_as(top, supposed, :all)
  claim every sought: Sought { still_in_play(top, sought).all_distinct(id => id) }
  claim every sought: Sought {
    every id: Text {
      still_in_play(top, sought).has(id) == summed.is_sought(id, supposed, sought)
    }
  }

  tree.is_well_formed(summed.tree)
  has_the_drawn_branches(summed, top, supposed, :all)
  prove every sought: Sought { still_in_play(top, sought).all_distinct(id => id) } by {
    lists_only_its_own(summed, top, supposed, sought)
  }

  prove every sought: Sought {
    every id: Text {
      still_in_play(top, sought).has(id) == summed.is_sought(id, supposed, sought)
    }
  } by {
    lists_only_its_own(summed, top, supposed, sought)
    if summed.is_sought(id, supposed, sought) {
      ancestors_are_in_play(summed, id, supposed, 0)
      misses_nothing(summed, top, supposed, sought, id)
    }
  }
}

proof fn names_the_causes(summed: Board, node: Node, supposed: [Text], cause_id: Text) {
  require summed.is_weighed_as(node, supposed, :all)
  claim ranking.causes_in_play(node).has(cause_id) == names(summed.tree, node, cause_id)

  tree.is_well_formed(summed.tree)
  has_the_drawn_branches(summed, node, supposed, :all)
  prove every below in node.branches {
    ranking.causes_in_play(below).has(cause_id) == names(summed.tree, below, cause_id)
  } by {
    names_the_causes(summed, below, supposed, cause_id)
  }

  if node.standing != :ruled_out and not node.is_cause() {
    prove ranking.causes_in_play(node).has(cause_id)
      == (any below in node.branches { ranking.causes_in_play(below).has(cause_id) })
    prove every id: Text {
      still_in_play(node, :open_causes).has(id)
        == (any below in node.branches { still_in_play(below, :open_causes).has(id) })
    }

    prove names(summed.tree, node, cause_id)
      == (any below in node.branches { names(summed.tree, below, cause_id) })
  }
}

spec fn names(drawn: Tree, node: Node, cause_id: Text) -> Bool {
  any place in drawn.branches {
    place.cause_id() == cause_id and still_in_play(node, :open_causes).has(place.id)
  }
}

// The explanation above a branch at this depth, or else the branch itself.
spec fn ancestor(drawn: Tree, id: Text, depth: Int) -> Text {
  decreases drawn.depth(id) - depth

  if depth >= drawn.depth(id) { return id }
  drawn.with_id(ancestor(drawn, id, depth + 1))?.parent else ""
}

// Whether a box is `top_id` or is under that. It goes by depth, as these proofs do.
spec fn descends_from(drawn: Tree, id: Text, top_id: Text) -> Bool {
  drawn.depth(id) >= drawn.depth(top_id) and ancestor(drawn, id, drawn.depth(top_id)) == top_id
}

proof fn ancestors_are_in_play(summed: Board, id: Text, supposed: [Text], depth: Int) {
  require summed.is_in_play(id, supposed, :all) and 0 <= depth <= summed.tree.depth(id)
  decreases summed.tree.depth(id) - depth
  claim summed.is_in_play(ancestor(summed.tree, id, depth), supposed, :all)
  claim summed.tree.depth(ancestor(summed.tree, id, depth)) == depth

  tree.is_well_formed(summed.tree)
  if depth < summed.tree.depth(id) { ancestors_are_in_play(summed, id, supposed, depth + 1) }
}

proof fn misses_nothing(summed: Board, node: Node, supposed: [Text], sought: Sought, id: Text) {
  require summed.is_weighed_as(node, supposed, :all)
  require summed.is_sought(id, supposed, sought) and descends_from(summed.tree, id, node.id)
  claim still_in_play(node, sought).has(id)

  tree.is_well_formed(summed.tree)
  has_the_drawn_branches(summed, node, supposed, :all)
  spec depth = summed.tree.depth(node.id)
  ancestors_are_in_play(summed, id, supposed, depth)
  prove node.standing != :ruled_out
  if depth < summed.tree.depth(id) {
    ancestors_are_in_play(summed, id, supposed, depth + 1)
    spec next_id = ancestor(summed.tree, id, depth + 1)
    prove summed.tree.with_id(next_id)?.parent == node.id
    prove any below in node.branches { below.id == next_id }
    if node.branches.first_where(below => below.id == next_id) is some(below) {
      misses_nothing(summed, below, supposed, sought, id)
    }
  }
}

proof fn lists_only_its_own(summed: Board, node: Node, supposed: [Text], sought: Sought) {
  require summed.is_weighed_as(node, supposed, :all)
  require summed.is_in_play(node.id, supposed, :all) == (node.standing != :ruled_out)
  claim every id in still_in_play(node, sought) {
    summed.is_sought(id, supposed, sought) and descends_from(summed.tree, id, node.id)
  }

  claim still_in_play(node, sought).all_distinct(id => id)

  tree.is_well_formed(summed.tree)
  has_the_drawn_branches(summed, node, supposed, :all)
  if node.standing != :ruled_out {
    prove every below in node.branches {
      still_in_play(below, sought).all_distinct(id => id)
        and (every id in still_in_play(below, sought) {
          summed.is_sought(id, supposed, sought) and descends_from(summed.tree, id, below.id)
        })
    } by {
      lists_only_its_own(summed, below, supposed, sought)
    }

    prove node.branches.all_distinct(below => below.id)
    limbs_are_apart(summed.tree, node.branches, sought, summed.tree.depth(node.id) + 1)
    prove every id in node.branches.flat_map(below => still_in_play(below, sought)) {
      summed.is_sought(id, supposed, sought)
        and descends_from(summed.tree, id, node.id)
        and id != node.id
    }
  }
}

proof fn limbs_are_apart(drawn: Tree, nodes: [Node], sought: Sought, depth: Int) {
  require nodes.all_distinct(node => node.id)
  require every node in nodes { still_in_play(node, sought).all_distinct(id => id) }
  require every node in nodes {
    every id in still_in_play(node, sought) { ancestor(drawn, id, depth) == node.id }
  }

  claim nodes.flat_map(node => still_in_play(node, sought)).all_distinct(id => id)

  if nodes.last() is some(last) {
    spec rest = nodes[..nodes.size - 1]
    limbs_are_apart(drawn, rest, sought, depth)
    spec earlier = rest.flat_map(node => still_in_play(node, sought))
    prove nodes.flat_map(node => still_in_play(node, sought))
      == earlier + still_in_play(last, sought)
    prove every id in earlier { ancestor(drawn, id, depth) != last.id }
  }
}
