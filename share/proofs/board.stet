// The steps behind the claims in board.stet.
part of board

proof fn weighing_is_right(
  summed: Board,
  verdicts: Map<Text, Standing>,
  ruled: Node,
  node: Node,
  supposed: [Text],
  heeded: Heeded,
) {
  require every id: Text {
    (verdicts.get(id) else :open) == summed.verdict_on(id, heeded)
  }

  require summed.tree.is_drawn_as(ruled) and tree.has_rulings(ruled, verdicts)
  require ranking.is_without(node, ruled, supposed)
  claim summed.is_weighed_as(node, supposed, heeded)

  prove every i, branch in ruled.branches {
    summed.is_weighed_as(node.branches[i], supposed, heeded)
  } by {
    weighing_is_right(summed, verdicts, branch, node.branches[i], supposed, heeded)
  }

  prove every i, branch in ruled.branches { node.branches[i].id == branch.id }

  follows_from_its_branches(summed, node, supposed, heeded)
}

proof fn follows_from_its_branches(summed: Board, node: Node, supposed: [Text], heeded: Heeded) {
  require summed.tree.has_the_shape_of(node)
  require every branch in node.branches { summed.is_weighed_as(branch, supposed, heeded) }
  require if node.is_cause() {
    node.standing
      == if summed.is_supposed(node.id, supposed) {
        :ruled_out
      } else {
        summed.verdict(node.id, heeded)
      }
  }

  claim summed.is_weighed_as(node, supposed, heeded)

  spec below = summed.tree.branches.filter(it => it.parent == node.id)
  prove every i, branch in below {
    node.branches[i].standing == summed.standing(branch.id, supposed, heeded)
  }

  prove every i, branch in node.branches {
    branch.standing == summed.standing(below[i].id, supposed, heeded)
  }

  prove node.standing == summed.standing(node.id, supposed, heeded)
}

proof fn has_the_drawn_branches(summed: Board, node: Node, supposed: [Text], heeded: Heeded) {
  require summed.is_weighed_as(node, supposed, heeded)
  claim summed.tree.has_the_shape_of(node)
    and node.standing == summed.standing(node.id, supposed, heeded)
  claim every below in node.branches {
    summed.is_weighed_as(below, supposed, heeded)
      and below.standing == summed.standing(below.id, supposed, heeded)
      and summed.tree.with_id(below.id)?.parent == node.id
      and summed.tree.depth(below.id) == summed.tree.depth(node.id) + 1
  }

  claim node.branches.all_distinct(below => below.id)
  claim every branch in summed.tree.branches {
    if branch.parent == node.id {
      any below in node.branches { below.id == branch.id }
    }
  }

  tree.is_well_formed(summed.tree)
  prove summed.tree.branches.filter(it => it.parent == node.id).all_distinct(it => it.id)
}

proof fn reaches_every_branch(drawn: Tree, boxes: Map<Text, Box>, branch: Branch) {
  require drawn.branches.has(branch) and boxes.has(drawn.fault().id)
  require every it in drawn.branches {
    if it.parent is some(id) and boxes.has(id) { boxes.has(it.id) }
  }

  decreases drawn.depth(branch.id)
  claim boxes.has(branch.id)

  tree.is_well_formed(drawn)
  if branch.parent is some(id) and drawn.with_id(id) is some(parent) {
    reaches_every_branch(drawn, boxes, parent)
  }
}

proof fn standing_agrees(summed: Board, real: Set<Text>, id: Text, heeded: Heeded) {
  require summed.tree.with_id(id) is not none and fits_the_gates(summed.tree, real)
  decreases tree.max_depth - summed.tree.depth(id)
  claim if summed.has_right_rulings(real, heeded) {
    could_be_so(summed.standing(id, [], heeded), real.has(id))
  }

  tree.is_well_formed(summed.tree)
  spec below = summed.tree.branches.filter(it => it.parent == id)
  if summed.has_right_rulings(real, heeded) {
    prove every it in below {
      could_be_so(summed.standing(it.id, [], heeded), real.has(it.id))
    } by {
      standing_agrees(summed, real, it.id, heeded)
    }

    if below.is_empty() {
      prove summed.standing(id, [], heeded) == summed.verdict(id, heeded)
    } else if summed.tree.with_id(id) is some(branch) {
      prove summed.tree.branches.has(branch) and branch.id == id
      if branch.gate == :needs_all {
        prove real.has(id) == (every it in below { real.has(it.id) })
      } else {
        prove real.has(id) == (any it in below { real.has(it.id) })
      }
    }
  }
}

proof fn only_the_false_leaves_play(summed: Board, real: Set<Text>, id: Text) {
  require summed.tree.with_id(id) is not none and fits_the_gates(summed.tree, real)
  require summed.has_right_rulings(real, :unmarked)
  decreases summed.tree.depth(id)
  claim summed.is_in_play(id, [], :unmarked) or is_in_a_false_limb(summed.tree, real, id)

  tree.is_well_formed(summed.tree)
  standing_agrees(summed, real, id, :unmarked)
  if summed.tree.with_id(id)?.parent is some(parent) {
    only_the_false_leaves_play(summed, real, parent)
  }
}

proof fn a_box_tells_if_it_matters(
  summed: Board,
  boxes: Map<Text, Box>,
  supposed: [Text],
  cause_id: Str,
) {
  require every branch in summed.tree.branches { boxes.has(branch.id) }
  require every id, box in boxes { box.id == id and summed.is_right(box, supposed) }
  claim has_one_in_play(boxes, cause_id) == summed.matters(cause_id, supposed, :all)

  tree.is_well_formed(summed.tree)
  prove every place in summed.tree.branches {
    boxes.get(place.id) is some(box)
      and box.branch == place
      and box.is_in_play == summed.is_in_play(place.id, supposed, :all)
  }

  prove every _, box in boxes {
    summed.tree.branches.has(box.branch)
      and box.is_in_play == summed.is_in_play(box.branch.id, supposed, :all)
  }
}

proof fn a_box_tells_if_it_may_matter(summed: Board, boxes: Map<Text, Box>, moot: Box) {
  require every branch in summed.tree.branches { boxes.has(branch.id) }
  require every id, box in boxes { box.id == id and summed.is_right(box, []) }
  require summed.is_right(moot, []) and moot.status == :moot

  spec cause_id = moot.branch.cause_id()
  claim if not has_one_in_play(boxes, cause_id) {
    (any _, box in boxes { box.branch.cause_id() == cause_id and box.is_in_doubt })
      == summed.matters(cause_id, [], :unmarked)
  }

  tree.is_well_formed(summed.tree)
  prove every _, box in boxes {
    if box.branch.cause_id() == cause_id and not box.is_in_play {
      summed.tree.branches.has(box.branch)
        and box.is_in_doubt == summed.is_in_play(box.branch.id, [], :unmarked)
    }
  } by {
    if box.branch.is_twin_of(moot.branch) { its_places_agree(summed, [], box, moot) }
    prove box.status == :moot
  }

  prove every place in summed.tree.branches {
    boxes.get(place.id) is some(box) and box.branch == place
  }
}
