// What the claims in board.stet mean. This goes by the saved list of branches, and never runs.
part of board

// Whether a tally is true to the record of this cause.
pub spec fn sums_up(
  counted: Tally,
  drawn: Tree,
  evidence: [Evidence],
  rulings: [Ruling],
  id: Str,
) -> Bool {
  counted.verdict == record.latest_on(rulings, id)?.verdict
    and counted.needs_another_look() == record.is_marked(drawn, evidence, rulings, id)
    and counted.old_title == made_under_another(drawn, rulings, id)
    and counted.in_favor == record.findings(evidence, id, :in_favor)
    and counted.against == record.findings(evidence, id, :against)
}

spec fn made_under_another(drawn: Tree, rulings: [Ruling], id: Str) -> Text? {
  opaque
  title = record.latest_on(rulings, id)?.made_under else return none
  if drawn.place_for(id)?.title == title { none } else { title }
}

// How a box stands, if the causes in `supposed` are taken to be ruled out.
pub spec fn Board.standing(self, id: Str, supposed: [Text], heeded: Heeded) -> Standing {
  opaque

  decreases tree.max_depth - @tree.depth(id)

  proof tree.is_well_formed(@tree)

  below = @tree.branches.filter(branch => branch.parent == id)
  prove every branch in below { @tree.depth(id) < @tree.depth(branch.id) <= tree.max_depth }
  if below.is_empty() {
    return if @is_supposed(id, supposed) { :ruled_out } else { @verdict(id, heeded) }
  }

  needs_all = @tree.with_id(id)?.gate == :needs_all
  falls = if needs_all {
    any branch in below { @standing(branch.id, supposed, heeded) == :ruled_out }
  } else {
    every branch in below { @standing(branch.id, supposed, heeded) == :ruled_out }
  }

  is_confirmed = if needs_all {
    every branch in below { @standing(branch.id, supposed, heeded) == :confirmed }
  } else {
    any branch in below { @standing(branch.id, supposed, heeded) == :confirmed }
  }

  if falls { :ruled_out } else if is_confirmed { :confirmed } else { :open }
}

pub spec fn Board.is_supposed(self, id: Str, supposed: [Text]) -> Bool {
  @tree.with_id(id) is some(place) and supposed.has(place.cause_id())
}

// The ruling on the cause that a box is a place of.
pub spec fn Board.verdict(self, id: Str, heeded: Heeded) -> Standing {
  place = @tree.with_id(id) else return :open
  @verdict_on(place.cause_id(), heeded)
}

pub spec fn Board.verdict_on(self, cause_id: Str, heeded: Heeded) -> Standing {
  counted = @tallies.get(cause_id) else return :open
  if heeded == :unmarked and counted.needs_another_look() {
    :open
  } else {
    counted.verdict else :open
  }
}

// A branch is in play unless it, or an explanation above it, has fallen.
pub spec fn Board.is_in_play(self, id: Str, supposed: [Text], heeded: Heeded) -> Bool {
  decreases @tree.depth(id)

  proof tree.is_well_formed(@tree)

  branch = @tree.with_id(id) else return false
  if @standing(id, supposed, heeded) == :ruled_out { return false }
  parent = branch.parent else return true
  @is_in_play(parent, supposed, heeded)
}

// Whether a box says the right things about its branch.
pub spec fn Board.is_right(self, box: Box, supposed: [Text]) -> Bool {
  opaque
  standing = @standing(box.id, supposed, :all)
  is_explanation = any branch in @tree.branches { branch.parent == box.id }
  @tree.with_id(box.id) == box.branch
    and box.depth == @tree.depth(box.id)
    and box.is_cause == (box.branch.parent is not none and not is_explanation)
    and (box.status == :ruled_out) == (standing == :ruled_out)
    and (box.status == :confirmed) == (standing == :confirmed)
    and (box.status == :open) == (standing == :open and box.is_in_play)
    and box.is_in_play == @is_in_play(box.id, supposed, :all)
    and box.is_in_doubt
      == if box.status == :moot {
        @is_in_play(box.id, supposed, :unmarked)
      } else {
        is_explanation and standing != @standing(box.id, supposed, :unmarked)
      }
    and box.is_supposed == supposed.has(box.branch.cause_id())
    and box.tally == (@tallies.get(box.branch.cause_id()) else Tally {})
}

// Whether a box says the right things about the other places of its cause.
pub spec fn Board.knows_its_places(self, box: Box, supposed: [Text]) -> Bool {
  opaque
  box.is_shared == (any other in @tree.branches { other.is_twin_of(box.branch) })
    and box.matters_elsewhere
      == (box.status == :moot and @matters(box.branch.cause_id(), supposed, :all))
}

pub spec fn has_one_in_play(boxes: Map<Text, Box>, cause_id: Str) -> Bool {
  any _, box in boxes { box.branch.cause_id() == cause_id and box.is_in_play }
}

// Whether any place of a cause is in play.
pub spec fn Board.matters(self, cause_id: Str, supposed: [Text], heeded: Heeded) -> Bool {
  any place in @tree.branches {
    place.cause_id() == cause_id and @is_in_play(place.id, supposed, heeded)
  }
}

// Whether a node, and each one under it, has the branches that were drawn and stands as it should.
pub spec fn Board.is_weighed_as(self, node: Node, supposed: [Text], heeded: Heeded) -> Bool {
  opaque
  @tree.has_the_shape_of(node)
    and node.standing == @standing(node.id, supposed, heeded)
    and (every branch in node.branches { @is_weighed_as(branch, supposed, heeded) })
}

// ## The team isn't misled
// `real` stands for what really happened on the probe, as the ids of the branches that are true.

pub proof fn the_truth_is_shown(summed: Board, real: Set<Text>, id: Text) {
  require summed.tree.with_id(id) is not none and fits_the_gates(summed.tree, real)

  // If the rulings are right, nothing true is shown as ruled out, and nothing false as confirmed.
  claim if summed.has_right_rulings(real, :all) and summed.outlook().boxes.get(id) is some(box) {
    if real.has(id) { box.status != :ruled_out } else { box.status != :confirmed }
  }

  // If only the marked rulings are wrong, then whatever they make wrong carries a warning.
  claim if summed.has_right_rulings(real, :unmarked)
      and summed.outlook().boxes.get(id) is some(box) {
    is_wrong = if real.has(id) { box.status == :ruled_out } else { box.status == :confirmed }
    if is_wrong { box.is_in_doubt or box.tally.needs_another_look() }
  }

  standing_agrees(summed, real, id, :all)
  standing_agrees(summed, real, id, :unmarked)
  prove if not (any branch in summed.tree.branches { branch.parent == id }) {
    summed.standing(id, [], :all) == summed.verdict(id, :all)
      and summed.standing(id, [], :unmarked) == summed.verdict(id, :unmarked)
  }
}

// If only the marked rulings are wrong, a box that "no longer matters" with no warning really is
// false, or is under an explanation that is.
pub proof fn nothing_is_dismissed_in_silence(summed: Board, real: Set<Text>, id: Text) {
  require summed.tree.with_id(id) is not none and fits_the_gates(summed.tree, real)
  require summed.has_right_rulings(real, :unmarked)
  claim if summed.outlook().boxes.get(id) is some(box) and box.status == :moot {
    box.is_in_doubt or is_in_a_false_limb(summed.tree, real, id)
  }

  only_the_false_leaves_play(summed, real, id)
}

spec fn is_in_a_false_limb(drawn: Tree, real: Set<Text>, id: Text) -> Bool {
  any top in drawn.branches { drawn.is_in_limb(id, top.id) and not real.has(top.id) }
}

spec fn fits_the_gates(drawn: Tree, real: Set<Text>) -> Bool {
  every branch in drawn.branches {
    below = drawn.branches.filter(it => it.parent == branch.id)
    if not below.is_empty() {
      real.has(branch.id)
        == if branch.gate == :needs_all {
          every it in below { real.has(it.id) }
        } else {
          any it in below { real.has(it.id) }
        }
    }
  }
}

spec fn Board.has_right_rulings(self, real: Set<Text>, heeded: Heeded) -> Bool {
  every id: Text { could_be_so(@verdict(id, heeded), real.has(id)) }
}

spec fn could_be_so(standing: Standing, is_true: Bool) -> Bool {
  if is_true { standing != :ruled_out } else { standing != :confirmed }
}

// ## A shared cause is one cause

// Any two of its boxes have the same wording, the same tally of evidence, ruling and mark, and the
// same standing.
pub proof fn its_places_agree(summed: Board, supposed: [Text], one: Box, other: Box) {
  // This is what `outlook` claims of each box.
  require summed.is_right(one, supposed) and summed.is_right(other, supposed)
  require one.branch.is_twin_of(other.branch)
  claim one.is_cause and other.is_cause
  claim one.branch.title == other.branch.title and one.branch.notes == other.branch.notes
  claim one.tally == other.tally and one.standing() == other.standing()

  tree.is_well_formed(summed.tree)
}

// The screen of an undecided cause only says that settling it would change nothing if none of its
// places is in play, or would be if the marked rulings were open.
pub proof fn no_cause_is_dismissed_while_it_matters(summed: Board, id: Text) {
  spec shown = summed.outlook()
  claim if shown.boxes.get(id) is some(box) and box.status == :moot {
    cause_id = box.branch.cause_id()
    (shown.relevance(cause_id) == :changes_nothing)
      == not (summed.matters(cause_id, [], :all) or summed.matters(cause_id, [], :unmarked))
  }

  if shown.boxes.get(id) is some(box) and box.status == :moot {
    a_box_tells_if_it_matters(summed, shown.boxes, [], box.branch.cause_id())
    a_box_tells_if_it_may_matter(summed, shown.boxes, box)
  }
}

// ## The ranking
// `ranking.rank` claims its order. This says what it ranks, and what it counts.

pub proof fn the_ranking_is_right(summed: Board, supposed: [Text], top: Node) {
  // This is what `outlook` claims of the tree that it returns.
  require top.id == summed.tree.fault().id and summed.is_weighed_as(top, supposed, :all)

  spec ranked = ranking.rank(top)

  // It has each cause that's undecided and in play at any of its places, once, and nothing else.
  claim ranked.all_distinct(prospect => prospect.id)
  claim every id: Text {
    (any prospect in ranked { prospect.id == id }) == summed.is_open_cause(id, supposed)
  }

  // A cause closes the boxes that are in play now, and wouldn't be if it were ruled out everywhere.
  claim every prospect in ranked {
    prospect.closes
      == summed.tree.branches.count(branch => summed.would_close(branch.id, supposed, prospect.id))
  }

  lists_the_tree(summed, top, supposed)
  prove every id: Text {
    ranked.map(prospect => prospect.id).has(id) == ranking.open_causes(top).has(id)
  }

  prove every id: Text {
    ranking.open_causes(top).has(id) == summed.is_open_cause(id, supposed)
  } by {
    names_the_causes(summed, top, supposed, id)
  }

  permutation_distinct(ranked.map(prospect => prospect.id), ranking.open_causes(top), id => id)
  prove every prospect in ranked {
    prospect.closes
      == summed.tree.branches.count(branch => summed.would_close(branch.id, supposed, prospect.id))
  } by {
    counts_each_box_once(summed, top, supposed, prospect.id)
  }
}

spec fn Board.is_open_cause(self, cause_id: Str, supposed: [Text]) -> Bool {
  any place in @tree.branches {
    place.cause_id() == cause_id and @is_open_place(place.id, supposed)
  }
}

// A fault with nothing under it counts as one, though the page then shows no ranking.
spec fn Board.is_open_place(self, id: Str, supposed: [Text]) -> Bool {
  @is_in_play(id, supposed, :all)
    and @standing(id, supposed, :all) == :open
    and not (any branch in @tree.branches { branch.parent == id })
}

spec fn Board.would_close(self, id: Str, supposed: [Text], cause_id: Text) -> Bool {
  @is_in_play(id, supposed, :all) and not @is_in_play(id, supposed + [cause_id], :all)
}
