// Where an investigation stands: its tree, with the evidence and rulings summed up for each cause.
part board_meaning
part proofs/board
part proofs/board_ranking

import ./logic { Node, Standing }
import ./ranking
import ./record { Evidence, EvidenceIndex, Ruling }
import ./tree { Branch, Tree }

// `in_favor` and `against` count only the cause's own findings. `unseen` counts the entries that
// bear on it and that its ruling didn't weigh, or all of its own if it has no ruling.
pub data Tally {
  verdict: Standing? = none,
  in_favor: Int = 0,
  against: Int = 0,
  unseen: Int = 0,
  old_title: Text? = none,  // the ruling's, if the cause has since been reworded
}

pub fn Tally.needs_another_look(self) -> Bool { @verdict is not none and @unseen > 0 }

// The page goes by this, and the server by `Ruling.pins_its_cause`.
pub fn Tally.prevents_branching(self) -> Bool {
  (@verdict else :open) != :open or @needs_another_look()
}

// The tallies are by the cause's id, so a shared cause has one. An explanation has none.
pub data Board { tree: Tree, tallies: Map<Text, Tally> }

// How many rulings a new entry on all of these branches would leave marked.
pub fn Board.rulings_in_limbs(self, cause_ids: [Text]) -> Int {
  @tallies.count((id, counted) => {
    counted.verdict is not none and @tree.lineage(id).any(it => cause_ids.has(it))
  })
}

pub fn sum_up(take drawn: Tree, evidence: [Evidence], rulings: [Ruling]) -> Board {
  claim identical(result.tree, drawn)
  claim every id: Text { result.tallies.has(id) == drawn.is_cause(id) }
  claim every id, counted in result.tallies { sums_up(counted, result.tree, evidence, rulings, id) }

  (in_force, withdrawn) = (record.in_force(rulings), record.withdrawn(evidence))
  index = EvidenceIndex(evidence)
  var tallies = Map<Text, Tally>()
  for at, branch in drawn.branches {
    invariant every id, _ in tallies { drawn.is_cause(id) }
    invariant every i in 0..at {
      tallies.has(drawn.branches[i].cause_id()) == drawn.is_cause(drawn.branches[i].cause_id())
    }

    invariant every id, counted in tallies { sums_up(counted, drawn, evidence, rulings, id) }

    cause_id = branch.cause_id()
    if tallies.has(cause_id) or not drawn.is_cause(cause_id) { continue }
    ruling = in_force.get(cause_id)
    summed = Tally {
      ..count_findings(index.saved_on(cause_id), withdrawn),
      verdict: ruling?.verdict,
      unseen: index.count_unseen(drawn, cause_id, ruling?.seen_through),
      old_title: drawn.old_title(cause_id, ruling?.made_under),
    }

    prove summed.verdict == record.latest_on(rulings, cause_id)?.verdict
    prove summed.needs_another_look() == record.is_marked(drawn, evidence, rulings, cause_id)
    prove summed.in_favor == record.findings(evidence, cause_id, :in_favor)
    prove summed.against == record.findings(evidence, cause_id, :against)
    tallies[cause_id] = summed
  }

  Board { tree: drawn, tallies }
}

fn count_findings(own: [Evidence], withdrawn: Set<Int>) -> Tally {
  claim result.in_favor
    == own.count(it => it.stance() == :in_favor and not withdrawn.has(it.goes_by()))
  claim result.against
    == own.count(it => it.stance() == :against and not withdrawn.has(it.goes_by()))

  counted = own.filter(entry => not withdrawn.has(entry.goes_by()))
  Tally {
    in_favor: counted.count(entry => entry.stance() == :in_favor),
    against: counted.count(entry => entry.stance() == :against),
  }
}

// A box is `moot` if it hasn't been decided, but an explanation above it has fallen.
pub type Status = open | confirmed | ruled_out | moot

// A branch, with all that the page shows about it. It `is_in_doubt` if it's an explanation
// that's only decided, or any box that's only moot, because of rulings that are marked. It
// `matters_elsewhere` if it's moot, but another place of its cause is in play.
pub data Box {
  key id: Text,
  branch: Branch,
  depth: Int,
  is_cause: Bool,
  status: Status,
  is_in_play: Bool,
  is_in_doubt: Bool,
  is_supposed: Bool = false,
  is_shared: Bool = false,
  matters_elsewhere: Bool = false,
  tally: Tally,
}

pub fn Box.standing(self) -> Standing {
  match @status {
    :open | :moot => :open
    :confirmed => :confirmed
    :ruled_out => :ruled_out
  }
}

pub fn Box.awaits_first_ruling(self) -> Bool {
  @is_in_play and @tally.verdict is none and @tally.unseen > 0
}

// The boxes are from the top down, so the fault is first.
pub data Outlook { top: Node, boxes: Map<Text, Box> }

pub fn Outlook.fault(self) -> Box { @boxes.get(@top.id) else panic("every node has a box") }

// The explanations just under the fault that are still in play.
pub fn Outlook.survivors(self) -> List<Node> {
  @top.branches.filter(node => @top.standing != :ruled_out and node.standing != :ruled_out)
}

// A cause's boxes, in the tree's order. An explanation has just the one.
pub fn Outlook.places(self, cause_id: Str) -> List<Box> {
  @boxes.filter((_, box) => box.branch.cause_id() == cause_id).values()
}

// The box that stands for each branch wherever that's listed once. It's the first in play, or else
// the first.
pub fn Outlook.by_cause(self) -> Map<Text, Box> {
  var chosen = Map<Text, Box>()
  for _, box in @boxes {
    cause_id = box.branch.cause_id()
    if not chosen.has(cause_id) or (box.is_in_play and chosen.get(cause_id)?.is_in_play == false) {
      chosen[cause_id] = box
    }
  }

  chosen
}

// Whether settling an undecided cause could change anything, at any of its places.
pub type Relevance = matters | may_matter_again | changes_nothing

pub fn Outlook.relevance(self, cause_id: Str) -> Relevance {
  claim (result == :matters) == has_one_in_play(@boxes, cause_id)
  claim (result == :changes_nothing) == (every _, box in @boxes {
    if box.branch.cause_id() == cause_id { not box.is_in_play and not box.is_in_doubt }
  })

  places = @places(cause_id)
  if places.any(box => box.is_in_play) { return :matters }
  if places.any(box => box.is_in_doubt) { :may_matter_again } else { :changes_nothing }
}

// Carries the rulings up the tree, as if the causes in `supposed` had been ruled out too.
pub fn Board.outlook(self, supposed: [Text] = []) -> Outlook {
  claim result.top.id == @tree.fault().id and @is_weighed_as(result.top, supposed, :all)

  // Each branch has a box, which says the right things about it, and there are no other boxes.
  claim every branch in @tree.branches { result.boxes.has(branch.id) }
  claim every id, box in result.boxes { box.id == id and @is_right(box, supposed) }
  claim every _, box in result.boxes { @knows_its_places(box, supposed) }

  top = @weigh(supposed, :all)
  var boxes = Map<Text, Box>()
  proof tree.is_well_formed(@tree)
  @add_boxes(edit boxes, supposed, top, @weigh(supposed, :unmarked), 0, true, true)
  prove every branch in @tree.branches { boxes.has(branch.id) } by {
    reaches_every_branch(@tree, boxes, branch)
  }

  @link_places(edit boxes, supposed)
  Outlook { top, boxes }
}

// Tells each box of a shared cause about the others.
fn Board.link_places(self, edit boxes: Map<Text, Box>, supposed: [Text]) {
  proved require every branch in @tree.branches { boxes.has(branch.id) }
  proved require every id, box in boxes { box.id == id and @is_right(box, supposed) }
  claim every branch in @tree.branches { boxes.has(branch.id) }
  claim every id, box in boxes { box.id == id and @is_right(box, supposed) }
  claim every _, box in boxes { @knows_its_places(box, supposed) }

  proof tree.is_well_formed(@tree)
  shared = tree.shared_causes(@tree.branches)
  in_play = causes_in_play(boxes)
  prove every cause_id: Text { in_play.has(cause_id) == @matters(cause_id, supposed, :all) } by {
    a_box_tells_if_it_matters(self, boxes, supposed, cause_id)
  }

  for _, edit box in boxes {
    box.is_shared = shared.has(box.branch.cause_id())
    box.matters_elsewhere = box.status == :moot and in_play.has(box.branch.cause_id())
    prove @is_right(box, supposed) and @knows_its_places(box, supposed)
  }
}

fn causes_in_play(boxes: Map<Text, Box>) -> Set<Text> {
  claim every cause_id: Text { result.has(cause_id) == has_one_in_play(boxes, cause_id) }

  var found = Set<Text>()
  for _, box in boxes {
    if box.is_in_play { found.add(box.branch.cause_id()) }
  }

  found
}

// Which rulings to go by: all of them, or only those that aren't marked for another look.
pub type Heeded = all | unmarked

fn Board.weigh(self, supposed: [Text], heeded: Heeded) -> Node {
  claim result.id == @tree.fault().id and @is_weighed_as(result, supposed, heeded)

  var verdicts = Map<Text, Standing>()
  for id, counted in @tallies {
    verdict = counted.verdict else continue
    if heeded == :all or not counted.needs_another_look() { verdicts[id] = verdict }
  }

  ruled = @tree.weigh(verdicts)
  top = ranking.without(ruled, supposed)
  proof weighing_is_right(self, verdicts, ruled, top, supposed, heeded)
  top
}

// `firm` is the same part of the tree, without the marked rulings. A node is reached if nothing
// above it has fallen.
fn Board.add_boxes(
  self,
  edit boxes: Map<Text, Box>,
  supposed: [Text],
  node: Node,
  firm: Node,
  depth: Int,
  is_reached: Bool,
  is_firm_reached: Bool,
) {
  proved require @is_weighed_as(node, supposed, :all)
  proved require @is_weighed_as(firm, supposed, :unmarked) and firm.id == node.id
  proved require depth == @tree.depth(node.id)
  proved require @is_in_play(node.id, supposed, :all)
    == (is_reached and node.standing != :ruled_out)
  proved require @is_in_play(node.id, supposed, :unmarked)
    == (is_firm_reached and firm.standing != :ruled_out)
  proved require every id, box in boxes { box.id == id and @is_right(box, supposed) }
  claim every id, box in boxes { box.id == id and @is_right(box, supposed) }
  claim boxes.has(node.id) and (every id, _ in old boxes { boxes.has(id) })
  claim every branch in @tree.branches {
    if branch.parent is some(id) and boxes.has(id) and not (old boxes).has(id) {
      boxes.has(branch.id)
    }
  }

  proof tree.is_well_formed(@tree)
  is_in_play = is_reached and node.standing != :ruled_out
  is_firm_in_play = is_firm_reached and firm.standing != :ruled_out
  status = status_of(node.standing, is_in_play)
  drawn = @tree.get(node.id) else panic("the node was made from this tree")
  is_supposed = supposed.has(drawn.cause_id())
  tally = @tallies.get(drawn.cause_id()) else Tally {}
  box = Box {
    id: node.id,
    branch: drawn,
    depth,
    is_cause: node.is_cause() and depth > 0,
    status,
    is_in_play,
    is_in_doubt: if status == :moot {
      is_firm_in_play
    } else {
      not node.is_cause() and node.standing != firm.standing
    },
    is_supposed,
    tally,
  }

  proof has_the_drawn_branches(self, node, supposed, :all)
  proof has_the_drawn_branches(self, firm, supposed, :unmarked)
  prove @is_right(box, supposed)
  boxes[node.id] = box
  for i, below in node.branches {
    invariant every id, it in boxes { it.id == id and @is_right(it, supposed) }
    invariant boxes.has(node.id) and (every id, _ in old boxes { boxes.has(id) })
    invariant every j in 0..i { boxes.has(node.branches[j].id) }
    invariant every branch in @tree.branches {
      if branch.parent is some(id) and id != node.id and boxes.has(id) and not (old boxes).has(id) {
        boxes.has(branch.id)
      }
    }

    @add_boxes(
      edit boxes,
      supposed,
      below,
      firm.branches[i],
      depth + 1,
      is_in_play,
      is_firm_in_play,
    )
  }
}

table status_of(standing: Standing, is_in_play: Bool) -> Status {
  :ruled_out | _     => :ruled_out
  :confirmed | _     => :confirmed
  :open      | true  => :open
  :open      | false => :moot
}

// How many of the causes have each status, and how many rulings are marked for another look.
pub data Progress { open: Int, confirmed: Int, ruled_out: Int, moot: Int, marked: Int }

pub fn Outlook.progress(self) -> Progress {
  causes = @by_cause().values().filter(box => box.is_cause)
  Progress {
    open: causes.count(box => box.status == :open),
    confirmed: causes.count(box => box.status == :confirmed),
    ruled_out: causes.count(box => box.status == :ruled_out),
    moot: causes.count(box => box.status == :moot),
    marked: causes.count(box => box.tally.needs_another_look()),
  }
}
