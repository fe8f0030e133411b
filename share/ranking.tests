import ./logic { Gate, Standing, all_of, found, one_of, open, out }

fn figures(tree: Node) -> List<Text> { rank(tree).map(it => "{it.id}:{it.closes}") }

test "a cause that an explanation needs closes all of that explanation" {
  needs_both = all_of("x", [one_of("y", [open("b"), open("c")]), open("d")])
  tree = one_of("top", [open("a"), needs_both])
  expect figures(tree) == ["d:5", "a:1", "b:1", "c:1"]
  expect closed_by(tree, "d") == ["x", "y", "b", "c", "d"]
  expect rank(tree).map(prospect => place(rank(tree), prospect)) == [1, 2, 2, 2]
}

test "the last branch that's left takes its explanations with it, and the fallen aren't counted" {
  needs_both = all_of("x", [one_of("y", [out("b"), open("c")]), found("d")])
  expect figures(one_of("top", [open("a"), needs_both])) == ["c:4", "a:1"]
  expect figures(one_of("top", [out("a"), needs_both])) == ["c:5"]
}

test "a cause under a fallen explanation isn't ranked" {
  expect figures(one_of("top", [all_of("x", [out("a"), open("b")]), open("c")])) == ["c:2"]
  expect figures(all_of("top", [out("a"), open("b")])).is_empty()
}

test "a shared cause is ranked once, by all that its places close, and by its first box in play" {
  again = logic.cause("cold again", :open, place_of: "cold")
  (surge, sag) =
    (all_of("surge", [open("heater"), open("cold")]), all_of("sag", [open("cell"), again]))
  expect figures(one_of("top", [one_of("brownout", [surge, sag]), open("software")]))
    == ["cold:7", "heater:3", "cell:3", "software:1"]

  fallen = all_of("surge", [out("heater"), open("cold")])
  expect figures(one_of("top", [fallen, sag, open("software")]))
    == ["cell:3", "cold:3", "software:1"]
}

// ## A plain model
// It shares no code with the ranking. Box 0 is the top, and each box comes after its parent.

data Box { parent: u8, gate: Gate, ruling: Standing }

fn branches_of(boxes: [Box], at: Int) -> List<Int> {
  var below = List<Int>()
  for i in at + 1..boxes.size {
    if Int(boxes[i].parent) % i == at { below.push(i) }
  }

  below
}

fn falls(boxes: [Box], at: Int, disproved: Int?) -> Bool {
  below = branches_of(boxes, at)
  if below.is_empty() { return boxes[at].ruling == :ruled_out or disproved == at }
  fallen = below.count(i => falls(boxes, i, disproved))
  if boxes[at].gate == :needs_all { fallen > 0 } else { fallen == below.size }
}

fn is_closed(boxes: [Box], at: Int, disproved: Int?) -> Bool {
  falls(boxes, at, disproved)
    or (at > 0 and is_closed(boxes, Int(boxes[at].parent) % at, disproved))
}

fn node_at(boxes: [Box], at: Int) -> Node {
  below = branches_of(boxes, at)
  if below.is_empty() { return logic.cause("{at}", boxes[at].ruling) }
  logic.explanation("{at}", boxes[at].gate, below.map(i => node_at(boxes, i)))
}

fn from_the_top(boxes: [Box], at: Int) -> List<Int> {
  [at] + branches_of(boxes, at).flat_map(i => from_the_top(boxes, i))
}

test "the ranking matches a plain model, in the order of its ties too" (top: Box, rest: List<Box>) {
  var boxes: List<Box> = [top]
  boxes.extend(rest[..min(rest.size, 24)])
  var open_ones = List<Prospect>()
  for at in from_the_top(boxes, 0) {
    is_open_cause = branches_of(boxes, at).is_empty() and boxes[at].ruling == :open
    if not is_open_cause or is_closed(boxes, at, none) { continue }
    var closes = 0
    for i in 0..boxes.size {
      if is_closed(boxes, i, at) and not is_closed(boxes, i, none) { closes += 1 }
    }

    open_ones.push(Prospect { id: "{at}", closes })
  }

  var expected = List<Prospect>()
  for closes in reverse 0..=boxes.size { expected += open_ones.filter(it => it.closes == closes) }
  expect rank(node_at(boxes, 0)) == expected
}
