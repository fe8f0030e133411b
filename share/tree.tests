fn branch(id: Str, parent: Text?, gate: Gate = :needs_one) -> Branch {
  Branch { id, parent, title: "A branch", gate }
}

// The branches are out of order, as moves leave them.
fn sample() -> Tree {
  Tree {
    branches: [
      branch("b", "x"),
      branch("top", none),
      branch("x", "top", gate: :needs_all),
      branch("a", "top"),
      branch("c", "x"),
    ],
  }
}

fn chain(depth: Int) -> List<Branch> {
  List.filled_by(depth + 1, i => branch("{i}", if i > 0 { "{i - 1}" } else { none }))
}

test "a tree has one top, and no loop, stray or twin" {
  top = branch("top", none)
  expect is_tree([top])
  expect not is_tree([]) and not is_tree([top, branch("other", none)])
  expect not is_tree([top, branch("a", "b"), branch("b", "a")])
  expect not is_tree([top, branch("a", "gone")])
  expect not is_tree([top, branch("a", "top"), branch("a", "top")])
  expect is_tree(chain(10)) and not is_tree(chain(11))
}

fn place(id: Str, parent: Text, of: Text) -> Branch {
  Branch { ..branch(id, parent), place_of: of }
}

test "a shared cause is a tip, with one wording, and stands once under each explanation" {
  (drawn, again) = (sample().branches, place("a2", "x", of: "a"))
  expect misplaced(drawn + [again]) is none and shared_causes(drawn + [again]) == Set.of(["a"])
  expect misplaced(drawn + [again, branch("d", each("a", "a2"))]) is some(:has_branches(_))
  expect misplaced(drawn + [place("again", "a", of: each("top", "x", "a"))])
    is some(:has_branches(_))
  expect misplaced(drawn + [again, place("a3", each("top", "x"), of: "a")]) is some(:twice(_))
  for reworded in [Branch { ..again, title: "Other" }, Branch { ..again, notes: "Other" }] {
    expect misplaced(drawn + [reworded]) is some(:disagrees(_))
  }
}

test "a cause with one place left isn't shared, whichever place that is" {
  left = sample().branches.filter(it => it.id != "a") + [place("a2", "x", of: "a")]
  expect shared_causes(left).is_empty() and misplaced(left + [branch("d", "a2")]) is none
}

test "only a tip is a cause" {
  expect ["top", "x", "a", "b", "gone"].filter(id => sample().is_cause(id)) == ["a", "b"]
  expect not Tree { branches: chain(0) }.is_cause("0")
}

test "a tree is read from the top down" {
  tree = sample()
  expect tree.limb(tree.fault()).map(it => it.id) == ["top", "x", "b", "c", "a"]
  expect tree.path_to("c").map(it => it.id) == ["top", "x"]
}

test "only the rulings on causes count" {
  var rulings = Map<Text, Standing>()
  rulings["x"] = :ruled_out
  expect sample().weigh(rulings).in_play() == ["top", "x", "b", "c", "a"]
  rulings["c"] = :ruled_out
  expect sample().weigh(rulings).in_play() == ["top", "a"]
}

test "what was saved without its title gives no old one" {
  expect sample().old_title("a", none) is none and sample().old_title("a", "Power") == "Power"
}
