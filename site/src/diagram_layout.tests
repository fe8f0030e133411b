import ../../share/logic { all_of, one_of, open, out }

fn sample() -> Node {
  one_of("top", [all_of("x", [out("a"), open("b")]), one_of("y", [open("c"), out("d"), open("e")])])
}

fn spots(hides_fallen: Bool) -> List<Text> {
  plan(sample(), hides_fallen).spots.map((id, spot) => "{id} {spot.x},{spot.y}").sorted()
}

test "each tip has its own row, and an explanation is level with the middle of its branches" {
  expect spots(false) == [
    "a 604,57", "b 604,131", "c 604,205", "d 604,279", "e 604,353", "top 20,186", "x 312,94",
    "y 312,279",
  ]
  expect plan(sample(), false).width == 848 and plan(sample(), false).height == 410
}

test "hiding what has fallen closes up the gaps" {
  expect spots(true) == ["c 604,57", "e 604,131", "top 20,94", "y 312,94"]
  expect plan(all_of("top", [out("a"), open("b")]), true).spots.keys() == ["top"]
}
