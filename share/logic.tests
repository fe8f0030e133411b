pub fn open(id: Str) -> Node { cause(id, :open) }
pub fn out(id: Str) -> Node { cause(id, :ruled_out) }
pub fn found(id: Str) -> Node { cause(id, :confirmed) }
pub fn one_of(id: Str, take branches: List<Node>) -> Node { explanation(id, :needs_one, branches) }
pub fn all_of(id: Str, take branches: List<Node>) -> Node { explanation(id, :needs_all, branches) }

test "an explanation that needs all of its branches falls with any one" {
  expect all_of("x", [found("a"), open("b"), out("c")]).standing == :ruled_out
  expect all_of("x", [found("a"), open("b")]).standing == :open
  expect all_of("x", [found("a"), found("b")]).standing == :confirmed
}

test "an explanation that needs just one branch falls only with the last" {
  expect one_of("x", [out("a"), open("b"), out("c")]).standing == :open
  expect one_of("x", [out("a"), out("b")]).standing == :ruled_out
  expect one_of("x", [out("a"), open("b"), found("c")]).standing == :confirmed
}

test "what's under a fallen explanation is out of play, but a confirmed cause's rivals aren't" {
  fallen = all_of("x", [out("a"), one_of("y", [open("b"), found("c")])])
  expect one_of("top", [fallen, found("d"), open("e")]).in_play() == ["top", "d", "e"]
}
