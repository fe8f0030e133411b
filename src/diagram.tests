// What the diagram has in sight. These go by where the browser has drawn each box.
import random { Rng }
import test_tabs { BoundingBox, BrowserTab, css, role }
import server/scenarios { wait }
import ../share/texts { Title }
import ../share/tree { max_branches, max_depth }
import ./crews { Crew, crew }
import ./main { play }
import ./drawing
import ./screens { open_sized, search_for }

with scenarios, test_tabs

// The explanations are named 1, 2 and so on, and the causes under 1 are 1.1, 1.2 and so on.
fn crew_with_grid(explanations: Int, causes: Int) -> Crew {
  team = crew()
  for i in 1..=explanations {
    team.draw("Reset", ["{i}"])
    team.draw("{i}", List.filled_by(causes, j => Title("{i}.{j + 1}")))
  }

  team
}

fn Crew.open(self, address: Str, width: Int = 1400, height: Int = 900) -> BrowserTab {
  open_sized(@cy, address, width, height)
}

fn find(tab: BrowserTab, title: Str) {
  search_for(tab, title)
  tab.click(role(:option, title))
  expect tab.texts(css(".details h2")) == [title]

  // The box that was found has to be seen, so no notice may be lying over the page.
  expect tab.count(role(:button, "Dismiss")) == 0
}

// Drags from the pane's middle by these shares of its width and height.
fn drag(tab: BrowserTab, right: F64, down: F64) {
  frame = pane(tab)
  tab.point_at(css(".diagram"), frame.width * 0.5, frame.height * 0.5)
  tab.pointer_down()
  tab.point_at(css(".diagram"), frame.width * (0.5 + right), frame.height * (0.5 + down))
  tab.pointer_up()
}

fn pane(tab: BrowserTab) -> BoundingBox { tab.bounding_box(css(".diagram")) }
fn boxes(tab: BrowserTab) -> List<BoundingBox> { tab.bounding_boxes(css(".box")) }
fn selected_box(tab: BrowserTab) -> BoundingBox { tab.bounding_box(css(".box[aria-current]")) }

fn is_inside(inner: BoundingBox, outer: BoundingBox) -> Bool {
  outer.x <= inner.x
    and inner.x + inner.width <= outer.x + outer.width
    and outer.y <= inner.y
    and inner.y + inner.height <= outer.y + outer.height
}

// The browser rounds a box's size by where it is.
fn is_same_size(a: BoundingBox, b: BoundingBox) -> Bool { (a.width - b.width).abs() < 0.01 }

fn shows_selected(tab: BrowserTab) -> Bool { is_inside(selected_box(tab), pane(tab)) }

fn shows_a_box(tab: BrowserTab) -> Bool {
  frame = pane(tab)
  boxes(tab).any(box => is_inside(box, frame))
}

test "a cause that's picked from the ranking is in sight, and then so is an explanation" {
  play(() => {
    team = crew_with_grid(6, 6)
    tab = team.open(team.overview())
    tab.click(css(".ranking a", text: "1.1"))
    expect shows_selected(tab)
    tab.click("Overview")
    expect shows_a_box(tab)
    tab.click(css(".survivors a", text: "1"))
    expect shows_selected(tab)
  })
}

test "each branch is in sight when it's opened by its address" {
  set_time_limit(2m)
  play(() => {
    team = crew_with_grid(6, 6)
    tab = team.open(team.overview())
    for branch in team.tree().branches {
      tab.visit(team.address(branch.title))
      expect shows_selected(tab)
    }
  })
}

test "the search brings a box of the largest tree into sight, at the same size" {
  set_time_limit(2m)
  play(() => {
    team = crew_with_grid(23, 12)
    tab = team.open(team.overview())
    before = boxes(tab)
    expect before.size == 300
    for title in ["1.1", "23.12", "12.6"] {
      find(tab, title)
      expect shows_selected(tab) and is_same_size(selected_box(tab), before[0])
    }
  })
}

test "a box at either end of a deep tree is brought into sight" {
  play(() => {
    team = crew()
    for i in 1..=3 {
      team.draw("Reset", ["{i}-0"])
      for link in 1..=8 { team.draw("{i}-{link - 1}", ["{i}-{link}"]) }
      team.draw("{i}-8", List.filled_by(12, j => Title("{i}.{j + 1}")))
    }

    tab = team.open(team.address("2-0"))
    expect shows_selected(tab)
    find(tab, "2.6")
    expect shows_selected(tab)
  })
}

test "selecting a box that's in sight moves nothing" {
  play(() => {
    team = crew_with_grid(6, 6)
    tab = team.open(team.address("3.3"))
    before = boxes(tab)
    tab.click(css(".box .title", text: "3.4"))
    expect tab.address() == team.address("3.4") and boxes(tab) == before
  })
}

test "a box is brought into sight at the zoom that the person chose" {
  play(() => {
    team = crew_with_grid(6, 6)
    tab = team.open(team.overview())
    tab.click("Zoom in")
    zoomed = boxes(tab)[0]
    find(tab, "6.6")
    expect shows_selected(tab) and is_same_size(selected_box(tab), zoomed)
  })
}

test "selecting a box that Survivors only hides moves nothing" {
  play(() => {
    team = crew_with_grid(6, 6)
    team.rule("1.1", :ruled_out)
    tab = team.open(team.overview())
    tab.click("Survivors only")
    before = boxes(tab)
    find(tab, "1.1")
    expect before.size == 42 and boxes(tab) == before
  })
}

test "on a phone, an open branch is in sight after a switch from the outline to the diagram" {
  play(() => {
    team = crew_with_grid(6, 6)
    tab = team.open(team.address("1.1"), width: 390, height: 800)
    window = BoundingBox { x: 0.0, y: 0.0, width: 390.0, height: 800.0 }
    expect is_inside(tab.bounding_box(css(".details h2")), window)
    expect tab.is_visible(role(:treeitem))
    tab.click("Diagram")
    expect shows_selected(tab) and is_inside(pane(tab), window)
  })
}

test "a box that's too large for the pane has its middle shown" {
  play(() => {
    team = crew_with_grid(6, 6)
    tab = team.open(team.overview(), width: 900)
    for _ in 0..2 { tab.click("Zoom in") }
    find(tab, "1.2")
    (box, frame) = (selected_box(tab), pane(tab))
    expect box.width > frame.width
    expect (box.x + box.width / 2.0 - frame.x - frame.width / 2.0).abs() < 1.0
    expect (box.y + box.height / 2.0 - frame.y - frame.height / 2.0).abs() < 1.0
  })
}

test "the selected box can be dragged away, and selecting it again brings it back" {
  play(() => {
    team = crew_with_grid(6, 6)
    tab = team.open(team.address("1.1"))
    before = selected_box(tab)
    expect shows_selected(tab)

    // This leaves the lower half of the box showing.
    distance = (before.y + before.height / 2.0 - pane(tab).y).round()
    drag(tab, 0.0, -distance / pane(tab).height)
    expect (selected_box(tab).y + distance - before.y).abs() < 1.0 and not shows_selected(tab)
    if each(true, false) {
      find(tab, "1.1")
    } else {
      tab.point_at(css(".diagram"), before.x + before.width / 2.0, 10.0)
      tab.pointer_down()
      tab.pointer_up()
    }

    expect shows_selected(tab)
  })
}

test "a drag that begins on the selected box doesn't select it again" {
  play(() => {
    team = crew_with_grid(6, 6)
    tab = team.open("{team.overview()}/history")
    tab.click(css("main a", showing: "“2.3”"))
    expect shows_selected(tab)
    drag(tab, 0.0, -0.49)
    expect not shows_selected(tab)
  })
}

// Sixty causes are just under the fault, below one long chain, so the picture's middle is empty.
fn crew_with_lopsided_tree() -> Crew {
  team = crew()
  team.draw("Reset", ["Link 1"])
  for link in 1..max_depth { team.draw("Link {link}", ["Link {link + 1}"]) }
  team.draw("Reset", List.filled_by(60, i => Title("Cause {i + 1}")))
  team
}

test "a tree with an empty middle has a box in sight, at first and after Survivors only" {
  play(() => {
    team = crew_with_lopsided_tree()
    tab = team.open(team.overview())
    expect shows_a_box(tab)
    tab.click("Survivors only")
    expect shows_a_box(tab)
  })
}

test "a box is still in sight after most of the tree has gone" {
  play(() => {
    team = crew()
    team.draw("Reset", ["Small", "Large"])
    team.draw("Large", List.filled_by(80, i => Title("Cause {i + 1}")))
    team.set_gate("Large", :needs_all)
    tab = team.open(team.overview())
    tab.click("Survivors only")
    match each(0, 1, 2) {
      0 => team.ann.send(team.removal("Large"))
      1 => team.rule("Cause 1", :ruled_out)
      else => tab.click("Suppose that Cause 1 is disproved")
    }

    wait(15s)
    expect boxes(tab).size == 2 and shows_a_box(tab)
  })
}

test "the selected box stays in sight when the tree or the pane changes around it" {
  play(() => {
    team = crew_with_grid(6, 6)
    tab = team.open(team.address("6.6"))
    match each(0, 1, 2) {
      0 => team.draw("6", List.filled_by(30, i => Title("New {i}")))
      1 => tab.click("Survivors only")
      else => tab.resize(390, 800)
    }

    wait(15s)
    expect shows_selected(tab)
  })
}

test "a teammate's change doesn't undo a drag" {
  play(() => {
    team = crew_with_grid(6, 6)
    tab = team.open(team.address("1.1"))
    for _ in 0..2 { drag(tab, 0.0, -0.4) }
    team.draw("6", ["6.7"])
    wait(15s)
    expect boxes(tab).size == 44 and shows_a_box(tab) and not shows_selected(tab)

    // Nor does one that leaves the boxes where they were, even if none is in sight.
    for _ in 0..2 { drag(tab, -0.45, 0.0) }
    before = boxes(tab)
    team.rule("1.1", :ruled_out)
    wait(15s)
    expect tab.count(css(".box.is-ruled_out")) == 1
      and boxes(tab) == before
      and not shows_a_box(tab)
  })
}

// ## Trees of any shape
// A seed chooses the tree, the window and the steps, since generated lists are seldom this large.
// Each takes about 15 seconds, so raise this to search further.
const seeds = 8

// Hangs chains of any length under any box, each with a fan of causes at its end.
fn Crew.grow(self, edit rng: Rng) {
  size = min(10 + rng.below(350), max_branches)
  var drawn: List<(Text, Int)> = [(@box_id("Reset"), 0)]
  while drawn.size < size {
    (top, top_depth) = copy drawn[if rng.below(2) == 0 { 0 } else { rng.below(drawn.size) }]
    if top_depth == max_depth { continue }
    var parent = top, depth = top_depth + 1
    chain = rng.below(2) * rng.below(max_depth - top_depth)
    for i in 0..min(chain + 1 + rng.below(1 + rng.below(size)), size - drawn.size) {
      id = @ann.send(Server.drawing.add(@id, parent, Title("Box {drawn.size.zero_pad(3)}")))
      drawn.push((id, depth))
      if i < chain { (parent, depth) = (id, depth + 1) }
    }
  }
}

// Whether the pane has all of the box, or its middle if it's too large.
fn is_shown(box: BoundingBox, frame: BoundingBox) -> Bool {
  if box.width <= frame.width and box.height <= frame.height { return is_inside(box, frame) }
  (x, y) = (box.x + box.width / 2.0, box.y + box.height / 2.0)
  is_inside(BoundingBox { x, y, width: 0.0, height: 0.0 }, frame)
}

fn is_any_shown(tab: BrowserTab) -> Bool {
  frame = pane(tab)
  boxes(tab).any(box => is_shown(box, frame))
}

fn expect_to_be_shown(tab: BrowserTab, title: Str) {
  before = boxes(tab)
  drawn_at = tab.texts(css(".box .title")).find(Text(title))
  find(tab, title)
  if drawn_at is some(at) and not is_inside(before[at], pane(tab)) {
    expect is_shown(selected_box(tab), pane(tab)) and is_same_size(selected_box(tab), before[at])
  } else {
    expect boxes(tab) == before
  }
}

fn resize_at_random(tab: BrowserTab, edit rng: Rng) {
  width = if rng.below(3) == 0 { 320 + rng.below(540) } else { 860 + rng.below(1400) }
  tab.resize(width, 600 + rng.below(700))
}

// A change that the person didn't aim at the picture either leaves it alone or leaves a box to see.
fn expect_not_to_go_blank(tab: BrowserTab, change: fn()) {
  before = (boxes(tab), pane(tab))
  change()
  wait(15s)
  expect (boxes(tab), pane(tab)) == before or is_any_shown(tab)
}

type Step = open_address | zoom_in | zoom_out | drag | rule_out | flip_survivors | remove | resize

test "in any tree, a selected box is brought into sight, and the app never loses the picture" {
  set_time_limit(5m)
  seed = each(0..seeds)
  play(() => {
    var rng = random.new(seed)
    team = crew()
    team.grow(edit rng)
    tab = team.cy.open_tab("/")
    resize_at_random(tab, edit rng)
    tab.visit(team.overview())
    tab.click("Diagram")
    expect is_any_shown(tab)
    for _ in 0..14 {
      drawn = team.tree()
      branch = drawn.branches[rng.below(drawn.branches.size)]
      if rng.below(2) == 0 { expect_to_be_shown(tab, branch.title) }
      match Step.all[rng.below(Step.all.size)] {
        :open_address => {
          tab.visit(team.address(branch.title))
          tab.click("Diagram")
          expect is_shown(selected_box(tab), pane(tab))
        }
        :zoom_in => tab.press_in(css(".zoomable-frame"), "+")
        :zoom_out => tab.press_in(css(".zoomable-frame"), "-")
        :drag => drag(tab, rng.float() - 0.5, rng.float() - 0.5)
        :rule_out => if drawn.is_cause(branch.id) {
          expect_not_to_go_blank(tab, () => team.rule(branch.title, :ruled_out))
        }
        :flip_survivors => expect_not_to_go_blank(tab, () => tab.click("Survivors only"))
        :remove => {
          // Much of the tree may go with the branch's parent. The fault and any ruling have to
          // stay.
          parent = drawn.get(branch.parent else continue) else continue
          if parent == drawn.fault() { continue }
          ruled = team.rulings().map(ruling => ruling.cause_id)
          if drawn.limb(parent).any(below => ruled.has(below.id)) { continue }
          expect_not_to_go_blank(tab, () => team.ann.send(team.removal(parent.title)))
        }
        :resize => expect_not_to_go_blank(tab, () => resize_at_random(tab, edit rng))
      }
    }
  })
}
