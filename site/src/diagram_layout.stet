// Where the diagram's boxes go. The fault is on the left, and each tip has a row to itself.
import ../../share/logic { Node }

pub const box_width = 224
pub const box_height = 64
pub const gutter = 68  // between columns, where an explanation's gate goes
const row_height = box_height + 10
const margin = 20

// A small tree gets this much room anyway, or it would be blown up to fill the pane.
const least_width = 900
const least_height = 560

// `x` is a box's left edge, and `y` is its middle.
pub data Spot { x: Int, y: Int }

pub data Plan { spots: Map<Text, Spot>, width: Int, height: Int }

// The plan goes in the middle of a picture of this size.
pub fn Plan.picture_width(self) -> Int { max(@width, least_width) }
pub fn Plan.picture_height(self) -> Int { max(@height, least_height) }

// With `hides_fallen`, only the top and what's still in play get a spot.
pub fn plan(top: Node, hides_fallen: Bool) -> Plan {
  var spots = Map<Text, Spot>(), rows = 0
  _ = place(top, margin, hides_fallen, edit rows, edit spots)
  right = spots.values().map(spot => spot.x).max() else margin
  Plan { spots, width: right + box_width + margin, height: rows * row_height + 2 * margin }
}

// Returns the box's `y`, which is halfway between its first branch's and its last's.
fn place(
  node: Node,
  x: Int,
  hides_fallen: Bool,
  edit rows: Int,
  edit spots: Map<Text, Spot>,
) -> Int {
  var first: Int? = none, last = 0
  for branch in node.branches {
    if hides_fallen and (node.standing == :ruled_out or branch.standing == :ruled_out) { continue }
    last = place(branch, x + box_width + gutter, hides_fallen, edit rows, edit spots)
    if first is none { first = last }
  }

  y = if first is some(top) { (top + last) / 2 } else { take_row(edit rows) }
  spots[node.id] = Spot { x, y }
  y
}

fn take_row(edit rows: Int) -> Int {
  rows += 1
  margin + rows * row_height - row_height / 2
}
