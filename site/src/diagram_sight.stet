// Which of the diagram's boxes are in its pane, and how to bring one there.
import extra/gestures { Motion }
import extra/zoomable/zoom { Extent, Zoom, drawn_at }
import ./diagram_layout { Plan, Spot, box_height, box_width }

// The pane's size, in pixels.
pub data Pane { width: F64, height: F64 }

// Zoomable cuts the <svg> down to the pane in each direction separately, and the browser then
// shrinks the drawing evenly to fit, and centers it. So a tall tree fills only a strip of the
// picture, and a Zoom's x and y are shares of the picture, not of the tree.
pub type Sight { across: Axis, down: Axis }

// One direction. `middle` is the plan's, and `shrink` is the pixels in each of the plan's units at
// a scale of 1.
type Axis { extent: Extent, middle: F64, shrink: F64 }

pub fn Sight.new(plan: Plan, pane: Pane) -> Sight {
  (width, height) = (F64(plan.picture_width()), F64(plan.picture_height()))
  (across, down) =
    (Extent(pane.width, min(width, pane.width)), Extent(pane.height, min(height, pane.height)))
  shrink = min(across.picture / width, down.picture / height)
  Sight {
    across: Axis { extent: across, middle: F64(plan.width) / 2.0, shrink },
    down: Axis { extent: down, middle: F64(plan.height) / 2.0, shrink },
  }
}

// How many pixels past the pane's middle a place in the plan is drawn.
fn Axis.offset(self, place: Int, zoom_middle: F64, scale: F64) -> F64 {
  share = 0.5 + (F64(place) - @middle) * @shrink / @extent.picture
  drawn_at(share, zoom_middle, scale, @extent) - @extent.frame / 2.0
}

fn Axis.has_room(self, offset: F64, length: Int, scale: F64) -> Bool {
  2.0 * offset.abs() + F64(length) * @shrink * scale <= @extent.frame
}

// From the pane's middle to the box's, in pixels.
fn Sight.offset(self, zoom: Zoom, spot: Spot) -> (F64, F64) {
  (
    @across.offset(spot.x + box_width / 2, zoom.x, zoom.scale),
    @down.offset(spot.y, zoom.y, zoom.scale),
  )
}

// Whether the whole box is inside the pane.
fn Sight.shows(self, zoom: Zoom, spot: Spot) -> Bool {
  (x, y) = @offset(zoom, spot)
  @across.has_room(x, box_width, zoom.scale) and @down.has_room(y, box_height, zoom.scale)
}

// Unless the box is in sight, this drags it toward the middle. It stops at the picture's edges as a
// person's drag does, or their next one would begin with a jump.
pub fn Sight.bring_in(self, edit zoom: Zoom, spot: Spot) {
  if @shows(zoom, spot) { return }
  (x, y) = @offset(zoom, spot)
  zoom.follow(Motion { x: 0.0, y: 0.0, dx: -x, dy: -y }, @across.extent, @down.extent, zoom.scale)
}

// Unless one of the boxes is in sight, this brings in the one that's nearest the middle.
pub fn Sight.bring_in_nearest(self, edit zoom: Zoom, spots: [Spot]) {
  if spots.any(spot => @shows(zoom, spot)) { return }
  nearest = spots.min_by(spot => {
    (x, y) = @offset(zoom, spot)
    x * x + y * y
  })

  @bring_in(edit zoom, nearest else return)
}

// Zoomable only applies its largest scale and the picture's edges at a gesture, so this makes an
// empty one.
pub fn Sight.limit(self, edit zoom: Zoom, largest_scale: F64) {
  still = Motion { x: @across.extent.frame / 2.0, y: @down.extent.frame / 2.0 }
  zoom.follow(still, @across.extent, @down.extent, largest_scale)
}
