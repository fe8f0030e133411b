// The tree as a picture, in which each box is a link to its branch.
import icons { Icon }
import page
import extra/zoomable { Zoom, Zoomable }
import ../../share/board { Box, Outlook }
import ../../share/ranking
import ./diagram_layout { Spot, box_height, box_width, gutter }
import ./diagram_sight { Pane, Sight }
import ./labels { StatusIcon }
import ./what_if
import ./addresses

// A picture that's taller than this can't be read whole, so it starts out zoomed in.
const tallest_readable = 950.0

// Selecting the same branch again doesn't change the address, so it's counted here.
var reselections = 0

pub fn show_selected_again() { @reselections += 1 }

fn pane_of(frame: page.Rect) -> Pane { Pane { width: frame.width, height: frame.height } }

pub view Diagram(id: Text, outlook: Outlook, selected: Text?, hides_fallen: Bool) {
  live would_close = if selected is none and what_if.pointed_at is some(cause_id) {
    ranking.closed_by(outlook.top, cause_id)
  } else {
    []
  }

  live plan = diagram_layout.plan(outlook.top, hides_fallen)
  live readable_scale = max(1.0, F64(@plan.height) / tallest_readable)
  live largest_scale = 4.0 * @readable_scale
  var zoom = Zoom(scale: @readable_scale)

  // Where the selection left the picture. It's followed until the person drags or zooms.
  var zoom_on_selected: Zoom? = none

  // This is none while the whole picture is in sight, when there's no need to measure.
  fn sight() -> Sight? {
    if @zoom.scale == 1.0 { return none }
    Sight(@plan, pane_of(try page.rect(".diagram")))
  }

  fn show_selected() {
    if @plan.spots.get(selected else "") is some(spot) and sight() is some(seen) {
      seen.bring_in(edit @zoom, spot)
    }

    @zoom_on_selected = @zoom
  }

  // The same Zoom shows another part of the tree once the plan or the pane has changed.
  fn keep_in_sight() {
    seen = sight() else return
    is_following = @zoom_on_selected == @zoom
    seen.limit(edit @zoom, @largest_scale)
    seen.bring_in_nearest(edit @zoom, @plan.spots.values())
    if is_following { show_selected() }
  }

  task start_over {
    restart on hides_fallen

    @zoom = Zoom(scale: @readable_scale)
    @zoom_on_selected = @zoom
  }

  // A branch that's selected by a link or the search may be out of sight.
  task follow_selection {
    restart on selected, @reselections

    await next_draw()
    show_selected()
  }

  task follow_plan {
    restart on @plan, hides_fallen

    await next_draw()
    keep_in_sight()
  }

  task follow_pane {
    run while @zoom.scale > 1.0

    await next_draw()
    var last = page.rect(".diagram").map(pane_of)
    await page.watch_rect(".diagram", frame => {
      if frame.map(pane_of) != last { keep_in_sight() }
      last = frame.map(pane_of)
    })
  }

  <Zoomable
    class="diagram"
    label="Diagram"
    fills
    wheel_zooms
    zoom={edit @zoom}
    most={@largest_scale}
  >
    <Picture
      id={id}
      outlook={outlook}
      selected={selected}
      hides_fallen={hides_fallen}
      would_close={@would_close}
    />
  </Zoomable>
}

pub view Picture(
  id: Text,
  outlook: Outlook,
  selected: Text? = none,
  hides_fallen: Bool = false,
  would_close: List<Text> = [],
) {
  live plan = diagram_layout.plan(outlook.top, hides_fallen)
  live width = @plan.picture_width()
  live height = @plan.picture_height()
  live placed = outlook.boxes.values().filter_map(box => (box, try @plan.spots.get(box.id)))

  <svg
    viewBox="{(@plan.width - @width) / 2} {(@plan.height - @height) / 2} {@width} {@height}"
    width={@width}
    height={@height}
  >
    // What's in play is drawn last, so that its lines are on top where they share a path.
    for (box, spot) in @placed.sorted_by(((box, _)) => box.is_in_play) key box.id {
      if @plan.spots.get(box.branch.parent else "") is some(from) {
        <Edge box={box} from={from} to={spot}/>
      }
    }
    for (box, spot) in @placed key box.id {
      if not box.is_cause and @placed.size > 1 { <GateSign box={box} spot={spot}/> }
      <foreignObject
        x={spot.x - 4}
        y={spot.y - box_height / 2 - 4}
        width={box_width + 8}
        height={box_height + 8}
      >
        <BoxLink
          id={id}
          box={box}
          is_selected={selected == box.id}
          is_picked_out={labels.is_picked_out(box, outlook, selected)}
          would_close={would_close.has(box.id)}
        />
      </foreignObject>
    }
  </svg>
}

view Edge(box: Box, from: Spot, to: Spot) {
  live trunk = to.x - 14
  live bend = (to.y - from.y).clamp(-8, 8)

  <path
    class="edge"
    class.is-closed={not box.is_in_play}
    d="M {from.x + box_width} {from.y} H {@trunk} V {to.y - @bend} Q {@trunk} {to.y} {@trunk + 8} {to.y} H {to.x}"
  />
}

view GateSign(box: Box, spot: Spot) {
  <g
    class="gate {box.branch.gate.name} is-{box.status.name}"
    class.is-closed={not box.is_in_play}
    transform="translate({spot.x + box_width + gutter / 2 - 7} {spot.y})"
    aria-hidden="true"
  >
    <rect
      x="-19"
      y="-10"
      width="38"
      height="20"
      rx={if box.branch.gate is :needs_all { 3 } else { 10 }}
    />
    <text y="4">{labels.gate_sign(box.branch.gate)}</text>
  </g>
}

view BoxLink(id: Text, box: Box, is_selected: Bool, is_picked_out: Bool, would_close: Bool) {
  <a
    class="box is-{box.status.name}"
    class.is-closed={not box.is_in_play}
    class.would-close={would_close}
    class.is-supposed={box.is_supposed}
    class.is-fault={box.depth == 0}
    class.is-marked={box.tally.needs_another_look()}
    class.is-picked-out={is_picked_out}
    class.matters-elsewhere={box.matters_elsewhere}
    href={addresses.branch_address(id, box.branch)}
    aria-current={if is_selected { "true" }}
    draggable="false"
    on.click={if is_selected { show_selected_again() }}
    data-tip={
      if box.branch.title.char_count() > (if box.is_shared { 16 } else { 50 }) { box.branch.title }
    }
  >
    <span class="name">
      <span class="title">{box.branch.title}</span><labels.SharedBadge box={box}/>
    </span>
    <span class="facts">
      <StatusIcon status={box.status}/>
      <span class="state">{labels.box_status(box)}</span>
      if not box.is_cause {
        <span class="sr-only">{labels.gate_label(box.branch.gate)}</span>
      }
      if labels.warning(box) is some(words) {
        <span class="aside flag"><Icon name={icons.flag}/>{words}</span>
      } else if box.tally.in_favor + box.tally.against > 0 {
        <span class="aside">"{box.tally.in_favor} for · {box.tally.against} against"</span>
      }
    </span>
  </a>
}
