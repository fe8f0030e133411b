// The tree as an indented list, which suits the keyboard and a phone. The lead moves branches here.
import extra/tree_view
import extra/tree_view/movable
import extra/viewers/trees
import ../../share/board { Box, Outlook }
import ../../share/tree { Branch }
import ../../src/drawing
import ./labels { StatusIcon }

pub view Outline(id: Text, outlook: Outlook, selected: Text?, may_draw: Bool, on.select: Branch) {
  live content = trees.from_records(
    outlook.boxes.values(),
    box => trees.Item { id: box.id, label: box.branch.title, starts_open: true },
    box => box.branch.parent,
  )
  live tree = tree_view.tree(
    @content,
    selected: selected,
    selects_branches: true,
    on.select: if outlook.boxes.get(value) is some(box) { on.select(box.branch) },
  )

  if may_draw {
    <movable.Movable
      class="outline"
      tree={@tree}
      label="Outline"
      into_leaves
      on.move={Server.drawing.move(id, value)}
    >
      view text(row) {
        if outlook.boxes.get(row.id) is some(box) {
          <OutlineText box={box} is_picked_out={labels.is_picked_out(box, outlook, selected)}/>
        }
      }
    </movable.Movable>
    <p class="hint muted wide-only">"Drag a row to move it, or press Alt, Shift and an arrow."</p>
  } else {
    <tree_view.Rows class="outline" tree={@tree} label="Outline">
      view row(it) {
        <tree_view.TreeRow tree={@tree} row={it}>
          if outlook.boxes.get(it.id) is some(box) {
            <OutlineText box={box} is_picked_out={labels.is_picked_out(box, outlook, selected)}/>
          }
        </tree_view.TreeRow>
      }
    </tree_view.Rows>
  }
}

view OutlineText(box: Box, is_picked_out: Bool) {
  <span class="line is-{box.status.name}" class.is-picked-out={is_picked_out}>
    <StatusIcon status={box.status}/>
    <span class="title">{box.branch.title}</span>
    <labels.SharedBadge box={box}/>
    <labels.WarningBadge box={box}/>
    <span class="sr-only">{labels.box_status(box)}</span>
    if not box.is_cause {
      <small class="muted wide-only">{labels.gate_label(box.branch.gate)}</small>
      <small class="muted narrow-only">{labels.gate_sign(box.branch.gate)}</small>
    }
  </span>
}
