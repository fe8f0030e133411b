// An investigation's main view. The tree stays on one side, and the other shows the overview or the
// branch that's selected. On a phone, the style sheet puts one above the other.
import router
import extra/panes/divider { Divider }
import ../../src/investigations
import ./case_layout { Case }
import ./tree_pane { TreePane }
import ./what_if
import ./addresses

// The width of the details, in pixels.
const narrowest = 340
const widest = 720
var details_width = 430

pub view Workspace(id: Text, children: view()) at "/investigations/{id}" in Case {
  live board = await Server.investigations.standing(id)
  live summary = await Server.investigations.summary(id)
  live outlook = @board.outlook(supposed: what_if.supposed(@board))
  live selected = addresses.selected_box(@outlook)?.id
  var width_at_grab = 0

  // A what-if that was forgotten could be taken for the real rulings on a later visit.
  task begin_afresh { what_if.clear() }

  <what_if.Banner board={@board}/>
  <main class="workspace">
    <div class="tree-side">
      <TreePane
        id={id}
        outlook={@outlook}
        selected={@selected}
        may_draw={@summary.allowed.has(:draw)}
      />
    </div>
    <Divider
      class="divider"
      label="Resize the tree"
      size={widest - @details_width}
      least={0}
      most={widest - narrowest}
      on.grab={@width_at_grab = @details_width}
      on.move={@details_width = (@width_at_grab - value).clamp(narrowest, widest)}
    />
    <div class="details" style.width="{@details_width}px" key={router.segments().get(3)}>
      children()
    </div>
  </main>
}
