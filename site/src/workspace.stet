// An investigation's main view. The tree stays on one side, and the other shows the overview or the
// branch that's selected.
import router
import extra/panes { Pane, Panes }
import ../../src/investigations
import ./case_layout { Case }
import ./tree_pane { TreePane }
import ./what_if

const sides = [Pane { label: "Tree", least: 320 }, Pane { label: "Details", size: 430, least: 340 }]

// A phone has no room for two panes.
var is_narrow = Window.size().0 < 860

task follow_width {
  loop {
    await Window.wait_for(["resize"])
    @is_narrow = Window.size().0 < 860
  }
}

pub view Workspace(id: Text, children: view()) at "/investigations/{id}" in Case {
  live board = await Server.investigations.standing(id)
  live summary = await Server.investigations.summary(id)
  live outlook = @board.outlook(supposed: what_if.supposed(@board))
  live selected = router.segments().get(3)
  live may_draw = @summary.allowed.has(:draw)

  // A what-if that was forgotten could be taken for the real rulings on a later visit.
  task begin_afresh { what_if.clear() }

  <what_if.Banner board={@board}/>
  if @is_narrow {
    <main>
      if @selected is none {
        <div class="stacked-tree">
          <TreePane id={id} outlook={@outlook} selected={none} may_draw={@may_draw} is_narrow/>
        </div>
      }
      <div class="details">children()</div>
    </main>
  } else {
    <main class="two-panes">
      <Panes panes={sides}>
        view pane(index) {
          if index == 0 {
            <TreePane
              id={id}
              outlook={@outlook}
              selected={@selected}
              may_draw={@may_draw}
              is_narrow={false}
            />
          } else {
            <div class="details" key={@selected}>children()</div>
          }
        }
      </Panes>
    </main>
  }
}
