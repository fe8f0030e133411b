// The side of the workspace that shows the tree, as a diagram or an outline.
import icons { Icon }
import router
import widgets/tabs
import ../../share/board { Outlook }
import ./diagram { Diagram }
import ./outline { Outline }
import ./addresses

type Form = diagram | outline

// A phone has no room for the diagram, so it starts with the outline.
var shown_form = if Window.size().0 < 860 { Form.outline } else { Form.diagram }

pub view TreePane(id: Text, outlook: Outlook, selected: Text?, may_draw: Bool) {
  var hides_fallen = false

  <section class="tree-pane" class.has-selection={selected is not none} aria-label="The tree">
    <div class="toolbar">
      <tabs.Tabs
        id="tree-form"
        aria-label="Show the tree as"
        items={Form.all}
        selected={@shown_form}
        on.select={@shown_form = value}
      >
        view label(tab) {
          match tab {
            :diagram => { <Icon name={icons.workflow}/>"Diagram" }
            :outline => { <Icon name={icons.list_tree}/>"Outline" }
          }
        }
      </tabs.Tabs>
      if @shown_form is :diagram {
        <p class="key muted wide-only">
          <b>"ALL"</b>" needs all of its branches"<b>"ONE"</b>" needs just one"
        </p>
        <label class="end">
          <input type="checkbox" role="switch" checked={edit @hides_fallen}/>"Survivors only"
        </label>
      }
    </div>
    <tabs.Panel id="tree-form" class="picture">
      match @shown_form {
        :diagram => <Diagram
          id={id}
          outlook={outlook}
          selected={selected}
          hides_fallen={@hides_fallen}
        />
        :outline => <Outline
          id={id}
          outlook={outlook}
          selected={selected}
          may_draw={may_draw}
          on.select={router.push(addresses.branch_address(id, value))}
        />
      }
    </tabs.Panel>
  </section>
}
