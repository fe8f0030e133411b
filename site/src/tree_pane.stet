// The side of the workspace that shows the tree, as a diagram or an outline.
import icons { Icon }
import router
import widgets/tabs
import ../../share/board { Outlook }
import ./diagram { Diagram }
import ./labels
import ./outline { Outline }

type Form = diagram | outline

// It's none until the person has chosen, and then lasts from one screen to the next.
var chosen_form: Form? = none

pub view TreePane(id: Text, outlook: Outlook, selected: Text?, may_draw: Bool, is_narrow: Bool) {
  live shown_form = @chosen_form else if is_narrow { Form.outline } else { Form.diagram }
  var hides_fallen = false

  <section class="tree-pane" aria-label="The tree">
    <div class="toolbar">
      <tabs.Tabs
        id="tree-form"
        aria-label="Show the tree as"
        items={Form.all}
        selected={@shown_form}
        on.select={@chosen_form = value}
      >
        view label(tab) {
          match tab {
            :diagram => { <Icon name={icons.workflow}/>"Diagram" }
            :outline => { <Icon name={icons.list_tree}/>"Outline" }
          }
        }
      </tabs.Tabs>
      if @shown_form is :diagram {
        <p class="key muted wide-only">
          <b>"ALL"</b>" needs all of its branches"<b>"ONE"</b>" needs just one"
        </p>
        <label class="end">
          <input type="checkbox" role="switch" checked={edit @hides_fallen}/>"Survivors only"
        </label>
      }
    </div>
    <tabs.Panel id="tree-form" class="picture">
      match @shown_form {
        :diagram => <Diagram
          id={id}
          outlook={outlook}
          selected={selected}
          hides_fallen={@hides_fallen}
        />
        :outline => <Outline
          id={id}
          outlook={outlook}
          selected={selected}
          may_draw={may_draw}
          on.select={router.push(labels.branch_address(id, value))}
        />
      }
    </tabs.Panel>
  </section>
}
