// Lets anyone see the tree as it would be if some causes were disproved. Nothing here is saved.
import icons { Icon }
import ../../share/board { Board }
import ./naming { Names }

var chosen = List<Text>()

// The cause in the ranking that the pointer or the focus is on. The diagram shows what it would
// close.
pub var pointed_at: Text? = none

// The chosen causes, less any that have since been ruled on or redrawn.
pub fn supposed(board: Board) -> List<Text> {
  @chosen.filter(id => board.tallies.get(id) is some(tally) and (tally.verdict else :open) == :open)
}

pub fn point_at(cause_id: Text?) { @pointed_at = cause_id }

pub fn clear() {
  @chosen = []
  @pointed_at = none
}

pub view SupposeButton(cause_id: Text, title: Str) {
  <button
    class="ghost small"
    aria-label="Suppose that {title} is disproved"
    data-tip="See the tree without this cause"
    on.click={
      @chosen.push(cause_id)
      @pointed_at = none
    }
  >
    "What if?"
  </button>
}

pub view Banner(board: Board) {
  live ids = supposed(board)

  if not @ids.is_empty() {
    names = Names(board)
    <div class="what-if" role="status">
      <Icon name={icons.flask_conical}/>
      <p><b>"What if these were disproved? "</b>"Only you see this, and nothing is saved."</p>
      for id in @ids {
        title = names.of(id)
        <button
          class="small"
          aria-label="Stop supposing {title}"
          on.click={@chosen.retain(other => other != id)}
        >
          <span>{title}</span><Icon name={icons.x}/>
        </button>
      }
      <button class="link end" on.click={clear()}>"Back to the real rulings"</button>
    </div>
  }
}
