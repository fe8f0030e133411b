// A list in which someone picks a cause by its title. It gives each one's places, since two causes
// can have the same title, and its name if even those may read alike.
import text_search
import widgets/combobox
import ../../share/board { Board }
import ./labels
import ./naming { Names }

// `taken` has the cause ids of the branches to leave out.
pub view CausePicker(board: Board, taken: List<Text>, no_options: Str, on.input, on.pick: Text) {
  var typed = ""
  live outlook = board.outlook()
  live names = Names(board)
  live found = @outlook.by_cause()
    .filter((cause_id, box) => {
      box.is_cause and not taken.has(cause_id) and text_search.contains(box.branch.title, @typed)
    })
    .keys()

  <div class="cause-picker">
    <combobox.Combobox
      aria-label="Find a cause"
      placeholder="Find a cause by its title"
      autofocus
      mode={:always_open}
      no_options={no_options}
      text={@typed}
      options={@found}
      on.input={
        @typed = value
        on.input()
      }
      on.pick={on.pick(value)}
    >
      view row(cause_id) {
        title = board.tree.title_of(cause_id)
        <div class="cause">
          <b>
            {if @names.is_numbered(cause_id) { @names.of(cause_id) } else { title }}
          </b>
          for place in @outlook.places(cause_id) {
            <small class="muted">
              "Under {labels.place_label(board.tree, place)} · {labels.box_status(place)}"
              if labels.warning(place) is some(words) { " · {words}" }
            </small>
          }
        </div>
      }
    </combobox.Combobox>
  </div>
}
