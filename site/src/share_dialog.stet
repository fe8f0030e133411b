// The form in which the lead picks an existing cause, to give it a place under another explanation.
import text_search
import widgets/combobox
import ../../share/board { Board }
import ../../share/tree { Branch }
import ../../src/drawing
import ./labels
import ./layout { FormDialog }

pub view ShareDialog(id: Text, board: Board, parent: Branch, on.close) {
  var typed = ""
  var refusal: Text? = none
  live outlook = board.outlook()

  // Neither the parent nor what's directly under it could be put there.
  live taken = (board.tree.under(parent.id) + [parent]).map(it => Text(it.cause_id()))
  live found = @outlook.by_cause()
    .filter((cause_id, box) => {
      box.is_cause and not @taken.has(cause_id) and text_search.contains(box.branch.title, @typed)
    })
    .keys()

  action share(cause_id: Text) {
    skip if running

    _ = await Server.drawing.share(id, parent.id, cause_id) catch error {
      @refusal = error.message
      return
    }

    await on.close()
  }

  <FormDialog title="Share a cause under “{parent.title}”" on.close={on.close()}>
    <form on.submit={}>
      <p class="muted">
        "It stays one cause, with the same evidence and ruling in all of its places."
      </p>
      <combobox.Combobox
        aria-label="Find a cause"
        placeholder="Find a cause by its title"
        autofocus
        mode={:always_open}
        no_options="There's no such cause that isn't here already."
        text={@typed}
        options={@found}
        on.input={
          @typed = value
          @refusal = none
        }
        on.pick={share(value)}
      >
        view row(cause_id) {
          <div class="cause">
            <b>{board.tree.title_of(cause_id)}</b>
            for place in @outlook.places(cause_id) {
              <small class="muted">
                "Under {labels.place_label(board.tree, place)} · {labels.box_status(place)}"
                if labels.warning(place) is some(words) { " · {words}" }
              </small>
            }
          </div>
        }
      </combobox.Combobox>
      if @refusal is some(why) { <p class="alert danger" role="alert">{why}</p> }
      <footer><button type="button" on.click={on.close()}>"Cancel"</button></footer>
    </form>
  </FormDialog>
}
