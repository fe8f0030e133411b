// The form in which the lead picks an existing cause, to give it a place under another explanation.
import ../../share/board { Board }
import ../../share/tree { Branch }
import ../../src/drawing
import ./cause_picker { CausePicker }
import ./layout { FormDialog }

pub view ShareDialog(id: Text, board: Board, parent: Branch, on.close) {
  var refusal: Text? = none

  // Neither the parent nor what's directly under it could be put there.
  live taken = (board.tree.under(parent.id) + [parent]).map(it => Text(it.cause_id()))

  action share(cause_id: Text) {
    skip if running

    _ = await Server.drawing.share(id, parent.id, cause_id) catch error {
      @refusal = error.message
      return
    }

    await on.close()
  }

  <FormDialog title="Share a cause under “{parent.title}”" on.close={on.close()}>
    <form on.submit={}>
      <p class="muted">
        "It stays one cause, with the same evidence and ruling in all of its places."
      </p>
      <CausePicker
        board={board}
        taken={@taken}
        no_options="There's no such cause that isn't here already."
        on.input={@refusal = none}
        on.pick={share(value)}
      />
      if @refusal is some(why) { <p class="alert danger" role="alert">{why}</p> }
      <footer><button type="button" on.click={on.close()}>"Cancel"</button></footer>
    </form>
  </FormDialog>
}
