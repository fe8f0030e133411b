// The form in which a finding's author picks another cause for it, and says which way it points
// there.
import calls
import ../../share/board { Board }
import ../../src/evidence { Exhibit }
import ./cause_picker { CausePicker }
import ./exhibits { StanceChoices }
import ./layout { FormDialog }

pub view ReuseDialog(id: Text, board: Board, exhibit: Exhibit, on.close) {
  var picked: Text? = none

  <FormDialog title="Use E{exhibit.number} on another cause" on.close={on.close()}>
    if @picked is some(cause_id) {
      <StanceForm
        id={id}
        number={exhibit.number}
        cause_id={cause_id}
        title={board.tree.title_of(cause_id)}
        on.back={@picked = none}
        on.close={on.close()}
      />
    } else {
      <form on.submit={}>
        <p class="muted">
          "It stays one finding, with the same words, link and file on every cause."
        </p>
        <CausePicker
          board={board}
          taken={exhibits.cause_ids(exhibit)}
          no_options="There's no such cause that doesn't have it already."
          on.pick={@picked = value}
        />
        <footer><button type="button" on.click={on.close()}>"Cancel"</button></footer>
      </form>
    }
  </FormDialog>
}

view StanceForm(id: Text, number: Int, cause_id: Text, title: Text, on.back, on.close) {
  live decision = calls.deciding_on(title)

  <form
    key="{number} {cause_id}"
    on.submit={
      await Server.evidence.reuse(id, number, cause_id, @decision.seen, form)
      on.close()
    }
  >
    <StanceChoices question="Which way does it point on “{title}”?" autofocus/>
    <p class="muted">
      "To take this back, you'd have to withdraw E{number} from all of its causes."
    </p>
    <footer>
      <button type="button" on.click={on.back()}>"Back"</button>
      <button type="button" on.click={on.close()}>"Cancel"</button>
      <button class="primary">"Use it"</button>
    </footer>
  </form>
}
