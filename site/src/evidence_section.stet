// A branch's evidence, with the forms that attach it and withdraw it.
import calls { Seen }
import icons { Icon }
import uploads
import ../../share/board { Board, Box }
import ../../src/evidence { Exhibit }
import ./exhibits { ExhibitCard }
import ./layout { Field, FormDialog, NotesField }

// `seen_through` is the ruling's, if there is one.
pub view EvidenceSection(
  id: Text,
  board: Board,
  box: Box,
  exhibits: List<Exhibit>,
  seen_through: Int?,
  may_attach: Bool,
) {
  live title = calls.deciding_on(Text(box.branch.title))
  var is_attaching = false
  var withdrawing: Exhibit? = none

  <section class="stack" aria-label="Evidence" hidden={not box.is_cause and exhibits.is_empty()}>
    <div class="row">
      <h3>
        if box.is_cause { "Evidence" } else { "Evidence from before it was broken down" }
      </h3>
      if box.is_cause and not exhibits.is_empty() {
        <small class="muted">"{box.tally.in_favor} for, {box.tally.against} against"</small>
      }
      if box.is_cause and may_attach {
        <button class="small end" on.click={@is_attaching = true}>
          <Icon name={icons.paperclip}/>"Attach evidence"
        </button>
      }
    </div>
    if exhibits.is_empty() { <p class="muted">"Nobody has attached any evidence yet."</p> }
    <ul class="exhibits">
      for exhibit in exhibits {
        <ExhibitCard
          exhibit={exhibit}
          branch_id={box.branch.cause_id()}
          is_new={seen_through is some(seen) and exhibit.arrival > seen}
        >
          if exhibit.may_withdraw {
            <button
              class="link end"
              aria-label="Withdraw E{exhibit.number}"
              on.click={@withdrawing = exhibit}
            >
              "Withdraw"
            </button>
          }
        </ExhibitCard>
      }
    </ul>
  </section>
  if @is_attaching {
    <AttachDialog id={id} cause={box} title={@title.seen} on.close={@is_attaching = false}/>
  }
  if @withdrawing is some(exhibit) {
    <WithdrawDialog id={id} board={board} exhibit={exhibit} on.close={@withdrawing = none}/>
  }
}

view AttachDialog(id: Text, cause: Box, title: Seen<Text>, on.close) {
  <FormDialog title="Evidence on “{cause.branch.title}”" on.close={on.close()}>
    <form
      key={cause.branch.cause_id()}
      on.submit={
        await Server.evidence.attach(id, cause.branch.cause_id(), title, form)
        on.close()
      }
    >
      <fieldset class="choices">
        <legend>"Which way does it point?"</legend>
        <label>
          <input type="radio" name="stance" value="against" aria-label="Against" required/>
          <span><b>"Against"</b><small>"It suggests that this didn't happen."</small></span>
        </label>
        <label>
          <input type="radio" name="stance" value="in_favor" aria-label="For" required/>
          <span><b>"For"</b><small>"It suggests that this did happen."</small></span>
        </label>
      </fieldset>
      <Field label="What did you find?" name="summary" required autocomplete="off"/>
      <NotesField
        label="Details (optional)"
        name="details"
        placeholder="The method, the numbers, and how far to trust them"
      />
      <Field
        label="Link (optional)"
        name="link"
        type="url"
        placeholder="https://"
        autocomplete="off"
      />
      <Field label="Plot, log or other file (optional)" name="file" type="file"/>
      for sent in uploads.sending key sent.name {
        <progress aria-label={sent.name} value={sent.bytes_sent} max={sent.size}></progress>
      }
      <footer>
        <button type="button" on.click={on.close()}>"Cancel"</button>
        <button class="primary">"Attach"</button>
      </footer>
    </form>
  </FormDialog>
}

view WithdrawDialog(id: Text, board: Board, exhibit: Exhibit, on.close) {
  live marked = board.rulings_in_limbs([exhibit.cause_id])

  <FormDialog title="Withdraw E{exhibit.number}" on.close={on.close()}>
    <form
      key={exhibit.number}
      on.submit={
        await Server.evidence.withdraw(id, exhibit.number, form)
        on.close()
      }
    >
      <p class="muted">
        "It stays in the record, struck out. "
        if @marked > 0 {
          "{@marked.with_noun("ruling", "rulings")} will be marked for another look."
        } else {
          "This marks nothing, since it bears on no cause that has a ruling."
        }
      </p>
      <NotesField label="Why?" name="reason" required/>
      <footer>
        <button type="button" on.click={on.close()}>"Cancel"</button>
        <button class="danger">"Withdraw it"</button>
      </footer>
    </form>
  </FormDialog>
}
