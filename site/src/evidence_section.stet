// A branch's evidence, with the forms that attach it and withdraw it.
import calls { Seen }
import icons { Icon }
import uploads
import ../../share/board { Board, Box }
import ../../src/evidence { Exhibit }
import ./exhibits { ExhibitCard, StanceChoices }
import ./layout { Field, FormDialog, NotesField }
import ./naming { Names }
import ./reuse_dialog { ReuseDialog }

// `seen_through` is the ruling's, if there is one.
pub view EvidenceSection(
  id: Text,
  board: Board,
  box: Box,
  exhibits: List<Exhibit>,
  seen_through: Int?,
  may_attach: Bool,
) {
  live title = calls.deciding_on(Text(box.branch.title))
  var is_attaching = false
  var reusing: Exhibit? = none
  var withdrawing: Exhibit? = none

  <section class="stack" aria-label="Evidence" hidden={not box.is_cause and exhibits.is_empty()}>
    <div class="row">
      <h3>
        if box.is_cause { "Evidence" } else { "Evidence from before it was broken down" }
      </h3>
      if box.is_cause and not exhibits.is_empty() {
        <small class="muted">"{box.tally.in_favor} for, {box.tally.against} against"</small>
      }
      if box.is_cause and may_attach {
        <button class="small end" on.click={@is_attaching = true}>
          <Icon name={icons.paperclip}/>"Attach evidence"
        </button>
      }
    </div>
    if exhibits.is_empty() { <p class="muted">"Nobody has attached any evidence yet."</p> }
    <ul class="exhibits">
      for exhibit in exhibits {
        <ExhibitCard
          exhibit={exhibit}
          cause_id={box.branch.cause_id()}
          is_new={seen_through is some(seen) and exhibit.arrival > seen}
        >
          if exhibit.may_withdraw {
            <div class="row end buttons">
              <button
                class="link"
                aria-label="Use on another cause: E{exhibit.number}"
                on.click={@reusing = exhibit}
              >
                "Use on another cause"
              </button>
              <button
                class="link"
                aria-label="Withdraw E{exhibit.number}"
                on.click={@withdrawing = exhibit}
              >
                "Withdraw"
              </button>
            </div>
          }
        </ExhibitCard>
      }
    </ul>
  </section>
  if @is_attaching {
    <AttachDialog id={id} cause={box} title={@title.seen} on.close={@is_attaching = false}/>
  }
  if @reusing is some(exhibit) {
    <ReuseDialog
      id={id}
      board={board}
      exhibit={latest(exhibit, exhibits)}
      on.close={@reusing = none}
    />
  }
  if @withdrawing is some(exhibit) {
    <WithdrawDialog
      id={id}
      board={board}
      exhibit={latest(exhibit, exhibits)}
      on.close={@withdrawing = none}
    />
  }
}

// A finding can be used on another branch while a form is open on it.
fn latest(opened: Exhibit, listed: [Exhibit]) -> Exhibit {
  listed.first_where(it => it.number == opened.number) else opened
}

view AttachDialog(id: Text, cause: Box, title: Seen<Text>, on.close) {
  <FormDialog title="Evidence on “{cause.branch.title}”" on.close={on.close()}>
    <form
      key={cause.branch.cause_id()}
      on.submit={
        await Server.evidence.attach(id, cause.branch.cause_id(), title, form)
        on.close()
      }
    >
      <StanceChoices question="Which way does it point?"/>
      <Field label="What did you find?" name="summary" required autocomplete="off"/>
      <NotesField
        label="Details (optional)"
        name="details"
        placeholder="The method, the numbers, and how far to trust them"
      />
      <Field
        label="Link (optional)"
        name="link"
        type="url"
        placeholder="https://"
        autocomplete="off"
      />
      <Field label="Plot, log or other file (optional)" name="file" type="file"/>
      for sent in uploads.sending key sent.name {
        <progress aria-label={sent.name} value={sent.bytes_sent} max={sent.size}></progress>
      }
      <footer>
        <button type="button" on.click={on.close()}>"Cancel"</button>
        <button class="primary">"Attach"</button>
      </footer>
    </form>
  </FormDialog>
}

view WithdrawDialog(id: Text, board: Board, exhibit: Exhibit, on.close) {
  live cause_ids = exhibits.cause_ids(exhibit)
  live names = Names(board)
  live marked = board.rulings_in_limbs(@cause_ids)

  <FormDialog title="Withdraw E{exhibit.number}" on.close={on.close()}>
    <form
      key={exhibit.number}
      on.submit={
        await Server.evidence.withdraw(id, exhibit.number, form)
        on.close()
      }
    >
      if @cause_ids.size > 1 {
        <div>
          <p>"This withdraws it from all of its branches:"</p>
          <ul class="branches">
            for cause_id in @cause_ids { <li>{@names.of(cause_id)}</li> }
          </ul>
        </div>
      }
      <p class="muted">
        "It stays in the record, struck out. "
        if @marked > 0 {
          "{@marked.with_noun("ruling", "rulings")} will be marked for another look."
        } else {
          "This marks nothing, since it bears on no cause that has a ruling."
        }
      </p>
      <NotesField label="Why?" name="reason" required/>
      <footer>
        <button type="button" on.click={on.close()}>"Cancel"</button>
        <button class="danger">"Withdraw it"</button>
      </footer>
    </form>
  </FormDialog>
}
