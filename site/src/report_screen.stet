// The whole investigation on one page, to read or print for a review. The lead concludes it here.
import calls { Seen }
import icons { Icon }
import locale
import widgets/dialog
import ../../share/board { Box }
import ../../src/conclusion
import ../../src/evidence { Exhibit }
import ../../src/investigations { Summary }
import ../../src/rulings { ShownRuling }
import ./case_layout { Case }
import ./diagram { Picture }
import ./exhibits { ExhibitCard }
import ./labels { StatusBadge }
import ./layout { FormDialog, NotesField }
import ./overview_screen { headline }
import ./progress_bar { ProgressBar }
import ./ruling_section { RulingCard }

view ReportScreen(id: Text) at "/investigations/{id}/report" in Case {
  live summary = await Server.investigations.summary(id)
  live board = await Server.investigations.standing(id)
  live concluded = await Server.conclusion.get(id)
  live found = await Server.evidence.list(id)
  live decided = await Server.rulings.list(id)
  live outlook = @board.outlook()

  // Each branch's first box. The list is reversed since the last of a key is the one that's kept.
  live firsts =
    Map.of(@outlook.boxes.values().reversed(), box => (Text(box.branch.cause_id()), box))

  <main class="flow reading report">
    <header>
      <hgroup>
        <p class="eyebrow">
          if @summary.is_concluded { "Final report" } else { "Report so far" }
        </p>
        <h2>{@summary.title}</h2>
        <p>"Led by {@summary.lead} · opened {locale.date_time(@summary.opened_at)}"</p>
      </hgroup>
      <ReportButtons summary={@summary}/>
    </header>
    if @concluded is some(ending) {
      <div class="card stack conclusion">
        <h3>"Conclusion"</h3>
        <p class="prose">{ending.text}</p>
        <small class="muted">"{ending.lead} · {locale.date_time(ending.at)}"</small>
      </div>
    }
    if not @outlook.fault().branch.notes.is_blank() {
      <p class="prose">{@outlook.fault().branch.notes}</p>
    }
    <section>
      <h3>{headline(@outlook)}</h3>
      <labels.DoubtNotice box={@outlook.fault()}/>
      <div class="picture"><Picture id={id} outlook={@outlook}/></div>
      <h3>"All the causes"</h3>
      <ProgressBar progress={@summary.progress}/>
    </section>
    for box in @outlook.boxes.values() if box.depth > 0 {
      first = @firsts.get(box.branch.cause_id()) else continue
      <ReportedBranch
        box={box}
        given_under={if first.id == box.id { none } else { labels.place_label(@board.tree, first) }}
        ruling={@decided.first_where(
          ruling => box.is_cause and ruling.cause_id == box.branch.cause_id()
        )}
        exhibits={@found.filter(exhibit => exhibit.cause_id == box.branch.cause_id()).reversed()}
      />
    }
  </main>
}

// A shared cause is given in full at its first place, and `given_under` tells the others where.
view ReportedBranch(box: Box, given_under: Text?, ruling: ShownRuling?, exhibits: List<Exhibit>) {
  <article
    class="branch"
    class.is-top={box.depth == 1}
    style.margin-inline-start="{box.depth * 3}%"
  >
    <div class="row">
      <h4>{box.branch.title}</h4>
      <StatusBadge box={box}/>
      <labels.SharedBadge box={box}/>
      if box.tally.needs_another_look() {
        <span class="badge attention">"Needs another look"</span>
      }
      if box.is_in_doubt { <span class="badge attention">"In doubt"</span> }
      if not box.is_cause {
        <small class="muted">"{labels.gate_label(box.branch.gate)} of these:"</small>
      }
    </div>
    if given_under is some(place) {
      <p class="prose muted">
        "For its evidence and ruling, see its first place, under “{place}”."
      </p>
      return
    }
    if not box.branch.notes.is_blank() { <p class="prose muted">{box.branch.notes}</p> }
    if ruling is some(latest) { <RulingCard ruling={latest}/> }
    if not exhibits.is_empty() {
      <ul class="exhibits">
        for exhibit in exhibits {
          <ExhibitCard
            exhibit={exhibit}
            cause_id={box.branch.cause_id()}
            is_new={ruling is some(latest) and exhibit.arrival > latest.seen_through}
          />
        }
      </ul>
    }
  </article>
}

view ReportButtons(summary: Summary) {
  live revision = calls.deciding_on(summary.revision)
  var is_concluding = false

  <div class="row buttons">
    <button on.click={Window.print()}><Icon name={icons.printer}/>"Print"</button>
    if summary.allowed.has(:conclude) {
      <button class="primary" on.click={@is_concluding = true}>"Conclude"</button>
    }
    if summary.allowed.has(:reopen) {
      <button
        on.click={
          detail = "The team can attach evidence again. The conclusion stays in the history."
          if await dialog.confirm(
            "Reopen this investigation?",
            detail: detail,
            accept: "Reopen it",
          ) {
            await Server.conclusion.reopen(summary.id, @revision.seen)
          }
        }
      >
        "Reopen"
      </button>
    }
  </div>
  if @is_concluding {
    <ConcludingDialog
      summary={summary}
      revision={@revision.seen}
      on.close={@is_concluding = false}
    />
  }
}

view ConcludingDialog(summary: Summary, revision: Seen<Int>, on.close) {
  live progress = summary.progress

  <FormDialog title="Conclude the investigation" on.close={on.close()}>
    <form
      key={summary.id}
      on.submit={
        await Server.conclusion.conclude(summary.id, revision, form)
        on.close()
      }
    >
      <p class="muted">
        "The tree, the evidence and the rulings will be frozen until you reopen it."
      </p>
      if @progress.marked > 0 {
        <p class="notice">"{labels.marked(@progress.marked)} first."</p>
      } else if @progress.open > 0 {
        <p class="notice">"{@progress.open.with_noun("cause is", "causes are")} still open."</p>
      }
      <NotesField label="What did the team find?" name="text" required/>
      <footer>
        <button type="button" on.click={on.close()}>"Cancel"</button>
        <button class="primary" disabled={@progress.marked > 0}>"Conclude it"</button>
      </footer>
    </form>
  </FormDialog>
}
