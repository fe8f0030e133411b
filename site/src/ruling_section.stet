// The ruling in force on a cause, and those that it replaced.
import calls
import icons { Icon }
import locale
import ../../share/board { Board, Box }
import ../../src/evidence { Exhibit }
import ../../src/rulings { Question, ShownRuling }
import ./labels
import ./ruling_dialog { RulingDialog }

// The rulings and the exhibits have the newest first.
pub view RulingSection(
  id: Text,
  board: Board,
  cause: Box,
  rulings: List<ShownRuling>,
  exhibits: List<Exhibit>,
  may_rule: Bool,
) {
  live question = calls.deciding_on(Question {
    title: cause.branch.title,
    replaces: rulings.first()?.number,
    broader: Set.of(
      exhibits.map(exhibit => exhibit.cause_id).filter(it => it != cause.branch.cause_id())
    ),
  })

  var is_ruling = false

  <section class="stack" aria-label="Ruling">
    <div class="row">
      <h3>"Ruling"</h3>
      if may_rule {
        <button class="primary small end" on.click={@is_ruling = true}>
          <Icon name={icons.gavel}/>
          if rulings.is_empty() { "Make a ruling" } else { "Rule again" }
        </button>
      }
    </div>
    if cause.tally.needs_another_look() {
      <p class="notice">
        <Icon name={icons.flag}/>
        <span>
          <b>"Needs another look. "</b>
          "The lead made this ruling without seeing {labels.entries(cause.tally.unseen)}."
        </span>
      </p>
    }
    if rulings.first() is some(latest) {
      <RulingCard ruling={latest}/>
    } else {
      <p class="muted">"The lead hasn't ruled on this yet."</p>
    }
    if rulings.size > 1 {
      <details>
        <summary>{(rulings.size - 1).with_noun("earlier ruling", "earlier rulings")}</summary>
        <div class="stack">
          for earlier in rulings[1..] { <RulingCard ruling={earlier}/> }
        </div>
      </details>
    }
  </section>
  if @is_ruling {
    <RulingDialog
      id={id}
      board={board}
      cause={cause}
      exhibits={exhibits}
      question={@question.seen}
      weighed={rulings.first()?.seen_through}
      on.close={@is_ruling = false}
    />
  }
}

pub view RulingCard(ruling: ShownRuling) {
  <blockquote class="ruling is-{ruling.verdict.name}">
    <b>{labels.verdict_label(ruling.verdict)}</b>
    <labels.OldTitle title={ruling.old_title}/>
    if ruling.notes_have_changed {
      <small class="changed-notes">"The notes have changed since this ruling"</small>
    }
    <p class="prose">{ruling.reason}</p>
    <small class="muted">"{ruling.lead} · {locale.date_time(ruling.at)}"</small>
  </blockquote>
}
