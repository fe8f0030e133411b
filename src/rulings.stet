// The lead's rulings on the causes.
import calls { Seen }
import server/backend { Tx, User }
import ../share/board
import ../share/changes
import ../share/logic { Standing }
import ../share/record { Ruling }
import ../share/texts { Reason }
import ./access
import ./account
import ./drawing
import ./history { Deed }
import ./state { State }

// It has an `old_title` while its branch has another than the one that it was made under.
// `notes_have_changed` says the same of its notes.
pub data ShownRuling {
  key number: Int,
  cause_id: Text,
  old_title: Text?,
  notes_have_changed: Bool,
  lead: Text,
  at: Moment,
  verdict: Standing,
  reason: Text,
  seen_through: Int,
}

// What the lead took herself to be ruling on: the cause's title, the number of the ruling that hers
// replaces, and the ids of the broader branches whose evidence she was shown. New evidence isn't
// part of this, since that marks a ruling and doesn't refuse it. But a move or a new place can
// bring in old evidence, which `seen_through` would take for seen.
pub data Question { title: Text, replaces: Int?, broader: Set<Text> = Set() }

// All of an investigation's rulings, or just one cause's. The newest comes first.
export query list(user: User, db: State, id: Text, cause_id: Text? = none) -> List<ShownRuling> {
  // A ruling says that the notes have changed just when they aren't those that it was saved with.
  claim if succeeds {
    every shown in result {
      any ruling in state.saved_rows(db.rulings, id) {
        ruling.number == shown.number
          and ruling.cause_id == shown.cause_id
          and shown.notes_have_changed
            == (ruling.notes is not none and not db.has_notes(id, ruling.cause_id, ruling.notes))
      }
    }
  }

  viewer = access.viewer(db, user, id)
  (drawn, rulings) = (viewer.tree(db), viewer.rulings(db))
  only = cause_id.map(it => drawn.cause_of(it))
  rulings.reversed().filter(it => only is none or only == it.cause_id).map(ruling => ShownRuling {
    number: ruling.number,
    cause_id: ruling.cause_id,
    old_title: drawn.old_title(ruling.cause_id, ruling.made_under),
    notes_have_changed: ruling.notes is some(notes)
      and not drawn.has_notes(ruling.cause_id, notes.value),
    lead: account.name_of(db, ruling.lead_id),
    at: ruling.at,
    verdict: ruling.verdict,
    reason: ruling.reason,
    seen_through: ruling.seen_through,
  })
}

export mutation rule(
  edit db: State,
  edit tx: Tx,
  id: Text,
  cause_id: Text,
  question: Seen<Question>,
  seen_through: Int,
  verdict: Standing,
  reason: Reason,
) {
  lead = access.actor(db, tx, id, :rule)
  (drawn, evidence, earlier) = (lead.tree(db), lead.evidence(db), lead.rulings(db))
  cause = drawing.find_cause(drawn, cause_id)
  ruled_id = Text(cause.cause_id())
  replaces = record.in_force(earlier).get(ruled_id)?.number
  holders = record.holders(evidence)
  broader = drawn.lineage(ruled_id).filter(it => it != ruled_id and holders.has(it))
  question.check_unchanged(Question { title: cause.title, replaces, broader })
  if not 0 <= seen_through <= db.evidence.count_under(id) {
    fail calls.invalid("A ruling can't rest on evidence that hasn't arrived.")
  }

  if db.rulings.count_under(id) >= record.max_rulings {
    fail calls.invalid(
      "An investigation can have up to {record.max_rulings.with_commas()} rulings."
    )
  }

  effect = changes.of_ruling(board.sum_up(drawn, evidence, earlier), ruled_id, verdict)
  deed = "{verb(verdict)} “{cause.title}”"
  history.note(edit db, tx, lead, Deed {
    topic: :ruling,
    deed,
    branch_id: ruled_id,
    quote: reason,
    effect,
  })

  number = db.rulings.count_under(id) + 1
  ruling = Ruling {
    number,
    cause_id: ruled_id,
    lead_id: lead.user_id,
    at: tx.now,
    verdict,
    reason,
    seen_through,
    made_under: cause.title,
    notes: Frozen.of(Text(cause.notes)),
  }

  db.rulings.insert((id, number), lead.seal(ruling))
}

table verb(verdict: Standing) -> Str {
  :ruled_out => "ruled out"
  :confirmed => "confirmed"
  :open      => "kept open"
}
