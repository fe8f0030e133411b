// Concluding an investigation, which freezes it, and reopening it.
import calls { Seen }
import server/backend { Tx, User }
import ../share/board
import ../share/record { Evidence, Ruling }
import ../share/texts { Reason }
import ../share/tree { Tree }
import ./access
import ./account
import ./history { Deed }
import ./state { Conclusion, State }

pub data ShownConclusion { lead: Text, at: Moment, text: Text }

export query get(user: User, db: State, id: Text) -> ShownConclusion? {
  Conclusion { lead_id, at, text } = try access.viewer(db, user, id).conclusion(db)
  ShownConclusion { lead: account.name_of(db, lead_id), at, text }
}

// `revision` is the summary's, so the lead can't conclude over a change that she hasn't been shown.
export mutation conclude(edit db: State, edit tx: Tx, id: Text, revision: Seen<Int>, text: Reason) {
  lead = access.actor(db, tx, id, :conclude)
  revision.check_unchanged(history.revision(db, lead))
  check_unmarked(lead.tree(db), lead.evidence(db), lead.rulings(db))
  db.conclusions.insert(id, lead.seal(Conclusion { lead_id: lead.user_id, at: tx.now, text }))
  history.note(edit db, tx, lead, Deed {
    topic: :investigation,
    deed: "concluded the investigation",
    quote: text,
  })
}

fn check_unmarked(take drawn: Tree, evidence: [Evidence], rulings: [Ruling]) {
  claim fails == state.has_a_mark(old drawn, evidence, rulings)

  if board.sum_up(drawn, evidence, rulings).tallies.any((_, tally) => tally.needs_another_look()) {
    fail calls.invalid("Take another look at each marked ruling before you conclude.")
  }
}

// The conclusion stays in the history.
export mutation reopen(edit db: State, edit tx: Tx, id: Text, revision: Seen<Int>) {
  lead = access.actor(db, tx, id, :reopen)
  revision.check_unchanged(history.revision(db, lead))
  db.conclusions.remove(id)
  history.note(edit db, tx, lead, Deed {
    topic: :investigation,
    deed: "reopened the investigation",
  })
}
