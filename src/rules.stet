// The rules that every change has to follow, whichever mutation, job or sign-up made it. If one is
// broken, nothing is saved. A `keeps_rule` is also proved of every mutation.
part of state

pub State is saved_state.Stored {
  keeps_members = true
  keeps_jobs = true
  keeps_files = true
  staff_role = Role.staff.rank()  // The lowest rank for an export that takes `Staff`.

  fn rules(before: State, after: State, edit tx: saved_state.Tx) {
    // A new table won't compile until it's listed here, so give it its rules then.
    State {
      names,
      departed,
      investigations: _,
      seats: _,
      trees: _,
      conclusions,
      evidence,
      files,
      rulings,
      history,
    } = after

    user_id = copy tx.user_id
    is_staff = tx.role >= Role.staff.rank()

    only_own_name = names.all_changes(before.names, (id, _, _) => id == user_id)
    tx.guard_rule("only staff can set someone else's name", only_own_name or is_staff)

    nobody_departs = departed.all_changes(before.departed, (_, _, _) => false)
    tx.guard_rule("only staff can say that someone has left", nobody_departs or is_staff)

    // The team
    kept_lead = tx.keeps_rule(
      "nobody takes the lead from a lead who's still here",
      lead_passes_properly(before, after, user_id),
    )
    proved require kept_lead

    kept_team = tx.keeps_rule(
      "only the lead chooses the team, though anyone may leave",
      lead_chooses_team(before, after, user_id),
    )
    proved require kept_team

    // The tree
    kept_drawing = tx.keeps_rule("only the lead draws the tree", lead_draws(before, after, user_id))
    proved require kept_drawing

    kept_record = tx.keeps_rule(
      "redrawing hides no evidence, ruling or mark",
      redrawing_hides_nothing(before, after),
    )
    proved require kept_record

    // The evidence
    kept_authors = tx.keeps_rule(
      "only the lead and engineers attach evidence, in their own names",
      evidence_is_signed(before, after, user_id),
    )
    proved require kept_authors

    kept_places = tx.keeps_rule(
      "evidence goes on a cause, and only its author withdraws it or uses it again",
      evidence_is_in_place(before, after),
    )
    proved require kept_places

    kept_uses = tx.keeps_rule(
      "a finding isn't used once it's withdrawn, or on a branch that has it",
      uses_are_fresh(before, after),
    )
    proved require kept_uses

    evidence_is_fixed = evidence.all_old_rows(before.evidence, _ => false)
    kept_evidence = tx.keeps_rule("evidence is never changed or erased", evidence_is_fixed)
    proved require kept_evidence

    comes_with_evidence = files.all_changes(before.files, (key, _, _) => {
      evidence.has(key) and not before.evidence.has(key)
    })

    kept_files =
      tx.keeps_rule("a file only arrives with its evidence, and then stays", comes_with_evidence)
    proved require kept_files

    // The rulings
    kept_rulers = tx.keeps_rule("only the lead makes rulings", lead_rules(before, after, user_id))
    proved require kept_rulers

    is_on_causes = rulings.all_changes(before.rulings, (key, _, row) => {
      row is some(ruling) and after.has_cause(key.0, inside(ruling).cause_id)
    })

    kept_causes = tx.keeps_rule("a ruling is on a cause", is_on_causes)
    proved require kept_causes

    rulings_are_fixed = rulings.all_old_rows(before.rulings, _ => false)
    kept_rulings = tx.keeps_rule("a ruling is never changed or erased", rulings_are_fixed)
    proved require kept_rulings

    kept_marks = tx.keeps_rule(
      "no ruling has seen evidence that comes after it",
      later_evidence_is_unseen(before, after),
    )
    proved require kept_marks

    // So whatever arrives marks each ruling that it bears on, however long ago that was made.
    if not tx.skips_proof {
      proved require if before.sees_only_what_exists() {
        after.sees_only_what_exists() and is_news_to_every_ruling(before, after)
      }
    }

    kept_titles = tx.keeps_rule(
      "evidence and rulings are saved with their branch's title",
      titles_are_saved(before, after),
    )
    proved require kept_titles

    has_the_notes = rulings.all_changes(before.rulings, (key, _, row) => {
      row is some(ruling) and after.has_notes(key.0, inside(ruling).cause_id, inside(ruling).notes)
    })

    kept_ruled_notes = tx.keeps_rule("a ruling is saved with its cause's notes", has_the_notes)
    proved require kept_ruled_notes

    kept_numbers = tx.keeps_rule(
      "evidence, rulings and the history are numbered from 1, by their keys",
      is_numbered_in_order(before, after),
    )
    proved require kept_numbers

    kept_size = tx.keeps_rule("the record stays small enough to read", stays_small(before, after))
    proved require kept_size

    // The conclusion
    lead_concludes =
      conclusions.all_changes(before.conclusions, (id, _, _) => leads(before, after, id, user_id))
    kept_conclusions = tx.keeps_rule("only the lead concludes or reopens", lead_concludes)
    proved require kept_conclusions

    kept_looks = tx.keeps_rule(
      "nobody concludes while a ruling is marked",
      concludes_without_marks(before, after),
    )
    proved require kept_looks

    kept_frozen =
      tx.keeps_rule("a concluded investigation doesn't change", concluded_are_frozen(before, after))
    proved require kept_frozen

    // The history
    history_is_fixed = history.all_old_rows(before.history, _ => false)
    kept_history = tx.keeps_rule("the history is never changed or erased", history_is_fixed)
    proved require kept_history

    history_is_signed = history.all_changes(before.history, (_, _, row) => {
      row is some(event) and inside(event).person_id == user_id
    })

    kept_signatures = tx.keeps_rule("the history names whoever made a change", history_is_signed)
    proved require kept_signatures

    kept_full_history =
      tx.keeps_rule("each change is noted in the history", is_noted(before, after))
    proved require kept_full_history

    kept_old_notes = tx.keeps_rule(
      "the history quotes any notes that are replaced",
      old_notes_are_quoted(before, after),
    )
    proved require kept_old_notes
  }

  fn invariants(before: State, after: State, edit checks: saved_state.Checks) {
    kept_seat = checks.keeps_rule("the lead is on the team", lead_is_seated(before, after))
    proved require kept_seat

    kept_owners =
      checks.keeps_rule("a private row belongs to its investigation", owners_match(before, after))
    proved require kept_owners
  }
}
