// The rules that every change has to follow, whichever mutation, job or sign-up made it. If one is
// broken, nothing is saved. A `keeps_rule` is also proved of every mutation.
part of state

pub State is saved_state.Stored {
  keeps_members = true
  keeps_jobs = true
  staff_role = Role.staff.rank()  // The lowest rank for an export that takes `Staff`.

  fn rules(before: State, after: State, edit tx: saved_state.Tx) {
    // A new table won't compile until it's listed here, so that it isn't left without a rule.
    State { names, departed, investigations, seats, trees } = after
    user_id = copy tx.user_id

    is_staff = tx.role >= Role.staff.rank()
    only_own_name = names.all_changes(before.names, (id, _, _) => id == user_id)
    tx.guard_rule("only staff can set someone else's name", only_own_name or is_staff)

    nobody_departs = departed.all_changes(before.departed, (_, _, _) => false)
    tx.guard_rule("only staff can say that someone has left", nobody_departs or is_staff)

    lead_passes_properly = investigations.all_changes(before.investigations, (id, was, now) => {
      new_lead_id = now?.lead_id else return false
      old_lead_id = was?.lead_id else return new_lead_id == user_id
      steps_in = before.departed.has(old_lead_id) and before.seats.get((id, user_id)) == :engineer
      old_lead_id == user_id or (steps_in and new_lead_id == user_id)
    })

    kept_lead =
      tx.keeps_rule("nobody takes the lead from a lead who's still here", lead_passes_properly)
    proved require kept_lead

    lead_picks_team = seats.all_changes(before.seats, (key, _, seat) => {
      leads(before, after, key.0, user_id) or (key.1 == user_id and seat is none)
    })

    kept_team =
      tx.keeps_rule("only the lead chooses the team, though anyone may leave", lead_picks_team)
    proved require kept_team

    lead_draws = trees.all_changes(before.trees, (id, _, drawn) => {
      leads(before, after, id, user_id) and drawn is not none
    })

    kept_drawing = tx.keeps_rule("only the lead draws the tree", lead_draws)
    proved require kept_drawing
  }

  fn invariants(before: State, after: State, edit checks: saved_state.Checks) {
    lead_is_seated = after.investigations.all_changes(
      before.investigations,
      (id, _, _) => after.seats_its_lead(id),
    ) and after.seats.all_changes(before.seats, (key, _, _) => after.seats_its_lead(key.0))
    checks.guard_rule("the lead is on the team", lead_is_seated)
  }
}

// Whether someone led an investigation when a change began, or else has just opened it.
fn leads(before: State, after: State, id: Str, user_id: Str) -> Bool {
  investigation =
    before.investigations.get(id) else (after.investigations.get(id) else return false)
  investigation.lead_id == user_id
}

fn State.seats_its_lead(self, id: Str) -> Bool {
  @investigations.get(id) is some(found) and @seats.get((id, found.lead_id)) == :engineer
}
