// The tests behind the longer rules in rules.stet. Each compares the State before a change with the
// State after it, and `user_id` is who made the change. They read the rows by rule_readers.stet.
part of state

// ## The team

fn lead_passes_properly(before: State, after: State, user_id: Str) -> Bool {
  after.investigations.all_changes(before.investigations, (id, was, now) => {
    new_lead_id = now?.lead_id else return false
    old_lead_id = was?.lead_id else return new_lead_id == user_id
    steps_in = before.departed.has(old_lead_id) and before.seats.get((id, user_id)) == :engineer
    old_lead_id == user_id or (steps_in and new_lead_id == user_id)
  })
}

fn lead_chooses_team(before: State, after: State, user_id: Str) -> Bool {
  after.seats.all_changes(before.seats, (key, _, seat) => {
    leads(before, after, key.0, user_id) or (key.1 == user_id and seat is none)
  })
}

// Whether someone led an investigation when a change began, or else has just opened it.
fn leads(before: State, after: State, id: Str, user_id: Str) -> Bool {
  found = before.investigations.get(id) else (after.investigations.get(id) else return false)
  found.lead_id == user_id
}

// That can be broken by changing who leads, or by changing the lead's own seat.
fn lead_is_seated(before: State, after: State) -> Bool {
  new_leads_are = after.investigations.all_changes(before.investigations, (id, _, now) => {
    now is some(found) and after.seats.get((id, found.lead_id)) == :engineer
  })

  new_leads_are and after.seats.all_changes(before.seats, (key, _, seat) => {
    after.investigations.get(key.0) is some(found) and (found.lead_id != key.1 or seat == :engineer)
  })
}

// ## The tree

fn lead_draws(before: State, after: State, user_id: Str) -> Bool {
  after.trees.all_changes(before.trees, (id, _, drawn) => {
    leads(before, after, id, user_id) and drawn is not none
  })
}

fn redrawing_hides_nothing(before: State, after: State) -> Bool {
  after.trees.all_changes(before.trees, (id, was, now) => {
    (old_tree, new_tree) = (inside(was else return true), inside(now else return false))
    shows_the_record(old_tree, new_tree, after.evidence_in(id), after.rulings_in(id))
  })
}

fn shows_the_record(
  old_tree: Tree,
  new_tree: Tree,
  evidence: [Evidence],
  rulings: [Ruling],
) -> Bool {
  claim result == hides_nothing(old_tree, new_tree, evidence, rulings)

  holders = record.holders(evidence)
  evidence.all(entry => new_tree.place_for(entry.cause_id) is not none)
    and record.in_force(rulings).all((cause_id, ruling) => {
      is_alike = record.bears_alike(old_tree, new_tree, holders, cause_id)
      prove is_alike == record.has_the_same_bearing(old_tree, new_tree, evidence, cause_id)
      if new_tree.is_cause(cause_id) and is_alike { return true }
      is_pinned = old_tree.is_cause(cause_id) and ruling.pins_its_cause(old_tree, evidence)
      not is_pinned and new_tree.place_for(cause_id) is not none
    })
}

// A branch with evidence or a ruling keeps a place. A cause that's ruled out, confirmed or marked
// stays a cause, and the same evidence bears on it.
pub spec fn hides_nothing(was: Tree, now: Tree, evidence: [Evidence], rulings: [Ruling]) -> Bool {
  opaque
  (every entry in evidence { now.has_a_place(entry.cause_id) })
    and (every id: Text {
      if record.latest_on(rulings, id) is some(ruling) {
        is_pinned = ruling.verdict != :open or record.is_marked(was, evidence, rulings, id)
        now.has_a_place(id)
          and (if was.is_cause(id) and is_pinned {
            now.is_cause(id) and record.has_the_same_bearing(was, now, evidence, id)
          })
      }
    })
}

pub proof fn no_redrawing_clears_a_mark(
  was: Tree,
  now: Tree,
  evidence: [Evidence],
  rulings: [Ruling],
  id: Text,
) {
  require hides_nothing(was, now, evidence, rulings)
  claim if was.is_cause(id) and record.is_marked(was, evidence, rulings, id) {
    now.is_cause(id) and record.is_marked(now, evidence, rulings, id)
  }
}

// What the rules need to know of a change that saves a new tree, and notes that in the history.
pub spec fn is_redrawn(before: State, after: State, id: Text, user_id: Str) -> Bool {
  key = (id, before.history.count_in(:under(id)) + 1)
  was = before.trees.row(id) else return false
  now = after.trees.row(id) else return false
  event = after.history.row(key) else return false
  (old_tree, new_tree, noted) = (inside(was), inside(now), inside(event))
  after.trees.differs_only_at(before.trees, id)
    and after.history.differs_only_at(before.history, key)
    and is_signed(event, user_id)
    and hides_nothing(
      old_tree,
      new_tree,
      saved_rows(after.evidence, id),
      saved_rows(after.rulings, id),
    )
    and loses_no_notes(old_tree.branches, new_tree.branches, noted.branch_id, noted.quote)
}

// ## The evidence

fn evidence_is_signed(before: State, after: State, user_id: Str) -> Bool {
  after.evidence.all_changes(before.evidence, (key, _, row) => {
    is_engineer = before.seats.get((key.0, user_id)) == :engineer
    may_attach = is_engineer or leads(before, after, key.0, user_id)
    may_attach and row is some(entry) and inside(entry).author_id == user_id
  })
}

fn evidence_is_in_place(before: State, after: State) -> Bool {
  after.evidence.all_changes(before.evidence, (key, _, row) => {
    entry = inside(row else return false)
    match entry.content {
      :finding(_) => after.has_cause(key.0, entry.cause_id)
      :reuse(number, _) => after.has_cause(key.0, entry.cause_id)
        and after.finding_by(key.0, number, entry.author_id) is not none
      :withdrawal(number, _) =>
        after.finding_by(key.0, number, entry.author_id)?.cause_id == entry.cause_id
    }
  })
}

// A use isn't a finding, so it can't be used in turn, or withdrawn alone.
fn State.finding_by(self, id: Str, number: Int, author_id: Str) -> Evidence? {
  entry = inside(try @evidence.get((id, number)))
  if entry.content is :finding(_) and entry.author_id == author_id { entry } else { none }
}

fn uses_are_fresh(before: State, after: State) -> Bool {
  after.evidence.all_changes(before.evidence, (key, _, row) => {
    entry = inside(row else return false)
    number = entry.reuses() else return true
    before.evidence_in(key.0).all(earlier => {
      earlier.withdraws() != number
        and (earlier.goes_by() != number or earlier.cause_id != entry.cause_id)
    })
  })
}

// ## The rulings

fn lead_rules(before: State, after: State, user_id: Str) -> Bool {
  after.rulings.all_changes(before.rulings, (key, _, row) => {
    leads(before, after, key.0, user_id)
      and row is some(ruling)
      and inside(ruling).lead_id == user_id
  })
}

// A ruling has seen no further than the evidence that there is, and new evidence is numbered beyond
// that. So whatever arrives later marks it.
fn later_evidence_is_unseen(before: State, after: State) -> Bool {
  sees_what_exists = after.rulings.all_changes(before.rulings, (key, _, row) => {
    row is some(ruling) and inside(ruling).seen_through <= after.evidence.count_under(key.0)
  })

  sees_what_exists and after.evidence.all_changes(before.evidence, (key, _, row) => {
    row is some(entry) and inside(entry).number > before.evidence.count_under(key.0)
  })
}

spec fn State.sees_only_what_exists(self) -> Bool {
  every key: (Text, Int) {
    if @rulings.row(key) is some(ruling) {
      inside(ruling).seen_through <= @evidence.count_in(:under(key.0))
    }
  }
}

pub proof fn a_new_store_sees_only_what_exists() { claim State {}.sees_only_what_exists() }

// Whether each entry that a change adds is beyond what any earlier ruling had seen.
spec fn is_news_to_every_ruling(before: State, after: State) -> Bool {
  every key: (Text, Int) {
    if before.evidence.row(key) is none and after.evidence.row(key) is some(entry) {
      every number: Int {
        if before.rulings.row((key.0, number)) is some(ruling) {
          inside(entry).number > inside(ruling).seen_through
        }
      }
    }
  }
}

// Rewording the branch later then can't change what they were about.
fn titles_are_saved(before: State, after: State) -> Bool {
  evidence_is = after.evidence.all_changes(before.evidence, (key, _, row) => {
    entry = inside(row else return false)
    after.has_title(key.0, entry.cause_id, entry.made_under)
  })

  evidence_is and after.rulings.all_changes(before.rulings, (key, _, row) => {
    ruling = inside(row else return false)
    after.has_title(key.0, ruling.cause_id, ruling.made_under)
  })
}

// ## The conclusion

fn concludes_without_marks(before: State, after: State) -> Bool {
  after.conclusions.all_changes(before.conclusions, (id, _, row) => {
    if row is none { return true }
    drawn = inside(after.trees.get(id) else return false)
    not finds_a_mark(drawn, after.evidence_in(id), after.rulings_in(id))
  })
}

fn finds_a_mark(drawn: Tree, evidence: [Evidence], rulings: [Ruling]) -> Bool {
  claim result == has_a_mark(drawn, evidence, rulings)

  record.in_force(rulings)
    .any((cause_id, ruling) => drawn.is_cause(cause_id) and ruling.has_unseen(drawn, evidence))
}

pub spec fn has_a_mark(drawn: Tree, evidence: [Evidence], rulings: [Ruling]) -> Bool {
  opaque
  any id: Text {
    drawn.is_cause(id) and record.is_marked(drawn, evidence, rulings, id)
  }
}

fn concluded_are_frozen(before: State, after: State) -> Bool {
  trees_stay =
    after.trees.all_changes(before.trees, (id, was, _) => was is none or before.is_open(id))
  evidence_stays = after.evidence.all_changes(before.evidence, (key, _, _) => before.is_open(key.0))
  rulings_stay = after.rulings.all_changes(before.rulings, (key, _, _) => before.is_open(key.0))
  trees_stay and evidence_stays and rulings_stay
}

fn State.is_open(self, id: Str) -> Bool { not @conclusions.has(id) }

// ## The history

// Concluding goes by the history's length to tell that nothing has changed since the lead looked.
fn is_noted(before: State, after: State) -> Bool {
  after.investigations.all_changes(before.investigations, (id, _, _) => has_news(before, after, id))
    and after.seats.all_changes(before.seats, (key, _, _) => has_news(before, after, key.0))
    and after.trees.all_changes(before.trees, (id, _, _) => has_news(before, after, id))
    and after.evidence.all_changes(before.evidence, (key, _, _) => has_news(before, after, key.0))
    and after.rulings.all_changes(before.rulings, (key, _, _) => has_news(before, after, key.0))
    and after.conclusions.all_changes(before.conclusions, (id, _, _) => has_news(before, after, id))
}

fn has_news(before: State, after: State, id: Str) -> Bool {
  after.history.count_under(id) > before.history.count_under(id)
}

// This goes by the first entry that a change adds, so one can only replace one branch's notes.
fn old_notes_are_quoted(before: State, after: State) -> Bool {
  after.trees.all_changes(before.trees, (id, was, now) => {
    (old_tree, new_tree) = (inside(was else return true), inside(now else return false))
    first = after.history.get((id, before.history.count_under(id) + 1)) else return false
    keeps_or_quotes(old_tree, new_tree, inside(first))
  })
}

fn keeps_or_quotes(was: Tree, now: Tree, event: Event) -> Bool {
  claim result == loses_no_notes(was.branches, now.branches, event.branch_id, event.quote)

  was.branches.all(branch => {
    (event.branch_id == branch.cause_id() and event.quote == branch.notes)
      or now.branches.any(it => it.cause_id() == branch.cause_id() and it.notes == branch.notes)
      or not now.branches.any(it => it.cause_id() == branch.cause_id())
  })
}

// Each branch that stays in the tree keeps its notes, unless it's `cause_id` and they were `quote`.
pub spec fn loses_no_notes(was: [Branch], now: [Branch], cause_id: Text?, quote: Str) -> Bool {
  opaque
  every branch in was {
    if any it in now { it.cause_id() == branch.cause_id() } {
      (cause_id == branch.cause_id() and quote == branch.notes)
        or (any it in now {
          it.cause_id() == branch.cause_id() and it.notes == branch.notes
        })
    }
  }
}

pub spec fn is_signed(event: Private<Event>, user_id: Str) -> Bool {
  inside(event).person_id == user_id
}

// ## Numbers

// No row is ever removed, so the keys run from 1 to the count, and the newest is last. That's what
// lets a count stand for "all the evidence so far", and the last ruling be the one in force.
fn is_numbered_in_order(before: State, after: State) -> Bool {
  evidence_is = after.evidence.all_changes(before.evidence, (key, _, row) => {
    1 <= key.1 <= after.evidence.count_under(key.0)
      and row is some(entry)
      and inside(entry).number == key.1
  })

  rulings_are = after.rulings.all_changes(before.rulings, (key, _, row) => {
    1 <= key.1 <= after.rulings.count_under(key.0)
      and row is some(ruling)
      and inside(ruling).number == key.1
  })

  evidence_is and rulings_are and after.history.all_changes(before.history, (key, _, _) => {
    1 <= key.1 <= after.history.count_under(key.0)
  })
}

// The numbers are counts too, so this limits how much there is.
fn stays_small(before: State, after: State) -> Bool {
  evidence_does = after.evidence.all_changes(before.evidence, (key, _, row) => {
    key.1 <= record.max_evidence or (row is some(entry) and inside(entry).withdraws() is not none)
  })

  evidence_does
    and after.rulings.all_changes(before.rulings, (key, _, _) => key.1 <= record.max_rulings)
}

// ## Private rows

// A row is only as private as its owner is right.
fn owners_match(before: State, after: State) -> Bool {
  after.trees.all_changes(before.trees, (id, _, row) => is_owned_by(row, id))
    and after.conclusions.all_changes(before.conclusions, (id, _, row) => is_owned_by(row, id))
    and after.evidence.all_changes(before.evidence, (key, _, row) => is_owned_by(row, key.0))
    and after.files.all_changes(before.files, (key, _, row) => is_owned_by(row, key.0))
    and after.rulings.all_changes(before.rulings, (key, _, row) => is_owned_by(row, key.0))
    and after.history.all_changes(before.history, (key, _, row) => is_owned_by(row, key.0))
}

fn is_owned_by<T>(row: Private<T>?, id: Str) -> Bool { row is none or row?.owner == id }
