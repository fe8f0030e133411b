// Works out what the page shows of the evidence. Nothing here changes it.
part of evidence

pub data ShownFile { investigation_id: Text, name: Text, is_picture: Bool }

// A piece of evidence as the page shows it on one branch. A withdrawal has no stance, and its
// summary is why. A finding has an `old_title` while its branch has another than the one that it
// was made under. `arrival` is what a ruling's `seen_through` goes by, and is `number` except in a
// use.
pub data Exhibit {
  key arrival: Int,
  number: Int,
  cause_id: Text,
  cause: Text,
  old_title: Text? = none,
  other_branch_ids: List<Text> = [],  // the cause ids of the rest of a finding's branches
  author: Text,
  at: Moment,
  stance: Stance? = none,
  summary: Text = "",
  details: Text = "",
  link: Text = "",
  file: ShownFile? = none,
  withdraws: Int? = none,
  is_withdrawn: Bool,
  may_withdraw: Bool = false,  // or use it on another cause
}

// All of an investigation's evidence, or all that bears on one cause, or an explanation's own. The
// newest comes first.
export query list(user: User, db: State, id: Text, cause_id: Text? = none) -> List<Exhibit> {
  // A finding says the same wherever it's listed, and is struck out just when it's been withdrawn.
  claim if succeeds {
    every one in result {
      one.is_withdrawn == record.is_withdrawn(state.saved_rows(db.evidence, id), one.number)
        and (every other in result {
          if other.number == one.number { says_the_same(one, other) }
        })
    }
  }

  reading = Reading(db, access.viewer(db, user, id))
  scope = Scope(reading.drawn, cause_id)
  var shown = List<Exhibit>()
  for entry in reverse reading.entries {
    invariant every it in shown { tells_its_original(it, db, reading) }

    for listed_id in scope.pick(reading.branches_of(entry)) {
      invariant every it in shown { tells_its_original(it, db, reading) }

      shown.push(reading.exhibit(db, entry, listed_id))
    }
  }

  shown
}

// ## Which branches are listed

// One branch's list may also have the evidence on the branches in `lineage`.
type Scope = everything | one_branch(cause_id: Text, lineage: Set<Text>)

fn Scope.new(drawn: Tree, either_id: Text?) -> Scope {
  cause_id = drawn.cause_of(either_id else return :everything)
  :one_branch(cause_id, if drawn.is_cause(cause_id) { drawn.lineage(cause_id) } else { Set() })
}

// Which of an entry's branches to list it on. One branch's list has it at most once, and as that
// branch's own if it is.
fn Scope.pick(self, take cause_ids: List<Text>) -> List<Text> {
  :one_branch(own_id, lineage) = self else return cause_ids
  if cause_ids.has(own_id) { return [own_id] }
  if cause_ids.first_where(it => lineage.has(it)) is some(broader) { [broader] } else { [] }
}

// ## What each entry says

// What one person's list is made from, so that it's only read and worked out once.
type Reading {
  viewer: Viewer,
  drawn: Tree,
  entries: List<Evidence>,
  withdrawn: Set<Int>,
  used: Uses,
}

fn Reading.new(db: State, take viewer: Viewer) -> Reading {
  (drawn, entries) = (viewer.tree(db), viewer.evidence(db))
  (withdrawn, used) = (record.withdrawn(entries), record.uses(entries))
  Reading { viewer, drawn, entries, withdrawn, used }
}

// The cause ids of the branches that an entry is on. A withdrawal is on all of its finding's.
fn Reading.branches_of(self, entry: Evidence) -> List<Text> {
  number = entry.withdraws() else return [entry.cause_id]
  @branches_of_finding(number)
}

// The one that it was attached to comes first.
fn Reading.branches_of_finding(self, number: Int) -> List<Text> {
  [@entries[number - 1].cause_id] + (@used.get(number) else [])
}

fn Reading.exhibit(self, db: State, entry: Evidence, cause_id: Str) -> Exhibit {
  claim tells_its_original(result, db, self)

  number = entry.goes_by()
  original = @entries[number - 1]
  is_withdrawn = @withdrawn.has(number)
  common = Exhibit {
    arrival: entry.number,
    number,
    cause_id,
    cause: @drawn.title_of(cause_id),
    author: account.name_of(db, original.author_id),
    at: original.at,
    is_withdrawn,
  }

  match original.content {
    :reuse(_, _) => panic("a use is of a finding")
    :withdrawal(withdraws, reason) => Exhibit { ..common, withdraws, summary: reason }
    :finding(Finding { summary, details, link, .. }) => Exhibit {
      ..common,
      old_title: @drawn.old_title(cause_id, entry.made_under),
      other_branch_ids: @branches_of_finding(number).filter(it => it != cause_id),
      stance: entry.stance(),
      summary,
      details,
      link,
      file: shown_file(db, @viewer, number),
      may_withdraw: not is_withdrawn and access.may_use_or_withdraw(db, @viewer, original),
    }
  }
}

fn shown_file(db: State, viewer: Viewer, number: Int) -> ShownFile? {
  viewer.file(db, number).map(saved => ShownFile {
    investigation_id: viewer.investigation_id,
    name: saved.name,
    is_picture: saved.is_picture(),
  })
}

// ## What the claims mean

spec fn says_the_same(one: Exhibit, other: Exhibit) -> Bool {
  one.summary == other.summary
    and one.details == other.details
    and one.link == other.link
    and one.file == other.file
    and one.author == other.author
    and one.at == other.at
}

// All that an exhibit says follows from the number that it goes by.
spec fn tells_its_original(shown: Exhibit, db: State, reading: Reading) -> Bool {
  original = reading.entries.get(shown.number - 1) else return false
  shown.is_withdrawn == reading.withdrawn.has(shown.number)
    and shown.author == account.name_of(db, original.author_id)
    and shown.at == original.at
    and match original.content {
      :finding(finding) => shown.summary == finding.summary
        and shown.details == finding.details
        and shown.link == finding.link
        and shown.file == shown_file(db, reading.viewer, shown.number)
      :withdrawal(_, reason) =>
        shown.summary == reason and shown.details == "" and shown.link == "" and shown.file is none
      :reuse(_, _) => false
    }
}
