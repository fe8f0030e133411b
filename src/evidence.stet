// Attaching evidence to a cause, using it on others, and withdrawing it.
import calls { Seen }
import server/backend { After, Tx, User }
import server/backend_uploads { SavedFile }
import ../share/record { Content, Evidence, Finding, Stance, Uses }
import ../share/texts { Link, Notes, Reason, Sentence }
import ../share/tree { Branch, Tree }
import ./access { Viewer }
import ./account
import ./drawing
import ./history { Deed }
import ./state { State }

pub data ShownFile { investigation_id: Text, name: Text, is_picture: Bool }

// A piece of evidence as the page shows it on one branch. A withdrawal has no stance, and its
// summary is why. A finding has an `old_title` while its branch has another than the one that it
// was made under. `arrival` is what a ruling's `seen_through` goes by, and is `number` except in a
// use.
pub data Exhibit {
  key arrival: Int,
  number: Int,
  cause_id: Text,
  cause: Text,
  old_title: Text? = none,
  other_branch_ids: List<Text> = [],  // the cause ids of the rest of a finding's branches
  author: Text,
  at: Moment,
  stance: Stance? = none,
  summary: Text = "",
  details: Text = "",
  link: Text = "",
  file: ShownFile? = none,
  withdraws: Int? = none,
  is_withdrawn: Bool,
  may_withdraw: Bool = false,  // or use it on another cause
}

// All of an investigation's evidence, or all that bears on one cause, or an explanation's own. The
// newest comes first.
export query list(user: User, db: State, id: Text, cause_id: Text? = none) -> List<Exhibit> {
  // A finding says the same wherever it's listed, and is struck out just when it's been withdrawn.
  claim if succeeds {
    every one in result {
      one.is_withdrawn == record.is_withdrawn(state.saved_rows(db.evidence, id), one.number)
        and (every other in result {
          if other.number == one.number { says_the_same(one, other) }
        })
    }
  }

  viewer = access.viewer(db, user, id)
  drawn = viewer.tree(db)
  only = cause_id.map(it => drawn.cause_of(it))
  holders = only.map(it => if drawn.is_cause(it) { drawn.lineage(it) } else { Set.of([it]) })
  entries = viewer.evidence(db)
  (withdrawn, used) = (record.withdrawn(entries), record.uses(entries))
  var shown = List<Exhibit>()
  for entry in reverse entries {
    invariant every it in shown { tells_its_original(it, db, viewer, entries, withdrawn) }

    for listed_id in listed_on(entry, used, only, holders) {
      invariant every it in shown { tells_its_original(it, db, viewer, entries, withdrawn) }

      shown.push(exhibit(db, viewer, drawn, entries, withdrawn, used, entry, listed_id))
    }
  }

  shown
}

spec fn says_the_same(one: Exhibit, other: Exhibit) -> Bool {
  one.summary == other.summary
    and one.details == other.details
    and one.link == other.link
    and one.file == other.file
    and one.author == other.author
    and one.at == other.at
}

// All that an exhibit says follows from the number that it goes by.
spec fn tells_its_original(
  shown: Exhibit,
  db: State,
  viewer: Viewer,
  entries: [Evidence],
  withdrawn: Set<Int>,
) -> Bool {
  original = entries.get(shown.number - 1) else return false
  shown.is_withdrawn == withdrawn.has(shown.number)
    and shown.author == account.name_of(db, original.author_id)
    and shown.at == original.at
    and match original.content {
      :finding(finding) => shown.summary == finding.summary
        and shown.details == finding.details
        and shown.link == finding.link
        and shown.file == shown_file(db, viewer, shown.number)
      :withdrawal(_, reason) =>
        shown.summary == reason and shown.details == "" and shown.link == "" and shown.file is none
      :reuse(_, _) => false
    }
}

// The branches that an entry is listed on. A withdrawal is on all of its finding's, but the list
// for `only` one branch has it once, and as that branch's own if it is.
fn listed_on(entry: Evidence, used: Uses, only: Text?, holders: Set<Text>?) -> List<Text> {
  all = if entry.withdraws() is some(number) {
    branches_of(number, entry.cause_id, used)
  } else {
    [copy entry.cause_id]
  }

  own_id = only else return all
  if all.has(own_id) { return [own_id] }
  if all.first_where(it => holders?.has(it) == true) is some(broader) { [broader] } else { [] }
}

// The ids of a finding's branches, beginning with the one that it was attached to.
fn branches_of(number: Int, attached_to: Text, used: Uses) -> List<Text> {
  [attached_to] + (used.get(number) else [])
}

fn exhibit(
  db: State,
  viewer: Viewer,
  drawn: Tree,
  entries: [Evidence],
  withdrawn: Set<Int>,
  used: Uses,
  entry: Evidence,
  cause_id: Str,
) -> Exhibit {
  claim tells_its_original(result, db, viewer, entries, withdrawn)

  number = entry.goes_by()
  original = entries[number - 1]
  is_withdrawn = withdrawn.has(number)
  common = Exhibit {
    arrival: entry.number,
    number,
    cause_id: cause_id,
    cause: drawn.title_of(cause_id),
    author: account.name_of(db, original.author_id),
    at: original.at,
    is_withdrawn,
  }

  match original.content {
    :reuse(_, _) => panic("a use is of a finding")
    :withdrawal(withdraws, reason) => Exhibit { ..common, withdraws, summary: reason }
    :finding(Finding { summary, details, link, .. }) => Exhibit {
      ..common,
      old_title: drawn.old_title(cause_id, entry.made_under),
      other_branch_ids: branches_of(number, original.cause_id, used).filter(it => it != cause_id),
      stance: entry.stance(),
      summary,
      details,
      link,
      file: shown_file(db, viewer, number),
      may_withdraw: not is_withdrawn and access.may_withdraw(db, viewer, original),
    }
  }
}

fn shown_file(db: State, viewer: Viewer, number: Int) -> ShownFile? {
  viewer.file(db, number).map(saved => ShownFile {
    investigation_id: viewer.investigation_id,
    name: saved.name,
    is_picture: saved.is_picture(),
  })
}

// `title` is the cause's as its author saw it, since rewording a cause can turn "for" into
// "against".
export mutation attach(
  _user: User,
  id: Text,
  cause_id: Text,
  title: Seen<Text>,
  stance: Stance,
  summary: Sentence,
  details: Notes = "",
  link: Link = "",
  file: calls.Upload<10_000_000>? = none,
) -> After<Attachment, ()> {
  finding = Finding { stance, summary, details, link }
  After(Attachment { id, cause_id, title: title.value, finding, file })
}

pub data Attachment {
  id: Text,
  cause_id: Text,
  title: Text,
  finding: Finding,
  file: calls.Upload<10_000_000>?,
}

pub Attachment is backend_uploads.Change {
  // This is the transaction, which runs once any file is on disk.
  fn save(self, _user: User, edit db: State, edit tx: Tx, file: SavedFile?) {
    author = access.actor(db, tx, @id, :attach)
    cause = cause_with_room(db, author, @cause_id, Seen.of(@title))
    number = append(edit db, tx, author, cause.cause_id(), :finding(@finding))
    if file is some(saved) { db.files.insert((@id, number), author.seal(copy saved)) }
  }
}

// Makes a finding count for or against another cause too. `title` is as in `attach`.
export mutation reuse(
  edit db: State,
  edit tx: Tx,
  id: Text,
  number: Int,
  cause_id: Text,
  title: Seen<Text>,
  stance: Stance,
) {
  author = access.actor(db, tx, id, :attach)
  entry = author.finding(db, number) else fail calls.invalid("There's no such evidence.")
  if not access.may_withdraw(db, author, entry) {
    fail calls.forbidden("Only its author can use a finding on another cause.")
  }

  cause = cause_with_room(db, author, cause_id, title)
  entries = author.evidence(db)
  if record.withdrawn(entries).has(number) {
    fail calls.invalid("E{number} has been withdrawn, so it can't be used.")
  }

  if entries.any(it => it.goes_by() == number and it.cause_id == cause.cause_id()) {
    fail calls.invalid("“{cause.title}” already has E{number}.")
  }

  _ = append(edit db, tx, author, cause.cause_id(), :reuse(number, stance))
}

// Fails unless a finding can be added to this cause.
fn cause_with_room(db: State, author: Viewer, cause_id: Str, title: Seen<Text>) -> Branch {
  cause = drawing.find_cause(author.tree(db), cause_id)
  title.check_unchanged(cause.title)
  if db.evidence.count_under(author.investigation_id) >= record.max_evidence {
    most = record.max_evidence.with_commas()
    fail calls.invalid("An investigation can have up to {most} pieces of evidence.")
  }

  cause
}

export mutation withdraw(edit db: State, edit tx: Tx, id: Text, number: Int, reason: Reason) {
  author = access.actor(db, tx, id, :attach)
  entry = author.finding(db, number) else fail calls.invalid("There's no such evidence.")
  if not access.may_withdraw(db, author, entry) {
    fail calls.forbidden("Only its author can withdraw evidence.")
  }

  entries = author.evidence(db)
  if record.withdrawn(entries).has(number) {
    fail calls.invalid("That has already been withdrawn.")
  }

  used_on = record.uses(entries).get(number) else []
  _ = append(edit db, tx, author, entry.cause_id, :withdrawal(number, reason), also_on: used_on)
}

// Returns the new entry's number. `also_on` has the other branches for the history to name.
fn append(
  edit db: State,
  tx: Tx,
  author: Viewer,
  cause_id: Str,
  take content: Content,
  also_on: [Text] = [],
) -> Int {
  number = db.evidence.count_under(author.investigation_id) + 1
  drawn = author.tree(db)
  cause = drawn.title_of(cause_id)
  (deed, quote): (Text, Text) = match content {
    :finding(Finding { stance, summary, .. }) =>
      ("attached E{number} {preposition(stance)} “{cause}”", summary)
    :reuse(finding, stance) => ("used E{finding} {preposition(stance)} “{cause}”", "")
    :withdrawal(finding, reason) => {
      others = also_on.map(it => " and “{drawn.title_of(it)}”").join("")
      ("withdrew E{finding} from “{cause}”{others}", reason)
    }
  }

  history.note(edit db, tx, author, Deed {
    topic: :evidence,
    deed,
    branch_id: Text(cause_id),
    quote,
  })

  entry = Evidence {
    number,
    cause_id,
    author_id: author.user_id,
    at: tx.now,
    content,
    made_under: cause,
  }

  db.evidence.insert((author.investigation_id, number), author.seal(entry))
  number
}

table preposition(stance: Stance) -> Str {
  :in_favor => "for"
  :against  => "against"
}
