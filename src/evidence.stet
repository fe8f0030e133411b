// Attaching evidence to a cause, using it on others, and withdrawing it. evidence_list.stet has
// what's shown of it. A call's `cause_id` may also be the id of one of that cause's boxes.
part evidence_list

import calls { Seen }
import server/backend { After, Tx, User }
import server/backend_uploads { SavedFile }
import ../share/record { Content, Evidence, Finding, Stance, Uses }
import ../share/texts { Link, Notes, Reason, Sentence }
import ../share/tree { Branch, Tree }
import ./access { Viewer }
import ./account
import ./drawing
import ./history { Deed }
import ./state { State }

// `title` is the cause's as its author saw it, since rewording a cause can turn "for" into
// "against".
export mutation attach(
  _user: User,
  id: Text,
  cause_id: Text,
  title: Seen<Text>,
  stance: Stance,
  summary: Sentence,
  details: Notes = "",
  link: Link = "",
  file: calls.Upload<10_000_000>? = none,
) -> After<Attachment, ()> {
  finding = Finding { stance, summary, details, link }
  After(Attachment { id, cause_id, title: title.value, finding, file })
}

pub data Attachment {
  id: Text,
  cause_id: Text,
  title: Text,
  finding: Finding,
  file: calls.Upload<10_000_000>?,
}

pub Attachment is backend_uploads.Change {
  // This is the transaction, which runs once any file is on disk.
  fn save(self, _user: User, edit db: State, edit tx: Tx, file: SavedFile?) {
    author = access.actor(db, tx, @id, :attach)
    cause = cause_with_room(db, author, @cause_id, Seen.of(@title))
    number = append(edit db, tx, author, cause.cause_id(), cause.title, :finding(@finding))
    if file is some(saved) { db.files.insert((@id, number), author.seal(copy saved)) }
    deed = "attached E{number} {preposition(@finding.stance)} “{cause.title}”"
    note(edit db, tx, author, cause.cause_id(), deed, quote: @finding.summary)
  }
}

// Makes a finding count for or against another cause too. `title` is as in `attach`.
export mutation reuse(
  edit db: State,
  edit tx: Tx,
  id: Text,
  number: Int,
  cause_id: Text,
  title: Seen<Text>,
  stance: Stance,
) {
  author = access.actor(db, tx, id, :attach)
  _ = own_finding(db, author, number, "Only its author can use a finding on another cause.")
  cause = cause_with_room(db, author, cause_id, title)
  entries = author.evidence(db)
  if record.withdrawn(entries).has(number) {
    fail calls.invalid("E{number} has been withdrawn, so it can't be used.")
  }

  if entries.any(it => it.goes_by() == number and it.cause_id == cause.cause_id()) {
    fail calls.invalid("“{cause.title}” already has E{number}.")
  }

  _ = append(edit db, tx, author, cause.cause_id(), cause.title, :reuse(number, stance))
  deed = "used E{number} {preposition(stance)} “{cause.title}”"
  note(edit db, tx, author, cause.cause_id(), deed)
}

// It's saved on the branch that the finding was attached to, and the history names all of them.
export mutation withdraw(edit db: State, edit tx: Tx, id: Text, number: Int, reason: Reason) {
  author = access.actor(db, tx, id, :attach)
  finding = own_finding(db, author, number, "Only its author can withdraw evidence.")
  (drawn, entries) = (author.tree(db), author.evidence(db))
  if record.withdrawn(entries).has(number) {
    fail calls.invalid("That has already been withdrawn.")
  }

  title = drawn.title_of(finding.cause_id)
  _ = append(edit db, tx, author, finding.cause_id, title, :withdrawal(number, reason))
  used_on = record.uses(entries).get(number) else []
  others = used_on.map(it => " and “{drawn.title_of(it)}”").join("")
  deed = "withdrew E{number} from “{title}”{others}"
  note(edit db, tx, author, finding.cause_id, deed, quote: reason)
}

// Fails with `refusal` if it's someone else's.
fn own_finding(db: State, author: Viewer, number: Int, refusal: Str) -> Evidence {
  finding = author.finding(db, number) else fail calls.invalid("There's no such evidence.")
  if not access.may_use_or_withdraw(db, author, finding) { fail calls.forbidden(refusal) }
  finding
}

// Fails unless a finding can be added to this cause.
fn cause_with_room(db: State, author: Viewer, either_id: Str, title: Seen<Text>) -> Branch {
  cause = drawing.find_cause(author.tree(db), either_id)
  title.check_unchanged(cause.title)
  if db.evidence.count_under(author.investigation_id) >= record.max_evidence {
    most = record.max_evidence.with_commas()
    fail calls.invalid("An investigation can have up to {most} pieces of evidence.")
  }

  cause
}

// Saves an entry on the branch that has this id and title, and returns its number.
fn append(
  edit db: State,
  tx: Tx,
  author: Viewer,
  cause_id: Str,
  title: Str,
  take content: Content,
) -> Int {
  number = db.evidence.count_under(author.investigation_id) + 1
  entry = Evidence {
    number,
    cause_id,
    author_id: author.user_id,
    at: tx.now,
    content,
    made_under: Text(title),
  }

  db.evidence.insert((author.investigation_id, number), author.seal(entry))
  number
}

fn note(edit db: State, tx: Tx, author: Viewer, cause_id: Str, deed: Str, quote: Str = "") {
  done = Deed { topic: :evidence, deed, branch_id: Text(cause_id), quote }
  history.note(edit db, tx, author, done)
}

table preposition(stance: Stance) -> Str {
  :in_favor => "for"
  :against  => "against"
}
