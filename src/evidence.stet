// Attaching evidence to a cause, and withdrawing it.
import calls { Seen }
import server/backend { After, Tx, User }
import server/backend_uploads { SavedFile }
import ../share/record { Content, Evidence, Finding, Stance }
import ../share/texts { Link, Notes, Reason, Sentence }
import ../share/tree { Tree }
import ./access { Viewer }
import ./account
import ./drawing
import ./history { Deed }
import ./state { State }

pub data ShownFile { investigation_id: Text, name: Text, is_picture: Bool }

// A piece of evidence as the page shows it. A withdrawal has no stance, and its summary is why.
// A finding has an `old_title` while its branch has another than the one that it was made under.
pub data Exhibit {
  key number: Int,
  cause_id: Text,
  cause: Text,
  old_title: Text? = none,
  author: Text,
  at: Moment,
  stance: Stance? = none,
  summary: Text = "",
  details: Text = "",
  link: Text = "",
  file: ShownFile? = none,
  withdraws: Int? = none,
  is_withdrawn: Bool,
  may_withdraw: Bool = false,
}

// All of an investigation's evidence, or all that bears on one cause, or an explanation's own. The
// newest comes first.
export query list(user: User, db: State, id: Text, cause_id: Text? = none) -> List<Exhibit> {
  viewer = access.viewer(db, user, id)
  drawn = viewer.tree(db)
  holders = cause_id
    .map(it => drawn.cause_of(it))
    .map(it => if drawn.is_cause(it) { drawn.lineage(it) } else { Set.of([it]) })
  entries = viewer.evidence(db).filter(entry => holders?.has(entry.cause_id) else true)
  withdrawn = record.withdrawn(entries)
  entries.reversed().map(entry => exhibit(db, viewer, drawn, entry, withdrawn.has(entry.number)))
}

fn exhibit(db: State, viewer: Viewer, drawn: Tree, entry: Evidence, is_withdrawn: Bool) -> Exhibit {
  common = Exhibit {
    number: entry.number,
    cause_id: entry.cause_id,
    cause: drawn.title_of(entry.cause_id),
    author: account.name_of(db, entry.author_id),
    at: entry.at,
    is_withdrawn,
  }

  match entry.content {
    :withdrawal(number, reason) => Exhibit { ..common, withdraws: number, summary: reason }
    :reuse(_, _) => panic("nothing saves a use yet")
    :finding(Finding { stance, summary, details, link }) => {
      may_withdraw = not is_withdrawn and access.may_withdraw(db, viewer, entry)
      file = viewer.file(db, entry.number).map(saved => ShownFile {
        investigation_id: viewer.investigation_id,
        name: saved.name,
        is_picture: saved.is_picture(),
      })

      old_title = drawn.old_title(entry.cause_id, entry.made_under)
      Exhibit { ..common, old_title, stance, summary, details, link, file, may_withdraw }
    }
  }
}

// `title` is the cause's as its author saw it, since rewording a cause can turn "for" into
// "against".
export mutation attach(
  _user: User,
  id: Text,
  cause_id: Text,
  title: Seen<Text>,
  stance: Stance,
  summary: Sentence,
  details: Notes = "",
  link: Link = "",
  file: calls.Upload<10_000_000>? = none,
) -> After<Attachment, ()> {
  finding = Finding { stance, summary, details, link }
  After(Attachment { id, cause_id, title: title.value, finding, file })
}

pub data Attachment {
  id: Text,
  cause_id: Text,
  title: Text,
  finding: Finding,
  file: calls.Upload<10_000_000>?,
}

pub Attachment is backend_uploads.Change {
  // This is the transaction, which runs once any file is on disk.
  fn save(self, _user: User, edit db: State, edit tx: Tx, file: SavedFile?) {
    author = access.actor(db, tx, @id, :attach)
    cause = drawing.find_cause(author.tree(db), @cause_id)
    Seen.of(@title).check_unchanged(cause.title)
    if db.evidence.count_under(@id) >= record.max_evidence {
      most = record.max_evidence.with_commas()
      fail calls.invalid("An investigation can have up to {most} pieces of evidence.")
    }

    number = append(edit db, tx, author, cause.cause_id(), :finding(@finding))
    if file is some(saved) { db.files.insert((@id, number), author.seal(copy saved)) }
  }
}

export mutation withdraw(edit db: State, edit tx: Tx, id: Text, number: Int, reason: Reason) {
  author = access.actor(db, tx, id, :attach)
  entry = author.finding(db, number) else fail calls.invalid("There's no such evidence.")
  if not access.may_withdraw(db, author, entry) {
    fail calls.forbidden("Only its author can withdraw evidence.")
  }

  if record.withdrawn(author.evidence(db)).has(number) {
    fail calls.invalid("That has already been withdrawn.")
  }

  _ = append(edit db, tx, author, entry.cause_id, :withdrawal(number, reason))
}

// Returns the new entry's number.
fn append(edit db: State, tx: Tx, author: Viewer, cause_id: Str, take content: Content) -> Int {
  number = db.evidence.count_under(author.investigation_id) + 1
  cause = author.tree(db).title_of(cause_id)
  (deed, quote): (Text, Text) = match content {
    :finding(Finding { stance: :in_favor, summary, .. }) =>
      ("attached E{number} for “{cause}”", summary)
    :finding(Finding { stance: :against, summary, .. }) =>
      ("attached E{number} against “{cause}”", summary)
    :reuse(_, _) => panic("nothing saves a use yet")
    :withdrawal(withdrawn, reason) => ("withdrew E{withdrawn} from “{cause}”", reason)
  }

  history.note(edit db, tx, author, Deed {
    topic: :evidence,
    deed,
    branch_id: Text(cause_id),
    quote,
  })

  entry = Evidence {
    number,
    cause_id,
    author_id: author.user_id,
    at: tx.now,
    content,
    made_under: cause,
  }

  db.evidence.insert((author.investigation_id, number), author.seal(entry))
  number
}
