// What the server saves. Rows are held in memory, and each change is synced to a log on disk before
// the reply is sent. rules.stet has the rules that every change has to follow.
part rules
part rule_checks
part rule_readers
part seating

import server/attachments
import server/backend_uploads { SavedFile }
import server/members
import server/private_rows { Private, Reader }
import server/saved_state
import server/store
import ../share/record { Evidence, Ruling }
import ../share/texts { Reason }
import ../share/tree { Branch, Tree }
import ./roles { Role }

// A form shows the message that follows each `where`.
pub type UserName = Text
  where not it.is_blank() and it.char_count() <= 100, "Enter a name of up to 100 characters."

pub data Investigation { lead_id: Text, opened_at: Moment }

// A place on an investigation's team. The lead has an engineer's, and keeps it if she hands over.
pub type Seat = engineer | observer

pub data SeatIndexes { person: store.Index<Text> }

pub SeatIndexes is store.Indexes<(Text, Text), Seat> {
  fn add_keys(edit self, key: (Text, Text), _seat: Seat) { @person.add(key.1) }
}

pub data Conclusion { lead_id: Text, at: Moment, text: Reason }

pub type Topic = investigation | team | tree | evidence | ruling

// An entry in the history. It's kept in words, so that it reads as it did when branches are later
// reworded or removed.
pub data Event {
  person_id: Text,
  at: Moment,
  topic: Topic,
  deed: Text,
  branch_id: Text?,  // a cause id, despite the name that it's saved under
  quote: Text,
  effect: Text,
}

// A Private row belongs to its investigation, and only that team can look inside it. Only
// seating.stet and the rules can reach `investigations` and `seats`.
pub type State {
  // By user id. Show these to others, and not email addresses.
  pub names: store.Table<Text, UserName> = store.Table(),
  // When each account that's disabled was, by user id.
  pub departed: store.Table<Text, Moment> = store.Table(),
  investigations: store.Table<Text, Investigation> = store.Table(),  // by id
  // By investigation and user id.
  seats: store.Table<(Text, Text), Seat, store.InMemory, SeatIndexes> = store.Table(),
  pub trees: store.Table<Text, Private<Tree>> = store.Table(),              // by investigation
  pub conclusions: store.Table<Text, Private<Conclusion>> = store.Table(),  // by investigation
  // These are by investigation and number.
  pub evidence: store.Table<(Text, Int), Private<Evidence>> = store.Table(),
  pub files: store.Table<(Text, Int), Private<SavedFile>> = store.Table(),  // the evidence's
  pub rulings: store.Table<(Text, Int), Private<Ruling>> = store.Table(),
  pub history: store.Table<(Text, Int), Private<Event>> = store.Table(),
}

pub State is store.Tables

pub const database = saved_state.Database<State>.new()

// Users sign in with an email address that they've shown is theirs. Their session is in a cookie.
pub const store_options: saved_state.Options = saved_state.Options {
  members: members.Options {
    token_transport: :cookie,
    names: :confirmed_emails,
    top_role: Role.admin.rank(),  // so that an admin who leaves can be removed by another
  },
  files: attachments.Options { max_bytes_per_owner: 1_000_000_000, max_files_per_owner: 10_000 },
}
