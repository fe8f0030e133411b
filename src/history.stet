// Who did what in an investigation, and what it did to the tree.
import server/backend { Tx, User }
import ./access { Viewer }
import ./account
import ./state { Event, State }

pub type Topic = state.Topic

// `deed` follows the person's name, as in "ruled out “A cell has degraded”".
pub data Deed {
  topic: Topic,
  deed: Text,
  branch_id: Text? = none,  // a cause id, as in an Event
  quote: Text = "",
  effect: Text = "",
}

pub fn note(edit db: State, tx: Tx, person: Viewer, done: Deed) {
  Deed { topic, deed, branch_id, quote, effect } = done
  event = Event { person_id: person.user_id, at: tx.now, topic, deed, branch_id, quote, effect }
  number = db.history.count_under(person.investigation_id) + 1
  db.history.insert((person.investigation_id, number), person.seal(event))
}

// This goes up with every change to an investigation.
pub fn revision(db: State, viewer: Viewer) -> Int {
  db.history.count_under(viewer.investigation_id)
}

pub data ShownEvent { key number: Int, person: Text, at: Moment, done: Deed }

// `older` is what to pass as `before` for the next page, if there is one.
pub data HistoryPage { events: List<ShownEvent>, older: Int? }

const page_size = 50

// The newest comes first.
export query page(user: User, db: State, id: Text, before: Int? = none) -> HistoryPage {
  viewer = access.viewer(db, user, id)
  newest = (before else Int.max_value()).clamp(1, db.history.count_under(id) + 1) - 1
  oldest = max(1, newest - page_size + 1)
  var events = List<ShownEvent>()
  for number in reverse oldest..=newest {
    Event { person_id, at, topic, deed, branch_id, quote, effect } = viewer.event(db, number)
    done = Deed { topic, deed, branch_id, quote, effect }
    events.push(ShownEvent { number, person: account.name_of(db, person_id), at, done })
  }

  HistoryPage { events, older: if oldest > 1 { oldest } else { none } }
}
