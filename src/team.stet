// Who is on an investigation's team, and who leads it.
import calls { Seen }
import server/backend { Tx, User }
import ./access { TeamRole, Viewer }
import ./account
import ./history { Deed }
import ./state { Investigation, State }

pub type Seat = state.Seat

pub type Addresses = List<Text> where 1 <= it.size <= 100, "Enter from 1 to 100 email addresses."

pub data Teammate { key id: Text, name: Text, role: TeamRole, has_left: Bool, is_you: Bool }

// The lead comes first, then the engineers, and then the observers.
export query list(user: User, db: State, id: Text) -> List<Teammate> {
  viewer = access.viewer(db, user, id)
  team = viewer.team(db).map(((person_id, seat)) => {
    Teammate {
      id: person_id,
      name: account.name_of(db, person_id),
      role: access.role_of(viewer.investigation, person_id, seat),
      has_left: db.departed.has(person_id),
      is_you: person_id == user.id,
    }
  })

  team.sorted_by(teammate => (Int(teammate.role), teammate.name.lower_ascii()))
}

// People are added by address, since anyone can choose any name.
export mutation add(edit db: State, edit tx: Tx, id: Text, emails: Addresses, seat: Seat) {
  lead = access.actor(db, tx, id, :choose_team)
  seat_all(edit db, tx, lead, emails.map(email => (account_with(tx, email.trim()), seat)))
}

pub data Newcomer { key id: Text, name: Text, seat: Seat }

// Those whom `add_from` would add.
export query newcomers(user: User, db: State, id: Text, other_id: Text) -> List<Newcomer> {
  viewer = access.viewer(db, user, id)
  access.viewer(db, user, other_id)
    .team(db)
    .filter(((person_id, _)) => {
      not db.departed.has(person_id) and not viewer.has_teammate(db, person_id)
    })
    .map(((person_id, seat)) => {
      Newcomer { id: person_id, name: account.name_of(db, person_id), seat }
    })
}

// Adds the team of another investigation that the lead is part of, since the same people tend to
// work on each fault. Someone else may choose that team, so only those whom she has `seen` get in.
export mutation add_from(
  user: User,
  edit db: State,
  edit tx: Tx,
  id: Text,
  other_id: Text,
  seen: Seen<List<Newcomer>>,
) {
  lead = access.actor(db, tx, id, :choose_team)
  people = newcomers(user, db, id, other_id)
  seen.check_unchanged(people, message: "That team has just changed, so nobody was added.")
  seat_all(edit db, tx, lead, people.map(person => (person.id, person.seat)))
}

// Those who are already on the team keep their seats.
fn seat_all(edit db: State, tx: Tx, lead: Viewer, people: [(Text, Seat)]) {
  id = lead.investigation_id
  for (person_id, seat) in people {
    // For the rules: only this team changes, and each change gets a numbered and signed note.
    invariant every key: (Text, Text) { key.0 == id or db.seat(key) == (old db).seat(key) }
    invariant db.history.count_in(:under(id)) >= (old db).history.count_in(:under(id))
    invariant db.history.count_in(:under(id)) > (old db).history.count_in(:under(id))
      or (every key: (Text, Text) { db.seat(key) == (old db).seat(key) })
    invariant every key: (Text, Int) {
      identical(db.history.row(key), (old db).history.row(key))
        or (key.0 == id
          and 1 <= key.1 <= db.history.count_in(:under(id))
          and db.history.row(key) is some(event)
          and state.is_signed(event, lead.user_id))
    }

    if lead.has_teammate(db, person_id) { continue }
    db.put_seat(id, person_id, seat)
    note(edit db, tx, lead, "added {account.name_of(db, person_id)} as an {seat.name}")
  }
}

fn account_with(tx: Tx, email: Str) -> Text {
  if tx.members.by_name(email) is some(member) and not member.disabled and not member.invited {
    return member.id
  }

  fail calls.invalid("Nobody signs in as {email}. Ask them to create an account first.")
}

export mutation set_seat(edit db: State, edit tx: Tx, id: Text, person_id: Text, seat: Seat) {
  lead = access.actor(db, tx, id, :choose_team)
  name = teammate_name(db, lead, person_id)
  db.put_seat(id, person_id, seat)
  note(edit db, tx, lead, "made {name} an {seat.name}")
}

// What they've attached stays, under their name.
export mutation remove(edit db: State, edit tx: Tx, id: Text, person_id: Text) {
  lead = access.actor(db, tx, id, :choose_team)
  name = teammate_name(db, lead, person_id)
  db.remove_seat(id, person_id)
  note(edit db, tx, lead, "removed {name} from the team")
}

export mutation leave(edit db: State, edit tx: Tx, id: Text) {
  leaver = access.actor(db, tx, id, :leave)
  db.remove_seat(id, tx.user_id)
  note(edit db, tx, leaver, "left the team")
}

export mutation hand_over(edit db: State, edit tx: Tx, id: Text, person_id: Text) {
  lead = access.actor(db, tx, id, :choose_team)
  name = teammate_name(db, lead, person_id)
  if db.departed.has(person_id) { fail calls.invalid("Their account is disabled.") }
  db.put_seat(id, person_id, :engineer)
  db.put_investigation(id, Investigation { ..lead.investigation, lead_id: person_id })
  note(edit db, tx, lead, "handed the lead to {name}")
}

// Without this, an investigation would be stuck once its lead's account was disabled.
export mutation step_in(edit db: State, edit tx: Tx, id: Text) {
  engineer = access.actor(db, tx, id, :step_in)
  db.put_investigation(id, Investigation { ..engineer.investigation, lead_id: tx.user_id })
  note(edit db, tx, engineer, "took over the lead, since the last lead's account was disabled")
}

// Fails unless they're someone else on the lead's team.
fn teammate_name(db: State, lead: Viewer, person_id: Str) -> Text {
  if person_id == lead.user_id {
    fail calls.invalid("Hand over the lead to someone else first.")
  }

  if not lead.has_teammate(db, person_id) { fail calls.invalid("They're no longer on the team.") }

  account.name_of(db, person_id)
}

fn note(edit db: State, tx: Tx, person: Viewer, deed: Str) {
  history.note(edit db, tx, person, Deed { topic: :team, deed })
}
