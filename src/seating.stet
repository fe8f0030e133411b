// The only ways in to who is on each team and who leads it, since those tables are private to this
// module. Reading them takes the investigation's Reader, apart from the two functions that let
// someone in, and a claim in main.stet keeps those for access.stet.
part of state

pub fn State.admission(self, id: Str, user_id: Str) -> (Investigation, Seat)? {
  (try @investigations.get(id), try @seats.get((id, user_id)))
}

// The ids of the investigations where someone has a seat, oldest first.
pub fn State.teams_of(self, user_id: Str) -> List<Text> {
  @seats.all_with_key(it => it.person, user_id).keys().map(key => key.0)
}

// Each person's id and seat.
pub fn State.team(self, reader: Reader) -> List<(Text, Seat)> {
  @seats.all().under(reader.owner).map(row => (row.key().1, row.value()))
}

pub fn State.has_teammate(self, reader: Reader, person_id: Str) -> Bool {
  @seats.has((reader.owner, person_id))
}

// ## Changes
// These give nothing away, and rules.stet says who may make them.

pub fn State.found(edit self, id: Str, take opened: Investigation) {
  @seats.insert((id, opened.lead_id), :engineer)
  @investigations.insert(id, opened)
}

pub fn State.put_investigation(edit self, id: Str, take changed: Investigation) {
  @investigations.put(id, changed)
}

pub fn State.put_seat(edit self, id: Str, person_id: Str, seat: Seat) {
  @seats.put((id, person_id), seat)
}

pub fn State.remove_seat(edit self, id: Str, person_id: Str) { @seats.remove((id, person_id)) }

// ## For claims

pub spec fn State.seat(self, key: (Text, Text)) -> Seat? { @seats.row(key) }

pub spec fn State.is_on_team(self, id: Str, user_id: Str) -> Bool {
  @investigations.row(id) is not none and @seats.row((id, user_id)) is not none
}
