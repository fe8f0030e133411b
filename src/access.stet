// Who may do what. Queries and mutations get their rows through a Viewer, and don't test the user
// themselves.
import calls
import server/backend { Tx, User }
import server/backend_uploads { SavedFile }
import server/private_rows { Private, Reader }
import ../share/board { Board }
import ../share/record { Evidence, Ruling }
import ../share/tree { Tree }
import ./state { Conclusion, Event, Investigation, State }

pub type TeamRole = lead | engineer | observer
pub type Action = attach | rule | draw | conclude | reopen | choose_team | leave | step_in

// Someone on an investigation's team. Only this module can make one.
pub check Viewer {
  pub readonly investigation_id: Text,
  pub readonly investigation: Investigation,
  pub readonly user_id: Text,
  pub readonly role: TeamRole,
  reader: Reader,
}

// The investigations whose teams the user is on, newest first.
pub fn viewers(db: State, user: User) -> List<Viewer> {
  claim if succeeds {
    every found in result {
      found.user_id == user.id and db.is_on_team(found.investigation_id, user.id)
    }
  }

  db.teams_of(user.id).reversed().map(id => viewer(db, user, id))
}

// For a query.
pub fn viewer(db: State, user: User, id: Str) -> Viewer {
  claim succeeds == db.is_on_team(id, user.id)
  claim if succeeds {
    result.reader.owner == id and result.investigation_id == id and result.user_id == user.id
  }

  admit(db, user.id, id)
}

// For a mutation. It fails unless the caller may do `action`.
pub fn actor(db: State, tx: Tx, id: Str, action: Action) -> Viewer {
  claim if succeeds { db.is_on_team(id, tx.user_id) and result.reader.owner == id }

  caller = admit(db, tx.user_id, id)
  if refusal(db, caller, action) is some(reason) { fail calls.forbidden(reason) }
  caller
}

// A stranger gets the same answer whether or not the investigation exists.
fn admit(db: State, user_id: Str, id: Str) -> Viewer {
  (investigation, seat) = db.admission(id, user_id)
    else fail calls.not_found("There's no such investigation, or you aren't on its team.")

  Viewer {
    investigation_id: id,
    investigation,
    user_id,
    role: role_of(investigation, user_id, seat),
    reader: private_rows.read_as(id),
  }
}

pub fn role_of(investigation: Investigation, user_id: Str, seat: state.Seat) -> TeamRole {
  if investigation.lead_id == user_id { return :lead }
  if seat == :engineer { :engineer } else { :observer }
}

// The page is sent this, so that it offers just what the server would allow.
pub fn allowed(db: State, caller: Viewer) -> List<Action> {
  Action.all.filter(action => refusal(db, caller, action) is none)
}

pub fn may_use_or_withdraw(db: State, caller: Viewer, finding: Evidence) -> Bool {
  finding.author_id == caller.user_id and refusal(db, caller, :attach) is none
}

fn refusal(db: State, caller: Viewer, action: Action) -> Str? {
  is_concluded = db.conclusions.has(caller.investigation_id)
  if action is :attach | :rule | :draw | :conclude and is_concluded {
    return "This investigation has been concluded. The lead would have to reopen it."
  }

  if action is :reopen and not is_concluded { return "This investigation is already open." }
  if action is :step_in and not db.departed.has(caller.investigation.lead_id) {
    return "The lead is still here, so ask them to hand over."
  }

  role_refusal(caller.role, action)
}

// The first row that matches wins.
table role_refusal(role: TeamRole, action: Action) -> Str? {
  :lead     | :leave               => "Hand over the lead before you leave."
  _         | :leave               => none
  :engineer | :step_in             => none
  _         | :step_in             => "Only an engineer on the team can take over the lead."
  :observer | :attach              => "Observers can't attach or withdraw evidence."
  _         | :attach              => none
  :lead     | _                    => none
  _         | :rule                => "Only the lead makes rulings."
  _         | :draw                => "Only the lead can change the tree."
  _         | :conclude or :reopen => "Only the lead can conclude or reopen an investigation."
  _         | :choose_team         => "Only the lead can change the team."
}

// ## An investigation's rows

// Each person's id and seat.
pub fn Viewer.team(self, db: State) -> List<(Text, state.Seat)> { db.team(@reader) }

pub fn Viewer.has_teammate(self, db: State, person_id: Str) -> Bool {
  db.has_teammate(@reader, person_id)
}

pub fn Viewer.tree(self, db: State) -> Tree {
  @open(db.trees.get(@investigation_id) else panic("an investigation is opened with its tree"))
}

// The oldest comes first.
pub fn Viewer.evidence(self, db: State) -> List<Evidence> {
  claim identical(result, state.saved_rows(db.evidence, @investigation_id))

  db.evidence.all().under(@investigation_id).values().map(row => @open(row))
}

// The evidence that has this number, unless that's a withdrawal or a use.
pub fn Viewer.finding(self, db: State, number: Int) -> Evidence? {
  entry = @open(try db.evidence.get((@investigation_id, number)))
  if entry.content is :finding(_) { entry } else { none }
}

// The oldest comes first.
pub fn Viewer.rulings(self, db: State) -> List<Ruling> {
  claim identical(result, state.saved_rows(db.rulings, @investigation_id))

  db.rulings.all().under(@investigation_id).values().map(row => @open(row))
}

// The file that came with the evidence that has this number.
pub fn Viewer.file(self, db: State, number: Int) -> SavedFile? {
  @open(try db.files.get((@investigation_id, number)))
}

pub fn Viewer.event(self, db: State, number: Int) -> Event {
  @open(db.history.get((@investigation_id, number)) else panic("the history has no gaps"))
}

pub fn Viewer.conclusion(self, db: State) -> Conclusion? {
  @open(try db.conclusions.get(@investigation_id))
}

pub fn Viewer.board(self, db: State) -> Board {
  board.sum_up(@tree(db), @evidence(db), @rulings(db))
}

fn Viewer.open<T: Copy + Owned>(self, stored: Private<T>) -> T {
  copy (stored.read(@reader) else panic("a row is saved under the investigation that owns it"))
}

// Wraps a row so that only this team can read it.
pub fn Viewer.seal<T>(self, take row: T) -> Private<T> { Private(@investigation_id, row) }
