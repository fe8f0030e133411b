// Proves that asking about an investigation tells someone outside its team nothing, not even that
// it exists. Nothing calls this code. Add a case for each new export that takes an investigation's
// id.
import calls { CallError, Edit, Seen }
import error
import extra/viewers/nesting { Move }
import server/backend { Tx, User }
import server/backend_uploads { SavedFile }
import ../share/logic { Gate, Standing }
import ../share/record { Stance }
import ../share/texts { Reason, Title }
import ./conclusion
import ./drawing { Wording }
import ./evidence { Attachment }
import ./history
import ./investigations
import ./rulings { Question }
import ./state { Seat, State }
import ./team { Addresses, Newcomer }

pub type Query =
  | summary
  | standing
  | exhibits(cause_id: Text?)
  | shown_rulings(cause_id: Text?)
  | shown_conclusion
  | events(before: Int?)
  | teammates
  | newcomers(other_id: Text)

pub type Mutation =
  | add_branch(parent_id: Text, title: Title)
  | share(parent_id: Text, cause_id: Text)
  | reword(either_id: Text, change: Edit<Wording>)
  | set_gate(box_id: Text, gate: Gate)
  | move(to: Move)
  | remove_branch(box_id: Text, seen: Seen<List<Text>>, staying: Seen<Set<Text>>)
  | attach(attachment: Attachment, file: SavedFile?)
  | reuse(number: Int, cause_id: Text, title: Seen<Text>, stance: Stance)
  | withdraw(number: Int, reason: Reason)
  | rule(cause_id: Text, question: Seen<Question>, seen: Int, verdict: Standing, reason: Reason)
  | conclude(revision: Seen<Int>, text: Reason)
  | reopen(revision: Seen<Int>)
  | add_people(emails: Addresses, seat: Seat)
  | add_from(other_id: Text, seen: Seen<List<Newcomer>>)
  | set_seat(person_id: Text, seat: Seat)
  | remove_person(person_id: Text)
  | leave
  | hand_over(person_id: Text)
  | step_in

pub fn every_query_refuses(db: State, user: User, id: Text, query: Query) -> ProofOnly<Bool>
    fails nothing {
  claim result

  refusal = refusal_of(() => ask(db, user, id, query))
  proof_only(db.is_on_team(id, user.id) or is_the_usual(refusal))
}

pub fn every_mutation_refuses(
  user: User,
  edit db: State,
  edit tx: Tx,
  id: Text,
  mutation: Mutation,
) -> ProofOnly<Bool> fails nothing {
  claim result

  spec is_on_team = db.is_on_team(id, tx.user_id)
  refusal = refusal_of(() => change(user, edit db, edit tx, id, mutation))
  proof_only(is_on_team or is_the_usual(refusal))
}

// It's the same whatever is saved, so it can't give anything away.
spec fn is_the_usual(refusal: CallError?) -> Bool {
  identical(
    refusal,
    some(calls.not_found("There's no such investigation, or you aren't on its team.")),
  )
}

// It's none if the call works, or fails in some other way.
fn refusal_of(call: fn() fails CallError | error.Error) -> CallError? {
  call() catch failure {
    return match failure {
      CallError(refusal) => refusal
      error.Error(_) => none
    }
  }

  none
}

fn ask(db: State, user: User, id: Text, query: Query) {
  match query {
    :summary => _ = investigations.summary(user, db, id)
    :standing => _ = investigations.standing(user, db, id)
    :exhibits(cause_id) => _ = evidence.list(user, db, id, cause_id)
    :shown_rulings(cause_id) => _ = rulings.list(user, db, id, cause_id)
    :shown_conclusion => _ = conclusion.get(user, db, id)
    :events(before) => _ = history.page(user, db, id, before)
    :teammates => _ = team.list(user, db, id)
    :newcomers(other_id) => _ = team.newcomers(user, db, id, other_id)
  }
}

fn change(user: User, edit db: State, edit tx: Tx, id: Text, mutation: Mutation) {
  match mutation {
    :add_branch(parent_id, title) => _ = drawing.add(edit db, edit tx, id, parent_id, title)
    :share(parent_id, cause_id) => _ = drawing.share(edit db, edit tx, id, parent_id, cause_id)
    :reword(either_id, wording) => _ = drawing.reword(edit db, edit tx, id, either_id, wording)
    :set_gate(box_id, gate) => drawing.set_gate(edit db, edit tx, id, box_id, gate)
    :move(to) => drawing.move(edit db, edit tx, id, to)
    :remove_branch(box_id, seen, staying) =>
      drawing.remove(edit db, edit tx, id, box_id, seen, staying)
    :attach(attachment, file) => Attachment { ..attachment, id }.save(user, edit db, edit tx, file)
    :reuse(number, cause_id, title, stance) =>
      evidence.reuse(edit db, edit tx, id, number, cause_id, title, stance)
    :withdraw(number, reason) => evidence.withdraw(edit db, edit tx, id, number, reason)
    :rule(cause_id, question, seen, verdict, reason) =>
      rulings.rule(edit db, edit tx, id, cause_id, question, seen, verdict, reason)
    :conclude(revision, text) => conclusion.conclude(edit db, edit tx, id, revision, text)
    :reopen(revision) => conclusion.reopen(edit db, edit tx, id, revision)
    :add_people(emails, seat) => team.add(edit db, edit tx, id, emails, seat)
    :add_from(other_id, seen) => team.add_from(user, edit db, edit tx, id, other_id, seen)
    :set_seat(person_id, seat) => team.set_seat(edit db, edit tx, id, person_id, seat)
    :remove_person(person_id) => team.remove(edit db, edit tx, id, person_id)
    :leave => team.leave(edit db, edit tx, id)
    :hand_over(person_id) => team.hand_over(edit db, edit tx, id, person_id)
    :step_in => team.step_in(edit db, edit tx, id)
  }
}
