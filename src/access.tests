import calls { Seen }
import extra/viewers/nesting { Move }
import server/access_test { Customer }
import server/request_search
import server/scenarios { TestClient, anonymous }
import server/two_worlds
import ../share/texts { Reason, Sentence, Title }
import ./account { joined, signed_in }
import ./conclusion
import ./drawing
import ./evidence
import ./investigations
import ./main { play }
import ./people { invited }
import ./rulings { Question }
import ./starting_trees { crew_with_tree }
import ./team
import ./crews

// This fails if a user can see or change what's another's, or use what's only for staff. It finds
// each export by itself.
test "each route keeps users apart" with scenarios {
  set_time_limit(5m)
  access_test.run(play, set_up_and_change_password, [
    :shared("/_calls/account/join"),
    :shared("/_calls/reset/*"),
    :grants_access("POST /_calls/team/add"),
    :shared_input("POST /_calls/team/add", "emails"),
  ])
}

type Parting = leaves | is_removed | is_disabled

// The test above can't try every call that only works once as everyone who has left. Here the next
// lead sends each one too, which shows that it was refused for who sent it.
test "a lead who has gone can't conclude, reopen, add anyone or step back in" with scenarios {
  play(() => {
    (crew, admin, di, ed) = (crews.crew(), signed_in("admin"), joined("Di"), joined("Ed"))
    (id, ann, bo) = (copy crew.id, crew.person_id("Ann"), crew.person_id("Bo"))
    other_id = ed.send(Server.investigations.open("Stall"))
    ed.send(Server.team.add(other_id, ["ann@example.com", "di@example.com"], :observer))
    crew.ann.send(Server.team.hand_over(id, bo))
    parting = each(Parting.all)
    match parting {
      :leaves => crew.ann.send(Server.team.leave(id))
      :is_removed => crew.bo.send(Server.team.remove(id, ann))
      :is_disabled => admin.send(Server.people.set_disabled(ann, true))
    }

    status = if parting == :is_disabled { 401 } else { 404 }
    for step in 0..5 {
      if step == 3 { admin.send(Server.people.set_disabled(bo, true)) }
      seen = revision(crew.cy, id)
      (call, sender) = match step {
        0 => (Server.conclusion.conclude(id, seen, "It went away"), copy crew.bo)
        1 => (Server.conclusion.reopen(id, seen), copy crew.bo)
        2 => (Server.team.add(id, ["di@example.com"], :engineer), copy crew.bo)
        3 => (Server.team.step_in(id), copy di)
        else => (Server.team.add_from(id, other_id, newcomers(di, id, other_id)), copy di)
      }

      expect crew.ann.post_call(call).status() == status
      expect revision(crew.cy, id).value == seen.value
      sender.send(call)
    }
  })
}

// This sends thousands of generated calls, and fails if one gets past a mutation's own checks and
// is only stopped by a rule or a panic. The person would then get no explanation.
test "no call breaks a rule" (seed: request_search.Seed) with scenarios {
  set_time_limit(5m)
  request_search.run(play, seed, set_up_users, requests: 300)
}

// The next three play a scene twice, changing only a secret, and fail if any route then sends an
// outsider something different.
test "nobody outside the team can tell what its evidence says, not even an admin" with scenarios {
  set_time_limit(5m)
  two_worlds.run(play, worlds => {
    (crew, outsiders) = (crew_with_tree(), [joined("Mal"), signed_in("admin"), anonymous()])
    (against, in_favor) = (
      crew.attaching("Power", :against, "It held"),
      crew.attaching("Power", :in_favor, "It sagged"),
    )
    _ = worlds.secretly_either(
      owner: crew.bo,
      outsiders: outsiders,
      () => crew.bo.post_call(against),
      () => crew.bo.post_call(in_favor),
    )
    for outsider in outsiders { _ = outsider.post_call(against) }
  })
}

test "nobody outside the team can tell who is on it, or who leads it" with scenarios {
  set_time_limit(5m)
  secret = each("joins", "goes", "leads")
  two_worlds.run(play, worlds => {
    (crew, mal, _) = (crews.crew(), joined("Mal"), joined("Di"))
    (id, bo) = (copy crew.id, crew.person_id("Bo"))
    change = match secret {
      "joins" => Server.team.add(id, ["di@example.com"], :engineer)
      "goes" => Server.team.remove(id, bo)
      else => Server.team.hand_over(id, bo)
    }

    // Mal leads an investigation with the same people, so she has their ids and replies of her own.
    own_id = mal.send(Server.investigations.open("Stall"))
    mal.send(
      Server.team.add(own_id, ["ann@example.com", "bo@example.com", "di@example.com"], :engineer)
    )
    _ = worlds.secretly(
      owner: crew.ann,
      outsiders: [copy mal, signed_in("admin"), anonymous()],
      () => crew.ann.post_call(change),
    )
    _ = mal.post_call(Server.team.newcomers(own_id, id))
    _ = mal.post_call(Server.team.add_from(own_id, id, Seen.of([])))
  })
}

test "only staff can tell what a member's email address is" with scenarios {
  set_time_limit(5m)
  two_worlds.run(play, worlds => {
    (admin, (bo, _)) = (signed_in("admin"), invited("bo"))
    _ = worlds.secretly_either(
      owner: admin,
      outsiders: [bo, anonymous()],
      () => admin.post_call(Server.people.invite("Ann", "ann@example.com", :member)),
      () => admin.post_call(Server.people.invite("Ann", "amy@example.com", :member)),
    )
  })
}

// List what a lower role may use after `except`, so that a route that's added later is refused too.
const only_for_admins = """
  /_calls/people/* except /_calls/people/list /_calls/people/invite /_calls/people/withdraw
  /_calls/people/set_disabled
  """

// This is called for each of two leads, on one server. If the test can't make an export work, it
// prints a line to add here, and a release waits for that.
fn set_up_users(name: Str) -> Customer {
  (lead, signed_out, admin) = (joined(name), joined("old-{name}"), signed_in("admin"))
  expect signed_out.post("/_calls/sign_out", "").status() == 204
  (clerk, _) = invited("clerk-{name}", :staff)
  id = lead.send(Server.investigations.open("{name}'s fault"))
  (engineer, engineer_id) = add_teammate(lead, id, "engineer-{name}", :engineer)
  other_id = lead.send(Server.investigations.open(Title("{name}'s other fault")))

  // The rest join afterward, so the leavers have one team and the observer stays a newcomer.
  lead.send(Server.team.add_from(other_id, id, newcomers(lead, other_id, id)))
  (observer, observer_id) = add_teammate(lead, id, "observer-{name}", :observer)
  (leaver, leaver_id) = add_teammate(lead, id, "left-{name}", :engineer)
  (quitter, _) = add_teammate(lead, id, "quit-{name}", :engineer)

  // The leavers only try a call that works once if it's sent from here on.
  (_, stand_in_id) = add_teammate(lead, id, "stand-in-{name}", :observer)
  lead.send(
    Server.conclusion.conclude(other_id, revision(lead, other_id), Reason("{name} found it"))
  )
  conclude_and_reopen(lead, id)
  lead.send(Server.team.set_seat(id, observer_id, :observer))
  lead.send(Server.team.hand_over(id, engineer_id))
  investigate(engineer, id, name)
  engineer.send(Server.team.hand_over(id, stand_in_id))
  admin.send(Server.people.set_disabled(stand_in_id, true))
  engineer.send(Server.team.step_in(id))
  _ = newcomers(engineer, other_id, id)
  admin.send(Server.people.invite("Late", "late-{name}@example.com", :member))
  Customer {
    people: [copy engineer, lead, copy observer],
    staff: [copy admin, copy clerk],
    staff_only: ["/_calls/people/*"],
    refused: [(signed_out, "/_calls/account/my_name"), (clerk, only_for_admins)],
    leavers: [
      (leaver, admin.new_call(Server.people.set_disabled(leaver_id, true))),
      (copy quitter, quitter.new_call(Server.team.leave(id))),
    ],
  }
}

// The general test's own guess at that route can lock it out. The search goes without this, since
// it would lose the new session when it replays the set-up.
fn set_up_and_change_password(name: Str) -> Customer {
  var customer = set_up_users(name)
  reply = customer.people[0].post_call(Server.account.change_password("a-password", "a-password"))
  customer.people[0] = customer.people[0].with_login(reply)
  customer
}

fn add_teammate(lead: TestClient, id: Str, name: Str, seat: team.Seat) -> (TestClient, Text) {
  teammate = invited(name)
  lead.send(Server.team.add(id, ["{name}@example.com"], seat))
  teammate
}

fn conclude_and_reopen(lead: TestClient, id: Str) {
  lead.send(Server.conclusion.conclude(id, revision(lead, id), "Too soon"))
  lead.send(Server.conclusion.reopen(id, revision(lead, id)))
}

// Sends the calls whose arguments the test can't make up.
fn investigate(lead: TestClient, id: Str, name: Str) {
  (cause_id, other_id) = draw(lead, id, name)
  title = "{name}'s cause"
  log: calls.Upload<10_000_000> = calls.Upload {
    client_file_name: "{name}.log",
    client_content_type: "text/plain",
    bytes: name.bytes,
  }

  for summary in [Sentence("{name}'s finding"), Sentence("{name}'s slip")] {
    lead.send(Server.evidence.attach(id, cause_id, Seen.of(title), :against, summary, file: log))
  }

  lead.send(Server.evidence.reuse(id, 1, other_id, Seen.of("{name}'s other"), :in_favor))
  lead.send(Server.evidence.withdraw(id, 2, "A slip"))
  question = Seen.of(Question { title, replaces: none })
  lead.send(Server.rulings.rule(id, cause_id, question, 4, :open, "It's too soon to say"))
  expect lead.get("/files/{id}/1").status() == 200
}

// Returns the ids of two of the causes.
fn draw(lead: TestClient, id: Str, name: Str) -> (Text, Text) {
  fault = lead.send(Server.investigations.standing(id)).tree.fault().id
  [cause, rival, spare, other] = ["cause", "rival", "spare", "other"].map(
    title => lead.send(Server.drawing.add(id, fault, Title("{name}'s {title}")))
  ) else never
  drawn = lead.send(Server.investigations.standing(id)).tree
  _ = lead.send(crews.rewording(id, drawn.get(rival) else never, notes: "Unlikely"))
  lead.send(Server.drawing.set_gate(id, fault, :needs_all))
  lead.send(Server.drawing.move(id, Move { id: rival, parent: fault, before: cause }))
  lead.send(Server.drawing.remove(id, spare, Seen.of([spare])))
  _ = lead.send(Server.drawing.share(id, rival, cause))
  (cause, other)
}

fn revision(lead: TestClient, id: Str) -> Seen<Int> {
  Seen.of(lead.send(Server.investigations.summary(id)).revision)
}

fn newcomers(lead: TestClient, id: Str, other_id: Str) -> Seen<List<team.Newcomer>> {
  Seen.of(lead.send(Server.team.newcomers(id, other_id)))
}
