import calls { Seen }
import extra/viewers/nesting { Move }
import server/access_test { Customer }
import server/scenarios { TestClient, anonymous }
import server/two_worlds
import ../share/texts { Sentence, Title }
import ./account { joined, signed_in }
import ./main { play }
import ./people { invited }
import ./investigations
import ./team
import ./drawing
import ./evidence
import ./rulings

// This fails if a user can see or change what's another's, or use what's only for staff. It finds
// each export by itself.
test "each route keeps users apart" with scenarios {
  set_time_limit(5m)
  access_test.run(play, set_up_users, [
    :shared("/_calls/account/join"),
    :shared("/_calls/reset/*"),
    :grants_access("POST /_calls/team/add"),
    :shared_input("POST /_calls/team/add", "emails"),
    :untested("/_calls/team/step_in"),  // It needs a disabled lead, so team.tests has it.
  ])
}

// The test above lets a `:shared` route send anything. This one plays a scene twice, changing only
// a secret, and fails if any route then sends an outsider something different. Copy it for each
// thing that your app hides, such as a private title or a bid.
test "only staff can tell what a member's email address is" with scenarios {
  set_time_limit(5m)
  two_worlds.run(play, worlds => {
    (admin, (bo, _)) = (signed_in("admin"), invited("bo"))
    _ = worlds.secretly_either(
      owner: admin,
      outsiders: [bo, anonymous()],
      () => admin.post_call(Server.people.invite("Ann", "ann@example.com", :member)),
      () => admin.post_call(Server.people.invite("Ann", "amy@example.com", :member)),
    )
  })
}

// List what a lower role may use after `except`, so that a route that's added later is refused too.
const only_for_admins = """
  /_calls/people/* except /_calls/people/list /_calls/people/invite /_calls/people/withdraw
  /_calls/people/set_disabled
  """

// This is called for each of two leads, on one server. If the test can't make an export work, it
// prints a line to add here, and a release waits for that.
fn set_up_users(name: Str) -> Customer {
  (lead, signed_out, admin) = (joined(name), joined("old-{name}"), signed_in("admin"))
  expect signed_out.post("/_calls/sign_out", "").status() == 204
  (clerk, _) = invited("clerk-{name}", :staff)
  id = lead.send(Server.investigations.open("{name}'s fault"))
  (engineer, engineer_id) = add_teammate(lead, id, "engineer-{name}", :engineer)
  (observer, observer_id) = add_teammate(lead, id, "observer-{name}", :observer)
  (leaver, leaver_id) = add_teammate(lead, id, "left-{name}", :engineer)
  (quitter, _) = add_teammate(lead, id, "quit-{name}", :engineer)
  lead.send(Server.team.set_seat(id, observer_id, :observer))
  lead.send(Server.team.hand_over(id, engineer_id))
  investigate(engineer, id, name)
  Customer {
    people: [copy engineer, lead, copy observer],
    staff: [copy admin, copy clerk],
    staff_only: ["/_calls/people/*"],
    refused: [(signed_out, "/_calls/account/my_name"), (clerk, only_for_admins)],
    leavers: [
      (leaver, admin.new_call(Server.people.set_disabled(leaver_id, true))),
      (copy quitter, quitter.new_call(Server.team.leave(id))),
    ],
  }
}

fn add_teammate(lead: TestClient, id: Str, name: Str, seat: team.Seat) -> (TestClient, Text) {
  teammate = invited(name)
  lead.send(Server.team.add(id, ["{name}@example.com"], seat))
  teammate
}

// Sends the calls whose arguments the test can't make up.
fn investigate(lead: TestClient, id: Str, name: Str) {
  fault = lead.send(Server.investigations.standing(id)).tree.fault().id
  causes = ["cause", "rival", "spare"].map(
    title => lead.send(Server.drawing.add(id, fault, Title("{name}'s {title}")))
  )
  lead.send(Server.drawing.move(id, Move { id: causes[1], parent: fault, before: causes[0] }))
  lead.send(Server.drawing.remove(id, causes[2], Seen.of([causes[2]])))
  for summary in ["slip", "finding"] {
    title = Seen.of("{name}'s cause")
    lead.send(
      Server.evidence.attach(id, causes[0], title, :against, Sentence("{name}'s {summary}"))
    )
  }

  lead.send(Server.evidence.withdraw(id, 1, "A slip"))
  question = Seen.of(rulings.Question { title: "{name}'s cause", replaces: none })
  lead.send(Server.rulings.rule(id, causes[0], question, 3, :open, "It's too soon to say"))
}
