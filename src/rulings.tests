import server/scenarios
import ./account { joined }
import ./crews { Crew, crew_with_tree }
import ./main { play }
import ./team

fn Crew.verdicts(self) -> List<Standing> {
  @cy.send(Server.rulings.list(@id)).map(it => it.verdict)
}

test "only the lead makes rulings, and she stops when she hands over" with scenarios {
  play(() => {
    (team, stranger) = (crew_with_tree(), joined("Mal"))
    ruling = team.ruling("Power", :ruled_out)
    expect team.bo.send(ruling) fails e and e.message == "Only the lead makes rulings."
    expect team.cy.send(ruling) fails e and e.kind is :forbidden
    expect stranger.send(ruling) fails e and e.kind is :not_found
    expect stranger.send(Server.rulings.list(team.id)) fails e and e.kind is :not_found

    team.ann.send(Server.team.hand_over(team.id, team.person("Bo")))
    expect team.ann.send(ruling) fails e and e.kind is :forbidden
    team.bo.send(ruling)
    expect team.cy.send(Server.rulings.list(team.id)).map(it => it.lead) == ["Bo"]
  })
}

test "a ruling is only made on a cause, and on evidence that exists" with scenarios {
  play(() => {
    team = crew_with_tree()
    expect team.ann.send(team.ruling("Overrun", :ruled_out)) fails e
      and e.message.contains("at the tips")
    question = Seen.of(Question { title: "Power", replaces: none })
    ahead = Server.rulings.rule(team.id, team.branch("Power"), question, 1, :ruled_out, "Trust me")
    expect team.ann.send(ahead) fails e and e.message.contains("hasn't arrived")
    expect team.verdicts().is_empty()
  })
}

test "a ruling from a screen that's behind doesn't replace a newer one" with scenarios {
  play(() => {
    team = crew_with_tree()
    late = team.ruling("Power", :ruled_out)
    team.rule("Power", :confirmed)
    expect team.ann.send(late) fails e and e.code == "changed_elsewhere"
    team.rule("Power", :open)
    expect team.verdicts() == [:open, :confirmed]
  })
}

test "redrawing the tree can't get rid of a ruling, or of the mark on one" with scenarios {
  play(() => {
    team = crew_with_tree()
    branching = Server.drawing.add(team.id, team.branch("Power"), "Short")
    team.rule("Power", each(:ruled_out, :confirmed))
    expect team.ann.send(team.removal("Power")) fails e and e.message.contains("has to stay")
    expect team.ann.send(branching) fails e and e.message.contains("Rule that “Power” is open")
    expect team.ann.send(team.moving("No guard", "Power")) fails e and e.message.contains("is open")

    team.rule("Power", :open)
    team.bo.send(team.attaching("Power", :in_favor))
    expect team.ann.send(branching) fails e and e.message.contains("is open")
    team.rule("Power", :open)
    _ = team.ann.send(branching)
  })
}

test "a ruling is saved once, even if the server crashes or its disk fails" with scenarios {
  play(() => {
    team = crew_with_tree()
    (ruling, same_call) =
      (team.ruling("Power", :ruled_out), team.ann.with_header("idempotency-key", "k1"))
    _ = simulate(() => same_call.post_call(ruling))
    same_call.send(ruling)
    expect team.verdicts() == [:ruled_out]
  })
}
