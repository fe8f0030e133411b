import calls { ExportCall }
import server/scenarios
import ./crews { Crew, crew_with_tree }
import ./main { play }
import ./investigations
import ./evidence

fn Crew.revision(self) -> Seen<Int> {
  Seen.of(@cy.send(Server.investigations.summary(@id)).revision)
}

fn Crew.concluding(self) -> ExportCall<()> {
  Server.conclusion.conclude(@id, @revision(), "It was the power")
}

test "only the lead concludes or reopens, and nothing changes in between" with scenarios {
  play(() => {
    team = crew_with_tree()
    team.bo.send(team.attaching("Power", :in_favor))
    expect team.bo.send(team.concluding()) fails e and e.message.contains("Only the lead")
    team.ann.send(team.concluding())

    changes = [
      team.attaching("Power", :against),
      Server.evidence.withdraw(team.id, 1, "Wrong day"),
      team.ruling("Power", :confirmed),
      team.removal("No guard"),
      team.concluding(),
    ]
    for change in changes {
      expect team.ann.send(change) fails e and e.message.contains("has been concluded")
    }

    reopening = Server.conclusion.reopen(team.id, team.revision())
    expect team.bo.send(reopening) fails e and e.message.contains("Only the lead")
    team.ann.send(reopening)
    team.bo.send(team.attaching("Power", :against))
    expect team.cy.send(Server.conclusion.get(team.id)) is none

    team.ann.send(team.concluding())
    expect team.ann.send(reopening) fails e and e.code == "changed_elsewhere"
  })
}

test "the lead can't conclude over evidence that she hasn't seen" with scenarios {
  play(() => {
    team = crew_with_tree()
    team.rule("Power", :confirmed)
    late = team.concluding()
    team.bo.send(team.attaching("Power", :against))
    expect team.ann.send(late) fails e and e.code == "changed_elsewhere"
    expect team.ann.send(team.concluding()) fails e and e.message.contains("another look")
    team.rule("Power", :confirmed)
    team.ann.send(team.concluding())
  })
}
