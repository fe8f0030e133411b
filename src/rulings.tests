import test_tabs { css }
import server/scenarios { wait }
import ./account { joined }
import ./crews { Crew }
import ./main { play }
import ./screens { save_ruling, write_ruling }
import ./team
import ./starting_trees { crew_with_tree }

fn Crew.verdicts(self) -> List<Standing> { @rulings().map(it => it.verdict) }

test "only the lead makes rulings, and she stops when she hands over" with scenarios {
  play(() => {
    (team, stranger) = (crew_with_tree(), joined("Mal"))
    ruling = team.ruling("Power", :ruled_out)
    expect team.bo.send(ruling) fails e and e.message == "Only the lead makes rulings."
    expect team.cy.send(ruling) fails e and e.kind is :forbidden
    expect stranger.send(ruling) fails e and e.kind is :not_found
    expect stranger.send(Server.rulings.list(team.id)) fails e and e.kind is :not_found

    team.ann.send(Server.team.hand_over(team.id, team.person_id("Bo")))
    expect team.ann.send(ruling) fails e and e.kind is :forbidden
    team.bo.send(ruling)
    expect team.rulings().map(it => it.lead) == ["Bo"]
  })
}

test "a ruling is only made on a cause, and on evidence that exists" with scenarios {
  play(() => {
    team = crew_with_tree()
    expect team.ann.send(team.ruling("Overrun", :ruled_out)) fails e
      and e.message.contains("at the tips")
    question = Seen.of(Question { title: "Power", replaces: none })
    ahead = Server.rulings.rule(team.id, team.box_id("Power"), question, 1, :ruled_out, "Trust me")
    expect team.ann.send(ahead) fails e and e.message.contains("hasn't arrived")
    expect team.verdicts().is_empty()
  })
}

test "a ruling from a screen that's behind doesn't replace a newer one" with scenarios {
  play(() => {
    team = crew_with_tree()
    late = team.ruling("Power", :ruled_out)
    team.rule("Power", :confirmed)
    expect team.ann.send(late) fails e and e.code == "changed_elsewhere"
    team.rule("Power", :open)
    expect team.verdicts() == [:open, :confirmed]
  })
}

test "redrawing the tree can't get rid of a ruling, or of the mark on one" with scenarios {
  play(() => {
    team = crew_with_tree()
    branching = team.adding("Power", "Short")
    team.rule("Power", each(:ruled_out, :confirmed))
    expect team.ann.send(team.removal("Power")) fails e and e.message.contains("has to stay")
    expect team.ann.send(branching) fails e and e.message.contains("Rule that “Power” is open")
    expect team.ann.send(team.moving("No guard", "Power")) fails e and e.message.contains("is open")

    team.rule("Power", :open)
    team.bo.send(team.attaching("Power", :in_favor))
    expect team.ann.send(branching) fails e and e.message.contains("is open")
    team.rule("Power", :open)
    _ = team.ann.send(branching)
  })
}

test "the lead's own later evidence marks her ruling, as does a withdrawal, and it still counts"
    with scenarios {
  play(() => {
    team = crew_with_tree()
    team.bo.send(team.attaching("Power", :against))
    team.rule("Power", :ruled_out)
    expect team.summary().progress.marked == 0
    if each(true, false) {
      team.ann.send(team.attaching("Power", :against))
    } else {
      team.bo.send(team.withdrawal(1))
    }

    progress = team.summary().progress
    expect progress.marked == 1 and progress.ruled_out == 1
  })
}

test "a ruling is saved once, even if the server crashes or its disk fails" with scenarios {
  play(() => {
    team = crew_with_tree()
    (ruling, same_call) =
      (team.ruling("Power", :ruled_out), team.ann.with_header("idempotency-key", "k1"))
    _ = simulate(() => same_call.post_call(ruling))
    same_call.send(ruling)
    expect team.verdicts() == [:ruled_out]
  })
}

// ## Through the page

const unseen_one =
  "Needs another look. The lead made this ruling without seeing 1 piece of evidence."

test "the lead sees what a ruling would do, makes it, and looks again at new evidence"
    with scenarios, test_tabs {
  play(() => {
    team = crew_with_tree()
    team.rule("Power", :ruled_out)
    team.rule("Bus storm", :confirmed)
    team.bo.send(team.attaching("No guard", :against))
    tab = team.ann.open_tab(team.address("No guard"))
    tab.click("Make a ruling")
    write_ruling(tab, "Rule it out")
    expect tab.texts(css(".choices small")) == [
      "“Overrun” falls. Nothing survives.",
      "No explanation changes.",
      "“Overrun” is confirmed. The fault is explained.",
    ]

    tab.click("Save the ruling")
    expect tab.texts(css(".ruling b")) == ["Ruled out"] and tab.count(css(".notice")) == 0
    expect not tab.is_visible("Break it down")
    team.bo.send(team.attaching("No guard", :in_favor))
    wait(15s)
    expect tab.texts(css(".notice")) == [unseen_one] and tab.texts(css(".is-new .number")) == ["E2"]
    expect not team.bo.open_tab(team.address("No guard")).is_visible("Rule again")
    expect team.cy.open_tab(team.address("Overrun"))
      .is_visible("This rests on a ruling that needs another look.")

    tab.click("Rule again")
    save_ruling(tab, "Keep it open")
    expect tab.count(css(".notice")) == 0 and tab.is_visible("1 earlier ruling")
    expect tab.texts(css(".ruling b"))[0] == "Kept open"
  })
}

test "evidence that comes while she's writing marks the ruling, unless she looks"
    with scenarios, test_tabs {
  play(() => {
    team = crew_with_tree()
    tab = team.ann.open_tab(team.address("No guard"))
    tab.click("Make a ruling")
    write_ruling(tab, "Rule it out")
    team.bo.send(team.attaching("No guard", :in_favor, "It's compiled out"))
    wait(15s)
    expect tab.count(css("dialog .exhibit")) == 0

    does_look = each(false, true)
    if does_look {
      tab.click("Show me")
      expect tab.texts(css("dialog .headline")) == ["It's compiled out"]
    }

    tab.click("Save the ruling")
    expect team.verdicts() == [:ruled_out] and tab.is_visible(unseen_one) != does_look
  })
}

test "evidence that overtakes a slow ruling marks it" with scenarios, test_tabs {
  play(() => {
    team = crew_with_tree()
    tab = team.ann.open_tab(team.address("No guard"))
    tab.click("Make a ruling")
    write_ruling(tab, "Rule it out")
    tab.set_network(:late_request(5s))
    tab.click("Save the ruling")
    team.bo.send(team.attaching("No guard", :in_favor))
    expect team.verdicts().is_empty()
    wait(30s)
    expect tab.is_visible(unseen_one)
  })
}
