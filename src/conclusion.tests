import calls
import tasks
import test_tabs { BrowserTab, css }
import server/scenarios { wait }
import ./main { play }
import ./screens { history_for, save_ruling }
import ./starting_trees { crew_with_tree, three_rivals }
import ./team

test "only the lead concludes or reopens, and nothing changes in between" with scenarios {
  play(() => {
    team = crew_with_tree()
    team.bo.send(team.attaching("Power", :in_favor))
    expect team.bo.send(team.concluding()) fails e and e.message.contains("Only the lead")
    team.ann.send(team.concluding())

    changes = [
      team.attaching("Power", :against),
      team.withdrawal(1),
      team.ruling("Power", :confirmed),
      team.removal("No guard"),
      team.concluding(),
    ]
    for change in changes {
      expect team.ann.send(change) fails e and e.message.contains("has been concluded")
    }

    reopening = team.reopening()
    expect team.bo.send(reopening) fails e and e.message.contains("Only the lead")
    team.ann.send(reopening)
    team.bo.send(team.attaching("Power", :against))
    expect team.cy.send(Server.conclusion.get(team.id)) is none

    team.ann.send(team.concluding())
    expect team.ann.send(reopening) fails e and e.code == "changed_elsewhere"
  })
}

test "the lead can't conclude over evidence that she hasn't seen" with scenarios {
  play(() => {
    team = crew_with_tree()
    team.rule("Power", :confirmed)
    late = team.concluding()
    team.bo.send(team.attaching("Power", :against))
    expect team.ann.send(late) fails e and e.code == "changed_elsewhere"
    expect team.ann.send(team.concluding()) fails e and e.message.contains("another look")
    team.rule("Power", :confirmed)
    team.ann.send(team.concluding())
  })
}

test "if evidence and a conclusion arrive together, just one of them is saved" with scenarios {
  play(() => {
    team = crew_with_tree()
    team.rule("Power", :confirmed)
    racers = [(copy team.ann, team.concluding()), (copy team.bo, team.attaching("Power", :against))]
    simulate(only: [], () => {
      worked = tasks.map_index(2, i => racers[i].0.post_call(racers[i].1).status() == 200)
      summary = team.summary()
      expect worked == [summary.is_concluded, not summary.is_concluded]
      expect summary.progress.marked == if summary.is_concluded { 0 } else { 1 }
    })
  })
}

fn save_conclusion(tab: BrowserTab, words: Str) {
  tab.type("What did the team find?", words)
  tab.click("Conclude it")
}

test "the report has each branch with its ruling and evidence, and the lead concludes from it"
    with scenarios, test_tabs {
  play(() => {
    team = crew_with_tree()
    team.bo.send(team.attaching("No guard", :against))
    team.rule("No guard", :confirmed)
    team.rule("No guard", :ruled_out)
    for _ in 0..2 { team.bo.send(team.attaching("Power", :in_favor)) }
    address = "/investigations/{team.id}/report"
    (tab, onlooker) = (team.ann.open_tab(address), team.bo.open_tab(address))
    expect tab.texts(css(".branch > .row")) == [
      "Power Open",
      "Overrun Ruled out Needs all of these:",
      "Late task No longer matters Needs just one of these:",
      "Bus storm No longer matters",
      "Slow patch No longer matters",
      "No guard Ruled out",
    ]
    expect tab.texts(css(".branch :is(h4, .number, .ruling b)")).join(", ")
      == "Power, E2, E3, Overrun, Late task, Bus storm, Slow patch, No guard, Ruled out, E1"
    expect not onlooker.is_visible("Conclude")

    tab.click("Conclude")
    expect tab.is_visible("1 cause is still open.")
    save_conclusion(tab, "It was the power")
    wait(15s)
    expect onlooker.texts(css(".conclusion p")) == ["It was the power"]
      and not onlooker.is_visible("Reopen")
    onlooker.visit(team.address("Power"))
    expect not onlooker.is_visible("Attach evidence") and not onlooker.is_visible("Withdraw E2")

    tab.click("Reopen")
    tab.click("Reopen it")
    expect tab.count(css(".conclusion")) == 0 and tab.is_visible("Conclude")
  })
}

test "the form to conclude counts the marked rulings down, and then the report is final"
    with scenarios, test_tabs {
  play(() => {
    team = three_rivals(cy_seat: :engineer)
    team.bo.send(team.attaching("Cold bay", :against))
    team.bo.send(team.reusing(1, "Heater on", :against))
    for cause in ["Cold bay", "Heater on"] { team.rule(cause, :open) }
    team.bo.send(team.withdrawal(1))
    tab = team.ann.open_tab("{team.overview()}/report")
    expect tab.is_visible("Report so far") and not tab.is_visible("Final report")

    for (notice, cause) in [
      ("2 rulings need another look first.", "Cold bay"),
      ("1 ruling needs another look first.", "Heater on"),
    ] {
      tab.click("Conclude")
      expect tab.texts(css("dialog .notice")) == [notice] and tab.is_disabled("Conclude it")
      tab.visit(team.address(cause))
      tab.click("Rule again")
      save_ruling(tab, "Keep it open")
      tab.click("Report")
    }

    tab.click("Conclude")
    expect tab.texts(css("dialog .notice")) == ["5 causes are still open."]
    save_conclusion(tab, "It went away")
    expect tab.is_visible("Final report") and not tab.is_visible("Report so far")
  })
}

test "a concluded investigation is listed last until it's reopened, and its team can still change"
    with scenarios, test_tabs {
  play(() => {
    team = three_rivals(cy_seat: :engineer, older: ["Wheel stall"])
    (cy, cards) = (team.person_id("Cy"), css(".cards :is(h2, .badge)"))
    (list, report) = (team.ann.open_tab("/"), team.ann.open_tab("{team.overview()}/report"))
    report.click("Conclude")
    save_conclusion(report, "It went away")
    list.reload()
    expect list.texts(cards) == ["Wheel stall", "Reset", "Concluded"]

    team.ann.send(Server.team.set_seat(team.id, cy, :observer))
    team.ann.send(Server.team.remove(team.id, cy))
    team.bo.send(Server.team.leave(team.id))
    report.reload()
    report.click("Reopen")
    report.click("Reopen it")
    expect history_for(team.ann, team, newest: 5) == [
      "Ann reopened the investigation",
      "Bo left the team",
      "Ann removed Cy from the team",
      "Ann made Cy an observer",
      "Ann concluded the investigation",
      "It went away",
    ]

    list.reload()
    expect list.texts(cards) == ["Reset", "Wheel stall"]
  })
}
