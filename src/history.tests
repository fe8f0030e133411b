import test_tabs { css }
import server/scenarios
import ../share/texts { Title }
import ./crews { Crew, crew }
import ./drawing
import ./main { play }
import ./starting_trees { crew_with_tree, three_rivals }
import ./team

fn Crew.latest(self, count: Int) -> List<Text> {
  @events()[..count].reversed().map(it => "{it.person} {it.done.deed}. {it.done.effect}".trim())
}

test "the history says who did what, and what fell or came back" with scenarios {
  play(() => {
    team = crew_with_tree()
    team.bo.send(team.attaching("No guard", :against))
    team.rule("No guard", :ruled_out)
    team.bo.send(team.withdrawal(1))
    for _ in 0..2 { team.set_gate("Overrun", :needs_one) }

    team.ann.send(team.removal("Late task"))
    team.ann.send(team.moving("Power", "Overrun"))
    team.ann.send(Server.team.hand_over(team.id, team.person_id("Bo")))
    expect team.latest(7) == [
      "Bo attached E1 against “No guard”.",
      "Ann ruled out “No guard”. “Overrun” falls.",
      "Bo withdrew E1 from “No guard”.",
      "Ann made “Overrun” need just one of its branches. “Overrun” is open again.",
      "Ann removed “Late task”. “Overrun” falls.",
      "Ann moved “Power” under “Overrun”. “Overrun” is open again.",
      "Ann handed the lead to Bo.",
    ]
  })
}

test "the second page starts where the first one ends" with scenarios {
  play(() => {
    team = crew()
    fault = team.box_id("Reset")
    for _ in 1..=49 {
      _ = team.ann.send(Server.drawing.add(team.id, fault, "A cause"))
    }

    first = team.cy.send(Server.history.page(team.id))
    expect first.events.size == 50 and first.events[0].number == 52
    second = team.cy.send(Server.history.page(team.id, first.older))
    expect second.events.map(it => it.done.deed)
      == ["added Bo as an engineer", "opened the investigation"]
    expect second.older is none
    expect team.cy.send(Server.history.page(team.id, each(1, -5))).events.is_empty()
  })
}

test "the screen has fifty entries at a time, with links to the older and back to the newest"
    with scenarios, test_tabs {
  play(() => {
    team = three_rivals(cy_seat: :engineer)
    team.draw("Reset", List.filled_by(60 - team.summary().revision, i => Title("Cause {i}")))
    tab = team.ann.open_tab("{team.overview()}/history")
    (deeds, links) = (css(".deed"), css("[aria-label=Pages] a"))
    newest = tab.texts(deeds)
    expect newest.size == 50 and tab.texts(links) == ["Older"]

    tab.click("Older")
    older = tab.texts(deeds)
    expect older.size == 10 and older.last() == "Ann opened the investigation"
    expect older.all(it => not newest.has(it)) and tab.texts(links) == ["Newest"]

    tab.click("Newest")
    expect tab.texts(deeds) == newest and tab.texts(links) == ["Older"]
  })
}

test "the history's page shows a ruling with its reason, and leads to its cause"
    with scenarios, test_tabs {
  play(() => {
    team = crew_with_tree()
    team.rule("No guard", :ruled_out)
    tab = team.cy.open_tab("/investigations/{team.id}/team")
    tab.click("History")
    expect tab.count(css(".timeline li")) == 11 and not tab.is_visible("Older")
    expect tab.texts(css(".timeline li:first-child p"))
      == ["Ann ruled out “No guard”", "The data says so", "“Overrun” falls."]
    tab.click("ruled out “No guard”")
    expect tab.address() == team.address("No guard")
  })
}

test "the history says that an explanation is open again when its only branch is moved away"
    with scenarios {
  play(() => {
    team = crew()
    team.draw("Reset", ["Power", "Short", "Overrun"])
    team.rule("Short", :ruled_out)
    for parent in ["Power", "Reset"] { team.ann.send(team.moving("Short", parent)) }
    expect team.latest(2) == [
      "Ann moved “Short” under “Power”. “Power” falls.",
      "Ann moved “Short” under “Reset”. “Power” is open again.",
    ]
  })
}
