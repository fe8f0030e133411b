// What the overview beside the tree says. Each figure here was worked out by hand.
import test_tabs { css, role }
import server/scenarios { wait }
import ../share/logic { Standing }
import ./crews { crew }
import ./main { play }
import ./screens { ranking_in, search_for }
import ./starting_trees { crew_with_tree }

test "the ranking and the survivors follow the rulings" with scenarios, test_tabs {
  play(() => {
    team = crew_with_tree()
    tab = team.bo.open_tab(team.overview())
    expect tab.is_visible("2 of 2 explanations survive")
      and tab.has_text(css("main"), "of the 7 boxes")
    expect tab.texts(css(".survivors li")) == ["Power Open", "Overrun 3 open causes"]
    expect ranking_in(tab) == [
      "1 No guard Closes 5",
      "2 Power Closes 1",
      "2 Bus storm Closes 1",
      "2 Slow patch Closes 1",
    ]

    expect tab.attribute(css(".ranking li:first-child .track span"), "style") == "width: 71%;"

    team.rule("Bus storm", :ruled_out)
    team.rule("Power", :ruled_out)
    team.rule("No guard", :confirmed)
    wait(15s)
    expect tab.is_visible("1 of 2 explanations survives")
      and tab.has_text(css("main"), "of the 5 boxes")
    expect tab.texts(css(".survivors li")) == ["Overrun 1 open cause"]
    expect ranking_in(tab) == ["1 Slow patch Closes 5"]
    expect tab.texts(css(".legend li")) == ["1 confirmed", "1 open", "2 ruled out"]
    expect tab.attribute(css(".bar .is-ruled_out"), "style") == "flex-grow: 2;"

    (verdict, headline) =
      each((Standing.ruled_out, "No explanation survives"), (:confirmed, "The fault is explained"))
    team.rule("Slow patch", verdict)
    wait(15s)
    expect tab.is_visible(headline) and ranking_in(tab).is_empty()
  })
}

test "marked rulings wait for the lead, and then causes in play that have evidence"
    with scenarios, test_tabs {
  play(() => {
    team = crew_with_tree()
    team.bo.send(team.attaching("No guard", :against))
    team.rule("No guard", :ruled_out)
    for cause in ["Power", "Bus storm", "No guard", "No guard"] {
      team.bo.send(team.attaching(cause, :in_favor))
    }

    expect team.ann.open_tab(team.overview()).texts(css(".waiting li")) == [
      "No guard Needs another look: ruled out without seeing 2 pieces of evidence",
      "Power Has 1 piece of evidence, and no ruling",
    ]
  })
}

test "a fault that needs all of its branches has no survivors once one falls"
    with scenarios, test_tabs {
  play(() => {
    team = crew_with_tree()
    team.set_gate("Reset", :needs_all)
    tab = team.cy.open_tab(team.overview())
    expect tab.is_visible("Everything that the fault needs is still possible")
    team.rule("Power", :ruled_out)
    wait(15s)
    expect tab.is_visible("No explanation survives") and tab.count(css(".survivors li")) == 0
  })
}

test "an empty tree asks the lead to begin, and ranks nothing" with scenarios, test_tabs {
  play(() => {
    team = crew()
    expect not team.bo.open_tab(team.overview()).is_visible("New branch")
    tab = team.ann.open_tab(team.overview())
    expect tab.is_visible("Nothing is drawn yet") and ranking_in(tab).is_empty()
    tab.type("New branch", "Power")
    tab.click("Add")
    expect ranking_in(tab) == ["1 Power Closes 2"] and tab.value("New branch") == ""
  })
}

test "a what-if ranks again without saving anything, and ends when it's left"
    with scenarios, test_tabs {
  play(() => {
    team = crew_with_tree()
    tab = team.cy.open_tab(team.overview())
    tab.hover(css(".ranking li", showing: "No guard"))
    expect tab.texts(css(".would-close .title"))
      == ["Overrun", "Late task", "Bus storm", "Slow patch", "No guard"]

    tab.click("Suppose that Bus storm is disproved")
    expect ranking_in(tab) == ["1 Slow patch Closes 4", "1 No guard Closes 4", "3 Power Closes 1"]
    expect tab.texts(css(".is-supposed")) == ["Bus storm If disproved"]
    tab.click("Suppose that Slow patch is disproved")
    expect ranking_in(tab) == ["1 Power Closes 2"]
    expect team.rulings().is_empty()

    tab.click("Stop supposing Bus storm")
    expect ranking_in(tab)[0] == "1 Bus storm Closes 4"
    match each(0, 1, 2) {
      0 => tab.click("Back to the real rulings")
      1 => for link in ["Team", "Tree"] { tab.click(link) }
      else => {
        team.rule("Slow patch", :confirmed)
        wait(15s)
      }
    }

    expect ranking_in(tab)[0] == "1 No guard Closes 5" and tab.count(css(".what-if")) == 0
  })
}

test "the keys find a branch by its title, and move between the screens" with scenarios, test_tabs {
  play(() => {
    team = crew_with_tree()
    tab = team.bo.open_tab("/investigations/{team.id}/team")
    tab.press("/")
    tab.type(css("dialog input"), "slow")
    tab.press("enter")
    expect tab.address() == team.address("Slow patch")
    for key in ["g", "h"] { tab.press(key) }
    expect tab.address() == "/investigations/{team.id}/history"
  })
}

test "however the search is closed, nothing warns of unsaved text" with scenarios, test_tabs {
  play(() => {
    team = crew_with_tree()
    tab = team.bo.open_tab(team.address("Power"))
    search_for(tab, "slow")
    (key, opened) =
      each((some("enter"), "Slow patch"), (none, "Slow patch"), (some("escape"), "Power"))
    if key is some(name) { tab.press(name) } else { tab.click(role(:option, "Slow patch")) }
    wait(2s)
    expect tab.address() == team.address(opened) and tab.count(css("dialog[open]")) == 0
    expect not tab.screen().contains("slow")
  })
}
