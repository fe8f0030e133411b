import test_tabs { css }
import server/scenarios { wait }
import ../share/record { Stance }
import ./account { joined }
import ./crews { Crew, crew }
import ./main { play }
import ./screens { ask_to_remove }
import ./starting_trees { crew_with_tree }

fn Crew.outline(self) -> Text {
  drawn = @tree()
  drawn.limb(drawn.fault()).map(it => "{drawn.path_to(it.id).size} {it.title}").join(", ")
}

test "the lead moves and removes a branch with all that's under it" with scenarios {
  play(() => {
    team = crew_with_tree()
    team.ann.send(team.moving("Late task", "Power"))
    expect team.outline()
      == "0 Reset, 1 Power, 2 Late task, 3 Bus storm, 3 Slow patch, 1 Overrun, 2 No guard"
    team.ann.send(team.removal("Power"))
    expect team.outline() == "0 Reset, 1 Overrun, 2 No guard"
  })
}

test "only the lead draws the tree" with scenarios {
  play(() => {
    (team, stranger) = (crew_with_tree(), joined("Mal"))
    (id, power, before) = (copy team.id, team.box_id("Power"), team.tree())
    rewording = crews.rewording(id, team.branch("Power"), title: "Heat")
    for person in [team.bo, team.cy, stranger] {
      expect person.send(Server.drawing.add(id, power, "Short")) fails _
      expect person.send(rewording) fails _
      expect person.send(Server.drawing.set_gate(id, power, :needs_all)) fails _
      expect person.send(team.moving("Power", "Overrun")) fails _
      expect person.send(team.removal("Power")) fails _
    }

    expect team.bo.send(team.removal("Power")) fails e
      and e.message == "Only the lead can change the tree."
    expect team.tree() == before
  })
}

test "a change that wouldn't leave a tree is refused" with scenarios {
  play(() => {
    team = crew_with_tree()
    expect team.ann.send(team.moving(each("Overrun", "Reset"), "Bus storm")) fails e
      and e.message == "A branch can't go inside itself."
    expect team.ann.send(team.removal("Reset")) fails e and e.message.contains("The fault itself")
    to_top = Move { id: team.box_id("Power"), parent: none, before: none }
    expect team.ann.send(Server.drawing.move(team.id, to_top)) fails e
      and e.message.contains("under the fault")

    var tip = team.box_id("Power")
    for _ in 2..=10 {
      tip = team.ann.send(Server.drawing.add(team.id, tip, "Deeper"))
    }

    expect team.ann.send(Server.drawing.add(team.id, tip, "Too deep")) fails e
      and e.message.contains("10 levels")
  })
}

test "a screen that's behind can't remove what it hasn't shown, or add to what has gone"
    with scenarios {
  play(() => {
    team = crew_with_tree()
    (removal, power) = (team.removal("Power"), team.box_id("Power"))
    team.draw("Power", ["Short"])
    expect team.ann.send(removal) fails e and e.code == "changed_elsewhere"
    team.ann.send(team.removal("Power"))
    expect team.ann.send(Server.drawing.add(team.id, power, "Sag")) fails e
      and e.message.contains("has been removed")
  })
}

// ## Through the page

test "the lead draws a tree, rewords it and prunes it" with scenarios, test_tabs {
  play(() => {
    team = crew()
    tab = team.ann.open_tab(team.address("Reset"))
    for title in ["Power", "Overrun"] {
      tab.type("New branch", title)
      tab.click("Add")
    }

    tab.click(css(".links a", text: "Overrun"))
    expect tab.is_visible("Disproving this would close 1 of the 3 boxes still in play.")
    tab.type("New branch", "Late task")
    tab.press("enter")
    expect tab.is_focused("New branch")
    tab.click("Needs all")
    expect tab.is_visible("This needs all of its branches, so it falls when any one falls.")

    screens.reword(tab, "Watchdog")
    tab.click("Outline")
    expect tab.texts(css("[role=tree] .title")) == ["Reset", "Power", "Watchdog", "Late task"]

    onlooker = team.cy.open_tab(team.address("Late task"))
    expect not onlooker.is_visible("Change this branch")
    ask_to_remove(tab)
    expect tab.is_visible("That takes the 1 branch under it too.")
    tab.click("Remove")
    expect team.outline() == "0 Reset, 1 Power" and tab.address() == team.address("Reset")
    wait(15s)
    expect onlooker.is_visible("This branch has been removed from the tree.")
  })
}

test "the lead is warned if removing a branch would fell an explanation" with scenarios, test_tabs {
  play(() => {
    team = crew_with_tree()
    team.rule("Bus storm", :ruled_out)
    tab = team.ann.open_tab(team.address("Slow patch"))
    ask_to_remove(tab)
    expect tab.is_visible("“Late task” falls. “Overrun” falls.")
  })
}

test "the lead moves a branch in the outline" with scenarios, test_tabs {
  play(() => {
    team = crew()
    team.draw("Reset", ["Power", "Short"])
    tab = team.ann.open_tab(team.address("Short"))
    tab.click("Outline")
    tab.press_in(css("[role=tree]"), "alt+shift+right")
    expect team.outline() == "0 Reset, 1 Power, 2 Short"
  })
}

test "a tall diagram starts zoomed in, and moves to the branch that's selected"
    with scenarios, test_tabs {
  play(() => {
    team = crew()
    team.draw("Reset", List.filled_by(40, i => Title("Cause {i}")))
    tab = team.cy.open_tab(team.address(each("Cause 0", "Cause 39")))
    (frame, box) = (tab.bounding_box(css(".diagram")), tab.bounding_box(css(".box[aria-current]")))
    expect frame.y <= box.y and box.y + box.height <= frame.y + frame.height and box.width > 110.0
  })
}

test "the diagram shows how each box stands, and can hide what has fallen"
    with scenarios, test_tabs {
  play(() => {
    team = crew_with_tree()
    for stance in [Stance.in_favor, :against, :against] {
      team.bo.send(team.attaching("Power", stance))
    }

    team.rule("Bus storm", :confirmed)
    team.rule("No guard", :ruled_out)
    team.bo.send(team.attaching("No guard", :in_favor))
    tab = team.cy.open_tab(team.overview())
    expect tab.texts(css(".box")) == [
      "Reset Unexplained Needs just one",
      "Power Open 1 for · 2 against",
      "Overrun Ruled out Needs all In doubt",
      "Late task Confirmed Needs just one",
      "Bus storm Confirmed",
      "Slow patch No longer matters In doubt",
      "No guard Ruled out Another look",
    ]
    expect tab.texts(css(".gate")) == ["ONE", "ALL", "ONE"]
    expect tab.count(css(".edge")) == 6 and tab.count(css(".edge.is-closed")) == 5

    // The only line in play is drawn last. The one before it joins Overrun to No guard.
    expect tab.attribute(css(".edge:nth-of-type(5)"), "d")
      == "M 536 223 H 590 V 271 Q 590 279 598 279 H 604"

    tab.click("Survivors only")
    expect tab.texts(css(".box .title")) == ["Reset", "Power"]
    tab.click(css(".box", showing: "Power"))
    expect tab.address() == team.address("Power")
  })
}
