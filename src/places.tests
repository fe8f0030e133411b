// What the page shows of a shared cause. Each figure here was worked out by hand.
import test_tabs { BrowserTab, css, role }
import server/scenarios { kill, start, wait }
import ../share/texts { Title }
import ./crews { Crew, crew }
import ./main { play }
import ./screens {
  ask_to_remove, attach, ranking_in, reword, save_ruling, save_withdrawal, search_for, write_ruling,
}
import ./starting_trees { cold_bay, places, power_and_thermal }

with scenarios, test_tabs

test "a shared cause is counted and ranked once, and a what-if or a ruling covers every place" {
  play(() => {
    team = cold_bay()
    tab = team.ann.open_tab(team.overview())
    expect tab.texts(css(".legend li")) == ["6 open"]
    expect ranking_in(tab) == [
      "1 Cold bay Closes 6", "2 Patch Closes 4", "2 Busy bus Closes 4", "2 Long task Closes 4",
      "5 Heater on Closes 3", "5 Old crystal Closes 3",
    ]

    tab.hover(css(".ranking li", showing: "Cold bay"))
    expect tab.texts(css(".would-close .title"))
      == ["Brownout", "Heater on", "Cold bay", "Clock drift", "Old crystal", "Cold bay"]
    tab.click("Suppose that Cold bay is disproved")
    expect tab.texts(css(".box.is-ruled_out .title"))
      == ["Brownout", "Cold bay", "Clock drift", "Cold bay"]
    expect tab.count(css(".is-supposed")) == 2
    tab.click("Stop supposing Cold bay")

    for place in places {
      tab.visit(team.address(place))
      expect tab.is_visible("Disproving this would close 6 of the 11 boxes still in play.")
      tab.click("Make a ruling")
      expect tab.is_visible("“Clock drift” falls. “Brownout” falls.")
      tab.click("Cancel")
    }
  })
}

test "the ranking, the search and what's waiting lead to its first box in play, or else its first" {
  play(() => {
    team = cold_bay()
    team.bo.send(team.attaching("Cold bay", :against))
    team.rule("Heater on", :ruled_out)
    tab = team.cy.open_tab(team.overview())
    for list in [".ranking a", ".waiting a"] {
      tab.click(css(list, text: "Cold bay"))
      expect tab.address() == team.address(places[1])
      expect tab.texts(css(".trail a")) == ["Overview", "Clock drift"]
      tab.click("Overview")
    }

    for place in places.reversed() {
      search_for(tab, "cold")
      tab.click(role(:option, "Cold bay"))
      expect tab.address() == team.address(place)
      team.rule("Old crystal", :ruled_out)
      wait(15s)
    }
  })
}

test "what its places close together can be more than they close apart" {
  play(() => {
    team = crew()
    team.draw("Reset", ["Brownout", "Software"])
    team.draw("Brownout", ["Surge", "Sag"])
    team.draw("Surge", ["Heater on", "Cold bay"])
    team.draw("Sag", ["Old cell"])
    team.share("Cold bay", "Sag")
    for title in ["Surge", "Sag"] { team.set_gate(title, :needs_all) }
    tab = team.cy.open_tab(team.overview())
    expect tab.texts(css(".survivors li")) == ["Brownout 3 open causes", "Software Open"]
    expect ranking_in(tab)[0] == "1 Cold bay Closes 7" and tab.count(css(".box")) == 9

    for cause in ["Cold bay", "Old cell"] { team.rule(cause, :confirmed) }
    wait(15s)
    expect tab.is_visible("The fault is explained")
    expect tab.texts(css(".box.is-confirmed .title"))
      == ["Reset", "Brownout", "Cold bay", "Sag", "Old cell", "Cold bay"]
    expect tab.texts(css(".box.is-open .title")) == ["Surge", "Heater on", "Software"]
  })
}

test "sharing or removing a place can't change the evidence behind a decided or marked cause" {
  play(() => {
    team = power_and_thermal()
    refusal = "would change which evidence bears on “Battery”. Rule that it's open first."
    tab = team.ann.open_tab(team.address("Battery"))
    tab.click("Make a ruling")
    save_ruling(tab, "Rule it out")
    expect team.ann.send(team.sharing("Battery", "Thermal")) fails e
      and e.message == "That new place {refusal}"
    tab.click("Rule again")
    save_ruling(tab, "Keep it open")
    team.share("Battery", "Thermal")
    expect team.summary().progress.marked == 1

    tab.reload()
    tab.click("Rule again")
    expect tab.texts(css("dialog :is(.number, .broader)"))
      == ["E2", "On the broader branch “Thermal”", "E1", "On the broader branch “Power”"]
    save_ruling(tab, "Rule it out")
    expect team.summary().progress.marked == 0

    author = team.bo.open_tab(team.address("Thermal/Battery"))
    author.click("Withdraw E2")
    expect author.has_text(css("dialog"), "1 ruling will be marked for another look.")
    save_withdrawal(author)
    expect author.texts(css(".is-marked .title")) == ["Battery", "Battery"]
    expect team.ann.send(team.removal("Thermal/Battery")) fails e
      and e.message == "That removal {refusal}"
    expect team.ann.send(team.moving("Thermal/Battery", "Reset")) fails e
      and e.message == "That move {refusal}"
  })
}

test "a ruling that she's writing outlasts a change of places, but isn't saved at the first try" {
  play(() => {
    team = power_and_thermal()
    team.bo.send(team.attaching("Battery", :against))
    gone: Text? = each(none, some(Text("Power/Battery")), some(Text("Thermal/Battery")))
    if gone is not none { team.share("Battery", "Thermal") }
    tab = team.ann.open_tab(team.address(gone else "Battery"))
    tab.click("Make a ruling")
    write_ruling(tab, "Rule it out", reason: "It held")
    if gone is some(place) {
      team.ann.send(team.removal(place))
    } else {
      team.share("Battery", "Thermal")
    }

    wait(15s)

    tab.click("Save the ruling")
    expect team.rulings().is_empty()
    expect tab.texts(css("dialog .number")).join(" ") == match gone {
      none => "E3 E2 E1"
      some("Power/Battery") => "E3 E2"
      else => "E3 E1"
    }

    tab.click("Save the ruling")
    expect tab.texts(css(".ruling :is(b, p)")) == ["Ruled out", "It held"]
    expect team.summary().progress.marked == 0
  })
}

test "each box says that it's shared, and the others are picked out while one is selected" {
  play(() => {
    team = cold_bay()
    team.share("Cold bay", "Reset")
    team.share("Patch", "Brownout")
    team.draw("Software", ["Cold bay"])
    tab = team.ann.open_tab(team.overview())
    expect tab.texts(css(".survivors li:has(.shared)")) == ["Cold bay Shared Open"]
    tab.visit(team.address("Brownout"))
    expect tab.texts(css(".links li"))
      == ["Heater on Open", "Cold bay Shared Open", "Patch Shared Open"]

    for (form, row) in [("Diagram", ".box"), ("Outline", ".line")] {
      tab.visit(team.address("Software/Cold bay"))
      tab.click(form)
      expect tab.texts(css("{row}:has(.shared) .title"))
        == ["Cold bay", "Patch", "Cold bay", "Patch", "Cold bay"]
      expect tab.count(css(".is-picked-out")) == 0 and tab.count(css(".places")) == 0
      expect tab.is_visible("Break it down")

      tab.visit(team.address(places[1]))
      tab.click(form)
      expect tab.texts(css("{row}.is-picked-out .title")) == ["Cold bay", "Cold bay"]
      expect tab.count(
        css(":is([aria-current].is-picked-out, [aria-selected=true] .is-picked-out)")
      ) == 0
      expect tab.texts(css(".places li")) == ["Brownout Open", "Clock drift Open", "Reset Open"]
      expect not tab.is_visible("Break it down")
    }
  })
}

test "choosing a place selects its box, and brings that into sight" {
  play(() => {
    team = cold_bay()
    team.draw("Heater on", List.filled_by(20, i => Title("Heater {i}")))
    team.draw("Old crystal", List.filled_by(40, i => Title("Crystal {i}")))
    tab = team.cy.open_tab(team.address(places[0]))
    for (above, is_dragged) in [("Clock drift", false), ("Brownout", false), ("Brownout", true)] {
      frame = tab.bounding_box(css(".diagram"))
      if is_dragged {
        tab.point_at(css(".diagram"), 20.0, frame.height - 20.0)
        tab.pointer_down()
        tab.point_at(css(".diagram"), 20.0, 20.0)
        tab.pointer_up()
      }

      box = ".box[href='{team.address("{above}/Cold bay")}']"
      expect not is_in_sight(tab, box)
      tab.click(css(".places a", text: above))
      expect is_in_sight(tab, box) and tab.attribute(css(box), "aria-current") == "true"
      expect tab.texts(css(".places [aria-current]")) == [above]
    }
  })
}

fn is_in_sight(tab: BrowserTab, selector: Str) -> Bool {
  (frame, box) = (tab.bounding_box(css(".diagram")), tab.bounding_box(css(selector)))
  frame.y <= box.y and box.y + box.height <= frame.y + frame.height
}

// What the cause's screen says from each of its boxes.
fn Crew.expect_told(self, words: Str) {
  for place in places {
    screen = @cy.open_tab(@address(place)).screen()
    for choice in ["Disproving this would close 3 of", "would change nothing", "may matter again"] {
      expect screen.contains(choice) == (choice == words)
    }
  }
}

test "each box stands by its own place, and the cause matters while any of them does" {
  play(() => {
    team = cold_bay()
    boxes = css(".box", showing: "Cold bay")
    team.rule("Heater on", :ruled_out)
    tab = team.cy.open_tab(team.overview())
    expect tab.texts(boxes) == ["Cold bay Shared No longer matters here", "Cold bay Shared Open"]
    expect tab.texts(css(".legend li")) == ["5 open", "1 ruled out"]
    expect ranking_in(tab)[3..] == ["4 Old crystal Closes 3", "4 Cold bay Closes 3"]
    team.expect_told("Disproving this would close 3 of")

    team.rule("Old crystal", :ruled_out)
    tab.reload()
    expect tab.texts(boxes)
      == ["Cold bay Shared No longer matters", "Cold bay Shared No longer matters"]
    expect tab.texts(css(".ranking a")) == ["Patch", "Busy bus", "Long task"]
    expect tab.texts(css(".legend li")) == ["3 open", "1 no longer matters", "2 ruled out"]
    team.expect_told("would change nothing")

    team.bo.send(team.attaching("Old crystal", :in_favor))
    tab.visit(team.address(places[0]))
    expect tab.texts(boxes)
      == ["Cold bay Shared No longer matters", "Cold bay Shared No longer matters In doubt"]
    expect tab.texts(css(".places li"))
      == ["Brownout No longer matters", "Clock drift In doubt No longer matters"]
    team.expect_told("may matter again")
  })
}

test "wherever the lead can add a branch, she can find a cause, see where it stands and share it" {
  play(() => {
    team = cold_bay()
    team.draw("Patch", ["Cold boot"])
    team.rule("Heater on", :ruled_out)
    team.bo.send(team.attaching("Heater on", :in_favor))
    (address, parent) = each(
      (team.overview(), "Reset"),
      (team.address("Software"), "Software"),
      (team.address("Busy bus"), "Busy bus"),
    )
    expect not team.bo.open_tab(address).is_visible("Share an existing cause")
    tab = team.ann.open_tab(address)
    tab.click("Share an existing cause")
    tab.type("Find a cause", "cold")
    expect tab.texts(css("[role=option]")) == [
      "Cold bay Under Brownout · No longer matters here · In doubt Under Clock drift · Open",
      "Cold boot Under Software / Patch · Open",
    ]

    tab.press("enter")
    expect team.branch("{parent}/Cold bay").cause_id() == team.box_id(places[0])
    expect tab.count(css("dialog[open]")) == 0 and tab.count(role(:button, "Dismiss")) == 0
    expect tab.count(css(".box .shared")) == 3
  })
}

test "she's only offered causes that aren't there already, and is told why one is refused" {
  play(() => {
    team = power_and_thermal()
    team.rule("Battery", :ruled_out)
    tab = team.ann.open_tab(team.address("Thermal"))
    tab.click("Share an existing cause")
    expect tab.texts(css("[role=option] b")) == ["Battery", "Regulator"]
    tab.click(css("[role=option]", showing: "Battery"))
    expect tab.has_text(css("dialog [role=alert]"), "bears on “Battery”")
    tab.click(css("[role=option]", showing: "Regulator"))
    expect tab.texts(css(".links li")) == ["Radiator Open", "Regulator Shared Open"]
  })
}

test "she removes the place that she has chosen, and a link to that still opens the cause" {
  play(() => {
    team = cold_bay()
    (gone, left) = each(("Brownout", "Clock drift"), ("Clock drift", "Brownout"))
    link = team.address("{gone}/Cold bay")
    tab = team.ann.open_tab(team.address("{left}/Cold bay"))
    tab.click(css(".places a", text: gone))
    ask_to_remove(tab)
    expect tab.is_visible("“Cold bay” is shared, and will stay elsewhere.")
    tab.click("Remove")
    expect tab.address() == team.address(gone) and tab.count(css(".shared")) == 0

    tab.visit(link)
    expect tab.texts(css(":is(.trail a, .details h2)")) == ["Overview", left, "Cold bay"]
    expect tab.texts(css(".box[aria-current]")) == ["Cold bay Open"]
      and tab.is_visible("Break it down")
    ask_to_remove(tab)
    expect not tab.screen().contains("will stay")
  })
}

test "if a place goes while she's being asked, the cause's last one isn't removed" {
  play(() => {
    team = cold_bay()
    tab = team.ann.open_tab(team.address(places[0]))
    ask_to_remove(tab)
    team.ann.send(team.removal(places[each(0, 1)]))
    if each(true, false) { wait(15s) }
    tab.click("Remove")
    expect team.tree().branches.size == 10
  })
}

// Ann has ruled out Cold bay on E1, and E2 has since marked that. Each worked from both boxes.
fn marked_cold_bay() -> Crew {
  team = cold_bay()
  attach(team.bo.open_tab(team.address(places[0])), "Against")
  tab = team.ann.open_tab(team.address(places[1]))
  tab.click("Make a ruling")
  expect tab.texts(css("dialog :is(.number, .broader)")) == ["E1"]
  save_ruling(tab, "Rule it out")
  expect tab.texts(css(".box.is-ruled_out .title"))
    == ["Brownout", "Cold bay", "Clock drift", "Cold bay"]
  attach(team.bo.open_tab(team.address(places[1])), "For")
  team
}

test "a shared cause has one record and one mark, which the report gives once" {
  set_time_limit(2m)
  play(() => {
    team = marked_cold_bay()
    tab = team.ann.open_tab(team.overview())
    expect tab.texts(css(".box:has(.flag)")) == [
      "Brownout Ruled out Needs all In doubt",
      "Heater on No longer matters In doubt",
      "Cold bay Shared Ruled out Another look",
      "Clock drift Ruled out Needs all In doubt",
      "Old crystal No longer matters In doubt",
      "Cold bay Shared Ruled out Another look",
    ]
    expect tab.texts(css(".waiting a")) == ["Cold bay"] and team.summary().progress.marked == 1
    expect team.conclude() fails e and e.message.contains("another look")

    tab.click("Report")
    expect tab.texts(css(".branch :is(h4, .shared, .ruling b, .number), .branch > p"))[..12] == [
      "Brownout",
      "Heater on",
      "Cold bay",
      "Shared",
      "Ruled out",
      "E1",
      "E2",
      "Clock drift",
      "Old crystal",
      "Cold bay",
      "Shared",
      "For its evidence and ruling, see its first place, under “Brownout”.",
    ]
    expect tab.count(css(".ruling")) == 1 and tab.count(css(".exhibit")) == 2
    expect tab.count(css(".branch > .row", text: "Cold bay Ruled out Shared Needs another look"))
      == 2

    tab.visit(team.address(places[each(0, 1)]))
    tab.click("Rule again")
    save_ruling(tab, "Rule it out")
    expect tab.count(css(".flag")) == 0
    kill()
    start([])
    tab.visit(team.overview())
    expect tab.count(css(".box.is-ruled_out")) == 4 and tab.count(css(":is(.flag, .waiting)")) == 0
  })
}

test "a rewording reaches every place, and the record outlasts the place where it was first drawn" {
  set_time_limit(2m)
  play(() => {
    team = marked_cold_bay()
    team.rule("Cold bay", :ruled_out)
    tab = team.ann.open_tab(team.address(places[1]))
    reword(tab, "Cold deck")
    expect tab.texts(css(".box:has(.shared) .title")) == ["Cold deck", "Cold deck"]

    tab.visit(team.address("Brownout"))
    ask_to_remove(tab)
    expect tab.has_text(css("dialog"), "“Cold deck” is shared, and will stay elsewhere.")
    tab.click("Remove")
    expect tab.texts(css(".box", showing: "Cold")) == ["Cold deck Ruled out 1 for · 1 against"]

    was = "Made under the title “Cold bay”"
    for (screen, link) in [
      ("Evidence", "E1"),
      ("History", "added “Cold bay” under “Brownout”"),
      ("History", "shared “Cold bay” under “Clock drift”"),
      ("History", "attached E2 for “Cold bay”"),
    ] {
      tab.click(screen)
      tab.click(css("a", text: link))
      expect tab.texts(css(":is(.trail a, .details h2)"))
        == ["Overview", "Clock drift", "Cold deck"]
      tab.click("1 earlier ruling")
      expect tab.texts(css(":is(.ruling b, .exhibit .number, .old-title)"))
        == ["Ruled out", was, "Ruled out", was, "E2", was, "E1", was]
    }

    for title in ["Cold deck", "Clock drift"] {
      expect team.ann.send(team.removal(title)) fails e
        and e.message == "“Cold deck” has evidence or a ruling, so it has to stay in the tree."
    }
  })
}

test "a refusal is in sight however many causes there are to pick from" {
  play(() => {
    team = power_and_thermal()
    team.rule("Battery", :ruled_out)
    team.draw("Reset", List.filled_by(40, i => Title("Cause {i}")))
    tab = team.ann.open_tab(team.address("Thermal"))
    tab.resize(390, 800)
    tab.click("Share an existing cause")
    tab.press("enter")
    refusal = tab.bounding_box(css("dialog [role=alert]"))
    expect refusal.y + refusal.height <= 800.0
  })
}

test "evidence that's on its way when its place is removed still reaches the cause" {
  play(() => {
    team = cold_bay()
    team.rule("Cold bay", :ruled_out)
    place = places[each(0, 1)]
    tab = team.bo.open_tab(team.address(place))
    tab.set_network(:late_request(5s))
    attach(tab, "For")
    team.ann.send(team.removal(place))
    expect team.summary().progress.marked == 0
    tab.set_network(:ok)
    wait(30s)
    expect tab.texts(css(".exhibit .number")) == ["E1"] and team.summary().progress.marked == 1
  })
}
