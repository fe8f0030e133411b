// Evidence that's left on an explanation bears on every cause under it.
import calls
import test_tabs { css }
import extra/viewers/nesting { Move }
import server/scenarios { kill, start, wait }
import ./crews { Crew, crew }
import ./drawing
import ./evidence
import ./main { play }
import ./screens { save_ruling, save_withdrawal }
import ./starting_trees { three_rivals }

// Reset needs just one of Power and Software. Bo attached E1 against Power, and Ann then broke that
// into Battery and Regulator, of which it needs just one.
fn broken_down() -> Crew {
  team = crew()
  team.draw("Reset", ["Power", "Software"])
  team.bo.send(team.attaching("Power", :against))
  team.draw("Power", ["Battery", "Regulator"])
  team
}

// The same, once Ann has ruled out Battery and Regulator, and kept Software open.
fn ruled_on() -> Crew {
  team = broken_down()
  for cause in ["Battery", "Regulator"] { team.rule(cause, :ruled_out) }
  team.rule("Software", :open)
  team
}

fn refusal(cause: Str) -> Text {
  "That move would change which evidence bears on “{cause}”. Rule that it's open first."
}

const e1_on_power: List<Text> = ["E1", "On the broader branch “Power”"]

test "a cause's screen and its form for ruling show broader evidence, and say where it is"
    with scenarios, test_tabs {
  play(() => {
    team = broken_down()
    tab = team.ann.open_tab(team.overview())
    expect tab.count(css(".waiting")) == 0
    for cause in ["Battery", "Regulator"] {
      tab.visit(team.address(cause))
      expect tab.texts(css(".exhibit :is(.number, .broader)")) == e1_on_power
      expect tab.is_visible("0 for, 0 against")
      tab.click("Make a ruling")
      expect tab.texts(css("dialog :is(.number, .broader)")) == e1_on_power
      save_ruling(tab, "Rule it out")
    }

    tab.visit(team.address("Software"))
    tab.click("Make a ruling")
    expect tab.count(css(".exhibit")) == 0
    save_ruling(tab, "Keep it open")
    expect team.marked().is_empty()
    expect tab.texts(css(".box", showing: "Power")) == ["Power Ruled out Needs just one"]

    tab.click("Report")
    expect tab.texts(css(".branch :is(h4, .number, .broader)"))
      == ["Power", "E1", "Battery", "Regulator", "Software"]
  })
}

test "withdrawing broader evidence marks each ruling under it, until the lead has ruled again"
    with scenarios, test_tabs {
  play(() => {
    team = ruled_on()
    author = team.bo.open_tab(team.address(each("Power", "Battery")))
    author.click("Withdraw E1")
    expect author.has_text(css("dialog"), "2 rulings will be marked for another look.")
    save_withdrawal(author)
    expect team.marked() == ["Battery", "Regulator"]
    expect author.texts(css(".box", showing: "Power"))
      == ["Power Ruled out Needs just one In doubt"]
    expect team.conclude() fails e and e.message.contains("another look")

    tab = team.ann.open_tab(team.address("Battery"))
    tab.click("Rule again")
    expect tab.texts(css("dialog .number")) == ["E2", "E1"]
    expect tab.texts(css("dialog .is-new .number")) == ["E2"]
    expect tab.texts(css("dialog .is-withdrawn .number")) == ["E1"]
    save_ruling(tab, "Rule it out")
    expect team.marked() == ["Regulator"]
    kill()
    start([])
    expect team.marked() == ["Regulator"]
    expect team.conclude() fails e and e.message.contains("another look")
    team.rule("Regulator", :ruled_out)
    team.conclude()
  })
}

test "a withdrawal two levels up marks the ruling that she was writing, and no move clears that"
    with scenarios, test_tabs {
  play(() => {
    team = broken_down()
    team.draw("Regulator", ["Relay", "Fuse"])
    tab = team.ann.open_tab(team.address("Relay"))
    tab.click("Make a ruling")
    team.bo.send(team.withdrawal(1))
    wait(15s)
    expect tab.texts(css("dialog .number")) == ["E1"]
    expect tab.has_text(css("dialog"), "1 piece of evidence came in while you were writing.")
    save_ruling(tab, "Rule it out")
    expect tab.texts(css(".ruling b")) == ["Ruled out"] and team.marked() == ["Relay"]

    expect team.ann.send(team.moving("Relay", "Reset")) fails e and e.message == refusal("Relay")
    team.ann.send(team.moving("Relay", "Power"))
    expect team.marked() == ["Relay"]
  })
}

test "a move is refused just if it changes the evidence behind a decided cause"
    with scenarios, test_tabs {
  play(() => {
    team = ruled_on()
    (drawn, revision) = (team.tree(), team.summary().revision)
    expect team.ann.send(team.moving("Battery", "Reset")) fails e
      and e.message == refusal("Battery")
    expect team.tree() == drawn
    expect team.summary().revision == revision

    (id, parent, before) = (team.box_id("Regulator"), team.box_id("Power"), team.box_id("Battery"))
    team.ann.send(Server.drawing.move(team.id, Move { id, parent, before }))
    expect team.tree().under(parent).map(it => it.id) == [id, before]
    team.draw("Reset", ["Hardware"])
    team.ann.send(team.moving("Power", "Hardware"))
    team.rule("Software", :ruled_out)
    expect team.ann.send(team.moving("Software", "Power")) fails e
      and e.message == refusal("Software")

    team.rule("Battery", :open)
    team.ann.send(team.moving("Battery", "Reset"))
    expect team.marked().is_empty()
    expect team.cy.open_tab(team.address("Battery")).count(css(".exhibit")) == 0
  })
}

test "a move is refused for a confirmed or marked cause that's deep in what's moved"
    with scenarios {
  play(() => {
    team = broken_down()
    team.draw("Regulator", ["Relay", "Fuse"])
    is_marked = each(false, true)
    team.rule("Fuse", if is_marked { :open } else { :confirmed })
    if is_marked { team.bo.send(team.withdrawal(1)) }

    expect team.ann.send(team.moving("Regulator", "Reset")) fails e and e.message == refusal("Fuse")
  })
}

test "a kept-open cause that's moved is marked just by evidence beyond what she had seen"
    with scenarios {
  play(() => {
    team = broken_down()
    has_seen_e2 = each(false, true)
    if has_seen_e2 { team.bo.send(team.attaching("Software", :in_favor)) }
    team.rule("Software", :open)
    team.ann.send(team.moving("Software", "Power"))
    expect team.marked().has("Software") != has_seen_e2
  })
}

test "the outline tells the lead why a move is refused" with scenarios, test_tabs {
  play(() => {
    team = ruled_on()
    tab = team.ann.open_tab(team.address("Regulator"))
    tab.click("Outline")
    tab.press_in(css("[role=tree]"), "alt+shift+left")
    expect tab.screen().contains(refusal("Regulator"))
    expect team.tree().under(team.box_id("Power")).size == 2
  })
}

test "a ruling isn't saved over older evidence that a move brought in while she was writing"
    with scenarios, test_tabs {
  play(() => {
    team = broken_down()
    team.bo.send(team.attaching("Software", :against))
    tab = team.ann.open_tab(team.address("Software"))
    tab.click("Make a ruling")
    expect tab.texts(css("dialog .number")) == ["E2"]

    // The move is made in her other tab. It either reaches this one, or overtakes the ruling.
    move = team.moving("Software", "Power")
    if each(true, false) {
      team.ann.send(move)
      wait(15s)
      save_ruling(tab, "Rule it out")
    } else {
      tab.set_network(:late_request(5s))
      save_ruling(tab, "Rule it out")
      team.ann.send(move)
      tab.set_network(:ok)
      wait(30s)
    }

    expect team.rulings().is_empty()
    expect tab.texts(css("dialog .number")) == ["E2", "E1"]
    tab.click("Save the ruling")
    expect tab.texts(css(".ruling b")) == ["Ruled out"] and team.marked().is_empty()
  })
}

test "after any move, a ruling from an older screen is saved just if the same evidence bears on it"
    with scenarios {
  set_time_limit(2m)
  play(() => {
    team = broken_down()
    team.bo.send(team.attaching("Regulator", :against))
    team.draw("Regulator", ["Relay", "Fuse"])
    team.draw("Reset", ["Clock"])
    (cause, moved) = each(("Software", "Software"), ("Fuse", "Fuse"), ("Fuse", "Regulator"))
    team.bo.send(team.attaching(cause, :against))
    listing = Server.evidence.list(team.id, team.box_id(cause))
    (shown, ruling) = (team.ann.send(listing), team.ruling(cause, :ruled_out))
    team.ann.send(team.moving(moved, each("Reset", "Power", "Battery", "Clock")))
    if team.ann.send(listing) == shown {
      team.ann.send(ruling)
    } else {
      expect team.ann.send(ruling) fails e and e.code == "changed_elsewhere"
    }
  })
}

test "a move that she makes on the same screen doesn't hold up her next ruling"
    with scenarios, test_tabs {
  play(() => {
    team = broken_down()
    tab = team.ann.open_tab(team.address("Software"))
    tab.click("Outline")
    tab.press_in(css("[role=tree]"), "alt+shift+right")
    tab.click("Make a ruling")
    expect tab.texts(css("dialog :is(.number, .broader)")) == e1_on_power
    save_ruling(tab, "Rule it out")
    expect tab.texts(css(".ruling b")) == ["Ruled out"] and team.marked().is_empty()
  })
}

test "a ruling is set aside while its cause is broken down, and comes back marked by a withdrawal"
    with scenarios, test_tabs {
  play(() => {
    team = three_rivals(cy_seat: :engineer)
    team.bo.send(team.attaching("Patch", :against))
    team.rule("Patch", :open)
    team.draw("Patch", ["Bad table"])
    tab = team.bo.open_tab(team.address("Patch"))
    expect tab.texts(css("[aria-label=Evidence] :is(h3, .number)"))
      == ["Evidence from before it was broken down", "E1"]
    expect tab.count(css("[aria-label=Ruling], .ruling")) == 0

    tab.click("Withdraw E1")
    expect tab.has_text(
      css("dialog"),
      "This marks nothing, since it bears on no cause that has a ruling.",
    )
    save_withdrawal(tab)
    expect team.exhibits().size == 2 and team.marked().is_empty()

    team.ann.send(team.removal("Bad table"))
    tab.reload()
    expect tab.texts(css(".ruling b")) == ["Kept open"]
    expect tab.texts(css(".notice"))
      == ["Needs another look. The lead made this ruling without seeing 1 piece of evidence."]
    expect tab.texts(css(".exhibit :is(.number, .attention)"))
      == ["E2", "New since the ruling", "E1"]
  })
}
