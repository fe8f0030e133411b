// What the page shows of a shared cause. Each figure here was worked out by hand.
import test_tabs { BrowserTab, css, role }
import server/scenarios { kill, start, wait }
import ./crews { Crew, cold_bay, crew, places, power_and_thermal }
import ./drawing
import ./main { play }
import ./rulings

with scenarios, test_tabs

fn Crew.overview(self) -> Text { "/investigations/{@id}" }

fn ranking_in(tab: BrowserTab) -> List<Text> {
  tab.texts(css(".ranking li")).map(row => row.replace(" What if?", ""))
}

fn save_ruling(tab: BrowserTab, choice: Str) {
  tab.click(choice)
  tab.type("Why?", "The data says so")
  tab.click("Save the ruling")
}

test "a shared cause is counted and ranked once, and a what-if or a ruling covers every place" {
  play(() => {
    team = cold_bay()
    tab = team.ann.open_tab(team.overview())
    expect tab.texts(css(".legend li")) == ["6 open"]
    expect ranking_in(tab) == [
      "1 Cold bay Closes 6", "2 Patch Closes 4", "2 Busy bus Closes 4", "2 Long task Closes 4",
      "5 Heater on Closes 3", "5 Old crystal Closes 3",
    ]

    tab.hover(css(".ranking li", showing: "Cold bay"))
    expect tab.texts(css(".would-close .title"))
      == ["Brownout", "Heater on", "Cold bay", "Clock drift", "Old crystal", "Cold bay"]
    tab.click("Suppose that Cold bay is disproved")
    expect tab.texts(css(".box.is-ruled_out .title"))
      == ["Brownout", "Cold bay", "Clock drift", "Cold bay"]
    expect tab.count(css(".is-supposed")) == 2
    tab.click("Stop supposing Cold bay")

    for place in places {
      tab.visit(team.address(place))
      expect tab.is_visible("Disproving this would close 6 of the 11 boxes still in play.")
      tab.click("Make a ruling")
      expect tab.is_visible("“Clock drift” falls. “Brownout” falls.")
      tab.click("Cancel")
    }
  })
}

test "the ranking, the search and what's waiting lead to its first box in play, or else its first" {
  play(() => {
    team = cold_bay()
    team.bo.send(team.attaching("Cold bay", :against))
    team.rule("Heater on", :ruled_out)
    tab = team.cy.open_tab(team.overview())
    for list in [".ranking a", ".waiting a"] {
      tab.click(css(list, text: "Cold bay"))
      expect tab.address() == team.address(places[1])
      expect tab.texts(css(".trail a")) == ["Overview", "Clock drift"]
      tab.click("Overview")
    }

    for place in places.reversed() {
      tab.click("Find a branch")
      tab.type(css("dialog input"), "cold")
      tab.click(role(:option, "Cold bay"))
      expect tab.address() == team.address(place)
      team.rule("Old crystal", :ruled_out)
      wait(15s)
    }
  })
}

test "what its places close together can be more than they close apart" {
  play(() => {
    team = crew()
    team.draw("Reset", ["Brownout", "Software"])
    team.draw("Brownout", ["Surge", "Sag"])
    team.draw("Surge", ["Heater on", "Cold bay"])
    team.draw("Sag", ["Old cell"])
    team.share("Cold bay", "Sag")
    for title in ["Surge", "Sag"] { team.need_all(title) }
    tab = team.cy.open_tab(team.overview())
    expect tab.texts(css(".survivors li")) == ["Brownout 3 open causes", "Software Open"]
    expect ranking_in(tab)[0] == "1 Cold bay Closes 7" and tab.count(css(".box")) == 9

    for cause in ["Cold bay", "Old cell"] { team.rule(cause, :confirmed) }
    wait(15s)
    expect tab.is_visible("The fault is explained")
    expect tab.texts(css(".box.is-confirmed .title"))
      == ["Reset", "Brownout", "Cold bay", "Sag", "Old cell", "Cold bay"]
    expect tab.texts(css(".box.is-open .title")) == ["Surge", "Heater on", "Software"]
  })
}

test "sharing or removing a place can't change the evidence behind a decided or marked cause" {
  play(() => {
    team = power_and_thermal()
    refusal = "would change which evidence bears on “Battery”. Rule that it's open first."
    tab = team.ann.open_tab(team.address("Battery"))
    tab.click("Make a ruling")
    save_ruling(tab, "Rule it out")
    expect team.ann.send(team.sharing("Battery", "Thermal")) fails e
      and e.message == "That new place {refusal}"
    tab.click("Rule again")
    save_ruling(tab, "Keep it open")
    team.share("Battery", "Thermal")
    expect team.summary().progress.marked == 1

    tab.reload()
    tab.click("Rule again")
    expect tab.texts(css("dialog :is(.number, .broader)"))
      == ["E2", "On the broader branch “Thermal”", "E1", "On the broader branch “Power”"]
    save_ruling(tab, "Rule it out")
    expect team.summary().progress.marked == 0

    author = team.bo.open_tab(team.address("Thermal/Battery"))
    author.click("Withdraw E2")
    expect author.has_text(css("dialog"), "1 ruling will be marked for another look.")
    author.type("Why?", "Wrong day")
    author.click("Withdraw it")
    expect author.texts(css(".is-marked .title")) == ["Battery", "Battery"]
    expect team.ann.send(team.removal("Thermal/Battery")) fails e
      and e.message == "That removal {refusal}"
    expect team.ann.send(team.moving("Thermal/Battery", "Reset")) fails e
      and e.message == "That move {refusal}"
  })
}

test "a ruling that she's writing outlasts a change of places, but isn't saved at the first try" {
  play(() => {
    team = power_and_thermal()
    team.bo.send(team.attaching("Battery", :against))
    gone: Text? = each(none, some(Text("Power/Battery")), some(Text("Thermal/Battery")))
    if gone is not none { team.share("Battery", "Thermal") }
    tab = team.ann.open_tab(team.address(gone else "Battery"))
    tab.click("Make a ruling")
    tab.click("Rule it out")
    tab.type("Why?", "It held")
    if gone is some(place) {
      team.ann.send(team.removal(place))
    } else {
      team.share("Battery", "Thermal")
    }

    wait(15s)

    tab.click("Save the ruling")
    expect team.cy.send(Server.rulings.list(team.id)).is_empty()
    expect tab.texts(css("dialog .number")).join(" ") == match gone {
      none => "E3 E2 E1"
      some("Power/Battery") => "E3 E2"
      else => "E3 E1"
    }

    tab.click("Save the ruling")
    expect tab.texts(css(".ruling :is(b, p)")) == ["Ruled out", "It held"]
    expect team.summary().progress.marked == 0
  })
}
