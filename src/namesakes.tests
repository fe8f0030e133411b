// Branches that have the same title are told apart wherever they're listed together.
import calls { Seen }
import test_tabs { BrowserTab, css }
import server/scenarios
import ./crews { Crew, three_rivals }
import ./drawing
import ./evidence
import ./main { play }

with scenarios, test_tabs

fn Crew.evidence_tab(self) -> BrowserTab { @bo.open_tab("/investigations/{@id}/evidence") }

// What the Cause filter offers, each with its number of rows. This leaves the filter open.
fn offered(tab: BrowserTab) -> List<Text> {
  tab.click("Filter by Cause")
  tab.texts(css("label:has([type=checkbox])"))
}

fn toggle(tab: BrowserTab, offer: Str) { tab.click(css("label", text: offer)) }

// Each row's number, stance and cause.
fn rows(tab: BrowserTab) -> List<Text> {
  tab.texts(css("tbody td:is(:nth-child(-n+2), :nth-child(4))")).chunks(3).map(it => it.join(" "))
}

fn searched(tab: BrowserTab, words: Str) -> List<Text> {
  tab.click("Find a branch")
  tab.type(css("dialog input"), words)
  tab.texts(css("[role=option]"))
}

const first = "Sensor fault (under Brownout)"
const second = "Sensor fault (under Software)"

test "two causes with one title each name the explanation that they're under" {
  play(() => {
    team = three_rivals()
    for parent in ["Brownout", "Software"] { team.draw(parent, ["Sensor fault"]) }
    team.bo.send(team.attaching("Brownout/Sensor fault", :against))
    team.bo.send(team.reusing(1, "Software/Sensor fault", :in_favor))
    tab = team.evidence_tab()
    expect offered(tab) == ["{first} 1", "{second} 1"]
    for (name, stance) in [(first, "Against"), (second, "For")] {
      toggle(tab, "{name} 1")
      expect rows(tab) == ["E1 {stance} {name} Also on 1 other branch"]
      toggle(tab, "{name} 1")
    }

    tab.visit("/investigations/{team.id}")
    expect tab.texts(css(".ranking a"))
      == ["Cold bay", "Heater on", first, "Old crystal", "Patch", "Busy bus", second]
    expect tab.texts(css(".waiting a")) == [first, second]
    expect searched(tab, "Sensor") == [first, second]
    tab.click(css("[role=option]", text: second))
    expect tab.address() == team.address("Software/Sensor fault")
    tab.click("Withdraw E1")
    expect tab.texts(css("dialog li")) == [second, first]
  })
}

// Adds two under Software, and returns their ids. E1 is on the second, and E2 on the first.
fn Crew.add_two_sensor_faults(self) -> List<Text> {
  ids = [1, 2].map(_ => @ann.send(Server.drawing.add(@id, @branch("Software"), "Sensor fault")))
  for cause_id in ids.reversed() {
    @bo.send(Server.evidence.attach(@id, cause_id, Seen.of("Sensor fault"), :against, "It held"))
  }

  ids
}

fn numbered(number: Int) -> Text { "Sensor fault #{number} (under Software)" }

test "two with one title under one explanation are numbered in the tree's order" {
  play(() => {
    team = three_rivals()
    _ = team.add_two_sensor_faults()
    tab = team.evidence_tab()
    expect offered(tab) == ["{numbered(1)} 1", "{numbered(2)} 1"]
    (number, code) = each((1, "E2"), (2, "E1"))
    toggle(tab, "{numbered(number)} 1")
    expect rows(tab) == ["{code} Against {numbered(number)}"]
  })
}
