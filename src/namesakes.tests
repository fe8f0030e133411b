// Branches that have the same title are told apart wherever they're listed together.
import calls { Seen }
import random
import test_tabs { BrowserTab, css }
import extra/viewers/nesting { Move }
import server/scenarios { wait }
import ../share/plain_model { Model, cause_of }
import ../share/texts { Title }
import ./crews { Crew, crew }
import ./drawing
import ./evidence
import ./main { play }
import ./screens { search_for }
import ./starting_trees { three_rivals }

with scenarios, test_tabs

fn Crew.evidence_tab(self) -> BrowserTab { @bo.open_tab("/investigations/{@id}/evidence") }

// What the Cause filter offers, each with its number of rows. This leaves the filter open.
fn offered(tab: BrowserTab) -> List<Text> {
  tab.click("Filter by Cause")
  tab.texts(css("label:has([type=checkbox])"))
}

fn toggle(tab: BrowserTab, offer: Str) { tab.click(css("label", text: offer)) }

// Each row's number, stance and cause.
fn rows(tab: BrowserTab) -> List<Text> {
  tab.texts(css("tbody td:is(:nth-child(-n+2), :nth-child(4))")).chunks(3).map(it => it.join(" "))
}

fn searched(tab: BrowserTab, words: Str) -> List<Text> {
  search_for(tab, words)
  tab.texts(css("[role=option]"))
}

const first = "Sensor fault (under Brownout)"
const second = "Sensor fault (under Software)"

test "two causes with one title each name the explanation that they're under" {
  play(() => {
    team = three_rivals()
    for parent in ["Brownout", "Software"] { team.draw(parent, ["Sensor fault"]) }
    team.bo.send(team.attaching("Brownout/Sensor fault", :against))
    team.bo.send(team.reusing(1, "Software/Sensor fault", :in_favor))
    tab = team.evidence_tab()
    expect offered(tab) == ["{first} 1", "{second} 1"]
    for (name, stance) in [(first, "Against"), (second, "For")] {
      toggle(tab, "{name} 1")
      expect rows(tab) == ["E1 {stance} {name} Also on 1 other branch"]
      toggle(tab, "{name} 1")
    }

    tab.visit(team.overview())
    expect tab.texts(css(".ranking a"))
      == ["Cold bay", "Heater on", first, "Old crystal", "Patch", "Busy bus", second]
    expect tab.texts(css(".waiting a")) == [first, second]
    expect searched(tab, "Sensor") == [first, second]
    tab.click(css("[role=option]", text: second))
    expect tab.address() == team.address("Software/Sensor fault")
    tab.click("Withdraw E1")
    expect tab.texts(css("dialog li")) == [second, first]
  })
}

// Adds two under Software, and returns their ids. E1 is on the second, and E2 on the first.
fn Crew.add_two_sensor_faults(self) -> List<Text> {
  ids = [1, 2].map(_ => @ann.send(@adding("Software", "Sensor fault")))
  for cause_id in ids.reversed() {
    @bo.send(Server.evidence.attach(@id, cause_id, Seen.of("Sensor fault"), :against, "It held"))
  }

  ids
}

fn numbered(number: Int) -> Text { "Sensor fault #{number} (under Software)" }

test "two with one title under one explanation are numbered in the tree's order" {
  play(() => {
    team = three_rivals()
    _ = team.add_two_sensor_faults()
    tab = team.evidence_tab()
    expect offered(tab) == ["{numbered(1)} 1", "{numbered(2)} 1"]
    (number, code) = each((1, "E2"), (2, "E1"))
    toggle(tab, "{numbered(number)} 1")
    expect rows(tab) == ["{code} Against {numbered(number)}"]
  })
}

test "those numbers are given in a what-if, and where a cause is picked" {
  play(() => {
    team = three_rivals()
    _ = team.add_two_sensor_faults()
    team.draw("Brownout", ["Sensor fault"])
    team.bo.send(team.attaching("Patch", :against))
    tab = team.bo.open_tab(team.overview())
    tab.click("Suppose that {numbered(2)} is disproved")
    expect tab.texts(css(".what-if button span")) == [numbered(2)]
    tab.visit(team.address("Patch"))
    tab.click("Use on another cause: E3")
    tab.type("Find a cause", "Sensor")
    expect tab.texts(css("[role=option] b")) == ["Sensor fault", numbered(1), numbered(2)]
  })
}

test "a title that reads like another branch's name isn't taken for that branch" {
  play(() => {
    team = three_rivals()
    for parent in ["Brownout", "Software"] { team.draw(parent, ["Sensor fault"]) }
    team.draw("Software", [first])
    for cause in ["Brownout/Sensor fault", first] { team.bo.send(team.attaching(cause, :against)) }
    tab = team.evidence_tab()
    expect offered(tab).sorted() == ["Sensor fault #1 (under Brownout) 1", "{first} 1"]
    toggle(tab, "{first} 1")
    expect rows(tab) == ["E2 Against {first}"]
  })
}

test "long names are given whole on a phone, in the filter and the search" {
  set_time_limit(2m)
  play(() => {
    team = three_rivals()
    for end in ["1", "2"] {
      parent = Title("{"w".repeat(119)}{end}")
      team.draw("Software", [parent])
      team.draw(parent, ["Sensor fault"])
      team.bo.send(team.attaching("{parent}/Sensor fault", :against))
    }

    tab = team.evidence_tab()
    tab.resize(390, 800)
    expect offered(tab).size == 2 and not tab.overflows_horizontally(css("html, label, td"))
    tab.press("escape")
    expect searched(tab, "Sensor").size == 2
    expect not tab.overflows_horizontally(css("dialog, [role=listbox], [role=option]"))
  })
}

test "the filter stays with its cause while the tree is redrawn" {
  play(() => {
    team = three_rivals()
    [one, two] = team.add_two_sensor_faults() else never
    tab = team.evidence_tab()
    _ = offered(tab)
    toggle(tab, "{numbered(1)} 1")
    to = Move { id: two, parent: team.box_id("Software"), before: one }
    team.ann.send(Server.drawing.move(team.id, to))
    wait(15s)
    expect rows(tab) == ["E2 Against {numbered(2)}"]

    _ = team.ann.send(crews.rewording(team.id, team.tree().get(one) else never, title: "Drift, 5%"))
    wait(15s)
    expect rows(tab) == ["E2 Against Drift, 5% Made under the title “Sensor fault”"]
    toggle(tab, "Drift, 5% 1")
    expect rows(tab).size == 2
  })
}

test "a filtered cause's rows can be paged through, and Reset brings back the rest" {
  play(() => {
    team = three_rivals()
    _ = team.add_two_sensor_faults()
    for _ in 0..25 { team.bo.send(team.attaching("Sensor fault", :in_favor)) }
    tab = team.evidence_tab()
    _ = offered(tab)
    toggle(tab, "{numbered(1)} 26")
    tab.press("escape")
    tab.click("Next page")
    expect rows(tab) == ["E2 Against {numbered(1)}"]
    tab.click(css("button", text: "Reset"))
    expect tab.is_visible("1–25 of 27")
  })
}

// Some of these read alike, and so do some of the trails that they make.
const titles: List<Title> = ["Fuse", "Fuse", " Fuse ", "fuse", "Fuse / Fuse", "Reset"]

// Some of its sharings and moves are refused, which does no harm here.
fn Crew.draw_namesakes(self, seed: Int) -> Model {
  var rng = random.new(seed)
  for step in 0..24 {
    branches = @tree().branches
    [one, other] = [0, 1].map(_ => branches[rng.below(branches.size)].id) else never
    _ = match step % 6 {
      4 => @ann.post_call(Server.drawing.share(@id, one, other))
      5 => @ann.post_call(Server.drawing.move(@id, Move { id: one, parent: other, before: none }))
      else => @ann.post_call(Server.drawing.add(@id, min(one, other), titles[rng.below(6)]))
    }
  }

  Model { branches: @tree().branches }
}

test "in any tree, each list gives a cause a name of its own, and the filter lists only its rows" {
  set_time_limit(2m)
  seed = each(0..8)
  play(() => {
    team = crew()
    model = team.draw_namesakes(seed)
    causes = model.causes()
    names = causes.map(it => model.name(it))
    expect Set.of(names).size == causes.size
    for i, cause in causes {
      title = Seen.of(Text(cause.title))
      team.bo.send(
        if i == 0 {
          Server.evidence.attach(team.id, cause.id, title, :against, "It held")
        } else {
          Server.evidence.reuse(team.id, 1, cause.id, title, :against)
        }
      )
    }

    tab = team.evidence_tab()
    expect offered(tab).sorted() == names.map(it => "{it} 1").sorted()
    for i, cause in causes {
      toggle(tab, "{names[i]} 1")
      expect rows(tab).size == 1 and rows(tab)[0].starts_with("E1 Against {names[i]} Also on")
      expect tab.attribute(css(".row-link"), "href")
        == "/investigations/{team.id}/branches/{cause_of(cause)}"
      toggle(tab, "{names[i]} 1")
    }

    tab.visit(team.overview())
    expect tab.texts(css(".ranking a")) == model.ranking().map(((_, id, _)) => {
      copy names[causes.find_where(it => cause_of(it) == id) else never]
    })

    expect tab.texts(css(".waiting a")) == names
    firsts = model.boxes().map(it => it.branch).filter(it => model.places(it)[0] == it)
    expect searched(tab, "")[..firsts.size] == firsts.map(it => model.name(it))
    tab.click(css("[role=option]", text: names[0]))
    tab.click("Withdraw E1")
    expect tab.texts(css("dialog li")) == names
  })
}
