import tasks
import test_tabs { css }
import server/scenarios { anonymous, kill, start }
import ../share/board { Box, Tally }
import ./account { joined }
import ./crews { Crew }
import ./main { play }
import ./screens { attach, ranking_in, save_ruling }
import ./starting_trees { crew_with_tree }

test "people see the investigations that they've opened, newest first" with scenarios, test_tabs {
  play(() => {
    _ = joined("bo").send(Server.investigations.open("Wheel stall"))
    tab = joined("ann").open_tab("/")
    expect tab.is_visible("No investigations yet")
    for title in ["Safe mode", "Garbled frames"] {
      tab.click("New investigation")
      tab.type("What went wrong?", title)
      tab.click("Open the investigation")
      tab.visit("/")
    }

    expect tab.texts(css("main li h2")) == ["Garbled frames", "Safe mode"]
    expect anonymous().send(Server.investigations.list()) fails e and e.kind is :signed_out
  })
}

test "an investigation is opened once, even if that's sent again after a crash" with scenarios {
  play(() => {
    ann = joined("ann")
    same_call = ann.with_header("idempotency-key", "k1")
    id = same_call.send(Server.investigations.open("Safe mode"))
    kill()
    start([])
    expect same_call.send(Server.investigations.open("Safe mode")) == id
    expect ann.send(Server.investigations.list()).size == 1
  })
}

// ## Where it stands

fn Crew.titles_where(self, fits: fn(Box) -> Bool) -> List<Text> {
  @board().outlook().boxes.values().filter(fits).map(box => Text(box.branch.title))
}

test "rulings are carried up the tree, and a later one brings an explanation back" with scenarios {
  play(() => {
    team = crew_with_tree()
    team.rule("Bus storm", :ruled_out)
    expect team.titles_where(box => not box.is_in_play) == ["Bus storm"]
    team.rule("Slow patch", :ruled_out)
    expect team.titles_where(box => box.status == :ruled_out)
      == ["Overrun", "Late task", "Bus storm", "Slow patch"]
    expect team.titles_where(box => box.status == :moot) == ["No guard"]
    expect team.summary().progress
      == Progress { open: 1, confirmed: 0, ruled_out: 2, moot: 1, marked: 0 }

    team.rule("Slow patch", :confirmed)
    expect team.titles_where(box => box.status == :open)
      == ["Reset", "Power", "Overrun", "No guard"]
  })
}

test "new evidence or a withdrawal marks a ruling, until the lead rules again" with scenarios {
  play(() => {
    team = crew_with_tree()
    team.bo.send(team.attaching("No guard", :against))
    team.rule("No guard", :ruled_out)
    team.bo.send(team.attaching("Power", :against))
    expect team.marked().is_empty()

    team.ann.send(team.attaching("No guard", each(:against, :in_favor)))
    expect team.marked() == ["No guard"]
    expect team.titles_where(box => box.is_in_doubt and box.status == :ruled_out) == ["Overrun"]
    team.rule("No guard", :ruled_out)
    expect team.marked().is_empty() and team.titles_where(box => box.is_in_doubt).is_empty()

    team.bo.send(team.withdrawal(1))
    kill()
    start([])
    expect team.marked() == ["No guard"]
  })
}

test "an explanation isn't in doubt while an unmarked ruling is enough to fell it" with scenarios {
  play(() => {
    team = crew_with_tree()
    for cause in ["Bus storm", "Slow patch", "No guard"] { team.rule(cause, :ruled_out) }
    team.bo.send(team.attaching("Bus storm", :in_favor))
    expect team.titles_where(box => box.is_in_doubt) == ["Late task"]
  })
}

test "evidence that races a ruling marks it, whichever is saved first" with scenarios {
  play(() => {
    team = crew_with_tree()
    calls = [
      (copy team.ann, team.ruling("Power", :ruled_out)),
      (copy team.bo, team.attaching("Power", :in_favor)),
    ]
    match each(0, 1, 2) {
      0 => for (person, call) in calls { person.send(call) }
      1 => for (person, call) in calls.reversed() { person.send(call) }
      else => simulate(only: [], () => {
        _ = tasks.map_index(2, i => calls[i].0.post_call(calls[i].1))
      })
    }

    expect team.board().tallies.get(team.box_id("Power"))
      == Tally { verdict: :ruled_out, in_favor: 1, unseen: 1 }
  })
}

// ## The worked example

test "a newcomer opens the example, and the list shows how far it has got"
    with scenarios, test_tabs {
  play(() => {
    tab = joined("Ann").open_tab("/")
    tab.click("Open an example")
    expect tab.has_text(css("h1"), "Example: the flight computer reset")
    tab.visit("/")
    expect tab.texts(css(".legend li"))
      == ["1 confirmed", "5 open", "1 no longer matters", "4 ruled out"]
    expect tab.is_visible("1 ruling needs another look")
  })
}

// README.md walks a newcomer through this, so change the two together.
test "a newcomer rules out a cause in the example, and is told what to test next"
    with scenarios, test_tabs {
  play(() => {
    tab = joined("Ann").open_tab("/")
    tab.click("Open an example")
    expect tab.is_visible("3 of 4 explanations survive")
    expect tab.has_text(css("main"), "of the 12 boxes still in play")
    expect ranking_in(tab)[..2] == [
      "1 Heaters and valves drew current together Closes 4",
      "1 The battery was too cold Closes 4",
    ]

    tab.click(css(".ranking a", text: "The battery was too cold"))
    attach(tab, "Against", summary: "The battery stayed above 12 °C")
    expect tab.texts(css(".exhibit :is(.number, .stance)")) == ["E9", "Against"]
    tab.click("Make a ruling")
    save_ruling(tab, "Rule it out")
    expect tab.has_text(css(".box", showing: "Power dipped"), "Ruled out")
    tab.click("Overview")
    expect tab.is_visible("2 of 4 explanations survive")
    expect ranking_in(tab)[0] == "1 An old command was left in the timed queue Closes 2"
    expect tab.texts(css(".waiting li")) == [
      "The star tracker flooded the bus with retries Needs another look: ruled out without seeing 1 piece of evidence",
      "Patch 4.2 slowed the attitude filter Has 1 piece of evidence, and no ruling",
    ]
  })
}
