// Wherever a box's status is shown, it says if that rests on a ruling that needs another look.
import random
import test_tabs { BrowserTab, css }
import server/scenarios
import ../share/board { Box }
import ../share/logic { Gate, Standing }
import ../share/plain_model { Model }
import ./crews { Crew, crew }
import ./main { play }
import ./starting_trees { crew_with_tree }

test "what has fallen only because of a marked ruling says so, in the outline, lists and report"
    with scenarios, test_tabs {
  play(() => {
    team = crew_with_tree()
    for cause in ["Power", "No guard"] { team.rule(cause, :ruled_out) }
    team.bo.send(team.attaching("No guard", :in_favor))
    tab = team.cy.open_tab(team.address("Reset"))
    match each("outline", "explanations", "causes", "report") {
      "outline" => {
        tab.resize(390, 800)
        tab.click("Outline")
        expect tab.has_text(css(".line", showing: "Overrun"), "In doubt")
      }
      "explanations" =>
        expect tab.texts(css(".links li")) == ["Power Ruled out", "Overrun In doubt Ruled out"]
      "causes" => {
        tab.visit(team.address("Overrun"))
        expect tab.texts(css(".links li"))
          == ["Late task In doubt No longer matters", "No guard Another look Ruled out"]
      }
      else => {
        tab.click("Report")
        expect tab.is_visible("No explanation survives")
          and tab.is_visible("This rests on a ruling that needs another look.")
      }
    }
  })
}

// Reset needs just one of Brownout and Software. Brownout needs all of its three, and Ann has ruled
// out Heater on.
fn brownout() -> Crew {
  team = crew()
  team.draw("Reset", ["Brownout", "Software"])
  team.draw("Brownout", ["Heater on", "Weak battery", "Cold start"])
  team.set_gate("Brownout", :needs_all)
  team.rule("Heater on", :ruled_out)
  team
}

const changes_nothing = "An explanation above this has fallen, so settling it would change nothing."

const may_matter =
  "An explanation above this has fallen, but may come back, so this may matter again."

test "what no longer matters only because of a marked ruling says so, wherever its status is"
    with scenarios, test_tabs {
  set_time_limit(2m)
  play(() => {
    team = brownout()
    is_marked = each(false, true)
    if is_marked { team.bo.send(team.attaching("Heater on", :in_favor)) }
    tab = team.cy.open_tab(team.overview())
    expect tab.texts(css(".ranking li")) == ["1 Software Closes 2 What if?"]
    expect tab.texts(css(".legend li")) == ["1 open", "2 no longer matter", "1 ruled out"]

    for cause in ["Weak battery", "Cold start"] {
      tab.visit(team.address(cause))
      expect tab.has_text(css(".details header"), "In doubt") == is_marked
      expect tab.is_visible(may_matter) == is_marked
        and tab.is_visible(changes_nothing) != is_marked
    }

    tab.visit(team.address("Brownout"))
    for (button, place) in [
      ("Diagram", ".box"), ("Outline", ".line"), ("Outline", ".links li"), ("Report", ".branch"),
    ] {
      tab.click(button)
      rows = tab.texts(css(place, showing: "No longer matters"))
      expect rows.map(row => row.contains("In doubt")) == [is_marked, is_marked]
    }
  })
}

test "the warnings go once the explanation falls anyway" with scenarios, test_tabs {
  play(() => {
    team = brownout()
    team.bo.send(team.attaching("Heater on", :in_favor))
    team.rule("Cold start", :ruled_out)
    tab = team.cy.open_tab(team.address("Weak battery"))
    expect tab.is_visible(changes_nothing) and not tab.screen().contains("In doubt")
    expect tab.texts(css(".box:has(.flag)")) == ["Heater on Ruled out Another look"]
  })
}

test "a box's own mark comes before its doubt" with scenarios, test_tabs {
  play(() => {
    team = brownout()
    team.rule("Weak battery", :open)
    for cause in ["Heater on", "Weak battery"] { team.bo.send(team.attaching(cause, :in_favor)) }
    tab = team.cy.open_tab(team.address("Weak battery"))
    expect tab.is_visible(may_matter)
    expect tab.texts(css(".box", showing: "Weak battery"))
      == ["Weak battery No longer matters Another look"]
    tab.click("Report")
    expect tab.texts(css(".branch > .row", showing: "Weak battery"))
      == ["Weak battery No longer matters Needs another look In doubt"]
  })
}

// Each seed takes a browser a few seconds.
const seeds = 8

test "on each screen of any investigation, a status has a warning just when the plain model does"
    with scenarios, test_tabs {
  set_time_limit(2m)
  seed = each(0..seeds)
  play(() => {
    team = crew_with_tree()
    boxes = ruled_at_random(team, seed).boxes()
    tab = team.cy.open_tab(team.overview())
    expect_warnings(tab, boxes, about: boxes[0])
    for box in boxes {
      tab.visit(team.address(box.branch.title))
      tab.click("Outline")
      expect_warnings(tab, boxes, about: box)
    }

    tab.click("Report")
    expect_warnings(tab, boxes, about: boxes[0])
  })
}

// Draws the gates, rules on every cause, and then marks about half of those rulings.
fn ruled_at_random(team: Crew, seed: Int) -> Model {
  var rng = random.new(seed)
  for title in ["Reset", "Overrun", "Late task"] { team.set_gate(title, Gate.all[rng.below(2)]) }

  var model = Model { branches: team.tree().branches }
  for cause in model.branches.filter(branch => model.is_cause(branch)) {
    verdict = Standing.all[rng.below(3)]
    team.rule(cause.title, verdict)
    model.rule(cause.id, verdict, model.entries.size)
    if rng.below(2) == 0 {
      team.bo.send(team.attaching(cause.title, :in_favor))
      model.attach(cause.id, :in_favor)
    }
  }

  model
}

// `about` is the box that the screen's heading speaks of.
fn expect_warnings(tab: BrowserTab, boxes: [Box], about: Box) {
  expect tab.is_visible("This rests on a ruling that needs another look.") == about.is_in_doubt
  expect tab.is_visible(may_matter) == (about.status == :moot and about.is_in_doubt)
  expect tab.is_visible(changes_nothing) == (about.status == :moot and not about.is_in_doubt)

  // Every status has an icon, so a new place that shows one has to be added here.
  rows = tab.texts(css(":is(.box, .line, .links > li, .branch > .row):has(.status-icon)"))
  expect tab.count(css(".status-icon")) == rows.size + tab.count(css("header .status-icon"))
  in_report = tab.texts(css(".branch > .row"))
  for row in rows {
    box = boxes.first_where(it => row.starts_with(it.branch.title)) else panic("no box for {row}")
    is_marked = box.tally.verdict is not none and box.tally.unseen > 0

    // Only the report's own row for a branch has room for both warnings.
    expect row.contains("In doubt") == (box.is_in_doubt and (in_report.has(row) or not is_marked))
    expect row.lower_ascii().contains("another look") == is_marked
  }
}
