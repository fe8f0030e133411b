// A finding or a ruling gives the title that it was made under, while its branch has another.
import random
import test_tabs { BrowserTab, css }
import server/scenarios { kill, start }
import ../share/texts { Title }
import ./crews { Crew, crew }
import ./main { play }
import ./screens { begin_rewording, reword }

fn under(title: Str) -> Text { "Made under the title “{title}”" }

test "a ruling and a finding give their old title, until the cause has it again"
    with scenarios, test_tabs {
  play(() => {
    team = crew()
    team.draw("Reset", ["Power"])
    team.bo.send(team.attaching("Power", :against))
    team.rule("Power", :ruled_out)
    address = team.address("Power")
    tab = team.ann.open_tab(address)
    reword(tab, "Memory leak")
    progress = team.summary().progress
    expect progress.ruled_out == 1 and progress.marked == 0
    kill()
    start([])

    given = css(":is(.ruling b, .exhibit .number, .row-link, .old-title)")
    tab.reload()
    expect tab.texts(given) == ["Ruled out", under("Power"), "E1", under("Power")]
    tab.click("Report")
    expect tab.texts(given) == ["Ruled out", under("Power"), "E1", under("Power")]
    tab.click("Evidence")
    expect tab.texts(given) == ["E1", under("Power")]

    team.bo.send(team.attaching("Memory leak", :against))
    tab.visit(address)
    expect tab.texts(given) == ["Ruled out", under("Power"), "E2", "E1", under("Power")]
    reword(tab, "Power")
    expect tab.texts(given) == ["Ruled out", "E2", under("Memory leak"), "E1"]
  })
}

test "the form to reword a branch warns just if it has evidence or a ruling of its own"
    with scenarios, test_tabs {
  play(() => {
    team = crew()
    team.draw("Reset", ["Power", "Software", "Clock"])
    team.bo.send(team.attaching("Power", :against))
    team.draw("Power", ["Battery", "Fuse"])
    team.bo.send(team.attaching("Fuse", :against))
    team.rule("Software", :ruled_out)
    title = each("Reset", "Power", "Battery", "Fuse", "Software", "Clock")
    tab = team.ann.open_tab(team.address(title))
    begin_rewording(tab)
    expect tab.is_visible(
      "Its evidence and rulings will stay with it. A different cause needs a new branch."
    ) == (title is "Power" | "Fuse" | "Software")
  })
}

// The titles that each finding and ruling was made under, oldest first, and the cause's title now.
data Past { title: Title, findings: List<Text> = [], rulings: List<Text> = [] }

const titles: List<Title> = ["Power", "power", "Memory leak"]

// It ends with a finding, so that the ruling in force is waiting for the lead.
fn reworded_at_random(team: Crew, seed: Int) -> Past {
  var rng = random.new(seed), past = Past { title: "Power" }
  team.draw("Reset", [past.title])
  for step in 0..9 {
    if step % 2 == 0 {
      team.bo.send(team.attaching(past.title, :against))
      past.findings.push(past.title)
    } else {
      team.rule(past.title, :open)
      past.rulings.push(past.title)
    }

    title = titles[rng.below(titles.size)]
    team.reword(past.title, title: title)
    past.title = title
  }

  past
}

// Each of the rows at `place` has to give its old title if it has one, and else none.
fn Past.expect_titles(self, tab: BrowserTab, place: Str, made_under: [Text]) {
  rows = tab.texts(css(place))
  expect rows.size == made_under.size
  for i, row in rows {
    expect if made_under[i] == @title {
      not row.contains("Made under")
    } else {
      row.contains(under(made_under[i]))
    }
  }
}

test "after any rewordings, each place that shows a finding or a ruling gives just its old title"
    with scenarios, test_tabs {
  set_time_limit(2m)
  seed = each(0..6)
  play(() => {
    team = crew()
    past = reworded_at_random(team, seed)
    (findings, in_force) = (past.findings.reversed(), past.rulings[3..])
    tab = team.ann.open_tab(team.address(past.title))
    tab.click("3 earlier rulings")
    past.expect_titles(tab, ".ruling", past.rulings.reversed())
    past.expect_titles(tab, ".exhibit", findings)
    tab.click("Rule again")
    past.expect_titles(tab, "dialog .exhibit", findings)
    tab.click("Cancel")
    tab.click("Overview")
    past.expect_titles(tab, ".waiting li", in_force)
    tab.click("Evidence")
    past.expect_titles(tab, "tbody tr", findings)
    tab.click("Report")
    past.expect_titles(tab, ".ruling", in_force)
    past.expect_titles(tab, ".exhibit", past.findings)

    // A narrower cause shows the same findings, as broader evidence.
    team.rule(past.title, :open)
    team.draw(past.title, ["Battery"])
    tab.visit(team.address("Battery"))
    past.expect_titles(tab, ".exhibit", findings)
  })
}
