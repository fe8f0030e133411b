// The shape of the report's text. These go by where the browser has drawn each heading.
import random
import test_tabs { BrowserTab, css }
import server/scenarios
import ../share/texts { Link, Sentence, Title }
import ../share/tree { max_depth }
import ./crews { Crew, crew, plot }
import ./main { play }
import ./starting_trees { three_rivals }

with scenarios, test_tabs

type Medium = desk | phone | paper

fn Crew.report_on(self, medium: Medium) -> BrowserTab {
  tab = @bo.open_tab("/investigations/{@id}/report")
  match medium {
    :desk => tab.resize(1400, 900)
    :phone => tab.resize(390, 800)
    :paper => {
      tab.resize(720, 1000)
      tab.set_printing(true)
    }
  }

  tab
}

fn indent(tab: BrowserTab, title: Str) -> F64 { tab.bounding_box(css("h4", text: title)).x }

// A smaller step than this, in pixels, would be hard to see.
const least_step = 8.0

const chain: List<Title> = [
  "Power", "Battery", "Thermal control", "Heater loop", "Thermostat stuck", "Welded contact", "Arc",
  "Surge", "Bad filter", "Cracked capacitor",
]

test "each of the ten levels is further in than the last, and a finding on the tenth can be read" {
  set_time_limit(2m)
  play(() => {
    team = three_rivals()
    for i, title in chain {
      team.draw(if i == 0 { "Reset" } else { chain[i - 1] }, [title])
    }

    team.draw("Heater loop", ["Thin blanket"])
    team.set_gate("Heater loop", :needs_all)
    (summary, link) = (Sentence("x".repeat(240)), Link("https://plots.example/{"y".repeat(200)}"))
    team.bo.send(team.attaching("Cracked capacitor", :against, summary, link: link, file: plot()))

    tab = team.report_on(each(Medium.all))
    expect indent(tab, "Thin blanket") == indent(tab, "Thermostat stuck")
    for i in 1..chain.size {
      expect indent(tab, chain[i]) >= indent(tab, chain[i - 1]) + least_step
    }

    expect tab.bounding_box(css(".exhibit")).width > 220.0
    expect not tab.overflows_horizontally(css("html, .branch, .exhibit"))
  })
}

// It reaches the deepest level, and returns the title of each branch's parent, by its own.
fn Crew.draw_deep_tree(self, seed: Int) -> Map<Text, Text> {
  var rng = random.new(seed), parents = Map<Text, Text>()
  var with_room: List<(Text, Int)> = [("Reset", 0)]
  for i in 0..30 {
    (parent, depth) = copy with_room[if i < max_depth { i } else { rng.below(with_room.size) }]
    title = Title("{i}{"w".repeat(rng.below(2) * 118)}")
    @draw(parent, [title])
    parents[title] = parent
    if depth + 1 < max_depth { with_room.push((title, depth + 1)) }
  }

  parents
}

// A reader takes a branch to be under the nearest heading above it that's clearly further out.
test "the tree can be read back from the report's indents, whatever its shape" {
  set_time_limit(2m)
  seed = each(0..3)
  play(() => {
    team = crew()
    parents = team.draw_deep_tree(seed)
    tab = team.report_on(each(Medium.all))
    headings = css(".report :is(h2, h4)")
    (titles, indents) = (tab.texts(headings), tab.bounding_boxes(headings).map(it => it.x))
    expect titles.size == parents.size + 1
    for i in 1..titles.size {
      above = indents[..i].find_last_where(it => it <= indents[i] - least_step)
      expect above.map(it => titles[it]) == parents.get(titles[i])
      for j in 1..i {
        if parents.get(titles[j]) == parents.get(titles[i]) { expect indents[j] == indents[i] }
      }
    }

    expect not tab.overflows_horizontally(css("html, .branch"))
  })
}
