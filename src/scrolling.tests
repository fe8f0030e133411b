// A page ends where its content does. These go by where the browser has drawn things.
import test_tabs { BrowserTab, css }
import server/scenarios
import ../share/texts { Title }
import ./crews { Crew }
import ./main { play }
import ./screens { open_sized }
import ./starting_trees { three_rivals }

with scenarios, test_tabs

// That makes 74 boxes, and the last is "8.7".
fn Crew.lengthen(self) {
  for i in 1..=8 {
    @draw("Reset", ["{i}"])
    @draw("{i}", List.filled_by(7, j => Title("{i}.{j + 1}")))
  }
}

// The first turn takes what's under the pointer to its end, and the next moves the page.
fn wheel_to_the_end(tab: BrowserTab, over: Str) {
  for _ in 0..2 { tab.scroll_by(css(over), 0.0, 100_000.0) }
}

fn bottom(tab: BrowserTab, target: Str) -> F64 {
  box = tab.bounding_box(target)
  box.y + box.height
}

test "the wheel stops at a long outline's last row, for those who can't draw too" {
  set_time_limit(2m)
  play(() => {
    team = three_rivals()
    team.lengthen()
    (person, is_concluded) = each((copy team.bo, false), (copy team.ann, true))
    if is_concluded { team.conclude() }
    tab = open_sized(person, team.overview(), 1400, 900)
    tab.click("Outline")
    wheel_to_the_end(tab, ".outline")
    expect tab.bounding_box(css("h1")).y >= 0.0
    expect 800.0 < bottom(tab, css(".line .title", text: "8.7")) <= 900.0
  })
}

test "on a phone, the page ends with the open cause's details and the usual margin" {
  set_time_limit(2m)
  play(() => {
    team = three_rivals()
    tab = open_sized(team.bo, team.address("Patch"), 390, 800)
    wheel_to_the_end(tab, ".details")
    usual = bottom(tab, css(".details"))
    team.lengthen()
    tab.reload()
    wheel_to_the_end(tab, ".details")
    expect bottom(tab, css(".details")) == usual and usual > 740.0
  })
}

test "no screen can be scrolled past the app's end, whoever looks and however long its lists are" {
  set_time_limit(3m)
  play(() => {
    team = three_rivals()
    team.lengthen()
    for _ in 0..30 { team.bo.send(team.attaching("Patch", :against)) }
    person = each(copy team.ann, copy team.cy)
    (width, height) = each((1400, 900), (390, 800))
    overview = team.overview()
    tab = open_sized(person, overview, width, height)
    for address in [overview, team.address("Patch"), team.address("Reset")] {
      for form in ["Diagram", "Outline"] {
        tab.visit(address)
        tab.click(form)
        expect ends_with_the_app(tab, height)
      }
    }

    for section in ["evidence", "history", "report", "team"] {
      tab.visit("{overview}/{section}")
      expect ends_with_the_app(tab, height)
    }
  })
}

fn ends_with_the_app(tab: BrowserTab, height: Int) -> Bool {
  tab.scroll_by(css("h1"), 0.0, 100_000.0)
  (bottom(tab, css(".shell")) - F64(height)).abs() < 1.0
    and not tab.overflows_horizontally(css("html"))
}
