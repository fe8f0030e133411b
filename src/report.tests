// The shape of the report's text. These go by where the browser has drawn each heading.
import calls { Seen }
import test_tabs { BrowserTab, css }
import server/scenarios
import ../share/texts { Sentence, Title }
import ./crews { Crew, plot, three_rivals }
import ./evidence
import ./main { play }

with scenarios, test_tabs

type Medium = desk | phone | paper

fn Crew.report_on(self, medium: Medium) -> BrowserTab {
  tab = @bo.open_tab("/investigations/{@id}/report")
  match medium {
    :desk => tab.resize(1400, 900)
    :phone => tab.resize(390, 800)
    :paper => {
      tab.resize(720, 1000)
      tab.set_printing(true)
    }
  }

  tab
}

fn indent(tab: BrowserTab, title: Str) -> F64 { tab.bounding_box(css("h4", text: title)).x }

// A smaller step than this, in pixels, would be hard to see.
const least_step = 8.0

const chain: List<Title> = [
  "Power", "Battery", "Thermal control", "Heater loop", "Thermostat stuck", "Welded contact", "Arc",
  "Surge", "Bad filter", "Cracked capacitor",
]

test "each of the ten levels is further in than the last, and a finding on the tenth can be read" {
  play(() => {
    team = three_rivals()
    for i, title in chain {
      team.draw(if i == 0 { "Reset" } else { chain[i - 1] }, [title])
    }

    team.draw("Heater loop", ["Thin blanket"])
    team.need_all("Heater loop")
    team.bo.send(
      Server.evidence.attach(
        team.id,
        team.branch("Cracked capacitor"),
        Seen.of("Cracked capacitor"),
        :against,
        Sentence("x".repeat(240)),
        link: "https://plots.example/{"y".repeat(200)}",
        file: plot(),
      )
    )

    tab = team.report_on(each(Medium.all))
    expect indent(tab, "Thin blanket") == indent(tab, "Thermostat stuck")
    for i in 1..chain.size {
      expect indent(tab, chain[i]) >= indent(tab, chain[i - 1]) + least_step
    }

    expect tab.bounding_box(css(".exhibit")).width > 220.0
    expect not tab.overflows_horizontally(css("html, .finding, .exhibit"))
  })
}
