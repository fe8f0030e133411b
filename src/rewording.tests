// A finding or a ruling gives the title that it was made under, while its branch has another.
import test_tabs { BrowserTab, css }
import server/scenarios { kill, start }
import ./crews { Crew, crew }
import ./investigations
import ./main { play }

fn reword(tab: BrowserTab, title: Str) {
  tab.click("Change this branch")
  tab.click("Edit the wording")
  tab.type("Title", title)
  tab.click("Save")
}

fn under(title: Str) -> Text { "Made under the title “{title}”" }

test "a ruling and a finding give their old title, until the cause has it again"
    with scenarios, test_tabs {
  play(() => {
    team = crew()
    team.draw("Reset", ["Power"])
    team.bo.send(team.attaching("Power", :against))
    team.rule("Power", :ruled_out)
    address = team.address("Power")
    tab = team.ann.open_tab(address)
    reword(tab, "Memory leak")
    progress = team.cy.send(Server.investigations.summary(team.id)).progress
    expect progress.ruled_out == 1 and progress.marked == 0
    kill()
    start([])

    given = css(":is(.ruling b, .exhibit .number, .row-link, .old-title)")
    tab.reload()
    expect tab.texts(given) == ["Ruled out", under("Power"), "E1", under("Power")]
    tab.click("Report")
    expect tab.texts(given) == ["Ruled out", under("Power"), "E1", under("Power")]
    tab.click("Evidence")
    expect tab.texts(given) == ["E1", under("Power")]

    team.bo.send(team.attaching("Memory leak", :against))
    tab.visit(address)
    expect tab.texts(given) == ["Ruled out", under("Power"), "E2", "E1", under("Power")]
    reword(tab, "Power")
    expect tab.texts(given) == ["Ruled out", "E2", under("Memory leak"), "E1"]
  })
}

test "the form to reword a branch warns just if it has evidence or a ruling of its own"
    with scenarios, test_tabs {
  play(() => {
    team = crew()
    team.draw("Reset", ["Power", "Software", "Clock"])
    team.bo.send(team.attaching("Power", :against))
    team.draw("Power", ["Battery", "Fuse"])
    team.bo.send(team.attaching("Fuse", :against))
    team.rule("Software", :ruled_out)
    title = each("Reset", "Power", "Battery", "Fuse", "Software", "Clock")
    tab = team.ann.open_tab(team.address(title))
    tab.click("Change this branch")
    tab.click("Edit the wording")
    expect tab.is_visible(
      "Its evidence and rulings will stay with it. A different cause needs a new branch."
    ) == (title is "Power" | "Fuse" | "Software")
  })
}
