// Wherever a box's status is shown, it says if that rests on a ruling that needs another look.
import test_tabs { css }
import server/scenarios
import ./crews { crew_with_tree }
import ./main { play }

test "what has fallen only because of a marked ruling says so, in the outline, lists and report"
    with scenarios, test_tabs {
  play(() => {
    team = crew_with_tree()
    for cause in ["Power", "No guard"] { team.rule(cause, :ruled_out) }
    team.bo.send(team.attaching("No guard", :in_favor))
    tab = team.cy.open_tab(team.address("Reset"))
    match each("outline", "explanations", "causes", "report") {
      "outline" => {
        tab.resize(390, 800)
        tab.click("Outline")
        expect tab.has_text(css(".line", showing: "Overrun"), "In doubt")
      }
      "explanations" =>
        expect tab.texts(css(".links li")) == ["Power Ruled out", "Overrun In doubt Ruled out"]
      "causes" => {
        tab.visit(team.address("Overrun"))
        expect tab.texts(css(".links li"))
          == ["Late task No longer matters", "No guard Another look Ruled out"]
      }
      else => {
        tab.click("Report")
        expect tab.is_visible("No explanation survives")
          and tab.is_visible("This rests on a ruling that needs another look.")
      }
    }
  })
}
