import calls
import test_tabs { css }
import server/scenarios { anonymous, kill, start }
import ./account { joined }
import ./crews { plot }
import ./main { play }
import ./screens { write_finding }
import ./starting_trees { crew_with_tree }
import ./team

test "a file that comes with evidence is kept, and only the team can fetch it" with scenarios {
  play(() => {
    (team, stranger) = (crew_with_tree(), joined("Mal"))
    log: calls.Upload<10_000_000> = calls.Upload {
      client_file_name: "bus.log",
      client_content_type: "text/plain",
      bytes: "28.0 V".bytes,
    }

    team.bo.send(team.attaching("Power", :against, "It held", file: log))
    team.bo.send(team.attaching("Power", :against))
    kill()
    start([])
    expect team.cy.get("/files/{team.id}/1").body == "28.0 V"
    expect team.cy.get("/files/{team.id}/2").status() == 404
    expect stranger.get("/files/{team.id}/1").status() == 404
    expect anonymous().get("/files/{team.id}/1").status() == 401

    team.ann.send(Server.team.remove(team.id, team.person_id("Bo")))
    expect team.bo.get("/files/{team.id}/1").status() == 404
  })
}

test "an engineer attaches a file through the form" with scenarios, test_tabs {
  play(() => {
    team = crew_with_tree()
    tab = team.bo.open_tab(team.address("Power"))
    write_finding(tab, "Against", "It held")
    tab.add_file("bus.log", "text/plain", "28.0 V")
    tab.type("Plot, log or other file (optional)", "bus.log")
    tab.click("Attach")
    expect tab.attribute("bus.log", "href") == "/files/{team.id}/1"
    expect tab.count(css(".exhibit img")) == 0
  })
}

test "a plot is shown with its evidence" with scenarios, test_tabs {
  play(() => {
    team = crew_with_tree()
    team.bo.send(team.attaching("Power", :in_favor, "A dip", file: plot()))
    tab = team.cy.open_tab("/investigations/{team.id}/report")
    expect tab.attribute(css(".exhibit img"), "src") == "/files/{team.id}/1"
  })
}
