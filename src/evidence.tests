import tasks
import test_tabs { BrowserTab, css }
import server/scenarios { wait }
import ./account { joined }
import ./main { play }
import ./screens { save_withdrawal, write_finding }
import ./starting_trees { crew_with_tree, three_rivals }

test "the lead and engineers attach evidence, and the whole team reads it" with scenarios {
  play(() => {
    (team, stranger) = (crew_with_tree(), joined("Mal"))
    team.bo.send(team.attaching("Power", :against, "The bus held 28 V"))
    team.ann.send(team.attaching("Bus storm", :in_favor, "Retries spiked"))
    expect team.cy.send(team.attaching("Power", :against)) fails e
      and e.message == "Observers can't attach or withdraw evidence."
    expect stranger.send(team.attaching("Power", :against)) fails e and e.kind is :not_found
    expect stranger.send(Server.evidence.list(team.id)) fails e and e.kind is :not_found

    expect team.exhibits().map(it => "E{it.number} {it.cause}, {it.author}: {it.summary}")
      == ["E2 Bus storm, Ann: Retries spiked", "E1 Power, Bo: The bus held 28 V"]
    expect team.cy.send(Server.evidence.list(team.id, team.box_id("Power"))).map(it => it.number)
      == [1]
  })
}

test "evidence only goes on a cause, as its author saw it" with scenarios {
  play(() => {
    team = crew_with_tree()
    for title in ["Reset", "Overrun"] {
      expect team.bo.send(team.attaching(title, :against)) fails e
        and e.message.contains("causes at the tips")
    }

    reworded =
      Server.evidence.attach(team.id, team.box_id("Power"), Seen.of("No power"), :against, "28 V")
    expect team.bo.send(reworded) fails e and e.code == "changed_elsewhere"
    expect team.exhibits().is_empty()
  })
}

test "only its author withdraws evidence, just once, and it stays in the record" with scenarios {
  play(() => {
    team = crew_with_tree()
    team.bo.send(team.attaching("Power", :against))
    withdrawal = team.withdrawal(1)
    expect team.ann.send(withdrawal) fails e and e.message.contains("Only its author")
    team.bo.send(withdrawal)
    expect team.bo.send(withdrawal) fails e and e.message.contains("already been withdrawn")
    expect team.bo.send(team.withdrawal(each(0, 2, 3))) fails e
      and e.message == "There's no such evidence."
    expect team.exhibits().map(it => (it.withdraws, it.is_withdrawn))
      == [(some(1), false), (none, true)]
  })
}

test "a branch that has evidence under it can't be removed" with scenarios {
  play(() => {
    team = crew_with_tree()
    team.bo.send(team.attaching("Bus storm", :against))
    expect team.ann.send(team.removal("Overrun")) fails e
      and e.message.contains("“Bus storm” has evidence")
    team.ann.send(team.removal("Slow patch"))
  })
}

test "evidence that arrives at the same time is all kept, with a number each" with scenarios {
  play(() => {
    team = crew_with_tree()
    attaching = team.attaching("Power", :against)
    simulate(only: [], () => {
      _ = tasks.map_index(
        4,
        i => (if i % 2 == 0 { team.ann } else { team.bo }).post_call(attaching),
      )
    })

    expect team.exhibits().map(it => it.number) == [4, 3, 2, 1]
  })
}

expect texts.is_web_address("https://plots.example/bus?day=3")
expect not texts.is_web_address("javascript:alert(1)") and not texts.is_web_address("/people")

// ## Through the page

test "an engineer attaches and withdraws evidence, and an observer watches"
    with scenarios, test_tabs {
  play(() => {
    team = crew_with_tree()
    team.ann.send(team.attaching("Power", :against, "No undervoltage flag"))
    team.ann.send(team.attaching("Bus storm", :in_favor))
    (tab, onlooker) =
      (team.bo.open_tab(team.address("Power")), team.cy.open_tab(team.address("Power")))
    write_finding(tab, "For", "A dip at 03:12")
    tab.type("Link (optional)", "ftp://plots.example/dip")
    tab.click("Attach")
    expect tab.has_text(css("dialog"), "Enter a web address")
    tab.type("Link (optional)", "https://plots.example/dip")
    tab.click("Attach")
    expect tab.is_visible("1 for, 1 against") and not tab.is_visible("Withdraw E1")
    expect tab.attribute(css(".source"), "href") == "https://plots.example/dip"

    tab.click("Withdraw E3")
    save_withdrawal(tab)
    wait(15s)
    expect onlooker.texts(css(".headline"))
      == ["Withdraws E3: Wrong day", "A dip at 03:12", "No undervoltage flag"]
    expect onlooker.texts(css(".stance")) == ["Withdrawal", "For", "Against"]
    expect onlooker.texts(css(".is-withdrawn .number")) == ["E3"]
    expect onlooker.is_visible("0 for, 1 against") and not onlooker.is_visible("Attach evidence")
  })
}

test "turning a tablet on its side doesn't close a form" with scenarios, test_tabs {
  play(() => {
    team = crew_with_tree()
    tab = team.bo.open_tab(team.address("Power"))
    write_finding(tab, "Against", "The bus held 28 V")
    tab.resize(768, 1024)
    expect tab.value("What did you find?") == "The bus held 28 V"
  })
}

test "evidence is attached once, whatever the network does" with scenarios, test_tabs {
  play(() => {
    team = crew_with_tree()
    tab = team.bo.open_tab(team.address("Power"))
    write_finding(tab, "Against", "The bus held 28 V")
    tab.set_network(each(:lost_request(1), :lost_reply(1), :repeat(5s)))
    tab.click("Attach")
    wait(45s)
    expect team.exhibits().size == 1 and tab.count(css("dialog")) == 0
  })
}

test "an engineer keeps what they've typed if the cause is broken down meanwhile"
    with scenarios, test_tabs {
  play(() => {
    team = crew_with_tree()
    tab = team.bo.open_tab(team.address("Power"))
    write_finding(tab, "Against", "The bus held 28 V")
    team.draw("Power", ["Short"])
    wait(15s)
    tab.click("Attach")
    expect tab.has_text(css("dialog"), "“Power” isn't one") and team.exhibits().is_empty()
    expect tab.value("What did you find?") == "The bus held 28 V"
  })
}

test "the table lists all the evidence, and finds it by its number or its words"
    with scenarios, test_tabs {
  play(() => {
    team = crew_with_tree()
    tab = team.cy.open_tab("/investigations/{team.id}/evidence")
    expect tab.is_visible("Nobody has attached any evidence yet.")
    team.bo.send(team.attaching("Power", :against, "The bus held 28 V"))
    team.ann.send(team.attaching("Bus storm", :in_favor, "Retries spiked"))
    team.bo.send(team.withdrawal(1))
    tab.reload()
    expect tab.texts(css("tbody td:nth-child(-n+5)")).chunks(5).map(row => row.join(" | ")) == [
      "E3 | Withdrawal | Withdraws E1: Wrong day | Power | Bo",
      "E2 | For | Retries spiked | Bus storm | Ann",
      "E1 | Against Withdrawn | The bus held 28 V | Power | Bo",
    ]

    expect listed_for(tab, each("E2", "spiked")) == ["E2"]
    tab.click("E2")
    expect tab.address() == team.address("Bus storm")
  })
}

test "the table finds evidence by its details or either title of its cause, and by its author"
    with scenarios, test_tabs {
  play(() => {
    team = three_rivals(cy_seat: :engineer)
    team.bo.send(team.attaching("Patch", :against, details: "Run on the testbed"))
    team.ann.send(team.attaching("Busy bus", :against))
    team.reword("Patch", title: "Upload")
    tab = team.cy.open_tab("{team.overview()}/evidence")
    for words in ["testbed", "Patch", "Upload"] {
      expect listed_for(tab, words) == ["E1"]
      expect listed_for(tab, "") == ["E2", "E1"]
    }

    tab.click("Filter by From")
    tab.click(css("label", showing: "Ann"))
    expect tab.texts(css(".row-link")) == ["E2"]
  })
}

fn listed_for(tab: BrowserTab, words: Str) -> List<Text> {
  tab.type("Search", words)
  wait(1s)
  tab.texts(css(".row-link"))
}

type Redrawing = unruled | untouched | broken_down | restored | broken_down_meanwhile

test "the form to withdraw evidence promises a mark just when one follows"
    with scenarios, test_tabs {
  play(() => {
    team = crew_with_tree()
    team.bo.send(team.attaching("Power", :against))
    team.rule("No guard", :open)
    redrawing = each(Redrawing.all)
    if redrawing is not :unruled { team.rule("Power", :open) }
    if redrawing is :broken_down | :restored { team.draw("Power", ["Short"]) }
    if redrawing is :broken_down { team.rule("Short", :ruled_out) }
    if redrawing is :restored { team.ann.send(team.removal("Short")) }
    tab = team.bo.open_tab(team.address("Power"))
    tab.click("Withdraw E1")
    if redrawing is :broken_down_meanwhile { team.draw("Power", ["Short"]) }
    wait(15s)

    is_promised = tab.has_text(css("dialog"), "marked for another look")
    save_withdrawal(tab)
    expect team.exhibits().size == 2
    expect is_promised == (team.summary().progress.marked > 0)
  })
}
