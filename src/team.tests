import test_tabs { css }
import server/scenarios { becomes_true, wait }
import ./account { joined, signed_in }
import ./crews { Crew, crew }
import ./investigations
import ./main { play }
import ./people

fn Crew.roles(self) -> List<Text> {
  @cy.send(Server.team.list(@id)).map(teammate => "{teammate.name} {teammate.role.name}")
}

test "only the lead changes the team, and a stranger can't see it" with scenarios {
  play(() => {
    (team, stranger) = (crew(), joined("Mal"))
    (id, cy) = (copy team.id, team.person_id("Cy"))
    changes = [
      Server.team.add(id, ["mal@example.com"], :engineer),
      Server.team.set_seat(id, cy, :engineer),
      Server.team.remove(id, cy),
      Server.team.hand_over(id, cy),
    ]

    for change in changes {
      expect team.bo.send(change) fails e and e.message == "Only the lead can change the team."
      expect team.cy.send(change) fails e and e.kind is :forbidden
      expect stranger.send(change) fails e and e.kind is :not_found
    }

    expect signed_in("admin").send(Server.team.list(id)) fails e and e.kind is :not_found
    expect team.roles() == ["Ann lead", "Bo engineer", "Cy observer"]
  })
}

test "nobody is added if one address is wrong, and adding someone again changes nothing"
    with scenarios {
  play(() => {
    (team, _) = (crew(), joined("Di"))
    expect team.ann.send(
      Server.team.add(team.id, ["di@example.com", "x@example.com"], :engineer)
    ) fails e and e.message.contains("Nobody signs in as x@example.com")
    expect team.roles().size == 3
    team.ann.send(Server.team.add(team.id, ["ann@example.com", " Di@Example.com"], :observer))
    expect team.roles() == ["Ann lead", "Bo engineer", "Cy observer", "Di observer"]
  })
}

test "a lead has to hand over before she leaves, and then sees nothing" with scenarios {
  play(() => {
    team = crew()
    expect team.ann.send(Server.team.leave(team.id)) fails e and e.message.contains("Hand over")
    expect team.ann.send(Server.team.remove(team.id, team.person_id("Ann"))) fails e
      and e.message.contains("Hand over")
    team.ann.send(Server.team.hand_over(team.id, team.person_id("Cy")))
    expect team.roles() == ["Cy lead", "Ann engineer", "Bo engineer"]
    team.ann.send(Server.team.leave(team.id))
    expect team.ann.send(Server.investigations.list()).is_empty()
    expect team.ann.send(Server.investigations.summary(team.id)) fails e and e.kind is :not_found
  })
}

test "an engineer can take over only while the lead's account is disabled" with scenarios {
  play(() => {
    (team, admin) = (crew(), signed_in("admin"))
    (step_in, ann) = (Server.team.step_in(team.id), team.person_id("Ann"))
    for is_disabled in [true, false] { admin.send(Server.people.set_disabled(ann, is_disabled)) }
    expect team.bo.send(step_in) fails e and e.message.contains("The lead is still here")

    admin.send(Server.people.set_disabled(ann, true))
    expect team.cy.send(step_in) fails e and e.message.contains("Only an engineer")
    team.bo.send(step_in)
    expect team.roles() == ["Bo lead", "Ann engineer", "Cy observer"]
    expect team.bo.send(Server.team.hand_over(team.id, ann)) fails e
      and e.message.contains("disabled")
  })
}

// ## Through the page

test "the lead adds people, changes their roles and hands over" with scenarios, test_tabs {
  play(() => {
    (team, _) = (crew(), joined("Di"))
    tab = team.ann.open_tab("/investigations/{team.id}/team")
    tab.type("Email addresses", "di@example.com,")
    tab.type("Role", "observer")
    tab.click("Add to the team")
    tab.click("Change Cy")
    tab.click("Make an engineer")
    tab.click("Change Bo")
    tab.click("Remove from the team")
    expect tab.texts(css("main li > div")) == [
      "Ann Lead · draws the tree and makes the rulings",
      "Cy Engineer · attaches evidence",
      "Di Observer · reads everything and changes nothing",
    ]

    tab.click("Change Di")
    tab.click("Hand over the lead")
    tab.click("Hand over")
    expect tab.is_visible("Led by Di · you're an engineer") and not tab.is_visible("Add people")
    tab.click("Leave the team")
    tab.click("Leave")
    expect tab.is_visible("No investigations yet")
  })
}

test "a lead adds the team of another investigation, but only one that she's on"
    with scenarios, test_tabs {
  play(() => {
    (team, stranger) = (crew(), joined("Mal"))
    theirs = stranger.send(Server.investigations.open("Mine"))
    for (to, from) in [(copy theirs, copy team.id), (copy team.id, copy theirs)] {
      expect stranger.send(Server.team.newcomers(to, from)) fails e and e.kind is :not_found
      expect stranger.send(Server.team.add_from(to, from, Seen.of([]))) fails e
        and e.kind is :not_found
    }

    id = team.bo.send(Server.investigations.open("Stall"))
    tab = team.bo.open_tab("/investigations/{id}/team")
    tab.click("Add the team from")
    tab.click("Reset")
    tab.click("Add them")
    expect Crew { ..team, id }.roles() == ["Bo lead", "Ann engineer", "Cy observer"]
    tab.click("Add the team from")
    tab.click("Reset")
    expect tab.has_text(css("body"), "There's nobody new on that team.")
  })
}

test "someone who's removed loses the screen that they have open" with scenarios, test_tabs {
  play(() => {
    team = crew()
    tab = team.bo.open_tab("/investigations/{team.id}/team")
    team.ann.send(Server.team.remove(team.id, team.person_id("Bo")))
    expect becomes_true(15s, () => tab.has_text(css("body"), "you aren't on its team"))
    expect not tab.has_text(css("body"), "Reset")
  })
}

test "an engineer is offered the lead once the lead's account is disabled"
    with scenarios, test_tabs {
  play(() => {
    team = crew()
    signed_in("admin").send(Server.people.set_disabled(team.person_id("Ann"), true))
    expect not team.cy.open_tab("/investigations/{team.id}/team").is_visible("Take over the lead")
    tab = team.bo.open_tab("/investigations/{team.id}/team")
    expect tab.has_text(css("main li", showing: "Ann"), "Account disabled")
    tab.click("Take over the lead")
    expect tab.is_visible("You lead this investigation")
  })
}

test "a stranger can't get onto a team by giving her own investigation a familiar title"
    with scenarios, test_tabs {
  play(() => {
    (team, stranger) = (crew(), joined("Mal"))
    decoy = stranger.send(Server.investigations.open("Flight software team"))
    stranger.send(Server.team.add(decoy, ["ann@example.com"], :observer))
    tab = team.ann.open_tab("/investigations/{team.id}/team")
    tab.click("Add the team from")
    tab.click("Flight software team")
    expect tab.has_text(css("dialog"), "This adds Mal as an engineer.")
    expect stranger.send(Server.investigations.standing(team.id)) fails e and e.kind is :not_found
  })
}

// Mal can change her team at any time, so this tries each change before the lead picks that team,
// and while she's making up her mind.
test "copying a team only seats people whom the lead was shown, in the roles that she was shown"
    with scenarios, test_tabs {
  play(() => {
    (team, mal, _, _) = (crew(), joined("Mal"), joined("Di"), joined("Ed"))
    theirs = Crew { ..team, id: mal.send(Server.investigations.open("Stall")) }
    mal.send(
      Server.team.add(theirs.id, ["ann", "cy", "di"].map(it => "{it}@example.com"), :observer)
    )
    change = each(
      Server.team.add(theirs.id, ["ed@example.com"], :observer),
      Server.team.set_seat(theirs.id, theirs.person_id("Di"), :engineer),
      Server.team.remove(theirs.id, theirs.person_id("Di")),
    )

    is_late = each(false, true)
    if not is_late { mal.send(change) }
    (tab, had) = (team.ann.open_tab("/investigations/{team.id}/team"), team.roles())
    tab.click("Add the team from")
    tab.click("Stall")
    shown = tab.screen()
    if is_late { mal.send(change) }
    wait(15s)
    tab.click("Add them")
    expect tab.screen().contains("That team has just changed") == is_late

    added =
      team.cy.send(Server.team.list(team.id)).filter(it => not had.has("{it.name} {it.role.name}"))
    for person in added {
      expect shown.contains("{person.name} as an {person.role.name}")
    }

    expect added.size == if is_late { 0 } else { theirs.roles().size - 2 }
  })
}
