// One cause can stand under several explanations. These go to the server alone, and places.tests
// has what the page shows.
import calls
import server/scenarios
import ../share/texts { Title }
import ./evidence
import ./main { play }
import ./rulings
import ./starting_trees { cold_bay, places, power_and_thermal }

with scenarios

test "only the lead shares, only a cause, once under each explanation, and with nothing under it" {
  play(() => {
    team = cold_bay()
    (drawn, revision) = (team.tree(), team.summary().revision)
    expect drawn.branches.size == 11
    expect team.bo.send(team.sharing("Patch", "Brownout")) fails e
      and e.message == "Only the lead can change the tree."
    for title in ["Software", "Reset"] {
      expect team.ann.send(team.sharing(title, "Brownout")) fails e
        and e.message == "Only a cause can be shared, and “{title}” isn't one."
    }

    expect team.ann.send(team.sharing("Patch", "Patch")) fails e
      and e.message == "A branch can't go inside itself."
    twice = "“Cold bay” already stands directly under that explanation."
    expect team.ann.send(team.sharing("Cold bay", "Clock drift")) fails e and e.message == twice
    expect team.ann.send(team.moving("Clock drift/Cold bay", "Brownout")) fails e
      and e.message == twice

    under = "“Cold bay” is shared, so nothing can be put under it."
    for place in places {
      expect team.ann.send(team.adding(place, "Shade")) fails e and e.message == under
      expect team.ann.send(team.moving("Patch", place)) fails e and e.message == under
      expect team.ann.send(team.sharing("Patch", place)) fails e and e.message == under
    }

    expect team.tree() == drawn and team.summary().revision == revision
  })
}

test "a cause that merely has the same title stays separate" {
  play(() => {
    team = cold_bay()
    team.draw("Software", ["Cold bay"])
    team.rule("Software/Cold bay", :ruled_out)
    boxes = team.board().outlook().boxes.values()
    expect boxes
        .filter(it => it.branch.title == "Cold bay")
        .map(it => (it.is_shared, it.status.name))
      == [(true, "open"), (true, "open"), (false, "ruled_out")]
  })
}

test "a place counts toward the limits, and isn't added to a concluded investigation" {
  set_time_limit(2m)
  play(() => {
    team = cold_bay()
    (refusal, parent): (Str, Str) = match each("boxes", "levels", "concluded") {
      "boxes" => {
        team.draw("Reset", List.filled_by(288, i => Title("Cause {i}")))
        team.share("Patch", "Brownout")
        ("up to 300 boxes", "Software")
      }
      "levels" => {
        team.draw("Reset", ["1"])
        for level in 2..=10 { team.draw("{level - 1}", [Title("{level}")]) }
        team.share("Cold bay", "9")
        ("10 levels", "10")
      }
      else => {
        team.conclude()
        ("has been concluded", "Software")
      }
    }

    drawn = team.tree()
    expect team.ann.send(team.sharing("Cold bay", parent)) fails e and e.message.contains(refusal)
    expect team.tree() == drawn
  })
}

test "either place can go, and the other is then an ordinary cause that keeps the record" {
  play(() => {
    team = cold_bay()
    (gone, left) = each((places[0], places[1]), (places[1], places[0]))
    cause_id = Text(team.branch(gone).cause_id())
    team.bo.send(team.attaching(gone, :against))
    team.rule(gone, :open)
    team.reword(gone, notes: "Aft")
    team.ann.send(team.removal(gone))
    expect team.branch(left).notes == "Aft"
    expect team.events()[0].done.deed == "removed “Cold bay” from under “{gone.cut('/').0}”"
    expect team.ann.send(team.removal(left)) fails e and e.message.contains("has to stay")
    expect team.cy.send(Server.rulings.list(team.id, cause_id)).size == 1

    // Once it's broken down, its evidence bears on what's under it.
    team.draw(left, ["Shade"])
    expect team.cy.send(Server.evidence.list(team.id, team.box_id("Shade"))).map(it => it.cause)
      == ["Cold bay"]
    team.rule("Shade", :ruled_out)
    team.bo.send(team.withdrawal(1))
    expect team.summary().progress.marked == 1
  })
}

test "a screen that's behind can't remove the last place, or another in place of its own" {
  play(() => {
    team = cold_bay()
    [first, second] = places.map(place => team.removal(place)) else never
    team.ann.send(first)
    expect team.ann.send(first) fails e and e.message.contains("has been removed")
    expect team.ann.send(second) fails e and e.code == "changed_elsewhere"
    team.ann.send(team.removal(places[1]))
    expect team.tree().branches.size == 9
  })
}

test "a ruling from an older screen is saved just if its places still have the same evidence" {
  play(() => {
    team = power_and_thermal()
    team.draw("Reset", ["Clock"])
    (parent, is_removal) = (each("Thermal", "Clock", "Regulator", "Reset"), each(false, true))
    if is_removal { team.share("Battery", parent) }
    ruling = team.ruling("Power/Battery", :ruled_out)
    if is_removal {
      team.ann.send(team.removal("{parent}/Battery"))
    } else {
      team.share("Battery", parent)
    }

    if parent == "Thermal" {
      expect team.ann.send(ruling) fails e and e.code == "changed_elsewhere"
    } else {
      team.ann.send(ruling)
    }
  })
}
