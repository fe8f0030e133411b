// One finding can count for several causes. These go to the server alone.
import calls
import tasks
import server/scenarios
import ./account { joined }
import ./main { play }
import ./starting_trees { places, used_on_the_heater, warm_bay }
import ./team

with scenarios

test "only its author uses a finding, and only on a cause that doesn't have it" {
  play(() => {
    (team, stranger) = (used_on_the_heater(), joined("Mal"))
    (revision, exhibits) = (team.summary().revision, team.exhibits())
    for person in [team.ann, team.cy] {
      expect person.send(team.reusing(1, "Patch", :against)) fails e
        and e.message == "Only its author can use a finding on another cause."
    }

    expect stranger.send(team.reusing(1, "Patch", :against)) fails e and e.kind is :not_found
    for name in places + ["Heater on"] {
      expect team.bo.send(team.reusing(1, name, :against)) fails e
        and e.message == "“{team.branch(name).title}” already has E1."
    }

    for title in ["Software", "Reset"] {
      expect team.bo.send(team.reusing(1, title, :against)) fails e
        and e.message.contains("causes at the tips")
    }

    expect team.ann.send(team.removal("Heater on")) fails e and e.message.contains("has to stay")

    // The use took up the number 2, which can't itself be used or taken back.
    for number in [0, 2, 3] {
      for call in [team.reusing(number, "Patch", :against), team.withdrawal(number)] {
        expect team.bo.send(call) fails e and e.message == "There's no such evidence."
      }
    }

    expect team.summary().revision == revision
    expect team.exhibits() == exhibits
  })
}

type Obstacle = observer | concluded | reworded | removed | withdrawn

test "a use is refused wherever attaching would be, and once its finding is withdrawn" {
  play(() => {
    team = used_on_the_heater()
    call = team.reusing(1, "Patch", :against)
    refusal = match each(Obstacle.all) {
      :observer => {
        team.ann.send(Server.team.set_seat(team.id, team.person_id("Bo"), :observer))
        "Observers can't"
      }
      :concluded => {
        team.conclude()
        "has been concluded"
      }
      :reworded => {
        team.reword("Patch", title: "No patch")
        "changed"
      }
      :removed => {
        team.ann.send(team.removal("Patch"))
        "has been removed"
      }
      :withdrawn => {
        team.bo.send(team.withdrawal(1))
        expect team.bo.send(team.withdrawal(1)) fails e
          and e.message.contains("already been withdrawn")
        "E1 has been withdrawn"
      }
    }

    revision = team.summary().revision
    expect team.bo.send(call) fails e and e.message.contains(refusal)
    expect team.summary().revision == revision
  })
}

test "using an old finding marks a newer ruling, and withdrawing it marks each of its causes'" {
  play(() => {
    team = warm_bay()
    team.cy.send(team.attaching("Heater on", :against))
    for cause in ["Cold bay", "Heater on", "Patch"] { team.rule(cause, :open) }
    team.bo.send(team.reusing(1, "Heater on", :in_favor))
    expect team.unseen_counts() == [("Heater on", 1)]

    // Stuck relay has E1 twice, and Worn switch only by way of its use on Heater on.
    team.rule("Heater on", :open)
    team.draw("Heater on", ["Stuck relay", "Worn switch"])
    team.bo.send(team.reusing(1, "Stuck relay", :against))
    for cause in ["Stuck relay", "Worn switch"] { team.rule(cause, :open) }
    expect team.marked().is_empty()
    team.bo.send(team.withdrawal(1))
    expect team.unseen_counts() == [("Stuck relay", 1), ("Worn switch", 1), ("Cold bay", 1)]
    expect team.ann.send(team.moving("Worn switch", "Software")) fails e
      and e.message.contains("which evidence bears on “Worn switch”")
    expect team.events()[0].done.deed
      == "withdrew E1 from “Cold bay” and “Heater on” and “Stuck relay”"

    for cause in ["Stuck relay", "Worn switch", "Cold bay"] { team.rule(cause, :open) }
    expect team.marked().is_empty()
  })
}

test "uses that cross with each other and with a withdrawal leave it withdrawn everywhere" {
  play(() => {
    team = warm_bay()
    (heater, patch) = (team.reusing(1, "Heater on", :in_favor), team.reusing(1, "Patch", :against))
    crossing = [heater, patch, team.withdrawal(1), heater]
    simulate(only: [], () => {
      statuses = tasks.map_index(4, i => team.bo.post_call(crossing[i]).status())
      findings = team.exhibits().filter(it => it.number == 1)
      expect statuses[2] == 200 and findings.size == statuses.count(it => it == 200)
      expect findings.all(it => it.is_withdrawn)
      expect Set.of(findings.map(it => it.cause_id)).size == findings.size
    })

    tallies = team.board().tallies
    expect tallies.all((_, tally) => tally.in_favor + tally.against == 0)
  })
}
