// What the page shows of a finding that's on several causes. Each figure here was worked out by
// hand.
import random
import test_tabs { BrowserTab, css }
import server/scenarios { kill, start, wait }
import ../share/plain_model { Model }
import ../share/record { Stance }
import ./main { play }
import ./screens { save_ruling, save_withdrawal }
import ./starting_trees { places, three_rivals, used_on_the_heater, warm_bay }

with scenarios, test_tabs

fn pick(tab: BrowserTab, cause: Str, stance: Str) {
  tab.click("Use on another cause: E1")
  tab.type("Find a cause", cause)
  tab.click(css("[role=option]"))
  tab.click(stance)
}

fn use_on(tab: BrowserTab, cause: Str, stance: Str) {
  pick(tab, cause, stance)
  tab.click("Use it")
}

fn cards_in(tab: BrowserTab, within: Str = "") -> List<Text> {
  tab.texts(css("{within} .exhibit :is(.number, .stance, .broader, .old-title, .elsewhere)"))
}

const on_one_more = "Also on 1 other branch"
const on_two_more = "Also on 2 other branches"

test "a finding that's used on another cause is shown and counted there, even after a restart" {
  play(() => {
    team = warm_bay()
    tab = team.bo.open_tab(team.address("Cold bay"))
    expect cards_in(tab) == ["E1", "Against"]
    byline = tab.texts(css(".byline > span"))
    wait(2h)
    tab.click("Use on another cause: E1")
    expect tab.texts(css("[role=option] b")) == ["Heater on", "Old crystal", "Patch", "Busy bus"]
    tab.click("Cancel")
    use_on(tab, "heat", "For")
    expect tab.count(css("dialog")) == 0 and cards_in(tab) == ["E1", "Against", on_one_more]
    if each(false, true) {
      kill()
      start([])
    }

    tab.visit(team.address("Heater on"))
    expect cards_in(tab) == ["E1", "For", on_one_more]
    expect tab.texts(css(".exhibit .headline")) == ["The bay stayed above 10 °C"]
    expect tab.attribute(css(".source"), "href") == "https://plots.example/bay"
    expect tab.attribute(css(".exhibit img"), "src") == "/files/{team.id}/1"
    expect tab.texts(css(".byline > span")) == byline and byline[0].starts_with("Bo · ")
    expect tab.has_text(css(".box", showing: "Heater on"), "1 for · 0 against")
    expect tab.texts(css(".box", showing: "Cold bay")).map(it => it.contains("0 for · 1 against"))
      == [true, true]
    tab.click("History")
    expect tab.texts(css(".deed"))[0] == "Bo used E1 for “Heater on”"

    // There's no second file, and nobody else is offered the button.
    expect team.bo.get("/files/{team.id}/2").status() == 404
    for person in [team.ann, team.cy] {
      expect not person.open_tab(team.address("Heater on")).is_visible("Use on another cause: E1")
    }
  })
}

test "the Evidence screen, the report and the form for ruling give it for each of its causes" {
  play(() => {
    team = used_on_the_heater()
    use_on(team.bo.open_tab(team.address("Heater on")), "Old crystal", "Against")
    tab = team.ann.open_tab(team.address("Old crystal"))
    tab.click("Make a ruling")
    expect cards_in(tab, within: "dialog") == ["E1", "Against", on_two_more]
    expect tab.attribute(css("dialog img"), "src") == "/files/{team.id}/1"
    tab.click("Cancel")
    tab.click("Report")
    expect tab.texts(css(".branch :is(h4, .number, .stance)")) == [
      "Brownout", "Heater on", "E1", "For", "Cold bay", "E1", "Against", "Clock drift",
      "Old crystal", "E1", "Against", "Cold bay", "Software", "Patch", "Busy bus",
    ]

    (cause, stance) =
      each(("Cold bay", "Against"), ("Heater on", "For"), ("Old crystal", "Against"))
    tab.visit(team.address(cause))
    expect cards_in(tab) == ["E1", stance, on_two_more]
    tab.click("Evidence")
    tab.click("Filter by Cause")
    tab.click(css("label", showing: cause))
    expect tab.texts(css("tbody :is(.row-link, .stance, .elsewhere)"))
      == ["E1", stance, on_two_more]
    expect tab.attribute(css(".row-link"), "href") == team.address(cause)
  })
}

test "withdrawing it from one cause withdraws it from all, on a form that names them" {
  play(() => {
    team = used_on_the_heater()
    tab = team.bo.open_tab(team.address("Heater on"))
    tab.click("Withdraw E1")
    expect tab.texts(css("dialog li")) == ["Heater on", "Cold bay"]
    save_withdrawal(tab)
    for name in places + ["Heater on"] {
      tab.visit(team.address(name))
      expect tab.texts(css(".is-withdrawn .number")) == ["E1"]
        and tab.is_visible("0 for, 0 against")
      expect tab.texts(css(".headline"))[0] == "Withdraws E1: Wrong day"
      expect tab.count(css(".exhibit button")) == 0
    }

    tab.click("Evidence")
    expect tab.texts(css("tbody td:nth-child(-n+2)")).chunks(2).map(row => row.join(" "))
      == ["E3 Withdrawal", "E3 Withdrawal", "E1 For Withdrawn", "E1 Against Withdrawn"]
    tab.click("Report")
    expect tab.texts(css(".branch .number")) == ["E1", "E3", "E1", "E3"]
    expect tab.texts(css(".is-withdrawn .number")) == ["E1", "E1"]
  })
}

test "a withdrawn finding's rows say which way it pointed, but are only found under Withdrawn" {
  play(() => {
    team = used_on_the_heater()
    team.bo.send(team.withdrawal(1))
    team.bo.send(team.attaching("Patch", :against))
    tab = team.cy.open_tab("/investigations/{team.id}/evidence")
    tab.click("Filter by Stance")
    expect tab.texts(css("label:has([type=checkbox])"))
      == ["Against 1", "Withdrawal 2", "Withdrawn 2"]
    tab.click(css("label", showing: "Against"))
    expect tab.texts(css(".row-link")) == ["E4"] and tab.count(css("del")) == 0
    for stance in ["Against", "Withdrawn"] { tab.click(css("label", showing: stance)) }
    expect tab.texts(css("tbody td:is(:nth-child(-n+2), :nth-child(4))")) == [
      "E1", "For Withdrawn", "Heater on {on_one_more}",
      "E1", "Against Withdrawn", "Cold bay {on_one_more}",
    ]

    expect tab.count(css("del")) == 2
  })
}

test "the form to withdraw follows a use from another screen, and counts each ruling once" {
  play(() => {
    team = used_on_the_heater()
    team.draw("Heater on", ["Stuck relay", "Worn switch"])
    for cause in ["Stuck relay", "Worn switch", "Patch", "Busy bus"] { team.rule(cause, :open) }
    tab = team.bo.open_tab(team.address("Cold bay"))
    tab.click("Withdraw E1")
    expect tab.has_text(css("dialog"), "2 rulings will be marked")
    for cause in ["Stuck relay", "Patch"] { team.bo.send(team.reusing(1, cause, :against)) }
    wait(15s)
    expect tab.texts(css("dialog li")) == ["Cold bay", "Heater on", "Stuck relay", "Patch"]
    expect tab.has_text(css("dialog"), "3 rulings will be marked")
  })
}

test "a finding that's left on an explanation can be used below it, where it's then listed twice" {
  play(() => {
    team = used_on_the_heater()
    team.draw("Heater on", ["Stuck relay"])
    tab = team.bo.open_tab(team.address("Stuck relay"))
    broader = "On the broader branch “Heater on”"
    expect cards_in(tab) == ["E1", "For", broader, on_one_more]
    expect tab.is_visible("0 for, 0 against")
    use_on(tab, "Stuck relay", "Against")
    expect cards_in(tab) == ["E1", "Against", on_two_more, "E1", "For", broader, on_two_more]
    expect tab.is_visible("0 for, 1 against")

    team.bo.send(team.withdrawal(1))
    wait(15s)
    expect cards_in(tab)[..3] == ["E4", "Withdrawal", "E1"]
    expect tab.texts(css(".is-withdrawn .number")) == ["E1", "E1"]
  })
}

test "a use that arrives while the lead is writing is held back, and marks her ruling until she looks" {
  play(() => {
    team = warm_bay()
    team.cy.send(team.attaching("Patch", :in_favor))
    tab = team.ann.open_tab(team.address("Patch"))
    tab.click("Make a ruling")
    team.bo.send(team.reusing(1, "Patch", :against))
    wait(15s)
    expect tab.texts(css("dialog .number")) == ["E2"]
    expect tab.has_text(css("dialog"), "1 piece of evidence came in while you were writing.")
    looks = each(false, true)
    if looks { tab.click("Show me") }
    save_ruling(tab, "Keep it open")
    expect team.summary().progress.marked == if looks { 0 } else { 1 }
    if looks { return }

    expect tab.texts(css(".is-new .number")) == ["E1"]
    tab.click("Report")
    expect tab.texts(css(".is-new .number")) == ["E1"]
    tab.visit(team.address("Patch"))
    tab.click("Rule again")
    expect tab.texts(css("dialog .is-new .number")) == ["E1"]
    save_ruling(tab, "Keep it open")
    expect team.summary().progress.marked == 0 and tab.count(css(".is-new")) == 0
  })
}

test "on each cause, a finding gives the title that the cause had when it was put there" {
  play(() => {
    team = warm_bay()
    team.reword("Heater on", title: "Heater stuck")
    team.bo.send(team.reusing(1, "Heater stuck", :in_favor))
    team.reword("Cold bay", title: "Cold deck")
    tab = team.cy.open_tab(team.address("Heater stuck"))
    expect cards_in(tab) == ["E1", "For", on_one_more]
    team.reword("Heater stuck", title: "Heater off")
    for screen in ["Report", "Evidence"] {
      tab.click(screen)
      expect tab.texts(css(".old-title"))
        == ["Made under the title “Heater stuck”", "Made under the title “Cold bay”"]
    }
  })
}

test "a use is stopped once if its cause is reworded after it's picked" {
  play(() => {
    team = warm_bay()
    tab = team.bo.open_tab(team.address("Cold bay"))
    pick(tab, "Heater on", "For")
    team.reword("Heater on", title: "Heater off")
    wait(each(0s, 15s))
    tab.click("Use it")
    expect team.exhibits().size == 1
    wait(15s)
    expect tab.is_visible("Which way does it point on “Heater off”?")
    tab.click("Against")
    tab.click("Use it")
    expect team.exhibits().map(it => (it.cause, it.stance))[0] == ("Heater off", some(:against))
  })
}

test "a finding is used once, on the cause that was picked last, whatever the network does" {
  play(() => {
    team = warm_bay()
    tab = team.bo.open_tab(team.address("Cold bay"))
    pick(tab, "Patch", "Against")
    tab.click("Back")
    tab.click(css("[role=option]", showing: "Heater on"))
    tab.click("For")
    tab.set_network(each(:lost_request(1), :lost_reply(1), :repeat(5s)))
    tab.click("Use it")
    wait(45s)
    expect team.exhibits().map(it => it.cause) == ["Heater on", "Cold bay"]
    expect tab.count(css("dialog")) == 0
  })
}

// What a screen should say of each finding on `cause`.
fn Model.badges_on(self, cause: Str) -> List<Text> {
  findings = @entries.filter(it => it.stance is not none and it.cause_ids.has(cause))
  findings
    .map(it => {
      stance = if it.stance == :against { "Against" } else { "For" }
      "E{it.number} {stance}{if it.is_withdrawn { " Withdrawn" } else { "" }}"
    })
    .sorted()
}

// The number and the badges of each finding in `rows`. They're sorted, since screens differ in
// order.
fn badges(tab: BrowserTab, rows: Str) -> List<Text> {
  var found = List<Text>()
  for it in tab.texts(css("{rows} :is(.number:not(td), .row-link, .badge)")) {
    if it.starts_with("E") { found.push(it) } else { found[found.size - 1] += " {it}" }
  }

  found.filter(it => not it.ends_with("Withdrawal")).sorted()
}

test "wherever any finding is shown, it says which way it points there, and if it's withdrawn" {
  set_time_limit(2m)
  seed = each(0..4)
  play(() => {
    (team, causes) = (three_rivals(), ["Heater on", "Cold bay", "Patch"])
    var rng = random.new(seed), model = Model { branches: [] }
    for step in 0..16 {
      (cause, stance) = (causes[rng.below(3)], Stance.all[rng.below(2)])
      number = 1 + rng.below(step + 1)
      if step % 4 == 3 and model.may_withdraw(number) {
        team.bo.send(team.withdrawal(number))
        model.withdraw(number)
      } else if model.may_reuse(number, cause) {
        team.bo.send(team.reusing(number, cause, stance))
        model.reuse(number, cause, stance)
      } else {
        team.bo.send(team.attaching(cause, stance))
        model.attach(cause, stance)
      }
    }

    for cause in causes {
      tab = team.ann.open_tab(team.address(cause))
      expect badges(tab, ".exhibit") == model.badges_on(cause)
      tab.click("Make a ruling")
      expect badges(tab, "dialog .exhibit") == model.badges_on(cause)
      tab.click("Cancel")
      tab.click("Evidence")
      tab.click("Filter by Cause")
      tab.click(css("label", showing: cause))
      expect badges(tab, "tbody") == model.badges_on(cause)
      tab.click("Report")
      expect badges(tab, ".exhibit") == causes.flat_map(it => model.badges_on(it)).sorted()
    }
  })
}
