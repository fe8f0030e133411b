// Editing notes loses nothing, and a ruling says when its cause's notes have changed.
import test_tabs { BrowserTab, css }
import server/scenarios { kill, start, wait }
import ../share/texts { Notes }
import ./main { play }
import ./screens { history_for, reword, save_ruling }
import ./starting_trees { places, three_rivals }

with scenarios, test_tabs

const changed = "The notes have changed since this ruling"

// Whether each ruling on the screen says these words.
fn rulings_say(tab: BrowserTab, words: Str) -> List<Bool> {
  tab.texts(css(".ruling")).map(it => it.contains(words))
}

test "a ruling says that the notes have changed until they're put back, and the history has them" {
  play(() => {
    team = three_rivals()
    team.reword("Patch", notes: "Only patch 4.2")
    team.rule("Patch", :ruled_out)
    team.reword("Patch", notes: "Any patch since launch")
    if each(false, true) {
      kill()
      start([])
    }

    tab = team.bo.open_tab(team.address("Patch"))
    expect rulings_say(tab, changed) == [true]
    tab.click("Report")
    expect rulings_say(tab, changed) == [true]
    expect history_for(team.cy, team, newest: 3) == [
      "Ann edited the notes on “Patch”. Before that, they said:",
      "Only patch 4.2",
      "Ann ruled out “Patch”",
      "The data says so",
      "Ann edited the notes on “Patch”. There were no notes before.",
    ]

    expect team.summary().progress.ruled_out == 1 and team.summary().progress.marked == 0
    team.conclude()
    team.ann.send(team.reopening())
    team.reword("Patch", notes: "Only patch 4.2")
    tab.reload()
    expect rulings_say(tab, changed) == [false]
  })
}

test "a title and notes that change together are both given, from either box of a shared cause" {
  play(() => {
    team = three_rivals()
    team.reword("Cold bay", notes: "Below 0 °C")
    team.rule("Cold bay", :open)
    address = team.address(each(places))
    team.reword("Cold bay", title: "Cool bay", notes: "Below 10 °C")
    expect history_for(team.cy, team, newest: 1) == [
      "Ann reworded “Cold bay” as “Cool bay”, and edited its notes. Before that, they said:",
      "Below 0 °C",
    ]

    old_title = "Made under the title “Cold bay”"
    tab = team.bo.open_tab(address)
    expect rulings_say(tab, changed) == [true] and rulings_say(tab, old_title) == [true]

    team.rule("Cool bay", :open)
    for notes in [Notes("At 03:10"), Notes("At 04:10")] { team.reword("Reset", notes: notes) }
    expect history_for(team.cy, team, newest: 1)
      == ["Ann edited the notes on “Reset”. Before that, they said:", "At 03:10"]
    tab.reload()
    tab.click("1 earlier ruling")
    expect rulings_say(tab, changed) == [false, true]
    expect rulings_say(tab, old_title) == [false, true]
  })
}

test "a ruling goes by the notes that it's saved with, and a new title alone quotes none" {
  play(() => {
    team = three_rivals(cy_seat: :engineer)
    team.reword("Patch", notes: "Only 4.2")
    tab = team.ann.open_tab(team.address("Patch"))
    tab.click("Make a ruling")
    expect tab.is_visible("You're ruling without any evidence.")

    // The change is made in her other tab, and may or may not have reached this one.
    team.reword("Patch", notes: "Only 4.3")
    wait(each(0s, 15s))
    save_ruling(tab, "Rule it out")
    expect tab.count(css("dialog")) == 0 and rulings_say(tab, changed) == [false]

    reword(tab, "Upload")
    expect history_for(team.cy, team, newest: 1) == ["Ann reworded “Patch” as “Upload”"]
    expect rulings_say(tab, "Made under the title “Patch”") == [true]
    expect rulings_say(tab, changed) == [false]

    // The form may not send what hasn't changed, so this calls the server too.
    events = team.events()
    reword(tab, "Upload")
    team.reword("Upload", title: "Upload", notes: "Only 4.3")
    expect team.events() == events
  })
}
