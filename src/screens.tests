// What scenes share for working the page, and for reading it back.
import test_tabs { BrowserTab, css }
import server/scenarios { TestClient }
import ./crews { Crew }

// The window has its size before the screen is first drawn.
pub fn open_sized(person: TestClient, address: Str, width: Int, height: Int) -> BrowserTab {
  tab = person.open_tab("/")
  tab.resize(width, height)
  tab.visit(address)
  tab
}

// Each row of "Test next".
pub fn ranking_in(tab: BrowserTab) -> List<Text> {
  tab.texts(css(".ranking li")).map(row => row.replace(" What if?", ""))
}

// The words of the newest entries on the History screen.
pub fn history_for(reader: TestClient, team: Crew, newest: Int) -> List<Text> {
  tab = reader.open_tab("{team.overview()}/history")
  tab.texts(css(".timeline li:nth-child(-n+{newest}) p"))
}

// This leaves the search open.
pub fn search_for(tab: BrowserTab, words: Str) {
  tab.click("Find a branch")
  tab.type(css("dialog input"), words)
}

// ## On a branch's screen

pub fn begin_rewording(tab: BrowserTab) {
  tab.click("Change this branch")
  tab.click("Edit the wording")
}

pub fn reword(tab: BrowserTab, title: Str) {
  begin_rewording(tab)
  tab.type("Title", title)
  tab.click("Save")
}

pub fn ask_to_remove(tab: BrowserTab) {
  tab.click("Change this branch")
  tab.click("Remove it")
}

// Opens the form for a finding, and fills it in.
pub fn write_finding(tab: BrowserTab, stance: Str, summary: Str) {
  tab.click("Attach evidence")
  tab.click(stance)
  tab.type("What did you find?", summary)
}

pub fn attach(tab: BrowserTab, stance: Str, summary: Str = "A reading") {
  write_finding(tab, stance, summary)
  tab.click("Attach")
}

// ## In a form that's already open
// Scenes open these themselves, since most of them read the form first.

pub fn save_withdrawal(tab: BrowserTab) {
  tab.type("Why?", "Wrong day")
  tab.click("Withdraw it")
}

pub fn write_ruling(tab: BrowserTab, choice: Str, reason: Str = "The data says so") {
  tab.click(choice)
  tab.type("Why?", reason)
}

pub fn save_ruling(tab: BrowserTab, choice: Str) {
  write_ruling(tab, choice)
  tab.click("Save the ruling")
}
