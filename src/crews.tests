// A team on the real server, with what scenes read from it and do to it. starting_trees.tests has
// the trees to begin from.
import calls { Edit, ExportCall, Seen }
import codec
import extra/viewers/nesting { Move }
import server/scenarios { TestClient }
import ../share/board { Board }
import ../share/logic { Gate, Standing }
import ../share/record { Stance }
import ../share/texts { Link, Notes, Sentence, Title }
import ../share/tree { Branch, Tree }
import ./account { joined }
import ./conclusion
import ./drawing { Wording }
import ./evidence { Exhibit }
import ./history { ShownEvent }
import ./investigations { Summary }
import ./rulings { Question, ShownRuling }
import ./team { Seat }

// An investigation that Ann leads, with Bo as an engineer. Cy is usually an observer.
pub data Crew { id: Text, ann: TestClient, bo: TestClient, cy: TestClient }

// The fault is Reset. Ann first opens an investigation of her own for each title in `older`.
pub fn crew(cy_seat: Seat = :observer, older: [Title] = []) -> Crew {
  (ann, bo, cy) = (joined("Ann"), joined("Bo"), joined("Cy"))
  for title in older { _ = ann.send(Server.investigations.open(title)) }
  id = ann.send(Server.investigations.open("Reset"))
  ann.send(Server.team.add(id, ["bo@example.com"], :engineer))
  ann.send(Server.team.add(id, ["cy@example.com"], cy_seat))
  Crew { id, ann, bo, cy }
}

// ## What's saved
// Cy reads these, so they need Cy on the team.

pub fn Crew.summary(self) -> Summary { @cy.send(Server.investigations.summary(@id)) }

pub fn Crew.board(self) -> Board { @cy.send(Server.investigations.standing(@id)) }

pub fn Crew.tree(self) -> Tree { @board().tree }

// These three have the newest first.
pub fn Crew.exhibits(self) -> List<Exhibit> { @cy.send(Server.evidence.list(@id)) }
pub fn Crew.rulings(self) -> List<ShownRuling> { @cy.send(Server.rulings.list(@id)) }
pub fn Crew.events(self) -> List<ShownEvent> { @cy.send(Server.history.page(@id)).events }

// The titles of the causes whose rulings are marked, once each and in the tree's order.
pub fn Crew.marked(self) -> List<Text> { @unseen_counts().map(it => it.0) }

// The same, each with how much evidence its ruling hadn't seen.
pub fn Crew.unseen_counts(self) -> List<(Text, Int)> {
  marked = @board().outlook().by_cause().values().filter(box => box.tally.needs_another_look())
  marked.map(box => (Text(box.branch.title), box.tally.unseen))
}

// The first branch that has this title. "Parent/Title" picks one place of a shared cause.
pub fn Crew.branch(self, name: Str) -> Branch {
  drawn = @tree()
  drawn.branches.first_where(it => {
    name == it.title or name == "{drawn.get(it.parent else "")?.title else ""}/{it.title}"
  }) else panic("no {name}")
}

pub fn Crew.box_id(self, name: Str) -> Text { @branch(name).id }

pub fn Crew.person_id(self, name: Str) -> Text {
  team = @cy.send(Server.team.list(@id))
  copy (team.first_where(teammate => teammate.name == name) else panic("no {name}")).id
}

pub fn Crew.question(self, cause: Str) -> Seen<Question> {
  branch = @branch(cause)
  cause_id = Text(branch.cause_id())
  replaces = @cy.send(Server.rulings.list(@id, cause_id)).first()?.number
  holders = @cy.send(Server.evidence.list(@id, cause_id)).map(exhibit => exhibit.cause_id)
  broader = Set.of(holders.filter(it => it != cause_id))
  Seen.of(Question { title: branch.title, replaces, broader })
}

// ## Addresses

pub fn Crew.overview(self) -> Text { "/investigations/{@id}" }

pub fn Crew.address(self, name: Str) -> Text {
  branch = @branch(name)
  place = if branch.place_of is none { "" } else { "?place={branch.id}" }
  "/investigations/{@id}/branches/{branch.cause_id()}{place}"
}

// ## Calls
// Each is what a page would send as things now stand. A scene chooses who sends it, and when.

pub fn Crew.adding(self, parent: Str, title: Title) -> ExportCall<Text> {
  Server.drawing.add(@id, @box_id(parent), title)
}

pub fn Crew.sharing(self, cause: Str, under: Str) -> ExportCall<Text> {
  Server.drawing.share(@id, @box_id(under), @branch(cause).cause_id())
}

// This takes a Branch, so that it suits one that has no Crew, or no title of its own.
pub fn rewording(
  id: Str,
  was: Branch,
  title: Title? = none,
  notes: Notes? = none,
) -> ExportCall<Wording> {
  before = Wording { title: was.title, notes: was.notes }
  after = Wording { title: title else was.title, notes: notes else was.notes }
  Server.drawing.reword(id, was.id, Edit.of(before, after))
}

pub fn Crew.moving(self, name: Str, into: Str) -> ExportCall<()> {
  Server.drawing.move(@id, Move { id: @box_id(name), parent: @box_id(into), before: none })
}

pub fn Crew.removal(self, name: Str) -> ExportCall<()> {
  (drawn, top) = (@tree(), @branch(name))
  limb = drawn.limb(top).map(branch => branch.id)
  Server.drawing.remove(@id, top.id, Seen.of(limb), Seen.of(drawn.staying_elsewhere(limb)))
}

pub fn Crew.attaching(
  self,
  cause: Str,
  stance: Stance,
  summary: Sentence = "A finding",
  details: Notes = "",
  link: Link = "",
  file: calls.Upload<10_000_000>? = none,
) -> ExportCall<()> {
  branch = @branch(cause)
  title = Seen.of(Text(branch.title))
  Server.evidence.attach(@id, branch.id, title, stance, summary, details, link, file)
}

const one_pixel =
  "iVBORw0KGgoAAAANSUhEUgAAAAEAAAABCAYAAAAfFcSJAAAADUlEQVR42mNk+M9QDwADhgGAWjR9awAAAABJRU5ErkJggg=="

// A picture to attach.
pub fn plot() -> calls.Upload<10_000_000> {
  bytes = codec.from_base64(one_pixel) else never
  calls.Upload { client_file_name: "dip.png", client_content_type: "image/png", bytes }
}

pub fn Crew.reusing(self, number: Int, cause: Str, stance: Stance) -> ExportCall<()> {
  branch = @branch(cause)
  Server.evidence.reuse(@id, number, branch.id, Seen.of(Text(branch.title)), stance)
}

pub fn Crew.withdrawal(self, number: Int) -> ExportCall<()> {
  Server.evidence.withdraw(@id, number, "Wrong day")
}

// It's on all the evidence that there is.
pub fn Crew.ruling(self, cause: Str, verdict: Standing) -> ExportCall<()> {
  box_id = @box_id(cause)
  seen_through = @cy.send(Server.evidence.list(@id, box_id)).first()?.arrival else 0
  Server.rulings.rule(@id, box_id, @question(cause), seen_through, verdict, "The data says so")
}

pub fn Crew.concluding(self) -> ExportCall<()> {
  Server.conclusion.conclude(@id, Seen.of(@summary().revision), "It went away")
}

pub fn Crew.reopening(self) -> ExportCall<()> {
  Server.conclusion.reopen(@id, Seen.of(@summary().revision))
}

// ## What Ann does

pub fn Crew.draw(self, parent: Str, titles: [Title]) {
  for title in titles { _ = @ann.send(@adding(parent, title)) }
}

pub fn Crew.share(self, cause: Str, under: Str) { _ = @ann.send(@sharing(cause, under)) }

pub fn Crew.reword(self, name: Str, title: Title? = none, notes: Notes? = none) {
  _ = @ann.send(rewording(@id, @branch(name), title: title, notes: notes))
}

pub fn Crew.set_gate(self, name: Str, gate: Gate) {
  @ann.send(Server.drawing.set_gate(@id, @box_id(name), gate))
}

pub fn Crew.rule(self, cause: Str, verdict: Standing) { @ann.send(@ruling(cause, verdict)) }

pub fn Crew.conclude(self) { @ann.send(@concluding()) }
