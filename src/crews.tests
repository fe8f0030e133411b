// The people and the tree that most scenes begin with.
import calls { ExportCall, Seen }
import codec
import extra/viewers/nesting { Move }
import server/scenarios { TestClient }
import ../share/logic { Standing }
import ../share/record { Stance }
import ../share/texts { Sentence, Title }
import ../share/tree { Branch, Tree }
import ./account { joined }
import ./drawing
import ./evidence
import ./investigations
import ./rulings
import ./team

// An investigation that Ann leads, with Bo as an engineer and Cy as an observer.
pub data Crew { id: Text, ann: TestClient, bo: TestClient, cy: TestClient }

pub fn crew() -> Crew {
  (ann, bo, cy) = (joined("Ann"), joined("Bo"), joined("Cy"))
  id = ann.send(Server.investigations.open("Reset"))
  ann.send(Server.team.add(id, ["bo@example.com"], :engineer))
  ann.send(Server.team.add(id, ["cy@example.com"], :observer))
  Crew { id, ann, bo, cy }
}

pub fn Crew.person(self, name: Str) -> Text {
  team = @cy.send(Server.team.list(@id))
  copy (team.first_where(teammate => teammate.name == name) else panic("no {name}")).id
}

pub fn Crew.tree(self) -> Tree { @cy.send(Server.investigations.standing(@id)).tree }

// The first box that has this title. "Parent/Title" picks one place of a shared cause.
pub fn Crew.box(self, name: Str) -> Branch {
  drawn = @tree()
  drawn.branches.first_where(it => {
    name == it.title or name == "{drawn.get(it.parent else "")?.title else ""}/{it.title}"
  }) else panic("no {name}")
}

pub fn Crew.branch(self, name: Str) -> Text { @box(name).id }

pub fn Crew.draw(self, parent: Str, titles: [Title]) {
  for title in titles {
    _ = @ann.send(Server.drawing.add(@id, @branch(parent), title))
  }
}

// Reset needs just one of Power and Overrun.
// Overrun needs all of Late task and No guard.
// Late task needs just one of Bus storm and Slow patch.
pub fn crew_with_tree() -> Crew {
  team = crew()
  team.draw("Reset", ["Power", "Overrun"])
  team.draw("Overrun", ["Late task", "No guard"])
  team.draw("Late task", ["Bus storm", "Slow patch"])
  team.ann.send(Server.drawing.set_gate(team.id, team.branch("Overrun"), :needs_all))
  team
}

pub fn Crew.removal(self, title: Str) -> ExportCall<()> {
  (drawn, branch_id) = (@tree(), @branch(title))
  limb = drawn.limb(drawing.find(drawn, branch_id)).map(branch => branch.id)
  Server.drawing.remove(@id, branch_id, Seen.of(limb), Seen.of(drawn.staying_elsewhere(limb)))
}

pub fn Crew.sharing(self, cause: Str, under: Str) -> ExportCall<Text> {
  Server.drawing.share(@id, @branch(under), @box(cause).cause_id())
}

pub fn Crew.share(self, cause: Str, under: Str) { _ = @ann.send(@sharing(cause, under)) }

pub fn Crew.moving(self, title: Str, into: Str) -> ExportCall<()> {
  Server.drawing.move(@id, Move { id: @branch(title), parent: @branch(into), before: none })
}

pub fn Crew.attaching(
  self,
  cause: Str,
  stance: Stance,
  summary: Sentence = "A finding",
) -> ExportCall<()> {
  Server.evidence.attach(@id, @branch(cause), Seen.of(Text(@box(cause).title)), stance, summary)
}

pub fn Crew.reusing(self, number: Int, cause: Str, stance: Stance) -> ExportCall<()> {
  box = @box(cause)
  Server.evidence.reuse(@id, number, box.id, Seen.of(Text(box.title)), stance)
}

pub fn Crew.withdrawal(self, number: Int) -> ExportCall<()> {
  Server.evidence.withdraw(@id, number, "Wrong day")
}

pub fn Crew.question(self, cause: Str) -> Seen<rulings.Question> {
  box = @box(cause)
  cause_id = Text(box.cause_id())
  replaces = @cy.send(Server.rulings.list(@id, cause_id)).first()?.number
  holders = @cy.send(Server.evidence.list(@id, cause_id)).map(exhibit => exhibit.cause_id)
  broader = Set.of(holders.filter(it => it != cause_id))
  Seen.of(rulings.Question { title: box.title, replaces, broader })
}

// The call that the lead's page would make if she ruled on all that it shows now.
pub fn Crew.ruling(self, cause: Str, verdict: Standing) -> ExportCall<()> {
  cause_id = @branch(cause)
  seen_through = @cy.send(Server.evidence.list(@id, cause_id)).first()?.arrival else 0
  Server.rulings.rule(@id, cause_id, @question(cause), seen_through, verdict, "The data says so")
}

pub fn Crew.rule(self, cause: Str, verdict: Standing) { @ann.send(@ruling(cause, verdict)) }

pub fn Crew.address(self, name: Str) -> Text {
  box = @box(name)
  place = if box.place_of is none { "" } else { "?place={box.id}" }
  "/investigations/{@id}/branches/{box.cause_id()}{place}"
}

// Reset needs just one of Brownout, Clock drift and Software, each of which needs all of its own.
pub fn cold_bay() -> Crew {
  team = crew()
  team.draw("Reset", ["Brownout", "Clock drift", "Software"])
  team.draw("Brownout", ["Heater on", "Cold bay"])
  team.draw("Clock drift", ["Old crystal"])
  team.share("Cold bay", "Clock drift")
  team.draw("Software", ["Patch", "Busy bus", "Long task"])
  for title in ["Brownout", "Clock drift", "Software"] { team.need_all(title) }
  team
}

// Like `cold_bay`, but Software needs just one of Patch and Busy bus.
pub fn three_rivals() -> Crew {
  team = cold_bay()
  team.ann.send(team.removal("Long task"))
  team.ann.send(Server.drawing.set_gate(team.id, team.branch("Software"), :needs_one))
  team
}

// The same, but Cy is an engineer, and Bo has attached E1 against Cold bay, with a link and a
// picture.
pub fn warm_bay() -> Crew {
  team = three_rivals()
  team.ann.send(Server.team.set_seat(team.id, team.person("Cy"), :engineer))
  team.bo.send(
    Server.evidence.attach(
      team.id,
      team.branch("Cold bay"),
      Seen.of("Cold bay"),
      :against,
      "The bay stayed above 10 °C",
      link: "https://plots.example/bay",
      file: plot(),
    )
  )
  team
}

// The same, once Bo has used E1 for Heater on.
pub fn used_on_the_heater() -> Crew {
  team = warm_bay()
  team.bo.send(team.reusing(1, "Heater on", :in_favor))
  team
}

const one_pixel =
  "iVBORw0KGgoAAAANSUhEUgAAAAEAAAABCAYAAAAfFcSJAAAADUlEQVR42mNk+M9QDwADhgGAWjR9awAAAABJRU5ErkJggg=="

pub fn plot() -> calls.Upload<10_000_000> {
  bytes = codec.from_base64(one_pixel) else never
  calls.Upload { client_file_name: "dip.png", client_content_type: "image/png", bytes }
}

pub fn Crew.need_all(self, title: Str) {
  @ann.send(Server.drawing.set_gate(@id, @branch(title), :needs_all))
}

// E1 is on Power, which has Battery and Regulator, and E2 is on Thermal, which has Radiator.
pub fn power_and_thermal() -> Crew {
  team = crew()
  team.draw("Reset", ["Power", "Thermal"])
  for title in ["Power", "Thermal"] { team.bo.send(team.attaching(title, :against)) }
  team.draw("Power", ["Battery", "Regulator"])
  team.draw("Thermal", ["Radiator"])
  team
}

pub fn Crew.summary(self) -> investigations.Summary { @cy.send(Server.investigations.summary(@id)) }

// The names of Cold bay's two boxes in `cold_bay`.
pub const places: List<Text> = ["Brownout/Cold bay", "Clock drift/Cold bay"]
