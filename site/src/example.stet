// Gives someone their own copy of the worked example. It's made by the calls that they could make
// themselves, so the server needs no way round its rules.
import calls { Seen }
import ../../share/record { Finding }
import ../../src/drawing
import ../../src/evidence
import ../../src/investigations
import ../../src/rulings { Question }
import ./example_story

data Drawn { id: Text, title: Text }

// Returns the new investigation's id.
pub fn open() -> Text {
  id = await Server.investigations.open(example_story.title, example_story.notes)
  fault = (await Server.investigations.standing(id)).tree.fault()
  var drawn = Map<Text, Drawn>(), evidence_count = 0
  drawn["fault"] = Drawn { id: fault.id, title: fault.title }
  for step in example_story.steps {
    match step {
      :draw(name, parent, title) => {
        box_id = await Server.drawing.add(id, find(drawn, parent).id, title)
        drawn[name] = Drawn { id: box_id, title }
      }
      :gate(name, gate) => await Server.drawing.set_gate(id, find(drawn, name).id, gate)
      :attach(name, Finding { stance, summary, details, .. }) => {
        cause = find(drawn, name)

        // allow(unchecked-edit): nobody else is on this team yet.
        await Server.evidence.attach(id, cause.id, Seen.of(cause.title), stance, summary, details)
        evidence_count += 1
      }
      :rule(name, verdict, reason) => {
        cause = find(drawn, name)

        // allow(unchecked-edit): nobody else is on this team yet.
        question = Seen.of(Question { title: cause.title, replaces: none })
        await Server.rulings.rule(id, cause.id, question, evidence_count, verdict, reason)
      }
    }
  }

  id
}

fn find(drawn: Map<Text, Drawn>, name: Str) -> Drawn {
  drawn.get(name) else panic("the story draws a branch before it uses it")
}
