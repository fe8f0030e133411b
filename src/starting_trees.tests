// The investigations that several files' scenes begin from. The fault in each is Reset.
import ../share/texts { Link, Sentence, Title }
import ./crews { Crew, crew, plot }
import ./team { Seat }

// Reset needs just one of Power and Overrun.
// Overrun needs all of Late task and No guard.
// Late task needs just one of Bus storm and Slow patch.
pub fn crew_with_tree() -> Crew {
  team = crew()
  team.draw("Reset", ["Power", "Overrun"])
  team.draw("Overrun", ["Late task", "No guard"])
  team.draw("Late task", ["Bus storm", "Slow patch"])
  team.set_gate("Overrun", :needs_all)
  team
}

// ## With evidence on explanations

// E1 is on Power, which has Battery and Regulator, and E2 is on Thermal, which has Radiator.
pub fn power_and_thermal() -> Crew {
  team = crew()
  team.draw("Reset", ["Power", "Thermal"])
  for title in ["Power", "Thermal"] { team.bo.send(team.attaching(title, :against)) }
  team.draw("Power", ["Battery", "Regulator"])
  team.draw("Thermal", ["Radiator"])
  team
}

// ## With a shared cause

// Reset needs just one of Brownout, Clock drift and Software.
// Brownout needs all of Heater on and Cold bay.
// Clock drift needs all of Old crystal and that same Cold bay.
// Software needs just one of Patch and Busy bus.
pub fn three_rivals(cy_seat: Seat = :observer, older: [Title] = []) -> Crew {
  team = crew(cy_seat, older)
  team.draw("Reset", ["Brownout", "Clock drift", "Software"])
  team.draw("Brownout", ["Heater on", "Cold bay"])
  team.draw("Clock drift", ["Old crystal"])
  team.share("Cold bay", "Clock drift")
  team.draw("Software", ["Patch", "Busy bus"])
  for title in ["Brownout", "Clock drift"] { team.set_gate(title, :needs_all) }
  team
}

// The names of Cold bay's two boxes.
pub const places: List<Text> = ["Brownout/Cold bay", "Clock drift/Cold bay"]

// Like `three_rivals`, but Software needs all of Patch, Busy bus and Long task.
pub fn cold_bay() -> Crew {
  team = three_rivals()
  team.draw("Software", ["Long task"])
  team.set_gate("Software", :needs_all)
  team
}

// Like `three_rivals`, but Cy is an engineer, and Bo has attached E1 against Cold bay, with a link
// and a picture.
pub fn warm_bay() -> Crew {
  team = three_rivals(cy_seat: :engineer)
  (summary, link) = (Sentence("The bay stayed above 10 °C"), Link("https://plots.example/bay"))
  team.bo.send(team.attaching("Cold bay", :against, summary, link: link, file: plot()))
  team
}

// The same, once Bo has used E1 for Heater on.
pub fn used_on_the_heater() -> Crew {
  team = warm_bay()
  team.bo.send(team.reusing(1, "Heater on", :in_favor))
  team
}
