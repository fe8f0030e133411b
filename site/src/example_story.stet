// The worked example, which is about a made-up probe. Each branch has a short name, by which the
// steps after it refer to it.
import ../../share/logic { Gate, Standing }
import ../../share/record { Finding, Stance }
import ../../share/texts { Notes, Reason, Sentence, Title }

pub const title: Title = "Example: the flight computer reset 41 s into a course correction"

pub const notes: Notes = "On day 212, Kestrel aborted its second course correction and entered safe mode. The reset register was overwritten at boot, so we only have telemetry up to 0.5 s before. The backup burn is in 19 days."

pub type Step =
  | draw(name: Text, parent: Text, title: Title)
  | gate(name: Text, gate: Gate)
  | attach(name: Text, finding: Finding)
  | rule(name: Text, verdict: Standing, reason: Reason)

fn attach(name: Str, stance: Stance, summary: Sentence, details: Notes = "") -> Step {
  :attach(name, Finding { stance, summary, details })
}

pub const steps: List<Step> = [
  :draw("watchdog", "fault", "The watchdog timer expired"),
  :draw("late", "watchdog", "The control task missed its deadline"),
  :draw("inversion", "late", "Priority inversion on the bus lock"),
  :draw("tracker", "late", "The star tracker flooded the bus with retries"),
  :draw("patch", "late", "Patch 4.2 slowed the attitude filter"),
  :draw("armed", "watchdog", "The watchdog was armed during the burn"),
  :gate("watchdog", :needs_all),
  :draw("radiation", "fault", "Radiation corrupted the running code"),
  :draw("strike", "radiation", "A particle struck the program memory"),
  :draw("scrubber", "radiation", "The memory scrubber was off"),
  :gate("radiation", :needs_all),
  :draw("power", "fault", "Power dipped below the reset threshold"),
  :draw("load", "power", "Heaters and valves drew current together"),
  :draw("battery", "power", "The battery couldn't carry the load"),
  :draw("cell", "battery", "A cell has degraded"),
  :draw("cold", "battery", "The battery was too cold"),
  :gate("power", :needs_all),
  :draw("ground", "fault", "We commanded it by mistake"),
  :draw("uplink", "ground", "A reset was in the uplinked sequence"),
  :draw("stale", "ground", "An old command was left in the timed queue"),
  attach(
    "uplink",
    :against,
    "None of the 214 uplinked commands is a reset",
    details: "Two of us compared the radiated file with the approved one.",
  ),
  :rule("uplink", :ruled_out, "E1 covers everything that we sent."),
  attach("armed", :in_favor, "The burn mode table arms the watchdog at 500 ms"),
  :rule("armed", :confirmed, "The table in E2 matches the memory dump."),
  attach("scrubber", :against, "The scrubber's pass counter rose steadily until the reset"),
  :rule("scrubber", :ruled_out, "It was running, and had corrected nothing that day (E3)."),
  attach("tracker", :against, "The bus error counter was zero in the last frame"),
  :rule("tracker", :ruled_out, "A flood of retries would have shown in E4."),
  attach("cell", :against, "All eight cells were within 12 mV of each other after recovery"),
  :rule("cell", :ruled_out, "A weak cell would have stood out in E5."),
  attach(
    "inversion",
    :in_favor,
    "The logger held the bus lock for 310 ms on the testbed",
    details: "That was in 2 runs out of 60, both while the thrusters were firing.",
  ),
  :rule("inversion", :open, "310 ms is close, but short of 500. Try it with a full log buffer."),
  attach("patch", :against, "The filter's worst case is only 4 ms longer with the patch"),
  attach(
    "tracker",
    :in_favor,
    "The bus error counter is only sampled every 8 s",
    details: "So E4 says nothing about the last 6 s, when the plume crossed the tracker's view.",
  ),
]
