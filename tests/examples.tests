// The small table that the examples share, and short ways to read a diagnosis.

import troubleshoot { Cause, Diagnosis, Evidence }
import ../src/helpers { seen }

pub const puddle_causes: List<Cause> = [
  Cause { name: "leak", always: ["puddle", "warning lamp", "low level"], rarity: 1 },
  Cause { name: "dead bulb", hides: ["warning lamp"], rarity: 2 },
  Cause { name: "spill", always: ["puddle"], sometimes: ["smell"], rarity: 1 },
  Cause { name: "rain", always: ["puddle", "wet roof"] },
]

pub fn puddle(confirmed: [Text] = [], cleared: [Text] = []) -> Evidence {
  seen(["puddle"], ["warning lamp"], confirmed, cleared)
}

pub fn answers(diagnosis: Diagnosis) -> List<Text> {
  diagnosis.explanations.map(found => found.names().join(" + "))
}

pub fn advice(diagnosis: Diagnosis) -> List<Text> {
  diagnosis.inspections().map(next => "{next.cause} ({next.leaders_with}, {next.leaders_without})")
}
