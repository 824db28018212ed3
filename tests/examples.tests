// The tables that the examples share, and short ways to read a diagnosis.

import tasks
import troubleshoot { Cause, Diagnosis, Evidence, Lookalikes }
import ../src/helpers { seen }

pub const puddle_causes: List<Cause> = [
  Cause { name: "leak", always: ["puddle", "warning lamp", "low level"], rarity: 1 },
  Cause { name: "dead bulb", hides: ["warning lamp"], rarity: 2 },
  Cause { name: "spill", always: ["puddle"], sometimes: ["smell"], rarity: 1 },
  Cause { name: "rain", always: ["puddle", "wet roof"] },
]

pub fn puddle(confirmed: [Text] = [], cleared: [Text] = []) -> Evidence {
  seen(["puddle"], ["warning lamp"], confirmed, cleared)
}

pub fn numbered(prefix: Str, count: Size) -> List<Text> {
  List.filled_by(count, number => "{prefix}{number}")
}

// Returns c0, c1 and so on: for each symptom, `count` causes that always produce just that.
pub fn sources_of(symptoms: [Text], count: Size) -> List<Cause> {
  List.filled_by(symptoms.size * count, at => Cause {
    name: "c{at}",
    always: [symptoms[at / count]],
  })
}

// Returns b0, b1 and so on: for each symptom, `count` causes that just hide that.
pub fn hiders_of(symptoms: [Text], count: Size) -> List<Cause> {
  List.filled_by(symptoms.size * count, at => Cause {
    name: "b{at}",
    hides: [symptoms[at / count]],
  })
}

pub fn answers(diagnosis: Diagnosis) -> List<Text> {
  diagnosis.explanations.map(found => found.names().join(" + "))
}

pub fn advice(diagnosis: Diagnosis) -> List<Text> {
  diagnosis.inspections().map(next => "{next.cause} ({next.leaders_with}, {next.leaders_without})")
}

// The test fails if finding them takes more memory than this.
pub fn lookalikes_within(diagnosis: Diagnosis, megabytes: Size) -> List<Lookalikes> {
  tasks.isolated(limits: tasks.Limits { memory: megabytes << 20 }, () => diagnosis.lookalikes())
}
