// What the tests share: causes, and short ways to write evidence and to read a diagnosis.

import random { Rng }
import tasks
import troubleshoot {
  Cause, Diagnosis, Evidence, Explanation, Lookalikes, Table, diagnose, diagnose_common,
}

// A leak lights a warning lamp, unless the fuse has blown.
pub const leak = Cause { name: "leak", always: ["puddle", "lamp"], sometimes: ["smell"] }
pub const fuse = Cause { name: "fuse", hides: ["lamp"] }

// The table in README.md.
pub const puddle_causes: List<Cause> = [
  Cause { name: "leak", always: ["puddle", "warning lamp", "low level"], rarity: 1 },
  Cause { name: "dead bulb", hides: ["warning lamp"], rarity: 2 },
  Cause { name: "spill", always: ["puddle"], sometimes: ["smell"], rarity: 1 },
  Cause { name: "rain", always: ["puddle", "wet roof"] },
]

// A fire sets off a siren and a strobe, unless they're both hidden.
pub const alarm_causes: List<Cause> = [
  Cause { name: "fire", always: ["smoke", "siren", "strobe"] },
  Cause { name: "mute", hides: ["siren"] },
  Cause { name: "cover", hides: ["strobe"] },
  Cause { name: "power cut", hides: ["siren", "strobe"], rarity: 1 },
]

pub fn numbered(prefix: Str, count: Size) -> List<Text> {
  List.filled_by(count, number => "{prefix}{number}")
}

// Returns c0, c1 and so on: for each symptom, `count` causes that always produce just that.
pub fn sources_of(symptoms: [Text], count: Size) -> List<Cause> {
  List.filled_by(symptoms.size * count, at => Cause {
    name: "c{at}",
    always: [symptoms[at / count]],
  })
}

// Returns b0, b1 and so on: for each symptom, `count` causes that just hide that.
pub fn hiders_of(symptoms: [Text], count: Size) -> List<Cause> {
  List.filled_by(symptoms.size * count, at => Cause {
    name: "b{at}",
    hides: [symptoms[at / count]],
  })
}

pub fn seen(
  present: [Text],
  absent: [Text] = [],
  confirmed: [Text] = [],
  cleared: [Text] = [],
) -> Evidence {
  var evidence = Evidence()
  for symptom in present { evidence.report(symptom, :present) }
  for symptom in absent { evidence.report(symptom, :absent) }
  for cause in confirmed { evidence.record(cause, :confirmed) }
  for cause in cleared { evidence.record(cause, :cleared) }
  evidence
}

// The evidence in README.md.
pub fn puddle(confirmed: [Text] = [], cleared: [Text] = []) -> Evidence {
  seen(["puddle"], ["warning lamp"], confirmed, cleared)
}

// Runs a whole diagnosis, of a table that has just these causes and room for them all.
pub fn diagnose_among(causes: [Cause], evidence: Evidence) -> Diagnosis {
  checked = evidence.present.keys() + evidence.absent.keys()
  diagnose(Table(causes, other_symptoms: checked), evidence, max_size: causes.size)
}

// Only a diagnosis can make an explanation, so this picks the one that has all the causes.
pub fn explanation_of(causes: [Cause], evidence: Evidence) -> Explanation {
  diagnose_among(causes, evidence).explanations
      .first_where(found => found.causes.size == causes.size)
    else panic("that isn't an explanation")
}

pub fn answers(diagnosis: Diagnosis) -> List<Text> { joined_names(diagnosis.explanations) }

pub fn joined_names(explanations: [Explanation]) -> List<Text> {
  explanations.map(found => found.names().join(" + "))
}

pub fn advice(diagnosis: Diagnosis) -> List<Text> {
  diagnosis.inspections().map(next => "{next.cause} ({next.leaders_with}, {next.leaders_without})")
}

// The test fails if finding them takes more memory than this.
pub fn lookalikes_within(diagnosis: Diagnosis, megabytes: Size) -> List<Lookalikes> {
  tasks.isolated(limits: tasks.Limits { memory: megabytes << 20 }, () => diagnosis.lookalikes())
}

fn shuffled<T: Owned>(edit rng: Rng, take items: List<T>) -> List<T> {
  rng.shuffle(edit items)
  items
}

// Shuffles the rows, signatures and reports first. It skips any cause whose rarity isn't 0.
pub fn diagnose_shuffled(
  edit rng: Rng,
  causes: [Cause],
  evidence: Evidence,
  max_size: Size,
) -> Diagnosis {
  var rows = shuffled(edit rng, copy causes)
  for edit cause in rows {
    rng.shuffle(edit cause.always)
    rng.shuffle(edit cause.sometimes)
    rng.shuffle(edit cause.hides)
  }

  present = shuffled(edit rng, evidence.present.keys())
  absent = shuffled(edit rng, evidence.absent.keys())
  reports = seen(present, absent, evidence.confirmed.keys(), evidence.cleared.keys())
  diagnose_common(Table(rows, other_symptoms: present + absent), reports, max_size, max_rarity: 0)
}

// The explanations are just these groups, in any order.
pub fn expect_groups(diagnosis: Diagnosis, groups: [List<Text>]) {
  expect diagnosis.explanations.map(found => found.names().sorted()).sorted()
    == groups.map(names => names.sorted()).sorted()
}
