// Examples of how findings change a diagnosis.

import troubleshoot {
  Cause, Diagnosis, Evidence, Finding, Table, UnknownCause, UnknownSymptom, diagnose,
}
import ../src/helpers { seen }

const puddle_causes: List<Cause> = [
  Cause { name: "leak", always: ["puddle", "warning lamp", "low level"], rarity: 1 },
  Cause { name: "dead bulb", hides: ["warning lamp"], rarity: 2 },
  Cause { name: "spill", always: ["puddle"], sometimes: ["smell"], rarity: 1 },
  Cause { name: "rain", always: ["puddle", "wet roof"] },
]

fn puddle(confirmed: [Text] = [], cleared: [Text] = []) -> Evidence {
  seen(["puddle"], ["warning lamp"], confirmed, cleared)
}

fn diagnosed(evidence: Evidence, max_size: Size = 2) -> Diagnosis {
  diagnose(Table(puddle_causes), evidence, max_size)
}

fn answers(diagnosis: Diagnosis) -> List<Text> {
  diagnosis.explanations.map(found => found.names().join(" + "))
}

test "clearing causes one by one ends with nothing explained, and can be taken back" {
  var evidence = puddle()
  expect answers(diagnosed(evidence)) == ["rain", "spill", "leak + dead bulb"]

  evidence.record("rain", :cleared)
  expect answers(diagnosed(evidence)) == ["spill", "leak + dead bulb"]
  expect diagnosed(evidence).checks().is_empty()

  evidence.record("spill", :cleared)
  expect answers(diagnosed(evidence)) == ["leak + dead bulb"]

  evidence.record("dead bulb", :cleared)
  expect answers(diagnosed(evidence)) == [""]
  expect diagnosed(evidence).explanations[0].unexplained() == ["puddle"]

  for cause in ["rain", "spill", "dead bulb"] { evidence.record(cause, :uninspected) }
  expect answers(diagnosed(evidence)) == ["rain", "spill", "leak + dead bulb"]
}

test "the table still knows a cleared cause's symptoms" {
  diagnosis = diagnosed(seen(["wet roof"], cleared: ["rain"]))
  expect diagnosis.explanations[0].unexplained() == ["wet roof"]
}

test "a misspelled cause is refused, after any misspelled symptom, until it's taken back" {
  var evidence = puddle(cleared: ["Rain"])
  expect diagnosed(evidence) fails UnknownCause { name: "Rain" }
  expect UnknownCause { name: "Rain" }.text() == `the table has no cause called "Rain"`

  evidence.report("pudle", :present)
  expect diagnosed(evidence) fails UnknownSymptom { name: "pudle" }

  evidence.record("Rain", :uninspected)
  evidence.report("pudle", :unchecked)
  expect answers(diagnosed(evidence)) == ["rain", "spill", "leak + dead bulb"]

  evidence.record("puddle", :confirmed)
  expect diagnosed(evidence) fails UnknownCause { name: "puddle" }
}

test "of several unknown causes, a confirmed one is named first, and then the oldest" {
  var evidence = puddle(cleared: ["rain", "snow", "hail"])
  evidence.record("rain", :uninspected)
  expect diagnosed(evidence) fails UnknownCause { name: "snow" }

  evidence.record("dew", :confirmed)
  expect diagnosed(evidence) fails UnknownCause { name: "dew" }
}
