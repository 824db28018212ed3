// Examples of how findings change a diagnosis.

import troubleshoot {
  Cause, Contradiction, Diagnosis, Evidence, Lookalikes, Role, SizeTooSmall, Table, UnknownCause,
  UnknownSymptom, diagnose,
}
import ./helpers { advice, answers, puddle, puddle_causes, seen }

fn diagnosed(evidence: Evidence, max_size: Size = 2) -> Diagnosis {
  diagnose(Table(puddle_causes), evidence, max_size)
}

test "clearing causes one by one ends with nothing explained, and can be taken back" {
  var evidence = puddle()
  expect answers(diagnosed(evidence)) == ["rain", "spill", "leak + dead bulb"]
  expect advice(diagnosed(evidence)) == ["rain (1, 1)", "spill (1, 1)"]

  evidence.record("rain", :cleared)
  expect answers(diagnosed(evidence)) == ["spill", "leak + dead bulb"]
  expect diagnosed(evidence).checks().is_empty()
  expect advice(diagnosed(evidence)) == ["spill (1, 0)"]

  evidence.record("spill", :cleared)
  expect answers(diagnosed(evidence)) == ["leak + dead bulb"]
  expect advice(diagnosed(evidence)) == ["leak (1, 0)", "dead bulb (1, 0)"]

  evidence.record("dead bulb", :cleared)
  expect answers(diagnosed(evidence)) == [""]
  expect diagnosed(evidence).explanations[0].unexplained() == ["puddle"]
  expect advice(diagnosed(evidence)).is_empty()

  for cause in ["rain", "spill", "dead bulb"] { evidence.record(cause, :uninspected) }
  expect answers(diagnosed(evidence)) == ["rain", "spill", "leak + dead bulb"]
}

test "the table still knows a cleared cause's symptoms" {
  diagnosis = diagnosed(seen(["wet roof"], cleared: ["rain"]))
  expect diagnosis.explanations[0].unexplained() == ["wet roof"]
}

test "a confirmed cause is in every explanation, even if it explains nothing" {
  evidence = puddle(confirmed: ["dead bulb"])
  diagnosis = diagnosed(evidence)
  expect answers(diagnosis) == ["dead bulb + rain", "leak + dead bulb", "dead bulb + spill"]
  expect diagnosis.leaders().map(leader => leader.rarity()) == [2, 3, 3]
  expect advice(diagnosis) == ["rain (1, 2)", "leak (1, 2)", "spill (1, 2)"]
  expect diagnosis.checks().map(check => check.symptom) == ["low level", "wet roof", "smell"]
  expect diagnosis.lookalikes().map(alike => alike.causes.join(", ")) == ["rain, leak, spill"]

  expect answers(diagnosed(evidence, 1)) == ["dead bulb"]
  expect diagnosed(evidence, 1).explanations[0].unexplained() == ["puddle"]
}

test "a confirmed cause still needs its absent symptom hidden" {
  var evidence = puddle(confirmed: ["leak"])
  diagnosis = diagnosed(evidence, each(2, 3))
  expect answers(diagnosis) == ["leak + dead bulb"]
  expect advice(diagnosis) == ["dead bulb (1, 0)"]
  expect diagnosis.explanations[0].roles()[1]
    == Role { cause: "dead bulb", explains: [], masks: ["warning lamp"] }
  expect diagnosed(evidence, 1) fails SizeTooSmall { max_size: 1 }

  evidence.record("dead bulb", :cleared)
  expect diagnosed(evidence, each(0, 2, 9)) fails Contradiction {
    cause: "leak",
    symptom: "warning lamp",
  }
}

test "two confirmed causes both stay, though either would do" {
  var evidence = puddle(cleared: ["rain"])
  evidence.record("rain", :confirmed)
  expect answers(diagnosed(evidence)) == ["rain"]
  expect advice(diagnosed(evidence)).is_empty()
  expect evidence.status("wet roof") == :unchecked

  evidence.record("spill", :confirmed)
  expect answers(diagnosed(evidence)) == ["spill + rain"]
  expect diagnosed(evidence).explanations[0].roles().all(role => role.explains == ["puddle"])
  expect diagnosed(evidence, 1) fails SizeTooSmall { max_size: 1 }
}

test "a contradiction names the first confirmed cause that no possible cause can excuse" {
  faults = Table(
    puddle_causes + [Cause { name: "blown fuse", always: ["dark panel"], hides: ["warning lamp"] }]
  )
  var evidence = puddle(confirmed: ["leak"], cleared: ["dead bulb"])
  expect answers(diagnose(faults, evidence, 2)) == ["leak + blown fuse"]

  evidence.report("dark panel", :absent)
  expect diagnose(faults, evidence, 2) fails Contradiction {
    cause: "leak",
    symptom: "warning lamp",
  }

  evidence.record("dead bulb", :uninspected)
  evidence.record("blown fuse", :confirmed)
  expect diagnose(faults, evidence, 2) fails Contradiction {
    cause: "blown fuse",
    symptom: "dark panel",
  }
}

test "a confirmed cause isn't named as a lookalike of its copies" {
  faults = Table(["A", "B", "C"].map(name => Cause { name, always: ["hum"], hides: ["hum"] }))
  var evidence = seen([], absent: ["hum"])
  expect answers(diagnose(faults, evidence, 2)) == [""]

  evidence.record("A", :confirmed)
  expect answers(diagnose(faults, evidence, 2)) == ["A + B", "A + C"]
  expect diagnose(faults, evidence, 2).lookalikes()
    == [Lookalikes { causes: ["B", "C"], differ_on: [], inseparable: [["B", "C"]] }]

  evidence.record("C", :cleared)
  expect answers(diagnose(faults, evidence, 2)) == ["A + B"]
  expect diagnose(faults, evidence, 2).lookalikes().is_empty()
}

test "a cause that splits the leaders is inspected before a commoner one that's in them all" {
  faults = Table([Cause { name: "loose bolt", always: ["rattle"] }] + puddle_causes)
  expect advice(diagnose(faults, seen(["puddle", "rattle"]), 2))
    == ["rain (1, 2)", "leak (1, 2)", "spill (1, 2)", "loose bolt (3, 0)"]
}

test "a refusal of the findings says what's wrong" {
  expect Contradiction { cause: "leak", symptom: "lamp" }.text()
    == `"leak" is confirmed, but "lamp" is absent and no possible cause hides it`
  expect SizeTooSmall { max_size: 1 }.text()
    == "the confirmed causes need a max_size of more than 1"
}

test "a misspelled cause is refused, after any misspelled symptom, until it's taken back" {
  var evidence = puddle(cleared: ["Rain"])
  expect diagnosed(evidence) fails UnknownCause { name: "Rain" }
  expect UnknownCause { name: "Rain" }.text() == `the table has no cause called "Rain"`

  evidence.report("pudle", :present)
  expect diagnosed(evidence) fails UnknownSymptom { name: "pudle" }

  evidence.record("Rain", :uninspected)
  evidence.report("pudle", :unchecked)
  expect answers(diagnosed(evidence)) == ["rain", "spill", "leak + dead bulb"]

  evidence.record("puddle", :confirmed)
  expect diagnosed(evidence) fails UnknownCause { name: "puddle" }
}

test "of several unknown causes, a confirmed one is named first, and then the oldest" {
  var evidence = puddle(cleared: ["rain", "snow", "hail"])
  evidence.record("rain", :uninspected)
  expect diagnosed(evidence) fails UnknownCause { name: "snow" }

  evidence.record("dew", :confirmed)
  expect diagnosed(evidence) fails UnknownCause { name: "dew" }
}
