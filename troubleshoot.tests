import ./tests/helpers { alarm_causes, answers, fuse, joined_names, leak, seen }

const spill = Cause { name: "spill", always: ["puddle"], rarity: 2 }
const sensor = Cause { name: "sensor", sometimes: ["lamp"], rarity: 1 }

test "one rare cause comes before two common ones" {
  faults = Table([spill, sensor, Cause { ..leak, rarity: 9 }])
  diagnosis = diagnose(faults, seen(["puddle", "lamp"]), max_size: 3)
  expect answers(diagnosis) == ["leak", "spill + sensor"]
}

test "a dark lamp rules out a leak, unless there's room for the fuse that hides it" {
  faults = Table([leak, fuse, spill])
  dark = seen(["puddle"], absent: ["lamp"])
  expect answers(diagnose(faults, seen(["puddle"]), 2)) == ["leak", "spill"]
  expect answers(diagnose(faults, dark, 1)) == ["spill"]
  expect answers(diagnose(faults, dark, 2)) == ["spill", "leak + fuse"]
}

test "a hider may need a hider of its own" {
  faults =
    Table([leak, Cause { ..fuse, always: ["beep"] }, Cause { name: "mute", hides: ["beep"] }])
  diagnosis = diagnose(faults, seen(["puddle"], absent: ["lamp", "beep"]), each(3, 1 << 56))
  expect answers(diagnosis) == ["leak + fuse + mute"]
}

test "when nothing explains it all, each explanation says what it leaves" {
  faults = Table([spill, sensor], other_symptoms: ["rattle"])
  diagnosis = diagnose(faults, seen(["puddle", "lamp", "rattle"]), max_size: 1)
  expect answers(diagnosis) == ["sensor", "spill"]
  expect diagnosis.explanations.map(found => found.unexplained().join(" "))
    == ["puddle rattle", "lamp rattle"]
}

test "with no symptom present, the one explanation has no causes" {
  expect answers(diagnose(Table([leak]), seen([], absent: ["lamp"]), 2)) == [""]
  expect answers(diagnose(Table([]), seen([]), 2)) == [""]
}

test "with every cause ruled out, or room for none, everything is unexplained" {
  diagnosis = diagnose(Table([leak]), seen(["puddle"], absent: ["lamp"]), each(0, 2))
  expect answers(diagnosis) == [""]
  expect diagnosis.explanations[0].unexplained() == ["puddle"]
}

test "a symptom that a cause lists twice counts once" {
  faults = Table([Cause { ..spill, always: ["puddle", "puddle"] }, sensor])
  expect answers(diagnose(faults, seen(["puddle", "lamp"]), 2)) == ["spill + sensor"]
}

test "a misspelled symptom is refused" {
  var misspelled = seen(["puddle"])
  misspelled.report("Lamp", each(Status.present, Status.absent))
  expect diagnose(Table([leak]), misspelled, 2) fails UnknownSymptom { name: "Lamp" }
  expect UnknownSymptom { name: "Lamp" }.text() == `the table has no symptom called "Lamp"`
}

// This fuse shows itself, and no cause mentions the rattle.
fn leak_and_fuse() -> Table {
  Table([leak, Cause { ..fuse, always: ["dark"] }], other_symptoms: ["rattle"])
}

test "of several unknown symptoms, a present one is named first, and then the oldest" {
  var evidence = seen([], absent: ["lmap"])
  for symptom in ["pudle", "drak"] { evidence.report(symptom, :present) }
  expect diagnose(leak_and_fuse(), evidence, 2) fails UnknownSymptom { name: "pudle" }

  evidence.report("pudle", :present)
  expect diagnose(leak_and_fuse(), evidence, 2) fails UnknownSymptom { name: "drak" }

  for symptom in ["pudle", "drak"] { evidence.report(symptom, :unchecked) }
  expect diagnose(leak_and_fuse(), evidence, 2) fails UnknownSymptom { name: "lmap" }
}

test "an explanation predicts any symptom, even one that the table doesn't know" {
  var evidence = seen(["puddle", "dark"])
  evidence.report("ghost", :unchecked)
  diagnosis = diagnose(leak_and_fuse(), evidence, 2)
  expect answers(diagnosis) == ["leak + fuse"]

  found = diagnosis.explanations[0]
  expect ["puddle", "dark"].all(symptom => found.predict(symptom) == :present)
  expect ["lamp", "smell"].all(symptom => found.predict(symptom) == :either)
  expect ["rattle", "ghost"].all(symptom => found.predict(symptom) == :absent)
  expect found.possible_symptoms().keys() == ["puddle", "lamp", "smell", "dark"]
}

test "a diagnosis stays as it was when the evidence changes" {
  var evidence = seen(["puddle", "dark"])
  evidence.report("ghost", :unchecked)
  kept = diagnose(leak_and_fuse(), evidence, 2)

  evidence.report("rattle", :present)
  evidence.report("lamp", :absent)
  evidence.record("leak", :confirmed)
  expect kept.explanations[0].unexplained().is_empty()
  expect kept.explanations[0].roles().all(role => role.masks.is_empty())
  expect kept.inspections().map(next => next.cause) == ["leak", "fuse"]

  fresh = diagnose(leak_and_fuse(), evidence, 2)
  expect answers(fresh) == ["leak + fuse"]
  expect fresh.explanations[0].unexplained() == ["rattle"]
  expect fresh.explanations[0].roles()[1]
    == Role { cause: "fuse", explains: ["dark"], masks: ["lamp"] }
  expect fresh.inspections().map(next => next.cause) == ["fuse"]
}

test "masked symptoms are in the order of their latest reports" {
  var evidence = seen(["smoke"], absent: ["siren", "strobe"])
  before = diagnose(Table(alarm_causes), evidence, 2)
  expect answers(before) == ["fire + power cut"]
  expect before.explanations[0].roles()[1].masks == ["siren", "strobe"]

  evidence.report("siren", :absent)
  after = diagnose(Table(alarm_causes), evidence, 2)
  expect after.explanations[0].roles()[1].masks == ["strobe", "siren"]
}

test "a leader counts once toward a check, though two of its causes produce the symptom" {
  faults = Table([
    Cause { name: "pump", always: ["hum", "heat"] },
    Cause { name: "fan", always: ["rattle", "heat"] },
    Cause { name: "belt", always: ["rattle"], sometimes: ["heat"] },
    Cause { name: "motor", always: ["hum"] },
  ])

  diagnosis = diagnose(faults, seen(["hum", "rattle"]), 2)
  expect answers(diagnosis) == ["pump + fan", "pump + belt", "fan + motor", "belt + motor"]
  expect diagnosis.checks() == [Check { symptom: "heat", present: 3, absent: 0, either: 1 }]
}

test "the leaders are the smallest explanations, and a check settles between them" {
  faults = Table([
    leak,
    spill,
    sensor,
    Cause { name: "flood", always: ["puddle", "lamp", "mud"], rarity: 7 },
  ])
  var findings = seen(["puddle", "lamp"])
  before = diagnose(faults, findings, 2)
  expect joined_names(before.leaders()) == ["leak", "flood"]
  expect before.checks().map(check => check.symptom) == ["mud", "smell"]

  findings.report("mud", :absent)
  after = diagnose(faults, findings, 2)
  expect joined_names(after.leaders()) == ["leak"]
  expect after.checks().is_empty()
  expect after.checks_for_first(each(2, 99))
    == [Check { symptom: "smell", present: 0, absent: 1, either: 1 }]
}
