// Plants answers in large tables. A search that's needlessly slow runs out of steps, so these
// tests mustn't set a time limit, which would lift the limit on steps.

import random
import troubleshoot {
  Cause, Contradiction, Evidence, SizeTooSmall, Table, diagnose, diagnose_common,
}
import ./helpers { seen }

fn expect_only_answer(planted: [Cause], decoys: [Cause], evidence: Evidence, max_size: Size) {
  expect diagnose(Table(decoys + planted), evidence, max_size).explanations
      .map(found => found.names())
    == [planted.map(cause => cause.name)]
}

test "a few causes are found quickly, however many symptoms they leave unexplained" {
  (max_size, breadth, near_misses) = (each(1, 2, 3), each(10, 500), each(0, 3))
  var rng = random.new(1), symptoms = List.filled_by(3000, number => "s{number}")
  evidence = seen(symptoms)
  rng.shuffle(edit symptoms)

  planted = List.filled_by(max_size, at => Cause {
    name: "planted {at}",
    always: symptoms[at * breadth..(at + 1) * breadth],
  })

  // These overlap, so adding up their symptoms promises far more than they can explain.
  broad = List.filled_by(near_misses, at => Cause {
    name: "broad {at}",
    always: symptoms[at + 1..breadth],
  })

  narrow = symptoms.map(symptom => Cause {
    name: symptom,
    sometimes: [symptom, symptoms[rng.below(symptoms.size)]],
  })

  expect_only_answer(planted, narrow + broad, evidence, max_size)
}

// Why no explanation can do without the power cut.
type Clue = silent_siren | silent_pump | dark_room

test "a hider that's needed anyway is found quickly, wherever the clue to it is listed" {
  (clue, seed) = (each(Clue.all), each(0..8))
  var rng = random.new(u64(seed))
  lamps = List.filled_by(20, number => "lamp {number}")
  var fire = Cause { name: "fire", always: lamps + ["smoke"] }
  var flood = Cause { name: "flood", always: ["puddle"] }
  power_cut = Cause { name: "power cut", sometimes: ["dark"], hides: lamps + ["siren", "pump"] }
  var present: List<Text> = ["smoke", "puddle"]
  match clue {
    :silent_siren => fire.always.push("siren")
    :silent_pump => flood.always.push("pump")
    :dark_room => present.push("dark")
  }

  rng.shuffle(edit fire.always)
  rng.shuffle(edit present)
  bulbs = List.filled_by(200, at => Cause { name: "bulb {at}", hides: [lamps[at / 10]] })
  expect_only_answer(
    [fire, flood, power_cut],
    bulbs,
    seen(present, absent: power_cut.hides),
    max_size: 12,
  )
}

// Without the findings, there would be 200^5 explanations.
test "confirming four causes, or clearing their rivals, leaves little to search" {
  is_confirming = each(true, false)
  causes = List.filled_by(1000, at => Cause { name: "c{at}", always: ["s{at / 200}"] })
  var evidence = seen(List.filled_by(5, number => "s{number}"))
  for at, cause in causes[..800] {
    if is_confirming and at % 200 == 7 { evidence.record(cause.name, :confirmed) }
    if not is_confirming and at % 200 != 7 { evidence.record(cause.name, :cleared) }
  }

  diagnosis = diagnose(Table(causes), evidence, max_size: 5)
  expect diagnosis.explanations.map(found => found.names().join(" "))
    == causes[800..].map(last => "c7 c207 c407 c607 {last.name}")
  expect diagnosis.inspections().map(next => (Int(next.leaders_with), Int(next.leaders_without)))
    == List.filled(200, (1, 199)) + List.filled(if is_confirming { 0 } else { 4 }, (200, 0))
}

test "a contradiction is told from too small a size, at the end of thousands of hiders" {
  links = List.filled_by(5000, number => "s{number}")
  var causes =
    List.filled_by(5000, at => Cause { name: "h{at}", always: ["s{at + 1}"], hides: [links[at]] })
  causes.push(Cause { name: "root", always: ["s0"] })
  var rng = random.new(1)
  rng.shuffle(edit causes)

  var evidence = seen([], absent: each(links, links.reversed()), confirmed: ["root"])
  expect diagnose(Table(causes), evidence, 5) fails SizeTooSmall { max_size: 5 }

  evidence.record("h4999", :cleared)
  expect diagnose(Table(causes), evidence, each(5, 1 << 56)) fails Contradiction {
    cause: "root",
    symptom: "s0",
  }
}

test "a size that's too small is refused without trying every mix of hiders" {
  lamps = List.filled_by(5, number => "lamp {number}")
  bulbs = List.filled_by(1000, at => Cause { name: "bulb {at}", hides: [lamps[at / 200]] })
  faults = Table(
    bulbs + [Cause { name: "fire", always: lamps }, Cause { name: "power cut", hides: lamps }]
  )
  evidence = seen([], absent: lamps, confirmed: ["fire"], cleared: ["power cut"])
  expect diagnose(faults, evidence, 5) fails SizeTooSmall { max_size: 5 }
}

// Without the limit, there would be 200^5 explanations.
test "skipping the rare causes leaves little to search" {
  causes = List.filled_by(1000, at => Cause {
    name: "c{at}",
    always: ["s{at / 200}"],
    rarity: if at % 100 == 7 { 0 } else { 1 },
  })

  evidence = seen(List.filled_by(5, number => "s{number}"))
  diagnosis = diagnose_common(Table(causes), evidence, max_size: 5, max_rarity: 0)
  expect diagnosis.explanations.map(found => found.causes.size) == List.filled(32, 5)
  expect diagnosis.inspections()
      .map(next => "{next.cause} {next.leaders_with} {next.leaders_without}")
    == List.filled_by(10, at => "c{at * 100 + 7} 16 16")
  expect diagnosis.lookalikes().map(alike => alike.causes.join(" ")).sorted()
    == ["c207 c307", "c407 c507", "c607 c707", "c7 c107", "c807 c907"]
}
