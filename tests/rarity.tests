// Examples of how a rarity limit changes a diagnosis.

import troubleshoot {
  Cause, Contradiction, Diagnosis, Evidence, RarityTooLow, SizeTooSmall, Table, UnknownCause,
  UnknownSymptom, diagnose, diagnose_common,
}
import ./helpers { advice, alarm_causes, answers, puddle, puddle_causes, seen }

fn limited(evidence: Evidence, max_rarity: u32, max_size: Size = 2) -> Diagnosis {
  diagnose_common(Table(puddle_causes), evidence, max_size, max_rarity)
}

test "the limit is on each cause, and keeps one that's exactly at it" {
  diagnosis = limited(puddle(), max_rarity: each(2, 4_294_967_295))
  expect answers(diagnosis) == ["rain", "spill", "leak + dead bulb"]
  expect diagnosis.explanations[2].rarity() == 3
}

test "the highest limit keeps the rarest cause" {
  faults = Table([Cause { name: "meteor", always: ["hole"], rarity: 4_294_967_295 }])
  expect answers(diagnose_common(faults, seen(["hole"]), 1, 4_294_967_295)) == ["meteor"]
  expect answers(diagnose_common(faults, seen(["hole"]), 1, 4_294_967_294)) == [""]
}

test "a skipped cause explains and hides nothing, for that one diagnosis" {
  (faults, evidence) = (Table(puddle_causes), puddle())
  common = diagnose_common(faults, evidence, max_size: 2, max_rarity: 1)
  expect answers(common) == ["rain", "spill"]
  expect common.checks().map(check => check.symptom) == ["wet roof", "smell"]
  expect advice(common) == ["rain (1, 1)", "spill (1, 1)"]

  commonest = diagnose_common(faults, evidence, max_size: 2, max_rarity: 0)
  expect answers(commonest) == ["rain"]
  expect commonest.checks().is_empty() and commonest.lookalikes().is_empty()
  expect advice(commonest) == ["rain (1, 0)"]

  expect answers(diagnose(faults, evidence, max_size: 2)) == ["rain", "spill", "leak + dead bulb"]
}

test "a skipped cause's symptom is still known, and is left unexplained" {
  evidence = seen(["puddle", "smell"], absent: ["warning lamp"])
  expect answers(diagnose(Table(puddle_causes), evidence, 2)) == ["spill"]
  expect answers(limited(evidence, 0)) == ["rain"]
  expect limited(evidence, 0).explanations[0].unexplained() == ["smell"]
}

test "when the everyday faults are cleared, it takes a higher limit to explain anything" {
  evidence = puddle(cleared: ["rain", "spill"])
  diagnosis = limited(evidence, 1)
  expect answers(diagnosis) == [""]
  expect diagnosis.explanations[0].unexplained() == ["puddle"]
  expect advice(diagnosis).is_empty()
  expect evidence.finding("dead bulb") == :uninspected
  expect diagnosis.explanations[0].evidence.finding("dead bulb") == :uninspected
  expect answers(limited(evidence, 2)) == ["leak + dead bulb"]
}

test "naming a skipped cause isn't a typo, but a misspelled name still is" {
  var evidence = puddle(cleared: ["dead bulb"])
  expect answers(limited(evidence, 1)) == ["rain", "spill"]

  evidence.record("spill", :confirmed)
  expect answers(limited(evidence, 1)) == ["spill"]
  expect advice(limited(evidence, 1)).is_empty()

  evidence.record("Rain", :cleared)
  expect limited(evidence, 1) fails UnknownCause { name: "Rain" }

  evidence.report("pudle", :present)
  expect limited(evidence, 1) fails UnknownSymptom { name: "pudle" }
}

test "skipping the leader lets a larger explanation lead" {
  flood = Cause { name: "flood", always: ["puddle", "smell", "low level"], rarity: 3 }
  (faults, evidence) = (Table(puddle_causes + [flood]), seen(flood.always))
  expect answers(diagnose(faults, evidence, 2)) == ["flood", "leak + spill"]
  expect advice(diagnose(faults, evidence, 2)) == ["flood (1, 0)"]

  common = diagnose_common(faults, evidence, 2, max_rarity: 1)
  expect answers(common) == ["leak + spill"]
  expect common.leaders().size == 1
  expect advice(common) == ["leak (1, 0)", "spill (1, 0)"]
}

test "a confirmed cause is kept however rare it is, and still explains and hides" {
  expect answers(limited(puddle(confirmed: ["spill"]), 0)) == ["spill"]

  evidence = puddle(confirmed: ["dead bulb"])
  expect answers(limited(evidence, 0)) == ["dead bulb + rain"]
  expect answers(limited(evidence, 1))
    == ["dead bulb + rain", "leak + dead bulb", "dead bulb + spill"]
  expect limited(evidence, 0, max_size: 0) fails SizeTooSmall { max_size: 0 }
}

test "a confirmed cause whose hider is skipped needs a higher limit, and isn't a contradiction" {
  var evidence = puddle(confirmed: ["leak"])
  expect limited(evidence, 1, max_size: each(0, 1, 2, 9)) fails RarityTooLow { max_rarity: 1 }
  expect RarityTooLow { max_rarity: 1 }.text()
    == "the confirmed causes need a max_rarity of more than 1"
  expect limited(evidence, 2, max_size: 1) fails SizeTooSmall { max_size: 1 }
  expect answers(limited(evidence, 2)) == ["leak + dead bulb"]

  evidence.record("dead bulb", :cleared)
  expect limited(evidence, 1) fails Contradiction { cause: "leak", symptom: "warning lamp" }
}

test "a size is too small if a larger one would do, even when a higher limit would do too" {
  faults = Table(alarm_causes)
  evidence = seen(["smoke"], absent: ["siren", "strobe"], confirmed: ["fire"])
  expect diagnose_common(faults, evidence, 2, max_rarity: 0) fails SizeTooSmall { max_size: 2 }
  expect answers(diagnose_common(faults, evidence, 2, max_rarity: 1)) == ["fire + power cut"]
  expect answers(diagnose_common(faults, evidence, 3, max_rarity: 0)) == ["fire + mute + cover"]
}

test "a contradiction never blames a cause that only the limit left without a hider" {
  evidence = seen([], absent: ["warning lamp", "wet roof"], confirmed: ["leak", "rain"])
  expect limited(evidence, each(0, 1, 2)) fails Contradiction { cause: "rain", symptom: "wet roof" }
}

// This would stop compiling if `diagnose` gained a refusal.
test "a call with no limit has just the four refusals to match" {
  (faults, evidence) = (Table(puddle_causes), puddle(confirmed: ["leak"]))
  advised = answers(diagnose(faults, evidence, 1))[0] catch refusal {
    match refusal {
      UnknownSymptom(_) | UnknownCause(_) => "mend the name"
      Contradiction(_) => "look again"
      SizeTooSmall(_) => "allow more causes"
    }
  }

  expect advised == "allow more causes"
}
