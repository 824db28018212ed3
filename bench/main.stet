// Times diagnoses of made-up tables, in which a few faults have been planted.

import random
import troubleshoot { Cause, Evidence, Table, diagnose }

data Shape { causes: Size, symptoms: Size, faults: Size, percent_checked: Int, max_size: Size }

const shapes: List<Shape> = [
  Shape { causes: 200, symptoms: 100, faults: 2, percent_checked: 50, max_size: 3 },
  Shape { causes: 200, symptoms: 100, faults: 3, percent_checked: 50, max_size: 6 },
  Shape { causes: 1000, symptoms: 300, faults: 3, percent_checked: 50, max_size: 4 },
  Shape { causes: 1000, symptoms: 300, faults: 3, percent_checked: 20, max_size: 4 },
  Shape { causes: 1000, symptoms: 300, faults: 3, percent_checked: 20, max_size: 5 },
  Shape { causes: 1000, symptoms: 300, faults: 6, percent_checked: 80, max_size: 6 },
  Shape { causes: 1000, symptoms: 300, faults: 20, percent_checked: 30, max_size: 5 },
  Shape { causes: 1000, symptoms: 2000, faults: 400, percent_checked: 80, max_size: 2 },
  Shape { causes: 10_000, symptoms: 2000, faults: 5, percent_checked: 50, max_size: 5 },
  Shape { causes: 10_000, symptoms: 2000, faults: 20, percent_checked: 30, max_size: 4 },
  Shape { causes: 10_000, symptoms: 2000, faults: 20, percent_checked: 30, max_size: 6 },
  Shape { causes: 10_000, symptoms: 2000, faults: 12, percent_checked: 80, max_size: 14 },
]

fn random_cause(edit rng: random.Rng, name: Text, symptoms: [Text]) -> Cause {
  var picked = List<Text>()
  while picked.size < 8 { picked.push_unique(symptoms[rng.below(symptoms.size)]) }
  hides = if rng.below(4) == 0 { picked[6..] } else { picked[..0] }
  Cause { name, always: picked[..3], sometimes: picked[3..6], hides, rarity: u32(rng.below(5)) }
}

fn planted_evidence(edit rng: random.Rng, shape: Shape, faults: Table) -> Evidence {
  var showing = Set<Text>(), hidden = Set<Text>(), evidence = Evidence()
  for _ in 0..shape.faults {
    fault = faults.causes[rng.below(shape.causes)]
    showing.extend(fault.always + fault.sometimes.filter(_ => rng.below(2) == 0))
    hidden.extend(fault.hides)
  }

  showing.remove_all(hidden)
  for symptom in faults.symptoms {
    if rng.below(100) < shape.percent_checked {
      evidence.report(symptom, if showing.has(symptom) { :present } else { :absent })
    }
  }

  evidence
}

fn time_diagnosis(shape: Shape) {
  var rng = random.new(1)
  symptoms = List.filled_by(shape.symptoms, number => "symptom {number}")
  faults = Table(
    List.filled_by(shape.causes, number => random_cause(edit rng, "cause {number}", symptoms))
  )
  evidence = planted_evidence(edit rng, shape, faults)

  start = Clock.monotonic()
  diagnosis = diagnose(faults, evidence, shape.max_size)
  searched = Clock.monotonic()
  (checks, lookalikes) = (diagnosis.checks(), diagnosis.lookalikes())
  end = Clock.monotonic()

  left = diagnosis.explanations[0].unexplained().size
  Console.print("{shape}")
  Console.print("  {evidence.present.size} symptoms present, and {left} unexplained")
  Console.print("  {diagnosis.explanations.size} explanations in {searched - start}")
  Console.print(
    "  {checks.size} checks and {lookalikes.size} sets of lookalikes in {end - searched}"
  )
  _ = Stdout.flush()
}

fn main() {
  for shape in shapes { time_diagnosis(shape) }
}
