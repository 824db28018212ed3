// The search finds the few causes that explain the most, among very many that explain little.
//
// Needless work runs out of steps, so these tests mustn't set a time limit, which would lift the
// limit on steps.

import random
import troubleshoot { Cause, Table, diagnose }
import ../helpers { advice, answers, diagnose_shuffled, expect_groups, numbered, seen, sources_of }

// There are some 8 * 10^12 groups of five here, so this only ends if the search skips nearly all.
test "five broad causes are found among a thousand narrow ones" {
  symptoms = numbered("s", 50)
  narrow = List.filled_by(1000, n => Cause { name: "narrow {n}", always: [symptoms[n % 50]] })
  broad = List.filled_by(5, n => Cause { name: "b{n}", sometimes: symptoms[n * 10..n * 10 + 8] })
  diagnosis = diagnose(Table(narrow + broad), seen(symptoms), max_size: 5)
  expect answers(diagnosis) == ["b0 + b1 + b2 + b3 + b4"]
  expect diagnosis.explanations[0].unexplained().size == 10
}

test "the best single cause is found among three thousand symptoms" {
  symptoms = numbered("s", 3000)
  faults = Table(sources_of(symptoms, 1) + [Cause { name: "broad", always: symptoms[..10] }])
  expect answers(diagnose(faults, seen(symptoms), max_size: 1)) == ["broad"]
}

test "a few causes are found quickly, however many symptoms they leave unexplained" {
  (max_size, breadth, near_misses) = (each(1, 2, 3), each(10, 500), each(0, 3))
  var rng = random.new(1), symptoms = numbered("s", 3000)
  evidence = seen(symptoms)
  rng.shuffle(edit symptoms)

  planted = List.filled_by(max_size, at => Cause {
    name: "planted {at}",
    always: symptoms[at * breadth..(at + 1) * breadth],
  })

  // These overlap, so adding up their symptoms promises far more than they can explain.
  broad = List.filled_by(near_misses, at => Cause {
    name: "broad {at}",
    always: symptoms[at + 1..breadth],
  })

  narrow = symptoms.map(symptom => Cause {
    name: symptom,
    sometimes: [symptom, symptoms[rng.below(symptoms.size)]],
  })

  diagnosis = diagnose(Table(narrow + broad + planted), evidence, max_size)
  expect answers(diagnosis) == [numbered("planted ", max_size).join(" + ")]
}

const flood = Cause { name: "flood", always: numbered("s", 6), rarity: 3 }

test "one cause that explains everything is found quickly, wherever it's listed" {
  var causes = sources_of(flood.always, 200)
  causes.insert(each(1200, 600, 0), flood)
  diagnosis = diagnose(Table(causes), seen(flood.always), 5)
  expect answers(diagnosis) == ["flood"]
  expect diagnosis.explanations[0].unexplained().is_empty()
  expect diagnosis.checks().is_empty() and diagnosis.lookalikes().is_empty()
  expect advice(diagnosis) == ["flood (1, 0)"]
}

test "the narrow causes are still offered when there's room for enough of them" {
  diagnosis = diagnose(Table(sources_of(flood.always, 2) + [flood]), seen(flood.always), 6)
  expect diagnosis.explanations.map(found => found.causes.size) == [1] + List.filled(64, 6)
  expect answers(diagnosis)[..2] == ["flood", "c0 + c2 + c4 + c6 + c8 + c10"]
  expect diagnosis.lookalikes().map(alike => alike.causes.size) == List.filled(6, 2)
}

test "broad causes are found quickly among narrow ones that there's no room for" {
  var rng = random.new(u64(each(0..16)))
  (max_size, floods) = (5 + rng.below(2), numbered("flood ", 1 + rng.below(2)))
  symptoms = numbered("s", floods.size * (max_size + 1))
  var causes = sources_of(symptoms, 100 + rng.below(100))

  // Each narrow cause may hide something of its own, so that no two are alike.
  lamps = numbered("lamp ", causes.size * rng.below(2))
  for at, lamp in lamps { causes[at].hides.push(lamp) }
  for at, name in floods {
    causes.push(Cause { name, always: symptoms[at * (max_size + 1)..(at + 1) * (max_size + 1)] })
  }

  evidence = seen(symptoms + numbered("mystery ", rng.below(2)), absent: lamps)
  expect_groups(diagnose_shuffled(edit rng, causes, evidence, max_size), [floods])
}
