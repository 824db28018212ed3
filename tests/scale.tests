// Plants one answer in a large table. A search that's needlessly slow runs out of steps, so these
// tests mustn't set a time limit, which would lift the limit on steps.

import random
import troubleshoot { Cause, Evidence, Table, diagnose }
import ../src/helpers { seen }

fn expect_only_answer(planted: [Cause], decoys: [Cause], evidence: Evidence, max_size: Size) {
  expect diagnose(Table(decoys + planted), evidence, max_size).explanations
      .map(found => found.names())
    == [planted.map(cause => cause.name)]
}

test "a few causes are found quickly, however many symptoms they leave unexplained" {
  (max_size, breadth, near_misses) = (each(1, 2, 3), each(10, 500), each(0, 3))
  var rng = random.new(1), symptoms = List.filled_by(3000, number => "s{number}")
  evidence = seen(symptoms)
  rng.shuffle(edit symptoms)

  planted = List.filled_by(max_size, at => Cause {
    name: "planted {at}",
    always: symptoms[at * breadth..(at + 1) * breadth],
  })

  // These overlap, so adding up their symptoms promises far more than they can explain.
  broad = List.filled_by(near_misses, at => Cause {
    name: "broad {at}",
    always: symptoms[at + 1..breadth],
  })

  narrow = symptoms.map(symptom => Cause {
    name: symptom,
    sometimes: [symptom, symptoms[rng.below(symptoms.size)]],
  })

  expect_only_answer(planted, narrow + broad, evidence, max_size)
}
