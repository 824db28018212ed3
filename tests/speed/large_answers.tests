// Many explanations, or causes with long signatures, take little time and memory to report on.
//
// Needless work runs out of steps, so these tests mustn't set a time limit, which would lift the
// limit on steps.

import random
import troubleshoot { Cause, Table, diagnose, diagnose_common }
import ../helpers { answers, diagnose_shuffled, lookalikes_within, numbered, seen, sources_of }

test "lookalikes take little memory, though many explanations each leave many symptoms" {
  symptoms = numbered("s", 100)
  diagnosis = diagnose(Table(sources_of(symptoms, 1)), seen(symptoms), 3)
  expect diagnosis.explanations.map(found => found.unexplained().size) == List.filled(161_700, 97)
  expect lookalikes_within(diagnosis, megabytes: 100).is_empty()
}

test "lookalikes take little memory when the one cause that explains everything is skipped" {
  outage = Cause { name: "outage", always: numbered("s", 300), rarity: 1 }
  faults = Table(sources_of(outage.always, 1) + [outage])
  diagnosis = diagnose_common(faults, seen(outage.always), max_size: 2, max_rarity: 0)
  expect diagnosis.explanations.map(found => found.unexplained().size) == List.filled(44_850, 298)
  expect lookalikes_within(diagnosis, megabytes: 100).is_empty()
}

test "lookalikes take memory for the explanations' causes, and not for their symptoms or names" {
  var rng = random.new(u64(each(0..8)))
  (symptom_count, rivals, max_size) =
    [(40, 1, 3), (20, 2, 3), (140, 1, 2), (45, 3, 2)][rng.below(4)]
  padding = "-".repeat(200 * rng.below(2))
  symptoms = numbered("s{padding}", symptom_count)
  causes = sources_of(symptoms, rivals).map(cause => Cause { ..cause, name: cause.name + padding })
  evidence = seen(symptoms + numbered("mystery ", 1000 * rng.below(2)))
  diagnosis = diagnose_shuffled(edit rng, causes, evidence, max_size)

  expect 8000 < diagnosis.explanations.size < 10_000
  expect lookalikes_within(diagnosis, megabytes: 3).map(alike => alike.causes.size)
    == List.filled(if rivals > 1 { symptom_count } else { 0 }, rivals)
}

test "a cause with 2,000 symptoms slows nothing, whichever are reported first" {
  outage = Cause { name: "outage", always: numbered("t", 2000) }
  others = numbered("s", 2)
  evidence = seen(each(outage.always + others, others + outage.always))
  diagnosis = diagnose(Table([outage] + sources_of(others, 200)), evidence, 3)
  expect answers(diagnosis)
    == List.filled_by(40_000, at => "outage + c{at / 200} + c{200 + at % 200}")
  expect diagnosis.explanations.all(found => found.unexplained().is_empty())
  expect diagnosis.checks().is_empty() and diagnosis.inspections().size == 401

  lookalikes = diagnosis.lookalikes()
  expect lookalikes.map(alike => alike.causes.size) == [200, 200]
  expect lookalikes.all(alike => alike.inseparable == [alike.causes])
}

// What's known of the tests that an outage fails.
type Outcome = all_failed | one_failed | all_hidden

test "long signatures slow nothing, whatever is known of their symptoms" {
  (outcome, seed) = (each(Outcome.all), each(0..4))
  var rng = random.new(u64(seed))
  (tests, outages) = (numbered("t", 4000 + rng.below(1000)), numbered("outage ", 1 + seed % 2))
  var causes = sources_of(["left", "right"], 20)
  for name in outages {
    sure = if seed < 2 { tests.size } else { tests.size / 2 }
    causes.push(Cause { name, always: tests[..sure] + ["alarm"], sometimes: tests[sure..] })
  }

  if outcome == :all_hidden { causes.push(Cause { name: "stale cache", hides: tests }) }
  others: List<Text> = ["left", "right", "alarm"]
  evidence = match outcome {
    :all_failed => seen(others + tests, absent: ["smoke"])
    :one_failed => seen(others + tests[..1], absent: ["smoke"])
    :all_hidden => seen(others, absent: tests)
  }

  diagnosis = diagnose_shuffled(edit rng, causes, evidence, 4)
  expect diagnosis.explanations.size == 400 * outages.size
  for found in diagnosis.explanations {
    roles = found.roles()
    expect found.unexplained().is_empty()
    expect roles.sum(role => role.explains.size) == evidence.present.size
    expect roles.any(role => not role.masks.is_empty()) == (outcome == :all_hidden)
  }

  expect diagnosis.checks().is_empty() and diagnosis.inspections().size == causes.size
  expect diagnosis.lookalikes().map(alike => alike.inseparable[0].size).sorted()
    == List.filled(outages.size - 1, 2) + [20, 20]
}
