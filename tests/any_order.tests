// Draws large jobs whose answers are known, and shuffles their rows, signatures and reports. As in
// scale.tests, needless work runs out of steps, so these mustn't set a time limit.

import random { Rng }
import troubleshoot { Cause, Diagnosis, Evidence, Table, diagnose_common }
import ../src/helpers { seen }
import ./examples { lookalikes_within, numbered, sources_of }

fn shuffled<T: Owned>(edit rng: Rng, take items: List<T>) -> List<T> {
  rng.shuffle(edit items)
  items
}

// This skips any cause whose rarity isn't 0.
fn diagnose_shuffled(
  edit rng: Rng,
  causes: [Cause],
  evidence: Evidence,
  max_size: Size,
) -> Diagnosis {
  var rows = shuffled(edit rng, copy causes)
  for edit cause in rows {
    rng.shuffle(edit cause.always)
    rng.shuffle(edit cause.sometimes)
    rng.shuffle(edit cause.hides)
  }

  present = shuffled(edit rng, evidence.present.keys())
  absent = shuffled(edit rng, evidence.absent.keys())
  reports = seen(present, absent, evidence.confirmed.keys(), evidence.cleared.keys())
  diagnose_common(Table(rows, other_symptoms: present + absent), reports, max_size, max_rarity: 0)
}

fn expect_groups(diagnosis: Diagnosis, groups: [List<Text>]) {
  expect diagnosis.explanations.map(found => found.names().sorted()).sorted()
    == groups.map(names => names.sorted()).sorted()
}

test "broad causes are found quickly among narrow ones that there's no room for" {
  var rng = random.new(u64(each(0..16)))
  (max_size, floods) = (5 + rng.below(2), numbered("flood ", 1 + rng.below(2)))
  symptoms = numbered("s", floods.size * (max_size + 1))
  var causes = sources_of(symptoms, 100 + rng.below(100))

  // Each narrow cause may hide something of its own, so that no two are alike.
  lamps = numbered("lamp ", causes.size * rng.below(2))
  for at, lamp in lamps { causes[at].hides.push(lamp) }
  for at, name in floods {
    causes.push(Cause { name, always: symptoms[at * (max_size + 1)..(at + 1) * (max_size + 1)] })
  }

  evidence = seen(symptoms + numbered("mystery ", rng.below(2)), absent: lamps)
  expect_groups(diagnose_shuffled(edit rng, causes, evidence, max_size), [floods])
}

test "lookalikes take memory for the explanations' causes, and not for their symptoms or names" {
  var rng = random.new(u64(each(0..8)))
  (symptom_count, rivals, max_size) =
    [(40, 1, 3), (20, 2, 3), (140, 1, 2), (45, 3, 2)][rng.below(4)]
  padding = "-".repeat(200 * rng.below(2))
  symptoms = numbered("s{padding}", symptom_count)
  causes = sources_of(symptoms, rivals).map(cause => Cause { ..cause, name: cause.name + padding })
  evidence = seen(symptoms + numbered("mystery ", 1000 * rng.below(2)))
  diagnosis = diagnose_shuffled(edit rng, causes, evidence, max_size)

  expect 8000 < diagnosis.explanations.size < 10_000
  expect lookalikes_within(diagnosis, megabytes: 3).map(alike => alike.causes.size)
    == List.filled(if rivals > 1 { symptom_count } else { 0 }, rivals)
}
