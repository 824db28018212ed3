// Draws large jobs whose answers are known, and shuffles their rows, signatures and reports. As in
// scale.tests, needless work runs out of steps, so these mustn't set a time limit.

import random { Rng }
import troubleshoot { Cause, Diagnosis, Evidence, Table, diagnose_common }
import ./helpers { hiders_of, lookalikes_within, numbered, seen, sources_of }

fn shuffled<T: Owned>(edit rng: Rng, take items: List<T>) -> List<T> {
  rng.shuffle(edit items)
  items
}

// This skips any cause whose rarity isn't 0.
fn diagnose_shuffled(
  edit rng: Rng,
  causes: [Cause],
  evidence: Evidence,
  max_size: Size,
) -> Diagnosis {
  var rows = shuffled(edit rng, copy causes)
  for edit cause in rows {
    rng.shuffle(edit cause.always)
    rng.shuffle(edit cause.sometimes)
    rng.shuffle(edit cause.hides)
  }

  present = shuffled(edit rng, evidence.present.keys())
  absent = shuffled(edit rng, evidence.absent.keys())
  reports = seen(present, absent, evidence.confirmed.keys(), evidence.cleared.keys())
  diagnose_common(Table(rows, other_symptoms: present + absent), reports, max_size, max_rarity: 0)
}

fn expect_groups(diagnosis: Diagnosis, groups: [List<Text>]) {
  expect diagnosis.explanations.map(found => found.names().sorted()).sorted()
    == groups.map(names => names.sorted()).sorted()
}

test "broad causes are found quickly among narrow ones that there's no room for" {
  var rng = random.new(u64(each(0..16)))
  (max_size, floods) = (5 + rng.below(2), numbered("flood ", 1 + rng.below(2)))
  symptoms = numbered("s", floods.size * (max_size + 1))
  var causes = sources_of(symptoms, 100 + rng.below(100))

  // Each narrow cause may hide something of its own, so that no two are alike.
  lamps = numbered("lamp ", causes.size * rng.below(2))
  for at, lamp in lamps { causes[at].hides.push(lamp) }
  for at, name in floods {
    causes.push(Cause { name, always: symptoms[at * (max_size + 1)..(at + 1) * (max_size + 1)] })
  }

  evidence = seen(symptoms + numbered("mystery ", rng.below(2)), absent: lamps)
  expect_groups(diagnose_shuffled(edit rng, causes, evidence, max_size), [floods])
}

test "lookalikes take memory for the explanations' causes, and not for their symptoms or names" {
  var rng = random.new(u64(each(0..8)))
  (symptom_count, rivals, max_size) =
    [(40, 1, 3), (20, 2, 3), (140, 1, 2), (45, 3, 2)][rng.below(4)]
  padding = "-".repeat(200 * rng.below(2))
  symptoms = numbered("s{padding}", symptom_count)
  causes = sources_of(symptoms, rivals).map(cause => Cause { ..cause, name: cause.name + padding })
  evidence = seen(symptoms + numbered("mystery ", 1000 * rng.below(2)))
  diagnosis = diagnose_shuffled(edit rng, causes, evidence, max_size)

  expect 8000 < diagnosis.explanations.size < 10_000
  expect lookalikes_within(diagnosis, megabytes: 3).map(alike => alike.causes.size)
    == List.filled(if rivals > 1 { symptom_count } else { 0 }, rivals)
}

// What's known of the tests that an outage fails.
type Outcome = all_failed | one_failed | all_hidden

test "long signatures slow nothing, whatever is known of their symptoms" {
  (outcome, seed) = (each(Outcome.all), each(0..4))
  var rng = random.new(u64(seed))
  (tests, outages) = (numbered("t", 4000 + rng.below(1000)), numbered("outage ", 1 + seed % 2))
  var causes = sources_of(["left", "right"], 20)
  for name in outages {
    sure = if seed < 2 { tests.size } else { tests.size / 2 }
    causes.push(Cause { name, always: tests[..sure] + ["alarm"], sometimes: tests[sure..] })
  }

  if outcome == :all_hidden { causes.push(Cause { name: "stale cache", hides: tests }) }
  others: List<Text> = ["left", "right", "alarm"]
  evidence = match outcome {
    :all_failed => seen(others + tests, absent: ["smoke"])
    :one_failed => seen(others + tests[..1], absent: ["smoke"])
    :all_hidden => seen(others, absent: tests)
  }

  diagnosis = diagnose_shuffled(edit rng, causes, evidence, 4)
  expect diagnosis.explanations.size == 400 * outages.size
  for found in diagnosis.explanations {
    roles = found.roles()
    expect found.unexplained().is_empty()
    expect roles.sum(role => role.explains.size) == evidence.present.size
    expect roles.any(role => not role.masks.is_empty()) == (outcome == :all_hidden)
  }

  expect diagnosis.checks().is_empty() and diagnosis.inspections().size == causes.size
  expect diagnosis.lookalikes().map(alike => alike.inseparable[0].size).sorted()
    == List.filled(outages.size - 1, 2) + [20, 20]
}

test "narrow causes aren't mixed when a hider that does their job is needed, at any remove" {
  (removes, seed) = (each(1, 2, 3), each(0..8))
  var rng = random.new(u64(removes * 8 + seed))
  (lamps, rivals) = (numbered("lamp ", 8), 10 + rng.below(5))
  var fire = Cause { name: "fire", always: ["smoke"] }
  var power_cut = Cause { name: "power cut", hides: ["siren {removes}"] }
  var causes = List<Cause>(), evidence = seen(["smoke", "puddle"], numbered("siren ", removes + 1))
  if seed % 4 == 0 {
    causes = sources_of(lamps, rivals)
    power_cut.always = lamps
    for lamp in lamps { evidence.report(lamp, :present) }
  } else {
    causes = hiders_of(lamps, rivals)
    fire.always += lamps
    power_cut.hides += lamps
    for lamp in lamps { evidence.report(lamp, :absent) }
  }

  // The narrow causes may hide more than the power cut does, though nothing that matters.
  for edit cause in causes {
    cause.hides += numbered("{cause.name} hum ", rng.below(20))
    for hum in cause.hides { evidence.report(hum, :absent) }
    if rng.below(20) == 0 { evidence.record(cause.name, :cleared) }
  }

  // The first link explains the puddle. Each needs the next as a hider, and has more rivals than a
  // narrow cause has.
  var groups: List<List<Text>> = [["fire", "power cut"]]
  for link in 0..removes {
    names = numbered("link {link}.", rivals + 2)
    groups = groups.flat_map(group => names.map(name => group + [name]))
    causes += names.map(name => Cause {
      name,
      always: ["siren {link + 1}"],
      sometimes: if link == 0 { ["puddle"] } else { [] },
      hides: ["siren {link}"],
    })
  }

  if rng.below(2) == 0 { evidence.record("fire", :confirmed) }
  max_size = groups[0].size + lamps.size - rng.below(2)
  expect_groups(diagnose_shuffled(edit rng, causes + [fire, power_cut], evidence, max_size), groups)
}

// What leaves the fire one place short of the room that its hiders need.
type Shortage = small_size | another_source | source_and_its_hider

test "hiders aren't mixed when there's no room for enough of them" {
  (shortage, seed) = (each(Shortage.all), each(0..8))
  var rng = random.new(u64(seed))
  (lamps, rivals) = (numbered("lamp ", 5 + rng.below(3)), 100 + rng.below(100))
  var causes = hiders_of(lamps, rivals), evidence = seen(["smoke"], absent: lamps + ["siren"])
  causes += numbered("fire ", 1 + rng.below(3))
    .map(name => Cause { name, always: lamps + ["smoke"] })

  // The one cause that hides every lamp is either skipped or cleared.
  causes.push(Cause { name: "power cut", hides: lamps, rarity: u32(seed % 2) })
  if seed % 2 == 0 { evidence.record("power cut", :cleared) }

  var groups: List<List<Text>> = [[]]
  if shortage != :small_size {
    (leaks, needs_mute) = (numbered("leak ", rivals + 1), shortage == :source_and_its_hider)
    always: List<Text> = if needs_mute { ["siren"] } else { [] }
    causes += leaks.map(name => Cause { name, always, sometimes: ["puddle", "drip"] })
    causes.push(Cause { name: "mute", hides: ["siren"] })
    for symptom in ["puddle", "drip"] { evidence.report(symptom, :present) }
    groups = leaks.map(name => if needs_mute { [name, "mute"] } else { [name] })
  }

  expect_groups(diagnose_shuffled(edit rng, causes, evidence, lamps.size + groups[0].size), groups)
}
