// The search finds the hiders that a cause needs, without trying every mix of them.
//
// Needless work runs out of steps, so these tests mustn't set a time limit, which would lift the
// limit on steps.

import random
import troubleshoot { Cause, Evidence, SizeTooSmall, Table, diagnose, diagnose_common }
import ../helpers {
  answers, diagnose_shuffled, expect_groups, hiders_of, numbered, seen, sources_of,
}

// In most of these jobs there's smoke, but the lamps that a fire would light are dark. Each lamp
// has many narrow hiders of its own, and a power cut hides them all.
fn fire_lighting(lamps: [Text]) -> Cause { Cause { name: "fire", always: lamps + ["smoke"] } }

fn power_cut_hiding(symptoms: [Text]) -> Cause { Cause { name: "power cut", hides: symptoms } }

test "a chain of a hundred hiders is followed to its end" {
  symptoms = numbered("s", 101)
  hiders = List.filled_by(100, n => Cause {
    name: "h{n}",
    always: [symptoms[n + 1]],
    hides: [symptoms[n]],
  })

  faults = Table(hiders + [Cause { name: "root", always: ["noise", "s0"] }])
  silence = seen(["noise"], absent: symptoms[..100])
  expect diagnose(faults, silence, 101).explanations.map(found => found.causes.size) == [101]
  expect diagnose(faults, silence, 100).explanations.map(found => found.causes.size) == [0]
}

test "one power cut is found without trying every way for ten lamps to fail" {
  lamps = numbered("lamp ", 10)
  alarms = lamps + ["siren"]
  faults = Table(hiders_of(lamps, 10) + [fire_lighting(alarms), power_cut_hiding(alarms)])
  diagnosis = diagnose(faults, seen(["smoke"], absent: alarms), max_size: 10)
  expect answers(diagnosis) == ["fire + power cut"]
}

// Why no explanation can do without the power cut.
type Clue = silent_siren | silent_pump | dark_room

test "a hider that's needed anyway is found quickly, wherever the clue to it is listed" {
  (clue, seed) = (each(Clue.all), each(0..8))
  var rng = random.new(u64(seed))
  lamps = numbered("lamp ", 20)
  var fire = fire_lighting(lamps)
  var flood = Cause { name: "flood", always: ["puddle"] }
  power_cut = Cause { ..power_cut_hiding(lamps + ["siren", "pump"]), sometimes: ["dark"] }
  var present: List<Text> = ["smoke", "puddle"]
  match clue {
    :silent_siren => fire.always.push("siren")
    :silent_pump => flood.always.push("pump")
    :dark_room => present.push("dark")
  }

  rng.shuffle(edit fire.always)
  rng.shuffle(edit present)
  faults = Table(hiders_of(lamps, 10) + [fire, flood, power_cut])
  diagnosis = diagnose(faults, seen(present, absent: power_cut.hides), max_size: 12)
  expect answers(diagnosis) == ["fire + flood + power cut"]
}

// Each p needs a hider for the siren, and the power cut then hides all that the fire needs too.
fn fire_and_puddles(hiders: Size, puddles: Size) -> List<Cause> {
  lamps = numbered("lamp ", 3)
  [fire_lighting(lamps)]
    + hiders_of(lamps, hiders)
    + numbered("p", puddles).map(name => Cause { name, always: ["puddle", "siren"] })
    + [power_cut_hiding(lamps + ["siren"])]
}

fn smoke_and_puddle(cleared: [Text] = []) -> Evidence {
  seen(["smoke", "puddle"], absent: numbered("lamp ", 3) + ["siren"], cleared: cleared)
}

test "a hider that's needed at one remove is found quickly" {
  diagnosis = diagnose(Table(fire_and_puddles(200, 201)), smoke_and_puddle(), each(3, 5, 6))
  expect answers(diagnosis) == numbered("p", 201).map(name => "fire + {name} + power cut")
  expect diagnosis.explanations.all(found => found.unexplained().is_empty())
}

test "clearing a few needless hiders doesn't make the search try all the rest" {
  evidence = smoke_and_puddle(cleared: ["b0", "b200", "b400"])
  expect answers(diagnose(Table(fire_and_puddles(200, 200)), evidence, 6))
    == numbered("p", 200).map(name => "fire + {name} + power cut")
}

test "the narrow hiders are still offered when the broad one can be done without" {
  faults = Table(fire_and_puddles(2, 3) + [Cause { name: "mute", hides: ["siren"] }])
  diagnosis = diagnose(faults, smoke_and_puddle(), 6)
  expect diagnosis.explanations.map(found => found.causes.size) == [3, 3, 3] + List.filled(24, 6)
  expect answers(diagnosis)[..3] == numbered("p", 3).map(name => "fire + {name} + power cut")
  expect answers(diagnosis)[3] == "fire + b0 + b2 + b4 + p0 + mute"
}

test "narrow causes aren't mixed when a hider that does their job is needed, at any remove" {
  (removes, seed) = (each(1, 2, 3), each(0..8))
  var rng = random.new(u64(removes * 8 + seed))
  (lamps, rivals) = (numbered("lamp ", 8), 10 + rng.below(5))
  var fire = fire_lighting([]), power_cut = power_cut_hiding(["siren {removes}"])
  var causes = List<Cause>(), evidence = seen(["smoke", "puddle"], numbered("siren ", removes + 1))
  if seed % 4 == 0 {
    causes = sources_of(lamps, rivals)
    power_cut.always = lamps
    for lamp in lamps { evidence.report(lamp, :present) }
  } else {
    causes = hiders_of(lamps, rivals)
    fire.always += lamps
    power_cut.hides += lamps
    for lamp in lamps { evidence.report(lamp, :absent) }
  }

  // The narrow causes may hide more than the power cut does, though nothing that matters.
  for edit cause in causes {
    cause.hides += numbered("{cause.name} hum ", rng.below(20))
    for hum in cause.hides { evidence.report(hum, :absent) }
    if rng.below(20) == 0 { evidence.record(cause.name, :cleared) }
  }

  // The first link explains the puddle. Each needs the next as a hider, and has more rivals than a
  // narrow cause has.
  var groups: List<List<Text>> = [["fire", "power cut"]]
  for link in 0..removes {
    names = numbered("link {link}.", rivals + 2)
    groups = groups.flat_map(group => names.map(name => group + [name]))
    causes += names.map(name => Cause {
      name,
      always: ["siren {link + 1}"],
      sometimes: if link == 0 { ["puddle"] } else { [] },
      hides: ["siren {link}"],
    })
  }

  if rng.below(2) == 0 { evidence.record("fire", :confirmed) }
  max_size = groups[0].size + lamps.size - rng.below(2)
  expect_groups(diagnose_shuffled(edit rng, causes + [fire, power_cut], evidence, max_size), groups)
}

// Without the rare power cut, the fire needs five hiders.
fn fire_in_the_dark(hiders: Size) -> Table {
  lamps = numbered("lamp ", 5)
  power_cut = Cause { ..power_cut_hiding(lamps), sometimes: ["dark"], rarity: 1 }
  Table([fire_lighting(lamps), power_cut] + hiders_of(lamps, hiders))
}

fn smoke_and_dark() -> Evidence { seen(["smoke", "dark"], absent: numbered("lamp ", 5)) }

test "a cause is given up quickly when skipping a rare hider leaves no room for the others" {
  faults = fire_in_the_dark(200)
  common = diagnose_common(faults, smoke_and_dark(), max_size: 5, max_rarity: 0)
  expect answers(common) == [""]
  expect common.explanations[0].unexplained() == ["smoke", "dark"]
  expect answers(diagnose(faults, smoke_and_dark(), 5)) == ["fire + power cut"]
}

test "that cause is still offered when there's just room for its hiders" {
  common = diagnose_common(fire_in_the_dark(2), smoke_and_dark(), max_size: 6, max_rarity: 0)
  expect answers(common)[0] == "fire + b0 + b2 + b4 + b6 + b8"
  expect common.explanations.size == 32
  expect common.explanations.all(found => found.unexplained() == ["dark"])
}

test "a size that's too small is refused without trying every mix of hiders" {
  lamps = numbered("lamp ", 5)
  faults = Table(hiders_of(lamps, 200) + [fire_lighting(lamps), power_cut_hiding(lamps)])
  evidence = seen([], absent: lamps, confirmed: ["fire"], cleared: ["power cut"])
  expect diagnose(faults, evidence, 5) fails SizeTooSmall { max_size: 5 }
}

// What leaves the fire one place short of the room that its hiders need.
type Shortage = small_size | another_source | source_and_its_hider

test "hiders aren't mixed when there's no room for enough of them" {
  (shortage, seed) = (each(Shortage.all), each(0..8))
  var rng = random.new(u64(seed))
  (lamps, rivals) = (numbered("lamp ", 5 + rng.below(3)), 100 + rng.below(100))
  var causes = hiders_of(lamps, rivals), evidence = seen(["smoke"], absent: lamps + ["siren"])
  causes += numbered("fire ", 1 + rng.below(3)).map(name => Cause { ..fire_lighting(lamps), name })

  // The one cause that hides every lamp is either skipped or cleared.
  causes.push(Cause { ..power_cut_hiding(lamps), rarity: u32(seed % 2) })
  if seed % 2 == 0 { evidence.record("power cut", :cleared) }

  var groups: List<List<Text>> = [[]]
  if shortage != :small_size {
    (leaks, needs_mute) = (numbered("leak ", rivals + 1), shortage == :source_and_its_hider)
    always: List<Text> = if needs_mute { ["siren"] } else { [] }
    causes += leaks.map(name => Cause { name, always, sometimes: ["puddle", "drip"] })
    causes.push(Cause { name: "mute", hides: ["siren"] })
    for symptom in ["puddle", "drip"] { evidence.report(symptom, :present) }
    groups = leaks.map(name => if needs_mute { [name, "mute"] } else { [name] })
  }

  expect_groups(diagnose_shuffled(edit rng, causes, evidence, lamps.size + groups[0].size), groups)
}
