// Large jobs with modest answers, each beside a small one whose answers mustn't be skipped. As in
// scale.tests, needless work runs out of steps, so these mustn't set a time limit.

import troubleshoot { Cause, Evidence, Table, diagnose, diagnose_common }
import ./helpers { advice, answers, hiders_of, lookalikes_within, numbered, seen, sources_of }

const flood = Cause { name: "flood", always: numbered("s", 6), rarity: 3 }

test "one cause that explains everything is found quickly, wherever it's listed" {
  var causes = sources_of(flood.always, 200)
  causes.insert(each(1200, 600, 0), flood)
  diagnosis = diagnose(Table(causes), seen(flood.always), 5)
  expect answers(diagnosis) == ["flood"]
  expect diagnosis.explanations[0].unexplained().is_empty()
  expect diagnosis.checks().is_empty() and diagnosis.lookalikes().is_empty()
  expect advice(diagnosis) == ["flood (1, 0)"]
}

test "the narrow causes are still offered when there's room for enough of them" {
  diagnosis = diagnose(Table(sources_of(flood.always, 2) + [flood]), seen(flood.always), 6)
  expect diagnosis.explanations.map(found => found.causes.size) == [1] + List.filled(64, 6)
  expect answers(diagnosis)[..2] == ["flood", "c0 + c2 + c4 + c6 + c8 + c10"]
  expect diagnosis.lookalikes().map(alike => alike.causes.size) == List.filled(6, 2)
}

test "lookalikes take little memory, though many explanations each leave many symptoms" {
  symptoms = numbered("s", 100)
  diagnosis = diagnose(Table(sources_of(symptoms, 1)), seen(symptoms), 3)
  expect diagnosis.explanations.map(found => found.unexplained().size) == List.filled(161_700, 97)
  expect lookalikes_within(diagnosis, megabytes: 100).is_empty()
}

test "lookalikes take little memory when the one cause that explains everything is skipped" {
  outage = Cause { name: "outage", always: numbered("s", 300), rarity: 1 }
  faults = Table(sources_of(outage.always, 1) + [outage])
  diagnosis = diagnose_common(faults, seen(outage.always), max_size: 2, max_rarity: 0)
  expect diagnosis.explanations.map(found => found.unexplained().size) == List.filled(44_850, 298)
  expect lookalikes_within(diagnosis, megabytes: 100).is_empty()
}

test "a cause with 2,000 symptoms slows nothing, whichever are reported first" {
  outage = Cause { name: "outage", always: numbered("t", 2000) }
  others = numbered("s", 2)
  evidence = seen(each(outage.always + others, others + outage.always))
  diagnosis = diagnose(Table([outage] + sources_of(others, 200)), evidence, 3)
  expect answers(diagnosis)
    == List.filled_by(40_000, at => "outage + c{at / 200} + c{200 + at % 200}")
  expect diagnosis.explanations.all(found => found.unexplained().is_empty())
  expect diagnosis.checks().is_empty() and diagnosis.inspections().size == 401

  lookalikes = diagnosis.lookalikes()
  expect lookalikes.map(alike => alike.causes.size) == [200, 200]
  expect lookalikes.all(alike => alike.inseparable == [alike.causes])
}

// Each p needs a hider for the siren, and the power cut then hides all that the fire needs too.
fn fire_and_puddles(hiders: Size, puddles: Size) -> List<Cause> {
  lamps = numbered("s", 3)
  [Cause { name: "fire", always: lamps + ["smoke"] }]
    + hiders_of(lamps, hiders)
    + numbered("p", puddles).map(name => Cause { name, always: ["puddle", "siren"] })
    + [Cause { name: "power cut", hides: lamps + ["siren"] }]
}

fn smoke_and_puddle(cleared: [Text] = []) -> Evidence {
  seen(["smoke", "puddle"], absent: ["s0", "s1", "s2", "siren"], cleared: cleared)
}

test "a hider that's needed at one remove is found quickly" {
  diagnosis = diagnose(Table(fire_and_puddles(200, 201)), smoke_and_puddle(), each(3, 5, 6))
  expect answers(diagnosis) == numbered("p", 201).map(name => "fire + {name} + power cut")
  expect diagnosis.explanations.all(found => found.unexplained().is_empty())
}

test "clearing a few needless hiders doesn't make the search try all the rest" {
  evidence = smoke_and_puddle(cleared: ["b0", "b200", "b400"])
  expect answers(diagnose(Table(fire_and_puddles(200, 200)), evidence, 6))
    == numbered("p", 200).map(name => "fire + {name} + power cut")
}

test "the narrow hiders are still offered when the broad one can be done without" {
  faults = Table(fire_and_puddles(2, 3) + [Cause { name: "mute", hides: ["siren"] }])
  diagnosis = diagnose(faults, smoke_and_puddle(), 6)
  expect diagnosis.explanations.map(found => found.causes.size) == [3, 3, 3] + List.filled(24, 6)
  expect answers(diagnosis)[..3] == numbered("p", 3).map(name => "fire + {name} + power cut")
  expect answers(diagnosis)[3] == "fire + b0 + b2 + b4 + p0 + mute"
}

// Without the rare power cut, the fire needs five hiders.
fn fire_in_the_dark(hiders: Size) -> Table {
  lamps = numbered("s", 5)
  fire = Cause { name: "fire", always: lamps + ["smoke"] }
  power_cut = Cause { name: "power cut", sometimes: ["dark"], hides: lamps, rarity: 1 }
  Table([fire, power_cut] + hiders_of(lamps, hiders))
}

fn smoke_and_dark() -> Evidence { seen(["smoke", "dark"], absent: numbered("s", 5)) }

test "a cause is given up quickly when skipping a rare hider leaves no room for the others" {
  faults = fire_in_the_dark(200)
  common = diagnose_common(faults, smoke_and_dark(), max_size: 5, max_rarity: 0)
  expect answers(common) == [""]
  expect common.explanations[0].unexplained() == ["smoke", "dark"]
  expect answers(diagnose(faults, smoke_and_dark(), 5)) == ["fire + power cut"]
}

test "that cause is still offered when there's just room for its hiders" {
  common = diagnose_common(fire_in_the_dark(2), smoke_and_dark(), max_size: 6, max_rarity: 0)
  expect answers(common)[0] == "fire + b0 + b2 + b4 + b6 + b8"
  expect common.explanations.size == 32
  expect common.explanations.all(found => found.unexplained() == ["dark"])
}
