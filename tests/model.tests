// Compares the package with a model that tries every combination of causes. The model is written
// from the spec's words, and must call nothing of the package's.

import troubleshoot {
  Cause, Check, Contradiction, Inspection, Lookalikes, Prediction, RarityTooLow, Role, SizeTooSmall,
  Status,
}
import ./worlds {
  World, every_signature, inspected_world, large_inspected_world, large_world, limited_world,
  random_world,
}

const world_count = 20_000
const large_world_count = 200

// A combination that has an earlier cause comes before one that doesn't, which is how ties rank.
fn combinations(causes: [Cause], max_size: Size) -> List<List<Cause>> {
  var found = List<List<Cause>>()
  if max_size > 0 {
    for at, first in causes {
      for rest in combinations(causes[at + 1..], max_size - 1) { found.push([first] + rest) }
    }
  }

  found.push([])
  found
}

fn produces(cause: Cause, symptom: Str) -> Bool { (cause.always + cause.sometimes).has(symptom) }

fn has_none_ruled_out(world: World, group: [Cause]) -> Bool {
  for cause in group {
    for symptom in cause.always {
      is_hidden = group.any(other => other != cause and other.hides.has(symptom))
      if world.statuses[symptom] == :absent and not is_hidden { return false }
    }
  }

  true
}

fn unexplained(world: World, group: [Cause]) -> List<Text> {
  world.symptoms(:present).filter(symptom => not group.any(cause => produces(cause, symptom)))
}

fn uncleared_groups(world: World, max_size: Size) -> List<List<Cause>> {
  uncleared = world.causes.filter(cause => world.finding(cause) != :cleared)
  combinations(uncleared, max_size).filter(group => has_none_ruled_out(world, group))
}

fn confirmed(world: World) -> List<Cause> {
  world.causes.filter(cause => world.finding(cause) == :confirmed)
}

fn groups_respecting_findings(world: World, max_size: Size) -> List<List<Cause>> {
  required = confirmed(world)
  uncleared_groups(world, max_size).filter(group => required.all(cause => group.has(cause)))
}

fn is_skipped(world: World, cause: Cause) -> Bool {
  world.max_rarity is some(limit) and cause.rarity > limit and world.finding(cause) != :confirmed
}

fn groups_within_limits(world: World, max_size: Size) -> List<List<Cause>> {
  groups_respecting_findings(world, max_size)
    .filter(group => not group.any(cause => is_skipped(world, cause)))
}

fn contradiction(world: World) -> Contradiction? {
  groups = uncleared_groups(world, world.causes.size)
  possible = world.causes.filter(cause => groups.any(group => group.has(cause)))
  cause = try confirmed(world).first_where(each => not possible.has(each))
  unhidden = cause.always.filter(symptom => {
    world.statuses[symptom] == :absent and not possible.any(other => other.hides.has(symptom))
  })

  Contradiction { cause: cause.name, symptom: unhidden[0] }
}

fn explanations(world: World) -> List<List<Cause>> {
  groups = groups_within_limits(world, world.max_size)
  fewest = groups.map(group => unexplained(world, group).size).min()
  best = groups.filter(group => unexplained(world, group).size == fewest)
  minimal = best.filter(group => {
    not best.any(other => other.size < group.size and other.all(cause => group.has(cause)))
  })

  minimal.sorted_by(group => (group.size, group.sum(cause => Int(cause.rarity))))
}

fn role(world: World, group: [Cause], cause: Cause) -> Role {
  due_from_others = group.filter(other => other != cause).flat_map(other => other.always)
  Role {
    cause: cause.name,
    explains: world.symptoms(:present).filter(symptom => produces(cause, symptom)),
    masks: world.symptoms(:absent)
      .filter(symptom => cause.hides.has(symptom) and due_from_others.has(symptom)),
  }
}

// Tries both outcomes of checking a symptom.
fn prediction(world: World, group: [Cause], symptom: Str) -> Prediction {
  if not has_none_ruled_out(world.after_check(symptom, :absent), group) { return :present }
  if unexplained(world.after_check(symptom, :present), group).has(symptom) { return :absent }
  :either
}

fn checks(world: World, leaders: [List<Cause>]) -> List<Check> {
  var ranked = List<(Int, Int, Check)>()
  for symptom in world.symptoms(:unchecked).sorted() {
    predictions = leaders.map(group => prediction(world, group, symptom))
    disagreements = predictions.sum(one => predictions.count(other => other != one))
    if disagreements == 0 { continue }

    check = Check {
      symptom,
      present: predictions.count(each => each == :present),
      absent: predictions.count(each => each == :absent),
      either: predictions.count(each => each == :either),
    }

    // The leaders that are left standing by the less helpful outcome.
    standing =
      max(predictions.count(each => each != :absent), predictions.count(each => each != :present))
    ranked.push((standing, -disagreements, check))
  }

  ranked.sorted_by(entry => (entry.0, entry.1)).map(entry => entry.2)
}

fn inspections(world: World, leaders: [List<Cause>]) -> List<Inspection> {
  world.causes
    .filter(
      cause => world.finding(cause) == :uninspected and leaders.any(group => group.has(cause))
    )
    .sorted_by(cause => cause.rarity)
    .map(cause => Inspection {
      cause: cause.name,
      leaders_with: leaders.count(group => group.has(cause)),
      leaders_without: leaders.count(group => not group.has(cause)),
    })
    .sorted_by(each => -min(each.leaders_with, each.leaders_without))
}

fn can_replace(world: World, groups: [List<Cause>], out: Cause, substitute: Cause) -> Bool {
  groups.filter(group => group.has(out)).all(group => {
    swapped = group.map(cause => if cause == out { substitute } else { cause })
    groups.any(other => other.size == swapped.size and Set.of(other) == Set.of(swapped))
      and unexplained(world, swapped) == unexplained(world, group)
  })
}

fn can_swap(world: World, groups: [List<Cause>], one: Cause, other: Cause) -> Bool {
  can_replace(world, groups, one, other) and can_replace(world, groups, other, one)
}

fn treat_alike(one: Cause, other: Cause, symptom: Str) -> Bool {
  one.always.has(symptom) == other.always.has(symptom)
    and one.sometimes.has(symptom) == other.sometimes.has(symptom)
    and one.hides.has(symptom) == other.hides.has(symptom)
}

// Whether the two causes would do the same for any explanation, if the symptom had this status.
fn act_alike(one: Cause, other: Cause, symptom: Str, status: Status) -> Bool {
  match status {
    :present => produces(one, symptom) == produces(other, symptom)
    :absent =>
      treat_alike(Cause { ..one, sometimes: [] }, Cause { ..other, sometimes: [] }, symptom)
    :unchecked => treat_alike(one, other, symptom)
  }
}

fn are_inseparable(world: World, one: Cause, other: Cause) -> Bool {
  world.statuses.all((symptom, status) => act_alike(one, other, symptom, status))
}

// Returns each set of two or more causes that are related to each other.
fn related_sets(causes: [Cause], are_related: fn(Cause, Cause) -> Bool) -> List<List<Cause>> {
  relatives = causes.map(one => causes.filter(other => are_related(one, other)))
  Set.of(relatives).keys().filter(set => set.size > 1)
}

fn lookalikes(world: World, groups: [List<Cause>]) -> List<Lookalikes> {
  unchecked = world.symptoms(:unchecked).sorted()
  named = Set.of(groups.flat_map(group => group))
    .keys()
    .filter(cause => world.finding(cause) != :confirmed)
  alike = related_sets(
    named,
    (a, b) => can_swap(world, groups, a, b) or are_inseparable(world, a, b),
  ).sorted_by(set => not can_swap(world, groups, set[0], set[1]))
  alike.map(set => {
    inseparable = related_sets(set, (a, b) => are_inseparable(world, a, b))
    Lookalikes {
      causes: set.map(cause => cause.name),
      differ_on: unchecked.filter(
        symptom => set.any(cause => not treat_alike(cause, set[0], symptom))
      ),
      inseparable: inseparable.map(causes => causes.map(cause => cause.name)),
    }
  })
}

fn expect_refusal(world: World) {
  is_contradiction = groups_respecting_findings(world, world.causes.size).is_empty()
  is_too_small = not groups_within_limits(world, world.causes.size).is_empty()
  _ = world.diagnosis() catch refusal {
    match refusal {
      SizeTooSmall(given) => { expect is_too_small and given.max_size == world.max_size }
      Contradiction(given) => { expect is_contradiction and given == contradiction(world) }
      RarityTooLow(given) => {
        expect not is_contradiction and not is_too_small and given.max_rarity == world.max_rarity
      }
      else => panic("a world's names are all known")
    }

    return
  }

  panic("no group respects these findings, but they weren't refused")
}

fn expect_agreement(world: World) {
  groups = explanations(world)
  if groups.is_empty() { return expect_refusal(world) }

  diagnosis = world.diagnosis()
  expect diagnosis.explanations.map(found => found.names())
    == groups.map(group => group.map(cause => cause.name))

  for at, group in groups {
    expect diagnosis.explanations[at].unexplained() == unexplained(world, group)
    expect diagnosis.explanations[at].roles() == group.map(cause => role(world, group, cause))
  }

  leaders = groups.filter(group => group.size == groups[0].size)
  expect diagnosis.leaders().size == leaders.size
  expect diagnosis.checks() == checks(world, leaders)
  expect diagnosis.inspections() == inspections(world, leaders)
  for count in [0, 2, leaders.size + 1, groups.size + 1] {
    expect diagnosis.checks_for_first(count) == checks(world, groups.first_items(count))
  }

  expect diagnosis.lookalikes() == lookalikes(world, groups)
}

test "it agrees with the model on every table of two causes and two symptoms" {
  set_time_limit(120s)
  statuses = Map<Text, Status>.of_pairs([("x", each(Status.all)), ("y", each(Status.all))])
  for first in every_signature("first", ["x", "y"]) {
    for second in every_signature("second", ["x", "y"]) {
      for max_size in 0..=2 {
        expect_agreement(World { causes: [first, second], statuses, max_size })
      }
    }
  }
}

test "it agrees with the model on random tables of up to eight causes" {
  set_time_limit(120s)
  for seed in 0..world_count { expect_agreement(random_world(u64(seed))) }
}

test "it agrees with the model on random tables of up to forty causes" {
  set_time_limit(480s)
  for seed in 0..large_world_count { expect_agreement(large_world(u64(seed))) }
}

test "it agrees with the model on random findings, in tables of up to eight causes" {
  set_time_limit(120s)
  for seed in 0..world_count { expect_agreement(inspected_world(u64(seed))) }
}

test "it agrees with the model on true findings, in tables of up to forty causes" {
  set_time_limit(120s)
  for seed in 0..large_world_count { expect_agreement(large_inspected_world(u64(seed))) }
}

test "it agrees with the model on rarity limits, in tables of up to eight causes" {
  set_time_limit(120s)
  for seed in 0..world_count { expect_agreement(limited_world(u64(seed))) }
}

test "it agrees with the model on rarity limits, in tables of up to forty causes" {
  set_time_limit(120s)
  for seed in 0..large_world_count {
    expect_agreement(World { ..large_world(u64(seed)), max_rarity: u32(seed % 2) })
  }
}

test "the random rarity limits reach the hard cases" {
  set_time_limit(120s)
  var new_answers = 0, rare_confirmed = 0, hiders_skipped = 0
  for seed in 0..world_count {
    world = limited_world(u64(seed))
    unlimited = explanations(World { ..world, max_rarity: none })
    if explanations(world).first() is some(first) {
      new_answers += Int(not first.is_empty() and not unlimited.has(first))
      rare_confirmed += Int(
        world.max_rarity is some(limit) and first.any(each => each.rarity > limit)
      )
    } else {
      hiders_skipped += Int(
        not unlimited.is_empty() and groups_within_limits(world, world.causes.size).is_empty()
      )
    }
  }

  expect new_answers >= 500 and rare_confirmed >= 1000 and hiders_skipped >= 100
}

test "the random findings reach the hard cases" {
  set_time_limit(120s)
  var indirect_contradictions = 0, no_room_for_hiders = 0, hiders_found = 0
  for seed in 0..world_count {
    world = inspected_world(u64(seed))
    if has_none_ruled_out(world, confirmed(world)) { continue }

    if contradiction(world) is some(found) {
      hiders =
        world.causes.filter(cause => cause.name != found.cause and cause.hides.has(found.symptom))
      indirect_contradictions += Int(hiders.any(cause => world.finding(cause) != :cleared))
    } else if explanations(world).is_empty() {
      no_room_for_hiders += Int(confirmed(world).size <= world.max_size)
    } else {
      hiders_found += 1
    }
  }

  expect indirect_contradictions >= 200 and no_room_for_hiders >= 200 and hiders_found >= 1000
}

// The search skips the most where several causes are needed, and still can't explain everything.
test "the large tables reach the hard cases" {
  firsts =
    List.filled_by(large_world_count, seed => large_world(u64(seed)).diagnosis().explanations[0])
  expect firsts.count(each => each.causes.size >= 3 and not each.unexplained().is_empty()) >= 100
  expect firsts.count(each => each.causes.size >= 5) >= 40
  expect firsts.count(each => each.roles().any(part => not part.masks.is_empty())) >= 40
}

test "the random tables reach the hard cases" {
  found = List
    .filled_by(world_count, seed => random_world(u64(seed)))
    .flat_map(world => world.diagnosis().explanations)
  expect found.count(each => each.causes.size >= 4) >= 200
  expect found.count(each => each.roles().any(part => part.explains.is_empty())) >= 1000
  expect found.count(each => each.causes.size >= 2 and not each.unexplained().is_empty()) >= 1000
}
