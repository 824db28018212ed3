// Judges what's called inseparable by experiment, and not by comparing signatures.

import troubleshoot { Cause, Contradiction, Diagnosis, SizeTooSmall, Status }
import ./worlds { World, inspected_world, random_world }

const world_count = 5000

// Returns the world after each way that any of its unchecked symptoms could turn out.
fn futures(world: World) -> List<World> {
  var worlds: List<World> = [world]
  for symptom in world.symptoms(:unchecked) {
    worlds = worlds.flat_map(each => Status.all.map(status => each.after_check(symptom, status)))
  }

  worlds
}

// Random findings may fit no explanation. The model checks when that's so.
fn unless_refused(world: World) -> Diagnosis? {
  world.diagnosis() catch Contradiction(_) | SizeTooSmall(_) {
    expect world.findings.values().has(:confirmed)
    return none
  }
}

// Whether exchanging the two causes would leave the world's explanations just as they are.
fn fare_alike(world: World, one: Text, other: Text) -> Bool {
  diagnosis = unless_refused(world) else return true
  answers = diagnosis.explanations.map(found => (found.names().sorted(), found.unexplained()))
  answers.all(((names, unexplained)) => {
    exchanged =
      names.map(name => if name == one { other } else if name == other { one } else { name })
    answers.has((exchanged.sorted(), unexplained))
  })
}

test "no run of checks separates causes that were called inseparable" {
  set_time_limit(120s)

  // Findings leave fewer inseparable causes to try, so they need more worlds.
  (has_findings, count) = each((false, world_count), (true, 2 * world_count))
  var tried = 0
  for seed in 0..count {
    world = if has_findings { inspected_world(u64(seed)) } else { random_world(u64(seed)) }
    diagnosis = unless_refused(world) else continue
    for names in diagnosis.lookalikes().flat_map(alike => alike.inseparable) {
      tried += 1
      for future in futures(world) {
        expect names[1..].all(other => fare_alike(future, names[0], other))
      }
    }
  }

  expect tried >= 100
}

test "a cause that's offered is always named as inseparable from a copy of itself" {
  set_time_limit(120s)
  var offered_together = 0
  for seed in 0..world_count {
    world = random_world(u64(seed))
    for cause in world.causes {
      pair: List<Text> = [cause.name, "copy"]
      diagnosis =
        World { ..world, causes: world.causes + [Cause { ..cause, name: "copy" }] }.diagnosis()
      offers = diagnosis.explanations.map(found => found.names())
      inseparable = diagnosis.lookalikes().flat_map(alike => alike.inseparable)
      expect are_together(pair, inseparable) == offers.any(names => names.has(cause.name))
      offered_together += Int(are_together(pair, offers))
    }
  }

  expect offered_together >= 100
}

fn are_together(names: [Text], sets: [List<Text>]) -> Bool {
  sets.any(set => names.all(name => set.has(name)))
}
