// Tables and evidence to try the package on.

import random
import troubleshoot {
  Cause, Diagnosis, Evidence, Finding, Status, Table, diagnose, diagnose_common,
}

pub data World {
  causes: List<Cause>,
  statuses: Map<Text, Status>,
  max_size: Size,
  findings: Map<Text, Finding> = Map(),
  max_rarity: u32? = none,
}

pub fn World.diagnosis(self) -> Diagnosis {
  var evidence = Evidence()
  for symptom, status in @statuses { evidence.report(symptom, status) }
  for cause, finding in @findings { evidence.record(cause, finding) }
  faults = Table(@causes, other_symptoms: @statuses.keys())
  max_rarity = @max_rarity else return diagnose(faults, evidence, @max_size)
  diagnose_common(faults, evidence, @max_size, max_rarity)
}

pub fn World.symptoms(self, wanted: Status) -> List<Text> {
  @statuses.keys().filter(symptom => @statuses[symptom] == wanted)
}

pub fn World.finding(self, cause: Cause) -> Finding { @findings.get(cause.name) else :uninspected }

pub fn World.after_check(take self, symptom: Str, status: Status) -> World {
  @statuses[symptom] = status
  self
}

// Each world has its own density, so that some are sparse and others are thick with masking.
pub fn random_world(seed: u64) -> World {
  var rng = random.new(seed), statuses = Map<Text, Status>(), causes = List<Cause>()
  for number in 0..2 + rng.below(9) { statuses["s{number}"] = Status.all[rng.below(3)] }

  (always_odds, sometimes_odds, hiding_odds) =
    (2 + rng.below(5), 2 + rng.below(9), 2 + rng.below(7))
  for number in 0..1 + rng.below(8) {
    var cause = Cause { name: "c{number}", rarity: u32(rng.below(3)) }
    for symptom, _ in statuses {
      if rng.below(always_odds) == 0 {
        cause.always.push(symptom)
      } else if rng.below(sometimes_odds) == 0 {
        cause.sometimes.push(symptom)
      }

      if rng.below(hiding_odds) == 0 { cause.hides.push(symptom) }
    }

    causes.push(cause)
  }

  rng.shuffle(edit causes)
  World { causes, statuses, max_size: rng.below(6) }
}

// The findings are in no particular order, and may well contradict the symptoms.
pub fn inspected_world(seed: u64) -> World {
  var rng = random.new(~seed), world = random_world(seed)
  for _ in 0..1 + rng.below(4) {
    cause = world.causes[rng.below(world.causes.size)]
    world.findings[cause.name] = if rng.below(3) == 0 { :cleared } else { :confirmed }
  }

  world
}

// Half of these have findings. Rarities go up to 2, so a third of the limits skip nothing.
pub fn limited_world(seed: u64) -> World {
  world = if seed % 2 == 0 { random_world(seed) } else { inspected_world(seed) }
  World { ..world, max_rarity: u32(seed % 3) }
}

// Each cause has few of the symptoms, so the search has to pick the best several of many. The more
// causes there are, the smaller the groups, so that a model can still try them all.
pub fn large_world(seed: u64) -> World {
  var rng = random.new(seed), statuses = Map<Text, Status>(), causes = List<Cause>()
  var symptoms = List.filled_by(12 + rng.below(20), number => "s{number}")
  for symptom in symptoms {
    statuses[symptom] = [Status.present, :present, :absent, :unchecked][rng.below(4)]
  }

  (cause_count, max_size) = [(12, 7), (16, 5), (22, 4), (40, 3)][rng.below(4)]
  for number in 0..cause_count {
    rng.shuffle(edit symptoms)
    always = copy symptoms[..rng.below(4)]
    sometimes = copy symptoms[4..4 + rng.below(5)]
    rng.shuffle(edit symptoms)
    hides = copy symptoms[..rng.below(2) * rng.below(6)]
    causes.push(Cause { name: "c{number}", always, sometimes, hides, rarity: u32(rng.below(3)) })
  }

  World { causes, statuses, max_size }
}

// The findings fit one of the explanations, so they're never refused. A model couldn't try groups
// of every size here, as it does to choose between refusals.
pub fn large_inspected_world(seed: u64) -> World {
  var rng = random.new(~seed), world = large_world(seed)
  offers = World { ..world, max_size: world.max_size - 1 }.diagnosis().explanations
  actual = offers[rng.below(offers.size)].names()
  for cause in world.causes {
    if rng.below(3) == 0 {
      world.findings[cause.name] = if actual.has(cause.name) { :confirmed } else { :cleared }
    }
  }

  world
}

// Returns a cause for each signature that's possible with these symptoms.
pub fn every_signature(name: Text, symptoms: [Text]) -> List<Cause> {
  var causes: List<Cause> = [Cause { name }]
  for symptom in symptoms {
    causes = causes
      + causes.map(cause => Cause { ..cause, always: cause.always + [symptom] })
      + causes.map(cause => Cause { ..cause, sometimes: cause.sometimes + [symptom] })
    causes += causes.map(cause => Cause { ..cause, hides: cause.hides + [symptom] })
  }

  causes
}
