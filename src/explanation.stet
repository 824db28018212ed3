// An explanation, what it says about each symptom, and how explanations are ranked.

import ./causes { Cause }
import ./evidence { Evidence }
import ./numbering { Selection }
import ./rules

// A group of causes that fits the evidence. A diagnosis can have very many, so they share their
// causes and their evidence, and work out their details on request.
pub type Explanation {
  pub readonly causes: List<Frozen<Cause>>,
  pub readonly evidence: Frozen<Evidence>,
}
  claim @causes.all_distinct(cause => cause.name)
  claim rules.nothing_ruled_out(@causes, @evidence.value)
  claim rules.nothing_to_spare(@causes, @evidence.value)

// The part that one cause plays in an explanation.
pub data Role {
  cause: Text,
  // The present symptoms that it can produce, whether or not another cause can too.
  explains: List<Text>,
  // The absent symptoms that it hides, and that another of the causes always produces.
  masks: List<Text>,
}

// What an explanation expects of a symptom. It's `either` if the causes only sometimes produce the
// symptom, or if one of them may be hiding it.
pub type Prediction = present | absent | either

pub fn as_explanation(take causes: List<Frozen<Cause>>, evidence: Frozen<Evidence>) -> Explanation {
  proved require causes.all_distinct(cause => cause.name)
  proved require rules.nothing_ruled_out(causes, evidence.value)
  proved require rules.nothing_to_spare(causes, evidence.value)
  claim result.causes == old causes and identical(result.evidence, evidence)

  Explanation { causes, evidence }
}

pub fn Explanation.names(self) -> List<Text> {
  claim result.size == @causes.size and every at, name in result { name == @causes[at].name }

  @causes.map(cause => cause.name)
}

pub fn Explanation.rarity(self) -> Int {
  claim result == @causes.sum(cause => cause.rarity)

  @causes.sum(cause => Int(cause.rarity))
}

// Returns the present symptoms that none of the causes can produce.
pub fn Explanation.unexplained(self) -> List<Text> {
  claim result == left_unexplained(@causes, @evidence.value)

  produced_by(@causes, @evidence.present).unselected()
}

// The evidence keeps its symptoms in the order of their latest reports.
pub spec fn left_unexplained(group: [Frozen<Cause>], evidence: Evidence) -> [Text] {
  evidence.present.keys().filter(symptom => not rules.has_source(group, symptom))
}

// Returns a role for each cause, in the same order.
pub fn Explanation.roles(self) -> List<Role> {
  claim result.size == @causes.size
  claim every at, role in result { @is_role_of(@causes[at], role) }

  // A user who misses a symptom that a cause always produces is told which other cause masks it.
  claim every cause in @causes {
    every symptom in cause.always {
      if @evidence.absent.has(symptom) {
        any role in result { role.cause != cause.name and role.masks.has(symptom) }
      }
    }
  }

  @causes.map(cause => @role_of(cause))
}

spec fn Explanation.is_role_of(self, cause: Frozen<Cause>, role: Role) -> Bool {
  role.cause == cause.name
    and role.explains
      == @evidence.present.keys().filter(symptom => rules.has_source([cause], symptom))
    and role.masks == @evidence.absent.keys().filter(symptom => @is_masked_by(cause, symptom))
}

spec fn Explanation.is_masked_by(self, hider: Frozen<Cause>, symptom: Str) -> Bool {
  hider.hides.has(symptom)
    and any other in @causes { other.name != hider.name and other.always.has(symptom) }
}

fn Explanation.role_of(self, cause: Frozen<Cause>) -> Role {
  claim @is_role_of(cause, result)

  Role {
    cause: cause.name,
    explains: produced_by([cause], @evidence.present).selected(),
    masks: @masked_by(cause),
  }
}

fn Explanation.masked_by(self, hider: Frozen<Cause>) -> List<Text> {
  claim result == @evidence.absent.keys().filter(symptom => @is_masked_by(hider, symptom))

  if hider.hides.is_empty() { return [] }

  absent = @evidence.absent
  var hidden = Selection(absent), due = Selection(absent)
  hidden.add_all(hider.hides)
  for at, other in @causes {
    invariant every symptom in absent.keys() {
      due.has(symptom)
        == any each in @causes[..at] { each.name != hider.name and each.always.has(symptom) }
    }

    if other.name != hider.name { due.add_all(other.always) }
  }

  hidden.keep_shared_with(due)
  hidden.selected()
}

pub fn Explanation.predict(self, symptom: Str) -> Prediction {
  claim (result == :absent) == not rules.has_source(@causes, symptom)

  // Finding the symptom absent would rule this explanation out exactly when it's predicted present.
  claim every later: Evidence {
    if adds_absence(@evidence.value, later, symptom) {
      (result == :present) == not rules.nothing_ruled_out(@causes, later)
    }
  }

  must_show = @causes.any(cause => {
    cause.always.has(symptom) and not @causes.any(other => can_mask(other, cause, symptom))
  })

  if must_show { :present } else if can_produce(@causes, symptom) { :either } else { :absent }
}

fn can_produce(group: [Frozen<Cause>], symptom: Str) -> Bool {
  claim result == rules.has_source(group, symptom)

  group.any(cause => cause.can_produce(symptom))
}

// A cause that both produces and hides a symptom can only hide it for others.
fn can_mask(hider: Frozen<Cause>, cause: Frozen<Cause>, symptom: Str) -> Bool {
  hider.hides.has(symptom) and hider.name != cause.name
}

spec fn adds_absence(earlier: Evidence, later: Evidence, symptom: Str) -> Bool {
  every other: Text {
    later.absent.has(other) == (other == symptom or earlier.absent.has(other))
  }
}

// Returns every symptom that the causes can produce, whether or not it has been checked.
pub fn Explanation.possible_symptoms(self) -> Set<Text> {
  claim every symptom: Text { result.has(symptom) == rules.has_source(@causes, symptom) }

  symptoms_of(@causes)
}

pub fn symptoms_of(group: [Frozen<Cause>]) -> Set<Text> {
  claim every symptom: Text { result.has(symptom) == rules.has_source(group, symptom) }

  var symptoms = Set<Text>()
  for cause in group {
    symptoms.extend(cause.always)
    symptoms.extend(cause.sometimes)
  }

  symptoms
}

// Selects those of the symptoms that the group can produce.
fn produced_by(group: [Frozen<Cause>], symptoms: Set<Text>) -> Selection {
  claim identical(result.among, symptoms)
  claim every symptom in symptoms.keys() { result.has(symptom) == rules.has_source(group, symptom) }

  var produced = Selection(symptoms)
  for cause in group {
    produced.add_all(cause.always)
    produced.add_all(cause.sometimes)
  }

  produced
}

// Smaller explanations come first, and among those of one size, the less rare.
pub spec fn is_ranked(explanations: [Explanation]) -> Bool {
  every at, later in explanations {
    every earlier in explanations[..at] {
      earlier.causes.size < later.causes.size
        or (earlier.causes.size == later.causes.size
          and total_rarity(earlier) <= total_rarity(later))
    }
  }
}

spec fn total_rarity(explanation: Explanation) -> Int {
  explanation.causes.sum(cause => cause.rarity)
}

// Explanations that tie stay in the order that they had.
pub fn rank(edit explanations: List<Explanation>) {
  claim is_ranked(explanations) and is_permutation(explanations, old explanations)

  explanations.sort_by(explanation => (explanation.causes.size, explanation.rarity()))
}
