// Compares causes' signatures, to find what a check could still tell apart.

part proofs/signatures

import ./cause_sets { are_apart, are_name_sets, are_sets_by, filter_keeps_apart }
import ./causes { Cause }
import ./evidence { Evidence }
import ./proofs/common { is_count }
import ./rules { has_source }

pub spec fn are_inseparable(one: Frozen<Cause>, other: Frozen<Cause>, evidence: Evidence) -> Bool {
  every symptom: Text { not treat_differently(one, other, symptom, evidence) }
}

pub spec fn are_differences(symptoms: [Text], causes: [Frozen<Cause>], evidence: Evidence) -> Bool {
  symptoms.strictly_sorted((one, other) => one < other) and every symptom: Text {
    symptoms.has(symptom) == any one in causes {
      any other in causes { differ_on(one, other, symptom, evidence) }
    }
  }
}

pub spec fn are_inseparable_sets(
  name_sets: [List<Text>],
  causes: [Frozen<Cause>],
  evidence: Evidence,
) -> Bool {
  are_name_sets(name_sets, causes) and every one in causes {
    every other in causes {
      if one != other {
        (any names in name_sets { names.has(one.name) and names.has(other.name) })
          == are_inseparable(one, other, evidence)
      }
    }
  }
}

// The symptom is unchecked, and their signatures treat it differently.
spec fn differ_on(
  one: Frozen<Cause>,
  other: Frozen<Cause>,
  symptom: Str,
  evidence: Evidence,
) -> Bool {
  evidence.status(symptom) == :unchecked and treat_differently(one, other, symptom, evidence)
}

// A checked symptom counts too, since a check may rule out a cause that covers up the difference.
spec fn treat_differently(
  one: Frozen<Cause>,
  other: Frozen<Cause>,
  symptom: Str,
  evidence: Evidence,
) -> Bool {
  if_present = has_source([one], symptom) != has_source([other], symptom)
  if_absent = one.always.has(symptom) != other.always.has(symptom)
    or one.hides.has(symptom) != other.hides.has(symptom)

  match evidence.status(symptom) {
    :present => if_present
    :absent => if_absent
    :unchecked => if_present or if_absent
  }
}

// A cause that's inseparable from no other has a set to itself.
pub fn inseparable_sets(causes: [Frozen<Cause>], evidence: Evidence) -> List<List<Frozen<Cause>>> {
  proved require causes.all_distinct(cause => cause.name)
  claim are_sets_by(
    result,
    (one, other) => causes.has(one) and causes.has(other) and are_inseparable(one, other, evidence),
  )

  by_signature = sets_by_signature(causes, evidence)
  proof signatures_make_sets(by_signature, causes, evidence)
  by_signature.values()
}

// Returns the unchecked symptoms that the causes differ on, and each set of them that's
// inseparable.
pub fn compare_signatures(
  causes: [Frozen<Cause>],
  evidence: Evidence,
) -> (List<Text>, List<List<Text>>) {
  proved require causes.all_distinct(cause => cause.name)
  claim are_differences(result.0, causes, evidence)
  claim are_inseparable_sets(result.1, causes, evidence)

  by_signature = sets_by_signature(causes, evidence)
  differences = differing_symptoms(by_signature.keys())
    .filter(symptom => evidence.status(symptom) == :unchecked)
  inseparable =
    by_signature.values().filter(set => set.size > 1).map(set => set.map(cause => cause.name))

  proof signatures_show_differences(differences, by_signature, causes, evidence)
  proof signatures_show_inseparable(inseparable, by_signature, causes, evidence)
  (differences, inseparable)
}

fn sets_by_signature(
  causes: [Frozen<Cause>],
  evidence: Evidence,
) -> Map<List<Effect>, List<Frozen<Cause>>> {
  proved require causes.all_distinct(cause => cause.name)
  claim is_by_signature(result, causes, evidence)

  var sets = Map<List<Effect>, List<Frozen<Cause>>>()
  for at, cause in causes {
    invariant is_by_signature(sets, causes[..at], evidence)

    sets.get_or_insert(signature_of(cause, evidence), []).push(cause)
  }

  sets
}

// Returns the symptoms of the effects that some signatures have and others lack.
fn differing_symptoms(signatures: [List<Effect>]) -> List<Text> {
  proved require every signature in signatures { signature.all_distinct(effect => effect) }
  claim result.strictly_sorted((one, other) => one < other)
  claim every symptom: Text { result.has(symptom) == some_differ_on(symptom, signatures) }

  var sharers = Map<Effect, Int>()
  for done, signature in signatures {
    for at, effect in signature {
      invariant every other: Effect {
        is_count(
          sharers.get(other),
          signatures[..done].count(each => each.has(other)) + Int(signature[..at].has(other)),
        )
      }

      sharers.increment(effect)
    }
  }

  differences = sharers.filter((_, count) => count < signatures.size)
  prove every effect: Effect {
    differences.has(effect)
      == (signatures.any(each => each.has(effect)) and signatures.any(each => not each.has(effect)))
  }

  sorted_once(differences.map((effect, _) => effect.symptom))
}

// What a cause does to one symptom, as far as that can still matter.
type Effect { symptom: Text, can_produce: Bool, always: Bool, hides: Bool }

fn Effect.matters(self) -> Bool { @can_produce or @always or @hides }

// The result doesn't depend on the order of the cause's lists, or on repeats in them.
fn signature_of(cause: Frozen<Cause>, evidence: Evidence) -> List<Effect> {
  claim is_signature(result, cause, evidence)

  mentioned = sorted_once(cause.always + cause.sometimes + cause.hides)
  (always, sometimes, hides) = (Set.of(cause.always), Set.of(cause.sometimes), Set.of(cause.hides))
  effects = mentioned.map(symptom => {
    status = evidence.status(symptom)
    Effect {
      symptom,
      can_produce: status != :absent and (always.has(symptom) or sometimes.has(symptom)),
      always: status != :present and always.has(symptom),
      hides: status != :present and hides.has(symptom),
    }
  })

  prove every at, effect in effects { effect.symptom == mentioned[at] }
  prove effects.strictly_sorted((one, other) => one.symptom < other.symptom)
  effects.filter(effect => effect.matters())
}

fn sorted_once(take symptoms: List<Text>) -> List<Text> {
  claim result.strictly_sorted((one, other) => one < other)
  claim every symptom: Text { result.has(symptom) == (old symptoms).has(symptom) }

  symptoms.sort()
  symptoms.dedup()
  symptoms
}
