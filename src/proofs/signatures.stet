// Why comparing signatures shows what a check could tell apart.

part of signatures

spec fn has_effect(cause: Frozen<Cause>, effect: Effect, evidence: Evidence) -> Bool {
  status = evidence.status(effect.symptom)
  effect.matters()
    and effect.can_produce == (status != :absent and has_source([cause], effect.symptom))
    and effect.always == (status != :present and cause.always.has(effect.symptom))
    and effect.hides == (status != :present and cause.hides.has(effect.symptom))
}

spec fn bears_on(cause: Frozen<Cause>, symptom: Str, evidence: Evidence) -> Bool {
  status = evidence.status(symptom)
  (status != :absent and has_source([cause], symptom))
    or (status != :present and (cause.always.has(symptom) or cause.hides.has(symptom)))
}

spec fn is_signature(effects: [Effect], cause: Frozen<Cause>, evidence: Evidence) -> Bool {
  effects.strictly_sorted((one, other) => one.symptom < other.symptom)
    and (every effect in effects { has_effect(cause, effect, evidence) })
    and every symptom in cause.always + cause.sometimes + cause.hides {
      if bears_on(cause, symptom, evidence) {
        any effect in effects { effect.symptom == symptom }
      }
    }
}

// Each cause is listed once, under its signature.
spec fn is_by_signature(
  sets: Map<List<Effect>, List<Frozen<Cause>>>,
  causes: [Frozen<Cause>],
  evidence: Evidence,
) -> Bool {
  (every cause in causes {
    any _, set in sets { set.has(cause) }
  })
    and every signature, set in sets {
      not set.is_empty() and set.all_distinct(cause => cause.name) and every cause in set {
        causes.has(cause) and is_signature(signature, cause, evidence)
      }
    }
}

spec fn has_extra(one: [Effect], other: [Effect], symptom: Str) -> Bool {
  any effect in one { effect.symptom == symptom and not other.has(effect) }
}

spec fn some_differ_on(symptom: Str, signatures: [List<Effect>]) -> Bool {
  any one in signatures {
    any other in signatures { has_extra(one, other, symptom) }
  }
}

proof fn effects_show_difference(
  effects: [Effect],
  one: Frozen<Cause>,
  its_effects: [Effect],
  other: Frozen<Cause>,
  symptom: Text,
  evidence: Evidence,
) {
  require is_signature(effects, one, evidence), is_signature(its_effects, other, evidence)
  claim treat_differently(one, other, symptom, evidence)
    == (has_extra(effects, its_effects, symptom) or has_extra(its_effects, effects, symptom))
}

proof fn inseparable_share_signature(
  effects: [Effect],
  one: Frozen<Cause>,
  its_effects: [Effect],
  other: Frozen<Cause>,
  evidence: Evidence,
) {
  require is_signature(effects, one, evidence), is_signature(its_effects, other, evidence)
  claim are_inseparable(one, other, evidence) == (effects == its_effects)

  if are_inseparable(one, other, evidence) {
    same_members_sorted(effects, its_effects, (a, b) => a.symptom < b.symptom)
  }
}

proof fn signatures_show_differences(
  symptoms: [Text],
  sets: Map<List<Effect>, List<Frozen<Cause>>>,
  causes: [Frozen<Cause>],
  evidence: Evidence,
) {
  require is_by_signature(sets, causes, evidence),
    symptoms.strictly_sorted((one, other) => one < other)
  require every symptom: Text {
    symptoms.has(symptom)
      == (evidence.status(symptom) == :unchecked and some_differ_on(symptom, sets.keys()))
  }

  claim are_differences(symptoms, causes, evidence)

  prove every symptom: Text {
    symptoms.has(symptom) == any one in causes {
      any other in causes { differ_on(one, other, symptom, evidence) }
    }
  } by {
    signatures_show_difference_on(symptom, sets, causes, evidence)
  }
}

proof fn signatures_show_difference_on(
  symptom: Text,
  sets: Map<List<Effect>, List<Frozen<Cause>>>,
  causes: [Frozen<Cause>],
  evidence: Evidence,
) {
  require is_by_signature(sets, causes, evidence)
  claim some_differ_on(symptom, sets.keys()) == any one in causes {
    any other in causes { treat_differently(one, other, symptom, evidence) }
  }

  prove every effects, set in sets {
    every its_effects, its_set in sets {
      every one in set {
        every other in its_set {
          treat_differently(one, other, symptom, evidence)
            == (has_extra(effects, its_effects, symptom)
              or has_extra(its_effects, effects, symptom))
        }
      }
    }
  } by {
    effects_show_difference(effects, one, its_effects, other, symptom, evidence)
  }
}

proof fn inseparable_share_set(
  sets: Map<List<Effect>, List<Frozen<Cause>>>,
  causes: [Frozen<Cause>],
  evidence: Evidence,
) {
  require is_by_signature(sets, causes, evidence)
  claim every effects, set in sets {
    every its_effects, its_set in sets {
      every one in set {
        every other in its_set {
          are_inseparable(one, other, evidence) == (effects == its_effects)
        }
      }
    }
  } by {
    inseparable_share_signature(effects, one, its_effects, other, evidence)
  }
}

proof fn signatures_show_inseparable(
  name_sets: [List<Text>],
  sets: Map<List<Effect>, List<Frozen<Cause>>>,
  causes: [Frozen<Cause>],
  evidence: Evidence,
) {
  require is_by_signature(sets, causes, evidence), causes.all_distinct(cause => cause.name)
  require name_sets
    == sets.values().filter(set => set.size > 1).map(set => set.map(cause => cause.name))
  claim are_inseparable_sets(name_sets, causes, evidence)

  inseparable_share_set(sets, causes, evidence)
  prove every cause in causes { are_inseparable(cause, cause, evidence) }

  larger = sets.values().filter(set => set.size > 1)
  filter_keeps_apart(sets.values())

  prove every at, names in name_sets {
    every cause in causes { names.has(cause.name) == larger[at].has(cause) }
  }

  prove are_name_sets(name_sets, causes)

  prove every one in causes {
    every other in causes {
      if one != other {
        (any set in larger { set.has(one) and set.has(other) })
          == are_inseparable(one, other, evidence)
      }
    }
  }
}

proof fn signatures_make_sets(
  sets: Map<List<Effect>, List<Frozen<Cause>>>,
  causes: [Frozen<Cause>],
  evidence: Evidence,
) {
  require is_by_signature(sets, causes, evidence)
  claim are_sets_by(
    sets.values(),
    (one, other) => causes.has(one) and causes.has(other) and are_inseparable(one, other, evidence),
  )

  inseparable_share_set(sets, causes, evidence)
  prove every cause in causes { are_inseparable(cause, cause, evidence) }
  prove are_apart(sets.values())
}
