// Why comparing signatures shows what a check could tell apart.

part of lookalikes

spec fn has_effect(cause: Frozen<Cause>, effect: Effect, evidence: Evidence) -> Bool {
  status = evidence.status(effect.symptom)
  effect.matters()
    and effect.can_produce == (status != :absent and has_source([cause], effect.symptom))
    and effect.always == (status != :present and cause.always.has(effect.symptom))
    and effect.hides == (status != :present and cause.hides.has(effect.symptom))
}

spec fn bears_on(cause: Frozen<Cause>, symptom: Str, evidence: Evidence) -> Bool {
  status = evidence.status(symptom)
  (status != :absent and has_source([cause], symptom))
    or (status != :present and (cause.always.has(symptom) or cause.hides.has(symptom)))
}

spec fn is_signature(effects: [Effect], cause: Frozen<Cause>, evidence: Evidence) -> Bool {
  effects.strictly_sorted((one, other) => one.symptom < other.symptom)
    and (every effect in effects { has_effect(cause, effect, evidence) })
    and every symptom in cause.always + cause.sometimes + cause.hides {
      if bears_on(cause, symptom, evidence) {
        any effect in effects { effect.symptom == symptom }
      }
    }
}

// Each cause is listed once, under its signature.
spec fn is_by_signature(
  groups: Map<List<Effect>, List<Frozen<Cause>>>,
  causes: [Frozen<Cause>],
  evidence: Evidence,
) -> Bool {
  (every cause in causes {
    any _, group in groups { group.has(cause) }
  })
    and every signature, group in groups {
      not group.is_empty() and group.all_distinct(cause => cause.name) and every cause in group {
        causes.has(cause) and is_signature(signature, cause, evidence)
      }
    }
}

spec fn has_extra(one: [Effect], other: [Effect], symptom: Str) -> Bool {
  any effect in one { effect.symptom == symptom and not other.has(effect) }
}

spec fn is_disputed(symptom: Str, signatures: [List<Effect>]) -> Bool {
  any one in signatures {
    any other in signatures { has_extra(one, other, symptom) }
  }
}

proof fn effects_show_difference(
  effects: [Effect],
  one: Frozen<Cause>,
  its_effects: [Effect],
  other: Frozen<Cause>,
  symptom: Text,
  evidence: Evidence,
) {
  require is_signature(effects, one, evidence), is_signature(its_effects, other, evidence)
  claim treat_differently(one, other, symptom, evidence)
    == (has_extra(effects, its_effects, symptom) or has_extra(its_effects, effects, symptom))
}

proof fn twins_share_signature(
  effects: [Effect],
  one: Frozen<Cause>,
  its_effects: [Effect],
  other: Frozen<Cause>,
  evidence: Evidence,
) {
  require is_signature(effects, one, evidence), is_signature(its_effects, other, evidence)
  claim are_inseparable(one, other, evidence) == (effects == its_effects)

  if are_inseparable(one, other, evidence) {
    same_members_sorted(effects, its_effects, (a, b) => a.symptom < b.symptom)
  }
}

proof fn signatures_show_differences(
  symptoms: [Text],
  groups: Map<List<Effect>, List<Frozen<Cause>>>,
  causes: [Frozen<Cause>],
  evidence: Evidence,
) {
  require is_by_signature(groups, causes, evidence),
    symptoms.strictly_sorted((one, other) => one < other)
  require every symptom: Text {
    symptoms.has(symptom)
      == (evidence.status(symptom) == :unchecked and is_disputed(symptom, groups.keys()))
  }

  claim are_differences(symptoms, causes, evidence)

  prove every symptom: Text {
    symptoms.has(symptom) == any one in causes {
      any other in causes { differ_on(one, other, symptom, evidence) }
    }
  } by {
    dispute_is_difference(symptom, groups, causes, evidence)
  }
}

proof fn dispute_is_difference(
  symptom: Text,
  groups: Map<List<Effect>, List<Frozen<Cause>>>,
  causes: [Frozen<Cause>],
  evidence: Evidence,
) {
  require is_by_signature(groups, causes, evidence)
  claim is_disputed(symptom, groups.keys()) == any one in causes {
    any other in causes { treat_differently(one, other, symptom, evidence) }
  }

  prove every effects, group in groups {
    every its_effects, its_group in groups {
      every one in group {
        every other in its_group {
          treat_differently(one, other, symptom, evidence)
            == (has_extra(effects, its_effects, symptom)
              or has_extra(its_effects, effects, symptom))
        }
      }
    }
  } by {
    effects_show_difference(effects, one, its_effects, other, symptom, evidence)
  }
}

proof fn twins_share_group(
  groups: Map<List<Effect>, List<Frozen<Cause>>>,
  causes: [Frozen<Cause>],
  evidence: Evidence,
) {
  require is_by_signature(groups, causes, evidence)
  claim every effects, group in groups {
    every its_effects, its_group in groups {
      every one in group {
        every other in its_group {
          are_inseparable(one, other, evidence) == (effects == its_effects)
        }
      }
    }
  } by {
    twins_share_signature(effects, one, its_effects, other, evidence)
  }
}

proof fn signatures_show_twins(
  families: [List<Text>],
  groups: Map<List<Effect>, List<Frozen<Cause>>>,
  causes: [Frozen<Cause>],
  evidence: Evidence,
) {
  require is_by_signature(groups, causes, evidence), causes.all_distinct(cause => cause.name)
  require families
    == groups.values().filter(twins => twins.size > 1).map(twins => twins.map(cause => cause.name))
  claim are_twins(families, causes, evidence)

  twins_share_group(groups, causes, evidence)
  prove every cause in causes { are_inseparable(cause, cause, evidence) }

  larger = groups.values().filter(twins => twins.size > 1)
  filter_keeps_apart(groups.values())

  prove every at, names in families {
    every cause in causes { names.has(cause.name) == larger[at].has(cause) }
  }

  prove are_families(families, causes)

  prove every one in causes {
    every other in causes {
      if one != other {
        (any group in larger { group.has(one) and group.has(other) })
          == are_inseparable(one, other, evidence)
      }
    }
  }
}

proof fn signatures_make_classes(
  groups: Map<List<Effect>, List<Frozen<Cause>>>,
  causes: [Frozen<Cause>],
  evidence: Evidence,
) {
  require is_by_signature(groups, causes, evidence)
  claim are_classes(
    groups.values(),
    (one, other) => causes.has(one) and causes.has(other) and are_inseparable(one, other, evidence),
  )

  twins_share_group(groups, causes, evidence)
  prove every cause in causes { are_inseparable(cause, cause, evidence) }
  prove are_apart(groups.values())
}

spec fn are_apart(groups: [List<Frozen<Cause>>]) -> Bool {
  every at, group in groups {
    every earlier in groups[..at] {
      every cause in group { not earlier.has(cause) }
    }
  }
}

proof fn filter_keeps_apart(groups: [List<Frozen<Cause>>]) {
  require are_apart(groups)
  claim are_apart(groups.filter(twins => twins.size > 1))
}

proof fn order_is_ignored(
  set: Lookalikes,
  causes: [Frozen<Cause>],
  faults: Table,
  evidence: Evidence,
) {
  spec named = faults.causes.filter(cause => set.causes.has(cause.name))

  require describes(set, causes, evidence), set.causes == causes.map(cause => cause.name)
  require every cause in causes { faults.causes.has(cause) }

  claim describes(set, named, evidence)

  prove have_same_causes(causes, named)
}
