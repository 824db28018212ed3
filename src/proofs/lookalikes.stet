// Why the sets that can swap, and the inseparable ones among the rest, are just the lookalikes.

part of lookalikes

spec fn are_alike_sets(
  sets: [List<Frozen<Cause>>],
  explanations: [Explanation],
  evidence: Evidence,
) -> Bool {
  (every at, set in sets {
    set.size >= 2 and set.all_distinct(cause => cause) and every one in set {
      (every other in set { look_alike(one, other, explanations, evidence) })
        and every earlier in sets[..at] { not earlier.has(one) }
    }
  })
    and every one: Frozen<Cause> {
      every other: Frozen<Cause> {
        if one != other and look_alike(one, other, explanations, evidence) {
          any set in sets { set.has(one) and set.has(other) }
        }
      }
    }
}

proof fn naming_keeps_sets(
  described: [Lookalikes],
  sets: [List<Frozen<Cause>>],
  explanations: [Explanation],
  faults: Table,
  evidence: Evidence,
) {
  require are_from(explanations, faults),
    are_alike_sets(sets, explanations, evidence),
    described.size == sets.size
  require every at, alike in described { alike.causes == sets[at].map(cause => cause.name) }
  claim are_lookalikes(described, explanations, faults, evidence)

  prove every set in sets {
    every cause in set { faults.causes.has(cause) }
  }

  prove every at, alike in described {
    every cause in faults.causes { alike.causes.has(cause.name) == sets[at].has(cause) }
  }
}

proof fn singles_are_loners(
  loners: [Frozen<Cause>],
  swappable: [List<Frozen<Cause>>],
  explanations: [Explanation],
  faults: Table,
) {
  require are_from(explanations, faults)
  require are_sets_by(swappable, (one, other) => can_swap(one, other, explanations))
  require loners == swappable.filter(causes => causes.size == 1).map(causes => causes[0])
  claim every cause: Frozen<Cause> { loners.has(cause) == is_loner(cause, explanations) }
  claim loners.all_distinct(cause => cause.name)

  size_shows_loners(swappable, explanations)
  singles_are_distinct(loners, swappable)

  prove every cause in loners { faults.causes.has(cause) }
}

proof fn singles_are_distinct(singles: [Frozen<Cause>], sets: [List<Frozen<Cause>>]) {
  require are_apart(sets)
  require singles == sets.filter(causes => causes.size == 1).map(causes => causes[0])
  claim singles.all_distinct(cause => cause)
  claim every cause: Frozen<Cause> {
    singles.has(cause) == any set in sets { set.size == 1 and set.has(cause) }
  }

  prove are_apart(sets.filter(causes => causes.size == 1))
}

proof fn size_shows_loners(swappable: [List<Frozen<Cause>>], explanations: [Explanation]) {
  require are_sets_by(swappable, (one, other) => can_swap(one, other, explanations))
  claim every set in swappable {
    every cause in set { is_loner(cause, explanations) == (set.size == 1) }
  } by {
    if set.size > 1 {
      prove can_swap(cause, set[0], explanations) and can_swap(cause, set[1], explanations)
    }
  }
}

proof fn inseparable_complete_sets(
  sets: [List<Frozen<Cause>>],
  swappable: [List<Frozen<Cause>>],
  inseparable: [List<Frozen<Cause>>],
  loners: [Frozen<Cause>],
  explanations: [Explanation],
  evidence: Evidence,
) {
  require are_sets_by(swappable, (one, other) => can_swap(one, other, explanations))
  require every cause: Frozen<Cause> {
    loners.has(cause) == is_unconfirmed_loner(cause, explanations, evidence)
  }

  require are_sets_by(
    inseparable,
    (one, other) => loners.has(one) and loners.has(other) and are_inseparable(one, other, evidence),
  )
  require sets == swappable.filter(causes => causes.size > 1) + inseparable
  claim are_sets_by(sets, (one, other) => look_alike(one, other, explanations, evidence))

  size_shows_loners(swappable, explanations)
  singles_can_form_sets(
    swappable,
    inseparable,
    cause => is_loner(cause, explanations),
    (one, other) => can_swap(one, other, explanations),
    (one, other) => loners.has(one) and loners.has(other) and are_inseparable(one, other, evidence),
    (one, other) => look_alike(one, other, explanations, evidence),
  )
}

// Any of the causes that are alone in their sets can be put into new sets among themselves.
proof fn singles_can_form_sets(
  first_sets: [List<Frozen<Cause>>],
  second_sets: [List<Frozen<Cause>>],
  is_single: fn(Frozen<Cause>) -> Bool,
  first: fn(Frozen<Cause>, Frozen<Cause>) -> Bool,
  second: fn(Frozen<Cause>, Frozen<Cause>) -> Bool,
  either: fn(Frozen<Cause>, Frozen<Cause>) -> Bool,
) {
  require are_sets_by(first_sets, first), are_sets_by(second_sets, second)
  require every set in first_sets {
    every cause in set { is_single(cause) == (set.size == 1) }
  }

  require every one: Frozen<Cause> {
    every other: Frozen<Cause> {
      (is_single(one) or not second(one, one))
        and either(one, other)
          == if is_single(one) { second(one, other) } else { first(one, other) }
    }
  }

  claim are_sets_by(first_sets.filter(causes => causes.size > 1) + second_sets, either)

  larger = first_sets.filter(causes => causes.size > 1)
  filter_keeps_apart(first_sets)
  prove every set in larger {
    every cause in set { not is_single(cause) }
  }

  prove every set in second_sets {
    every cause in set { is_single(cause) }
  }
}

proof fn loners_can_go(
  sets: [List<Frozen<Cause>>],
  explanations: [Explanation],
  evidence: Evidence,
) {
  require are_sets_by(sets, (one, other) => look_alike(one, other, explanations, evidence))
  claim are_alike_sets(sets.filter(causes => causes.size > 1), explanations, evidence)

  // Without this step the proof needs a long search, which an importer would have to repeat.
  filter_keeps_apart(sets)

  // The same goes for this one.
  prove every set in sets.filter(causes => causes.size > 1) {
    set.size >= 2 and set.all_distinct(cause => cause) and every one in set {
      every other in set { look_alike(one, other, explanations, evidence) }
    }
  }
}

proof fn sets_are_from_table(
  sets: [List<Frozen<Cause>>],
  explanations: [Explanation],
  faults: Table,
  evidence: Evidence,
) {
  require are_from(explanations, faults), are_alike_sets(sets, explanations, evidence)
  claim every set in sets {
    every cause in set { faults.causes.has(cause) }
  }

  claim every set in sets { set.all_distinct(cause => cause.name) }
}

proof fn confirmed_are_left_out(
  described: [Lookalikes],
  sets: [List<Frozen<Cause>>],
  explanations: [Explanation],
  faults: Table,
  evidence: Evidence,
) {
  require are_from(explanations, faults), are_alike_sets(sets, explanations, evidence)
  require every found in explanations { has_all_confirmed(found.causes, evidence) }
  require described.size == sets.size
  require every at, alike in described { alike.causes == sets[at].map(cause => cause.name) }
  claim name_none_confirmed(described, evidence)

  prove every set in sets {
    every cause in set { not evidence.confirmed.has(cause.name) }
  } by {
    other = if set[0] == cause { set[1] } else { set[0] }
    prove other != cause and look_alike(cause, other, explanations, evidence)
    if can_swap(cause, other, explanations) {
      swapped_is_unconfirmed(cause, other, explanations, faults, evidence)
    }
  }
}

// Swapping a confirmed cause for another would make an explanation that lacks it.
proof fn swapped_is_unconfirmed(
  cause: Frozen<Cause>,
  other: Frozen<Cause>,
  explanations: [Explanation],
  faults: Table,
  evidence: Evidence,
) {
  require every found in explanations {
    is_in_table_order(found.causes, faults) and has_all_confirmed(found.causes, evidence)
  }

  require other != cause, can_swap(cause, other, explanations)
  claim not evidence.confirmed.has(cause.name)

  prove faults.causes.has(cause)
  prove any found in explanations { not found.causes.has(cause) }
}

proof fn order_is_ignored(
  alike: Lookalikes,
  causes: [Frozen<Cause>],
  faults: Table,
  evidence: Evidence,
) {
  spec named = faults.causes.filter(cause => alike.causes.has(cause.name))

  require describes(alike, causes, evidence), alike.causes == causes.map(cause => cause.name)
  require every cause in causes { faults.causes.has(cause) }

  claim describes(alike, named, evidence)

  prove have_same_causes(causes, named)
}
