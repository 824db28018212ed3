// Why the groups that can swap, and the twins among the rest, are just the lookalikes.

part of lookalikes

// Each cause that's related to itself is in one group, along with just those that it's related to.
spec fn are_classes(
  groups: [List<Frozen<Cause>>],
  are_related: fn(Frozen<Cause>, Frozen<Cause>) -> Bool,
) -> Bool {
  are_apart(groups)
    and (every one: Frozen<Cause> {
      if are_related(one, one) {
        any group in groups { group.has(one) }
      }
    })
    and every group in groups {
      group.all_distinct(cause => cause) and every one in group {
        every other: Frozen<Cause> { group.has(other) == are_related(one, other) }
      }
    }
}

spec fn are_alike_groups(
  groups: [List<Frozen<Cause>>],
  explanations: [Explanation],
  evidence: Evidence,
) -> Bool {
  (every at, group in groups {
    group.size >= 2 and group.all_distinct(cause => cause) and every one in group {
      (every other in group { look_alike(one, other, explanations, evidence) })
        and every earlier in groups[..at] { not earlier.has(one) }
    }
  })
    and every one: Frozen<Cause> {
      every other: Frozen<Cause> {
        if one != other and look_alike(one, other, explanations, evidence) {
          any group in groups { group.has(one) and group.has(other) }
        }
      }
    }
}

proof fn naming_keeps_groups(
  sets: [Lookalikes],
  groups: [List<Frozen<Cause>>],
  explanations: [Explanation],
  faults: Table,
  evidence: Evidence,
) {
  require are_from(explanations, faults),
    are_alike_groups(groups, explanations, evidence),
    sets.size == groups.size
  require every at, set in sets { set.causes == groups[at].map(cause => cause.name) }
  claim are_lookalikes(sets, explanations, faults, evidence)

  prove every group in groups {
    every cause in group { faults.causes.has(cause) }
  }

  prove every at, set in sets {
    every cause in faults.causes { set.causes.has(cause.name) == groups[at].has(cause) }
  }
}

proof fn singles_are_loners(
  loners: [Frozen<Cause>],
  swappable: [List<Frozen<Cause>>],
  explanations: [Explanation],
  faults: Table,
) {
  require are_from(explanations, faults)
  require are_classes(swappable, (one, other) => can_swap(one, other, explanations))
  require loners == swappable.filter(causes => causes.size == 1).map(causes => causes[0])
  claim every cause: Frozen<Cause> { loners.has(cause) == is_loner(cause, explanations) }
  claim loners.all_distinct(cause => cause.name)

  size_shows_loners(swappable, explanations)
  singles_are_distinct(loners, swappable)

  prove every cause in loners { faults.causes.has(cause) }
}

proof fn singles_are_distinct(singles: [Frozen<Cause>], groups: [List<Frozen<Cause>>]) {
  require are_apart(groups)
  require singles == groups.filter(causes => causes.size == 1).map(causes => causes[0])
  claim singles.all_distinct(cause => cause)
  claim every cause: Frozen<Cause> {
    singles.has(cause) == any group in groups { group.size == 1 and group.has(cause) }
  }

  prove are_apart(groups.filter(causes => causes.size == 1))
}

proof fn size_shows_loners(swappable: [List<Frozen<Cause>>], explanations: [Explanation]) {
  require are_classes(swappable, (one, other) => can_swap(one, other, explanations))
  claim every group in swappable {
    every cause in group { is_loner(cause, explanations) == (group.size == 1) }
  } by {
    if group.size > 1 {
      prove can_swap(cause, group[0], explanations) and can_swap(cause, group[1], explanations)
    }
  }
}

proof fn twins_complete_groups(
  groups: [List<Frozen<Cause>>],
  swappable: [List<Frozen<Cause>>],
  twins: Map<List<Effect>, List<Frozen<Cause>>>,
  loners: [Frozen<Cause>],
  explanations: [Explanation],
  evidence: Evidence,
) {
  require are_classes(swappable, (one, other) => can_swap(one, other, explanations))
  require every cause: Frozen<Cause> {
    loners.has(cause) == is_unconfirmed_loner(cause, explanations, evidence)
  }

  require is_by_signature(twins, loners, evidence)
  require groups == swappable.filter(causes => causes.size > 1) + twins.values()
  claim are_classes(groups, (one, other) => look_alike(one, other, explanations, evidence))

  size_shows_loners(swappable, explanations)
  signatures_make_classes(twins, loners, evidence)
  singles_can_regroup(
    swappable,
    twins.values(),
    cause => is_loner(cause, explanations),
    (one, other) => can_swap(one, other, explanations),
    (one, other) => loners.has(one) and loners.has(other) and are_inseparable(one, other, evidence),
    (one, other) => look_alike(one, other, explanations, evidence),
  )
}

// Any of the causes that are alone in their classes can be put into new classes among themselves.
proof fn singles_can_regroup(
  classes: [List<Frozen<Cause>>],
  regrouped: [List<Frozen<Cause>>],
  is_single: fn(Frozen<Cause>) -> Bool,
  first: fn(Frozen<Cause>, Frozen<Cause>) -> Bool,
  second: fn(Frozen<Cause>, Frozen<Cause>) -> Bool,
  either: fn(Frozen<Cause>, Frozen<Cause>) -> Bool,
) {
  require are_classes(classes, first), are_classes(regrouped, second)
  require every group in classes {
    every cause in group { is_single(cause) == (group.size == 1) }
  }

  require every one: Frozen<Cause> {
    every other: Frozen<Cause> {
      (is_single(one) or not second(one, one))
        and either(one, other)
          == if is_single(one) { second(one, other) } else { first(one, other) }
    }
  }

  claim are_classes(classes.filter(causes => causes.size > 1) + regrouped, either)

  larger = classes.filter(causes => causes.size > 1)
  filter_keeps_apart(classes)
  prove every group in larger {
    every cause in group { not is_single(cause) }
  }

  prove every group in regrouped {
    every cause in group { is_single(cause) }
  }
}

proof fn loners_can_go(
  groups: [List<Frozen<Cause>>],
  explanations: [Explanation],
  evidence: Evidence,
) {
  require are_classes(groups, (one, other) => look_alike(one, other, explanations, evidence))
  claim are_alike_groups(groups.filter(causes => causes.size > 1), explanations, evidence)

  // Without this step the proof needs a long search, which an importer would have to repeat.
  filter_keeps_apart(groups)

  // The same goes for this one.
  prove every group in groups.filter(causes => causes.size > 1) {
    group.size >= 2 and group.all_distinct(cause => cause) and every one in group {
      every other in group { look_alike(one, other, explanations, evidence) }
    }
  }
}

proof fn groups_are_from_table(
  groups: [List<Frozen<Cause>>],
  explanations: [Explanation],
  faults: Table,
  evidence: Evidence,
) {
  require are_from(explanations, faults), are_alike_groups(groups, explanations, evidence)
  claim every group in groups {
    every cause in group { faults.causes.has(cause) }
  }

  claim every group in groups { group.all_distinct(cause => cause.name) }
}

proof fn confirmed_are_left_out(
  sets: [Lookalikes],
  groups: [List<Frozen<Cause>>],
  explanations: [Explanation],
  faults: Table,
  evidence: Evidence,
) {
  require are_from(explanations, faults), are_alike_groups(groups, explanations, evidence)
  require every found in explanations { has_all_confirmed(found.causes, evidence) }
  require sets.size == groups.size
  require every at, set in sets { set.causes == groups[at].map(cause => cause.name) }
  claim name_none_confirmed(sets, evidence)

  prove every group in groups {
    every cause in group { not evidence.confirmed.has(cause.name) }
  } by {
    other = if group[0] == cause { group[1] } else { group[0] }
    prove other != cause and look_alike(cause, other, explanations, evidence)
    if can_swap(cause, other, explanations) {
      swapped_is_unconfirmed(cause, other, explanations, faults, evidence)
    }
  }
}

// Swapping a confirmed cause for another would make an explanation that lacks it.
proof fn swapped_is_unconfirmed(
  cause: Frozen<Cause>,
  other: Frozen<Cause>,
  explanations: [Explanation],
  faults: Table,
  evidence: Evidence,
) {
  require every found in explanations {
    is_in_table_order(found.causes, faults) and has_all_confirmed(found.causes, evidence)
  }

  require other != cause, can_swap(cause, other, explanations)
  claim not evidence.confirmed.has(cause.name)

  prove faults.causes.has(cause)
  prove any found in explanations { not found.causes.has(cause) }
}
