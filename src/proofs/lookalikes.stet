// Why causes that fill the same vacancies are just those that can replace each other.

part of lookalikes

spec fn other_names(found: Explanation, out: Frozen<Cause>) -> [Text] {
  found.causes.map(cause => cause.name).filter(name => name != out.name)
}

spec fn fills(found: Explanation, cause: Frozen<Cause>, vacancy: Vacancy) -> Bool {
  found.causes.has(cause)
    and vacancy.others == other_names(found, cause)
    and vacancy.unexplained == left_unexplained(found.causes, found.evidence.value)
}

// No two vacancies share a number, and the next number is unused.
spec fn is_numbering(numbers: Map<Vacancy, Size>) -> Bool {
  every one, number in numbers {
    number < numbers.size
      and every other, its_number in numbers { its_number != number or other == one }
  }
}

spec fn list_for(filled: Map<Frozen<Cause>, List<Size>>, cause: Frozen<Cause>) -> [Size] {
  filled.get(cause) else []
}

spec fn has_number(
  found: Explanation,
  cause: Frozen<Cause>,
  number: Size,
  numbers: Map<Vacancy, Size>,
) -> Bool {
  any vacancy, its_number in numbers { its_number == number and fills(found, cause, vacancy) }
}

// The cause's list has the number of each vacancy that it fills in these explanations, once.
spec fn lists_vacancies(
  filled: Map<Frozen<Cause>, List<Size>>,
  cause: Frozen<Cause>,
  explanations: [Explanation],
  numbers: Map<Vacancy, Size>,
) -> Bool {
  list = list_for(filled, cause)
  filled.has(cause) == is_named(cause, explanations)
    and list.all_distinct(number => number)
    and (every number in list {
      any found in explanations { has_number(found, cause, number, numbers) }
    })
    and every found in explanations {
      if found.causes.has(cause) {
        any number in list { has_number(found, cause, number, numbers) }
      }
    }
}

spec fn keeps_numbers(before: Map<Vacancy, Size>, numbers: Map<Vacancy, Size>) -> Bool {
  every vacancy, number in before { numbers.get(vacancy) == number }
}

proof fn one_more_is_listed(
  filled_before: Map<Frozen<Cause>, List<Size>>,
  numbers_before: Map<Vacancy, Size>,
  filled: Map<Frozen<Cause>, List<Size>>,
  numbers: Map<Vacancy, Size>,
  explanations: [Explanation],
  cause: Frozen<Cause>,
  vacancy: Vacancy,
  number: Size,
) {
  spec last = explanations.size - 1

  require last >= 0, lists_vacancies(filled_before, cause, explanations[..last], numbers_before)
  require keeps_numbers(numbers_before, numbers),
    is_numbering(numbers),
    numbers.get(vacancy) == number
  require fills(explanations[last], cause, vacancy),
    (every earlier in explanations[..last] { not fills(earlier, cause, vacancy) })
  require filled.has(cause), list_for(filled, cause) == list_for(filled_before, cause) + [number]

  claim lists_vacancies(filled, cause, explanations, numbers)

  prove has_number(explanations[last], cause, number, numbers)
  prove every found in explanations[..last] {
    every each in list_for(filled_before, cause) {
      if has_number(found, cause, each, numbers_before) { has_number(found, cause, each, numbers) }
    }
  }
}

proof fn others_stay_listed(
  filled_before: Map<Frozen<Cause>, List<Size>>,
  numbers_before: Map<Vacancy, Size>,
  filled: Map<Frozen<Cause>, List<Size>>,
  numbers: Map<Vacancy, Size>,
  explanations: [Explanation],
  cause: Frozen<Cause>,
) {
  require lists_vacancies(filled_before, cause, explanations, numbers_before)
  require keeps_numbers(numbers_before, numbers), filled.get(cause) == filled_before.get(cause)
  claim lists_vacancies(filled, cause, explanations, numbers)

  prove every found in explanations {
    every each in list_for(filled_before, cause) {
      if has_number(found, cause, each, numbers_before) { has_number(found, cause, each, numbers) }
    }
  }
}

// Names stand for causes, and a set of causes can only be listed one way.
proof fn names_tell_causes(
  found: Explanation,
  out: Frozen<Cause>,
  swapped: Explanation,
  substitute: Frozen<Cause>,
  faults: Table,
) {
  spec rest = found.causes.filter(cause => cause != out)
  spec swapped_rest = swapped.causes.filter(cause => cause != substitute)

  require is_in_table_order(found.causes, faults), found.causes.has(out)
  require is_in_table_order(swapped.causes, faults), swapped.causes.has(substitute)

  claim (other_names(found, out) == other_names(swapped, substitute))
    == have_same_causes(rest, swapped_rest)

  rest_is_in_order(found, out, faults)
  rest_is_in_order(swapped, substitute, faults)
  if have_same_causes(rest, swapped_rest) {
    filter_same(faults.causes, cause => rest.has(cause), cause => swapped_rest.has(cause))
  } else if other_names(found, out) == other_names(swapped, substitute) {
    prove every at, cause in rest { cause == swapped_rest[at] }
  }
}

proof fn rest_is_in_order(found: Explanation, out: Frozen<Cause>, faults: Table) {
  spec rest = found.causes.filter(cause => cause != out)

  require is_in_table_order(found.causes, faults), found.causes.has(out)

  claim is_in_table_order(rest, faults) and other_names(found, out) == rest.map(cause => cause.name)

  filter_twice(faults.causes, cause => found.causes.has(cause), cause => cause != out)
}

proof fn filter_twice(
  causes: [Frozen<Cause>],
  one: fn(Frozen<Cause>) -> Bool,
  other: fn(Frozen<Cause>) -> Bool,
) {
  claim causes.filter(one).filter(other) == causes.filter(cause => one(cause) and other(cause))
}

// If a cause filled one vacancy in two explanations, they would have the same causes.
proof fn vacancy_is_new(
  explanations: [Explanation],
  at: Size,
  cause: Frozen<Cause>,
  vacancy: Vacancy,
  faults: Table,
) {
  require are_from(explanations, faults),
    at < explanations.size,
    fills(explanations[at], cause, vacancy)
  claim every earlier in explanations[..at] { not fills(earlier, cause, vacancy) } by {
    if fills(earlier, cause, vacancy) {
      names_tell_causes(earlier, cause, explanations[at], cause, faults)
      prove have_same_causes(earlier.causes, explanations[at].causes)
    }
  }
}

// One cause's list is within another's exactly when the other can replace it.
spec fn shows_replacements(
  filled: Map<Frozen<Cause>, List<Size>>,
  explanations: [Explanation],
) -> Bool {
  (every cause: Frozen<Cause> { filled.has(cause) == is_named(cause, explanations) })
    and every out, list in filled {
      list.all_distinct(number => number) and every substitute, its_list in filled {
        (every number in list { its_list.has(number) })
          == can_replace(out, substitute, explanations)
      }
    }
}

proof fn vacancies_show_replacements(
  filled: Map<Frozen<Cause>, List<Size>>,
  numbers: Map<Vacancy, Size>,
  explanations: [Explanation],
  faults: Table,
) {
  require are_from(explanations, faults), is_numbering(numbers)
  require every cause: Frozen<Cause> { lists_vacancies(filled, cause, explanations, numbers) }
  claim shows_replacements(filled, explanations)

  prove every out, list in filled {
    every substitute, its_list in filled {
      (every number in list { its_list.has(number) }) == can_replace(out, substitute, explanations)
    }
  } by {
    list_shows_replacement(filled, numbers, explanations, faults, out, substitute)
  }
}

proof fn list_shows_replacement(
  filled: Map<Frozen<Cause>, List<Size>>,
  numbers: Map<Vacancy, Size>,
  explanations: [Explanation],
  faults: Table,
  out: Frozen<Cause>,
  substitute: Frozen<Cause>,
) {
  require are_from(explanations, faults), is_numbering(numbers)
  require lists_vacancies(filled, out, explanations, numbers),
    lists_vacancies(filled, substitute, explanations, numbers)
  claim (every number in list_for(filled, out) { list_for(filled, substitute).has(number) })
    == can_replace(out, substitute, explanations)

  prove every found in explanations {
    every swapped in explanations {
      every number in list_for(filled, out) + list_for(filled, substitute) {
        if has_number(found, out, number, numbers) {
          has_number(swapped, substitute, number, numbers)
            == is_swap(found, out, swapped, substitute)
        }
      }
    }
  } by {
    if swapped.causes.has(substitute) { names_tell_causes(found, out, swapped, substitute, faults) }
  }

  prove every found in explanations {
    every one in list_for(filled, out) + list_for(filled, substitute) {
      every other in list_for(filled, substitute) {
        if has_number(found, substitute, one, numbers)
            and has_number(found, substitute, other, numbers) {
          one == other
        }
      }
    }
  }

  if every number in list_for(filled, out) { list_for(filled, substitute).has(number) } {
    prove every found in explanations {
      if found.causes.has(out) {
        any swapped in explanations { is_swap(found, out, swapped, substitute) }
      }
    } by {
      if list_for(filled, out).first_where(number => has_number(found, out, number, numbers))
          is some(number) {
        prove list_for(filled, substitute).has(number)
      }
    }
  }
}

// Each cause that's related to itself is in one group, along with just those that it's related to.
spec fn are_classes(
  groups: [List<Frozen<Cause>>],
  are_related: fn(Frozen<Cause>, Frozen<Cause>) -> Bool,
) -> Bool {
  are_apart(groups)
    and (every one: Frozen<Cause> {
      if are_related(one, one) {
        any group in groups { group.has(one) }
      }
    })
    and every group in groups {
      group.all_distinct(cause => cause) and every one in group {
        every other: Frozen<Cause> { group.has(other) == are_related(one, other) }
      }
    }
}

spec fn are_alike_groups(
  groups: [List<Frozen<Cause>>],
  explanations: [Explanation],
  evidence: Evidence,
) -> Bool {
  (every at, group in groups {
    group.size >= 2 and group.all_distinct(cause => cause) and every one in group {
      (every other in group { look_alike(one, other, explanations, evidence) })
        and every earlier in groups[..at] { not earlier.has(one) }
    }
  })
    and every one: Frozen<Cause> {
      every other: Frozen<Cause> {
        if one != other and look_alike(one, other, explanations, evidence) {
          any group in groups { group.has(one) and group.has(other) }
        }
      }
    }
}

proof fn naming_keeps_groups(
  sets: [Lookalikes],
  groups: [List<Frozen<Cause>>],
  explanations: [Explanation],
  faults: Table,
  evidence: Evidence,
) {
  require are_from(explanations, faults),
    are_alike_groups(groups, explanations, evidence),
    sets.size == groups.size
  require every at, set in sets { set.causes == groups[at].map(cause => cause.name) }
  claim are_lookalikes(sets, explanations, faults, evidence)

  prove every group in groups {
    every cause in group { faults.causes.has(cause) }
  }

  prove every at, set in sets {
    every cause in faults.causes { set.causes.has(cause.name) == groups[at].has(cause) }
  }
}

spec fn sorts_to(list: [Size], sorted: [Size]) -> Bool {
  is_permutation(sorted, list) and sorted.sorted((a, b) => a < b)
}

// Each cause is listed once, under its sorted list.
spec fn is_grouping(
  alike: Map<List<Size>, List<Frozen<Cause>>>,
  filled: Map<Frozen<Cause>, List<Size>>,
) -> Bool {
  (every cause, _ in filled {
    any _, group in alike { group.has(cause) }
  })
    and every key, group in alike {
      group.all_distinct(cause => cause)
        and every cause in group { filled.has(cause) and sorts_to(filled[cause], key) }
    }
}

proof fn group_is_whole(
  alike: Map<List<Size>, List<Frozen<Cause>>>,
  filled: Map<Frozen<Cause>, List<Size>>,
  key: List<Size>,
  cause: Frozen<Cause>,
) {
  require is_grouping(alike, filled), alike.has(key)
  claim alike[key].has(cause) == (filled.has(cause) and sorts_to(filled[cause], key))
}

proof fn grouping_finds_alike(
  alike: Map<List<Size>, List<Frozen<Cause>>>,
  filled: Map<Frozen<Cause>, List<Size>>,
  explanations: [Explanation],
) {
  require shows_replacements(filled, explanations), is_grouping(alike, filled)
  claim are_classes(alike.values(), (one, other) => can_swap(one, other, explanations))

  prove every key, group in alike {
    every one in group {
      every other: Frozen<Cause> { group.has(other) == can_swap(one, other, explanations) }
    }
  } by {
    lists_show_likeness(filled, explanations, one, other, key)
    group_is_whole(alike, filled, key, other)
  }

  prove every key, group in alike {
    every other_key, other_group in alike {
      every cause in group {
        if other_group.has(cause) { key == other_key }
      }
    }
  } by {
    sorts_one_way(filled[cause], key, other_key)
  }
}

proof fn singles_are_loners(
  loners: [Frozen<Cause>],
  swappable: [List<Frozen<Cause>>],
  explanations: [Explanation],
  faults: Table,
) {
  require are_from(explanations, faults)
  require are_classes(swappable, (one, other) => can_swap(one, other, explanations))
  require loners == swappable.filter(causes => causes.size == 1).map(causes => causes[0])
  claim every cause: Frozen<Cause> { loners.has(cause) == is_loner(cause, explanations) }
  claim loners.all_distinct(cause => cause.name)

  size_shows_loners(swappable, explanations)
  singles_are_distinct(loners, swappable)

  prove every cause in loners { faults.causes.has(cause) }
}

proof fn singles_are_distinct(singles: [Frozen<Cause>], groups: [List<Frozen<Cause>>]) {
  require are_apart(groups)
  require singles == groups.filter(causes => causes.size == 1).map(causes => causes[0])
  claim singles.all_distinct(cause => cause)
  claim every cause: Frozen<Cause> {
    singles.has(cause) == any group in groups { group.size == 1 and group.has(cause) }
  }

  prove are_apart(groups.filter(causes => causes.size == 1))
}

proof fn size_shows_loners(swappable: [List<Frozen<Cause>>], explanations: [Explanation]) {
  require are_classes(swappable, (one, other) => can_swap(one, other, explanations))
  claim every group in swappable {
    every cause in group { is_loner(cause, explanations) == (group.size == 1) }
  } by {
    if group.size > 1 {
      prove can_swap(cause, group[0], explanations) and can_swap(cause, group[1], explanations)
    }
  }
}

proof fn twins_complete_groups(
  groups: [List<Frozen<Cause>>],
  swappable: [List<Frozen<Cause>>],
  twins: Map<List<Effect>, List<Frozen<Cause>>>,
  loners: [Frozen<Cause>],
  explanations: [Explanation],
  evidence: Evidence,
) {
  require are_classes(swappable, (one, other) => can_swap(one, other, explanations))
  require every cause: Frozen<Cause> {
    loners.has(cause) == is_unconfirmed_loner(cause, explanations, evidence)
  }

  require is_by_signature(twins, loners, evidence)
  require groups == swappable.filter(causes => causes.size > 1) + twins.values()
  claim are_classes(groups, (one, other) => look_alike(one, other, explanations, evidence))

  size_shows_loners(swappable, explanations)
  signatures_make_classes(twins, loners, evidence)
  singles_can_regroup(
    swappable,
    twins.values(),
    cause => is_loner(cause, explanations),
    (one, other) => can_swap(one, other, explanations),
    (one, other) => loners.has(one) and loners.has(other) and are_inseparable(one, other, evidence),
    (one, other) => look_alike(one, other, explanations, evidence),
  )
}

// Any of the causes that are alone in their classes can be put into new classes among themselves.
proof fn singles_can_regroup(
  classes: [List<Frozen<Cause>>],
  regrouped: [List<Frozen<Cause>>],
  is_single: fn(Frozen<Cause>) -> Bool,
  first: fn(Frozen<Cause>, Frozen<Cause>) -> Bool,
  second: fn(Frozen<Cause>, Frozen<Cause>) -> Bool,
  either: fn(Frozen<Cause>, Frozen<Cause>) -> Bool,
) {
  require are_classes(classes, first), are_classes(regrouped, second)
  require every group in classes {
    every cause in group { is_single(cause) == (group.size == 1) }
  }

  require every one: Frozen<Cause> {
    every other: Frozen<Cause> {
      (is_single(one) or not second(one, one))
        and either(one, other)
          == if is_single(one) { second(one, other) } else { first(one, other) }
    }
  }

  claim are_classes(classes.filter(causes => causes.size > 1) + regrouped, either)

  larger = classes.filter(causes => causes.size > 1)
  filter_keeps_apart(classes)
  prove every group in larger {
    every cause in group { not is_single(cause) }
  }

  prove every group in regrouped {
    every cause in group { is_single(cause) }
  }
}

proof fn loners_can_go(
  groups: [List<Frozen<Cause>>],
  explanations: [Explanation],
  evidence: Evidence,
) {
  require are_classes(groups, (one, other) => look_alike(one, other, explanations, evidence))
  claim are_alike_groups(groups.filter(causes => causes.size > 1), explanations, evidence)

  // Without this step the proof needs a long search, which an importer would have to repeat.
  filter_keeps_apart(groups)

  // The same goes for this one.
  prove every group in groups.filter(causes => causes.size > 1) {
    group.size >= 2 and group.all_distinct(cause => cause) and every one in group {
      every other in group { look_alike(one, other, explanations, evidence) }
    }
  }
}

proof fn lists_show_likeness(
  filled: Map<Frozen<Cause>, List<Size>>,
  explanations: [Explanation],
  one: Frozen<Cause>,
  other: Frozen<Cause>,
  key: [Size],
) {
  require shows_replacements(filled, explanations), filled.has(one), sorts_to(filled[one], key)
  claim can_swap(one, other, explanations) == (filled.has(other) and sorts_to(filled[other], key))

  if filled.has(other) {
    (list, its_list) = (filled[one], filled[other])
    prove (every number in list { its_list.has(number) }) == can_replace(one, other, explanations)
    prove (every number in its_list { list.has(number) }) == can_replace(other, one, explanations)
    if can_swap(one, other, explanations) { same_members_sort_alike(list, its_list, key) }
  }
}

proof fn same_members_sort_alike(one: [Size], other: [Size], sorted: [Size]) {
  require one.all_distinct(number => number),
    other.all_distinct(number => number),
    sorts_to(one, sorted)
  require (every number in one { other.has(number) }), every number in other { one.has(number) }
  claim sorts_to(other, sorted)

  prove is_permutation(one, other)
}

proof fn sorts_one_way(list: [Size], one: [Size], other: [Size]) {
  claim if sorts_to(list, one) and sorts_to(list, other) { one == other }
}

proof fn groups_are_from_table(
  groups: [List<Frozen<Cause>>],
  explanations: [Explanation],
  faults: Table,
  evidence: Evidence,
) {
  require are_from(explanations, faults), are_alike_groups(groups, explanations, evidence)
  claim every group in groups {
    every cause in group { faults.causes.has(cause) }
  }

  claim every group in groups { group.all_distinct(cause => cause.name) }
}

proof fn confirmed_are_left_out(
  sets: [Lookalikes],
  groups: [List<Frozen<Cause>>],
  explanations: [Explanation],
  faults: Table,
  evidence: Evidence,
) {
  require are_from(explanations, faults), are_alike_groups(groups, explanations, evidence)
  require every found in explanations { has_all_confirmed(found.causes, evidence) }
  require sets.size == groups.size
  require every at, set in sets { set.causes == groups[at].map(cause => cause.name) }
  claim name_none_confirmed(sets, evidence)

  prove every group in groups {
    every cause in group { not evidence.confirmed.has(cause.name) }
  } by {
    other = if group[0] == cause { group[1] } else { group[0] }
    prove other != cause and look_alike(cause, other, explanations, evidence)
    if can_swap(cause, other, explanations) {
      swapped_is_unconfirmed(cause, other, explanations, faults, evidence)
    }
  }
}

// Swapping a confirmed cause for another would make an explanation that lacks it.
proof fn swapped_is_unconfirmed(
  cause: Frozen<Cause>,
  other: Frozen<Cause>,
  explanations: [Explanation],
  faults: Table,
  evidence: Evidence,
) {
  require every found in explanations {
    is_in_table_order(found.causes, faults) and has_all_confirmed(found.causes, evidence)
  }

  require other != cause, can_swap(cause, other, explanations)
  claim not evidence.confirmed.has(cause.name)

  prove faults.causes.has(cause)
  prove any found in explanations { not found.causes.has(cause) }
}
