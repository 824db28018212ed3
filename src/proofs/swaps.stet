// Why causes that have the same niche are just those that can swap.

part of swaps

spec fn others_in(rows: [Size], row: Size) -> [Size] { rows.filter(other => other != row) }

spec fn fills(row: Size, vacancy: [Size], groups: [List<Size>]) -> Bool {
  any rows in groups { rows.has(row) and others_in(rows, row) == vacancy }
}

// Every vacancy that the row fills in these groups is among `all`, and these are their positions.
spec fn are_filled(positions: [Size], row: Size, groups: [List<Size>], all: [List<Size>]) -> Bool {
  (every position in positions { position < all.size and fills(row, all[position], groups) })
    and every rows in groups {
      if rows.has(row) {
        any position in positions { all[position] == others_in(rows, row) }
      }
    }
}

proof fn positions_stay(
  positions: [Size],
  row: Size,
  groups: [List<Size>],
  before: [List<Size>],
  all: [List<Size>],
) {
  require are_filled(positions, row, groups, before), before.is_prefix_of(all)
  claim are_filled(positions, row, groups, all)
}

spec fn is_only_source(row: Size, symptom: Size, groups: [List<Size>], index: Index) -> Bool {
  index.explains(row, symptom) and any rows in groups {
    rows.has(row) and not index.covers(others_in(rows, row), symptom)
  }
}

spec fn is_niche(
  niche: Niche,
  row: Size,
  groups: [List<Size>],
  all: [List<Size>],
  index: Index,
) -> Bool {
  is_ascending(niche.vacancies)
    and is_ascending(niche.symptoms)
    and are_filled(niche.vacancies, row, groups, all)
    and every symptom: Size {
      niche.symptoms.has(symptom) == is_only_source(row, symptom, groups, index)
    }
}

spec fn fills_all_of(substitute: Size, out: Size, groups: [List<Size>]) -> Bool {
  every rows in groups {
    if rows.has(out) { fills(substitute, others_in(rows, out), groups) }
  }
}

spec fn share_niche(one: Size, other: Size, groups: [List<Size>], index: Index) -> Bool {
  fills_all_of(one, other, groups) and fills_all_of(other, one, groups) and every symptom: Size {
    is_only_source(one, symptom, groups, index) == is_only_source(other, symptom, groups, index)
  }
}

proof fn positions_show_vacancies(
  positions: [Size],
  out: Size,
  its_positions: [Size],
  substitute: Size,
  groups: [List<Size>],
  all: [List<Size>],
) {
  require all.all_distinct(vacancy => vacancy)
  require are_filled(positions, out, groups, all),
    are_filled(its_positions, substitute, groups, all)
  claim is_subset(positions, its_positions) == fills_all_of(substitute, out, groups)
}

proof fn equal_niches_are_shared(
  niche: Niche,
  one: Size,
  its_niche: Niche,
  other: Size,
  groups: [List<Size>],
  all: [List<Size>],
  index: Index,
) {
  require all.all_distinct(vacancy => vacancy)
  require is_niche(niche, one, groups, all, index), is_niche(its_niche, other, groups, all, index)
  claim (niche == its_niche) == share_niche(one, other, groups, index)

  positions_show_vacancies(its_niche.vacancies, other, niche.vacancies, one, groups, all)
  if share_niche(one, other, groups, index) {
    same_members_sorted(niche.vacancies, its_niche.vacancies, (a, b) => a < b)
    same_members_sorted(niche.symptoms, its_niche.symptoms, (a, b) => a < b)
  }
}

spec fn cover_alike(rows: [Size], swapped: [Size], index: Index) -> Bool {
  every symptom: Size {
    index.covers(rows, symptom) == index.covers(swapped, symptom)
  }
}

spec fn is_row_swap(
  rows: [Size],
  out: Size,
  swapped: [Size],
  substitute: Size,
  index: Index,
) -> Bool {
  swapped.has(substitute)
    and others_in(rows, out) == others_in(swapped, substitute)
    and cover_alike(rows, swapped, index)
}

spec fn can_replace_row(out: Size, substitute: Size, groups: [List<Size>], index: Index) -> Bool {
  every rows in groups {
    if rows.has(out) {
      any swapped in groups { is_row_swap(rows, out, swapped, substitute, index) }
    }
  }
}

// Beside the same others, two causes can only make a difference to what those don't explain.
proof fn sharing_allows_replacing(out: Size, substitute: Size, groups: [List<Size>], index: Index) {
  require share_niche(out, substitute, groups, index)
  claim can_replace_row(out, substitute, groups, index)

  prove every rows in groups {
    every swapped in groups {
      if rows.has(out)
          and swapped.has(substitute)
          and others_in(rows, out) == others_in(swapped, substitute) {
        cover_alike(rows, swapped, index)
      }
    }
  } by {
    // If one cause explains such a symptom, it's in their niche, so the other explains it too.
    prove every symptom: Size {
      if not index.covers(others_in(rows, out), symptom) {
        index.explains(out, symptom) == index.explains(substitute, symptom)
      }
    }
  }
}

proof fn replacing_takes_over(out: Size, substitute: Size, groups: [List<Size>], index: Index) {
  require can_replace_row(out, substitute, groups, index)
  claim fills_all_of(substitute, out, groups)
  claim every symptom: Size {
    if is_only_source(out, symptom, groups, index) {
      is_only_source(substitute, symptom, groups, index)
    }
  }
}

proof fn others_agree(
  rows: [Size],
  group: [Frozen<Cause>],
  row: Size,
  causes: [Frozen<Cause>],
  faults: Table,
) {
  require causes.all_distinct(cause => cause.name), row < causes.size
  require pick_out(rows, group, causes), is_in_table_order(group, faults)
  claim rows.has(row) == group.has(causes[row])
  claim pick_out(others_in(rows, row), group.filter(cause => cause != causes[row]), causes)
  claim is_in_table_order(group.filter(cause => cause != causes[row]), faults)

  out = causes[row]
  filter_twice(faults.causes, cause => group.has(cause), cause => cause != out)
  others_are_picked(rows, group, row, causes)
}

proof fn others_are_picked(
  rows: [Size],
  group: [Frozen<Cause>],
  row: Size,
  causes: [Frozen<Cause>],
) {
  require causes.all_distinct(cause => cause.name), row < causes.size, pick_out(rows, group, causes)
  claim pick_out(others_in(rows, row), group.filter(cause => cause != causes[row]), causes)

  if not rows.is_empty() {
    others_are_picked(rows[..rows.size - 1], group[..rows.size - 1], row, causes)
  }
}

// A set of causes can only be listed one way.
proof fn rows_tell_causes(
  rows: [Size],
  group: [Frozen<Cause>],
  its_rows: [Size],
  other: [Frozen<Cause>],
  causes: [Frozen<Cause>],
  faults: Table,
) {
  require causes.all_distinct(cause => cause.name)
  require pick_out(rows, group, causes), is_in_table_order(group, faults)
  require pick_out(its_rows, other, causes), is_in_table_order(other, faults)
  claim (rows == its_rows) == have_same_causes(group, other)

  if have_same_causes(group, other) {
    filter_same(faults.causes, cause => group.has(cause), cause => other.has(cause))
  }
}

proof fn covering_agrees(
  rows: [Size],
  group: [Frozen<Cause>],
  its_rows: [Size],
  other: [Frozen<Cause>],
  causes: [Frozen<Cause>],
  index: Index,
  evidence: Evidence,
) {
  require index.describes(causes, evidence),
    pick_out(rows, group, causes),
    pick_out(its_rows, other, causes)
  claim cover_alike(rows, its_rows, index)
    == (left_unexplained(group, evidence) == left_unexplained(other, evidence))

  sources_agree(rows, group, causes, index, evidence.present, evidence.absent)
  sources_agree(its_rows, other, causes, index, evidence.present, evidence.absent)
  present = evidence.present.keys()
  if cover_alike(rows, its_rows, index) {
    filter_same(
      present,
      symptom => not has_source(group, symptom),
      symptom => not has_source(other, symptom),
    )
  }
}

// The roster and the index stand for these explanations, which all carry this evidence.
spec fn are_numbered(
  explanations: [Explanation],
  roster: Roster,
  index: Index,
  faults: Table,
  evidence: Evidence,
) -> Bool {
  roster.describes(explanations)
    and index.describes(roster.causes, evidence)
    and every found in explanations {
      is_in_table_order(found.causes, faults) and identical(found.evidence.value, evidence)
    }
}

proof fn swap_agrees(
  rows: [Size],
  found: Explanation,
  out: Size,
  its_rows: [Size],
  swapped: Explanation,
  substitute: Size,
  causes: [Frozen<Cause>],
  index: Index,
  faults: Table,
  evidence: Evidence,
) {
  require causes.all_distinct(cause => cause.name), index.describes(causes, evidence)
  require out < causes.size, substitute < causes.size
  require pick_out(rows, found.causes, causes), is_in_table_order(found.causes, faults)
  require pick_out(its_rows, swapped.causes, causes), is_in_table_order(swapped.causes, faults)
  require identical(found.evidence.value, evidence), identical(swapped.evidence.value, evidence)
  claim is_row_swap(rows, out, its_rows, substitute, index)
    == is_swap(found, causes[out], swapped, causes[substitute])

  others_agree(rows, found.causes, out, causes, faults)
  others_agree(its_rows, swapped.causes, substitute, causes, faults)
  rows_tell_causes(
    others_in(rows, out),
    found.causes.filter(cause => cause != causes[out]),
    others_in(its_rows, substitute),
    swapped.causes.filter(cause => cause != causes[substitute]),
    causes,
    faults,
  )
  covering_agrees(rows, found.causes, its_rows, swapped.causes, causes, index, evidence)
}

proof fn replacing_agrees(
  out: Size,
  substitute: Size,
  explanations: [Explanation],
  roster: Roster,
  index: Index,
  faults: Table,
  evidence: Evidence,
) {
  spec (causes, groups) = (roster.causes, roster.groups)

  require are_numbered(explanations, roster, index, faults, evidence),
    out < causes.size,
    substitute < causes.size

  claim can_replace_row(out, substitute, groups, index)
    == can_replace(causes[out], causes[substitute], explanations)

  prove every at, found in explanations {
    groups[at].has(out) == found.causes.has(causes[out])
  } by {
    others_agree(groups[at], found.causes, out, causes, faults)
  }

  prove every at, found in explanations {
    (any rows in groups { is_row_swap(groups[at], out, rows, substitute, index) })
      == any swapped in explanations { is_swap(found, causes[out], swapped, causes[substitute]) }
  } by {
    prove every its_at, swapped in explanations {
      is_row_swap(groups[at], out, groups[its_at], substitute, index)
        == is_swap(found, causes[out], swapped, causes[substitute])
    } by {
      swap_agrees(
        groups[at],
        found,
        out,
        groups[its_at],
        swapped,
        substitute,
        causes,
        index,
        faults,
        evidence,
      )
    }
  }
}

proof fn sharing_is_swapping(
  one: Size,
  other: Size,
  explanations: [Explanation],
  roster: Roster,
  index: Index,
  faults: Table,
  evidence: Evidence,
) {
  spec (causes, groups) = (roster.causes, roster.groups)

  require are_numbered(explanations, roster, index, faults, evidence),
    one < causes.size,
    other < causes.size

  claim share_niche(one, other, groups, index) == can_swap(causes[one], causes[other], explanations)

  replacing_agrees(one, other, explanations, roster, index, faults, evidence)
  replacing_agrees(other, one, explanations, roster, index, faults, evidence)
  if share_niche(one, other, groups, index) {
    sharing_allows_replacing(one, other, groups, index)
    sharing_allows_replacing(other, one, groups, index)
  } else if can_swap(causes[one], causes[other], explanations) {
    replacing_takes_over(one, other, groups, index)
    replacing_takes_over(other, one, groups, index)
  }
}

// Each cause whose niche is known is listed once, under that niche.
spec fn is_by_niche(
  alike: Map<Niche, List<Frozen<Cause>>>,
  niches: [Niche],
  causes: [Frozen<Cause>],
) -> Bool {
  niches.size <= causes.size
    and (every row, niche in niches { alike.has(niche) and alike[niche].has(causes[row]) })
    and every key, set in alike {
      set.all_distinct(cause => cause) and every cause in set {
        any row, niche in niches { niche == key and causes[row] == cause }
      }
    }
}

proof fn niches_make_sets(
  alike: Map<Niche, List<Frozen<Cause>>>,
  niches: [Niche],
  causes: [Frozen<Cause>],
  are_related: fn(Frozen<Cause>, Frozen<Cause>) -> Bool,
) {
  require is_by_niche(alike, niches, causes),
    niches.size == causes.size,
    causes.all_distinct(cause => cause.name)
  require every row, one in causes {
    every its_row, other in causes { are_related(one, other) == (niches[row] == niches[its_row]) }
  }

  require every one: Frozen<Cause> {
    every other: Frozen<Cause> {
      if are_related(one, other) { causes.has(one) and causes.has(other) }
    }
  }

  claim are_sets_by(alike.values(), are_related)

  prove every key, set in alike {
    every row, cause in causes { set.has(cause) == (niches[row] == key) }
  }

  prove every _, set in alike {
    every one in set {
      every other: Frozen<Cause> { set.has(other) == are_related(one, other) }
    }
  }

  prove every key, set in alike {
    every other_key, other_set in alike {
      every cause in set {
        if other_set.has(cause) { key == other_key }
      }
    }
  }
}

proof fn niches_show_swaps(
  alike: Map<Niche, List<Frozen<Cause>>>,
  niches: [Niche],
  all: Set<List<Size>>,
  explanations: [Explanation],
  roster: Roster,
  index: Index,
  faults: Table,
  evidence: Evidence,
) {
  require are_numbered(explanations, roster, index, faults, evidence)
  require is_by_niche(alike, niches, roster.causes), niches.size == roster.causes.size
  require every row, niche in niches { is_niche(niche, row, roster.groups, all.keys(), index) }
  claim are_sets_by(alike.values(), (one, other) => can_swap(one, other, explanations))

  prove every row, niche in niches {
    every its_row, its_niche in niches {
      (niche == its_niche) == share_niche(row, its_row, roster.groups, index)
    }
  } by {
    equal_niches_are_shared(niche, row, its_niche, its_row, roster.groups, all.keys(), index)
  }

  prove every row, one in roster.causes {
    every its_row, other in roster.causes {
      share_niche(row, its_row, roster.groups, index) == can_swap(one, other, explanations)
    }
  } by {
    sharing_is_swapping(row, its_row, explanations, roster, index, faults, evidence)
  }

  prove every cause: Frozen<Cause> {
    if is_named(cause, explanations) { roster.causes.has(cause) }
  }

  niches_make_sets(alike, niches, roster.causes, (one, other) => can_swap(one, other, explanations))
}
