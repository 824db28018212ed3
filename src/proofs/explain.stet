// Why the search's rows and numbers say the same as the rules' causes and names.

part of explain

// The index has no row for a confirmed cause that the table lacks, so there mustn't be one.
spec fn is_index_of(index: Index, faults: Table, evidence: Evidence) -> Bool {
  index.describes(faults.causes, evidence) and faults.cause_names.has_all(evidence.confirmed)
}

// These are the group's rows in the table, in order.
spec fn are_rows_of(rows: [Size], group: [Frozen<Cause>], faults: Table) -> Bool {
  is_ascending(rows) and stand_for(rows, group, faults)
}

// The same, but in any order, and perhaps with repeats.
spec fn stand_for(rows: [Size], group: [Frozen<Cause>], faults: Table) -> Bool {
  is_within(group, faults.causes)
    and (every row in rows { row < faults.causes.size })
    and every row, cause in faults.causes { rows.has(row) == group.has(cause) }
}

spec fn rows_of(group: [Frozen<Cause>], faults: Table) -> [Size] {
  range_list(0, faults.causes.size)
    .filter(row => group.has(faults.causes[row]))
    .map(row => Size(row))
}

proof fn has_rows(group: [Frozen<Cause>], faults: Table) {
  require is_within(group, faults.causes)
  claim are_rows_of(rows_of(group, faults), group, faults)
    and rows_of(group, faults).size <= group.size

  rows = rows_of(group, faults)
  prove are_rows_of(rows, group, faults)
  pigeonhole(rows, row => faults.causes[row], group)
}

proof fn rows_are_unique(one: [Size], other: [Size], group: [Frozen<Cause>], faults: Table) {
  claim if are_rows_of(one, group, faults) and are_rows_of(other, group, faults) { one == other }

  if are_rows_of(one, group, faults) and are_rows_of(other, group, faults) {
    prove every row in one { other.has(row) } by { prove group.has(faults.causes[row]) }
    prove every row in other { one.has(row) } by { prove group.has(faults.causes[row]) }
    same_members_sorted(one, other, (a, b) => a < b)
  }
}

proof fn picking_keeps_order(rows: [Size], group: [Frozen<Cause>], faults: Table) {
  require is_ascending(rows), (every row in rows { row < faults.causes.size })
  require group == rows.map(row => faults.causes[row])
  claim are_rows_of(rows, group, faults) and is_in_table_order(group, faults)
  claim group.all_distinct(cause => cause.name)

  has_rows(group, faults)
  rows_are_unique(rows, rows_of(group, faults), group, faults)
  filter_by_rows(faults.causes, cause => group.has(cause))
}

proof fn filter_by_rows(causes: [Frozen<Cause>], keep: fn(Frozen<Cause>) -> Bool) {
  claim causes.filter(keep)
    == range_list(0, causes.size).filter(row => keep(causes[row])).map(row => causes[row])

  if not causes.is_empty() {
    last = causes.size - 1
    rest = causes[..last]
    filter_by_rows(rest, keep)
    filter_same(range_list(0, last), row => keep(rest[row]), row => keep(causes[row]))
    kept = range_list(0, last).filter(row => keep(causes[row]))
    prove kept.map(row => rest[row]) == kept.map(row => causes[row])
  }
}

proof fn viability_agrees(
  index: Index,
  faults: Table,
  evidence: Evidence,
  rows: [Size],
  group: [Frozen<Cause>],
) {
  require index.describes(faults.causes, evidence), stand_for(rows, group, faults)
  claim index.is_viable(rows) == nothing_ruled_out(group, evidence)

  absent = evidence.absent.keys()
  prove every row in rows {
    every number, symptom in absent {
      index.masks(rows, row, number) == any other in group {
        other.name != faults.causes[row].name and other.hides.has(symptom)
      }
    }
  }

  if index.is_viable(rows) {
    prove every row in rows { is_excused(faults.causes[row], group, evidence) } by {
      prove every symptom in faults.causes[row].always {
        if evidence.absent.has(symptom) {
          any other in group {
            other.name != faults.causes[row].name and other.hides.has(symptom)
          }
        }
      } by {
        if absent.find(symptom) is some(number) { prove index.suspects[row].lacks.has(number) }
      }
    }
  } else if nothing_ruled_out(group, evidence) {
    prove every row in rows {
      every number in index.suspects[row].lacks { index.masks(rows, row, number) }
    } by {
      prove is_excused(faults.causes[row], group, evidence)
      prove faults.causes[row].always.has(absent[number]) and evidence.absent.has(absent[number])
    }
  }
}

proof fn cleared_agree(
  index: Index,
  faults: Table,
  evidence: Evidence,
  rows: [Size],
  group: [Frozen<Cause>],
) {
  require index.describes(faults.causes, evidence), stand_for(rows, group, faults)
  claim index.has_none_cleared(rows) == has_none_cleared(group, evidence)
}

proof fn confirmed_by_name(group: [Frozen<Cause>], faults: Table, evidence: Evidence) {
  require is_within(group, faults.causes), faults.cause_names.has_all(evidence.confirmed)
  claim has_all_confirmed(group, evidence) == keeps_confirmed(group, faults.causes, evidence)
}

proof fn eligibility_agrees(
  index: Index,
  faults: Table,
  evidence: Evidence,
  rows: [Size],
  group: [Frozen<Cause>],
) {
  require is_index_of(index, faults, evidence), stand_for(rows, group, faults)
  claim index.allows(rows) == is_eligible(group, faults, evidence, group.size)

  viability_agrees(index, faults, evidence, rows, group)
}

proof fn coverage_agrees(
  index: Index,
  faults: Table,
  evidence: Evidence,
  rows: [Size],
  group: [Frozen<Cause>],
) {
  require index.describes(faults.causes, evidence), stand_for(rows, group, faults)
  claim index.coverage(rows) == explained_count(group, evidence)

  prove every number, symptom in evidence.present.keys() {
    index.covers(rows, number) == has_source(group, symptom)
  }
}

proof fn best_agrees(
  index: Index,
  faults: Table,
  evidence: Evidence,
  max_size: Int,
  rows: [Size],
  group: [Frozen<Cause>],
) {
  require is_index_of(index, faults, evidence),
    are_rows_of(rows, group, faults),
    rows.size <= group.size <= max_size
  claim index.is_best(rows, max_size) == explains_most(group, faults, evidence, max_size)

  coverage_agrees(index, faults, evidence, rows, group)
  if index.is_best(rows, max_size) {
    prove every other: List<Frozen<Cause>> {
      if is_eligible(other, faults, evidence, max_size) {
        explained_count(other, evidence) <= explained_count(group, evidence)
      }
    } by {
      other_rows = rows_of(other, faults)
      has_rows(other, faults)
      eligibility_agrees(index, faults, evidence, other_rows, other)
    }
  } else if explains_most(group, faults, evidence, max_size) {
    prove every other_rows: List<Size> {
      if index.meets(other_rows, 0, max_size) { index.coverage(other_rows) <= index.coverage(rows) }
    } by {
      other = other_rows.map(row => faults.causes[row])
      eligibility_agrees(index, faults, evidence, other_rows, other)
    }
  }
}

proof fn part_explains_less(fewer: [Frozen<Cause>], group: [Frozen<Cause>], evidence: Evidence) {
  require is_within(fewer, group)
  claim explains_less(fewer, group, evidence)
    == (explained_count(fewer, evidence) < explained_count(group, evidence))
}

proof fn answer_agrees(
  index: Index,
  faults: Table,
  evidence: Evidence,
  max_size: Int,
  rows: [Size],
  group: [Frozen<Cause>],
) {
  require is_index_of(index, faults, evidence),
    are_rows_of(rows, group, faults),
    index.is_best(rows, max_size)
  claim index.is_answer(rows, max_size) == nothing_to_spare(group, evidence)

  coverage_agrees(index, faults, evidence, rows, group)
  eligibility_agrees(index, faults, evidence, rows, group)
  if index.is_answer(rows, max_size) {
    prove every fewer: List<Frozen<Cause>> {
      if is_within(fewer, group)
          and not is_within(group, fewer)
          and keeps_confirmed(fewer, group, evidence)
          and nothing_ruled_out(fewer, evidence) {
        explains_less(fewer, group, evidence)
      }
    } by {
      fewer_rows = rows_of(fewer, faults)
      has_rows(fewer, faults)
      prove is_eligible(fewer, faults, evidence, fewer.size)
      eligibility_agrees(index, faults, evidence, fewer_rows, fewer)
      coverage_agrees(index, faults, evidence, fewer_rows, fewer)
      prove is_subset(fewer_rows, rows) and not is_subset(rows, fewer_rows)
      prove index.coverage(fewer_rows) < index.coverage(rows)
      part_explains_less(fewer, group, evidence)
    }
  } else if nothing_to_spare(group, evidence) {
    prove every fewer_rows: List<Size> {
      if is_subset(fewer_rows, rows)
          and not is_subset(rows, fewer_rows)
          and index.allows(fewer_rows) {
        index.coverage(fewer_rows) < index.coverage(rows)
      }
    } by {
      fewer = fewer_rows.map(row => faults.causes[row])
      prove stand_for(fewer_rows, fewer, faults)
      eligibility_agrees(index, faults, evidence, fewer_rows, fewer)
      coverage_agrees(index, faults, evidence, fewer_rows, fewer)
      prove is_within(fewer, group) and not is_within(group, fewer)
      confirmed_by_name(fewer, faults, evidence)
      prove keeps_confirmed(fewer, group, evidence)
      prove explains_less(fewer, group, evidence)
      part_explains_less(fewer, group, evidence)
    }
  }
}

proof fn answers_are_all(
  index: Index,
  faults: Table,
  evidence: Evidence,
  max_size: Int,
  explanations: [Explanation],
) {
  require is_index_of(index, faults, evidence)
  require every rows: List<Size> {
    if index.is_answer(rows, max_size) {
      any found in explanations { are_rows_of(rows, found.causes, faults) }
    }
  }

  claim misses_none(explanations, faults, evidence, max_size)

  prove every group: List<Frozen<Cause>> {
    if explains_most(group, faults, evidence, max_size) and nothing_to_spare(group, evidence) {
      any found in explanations { have_same_causes(found.causes, group) }
    }
  } by {
    rows = rows_of(group, faults)
    has_rows(group, faults)
    best_agrees(index, faults, evidence, max_size, rows, group)
    answer_agrees(index, faults, evidence, max_size, rows, group)
    prove any found in explanations { are_rows_of(rows, found.causes, faults) }
  }
}

// A set of causes can only be listed one way, so different lists are different sets.
proof fn order_makes_unique(explanations: [Explanation], faults: Table) {
  require explanations.all_distinct(found => found.causes)
  require every found in explanations { is_in_table_order(found.causes, faults) }
  claim repeats_none(explanations)

  prove every one in explanations {
    every other in explanations {
      if have_same_causes(one.causes, other.causes) { one.causes == other.causes }
    }
  } by {
    filter_same(faults.causes, cause => one.causes.has(cause), cause => other.causes.has(cause))
  }
}

pub proof fn narrowing_keeps_order(fewer: Table, faults: Table) {
  require is_in_table_order(fewer.causes, faults)
  claim every group: List<Frozen<Cause>> {
    if is_in_table_order(group, fewer) { is_in_table_order(group, faults) }
  } by {
    filter_twice(faults.causes, cause => fewer.causes.has(cause), cause => group.has(cause))
  }
}
