// Why findings are refused only when no group could respect them.

part of explain

spec fn show_possible(possible: [Bool], faults: Table, evidence: Evidence) -> Bool {
  possible.size == faults.causes.size
    and every row, cause in faults.causes { possible[row] == is_possible(cause, faults, evidence) }
}

spec fn possible_group(possible: [Bool], faults: Table) -> [Frozen<Cause>] {
  range_list(0, faults.causes.size)
    .filter(row => row < possible.size and possible[row])
    .map(row => faults.causes[row])
}

// All the possible causes together are a group with none cleared or ruled out.
proof fn possible_make_a_group(index: Index, faults: Table, evidence: Evidence, possible: [Bool]) {
  spec group = possible_group(possible, faults)

  require index.describes(faults.causes, evidence), are_possible(possible, index)

  claim every row, cause in faults.causes { group.has(cause) == possible[row] }
  claim group.size <= faults.causes.size and is_within(group, faults.causes)
  claim has_none_cleared(group, evidence) and nothing_ruled_out(group, evidence)

  prove every row, cause in faults.causes { group.has(cause) == possible[row] }
  rows = rows_of(group, faults)
  has_rows(group, faults)
  prove every row in 0..possible.size { rows.has(row) == possible[row] }
  prove index.is_viable(rows) and index.has_none_cleared(rows)
  viability_agrees(index, faults, evidence, rows, group)
}

proof fn possible_agree(index: Index, faults: Table, evidence: Evidence, possible: [Bool]) {
  require index.describes(faults.causes, evidence), are_possible(possible, index)
  claim show_possible(possible, faults, evidence)

  possible_make_a_group(index, faults, evidence, possible)

  prove every group: List<Frozen<Cause>> {
    if is_within(group, faults.causes)
        and has_none_cleared(group, evidence)
        and nothing_ruled_out(group, evidence) {
      every row, cause in faults.causes { possible[row] or not group.has(cause) }
    }
  } by {
    rows = rows_of(group, faults)
    has_rows(group, faults)
    viability_agrees(index, faults, evidence, rows, group)
    cleared_agree(index, faults, evidence, rows, group)
  }
}

proof fn only_contradictions_fit_no_size(
  index: Index,
  faults: Table,
  evidence: Evidence,
  possible: [Bool],
) {
  require is_index_of(index, faults, evidence), are_possible(possible, index)
  claim fits_some_size(faults, evidence)
    == every cause in faults.causes { not is_contradicted(cause, faults, evidence) }

  if every cause in faults.causes { not is_contradicted(cause, faults, evidence) } {
    possible_agree(index, faults, evidence, possible)
    possible_make_a_group(index, faults, evidence, possible)
    group = possible_group(possible, faults)
    confirmed_by_name(group, faults, evidence)
  }
}

proof fn reach_agrees(index: Index, faults: Table, evidence: Evidence, max_size: Int) {
  require is_index_of(index, faults, evidence)
  claim if index.is_out_of_reach(0, max_size) { not fits_in(faults, evidence, max_size) }

  prove every group: List<Frozen<Cause>> {
    if is_eligible(group, faults, evidence, max_size) { not index.is_out_of_reach(0, max_size) }
  } by {
    rows = rows_of(group, faults)
    has_rows(group, faults)
    eligibility_agrees(index, faults, evidence, rows, group)
  }
}

proof fn excuses_agree(
  index: Index,
  faults: Table,
  evidence: Evidence,
  possible: [Bool],
  symptom: Text,
) {
  require index.describes(faults.causes, evidence), show_possible(possible, faults, evidence)
  claim has_no_excuse(symptom, faults, evidence)
    == (evidence.absent.position(symptom) is some(number)
      and not any row in index.hiders[number] { possible[row] })
}

// Otherwise it could join the group of all the possible causes.
proof fn impossible_has_reason(
  index: Index,
  faults: Table,
  evidence: Evidence,
  possible: [Bool],
  row: Size,
) {
  require index.describes(faults.causes, evidence), are_possible(possible, index)
  require row < possible.size, not possible[row], index.suspects[row].finding != :cleared
  claim any symptom in faults.causes[row].always { has_no_excuse(symptom, faults, evidence) }

  cause = faults.causes[row]
  possible_agree(index, faults, evidence, possible)
  possible_make_a_group(index, faults, evidence, possible)
  if every symptom in cause.always { not has_no_excuse(symptom, faults, evidence) } {
    others = possible_group(possible, faults)
    group = faults.causes.filter(each => each == cause or others.has(each))
    prove is_excused(cause, others, evidence)
    prove nothing_ruled_out(group, evidence)
      and has_none_cleared(group, evidence)
      and group.has(cause)
  }
}

pub proof fn narrowing_adds_no_group(fewer: Table, faults: Table, evidence: Evidence) {
  require is_within(fewer.causes, faults.causes)
  claim if fits_some_size(fewer, evidence) { fits_some_size(faults, evidence) }
}
