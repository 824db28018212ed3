// Finds a table's explanations of some evidence.

part proofs/explain, proofs/refusals

import ./causes { Cause, Table }
import ./evidence { Evidence }
import ./explanation { Explanation, as_explanation, is_ranked, rank }
import ./index { Index }
import ./numbering { is_ascending, is_subset }
import ./possible { are_possible, possible_causes }
import ./proofs/common { filter_twice }
import ./refusals { Contradiction, SizeTooSmall }
import ./rules {
  explains_less, has_all_confirmed, has_none_cleared, has_source, is_excused, is_within,
  keeps_confirmed, nothing_ruled_out, nothing_to_spare,
}
import ./search

// The group has up to `max_size` of the table's causes, including each confirmed one, and none of
// them is ruled out or cleared.
pub spec fn is_eligible(
  group: [Frozen<Cause>],
  faults: Table,
  evidence: Evidence,
  max_size: Int,
) -> Bool {
  group.size <= max_size
    and is_within(group, faults.causes)
    and nothing_ruled_out(group, evidence)
    and has_none_cleared(group, evidence)
    and has_all_confirmed(group, evidence)
}

// The group is eligible, and no other that's eligible explains more of the present symptoms.
pub spec fn explains_most(
  group: [Frozen<Cause>],
  faults: Table,
  evidence: Evidence,
  max_size: Int,
) -> Bool {
  is_eligible(group, faults, evidence, max_size) and every other: List<Frozen<Cause>> {
    if is_eligible(other, faults, evidence, max_size) {
      explained_count(other, evidence) <= explained_count(group, evidence)
    }
  }
}

spec fn explained_count(group: [Frozen<Cause>], evidence: Evidence) -> Int {
  evidence.present.keys().count(symptom => has_source(group, symptom))
}

// Each group that explains the most, and has no cause to spare, is among the explanations.
pub spec fn misses_none(
  explanations: [Explanation],
  faults: Table,
  evidence: Evidence,
  max_size: Int,
) -> Bool {
  every group: List<Frozen<Cause>> {
    if explains_most(group, faults, evidence, max_size) and nothing_to_spare(group, evidence) {
      any found in explanations { have_same_causes(found.causes, group) }
    }
  }
}

pub spec fn repeats_none(explanations: [Explanation]) -> Bool {
  every at, later in explanations {
    every earlier in explanations[..at] { not have_same_causes(earlier.causes, later.causes) }
  }
}

pub spec fn have_same_causes(one: [Frozen<Cause>], other: [Frozen<Cause>]) -> Bool {
  is_within(one, other) and is_within(other, one)
}

// The group has only the table's causes, each once, and in the table's order.
pub spec fn is_in_table_order(group: [Frozen<Cause>], faults: Table) -> Bool {
  group == faults.causes.filter(cause => group.has(cause))
}

// The explanations all come from this table, and differ.
pub spec fn are_from(explanations: [Explanation], faults: Table) -> Bool {
  repeats_none(explanations)
    and every found in explanations { is_in_table_order(found.causes, faults) }
}

// Some group of up to this size respects the findings, with no cause ruled out.
pub spec fn fits_in(faults: Table, evidence: Evidence, max_size: Int) -> Bool {
  any group: List<Frozen<Cause>> { is_eligible(group, faults, evidence, max_size) }
}

pub spec fn fits_some_size(faults: Table, evidence: Evidence) -> Bool {
  any group: List<Frozen<Cause>> { is_eligible(group, faults, evidence, group.size) }
}

// The cause is in some group of uncleared causes, of any size, with none ruled out.
spec fn is_possible(cause: Frozen<Cause>, faults: Table, evidence: Evidence) -> Bool {
  any group: List<Frozen<Cause>> {
    group.has(cause)
      and is_within(group, faults.causes)
      and has_none_cleared(group, evidence)
      and nothing_ruled_out(group, evidence)
  }
}

// The symptom is absent, and no possible cause hides it.
spec fn has_no_excuse(symptom: Str, faults: Table, evidence: Evidence) -> Bool {
  evidence.absent.has(symptom) and not any hider in faults.causes {
    hider.hides.has(symptom) and is_possible(hider, faults, evidence)
  }
}

spec fn is_contradicted(cause: Frozen<Cause>, faults: Table, evidence: Evidence) -> Bool {
  evidence.confirmed.has(cause.name) and not is_possible(cause, faults, evidence)
}

// It names the first confirmed cause that isn't possible, and its first symptom that has no excuse.
pub spec fn is_first_contradiction(
  found: Contradiction,
  faults: Table,
  evidence: Evidence,
) -> Bool {
  faults.causes.first_where(each => is_contradicted(each, faults, evidence)) is some(cause)
    and found.cause == cause.name
    and found.symptom == cause.always.first_where(each => has_no_excuse(each, faults, evidence))
}

// Returns them ranked.
pub fn find_explanations(
  faults: Table,
  evidence: Frozen<Evidence>,
  max_size: Size,
) -> List<Explanation> {
  proved require faults.cause_names.has_all(evidence.confirmed)
  claim terminates
  claim if fails Contradiction(found) {
    not fits_some_size(faults, evidence.value)
      and is_first_contradiction(found, faults, evidence.value)
  }

  claim if fails SizeTooSmall(found) {
    fits_some_size(faults, evidence.value)
      and not fits_in(faults, evidence.value, max_size)
      and found.max_size == max_size
  }

  claim if succeeds {
    not result.is_empty() and is_ranked(result) and repeats_none(result)
  }

  claim if succeeds { misses_none(result, faults, evidence.value, max_size) }
  claim if succeeds {
    every found in result {
      identical(found.evidence, evidence)
        and is_in_table_order(found.causes, faults)
        and explains_most(found.causes, faults, evidence.value, max_size)
    }
  }

  (numbered, possible) = screen_findings(faults, evidence.value)
  spec index = numbered
  answers = search.answers(numbered, possible, max_size)
  proof reach_agrees(index, faults, evidence.value, max_size)
  if answers.is_empty() { fail SizeTooSmall { max_size } }

  var explanations = List<Explanation>()
  for at, rows in answers {
    invariant every found in explanations {
      identical(found.evidence, evidence)
        and is_in_table_order(found.causes, faults)
        and explains_most(found.causes, faults, evidence.value, max_size)
        and any earlier in answers[..at] { are_rows_of(earlier, found.causes, faults) }
    }

    invariant every earlier in answers[..at] {
      any found in explanations { are_rows_of(earlier, found.causes, faults) }
    }

    group = rows.map(row => faults.causes[row])
    proof picking_keeps_order(rows, group, faults)
    proof best_agrees(index, faults, evidence.value, max_size, rows, group)
    proof answer_agrees(index, faults, evidence.value, max_size, rows, group)
    prove every earlier in answers[..at] { not are_rows_of(earlier, group, faults) } by {
      rows_are_unique(earlier, rows, group, faults)
    }

    explanations.push(as_explanation(group, evidence))
  }

  proof answers_are_all(index, faults, evidence.value, max_size, explanations)
  rank(edit explanations)
  proof order_makes_unique(explanations, faults)
  explanations
}

// Refuses the findings unless some group, of any size, respects them. It returns what it worked out
// on the way, which is the table in numbers, and whether each cause is possible.
pub fn screen_findings(faults: Table, evidence: Evidence) -> (Index, List<Bool>)
    fails Contradiction {
  proved require faults.cause_names.has_all(evidence.confirmed)
  claim terminates
  claim succeeds == fits_some_size(faults, evidence)
  claim if fails Contradiction(found) { is_first_contradiction(found, faults, evidence) }
  claim if succeeds {
    result.0.describes(faults.causes, evidence) and are_possible(result.1, result.0)
  }

  index = Index(faults.causes, evidence)
  possible = possible_causes(index)
  proof only_contradictions_fit_no_size(index, faults, evidence, possible)
  if first_contradiction(faults, evidence, index, possible) is some(found) { fail found }
  (index, possible)
}

fn first_contradiction(
  faults: Table,
  evidence: Evidence,
  index: Index,
  possible: [Bool],
) -> Contradiction? {
  proved require index.describes(faults.causes, evidence) and are_possible(possible, index)
  claim (result is none)
    == every cause in faults.causes { not is_contradicted(cause, faults, evidence) }
  claim if result is some(found) { is_first_contradiction(found, faults, evidence) }

  proof possible_agree(index, faults, evidence, possible)
  for row, cause in faults.causes {
    if index.suspects[row].finding != :confirmed or possible[row] { continue }
    symptom = cause.always.first_where(each => {
      proof excuses_agree(index, faults, evidence, possible, each)
      evidence.absent.position(each) is some(number)
        and not index.hiders[number].any(hider => possible[hider])
    }) else {
      // The claims would allow a panic, so this shows that there's none here.
      prove false by {
        impossible_has_reason(index, faults, evidence, possible, row)
      }

      panic("an impossible cause lacks a symptom that no possible one hides")
    }

    return Contradiction { cause: cause.name, symptom }
  }

  none
}
