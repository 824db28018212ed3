// Finds the smallest sets of causes that explain some symptoms, from a table of what each cause
// produces and hides.

pub module

import ./src/causes { narrowed }
import ./src/checks { are_checks_for, separating_checks }
import ./src/evidence
import ./src/explain {
  explains_most, find_explanations, fits_in, fits_some_size, is_first_contradiction,
  is_in_table_order, misses_none, narrowing_adds_no_group, narrowing_keeps_order, repeats_none,
  screen_findings,
}
import ./src/explanation { is_ranked }
import ./src/inspections { are_inspections_for, next_inspections }
import ./src/lookalikes { are_described, are_lookalikes, find_lookalikes, name_none_confirmed }
import ./src/refusals {
  is_unknown_cause, is_unknown_symptom, knows_names, knows_symptoms, lacks_only_causes,
  refuse_unknown_names,
}

pub type Cause = causes.Cause
pub type Table = causes.Table
pub type TableError = causes.TableError

pub type Evidence = evidence.Evidence
pub type Status = evidence.Status
pub type Finding = evidence.Finding

pub type Explanation = explanation.Explanation
pub type Role = explanation.Role
pub type Prediction = explanation.Prediction
pub type Check = checks.Check
pub type Inspection = inspections.Inspection
pub type Lookalikes = lookalikes.Lookalikes

pub type UnknownSymptom = refusals.UnknownSymptom
pub type UnknownCause = refusals.UnknownCause
pub type Contradiction = refusals.Contradiction
pub type RarityTooLow = refusals.RarityTooLow
pub type SizeTooSmall = refusals.SizeTooSmall

// There's always at least one explanation, though it has no causes if nothing is confirmed and
// nothing can be explained.
pub type Diagnosis {
  pub readonly explanations: List<Explanation>,
  evidence: Frozen<Evidence>,
  // The table's, since its order breaks ties between inspections.
  causes: List<Frozen<Cause>>,
  faults: ProofOnly<Table>,
}
  claim @causes == @faults.causes
  claim not @explanations.is_empty() and is_ranked(@explanations) and repeats_none(@explanations)
  claim every found in @explanations { identical(found.evidence, @evidence) }
  claim every found in @explanations { is_in_table_order(found.causes, @faults) }
  claim every found in @explanations { respects_findings(found, @evidence.value) }

// Finds every explanation of up to `max_size` causes that accounts for all the present symptoms, or
// if there's none, every one that accounts for as many as possible. Each has all the confirmed
// causes, and none that's cleared.
pub fn diagnose(faults: Table, evidence: Evidence, max_size: Size) -> Diagnosis
    fails UnknownSymptom | UnknownCause | Contradiction | SizeTooSmall {
  claim terminates
  claim (fails UnknownSymptom) == not knows_symptoms(faults, evidence)
  claim (fails UnknownCause) == lacks_only_causes(faults, evidence)
  claim if fails UnknownSymptom { name } { is_unknown_symptom(name, faults, evidence) }
  claim if fails UnknownCause { name } { is_unknown_cause(name, faults, evidence) }

  // Findings are a contradiction only if no size would do, and are refused only if this one won't.
  claim (fails Contradiction)
    == (knows_names(faults, evidence) and not fits_some_size(faults, evidence))
  claim if fails Contradiction(found) { is_first_contradiction(found, faults, evidence) }
  claim if fails SizeTooSmall(found) { found.max_size == max_size }
  claim succeeds == (knows_names(faults, evidence) and fits_in(faults, evidence, max_size))

  // So the claims on Diagnosis and Explanation are about this table, and this evidence.
  claim if succeeds { identical(result.faults, faults) }
  claim if succeeds {
    every found in result.explanations { is_drawn_from(found, faults, evidence, max_size) }
  }

  // Each explanation explains as much as any group could, and none is missed.
  claim if succeeds {
    every found in result.explanations { explains_most(found.causes, faults, evidence, max_size) }
  }

  claim if succeeds { misses_none(result.explanations, faults, evidence, max_size) }

  refuse_unknown_names(faults, evidence)
  shared_evidence = Frozen.of(evidence)
  explanations = find_explanations(faults, shared_evidence, max_size)
  Diagnosis {
    explanations,
    evidence: shared_evidence,
    causes: faults.causes,
    faults: proof_only(faults),
  }
}

// Does the same, but skips each unconfirmed cause whose own rarity is above `max_rarity`. It's a
// function of its own so that callers of `diagnose` needn't handle RarityTooLow.
pub fn diagnose_common(
  faults: Table,
  evidence: Evidence,
  max_size: Size,
  max_rarity: u32,
) -> Diagnosis fails UnknownSymptom | UnknownCause | Contradiction | RarityTooLow | SizeTooSmall {
  spec common = common_causes(faults, evidence, max_rarity)

  claim terminates

  // Names and contradictions are judged by the whole table, so the limit has no say in them.
  claim (fails UnknownSymptom) == not knows_symptoms(faults, evidence)
  claim (fails UnknownCause) == lacks_only_causes(faults, evidence)
  claim if fails UnknownSymptom { name } { is_unknown_symptom(name, faults, evidence) }
  claim if fails UnknownCause { name } { is_unknown_cause(name, faults, evidence) }

  claim (fails Contradiction)
    == (knows_names(faults, evidence) and not fits_some_size(faults, evidence))
  claim if fails Contradiction(found) { is_first_contradiction(found, faults, evidence) }

  claim (fails RarityTooLow)
    == (knows_names(faults, evidence)
      and fits_some_size(faults, evidence)
      and not fits_some_size(common, evidence))
  claim if fails RarityTooLow(found) { found.max_rarity == max_rarity }
  claim if fails SizeTooSmall(found) { found.max_size == max_size }
  claim succeeds == (knows_names(faults, evidence) and fits_in(common, evidence, max_size))

  // The explanations are the best that the kept causes can make, and carry the caller's evidence.
  claim if succeeds { identical(result.faults, common) }
  claim if succeeds { misses_none(result.explanations, common, evidence, max_size) }
  claim if succeeds {
    every found in result.explanations {
      is_drawn_from(found, faults, evidence, max_size)
        and explains_most(found.causes, common, evidence, max_size)
    }
  }

  // The user is only offered a rare cause that they confirmed themselves.
  claim if succeeds {
    every found in result.explanations {
      every cause in found.causes {
        cause.rarity <= max_rarity or evidence.confirmed.has(cause.name)
      }
    }
  }

  // A limit that no cause is above changes no answer.
  claim if succeeds and every cause in faults.causes { cause.rarity <= max_rarity } {
    identical(result, diagnose(faults, evidence, max_size))
  }

  proof narrowing_keeps_order(common, faults)
  proof narrowing_adds_no_group(common, faults, evidence)
  diagnose(common_causes(faults, evidence, max_rarity), evidence, max_size) catch Contradiction(_) {
    // The findings are only at fault if the whole table refuses them too. Otherwise a skipped cause
    // could have squared them with the symptoms.
    _ = screen_findings(faults, evidence)
    fail RarityTooLow { max_rarity }
  }
}

// An inspected cause stays, however rare it is. A confirmed one has to be in every explanation, and
// a cleared one is in none, but its name has to be known.
fn common_causes(faults: Table, evidence: Evidence, max_rarity: u32) -> Table {
  claim every cause: Frozen<Cause> {
    result.causes.has(cause)
      == (faults.causes.has(cause)
        and (cause.rarity <= max_rarity
          or evidence.confirmed.has(cause.name)
          or evidence.cleared.has(cause.name)))
  }

  claim is_in_table_order(result.causes, faults) and identical(result.symptoms, faults.symptoms)
  claim every name: Text {
    if evidence.finding(name) != :uninspected {
      result.cause_names.has(name) == faults.cause_names.has(name)
    }
  }

  claim if every cause in faults.causes { cause.rarity <= max_rarity } { identical(result, faults) }

  narrowed(
    faults,
    cause => cause.rarity <= max_rarity or evidence.finding(cause.name) != :uninspected,
  )
}

spec fn is_drawn_from(
  found: Explanation,
  faults: Table,
  evidence: Evidence,
  max_size: Int,
) -> Bool {
  found.causes.size <= max_size
    and identical(found.evidence.value, evidence)
    and is_in_table_order(found.causes, faults)
}

spec fn respects_findings(found: Explanation, evidence: Evidence) -> Bool {
  (every cause in found.causes { evidence.finding(cause.name) != :cleared })
    and every name in evidence.confirmed {
      any cause in found.causes { cause.name == name }
    }
}

// Returns the explanations that have the fewest causes, however rare those are.
pub fn Diagnosis.leaders(self) -> [Explanation] {
  claim result.is_prefix_of(@explanations)
  claim every at, found in @explanations {
    (at < result.size) == every other in @explanations { found.causes.size <= other.causes.size }
  }

  first_larger = @explanations.find_where(found => found.causes.size > @explanations[0].causes.size)
  @explanations[..first_larger else @explanations.size]
}

// Returns the checks that would separate the leaders, with the most useful first.
pub fn Diagnosis.checks(self) -> List<Check> {
  claim are_checks_for(result, @leaders(), @evidence.value)

  separating_checks(@leaders(), @evidence.value)
}

// Does the same for the first `count` explanations, as when a lone leader has a close runner-up.
pub fn Diagnosis.checks_for_first(self, count: Size) -> List<Check> {
  claim are_checks_for(result, @explanations.first_items(count), @evidence.value)

  separating_checks(@explanations.first_items(count), @evidence.value)
}

// Returns the uninspected causes that are in a leader. Those that split the leaders most evenly
// come first, then the least rare, then the earliest in the table.
pub fn Diagnosis.inspections(self) -> List<Inspection> {
  claim are_inspections_for(result, @leaders(), @faults.causes, @evidence.value)

  next_inspections(@leaders(), @causes, @evidence.value)
}

// Returns the sets of causes that this evidence can't tell apart.
pub fn Diagnosis.lookalikes(self) -> List<Lookalikes> {
  claim are_lookalikes(result, @explanations, @faults, @evidence.value)
  claim are_described(result, @faults, @evidence.value)
  claim name_none_confirmed(result, @evidence.value)

  find_lookalikes(@explanations, @evidence.value, @faults)
}
