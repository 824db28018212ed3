// Finds the smallest sets of causes that explain some symptoms, from a table of what each cause
// produces and hides.

pub module

import ./src/causes
import ./src/checks { are_checks_for, separating_checks }
import ./src/evidence
import ./src/explanation { as_explanation, is_ranked, rank }
import ./src/index { Index }
import ./src/lookalikes { find_lookalikes }
import ./src/search

pub type Cause = causes.Cause
pub type Table = causes.Table
pub type TableError = causes.TableError

pub type Evidence = evidence.Evidence
pub type Status = evidence.Status

pub type Explanation = explanation.Explanation
pub type Role = explanation.Role
pub type Prediction = explanation.Prediction
pub type Check = checks.Check
pub type Lookalikes = lookalikes.Lookalikes

// There's always at least one explanation, though it has no causes if nothing can be explained.
pub type Diagnosis { pub readonly explanations: List<Explanation>, evidence: Frozen<Evidence> }
  claim is_ranked(@explanations)
  claim every found in @explanations { identical(found.evidence, @evidence) }

pub data UnknownSymptom { name: Text }

UnknownSymptom is Shown {
  fn text(self) -> Text { "the table has no symptom called \"{@name}\"" }
}

// Finds every explanation of up to `max_size` causes that accounts for all the present symptoms, or
// if there's none, every one that accounts for as many as possible.
pub fn diagnose(faults: Table, evidence: Evidence, max_size: Size) -> Diagnosis
    fails UnknownSymptom {
  claim terminates
  claim succeeds
    == (faults.symptoms.has_all(evidence.present) and faults.symptoms.has_all(evidence.absent))

  // So the claims on Explanation are about this table's causes, and this evidence.
  claim if succeeds {
    every found in result.explanations { is_drawn_from(found, faults, evidence, max_size) }
  }

  // A misspelled symptom that's reported absent would otherwise fail to rule anything out, unseen.
  require_known(evidence.present, faults)
  require_known(evidence.absent, faults)

  shared_evidence = Frozen.of(evidence)
  var explanations = List<Explanation>()
  for rows in search.candidates(Index(faults.causes, evidence), max_size) {
    group = rows.map(row => faults.causes[row])
    if as_explanation(group, shared_evidence) is some(found) { explanations.push(found) }
  }

  rank(edit explanations)
  Diagnosis { explanations, evidence: shared_evidence }
}

spec fn is_drawn_from(
  found: Explanation,
  faults: Table,
  evidence: Evidence,
  max_size: Int,
) -> Bool {
  found.causes.size <= max_size
    and identical(found.evidence.value, evidence)
    and every cause in found.causes { faults.causes.has(cause) }
}

fn require_known(symptoms: Set<Text>, faults: Table) {
  for name in symptoms {
    if not faults.symptoms.has(name) { fail UnknownSymptom { name } }
  }
}

// Returns the explanations that have the fewest causes, however rare those are.
pub fn Diagnosis.leaders(self) -> [Explanation] {
  claim result.is_prefix_of(@explanations)
  claim every at, found in @explanations {
    (at < result.size) == every other in @explanations { found.causes.size <= other.causes.size }
  }

  first_larger = @explanations.find_where(found => found.causes.size > @explanations[0].causes.size)
  @explanations[..first_larger else @explanations.size]
}

// Returns the checks that would separate the leaders, with the most useful first.
pub fn Diagnosis.checks(self) -> List<Check> {
  claim are_checks_for(result, @leaders(), @evidence.value)

  separating_checks(@leaders(), @evidence.value)
}

// Does the same for the first `count` explanations, as when a lone leader has a close runner-up.
pub fn Diagnosis.checks_for_first(self, count: Size) -> List<Check> {
  claim are_checks_for(result, @explanations.first_items(count), @evidence.value)

  separating_checks(@explanations.first_items(count), @evidence.value)
}

// Returns the sets of causes that this evidence can't tell apart.
pub fn Diagnosis.lookalikes(self) -> List<Lookalikes> {
  find_lookalikes(@explanations, @evidence.value)
}
