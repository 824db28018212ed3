// What some causes do to some symptoms, put into numbers as numbering.stet describes.
//
// A row is a cause's place in the list that the index was made from. That's the table when finding
// explanations, and a roster when finding checks or lookalikes.
//
// The symptoms are numbered twice over: those that count as present, and those that count as
// absent. `Index.new` takes them from the evidence, so unchecked ones have no numbers there, and
// can't affect anything. `Index.for_checks` numbers just the unchecked ones.

import ./causes { Cause }
import ./evidence { Evidence, Finding }
import ./numbering { are_numbers, are_numbers_of, is_ascending, is_subset, numbers_of }

// The part of a cause's signature that bears on the numbered symptoms, and what inspecting it
// found.
pub data Suspect {
  // The present symptoms that it can produce.
  explains: List<Size>,
  // The absent symptoms that it always produces.
  lacks: List<Size>,
  // The absent symptoms that it hides.
  hides: List<Size>,
  finding: Finding,
}

pub type Index {
  pub readonly suspects: List<Suspect>,
  // For each present symptom, the causes that can produce it.
  pub readonly producers: List<List<Size>>,
  // For each absent symptom, the causes that hide it.
  pub readonly hiders: List<List<Size>>,
  // For each absent symptom, the causes that always produce it.
  pub readonly lackers: List<List<Size>>,
}
  claim every suspect in @suspects {
    are_numbers(suspect.explains, @producers.size)
      and are_numbers(suspect.lacks, @hiders.size)
      and are_numbers(suspect.hides, @hiders.size)
  }
  claim is_inverse(@producers, @suspects.map(suspect => suspect.explains))
  claim is_inverse(@hiders, @suspects.map(suspect => suspect.hides))
  claim @lackers.size == @hiders.size
  claim is_inverse(@lackers, @suspects.map(suspect => suspect.lacks))

// Each symptom lists just the rows that list it.
spec fn is_inverse(by_symptom: [List<Size>], by_row: [List<Size>]) -> Bool {
  every symptom, rows in by_symptom {
    are_numbers(rows, by_row.size)
      and every row, symptoms in by_row { rows.has(row) == symptoms.has(symptom) }
  }
}

pub fn Index.new(causes: [Frozen<Cause>], evidence: Evidence) -> Index {
  claim result.describes(causes, evidence)

  index_of(causes, evidence.present, evidence.absent, evidence)
}

// Each symptom counts as both present and absent, with one number, so this index can say what
// either outcome of checking it would mean for a group.
pub fn Index.for_checks(
  causes: [Frozen<Cause>],
  unchecked: Set<Text>,
  evidence: Evidence,
) -> Index {
  claim result.numbers(causes, unchecked, unchecked)

  index_of(causes, unchecked, unchecked, evidence)
}

// Only the findings are read from the evidence.
fn index_of(
  causes: [Frozen<Cause>],
  present: Set<Text>,
  absent: Set<Text>,
  evidence: Evidence,
) -> Index {
  claim result.numbers(causes, present, absent) and result.has_findings(causes, evidence)

  suspects = causes.map(cause => Suspect(cause, present, absent, evidence.finding(cause.name)))
  var producers = List.filled(present.size, List<Size>())
  var hiders = List.filled(absent.size, List<Size>())
  var lackers = List.filled(absent.size, List<Size>())
  for row, suspect in suspects {
    invariant producers.size == present.size and hiders.size == absent.size
    invariant is_inverse(producers, suspects[..row].map(suspect => suspect.explains))
    invariant is_inverse(hiders, suspects[..row].map(suspect => suspect.hides))
    invariant lackers.size == absent.size
    invariant is_inverse(lackers, suspects[..row].map(suspect => suspect.lacks))

    add_row(edit producers, row, suspect.explains)
    add_row(edit hiders, row, suspect.hides)
    add_row(edit lackers, row, suspect.lacks)
  }

  Index { suspects, producers, hiders, lackers }
}

fn add_row(edit by_symptom: List<List<Size>>, row: Size, symptoms: [Size]) {
  proved require are_numbers(symptoms, by_symptom.size)
  claim by_symptom.size == old by_symptom.size
  claim every symptom, rows in by_symptom {
    rows
      == if symptoms.has(symptom) {
        (old by_symptom)[symptom] + [row]
      } else {
        (old by_symptom)[symptom]
      }
  }

  for symptom in symptoms { by_symptom[symptom].push(row) }
}

pub fn Index.confirmed_rows(self) -> List<Size> {
  claim @are_confirmed(result)

  var rows = List<Size>()
  for row, suspect in @suspects {
    if suspect.finding == :confirmed { rows.push(row) }
  }

  rows
}

pub spec fn Index.are_confirmed(self, rows: [Size]) -> Bool {
  are_numbers(rows, @suspects.size)
    and every row, suspect in @suspects { rows.has(row) == (suspect.finding == :confirmed) }
}

pub spec fn Index.explains(self, row: Int, symptom: Int) -> Bool {
  0 <= row < @suspects.size and any each in @suspects[row].explains { each == symptom }
}

pub spec fn Index.covers(self, rows: [Size], symptom: Int) -> Bool {
  any row in rows { @explains(row, symptom) }
}

pub fn Index.has_source(self, rows: [Size], symptom: Size) -> Bool {
  claim result == @covers(rows, symptom)

  rows.any(row => are_paired(row, @suspects[row].explains, symptom, @producers[symptom]))
}

// A symptom comes once for each cause that explains it.
pub fn Index.explained_symptoms(self, rows: [Size]) -> List<Size> {
  claim every symptom: Size { result.has(symptom) == @covers(rows, symptom) }

  rows.flat_map(row => @suspects[row].explains)
}

// How many present symptoms a group explains.
pub spec fn Index.coverage(self, rows: [Size]) -> Int {
  range_list(0, @producers.size).count(symptom => @covers(rows, symptom))
}

pub proof fn coverage_grows(index: Index, fewer: [Size], rows: [Size]) {
  require is_subset(fewer, rows)
  claim index.coverage(fewer) <= index.coverage(rows)
}

// How many more it would explain with this cause.
pub spec fn Index.gain(self, rows: [Size], row: Size) -> Int {
  range_list(0, @producers.size)
    .count(symptom => @explains(row, symptom) and not @covers(rows, symptom))
}

// No cause in the group is ruled out.
pub spec fn Index.is_viable(self, rows: [Size]) -> Bool {
  every row in rows {
    row < @suspects.size and every symptom in @suspects[row].lacks { @masks(rows, row, symptom) }
  }
}

// Another cause in the group hides this absent symptom.
pub spec fn Index.masks(self, rows: [Size], row: Size, symptom: Size) -> Bool {
  any other in rows {
    other != row and other < @suspects.size and @suspects[other].hides.has(symptom)
  }
}

pub fn Index.is_masked(self, rows: [Size], row: Size, symptom: Size) -> Bool {
  claim result == @masks(rows, row, symptom)

  rows.any(other => other != row and @hides(other, symptom))
}

pub fn Index.hides(self, row: Size, symptom: Size) -> Bool {
  claim result == @suspects[row].hides.has(symptom)

  are_paired(row, @suspects[row].hides, symptom, @hiders[symptom])
}

// Whether a cause and a symptom list each other. Either list may have thousands, so this searches
// the shorter.
fn are_paired(row: Size, its_symptoms: [Size], symptom: Size, its_rows: [Size]) -> Bool {
  if its_symptoms.size < its_rows.size { its_symptoms.has(symptom) } else { its_rows.has(row) }
}

// The symptom rules out a cause in the group, because no other hides it.
pub spec fn Index.rules_out(self, rows: [Size], symptom: Size) -> Bool {
  any row in rows {
    row < @suspects.size and @suspects[row].lacks.has(symptom) and not @masks(rows, row, symptom)
  }
}

// A symptom comes once for each cause that it rules out.
pub fn Index.unmasked_symptoms(self, rows: [Size]) -> List<Size> {
  claim result.is_empty() == @is_viable(rows)
  claim every symptom: Size { result.has(symptom) == @rules_out(rows, symptom) }

  var unmasked = List<Size>()
  for row in rows {
    unmasked += @suspects[row].lacks.filter(symptom => not @is_masked(rows, row, symptom))
  }

  unmasked
}

pub spec fn Index.has_none_cleared(self, rows: [Size]) -> Bool {
  every row in rows { row < @suspects.size and @suspects[row].finding != :cleared }
}

pub spec fn Index.has_all_confirmed(self, rows: [Size]) -> Bool {
  every row, suspect in @suspects { suspect.finding != :confirmed or rows.has(row) }
}

// The group is viable, and respects the findings.
pub spec fn Index.allows(self, rows: [Size]) -> Bool {
  @is_viable(rows) and @has_none_cleared(rows) and @has_all_confirmed(rows)
}

// The group's rows are in order, and it's small enough and allowed, and explains `goal` symptoms or
// more.
pub spec fn Index.meets(self, rows: [Size], goal: Int, max_size: Int) -> Bool {
  is_ascending(rows) and rows.size <= max_size and @allows(rows) and @coverage(rows) >= goal
}

// The group meets the goal, and no part of it does.
pub spec fn Index.just_meets(self, rows: [Size], goal: Int, max_size: Int) -> Bool {
  @meets(rows, goal, max_size) and every fewer: List<Size> {
    if is_subset(fewer, rows) and not is_subset(rows, fewer) and @allows(fewer) {
      @coverage(fewer) < goal
    }
  }
}

// Every allowed part of the group explains less than all of it does.
pub spec fn Index.is_minimal(self, rows: [Size]) -> Bool {
  every fewer: List<Size> {
    if is_subset(fewer, rows) and not is_subset(rows, fewer) and @allows(fewer) {
      @coverage(fewer) < @coverage(rows)
    }
  }
}

// The group is allowed and small enough, and no other such group explains more.
pub spec fn Index.is_best(self, rows: [Size], max_size: Int) -> Bool {
  @meets(rows, 0, max_size) and @is_out_of_reach(@coverage(rows) + 1, max_size)
}

pub spec fn Index.is_out_of_reach(self, goal: Int, max_size: Int) -> Bool {
  every rows: List<Size> { not @meets(rows, goal, max_size) }
}

// The group is one of the best, and no part of it does as well.
pub spec fn Index.is_answer(self, rows: [Size], max_size: Int) -> Bool {
  @is_best(rows, max_size) and @just_meets(rows, @coverage(rows), max_size)
}

// The index says just what the causes' signatures and findings say about this evidence.
pub spec fn Index.describes(self, causes: [Frozen<Cause>], evidence: Evidence) -> Bool {
  @numbers(causes, evidence.present, evidence.absent) and @has_findings(causes, evidence)
}

// Its rows are these causes, and its symptoms are these two sets.
pub spec fn Index.numbers(
  self,
  causes: [Frozen<Cause>],
  present: Set<Text>,
  absent: Set<Text>,
) -> Bool {
  @suspects.size == causes.size
    and @producers.size == present.size
    and @hiders.size == absent.size
    and every row, suspect in @suspects { suspect.numbers(causes[row], present, absent) }
}

spec fn Index.has_findings(self, causes: [Frozen<Cause>], evidence: Evidence) -> Bool {
  @suspects.size == causes.size
    and every row, suspect in @suspects { suspect.finding == evidence.finding(causes[row].name) }
}

spec fn Suspect.numbers(self, cause: Frozen<Cause>, present: Set<Text>, absent: Set<Text>) -> Bool {
  are_numbers_of(@explains, cause.always + cause.sometimes, present)
    and are_numbers_of(@lacks, cause.always, absent)
    and are_numbers_of(@hides, cause.hides, absent)
}

fn Suspect.new(
  cause: Frozen<Cause>,
  present: Set<Text>,
  absent: Set<Text>,
  finding: Finding,
) -> Suspect {
  claim result.numbers(cause, present, absent) and result.finding == finding

  Suspect {
    explains: numbers_of(cause.always + cause.sometimes, present),
    lacks: numbers_of(cause.always, absent),
    hides: numbers_of(cause.hides, absent),
    finding,
  }
}
