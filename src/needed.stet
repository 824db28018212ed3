// Decides whether a group has a cause to spare.

import ./index { Index, coverage_grows }
import ./numbering { is_subset }

pub fn needs_every_cause(index: Index, rows: [Size]) -> Bool {
  proved require index.allows(rows)
  claim result == index.is_minimal(rows)

  prove every fewer: List<Size> {
    if is_subset(fewer, rows) {
      covers_as_much(index, fewer, rows) == (index.coverage(fewer) >= index.coverage(rows))
    }
  }

  rows.all(row => is_needed(index, row, rows))
}

// Whether the group explains less, or lacks a confirmed cause, once it loses this cause and all
// that are ruled out without it.
fn is_needed(index: Index, row: Size, rows: [Size]) -> Bool {
  proved require index.allows(rows) and rows.has(row)
  claim result == every fewer: List<Size> {
    if is_subset(fewer, rows) and not fewer.has(row) and index.allows(fewer) {
      not covers_as_much(index, fewer, rows)
    }
  }

  var left = copy rows, lost = row
  loop {
    decreases left.size
    invariant left.has(lost) and is_subset(left, rows) and (lost == row or not left.has(row))
    invariant index.has_all_confirmed(left) and covers_as_much(index, left, rows)
    invariant every fewer: List<Size> {
      if is_subset(fewer, rows) and not fewer.has(row) and index.is_viable(fewer) {
        is_subset(fewer, left) and not fewer.has(lost)
      }
    }

    left.retain(other => other != lost)
    suspect = index.suspects[lost]
    if suspect.finding == :confirmed { return true }
    if suspect.explains.any(symptom => not index.has_source(left, symptom)) { return true }
    lost = left.first_where(other => is_ruled_out(index, other, left)) else {
      prove is_subset(left, rows)
        and not left.has(row)
        and index.allows(left)
        and covers_as_much(index, left, rows)
      return false
    }
  }
}

spec fn covers_as_much(index: Index, fewer: [Size], rows: [Size]) -> Bool {
  every symptom in 0..index.producers.size {
    if index.covers(rows, symptom) { index.covers(fewer, symptom) }
  }
}

fn is_ruled_out(index: Index, row: Size, rows: [Size]) -> Bool {
  index.suspects[row].lacks.any(symptom => not index.is_masked(rows, row, symptom))
}
