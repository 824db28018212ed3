// Decides whether a group has a cause to spare.

import ./index { Index, is_subset }

pub fn needs_every_cause(index: Index, rows: [Size]) -> Bool {
  proved require index.allows(rows)
  claim result == index.is_minimal(rows)

  rows.all(row => is_needed(index, row, rows))
}

// Whether the group explains less, or lacks a confirmed cause, once it loses this cause and all
// that are ruled out without it.
fn is_needed(index: Index, row: Size, rows: [Size]) -> Bool {
  proved require index.allows(rows) and rows.has(row)
  claim result == every fewer: List<Size> {
    if is_subset(fewer, rows) and not fewer.has(row) and index.allows(fewer) {
      index.coverage(fewer) < index.coverage(rows)
    }
  }

  var left = copy rows, lost = row
  loop {
    decreases left.size

    left.retain(other => other != lost)
    suspect = index.suspects[lost]
    if suspect.finding == :confirmed { return true }
    if suspect.explains.any(symptom => not index.has_source(left, symptom)) { return true }
    lost = left.first_where(other => is_ruled_out(index, other, left)) else return false
  }
}

fn is_ruled_out(index: Index, row: Size, rows: [Size]) -> Bool {
  index.suspects[row].lacks.any(symptom => not index.is_masked(rows, row, symptom))
}
