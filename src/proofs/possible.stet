// Why the sieve strikes out just the impossible causes.

part of possible

// Nothing possible has been struck out, and the counts are up to date.
spec fn Sieve.is_sound(self, index: Index) -> Bool {
  keeps_possible(@is_left, index)
    and @hider_counts.size == index.hiders.size
    and (every symptom in @pending { symptom < index.hiders.size })
    and every symptom, rows in index.hiders {
      @hider_counts[symptom] == marked_count(@is_left, rows)
    }
}

spec fn marked_count(marks: [Bool], rows: [Size]) -> Int {
  rows.count(row => row < marks.size and marks[row])
}

spec fn Sieve.left_count(self) -> Int { @is_left.count(is_left => is_left) }

// If the symptom rules out this cause, the sieve has seen that, or will.
spec fn Sieve.is_watched(self, index: Index, row: Size, symptom: Size) -> Bool {
  row >= @is_left.size
    or not @is_left[row]
    or @pending.has(symptom)
    or has_hider(@is_left, index, row, symptom)
}

spec fn Sieve.is_watching(self, index: Index, symptom: Size) -> Bool {
  symptom < index.lackers.size
    and every row in index.lackers[symptom] { @is_watched(index, row, symptom) }
}

// The sieve has lost sight of nothing, and only has more to do if fewer causes are left.
spec fn Sieve.follows(self, before: Sieve, index: Index) -> Bool {
  (@left_count() < before.left_count() or identical(self, before))
    and every symptom, rows in index.lackers {
      every row in rows {
        if before.is_watched(index, row, symptom) { @is_watched(index, row, symptom) }
      }
    }
}

spec fn is_impossible(index: Index, row: Size) -> Bool {
  every rows: List<Size> {
    if index.is_viable(rows) and index.has_none_cleared(rows) { not rows.has(row) }
  }
}

proof fn unhidden_is_impossible(marks: [Bool], index: Index, row: Size, symptom: Size) {
  require keeps_possible(marks, index), row < marks.size, index.suspects[row].lacks.has(symptom)
  require not has_hider(marks, index, row, symptom)
  claim is_impossible(index, row)
}

proof fn count_shows_hider(marks: [Bool], index: Index, row: Size, symptom: Size) {
  require marks.size == index.suspects.size,
    row < marks.size,
    marks[row],
    symptom < index.hiders.size
  claim has_hider(marks, index, row, symptom)
    == (marked_count(marks, index.hiders[symptom]) > Int(index.suspects[row].hides.has(symptom)))
}

// Each of these symptoms has one hider fewer, and is pending if that leaves too few.
spec fn Sieve.has_discounted(self, before: Sieve, symptoms: [Size]) -> Bool {
  @hider_counts.size == before.hider_counts.size
    and (every symptom in @pending { symptom < @hider_counts.size })
    and every symptom, count in @hider_counts {
      count == before.hider_counts[symptom] - Int(symptoms.has(symptom))
        and @pending.has(symptom)
          == (before.pending.has(symptom) or (symptoms.has(symptom) and count < 2))
    }
}

proof fn unmarking_counts_once(marks: [Bool], before: [Bool], row: Size, rows: [Size]) {
  require row < before.size, before[row], marks == before.with_item_at(row, false)
  require rows.all_distinct(each => each)
  claim marked_count(marks, rows) == marked_count(before, rows) - Int(rows.has(row))

  if not rows.is_empty() {
    unmarking_counts_once(marks, before, row, rows[..rows.size - 1])
  }
}

proof fn striking_is_sound(sieve: Sieve, before: Sieve, index: Index, row: Size) {
  require before.is_sound(index), row < before.is_left.size, before.is_left[row]
  require is_impossible(index, row), sieve.is_left == before.is_left.with_item_at(row, false)
  require sieve.has_discounted(before, index.suspects[row].hides)
  claim sieve.is_sound(index) and sieve.follows(before, index)

  prove every symptom, rows in index.hiders {
    sieve.hider_counts[symptom] == marked_count(sieve.is_left, rows)
  } by {
    unmarking_counts_once(sieve.is_left, before.is_left, row, rows)
  }

  prove every symptom, rows in index.lackers {
    every other in rows {
      if before.is_watched(index, other, symptom) { sieve.is_watched(index, other, symptom) }
    }
  } by {
    if sieve.is_left[other] { count_shows_hider(sieve.is_left, index, other, symptom) }
  }
}
