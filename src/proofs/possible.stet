// Why the sieve strikes out just the impossible causes.

part of possible

// Nothing possible has been struck out, and the counts are up to date.
spec fn Sieve.is_sound(self, index: Index) -> Bool {
  keeps_possible(@is_left, index)
    and @hider_counts.size == index.hiders.size
    and (every symptom in @pending { symptom < index.hiders.size })
    and every symptom, rows in index.hiders { @hider_counts[symptom] == count_left(@is_left, rows) }
}

spec fn count_left(is_left: [Bool], rows: [Size]) -> Int {
  rows.count(row => row < is_left.size and is_left[row])
}

spec fn Sieve.left_count(self) -> Int { @is_left.count(is_left => is_left) }

// If the symptom rules out this cause, the sieve has seen that, or will.
spec fn Sieve.is_watched(self, index: Index, row: Size, symptom: Size) -> Bool {
  row >= @is_left.size
    or not @is_left[row]
    or @pending.has(symptom)
    or has_hider(@is_left, index, row, symptom)
}

spec fn Sieve.is_watching(self, index: Index, symptom: Size) -> Bool {
  symptom < index.lackers.size
    and every row in index.lackers[symptom] { @is_watched(index, row, symptom) }
}

// The sieve has lost sight of nothing, and only has more to do if fewer causes are left.
spec fn Sieve.follows(self, before: Sieve, index: Index) -> Bool {
  (@left_count() < before.left_count() or identical(self, before))
    and every symptom, rows in index.lackers {
      every row in rows {
        if before.is_watched(index, row, symptom) { @is_watched(index, row, symptom) }
      }
    }
}

spec fn is_impossible(index: Index, row: Size) -> Bool {
  every rows: List<Size> {
    if index.is_viable(rows) and index.has_none_cleared(rows) { not rows.has(row) }
  }
}

proof fn unhidden_is_impossible(is_left: [Bool], index: Index, row: Size, symptom: Size) {
  require keeps_possible(is_left, index), row < is_left.size, index.suspects[row].lacks.has(symptom)
  require not has_hider(is_left, index, row, symptom)
  claim is_impossible(index, row)
}

proof fn count_shows_hider(is_left: [Bool], index: Index, row: Size, symptom: Size) {
  require is_left.size == index.suspects.size,
    row < is_left.size,
    is_left[row],
    symptom < index.hiders.size
  claim has_hider(is_left, index, row, symptom)
    == (count_left(is_left, index.hiders[symptom]) > Int(index.suspects[row].hides.has(symptom)))
}

// Each of these symptoms has one hider fewer, and is pending if that leaves too few.
spec fn Sieve.has_discounted(self, before: Sieve, symptoms: [Size]) -> Bool {
  @hider_counts.size == before.hider_counts.size
    and (every symptom in @pending { symptom < @hider_counts.size })
    and every symptom, count in @hider_counts {
      count == before.hider_counts[symptom] - Int(symptoms.has(symptom))
        and @pending.has(symptom)
          == (before.pending.has(symptom) or (symptoms.has(symptom) and count < 2))
    }
}

proof fn striking_counts_once(is_left: [Bool], before: [Bool], row: Size, rows: [Size]) {
  require row < before.size, before[row], is_left == before.with_item_at(row, false)
  require rows.all_distinct(each => each)
  claim count_left(is_left, rows) == count_left(before, rows) - Int(rows.has(row))

  if not rows.is_empty() {
    striking_counts_once(is_left, before, row, rows[..rows.size - 1])
  }
}

proof fn striking_is_sound(sieve: Sieve, before: Sieve, index: Index, row: Size) {
  require before.is_sound(index), row < before.is_left.size, before.is_left[row]
  require is_impossible(index, row), sieve.is_left == before.is_left.with_item_at(row, false)
  require sieve.has_discounted(before, index.suspects[row].hides)
  claim sieve.is_sound(index) and sieve.follows(before, index)

  prove every symptom, rows in index.hiders {
    sieve.hider_counts[symptom] == count_left(sieve.is_left, rows)
  } by {
    striking_counts_once(sieve.is_left, before.is_left, row, rows)
  }

  prove every symptom, rows in index.lackers {
    every other in rows {
      if before.is_watched(index, other, symptom) { sieve.is_watched(index, other, symptom) }
    }
  } by {
    if sieve.is_left[other] { count_shows_hider(sieve.is_left, index, other, symptom) }
  }
}
