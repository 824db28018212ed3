// Finds the causes that are possible at any size. It starts with all that aren't cleared, and
// strikes out each one that lacks a symptom which none of the rest can hide.

part proofs/possible

import ./index { Index }

// The list says whether each cause is possible. Those that are make up the largest viable group
// that has none cleared.
pub spec fn are_possible(possible: [Bool], index: Index) -> Bool {
  keeps_possible(possible, index) and every row, suspect in index.suspects {
    if possible[row] {
      every symptom in suspect.lacks { has_hider(possible, index, row, symptom) }
    }
  }
}

// No cleared cause is left, and every viable group of the others is.
spec fn keeps_possible(is_left: [Bool], index: Index) -> Bool {
  is_left.size == index.suspects.size
    and (every row, suspect in index.suspects { not is_left[row] or suspect.finding != :cleared })
    and every rows: List<Size> {
      if index.is_viable(rows) and index.has_none_cleared(rows) {
        every row in rows { is_left[row] }
      }
    }
}

spec fn has_hider(is_left: [Bool], index: Index, row: Int, symptom: Size) -> Bool {
  any other, suspect in index.suspects {
    other != row and other < is_left.size and is_left[other] and suspect.hides.has(symptom)
  }
}

// Returns whether each cause is possible.
pub fn possible_causes(index: Index) -> List<Bool> {
  claim terminates
  claim are_possible(result, index)

  var sieve = Sieve(index)
  while sieve.pending.pop() is some(symptom) {
    decreases (sieve.left_count(), sieve.pending.size)
    invariant sieve.is_sound(index)
    invariant every each in 0..index.hiders.size { sieve.is_watching(index, each) }

    sieve.sift(index, symptom)
  }

  sieve.is_left
}

type Sieve {
  // For each cause, whether it may still be possible.
  is_left: List<Bool>,
  // For each absent symptom, how many of the causes that are left hide it.
  hider_counts: List<Int>,
  // The absent symptoms that may rule out a cause that's left.
  pending: List<Size>,
}

fn Sieve.new(index: Index) -> Sieve {
  claim result.is_sound(index)
  claim every symptom in 0..index.hiders.size { result.is_watching(index, symptom) }

  is_left = index.suspects.map(suspect => suspect.finding != :cleared)
  hider_counts = index.hiders.map(rows => rows.count(row => is_left[row]))
  Sieve { is_left, hider_counts, pending: List.filled_by(index.hiders.size, symptom => symptom) }
}

// Strikes out the causes that this symptom rules out.
fn Sieve.sift(edit self, index: Index, symptom: Size) {
  proved require @is_sound(index) and symptom < index.hiders.size
  claim @is_sound(index) and @is_watching(index, symptom) and @follows(old self, index)

  for row in index.lackers[symptom] {
    if @is_left[row] and not @can_hide(index, row, symptom) {
      proof unhidden_is_impossible(@is_left, index, row, symptom)
      @strike_out(index, row)
    }
  }
}

// Whether a cause that's left, other than this one, hides the symptom.
fn Sieve.can_hide(self, index: Index, row: Size, symptom: Size) -> Bool {
  proved require @is_sound(index) and symptom < index.hiders.size
  proved require row < @is_left.size and @is_left[row]
  claim result == has_hider(@is_left, index, row, symptom)

  proof count_shows_hider(@is_left, index, row, symptom)
  count = @hider_counts[symptom]
  count > 1 or (count == 1 and not index.hides(row, symptom))
}

fn Sieve.strike_out(edit self, index: Index, row: Size) {
  proved require @is_sound(index) and row < @is_left.size and @is_left[row]
  proved require is_impossible(index, row)
  claim @is_sound(index) and @follows(old self, index) and not @is_left[row]

  @is_left[row] = false
  for symptom in index.suspects[row].hides {
    @hider_counts[symptom] -= 1

    // Two hiders are enough for any cause, so a symptom only comes up again twice.
    if @hider_counts[symptom] < 2 { @pending.push(symptom) }
  }

  proof striking_is_sound(self, old self, index, row)
}
