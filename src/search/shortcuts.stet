// The ways that the search skips work. It would give the same answer without them, since each is
// proved to skip only groups that aren't answers.

part of search

fn Search.has_idle_cause(self) -> Bool { @chosen.any(row => @is_idle(row)) }

// Whether a chosen cause isn't confirmed, adds nothing, and can't come to be needed as a hider.
fn Search.is_idle(self, row: Size) -> Bool {
  suspect = @index.suspects[row]
  suspect.finding != :confirmed
    and suspect.hides.is_empty()
    and suspect.explains.all(symptom => @source_counts[symptom] > 1)
}

// Returns false if the group is sure to need more hiders than fit. It has the chosen causes, and
// may have others that are being considered.
fn Search.has_room_for(self, group: [Size]) -> Bool {
  proved require @builds_on_chosen(group)
  claim if not result { @needs_at_least(group, @max_size + 1) }

  unmasked = @index.unmasked_symptoms(group)
  room = @max_size - group.size
  unmasked.size <= room or @fewest_hiders(unmasked, proof_only(group)) <= room
}

// It takes at least this many free causes to hide the group's unmasked symptoms, since those that
// share no hider need one each.
fn Search.fewest_hiders(self, unmasked: [Size], group: ProofOnly<[Size]>) -> Int {
  proved require @builds_on_chosen(group)
  proved require every symptom in unmasked { @index.rules_out(group, symptom) }
  claim @needs_at_least(group, group.size + result)

  var counted = Set<Size>(), count = 0
  for symptom in unmasked.sorted_by(each => @count_free(@index.hiders[each])) {
    invariant @needs_some_of(group, counted, count)

    hiders = @free_among(@index.hiders[symptom])
    if hiders.any(row => counted.has(row)) { continue }
    spec before = counted
    counted.extend(hiders)
    proof needs_one_more(self, group, before, counted, count, symptom)
    count += 1
  }

  proof needed_take_room(self, group, counted, count)
  count
}

// Whether the goal is out of reach with this cause next, if those after it gain at most
// `later_gain`.
fn Search.falls_short(self, row: Size, later_gain: Int, goal: Size) -> Bool {
  proved require row < @is_free.size

  @explained + @gain(row) + later_gain < goal
}

// No `count` free causes can explain more new symptoms than this between them.
fn Search.best_total_gain(self, count: Size, open: [Size]) -> Int {
  proved require @are_open(open)
  claim @bounds_gains(count, result)

  if count == 0 { return 0 }

  var best = List<Int>()  // Largest first.
  spec var counted: List<Size> = []
  for symptom in open {
    invariant @are_best_gains(best, count, counted)

    for at, row in @index.producers[symptom] {
      invariant @has_counted(counted, symptom, @index.producers[symptom][..at])

      // A cause is counted just once, under the first new symptom that it explains.
      if not @is_free[row] or @first_new_symptom(row) != symptom { continue }
      spec before = best
      keep_largest(edit best, @gain(row), count)
      proof counts_one_more(self, before, best, count, counted, row)
      spec counted += [row]
    }
  }

  proof all_are_counted(self, best, count, counted, open)
  best.sum()
}

// Adds a gain to the `count` largest so far, if it's one of them.
inline fn keep_largest(edit best: List<Int>, gain: Int, count: Size) {
  proved require is_ranking(best, count) and count > 0 and gain >= 0
  claim is_ranking(best, count) and allows_for(best, old best, gain, count)

  if best.size == count and gain <= best[count - 1] { return }

  at = best.partition_point(other => other >= gain)
  best.insert(at, gain)
  best.truncate(count)
  proof insertion_allows_for(best, old best, gain, count, at)
}

fn Search.first_new_symptom(self, row: Size) -> Size? {
  claim result == @first_uncovered(row)

  @index.suspects[row].explains.first_where(symptom => @source_counts[symptom] == 0)
}

// Sets aside the causes that can't do without the lost ones as hiders, at any remove, and returns
// them. Otherwise they'd be tried again with every mix of the others.
fn Search.set_aside_dependents(edit self, take lost: List<Size>) -> List<Size> {
  claim terminates
  claim @is_as_before(old self, result) and @reaches_viable_groups_of(old self)

  var dependents = List<Size>()
  while not lost.is_empty() {
    decreases @total_free() + lost.size

    var exposed = Set<Size>()
    for row in lost { exposed.extend(@index.suspects[row].hides) }
    lost = []
    spec before = self
    for symptom in exposed {
      invariant @is_as_before(before, lost) and @reaches_viable_groups_of(before)

      lost += @set_aside_ruled_out(symptom)
    }

    dependents += lost
  }

  dependents
}

// If no chosen or free cause hides the symptom, sets aside those that it rules out, and returns
// them.
fn Search.set_aside_ruled_out(edit self, symptom: Size) -> List<Size> {
  claim @is_as_before(old self, result) and @reaches_viable_groups_of(old self)
  claim @total_free() + result.size == (old self).total_free()

  if @index.hiders[symptom].any(row => @is_free[row] or @chosen.has(row)) { return [] }

  ruled_out = @free_among(@index.lackers[symptom])
  for row in ruled_out { @is_free[row] = false }
  ruled_out
}
