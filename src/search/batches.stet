// Chooses which causes the search tries next. Any free causes would give the same answer, since the
// groups that lack them are left to later batches. So the choice only makes the search quick, and
// all that's proved is that a batch is never empty while a group is left to find.
//
// A group has needs: an absent symptom to hide, a present one to explain, or a share of the goal.
// `options` picks a need that few causes can meet, and `most_useful` picks the best of those
// causes.

part of search

// Returns the free causes to try next. There are none only if nothing is left to find from here.
fn Search.next_batch(self, unmasked: [Size], open: [Size], goal: Size) -> List<Size> {
  proved require @are_open(open) and @is_unfinished(unmasked, goal)
  claim @are_options(result, goal)

  if not unmasked.is_empty() and not @has_room_for(@chosen) { return [] }
  @most_useful(@options(unmasked, open, goal), unmasked)
}

// Returns the free causes that can meet the next need, which is the one that the fewest can meet.
fn Search.options(self, unmasked: [Size], open: [Size], goal: Size) -> List<Size> {
  proved require @are_open(open) and @is_unfinished(unmasked, goal)
  claim @are_options(result, goal)

  symptom =
    unmasked.min_by(each => @count_free(@index.hiders[each])) else return @sources(open, goal)
  hiders = @free_among(@index.hiders[symptom])
  proof hiders_are_options(self, hiders, symptom, goal)
  if @explained >= goal { return hiders }

  sources = @sources(open, goal)
  if sources.size < hiders.size or @are_hopeless(sources, hiders) { sources } else { hiders }
}

// If no source has room for its hiders, trying the sources first shows that at once. Otherwise it
// would be found out again under each mix of these hiders with those of other symptoms.
fn Search.are_hopeless(self, sources: [Size], hiders: [Size]) -> Bool {
  proved require every row in sources { row < @is_free.size and @is_free[row] }

  // Looking costs a test for each source, so it only pays if there are more mixes than sources.
  // These hiders are the scarcest, so their number squared is a low guess at the mixes of two.
  has_many_mixes = @has_room_to_mix() and hiders.size * hiders.size > sources.size
  has_many_mixes and not sources.any(row => @has_room_for(copy @chosen + [row]))
}

// Returns the free causes to try for explaining more.
fn Search.sources(self, open: [Size], goal: Size) -> List<Size> {
  proved require @are_open(open) and @chosen.size < @max_size and @explained < goal
  claim @are_options(result, goal)

  spare = @explained + open.size - goal
  if spare < 0 {
    proof open_bounds_coverage(self, open)
    return []
  }

  // The symptom with the fewest producers makes the fewest branches.
  scarcest = open.min_by(symptom => @count_free(@index.producers[symptom]))
    else panic("the goal needs an open symptom")
  producers = @free_among(@index.producers[scarcest])
  if spare == 0 { return producers }

  // But each symptom that may be left unexplained means another batch of them.
  strong = @strong_causes(goal)
  if strong.size <= producers.size * (spare + 1) { strong } else { producers }
}

// Returns the free causes that would gain their share of the goal. It can't be met without one.
fn Search.strong_causes(self, goal: Size) -> List<Size> {
  proved require @chosen.size < @max_size and @explained < goal
  claim @are_options(result, goal)

  share = (goal - @explained).ceil_div(@max_size - @chosen.size)
  var strong = List<Size>()
  for row, is_free in @is_free {
    invariant are_numbers(strong, row) and every each in strong { @is_free[each] }
    invariant if strong.is_empty() { @gain_at_most(share - 1, row) }

    if is_free and @gain(row) >= share { strong.push(row) }
  }

  prove if strong.is_empty() { @is_dead_end(goal) } by { weak_is_dead_end(self, share - 1, goal) }
  strong
}

// Returns the options to try first. While a broad cause is free, any mix of narrow ones seems able
// to meet the goal with its help, so they wait for a later batch, when it has been set aside.
fn Search.most_useful(self, take rows: List<Size>, unmasked: [Size]) -> List<Size> {
  proved require are_numbers(rows, @is_free.size)
  claim are_numbers(result, @is_free.size) and is_subset(result, old rows)
  claim result.is_empty() == (old rows).is_empty()

  if rows.size < 2 or not @has_room_to_mix() { return rows }

  to_hide = Set.of(unmasked)
  best = rows.max_by(row => @usefulness(row, to_hide)) else return rows
  most = @usefulness(best, to_hide)
  rows.retain(row => @usefulness(row, to_hide) == most)
  rows
}

// A cause is judged by how many needs it meets now, and then by whether it hides anything else,
// since a later cause may need it for that.
fn Search.usefulness(self, row: Size, to_hide: Set<Size>) -> (Int, Bool) {
  hides = @index.suspects[row].hides
  masks = hides.count(symptom => to_hide.has(symptom))
  (@gain(row) + masks, hides.size > masks)
}

// With room for only one or two more causes, avoiding hopeless mixes costs more than trying them.
fn Search.has_room_to_mix(self) -> Bool { @max_size - @chosen.size > 2 }
