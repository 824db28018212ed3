// The search for the groups of causes that explain the most.
//
// It starts with the confirmed causes, and adds one cause at a time, only to meet a need: an absent
// symptom that has to be hidden, a present one that's unexplained, or a share of the goal. Once a
// cause has been tried for a need, it's set aside while the others are tried, so no group is
// reached twice.

part proofs/bounds, proofs/search

import ./index { Index, coverage_grows }
import ./needed { needs_every_cause }
import ./numbering { are_numbers, is_ascending, is_subset }
import ./possible { are_possible }

// Returns the rows of each group of up to `max_size` causes that explains as many symptoms as any
// can, and has no cause to spare, in the table's order. There are none if the confirmed causes and
// their hiders don't fit.
pub fn answers(take index: Index, possible: [Bool], max_size: Size) -> List<List<Size>> {
  proved require are_possible(possible, index)
  claim terminates
  claim if result.is_empty() { (old index).is_out_of_reach(0, max_size) }
  claim result.is_empty() or are_answers(result, old index, max_size)

  confirmed = index.confirmed_rows()
  proof confirmed_take_room(index, confirmed, max_size)
  if confirmed.size > max_size { return [] }

  symptom_count = index.producers.size
  var search = Search(index, possible, confirmed, max_size)
  if not search.has_room_for(search.chosen) { return [] }

  // Aiming high first means never collecting groups that a later one beats. At worst the goal falls
  // to what the confirmed causes explain by themselves.
  lowest_goal = search.explained
  proof start_sets_lowest_goal(search)

  for goal in reverse lowest_goal..symptom_count + 1 {
    invariant search.is_at_start(old index, max_size)

    // No group meets any of the goals that have been tried.
    invariant (old index).is_out_of_reach(goal, max_size)

    var found = List<List<Size>>()
    spec start = search
    search.explore(goal, edit found)
    proof goal_is_settled(start, found, goal)
    if not found.is_empty() { return found.sorted() }
  }

  []
}

pub spec fn are_answers(groups: [List<Size>], index: Index, max_size: Int) -> Bool {
  groups.all_distinct(rows => rows)
    and (every rows in groups { index.is_answer(rows, max_size) })
    and every rows: List<Size> {
      if index.is_answer(rows, max_size) { groups.has(rows) }
    }
}

type Search {
  index: Index,
  max_size: Size,
  // The group so far.
  chosen: List<Size> = [],
  // For each cause, whether it may still be chosen.
  is_free: List<Bool>,
  // For each present symptom, how many of the chosen causes can produce it.
  source_counts: List<Size>,
  // How many present symptoms have a source.
  explained: Size = 0,
}
  claim @is_free.size == @index.suspects.size and @source_counts.size == @index.producers.size
  claim @chosen.size <= @max_size and are_numbers(@chosen, @is_free.size)
  claim every row in @chosen { not @is_free[row] }
  claim every symptom, count in @source_counts {
    count == @chosen.count(row => @index.explains(row, symptom))
  }
  claim @explained == @source_counts.count(count => count > 0)

fn Search.new(take index: Index, possible: [Bool], confirmed: [Size], max_size: Size) -> Search {
  proved require index.are_confirmed(confirmed) and confirmed.size <= max_size
  proved require are_possible(possible, index)
  claim result.is_at_start(old index, max_size)

  source_counts: List<Size> = List.filled(index.producers.size, 0)
  var search = Search { index, max_size, is_free: possible, source_counts }
  for at, row in confirmed {
    invariant search.chosen == confirmed[..at] and search.max_size == max_size
    invariant every other, is_free in search.is_free {
      is_free == (possible[other] and not search.chosen.has(other))
    }

    search.is_free[row] = false
    search.choose(row)
  }

  search
}

// Finds the ways to add free causes to the chosen ones so that `goal` symptoms are explained, and
// no cause is ruled out or could be spared. It leaves the search as it was.
fn Search.explore(edit self, goal: Size, edit found: List<List<Size>>) {
  decreases (@max_size - @chosen.size, 2)
  proved require @is_fresh(found) and @respects_findings()
  claim terminates
  claim @is_unchanged(old self) and @has_explored(old found, found, goal)

  if @has_idle_cause() {
    proof idle_is_dead_end(self, goal)
    return
  }

  unmasked = @index.unmasked_symptoms(@chosen)
  if unmasked.is_empty() and @explained >= goal {
    @judge(goal, edit found)
  } else if @chosen.size < @max_size {
    @extend(unmasked, goal, edit found)
  } else {
    proof full_is_dead_end(self, goal)
  }
}

// Keeps a group that has met the goal, unless it has a cause to spare. Any larger group that's made
// from it would have one.
fn Search.judge(self, goal: Size, edit found: List<List<Size>>) {
  proved require @is_fresh(found) and @respects_findings()
  proved require @index.is_viable(@chosen) and @explained >= goal
  claim @has_explored(old found, found, goal)

  rows = @chosen.sorted()
  proof chosen_meets(self, rows, goal)
  proof more_is_needless(self, rows, goal)
  if needs_every_cause(@index, rows) { found.push(rows) }
}

// Tries causes for the group's next place, a batch at a time. Each batch finds the groups that have
// one of its causes, and leaves the rest to later batches.
fn Search.extend(edit self, unmasked: [Size], goal: Size, edit found: List<List<Size>>) {
  decreases (@max_size - @chosen.size, 1)
  proved require @is_fresh(found) and @respects_findings() and @is_unfinished(unmasked, goal)
  claim terminates
  claim @is_unchanged(old self) and @has_explored(old found, found, goal)

  var set_aside = List<Size>()
  loop {
    decreases @free_count()
    invariant @is_as_before(old self, set_aside)
    invariant @is_fresh(found) and (old self).has_added(old found, found, goal)
    invariant @has_lost_nothing(old self, found, goal)

    open = @open_symptoms()
    batch = @next_batch(unmasked, open, goal)
    if batch.is_empty() { break }

    @try_batch(batch, open, goal, edit found)
    set_aside.extend(batch)
    if @has_room_to_mix() { set_aside += @set_aside_dependents(batch) }
  }

  @free_again(set_aside)
}

// Explores the groups that have each cause in turn, and leaves them all set aside.
fn Search.try_batch(
  edit self,
  batch: [Size],
  open: [Size],
  goal: Size,
  edit found: List<List<Size>>,
) {
  decreases (@max_size - @chosen.size, 0)
  proved require @is_fresh(found) and @respects_findings() and @chosen.size < @max_size
  proved require @are_options(batch, goal) and @are_open(open)
  claim terminates
  claim @is_as_before(old self, batch) and @free_count() == (old self).free_count() - batch.size
  claim @is_fresh(found) and (old self).has_added(old found, found, goal)
  claim @has_lost_nothing(old self, found, goal)

  later_gain = @best_total_gain(@max_size - @chosen.size - 1, open)
  proof gains_bound_coverage(self, later_gain)
  for at, row in batch {
    invariant @is_as_before(old self, batch[..at]) and @free_count() == (old self).free_count() - at
    invariant @is_fresh(found) and (old self).has_added(old found, found, goal)
    invariant @has_lost_nothing(old self, found, goal) and @bounds_coverage(later_gain)

    spec before = self
    @is_free[row] = false

    // Setting a cause aside can only lower what the rest can gain.
    proof bound_still_holds(self, before, row, later_gain)
    if @falls_short(row, later_gain, goal) { continue }
    @choose(row)

    // The groups that have this cause are dealt with now, and those that lack it are left.
    prove @reaches_part_of(before, row, having: true)

    // allow(deep-input): each level chooses another of the table's causes, up to max_size.
    @explore(goal, edit found)
    @undo_choice()
    prove @reaches_part_of(before, row, having: false)

    // And the search comes back from the choice as it was.
    proof bound_still_holds(self, before, row, later_gain)
  }
}

// Sets aside the causes that can't do without the lost ones as hiders, at any remove, and returns
// them. Otherwise they'd be tried again with every mix of the others.
fn Search.set_aside_dependents(edit self, take lost: List<Size>) -> List<Size> {
  claim terminates
  claim @is_as_before(old self, result) and @reaches_viable_groups_of(old self)

  var dependents = List<Size>()
  while not lost.is_empty() {
    decreases @free_count() + lost.size

    var exposed = Set<Size>()
    for row in lost { exposed.extend(@index.suspects[row].hides) }
    lost = []
    spec before = self
    for symptom in exposed {
      invariant @is_as_before(before, lost) and @reaches_viable_groups_of(before)
      invariant @free_count() + lost.size == before.free_count()

      lost += @set_aside_ruled_out(symptom)
    }

    dependents += lost
  }

  dependents
}

// If no chosen or free cause hides the symptom, sets aside those that it rules out, and returns
// them.
fn Search.set_aside_ruled_out(edit self, symptom: Size) -> List<Size> {
  claim @is_as_before(old self, result) and @reaches_viable_groups_of(old self)
  claim @free_count() + result.size == (old self).free_count()

  if @index.hiders[symptom].any(row => @is_free[row] or @chosen.has(row)) { return [] }

  ruled_out = @free_among(@index.lackers[symptom])
  for row in ruled_out { @is_free[row] = false }
  ruled_out
}

fn Search.free_again(edit self, rows: [Size]) {
  proved require every row in rows { row < @is_free.size and not @chosen.has(row) }
  claim every row, is_free in @is_free { is_free == ((old @is_free)[row] or rows.has(row)) }

  for row in rows { @is_free[row] = true }
}

fn Search.has_idle_cause(self) -> Bool { @chosen.any(row => @is_idle(row)) }

// Whether a chosen cause isn't confirmed, adds nothing, and can't come to be needed as a hider.
fn Search.is_idle(self, row: Size) -> Bool {
  suspect = @index.suspects[row]
  suspect.finding != :confirmed
    and suspect.hides.is_empty()
    and suspect.explains.all(symptom => @source_counts[symptom] > 1)
}

// Whether the goal is out of reach with this cause next, if those after it gain at most
// `later_gain`.
fn Search.falls_short(self, row: Size, later_gain: Int, goal: Size) -> Bool {
  proved require row < @is_free.size

  @explained + @gain(row) + later_gain < goal
}

// Returns false if the group is sure to need more hiders than fit.
fn Search.has_room_for(self, group: [Size]) -> Bool {
  claim if group == @chosen and not result { @needs_at_least(@max_size + 1) }

  unmasked = @index.unmasked_symptoms(group)
  room = @max_size - group.size
  unmasked.size <= room or @fewest_hiders(unmasked) <= room
}

// It takes at least this many free causes to hide the symptoms, since those that share no hider
// need one each.
fn Search.fewest_hiders(self, unmasked: [Size]) -> Int {
  spec are_needs = every symptom in unmasked { @needs_hider(symptom) }

  claim if are_needs { @needs_at_least(@chosen.size + result) }

  var counted = Set<Size>(), count = 0
  for symptom in unmasked.sorted_by(each => @count_free(@index.hiders[each])) {
    invariant if are_needs { @needs_some_of(counted, count) }

    hiders = @free_among(@index.hiders[symptom])
    if hiders.any(row => counted.has(row)) { continue }
    spec before = counted
    counted.extend(hiders)
    prove if are_needs { @needs_some_of(counted, count + 1) } by {
      needs_one_more(self, before, counted, count, symptom)
    }

    count += 1
  }

  prove if are_needs { @needs_at_least(@chosen.size + count) } by {
    needed_take_room(self, counted, count)
  }

  count
}

// Returns the free causes to try next. There are none only if nothing is left to find from here.
fn Search.next_batch(self, unmasked: [Size], open: [Size], goal: Size) -> List<Size> {
  proved require @are_open(open) and @is_unfinished(unmasked, goal)
  claim @are_options(result, goal)

  if not unmasked.is_empty() and not @has_room_for(@chosen) { return [] }
  @most_useful(@options(unmasked, open, goal), unmasked)
}

// Returns the free causes that can meet the next need, which is the one that the fewest can meet.
fn Search.options(self, unmasked: [Size], open: [Size], goal: Size) -> List<Size> {
  proved require @are_open(open) and @is_unfinished(unmasked, goal)
  claim @are_options(result, goal)

  symptom =
    unmasked.min_by(each => @count_free(@index.hiders[each])) else return @sources(open, goal)
  hiders = @free_among(@index.hiders[symptom])
  proof hiders_are_options(self, hiders, symptom, goal)
  if @explained >= goal { return hiders }

  sources = @sources(open, goal)
  if sources.size < hiders.size { return sources }

  // If no source fits, that's cheaper to find out now than under each of many mixes of hiders.
  has_many_mixes = @has_room_to_mix() and hiders.size * hiders.size > sources.size
  if has_many_mixes and not sources.any(row => @has_room_for(copy @chosen + [row])) {
    return sources
  }

  hiders
}

// With room for only one or two more causes, avoiding hopeless mixes costs more than trying them.
fn Search.has_room_to_mix(self) -> Bool { @max_size - @chosen.size > 2 }

// Returns the options to try first. While a broad cause is free, any mix of narrow ones seems able
// to meet the goal with its help, so they wait for a later batch, when it has been set aside.
fn Search.most_useful(self, take rows: List<Size>, unmasked: [Size]) -> List<Size> {
  proved require are_numbers(rows, @is_free.size)
  claim are_numbers(result, @is_free.size) and is_subset(result, old rows)
  claim result.is_empty() == (old rows).is_empty()

  if rows.size < 2 or not @has_room_to_mix() { return rows }

  to_hide = Set.of(unmasked)
  best = rows.max_by(row => @usefulness(row, to_hide)) else return rows
  most = @usefulness(best, to_hide)
  rows.retain(row => @usefulness(row, to_hide) == most)
  rows
}

// A cause is judged by how many needs it meets now, and then by whether it hides anything else,
// since a later cause may need it for that.
fn Search.usefulness(self, row: Size, to_hide: Set<Size>) -> (Int, Bool) {
  hides = @index.suspects[row].hides
  masks = hides.count(symptom => to_hide.has(symptom))
  (@gain(row) + masks, hides.size > masks)
}

// Returns the free causes to try for explaining more.
fn Search.sources(self, open: [Size], goal: Size) -> List<Size> {
  proved require @are_open(open) and @chosen.size < @max_size and @explained < goal
  claim @are_options(result, goal)

  spare = @explained + open.size - goal
  if spare < 0 {
    proof open_bounds_coverage(self, open)
    return []
  }

  // The symptom with the fewest producers makes the fewest branches.
  scarcest = open.min_by(symptom => @count_free(@index.producers[symptom]))
    else panic("the goal needs an open symptom")
  producers = @free_among(@index.producers[scarcest])
  if spare == 0 { return producers }

  // But each symptom that may be left unexplained means another batch of them.
  strong = @strong_causes(goal)
  if strong.size <= producers.size * (spare + 1) { strong } else { producers }
}

// Returns the free causes that would gain their share of the goal. It can't be met without one.
fn Search.strong_causes(self, goal: Size) -> List<Size> {
  proved require @chosen.size < @max_size and @explained < goal
  claim @are_options(result, goal)

  share = (goal - @explained).ceil_div(@max_size - @chosen.size)
  var strong = List<Size>()
  for row, is_free in @is_free {
    invariant are_numbers(strong, row) and every each in strong { @is_free[each] }
    invariant if strong.is_empty() { @gain_at_most(share - 1, row) }

    if is_free and @gain(row) >= share { strong.push(row) }
  }

  prove if strong.is_empty() { @is_dead_end(goal) } by { weak_is_dead_end(self, share - 1, goal) }
  strong
}

// Returns the unexplained symptoms that a free cause can produce.
fn Search.open_symptoms(self) -> List<Size> {
  claim @are_open(result)

  var open = List<Size>()
  for symptom, rows in @index.producers {
    if @source_counts[symptom] == 0 and rows.any(row => @is_free[row]) { open.push(symptom) }
  }

  open
}

// Returns how many more symptoms would be explained if this cause were chosen.
fn Search.gain(self, row: Size) -> Int {
  proved require row < @is_free.size
  claim result == @index.gain(@chosen, row)

  proof gain_is_counted(self, row)
  @index.suspects[row].explains.count(symptom => @source_counts[symptom] == 0)
}

// No `count` free causes can explain more new symptoms than this between them.
fn Search.best_total_gain(self, count: Size, open: [Size]) -> Int {
  proved require @are_open(open)
  claim @bounds_gains(count, result)

  if count == 0 { return 0 }

  var best = List<Int>()  // Largest first.
  spec var counted: List<Size> = []
  for symptom in open {
    invariant @are_best_gains(best, count, counted)

    for at, row in @index.producers[symptom] {
      invariant @has_counted(counted, symptom, @index.producers[symptom][..at])

      // A cause is counted just once, under the first new symptom that it explains.
      if not @is_free[row] or @first_new_symptom(row) != symptom { continue }
      spec before = best
      keep_largest(edit best, @gain(row), count)
      proof counts_one_more(self, before, best, count, counted, row)
      spec counted += [row]
    }
  }

  proof all_are_counted(self, best, count, counted, open)
  best.sum()
}

// Adds a gain to the `count` largest so far, if it's one of them.
inline fn keep_largest(edit best: List<Int>, gain: Int, count: Size) {
  proved require is_ranking(best, count) and count > 0 and gain >= 0
  claim is_ranking(best, count) and allows_for(best, old best, gain, count)

  if best.size == count and gain <= best[count - 1] { return }

  at = best.partition_point(other => other >= gain)
  best.insert(at, gain)
  best.truncate(count)
  proof insertion_allows_for(best, old best, gain, count, at)
}

fn Search.first_new_symptom(self, row: Size) -> Size? {
  claim result == @first_uncovered(row)

  @index.suspects[row].explains.first_where(symptom => @source_counts[symptom] == 0)
}

fn Search.free_among(self, rows: [Size]) -> List<Size> { rows.filter(row => @is_free[row]) }

fn Search.count_free(self, rows: [Size]) -> Int { rows.count(row => @is_free[row]) }

fn Search.choose(edit self, row: Size) {
  proved require row < @is_free.size
    and not @is_free[row]
    and not @chosen.has(row)
    and @chosen.size < @max_size
  claim @chosen == old @chosen + [row]

  @chosen.push(row)
  symptoms = @index.suspects[row].explains
  for at, symptom in symptoms {
    invariant every other, count in @source_counts {
      count == (old @source_counts)[other] + Int(symptoms[..at].has(other))
    }

    if @source_counts[symptom] == 0 { @explained += 1 }
    @source_counts[symptom] += 1
  }
}

fn Search.undo_choice(edit self) {
  proved require not @chosen.is_empty()
  claim @chosen == (old @chosen)[..old @chosen.size - 1]

  row = @chosen.pop() else panic("there's no choice to undo")
  symptoms = @index.suspects[row].explains
  for at, symptom in symptoms {
    invariant every other, count in @source_counts {
      count == (old @source_counts)[other] - Int(symptoms[..at].has(other))
    }

    @source_counts[symptom] -= 1
    if @source_counts[symptom] == 0 { @explained -= 1 }
  }
}
