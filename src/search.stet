// The search for the groups of causes that explain the most.
//
// These steps make the answer right, and they're all in this file:
// - `answers` sets a goal, which is a number of symptoms to explain, and lowers it until it's met.
// - `explore` takes the group so far, which starts as the confirmed causes. If that meets the goal
//   and has no cause ruled out, `judge` keeps it, unless it has a cause to spare.
// - Otherwise `extend` tries the free causes for its next place, a batch at a time, and explores
//   each larger group. A cause that has been tried is set aside, so no group is reached twice.
//
// Everything else only makes it quick. search/batches.stet chooses which causes to try next, and
// search/shortcuts.stet skips groups that can't be answers. Both are marked below as shortcuts.

part search/batches, search/shortcuts, proofs/bounds, proofs/search

import ./index { Index, coverage_grows }
import ./needed { needs_every_cause }
import ./numbering { are_numbers, is_ascending, is_subset }
import ./possible { are_possible }

// Returns the rows of each group of up to `max_size` causes that explains as many symptoms as any
// can, and has no cause to spare, in the table's order. There are none if the confirmed causes and
// their hiders don't fit.
pub fn answers(take index: Index, possible: [Bool], max_size: Size) -> List<List<Size>> {
  proved require are_possible(possible, index)
  claim terminates
  claim if result.is_empty() { (old index).is_out_of_reach(0, max_size) }
  claim result.is_empty() or are_answers(result, old index, max_size)

  confirmed = index.confirmed_rows()
  proof confirmed_take_room(index, confirmed, max_size)
  if confirmed.size > max_size { return [] }

  symptom_count = index.producers.size
  var search = Search(index, possible, confirmed, max_size)

  // Shortcut: no goal can be met if the confirmed causes have no room for their hiders.
  if not search.has_room_for(search.chosen) { return [] }

  // Aiming high first means never collecting groups that a later one beats. At worst the goal falls
  // to what the confirmed causes explain by themselves.
  lowest_goal = search.explained
  proof start_sets_lowest_goal(search)

  for goal in reverse lowest_goal..symptom_count + 1 {
    invariant search.is_at_start(old index, max_size)

    // No group meets any of the goals that have been tried.
    invariant (old index).is_out_of_reach(goal, max_size)

    var found = List<List<Size>>()
    spec start = search
    search.explore(goal, edit found)
    proof goal_is_settled(start, found, goal)
    if not found.is_empty() { return found.sorted() }
  }

  []
}

pub spec fn are_answers(groups: [List<Size>], index: Index, max_size: Int) -> Bool {
  groups.all_distinct(rows => rows)
    and (every rows in groups { index.is_answer(rows, max_size) })
    and every rows: List<Size> {
      if index.is_answer(rows, max_size) { groups.has(rows) }
    }
}

type Search {
  index: Index,
  max_size: Size,
  // The group so far.
  chosen: List<Size> = [],
  // For each cause, whether it may still be chosen: it's possible, and isn't chosen or set aside.
  is_free: List<Bool>,
  // For each present symptom, how many of the chosen causes can produce it.
  source_counts: List<Size>,
  // How many present symptoms have a source.
  explained: Size = 0,
}
  claim @is_free.size == @index.suspects.size and @source_counts.size == @index.producers.size
  claim @chosen.size <= @max_size and are_numbers(@chosen, @is_free.size)
  claim every row in @chosen { not @is_free[row] }
  claim every symptom, count in @source_counts {
    count == @chosen.count(row => @index.explains(row, symptom))
  }
  claim @explained == @source_counts.count(count => count > 0)

fn Search.new(take index: Index, possible: [Bool], confirmed: [Size], max_size: Size) -> Search {
  proved require index.are_confirmed(confirmed) and confirmed.size <= max_size
  proved require are_possible(possible, index)
  claim result.is_at_start(old index, max_size)

  source_counts: List<Size> = List.filled(index.producers.size, 0)
  var search = Search { index, max_size, is_free: possible, source_counts }
  for at, row in confirmed {
    invariant search.chosen == confirmed[..at] and search.max_size == max_size
    invariant every other, is_free in search.is_free {
      is_free == (possible[other] and not search.chosen.has(other))
    }

    search.is_free[row] = false
    search.choose(row)
  }

  search
}

// Finds the ways to add free causes to the chosen ones so that `goal` symptoms are explained, and
// no cause is ruled out or could be spared. It leaves the search as it was.
fn Search.explore(edit self, goal: Size, edit found: List<List<Size>>) {
  decreases (@max_size - @chosen.size, 2)
  proved require @is_fresh(found) and @respects_findings()
  claim terminates
  claim @is_unchanged(old self) and @has_explored(old found, found, goal)

  // Shortcut: every group from here would have a cause to spare.
  if @has_idle_cause() {
    proof idle_is_dead_end(self, goal)
    return
  }

  unmasked = @index.unmasked_symptoms(@chosen)
  if unmasked.is_empty() and @explained >= goal {
    @judge(goal, edit found)
  } else if @chosen.size < @max_size {
    @extend(unmasked, goal, edit found)
  } else {
    proof full_is_dead_end(self, goal)
  }
}

// Keeps a group that has met the goal, unless it has a cause to spare. Any larger group that's made
// from it would have one.
fn Search.judge(self, goal: Size, edit found: List<List<Size>>) {
  proved require @is_fresh(found) and @respects_findings()
  proved require @index.is_viable(@chosen) and @explained >= goal
  claim @has_explored(old found, found, goal)

  rows = @chosen.sorted()
  proof chosen_meets(self, rows, goal)
  proof more_is_needless(self, rows, goal)
  if needs_every_cause(@index, rows) { found.push(rows) }
}

// Tries causes for the group's next place, a batch at a time. Each batch finds the groups that have
// one of its causes, and leaves the rest to later batches.
fn Search.extend(edit self, unmasked: [Size], goal: Size, edit found: List<List<Size>>) {
  decreases (@max_size - @chosen.size, 1)
  proved require @is_fresh(found) and @respects_findings() and @is_unfinished(unmasked, goal)
  claim terminates
  claim @is_unchanged(old self) and @has_explored(old found, found, goal)

  var set_aside = List<Size>()
  loop {
    decreases @total_free()
    invariant @is_as_before(old self, set_aside)
    invariant @is_fresh(found) and (old self).has_added(old found, found, goal)
    invariant @has_lost_nothing(old self, found, goal)

    // Shortcut: the batch is chosen to leave little to try, and is empty at a dead end.
    open = @open_symptoms()
    batch = @next_batch(unmasked, open, goal)
    if batch.is_empty() { break }

    @try_batch(batch, open, goal, edit found)
    set_aside.extend(batch)

    // Shortcut: a cause that needs one of the batch as a hider is no use to later batches.
    if @has_room_to_mix() { set_aside += @set_aside_dependents(batch) }
  }

  @free_again(set_aside)
}

// Explores the groups that have each cause in turn, and leaves them all set aside.
fn Search.try_batch(
  edit self,
  batch: [Size],
  open: [Size],
  goal: Size,
  edit found: List<List<Size>>,
) {
  decreases (@max_size - @chosen.size, 0)
  proved require @is_fresh(found) and @respects_findings() and @chosen.size < @max_size
  proved require @are_options(batch, goal) and @are_open(open)
  claim terminates
  claim @is_as_before(old self, batch) and @total_free() == (old self).total_free() - batch.size
  claim @is_fresh(found) and (old self).has_added(old found, found, goal)
  claim @has_lost_nothing(old self, found, goal)

  later_gain = @best_total_gain(@max_size - @chosen.size - 1, open)
  proof gains_bound_coverage(self, later_gain)
  for at, row in batch {
    invariant @is_as_before(old self, batch[..at]) and @total_free() == (old self).total_free() - at
    invariant @is_fresh(found) and (old self).has_added(old found, found, goal)

    // Each answer has been found or can still be reached, and the bound holds for the whole batch.
    invariant @has_lost_nothing(old self, found, goal) and @bounds_coverage(later_gain)

    spec before = self
    @is_free[row] = false

    // Setting a cause aside can only lower what the rest can gain.
    proof bound_still_holds(self, before, row, later_gain)

    // Shortcut: even the best of the other causes couldn't make up the goal.
    if @falls_short(row, later_gain, goal) { continue }

    @choose(row)

    // The groups that have this cause are dealt with now, and those that lack it are left.
    prove @reaches_part_of(before, row, having: true)

    // allow(deep-input): each level chooses another of the table's causes, up to max_size.
    @explore(goal, edit found)
    @undo_choice()
    prove @reaches_part_of(before, row, having: false)

    // And the search comes back from the choice as it was.
    proof bound_still_holds(self, before, row, later_gain)
  }
}

fn Search.free_again(edit self, rows: [Size]) {
  proved require every row in rows { row < @is_free.size and not @chosen.has(row) }
  claim every row, is_free in @is_free { is_free == ((old @is_free)[row] or rows.has(row)) }

  for row in rows { @is_free[row] = true }
}

// A symptom is open if it's unexplained, and a free cause can produce it.
fn Search.open_symptoms(self) -> List<Size> {
  claim @are_open(result)

  var open = List<Size>()
  for symptom, rows in @index.producers {
    if @source_counts[symptom] == 0 and rows.any(row => @is_free[row]) { open.push(symptom) }
  }

  open
}

// Returns how many more symptoms would be explained if this cause were chosen.
fn Search.gain(self, row: Size) -> Int {
  proved require row < @is_free.size
  claim result == @index.gain(@chosen, row)

  proof gain_is_counted(self, row)
  @index.suspects[row].explains.count(symptom => @source_counts[symptom] == 0)
}

fn Search.free_among(self, rows: [Size]) -> List<Size> { rows.filter(row => @is_free[row]) }

fn Search.count_free(self, rows: [Size]) -> Int { rows.count(row => @is_free[row]) }

fn Search.choose(edit self, row: Size) {
  proved require row < @is_free.size
    and not @is_free[row]
    and not @chosen.has(row)
    and @chosen.size < @max_size
  claim @chosen == old @chosen + [row]

  @chosen.push(row)
  symptoms = @index.suspects[row].explains
  for at, symptom in symptoms {
    invariant every other, count in @source_counts {
      count == (old @source_counts)[other] + Int(symptoms[..at].has(other))
    }

    if @source_counts[symptom] == 0 { @explained += 1 }
    @source_counts[symptom] += 1
  }
}

fn Search.undo_choice(edit self) {
  proved require not @chosen.is_empty()
  claim @chosen == (old @chosen)[..old @chosen.size - 1]

  row = @chosen.pop() else panic("there's no choice to undo")
  symptoms = @index.suspects[row].explains
  for at, symptom in symptoms {
    invariant every other, count in @source_counts {
      count == (old @source_counts)[other] - Int(symptoms[..at].has(other))
    }

    @source_counts[symptom] -= 1
    if @source_counts[symptom] == 0 { @explained -= 1 }
  }
}
