// Why the search's bounds never understate what a group can explain, or overstate the hiders that
// it needs.

part of search

// The symptom is unexplained, and a free cause can produce it.
spec fn Search.is_open(self, symptom: Int) -> Bool {
  not @index.covers(@chosen, symptom)
    and any row, is_free in @is_free { is_free and @index.explains(row, symptom) }
}

spec fn Search.are_open(self, open: [Size]) -> Bool {
  (every symptom in open { symptom < @source_counts.size and @is_open(symptom) })
    and every symptom in 0..@source_counts.size {
      if @is_open(symptom) { open.has(symptom) }
    }
}

spec fn Search.total_gain(self, rows: [Size]) -> Int { rows.sum(row => @index.gain(@chosen, row)) }

// No `count` free causes have gains that add up to more than the bound.
spec fn Search.bounds_gains(self, count: Int, bound: Int) -> Bool {
  every rows: List<Size> {
    if rows.size <= count
        and are_numbers(rows, @is_free.size)
        and (every row in rows { @is_free[row] }) {
      @total_gain(rows) <= bound
    }
  }
}

// There are up to `count` gains, with the largest first.
spec fn is_ranking(best: [Int], count: Int) -> Bool {
  best.size <= count and best.sorted((a, b) => a > b) and every gain in best { gain >= 0 }
}

// The sum of the first `count` gains, or of them all if there are fewer.
spec fn top(best: [Int], count: Int) -> Int { best[..max(0, min(count, best.size))].sum() }

// The top few now are at least the top few before, or the new gain and one fewer of those.
spec fn allows_for(best: [Int], before: [Int], gain: Int, count: Int) -> Bool {
  every few in 1..=count {
    top(best, few) >= top(before, few) and top(best, few) >= top(before, few - 1) + gain
  }
}

proof fn insertion_allows_for(best: [Int], before: [Int], gain: Int, count: Int, at: Int) {
  require is_ranking(before, count), gain >= 0, 0 <= at <= before.size, at < count
  require every place, other in before { (other >= gain) == (place < at) }
  require best == (before[..at] + [gain] + before[at..])[..min(count, before.size + 1)]
  claim is_ranking(best, count) and allows_for(best, before, gain, count)
}

// No few of the counted causes gain more than the top few of `best`.
spec fn Search.are_best_gains(self, best: [Int], count: Int, counted: [Size]) -> Bool {
  is_ranking(best, count) and every rows: List<Size> {
    if rows.size <= count and rows.all_distinct(row => row) and is_subset(rows, counted) {
      @total_gain(rows) <= top(best, rows.size)
    }
  }
}

spec fn Search.first_uncovered(self, row: Size) -> Size? {
  suspect = @index.suspects.get(row) else return none
  suspect.explains.first_where(symptom => @source_counts.get(symptom) == 0)
}

// Of these causes, the free ones that are to be counted under this symptom have been.
spec fn Search.has_counted(self, counted: [Size], symptom: Size, rows: [Size]) -> Bool {
  every row in rows {
    if @is_free[row] and @first_uncovered(row) == symptom { counted.has(row) }
  }
}

proof fn counts_one_more(
  search: Search,
  before: [Int],
  best: [Int],
  count: Int,
  counted: [Size],
  row: Size,
) {
  require search.are_best_gains(before, count, counted), is_ranking(best, count)
  require allows_for(best, before, search.index.gain(search.chosen, row), count)
  claim search.are_best_gains(best, count, counted + [row])

  prove every rows: List<Size> {
    if rows.size <= count and rows.all_distinct(each => each) and is_subset(rows, counted + [row]) {
      search.total_gain(rows) <= top(best, rows.size)
    }
  } by {
    if rows.find(row) is some(at) {
      rest = rows.without(at)
      prove is_subset(rest, counted)
    }
  }
}

// A free cause that wasn't counted has no new symptom, so it gains nothing.
proof fn all_are_counted(search: Search, best: [Int], count: Int, counted: [Size], open: [Size]) {
  require search.are_best_gains(best, count, counted), search.are_open(open)
  require every symptom in open {
    search.has_counted(counted, symptom, search.index.producers[symptom])
  }

  claim search.bounds_gains(count, best.sum())

  prove every row, is_free in search.is_free {
    if is_free and not counted.has(row) { search.index.gain(search.chosen, row) == 0 }
  } by {
    gain_is_counted(search, row)
    if search.first_uncovered(row) is some(symptom) {
      prove search.is_open(symptom)
      prove search.index.producers[symptom].has(row)
    }
  }

  prove every rows: List<Size> {
    if rows.size <= count
        and are_numbers(rows, search.is_free.size)
        and (every row in rows { search.is_free[row] }) {
      search.total_gain(rows) <= best.sum()
    }
  } by {
    useful = rows.filter(row => counted.has(row))
    prove search.total_gain(rows) == search.total_gain(useful)
    prove useful.all_distinct(row => row) and is_subset(useful, counted)
    prove search.total_gain(useful) <= top(best, useful.size)
    prove top(best, useful.size) <= best.sum()
  }
}

proof fn gain_is_counted(search: Search, row: Size) {
  require row < search.index.suspects.size
  claim search.index.gain(search.chosen, row)
    == search.index.suspects[row].explains.count(symptom => search.source_counts[symptom] == 0)

  count_by_range(
    search.index.suspects[row].explains,
    search.source_counts.size,
    symptom => not search.index.covers(search.chosen, symptom),
  )
}

proof fn count_by_range(numbers: [Size], limit: Int, test: fn(Int) -> Bool) {
  require are_numbers(numbers, limit), limit >= 0
  claim numbers.count(number => test(number)) == range_list(0, limit)
    .count(number => (any each in numbers { each == number }) and test(number))

  if numbers.last() is some(last) {
    rest = numbers[..numbers.size - 1]
    count_by_range(rest, limit, test)
    count_differs_at(
      range_list(0, limit),
      last,
      number => (any each in numbers { each == number }) and test(number),
      number => (any each in rest { each == number }) and test(number),
    )
  }
}

proof fn open_bounds_coverage(search: Search, open: [Size]) {
  require search.are_open(open)
  claim every rows: List<Size> {
    if search.can_reach(rows) { search.index.coverage(rows) <= search.explained + open.size }
  } by {
    explained_is_coverage(search)
    symptoms = range_list(0, search.source_counts.size)
    count_either(
      symptoms,
      symptom => search.index.covers(rows, symptom),
      symptom => search.index.covers(search.chosen, symptom),
      symptom => search.is_open(symptom),
    )
    pigeonhole(
      symptoms.filter(symptom => search.is_open(symptom)),
      symptom => symptom,
      open.map(symptom => Int(symptom)),
    )
  }
}

// Whichever cause is chosen next, the rest of the group can't gain more than `later_gain`.
spec fn Search.bounds_coverage(self, later_gain: Int) -> Bool {
  every rows: List<Size> {
    if @can_reach(rows) and is_ascending(rows) and rows.size <= @max_size {
      every row in rows {
        @chosen.has(row)
          or @index.coverage(rows) <= @explained + @index.gain(@chosen, row) + later_gain
      }
    }
  }
}

proof fn gains_bound_coverage(search: Search, later_gain: Int) {
  require search.bounds_gains(search.max_size - search.chosen.size - 1, later_gain)
  claim search.bounds_coverage(later_gain)

  prove every rows: List<Size> {
    if search.can_reach(rows) and is_ascending(rows) and rows.size <= search.max_size {
      every row in rows {
        search.chosen.has(row)
          or search.index.coverage(rows)
            <= search.explained + search.index.gain(search.chosen, row) + later_gain
      }
    }
  } by {
    prove every row in rows {
      if not search.chosen.has(row) {
        search.index.coverage(rows)
          <= search.explained + search.index.gain(search.chosen, row) + later_gain
      }
    } by {
      rest = rows.filter(other => other != row and not search.chosen.has(other))
      prove rest.all_distinct(each => each)
      pigeonhole(search.chosen + [row] + rest, each => each, rows)
      explained_is_coverage(search)
      gains_add_up(search, rest + [row])
      coverage_grows(search.index, rows, search.chosen + (rest + [row]))
    }
  }
}

// No free cause in the first `count` rows gains more than this.
spec fn Search.gain_at_most(self, most: Int, count: Int) -> Bool {
  every row, is_free in @is_free {
    if row < count and is_free { @index.gain(@chosen, row) <= most }
  }
}

proof fn weak_is_dead_end(search: Search, most: Int, goal: Int) {
  spec room = search.max_size - search.chosen.size

  require room > 0, most >= 0, search.gain_at_most(most, search.is_free.size)
  require search.explained + room * most < goal

  claim search.is_dead_end(goal)

  prove every rows: List<Size> {
    if rows.size <= room - 1
        and are_numbers(rows, search.is_free.size)
        and (every row in rows { search.is_free[row] }) {
      search.total_gain(rows) <= (room - 1) * most
    }
  } by {
    prove search.total_gain(rows) <= rows.size * most
  }

  gains_bound_coverage(search, (room - 1) * most)
  explained_is_coverage(search)
  prove every rows: List<Size> {
    if search.should_find(rows, goal) { false }
  } by {
    if is_subset(rows, search.chosen) { coverage_grows(search.index, rows, search.chosen) }
  }
}

proof fn bound_still_holds(search: Search, before: Search, row: Size, later_gain: Int) {
  require before.bounds_coverage(later_gain), search.is_as_before(before, [row])
  claim search.bounds_coverage(later_gain)

  explained_is_coverage(search)
  explained_is_coverage(before)
}

// Causes may overlap, so together they gain no more than the sum of what each would alone.
proof fn gains_add_up(search: Search, rows: [Size]) {
  claim search.index.coverage(search.chosen + rows)
    <= search.index.coverage(search.chosen) + search.total_gain(rows)

  if rows.last() is some(last) {
    rest = rows[..rows.size - 1]
    gains_add_up(search, rest)
  }
}

proof fn count_either(
  items: [Int],
  test: fn(Int) -> Bool,
  one: fn(Int) -> Bool,
  other: fn(Int) -> Bool,
) {
  require every item in items {
    if test(item) { one(item) or other(item) }
  }

  claim items.count(test) <= items.count(one) + items.count(other)
}

// The group has every chosen cause, and none twice.
spec fn Search.builds_on_chosen(self, group: [Size]) -> Bool {
  are_numbers(group, @is_free.size) and is_subset(@chosen, group)
}

// The rows are a viable group that can be reached from here, and that has all of this one.
spec fn Search.completes(self, rows: [Size], group: [Size]) -> Bool {
  @can_reach(rows) and @index.is_viable(rows) and is_subset(group, rows)
}

// Every way to complete the group has this many causes or more.
spec fn Search.needs_at_least(self, group: [Size], size: Int) -> Bool {
  every rows: List<Size> {
    if @completes(rows, group) { size <= rows.size }
  }
}

// Every way to complete the group adds at least `count` of these causes.
spec fn Search.needs_some_of(self, group: [Size], causes: Set<Size>, count: Int) -> Bool {
  every rows: List<Size> {
    if @completes(rows, group) { added_count(rows, group, causes) >= count }
  }
}

spec fn added_count(rows: [Size], group: [Size], causes: Set<Size>) -> Int {
  rows.count(row => causes.has(row) and not group.has(row))
}

proof fn needs_one_more(
  search: Search,
  group: [Size],
  before: Set<Size>,
  causes: Set<Size>,
  count: Int,
  symptom: Size,
) {
  require search.builds_on_chosen(group), search.needs_some_of(group, before, count)
  require every row in before { causes.has(row) }
  require search.index.rules_out(group, symptom), symptom < search.index.hiders.size
  require every row in search.index.hiders[symptom] {
    if search.is_free[row] { causes.has(row) and not before.has(row) }
  }

  claim search.needs_some_of(group, causes, count + 1)

  prove every rows: List<Size> {
    if search.completes(rows, group) {
      added_count(rows, group, causes) > added_count(rows, group, before)
    }
  } by {
    prove any row in rows {
      not group.has(row) and search.index.suspects[row].hides.has(symptom)
    }

    prove any row in rows {
      not group.has(row) and causes.has(row) and not before.has(row)
    }
  }
}

proof fn needed_take_room(search: Search, group: [Size], causes: Set<Size>, count: Int) {
  require search.builds_on_chosen(group), search.needs_some_of(group, causes, count)
  claim every rows: List<Size> {
    if search.completes(rows, group) { group.size + count <= rows.size }
  } by {
    pigeonhole(group, row => row, rows.filter(row => group.has(row)))
  }
}
