// The terms and lemmas for the search's proofs.

part of search

spec fn Search.is_unchanged(self, before: Search) -> Bool {
  @chosen == before.chosen
    and @is_free == before.is_free
    and @max_size == before.max_size
    and identical(@index, before.index)
}

spec fn Search.total_free(self) -> Int { @is_free.count(is_free => is_free) }

// Nothing has changed, except that some causes that were free have been set aside.
spec fn Search.is_as_before(self, before: Search, set_aside: [Size]) -> Bool {
  @chosen == before.chosen
    and @max_size == before.max_size
    and identical(@index, before.index)
    and @is_free.size == before.is_free.size
    and (every row in set_aside { row < @is_free.size and before.is_free[row] })
    and every row, is_free in @is_free {
      is_free == (before.is_free[row] and not set_aside.has(row))
    }
}

// The group has all the chosen causes, and its others are free.
spec fn Search.can_reach(self, rows: [Size]) -> Bool {
  is_subset(@chosen, rows)
    and every row in rows { row < @is_free.size and (@chosen.has(row) or @is_free[row]) }
}

spec fn Search.reaches_part_of(self, before: Search, row: Size, having: Bool) -> Bool {
  every rows: List<Size> {
    @can_reach(rows) == (before.can_reach(rows) and rows.has(row) == having)
  }
}

spec fn Search.reaches_viable_groups_of(self, before: Search) -> Bool {
  every rows: List<Size> {
    if before.can_reach(rows) and before.index.is_viable(rows) { @can_reach(rows) }
  }
}

// No group has been found twice, or can be found again from here.
spec fn Search.is_fresh(self, found: [List<Size>]) -> Bool {
  found.all_distinct(rows => rows) and every rows in found { not @can_reach(rows) }
}

// No group has been lost, and each new one can be reached from here, meets the goal and is minimal.
spec fn Search.has_added(self, before: [List<Size>], found: [List<Size>], goal: Int) -> Bool {
  (every rows in before { found.has(rows) }) and every rows in found {
    before.has(rows)
      or (@can_reach(rows) and @index.meets(rows, goal, @max_size) and @index.is_minimal(rows))
  }
}

proof fn explained_is_coverage(search: Search) {
  claim search.explained == search.index.coverage(search.chosen)
}

proof fn chosen_meets(search: Search, rows: [Size], goal: Int) {
  require is_permutation(rows, search.chosen), rows.sorted((a, b) => a < b)
  require search.index.is_viable(search.chosen),
    search.respects_findings(),
    search.explained >= goal
  claim search.can_reach(rows) and search.index.meets(rows, goal, search.max_size)

  explained_is_coverage(search)
}

// The confirmed causes are chosen, and the cleared ones never can be.
spec fn Search.respects_findings(self) -> Bool {
  @index.has_all_confirmed(@chosen)
    and @index.has_none_cleared(@chosen)
    and every row, is_free in @is_free { not is_free or @index.suspects[row].finding != :cleared }
}

proof fn confirmed_take_room(index: Index, confirmed: [Size], max_size: Int) {
  require index.are_confirmed(confirmed)
  claim if confirmed.size > max_size { index.is_out_of_reach(0, max_size) }

  prove every rows: List<Size> {
    if index.has_all_confirmed(rows) { confirmed.size <= rows.size }
  } by {
    pigeonhole(confirmed, row => row, rows)
  }
}

// Every group explains at least what the confirmed causes do.
proof fn start_sets_lowest_goal(start: Search) {
  require start.is_at_start(start.index, start.max_size)
  claim if start.index.is_out_of_reach(start.explained, start.max_size) {
    start.index.is_out_of_reach(0, start.max_size)
  }

  explained_is_coverage(start)
  prove every rows: List<Size> {
    if start.index.meets(rows, 0, start.max_size) {
      start.index.meets(rows, start.explained, start.max_size)
    }
  } by {
    coverage_grows(start.index, start.chosen, rows)
  }
}

// Every allowed group can still be reached.
spec fn Search.is_at_start(self, index: Index, max_size: Int) -> Bool {
  @respects_findings()
    and identical(@index, index)
    and @max_size == max_size
    and every rows: List<Size> {
      if index.allows(rows) { @can_reach(rows) }
    }
}

spec fn Search.needs_hider(self, symptom: Size) -> Bool { @index.rules_out(@chosen, symptom) }

// The group has room for another cause, and needs one, either to hide a symptom or to meet the
// goal.
spec fn Search.is_unfinished(self, unmasked: [Size], goal: Int) -> Bool {
  @chosen.size < @max_size
    and (every symptom in unmasked { @needs_hider(symptom) })
    and (not unmasked.is_empty() or @explained < goal)
}

// The group can be reached from here, and just meets the goal.
spec fn Search.should_find(self, rows: [Size], goal: Int) -> Bool {
  @can_reach(rows) and @index.just_meets(rows, goal, @max_size)
}

spec fn Search.misses_nothing(self, found: [List<Size>], goal: Int) -> Bool {
  every rows: List<Size> {
    if @should_find(rows, goal) { found.has(rows) }
  }
}

// Every group that should be found from here has been added, once, and nothing else has.
spec fn Search.has_explored(self, before: [List<Size>], found: [List<Size>], goal: Int) -> Bool {
  found.all_distinct(rows => rows)
    and @has_added(before, found, goal)
    and @misses_nothing(found, goal)
}

spec fn Search.is_dead_end(self, goal: Int) -> Bool {
  every rows: List<Size> { not @should_find(rows, goal) }
}

// They're free causes, and there are some unless nothing is left to find.
spec fn Search.are_options(self, rows: [Size], goal: Int) -> Bool {
  are_numbers(rows, @is_free.size)
    and (every row in rows { @is_free[row] })
    and if rows.is_empty() { @is_dead_end(goal) }
}

// With no free cause to hide the symptom, every group from here has a cause that's ruled out.
proof fn hiders_are_options(search: Search, hiders: [Size], symptom: Size, goal: Int) {
  require search.needs_hider(symptom), symptom < search.index.hiders.size
  require hiders == search.index.hiders[symptom].filter(row => search.is_free[row])
  claim search.are_options(hiders, goal)

  prove every rows: List<Size> {
    if search.can_reach(rows) and search.index.is_viable(rows) { not hiders.is_empty() }
  }
}

// Each group that was to be found has been, or can still be reached.
spec fn Search.has_lost_nothing(self, before: Search, found: [List<Size>], goal: Int) -> Bool {
  every rows: List<Size> {
    if before.should_find(rows, goal) { found.has(rows) or @can_reach(rows) }
  }
}

// Any group with an idle cause would do as well without it.
proof fn idle_is_dead_end(search: Search, goal: Int) {
  require any row in search.chosen { search.is_idle(row) }
  claim search.is_dead_end(goal)

  if search.chosen.first_where(row => search.is_idle(row)) is some(idle) {
    prove every rows: List<Size> {
      if search.should_find(rows, goal) { false }
    } by {
      fewer = rows.filter(row => row != idle)
      prove search.index.allows(fewer)
      prove every symptom in search.index.suspects[idle].explains {
        search.index.covers(fewer, symptom)
      } by {
        has_another(search.chosen, idle, row => search.index.explains(row, symptom))
      }

      prove search.index.coverage(fewer) >= search.index.coverage(rows)
      prove is_subset(fewer, rows) and not is_subset(rows, fewer)
    }
  }
}

proof fn has_another(rows: [Size], one: Size, test: fn(Size) -> Bool) {
  require rows.all_distinct(row => row), rows.count(test) > 1
  claim any row in rows { row != one and test(row) }
}

proof fn more_is_needless(search: Search, sorted: [Size], goal: Int) {
  require is_permutation(sorted, search.chosen), search.index.meets(sorted, goal, search.max_size)
  claim every rows: List<Size> {
    if search.should_find(rows, goal) { rows == sorted }
  } by {
    same_members_sorted(rows, sorted, (a, b) => a < b)
  }
}

proof fn full_is_dead_end(search: Search, goal: Int) {
  require search.chosen.size >= search.max_size
  require not search.index.is_viable(search.chosen) or search.explained < goal
  claim search.is_dead_end(goal)

  prove every rows: List<Size> {
    if search.should_find(rows, goal) { false }
  } by {
    pigeonhole(search.chosen, row => row, rows)
    coverage_grows(search.index, rows, search.chosen)
    explained_is_coverage(search)
  }
}

// A lemma's lists may be of any length, but `every rows: List<Size>` only covers those that a
// program could hold, which have at most 2^48 items. So a lemma needs this before it can apply such
// a claim to a list that it was given. It's no limit of the package's, since every real list meets
// it.
spec fn fits_in_a_list(rows: [Size]) -> Bool { rows.size <= 1 << 48 }

// Once every higher goal is out of reach, exploring this one finds the answers or rules it out.
proof fn goal_is_settled(start: Search, found: [List<Size>], goal: Int) {
  spec index = start.index
  spec max_size = start.max_size

  require start.is_at_start(index, max_size), goal >= 0, index.is_out_of_reach(goal + 1, max_size)
  require every rows in found { fits_in_a_list(rows) }
  require found.all_distinct(rows => rows),
    start.has_added([], found, goal),
    start.misses_nothing(found, goal)

  claim if found.is_empty() {
    index.is_out_of_reach(goal, max_size)
  } else {
    are_answers(found, index, max_size)
  }

  prove every rows: List<Size> {
    if index.meets(rows, goal, max_size) {
      any part in found { index.just_meets(part, goal, max_size) }
    }
  } by {
    some_part_just_meets(index, rows, goal, max_size)
  }

  if not found.is_empty() {
    // The lemma is kept apart from the search's state, which would only slow its proof.
    highest_goal_gives_answers(index, found, goal, max_size)
  }
}

proof fn highest_goal_gives_answers(index: Index, found: [List<Size>], goal: Int, max_size: Int) {
  require goal >= 0, index.is_out_of_reach(goal + 1, max_size)
  require not found.is_empty(), found.all_distinct(rows => rows)
  require every rows in found {
    fits_in_a_list(rows) and index.meets(rows, goal, max_size) and index.is_minimal(rows)
  }

  require every rows: List<Size> {
    if index.just_meets(rows, goal, max_size) { found.has(rows) }
  }

  claim are_answers(found, index, max_size)

  // No group meets a higher goal, so those that meet this one explain exactly that many.
  prove every rows in found { index.coverage(rows) == goal } by {
    // One that explained more would meet the next goal.
    prove not index.meets(rows, goal + 1, max_size)
  }

  // An answer explains as many as the first group that was found, so it was found too.
  prove every rows: List<Size> {
    if index.is_answer(rows, max_size) { found.has(rows) }
  } by {
    // It explains no fewer, since it's one of the best.
    prove not index.meets(found[0], index.coverage(rows) + 1, max_size)

    // Nor does it explain more.
    prove not index.meets(rows, goal + 1, max_size)
  }
}

proof fn some_part_just_meets(index: Index, rows: [Size], goal: Int, max_size: Int) {
  require index.meets(rows, goal, max_size), fits_in_a_list(rows)
  decreases rows.size
  claim any part: List<Size> { index.just_meets(part, goal, max_size) }

  prove every fewer: List<Size> {
    if is_subset(fewer, rows)
        and not is_subset(rows, fewer)
        and index.allows(fewer)
        and index.coverage(fewer) >= goal {
      any part: List<Size> { index.just_meets(part, goal, max_size) }
    }
  } by {
    ordered = rows.filter(row => fewer.has(row))
    coverage_grows(index, fewer, ordered)
    prove ordered.size < rows.size and is_ascending(ordered) and index.allows(ordered)
    some_part_just_meets(index, ordered, goal, max_size)
  }
}
