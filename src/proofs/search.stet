// The terms and lemmas for the search's proofs.

part of search

// Nothing has changed, except that some causes that were free have been set aside.
spec fn Search.is_as_before(self, before: Search, set_aside: [Size]) -> Bool {
  @chosen == before.chosen
    and @max_size == before.max_size
    and identical(@index, before.index)
    and @is_free.size == before.is_free.size
    and (every row in set_aside { row < @is_free.size and before.is_free[row] })
    and every row, is_free in @is_free {
      is_free == (before.is_free[row] and not set_aside.has(row))
    }
}

// The group has all the chosen causes, and its others are free.
spec fn Search.can_reach(self, rows: [Size]) -> Bool {
  is_subset(@chosen, rows)
    and every row in rows { row < @is_free.size and (@chosen.has(row) or @is_free[row]) }
}

// No group has been found twice, or can be found again from here.
spec fn Search.is_fresh(self, found: [List<Size>]) -> Bool {
  found.all_distinct(rows => rows) and every rows in found { not @can_reach(rows) }
}

// No group has been lost, and each new one can be reached from here and meets the goal.
spec fn Search.has_added(self, before: [List<Size>], found: [List<Size>], goal: Int) -> Bool {
  (every rows in before { found.has(rows) }) and every rows in found {
    before.has(rows) or (@can_reach(rows) and @index.meets(rows, goal, @max_size))
  }
}

proof fn explained_is_coverage(search: Search) {
  claim search.explained == search.index.coverage(search.chosen)
}

proof fn chosen_meets(search: Search, rows: [Size], goal: Int) {
  require is_permutation(rows, search.chosen), rows.sorted((a, b) => a < b)
  require search.index.is_viable(search.chosen), search.explained >= goal
  claim search.can_reach(rows) and search.index.meets(rows, goal, search.max_size)

  explained_is_coverage(search)
}
