// Terms for claims about sets of alike causes. A set's causes resemble each other, whereas a
// group's would all be at fault together.

import ./causes { Cause }

// Each cause that's related to itself is in one set, along with just those that it's related to.
pub spec fn are_sets_by(
  sets: [List<Frozen<Cause>>],
  are_related: fn(Frozen<Cause>, Frozen<Cause>) -> Bool,
) -> Bool {
  are_apart(sets)
    and (every one: Frozen<Cause> {
      if are_related(one, one) {
        any set in sets { set.has(one) }
      }
    })
    and every set in sets {
      set.all_distinct(cause => cause) and every one in set {
        every other: Frozen<Cause> { set.has(other) == are_related(one, other) }
      }
    }
}

// Each set names two or more of these causes, and no name comes twice.
pub spec fn are_name_sets(name_sets: [List<Text>], causes: [Frozen<Cause>]) -> Bool {
  every at, names in name_sets {
    names.size >= 2 and names.all_distinct(name => name) and every name in names {
      (any cause in causes { cause.name == name })
        and every earlier in name_sets[..at] { not earlier.has(name) }
    }
  }
}

// No cause is in two sets.
pub spec fn are_apart(sets: [List<Frozen<Cause>>]) -> Bool {
  every at, set in sets {
    every earlier in sets[..at] {
      every cause in set { not earlier.has(cause) }
    }
  }
}

pub proof fn filter_keeps_apart(sets: [List<Frozen<Cause>>]) {
  require are_apart(sets)
  claim are_apart(sets.filter(set => set.size > 1))
}
