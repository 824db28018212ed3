// The causes that some explanations name, put into numbers. Very many explanations share a few
// causes, so whatever takes a look at a cause's signature should be done just once for each.

import ./causes { Cause }
import ./explanation { Explanation }
import ./index { Index }
import ./rules { has_source }

pub data Roster {
  // In the order that the explanations first name them. A cause's row is its place here, and not
  // its place in the table.
  causes: List<Frozen<Cause>>,
  // For each explanation, its causes' rows.
  groups: List<List<Size>>,
}

// No two different causes share a name.
pub spec fn have_unique_names(explanations: [Explanation]) -> Bool {
  every one: Frozen<Cause> {
    every other: Frozen<Cause> {
      if is_named(one, explanations) and is_named(other, explanations) and one.name == other.name {
        one == other
      }
    }
  }
}

pub spec fn is_named(cause: Frozen<Cause>, explanations: [Explanation]) -> Bool {
  any found in explanations { found.causes.has(cause) }
}

pub spec fn Roster.describes(self, explanations: [Explanation]) -> Bool {
  @causes.all_distinct(cause => cause.name)
    and (every cause in @causes { is_named(cause, explanations) })
    and @groups.size == explanations.size
    and every at, rows in @groups { pick_out(rows, explanations[at].causes, @causes) }
}

pub spec fn pick_out(rows: [Size], group: [Frozen<Cause>], causes: [Frozen<Cause>]) -> Bool {
  rows.size == group.size
    and every at, row in rows { row < causes.size and causes[row] == group[at] }
}

pub fn Roster.new(explanations: [Explanation]) -> Roster {
  proved require have_unique_names(explanations)
  claim result.describes(explanations)

  var by_name = Map<Text, Frozen<Cause>>(), groups = List<List<Size>>()
  for done, found in explanations {
    invariant groups.size == done
    invariant every name, cause in by_name { cause.name == name and is_named(cause, explanations) }
    invariant every at, rows in groups { pick_out(rows, explanations[at].causes, by_name.values()) }

    groups.push(enroll(edit by_name, found.causes))
  }

  Roster { causes: by_name.values(), groups }
}

// Adds the causes that are new, and returns the group's rows.
fn enroll(edit by_name: Map<Text, Frozen<Cause>>, group: [Frozen<Cause>]) -> List<Size> {
  proved require group.all_distinct(cause => cause.name)
  proved require every cause in group {
    if by_name.get(cause.name) is some(known) { known == cause }
  }

  claim (old by_name).values().is_prefix_of(by_name.values())
  claim every name, cause in by_name {
    (old by_name).get(name) == cause or (cause.name == name and group.has(cause))
  }

  claim pick_out(result, group, by_name.values())

  var rows = List<Size>()
  for cause in group { rows.push(by_name.position_or_insert(cause.name, cause)) }

  rows
}

pub proof fn sources_agree(
  rows: [Size],
  group: [Frozen<Cause>],
  causes: [Frozen<Cause>],
  index: Index,
  present: Set<Text>,
  absent: Set<Text>,
) {
  require index.numbers(causes, present, absent), pick_out(rows, group, causes)
  claim every number, symptom in present.keys() {
    index.covers(rows, number) == has_source(group, symptom)
  }
}
