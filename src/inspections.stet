// The causes that are worth inspecting next.

import ./causes { Cause }
import ./evidence { Evidence }
import ./explanation { Explanation }
import ./proofs/common { is_count }

// A cause to inspect, and how many of the leaders do and don't have it.
pub data Inspection { cause: Text, leaders_with: Size, leaders_without: Size }

// The inspections are exactly the uninspected causes that are in a leader, each once, with the most
// useful first. `causes` are the table's.
pub spec fn are_inspections_for(
  inspections: [Inspection],
  leaders: [Explanation],
  causes: [Frozen<Cause>],
  evidence: Evidence,
) -> Bool {
  inspections.all_distinct(inspection => inspection.cause)
    and are_ranked(inspections, causes)
    and (every inspection in inspections { is_tally_of(inspection, leaders) })
    and every name: Text {
      inspections.any(inspection => inspection.cause == name) == is_wanted(name, leaders, evidence)
    }
}

spec fn is_wanted(name: Str, leaders: [Explanation], evidence: Evidence) -> Bool {
  evidence.finding(name) == :uninspected and any leader in leaders { has_cause(leader, name) }
}

spec fn are_ranked(inspections: [Inspection], causes: [Frozen<Cause>]) -> Bool {
  every at, later in inspections {
    every earlier in inspections[..at] {
      worst_case(earlier) > worst_case(later)
        or (worst_case(earlier) == worst_case(later)
          and wins_tie(earlier.cause, later.cause, causes))
    }
  }
}

spec fn worst_case(inspection: Inspection) -> Int {
  min(inspection.leaders_with, inspection.leaders_without)
}

// The first is less rare than the second, or as rare and earlier in the table.
spec fn wins_tie(first: Str, second: Str, causes: [Frozen<Cause>]) -> Bool {
  every row, one in causes {
    every its_row, other in causes {
      if one.name == first and other.name == second {
        one.rarity < other.rarity or (one.rarity == other.rarity and row < its_row)
      }
    }
  }
}

spec fn is_tally_of(inspection: Inspection, leaders: [Explanation]) -> Bool {
  inspection.leaders_with == leaders.count(leader => has_cause(leader, inspection.cause))
    and inspection.leaders_without
      == leaders.count(leader => not has_cause(leader, inspection.cause))
}

spec fn has_cause(leader: Explanation, name: Str) -> Bool {
  any cause in leader.causes { cause.name == name }
}

pub fn next_inspections(
  leaders: [Explanation],
  causes: [Frozen<Cause>],
  evidence: Evidence,
) -> List<Inspection> {
  proved require causes.all_distinct(cause => cause.name)
  proved require every leader in leaders {
    every cause in leader.causes { causes.has(cause) }
  }

  claim are_inspections_for(result, leaders, causes, evidence)

  counts = leader_counts(leaders)
  var entries = List<Entry>()
  for row, cause in causes {
    invariant entries.all_distinct(entry => entry.row)
    invariant every entry in entries {
      entry.row < row and is_entry(entry, leaders, causes, evidence)
    }

    invariant every earlier in causes[..row] {
      if is_wanted(earlier.name, leaders, evidence) {
        any entry in entries { entry.inspection.cause == earlier.name }
      }
    }

    count = counts.get(cause.name) else continue
    if evidence.finding(cause.name) != :uninspected { continue }

    inspection = Inspection {
      cause: cause.name,
      leaders_with: count,
      leaders_without: leaders.size - count,
    }

    entries.push(Entry { inspection, rarity: cause.rarity, row })
  }

  entries.sort_by(entry => (-entry.inspection.smaller_count(), entry.rarity, entry.row))
  entries.map(entry => entry.inspection)
}

// An inspection, and what breaks its ties.
type Entry { inspection: Inspection, rarity: u32, row: Size }

spec fn is_entry(
  entry: Entry,
  leaders: [Explanation],
  causes: [Frozen<Cause>],
  evidence: Evidence,
) -> Bool {
  entry.row < causes.size
    and entry.inspection.cause == causes[entry.row].name
    and entry.rarity == causes[entry.row].rarity
    and is_tally_of(entry.inspection, leaders)
    and is_wanted(entry.inspection.cause, leaders, evidence)
}

fn Inspection.smaller_count(self) -> Int { min(@leaders_with, @leaders_without) }

// Returns how many leaders have each cause, for those that are in any.
fn leader_counts(leaders: [Explanation]) -> Map<Text, Int> {
  claim every name: Text {
    is_count(result.get(name), leaders.count(leader => has_cause(leader, name)))
  }

  var counts = Map<Text, Int>()
  for done, leader in leaders {
    for at, cause in leader.causes {
      invariant every name: Text {
        is_count(
          counts.get(name),
          leaders[..done].count(each => has_cause(each, name))
            + Int(leader.causes[..at].any(each => each.name == name)),
        )
      }

      counts.increment(cause.name)
    }
  }

  counts
}
