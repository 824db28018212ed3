// Finds the causes that can take each other's places in every explanation.

part proofs/swaps

import ./cause_sets { are_sets_by }
import ./causes { Cause, Table }
import ./evidence { Evidence }
import ./explain { are_from, have_same_causes, is_in_table_order }
import ./explanation { Explanation, left_unexplained }
import ./index { Index }
import ./numbering { are_numbers, ascending, is_ascending, is_subset }
import ./proofs/common { filter_twice }
import ./roster { Roster, is_named, pick_out, sources_agree }
import ./rules { has_source }

pub spec fn can_swap(
  one: Frozen<Cause>,
  other: Frozen<Cause>,
  explanations: [Explanation],
) -> Bool {
  is_named(one, explanations)
    and can_replace(one, other, explanations)
    and can_replace(other, one, explanations)
}

spec fn can_replace(
  out: Frozen<Cause>,
  substitute: Frozen<Cause>,
  explanations: [Explanation],
) -> Bool {
  every found in explanations {
    if found.causes.has(out) {
      any swapped in explanations { is_swap(found, out, swapped, substitute) }
    }
  }
}

// `swapped` has the substitute in place of `out`, and leaves the same symptoms unexplained.
spec fn is_swap(
  found: Explanation,
  out: Frozen<Cause>,
  swapped: Explanation,
  substitute: Frozen<Cause>,
) -> Bool {
  swapped.causes.has(substitute)
    and have_same_causes(
      found.causes.filter(cause => cause != out),
      swapped.causes.filter(cause => cause != substitute),
    )
    and left_unexplained(found.causes, found.evidence.value)
      == left_unexplained(swapped.causes, swapped.evidence.value)
}

// A cause that can't swap with another has a set to itself.
pub fn swappable_sets(
  explanations: [Explanation],
  evidence: Evidence,
  faults: ProofOnly<Table>,
) -> List<List<Frozen<Cause>>> {
  proved require are_from(explanations, faults)
  proved require every found in explanations { identical(found.evidence.value, evidence) }
  claim are_sets_by(result, (one, other) => can_swap(one, other, explanations))

  roster = Roster(explanations)
  (vacancies, index) = (Vacancies(roster), Index(roster.causes, evidence))
  var alike = Map<Niche, List<Frozen<Cause>>>()
  spec var niches: List<Niche> = []
  for row, cause in roster.causes {
    invariant niches.size == row and is_by_niche(alike, niches, roster.causes)

    niche = Niche(row, vacancies, index, proof_only(roster))
    spec niches += [niche]
    alike.get_or_insert(niche, []).push(cause)
  }

  proof niches_show_swaps(
    alike, niches, vacancies.all, explanations, roster, index, faults, evidence,
  )
  alike.values()
}

// A vacancy is the rows of an explanation with one of its causes taken out.
type Vacancies {
  all: Set<List<Size>>,
  // For each row, the positions of the vacancies that it fills.
  filled: List<List<Size>>,
}

fn Vacancies.new(roster: Roster) -> Vacancies {
  proved require every rows in roster.groups { are_numbers(rows, roster.causes.size) }
  claim result.filled.size == roster.causes.size
  claim every row, positions in result.filled {
    are_filled(positions, row, roster.groups, result.all.keys())
  }

  var all = Set<List<Size>>(), filled = List.filled(roster.causes.size, List<Size>())
  for done, rows in roster.groups {
    for at, row in rows {
      invariant every each, positions in filled {
        are_filled(positions, each, roster.groups[..done + Int(rows[..at].has(each))], all.keys())
      }

      spec before = all.keys()

      // Causes are in the table's order, so equal sets are equal lists.
      others = rows.filter(other => other != row)
      position = all.position(others) else all.size
      if position == all.size { all.put(others) }
      prove every each, positions in filled {
        are_filled(positions, each, roster.groups[..done + Int(rows[..at].has(each))], all.keys())
      } by {
        positions_stay(
          positions,
          each,
          roster.groups[..done + Int(rows[..at].has(each))],
          before,
          all.keys(),
        )
      }

      filled[row].push(position)
    }
  }

  Vacancies { all, filled }
}

// Two causes can swap exactly when they have the same niche. Keeping what each explanation leaves
// unexplained would show that too, but could take gigabytes.
type Niche {
  // The positions of the vacancies that the cause fills.
  vacancies: List<Size>,
  // The present symptoms that it alone explains, in one explanation or more.
  symptoms: List<Size>,
}

fn Niche.new(row: Size, vacancies: Vacancies, index: Index, roster: ProofOnly<Roster>) -> Niche {
  proved require row < vacancies.filled.size
    and are_filled(vacancies.filled[row], row, roster.groups, vacancies.all.keys())
  claim is_niche(result, row, roster.groups, vacancies.all.keys(), index)

  filled = vacancies.filled[row]
  symptoms = index.suspects[row].explains.filter(symptom => {
    filled.any(position => not index.has_source(vacancies.all.key_at(position), symptom))
  })

  Niche { vacancies: ascending(filled), symptoms: ascending(symptoms) }
}
