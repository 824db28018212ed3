// What it means for causes to look alike, so that the evidence can't tell them apart. They do so in
// one of two ways: swaps.stet finds the causes that can swap, and signatures.stet finds those that
// are inseparable.

part proofs/lookalikes

import ./cause_sets { are_apart, are_name_sets, are_sets_by, filter_keeps_apart }
import ./causes { Cause, Table }
import ./evidence { Evidence }
import ./explain { are_from, have_same_causes, is_in_table_order }
import ./explanation { Explanation }
import ./rules { has_all_confirmed }
import ./signatures {
  are_differences, are_inseparable, are_inseparable_sets, compare_signatures, inseparable_sets,
}
import ./swaps { can_swap, swappable_sets }

// Two or more causes, any of which can take another's place in every explanation that has it, and
// leave the same symptoms unexplained. Or else causes that are all inseparable, and only can't take
// each other's places because an explanation needs two of them. None of them is confirmed.
pub data Lookalikes {
  // In the order that the explanations first name them.
  causes: List<Text>,
  // The unchecked symptoms that their signatures treat differently, sorted by name.
  differ_on: List<Text>,
  // Each set of them that agree on every unchecked symptom, and bear on the checked ones in the
  // same way, so that no further check of a symptom can separate them.
  inseparable: List<List<Text>>,
}

// Two causes are named together exactly when they look alike, and none is named twice.
pub spec fn are_lookalikes(
  sets: [Lookalikes],
  explanations: [Explanation],
  faults: Table,
  evidence: Evidence,
) -> Bool {
  are_name_sets(sets.map(set => set.causes), faults.causes) and every one in faults.causes {
    every other in faults.causes {
      if one != other {
        (any set in sets { set.causes.has(one.name) and set.causes.has(other.name) })
          == look_alike(one, other, explanations, evidence)
      }
    }
  }
}

pub spec fn name_none_confirmed(sets: [Lookalikes], evidence: Evidence) -> Bool {
  every set in sets {
    every name in set.causes { not evidence.confirmed.has(name) }
  }
}

spec fn look_alike(
  one: Frozen<Cause>,
  other: Frozen<Cause>,
  explanations: [Explanation],
  evidence: Evidence,
) -> Bool {
  if not is_loner(one, explanations) { return can_swap(one, other, explanations) }
  is_unconfirmed_loner(one, explanations, evidence)
    and is_unconfirmed_loner(other, explanations, evidence)
    and are_inseparable(one, other, evidence)
}

spec fn is_unconfirmed_loner(
  cause: Frozen<Cause>,
  explanations: [Explanation],
  evidence: Evidence,
) -> Bool {
  is_loner(cause, explanations) and not evidence.confirmed.has(cause.name)
}

// The cause is in an explanation, and can swap with no other.
spec fn is_loner(cause: Frozen<Cause>, explanations: [Explanation]) -> Bool {
  every other: Frozen<Cause> { can_swap(cause, other, explanations) == (other == cause) }
}

// Each set says truly where its causes' signatures differ, and which of them don't.
pub spec fn are_described(sets: [Lookalikes], faults: Table, evidence: Evidence) -> Bool {
  every set in sets {
    describes(set, faults.causes.filter(cause => set.causes.has(cause.name)), evidence)
  }
}

spec fn describes(set: Lookalikes, causes: [Frozen<Cause>], evidence: Evidence) -> Bool {
  are_differences(set.differ_on, causes, evidence)
    and are_inseparable_sets(set.inseparable, causes, evidence)
}

// Comparing signatures wouldn't be enough, since a third cause may mask the difference between two.
pub fn find_lookalikes(
  explanations: [Explanation],
  evidence: Evidence,
  faults: ProofOnly<Table>,
) -> List<Lookalikes> {
  proved require are_from(explanations, faults)
  proved require every found in explanations { identical(found.evidence.value, evidence) }
  proved require every found in explanations { has_all_confirmed(found.causes, evidence) }
  claim name_none_confirmed(result, evidence)
  claim are_lookalikes(result, explanations, faults, evidence)
    and are_described(result, faults, evidence)

  sets = alike_sets(explanations, evidence, faults)
  proof sets_are_from_table(sets, explanations, faults, evidence)
  described = sets.map(causes => describe(causes, evidence))
  proof confirmed_are_left_out(described, sets, explanations, faults, evidence)
  proof naming_keeps_sets(described, sets, explanations, faults, evidence)
  prove every at, alike in described {
    describes(alike, faults.causes.filter(cause => alike.causes.has(cause.name)), evidence)
  } by {
    order_is_ignored(alike, sets[at], faults, evidence)
  }

  described
}

fn alike_sets(
  explanations: [Explanation],
  evidence: Evidence,
  faults: ProofOnly<Table>,
) -> List<List<Frozen<Cause>>> {
  proved require are_from(explanations, faults)
  proved require every found in explanations { identical(found.evidence.value, evidence) }
  claim are_alike_sets(result, explanations, evidence)

  swappable = swappable_sets(explanations, evidence, faults)

  // Inseparable causes that hide each other's symptoms can share an explanation, where neither can
  // replace the other.
  loners = swappable.filter(causes => causes.size == 1).map(causes => causes[0])
  proof singles_are_loners(loners, swappable, explanations, faults)

  // A confirmed cause is in every explanation, so it's always a loner.
  unconfirmed = loners.filter(cause => not evidence.confirmed.has(cause.name))
  inseparable = inseparable_sets(unconfirmed, evidence)
  spec loner_sets = inseparable

  sets = swappable.filter(causes => causes.size > 1) + inseparable
  proof inseparable_complete_sets(sets, swappable, loner_sets, unconfirmed, explanations, evidence)
  proof loners_can_go(sets, explanations, evidence)
  sets.filter(causes => causes.size > 1)
}

fn describe(causes: [Frozen<Cause>], evidence: Evidence) -> Lookalikes {
  proved require causes.all_distinct(cause => cause.name)
  claim result.causes == causes.map(cause => cause.name)
  claim describes(result, causes, evidence)

  (differ_on, inseparable) = compare_signatures(causes, evidence)
  Lookalikes { causes: causes.map(cause => cause.name), differ_on, inseparable }
}
