// Causes that the evidence can't tell apart.

part proofs/lookalikes, proofs/niches, proofs/signatures

import ./causes { Cause, Table }
import ./evidence { Evidence }
import ./explain { have_same_causes, is_in_table_order, repeats_none }
import ./explanation { Explanation, left_unexplained }
import ./index { Index }
import ./numbering { are_numbers, ascending, is_ascending, is_subset }
import ./proofs/common { filter_twice, is_count }
import ./roster { Roster, is_named, pick_out, sources_agree }
import ./rules { has_all_confirmed, has_source }

// Two or more causes, any of which can take another's place in every explanation that has it, and
// leave the same symptoms unexplained. Or else causes that are all inseparable, and only can't take
// each other's places because an explanation needs two of them. None of them is confirmed.
pub data Lookalikes {
  // In the order that the explanations first name them.
  causes: List<Text>,
  // The unchecked symptoms that their signatures treat differently, sorted by name.
  differ_on: List<Text>,
  // Each set of them that agree on every unchecked symptom, and bear on the checked ones in the
  // same way, so that no further check of a symptom can separate them.
  inseparable: List<List<Text>>,
}

// Two causes are named together exactly when they look alike, and none is named twice.
pub spec fn are_lookalikes(
  sets: [Lookalikes],
  explanations: [Explanation],
  faults: Table,
  evidence: Evidence,
) -> Bool {
  are_name_sets(sets.map(set => set.causes), faults.causes) and every one in faults.causes {
    every other in faults.causes {
      if one != other {
        (any set in sets { set.causes.has(one.name) and set.causes.has(other.name) })
          == look_alike(one, other, explanations, evidence)
      }
    }
  }
}

pub spec fn name_none_confirmed(sets: [Lookalikes], evidence: Evidence) -> Bool {
  every set in sets {
    every name in set.causes { not evidence.confirmed.has(name) }
  }
}

// Each set names two or more of these causes, and no name comes twice.
spec fn are_name_sets(name_sets: [List<Text>], causes: [Frozen<Cause>]) -> Bool {
  every at, names in name_sets {
    names.size >= 2 and names.all_distinct(name => name) and every name in names {
      (any cause in causes { cause.name == name })
        and every earlier in name_sets[..at] { not earlier.has(name) }
    }
  }
}

spec fn look_alike(
  one: Frozen<Cause>,
  other: Frozen<Cause>,
  explanations: [Explanation],
  evidence: Evidence,
) -> Bool {
  if not is_loner(one, explanations) { return can_swap(one, other, explanations) }
  is_unconfirmed_loner(one, explanations, evidence)
    and is_unconfirmed_loner(other, explanations, evidence)
    and are_inseparable(one, other, evidence)
}

spec fn is_unconfirmed_loner(
  cause: Frozen<Cause>,
  explanations: [Explanation],
  evidence: Evidence,
) -> Bool {
  is_loner(cause, explanations) and not evidence.confirmed.has(cause.name)
}

spec fn is_loner(cause: Frozen<Cause>, explanations: [Explanation]) -> Bool {
  every other: Frozen<Cause> { can_swap(cause, other, explanations) == (other == cause) }
}

spec fn can_swap(one: Frozen<Cause>, other: Frozen<Cause>, explanations: [Explanation]) -> Bool {
  is_named(one, explanations)
    and can_replace(one, other, explanations)
    and can_replace(other, one, explanations)
}

spec fn can_replace(
  out: Frozen<Cause>,
  substitute: Frozen<Cause>,
  explanations: [Explanation],
) -> Bool {
  every found in explanations {
    if found.causes.has(out) {
      any swapped in explanations { is_swap(found, out, swapped, substitute) }
    }
  }
}

// `swapped` has the substitute in place of `out`, and leaves the same symptoms unexplained.
spec fn is_swap(
  found: Explanation,
  out: Frozen<Cause>,
  swapped: Explanation,
  substitute: Frozen<Cause>,
) -> Bool {
  swapped.causes.has(substitute)
    and have_same_causes(
      found.causes.filter(cause => cause != out),
      swapped.causes.filter(cause => cause != substitute),
    )
    and left_unexplained(found.causes, found.evidence.value)
      == left_unexplained(swapped.causes, swapped.evidence.value)
}

// Each set says truly where its causes' signatures differ, and which of them don't.
pub spec fn are_described(sets: [Lookalikes], faults: Table, evidence: Evidence) -> Bool {
  every set in sets {
    describes(set, faults.causes.filter(cause => set.causes.has(cause.name)), evidence)
  }
}

spec fn describes(set: Lookalikes, causes: [Frozen<Cause>], evidence: Evidence) -> Bool {
  are_differences(set.differ_on, causes, evidence)
    and are_inseparable_sets(set.inseparable, causes, evidence)
}

spec fn are_differences(symptoms: [Text], causes: [Frozen<Cause>], evidence: Evidence) -> Bool {
  symptoms.strictly_sorted((one, other) => one < other) and every symptom: Text {
    symptoms.has(symptom) == any one in causes {
      any other in causes { differ_on(one, other, symptom, evidence) }
    }
  }
}

spec fn are_inseparable_sets(
  name_sets: [List<Text>],
  causes: [Frozen<Cause>],
  evidence: Evidence,
) -> Bool {
  are_name_sets(name_sets, causes) and every one in causes {
    every other in causes {
      if one != other {
        (any names in name_sets { names.has(one.name) and names.has(other.name) })
          == are_inseparable(one, other, evidence)
      }
    }
  }
}

spec fn are_inseparable(one: Frozen<Cause>, other: Frozen<Cause>, evidence: Evidence) -> Bool {
  every symptom: Text { not treat_differently(one, other, symptom, evidence) }
}

// The symptom is unchecked, and their signatures treat it differently.
spec fn differ_on(
  one: Frozen<Cause>,
  other: Frozen<Cause>,
  symptom: Str,
  evidence: Evidence,
) -> Bool {
  evidence.status(symptom) == :unchecked and treat_differently(one, other, symptom, evidence)
}

// A checked symptom counts too, since a check may rule out a cause that covers up the difference.
spec fn treat_differently(
  one: Frozen<Cause>,
  other: Frozen<Cause>,
  symptom: Str,
  evidence: Evidence,
) -> Bool {
  if_present = has_source([one], symptom) != has_source([other], symptom)
  if_absent = one.always.has(symptom) != other.always.has(symptom)
    or one.hides.has(symptom) != other.hides.has(symptom)

  match evidence.status(symptom) {
    :present => if_present
    :absent => if_absent
    :unchecked => if_present or if_absent
  }
}

// The explanations all come from this table, and differ.
pub spec fn are_from(explanations: [Explanation], faults: Table) -> Bool {
  repeats_none(explanations)
    and every found in explanations { is_in_table_order(found.causes, faults) }
}

// Comparing signatures wouldn't be enough, since a third cause may mask the difference between two.
pub fn find_lookalikes(
  explanations: [Explanation],
  evidence: Evidence,
  faults: ProofOnly<Table>,
) -> List<Lookalikes> {
  proved require are_from(explanations, faults)
  proved require every found in explanations { identical(found.evidence.value, evidence) }
  proved require every found in explanations { has_all_confirmed(found.causes, evidence) }
  claim name_none_confirmed(result, evidence)
  claim are_lookalikes(result, explanations, faults, evidence)
    and are_described(result, faults, evidence)

  sets = alike_sets(explanations, evidence, faults)
  proof sets_are_from_table(sets, explanations, faults, evidence)
  described = sets.map(causes => describe(causes, evidence))
  proof confirmed_are_left_out(described, sets, explanations, faults, evidence)
  proof naming_keeps_sets(described, sets, explanations, faults, evidence)
  prove every at, alike in described {
    describes(alike, faults.causes.filter(cause => alike.causes.has(cause.name)), evidence)
  } by {
    order_is_ignored(alike, sets[at], faults, evidence)
  }

  described
}

fn alike_sets(
  explanations: [Explanation],
  evidence: Evidence,
  faults: ProofOnly<Table>,
) -> List<List<Frozen<Cause>>> {
  proved require are_from(explanations, faults)
  proved require every found in explanations { identical(found.evidence.value, evidence) }
  claim are_alike_sets(result, explanations, evidence)

  swappable = swappable_sets(explanations, evidence, faults)

  // Inseparable causes that hide each other's symptoms can share an explanation, where neither can
  // replace the other.
  loners = swappable.filter(causes => causes.size == 1).map(causes => causes[0])
  proof singles_are_loners(loners, swappable, explanations, faults)

  // A confirmed cause is in every explanation, so it's always a loner.
  unconfirmed = loners.filter(cause => not evidence.confirmed.has(cause.name))
  inseparable = sets_by_signature(unconfirmed, evidence)

  sets = swappable.filter(causes => causes.size > 1) + inseparable.values()
  proof inseparable_complete_sets(sets, swappable, inseparable, unconfirmed, explanations, evidence)
  proof loners_can_go(sets, explanations, evidence)
  sets.filter(causes => causes.size > 1)
}

// A cause that can't swap with another has a set to itself.
fn swappable_sets(
  explanations: [Explanation],
  evidence: Evidence,
  faults: ProofOnly<Table>,
) -> List<List<Frozen<Cause>>> {
  proved require are_from(explanations, faults)
  proved require every found in explanations { identical(found.evidence.value, evidence) }
  claim are_sets_by(result, (one, other) => can_swap(one, other, explanations))

  roster = Roster(explanations)
  (vacancies, index) = (Vacancies(roster), Index(roster.causes, evidence))
  var alike = Map<Niche, List<Frozen<Cause>>>()
  spec var niches: List<Niche> = []
  for row, cause in roster.causes {
    invariant niches.size == row and is_by_niche(alike, niches, roster.causes)

    niche = Niche(row, vacancies, index, proof_only(roster))
    spec niches += [niche]
    alike.get_or_insert(niche, []).push(cause)
  }

  proof niches_show_swaps(
    alike, niches, vacancies.all, explanations, roster, index, faults, evidence,
  )
  alike.values()
}

// A vacancy is the rows of an explanation with one of its causes taken out.
type Vacancies {
  all: Set<List<Size>>,
  // For each row, the positions of the vacancies that it fills.
  filled: List<List<Size>>,
}

fn Vacancies.new(roster: Roster) -> Vacancies {
  proved require every rows in roster.groups { are_numbers(rows, roster.causes.size) }
  claim result.filled.size == roster.causes.size
  claim every row, positions in result.filled {
    are_filled(positions, row, roster.groups, result.all.keys())
  }

  var all = Set<List<Size>>(), filled = List.filled(roster.causes.size, List<Size>())
  for done, rows in roster.groups {
    for at, row in rows {
      invariant every each, positions in filled {
        are_filled(positions, each, roster.groups[..done + Int(rows[..at].has(each))], all.keys())
      }

      spec before = all.keys()

      // Causes are in the table's order, so equal sets are equal lists.
      others = rows.filter(other => other != row)
      position = all.position(others) else all.size
      if position == all.size { all.put(others) }
      prove every each, positions in filled {
        are_filled(positions, each, roster.groups[..done + Int(rows[..at].has(each))], all.keys())
      } by {
        positions_stay(
          positions,
          each,
          roster.groups[..done + Int(rows[..at].has(each))],
          before,
          all.keys(),
        )
      }

      filled[row].push(position)
    }
  }

  Vacancies { all, filled }
}

// Two causes can swap exactly when they have the same niche. Keeping what each explanation leaves
// unexplained would show that too, but could take gigabytes.
type Niche {
  // The positions of the vacancies that the cause fills.
  vacancies: List<Size>,
  // The present symptoms that it alone explains, in one explanation or more.
  symptoms: List<Size>,
}

fn Niche.new(row: Size, vacancies: Vacancies, index: Index, roster: ProofOnly<Roster>) -> Niche {
  proved require row < vacancies.filled.size
    and are_filled(vacancies.filled[row], row, roster.groups, vacancies.all.keys())
  claim is_niche(result, row, roster.groups, vacancies.all.keys(), index)

  filled = vacancies.filled[row]
  symptoms = index.suspects[row].explains.filter(symptom => {
    filled.any(position => not index.has_source(vacancies.all.key_at(position), symptom))
  })

  Niche { vacancies: ascending(filled), symptoms: ascending(symptoms) }
}

fn describe(causes: [Frozen<Cause>], evidence: Evidence) -> Lookalikes {
  proved require causes.all_distinct(cause => cause.name)
  claim result.causes == causes.map(cause => cause.name)
  claim describes(result, causes, evidence)

  by_signature = sets_by_signature(causes, evidence)
  set = Lookalikes {
    causes: names_of(causes),
    differ_on: differing_symptoms(by_signature.keys())
      .filter(symptom => evidence.status(symptom) == :unchecked),
    inseparable: by_signature.values().filter(same => same.size > 1).map(same => names_of(same)),
  }

  proof signatures_show_differences(set.differ_on, by_signature, causes, evidence)
  proof signatures_show_inseparable(set.inseparable, by_signature, causes, evidence)
  set
}

fn sets_by_signature(
  causes: [Frozen<Cause>],
  evidence: Evidence,
) -> Map<List<Effect>, List<Frozen<Cause>>> {
  proved require causes.all_distinct(cause => cause.name)
  claim is_by_signature(result, causes, evidence)

  var sets = Map<List<Effect>, List<Frozen<Cause>>>()
  for at, cause in causes {
    invariant is_by_signature(sets, causes[..at], evidence)

    sets.get_or_insert(signature_of(cause, evidence), []).push(cause)
  }

  sets
}

// Returns the symptoms of the effects that some signatures have and others lack.
fn differing_symptoms(signatures: [List<Effect>]) -> List<Text> {
  proved require every signature in signatures { signature.all_distinct(effect => effect) }
  claim result.strictly_sorted((one, other) => one < other)
  claim every symptom: Text { result.has(symptom) == some_differ_on(symptom, signatures) }

  var sharers = Map<Effect, Int>()
  for done, signature in signatures {
    for at, effect in signature {
      invariant every other: Effect {
        is_count(
          sharers.get(other),
          signatures[..done].count(each => each.has(other)) + Int(signature[..at].has(other)),
        )
      }

      sharers.increment(effect)
    }
  }

  differences = sharers.filter((_, count) => count < signatures.size)
  prove every effect: Effect {
    differences.has(effect)
      == (signatures.any(each => each.has(effect)) and signatures.any(each => not each.has(effect)))
  }

  sorted_once(differences.map((effect, _) => effect.symptom))
}

// What a cause does to one symptom, as far as that can still matter.
type Effect { symptom: Text, can_produce: Bool, always: Bool, hides: Bool }

fn Effect.matters(self) -> Bool { @can_produce or @always or @hides }

// The result doesn't depend on the order of the cause's lists, or on repeats in them.
fn signature_of(cause: Frozen<Cause>, evidence: Evidence) -> List<Effect> {
  claim is_signature(result, cause, evidence)

  mentioned = sorted_once(cause.always + cause.sometimes + cause.hides)
  (always, sometimes, hides) = (Set.of(cause.always), Set.of(cause.sometimes), Set.of(cause.hides))
  effects = mentioned.map(symptom => {
    status = evidence.status(symptom)
    Effect {
      symptom,
      can_produce: status != :absent and (always.has(symptom) or sometimes.has(symptom)),
      always: status != :present and always.has(symptom),
      hides: status != :present and hides.has(symptom),
    }
  })

  prove every at, effect in effects { effect.symptom == mentioned[at] }
  prove effects.strictly_sorted((one, other) => one.symptom < other.symptom)
  effects.filter(effect => effect.matters())
}

fn sorted_once(take symptoms: List<Text>) -> List<Text> {
  claim result.strictly_sorted((one, other) => one < other)
  claim every symptom: Text { result.has(symptom) == (old symptoms).has(symptom) }

  symptoms.sort()
  symptoms.dedup()
  symptoms
}

fn names_of(causes: [Frozen<Cause>]) -> List<Text> { causes.map(cause => cause.name) }
