// Causes that the evidence can't tell apart.

import ./causes { Cause }
import ./evidence { Evidence }
import ./explanation { Explanation }

// Two or more causes, any of which can take another's place in every explanation that has it, and
// leave the same symptoms unexplained.
pub data Lookalikes {
  // In the order that the explanations first name them.
  causes: List<Text>,
  // The unchecked symptoms that their signatures treat differently, sorted by name.
  differ_on: List<Text>,
  // Each set of them whose signatures agree on every unchecked symptom.
  inseparable: List<List<Text>>,
}

// Comparing signatures wouldn't be enough, since a third cause may mask the difference between two.
pub fn find_lookalikes(explanations: [Explanation], evidence: Evidence) -> List<Lookalikes> {
  alike = vacancies_by_cause(explanations).entry_list().group_by(entry => entry.value.sorted())
  alike.filter_map((_, entries) => {
    if entries.size < 2 { return none }
    describe(entries.map(entry => entry.key), evidence)
  })
}

// An explanation with one of its causes taken out.
type Vacancy { others: List<Text>, unexplained: List<Text> }

// Numbers the vacancies, and returns those that each cause fills.
fn vacancies_by_cause(explanations: [Explanation]) -> Map<Frozen<Cause>, List<Size>> {
  var numbers = Map<Vacancy, Size>(), filled = Map<Frozen<Cause>, List<Size>>()
  for explanation in explanations {
    names = explanation.names()  // These are in the table's order, so equal sets are equal lists.
    unexplained = explanation.unexplained()
    for cause in explanation.causes {
      others = names.filter(name => name != cause.name)
      vacancy = Vacancy { others, unexplained: copy unexplained }
      number = numbers.get_or_insert(vacancy, numbers.size)
      filled.get_or_insert(cause, []).push(number)
    }
  }

  filled
}

fn describe(causes: [Frozen<Cause>], evidence: Evidence) -> Lookalikes {
  by_signature = causes.group_by(cause => unchecked_signature(cause, evidence))

  var sharers = Map<Effect, Int>()
  for signature, _ in by_signature {
    for effect in signature { sharers.increment(effect) }
  }

  differences = sharers.filter((_, count) => count < by_signature.size)
  Lookalikes {
    causes: names_of(causes),
    differ_on: Set.of(differences.map((effect, _) => effect.symptom)).keys().sorted(),
    inseparable: by_signature.values()
      .filter(twins => twins.size > 1)
      .map(twins => names_of(twins)),
  }
}

// What a cause does to one symptom.
type Effect { symptom: Text, always: Bool, sometimes: Bool, hides: Bool }

// The result doesn't depend on the order of the cause's lists, or on repeats in them.
fn unchecked_signature(cause: Frozen<Cause>, evidence: Evidence) -> List<Effect> {
  mentioned = Set.of(cause.always + cause.sometimes + cause.hides).keys().sorted()
  mentioned.filter(symptom => evidence.status(symptom) == :unchecked).map(symptom => Effect {
    symptom,
    always: cause.always.has(symptom),
    sometimes: cause.sometimes.has(symptom),
    hides: cause.hides.has(symptom),
  })
}

fn names_of(causes: [Frozen<Cause>]) -> List<Text> { causes.map(cause => cause.name) }
