// The reasons for giving no diagnosis. The first that applies is the one that's given.

import ./causes { Table }
import ./evidence { Evidence }

pub data UnknownSymptom { name: Text }

UnknownSymptom is Shown {
  fn text(self) -> Text { "the table has no symptom called \"{@name}\"" }
}

pub data UnknownCause { name: Text }

UnknownCause is Shown {
  fn text(self) -> Text { "the table has no cause called \"{@name}\"" }
}

// No size would do. The cause is confirmed and always produces the symptom, but that's absent, and
// no possible cause hides it.
pub data Contradiction { cause: Text, symptom: Text }

Contradiction is Shown {
  fn text(self) -> Text {
    "\"{@cause}\" is confirmed, but \"{@symptom}\" is absent and no possible cause hides it"
  }
}

// The confirmed causes need a hider that the rarity limit skips, so only a higher limit would do.
pub data RarityTooLow { max_rarity: u32 }

RarityTooLow is Shown {
  fn text(self) -> Text {
    "the confirmed causes need a max_rarity of more than {@max_rarity}"
  }
}

// The confirmed causes and the hiders that they need only fit in a larger group.
pub data SizeTooSmall { max_size: Size }

SizeTooSmall is Shown {
  fn text(self) -> Text {
    "the confirmed causes need a max_size of more than {@max_size}"
  }
}

// The table has every symptom that's present or absent.
pub spec fn knows_symptoms(faults: Table, evidence: Evidence) -> Bool {
  faults.symptoms.has_all(evidence.present) and faults.symptoms.has_all(evidence.absent)
}

// The table has every cause that's confirmed or cleared.
spec fn knows_causes(faults: Table, evidence: Evidence) -> Bool {
  faults.cause_names.has_all(evidence.confirmed) and faults.cause_names.has_all(evidence.cleared)
}

pub spec fn knows_names(faults: Table, evidence: Evidence) -> Bool {
  knows_symptoms(faults, evidence) and knows_causes(faults, evidence)
}

// A cause is unknown, and there's no unknown symptom to refuse first.
pub spec fn lacks_only_causes(faults: Table, evidence: Evidence) -> Bool {
  knows_symptoms(faults, evidence) and not knows_causes(faults, evidence)
}

pub spec fn is_unknown_symptom(name: Text, faults: Table, evidence: Evidence) -> Bool {
  evidence.status(name) != :unchecked and not faults.symptoms.has(name)
}

pub spec fn is_unknown_cause(name: Text, faults: Table, evidence: Evidence) -> Bool {
  evidence.finding(name) != :uninspected and every cause in faults.causes { cause.name != name }
}

// A misspelled symptom that's reported absent would otherwise fail to rule anything out, unseen.
pub fn refuse_unknown_names(faults: Table, evidence: Evidence) {
  symptom = first_unknown(evidence.present, faults.symptoms)
    else first_unknown(evidence.absent, faults.symptoms)
  if symptom is some(name) { fail UnknownSymptom { name } }

  cause = first_unknown(evidence.confirmed, faults.cause_names)
    else first_unknown(evidence.cleared, faults.cause_names)
  if cause is some(name) { fail UnknownCause { name } }
}

fn first_unknown(names: Set<Text>, known: Set<Text>) -> Text? {
  for name in names {
    if not known.has(name) { return name }
  }

  none
}
