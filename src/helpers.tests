// Short ways for tests to write their inputs.

import ./causes { Cause, Table }
import ./evidence { Evidence }
import ./explain { find_explanations }
import ./explanation { Explanation }

pub fn seen(
  present: [Text],
  absent: [Text] = [],
  confirmed: [Text] = [],
  cleared: [Text] = [],
) -> Evidence {
  var evidence = Evidence()
  for symptom in present { evidence.report(symptom, :present) }
  for symptom in absent { evidence.report(symptom, :absent) }
  for cause in confirmed { evidence.record(cause, :confirmed) }
  for cause in cleared { evidence.record(cause, :cleared) }
  evidence
}

pub fn group_of(causes: [Cause]) -> List<Frozen<Cause>> { causes.map(cause => Frozen.of(cause)) }

// Returns the explanation that has all these causes, unless they break a rule.
pub fn whole_group(causes: [Cause], evidence: Evidence) -> Explanation? {
  find_explanations(Table(causes), Frozen.of(evidence), causes.size)
    .first_where(found => found.causes.size == causes.size)
}

pub fn explanation_of(causes: [Cause], evidence: Evidence) -> Explanation {
  whole_group(causes, evidence) else panic("that isn't an explanation")
}

// A leak lights a warning lamp, unless the fuse has blown.
pub const leak = Cause { name: "leak", always: ["puddle", "lamp"], sometimes: ["smell"] }
pub const fuse = Cause { name: "fuse", hides: ["lamp"] }

// A fire sets off a siren and a strobe, unless they're both hidden.
pub const alarm_causes: List<Cause> = [
  Cause { name: "fire", always: ["smoke", "siren", "strobe"] },
  Cause { name: "mute", hides: ["siren"] },
  Cause { name: "cover", hides: ["strobe"] },
  Cause { name: "power cut", hides: ["siren", "strobe"], rarity: 1 },
]
