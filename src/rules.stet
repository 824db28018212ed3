// The rules that an explanation has to obey, as terms for claims. Nothing here runs. A group is any
// list of causes, which may or may not turn out to be an explanation.

import ./causes { Cause }
import ./evidence { Evidence }

// Each absent symptom that a cause always produces is hidden by another cause in the group.
pub spec fn nothing_ruled_out(group: [Frozen<Cause>], evidence: Evidence) -> Bool {
  every cause in group { is_excused(cause, group, evidence) }
}

pub spec fn is_excused(cause: Frozen<Cause>, group: [Frozen<Cause>], evidence: Evidence) -> Bool {
  every symptom in cause.always {
    if evidence.absent.has(symptom) {
      any other in group { other.name != cause.name and other.hides.has(symptom) }
    }
  }
}

pub spec fn has_none_cleared(group: [Frozen<Cause>], evidence: Evidence) -> Bool {
  every cause in group { not evidence.cleared.has(cause.name) }
}

pub spec fn has_all_confirmed(group: [Frozen<Cause>], evidence: Evidence) -> Bool {
  every name in evidence.confirmed {
    any cause in group { cause.name == name }
  }
}

// Leaving out any one or more of the unconfirmed causes either rules out another, or explains less.
// Trying just one at a time wouldn't do, since two useless causes can each hide the other's
// symptoms.
pub spec fn nothing_to_spare(group: [Frozen<Cause>], evidence: Evidence) -> Bool {
  every fewer: List<Frozen<Cause>> {
    if is_within(fewer, group)
        and not is_within(group, fewer)
        and keeps_confirmed(fewer, group, evidence) {
      not nothing_ruled_out(fewer, evidence) or explains_less(fewer, group, evidence)
    }
  }
}

pub spec fn keeps_confirmed(
  fewer: [Frozen<Cause>],
  group: [Frozen<Cause>],
  evidence: Evidence,
) -> Bool {
  every cause in group { fewer.has(cause) or not evidence.confirmed.has(cause.name) }
}

pub spec fn is_within(some_causes: [Frozen<Cause>], group: [Frozen<Cause>]) -> Bool {
  every cause in some_causes { group.has(cause) }
}

pub spec fn explains_less(
  fewer: [Frozen<Cause>],
  group: [Frozen<Cause>],
  evidence: Evidence,
) -> Bool {
  any symptom in evidence.present {
    has_source(group, symptom) and not has_source(fewer, symptom)
  }
}

// A cause in the group always or sometimes produces the symptom.
pub spec fn has_source(group: [Frozen<Cause>], symptom: Str) -> Bool {
  any cause in group { cause.always.has(symptom) or cause.sometimes.has(symptom) }
}
