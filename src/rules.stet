// The rules that decide whether a group of causes is an explanation.

import ./causes { Cause }
import ./evidence { Evidence }

// Each absent symptom that a cause always produces is hidden by another cause in the group.
pub spec fn nothing_ruled_out(group: [Frozen<Cause>], evidence: Evidence) -> Bool {
  every cause in group { is_excused(cause, group, evidence) }
}

pub spec fn is_excused(cause: Frozen<Cause>, group: [Frozen<Cause>], evidence: Evidence) -> Bool {
  every symptom in cause.always {
    if evidence.absent.has(symptom) {
      any other in group { other.name != cause.name and other.hides.has(symptom) }
    }
  }
}

pub spec fn has_none_cleared(group: [Frozen<Cause>], evidence: Evidence) -> Bool {
  every cause in group { not evidence.cleared.has(cause.name) }
}

pub spec fn has_all_confirmed(group: [Frozen<Cause>], evidence: Evidence) -> Bool {
  every name in evidence.confirmed {
    any cause in group { cause.name == name }
  }
}

// Leaving out any one or more of the unconfirmed causes either rules out another, or explains less.
// Trying just one at a time wouldn't do, since two useless causes can each hide the other's
// symptoms.
pub spec fn nothing_to_spare(group: [Frozen<Cause>], evidence: Evidence) -> Bool {
  every fewer: List<Frozen<Cause>> {
    if is_within(fewer, group)
        and not is_within(group, fewer)
        and keeps_confirmed(fewer, group, evidence) {
      not nothing_ruled_out(fewer, evidence) or explains_less(fewer, group, evidence)
    }
  }
}

pub spec fn keeps_confirmed(
  fewer: [Frozen<Cause>],
  group: [Frozen<Cause>],
  evidence: Evidence,
) -> Bool {
  every cause in group { fewer.has(cause) or not evidence.confirmed.has(cause.name) }
}

pub spec fn is_within(some_causes: [Frozen<Cause>], group: [Frozen<Cause>]) -> Bool {
  every cause in some_causes { group.has(cause) }
}

pub spec fn explains_less(
  fewer: [Frozen<Cause>],
  group: [Frozen<Cause>],
  evidence: Evidence,
) -> Bool {
  any symptom in evidence.present {
    has_source(group, symptom) and not has_source(fewer, symptom)
  }
}

// A cause in the group always or sometimes produces the symptom.
pub spec fn has_source(group: [Frozen<Cause>], symptom: Str) -> Bool {
  any cause in group { cause.always.has(symptom) or cause.sometimes.has(symptom) }
}

pub fn can_produce(group: [Frozen<Cause>], symptom: Str) -> Bool {
  claim result == has_source(group, symptom)

  group.any(cause => cause.can_produce(symptom))
}

// A cause that both produces and hides a symptom can only hide it for others.
pub fn can_mask(hider: Frozen<Cause>, cause: Frozen<Cause>, symptom: Str) -> Bool {
  hider.hides.has(symptom) and hider.name != cause.name
}

pub fn is_explanation(group: [Frozen<Cause>], evidence: Evidence) -> Bool {
  claim result == (nothing_ruled_out(group, evidence) and nothing_to_spare(group, evidence))

  group.all(cause => not is_ruled_out(cause, group, evidence))
    and group.all(cause => is_needed(cause, group, evidence))
}

fn is_ruled_out(cause: Frozen<Cause>, group: [Frozen<Cause>], evidence: Evidence) -> Bool {
  claim result == not is_excused(cause, group, evidence)

  cause.always.any(symptom => {
    evidence.absent.has(symptom) and not group.any(other => can_mask(other, cause, symptom))
  })
}

// Whether the group explains less, or lacks a confirmed cause, once it loses this cause and all
// that are ruled out without it.
fn is_needed(cause: Frozen<Cause>, group: [Frozen<Cause>], evidence: Evidence) -> Bool {
  claim result == every fewer: List<Frozen<Cause>> {
    if is_within(fewer, group) and not fewer.has(cause) and nothing_ruled_out(fewer, evidence) {
      explains_less(fewer, group, evidence) or not keeps_confirmed(fewer, group, evidence)
    }
  }

  rest = survivors(group.filter(other => other != cause), evidence)
  evidence.present.any(symptom => not can_produce(rest, symptom) and can_produce(group, symptom))
    or group.any(other => evidence.confirmed.has(other.name) and not rest.has(other))
}

// Returns the largest part of the group in which no cause is ruled out.
fn survivors(group: [Frozen<Cause>], evidence: Evidence) -> List<Frozen<Cause>> {
  claim is_within(result, group) and nothing_ruled_out(result, evidence)
  claim every fewer: List<Frozen<Cause>> {
    if is_within(fewer, group) and nothing_ruled_out(fewer, evidence) { is_within(fewer, result) }
  }

  var left = copy group
  while left.find_where(cause => is_ruled_out(cause, left, evidence)) is some(at) {
    decreases left.size
    invariant every fewer: List<Frozen<Cause>> {
      if is_within(fewer, group) and nothing_ruled_out(fewer, evidence) { is_within(fewer, left) }
    }

    _ = left.remove(at)
  }

  left
}
