// Why counting by numbers gives the leaders' predictions.

part of checks

proof fn disputed_has_source(symptom: Str, leaders: [Explanation], roster: Roster) {
  require roster.describes(leaders), is_disputed(symptom, leaders)
  claim has_source(roster.causes, symptom)
}

proof fn votes_agree(
  leaders: [Explanation],
  roster: Roster,
  symptoms: Set<Text>,
  index: Index,
  number: Size,
) {
  require roster.describes(leaders), number < symptoms.size
  require index.numbers(roster.causes, symptoms, symptoms)
  claim votes(leaders, symptoms.keys()[number], :present)
    == roster.groups.count(rows => index.rules_out(rows, number))
  claim votes(leaders, symptoms.keys()[number], :absent)
    == leaders.size - roster.groups.count(rows => index.covers(rows, number))

  symptom = symptoms.keys()[number]
  prove every at, leader in leaders {
    (leader.predict(symptom) == :absent) == not index.covers(roster.groups[at], number)
  } by {
    sources_agree(roster.groups[at], leader.causes, roster.causes, index, symptoms, symptoms)
  }

  prove every at, leader in leaders {
    (leader.predict(symptom) == :present) == index.rules_out(roster.groups[at], number)
  } by {
    ruling_out_agrees(roster.groups[at], leader, roster.causes, index, symptoms, number)
  }
}

proof fn ruling_out_agrees(
  rows: [Size],
  leader: Explanation,
  causes: [Frozen<Cause>],
  index: Index,
  symptoms: Set<Text>,
  number: Size,
) {
  require index.numbers(causes, symptoms, symptoms), causes.all_distinct(cause => cause.name)
  require pick_out(rows, leader.causes, causes), number < symptoms.size
  claim index.rules_out(rows, number) == (leader.predict(symptoms.keys()[number]) == :present)

  symptom = symptoms.keys()[number]
  prove every at, cause in leader.causes {
    index.suspects[rows[at]].lacks.has(number) == cause.always.has(symptom)
      and index.suspects[rows[at]].hides.has(number) == cause.hides.has(symptom)
  }

  prove every at, cause in leader.causes {
    index.masks(rows, rows[at], number)
      == any other in leader.causes { other.name != cause.name and other.hides.has(symptom) }
  }
}

spec fn all_vote(leaders: [Explanation], symptom: Str) -> Bool {
  votes(leaders, symptom, :present)
      + votes(leaders, symptom, :absent)
      + votes(leaders, symptom, :either)
    == leaders.size
}

proof fn votes_add_up(leaders: [Explanation], symptom: Str) { claim all_vote(leaders, symptom) }

proof fn disputed_unless_unanimous(check: Check, leaders: [Explanation]) {
  require is_tally_of(check, leaders)
  claim is_disputed(check.symptom, leaders) == not check.is_unanimous()
}
