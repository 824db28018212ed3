// The unchecked symptoms that would separate some explanations.

import ./evidence { Evidence }
import ./explanation { Explanation, Prediction }

// A symptom to check, and how many of the leaders make each prediction about it.
pub data Check { symptom: Text, present: Size, absent: Size, either: Size }

// The checks are exactly the unchecked symptoms that the leaders disagree about, each once, with
// the most useful first.
pub spec fn are_checks_for(checks: [Check], leaders: [Explanation], evidence: Evidence) -> Bool {
  checks.all_distinct(check => check.symptom)
    and checks.sorted((one, other) => comes_before(one, other))
    and (every check in checks { is_tally_of(check, leaders) })
    and every symptom: Text {
      checks.any(check => check.symptom == symptom)
        == (evidence.status(symptom) == :unchecked and is_disputed(symptom, leaders))
    }
}

spec fn comes_before(one: Check, other: Check) -> Bool {
  if worst_case(one) != worst_case(other) { return worst_case(one) > worst_case(other) }
  if split_pairs(one) != split_pairs(other) { return split_pairs(one) > split_pairs(other) }
  one.symptom < other.symptom
}

// Finding a symptom absent contradicts the leaders that predict it present, and the reverse.
spec fn worst_case(check: Check) -> Int {
  if check.present < check.absent { check.present } else { check.absent }
}

// How many pairs of leaders predict differently.
spec fn split_pairs(check: Check) -> Int {
  check.present * check.absent + check.present * check.either + check.absent * check.either
}

spec fn is_disputed(symptom: Str, leaders: [Explanation]) -> Bool {
  any one in leaders {
    any other in leaders { one.predict(symptom) != other.predict(symptom) }
  }
}

spec fn is_tally_of(check: Check, leaders: [Explanation]) -> Bool {
  check.present == votes(leaders, check.symptom, :present)
    and check.absent == votes(leaders, check.symptom, :absent)
    and check.either == votes(leaders, check.symptom, :either)
}

spec fn votes(leaders: [Explanation], symptom: Str, prediction: Prediction) -> Int {
  leaders.count(leader => leader.predict(symptom) == prediction)
}

// Returns the most useful check first.
pub fn separating_checks(leaders: [Explanation], evidence: Evidence) -> List<Check> {
  claim are_checks_for(result, leaders, evidence)

  var checks = tally(leaders)

  // Two leaders disagree exactly when two of the predictions have votes.
  prove every check in checks {
    is_disputed(check.symptom, leaders) == not check.is_unanimous()
  } by {
    disputed_unless_unanimous(check, leaders)
  }

  checks.retain(check => evidence.status(check.symptom) == :unchecked and not check.is_unanimous())
  checks.sort_by(
    check => (-check.surely_contradicted(), -check.pairs_separated(), check.symptom[..])
  )
  checks
}

// Returns a check for each symptom that some leader can produce. Going by each leader's own
// symptoms is far quicker than asking every leader about every symptom.
fn tally(leaders: [Explanation]) -> List<Check> {
  claim result.all_distinct(check => check.symptom)
  claim every check in result { is_tally_of(check, leaders) }
  claim every symptom: Text {
    if is_disputed(symptom, leaders) { result.any(check => check.symptom == symptom) }
  }

  var counts = Map<Text, Counts>()
  for at, leader in leaders {
    invariant every symptom: Text {
      counts_of(counts, symptom).present == votes(leaders[..at], symptom, :present)
        and counts_of(counts, symptom).either == votes(leaders[..at], symptom, :either)
    }

    add_votes(edit counts, leader)
  }

  // The leaders that weren't counted for a symptom are those that predict it absent.
  prove every symptom: Text { all_vote(leaders, symptom) } by { votes_add_up(leaders, symptom) }
  counts.map((symptom, count) => {
    absent = leaders.size - count.present - count.either
    Check { symptom, present: count.present, absent, either: count.either }
  })
}

type Counts { present: Size = 0, either: Size = 0 }

spec fn counts_of(counts: Map<Text, Counts>, symptom: Str) -> Counts {
  counts.get(symptom) else Counts {}
}

fn add_votes(edit counts: Map<Text, Counts>, leader: Explanation) {
  claim every symptom: Text {
    has_one_vote_more(
      counts_of(counts, symptom),
      counts_of(old counts, symptom),
      leader.predict(symptom),
    )
  }

  for symptom in leader.possible_symptoms() {
    edit count = counts.get_or_insert(symptom, Counts {})
    if leader.predict(symptom) == :present { count.present += 1 } else { count.either += 1 }
  }
}

spec fn has_one_vote_more(after: Counts, before: Counts, vote: Prediction) -> Bool {
  after.present == before.present + Int(vote == :present)
    and after.either == before.either + Int(vote == :either)
}

spec fn all_vote(leaders: [Explanation], symptom: Str) -> Bool {
  votes(leaders, symptom, :present)
      + votes(leaders, symptom, :absent)
      + votes(leaders, symptom, :either)
    == leaders.size
}

proof fn votes_add_up(leaders: [Explanation], symptom: Str) { claim all_vote(leaders, symptom) }

proof fn disputed_unless_unanimous(check: Check, leaders: [Explanation]) {
  require is_tally_of(check, leaders)
  claim is_disputed(check.symptom, leaders) == not check.is_unanimous()
}

fn Check.is_unanimous(self) -> Bool { Int(@present > 0) + Int(@absent > 0) + Int(@either > 0) <= 1 }

// How many leaders the check contradicts, even if it comes out the less helpful way.
fn Check.surely_contradicted(self) -> Int { min(@present, @absent) }

fn Check.pairs_separated(self) -> Int { @present * @absent + (@present + @absent) * @either }
