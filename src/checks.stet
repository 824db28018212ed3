// The unchecked symptoms that would separate some explanations.

part proofs/checks

import ./causes { Cause }
import ./evidence { Evidence }
import ./explanation { Explanation, Prediction, symptoms_of }
import ./index { Index }
import ./roster { Roster, have_unique_names, pick_out, sources_agree }
import ./rules { has_source }

// A symptom to check, and how many of the leaders make each prediction about it.
pub data Check { symptom: Text, present: Size, absent: Size, either: Size }

// The checks are exactly the unchecked symptoms that the leaders disagree about, each once, with
// the most useful first.
pub spec fn are_checks_for(checks: [Check], leaders: [Explanation], evidence: Evidence) -> Bool {
  checks.all_distinct(check => check.symptom)
    and checks.sorted((one, other) => comes_before(one, other))
    and (every check in checks { is_tally_of(check, leaders) })
    and every symptom: Text {
      checks.any(check => check.symptom == symptom)
        == (evidence.status(symptom) == :unchecked and is_disputed(symptom, leaders))
    }
}

spec fn comes_before(one: Check, other: Check) -> Bool {
  if worst_case(one) != worst_case(other) { return worst_case(one) > worst_case(other) }
  if split_pairs(one) != split_pairs(other) { return split_pairs(one) > split_pairs(other) }
  one.symptom < other.symptom
}

// Finding a symptom absent contradicts the leaders that predict it present, and the reverse.
spec fn worst_case(check: Check) -> Int {
  if check.present < check.absent { check.present } else { check.absent }
}

// How many pairs of leaders predict differently.
spec fn split_pairs(check: Check) -> Int {
  check.present * check.absent + check.present * check.either + check.absent * check.either
}

spec fn is_disputed(symptom: Str, leaders: [Explanation]) -> Bool {
  any one in leaders {
    any other in leaders { one.predict(symptom) != other.predict(symptom) }
  }
}

spec fn is_tally_of(check: Check, leaders: [Explanation]) -> Bool {
  check.present == votes(leaders, check.symptom, :present)
    and check.absent == votes(leaders, check.symptom, :absent)
    and check.either == votes(leaders, check.symptom, :either)
}

spec fn votes(leaders: [Explanation], symptom: Str, prediction: Prediction) -> Int {
  leaders.count(leader => leader.predict(symptom) == prediction)
}

// Returns the most useful check first.
pub fn separating_checks(leaders: [Explanation], evidence: Evidence) -> List<Check> {
  proved require have_unique_names(leaders)
  claim are_checks_for(result, leaders, evidence)

  var checks = tally(leaders, evidence)

  // Two leaders disagree exactly when two of the predictions have votes.
  prove every check in checks {
    is_disputed(check.symptom, leaders) == not check.is_unanimous()
  } by {
    disputed_unless_unanimous(check, leaders)
  }

  checks.retain(check => not check.is_unanimous())
  checks.sort_by(
    check => (-check.surely_contradicted(), -check.pairs_separated(), check.symptom[..])
  )
  checks
}

// Returns a check for each unchecked symptom that some leader can produce.
fn tally(leaders: [Explanation], evidence: Evidence) -> List<Check> {
  proved require have_unique_names(leaders)
  claim result.all_distinct(check => check.symptom)
  claim every check in result {
    is_tally_of(check, leaders) and evidence.status(check.symptom) == :unchecked
  }

  claim every symptom: Text {
    if evidence.status(symptom) == :unchecked and is_disputed(symptom, leaders) {
      result.any(check => check.symptom == symptom)
    }
  }

  roster = Roster(leaders)
  symptoms = unchecked_symptoms(roster.causes, evidence)

  // A leader allows for a symptom that it would explain if present, and counts on one that would
  // rule it out if absent.
  index = Index.for_checks(roster.causes, symptoms, evidence)
  var possible = Poll(symptoms.size), sure = Poll(symptoms.size)
  for done, rows in roster.groups {
    invariant possible.counts.size == symptoms.size and sure.counts.size == symptoms.size
    invariant every number, count in possible.counts {
      count == roster.groups[..done].count(each => index.covers(each, number))
    }

    invariant every number, count in sure.counts {
      count == roster.groups[..done].count(each => index.rules_out(each, number))
    }

    possible.add_ballot(index.explained_symptoms(rows))
    sure.add_ballot(index.unmasked_symptoms(rows))
  }

  prove every number, symptom in symptoms.keys() {
    sure.counts[number] == votes(leaders, symptom, :present)
      and leaders.size - possible.counts[number] == votes(leaders, symptom, :absent)
  } by {
    votes_agree(leaders, roster, symptoms, index, number)
  }

  prove every symptom: Text {
    if is_disputed(symptom, leaders) { has_source(roster.causes, symptom) }
  } by {
    disputed_has_source(symptom, leaders, roster)
  }

  // The leaders that weren't counted for a symptom are those that predict it absent.
  prove every symptom: Text { all_vote(leaders, symptom) } by { votes_add_up(leaders, symptom) }
  List.filled_by(symptoms.size, number => Check {
    symptom: symptoms.key_at(number),
    present: sure.counts[number],
    absent: leaders.size - possible.counts[number],
    either: possible.counts[number] - sure.counts[number],
  })
}

fn unchecked_symptoms(causes: [Frozen<Cause>], evidence: Evidence) -> Set<Text> {
  claim every symptom: Text {
    result.has(symptom) == (evidence.status(symptom) == :unchecked and has_source(causes, symptom))
  }

  symptoms_of(causes).filter(symptom => evidence.status(symptom) == :unchecked)
}

// For each symptom, how many ballots have named it, and which did so last. They're numbered from 1.
type Poll { counts: List<Int>, last_ballots: List<Int>, ballots: Int = 0 }
  claim @last_ballots.size == @counts.size and every last in @last_ballots { last <= @ballots }

fn Poll.new(symptom_count: Size) -> Poll {
  Poll { counts: List.filled(symptom_count, 0), last_ballots: List.filled(symptom_count, 0) }
}

// A symptom that a ballot repeats counts once.
fn Poll.add_ballot(edit self, symptoms: [Size]) {
  claim @counts.size == old @counts.size
  claim every symptom, count in @counts {
    count == (old @counts)[symptom] + Int(symptoms.has(symptom))
  }

  @ballots += 1
  for at, symptom in symptoms {
    // The symptoms that this ballot has named so far have its number, and one vote more.
    invariant every each, count in @counts {
      @last_ballots[each] <= @ballots
        and (@last_ballots[each] == @ballots) == symptoms[..at].has(each)
        and count == (old @counts)[each] + Int(symptoms[..at].has(each))
    }

    if @last_ballots[symptom] != @ballots { @counts[symptom] += 1 }
    @last_ballots[symptom] = @ballots
  }
}

fn Check.is_unanimous(self) -> Bool { Int(@present > 0) + Int(@absent > 0) + Int(@either > 0) <= 1 }

// How many leaders the check contradicts, even if it comes out the less helpful way.
fn Check.surely_contradicted(self) -> Int { min(@present, @absent) }

fn Check.pairs_separated(self) -> Int { @present * @absent + (@present + @absent) * @either }
