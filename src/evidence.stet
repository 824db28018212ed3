// What the user has found out about each symptom, and about each cause.

pub type Status = present | absent | unchecked
pub type Finding = confirmed | cleared | uninspected

pub type Evidence {
  // A symptom that's in neither set is unchecked. Both sets are in the order of the reports.
  pub readonly present: Set<Text>,
  pub readonly absent: Set<Text>,
  // A cause that's in neither set is uninspected.
  pub readonly confirmed: Set<Text>,
  pub readonly cleared: Set<Text>,
}
  claim every symptom in @present { not @absent.has(symptom) }
  claim every cause in @confirmed { not @cleared.has(cause) }

pub fn Evidence.new() -> Evidence {
  // A symptom is unchecked until it's reported.
  claim every symptom: Text { result.status(symptom) == :unchecked }
  claim every cause: Text { result.finding(cause) == :uninspected }

  Evidence { present: Set(), absent: Set(), confirmed: Set(), cleared: Set() }
}

// Records a symptom's status, in place of any earlier report of it.
pub fn Evidence.report(edit self, symptom: Str, status: Status) {
  claim @status(symptom) == status
  claim every other: Text {
    other == symptom or @status(other) == (old self).status(other)
  }

  // The symptom moves to the end of its set, and the others keep their order.
  claim @present.keys() == after_report((old @present).keys(), symptom, status == :present)
  claim @absent.keys() == after_report((old @absent).keys(), symptom, status == :absent)
  claim identical(@confirmed, old @confirmed) and identical(@cleared, old @cleared)

  take_back(edit @present, symptom)
  take_back(edit @absent, symptom)
  match status {
    :present => @present.add(symptom)
    :absent => @absent.add(symptom)
    :unchecked => {}
  }
}

// Records what an inspection of a cause found, in place of any earlier finding.
pub fn Evidence.record(edit self, cause: Str, finding: Finding) {
  claim @finding(cause) == finding
  claim every other: Text {
    other == cause or @finding(other) == (old self).finding(other)
  }

  claim identical(@present, old @present) and identical(@absent, old @absent)

  take_back(edit @confirmed, cause)
  take_back(edit @cleared, cause)
  match finding {
    :confirmed => @confirmed.add(cause)
    :cleared => @cleared.add(cause)
    :uninspected => {}
  }
}

fn take_back(edit names: Set<Text>, name: Str) {
  claim names.keys() == (old names).keys().filter(other => other != name)

  if names.has(name) { names.retain(other => other != name) }
}

spec fn after_report(symptoms: [Text], reported: Text, belongs: Bool) -> [Text] {
  others = symptoms.filter(other => other != reported)
  if belongs { others + [reported] } else { others }
}

pub fn Evidence.status(self, symptom: Str) -> Status {
  claim (result == :present) == @present.has(symptom)
  claim (result == :absent) == @absent.has(symptom)

  if @present.has(symptom) { :present } else if @absent.has(symptom) { :absent } else { :unchecked }
}

pub fn Evidence.finding(self, cause: Str) -> Finding {
  claim (result == :confirmed) == @confirmed.has(cause)
  claim (result == :cleared) == @cleared.has(cause)

  if @confirmed.has(cause) { return :confirmed }
  if @cleared.has(cause) { :cleared } else { :uninspected }
}
