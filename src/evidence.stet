// What the user has found out about each symptom.

pub type Status = present | absent | unchecked

// A symptom that's in neither set is unchecked. Both sets are in the order of the reports.
pub type Evidence { pub readonly present: Set<Text>, pub readonly absent: Set<Text> }
  claim every symptom in @present { not @absent.has(symptom) }

pub fn Evidence.new() -> Evidence {
  // A symptom is unchecked until it's reported.
  claim every symptom: Text { result.status(symptom) == :unchecked }

  Evidence { present: Set(), absent: Set() }
}

// Records a symptom's status, in place of any earlier report of it.
pub fn Evidence.report(edit self, symptom: Str, status: Status) {
  claim @status(symptom) == status
  claim every other: Text {
    other == symptom or @status(other) == (old self).status(other)
  }

  if @present.has(symptom) { @present.retain(other => other != symptom) }
  if @absent.has(symptom) { @absent.retain(other => other != symptom) }
  match status {
    :present => @present.add(symptom)
    :absent => @absent.add(symptom)
    :unchecked => {}
  }
}

pub fn Evidence.status(self, symptom: Str) -> Status {
  claim (result == :present) == @present.has(symptom)
  claim (result == :absent) == @absent.has(symptom)

  if @present.has(symptom) { :present } else if @absent.has(symptom) { :absent } else { :unchecked }
}
