// What the user has found out about each symptom.

pub type Status = present | absent | unchecked

// A symptom that's in neither set is unchecked. Both sets are in the order of the reports.
pub type Evidence { pub readonly present: Set<Text>, pub readonly absent: Set<Text> }
  claim every symptom in @present { not @absent.has(symptom) }

pub fn Evidence.new() -> Evidence {
  // A symptom is unchecked until it's reported.
  claim every symptom: Text { result.status(symptom) == :unchecked }

  Evidence { present: Set(), absent: Set() }
}

// Records a symptom's status, in place of any earlier report of it.
pub fn Evidence.report(edit self, symptom: Str, status: Status) {
  claim @status(symptom) == status
  claim every other: Text {
    other == symptom or @status(other) == (old self).status(other)
  }

  // The symptom moves to the end of its set, and the others keep their order.
  claim @present.keys() == after_report((old @present).keys(), symptom, status == :present)
  claim @absent.keys() == after_report((old @absent).keys(), symptom, status == :absent)

  take_back(edit @present, symptom)
  take_back(edit @absent, symptom)
  match status {
    :present => @present.add(symptom)
    :absent => @absent.add(symptom)
    :unchecked => {}
  }
}

fn take_back(edit symptoms: Set<Text>, symptom: Str) {
  claim symptoms.keys() == (old symptoms).keys().filter(other => other != symptom)

  if symptoms.has(symptom) { symptoms.retain(other => other != symptom) }
}

spec fn after_report(symptoms: [Text], reported: Text, belongs: Bool) -> [Text] {
  others = symptoms.filter(other => other != reported)
  if belongs { others + [reported] } else { others }
}

pub fn Evidence.status(self, symptom: Str) -> Status {
  claim (result == :present) == @present.has(symptom)
  claim (result == :absent) == @absent.has(symptom)

  if @present.has(symptom) { :present } else if @absent.has(symptom) { :absent } else { :unchecked }
}
