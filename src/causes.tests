test "a table knows each symptom once, in the order of first mention" {
  faults = Table(
    [
      Cause { name: "leak", always: ["puddle", "lamp"], sometimes: ["smell"] },
      Cause { name: "fuse", hides: ["lamp", "buzzer"] },
    ],
    other_symptoms: ["rattle", "smell"],
  )

  expect faults.causes.map(cause => cause.name) == ["leak", "fuse"]
  expect faults.symptoms.keys() == ["puddle", "lamp", "smell", "buzzer", "rattle"]
}

test "two causes can't share a name" {
  expect Table([
    Cause { name: "leak" },
    Cause { name: "fuse" },
    Cause { name: "leak", rarity: 1 },
  ]) fails :repeated_cause("leak")
}

test "a cause can't produce a symptom both always and sometimes" {
  expect Table([
    Cause { name: "leak", always: ["puddle", "lamp"], sometimes: ["lamp"] },
  ]) fails :always_and_sometimes("leak", "lamp")
}

test "a refusal says what to mend" {
  expect TableError.repeated_cause("leak").text() == `the cause "leak" is listed twice`
  expect TableError.always_and_sometimes("leak", "lamp").text()
    == `the cause "leak" lists "lamp" under both always and sometimes`
}
