// Works out why a car won't start, in two rounds of checks and then one of inspections.

import troubleshoot { Cause, Diagnosis, Evidence, Explanation, Finding, Table, diagnose }

const car_faults: List<Cause> = [
  Cause {
    name: "flat battery",
    always: ["no start", "dim lights"],
    hides: ["fuel lamp"],
    rarity: 1,
  },
  Cause { name: "empty tank", always: ["no start", "fuel lamp", "hollow tank"], rarity: 1 },
  Cause { name: "blown fuse", always: ["dark dashboard"], hides: ["fuel lamp"], rarity: 2 },
  Cause {
    name: "bad coil",
    always: ["no start", "no spark"],
    sometimes: ["fuel smell"],
    rarity: 2,
  },
  Cause {
    name: "broken lead",
    always: ["no start", "no spark"],
    sometimes: ["fuel smell"],
    rarity: 3,
  },
]

// What the mechanic will find.
const actual_faults: List<Text> = ["empty tank", "blown fuse"]

fn main() {
  faults = Table(car_faults, other_symptoms: ["rattle"])
  var evidence = Evidence()
  evidence.report("no start", :present)
  evidence.report("dark dashboard", :present)
  evidence.report("dim lights", :absent)
  evidence.report("fuel lamp", :absent)
  print_diagnosis(diagnose(faults, evidence, max_size: 2))

  Console.print("\nAfter finding a good spark, and hearing a rattle:")
  evidence.report("no spark", :absent)
  evidence.report("rattle", :present)
  var diagnosis = diagnose(faults, evidence, max_size: 2)
  print_diagnosis(diagnosis)

  while diagnosis.inspections().first() is some(next) {
    finding: Finding = if actual_faults.has(next.cause) { :confirmed } else { :cleared }
    Console.print("\nAfter an inspection has {finding} \"{next.cause}\":")
    evidence.record(next.cause, finding)
    diagnosis = diagnose(faults, evidence, max_size: 2)
    print_diagnosis(diagnosis)
  }
}

fn print_diagnosis(diagnosis: Diagnosis) {
  for explanation in diagnosis.explanations { print_explanation(explanation) }

  for alike in diagnosis.lookalikes() {
    print_list("Can't tell apart yet", alike.causes)
    for names in alike.inseparable { print_list("No check can separate", names) }
  }

  for check in diagnosis.checks() {
    predictions = diagnosis.leaders().map(leader => "{leader.predict(check.symptom)}")
    print_list("Check \"{check.symptom}\", where the leaders predict", predictions)
  }

  for next in diagnosis.inspections() {
    Console.print(
      "Inspect \"{next.cause}\" (leaders: {next.leaders_with} with, {next.leaders_without} without)"
    )
  }
}

fn print_explanation(explanation: Explanation) {
  title = if explanation.causes.is_empty() { "no cause" } else { explanation.names().join(" + ") }
  Console.print("{title} (rarity {explanation.rarity()})")
  for role in explanation.roles() {
    print_list("  {role.cause} explains", role.explains)
    print_list("  {role.cause} masks", role.masks)
  }

  print_list("  unexplained", explanation.unexplained())
}

fn print_list(label: Str, items: [Text]) {
  if not items.is_empty() { Console.print("{label}: {items.join(", ")}") }
}
