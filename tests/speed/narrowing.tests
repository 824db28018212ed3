// Findings and rarity limits cut the work down before the search starts.
//
// Needless work runs out of steps, so these tests mustn't set a time limit, which would lift the
// limit on steps.

import random
import troubleshoot { Cause, Contradiction, SizeTooSmall, Table, diagnose, diagnose_common }
import ../helpers { advice, answers, numbered, seen, sources_of }

// Without the findings, there would be 200^5 explanations.
test "confirming four causes, or clearing their rivals, leaves little to search" {
  is_confirming = each(true, false)
  symptoms = numbered("s", 5)
  causes = sources_of(symptoms, 200)
  var evidence = seen(symptoms)
  for at, cause in causes[..800] {
    if is_confirming and at % 200 == 7 { evidence.record(cause.name, :confirmed) }
    if not is_confirming and at % 200 != 7 { evidence.record(cause.name, :cleared) }
  }

  diagnosis = diagnose(Table(causes), evidence, max_size: 5)
  expect answers(diagnosis) == causes[800..].map(last => "c7 + c207 + c407 + c607 + {last.name}")
  expect diagnosis.inspections().map(next => (Int(next.leaders_with), Int(next.leaders_without)))
    == List.filled(200, (1, 199)) + List.filled(if is_confirming { 0 } else { 4 }, (200, 0))
}

// Without the limit, there would be 200^5 explanations.
test "skipping the rare causes leaves little to search" {
  symptoms = numbered("s", 5)
  var causes = sources_of(symptoms, 200)
  for at in 0..causes.size {
    causes[at].rarity = if at % 100 == 7 { 0 } else { 1 }
  }

  diagnosis = diagnose_common(Table(causes), seen(symptoms), max_size: 5, max_rarity: 0)
  expect diagnosis.explanations.map(found => found.causes.size) == List.filled(32, 5)
  expect advice(diagnosis) == List.filled_by(10, at => "c{at * 100 + 7} (16, 16)")
  expect diagnosis.lookalikes().map(alike => alike.causes.join(" ")).sorted()
    == ["c207 c307", "c407 c507", "c607 c707", "c7 c107", "c807 c907"]
}

test "a contradiction is told from too small a size, at the end of thousands of hiders" {
  links = numbered("s", 5000)
  var causes =
    List.filled_by(5000, at => Cause { name: "h{at}", always: ["s{at + 1}"], hides: [links[at]] })
  causes.push(Cause { name: "root", always: ["s0"] })
  var rng = random.new(1)
  rng.shuffle(edit causes)

  var evidence = seen([], absent: each(links, links.reversed()), confirmed: ["root"])
  expect diagnose(Table(causes), evidence, 5) fails SizeTooSmall { max_size: 5 }

  evidence.record("h4999", :cleared)
  expect diagnose(Table(causes), evidence, each(5, 1 << 56)) fails Contradiction {
    cause: "root",
    symptom: "s0",
  }
}
