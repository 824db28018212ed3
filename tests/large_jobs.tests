// Large jobs with modest answers, each beside a small one whose answers mustn't be skipped. As in
// scale.tests, needless work runs out of steps, so these mustn't set a time limit.

import troubleshoot { Cause, Table, diagnose }
import ../src/helpers { seen }
import ./examples { advice, answers, numbered, sources_of }

const flood = Cause { name: "flood", always: numbered("s", 6), rarity: 3 }

test "one cause that explains everything is found quickly, wherever it's listed" {
  var causes = sources_of(flood.always, 200)
  causes.insert(each(1200, 600, 0), flood)
  diagnosis = diagnose(Table(causes), seen(flood.always), 5)
  expect answers(diagnosis) == ["flood"]
  expect diagnosis.explanations[0].unexplained().is_empty()
  expect diagnosis.checks().is_empty() and diagnosis.lookalikes().is_empty()
  expect advice(diagnosis) == ["flood (1, 0)"]
}

test "the narrow causes are still offered when there's room for enough of them" {
  diagnosis = diagnose(Table(sources_of(flood.always, 2) + [flood]), seen(flood.always), 6)
  expect diagnosis.explanations.map(found => found.causes.size) == [1] + List.filled(64, 6)
  expect answers(diagnosis)[..2] == ["flood", "c0 + c2 + c4 + c6 + c8 + c10"]
  expect diagnosis.lookalikes().map(alike => alike.causes.size) == List.filled(6, 2)
}
