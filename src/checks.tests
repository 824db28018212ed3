import ./causes { Cause }
import ../tests/helpers { explanation_of, fuse, leak, seen }

fn checks_between(groups: [List<Cause>], evidence: Evidence) -> List<Check> {
  separating_checks(groups.map(group => explanation_of(group, evidence)), evidence)
}

test "checks go by their worst outcome, then by the pairs that they separate, then by name" {
  checks = checks_between(
    [
      [Cause { name: "1", always: ["noise", "all", "half", "one"], sometimes: ["b", "a", "c"] }],
      [Cause { name: "2", always: ["noise", "all", "half"], sometimes: ["c"] }],
      [Cause { name: "3", always: ["noise", "all"] }],
      [Cause { name: "4", always: ["noise", "all"] }],
    ],
    seen(["noise"]),
  )

  expect checks == [
    Check { symptom: "half", present: 2, absent: 2, either: 0 },
    Check { symptom: "one", present: 1, absent: 3, either: 0 },
    Check { symptom: "c", present: 0, absent: 2, either: 2 },
    Check { symptom: "a", present: 0, absent: 3, either: 1 },
    Check { symptom: "b", present: 0, absent: 3, either: 1 },
  ]
}

test "a symptom that has been checked isn't suggested again" {
  spill = Cause { name: "spill", sometimes: ["puddle"] }
  checks = checks_between([[leak], [spill]], seen(["puddle"], absent: ["smell"]))
  expect checks.map(check => check.symptom) == ["lamp"]
}

test "a symptom that may be hidden can't be counted on to show" {
  groups: List<List<Cause>> = [
    [leak, Cause { ..fuse, always: ["dark"] }],
    [leak, Cause { name: "bulb", always: ["dark"] }],
  ]

  expect checks_between(groups, seen(["puddle", "dark"]))
    == [Check { symptom: "lamp", present: 1, absent: 0, either: 1 }]
}

test "one leader or none needs no checks" {
  expect checks_between([[leak]], seen(["puddle"])).is_empty()
  expect checks_between([], seen(["puddle"])).is_empty()
}
