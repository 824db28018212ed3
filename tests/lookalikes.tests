import troubleshoot { Cause, Lookalikes, Table, diagnose }
import ./helpers { answers, fuse, leak, seen }

const spill = Cause { name: "spill", always: ["puddle"] }

test "lookalikes come with what could still separate them, and those that nothing could" {
  crack = Cause { ..leak, name: "crack", always: ["lamp", "puddle", "lamp"], rarity: 3 }
  expect diagnose(Table([crack, leak, spill]), seen(["puddle"]), 1).lookalikes() == [
    Lookalikes {
      causes: ["leak", "spill", "crack"],
      differ_on: ["lamp", "smell"],
      inseparable: [["leak", "crack"]],
    },
  ]
}

test "two causes look alike when a third masks the symptom that would tell them apart" {
  faults = Table([leak, Cause { ..fuse, always: ["dark"] }, spill])
  expect diagnose(faults, seen(["puddle", "dark"], absent: ["lamp"]), 2).lookalikes()
    == [Lookalikes { causes: ["leak", "spill"], differ_on: ["smell"], inseparable: [] }]
}

test "a cause that needs an extra hider doesn't look like one that doesn't" {
  diagnosis = diagnose(Table([leak, fuse, spill]), seen(["puddle"], absent: ["lamp"]), 2)
  expect diagnosis.lookalikes().is_empty()
}

test "causes of different symptoms don't look alike, apart or together" {
  faults = Table([spill, Cause { name: "bolt", always: ["rattle"] }])
  expect diagnose(faults, seen(["puddle", "rattle"]), each(1, 2)).lookalikes().is_empty()
}

test "two causes aren't inseparable if a check could rule out what masks their difference" {
  scorched_fuse = Cause { ..fuse, always: ["dark", "scorch"] }
  faults = Table([Cause { ..leak, sometimes: [] }, scorched_fuse, spill])
  var findings = seen(["puddle", "dark"], absent: ["lamp"])
  before = diagnose(faults, findings, 2)

  findings.report("scorch", :absent)
  expect diagnose(faults, findings, 2).explanations.flat_map(found => found.names()) == ["spill"]
  expect before.lookalikes()
    == [Lookalikes { causes: ["leak", "spill"], differ_on: [], inseparable: [] }]
}

test "causes with one signature look alike, even if it takes two of them to cancel out" {
  crossed = ["plug", "socket", "panel"].map(name => Cause {
    name,
    always: ["hum", "reversed"],
    hides: ["reversed"],
  })

  diagnosis = diagnose(Table(crossed), seen(["hum"], absent: ["reversed"]), 2)
  expect answers(diagnosis) == ["plug + socket", "plug + panel", "socket + panel"]

  all = crossed.map(cause => cause.name)
  expect diagnosis.lookalikes() == [Lookalikes { causes: all, differ_on: [], inseparable: [all] }]
}

test "causes that can swap come before those that are only inseparable" {
  crossed =
    ["plug", "socket"].map(name => Cause { name, always: ["hum", "reversed"], hides: ["reversed"] })

  faults = Table(crossed + [spill, Cause { name: "rain", always: ["puddle", "wet roof"] }])
  diagnosis = diagnose(faults, seen(["hum", "puddle"], absent: ["reversed"]), 3)
  expect answers(diagnosis) == ["plug + socket + spill", "plug + socket + rain"]
  expect diagnosis.lookalikes() == [
    Lookalikes { causes: ["spill", "rain"], differ_on: ["wet roof"], inseparable: [] },
    Lookalikes { causes: ["plug", "socket"], differ_on: [], inseparable: [["plug", "socket"]] },
  ]
}

test "a cause that leaves a different symptom unexplained isn't a lookalike" {
  smelly = ["leak", "spill"].map(name => Cause { name, always: ["puddle", "smell"] })
  faults = Table(smelly + [Cause { name: "rain", always: ["puddle", "mud"] }])
  diagnosis = diagnose(faults, seen(["puddle", "smell", "mud"]), 1)
  expect answers(diagnosis) == ["leak", "spill", "rain"]
  expect diagnosis.explanations.map(found => found.unexplained()) == [["mud"], ["mud"], ["smell"]]
  expect diagnosis.lookalikes()
    == [Lookalikes { causes: ["leak", "spill"], differ_on: [], inseparable: [["leak", "spill"]] }]
}
