import ../tests/helpers { explanation_of, fuse, leak, seen }

test "an explanation shows what each cause explains and masks, and what's left" {
  explanation = explanation_of([leak, fuse], seen(["smell", "rattle", "puddle"], absent: ["lamp"]))
  expect explanation.names() == ["leak", "fuse"]
  expect explanation.unexplained() == ["rattle"]
  expect explanation.roles() == [
    Role { cause: "leak", explains: ["smell", "puddle"], masks: [] },
    Role { cause: "fuse", explains: [], masks: ["lamp"] },
  ]
}

test "a symptom that's seen although a cause can hide it is still explained" {
  dark = Cause { ..fuse, always: ["dark"] }
  explanation = explanation_of([leak, dark], seen(["lamp", "dark"]))
  expect explanation.unexplained().is_empty()
  expect explanation.roles() == [
    Role { cause: "leak", explains: ["lamp"], masks: [] },
    Role { cause: "fuse", explains: ["dark"], masks: [] },
  ]
}

fn source(name: Text, rarity: u32) -> Cause { Cause { name, always: [name], rarity } }

test "size outranks rarity, rarities add up, and ties keep their order" {
  evidence = seen(["a", "b", "c", "d"])
  most = u32.max_value()
  var explanations: List<Explanation> = [
    explanation_of([source("a", most), source("d", most)], evidence),
    explanation_of([source("c", 3), source("d", 3)], evidence),
    explanation_of([source("a", 1), source("b", 5)], evidence),
    explanation_of([source("b", 5), source("c", 0)], evidence),
    explanation_of([source("d", most)], evidence),
  ]

  rank(edit explanations)
  expect explanations.map(explanation => explanation.names().join(""))
    == ["d", "bc", "cd", "ab", "ad"]
  expect explanations[4].rarity() == 8_589_934_590
}
