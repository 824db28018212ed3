# troubleshoot
This Stet package works out what's wrong with a machine, a build or a service. You list the possible causes and their symptoms, and report what you've seen. It finds the smallest groups of causes that explain it, even when one fault masks another, and tells you what to look at next.

## Run a diagnosis
Add the package to your project with `stet add DIR local/troubleshoot`, where DIR is this folder. This program asks why there's a puddle under a car whose warning lamp is off.

```stet
import local/troubleshoot { Cause, Evidence, Table, diagnose }

fn main() {
  faults = Table([
    Cause { name: "leak", always: ["puddle", "warning lamp", "low level"], rarity: 1 },
    Cause { name: "dead bulb", hides: ["warning lamp"], rarity: 2 },
    Cause { name: "spill", always: ["puddle"], sometimes: ["smell"], rarity: 1 },
    Cause { name: "rain", always: ["puddle", "wet roof"] },
  ])

  var evidence = Evidence()
  evidence.report("puddle", :present)
  evidence.report("warning lamp", :absent)

  diagnosis = diagnose(faults, evidence, max_size: 2)
  for found in diagnosis.explanations { Console.print(found.names().join(" + ")) }
}
```
```text
rain
spill
leak + dead bulb
```

A cause's *signature* is the symptoms that it `always` produces, `sometimes` produces, or `hides`, which means that it can keep them from showing. A cause is *ruled out* when a symptom that it always produces is absent, unless another cause in the same group hides that symptom. Here the dark lamp rules out a leak, unless it has the dead bulb as its *hider*.

A symptom is `:unchecked` until you report it, and that never counts as absent. A later report replaces an earlier one, so reporting it unchecked takes it back.

`diagnose` finds every *explanation* of up to `max_size` causes that accounts for all the present symptoms, and has no cause to spare. If there's none, it finds those that account for the most, so **look at `unexplained()`**. There's always at least one, though it may have no causes.

Smaller explanations come first, then the less rare, and then they follow the table's order. A rarity is a whole number from 0, the default, to 2^32 - 1. An explanation adds up its causes' rarities, so give one point for each step down in frequency, such as each tenfold drop.

| On an explanation | What it gives |
|-|-|
| `causes`, `names()`, `rarity()` | Its causes in the table's order, and the sum of their rarities. |
| `roles()` | For each `cause`, all the present symptoms that it can produce (`explains`), and the absent ones that it hides and another of the causes always produces (`masks`). |
| `unexplained()` | The present symptoms that none of its causes can produce. |
| `predict(symptom)` | `:present` if the symptom has to show, `:absent` if none of its causes can produce it, or else `:either`. |
| `possible_symptoms()` | All the symptoms that its causes can produce. |

Explained, masked and unexplained symptoms are in the order of their latest reports.

## Choose what to check
The explanations of the smallest size are the `leaders()`, which here are rain and spill. A *check* is an unchecked symptom that they disagree about. Each example from here on continues the `main` above.

```stet
for check in diagnosis.checks() { Console.print("check: {check.symptom}") }
for alike in diagnosis.lookalikes() { Console.print("alike: {alike.causes.join(", ")}") }
```
```text
check: wet roof
check: smell
alike: rain, spill
```

Each check counts the leaders that predict it `present`, `absent` or `either`. Checks are ranked by how many leaders their less helpful outcome contradicts, then by how many pairs of leaders predict differently, then by name. `checks_for_first(count)` does the same for the first few explanations, whatever their sizes.

*Lookalikes* are sets of `causes` that your evidence can't tell apart. Only unconfirmed causes that are in some explanation are named.
- Causes look alike if each can replace the other in every explanation that has it, and leave the same symptoms unexplained. Two causes that have no such partner look alike if they're inseparable.
- `differ_on` has the unchecked symptoms that their signatures treat differently, sorted by name.
- `inseparable` has each set of them that no further check can separate. Those treat every unchecked symptom alike, can produce the same present symptoms, and always produce and hide the same absent ones.

## Record what you find
You can also inspect a cause itself, and record a *finding* of `:confirmed`, `:cleared` or `:uninspected`. That replaces any earlier finding, and changes no symptom's status. `evidence.finding(cause)` reads it back, as `evidence.status(symptom)` does a report.

```stet
evidence.record("rain", :cleared)
evidence.record("spill", :cleared)
for next in diagnose(faults, evidence, max_size: 2).inspections() {
  Console.print("inspect: {next.cause}")
}
```
```text
inspect: leak
inspect: dead bulb
```

A cleared cause is in no explanation, so it hides nothing. A confirmed cause is in every one, even if it explains nothing, and counts toward its size and rarity. It still needs a hider for each absent symptom that it always produces.

`inspections()` lists each uninspected cause that's in a leader, with the counts `leaders_with` and `leaders_without`. They're ranked by the smaller count, largest first, then by lowest rarity, then by the table's order. When none is left, you've confirmed the answer. To see a whole job, run `stet run demo/main.stet`.

## Skip the rare causes
`diagnose_common` is `diagnose` with a rarity limit, for that one diagnosis. If it leaves something unexplained, ask again with a higher limit, or with none.

```stet
for max_rarity in [u32(1), 2] {
  best = troubleshoot.diagnose_common(faults, evidence, 2, max_rarity).explanations[0]
  Console.print("limit {max_rarity} finds {best.names()}, leaving {best.unexplained()}")
}
```
```text
limit 1 finds [], leaving ["puddle"]
limit 2 finds ["leak", "dead bulb"], leaving []
```

It skips each cause whose own rarity is above the limit, unless you confirmed it. An explanation's sum may still be above the limit. A skipped cause explains nothing and hides nothing, but you can still report its symptoms and record a finding for it. You get the best explanations among the kept causes, which may include some that `diagnose` wouldn't give.

## When it refuses
`Table` fails with a `TableError` if two causes share a name, or if one lists a symptom under both `always` and `sometimes`. To allow a symptom that no cause mentions, write `Table(causes, other_symptoms: ["rattle"])`.

A diagnosis fails with the first of these that applies. You can catch one, as in `catch Contradiction(found) { … }`, or `match` on them all. The first three are judged by the whole table, whatever the rarity limit.

| Failure | When |
|-|-|
| `UnknownSymptom { name }` | The table doesn't have a symptom that's present or absent. |
| `UnknownCause { name }` | The table doesn't have a cause that's confirmed or cleared. |
| `Contradiction { cause, symptom }` | No explanation of any size could respect your findings. A cause is *possible* if it's in some group of uncleared causes with none ruled out. This names the table's first confirmed cause that isn't, and the first symptom in its `always` that's absent and that no possible cause hides. |
| `RarityTooLow { max_rarity }` | The confirmed causes need a skipped hider, at any size. Only `diagnose_common` gives this. |
| `SizeTooSmall { max_size }` | The confirmed causes and their hiders only fit in a larger group of the kept causes. |

## Speed
When the evidence narrows things down, a table of 10,000 causes takes under 40 ms, as in bench/main.stet. Findings and a rarity limit leave less to search, and a contradiction is found without searching. But **the work can grow exponentially with `max_size`**, so start small, and set it yourself if tables come from strangers.

These five kinds of job stay quick, in whatever order you list the causes or report the symptoms. At the sizes given, each takes under half a second and 30 MB, with its checks, inspections and lookalikes.
- One cause explains everything, among 1,200 that each explain too little.
- There are many explanations (161,700), and each leaves many symptoms unexplained (97).
- A cause with a long signature (2,000 present symptoms) is in many explanations (40,000).
- One hider does the work of 600 others, and another symptom's causes all need it anyway.
- A cause needs a separate hider for each of five symptoms, with 200 to choose from for each, and there's only room for four.

**A large answer can fill your memory.** There's no cap on explanations or on work, and no way to ask for just the leaders.
- Thin evidence leaves many explanations. Finding 258,000, with their checks and lookalikes, takes 0.4 s and 70 MB.
- Skipping or clearing the one good answer can leave billions of poorer ones.
- Hiders can multiply the larger explanations, even when most symptoms are checked. A table of 2,000 causes can have a million at size 4.

These are slow even when the answer is small:
- Leaving thousands of symptoms unexplained for lack of room is slow. With as many causes as symptoms, 2,000 take 0.05 s and 20,000 take 5 s.
- Heavily overlapping signatures are slow. If 500 causes each have half of 500 symptoms, size 2 takes 10 s, and size 3 takes minutes or more. Even two broad causes that share their symptoms can be slow, beside many narrow ones and another broad one that's needed.
- A cause with no room for its hiders can be slow to give up, if those overlap or need hiders of their own.
- Explanations of hundreds of causes are slow. A chain of 400 hiders takes 3 s.

A few other calls add up on large jobs:
- `checks()` takes 1 s if 40,000 leaders each have 2,000 unchecked symptoms. If those are present, calling `unexplained()` on every explanation takes 1 s, and `roles()` takes 2 s.
- Repeating 20,000 reports or findings takes 2 s. To refresh them all, start a new `Evidence`.

## What's proved
The compiler proves these for every table and all evidence, whenever a call returns. `stet prove --list-claims` prints the claims, whose longer proofs are in src/proofs/.
- **Tables and evidence keep what you give them.** `Table` refuses only as described, keeps your causes unchanged, and knows just their symptoms and `other_symptoms`. A symptom is unchecked until it's reported, and a cause is uninspected until it has a finding. Each then keeps just its own latest.
- **Every explanation is sound.** It has at most `max_size` of your causes, each once and in the table's order, with every confirmed cause and no cleared one. None is ruled out, and it couldn't do without any of its unconfirmed causes, singly or together. No group that fits the size and your findings, with no cause ruled out, explains more.
- **None is missed or repeated.** There's at least one, they're in order of size and then rarity, and the leaders are just the smallest.
- **What an explanation says is exact.** That covers its roles and unexplained symptoms, their order, its predictions and its possible symptoms.
- **The checks and inspections are exactly those described,** with the right counts and in the right order.
- **The lookalikes are exactly those described,** as are `differ_on` and which signatures count as `inseparable`. Every set has two or more causes, and no cause is in two sets. That no check can separate inseparable causes is only tested.
- **A diagnosis is refused exactly when the table above says,** with the first failure that applies. An unknown name really is unknown, and a contradiction names the cause and the symptom described.
- **With a rarity limit, all of this holds of the kept causes.** Only an unconfirmed cause above the limit is skipped. If no cause is above it, the call succeeds exactly when `diagnose` does, with the same diagnosis.
- **Finding the explanations never runs forever.**

Nothing is proved about time or memory, or that a call never panics. Indexes and arithmetic that the compiler can't prove safe are checked at run time, and so is the stack, which grows with the size of a group.

## What's only tested
- The order of explanations that tie, of the sets of lookalikes, and of the causes within them is only tested. The tests compare whole diagnoses with a model that tries every combination, on every table of two causes and two symptoms, 20,000 random ones of up to eight causes, and 200 of up to forty. The random ones are also tried with findings and with a rarity limit.
- Trying every run of checks on thousands of random tables tests that none separates `inseparable` causes. Another test shows that an offered cause is named as inseparable from a copy of itself.
- Examples test the wording of refusals, and which of several unknown names is given.
- tests/speed/ plants answers in tables of up to 5,000 causes, shuffles the five quick kinds of job, and finds lookalikes under a memory limit. The times and sizes above were measured by hand.
- test/readme.sh checks that the examples above print what they show. slow/import.sh, which is run by hand, checks that a project which imports the package passes `stet prove`.
