# troubleshoot
A Stet package that picks the smallest sets of causes that explain some symptoms. You list the causes, with the symptoms that each always produces, sometimes produces or hides, and report what you've found. It ranks the explanations, allows for one fault masking another, names the causes that it can't tell apart, and suggests what to check next.

## Getting started
Add it to your project, where DIR is this folder:

    stet add DIR local/troubleshoot

```stet
import local/troubleshoot { Cause, Evidence, Table, diagnose }

fn main() {
  faults = Table([
    Cause { name: "leak", always: ["puddle", "warning lamp", "low level"], rarity: 1 },
    Cause { name: "dead bulb", hides: ["warning lamp"], rarity: 2 },
    Cause { name: "spill", always: ["puddle"], sometimes: ["smell"], rarity: 1 },
    Cause { name: "rain", always: ["puddle", "wet roof"] },
  ])

  var evidence = Evidence()  // Every symptom starts out unchecked.
  evidence.report("puddle", :present)
  evidence.report("warning lamp", :absent)

  diagnosis = diagnose(faults, evidence, max_size: 2)
  for found in diagnosis.explanations {
    Console.print("{found.names().join(" + ")}, leaving {found.unexplained().size} unexplained")
  }

  for check in diagnosis.checks() { Console.print("check: {check.symptom}") }
}
```
```text
rain, leaving 0 unexplained
spill, leaving 0 unexplained
leak + dead bulb, leaving 0 unexplained
check: wet roof
check: smell
```
demo/main.stet prints a full diagnosis. Build and run it with `stet build demo/main.stet -o tmp/demo && tmp/demo`.

## What you get
`diagnose` finds every explanation of up to `max_size` causes that accounts for all the present symptoms. If there's none, it finds those that account for the most, so **look at `unexplained()`**. There's always at least one explanation, and it has no causes if nothing is present or nothing can be explained.

| On a diagnosis | What it gives |
|-|-|
| `explanations` | The explanations: smallest first, then least rare, then in the table's order. |
| `leaders()` | The explanations of the smallest size. |
| `checks()` | The unchecked symptoms that the leaders disagree about, most useful first. Each has its `symptom`, and how many leaders predict it `present`, `absent` or `either`. |
| `checks_for_first(count)` | The same for the first few explanations, whatever their sizes. |
| `lookalikes()` | Each set of `causes` that can replace one another in every explanation, or that are all inseparable. `differ_on` has the unchecked symptoms on which their signatures differ, and `inseparable` has each set of them that differ on none, and bear on the checked symptoms in the same way. No further check can separate those. |

| On an explanation | What it gives |
|-|-|
| `causes`, `names()` | Its causes, in the table's order. |
| `rarity()` | The sum of their rarities. |
| `roles()` | For each `cause`, the present symptoms that it `explains`, and the absent ones that it `masks` for another. |
| `unexplained()` | The present symptoms that none of them produces. |
| `predict(symptom)` | `:present` if it has to show, `:absent` if none of them produces it, or else `:either`. |
| `possible_symptoms()` | All the symptoms that they can produce. |

A rarity is a whole number from 0, the default, to 2^32 - 1. Since they're added, give one point for each step down in frequency, such as each tenfold drop.

`Table` fails with a `TableError` if two causes share a name, or if one lists a symptom under both `always` and `sometimes`. `diagnose` fails with `UnknownSymptom` if the table doesn't have a symptom that's reported present or absent, so that a typo can't go unnoticed. To allow symptoms that no cause mentions, write `Table(causes, other_symptoms: ["rattle"])`.

## Speed
The work can grow exponentially with `max_size`, so start small, and set it yourself if tables come from strangers. In bench/main.stet, random tables of up to 10,000 causes take under 40 ms when the evidence narrows them down. Thin evidence is what costs: a case with 258,000 explanations takes 0.7 s to find them, as long again for its checks and lookalikes, and 70 MB.

Some costs grow faster than the input, even when there are few explanations:
- The search makes a pass for each symptom that the best explanations leave for lack of room. Picking three of 2,000 causes for 2,000 symptoms takes 0.03 s, and ten times as many of each takes 3 s. If signatures overlap heavily, each pass is slow: picking two of 500 causes that each have half of 500 symptoms takes 4 s.
- A cause that needs more hiders than `max_size` leaves room for is only given up once every mix of them has been tried.
- Signatures are searched as lists. With two causes of 40,000 symptoms each, `checks()` takes 2 s, and so does `lookalikes()`.
- Reporting a symptom again goes through the other reports, so repeating 20,000 takes 2 s. To refresh them all, start a new `Evidence`.
- Explanations of hundreds of causes are slow. A chain of 400 hiders takes 2 s.

## What's proved
These hold for every table and all evidence, of every call that returns.

**Tables and evidence**
- `Table` accepts exactly the lists whose names differ, and in which no cause has a symptom under both `always` and `sometimes`. It keeps your causes unchanged, and knows just the symptoms that they mention and `other_symptoms`.
- A symptom is unchecked until it's reported, and then has the status of its latest report. The present symptoms and the absent ones are each kept in the order of those reports.
- `diagnose` fails exactly when the table doesn't know a symptom that's present or absent.
- A refusal names a cause or a symptom that really is at fault.

**The explanations**
- No cause is offered when a symptom that it always produces is absent, unless another cause in the same explanation hides it. An unchecked symptom doesn't count as absent.
- No explanation could do without one of its causes, or several of them together.
- An explanation has at most `max_size` of your table's causes, each once and in the table's order.
- It explains as many present symptoms as any such group can without having a cause ruled out.
- Every group that meets those four rules is listed, just once, and there's always at least one.
- They're in order of size and then rarity, and the leaders are just those of the smallest size.
- `diagnose` never runs forever. That says nothing of how long it takes.

**What an explanation says**
- A cause is credited with exactly the present symptoms that it can produce, and exactly those that no cause can produce are unexplained.
- A cause masks exactly the absent symptoms that it hides and another of the causes always produces.
- Those lists of symptoms keep the evidence's order.
- A symptom is predicted present exactly when finding it absent would rule the explanation out, and absent exactly when none of the causes produces it.

**Checks and lookalikes**
- The checks are exactly the unchecked symptoms on which the leaders' predictions differ, each once, with the right counts. They're ranked by how many leaders their less helpful outcome contradicts, then by how many pairs of leaders predict differently, then by name. The same goes for `checks_for_first`.
- Two causes that are in some explanation are in one set of lookalikes if each can replace the other in every one, leaving the same symptoms unexplained. So are two that have no such replacement, but meet the test for `inseparable` below. No others are. Every set has two or more causes, and no cause is in two sets.
- `differ_on` has exactly the unchecked symptoms that two of the set's signatures treat differently, sorted by name. Two of its causes are named together as `inseparable` exactly when there's no such symptom for them, they can produce the same present symptoms, and they always produce and hide the same absent ones.

`stet prove --list-claims` prints the claims. Their longer proofs are in src/proofs/.

## What's checked at run time
It isn't proved that a call never panics. Indexes and arithmetic that the compiler can't prove safe are checked as it runs, and so is the stack, since the search goes one call deeper for each cause in a group.

## What's only tested
- The order of explanations that tie, of the sets of lookalikes, and of the causes within them. The tests compare all of a diagnosis with a model that tries every combination, on every table of two causes and two symptoms, 20,000 random ones of up to eight causes, and 200 of twelve to forty.
- That no run of checks separates `inseparable` causes, by trying every run on 5,000 random tables. On the same tables, that a cause is always named with a copy of itself.
- The wording of a refusal, by examples.
- That the search skips enough to be quick, by planting answers in tables of up to 3,000 causes and symptoms. The times above were measured by hand.
- That the example above prints what it shows, and that a project which imports the package passes `stet prove`, by test/import.sh.
