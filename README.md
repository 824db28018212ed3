# troubleshoot
A Stet package that picks the smallest sets of causes that explain some symptoms. You list the causes, with the symptoms that each always produces, sometimes produces or hides, and report what you've found. It ranks the explanations, allows for one fault masking another, names the causes that it can't tell apart, and suggests what to check or inspect next. As you inspect parts, you confirm or clear their causes.

## Getting started
Add it to your project, where DIR is this folder:

    stet add DIR local/troubleshoot

```stet
import local/troubleshoot { Cause, Evidence, Table, diagnose, diagnose_common }

fn main() {
  faults = Table([
    Cause { name: "leak", always: ["puddle", "warning lamp", "low level"], rarity: 1 },
    Cause { name: "dead bulb", hides: ["warning lamp"], rarity: 2 },
    Cause { name: "spill", always: ["puddle"], sometimes: ["smell"], rarity: 1 },
    Cause { name: "rain", always: ["puddle", "wet roof"] },
  ])

  var evidence = Evidence()  // Every symptom starts out unchecked.
  evidence.report("puddle", :present)
  evidence.report("warning lamp", :absent)

  // A first pass over the everyday faults skips the dead bulb, so nothing can hide a leak's lamp.
  first_pass = diagnose_common(faults, evidence, max_size: 2, max_rarity: 1)
  for found in first_pass.explanations {
    Console.print("first pass: {found.names().join(" + ")}, leaving {found.unexplained().size}")
  }

  diagnosis = diagnose(faults, evidence, max_size: 2)
  for found in diagnosis.explanations {
    Console.print("{found.names().join(" + ")}, leaving {found.unexplained().size} unexplained")
  }

  for check in diagnosis.checks() { Console.print("check: {check.symptom}") }
  for next in diagnosis.inspections() { Console.print("inspect: {next.cause}") }

  // Every cause starts out uninspected. It hasn't rained, and nothing was spilled.
  evidence.record("rain", :cleared)
  evidence.record("spill", :cleared)
  for next in diagnose(faults, evidence, max_size: 2).inspections() {
    Console.print("now inspect: {next.cause}")
  }

  // Both faults turn out to be there.
  evidence.record("leak", :confirmed)
  evidence.record("dead bulb", :confirmed)
  settled = diagnose(faults, evidence, max_size: 2)
  if settled.inspections().is_empty() {
    answer = settled.explanations[0]
    Console.print("confirmed: {answer.names().join(" + ")}")
    Console.print("still unexplained: {answer.unexplained().size}")
  }
}
```
```text
first pass: rain, leaving 0
first pass: spill, leaving 0
rain, leaving 0 unexplained
spill, leaving 0 unexplained
leak + dead bulb, leaving 0 unexplained
check: wet roof
check: smell
inspect: rain
inspect: spill
now inspect: leak
now inspect: dead bulb
confirmed: leak + dead bulb
still unexplained: 0
```
demo/main.stet prints a full diagnosis at each step of a job, until its answer is confirmed. Build and run it with `stet build demo/main.stet -o tmp/demo && tmp/demo`.

## What you get
`diagnose` finds every explanation of up to `max_size` causes that accounts for all the present symptoms. If there's none, it finds those that account for the most, so **look at `unexplained()`**. A diagnosis always has at least one explanation, which has no causes if nothing is confirmed and nothing can be explained.

| On a diagnosis | What it gives |
|-|-|
| `explanations` | The explanations: smallest first, then least rare, then in the table's order. |
| `leaders()` | The explanations of the smallest size. |
| `checks()` | The unchecked symptoms that the leaders disagree about, most useful first. Each has its `symptom`, and how many leaders predict it `present`, `absent` or `either`. |
| `checks_for_first(count)` | The same for the first few explanations, whatever their sizes. |
| `inspections()` | Each uninspected `cause` that's in a leader, with how many leaders have it (`leaders_with`) and how many don't (`leaders_without`). They're ranked by the smaller count, largest first, then least rare, then in the table's order. A lone leader's causes are listed until you've confirmed them. |
| `lookalikes()` | Each set of `causes` that can replace one another in every explanation, or that are all inseparable. `differ_on` has the unchecked symptoms on which their signatures differ, and `inseparable` has each set of them that differ on none, and bear on the checked symptoms in the same way. No further check of a symptom can separate those, though an inspection can. A confirmed cause is never named. |

| On an explanation | What it gives |
|-|-|
| `causes`, `names()` | Its causes, in the table's order. |
| `rarity()` | The sum of their rarities. |
| `roles()` | For each `cause`, the present symptoms that it `explains`, and the absent ones that it `masks` for another. |
| `unexplained()` | The present symptoms that none of them produces. |
| `predict(symptom)` | `:present` if it has to show, `:absent` if none of them produces it, or else `:either`. |
| `possible_symptoms()` | All the symptoms that they can produce. |

A rarity is a whole number from 0, the default, to 2^32 - 1. Since they're added, give one point for each step down in frequency, such as each tenfold drop.

`Table` fails with a `TableError` if two causes share a name, or if one lists a symptom under both `always` and `sometimes`. To allow symptoms that no cause mentions, write `Table(causes, other_symptoms: ["rattle"])`.

## Findings
`evidence.record(cause, finding)` marks a cause `:confirmed`, `:cleared` or `:uninspected`, in place of any earlier finding, and `evidence.finding(cause)` reads it back. No symptom's status changes.
- A cleared cause is in no explanation, so it hides nothing.
- A confirmed cause is in every explanation, even if it explains nothing, and counts toward its size and rarity. If a symptom that it always produces is absent, another cause still has to hide that.

## Refusals
`diagnose` fails with the first of these that applies. Each is a type of its own, so you can catch one, as in `catch Contradiction(found) { … }`, or `match` on them all.

| Failure | When |
|-|-|
| `UnknownSymptom { name }` | The table doesn't have a symptom that's present or absent. So a typo can't go unnoticed. |
| `UnknownCause { name }` | The table doesn't have a cause that's confirmed or cleared. |
| `Contradiction { cause, symptom }` | No size would do. A cause is *possible* if it's in some group of uncleared causes, of any size, with none ruled out. `cause` is the table's first confirmed cause that isn't possible, and `symptom` is the first in its `always` that's absent and that no possible cause hides. |
| `SizeTooSmall { max_size }` | The confirmed causes and the hiders that they need only fit in a larger group. |

## Skipping rare causes
`diagnose_common(faults, evidence, max_size, max_rarity)` is `diagnose` with a rarity limit, for that one diagnosis. If it leaves something unexplained, ask again with a higher limit, or with `diagnose`.
- A cause whose own rarity is above `max_rarity` is skipped, so it explains nothing and hides nothing. One that's exactly at the limit is kept, and an explanation's sum may be above it.
- A cause that you confirmed is kept, however rare it is.
- The explanations are those that account for the most among the kept causes, so you may get some that `diagnose` wouldn't give. Everything else follows from them as usual.
- You can still report a skipped cause's symptoms, and record a finding for it.

It has the same refusals, and one more. Unknown names and contradictions are judged by the whole table, just as they are with no limit. Next comes `RarityTooLow { max_rarity }`, when the confirmed causes need a hider that's skipped, so that no size would do at this limit. `SizeTooSmall` comes last, and means that a larger group of the kept causes would do.

## Speed
The work can grow exponentially with `max_size`, so start small, and set it yourself if tables come from strangers. In bench/main.stet, random tables of up to 10,000 causes take under 40 ms when the evidence narrows them down. With thin evidence, a case with 258,000 explanations takes 0.2 s to find them, as long again for its checks and lookalikes, and 70 MB.

Findings narrow the search, which starts with the confirmed causes and never tries a cleared one. Five symptoms with 200 causes each have 200^5 explanations. With four of the five settled by findings, the 200 that are left take under 1 ms. A contradiction is found without searching, in 2 ms for a chain of 10,000 hiders.

A rarity limit narrows the search too, since the skipped causes are dropped before it starts. If it keeps two of each of those 200, the 32 explanations take 0.1 ms.

### What's quick in any order
Each of these takes under half a second and 30 MB, with its checks, inspections and lookalikes, in whatever order you list the causes or report the symptoms:
- One cause explains everything, among 1,200 that each explain too little for `max_size`.
- There are 161,700 explanations, and each leaves 97 symptoms unexplained.
- A cause with 2,000 present symptoms is in each of 40,000 explanations.
- One hider does the work of 600 others, and is needed anyway, by every cause of some other symptom.
- A cause needs a separate hider for each of five symptoms, with 200 to choose from for each, and there's only room for four.

### What's still slow
**The answer itself can fill your memory.** There's no cap on explanations or on work, and no way to ask for just the leaders.
- A rarity limit, like clearing a cause, can take away the one good answer and leave a great many poorer ones. If one rare cause explains those five symptoms and a sixth, skipping it leaves all 200^5 to list at size 5.
- Hiders can multiply the larger explanations, even when most symptoms are checked. One table of 2,000 causes had over a million at size 4, for 64 leaders.

Some costs grow faster than the input, even when there are few explanations:
- The search makes a pass for each symptom that the best explanations leave for lack of room. Picking three of 2,000 causes for 2,000 symptoms takes 0.05 s, and ten times as many of each takes 5 s.
- Heavily overlapping signatures are slow. Picking two of 500 causes that each have half of 500 symptoms takes 10 s, and picking three takes minutes or more. Even two broad causes that share their symptoms can make it try every mix of a few narrow ones, if another broad cause is needed too.
- A cause with no room for its hiders is given up at once if it has too many absent symptoms with no hider in common. If their hiders overlap, or need hiders of their own, every mix of them may be tried first.
- If those 2,000 symptoms in 40,000 leaders are unchecked, `checks()` takes 1 s. `unexplained()` and `roles()` go through the symptoms on each call, so with all 2,000 present, asking every explanation takes 1 s and 2 s.
- Reporting a symptom again goes through the other reports, so repeating 20,000 takes 2 s. Findings work the same way. To refresh them all, start a new `Evidence`.
- Explanations of hundreds of causes are slow. A chain of 400 hiders takes 3 s.

## What's proved
These hold for every table and all evidence, whenever a call returns. Nothing is proved about how much time or memory a call takes, with or without a rarity limit.

**Tables and evidence**
- `Table` accepts exactly the lists whose names differ, and in which no cause has a symptom under both `always` and `sometimes`. It keeps your causes unchanged, and knows just the symptoms that they mention and `other_symptoms`.
- A symptom is unchecked until it's reported, and then has the status of its latest report. The present symptoms and the absent ones are each kept in the order of those reports.
- A cause is uninspected until a finding is recorded, and then has its latest one. Findings change no symptom's status, and reports change no finding.
- `diagnose` fails exactly when one of the four refusals above applies, and gives the first that does. So findings are only called a contradiction when no group of any size could respect them.
- A refusal that names a cause or a symptom names one that really is at fault, and a contradiction names the cause and the symptom that are described under Refusals.

**The explanations**
- No cause is offered when a symptom that it always produces is absent, unless another cause in the same explanation hides it. An unchecked symptom doesn't count as absent.
- Every explanation has each confirmed cause, and no cleared one.
- No explanation could do without one of its unconfirmed causes, or several of them together.
- An explanation has at most `max_size` of your table's causes, each once and in the table's order.
- No group within `max_size` explains more of the present symptoms, unless it goes against your findings or has a cause ruled out.
- Every group that meets those five rules is listed, just once, and a diagnosis always has at least one.
- They're in order of size and then rarity, and the leaders are just those of the smallest size.
- `diagnose` never runs forever.

**What an explanation says**
- A cause is credited with exactly the present symptoms that it can produce. A present symptom is unexplained exactly when none of that explanation's causes can produce it, even if another cause in your table could.
- A cause masks exactly the absent symptoms that it hides and another of the causes always produces.
- Those lists of symptoms keep the evidence's order.
- A symptom is predicted present exactly when finding it absent would rule the explanation out, and absent exactly when none of its causes can produce it.

**Checks, inspections and lookalikes**
- The checks are exactly the unchecked symptoms on which the leaders' predictions differ, each once, with the right counts. They're ranked by how many leaders their less helpful outcome contradicts, then by how many pairs of leaders predict differently, then by name. The same goes for `checks_for_first`.
- The inspections are exactly the uninspected causes that are in a leader, each once, with the right counts and in the order given above.
- Two causes are lookalikes if each can replace the other in every explanation that has it, leaving the same symptoms unexplained. Two causes that have no such partner are lookalikes if they're inseparable, as below. No others are.
- Lookalikes are unconfirmed, and each is in some explanation. Every set has two or more, and no cause is in two sets.
- `differ_on` has exactly the unchecked symptoms that two of the set's signatures treat differently, sorted by name.
- Two causes in a set are called `inseparable` exactly when they treat every unchecked symptom alike, can produce the same present symptoms, always produce the same absent ones, and hide the same absent ones. That no further check can then separate them is only tested.

**With a rarity limit**
- A cause above the limit is only offered if you confirmed it. The limit never skips a cause that's within it, or a confirmed one.
- What's said above of explanations, checks, inspections and lookalikes holds of `diagnose_common` too, with the kept causes as the table. So none of their best explanations within `max_size` is missed, though a skipped cause might explain more.
- It refuses unknown names and contradictions exactly when `diagnose` would, and a contradiction names the same cause and symptom. It gives `RarityTooLow` exactly when neither of those applies, but the confirmed causes can't do without a skipped hider at any size.
- With a limit that no cause is above, it succeeds exactly when `diagnose` does, with the same diagnosis.
- Its explanations carry your evidence unchanged. It can't change your table or your evidence, since it's only given them to read.

`stet prove --list-claims` prints the claims. Their longer proofs are in src/proofs/.

## What's checked at run time
It isn't proved that a call never panics. Indexes and arithmetic that the compiler can't prove safe are checked as it runs, and so is the stack, since the search goes one call deeper for each cause in a group.

## What's only tested
- The order of explanations that tie, of the sets of lookalikes, and of the causes within them. The tests compare all of a diagnosis with a model that tries every combination, on every table of two causes and two symptoms, 20,000 random ones of up to eight causes, and 200 of twelve to forty. The random ones are each tried with and without findings, and with a rarity limit.
- That no run of checks separates `inseparable` causes, by trying every run on 5,000 random tables without findings and 10,000 with them. On the 5,000, that a cause is always named with a copy of itself.
- The wording of a refusal, and which of several unknown causes it names, by examples.
- That the search skips enough to be quick, by planting answers in tables of up to 5,000 causes and symptoms.
- That the five kinds of job under Speed are quick in any order, by drawing shuffled jobs of each kind, and that lookalikes take little memory, by finding them under a limit. The times and sizes above were measured by hand.
- That the example above prints what it shows, and that a project which imports the package passes `stet prove`, by test/import.sh.
