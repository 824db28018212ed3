# Reviews

## 2027-01-08, of commit 1a9ce36
I found no wrong answer and no panic, but three bugs of time or memory. Each is within the sizes that NOTES.md gives.

### What I tried
I called the package from a built program that imports it.
- 100,000 random jobs of up to nine causes, against a new brute-force model in Python. Explanations, roles, predictions, checks, inspections, lookalikes, their orders and all five refusals agreed. The jobs had rarity limits, changed reports and findings, copied causes, repeated symptoms, sizes of 0 and 2^56, rarities up to 2^32 - 1, and odd names: empty, with a NUL or a newline, and shared by a cause and a symptom.
- The ticket's last case, the project's own tests of its other six, and the demo. All passed.
- Planted answers with the rows moved, with and without a limit, many ties, and 256 random jobs of 500 to 5,000 causes. Those 256 took seconds only when they had hundreds of thousands of explanations.
- The slow cases that README.md lists, and the open questions in NOTES.md.

### Bugs, worst first
Rarities are 0 and there are no findings, unless an input says otherwise.

**1. One cause that explains everything takes minutes to find if it's last in the table.**
- Input: symptoms `s0` to `s5` are present. Causes `c0` to `c1199` each always produce just `s{i / 200}`. A last cause, `flood`, of rarity 3, always produces all six. Call `diagnose` with size 5.
- Right answer: just `flood`, at once, since no five of the others explain six symptoms. With `flood` as the first row, it takes 2 ms. Nothing is hidden or left unexplained, so none of the costs in README.md applies.
- What it did: no answer after 5 minutes, when I stopped it. With 100 causes for each symptom it took 72 s, against 0.5 ms with `flood` first. Five symptoms of 200 causes each, as in the ticket's case 7, took 10 s at size 4.

**2. `lookalikes()` takes gigabytes when many explanations each leave many symptoms unexplained.**
- Input: `s0` to `s999` are present, as when 1,000 tests fail. Causes `c0` to `c999` each always produce just their own. A last cause, `outage`, of rarity 1, always produces them all. Call `diagnose_common` with size 2 and limit 0, and then `lookalikes()`.
- Right answer: no lookalikes, since swapping two causes changes what's unexplained, in memory like that of the diagnosis. Its 499,500 explanations take 4 s, and README.md gives 70 MB for 258,000 explanations with their lookalikes.
- What it did: `lookalikes()` passed 12 GB in 14 s, and I stopped it before it filled the machine. With 500 of each it took 5 GB to return its empty list. It needs no limit: 100 of each, with no `outage`, took 2 GB by `diagnose` at size 3.

**3. Skipping one rare hider turns an instant diagnosis into four minutes, for one empty explanation.**
- Input: `smoke` and `dark` are present, and `s0` to `s4` are absent. `fire` always produces `s0` to `s4` and `smoke`. `power cut`, of rarity 1, sometimes produces `dark` and hides `s0` to `s4`. Then `b0` to `b999` each hide just `s{i / 200}`. Call `diagnose_common` with size 5 and limit 0.
- Right answer: one explanation with no causes, quickly, since `fire` needs five hiders and has room for four. The ticket says "Skipping must narrow the work", and with no limit the answer, `fire + power cut`, takes 0.1 ms.
- What it did: the right answer after 243 s. README.md does list the cost of trying every mix of hiders, but says of a limit only that it narrows the search.

### For the owner to decide
1. **Should there be a cap on explanations or on work?** A first pass can fill memory with explanations that the ticket requires. Take five symptoms with 200 causes each, and a `flood` of rarity 1 that always produces those five and `mud`. With all six present, at size 5, no limit gives `flood` in 0.1 ms. Limit 0 has 200^5 explanations, and passed 6 GB in 4 s, when I stopped it. README.md warns of this for clearing a cause, but not for a limit.
2. **Is it acceptable that heavily overlapping signatures are unusable at size 3?** README.md's 500 causes with half of 500 symptoms each take 5 s at size 2. At size 3 there was no answer after 3 minutes.
3. **Should `SizeTooSmall` say when a higher rarity limit would do too?** Confirm a cause with two absent symptoms, which two common causes hide separately and one of rarity 1 hides together. At size 2 and limit 0, the message is "the confirmed causes need a max_size of more than 2", though size 2 works at limit 1. Following it leads to the two common causes, with nothing unexplained to prompt a second pass.
4. **The two open questions in NOTES.md.** Both behave as written there. Keeping a confirmed cause above the limit departs from the ticket's "a cause whose own rarity is above the limit is skipped".

## 2027-01-08, second review, of commit 820a80a
I found no wrong answer and no panic, but two more bugs of time or memory. The code is the same as in the review above, so I didn't repeat its inputs.

### What I tried
I called the package from built programs that added it by `stet add`.
- 10,000 whole jobs with planted faults, in which an honest mechanic follows the suggested checks and inspections, and raises the limits when told to. They had 10 to 22 causes and up to 300 symptoms, with reports that had been changed many times. All 35,745 answers agreed with a brute-force model on explanations, `possible_symptoms()`, checks, `checks_for_first(3)` and inspections. No job was called a contradiction, and each ended with just true faults confirmed and nothing unexplained.
- The time and memory of 1,200 jobs of 200 to 2,000 causes, shaped like real tables: trees of parts, graphs of dependencies, subsystems, and a few very common symptoms.
- One broad cause beside many ties, the same reports in another order, and hiders that are needed at one remove.
- Matching on all five refusals, both table errors, an empty table, a table rebuilt from its own causes, 2,000 tasks sharing a table, and a diagnosis read after its evidence changed. `stet release` and `stet prove deps` pass in a program that imports the package.

### Bugs, worst first
Rarities are 0 and there are no findings, unless an input says otherwise.

**1. A cause with 2,000 symptoms makes `diagnose`, `checks()` and `lookalikes()` each take minutes.**
- Input: `outage` always produces `t0` to `t1999`, as when it fails 2,000 tests. Then `c0` to `c399` each always produce just `s{i / 200}`. Report `t0` to `t1999` present, and then `s0` and `s1`. Call `diagnose` with size 3, and then `checks()` and `lookalikes()`.
- Right answer: 40,000 explanations, no checks and two sets of lookalikes, in seconds. If `outage` has just one symptom, all three calls take 0.1 s together. With all 2,000, and `s0` and `s1` reported first, `diagnose` takes 0.75 s. README.md warns of long signatures only for `checks()` and `lookalikes()`, at 2 s for 40,000 symptoms.
- What it did: `diagnose` took 280 s. With `s0` and `s1` reported first, `checks()` still took 110 s to return its empty list, though every symptom was checked, and `lookalikes()` took 105 s. With 500 symptoms, `diagnose` took 21 s, and the other two about 9 s each. Nothing is unexplained and it used 12 MB, so this isn't the earlier review's bug 2.

**2. One more row turns an instant diagnosis into gigabytes, for 201 explanations of three causes.**
- Input: `smoke` and `puddle` are present, and `s0` to `s2` and `siren` are absent. In the table's order: `fire` always produces `s0` to `s2` and `smoke`; `b0` to `b599` each hide just `s{i / 200}`; `p0` to `p200` each always produce `puddle` and `siren`; and `power cut` hides `s0` to `s2` and `siren`. Call `diagnose` with size 6.
- Right answer: `fire`, one `p` and `power cut`, in 201 ways, at once. Every `p` needs `power cut`, so no `b` is ever needed. Size 3 gives that answer in 1 ms, and without the row `p200`, size 6 takes 0.5 ms. README.md's cost of mixing hiders is for a cause that has no room for them, and here there's room for any mix.
- What it did: it passed 6 GB in 34 s, when I stopped it. Size 5 took 205 s and 565 MB. Findings can set it off too, though README.md says that they narrow the search: without `p200`, clearing `b0`, `b200` and `b400` took size 6 from 0.5 ms to over 6 GB.

### For the owner to decide
1. **Should a caller be able to ask for just the leaders?** This bears on the earlier question of a cap. README.md says that thin evidence is what costs, but hiders multiply the larger explanations even when most symptoms are checked. One random table of 2,000 causes, with 70% of 200 symptoms checked and one present, had 1,286,804 explanations at size 4, of which 64 were leaders. I stopped 28 of the 1,200 jobs at 8 s or 1.5 GB, all at size 5 or 6, and don't know how many explanations those had.
