# Reviews

## 2027-01-08, of commit 1a9ce36
I found no wrong answer and no panic, but three bugs of time or memory. Each is within the sizes that NOTES.md gives.

### What I tried
I called the package from a built program that imports it.
- 100,000 random jobs of up to nine causes, against a new brute-force model in Python. Explanations, roles, predictions, checks, inspections, lookalikes, their orders and all five refusals agreed. The jobs had rarity limits, changed reports and findings, copied causes, repeated symptoms, sizes of 0 and 2^56, rarities up to 2^32 - 1, and odd names: empty, with a NUL or a newline, and shared by a cause and a symptom.
- The ticket's last case, the project's own tests of its other six, and the demo. All passed.
- Planted answers with the rows moved, with and without a limit, many ties, and 256 random jobs of 500 to 5,000 causes. Those 256 took seconds only when they had hundreds of thousands of explanations.
- The slow cases that README.md lists, and the open questions in NOTES.md.

### Bugs, worst first
Rarities are 0 and there are no findings, unless an input says otherwise.

**1. One cause that explains everything takes minutes to find if it's last in the table.**
- Input: symptoms `s0` to `s5` are present. Causes `c0` to `c1199` each always produce just `s{i / 200}`. A last cause, `flood`, of rarity 3, always produces all six. Call `diagnose` with size 5.
- Right answer: just `flood`, at once, since no five of the others explain six symptoms. With `flood` as the first row, it takes 2 ms. Nothing is hidden or left unexplained, so none of the costs in README.md applies.
- What it did: no answer after 5 minutes, when I stopped it. With 100 causes for each symptom it took 72 s, against 0.5 ms with `flood` first. Five symptoms of 200 causes each, as in the ticket's case 7, took 10 s at size 4.

**2. `lookalikes()` takes gigabytes when many explanations each leave many symptoms unexplained.**
- Input: `s0` to `s999` are present, as when 1,000 tests fail. Causes `c0` to `c999` each always produce just their own. A last cause, `outage`, of rarity 1, always produces them all. Call `diagnose_common` with size 2 and limit 0, and then `lookalikes()`.
- Right answer: no lookalikes, since swapping two causes changes what's unexplained, in memory like that of the diagnosis. Its 499,500 explanations take 4 s, and README.md gives 70 MB for 258,000 explanations with their lookalikes.
- What it did: `lookalikes()` passed 12 GB in 14 s, and I stopped it before it filled the machine. With 500 of each it took 5 GB to return its empty list. It needs no limit: 100 of each, with no `outage`, took 2 GB by `diagnose` at size 3.

**3. Skipping one rare hider turns an instant diagnosis into four minutes, for one empty explanation.**
- Input: `smoke` and `dark` are present, and `s0` to `s4` are absent. `fire` always produces `s0` to `s4` and `smoke`. `power cut`, of rarity 1, sometimes produces `dark` and hides `s0` to `s4`. Then `b0` to `b999` each hide just `s{i / 200}`. Call `diagnose_common` with size 5 and limit 0.
- Right answer: one explanation with no causes, quickly, since `fire` needs five hiders and has room for four. The ticket says "Skipping must narrow the work", and with no limit the answer, `fire + power cut`, takes 0.1 ms.
- What it did: the right answer after 243 s. README.md does list the cost of trying every mix of hiders, but says of a limit only that it narrows the search.

### For the owner to decide
1. **Should there be a cap on explanations or on work?** A first pass can fill memory with explanations that the ticket requires. Take five symptoms with 200 causes each, and a `flood` of rarity 1 that always produces those five and `mud`. With all six present, at size 5, no limit gives `flood` in 0.1 ms. Limit 0 has 200^5 explanations, and passed 6 GB in 4 s, when I stopped it. README.md warns of this for clearing a cause, but not for a limit.
2. **Is it acceptable that heavily overlapping signatures are unusable at size 3?** README.md's 500 causes with half of 500 symptoms each take 5 s at size 2. At size 3 there was no answer after 3 minutes.
3. **Should `SizeTooSmall` say when a higher rarity limit would do too?** Confirm a cause with two absent symptoms, which two common causes hide separately and one of rarity 1 hides together. At size 2 and limit 0, the message is "the confirmed causes need a max_size of more than 2", though size 2 works at limit 1. Following it leads to the two common causes, with nothing unexplained to prompt a second pass.
4. **The two open questions in NOTES.md.** Both behave as written there. Keeping a confirmed cause above the limit departs from the ticket's "a cause whose own rarity is above the limit is skipped".
