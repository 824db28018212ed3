# Notes

## Open questions
None.

## Rules that must always hold
1. A symptom that I haven't checked never counts as absent.
2. I'm never offered a cause when a symptom that it always produces is absent, unless another cause in the same explanation hides that symptom.
3. Every explanation has each cause that I confirmed, and none that I cleared. It has no other cause that it could do without, or several that it could do without together.
4. No explanation within my size and any rarity limit is missed, and none is larger or listed twice. No explanation, check or lookalike is dropped to save time or memory.
5. Smaller explanations come first, and among those of one size, the less rare.
6. Each symptom that I saw is either credited to a cause that can produce it, or listed as unexplained.
7. I'm only sent to check a symptom that's unchecked, and that the leaders disagree about.
8. I'm only sent to inspect a cause that's uninspected and in a leader.
9. I'm never told that two causes are inseparable when a further check of a symptom could separate them.
10. I'm told that my findings are a contradiction only when no explanation of any size, and of any rarity, could respect them.
11. A rarity limit only skips the unconfirmed causes that are above it. So one that no cause is above changes no answer, and none changes my table, my reports or my findings.
12. The five kinds of job that README.md lists as quick stay quick and small, in whatever order I list my causes or report my symptoms.

## Other rules
- Names are compared exactly, so "Lamp" and "lamp" are different symptoms.
- A symptom that the table doesn't know can be reported unchecked, which does nothing, and `predict` says that it's absent.
- Any name can be marked uninspected, even one that the table doesn't have.
- If several symptoms are unknown, a present one is named before an absent one. If several causes are, a confirmed one is named before a cleared one. Among those, it's the one whose latest report or finding is oldest.
- If a symptom is seen although a cause can hide it, that doesn't count against the hider, and whatever produces the symptom still explains it.
- A cause may both produce and hide a symptom, and then hides it only for other causes. Two causes may each hide the other's symptoms.
- A symptom that's repeated in one of a cause's lists counts once.
- Rarity doesn't tell lookalikes apart.
- A difference that no check could show still keeps two causes from being inseparable, and `differ_on` lists its symptom if that's unchecked.
- Tables have up to thousands of causes and symptoms, and explanations have a few causes.
