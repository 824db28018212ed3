# Notes

## Open questions
None.

## Rules that must always hold
1. A symptom that I haven't checked never counts as absent.
2. I'm never offered a cause when a symptom that it always produces is absent, unless another cause in the same explanation hides that symptom.
3. No explanation has a cause that it could do without, or several that it could do without together. It can't do without a cause that I confirmed.
4. No explanation that can be made from the kept causes, of up to the size that I chose, is missed, and none is larger or listed twice. Without a rarity limit, every cause is kept.
5. Smaller explanations come first, and among those of one size, the less rare.
6. Each symptom that I saw is either credited to a cause that can produce it, or listed as unexplained.
7. I'm only sent to check a symptom that's unchecked, and that the leaders disagree about.
8. I'm never told that two causes are inseparable when a further check of a symptom could separate them.
9. Every explanation has each cause that I confirmed, and none that I cleared.
10. I'm told that my findings are a contradiction only when no explanation of any size, and of any rarity, could respect them.
11. I'm only sent to inspect a cause that's uninspected and in a leader.
12. With no rarity limit, or one that no cause is above, I get the same answer.
13. A rarity limit never changes my table, my reports or my findings.
14. No explanation, check or lookalike is dropped to save time or memory.
15. The five kinds of job that README.md lists as quick stay quick and small, in whatever order I list my causes or report my symptoms.

## Other rules
- Names are compared exactly, so "Lamp" and "lamp" are different symptoms.
- A symptom that the table doesn't know can be reported unchecked, which does nothing, and `predict` says that it's absent.
- A later report of a symptom replaces an earlier one, and reporting it unchecked takes it back.
- Any name can be marked uninspected, even one that the table doesn't have.
- If several causes are unknown, a confirmed one is named before a cleared one, and then the one whose latest finding is oldest.
- "Hides" means "can hide". If the symptom is seen anyway, that doesn't count against the hider, and whatever produces the symptom still explains it.
- A cause may both produce and hide a symptom. It then hides it only for other causes.
- Two causes may each hide the other's symptoms.
- A symptom that's repeated in one of a cause's lists counts once.
- A symptom that several of an explanation's causes can produce is credited to each.
- Explained, masked and unexplained symptoms are in the order of their latest reports.
- A cause that's in no explanation is never named as a lookalike, and rarity doesn't tell causes apart.
- A difference that no check could show still keeps two causes from being inseparable, and `differ_on` lists its symptom if that's unchecked.
- A rarity limit skips each unconfirmed cause whose own rarity is above it, for that one diagnosis. A skipped cause explains nothing and hides nothing, but it and its symptoms can still be named.
- Tables have up to thousands of causes and symptoms, and explanations have a few causes.
