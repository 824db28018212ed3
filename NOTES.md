# Notes

## Open questions
- **Does a cause that hides a symptom always hide it?** The spec only lets hiding excuse an absence, so "hides" is read as "can hide". If the symptom is seen anyway, that doesn't count against the hider, and whatever produces the symptom still explains it.
- **What should come back when nothing of the chosen size explains everything?** For now, the combinations that leave the fewest symptoms unexplained. A combination that explains less than another isn't listed, even if it's smaller.
- **How do rarities combine?** For now they're added, so a rarity is a score such as "one point for each tenfold drop in frequency", and not the N of "one in N".
- **Should a difference that no check could show keep two causes from being `inseparable`?** One may hide a symptom that nothing in the table always produces, for instance. For now it does, and `differ_on` lists that symptom if it's unchecked. Ignoring it would mean judging signatures against the rest of the table.
- **How large do tables get?** The spec gives no sizes. For now the package is meant for thousands of causes and symptoms, and explanations of a few causes. README.md lists what's slow beyond that. Quick repeat reports would mean giving up their order, or the public sets in `Evidence`.

## Rules that must always hold
1. A symptom that I haven't checked never counts as absent.
2. I'm never offered a cause when a symptom that it always produces is absent, unless another cause in the same explanation hides that symptom.
3. No explanation has a cause that it could do without, or several that it could do without together.
4. No explanation of up to the size that I chose is missed, and none is larger or listed twice.
5. Smaller explanations come first, and among those of one size, the less rare.
6. Each symptom that I saw is either credited to a cause that can produce it, or listed as unexplained.
7. I'm only sent to check a symptom that's unchecked, and that the leaders disagree about.
8. I'm never told that two causes are inseparable when a further check could separate them.

## Other rules
- Names are compared exactly, so "Lamp" and "lamp" are different symptoms.
- A symptom that the table doesn't know can be reported unchecked, which does nothing, and `predict` says that it's absent.
- A later report of a symptom replaces an earlier one, and reporting it unchecked takes it back.
- A cause may both produce and hide a symptom. It then hides it only for other causes.
- Two causes may each hide the other's symptoms.
- A symptom that's repeated in one of a cause's lists counts once.
- A symptom that several of an explanation's causes can produce is credited to each.
- Explained, masked and unexplained symptoms are in the order of their latest reports.
- A cause that's in no explanation is never named as a lookalike, and rarity doesn't tell causes apart.
