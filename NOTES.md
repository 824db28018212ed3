# Notes

## Open questions
- **Does a cause that hides a symptom always hide it?** The spec only lets hiding excuse an absence, so "hides" is read as "can hide". If the symptom is seen anyway, that doesn't count against the hider, and whatever produces the symptom still explains it.
- **What should come back when nothing of the chosen size explains everything?** For now, the combinations that leave the fewest symptoms unexplained. A combination that explains less than another isn't listed, even if it's smaller.
- **How do rarities combine?** For now they're added, so a rarity is a score such as "one point for each tenfold drop in frequency", and not the N of "one in N".

## Rules that must always hold
1. A symptom that I haven't checked never counts as absent.
2. I'm never offered a cause when a symptom that it always produces is absent, unless another cause in the same explanation hides that symptom.
3. No explanation has a cause that it could do without, or several that it could do without together.
4. No explanation of up to the size that I chose is missed, and none is larger or listed twice.
5. Smaller explanations come first, and among those of one size, the less rare.
6. Each symptom that I saw is either credited to a cause that can produce it, or listed as unexplained.
7. I'm only sent to check a symptom that's unchecked, and that the leaders disagree about.

## Other rules
- Names are compared exactly, so "Lamp" and "lamp" are different symptoms.
- A later report of a symptom replaces an earlier one, and reporting it unchecked takes it back.
- A cause may both produce and hide a symptom. It then hides it only for other causes.
- Two causes may each hide the other's symptoms.
- A symptom that's repeated in one of a cause's lists counts once.
- A symptom that several of an explanation's causes can produce is credited to each.
- Explained, masked and unexplained symptoms are in the order of their latest reports.
- A cause that's in no explanation is never named as a lookalike, and rarity doesn't tell causes apart.
