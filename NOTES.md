# Notes

## Open questions about the spec
- **Who gives a street its identity?** The caller does, as a number from its street register, so that every phone and server agrees on it. Renamings name the street by that number.
- **What is the "current" name when a renaming is announced ahead?** The name in use today. The package reads no clock, so each lookup is told today's date.
- **Is a renaming contradictory if it's dated before a later one that's already known?** No. It's slotted into the street's history, since old records turn up late, unless that would break rule 5.
- **May two streets of a town share a name on the same day?** No, since a dated name has to resolve to one street. Where a city has such twins, give the district as the town.
- **Do streets close, merge, split or move to another town?** The spec speaks only of renamings, so they don't. A demolished street keeps its name, and a new one can't reuse it until the old one is renamed.
- **Should a name be found as it's often printed?** Only if its letters, accents and signs are the register's. "ΟΔΟΣ ΑΘΗΝΑΣ" doesn't find "Οδός Αθηνάς", "İSTİKLAL" doesn't find "İstiklal", and "King’s" doesn't find "King's". In a town that has both, "SIRA" finds "Sira" and not "Sıra". Looser matching would find more, but would refuse towns that have two such names at once.
- **Can a mistake in an accepted record be corrected?** Only by building a new index from the corrected records. A correction with the same date is refused as a second name.
- **Might batches come from someone hostile?** It's assumed that they don't. Names can be chosen to share a hash, and the time to load them grows with the square of their number: 40,000 take about 8 seconds, where others take 12 ms. Spellings of one name that differ only in case always share one.

## Rules that must always hold
1. An address with a date leads to the street that had that name in that town on that day, and never to another.
2. An address without a date leads to every street of that town that has had the name or is due to get it, each once, and to no other.
3. A street keeps its identity through every renaming, and the name that I'm shown for it is the one in use today.
4. A batch that's refused changes nothing.
5. A batch is refused if it would give a street two names on one day, give two streets of a town one name on the same day, or rename a street before it opened.
6. A batch that contradicts nothing is accepted in whatever order it's written, so streets can swap names.
7. A batch changes only the streets that it has a record of.

## Other rules
- A street that hasn't opened yet goes by the name that it will open with.
- A renaming may change only the spelling. The street is then shown the new way, and the name's period isn't split.
- A record counts as a repeat only if its name is spelled exactly as before, apart from spaces at its ends. Another spelling on the same day is a second name.
- Candidates come in the order that the streets first got the name.
- Every record of a batch counts when it's checked against the limit of 2^30, even a repeat that would be skipped.
