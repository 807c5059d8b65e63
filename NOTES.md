# Notes

## Open questions about the spec
- **Who gives a street its identity?** The caller does, as a number from its street register, so that every phone and server agrees on it. Renamings name the street by that number.
- **What is the "current" name when a renaming is announced ahead?** The name in use today. The package reads no clock, so each lookup is told today's date.
- **Is a renaming contradictory if it's dated before a later one that's already known?** No. It's slotted into the street's history, since old records turn up late, unless that would break rule 5.
- **Which marks are Greek "accents, diaereses and breathings"?** The acute (tonos), grave, perispomeni, diaeresis and both breathings, whether they're part of the letter or typed after it. Other marks on a Greek letter count, such as a macron, a breve or a Latin circumflex. An iota subscript matches a written iota, so "ᾳ" is "αι" and not "α". An accent that's a sign beside the letter, as in "΄Α", isn't on it, and counts.
- **Which dot belongs to an i?** One that sits directly on it, even if the i has a mark below or an accent over the dot. So "İ" with another dot typed after it is still i. A dot over an accent counts.

## Rules that must always hold
1. An address with a date leads to the street that had that name in that town on that day, and never to another.
2. An address without a date leads to every street of that town that has had the name or is due to get it, each once, and to no other.
3. A street keeps its identity through every renaming, and the name that I'm shown for it is the one in use today.
4. A batch that's refused changes nothing.
5. A batch is refused if it would give a street two names on one day, give two streets of a town one name on the same day, or rename a street before it opened.
6. A batch that contradicts nothing is accepted in whatever order it's written, so streets can swap names.
7. A batch changes only the streets that it has a record of.
8. Two spellings are the same name if they differ only in case, the spaces at their ends, how an accent was typed, the kind of apostrophe or hyphen, the six invisible characters, the kind and number of spaces between words, Greek accents, or the dot of an i. They get the same answer from every lookup, however long they are. README.md lists the characters.
9. Names that differ in any other way are never taken for each other.
10. "The same name" means one thing, for towns as for streets, and for batches as for lookups.

## Other rules
- A street that hasn't opened yet goes by the name that it will open with.
- A renaming may change only the spelling. The street is then shown the new way, and the name's period isn't split.
- A street is shown as its record spelled it, without the spaces at its ends. Invisible characters are kept, and so is a space between one of them and the name.
- A record counts as a repeat only if its name is spelled exactly as before, apart from spaces at its ends. Another spelling on the same day is a second name.
- A name or town with nothing but white space and the invisible characters is blank.
- Where a city has two streets of one name at once, give the district as the town.
- Streets don't close, merge, split or move to another town. A demolished street keeps its name, and a new one can't reuse it until the old one is renamed.
- A mistake in an accepted record is corrected by building a new index from the corrected records.
- Candidates come in the order that the streets first got the name.
- Every record of a batch counts when it's checked against the limit of 2^30, even a repeat that would be skipped.
