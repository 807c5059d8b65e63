# Notes

## Open questions about the spec
None.

## Rules that must always hold
1. An address with a date leads to the street that had that name in that town on that day, and never to another.
2. An address without a date leads to every street that has had that name in that town or is due to, each once, and to no other.
3. A street keeps its identity through every renaming and move, and the name and town that I'm shown for it are today's.
4. A batch that's refused changes nothing.
5. A batch is refused if it would give a street two names or two towns on one day, give two streets the same name in the same town on any day, or rename or move a street before it opened.
6. A batch that contradicts nothing is accepted in whatever order it's written, so streets can swap names, trade towns, or be renamed as they move.
7. A batch changes only the streets that it has a record of.
8. Two spellings are the same name if they differ only in case, the spaces at their ends, how an accent was typed, the kind of apostrophe or hyphen, the invisible characters (which include the direction marks), the kind and number of spaces between words, Greek accents, or the dot of an i. They get the same answer from every lookup, however long they are. README.md lists the characters.
9. Names that differ in any other way are never taken for each other.
10. "The same name" means one thing, for towns as for streets, and for batches as for lookups.
11. From its opening on, a street has exactly one town and one name each day.
12. An address leads to a street on a date exactly when the lookup by id gives that street that town and name for that date.
13. Once a renaming has been called off, every lookup answers as if it had never been sent.
14. Sending a batch twice in a row gives the same answers as sending it once.
15. A cancellation calls off only the renaming that it names, or I'm told that it was skipped.
16. Batches that would be accepted one after another, if joined in that order into one, are either refused or give the same answers.

## Other rules
- The caller gives a street its identity, as a number from its street register, so that every phone and server agrees on it.
- The package reads no clock, so a lookup by address is told today's date. A renaming or move that's announced ahead isn't current until its day.
- A street that hasn't opened yet goes by the name and town that it will open with. The lookup by id gives nothing for those days.
- A street has a name until its next renaming, and a town until its next move, whenever those records arrive. So a late move takes the street's later names along, and a late renaming lasts through later moves.
- A move and a renaming on one day take effect together, so the street never has its old name in its new town.
- A renaming may change only the spelling, and a move may be to the town that the street is in. Both are kept. The street is then shown the new way, and the period isn't split.
- A street's name and town are shown as its own records spelled them, without the spaces at their ends. Invisible characters are kept, and so is a space between one of them and the name.
- An opening or renaming counts as a repeat only if its name is spelled exactly as before, apart from spaces at its ends. Another spelling on the same day is a second name. A repeated opening is compared with the town that the street opened in, in any spelling.
- A move is a repeat if the street's opening or another move gives it the same town that day, in any spelling. The spelling that was accepted first stays. Within a batch that's the one listed first, openings before moves.
- A lookup doesn't refuse a blank name or town, and just finds nothing.
- The Greek marks that are ignored are the acute (tonos), grave, perispomeni, diaeresis and both breathings, whether they're part of the letter or typed after it. Other marks on a Greek letter count, such as a macron, a breve or a Latin circumflex. An iota subscript matches a written iota, so "ᾳ" is "αι" and not "α". An accent that's a sign beside the letter, as in "΄Α", isn't on it, and counts.
- A dot belongs to an i if it sits directly on it, even if the i has a mark below or an accent over the dot. So "İ" with another dot typed after it is still i. A dot over an accent counts.
- Where a city has two streets of one name at once, give the district as the town.
- Streets don't close, merge or split. A demolished street keeps its name, and a new one can't reuse it until the old one is renamed or moved.
- A cancellation calls off the renaming that the index had for its street and date before the batch, whether past or still to come, if it spells that name exactly, apart from spaces at its ends. As in a repeat, case and invisible characters count here. The street keeps the name that it had the day before, spelled as it was then, until its next renaming. If the batch renames it earlier, that's the batch's name. Its moves stay, even one on that day.
- A batch that has a renaming and a cancellation of it is refused as `renamed_and_cancelled`, whatever else is wrong with it, unless it's over the limit of 2^30, which is checked first. One batch can still postpone a renaming, or replace it with another name or spelling.
- A cancellation that finds no renaming is skipped, and so is one on the opening day, even if a renaming repeated the opening. One that's listed twice is reported twice if it's skipped, and not at all if it isn't. One with a blank name, or for a street with no opening, is refused.
- Rule 5 holds for cancellations too. If another street has the old name on any day that the street would now keep it, the batch is refused as `name_taken`. So both halves of a swap are called off in one batch.
- Nothing is remembered of a cancellation. If the renaming is sent again later, it counts as new, and the old cancellation would call it off again.
- A mistake in an accepted opening or move is corrected by building a new index from the corrected records.
- Candidates come in the order that the streets first had the name in that town.
- Every record of a batch counts when it's checked against the limit of 2^30, even a repeat that would be skipped. A move counts as a renaming does, and its town counts toward the limit on towns if it's new. A cancellation counts as one record of its batch, and the renaming that it calls off goes on counting.
