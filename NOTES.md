# Notes

## Open questions about the spec
None.

## Rules that must always hold
1. From its opening on, a street has exactly one town and one name each day, which the lookup by id gives. An address with a date leads to the street that had that town and name on that day, and never to another.
2. An address without a date leads to every street that has had that name in that town or is due to, each once, and to no other.
3. A street keeps its identity through every renaming and move, and the name and town that I'm shown for it are today's.
4. A batch that's refused changes nothing, and one that's accepted changes only the streets that it has a record of.
5. A batch is refused if it would give a street two names or two towns on one day, give two streets the same name in the same town on any day, or rename or move a street before it opened.
6. A batch that contradicts nothing is accepted in whatever order it's written, so streets can swap names, trade towns, or be renamed as they move.
7. Two spellings are the same name exactly when they differ only in the ways that README.md lists, however long they are. That holds for towns as for streets, and for batches as for every lookup.
8. A cancellation calls off only the renaming that it names, or I'm told that it was skipped. Once a renaming has been called off, every lookup answers as if it had never been sent.
9. Sending a batch twice in a row gives the same answers as sending it once.
10. Batches that would be accepted one after another, if joined in that order into one, are either refused or give the same answers.

## Other rules
Lookups:
- A renaming or move that's announced ahead isn't current until its day. A street that hasn't opened yet goes by the name and town that it will open with.
- Candidates come in the order that the streets first had the name in that town.
- A lookup doesn't refuse a blank name or town, and just finds nothing.
- A name or town is shown with its invisible characters, and with any space between one of them and the rest.

Batches:
- A renaming may change only the spelling, and a move may be to the town that the street is in. Both are kept. The street is then shown the new way, and the period isn't split.
- An opening or renaming counts as a repeat only if its name is spelled exactly as before, apart from spaces at its ends. Another spelling on the same day is a second name. A repeated opening is compared with the town that the street opened in, in any spelling.
- A move is a repeat if the street's opening or another move gives it the same town that day, in any spelling. The spelling that was accepted first stays. Within a batch that's the one listed first, openings before moves.
- After a cancellation, the street's name is spelled as it was the day before. If the same batch renames it earlier, that's the name that it keeps.
- A cancellation on the opening day is skipped, even if a renaming repeated the opening. One that's listed twice is reported twice if it's skipped, and not at all if it isn't.
- Every record of a batch counts when the batch is checked against the limit of 2^30, even a repeat that would be skipped.

Spellings:
- The Greek marks that are ignored are the acute (tonos), grave, perispomeni, diaeresis and both breathings, whether they're part of the letter or typed after it. Other marks on a Greek letter count, such as a macron, a breve or a Latin circumflex. An iota subscript matches a written iota, so "ᾳ" is "αι" and not "α". An accent that's a sign beside the letter, as in "΄Α", isn't on it, and counts.
- A dot belongs to an i if it sits directly on it, even if the i has a mark below or an accent over the dot. So "İ" with another dot typed after it is still i. A dot over an accent counts.
