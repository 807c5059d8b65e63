# Reviews

## 2027-01-09, of 9c81eab
**No bug found.**

### What was tried
Everything went through a program that imports the package. Answers were compared with a separate model in Python, written from README.md, NOTES.md and the ticket.
- 600,000 random batches of openings, renamings, moves, swaps and cancellations, of which 217,000 were accepted, with 9.5 million lookups. They included batches sent again, the first and last dates, and the largest ids. Registers of up to 10,000 streets were also built from large, shuffled batches, each sent twice. No answer differed, and nothing panicked.
- Every assigned character of Unicode 14 apart from the private ones, alone and inside a name, cased letters with each of nine marks, and 400,000 awkward mixes. Python's Unicode tables agreed on which names match and which are blank.
- An empty index, batch and name, and a move to a new town and to a known one at the limit on towns.
- Speed with 500,000 streets: one record a batch, one name in every town, one name passed through every street, and every name rotated and then called off. Each took under 2 s. Lookups with hundreds of thousands of accents took under 0.2 s.

The limit of 2^30 records wasn't reached.

### For the owner to decide
These follow the written rules, but could hurt a user. Street 1 is "Mill Lane" in Eastwick, and D is 2028-01-01.
1. **An old cancellation that's sent again removes a later, correct renaming.** Rename 1 "Station Road" on D, call that off, and then rename it "Station Way" on D, in three batches. If the second batch arrives again, it's accepted, and 1 is "Mill Lane" on D. README.md warns only of the opposite, which also happens: an old renaming that's sent again undoes its postponement. So an app has to apply its batches in order, and retry only the last. Should a cancellation say which name it calls off, or batches be numbered?
2. **A cancellation that misses gives no sign.** If it's dated a day after D, or arrives before its renaming, the batch is accepted and 1 is still "Station Road" on D. Should `apply` report what it skipped?
3. **A move can't be called off or postponed,** though mergers are announced ahead too. After a move of 1 to Westby on D, a cancellation is skipped, and a move back on D is refused as `two_towns`. Moving it back a day later leaves it in Westby for a day. The only remedy is a new index, as it is for a wrong opening.
4. **A demolished street keeps its name.** A new "Mill Lane" is refused as `name_taken` until the old one is given a made-up name or town.
5. **Some ordinary ways of typing a name find nothing:** "King´s Road" (U+00B4) for "King's Road", "Ştefan" for "Ștefan", "Зеленая" for "Зелёная", "΄Ανω" for "Άνω", "１丁目" for "1丁目", and a name pasted with U+202A and U+202C around it. Should any of them match?
6. **Two kinds of batch take quadratic time,** though no real register would have them. 400,000 renamings of one street, sent one a batch and newest first, took 20 s. A batch with 40,000 spellings of one name that differ only in case took 5 s, and 10,000 took 0.3 s. They matter only if batches could come from a stranger, which README.md warns against.
