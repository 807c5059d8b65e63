# Reviews

## 2027-01-09, of 9c81eab
**No bug found.**

### What was tried
Everything went through a program that imports the package. Answers were compared with a separate model in Python, written from README.md, NOTES.md and the ticket.
- 600,000 random batches of openings, renamings, moves, swaps and cancellations, of which 217,000 were accepted, with 9.5 million lookups. They included batches sent again, the first and last dates, and the largest ids. Registers of up to 10,000 streets were also built from large, shuffled batches, each sent twice. No answer differed, and nothing panicked.
- Every assigned character of Unicode 14 apart from the private ones, alone and inside a name, cased letters with each of nine marks, and 400,000 awkward mixes. Python's Unicode tables agreed on which names match and which are blank.
- An empty index, batch and name, and a move to a new town and to a known one at the limit on towns.
- Speed with 500,000 streets: one record a batch, one name in every town, one name passed through every street, and every name rotated and then called off. Each took under 2 s. Lookups with hundreds of thousands of accents took under 0.2 s.

The limit of 2^30 records wasn't reached.

### For the owner to decide
These follow the written rules, but could hurt a user. Street 1 is "Mill Lane" in Eastwick, and D is 2028-01-01.
1. **An old cancellation that's sent again removes a later, correct renaming.** Rename 1 "Station Road" on D, call that off, and then rename it "Station Way" on D, in three batches. If the second batch arrives again, it's accepted, and 1 is "Mill Lane" on D. README.md warns only of the opposite, which also happens: an old renaming that's sent again undoes its postponement. So an app has to apply its batches in order, and retry only the last. Should a cancellation say which name it calls off, or batches be numbered?
2. **A cancellation that misses gives no sign.** If it's dated a day after D, or arrives before its renaming, the batch is accepted and 1 is still "Station Road" on D. Should `apply` report what it skipped?
3. **A move can't be called off or postponed,** though mergers are announced ahead too. After a move of 1 to Westby on D, a cancellation is skipped, and a move back on D is refused as `two_towns`. Moving it back a day later leaves it in Westby for a day. The only remedy is a new index, as it is for a wrong opening.
4. **A demolished street keeps its name.** A new "Mill Lane" is refused as `name_taken` until the old one is given a made-up name or town.
5. **Some ordinary ways of typing a name find nothing:** "King´s Road" (U+00B4) for "King's Road", "Ştefan" for "Ștefan", "Зеленая" for "Зелёная", "΄Ανω" for "Άνω", "１丁目" for "1丁目", and a name pasted with U+202A and U+202C around it. Should any of them match?
6. **Two kinds of batch take quadratic time,** though no real register would have them. 400,000 renamings of one street, sent one a batch and newest first, took 20 s. A batch with 40,000 spellings of one name that differ only in case took 5 s, and 10,000 took 0.3 s. They matter only if batches could come from a stranger, which README.md warns against.

## 2027-01-09, of 96c57cf
**No bug found.** This looked where the review above didn't, and its six points still stand.

### What was tried
Everything went through programs that import the package, and random input was compared with a new model in Python.
- **The limit of 2^30 records,** reached in six minutes by correcting 256 renamings over and over. The last record that fits was accepted, the next was refused as `full`, and lookups stayed right.
- **Long-lived indexes:** 1,800 of them, with histories that grow and shrink over as many as 160 days, and copies that then get different batches. In 970,000 batches and 8 million lookups no answer differed, and every refusal's message named a true fault, with the right streets and date.
- **Every code point,** including private and unassigned ones, at each end of a name and as a word of it, in towns as well as streets. Also the 55 case pairs that Unicode 16 and 17 added, and batches of many new towns in awkward spellings, with lengths around 8, 16 and 63 bytes.
- **Other builds:** JavaScript, Wasm and `--dev` each agreed with the model on 1.4 million answers. A build for 64-bit ARM compiled, but couldn't be run here.
- **Speed and memory:** 500,000 streets with ids in 22 regular patterns, and with numbered, Chinese, Korean and decomposed names, each took under 3 s to load and look up. With names of 200 bytes it took 7 s. Hostile typed text of several megabytes took under 1 s. A batch that's sent 2,000 times takes no more room than once. Postponing a renaming takes 16 bytes each time, which the ticket allows.
- Sixteen tasks that read one index while each changes its own copy, the demo, and the national benchmark, which matches README.md's figures.

### For the owner to decide
These follow the written rules, but could hurt a user. Street 1 and D are as above.
1. **Joining batches silently undoes their cancellations.** One batch renames 1 "Station Road" on D, and the next calls that off, so 1 is "Mill Lane" on D. Put the same records in one batch, and it's accepted with 1 as "Station Road" on D. A postponement is lost in the same way. An app could easily do this when a phone catches up, or when it rebuilds the index from its saved records, as it has to at each start. Should README.md warn that batches with cancellations mustn't be joined?
2. **Two towns with one name become one, with no sign.** Streets of two different Newports are accepted together unless their names clash, and so are those of "Άρτα" and "Αρτά". An address in one town then finds the other's street. README.md says to add a district, but nothing tells an app that it forgot. Should towns have ids, as streets do?
3. **A merger can't be recorded if a duplicate name outlasts it.** Eastwick and Westby both have a High Street. Westby's moves to Eastwick on 2007-01-01, and is renamed on 2007-06-01. The whole batch is refused as `name_taken`, so the app has to enter a false date, or a town such as "Eastwick (Westby)" that nobody will type. Should an address be able to mean two streets for a while?
4. **A planned street can't be corrected before it opens.** If one is to open as "Mill Lane" on 2030-01-01, another name on that day is refused as `two_names`, even with a cancellation, and one on an earlier day as `renamed_before_opening`. Renaming it a day later leaves it a name that it never had, which is what the ticket set out to end for renamings. Should an opening that's announced ahead be replaceable?
5. **A name that shows nothing can be accepted.** One that's only U+0000, U+3164, or U+202A and U+202C isn't blank by the rules, so a user would be shown an empty name. Should those be refused?
6. **Names can be made to share a hash,** as README.md warns. 32,768 that differ only in `[` and `{` took 10 s to load and look up. It matters only if batches could come from a stranger.
