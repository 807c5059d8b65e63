# streetnames
People copy addresses from documents that were printed before their street was renamed. This package finds the street that such an address meant, even if names have since been changed, swapped or reused, or the street is now in another town. It's a compact index in memory, small enough for a phone. It reads no files, clock or network, so your program loads the records and tells it today's date.

## Finding an old address
Add the package to a Stet program with `stet add PATH/TO/THIS/FOLDER local/streetnames`. This program loads one street and its renaming, and then looks up the address on a letter from 1975.

```stet
import time { Date }
import local/streetnames { Batch, Index, Opening, Renaming }

fn main() {
  renamed = Date { year: 1980, month: 6, day: 1 }
  var index = Index.new()
  index.apply(Batch {
    openings: [Opening { street: 1, town: "Eastwick", name: "Mill Lane" }],
    renamings: [Renaming { street: 1, name: "Station Road", on: renamed }],
  })

  printed = Date { year: 1975, month: 3, day: 14 }
  today = Date { year: 2027, month: 1, day: 9 }
  if index.resolve("Eastwick", "mill lane", on: printed, today: today) is some(street) {
    Console.print("Street {street.id} is now {street.current_name}.")
  }
}
```
```text
Street 1 is now Station Road.
```

You give each street an id, which is any u64 of yours, such as its number in a register. An *opening* gives the street its first town and name, and can have a date too. A *renaming* gives it a new name from some date. You send such records in a *batch*, which is either recorded whole or refused.

| Call | What it does |
|-|-|
| `apply(batch)` | It records a batch, in any order, or fails with a `Refusal` and changes nothing. It skips what the index already has, so a batch can be sent twice in a row. It returns the cancellations that called nothing off, in the order listed. |
| `resolve(town, name, on, today)` | It returns the street that had the name in that town on a date, with its id and the name and town that it has today, or none. On the day of a renaming or move, the new address counts. |
| `candidates(town, name, today)` | It returns every street that has had the name in that town or is due to, each once, with its name and town today and the periods when it did. |
| `address_of(street, on)` | It returns the town and name that the street with this id had on a date, or none if the id is unknown or the street hadn't opened. |
| `street_count()`, `size_in_bytes()` | They say how much the index holds. |

demo/main.stet shows how an app might answer its users. Build and run it with `stet build demo/main.stet -o tmp/demo && tmp/demo`.

## Swapped names, and addresses with no date
Two streets can swap names if both renamings are in one batch. When a document has no date, `candidates` gives every street that the address may mean, so that the person can choose.

```stet
import time { Date }
import local/streetnames { Batch, Index, Opening, Renaming }

fn main() {
  swapped = Date { year: 1998, month: 4, day: 1 }
  var index = Index.new()
  index.apply(Batch {
    openings: [
      Opening { street: 1, town: "Eastwick", name: "King Street" },
      Opening { street: 2, town: "Eastwick", name: "Queen Street" },
    ],
    renamings: [
      Renaming { street: 1, name: "Queen Street", on: swapped },
      Renaming { street: 2, name: "King Street", on: swapped },
    ],
  })

  today = Date { year: 2027, month: 1, day: 9 }
  for candidate in index.candidates("Eastwick", "king street", today) {
    Console.print("It may be street {candidate.id}, now {candidate.current_name}.")
  }
}
```
```text
It may be street 1, now Queen Street.
It may be street 2, now King Street.
```

## Streets that change towns
A *move* puts a street in another town from some date. To rename a town or merge it into another, move each of its streets. Here Westby joins Eastwick, which has a King Street already, so Westby's is renamed on the same day.

```stet
import time { Date }
import local/streetnames { Batch, Index, Move, Opening, Renaming }

fn main() {
  merged = Date { year: 2007, month: 1, day: 1 }
  var index = Index.new()
  index.apply(Batch {
    openings: [
      Opening { street: 1, town: "Eastwick", name: "King Street" },
      Opening { street: 2, town: "Westby", name: "King Street" },
    ],
    moves: [Move { street: 2, town: "Eastwick", on: merged }],
    renamings: [Renaming { street: 2, name: "Abbey Lane", on: merged }],
  })

  printed = Date { year: 1990, month: 6, day: 15 }
  today = Date { year: 2027, month: 1, day: 9 }
  if index.resolve("Westby", "king street", on: printed, today: today) is some(street) {
    Console.print("It's now {street.current_name}, {street.current_town}.")
  }

  if index.address_of(2, on: printed) is some(address) {
    Console.print("It was then {address.name}, {address.town}.")
  }
}
```
```text
It's now Abbey Lane, Eastwick.
It was then King Street, Westby.
```

A street has a name until its next renaming, and is in a town until its next move. Either can be recorded late or announced ahead, so a late move takes the street's later names along, and a late renaming lasts through later moves. A move and a renaming on one day take effect together, so the street never has its old name in its new town.

## Calling off a renaming
A *cancellation* gives the street, name and date of a renaming that the index had before the batch, whether past or still to come, and calls it off. One batch can thus postpone a renaming, as this one does, or replace it with another name or spelling.

```stet
import time { Date }
import local/streetnames { Batch, Cancellation, Index, Opening, Renaming }

fn main() {
  planned = Date { year: 2028, month: 1, day: 1 }
  var index = Index.new()
  index.apply(Batch {
    openings: [Opening { street: 1, town: "Eastwick", name: "Mill Lane" }],
    renamings: [Renaming { street: 1, name: "Station Road", on: planned }],
  })

  postponed = Date { year: 2029, month: 7, day: 1 }
  skipped = index.apply(Batch {
    cancellations: [Cancellation { street: 1, name: "Station Road", on: planned }],
    renamings: [Renaming { street: 1, name: "Station Road", on: postponed }],
  })

  // A mistyped name or date would show up here.
  for missed in skipped {
    Console.print("Street {missed.street} had no renaming to {missed.name} on {missed.on}.")
  }

  for date in [planned, postponed] {
    address = index.address_of(1, on: date) else continue
    Console.print("On {date} it's {address.name}.")
  }
}
```
```text
On 2028-01-01 it's Mill Lane.
On 2029-07-01 it's Station Road.
```

A cancellation has to spell the name exactly as the renaming did, including its case and any invisible characters, apart from spaces at its ends. Otherwise it's skipped, and the batch is still accepted, so **check the list that `apply` returns.**

Once a renaming is called off, lookups answer as if it had never been sent. The street keeps the name that it had the day before until its next renaming, and its moves stay. The batch is refused if another street has that name on any of those days, so call off both halves of a swap together.

A batch has no order, so one that has both a renaming and its cancellation is refused. Batches that are joined into one, as when a phone catches up, are thus either refused or give the same answers. If they're refused, send them one at a time.

Nothing is remembered of a cancellation, or of the renaming that it called off. So **an old renaming that's sent again comes back, and an old cancellation still calls off the same name if that has been announced again for the same day.**

## Why a batch is refused
`apply` fails with one of these cases of `Refusal`, which prints as a message that says what's wrong.

| Refusal | The batch |
|-|-|
| `name_taken` | would give two streets of a town the same name on the same day, as when a cancellation would leave a street a name that another has taken |
| `two_names` | would give a street two names on one day |
| `two_towns` | would give a street two towns on one day, its opening day included |
| `renamed_and_cancelled` | has a renaming and a cancellation with the same street, date and spelling, apart from spaces at its ends, whatever the index holds. Only the limit of 2^30 is checked sooner |
| `renamed_before_opening` | renames a street before it opened |
| `moved_before_opening` | moves a street before it opened |
| `opened_twice` | opens a street again with another town, name or date than it opened with |
| `unknown_street` | has a renaming, move or cancellation for a street that has no opening |
| `blank_name` | has a name or town that shows nothing, as listed below, even in a cancellation |
| `full` | would take the index past 1,048,576 towns, or 2^30 openings, renamings and moves. A cancellation counts as one in its batch, and a renaming that was called off still counts |

## Which spellings are the same name
Two spellings are the same name if they differ only in these ways, in any combination. That goes for towns as for streets, and for batches as for lookups.

| What | How it's matched |
|-|-|
| Case, and how an accent was typed | They don't count, so "Straße" is "STRASSE", and é is e followed by U+0301. |
| White space | It's ignored at the ends. Inside, a run of any kind is one plain space. |
| Invisible characters | U+00AD, U+200B, U+2060, U+FEFF and the direction marks U+061C, U+200E, U+200F, U+202A–202E and U+2066–2069 are ignored, as if removed first. |
| Apostrophes | U+0027, U+2018, U+2019 and U+02BC are one sign. |
| Hyphens | U+002D, U+2010, U+2011 and U+2013 are one sign. |
| Greek accents | Accents, diaereses and breathings on Greek letters are ignored, so "ΟΔΟΣ" is "Οδός". |
| Turkish i | I, i, İ and ı are one letter, also when the dot above is typed as a character of its own. |

Everything else counts: accents on Latin and Cyrillic letters, a missing apostrophe or space, a space for a hyphen, and "St" for "Street". So do differences that are easy to miss, such as ´ (U+00B4) for an apostrophe, Ş for Ș, е for ё, "΄Α" with its accent as a separate sign for "Ά", and １ for 1. A street's name and town are shown as its own records spelled them, without the spaces at their ends.

**A town can't have two streets whose names differ only in these ways at once,** such as "Sıra" and "Sira", since a document in capitals can't tell them apart. Such a batch is refused as `name_taken`.

A name or town is **blank** if it has nothing but white space, the invisible characters and these: U+0000–001F, U+007F–009F, U+034F, U+115F–1160, U+17B4–17B5, U+180B–180F, U+200C–200D, U+2061–206F, U+2800, U+3164, U+FE00–FE0F, U+FFA0, U+FFF0–FFF8, U+1BCA0–1BCA3, U+1D173–1D17A and U+E0000–E0FFF. In a name that isn't blank they count, unless they're white space or direction marks.

## Limits
- **A town can't have two streets of one name at once.** Where a city does, give the district as the town.
- **A duplicate name can't outlast a merger.** If both towns have a High Street, and one of them is renamed only months after the towns merge, the batch is refused as `name_taken`. Either date the renaming on the day of the merger, or keep that street in a town such as "Eastwick (Westby)" until it's renamed, where it will only be found by that town's name.
- **Two towns of one name are one town, and nothing warns you.** The streets of two Newports are accepted together unless their names clash, and an address in one then finds the other's street. That also goes for names that only match, such as "Άρτα" and "Αρτά". Add a district or a code to tell them apart.
- **A planned street can't be given another name before it opens.** A renaming on its opening day is refused as `two_names`, even with a cancellation, and an earlier one as `renamed_before_opening`. Renaming it a day later leaves it the old name for that day.
- **An opening or a move can't be called off or postponed.** A move back on the same day is refused as `two_towns`, and one on the next day leaves the street in the wrong town for a day. To correct either, build a new index from the corrected records.
- **Streets don't close, merge or split.** A demolished street keeps its name, and a new one can't reuse it until the old one is renamed or moved.
- **Take batches only from a source that you trust.** The hash has no secret key, so tens of thousands of names that were chosen to collide can take seconds to load. So can that many spellings of one name, or hundreds of thousands of renamings of one street that are sent newest first. Lookups store nothing, and can come from anyone.

## Size and speed
Names are interned, and a town's key and a name's are hashed together into a flat table. A slot holds one dated meaning, or points to a sorted history if the name has had several. Its fields take only the bytes that the index's largest values need, which is 13 in all for the country below, and about two more if streets spell their town in different ways. The layout is in tables/slot.stet.

These figures are the best of several runs on one core of a busy, shared x86-64 server, where other runs took up to twice as long. `stet build bench/national.stet -o tmp/national && tmp/national` measures a national register of a million streets in 10,000 towns, with Latin, Cyrillic and Greek names.

| Opening the streets | 150,000 renamings | 5,000,000 lookups | Index |
|-|-|-|-|
| 570 ms | 140 ms | 2.1 s | 61 MB |

With only Greek names (`tmp/national 10000 greek`), it takes about 1.3 times as long, and 91 MB. With only Turkish ones (`turkish`), loading takes about twice as long and lookups about 1.3 times, in 69 MB.

The next are for ASCII names, with a tenth of the streets renamed. `stet build bench/main.stet -o tmp/bench && tmp/bench 200` measures 200 towns of 100 streets.

| Streets | Index | Process at its peak | Loading | `resolve` | `candidates` | A Map with no dates |
|-|-|-|-|-|-|-|
| 20,000 | 1.0 MB | 4 MB | 5 ms | 75 ns | 80 ns | 130 ns |
| 1,000,000 | 48 MB | 63 MB | 0.5 s | 330 ns | 310 ns | 690 ns |

`stet build bench/merger.stet -o tmp/merger && tmp/merger` changes 50,000 of that million in one batch, and then looks up streets by id.

| Renaming them | Moving them | Both at once | `address_of` |
|-|-|-|-|
| 60 ms, 2.0 MB more | 55 ms, 2.0 MB more | 65 ms, 3.3 MB more | 800 ns |

Calling those renamings off takes about 1.6 times as long as making them, and postponing them about 2.6 times.

A late record or a cancellation rewrites each later address that it changes, and the room that those took isn't given back. Each one also shifts the rest of its address's history. That only shows in histories far longer than real ones: if two streets have swapped names 100,000 times, a late move of one takes a second, and at 400,000 it takes 20. Calling off the first half of a street's renamings takes about as long, if it has that many.

In a large index, most of a lookup is spent waiting for memory. A name takes longer if it has İ or ı, an invisible character, or a space, hyphen or apostrophe that isn't one plain one. It takes longer still if its accents were typed as separate characters, if it has Greek breathings, or if it has a capital that takes three bytes, as some in Vietnamese do.

The benchmarks load 10,000 streets a batch, since a batch takes more memory than it does once it's in the index.

## What's proved, and what's only tested
You can rely on proofs that a refused batch changes nothing, that a street keeps its id, and that lookups by address report just what the index holds and always finish. **That the index holds just what your records said is only tested,** and so is the matching of spellings. A proof covers every input, and a test covers those that it tries.

### Proved
- A batch that's refused leaves the index exactly as it was.
- No two streets ever have the same id. A street keeps its id through every batch, and only an opening adds one.
- `resolve` returns the street that the index has for the address on that date, and none if there isn't one.
- `candidates` returns every street that the index has for the address on any day, each once, and no other.
- `address_of` returns none if the id is unknown or the street hadn't opened, and otherwise the last name and the last town that the index has for the street by that date.
- Whatever text and dates they're given, `resolve` and `candidates` finish, and neither panics unless memory runs out. `address_of` and `apply` never loop forever, but aren't proved never to panic.
- A batch only makes an address lead to a street on some day if it has a record of that street, dated no later.
- The index never forgets a move. It only forgets a street's name if a cancellation gives that street, date and spelling.
- An accepted batch returns, in the order listed, exactly the cancellations for which the index had no renaming of that street, date and spelling.
- A batch that has a renaming and a cancellation with the same street, date and spelling is refused, as `renamed_and_cancelled` or `full`.
- A batch is refused if its records, added to the index's count of openings, renamings and moves, come to more than 2^30.

These proofs leave out two things, which are only tested. One is finding the index's town and name from the text that you give. The other is the short form in which the index keeps a street that has only had one name and town: reading such a street by its id, and carrying that name and town over when it gets another.

### Checked on every write
These hold of every index, but only because a write panics rather than break them. That no accepted batch reaches such a panic is only tested. Unlike a refusal, a panic could leave part of a batch written.
- An address never leads to two streets on one day.
- A street never has two names, or two moves, on one day.
- An address only stops leading to a street on some day if the batch has a record of that street, dated no later. So a batch doesn't change which street an address leads to on the days before its earliest record.
- A cancellation never removes a street's first name, or its name from another day.
- A new town is stored under the number that its batch planned for it, so its streets aren't filed under another.

For the first three, it's proved that no write gets round the check. Indexes and sums in `apply` that the compiler can't prove safe are checked at run time too.

### Only tested
Everything else is only tested, including these:
- The right towns and names match, and the right ones are blank.
- Every new record is written, with the right street, town and name, and lasts until the street's next renaming or move.
- A renaming or move ends the street's old address, so that an address leads to a street exactly when `address_of` gives it that address.
- A batch doesn't change what `address_of` says of earlier days or of other streets.
- A cancellation that isn't skipped is carried out, so that lookups answer as if the renaming had never been sent.
- A batch with no fault is accepted, one with any other fault in the table of refusals is refused, and the refusal names the right streets and date.
- Sending a batch twice in a row gives the same answers as sending it once. The right records count as repeats, and the right spelling of a town stays.
- Batches that are joined into one are refused or give the same answers.
- A street is shown with the name and town that it has today.
- The candidates have the right order and periods.

The limit of 2^30 records is tested with a smaller one.

## Working on the package
streetnames.stet has the lookups, and batches.stet has the records and refusals. applying.stet has `apply` and its promises. It calls checking.stet, whose first lines list the stages of a check, and then writing.stet. The storage is in tables/, and the longer parts of the proofs are in proofs/. NOTES.md has the rules that must always hold.

`stet prove --thorough` proves the claims, and `stet prove --list-claims` lists them. That takes about five minutes from scratch on four cores, and a program that imports the package doesn't have to do it. `stet add` doesn't use these claims, so it still counts the guards and loops of `resolve` and `candidates` as unproved.

package.counts tells the compiler which branches are busy, and affects only speed. After a large change, renew it with `stet build bench/national.stet --profile --for-package -o tmp/national -- tmp/national`.

### Proofs about the inside
`apply` turns a batch's records into *steps*, each of which gives a street an address for some days. It's only tested that the records become the right steps. These are proved:
- Combining a street's new names with its new moves loses no day of either.
- An accepted batch's steps never give a street two names or two towns on one day, among themselves or with the index, apart from a renaming that the batch calls off. That a record which would do so is refused, and not just dropped, is only tested.
- The check for shared names refuses a batch exactly when two of its steps give the same address on the same day, or one takes an address from a street that no step has renamed or moved by then.
- The check for a renaming and its own cancellation refuses no other batch.
- After an accepted batch, each step's address means its street on all of its days.

So are these, about the tables:
- A row reads back as it was written, and writing, adding or widening leaves the other rows alone. A change to one history leaves the other histories alone.
- A table never takes a vacant row for a filled one, or the other way round. Growing loses no row and repeats none. That rows are still found after it grows is proved for addresses and street ids, and only tested for the names of towns and streets.
- An address's slot gives back what was last stored for it, and a street is found by its id.
- Today's name and town are picked rightly from a street's own lists of them. Most lookups take them from the slot instead, which is only tested.
- An interned spelling gives back its text, without the spaces at its ends, however many more are added.
- Every date from year 0 to 9999 is stored as a day number that gives that date back, and those numbers are in the dates' order.

### Tests
`stet test --thorough --scripts` runs them all. Most files in tests/ have plain cases for one feature, and these go further.

| File | What it does |
|-|-|
| tests/compare_small_batches.tests | It compares answers, refusals and skipped cancellations with the plain model in tests/model.tests, on 36,000 random batches about a few streets. It also sends them twice, and joins them. |
| tests/compare_registers.tests | It compares answers with a second plain version, on small registers like the benchmark's, before and after mergers and cancellations. |
| tests/plain_matching.tests | It compares matching with a plain version of the rules, on every character below U+30000 and on mixes of awkward ones, and checks which of all characters are blank. |
| test/folding.stet | It compares the quick way of matching names with the full one, on every character. |
| test/largest.stet | It checks every answer for a million streets, the most towns, and two streets that swap names daily for 10,000 years. |
| test/largest_moves.stet | It moves a million streets in one batch, and two streets daily for 10,000 years. |
| test/largest_cancellations.stet | It postpones a million renamings in one batch, and calls off 10,000 years of daily swaps in another. |
| test/long_names.stet | It tries names of several megabytes. |
| test/importing.sh | It runs this page's examples from another project, and compares what they print. |
