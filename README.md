# streetnames
Finds the street that an old address meant, even if names have since been changed, swapped or reused. It's a compact hash index in memory, for apps that are given addresses from old documents. It reads no files, clock or network.

Add it to a Stet program with `stet add PATH/TO/THIS/FOLDER local/streetnames`.

```stet
import time { Date }
import local/streetnames { Batch, Index, Opening, Renaming }

fn main() {
  swapped = Date { year: 1998, month: 4, day: 1 }
  var index = Index.new()
  index.apply(Batch {
    openings: [
      Opening { street: 1, town: "Eastwick", name: "King Street" },
      Opening { street: 2, town: "Eastwick", name: "Queen Street" },
    ],
    renamings: [
      Renaming { street: 1, name: "Queen Street", on: swapped },
      Renaming { street: 2, name: "King Street", on: swapped },
    ],
  })

  printed = Date { year: 1990, month: 6, day: 15 }
  today = Date { year: 2027, month: 1, day: 8 }
  if index.resolve("Eastwick", "king street", on: printed, today: today) is some(street) {
    Console.print("{street.id}, now {street.current_name}")  // 1, now Queen Street
  }

  for candidate in index.candidates("Eastwick", "king street", today) {
    Console.print("perhaps {candidate.id}")  // 1, and then 2
  }
}
```

demo/main.stet is a longer example. Build and run it with `stet build demo/main.stet -o tmp/demo && tmp/demo`.

| Call | What it does |
|-|-|
| `apply(batch)` | Records openings and renamings, in any order, or fails with a `Refusal` and changes nothing. It skips what it already has, so a batch can be sent twice. |
| `resolve(town, name, on, today)` | Returns the street that had the name on a date, with its id and the name that it has today, or none. On the day of a renaming, the new name counts. |
| `candidates(town, name, today)` | Returns every street that has had the name or is due to get it, each once, with the periods when it did. |
| `street_count()`, `size_in_bytes()` | Say how much the index holds. |

A street's id is any u64 of yours, such as its number in a register. Towns and names match whatever their case, the spaces at their ends, or the way that an accent was typed. Accents, punctuation and inner spaces do count, and "St" doesn't match "Street". Case follows Unicode's default rules, which don't pair Turkish İ with i, or I with ı.

| Refusal | The batch |
|-|-|
| `name_taken` | would give two streets of a town the same name on the same day |
| `two_names` | would give a street two names on one day |
| `renamed_before_opening` | renames a street before it opened |
| `opened_twice` | opens a street again with another town, name or date |
| `unknown_street` | renames a street that has no opening |
| `blank_name` | has a blank name or town |
| `full` | would take the index past 1,048,576 towns, or 2^30 openings and renamings |

## Size and speed
Names are interned, and a town's key and a name's are hashed together into a flat table. A slot holds one dated meaning, or points to a sorted history if the name has had several. Its fields take only the bytes that the index's largest values need, which is 13 in all for the country below. The layout is in tables/slot.stet.

These figures are from one core of a shared x86-64 server, and vary by about a tenth from run to run. `stet build bench/national.stet -o tmp/national && tmp/national` measures a national register of a million streets in 10,000 towns, with Latin, Cyrillic and Greek names.

| Opening the streets | 150,000 renamings | 5,000,000 lookups | Index |
|-|-|-|-|
| 350 ms | 85 ms | 1.5 s | 61 MB |

The next are for ASCII names, with a tenth of the streets renamed. `stet build bench/main.stet -o tmp/bench && tmp/bench 200` measures 200 towns of 100 streets.

| Streets | Index | Process at its peak | Loading | `resolve` | `candidates` | A Map with no dates |
|-|-|-|-|-|-|-|
| 20,000 | 1.0 MB | 4 MB | 4 ms | 55 ns | 60 ns | 105 ns |
| 1,000,000 | 48 MB | 62 MB | 0.3 s | 220 ns | 240 ns | 590 ns |

In a large index, most of a lookup is spent waiting for memory. A name takes longer if its accents were typed as separate characters, or if it has a capital that takes three bytes, as some in Vietnamese do.

The benchmarks load 10,000 streets a batch, since a batch takes more memory than it does once it's in the index. The hash has no secret key, so take batches only from a source that you trust. Lookups store nothing, and can come from anyone.

package.counts tells the compiler which branches are busy, and affects only speed. After a large change, renew it with `stet build bench/national.stet --profile --for-package -o tmp/national -- tmp/national`.

## What's proved, and what's tested
Proved:
- A batch that's refused leaves the index exactly as it was.
- In a history that's sorted and has no overlaps, the search by date finds the meaning that covers that date, and finds nothing if none does. That batches keep histories so is only tested, and so is the date test for a name that has only meant the street that still has it.
- Every date from year 0 to 9999 is stored as a day number that gives that date back.
- A slot's four numbers give back the town, the name and the meaning or history that were packed into them. Storing those numbers in the table is only tested.

Everything else is only tested, including which batches are refused, matching names, finding a slot, the candidates and the current name. tests/model.tests compares all of those with a plain version on 6,000 random batches, and tests/plain.tests with another on small registers like the benchmark's. test/folding.stet compares the folding of names with `unicode.name_key` on every character. test/largest.stet checks every answer for a million streets, the most towns, and two streets that swap names daily for 10,000 years. No test reaches the limit of 2^30 records. Indexes and sums that the compiler can't prove safe are checked at run time.
