// Steps are what the check of a batch works out, and what is then written.

part of streetnames

// The batch gives a street one address, from `since` up to `until`. A street that's new to the
// index has a provisional number, and gets its own when it's written.
//
// `change` says what happens to the street's name on the first day. If it also gets its town on
// that day, by opening or moving, `town_source` is a record that spells the town. The small fields
// are together so that a step takes less memory.
data Step {
  id: StreetId,
  street: StreetNumber,
  since: Day,
  until: Day,
  change: NameChange,
  name: GivenName,
  town: NameKey,
  town_source: u32?,
}

// `source` is the record whose spelling has to be interned, or none if the index has it already.
// For an opening or a renaming, none means the key's usual spelling. If the name is new to the
// index, its key is provisional too.
data GivenName { key: NameKey, source: u32? }

// A change may add a name to the street's timeline, and may call off the one that the index has for
// that day. After a cancellation with no replacement, the street keeps its name of the day before.
table NameChange | adds_name: Bool | calls_off: Bool {
  unchanged      | false           | false
  opening        | true            | false
  renaming       | true            | false
  replacement    | true            | true
  cancellation   | false           | true
}

fn Step.start(self) -> Int { street_and_day(@street, @since) }

fn Step.address(self) -> Address { Address { town: @town, name: @name.key } }

// A number that puts days in order of street, and then of date.
fn street_and_day(street: StreetNumber, day: Day) -> Int {
  claim result == u32(street) * (forever + 1) + day

  (Int(u32(street)) << day_bits) | Int(day)
}

// Returns how an opening or a renaming spells its name, perhaps without the spaces at its ends.
fn Index.given_text(self, name: GivenName, batch: Batch) -> Str {
  if name.source is some(source) { batch.name(source) } else { @names.text(usual(name.key)) }
}
