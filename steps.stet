// Steps are what the check of a batch works out, and what is then written.

part of streetnames

// The batch gives a street this address for these days. A step starts out as one record, and is
// then combined with the street's others.
//
// `source` is the position in the batch of the record that gives the name, or of the move or
// cancellation if the name is the index's. `is_named` says that the street gets the name on this
// day, and `is_interned` that no spelling has to be added for it. If the street gets its town on
// this day, `town_source` is a record that spells the town the same way, which its neighbors in the
// batch share. `cancels` says that the index's renaming of this day is called off.
data Step {
  source: u32,
  street: StreetNumber,
  town: NameKey,
  name: NameKey,
  since: Day,
  until: Day,
  is_named: Bool,
  is_interned: Bool,
  town_source: u32?,
  cancels: Bool = false,
}

fn Step.start(self) -> Int { street_and_day(@street, @since) }

fn Step.address(self) -> Address { Address { town: @town, name: @name } }

fn street_and_day(street: StreetNumber, day: Day) -> Int {
  claim result == u32(street) * (forever + 1) + day

  (Int(u32(street)) << day_bits) | Int(day)
}
