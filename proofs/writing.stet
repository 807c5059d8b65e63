// What it means for a step to have been written.

part of streetnames

// Whether a step's town and name mean its street on all of its days.
spec fn Index.has_written(self, step: Step, batch: Batch) -> Bool {
  any name: Spelling { @spells(name, step, batch) and @means_throughout(step, name) }
}

spec fn Index.has_spellings(self, spellings: Spellings) -> Bool {
  @names.has(spellings.name) and if spellings.town is some(town) { @towns.has(town) }
}

spec fn Index.spells(self, name: Spelling, step: Step, batch: Batch) -> Bool {
  @names.has(name)
    and if step.name.source is some(source) {
      @names.text_of(name) == unicode.trim(batch.name(source)).bytes
    } else {
      name == usual(step.name.key)
    }
}

spec fn Index.means_throughout(self, step: Step, name: Spelling) -> Bool {
  every day: Day {
    if step.since <= day < step.until {
      @meant(Address { town: step.town, name: @names.key(name) }, day, step.id)
    }
  }
}

// Making room changes nothing that a step refers to.
proof fn room_changes_no_record(index: Index, earlier: Index, steps: [Step], batch: Batch) {
  require are_from(steps, batch, earlier.streets, earlier.names)
  require index.streets.has_ids_of(earlier.streets) and index.names.keeps(earlier.names)
  require every spelling: Spelling {
    index.names.text_of(spelling) == earlier.names.text_of(spelling)
  }

  require every number: TimelineNumber {
    index.streets.namings_at(number) == earlier.streets.namings_at(number)
  }

  claim are_from(steps, batch, index.streets, index.names)

  prove every id: StreetId, naming: Dated {
    batch.cancels_stored_name(id, naming, index.names)
      == batch.cancels_stored_name(id, naming, earlier.names)
  }

  prove every id: StreetId, day: Day {
    if batch.cancels_any_name_on(id, day, earlier.streets, earlier.names) {
      batch.cancels_any_name_on(id, day, index.streets, index.names)
    }
  }
}
