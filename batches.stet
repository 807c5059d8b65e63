// How an index changes: a whole batch is checked without touching it, and only then written.

part of streetnames

// A street's first name. Leave out `on` if it's as old as the records go.
pub data Opening { street: StreetId, town: Text, name: Text, on: Date? = none }

// The order within a batch doesn't matter.
pub data Batch { openings: List<Opening> = [] }

// Two streets would have the same name from this date, which is none if both always had it.
pub data Clash { street: StreetId, other: StreetId, on: Date? }

// Why a batch was refused. If it has several faults, this is one of them.
pub type Refusal = blank_name(StreetId) | opened_twice(StreetId) | name_taken(Clash) | full

Refusal is Shown {
  fn text(self) -> Text {
    match self {
      :blank_name(street) => "street {street} has a blank name or town"
      :opened_twice(street) => "street {street} already opened with another town, name or date"
      :name_taken(clash) => {
        when = if clash.on is some(date) { "on {date}" } else { "from the start" }
        "streets {clash.street} and {clash.other} would have the same name {when}"
      }
      :full => "an index holds at most {max_towns} towns, and {max_namings} openings and renamings"
    }
  }
}

// Records all of a batch, or refuses it and changes nothing. What the index already has is skipped,
// so it's safe to send a batch twice.
pub fn Index.apply(edit self, batch: Batch) fails Refusal {
  claim if fails { identical(self, old self) }

  plan = @check(batch)
  for town in plan.new_towns { _ = @towns.intern_key(town) }
  @streets.reserve(plan.new_street_count)
  @meanings.reserve(plan.new_address_count)
  for step in plan.steps { @write(step, batch) }
}

fn Index.write(edit self, step: Step, batch: Batch) {
  name = @names.intern(batch.name(step.source))
  _ = @streets.open(batch.street(step.source), step.town, Naming { name, since: step.since })
  @meanings.add(Address { town: step.town, name: @names.key(name) }, step.meaning())
}

fn Batch.size(self) -> Int { @openings.size }

fn Batch.street(self, source: u32) -> StreetId { @openings[source].street }

fn Batch.name(self, source: u32) -> Str { @openings[source].name }
