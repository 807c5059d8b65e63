// What a caller sends to change an index, and why that may be refused.

part of streetnames

// A street's first name. Leave out `on` if it's as old as the records go.
pub data Opening { street: StreetId, town: Text, name: Text, on: Date? = none }

// The street has this name from the date `on` until its next renaming.
pub data Renaming { street: StreetId, name: Text, on: Date }

// The street is in this town from the date `on` until its next move. The town may be a new one.
pub data Move { street: StreetId, town: Text, on: Date }

// Calls off the renaming that the street had on the date `on` before this batch, if it's spelled as
// `name` is, apart from spaces at its ends. The street keeps the name that it had the day before,
// until its next renaming.
pub data Cancellation { street: StreetId, name: Text, on: Date }

// A batch may rename and move the streets that it opens. Its order doesn't matter, except that of
// two records that give a street one town on a day, the first one's spelling stays.
pub data Batch {
  openings: List<Opening> = [],
  renamings: List<Renaming> = [],
  moves: List<Move> = [],
  cancellations: List<Cancellation> = [],
}

// Two streets would have the same name in one town from this date, which is none if both always had
// it.
pub data Clash { street: StreetId, other: StreetId, on: Date? }

// Why a batch was refused. If it has several faults, this is one of them.
pub type Refusal =
  | blank_name(StreetId)
  | unknown_street(StreetId)
  | opened_twice(StreetId)
  | renamed_before_opening(StreetId, Date)
  | moved_before_opening(StreetId, Date)
  | two_names(StreetId, Date)
  | two_towns(StreetId, Date)
  | renamed_and_cancelled(StreetId, Date)
  | name_taken(Clash)
  | full

Refusal is Shown {
  fn text(self) -> Text {
    match self {
      :blank_name(street) => "street {street} has a blank name or town"
      :unknown_street(street) =>
        "street {street} has a renaming, move or cancellation, but no opening"
      :opened_twice(street) => "street {street} already opened with another town, name or date"
      :renamed_before_opening(street, on) => "street {street} is renamed on {on}, before it opened"
      :moved_before_opening(street, on) => "street {street} is moved on {on}, before it opened"
      :two_names(street, on) => "street {street} would have two names on {on}"
      :two_towns(street, on) => "street {street} would be in two towns on {on}"
      :renamed_and_cancelled(street, on) =>
        "one batch both renames street {street} on {on} and calls that off"
      :name_taken(clash) => {
        when = if clash.on is some(date) { "on {date}" } else { "from the start" }
        "streets {clash.street} and {clash.other} would have the same name {when}"
      }
      :full => {
        "an index holds at most {max_towns} towns, and {max_records} openings, renamings and moves"
      }
    }
  }
}
