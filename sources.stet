// A record's source is its position in its batch, counting the openings, the renamings, the moves
// and then the cancellations.

part of streetnames

fn Batch.size(self) -> Int { @naming_count() + @moves.size + @cancellations.size }

// How many records give a street a name.
fn Batch.naming_count(self) -> Int { @openings.size + @renamings.size }

fn Batch.first_move_source(self) -> Int { @naming_count() }

fn Batch.first_cancellation_source(self) -> Int { @first_move_source() + @moves.size }

fn Batch.is_opening(self, source: u32) -> Bool { source < @openings.size }

fn Batch.is_cancellation(self, source: u32) -> Bool { source >= @first_cancellation_source() }

fn Batch.renaming(self, source: u32) -> read Renaming { @renamings[source - @openings.size] }

fn Batch.move(self, source: u32) -> read Move { @moves[source - @first_move_source()] }

fn Batch.cancellation(self, source: u32) -> read Cancellation {
  @cancellations[source - @first_cancellation_source()]
}

fn Batch.street(self, source: u32) -> StreetId {
  if @is_opening(source) { return @openings[source].street }
  if source < @first_move_source() { return @renaming(source).street }
  if @is_cancellation(source) { @cancellation(source).street } else { @move(source).street }
}

// For an opening or a renaming.
fn Batch.name(self, source: u32) -> Str {
  if @is_opening(source) { @openings[source].name } else { @renaming(source).name }
}

// Starts to load an opening or a renaming.
inline fn Batch.prefetch_naming(self, source: u32) {
  if @is_opening(source) {
    @openings.prefetch(source)
  } else {
    @renamings.prefetch(source - @openings.size)
  }
}

// For an opening or a move.
fn Batch.town(self, source: u32) -> Str {
  if @is_opening(source) { @openings[source].town } else { @move(source).town }
}
