// The descriptions that have arrived of one batch, or of one part of a scan.

must not panic

import ./band { Place, Side }
import ./coder { Coders, pair_refines_either }
import ./packet { Refusal }
import ./reading { Reading }

// One packet's account of its batch or part, with an index for each reading.
pub data Description { side: Side, content_checksum: u32, indexes: List<u32> }

// It doesn't record which description came first, so the order can't affect a reading.
pub type Heard { pub readonly checksum: u32, rows: List<u32>?, columns: List<u32>? }

// Whether it has a description, and each of that many readings can be decoded.
pub spec fn Heard.is_valid(self, coders: any Coders, size: Int) -> Bool {
  if size > coders.capacity() { return false }
  match (@rows, @columns) {
    (some(rows), some(columns)) => rows.size == size
      and columns.size == size
      and every i in 0..size { coders.at(i).is_pair(rows[i], columns[i]) }
    (some(rows), none) => rows.size == size
      and every i in 0..size { coders.at(i).is_index(:row, rows[i]) }
    (none, some(columns)) => columns.size == size
      and every i in 0..size { coders.at(i).is_index(:column, columns[i]) }
    (none, none) => false
  }
}

pub spec fn Heard.known_reading(self, coders: any Coders, size: Int, i: Int) -> Reading {
  require @is_valid(coders, size), 0 <= i < size

  claim result is not :missing

  match (@rows, @columns) {
    (some(rows), some(columns)) => coders.at(i).decode_pair(rows[i], columns[i])
    (some(rows), none) => coders.at(i).decode_alone(:row, rows[i])
    (none, some(columns)) => coders.at(i).decode_alone(:column, columns[i])
    (none, none) => :missing
  }
}

pub spec fn Heard.indexes(self, side: Side) -> List<u32>? {
  if side == :row { @rows } else { @columns }
}

pub spec fn Heard.holds(self, description: Description) -> Bool {
  @indexes(description.side) == description.indexes and @checksum == description.content_checksum
}

// Whether each of its indexes is one that some value has.
pub spec fn Description.is_possible(self, coders: any Coders) -> Bool {
  @indexes.size <= coders.capacity()
    and every i, index in @indexes { coders.at(i).is_index(@side, index) }
}

// Whether a description could come from the same values as those that were heard.
pub spec fn Heard.agrees_with(self, coders: any Coders, description: Description) -> Bool {
  if description.content_checksum != @checksum { return false }
  if @indexes(description.side) is some(known) { return known == description.indexes }
  rows = @rows else description.indexes
  columns = @columns else description.indexes
  rows.size == columns.size <= coders.capacity()
    and every i in 0..rows.size { coders.at(i).is_pair(rows[i], columns[i]) }
}

// Whether each description that it has was made from these values.
pub spec fn Heard.is_of(self, coders: any Coders, values: [F64]) -> Bool {
  (if @rows is some(rows) { coders.gives(rows, :row, values) } else { true })
    and (if @columns is some(columns) { coders.gives(columns, :column, values) } else { true })
}

// Starts from the first description to arrive.
internal fn Heard.new(coders: any Coders, take description: Description) -> Heard fails Refusal {
  proved require description.indexes.size <= coders.capacity()

  claim succeeds == (old description).is_possible(coders)
  claim if succeeds { result.is_valid(coders, old description.indexes.size) }
  claim if succeeds { result.holds(old description) }
  claim if succeeds { result.indexes((old description.side).other()) is none }

  Description { side, content_checksum, indexes } = take description
  for i, index in indexes {
    if not coders.at(i).is_index(side, index) { fail :damaged }
  }

  match side {
    :row => Heard { checksum: content_checksum, rows: indexes, columns: none }
    :column => Heard { checksum: content_checksum, rows: none, columns: indexes }
  }
}

// Adds a later description, which may be a duplicate.
internal fn Heard.add(edit self, coders: any Coders, take description: Description) fails Refusal {
  spec size = old description.indexes.size
  spec other_side = (old description.side).other()

  proved require @is_valid(coders, description.indexes.size)

  claim @is_valid(coders, size)
  claim succeeds == (old self).agrees_with(coders, old description)
  claim if succeeds { @holds(old description) } else { self == old self }
  claim @indexes(other_side) == (old self).indexes(other_side)
  claim every i in 0..size {
    @known_reading(coders, size, i).refines((old self).known_reading(coders, size, i))
  }

  Description { side, content_checksum, indexes } = take description
  if content_checksum != @checksum { fail :conflict }
  match (side, @rows, @columns) {
    (:row, some(known), _) | (:column, _, some(known)) => if indexes != known { fail :conflict }
    (:row, none, some(columns)) => {
      if not are_pairs(coders, indexes, columns) { fail :conflict }
      @rows = indexes
    }
    (:column, some(rows), none) => {
      if not are_pairs(coders, rows, indexes) { fail :conflict }
      @columns = indexes
    }
    (_, none, none) => never
  }

  prove every i in 0..size {
    @known_reading(coders, size, i).refines((old self).known_reading(coders, size, i))
  } by {
    if (@rows, @columns) is (some(rows), some(columns)) {
      pair_refines_either(coders.at(i), Place { row: rows[i], column: columns[i] }, :row)
      pair_refines_either(coders.at(i), Place { row: rows[i], column: columns[i] }, :column)
    }
  }
}

fn are_pairs(coders: any Coders, rows: [u32], columns: [u32]) -> Bool {
  proved require rows.size == columns.size <= coders.capacity()

  claim result == every i in 0..rows.size { coders.at(i).is_pair(rows[i], columns[i]) }

  for i, row in rows {
    if not coders.at(i).is_pair(row, columns[i]) { return false }
  }

  true
}

internal fn Heard.readings(self, coders: any Coders, size: Size) -> List<Reading> {
  proved require @is_valid(coders, size)

  claim result.size == size
  claim every i in 0..size { identical(result[i], @known_reading(coders, size, i)) }

  // Matching once is faster than calling `decode` for each reading.
  match (@rows, @columns) {
    (some(rows), some(columns)) =>
      List.filled_by(size, i => coders.at(i).decode_pair(rows[i], columns[i]))
    (some(rows), none) => List.filled_by(size, i => coders.at(i).decode_alone(:row, rows[i]))
    (none, some(columns)) =>
      List.filled_by(size, i => coders.at(i).decode_alone(:column, columns[i]))
    (none, none) => never
  }
}

// Returns one of its readings, without decoding the others.
internal fn Heard.decode(self, coders: any Coders, size: Size, i: Size) -> Reading {
  proved require @is_valid(coders, size), i < size

  claim identical(result, @known_reading(coders, size, i))

  match (@rows, @columns) {
    (some(rows), some(columns)) => coders.at(i).decode_pair(rows[i], columns[i])
    (some(rows), none) => coders.at(i).decode_alone(:row, rows[i])
    (none, some(columns)) => coders.at(i).decode_alone(:column, columns[i])
    (none, none) => never
  }
}

// A genuine description can always be heard first, or be added to others of the same values.
pub proof fn genuine_is_welcome(coders: any Coders, description: Description, values: [F64]) {
  require coders.gives(description.indexes, description.side, values)

  claim description.is_possible(coders)
  claim every known: Heard {
    if known.is_valid(coders, values.size)
        and known.is_of(coders, values)
        and known.checksum == description.content_checksum {
      known.agrees_with(coders, description)
    }
  }
}
