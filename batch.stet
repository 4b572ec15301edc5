// The descriptions of one batch that have arrived.

must not panic

import ./band { Place, Side }
import ./coder { Coder, pair_refines_either }
import ./packet { Refusal }
import ./reading { Reading }

// One packet's account of a batch, with an index for each reading.
pub data Description { side: Side, batch_checksum: u32, indexes: List<u32> }

// It doesn't record which description came first, so the order can't affect a reading.
pub type Batch { pub readonly checksum: u32, rows: List<u32>?, columns: List<u32>? }

// Whether it has a description, and each of that many readings can be decoded.
pub spec fn Batch.is_valid(self, coder: Coder, size: Int) -> Bool {
  match (@rows, @columns) {
    (some(rows), some(columns)) => rows.size == size
      and columns.size == size
      and every i in 0..size { coder.is_pair(rows[i], columns[i]) }
    (some(rows), none) => rows.size == size and every i in 0..size { coder.is_index(:row, rows[i]) }
    (none, some(columns)) => columns.size == size
      and every i in 0..size { coder.is_index(:column, columns[i]) }
    (none, none) => false
  }
}

pub spec fn Batch.reading(self, coder: Coder, size: Int, i: Int) -> Reading {
  require @is_valid(coder, size), 0 <= i < size

  claim result is not :missing

  match (@rows, @columns) {
    (some(rows), some(columns)) => coder.decode_pair(rows[i], columns[i])
    (some(rows), none) => coder.decode_alone(:row, rows[i])
    (none, some(columns)) => coder.decode_alone(:column, columns[i])
    (none, none) => :missing
  }
}

pub spec fn Batch.indexes(self, side: Side) -> List<u32>? {
  if side == :row { @rows } else { @columns }
}

pub spec fn Batch.holds(self, description: Description) -> Bool {
  @indexes(description.side) == description.indexes and @checksum == description.batch_checksum
}

// Whether each of its indexes is one that some value has.
pub spec fn Description.is_possible(self, coder: Coder) -> Bool {
  every index in @indexes { coder.is_index(@side, index) }
}

// Whether a description could come from the same values as those that the batch has.
pub spec fn Batch.agrees_with(self, coder: Coder, description: Description) -> Bool {
  if description.batch_checksum != @checksum { return false }
  if @indexes(description.side) is some(known) { return known == description.indexes }
  rows = @rows else description.indexes
  columns = @columns else description.indexes
  rows.size == columns.size and every i in 0..rows.size { coder.is_pair(rows[i], columns[i]) }
}

// Whether each description that it has was made from these values.
pub spec fn Batch.is_of(self, coder: Coder, values: [F64]) -> Bool {
  (if @rows is some(rows) { coder.gives(rows, :row, values) } else { true })
    and (if @columns is some(columns) { coder.gives(columns, :column, values) } else { true })
}

// Starts a batch from the first of its descriptions to arrive.
pub fn Batch.new(coder: Coder, take description: Description) -> Batch fails Refusal {
  claim succeeds == (old description).is_possible(coder)
  claim if succeeds { result.is_valid(coder, old description.indexes.size) }
  claim if succeeds { result.holds(old description) }
  claim if succeeds { result.indexes((old description.side).other()) is none }

  Description { side, batch_checksum, indexes } = take description
  if not indexes.all(index => coder.is_index(side, index)) { fail :damaged }
  match side {
    :row => Batch { checksum: batch_checksum, rows: indexes, columns: none }
    :column => Batch { checksum: batch_checksum, rows: none, columns: indexes }
  }
}

// Adds a later description, which may be a duplicate.
pub fn Batch.add(edit self, coder: Coder, take description: Description) fails Refusal {
  spec size = old description.indexes.size
  spec other_side = (old description.side).other()

  proved require @is_valid(coder, description.indexes.size)

  claim @is_valid(coder, size)
  claim succeeds == (old self).agrees_with(coder, old description)
  claim if succeeds { @holds(old description) } else { self == old self }
  claim @indexes(other_side) == (old self).indexes(other_side)
  claim every i in 0..size {
    @reading(coder, size, i).refines((old self).reading(coder, size, i))
  }

  Description { side, batch_checksum, indexes } = take description
  if batch_checksum != @checksum { fail :conflict }
  match (side, @rows, @columns) {
    (:row, some(known), _) | (:column, _, some(known)) => if indexes != known { fail :conflict }
    (:row, none, some(columns)) => {
      if not are_pairs(coder, indexes, columns) { fail :conflict }
      @rows = indexes
    }
    (:column, some(rows), none) => {
      if not are_pairs(coder, rows, indexes) { fail :conflict }
      @columns = indexes
    }
    (_, none, none) => never
  }

  prove every i in 0..size {
    @reading(coder, size, i).refines((old self).reading(coder, size, i))
  } by {
    if (@rows, @columns) is (some(rows), some(columns)) {
      pair_refines_either(coder, Place { row: rows[i], column: columns[i] }, :row)
      pair_refines_either(coder, Place { row: rows[i], column: columns[i] }, :column)
    }
  }
}

fn are_pairs(coder: Coder, rows: [u32], columns: [u32]) -> Bool {
  require rows.size == columns.size

  claim result == every i in 0..rows.size { coder.is_pair(rows[i], columns[i]) }

  for i, row in rows {
    if not coder.is_pair(row, columns[i]) { return false }
  }

  true
}

pub fn Batch.readings(self, coder: Coder, size: Size) -> List<Reading> {
  proved require @is_valid(coder, size)

  claim result.size == size
  claim every i in 0..size { identical(result[i], @reading(coder, size, i)) }

  match (@rows, @columns) {
    (some(rows), some(columns)) => List.filled_by(size, i => coder.decode_pair(rows[i], columns[i]))
    (some(rows), none) => rows.map(row => coder.decode_alone(:row, row))
    (none, some(columns)) => columns.map(column => coder.decode_alone(:column, column))
    (none, none) => never
  }
}

// A description of the values that a batch was made from can always start it or be added to it.
pub proof fn genuine_is_welcome(coder: Coder, description: Description, values: [F64]) {
  require coder.gives(description.indexes, description.side, values)

  claim description.is_possible(coder)
  claim every known: Batch {
    if known.is_valid(coder, values.size)
        and known.is_of(coder, values)
        and known.checksum == description.batch_checksum {
      known.agrees_with(coder, description)
    }
  }
}
