// Turns one value into a row and a column, and either or both of those into a reading.
//
// The three highest indexes aren't part of the table. They mark a value that has no cell, and are
// sent as both its row and its column.

must not panic

import ./band { Band, Place, Side, Span, TableSize }
import ./reading { Reading }
import ./scale { Scale, span_covers_cell }

const below_mark = 0
const above_mark = 1
const not_a_number_mark = 2
const mark_count = 3

// The size of one description of one value. Two bits would leave just one index beside the marks.
pub type IndexBits = Int where 3 <= it <= 32

pub fn table_size(bits: IndexBits) -> TableSize { (1 << bits) - mark_count }

pub type Coder { pub readonly bits: IndexBits, pub readonly band: Band, pub readonly scale: Scale }
  claim @band.size == table_size(@bits), @scale.cells == @band.cells
  claim @band.keeps_to_quarter()

// Returns none if the range can't be divided into the band's cells.
pub fn Coder.of(low: F64, high: F64, bits: IndexBits, take band: Band) -> Coder? {
  require band.size == table_size(bits), band.keeps_to_quarter()

  scale = try Scale.of(low, high, band.cells)
  Coder { bits, band, scale }
}

pub fn Coder.encode(self, value: F64) -> Place {
  claim result.row < 1 << @bits, result.column < 1 << @bits
  claim @is_pair(result.row, result.column)
  claim @decode_pair(result.row, result.column).reports(value)
  claim (@decode_pair(result.row, result.column) is :fine(_))
    == (@scale.low <= value <= @scale.high)

  if @scale.low <= value <= @scale.high { return @band.place_of(@scale.cell_of(value)) }
  mark = if value < @scale.low {
    below_mark
  } else if value > @scale.high {
    above_mark
  } else {
    not_a_number_mark
  }

  Place { row: u32(@band.size + mark), column: u32(@band.size + mark) }
}

fn Coder.is_mark(self, index: u32) -> Bool { @band.size <= index < @band.size + mark_count }

// Whether an index can be decoded alone.
pub fn Coder.is_index(self, side: Side, index: u32) -> Bool {
  index < @band.index_count(side) or @is_mark(index)
}

// Whether a row and a column can be decoded together.
pub fn Coder.is_pair(self, row: u32, column: u32) -> Bool {
  claim if result { @is_index(:row, row) and @is_index(:column, column) }

  @band.cell_at(row, column) is not none or (row == column and @is_mark(row))
}

pub fn Coder.decode_alone(self, side: Side, index: u32) -> Reading {
  require @is_index(side, index)

  claim result is not :missing and result.refines(result)
  claim if result is :rough(interval) { interval == @scale.interval_of(@band.span(side, index)) }

  if index >= @band.size { return @decode_mark(index) }
  :rough(@scale.interval_of(@band.span(side, index)))
}

pub fn Coder.decode_pair(self, row: u32, column: u32) -> Reading {
  require @is_pair(row, column)

  claim result is not :missing and result.refines(result)
  claim if result is :fine(interval) {
    @band.cell_at(row, column) is some(only)
      and interval == @scale.interval_of(Span { first: only, last: only })
  }

  cell = @band.cell_at(row, column) else return @decode_mark(row)
  :fine(@scale.interval_of(Span { first: cell, last: cell }))
}

fn Coder.decode_mark(self, index: u32) -> Reading {
  require @is_mark(index)

  match Int(index) - @band.size {
    coder.below_mark => :below(@scale.low)
    coder.above_mark => :above(@scale.high)
    else => :not_a_number
  }
}

// Says which coder each of a packet's readings has.
internal trait Coders {
  // How many readings it has coders for.
  spec capacity(self) -> Int

  at(self, i: Int) -> read Coder uses nothing
    proved require 0 <= i < @capacity()
}

// A single sensor's readings all have the same one.
pub Coder is Coders {
  spec fn capacity(self) -> Int { Int.max_value() }

  fn at(self, _i: Int) -> read Coder { self }
}

// Whether the indexes are these values' rows, or their columns.
pub spec fn Coders.gives(self, indexes: [u32], side: Side, values: [F64]) -> Bool {
  indexes.size == values.size <= @capacity()
    and every i in 0..values.size { indexes[i] == @at(i).encode(values[i]).index(side) }
}

// Returns the values' rows, and their columns.
internal fn Coders.encode_all(self, values: [F64]) -> (List<u32>, List<u32>) {
  proved require values.size <= @capacity()

  claim @gives(result.0, :row, values), @gives(result.1, :column, values)

  var rows = List.filled(values.size, u32(0)), columns = List.filled(values.size, u32(0))
  for i, value in values {
    place = @at(i).encode(value)
    rows[i] = place.row
    columns[i] = place.column
  }

  (rows, columns)
}

// A second description never widens an interval, even if no sender made that pair.
pub proof fn pair_refines_either(coder: Coder, place: Place, side: Side) {
  require coder.is_pair(place.row, place.column)

  claim coder.decode_pair(place.row, place.column)
    .refines(coder.decode_alone(side, place.index(side)))

  if coder.band.cell_at(place.row, place.column) is some(cell) {
    span_covers_cell(coder.scale, coder.band.span(side, place.index(side)), cell)
  }
}

// Either description alone is a true report of the value, and a rough one if it was in range.
pub proof fn either_reports_value(coder: Coder, value: F64, side: Side) {
  spec alone = coder.decode_alone(side, coder.encode(value).index(side))

  claim alone.reports(value)
  claim (alone is :rough(_)) == (coder.scale.low <= value <= coder.scale.high)

  pair_refines_either(coder, coder.encode(value), side)
}
