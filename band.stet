// The banded table, which gives each cell a row and a column.
//
// Cells are numbered in a zigzag across the band, so that those in one row or one column are close
// together. This band has a width of 4 and a size of 6:
//
//          column  0  1  2  3  4  5
//     row 0        .  1  2
//         1        0  3  5  6
//         2           4  7  9 10
//         3              8 11 13 14
//         4                12 15  .
//
// Each zigzag has one cell on each diagonal, and is the one before it moved down and to the right.
// So the lookup table only has to describe one zigzag, and stays in the cache at any size. Only
// whole zigzags are used, which leaves a few places empty at each end.

must not panic

pub const min_width = 2
pub const max_width = 255
pub const max_size = 1 << 32

// How many diagonals the band has. With only one, a column would just repeat its row.
pub type Width = Int where min_width <= it <= max_width

// How many rows the table may use, and how many columns. With fewer, one row could have every cell.
pub type TableSize = Int where 3 <= it <= max_size

pub type CellCount = Int where 1 <= it <= max_size * max_width
pub type Cell = Int where 0 <= it < max_size * max_width
pub type Side = row | column

pub spec fn Side.other(self) -> Side {
  if self == :row { :column } else { :row }
}

pub data Place { row: u32, column: u32 }

pub fn Place.index(self, side: Side) -> u32 {
  if side == :row { @row } else { @column }
}

// The cells from first to last, inclusive.
pub data Span { first: Cell, last: Cell }

pub type Band {
  pub readonly size: TableSize,
  pub readonly width: Width,
  pub readonly cells: CellCount,
  // For each diagonal, how far a row's cell on it is from that row's cell on diagonal 0.
  offsets: List<u16>,
} where width <= size and offsets.size == width
  claim @cells == @width * (@size - @width / 2)
  claim every diagonal in 0..@width { @offsets[diagonal] == offset_of(diagonal, @width) }

pub fn Band.new(size: TableSize, width: Width) -> Band {
  require width <= size

  claim result.size == size, result.width == width

  offsets = List.filled_by(width, diagonal => offset_of(diagonal, width))
  Band { size, width, cells: width * (size - width / 2), offsets }
}

// A zigzag goes out along the even diagonals, and comes back along the odd ones.
fn offset_of(diagonal: Int, width: Width) -> u16 {
  require 0 <= diagonal < width

  step = if diagonal % 2 == 0 { diagonal / 2 } else { width - 1 - diagonal / 2 }
  u16(width * (diagonal / 2) + step)
}

// The diagonal on which a place's row and column are equal.
fn Band.main_diagonal(self) -> Int { (@width - 1) / 2 }

// How many of the rows, or of the columns, have cells.
pub fn Band.index_count(self, side: Side) -> Int {
  if side == :row and @width % 2 == 0 { @size - 1 } else { @size }
}

pub fn Band.place_of(self, cell: Cell) -> Place {
  require cell < @cells

  claim result.row < @index_count(:row), result.column < @index_count(:column)
  claim @cell_at(result.row, result.column) == cell

  zigzag = cell / @width
  step = cell - zigzag * @width
  diagonal = min(2 * step, 2 * (@width - step) - 1)
  Place {
    row: u32(zigzag + @main_diagonal() - (diagonal >> 1)),
    column: u32(zigzag + ((diagonal + 1) >> 1)),
  }
}

// Returns none if that place in the table is empty.
pub fn Band.cell_at(self, row: u32, column: u32) -> Cell? {
  claim if result is some(cell) {
    row < @index_count(:row) and column < @index_count(:column) and cell < @cells
  }

  claim if result is some(cell) {
    @span(:row, row).has(cell) and @span(:column, column).has(cell)
  }

  offset = try @offsets.get(Int(column) - Int(row) + @main_diagonal())
  cell = @width * (Int(row) - @main_diagonal()) + Int(offset)
  if 0 <= cell < @cells { cell } else { none }
}

// How far a whole row's last cell is from its first. A column's is never further.
fn Band.row_spread(self) -> Int { Int(@offsets[@width - 1]) }

// Whether each row and each column spans at most a quarter of the cells.
pub fn Band.keeps_to_quarter(self) -> Bool { 4 * (@row_spread() + 1) <= @cells }

// Returns a span that has every cell in one row, or in one column.
pub fn Band.span(self, side: Side, index: u32) -> Span {
  require index < @index_count(side)

  claim result.first <= result.last < @cells
  claim 2 * (result.last - result.first) < @width * @width
  claim if @keeps_to_quarter() { 4 * result.size() <= @cells }

  row_spread = @row_spread()
  (first, last) = match side {
    :row => {
      start = @width * (Int(index) - @main_diagonal())
      (start, start + row_spread)
    }
    :column => (@width * (Int(index) - (@width - 1)) + row_spread, @width * Int(index))
  }

  // The rows and columns near the table's corners are cut short.
  Span { first: max(first, 0), last: min(last, @cells - 1) }
}

pub spec fn Span.has(self, cell: Int) -> Bool { @first <= cell <= @last }

pub spec fn Span.size(self) -> Int { @last - @first + 1 }
