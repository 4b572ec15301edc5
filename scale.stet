// Divides a range of values into equal cells.

must not panic

import ./band { Cell, CellCount, Span }

// The values from low to high, inclusive.
pub data Interval { low: F64, high: F64 }

pub fn Interval.has(self, value: F64) -> Bool { @low <= value <= @high }

// Whether its ends are in order, and an F64 can hold the distance between them.
pub spec fn Interval.has_size(self) -> Bool { @low <= @high and (@high - @low).is_finite() }

pub type Scale {
  pub readonly low: F64,
  pub readonly high: F64,
  pub readonly cells: CellCount,
  cell_size: F64,
  cells_per_unit: F64,
}
  claim @low.is_finite(), @high.is_finite(), @low < @high, (@high - @low).is_finite()
  claim @cell_size.is_finite(), @cell_size > 0.0

// Returns none if the range is empty, or if an F64 can't hold its size or a cell's.
pub fn Scale.of(low: F64, high: F64, cells: CellCount) -> Scale? {
  claim if result is some(scale) {
    scale.low == low and scale.high == high and scale.cells == cells
  }

  if not (low.is_finite() and high.is_finite() and low < high) { return none }
  cell_size = (high - low) / F64(cells)
  if not (cell_size.is_finite() and cell_size >= F64.smallest_normal()) { return none }
  Scale { low, high, cells, cell_size, cells_per_unit: 1.0 / cell_size }
}

// Where a cell begins, and the one before it ends.
fn Scale.edge(self, cell: Int) -> F64 {
  if cell >= @cells { return @high }
  edge = @low + F64(cell) * @cell_size
  if edge < @high { edge } else { @high }
}

pub fn Scale.interval_of(self, span: Span) -> Interval {
  claim if span.first <= span.last { result.low <= result.high } by {
    edges_rise(self, span.first, span.last + 1)
  }

  claim @low <= result.low, result.high <= @high
  claim if span.first <= span.last { result.has_size() } by {
    prove @low <= result.low <= result.high <= @high
    prove result.high - result.low <= @high - result.low
    prove @high - result.low <= @high - @low
    prove 0.0 <= result.high - result.low
  }

  Interval { low: @edge(span.first), high: @edge(span.last + 1) }
}

pub fn Scale.cell_of(self, value: F64) -> Cell {
  require @low <= value <= @high

  claim terminates
  claim result < @cells
  claim @interval_of(Span { first: result, last: result }).has(value)

  // Rounding can put this guess one cell out. It's corrected against the very edges that the
  // receiver will report, so a value that's next to an edge can't fall outside its interval.
  var cell = ((value - @low) * @cells_per_unit).to_int_clamped(0, @cells - 1)
  while value < @edge(cell) {
    invariant 0 <= cell < @cells
    decreases cell

    cell -= 1
  }

  while value > @edge(cell + 1) {
    invariant 0 <= cell < @cells and @edge(cell) <= value
    decreases @cells - cell

    cell += 1
  }

  cell
}

// A span's interval covers that of each cell in it, however the edges were rounded.
pub proof fn span_covers_cell(scale: Scale, span: Span, cell: Cell) {
  require span.has(cell)

  spec outer = scale.interval_of(span)
  spec inner = scale.interval_of(Span { first: cell, last: cell })

  claim outer.low <= inner.low <= inner.high <= outer.high

  edges_rise(scale, span.first, cell)
  edges_rise(scale, cell + 1, span.last + 1)
}

proof fn edges_rise(scale: Scale, a: Int, b: Int) {
  require 0 <= a <= b <= 1 << 40

  claim scale.edge(a) <= scale.edge(b)

  prove 0.0 <= F64(a) <= F64(b)
  prove 0.0 <= F64(a) * scale.cell_size <= F64(b) * scale.cell_size
  prove scale.low + F64(a) * scale.cell_size <= scale.low + F64(b) * scale.cell_size
}
