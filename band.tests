// Draws the band one zigzag at a time, and returns its places in order.
fn walk(size: Int, width: Int) -> List<Place> {
  var diagonals = List<Int>(), places = List<Place>()
  for diagonal in 0..width {
    if diagonal % 2 == 0 { diagonals.push(diagonal) }
  }

  for diagonal in reverse 0..width {
    if diagonal % 2 == 1 { diagonals.push(diagonal) }
  }

  for start in 0..size {
    zigzag = diagonals.map(d => (start + (width - 1) / 2 - d / 2, start + (d + 1) / 2))
    if zigzag.any(((row, column)) => row >= size or column >= size) { break }
    for (row, column) in zigzag { places.push(Place { row: u32(row), column: u32(column) }) }
  }

  places
}

fn Band.row_of_cells(self, row: u32) -> List<Int> {
  List.filled_by(@size, column => @cell_at(row, u32(column)) else -1)
}

test "the table in the comment" {
  band = Band.new(6, 4)
  expect band.row_of_cells(0) == [-1, 1, 2, -1, -1, -1]
  expect band.row_of_cells(1) == [0, 3, 5, 6, -1, -1]
  expect band.row_of_cells(2) == [-1, 4, 7, 9, 10, -1]
  expect band.row_of_cells(3) == [-1, -1, 8, 11, 13, 14]
  expect band.row_of_cells(4) == [-1, -1, -1, 12, 15, -1]
  expect band.row_of_cells(5) == [-1, -1, -1, -1, -1, -1]
}

test "every small table agrees with one that's drawn in full" {
  for size in 3..=14 {
    for width in 2..=size {
      band = Band.new(size, width)
      places = walk(size, width)
      expect List.filled_by(band.cells, cell => band.place_of(cell)) == places
      for row in 0..=u32(size) {
        for column in 0..=u32(size) {
          expect band.cell_at(row, column) == places.find(Place { row, column })
        }
      }
    }
  }
}

test "away from the corners, a span runs from its line's first cell to its last" {
  for width in 2..=20 {
    band = Band.new(64, width)
    places = walk(64, width)
    for side in Side.all {
      indexes = places.map(place => if side == :row { place.row } else { place.column })
      span = band.span(side, 30)
      expect indexes.find(30) == span.first
      expect indexes.find_last_where(index => index == 30) == span.last
    }
  }
}

test "near the corners, a span has less than half a band's width of cells to spare" {
  for width in 2..=29 {
    band = Band.new(29, width)
    places = walk(29, width)
    for side in Side.all {
      indexes = places.map(place => place.index(side))
      for index in 0..u32(band.index_count(side)) {
        first = indexes.find(index) else panic("every line has a cell")
        last = indexes.find_last_where(other => other == index) else panic("it has a first")
        span = band.span(side, index)
        expect 0 <= 2 * ((span.last - span.first) - (last - first)) < width
      }
    }
  }
}

fn Band.widest_span(self) -> Int {
  var widest = 0
  for side in Side.all {
    for index in 0..u32(@index_count(side)) {
      span = @span(side, index)
      widest = max(widest, span.last - span.first + 1)
    }
  }

  widest
}

// Turning down a band that does keep to it would change a link that's in use.
test "a band keeps to a quarter exactly when its widest span does" {
  size = each(5, 13, 29, 61, 125, 253, 509, 1021)
  for width in 2..=min(size, max_width) {
    band = Band.new(size, width)
    expect band.keeps_to_quarter() == (4 * band.widest_span() <= band.cells)
  }
}

test "with 29 rows, a width of 12 keeps to a quarter and 13 doesn't" {
  (narrower, wider) = (Band.new(29, 12), Band.new(29, 13))
  expect (narrower.widest_span(), narrower.cells) == (67, 276) and narrower.keeps_to_quarter()
  expect (wider.widest_span(), wider.cells) == (85, 299) and not wider.keeps_to_quarter()
}

test "the ends of the largest table" {
  band = Band.new(max_size, max_width)
  for cell in [0, 1, band.cells - 2, band.cells - 1] {
    place = band.place_of(cell)
    expect band.cell_at(place.row, place.column) == cell
  }

  expect band.span(:row, 0).first == 0
  expect band.span(:column, 0xffff_ffff).last == band.cells - 1
}
