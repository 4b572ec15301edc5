// Tries every cell with each way that packets can survive.
fn measured_error(band: Band, loss: F64) -> F64 {
  var total = 0.0
  for cell in 0..band.cells {
    total += (1.0 - loss) * (1.0 - loss) / 12.0
    for side in Side.all {
      span = band.span(side, band.place_of(cell).index(side))
      distance = F64(cell) - F64(span.first + span.last) / 2.0
      total += loss * (1.0 - loss) * (1.0 / 12.0 + distance * distance)
    }
  }

  total / F64(band.cells).powi(3)
}

test "no other width that keeps to a quarter does more than 2% better when every cell is tried" {
  for size in [5, 13, 29, 61] {
    for loss in [0.0, 0.00001, 0.0001, 0.001, 0.01, 0.05, 0.2, 0.5, 0.99] {
      chosen = measured_error(best_band(size, loss), loss)
      for width in 2..=size {
        other = Band.new(size, width)
        if other.keeps_to_quarter() { expect chosen <= 1.02 * measured_error(other, loss) }
      }
    }
  }
}

// README.md lists these, for the budgets from 6 to 18.
test "when no loss is expected, the band is the widest that keeps to a quarter" {
  sizes: List<TableSize> = [5, 13, 29, 61, 125, 253, 509]
  expect sizes.map(size => best_band(size, 0.0).width) == [2, 5, 12, 24, 50, 101, 204]
}

test "the band narrows as more packets are lost" {
  losses = [0.0, 0.000001, 0.0001, 0.01, 0.05, 0.2, 0.5, 1.0]
  expect losses.map(loss => best_band(4093, loss).width) == [255, 37, 12, 4, 2, 2, 2, 2]
}
