// Chooses the band's width. A wider band fits more cells in the same table, which sharpens a fine
// value, but it puts more cells in each row and column, which blurs a rough one.

import ./band { Band, Side, TableSize, max_width, min_width }

const max_samples = 32

// The chance that a packet is lost.
pub type Loss = F64 where 0.0 <= it <= 1.0

// Returns the band whose expected error is least, of those that keep a rough value to a quarter of
// the range. The loss is only a guess, so a rough value has to be useful even if none is expected.
pub fn best_band(size: TableSize, loss: Loss) -> Band {
  require size >= 5  // No band in a smaller table keeps to a quarter.

  claim result.size == size, result.keeps_to_quarter()

  var best = Band.new(size, min_width), least = expected_error(best, loss)
  for width in min_width + 1..=min(size, max_width) {
    band = Band.new(size, width)
    if not band.keeps_to_quarter() { continue }
    error = expected_error(band, loss)
    if error < least { (best, least) = (band, error) }

    // The error falls and then rises, with only small ripples, so no wider band will do better.
    if error > 2.0 * least { break }
  }

  best
}

// The search for a band can take milliseconds, so this does it once for each size of table.
pub type BandCache { pub readonly loss: Loss, found: Map<TableSize, Band> }
  claim every size, best in @found { size >= 5 and best == best_band(size, @loss) }
  claim every size, best in @found { best.size == size and best.keeps_to_quarter() }

pub fn BandCache.new(loss: Loss) -> BandCache { BandCache { loss, found: Map() } }

pub fn BandCache.best_for(edit self, size: TableSize) -> Band {
  require size >= 5

  claim identical(@loss, old @loss), result == best_band(size, @loss)
  claim result.size == size, result.keeps_to_quarter()

  loss = @loss
  @found.get_or_insert_by(size, () => best_band(size, loss))
}

// Returns the mean squared error of the readings that aren't missing, in a range of size 1. It
// supposes that values are spread evenly, and that packets are lost independently.
//
// A sender and a receiver have to choose the same width, so this uses only arithmetic that rounds
// alike on every machine.
fn expected_error(band: Band, loss: Loss) -> F64 {
  // Of the readings that aren't missing, this share has only its row, and as many only their
  // column.
  lone_share = loss / (1.0 + loss)
  between_cells = lone_share * (scatter(band, :row) + scatter(band, :column))
  within_cell = 1.0 / 12.0
  (within_cell + between_cells) / (F64(band.cells) * F64(band.cells))
}

// Returns the mean squared distance from a cell to the middle of its row's span, or its column's.
// Zigzags differ only near the corners, so an evenly spaced sample of them stands for them all.
fn scatter(band: Band, side: Side) -> F64 {
  zigzags = band.cells / band.width
  samples = min(zigzags, max_samples)
  var total = 0.0
  for sample in 0..samples {
    start = (2 * sample + 1) * zigzags / (2 * samples) * band.width
    for cell in start..start + band.width {
      span = band.span(side, band.place_of(cell).index(side))
      distance = F64(cell) - F64(span.first + span.last) / 2.0
      total += distance * distance
    }
  }

  total / F64(samples * band.width)
}
