// Checks the table under "What a budget buys" in README.md against the links that it describes.

import oneway { Interval, Link, Settings }
import ./support/fixtures { sensor }
import ./support/helpers { each_way, interval_of, size_of }
import ./support/readme { readme_bytes }

data Row { expected_loss: F64, widest_rough: F64 }

fn table_rows() -> List<Row> {
  text = readme_bytes.utf8() else panic("it's text")
  lines = text.cut_text("| Rough interval, at most |\n|-|-|-|-|\n").1 else panic("it has the table")
  lines.cut_text("\n\n").0.lines().map(line => {
    cells = line.split('|').filter_map(cell => cell.trim().trim_suffix("%").to_float())
    [percent, _, _, widest_rough] = cells else panic("a row has four numbers")
    Row { expected_loss: percent / 100.0, widest_rough }
  })
}

fn link_of(expected_loss: F64, batch_size: Int) -> Link {
  Link(Settings { ..sensor, expected_loss, batch_size })
}

test "the table's last column allows for the rough intervals of a value of 100" {
  for (expected_loss, ends) in [
    (0.0001, "97.98387 to 101.33798"),
    (0.001, "98.40000 to 100.54286"),
  ] {
    Interval { low, high } = interval_of(each_way(link_of(expected_loss, 1), [100.0]).row[0])
    expect "{low.to_fixed(5)} to {high.to_fixed(5)}" == ends
  }

  expect table_rows().map(row => row.widest_rough) == [37.32, 3.36, 2.15, 1.05, 0.60]
}

test "each figure in the table's last column is its link's widest rough interval, rounded up" {
  row = each(table_rows())

  // These are 0.005 apart, and the smallest cell is 0.007 wide, so every cell has one.
  values = List.filled_by(30_001, i => F64(i) / 200.0)
  ways = each_way(link_of(row.expected_loss, values.size), values)
  sizes = (ways.row + ways.column).map(rough => size_of(rough))
  expect sizes.max() is some(widest) and row.widest_rough - 0.01 < widest <= row.widest_rough
}
