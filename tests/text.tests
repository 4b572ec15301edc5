// Sends values over a link, and checks the text of the readings that come out.

import oneway { BadDecimals, Channel, Interval, Link, Reading, ScanLink, ScanSettings, Settings }
import random
import ./support/fixtures { sensor }
import ./support/helpers { each_way, interval_of, scan_receiver_of }

fn link_for(low: F64, high: F64, bit_budget: Int = 16) -> Link {
  Link(Settings { ..sensor, low, high, bit_budget })
}

test "a value in range is shown as missing, rough or fine" {
  link = Link(sensor)
  ways = each_way(link, [20.0])
  expect ways.neither[0].text(2) == "missing"
  expect ways.row[0].text(2) == "19.12 to 20.17 (rough)"
  expect ways.column[0].text(2) == "19.42 to 20.47 (rough)"
  expect ways.both[0].text(2) == "19.87 to 20.02"
  expect ways.both[0].text(9) == "19.870517928 to 20.019920319"
  expect each_way(link, [100.0]).both[0].text(2) == "99.95 to 100.10"
  expect each_way(link, [100.0]).both[0].text(3) == "99.950 to 100.100"
}

test "a value that's out of range, or not a number, is shown as such from either packet" {
  (value, with_two, with_none) = each(
    (-1.0, "below 0.00", "below 0"),
    (151.0, "above 150.00", "above 150"),
    (F64.nan(), "not a number", "not a number"),
  )

  ways = each_way(Link(sensor), [value])
  for reading in [ways.row[0], ways.column[0], ways.both[0]] {
    expect reading.text(2) == with_two and reading.text(0) == with_none
  }
}

test "a range's limits are rounded so that the text stays true, even if they then meet" {
  frequency = link_for(49.5, 50.5)
  expect each_way(frequency, [49.4]).both[0].text(0) == "below 50"
  expect each_way(frequency, [50.6]).both[0].text(0) == "above 50"
}

test "a scan's readings are shown alike by position and by name" {
  settings = ScanSettings {
    channels: [
      Channel { name: "pressure", low: 0.0, high: 10.0, bit_budget: 13 },
      Channel { name: "flow", low: -20.0, high: 500.0, bit_budget: 20 },
    ],
    expected_loss: 0.01,
    packet_limit: 1400,
  }

  receiver = scan_receiver_of(settings, ScanLink(settings).encode(0, [6.2, -0.2]))
  expect receiver.readings(0).map(reading => reading.text(3))
    == ["6.186 to 6.229", "-0.226 to -0.098"]
  expect receiver.reading(0, "pressure").text(3) == "6.186 to 6.229"
  expect receiver.reading(0, "flow").text(3) == "-0.226 to -0.098"
}

test "a range's end is shown as it was written" {
  expect each_way(link_for(0.1, 0.7), [0.0]).both[0].text(2) == "below 0.10"
  expect each_way(link_for(0.1, 0.7), [1.0]).both[0].text(2) == "above 0.70"
  expect each_way(link_for(0.3, 1.1), [0.3]).both[0].text(2) == "0.30 to 0.31"
  expect each_way(link_for(0.3, 1.1), [1.1]).both[0].text(2) == "1.09 to 1.10"
  expect each_way(link_for(-5.0, -0.0), [1.0]).both[0].text(1) == "above 0.0"
  expect each_way(link_for(0.0, 1e21), [F64.infinity()]).both[0].text(1)
    == "above 1000000000000000000000.0"
}

test "a count of decimals outside 0 to 9 fails, whatever the reading is" {
  decimals = each(-1, 10, Int.min_value(), Int.max_value())
  ways = each_way(Link(sensor), [each(20.0, -1.0, 151.0, F64.nan())])
  for reading in [ways.neither[0], ways.row[0], ways.both[0]] {
    expect reading.text(decimals) fails BadDecimals { found } and found == decimals
  }
}

// Rounded to the nearest, these would be "20 to 20", "below 0" and "above 10".
test "rounding doesn't leave the value out" {
  expect each_way(Link(sensor), [20.01]).both[0].text(0) == "19 to 21"
  expect each_way(link_for(0.4, 9.6), [0.3]).both[0].text(0) == "below 1"
  expect each_way(link_for(0.4, 9.6), [9.7]).both[0].text(0) == "above 9"
}

fn number_in(text: Str) -> F64 { text.to_float() else panic("it isn't a number") }

// What someone who has only the text would take it to mean.
fn read_back(text: Str) -> Reading {
  match text.split(' ').list() {
    [low, "to", high] => :fine(Interval { low: number_in(low), high: number_in(high) })
    [low, "to", high, "(rough)"] => :rough(Interval { low: number_in(low), high: number_in(high) })
    ["below", limit] => :below(number_in(limit))
    ["above", limit] => :above(number_in(limit))
    ["not", "a", "number"] => :not_a_number
    ["missing"] => :missing
    else => panic("it isn't a reading")
  }
}

// Each text has its reading's kind and is true of the value, and a second packet doesn't widen it.
fn is_shown_truly(link: Link, value: F64, decimals: Int) -> Bool {
  ways = each_way(link, [value])
  both = read_back(ways.both[0].text(decimals))
  [ways.row[0], ways.column[0]].all(alone => match (alone, read_back(alone.text(decimals)), both) {
    (:rough(_), :rough(outer), :fine(inner)) =>
      outer.low <= inner.low <= value <= inner.high <= outer.high
    (:below(_), :below(first), :below(second)) => value < first and first == second
    (:above(_), :above(first), :above(second)) => value > first and first == second
    (:not_a_number, :not_a_number, :not_a_number) => value.is_nan()
    else => false
  })
}

test "the text is true of the value, even at a cell's edge or on an extreme range" {
  (low, high) = each(
    (0.0, 150.0),
    (-40.1, 125.3),
    (0.3, 1.1),
    (-0.7, -0.0004),
    (-1e-290, 1e-290),
    (1e15, 1e15 + 1.0),
    (F64.min_value(), -1e300),
  )

  link = link_for(low, high, bit_budget: each(6, 16, 64))
  var rng = random.new(1)
  var values: List<F64> = [low, high, F64.nan(), F64.infinity()]
  values.extend([low.nextafter(-F64.infinity()), high.nextafter(F64.infinity())])
  for _ in 0..8 {
    value = low + (high - low) * rng.float()
    cell = interval_of(each_way(link, [value]).both[0])
    values.extend([value, cell.low, cell.high])
  }

  for value in values {
    for decimals in 0..=9 { expect is_shown_truly(link, value, decimals) }
  }
}
