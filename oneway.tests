import codec
import random
import ./band { Place }
import ./tests/support/ends { Side }
import ./tests/support/helpers { flipped, interval_of, packet_on, receiver_of }
import ./tests/support/fixtures { Budget, Percent, batches_of_four, ranges, sensor, temperatures }

test "a reading is missing, then rough, then fine" {
  link = Link(batches_of_four)
  packets = link.encode(9, temperatures)
  var receiver = Receiver(link)
  expect receiver.readings(9) == [:missing, :missing, :missing, :missing]

  // There are 1,004 cells, and a row spans at most 7 of them.
  expect receiver.receive(packets.row) == 9
  expect receiver.readings(9)[0] is :rough(rough)
    and rough.has(81.3)
    and rough.high - rough.low < 1.05

  expect receiver.receive(packets.column) == 9
  expect receiver.readings(9)[0] is :fine(fine) and fine.has(81.3) and fine.high - fine.low < 0.15
  expect receiver.readings(8).all(reading => reading is :missing)
}

test "any float at all is reported truly" (value: F64) {
  link = Link(sensor)
  packets = link.encode(0, [value])
  arrivals: List<List<List<u8>>> = [[packets.row], [packets.column], [packets.row, packets.column]]
  for arrived in arrivals {
    reading = receiver_of(link, arrived).readings(0)[0]
    expect if value.is_nan() { reading is :not_a_number } else { interval_of(reading).has(value) }
  }
}

test "a batch is accepted however far it is from those that were forgotten" {
  link = Link(batches_of_four)
  first_kept = each(u64(0), 5, 1_799_000_000_000)
  var receiver = Receiver(link)
  receiver.forget_before(first_kept)
  for batch in List.filled_by(64, bit => first_kept + (u64(1) << bit)) + [u64.max_value()] {
    packets = link.encode(batch, temperatures)
    expect receiver.readings(batch)[0] is :missing
    expect receiver.receive(packets.column) == batch and receiver.receive(packets.row) == batch
    expect receiver.readings(batch)[0] is :fine(interval) and interval.has(temperatures[0])
  }
}

test "halves of two batches with one number aren't combined" {
  link = Link(batches_of_four)
  var receiver = receiver_of(link, [link.encode(0, temperatures).row])
  before = receiver.readings(0)

  // The values are so close that their rows and columns would fit together.
  restarted = link.encode(0, [81.45, 0.0, 150.0, 42.42])
  expect receiver.receive(restarted.column) fails :conflict
  expect receiver.readings(0) == before
}

test "two long batches with one number are told apart, wherever their one difference is" {
  link = Link(Settings { ..sensor, batch_size: 300 })
  var values = List.filled(300, 81.3)
  first = link.encode(0, values)

  // One neighbor differs only in its row, and the other only in its column.
  expect link.coder.encode(81.3) == Place { row: 137, column: 136 }
  expect link.coder.encode(81.15) == Place { row: 136, column: 136 }
  expect link.coder.encode(81.8) == Place { row: 137, column: 137 }
  for neighbor in [81.15, 81.8] {
    for i in 0..values.size {
      values[i] = neighbor
      second = link.encode(0, values)
      values[i] = 81.3
      for (kept, stray) in [(first.row, second.column), (first.column, second.row)] {
        var receiver = receiver_of(link, [kept])
        expect receiver.receive(stray) fails :conflict
      }
    }
  }
}

type BatchNumber = u64 where it <= 2

type Event =
  | arrives(BatchNumber, Side)
  | arrives_damaged(BatchNumber, Side, u8)
  | forget_before(BatchNumber)

fn values_of(batch: u64) -> List<F64> { temperatures.map(value => value / F64(batch + 1)) }

fn packet_of(link: Link, batch: u64, side: Side) -> List<u8> {
  packet_on(side, link.encode(batch, values_of(batch)))
}

test "readings depend only on which packets have arrived, and never get wider" (
  events: List<Event>,
) {
  link = Link(batches_of_four)
  var receiver = Receiver(link), arrived = Set<(u64, Side)>(), first_kept = u64(0)
  for event in events {
    before = copy receiver
    match event {
      :arrives(batch, side) if batch < first_kept => {
        expect receiver.receive(packet_of(link, batch, side)) fails :too_late(_)
      }
      :arrives(batch, side) => {
        expect receiver.receive(packet_of(link, batch, side)) == batch
        _ = arrived.add((batch, side))
      }
      :arrives_damaged(batch, side, bit) => {
        expect receiver.receive(flipped(packet_of(link, batch, side), bit)) fails :damaged
      }
      :forget_before(batch) => {
        receiver.forget_before(batch)
        first_kept = max(first_kept, batch)
      }
    }

    for batch in first_kept..=2 {
      sides = Side.all.filter(side => arrived.has((batch, side)))
      once_each = receiver_of(link, sides.map(side => packet_of(link, batch, side)))
      expect receiver.readings(batch) == once_each.readings(batch)
      for i, reading in receiver.readings(batch) {
        expect match reading {
          :missing => sides.size == 0
          :rough(interval) => sides.size == 1 and interval.has(values_of(batch)[i])
          :fine(interval) => sides.size == 2 and interval.has(values_of(batch)[i])
          :below(_) | :above(_) | :not_a_number => false
        }

        if before.readings(batch)[i].interval() is some(earlier) {
          expect earlier.has(interval_of(reading).low) and earlier.has(interval_of(reading).high)
        }
      }
    }
  }
}

type SmallBatchSize = Int where 1 <= it <= 40

// About half are inside the range.
fn mixed_values(settings: Settings, edit rng: random.Rng) -> List<F64> {
  Settings { low, high, .. } = settings
  unusual = [low, high, low.nextafter(-F64.infinity()), F64.infinity(), F64.nan()]
  List.filled_by(settings.batch_size, _ => match rng.below(4) {
    0 => unusual[rng.below(unusual.size)]
    1 => F64.from_bits(rng.next())
    else => low + (high - low) * rng.float()
  })
}

// Whether it's the right kind of reading for a value and that many packets, and is true.
fn is_right(reading: Reading, value: F64, settings: Settings, packet_count: Int) -> Bool {
  is_in_range = settings.low <= value <= settings.high
  match reading {
    :missing => packet_count == 0
    :rough(interval) => packet_count == 1 and is_in_range and interval.low <= value <= interval.high
    :fine(interval) => packet_count == 2 and is_in_range and interval.low <= value <= interval.high
    :below(limit) => packet_count > 0 and limit == settings.low and value < limit
    :above(limit) => packet_count > 0 and limit == settings.high and value > limit
    :not_a_number => packet_count > 0 and value.is_nan()
  }
}

test "with any settings, batch numbers and values, order and duplicates make no difference" (
  bit_budget: Budget,
  loss: Percent,
  batch_size: SmallBatchSize,
  stream: u32,
  batches: Set<u64>,
  seed: u64,
) {
  var rng = random.new(seed)
  (low, high) = ranges[rng.below(ranges.size)]
  settings = Settings {
    low,
    high,
    bit_budget,
    expected_loss: F64(loss) / 100.0,
    batch_size,
    stream,
  }

  link = Link(settings)

  var sent = List<(u64, List<F64>, Int)>(), survivors = List<List<u8>>()
  for batch in batches {
    values = mixed_values(settings, edit rng)
    packets = link.encode(batch, values)
    kept = [packets.row, packets.column].filter(_ => rng.chance(0.7))
    sent.push((batch, values, kept.size))
    survivors.extend(kept)
  }

  var jumbled = survivors.flat_map(bytes => List.filled(1 + rng.below(3), bytes))
  rng.shuffle(edit jumbled)
  (orderly, disorderly) = (receiver_of(link, survivors), receiver_of(link, jumbled))
  for (batch, values, packet_count) in sent {
    readings = disorderly.readings(batch)
    expect readings == orderly.readings(batch) and readings.size == batch_size
    for i, reading in readings {
      expect is_right(reading, values[i], settings, packet_count)
      if reading is :rough(interval) | :fine(interval) {
        expect reading.estimate() is some(middle) and interval.low <= middle <= interval.high
      }
    }
  }
}

test "a budget that has room for only one cell is refused" {
  expect Link(Settings { ..batches_of_four, bit_budget: each(4, 5) }) fails :bit_budget
}

test "a link that always kept to a quarter has the width and the bytes that it had" {
  for (bit_budget, expected_loss, width) in [(8, 0.01, 3), (16, 0.000001, 37), (20, 0.0, 255)] {
    expect Link(Settings { ..batches_of_four, bit_budget, expected_loss }).band_width() == width
  }

  row = Link(Settings { ..batches_of_four, batch_size: 3 }).encode(0, [81.3, 81.9, 82.4]).row
  expect codec.hex(row) == "0100000000004a367458000000000000000067cb672b898a8aa29aaa35"
}

test "a packet from an older sender whose band is too wide is refused" {
  bytes =
    codec.from_hex("010000000000801a1cd70000000000000000200b6f7699717f310d") else panic("it's hex")
  var receiver = Receiver(Link(Settings { ..sensor, expected_loss: 0.0 }))
  expect receiver.receive(bytes) fails :other_settings
  expect receiver.readings(0) == [:missing]
}

test "each failure says what went wrong" {
  expect "{Refusal.damaged}" == "the packet is damaged"
  expect "{Refusal.unknown_version(2)}"
    == "the packet has version 2 of the format, which can't be read here"
  expect "{Refusal.other_stream(7)}" == "the packet belongs to stream 7"
  expect "{Refusal.other_settings}" == "the packet's sender has different settings"
  expect "{Refusal.conflict}".contains("the same batch or scan number")
  expect "{Refusal.too_late(5)}" == "the packet's batch or scan, 5, has been forgotten"
  expect "{Forgotten { batch: 5 }}" == "batch or scan 5 has been forgotten"
  expect "{WrongBatchSize { expected: 3, found: 2 }}" == "a batch has 3 readings, but 2 were given"
  expect "{BadSetting.range}".starts_with("low must be less than high")
  expect "{BadSetting.bit_budget}" == "bit_budget must be from 6 to 64"
  expect "{BadSetting.expected_loss}" == "expected_loss must be from 0 to 1"
  expect "{BadSetting.batch_size}" == "batch_size must be from 1 to 4294967295"
}
