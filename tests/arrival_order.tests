// A single sensor's packets may be lost, repeated and reordered. scan_model.tests does the same to
// a scan's.

import oneway { Link, Reading, Receiver, Settings }
import random
import ./support/ends { Side }
import ./support/fixtures { Budget, Percent, batches_of_four, ranges, temperatures }
import ./support/helpers { flipped, interval_of, packet_on, receiver_of }

type BatchNumber = u64 where it <= 2

type Event =
  | arrives(BatchNumber, Side)
  | arrives_damaged(BatchNumber, Side, u8)
  | forget_before(BatchNumber)

fn values_of(batch: u64) -> List<F64> { temperatures.map(value => value / F64(batch + 1)) }

fn packet_of(link: Link, batch: u64, side: Side) -> List<u8> {
  packet_on(side, link.encode(batch, values_of(batch)))
}

test "readings depend only on which packets have arrived, and never get wider" (
  events: List<Event>,
) {
  link = Link(batches_of_four)
  var receiver = Receiver(link), arrived = Set<(u64, Side)>(), first_kept = u64(0)
  for event in events {
    before = copy receiver
    match event {
      :arrives(batch, side) if batch < first_kept => {
        expect receiver.receive(packet_of(link, batch, side)) fails :too_late(_)
      }
      :arrives(batch, side) => {
        expect receiver.receive(packet_of(link, batch, side)) == batch
        _ = arrived.add((batch, side))
      }
      :arrives_damaged(batch, side, bit) => {
        expect receiver.receive(flipped(packet_of(link, batch, side), bit)) fails :damaged
      }
      :forget_before(batch) => {
        receiver.forget_before(batch)
        first_kept = max(first_kept, batch)
      }
    }

    for batch in first_kept..=2 {
      sides = Side.all.filter(side => arrived.has((batch, side)))
      once_each = receiver_of(link, sides.map(side => packet_of(link, batch, side)))
      expect receiver.readings(batch) == once_each.readings(batch)
      for i, reading in receiver.readings(batch) {
        expect match reading {
          :missing => sides.size == 0
          :rough(interval) => sides.size == 1 and interval.has(values_of(batch)[i])
          :fine(interval) => sides.size == 2 and interval.has(values_of(batch)[i])
          :below(_) | :above(_) | :not_a_number => false
        }

        if before.readings(batch)[i].interval() is some(earlier) {
          expect earlier.has(interval_of(reading).low) and earlier.has(interval_of(reading).high)
        }
      }
    }
  }
}

type SmallBatchSize = Int where 1 <= it <= 40

// About half are inside the range.
fn mixed_values(settings: Settings, edit rng: random.Rng) -> List<F64> {
  Settings { low, high, .. } = settings
  unusual = [low, high, low.nextafter(-F64.infinity()), F64.infinity(), F64.nan()]
  List.filled_by(settings.batch_size, _ => match rng.below(4) {
    0 => unusual[rng.below(unusual.size)]
    1 => F64.from_bits(rng.next())
    else => low + (high - low) * rng.float()
  })
}

// Whether it's the right kind of reading for a value and that many packets, and is true.
fn is_right(reading: Reading, value: F64, settings: Settings, packet_count: Int) -> Bool {
  is_in_range = settings.low <= value <= settings.high
  match reading {
    :missing => packet_count == 0
    :rough(interval) => packet_count == 1 and is_in_range and interval.low <= value <= interval.high
    :fine(interval) => packet_count == 2 and is_in_range and interval.low <= value <= interval.high
    :below(limit) => packet_count > 0 and limit == settings.low and value < limit
    :above(limit) => packet_count > 0 and limit == settings.high and value > limit
    :not_a_number => packet_count > 0 and value.is_nan()
  }
}

test "with any settings, batch numbers and values, order and duplicates make no difference" (
  bit_budget: Budget,
  loss: Percent,
  batch_size: SmallBatchSize,
  stream: u32,
  batches: Set<u64>,
  seed: u64,
) {
  var rng = random.new(seed)
  (low, high) = ranges[rng.below(ranges.size)]
  settings = Settings {
    low,
    high,
    bit_budget,
    expected_loss: F64(loss) / 100.0,
    batch_size,
    stream,
  }

  link = Link(settings)

  var sent = List<(u64, List<F64>, Int)>(), survivors = List<List<u8>>()
  for batch in batches {
    values = mixed_values(settings, edit rng)
    packets = link.encode(batch, values)
    kept = [packets.row, packets.column].filter(_ => rng.chance(0.7))
    sent.push((batch, values, kept.size))
    survivors.extend(kept)
  }

  var jumbled = survivors.flat_map(bytes => List.filled(1 + rng.below(3), bytes))
  rng.shuffle(edit jumbled)
  (orderly, disorderly) = (receiver_of(link, survivors), receiver_of(link, jumbled))
  for (batch, values, packet_count) in sent {
    readings = disorderly.readings(batch)
    expect readings == orderly.readings(batch) and readings.size == batch_size
    for i, reading in readings {
      expect is_right(reading, values[i], settings, packet_count)
      if reading is :rough(interval) | :fine(interval) {
        expect reading.estimate() is some(middle) and interval.low <= middle <= interval.high
      }
    }
  }
}
