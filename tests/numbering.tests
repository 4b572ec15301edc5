// What a receiver of either kind does with the numbers of batches and scans.

import oneway { Link, Receiver, Settings }
import ./support/ends { Ends, Kind, Side }
import ./support/fixtures { batches_of_four, sensor, temperatures }
import ./support/helpers { receiver_of }

test "a restarted sender is heard under just the numbers that were never heard before" {
  var ends = Ends(each(Kind.all))
  for number in [u64(0), 2] {
    for bytes in ends.encode(number, 20.0) { expect ends.receive(bytes) == number }
  }

  for bytes in ends.encode(0, 140.0) { expect ends.receive(bytes) fails :conflict }
  for bytes in ends.encode(1, 140.0) { expect ends.receive(bytes) == 1 }
  for bytes in ends.encode(2, 140.0) { expect ends.receive(bytes) fails :conflict }
  expect ends.reading(0).text(2) == "19.87 to 20.02"
  expect ends.reading(1).text(2) == "139.99 to 140.14"
  expect ends.reading(2).text(2) == "19.87 to 20.02"
}

// These are few enough to be reused often.
const numbers: List<u64> = [0, 1, 2, 1_799_337_600, 1_830_873_600, u64.max_value()]

type Slot = Int where 0 <= it < 6

// The sender restarts twice, and each of its runs has a value of its own.
table Run | value: F64 {
  first   | 20.0
  second  | 140.0
  third   | 20.1
}

data Arrival { slot: Slot, run: Run, side: Side }

test "a number belongs to whichever is heard first" (kind: Kind, arrivals: List<Arrival>) {
  var ends = Ends(kind), owners = Map<u64, Run>(), heard = Set<(u64, Side)>()
  for arrival in arrivals {
    number = numbers[arrival.slot]
    bytes = ends.encode(number, arrival.run.value)[Int(arrival.side)]
    if owners.get_or_insert(number, arrival.run) == arrival.run {
      expect ends.receive(bytes) == number
      _ = heard.add((number, arrival.side))
    } else {
      expect ends.receive(bytes) fails :conflict
    }
  }

  for number in numbers {
    sides = Side.all.count(side => heard.has((number, side)))
    expect match (ends.reading(number), owners.get(number)) {
      (:missing, none) => true
      (:rough(interval), some(owner)) => sides == 1 and interval.has(owner.value)
      (:fine(interval), some(owner)) => sides == 2 and interval.has(owner.value)
      else => false
    }
  }
}

const now = 1_799_337_600
const next_year = 1_830_873_600

test "a packet from the future doesn't shut out the real ones" {
  var ends = Ends(each(Kind.all))
  future = each(u64(next_year), u64.max_value())
  expect ends.receive(ends.encode(future, 20.0)[0]) == future
  ends.forget_before(now - 100)
  for bytes in ends.encode(now, 20.0) { expect ends.receive(bytes) == now }
  expect ends.reading(now).text(2) == "19.87 to 20.02"
}

test "forgetting can't be undone, but a new receiver hears the real packets" {
  kind = each(Kind.all)
  var ends = Ends(kind)
  expect ends.receive(ends.encode(next_year, 20.0)[0]) == next_year
  ends.forget_before(next_year - 100)
  ends.forget_before(now - 100)
  real = ends.encode(now, 20.0)
  for bytes in real {
    expect ends.receive(bytes) fails refusal and refusal == :too_late(now)
  }

  ends = Ends(kind)
  for bytes in real { expect ends.receive(bytes) == now }
  expect ends.reading(now).text(2) == "19.87 to 20.02"
}

type Step = arrives(u64) | forgets_before(u64)

test "whatever numbers arrive, only what I ask to forget is refused or lost" (
  kind: Kind,
  steps: List<Step>,
) {
  var ends = Ends(kind), first_kept = u64(0), heard = Set<u64>()
  for step in steps {
    match step {
      :arrives(number) if number < first_kept => {
        expect ends.receive(ends.encode(number, 20.0)[0]) fails :too_late(_)
      }
      :arrives(number) => {
        expect ends.receive(ends.encode(number, 20.0)[0]) == number
        _ = heard.add(number)
      }
      :forgets_before(number) => {
        ends.forget_before(number)
        first_kept = max(first_kept, number)
      }
    }

    for number in heard {
      if number >= first_kept {
        expect ends.reading(number).text(2) == "19.12 to 20.17 (rough)"
      }
    }
  }
}

test "a batch is accepted however far it is from those that were forgotten" {
  link = Link(batches_of_four)
  first_kept = each(u64(0), 5, 1_799_000_000_000)
  var receiver = Receiver(link)
  receiver.forget_before(first_kept)
  for batch in List.filled_by(64, bit => first_kept + (u64(1) << bit)) + [u64.max_value()] {
    packets = link.encode(batch, temperatures)
    expect receiver.readings(batch)[0] is :missing
    expect receiver.receive(packets.column) == batch and receiver.receive(packets.row) == batch
    expect receiver.readings(batch)[0] is :fine(interval) and interval.has(temperatures[0])
  }
}

test "the largest number is still heard when all those before it are forgotten" {
  var ends = Ends(each(Kind.all))
  last = u64.max_value()
  ends.forget_before(last)
  for bytes in ends.encode(last, 20.0) { expect ends.receive(bytes) == last }
  expect ends.reading(last).text(2) == "19.87 to 20.02"
  for bytes in ends.encode(last - 1, 20.0) {
    expect ends.receive(bytes) fails :too_late(found) and found == last - 1
  }
}

test "halves of two batches with one number aren't combined" {
  link = Link(batches_of_four)
  var receiver = receiver_of(link, [link.encode(0, temperatures).row])
  before = receiver.readings(0)

  // The values are so close that their rows and columns would fit together.
  restarted = link.encode(0, [81.45, 0.0, 150.0, 42.42])
  expect receiver.receive(restarted.column) fails :conflict
  expect receiver.readings(0) == before
}

// The sensor's row and column for a value. Each is the one byte after its packet's header.
fn place_of(value: F64) -> (u8, u8) {
  packets = Link(sensor).encode(0, [value])
  (packets.row[22], packets.column[22])
}

test "two long batches with one number are told apart, wherever their one difference is" {
  link = Link(Settings { ..sensor, batch_size: 300 })
  var values = List.filled(300, 81.3)
  first = link.encode(0, values)

  // One neighbor differs only in its row, and the other only in its column.
  expect place_of(81.3) == (137, 136)
  expect place_of(81.15) == (136, 136)
  expect place_of(81.8) == (137, 137)
  for neighbor in [81.15, 81.8] {
    for i in 0..values.size {
      values[i] = neighbor
      second = link.encode(0, values)
      values[i] = 81.3
      for (kept, stray) in [(first.row, second.column), (first.column, second.row)] {
        var receiver = receiver_of(link, [kept])
        expect receiver.receive(stray) fails :conflict
      }
    }
  }
}
