// What a receiver of either kind does with the numbers of batches and scans.

import ./support/ends { Ends, Kind, Side }

test "a restarted sender is heard under just the numbers that were never heard before" {
  var ends = Ends(each(Kind.all))
  for number in [u64(0), 2] {
    for bytes in ends.encode(number, 20.0) { expect ends.receive(bytes) == number }
  }

  for bytes in ends.encode(0, 140.0) { expect ends.receive(bytes) fails :conflict }
  for bytes in ends.encode(1, 140.0) { expect ends.receive(bytes) == 1 }
  for bytes in ends.encode(2, 140.0) { expect ends.receive(bytes) fails :conflict }
  expect ends.reading(0).text(2) == "19.87 to 20.02"
  expect ends.reading(1).text(2) == "139.99 to 140.14"
  expect ends.reading(2).text(2) == "19.87 to 20.02"
}

// These are few enough to be reused often.
const numbers: List<u64> = [0, 1, 2, 1_799_337_600, 1_830_873_600, u64.max_value()]

type Slot = Int where 0 <= it < 6

// The sender restarts twice, and each of its runs has a value of its own.
table Run | value: F64 {
  first   | 20.0
  second  | 140.0
  third   | 20.1
}

data Arrival { slot: Slot, run: Run, side: Side }

test "a number belongs to whichever is heard first" (kind: Kind, arrivals: List<Arrival>) {
  var ends = Ends(kind), owners = Map<u64, Run>(), heard = Set<(u64, Side)>()
  for arrival in arrivals {
    number = numbers[arrival.slot]
    bytes = ends.encode(number, arrival.run.value)[Int(arrival.side)]
    if owners.get_or_insert(number, arrival.run) == arrival.run {
      expect ends.receive(bytes) == number
      _ = heard.add((number, arrival.side))
    } else {
      expect ends.receive(bytes) fails :conflict
    }
  }

  for number in numbers {
    sides = Side.all.count(side => heard.has((number, side)))
    expect match (ends.reading(number), owners.get(number)) {
      (:missing, none) => true
      (:rough(interval), some(owner)) => sides == 1 and interval.has(owner.value)
      (:fine(interval), some(owner)) => sides == 2 and interval.has(owner.value)
      else => false
    }
  }
}

const now = 1_799_337_600
const next_year = 1_830_873_600

test "a packet from the future doesn't shut out the real ones" {
  var ends = Ends(each(Kind.all))
  future = each(u64(next_year), u64.max_value())
  expect ends.receive(ends.encode(future, 20.0)[0]) == future
  ends.forget_before(now - 100)
  for bytes in ends.encode(now, 20.0) { expect ends.receive(bytes) == now }
  expect ends.reading(now).text(2) == "19.87 to 20.02"
}

test "forgetting can't be undone, but a new receiver hears the real packets" {
  kind = each(Kind.all)
  var ends = Ends(kind)
  expect ends.receive(ends.encode(next_year, 20.0)[0]) == next_year
  ends.forget_before(next_year - 100)
  ends.forget_before(now - 100)
  real = ends.encode(now, 20.0)
  for bytes in real {
    expect ends.receive(bytes) fails refusal
      and refusal == :too_late(now)
      and "{refusal}" == "the packet's batch or scan, 1799337600, has been forgotten"
  }

  ends = Ends(kind)
  for bytes in real { expect ends.receive(bytes) == now }
  expect ends.reading(now).text(2) == "19.87 to 20.02"
}

type Step = arrives(u64) | forgets_before(u64)

test "whatever numbers arrive, only what I ask to forget is refused or lost" (
  kind: Kind,
  steps: List<Step>,
) {
  var ends = Ends(kind), first_kept = u64(0), heard = Set<u64>()
  for step in steps {
    match step {
      :arrives(number) if number < first_kept => {
        expect ends.receive(ends.encode(number, 20.0)[0]) fails :too_late(_)
      }
      :arrives(number) => {
        expect ends.receive(ends.encode(number, 20.0)[0]) == number
        _ = heard.add(number)
      }
      :forgets_before(number) => {
        ends.forget_before(number)
        first_kept = max(first_kept, number)
      }
    }

    for number in heard {
      if number >= first_kept {
        expect ends.reading(number).text(2) == "19.12 to 20.17 (rough)"
      }
    }
  }
}
