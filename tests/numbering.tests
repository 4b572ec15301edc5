// What a receiver of either kind does with the numbers of batches and scans.

import ./ends { Ends, Kind }

test "a restarted sender is heard under just the numbers that were never heard before" {
  var ends = Ends(each(Kind.all))
  for number in [u64(0), 2] {
    for bytes in ends.encode(number, 20.0) { expect ends.receive(bytes) == number }
  }

  for bytes in ends.encode(0, 140.0) { expect ends.receive(bytes) fails :conflict }
  for bytes in ends.encode(1, 140.0) { expect ends.receive(bytes) == 1 }
  for bytes in ends.encode(2, 140.0) { expect ends.receive(bytes) fails :conflict }
  expect ends.reading(0).text(2) == "19.87 to 20.02"
  expect ends.reading(1).text(2) == "139.99 to 140.14"
  expect ends.reading(2).text(2) == "19.87 to 20.02"
}

// These are few enough to be reused often.
const numbers: List<u64> = [0, 1, 2, 1_799_337_600, 1_830_873_600, u64.max_value()]

type Slot = Int where 0 <= it < 6
type Half = row | column

// The sender restarts twice, and each of its runs has a value of its own.
table Run | value: F64 {
  first   | 20.0
  second  | 140.0
  third   | 20.1
}

data Arrival { slot: Slot, run: Run, half: Half }

test "a number belongs to whichever is heard first" (kind: Kind, arrivals: List<Arrival>) {
  var ends = Ends(kind), owners = Map<u64, Run>(), heard = Set<(u64, Half)>()
  for arrival in arrivals {
    number = numbers[arrival.slot]
    bytes = ends.encode(number, arrival.run.value)[Int(arrival.half)]
    if owners.get_or_insert(number, arrival.run) == arrival.run {
      expect ends.receive(bytes) == number
      _ = heard.add((number, arrival.half))
    } else {
      expect ends.receive(bytes) fails :conflict
    }
  }

  for number in numbers {
    halves = Half.all.count(half => heard.has((number, half)))
    expect match (ends.reading(number), owners.get(number)) {
      (:missing, none) => true
      (:rough(interval), some(owner)) => halves == 1 and interval.has(owner.value)
      (:fine(interval), some(owner)) => halves == 2 and interval.has(owner.value)
      else => false
    }
  }
}
