// Checks that no call on a receiver slows down as it keeps more batches, or more scans.

import /tests/support/ends { Ends }
import /tests/support/fixtures { boiler }

const small_backlog = 2000
const large_backlog = 1_000_000
const calls_per_round = 200
const rounds = 10

// Cache misses can cost a few times more. Visiting the whole backlog costs about 100 times more.
const allowed_slowdown = 20

// A round that's quicker than this is too few of the clock's ticks to compare.
const shortest_time = 10us

// The backlog has every second number from this one, which leaves room before it and inside it.
const oldest = 1_799_000_000_000

type Call =
  | receive_newest
  | receive_oldest
  | receive_between
  | receive_second_half
  | receive_duplicate
  | get_readings
  | forget_none
  | forget_one

// A scan's reading is asked for by name too, so that both calls are timed.
fn is_missing(ends: Ends, number: u64) -> Bool {
  ends.reading(number) is :missing
    or (ends is :scans(_, receiver) and receiver.reading(number, boiler.name) is :missing)
}

// Makes the nth call of one kind.
fn perform(call: Call, n: u64, edit ends: Ends, backlog: u64) {
  middle = oldest + backlog - rounds * calls_per_round + 2 * n
  match call {
    :receive_newest => ends.send(oldest + 2 * backlog + n, 1.0, :row)
    :receive_oldest => ends.send(oldest - 1 - n, 1.0, :row)
    :receive_between => ends.send(middle + 1, 1.0, :row)
    :receive_second_half => ends.send(middle, 1.0, :column)
    :receive_duplicate => ends.send(middle, 1.0, :row)
    :get_readings => if is_missing(ends, middle) { panic("a batch was lost") }
    :forget_none => ends.forget_before(n)
    :forget_one => ends.forget_before(oldest + 2 * n + 1)
  }
}

// Returns the time of the quickest round, since other programs can only make a round slower.
fn time_of(call: Call, empty: Ends, backlog: u64) -> Duration {
  var ends = copy empty, quickest = 1h
  for i in 0..backlog { ends.send(oldest + 2 * i, 1.0, :row) }
  for round in 0..u64(rounds) {
    start = Clock.monotonic()
    for i in 0..u64(calls_per_round) {
      perform(call, round * calls_per_round + i, edit ends, backlog)
    }

    quickest = min(quickest, Clock.monotonic() - start)
  }

  quickest
}

fn keeps_up(kind: Str, empty: Ends) -> Bool {
  var is_fast = true
  for call in Call.all {
    (small, large) = (time_of(call, empty, small_backlog), time_of(call, empty, large_backlog))
    Console.print("{call.name}: {small} with a few {kind}, and {large} with many")
    if large > max(small, shortest_time) * allowed_slowdown {
      Log.line("{call.name} slows down as the backlog of {kind} grows")
      is_fast = false
    }
  }

  is_fast
}

fn main() -> u8 {
  batches_keep_up = keeps_up("batches", Ends(:batch))
  scans_keep_up = keeps_up("scans", Ends(:scan))
  if batches_keep_up and scans_keep_up { 0 } else { 1 }
}
