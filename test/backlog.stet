// Checks that no call on a receiver slows down as it keeps more batches.

import oneway { Link, Receiver, Settings }

const small_backlog = 2000
const large_backlog = 1_000_000
const calls_per_round = 200
const rounds = 10

// Cache misses can cost a few times more. Visiting the whole backlog costs about 100 times more.
const allowed_slowdown = 20

// A round that's quicker than this is too few of the clock's ticks to compare.
const shortest_time = 10us

// The backlog has every second number from this one, which leaves room before it and inside it.
const oldest = 1_799_000_000_000

type Call =
  | receive_newest
  | receive_oldest
  | receive_between
  | receive_second_half
  | receive_duplicate
  | get_readings
  | forget_none
  | forget_one

// Makes the nth call of one kind.
fn perform(call: Call, n: u64, edit receiver: Receiver, link: Link, backlog: u64) {
  middle = oldest + backlog - rounds * calls_per_round + 2 * n
  match call {
    :receive_newest => _ = receiver.receive(link.encode(oldest + 2 * backlog + n, [1.0]).row)
    :receive_oldest => _ = receiver.receive(link.encode(oldest - 1 - n, [1.0]).row)
    :receive_between => _ = receiver.receive(link.encode(middle + 1, [1.0]).row)
    :receive_second_half => _ = receiver.receive(link.encode(middle, [1.0]).column)
    :receive_duplicate => _ = receiver.receive(link.encode(middle, [1.0]).row)
    :get_readings => if receiver.readings(middle)[0] is :missing { panic("a batch was lost") }
    :forget_none => receiver.forget_before(n)
    :forget_one => receiver.forget_before(oldest + 2 * n + 1)
  }
}

// Returns the time of the quickest round, since other programs can only make a round slower.
fn time_of(call: Call, link: Link, backlog: u64) -> Duration {
  var receiver = Receiver(link), quickest = 1h
  for i in 0..backlog { _ = receiver.receive(link.encode(oldest + 2 * i, [1.0]).row) }
  for round in 0..u64(rounds) {
    start = Clock.monotonic()
    for i in 0..u64(calls_per_round) {
      perform(call, round * calls_per_round + i, edit receiver, link, backlog)
    }

    quickest = min(quickest, Clock.monotonic() - start)
  }

  quickest
}

fn main() -> u8 {
  link = Link(Settings { low: 0.0, high: 9.0, bit_budget: 16, expected_loss: 0.01, batch_size: 1 })
  var code = u8(0)
  for call in Call.all {
    (small, large) = (time_of(call, link, small_backlog), time_of(call, link, large_backlog))
    Console.print("{call.name}: {small} with a small backlog, and {large} with a large one")
    if large > max(small, shortest_time) * allowed_slowdown {
      Log.line("{call.name} slows down as the backlog grows")
      code = 1
    }
  }

  code
}
