// Checks that a receiver doesn't slow down as it keeps more batches.

import oneway { Link, Receiver, Settings }

const small_backlog = 2000
const large_backlog = 1_000_000
const calls_per_round = 200
const rounds = 10

// Cache misses can cost a few times more. Visiting the whole backlog costs hundreds of times more.
const allowed_slowdown = 20

// Returns the time of the quickest round, since other programs can only make a round slower.
fn time_forgetting(link: Link, backlog: u64) -> Duration {
  var receiver = Receiver(link), quickest = 1h
  for batch in 0..backlog { _ = receiver.receive(link.encode(batch, [1.0]).row) }
  for round in 0..u64(rounds) {
    start = Clock.monotonic()
    for i in 0..u64(calls_per_round) { receiver.forget_before(round * calls_per_round + i + 1) }
    quickest = min(quickest, Clock.monotonic() - start)
  }

  quickest
}

fn main() -> u8 {
  link = Link(Settings { low: 0.0, high: 9.0, bit_budget: 16, expected_loss: 0.01, batch_size: 1 })
  (small, large) = (time_forgetting(link, small_backlog), time_forgetting(link, large_backlog))
  if large <= small * allowed_slowdown { return 0 }
  Log.line("forgetting took {small} with a small backlog, but {large} with a large one")
  1
}
