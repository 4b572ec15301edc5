// Runs one very large batch, and a long backlog of small ones, through the built package.

import oneway { Link, Reading, Receiver, Settings }
import random

fn check(readings: [Reading], values: [F64]) {
  if readings.size != values.size { panic("a batch has the wrong number of readings") }
  for i, reading in readings {
    interval = reading.interval() else panic("a reading has no interval")
    if not interval.has(values[i]) { panic("an interval doesn't contain its value") }
  }
}

fn one_large_batch(batch_size: Size) {
  var rng = random.new(1)
  values = List.filled_by(batch_size, _ => 1002.0 * rng.float() - 1.0)
  link = Link(Settings { low: 0.0, high: 1000.0, bit_budget: 64, expected_loss: 0.0, batch_size })
  packets = link.encode(u64.max_value(), values)
  var receiver = Receiver(link)
  check(receiver.readings(receiver.receive(packets.column)), values)
  check(receiver.readings(receiver.receive(packets.row)), values)
}

// The packets arrive newest first, and the batches are then read and forgotten one at a time.
fn long_backlog(batch_count: u64) {
  link =
    Link(Settings { low: 0.0, high: 1000.0, bit_budget: 16, expected_loss: 0.01, batch_size: 1 })
  var receiver = Receiver(link)
  for batch in reverse 0..batch_count {
    _ = receiver.receive(link.encode(batch, [F64(batch % 1000)]).row)
  }

  for batch in 0..batch_count {
    check(receiver.readings(batch), [F64(batch % 1000)])
    receiver.forget_before(batch + 1)
  }
}

fn main() {
  one_large_batch(5_000_000)
  long_backlog(200_000)
}
