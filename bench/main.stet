// Times each stage on 20 million random readings, in batches of 1,000.

import oneway { Link, Receiver, Settings }
import random

const batch_size = 1000
const batch_count = 20_000

// Enough different batches that the processor can't learn their branches.
const sample_count = 200

type Stage = encode | receive_row | rough_readings | receive_column | fine_readings

// Adds the time since the last lap to a stage's total.
type Stopwatch { last: MonotonicTime, totals: List<Duration> }

fn Stopwatch.lap(edit self, stage: Stage) {
  now = Clock.monotonic()
  @totals[Int(stage)] += now - @last
  @last = now
}

fn time_stages(link: Link, samples: [List<F64>]) {
  var receiver = Receiver(link), sum = 0.0
  var stopwatch = Stopwatch { last: Clock.monotonic(), totals: Stage.all.map(_ => 0s) }
  for batch in 0..u64(batch_count) {
    packets = link.encode(batch, samples[Int(batch) % sample_count])
    stopwatch.lap(:encode)
    _ = receiver.receive(packets.row)
    stopwatch.lap(:receive_row)
    sum += receiver.readings(batch)[0].estimate() else panic("the row arrived")
    stopwatch.lap(:rough_readings)
    _ = receiver.receive(packets.column)
    stopwatch.lap(:receive_column)
    sum += receiver.readings(batch)[0].estimate() else panic("both arrived")
    receiver.forget_before(batch + 1)
    stopwatch.lap(:fine_readings)
  }

  for stage in Stage.all {
    nanoseconds = stopwatch.totals[Int(stage)].float_seconds() * 1e9 / F64(batch_size * batch_count)
    Console.print("  {stage.name.pad_end(16)}{nanoseconds.to_fixed(2)} ns a reading")
  }

  Console.print("  the sampled readings add up to {sum.to_fixed(1)}")
}

fn main() {
  var rng = random.new(1)
  samples = List.filled_by(sample_count, _ => List.filled_by(batch_size, _ => 150.0 * rng.float()))
  for (bit_budget, expected_loss) in [(16, 0.01), (22, 0.1), (64, 0.0)] {
    start = Clock.monotonic()
    link = Link(Settings { low: 0.0, high: 150.0, bit_budget, expected_loss, batch_size })
    Console.print(
      "{bit_budget} bits and a width of {link.band_width()}, set up in {Clock.monotonic() - start}"
    )
    time_stages(link, samples)
  }
}
