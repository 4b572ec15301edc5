# oneway
Sends measurements over a link where nothing can be requested again. Each value is rounded to a
cell in a banded table, and the cell's row and column travel in different packets. Either packet
gives a rough value, and both give a fine one. Each comes as an interval that contains the true value.

Add it with `stet add PATH/TO/THIS/FOLDER plant/oneway`.

```stet
import plant/oneway { Link, Receiver, Settings }

// Both ends need the same settings.
const boiler = Settings { low: 0.0, high: 150.0, bit_budget: 16, expected_loss: 0.01, batch_size: 3 }

fn show(receiver: Receiver, batch: u64) {
  if receiver.readings(batch)[0].interval() is some(interval) {
    Console.print("{interval.low.to_fixed(2)} to {interval.high.to_fixed(2)}")
  } else {
    Console.print("no value")
  }
}

fn main() {
  // The sender turns batch 0 into two packets of bytes.
  packets = Link(boiler).encode(0, [81.3, 81.9, 82.4])

  var receiver = Receiver(Link(boiler))
  show(receiver, 0)  // no value
  for packet in [packets.column, packets.row] {
    batch = receiver.receive(packet) catch refusal {
      Log.line("skipped a packet: {refusal}")
      continue
    }

    show(receiver, batch)  // 80.38 to 81.42, and then 81.27 to 81.42
  }

  receiver.forget_before(1)  // Batches are kept until you say so.
}
```

demo/main.stet is a longer program, with a link that loses, repeats and reorders packets.

| Call | What it does |
|-|-|
| `Link(settings)` | Chooses the band's width. `band_width()` and `packet_size()` say what came of the settings. |
| `link.encode(batch, values)` | Returns the batch's `row` and `column` packets. It takes exactly `batch_size` values, so fill a short batch with NaN. |
| `receiver.receive(bytes)` | Takes in a packet, and returns its batch's number. It fails with a `Refusal` if the packet is damaged, is for other settings or another stream, conflicts with an earlier one, or is too late. |
| `receiver.readings(batch)` | Returns a `Reading` for each value: `:fine`, `:rough`, `:missing`, `:below` or `:above` the range, or `:not_a_number`. A reading has `interval()`, and `estimate()` for its middle. |
| `receiver.forget_before(batch)` | Frees older batches. After that, their packets are refused and `readings` fails for them. |
| `stream_of(bytes)` | Says which receiver a packet is for, if you give each sensor its own `stream` in its settings. |

- **Send a batch's two packets apart,** in time or by route, so that one burst doesn't take both.
- **Never use a batch number twice** in a stream, even after a restart. The time makes a good one.
- **Packets aren't authenticated.** A checksum catches accidents, but not forgery. The format is at
  the top of packet.stet.

## What a budget buys
`bit_budget` is from 4 to 64 bits a reading, and each packet gets half. A packet also has 26 bytes
of framing. With 16 bits and a range of 0 to 150:

| Expected loss | Band's width | Fine interval | Rough interval, at most |
|-|-|-|-|
| 0.01% | 11 | 0.05 | 3.35 |
| 0.1% | 7 | 0.09 | 2.14 |
| 1% | 4 | 0.15 | 1.05 |
| 10% | 2 | 0.30 | 0.60 |

Sending an 8-bit value twice would give 0.59, whether one copy arrived or both.

On one core of a Xeon server, bench/main.stet encodes a reading in about 12 ns, takes it in from a
packet in 2 ns, and decodes it in 4 ns.

## What's proved
For every setting and every float, with rounding taken into account:
- A value's row, its column, and the two together each decode to an interval that contains it, or
  to "not a number" if it was NaN. For a value in range, one alone is rough and the pair is fine.
- A fine interval is one cell, and a rough one is at most (width² + 1) / 2 cells.
- No packet, whatever its bytes, widens an interval or makes a reading missing again. One that's
  refused changes no batch, and one that's accepted changes only its own.
- A batch's readings are missing exactly when none of its packets has been accepted. Forgetting old
  batches leaves the newer ones alone.
- Merging two descriptions of a batch gives the same result in either order, or is refused in both.
  Merging either of them again changes nothing (proved.stet).
- Each packet has exactly `packet_size()` bytes, and a reading's two indexes fit in the budget.
- No index, sum or shift in the package can panic.

## What's only tested
- That rows and columns get from `encode` to the receiver intact: packing, framing, and accepting
  every genuine packet. The first proof above needs this to hold from end to end.
- That damaged and stray packets are refused. The checksums have 32 bits, so about one in four
  billion of those that are damaged at random would get through.
- That a whole receiver ignores order and duplicates, on generated histories of arrivals.
- That cells are of equal size, and that the chosen width is a good one. On small tables, its mean
  squared error is within 2% of the best width's.
