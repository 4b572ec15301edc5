# oneway
Sends measurements over a link where nothing can be requested again. Each value is rounded to a
cell in a banded table, and the cell's row and column travel in different packets. Either packet
gives a rough value, which covers at most a quarter of the range, and both give a fine one. Each comes
as an interval that contains the true value. A few extreme cases blunt that, as "Where it isn't
sharper" says.

Add it with `stet add PATH/TO/THIS/FOLDER plant/oneway`. A `Link` carries one sensor, as here, and a
`ScanLink` carries a whole plant's, as "Whole scans" shows.

```stet
import plant/oneway { Link, Receiver, Settings }

// Both ends need the same settings.
const boiler = Settings {
  low: 0.0,
  high: 150.0,
  bit_budget: 16,
  expected_loss: 0.01,
  batch_size: 3,
}

fn main() {
  // The sender turns batch 0 into two packets of bytes.
  packets = Link(boiler).encode(0, [81.3, 81.9, 82.4])

  var receiver = Receiver(Link(boiler))
  Console.print(receiver.readings(0)[0].text(2))  // missing
  for packet in [packets.column, packets.row] {
    batch = receiver.receive(packet) catch refusal {
      Log.line("skipped a packet: {refusal}")
      continue
    }

    // This prints 80.37 to 81.43 (rough), and then 81.27 to 81.43.
    Console.print(receiver.readings(batch)[0].text(2))
  }

  receiver.forget_before(1)  // Batches are kept until you say so.
}
```

demo/main.stet is a longer program, with a link that loses, repeats and reorders packets.

| Call | What it does |
|-|-|
| `Link(settings)` | Chooses the band's width. `band_width()` and `packet_size()` say what came of the settings. |
| `link.encode(batch, values)` | Returns the batch's `row` and `column` packets. It takes exactly `batch_size` values, so fill a short batch with NaN. |
| `receiver.receive(bytes)` | Takes in a packet, and returns its batch's number. It fails with a `Refusal` if the packet is damaged, is for other settings or another stream, conflicts with an earlier one, or is too late. |
| `receiver.readings(batch)` | Returns a `Reading` for each value: `:fine`, `:rough`, `:missing`, `:below` or `:above` the range, or `:not_a_number`. A reading has `interval()`, and `estimate()` for its middle. |
| `reading.text(decimals)` | Returns one short line, as "A reading as text" shows. |
| `receiver.forget_before(batch)` | Frees older batches. After that, their packets are refused and `readings` fails for them. It can't be undone, so see "Keeping only recent batches or scans". |
| `stream_of(bytes)` | Says which receiver a packet is for, if you give each link its own `stream` in its settings. It takes a scan's packets too. |

- **Send a batch's two packets apart,** in time or by route, so that one burst doesn't take both.
- **Never use a batch number twice** in a stream, even after a restart. The time makes a good one, so
  long as the clock isn't set back. A receiver can't always tell that a number was reused, since a
  number belongs to whichever batch is heard first. Another with that number is refused as a
  `:conflict`. But if both of the earlier batch's packets were lost, the later one takes its place with
  no warning, so a sender that restarts its count can put new values among your old ones.
- **Never forget by a packet's number.** One wrong number would shut out all the real packets.
- **Give a stream a new number when you change its settings.** A receiver with the old settings then
  always refuses the new packets, and doesn't have to rely on a checksum to notice.
- **Packets aren't authenticated.** A checksum catches accidents, but not forgery. The format is at
  the top of packet.stet.

## Whole scans
A scan has one value for each of 1 to 65,535 channels, and each channel has its own name, range and
budget. The channels are divided into parts, in order. A part takes as many as fit within
`packet_limit`, which is 32 bytes or more, and has a row packet and a column packet. So 200 channels
of 16 bits can go in two packets of 228 bytes.

```stet
import plant/oneway { Channel, ScanLink, ScanReceiver, ScanSettings }

// Both ends need the same settings.
const settings = ScanSettings {
  channels: [
    Channel { name: "boiler", low: 0.0, high: 150.0, bit_budget: 16 },
    Channel { name: "pressure", low: 0.0, high: 10.0, bit_budget: 13 },
    Channel { name: "frequency", low: 49.5, high: 50.5, bit_budget: 24 },
    Channel { name: "flow", low: -20.0, high: 500.0, bit_budget: 20 },
  ],
  expected_loss: 0.01,
  packet_limit: 32,  // This is so small that flow needs a second part.
}

fn main() {
  // The sender turns scan 7 into four packets: the two parts' rows, and then their columns.
  packets = ScanLink(settings).encode(7, [81.3, 6.2, 50.02, 310.0])

  // The first is lost.
  var receiver = ScanReceiver(ScanLink(settings))
  for packet in packets[1..] {
    _ = receiver.receive(packet) catch refusal { Log.line("skipped a packet: {refusal}") }
  }

  Console.print(receiver.readings(7)[0].text(2))      // 80.37 to 81.43 (rough)
  Console.print(receiver.reading(7, "flow").text(2))  // 309.91 to 310.04
  receiver.forget_before(8)
}
```

| Call | What it does |
|-|-|
| `ScanLink(settings)` | Chooses the tables and the parts. It fails with a `BadScanSetting`, which for a name, budget or range has the position of the first channel that's wrong, from 0. Names are compared exactly, and mustn't be empty or repeated. |
| `link.parts()` | Returns each part's channels, as their `names` and the `first_position`, and its `packet_size`. |
| `link.encode(scan, values)` | Takes one value for each channel, and returns every part's row and then every part's column. Send them in that order, and a burst no longer than the number of parts leaves nothing missing. |
| `receiver.receive(bytes)` | Takes in a packet, and returns its scan's number, or fails with a `Refusal`. |
| `receiver.readings(scan)` | Returns a `Reading` for each channel, in the list's order. |
| `receiver.reading(scan, name)` | Returns one channel's. It fails with `UnknownChannel` if none has that name. |
| `receiver.forget_before(scan)` | Frees older scans. After that, their packets are refused and asking for them fails. It can't be undone, so see "Keeping only recent batches or scans". |

- A channel's reading is exactly what a single sensor's link would give, with the same range, budget
  and expected loss. So the advice above, and what follows about budgets and sharpness, apply to it.
- If a number is reused, the scan that's heard first is kept, and every packet of the other is
  refused as a `:conflict`. So if all of the earlier scan's packets were lost, the later one takes its
  place with no warning.
- A packet is refused as `:other_settings` if its sender's list differs anywhere in names, order,
  ranges, tables or division into parts. Budgets, losses and limits that come to the same tables and
  parts work together.
- Each kind of receiver refuses the other kind's packets.

### A scan's packets
Numbers are little-endian, and each checksum is a CRC-32C. The framing comes to 28 bytes.

| Bytes | What they hold |
|-|-|
| 1 | The format's version, which is 2. A single sensor's is 1. |
| 1 | 0 for a row packet, or 1 for a column packet |
| 4 | The stream |
| 4 | The settings' checksum |
| 8 | The scan's number |
| 4 | The checksum of every part's packed rows, and then every part's packed columns |
| 2 | The part's number, from 0 |
| 1 or more | Each of the part's channels' index, in half its budget, rounded down. They're end to end, lowest bit first, and only the last byte is padded, with zeros. |
| 4 | The checksum of all the bytes before it |

The settings' checksum covers each part in turn: its number of channels (2 bytes), and then for each
channel, the size of its name (8), its name in UTF-8, its low end (8), the bits in its index (1), its
band's width (1) and its high end (8). The ends are IEEE 754 doubles, with −0 written as 0.

## Keeping only recent batches or scans
**Forgetting can't be undone, so the number to forget by mustn't come from a packet.** That includes
the number that `receive` returns. A receiver can't know that a number is wrong, so it accepts any that
you haven't forgotten. If a sender's clock is a year fast for one batch, and you forget by that batch's
number, every real packet is refused as `:too_late` for a year. Forgetting by a lower number afterward
changes nothing.

Forget by something that no packet can move, such as the receiving machine's own clock. The same lines
work for a `ScanReceiver`.

```stet
import plant/oneway { Link, Receiver, Settings }

const boiler = Settings {
  low: 0.0,
  high: 150.0,
  bit_budget: 16,
  expected_loss: 0.01,
  batch_size: 1,
}

// The sender numbers its batches by the time in seconds, and this keeps the last 100 seconds'
// worth.
fn receive_recent(edit receiver: Receiver, packet: [u8]) {
  // The number to forget by comes from this machine's clock, and never from a packet.
  if u64.of(Clock.now().seconds() - 100) is some(oldest) { receiver.forget_before(oldest) }
  _ = receiver.receive(packet) catch refusal { Log.line("skipped a packet: {refusal}") }
}

fn main() {
  link = Link(boiler)
  var receiver = Receiver(link)

  // The sender's clock is a year fast for one batch, and the next is still heard.
  now = u64(Clock.now().seconds())
  for batch in [now + 365 * 24 * 3600, now] {
    packets = link.encode(batch, [20.0])
    for packet in [packets.row, packets.column] { receive_recent(edit receiver, packet) }
  }

  Console.print(receiver.readings(now)[0].text(2))  // 19.87 to 20.02
}
```

- Keep enough to cover the link's delay and the gap between the two clocks. Your own clock has to be
  right, since one that jumps ahead forgets too much as well.
- A batch from the future is kept until your clock passes it, and holds on to its number until then.
- **If you've forgotten too much, a new receiver is the way to recover.** Make it from the same link,
  as in `receiver = Receiver(link)`. It starts empty, so first read what you need from the old one. The
  packets that were refused stay lost, unless you saved them.

## A reading as text
`reading.text(decimals)` words any reading, of a batch or a scan, for a log or a screen. It takes from
0 to 9 decimals, and fails with `BadDecimals` for any other count, whatever the reading is.

| Reading | With 2 decimals |
|-|-|
| `:fine` | `19.87 to 20.02` |
| `:rough` | `19.12 to 20.17 (rough)` |
| `:below` | `below 0.00` |
| `:above` | `above 150.00` |
| `:not_a_number` | `not a number` |
| `:missing` | `missing` |

- The numbers are the interval's ends, or the end of the range that the value passed. There's no name,
  unit, padding or line break.
- **They're rounded outward, so the text is still true of the value.** With no decimals, the fine
  reading above is `19 to 21`, and a value outside a range of 0.4 to 9.6 is `below 1` or `above 9`. A
  short decimal such as 0.1 is taken as you wrote it, though no float is exactly that.
- Each has exactly that many decimals, with no point for 0, and at least one digit before them. It has
  no exponent, plus sign or separators, and no minus sign if its digits are all zeros.

## What a budget buys
`bit_budget` is from 6 to 64 bits a reading, and each packet gets half. A packet also has 26 bytes
of framing. With 16 bits and a range of 0 to 150:

| Expected loss | Band's width | Fine interval | Rough interval, at most |
|-|-|-|-|
| 0 | 101 | 0.007 | 37.32 |
| 0.01% | 11 | 0.05 | 3.36 |
| 0.1% | 7 | 0.09 | 2.15 |
| 1% | 4 | 0.15 | 1.05 |
| 10% | 2 | 0.30 | 0.60 |

The last column is rounded up, and the one before it to the nearest. Sending an 8-bit value twice would
give 0.59, whether one copy arrived or both.

The expected loss is only a guess. However low it is, the band is kept narrow enough that a rough
interval has at most a quarter of the range's cells.

On one core of a Xeon server, bench/main.stet encodes a reading in about 12 ns, takes it in from a
packet in 2 ns, and decodes it in 4 ns.

## Links whose ends must upgrade together
The previous version let a rough interval cover more than a quarter of the range. These links have a
narrower band now, and blunter fine intervals. Until both ends have upgraded, their packets are
refused as `:other_settings`. The losses are rounded, so if yours is close to one, go by the width.

| `bit_budget` | `expected_loss` is below | That is, the earlier `band_width()` was over |
|-|-|-|
| 6 or 7 | 0.063492 | 2 |
| 8 or 9 | 0.0011341 | 5 |
| 10 or 11 | 7.1426e-5 | 12 |
| 12 or 13 | 4.6565e-6 | 24 |
| 14 or 15 | 2.3695e-7 | 50 |
| 16 or 17 | 1.3428e-8 | 101 |
| 18 or 19 | 8.6764e-10 | 204 |

Every other link, which includes all those of 20 bits or more, keeps its width, bytes and intervals.

## Where it isn't sharper
A fine interval is narrower than either rough one, and a rough one is at most a quarter of the range.
These are the exceptions, and the settings to avoid. The intervals still contain their values.

- **The range's first or last cell** may be alone in its row or its column. That packet's rough
  interval is then already as narrow as the fine one.
- **Cells near the size of the gaps between floats** have edges that round together, so a rough
  interval may equal the fine one, as on a range of 1e15 to 1e15 + 1. The quarter is counted in
  cells, so this rounding can also take an interval past it. Keep a cell at least 1e-14 times the
  size of the range's larger end.
- **Text with too few decimals** is blunter than its reading, since each end moves out to the next
  number that can be shown. A fine and a rough reading may then show the same numbers, and those may
  cover more than a quarter of the range.

## What's proved
These hold for every setting and every float, with rounding taken into account. They're about calls
that return, and say nothing of running out of memory.

**From `encode` to `readings`** (proved.stet). Encode any batch, and give a new receiver for the same
link its packets in any order, with any losses and duplicates. Mix in any other bytes, and forget
any older batches along the way. Then:
- Each of the batch's own packets is accepted, every time, however large the other packets' numbers.
- If neither arrived, its readings are missing. Otherwise each has an interval that contains its
  value, or is "not a number" if that was NaN.
- A value in range is rough if one arrived and fine if both did, and its interval is in the range.
- A value out of range is reported as below or above it, with the limit that it passed.
- The readings depend only on which of the two arrived.

Those rules suppose that no other packet passes for one of this batch's, by having its stream, number,
size and settings' checksum, and a good checksum of its own. A forgery could, as could a reused batch
number, very unlucky damage, or a sender whose different settings have the same checksum. It's proved
that these never do: a packet of another batch or stream, and one of the link's own that's cut short,
lengthened or changed in a single byte.

**For any bytes at all:**
- No packet widens an interval or makes a reading missing again. One that's refused changes no
  batch, and one that's accepted changes only its own.
- A packet is only accepted if its size, its stream and its settings' checksum are the receiver's, and
  it ends with the CRC-32C of all its other bytes.
- `stream_of` gives the stream of any packet that has a good checksum and a known format, and
  refuses all other bytes.
- Two packets are only combined if they have the same batch checksum, and `encode` computes that
  over every row and every column.
- A kept batch's readings are missing exactly when none of its packets has been accepted. Forgetting
  old batches drops them all, and leaves the newer ones alone.
- A batch's two descriptions give the same readings in either order, and a repeat changes nothing. If
  they conflict, they do so in either order, and the first to arrive is kept.
- No index, sum or shift in the package's own code can panic. That leaves out Stet's `sorted` library,
  in which a receiver stores its batches or scans.

**Settings:**
- Settings are refused unless the budget is from 6 to 64, the expected loss is from 0 to 1, and the
  batch size is from 1 to 2³² − 1. Those are always accepted with a range that lies within ±1e50 and
  is at least 1e-50 wide, and a `BadSetting` never names a setting that's within these limits.

**Sizes:**
- Each packet has exactly `packet_size()` bytes, and a reading's two indexes fit in the budget.
- Both packets together narrow a value in range to one of the table's cells.
- Either packet alone narrows it to at most a quarter of the cells, and to at most (width² + 1) / 2.
- One packet leaves more than one cell, so the second always rules some out. For a value in the first
  or last cell, that's only sure of one of the two packets.
- A rough or fine reading has an estimate, which is never below its interval.

These proofs count cells. That the interval you're given is no wider than those cells is only tested.

**Text** (reading.stet):
- Every reading can be shown with 0 to 9 decimals, without a panic, and any other count fails. That
  leaves out running out of stack in the `big` library, which the tests try on the most extreme floats.
- The text tells the kinds apart. It ends with ` (rough)`, starts with `below ` or `above `, or is
  `not a number` or `missing`, exactly when the reading is of that kind. A fine one's does none of those.

**Scans** (proved_scans.stet, scan_link.stet and scan_receiver.stet). Encode any scan, and give a new
receiver for the same link its packets, mixed with other bytes and with forgetting as above. Then:
- Each of the scan's own packets is accepted, every time, however large the other packets' numbers.
- A channel's reading depends only on its own value, and on which of its own part's two packets
  arrived. It's the very reading that a single sensor's link with that range, budget and loss gives,
  so what's proved above about a reading's interval holds for it.
- Asking by a channel's name gives the reading at its position, and any other name fails.

Those rules too suppose that no other packet passes for one of this scan's. These never do: a packet of
another scan or stream, a single sensor's, and one of the link's own that's cut short, lengthened or
changed in a single byte. No scan's packet passes for a batch either.

For any scan settings and any bytes:
- Each channel is in one part, each part takes as many as fit, and no packet is over the limit. The
  packets are every part's row, and then every part's column.
- A refused packet changes no scan. One that's accepted changes only its own part of its own scan,
  and widens no interval.
- Once a scan has been heard, a packet of any part that has its number and another scan checksum is
  refused. Forgetting old scans drops them all, and leaves the newer ones alone.
- Settings are refused unless the number of channels, the limit, the loss, the names and the budgets
  are as "Whole scans" and "Settings" say. Those are always accepted with ranges within the limits
  under "Settings". If a channel is blamed, that setting of it is outside these limits, and no
  earlier channel has a bad name, a bad budget or an empty range.

## What's only tested
- That an estimate is its interval's middle, and is never above it. The tests include ends that are
  adjacent floats, and ends near the largest float.
- That the numbers in a reading's text are rounded and written as described, so that the text is true
  of the value, and a second packet never widens it. They're compared with a plain version, on floats
  of every size.
- That an interval covers just its cells, and that cells are of equal size. So it's only tested that a
  fine interval is narrower than a rough one, and that a rough one is at most a quarter of the range.
- That no rough interval is wider than the table under "What a budget buys" says, in any cell.
- That the width is a good one. On small tables, its mean squared error is within 2% of that of the
  best width from 2 up that keeps to a quarter. No width that keeps to a quarter is ruled out.
- That damage to more than one byte is refused, that different settings have different checksums,
  and that two batches with one number do. The checksums have 32 bits, so about one random case in
  four billion would get through. NOTES.md has two ranges that do.
- That no call on a receiver slows down much as it keeps more batches or scans, up to a million.
- That the bands, bytes and intervals don't change from one version of this package to the next, for
  a sample of settings with an expected loss of up to 0.4. The links under "Links whose ends must
  upgrade together" are only held to this version. The proofs are about a single version.
- For scans: that the settings' checksum covers every name, range, table and part, that a scan's
  checksum covers all of its packets, and that the bytes are those under "A scan's packets". These
  checksums have 32 bits too, with the same odds.
- That `parts()` reports the parts that are used.
- That 10,000 channels are set up in under two seconds. The slowest case, with every budget and no
  loss expected, takes about 0.2 s.
- That a failure's message suits either kind of receiver, and has the right number or version.
- That "Keeping only recent batches or scans" has an example that keeps just the last 100 seconds,
  whatever numbers arrive.
- Which `Refusal` is given, and that ranges beyond the limits under "Settings" are accepted.
