# oneway
This package sends a plant's measurements over a one-way link, where a lost packet can never be
requested again. Each value travels in two packets. Either one gives a rough reading, which covers at
most a quarter of the sensor's range, and both together give a fine one. Rough or fine, a reading is an
interval that contains the true value. If neither packet arrives, the reading is missing. A few extreme
cases are blunter than that, as "Where it isn't sharper" says.

It works by dividing the range into small *cells*, which are laid out in a diagonal *band* of a table.
One packet has the row of the value's cell, and the other has its column. The package only makes and
reads the packets' bytes, so you carry them across the link yourself.

Add it to your project with `stet add PATH/TO/THIS/FOLDER plant/oneway`.

## Sending and receiving one sensor
Both ends make a `Link` from the same settings. These give the sensor's range, how many bits a reading
may take, the share of packets that you expect to lose, and how many values go together in a *batch*.
The sender gives each batch a number and encodes it, and the other end hands whatever arrives to a
`Receiver`.

```stet
import plant/oneway { Link, Receiver, Settings }

// Both ends need the same settings.
const boiler = Settings {
  low: 0.0,
  high: 150.0,
  bit_budget: 16,
  expected_loss: 0.01,
  batch_size: 3,
}

fn main() {
  // The sender turns batch 0 into two packets of bytes.
  packets = Link(boiler).encode(0, [81.3, 81.9, 82.4])

  var receiver = Receiver(Link(boiler))
  Console.print(receiver.readings(0)[0].text(2))  // missing
  for packet in [packets.column, packets.row] {
    batch = receiver.receive(packet) catch refusal {
      Log.line("skipped a packet: {refusal}")
      continue
    }

    // This prints 80.37 to 81.43 (rough), and then 81.27 to 81.43.
    Console.print(receiver.readings(batch)[0].text(2))
  }

  receiver.forget_before(1)  // Batches are kept until you say so.
}
```

A value outside the range is reported as below or above it, and a NaN as not a number. demo/main.stet
is a longer program, with a link that loses, repeats and reorders packets.

## Sending and receiving a whole plant
A `ScanLink` carries many sensors. Each is a *channel*, with its own name, range and budget, and a
*scan* has one value for each channel. The channels are divided in order into *parts*. A part takes as
many as fit within `packet_limit`, and has its own row packet and column packet. So 200 channels of 16
bits can go in two packets of 228 bytes.

```stet
import plant/oneway { Channel, ScanLink, ScanReceiver, ScanSettings }

// Both ends need the same settings.
const settings = ScanSettings {
  channels: [
    Channel { name: "boiler", low: 0.0, high: 150.0, bit_budget: 16 },
    Channel { name: "pressure", low: 0.0, high: 10.0, bit_budget: 13 },
    Channel { name: "frequency", low: 49.5, high: 50.5, bit_budget: 24 },
    Channel { name: "flow", low: -20.0, high: 500.0, bit_budget: 20 },
  ],
  expected_loss: 0.01,
  packet_limit: 32,  // This is so small that flow needs a second part.
}

fn main() {
  // The sender turns scan 7 into four packets: the two parts' rows, and then their columns.
  packets = ScanLink(settings).encode(7, [81.3, 6.2, 50.02, 310.0])

  // The first is lost.
  var receiver = ScanReceiver(ScanLink(settings))
  for packet in packets[1..] {
    _ = receiver.receive(packet) catch refusal { Log.line("skipped a packet: {refusal}") }
  }

  Console.print(receiver.readings(7)[0].text(2))      // 80.37 to 81.43 (rough)
  Console.print(receiver.reading(7, "flow").text(2))  // 309.91 to 310.04
  receiver.forget_before(8)
}
```

A channel's reading is exactly what a single sensor's link would give, with the same range, budget and
expected loss. So all that this page says about readings applies to it too.

## What to watch out for
- **Send a value's two packets apart,** in time or by route, so that one burst doesn't take both. If you
  send a scan's packets in the order that `encode` returns them, a burst no longer than the number of
  parts leaves nothing missing.
- **Never use a batch's or a scan's number twice** in a stream, even after a restart. The time makes a
  good one, so long as the clock isn't set back. A receiver can't always tell that a number was reused,
  since a number belongs to whichever batch or scan is heard first. Every packet of another with that
  number is refused as a `:conflict`. But if all of the earlier one's packets were lost, the later one
  takes its place with no warning, so a sender that restarts its count can put new values among your
  old ones.
- **Never forget by a packet's number.** One wrong number would shut out all the real packets. The next
  section shows a safe way.
- **Give each link its own `stream` in its settings, and a new one when you change them.** A receiver
  with the old settings then always refuses the new packets. Otherwise it relies on a 32-bit checksum
  to notice, and a few pairs of settings share one, which gives wrong readings with no warning.
- **Packets aren't authenticated.** A checksum catches accidents, but not forgery.

### Keeping only recent batches or scans
**Forgetting can't be undone, so the number to forget by mustn't come from a packet.** That includes
the number that `receive` returns. A receiver can't know that a number is wrong, so it accepts any that
you haven't forgotten. If a sender's clock is a year fast for one batch, and you forget by that batch's
number, every real packet is refused as `:too_late` for a year. Forgetting by a lower number afterward
changes nothing.

Forget by something that no packet can move, such as the receiving machine's own clock. The same lines
work for a `ScanReceiver`.

```stet
import plant/oneway { Link, Receiver, Settings }

const boiler = Settings {
  low: 0.0,
  high: 150.0,
  bit_budget: 16,
  expected_loss: 0.01,
  batch_size: 1,
}

// The sender numbers its batches by the time in seconds, and this keeps the last 100 seconds'
// worth.
fn receive_recent(edit receiver: Receiver, packet: [u8]) {
  // The number to forget by comes from this machine's clock, and never from a packet.
  if u64.of(Clock.now().seconds() - 100) is some(oldest) { receiver.forget_before(oldest) }
  _ = receiver.receive(packet) catch refusal { Log.line("skipped a packet: {refusal}") }
}

fn main() {
  link = Link(boiler)
  var receiver = Receiver(link)

  // The sender's clock is a year fast for one batch, and the next is still heard.
  now = u64(Clock.now().seconds())
  for batch in [now + 365 * 24 * 3600, now] {
    packets = link.encode(batch, [20.0])
    for packet in [packets.row, packets.column] { receive_recent(edit receiver, packet) }
  }

  Console.print(receiver.readings(now)[0].text(2))  // 19.87 to 20.02
}
```

- Keep enough to cover the link's delay and the gap between the two clocks. Your own clock has to be
  right, since one that jumps ahead forgets too much as well.
- A batch from the future is kept until your clock passes it, and holds on to its number until then.
- **If you've forgotten too much, a new receiver is the way to recover.** Make it from the same link,
  as in `receiver = Receiver(link)`. It starts empty, so first read what you need from the old one. The
  packets that were refused stay lost, unless you saved them.

### Where it isn't sharper
A fine interval is narrower than either rough one, and a rough one is at most a quarter of the range.
These are the exceptions, and the settings to avoid. The intervals still contain their values.

- **The range's first or last cell** may be alone in its row or its column. That packet's rough
  interval is then already as narrow as the fine one.
- **Cells near the size of the gaps between floats** have edges that round together, so a rough
  interval may equal the fine one, as on a range of 1e15 to 1e15 + 1. The quarter is counted in
  cells, so this rounding can also take an interval past it. Keep a cell at least 1e-14 times the
  size of the range's larger end.
- **Text with too few decimals** is blunter than its reading, since each end moves out to the next
  number that can be shown. A fine and a rough reading may then show the same numbers, and those may
  cover more than a quarter of the range.

## What's proved
These rules hold for every setting and every float, with rounding taken into account. They're about
calls that return, and say nothing of running out of memory.

**What you send is reported truly.** Encode any batch or scan, and give a new receiver for the same
link its packets in any order, with any losses and duplicates. Mix in any other bytes, and forget any
older batches or scans along the way.
- Each of its own packets is accepted, every time, however large the other packets' numbers.
- A reading depends only on its own value, and on which of that value's two packets arrived.
- If neither arrived, it's missing. Otherwise it has an interval that contains its value, or is "not a
  number" if that was NaN.
- A value in range is rough if one arrived and fine if both did, and its interval is in the range. A
  value out of range is reported as below or above it, with the limit that it passed.
- A channel has the very reading that a single sensor's link with its range, budget and loss gives.
  Asking by its name gives the reading at its position, and any other name fails.

Those rules suppose that no other packet passes for one of its own, by having its stream, number, size
and settings' checksum, and a good checksum of its own. A forgery could, as could a reused number, very
unlucky damage, or a sender whose different settings have the same checksum. It's proved that these
never do: a packet with another number or stream, one from the other kind of link, and one of the
link's own that's cut short, lengthened or changed in a single byte.

**A receiver keeps these rules whatever bytes arrive.**
- No packet widens an interval or makes a reading missing again. One that's refused changes nothing,
  and one that's accepted changes only its own batch, or its own part of its own scan.
- A packet is only accepted if its size, its stream and its settings' checksum are the receiver's, and
  it ends with the CRC-32C of all its other bytes.
- Packets with one number are only combined if they have the same checksum of their content, even if
  they're for different parts. For a batch, `encode` computes that over every row and every column.
- Forgetting old batches or scans drops them all, and leaves the newer ones alone.
- A kept batch's readings are missing exactly when none of its packets has been accepted.
- A batch's two packets give the same readings in either order, and a repeat changes nothing. If they
  conflict, they do so in either order, and the first to arrive is kept.
- `stream_of` gives the stream of any packet that has a good checksum and a known format, and
  refuses all other bytes.
- No index, sum or shift in the package's own code can panic. That leaves out Stet's `sorted` library,
  in which a receiver stores its batches or scans.

**Each packet narrows a value down.** These proofs count cells. That the interval you're given is no
wider than those cells is only tested.
- Both packets together narrow a value in range to one cell.
- Either packet alone narrows it to at most a quarter of the cells, and to at most (width² + 1) / 2,
  where the width is the band's.
- One packet leaves more than one cell, so the second always rules some out. For a value in the first
  or last cell, that's only sure of one of the two packets.
- A rough or fine reading has an estimate, which is never below its interval.

**Packets keep to their sizes.**
- A reading's row and column fit in its budget, and a batch's packet has exactly `packet_size()` bytes.
- Each channel is in one part, each part takes as many as fit, and no packet is over the limit. A scan's
  packets are every part's row, and then every part's column.

**Settings are checked.**
- They're refused if they break a limit in the table under "Settings". Otherwise they're always
  accepted if each range lies within ±1e50 and is at least 1e-50 wide.
- A failure never blames a setting that's within all these limits. If it blames a channel, no earlier
  channel has a bad name, a bad budget or an empty range.

**A reading's text tells its kind.**
- It ends with ` (rough)`, starts with `below ` or `above `, or is `not a number` or `missing`, exactly
  when the reading is of that kind. A fine one's does none of those.
- Every reading can be shown with 0 to 9 decimals, without a panic, and any other count fails. That
  leaves out running out of stack in the `big` library, which the tests try on the most extreme floats.

## What's only tested
- An interval covers just its cells, and cells are of equal size. So it's only tested that a fine
  interval is narrower than a rough one, and that a rough one is at most a quarter of the range.
- An estimate is its interval's middle, and is never above it. The tests include ends that are adjacent
  floats, and ends near the largest float.
- The numbers in a reading's text are rounded and written as described, so the text is true of the
  value, and a second packet never widens it. They're compared with a plain version, on floats of every
  size.
- No rough interval is wider than the table under "What a budget buys" says, in any cell.
- The band's width is a good one. On small tables, its mean squared error is within 2% of that of the
  best width from 2 up that keeps to a quarter. No width that keeps to a quarter is ruled out.
- Damage to more than one byte is refused, different settings have different checksums, and so do two
  batches or scans with one number. A scan link's checksum covers every name, range, table and part,
  and a scan's covers all of its packets. The checksums have 32 bits, so about one random case in four
  billion would get through. NOTES.md has two ranges that do.
- The bands, bytes and intervals don't change from one version of this package to the next, for a
  sample of settings with an expected loss of up to 0.4. The one exception is under "Links whose ends
  must upgrade together". The proofs are about a single version.
- A scan's bytes are those under "The packets' format", and `parts()` reports the parts that are used.
- No call on a receiver slows down much as it keeps more batches or scans, up to a million.
- A link of 10,000 channels is set up in under two seconds. The slowest case, with every budget and no
  loss expected, takes about 0.2 s.
- The right `Refusal` is given. A failure's message suits either kind of receiver, and has the right
  number or version.
- Some ranges beyond ±1e50, or narrower than 1e-50, are accepted too.
- The three examples above print what they say, and the third keeps just the last 100 seconds, whatever
  numbers arrive.

## Reference

### Settings
| Setting | Where it goes | Its limits |
|-|-|-|
| `low`, `high` | `Settings`, `Channel` | `low` is less than `high`. |
| `bit_budget` | `Settings`, `Channel` | It's from 6 to 64 bits a reading. |
| `expected_loss` | `Settings`, `ScanSettings` | It's from 0 to 1. |
| `stream` | `Settings`, `ScanSettings` | It's any `u32`, and is 0 if you leave it out. |
| `batch_size` | `Settings` | It's from 1 to 2³² − 1. |
| `channels` | `ScanSettings` | There are from 1 to 65,535. |
| `packet_limit` | `ScanSettings` | It's 32 bytes or more. |
| `name` | `Channel` | It isn't empty or repeated. Names are compared exactly. |

A packet is refused as `:other_settings` if its sender has another range, table or batch size, or a
list of channels that differs anywhere in names, order, ranges, tables or division into parts. Budgets,
losses and limits that come to the same tables and parts work together. Each kind of receiver refuses
the other kind's packets.

### Calls
| For one sensor | What it does |
|-|-|
| `Link(settings)` | Chooses the band's width, or fails with a `BadSetting`. `band_width()` and `packet_size()` say what came of the settings. |
| `link.encode(batch, values)` | Returns the batch's `row` and `column` packets. It takes exactly `batch_size` values, so fill a short batch with NaN. |
| `receiver.readings(batch)` | Returns a `Reading` for each value. |

| For a plant | What it does |
|-|-|
| `ScanLink(settings)` | Chooses the tables and the parts. It fails with a `BadScanSetting`, which for a name, budget or range has the position of the first channel that's wrong, from 0. |
| `link.parts()` | Returns each part's channels, as their `names` and the `first_position`, and its `packet_size`. |
| `link.encode(scan, values)` | Takes one value for each channel, and returns every part's row and then every part's column. |
| `receiver.readings(scan)` | Returns a `Reading` for each channel, in the list's order. |
| `receiver.reading(scan, name)` | Returns one channel's. It fails with `UnknownChannel` if none has that name. |

| For both | What it does |
|-|-|
| `receiver.receive(bytes)` | Takes in a packet, and returns its batch's or scan's number. It fails with a `Refusal` if the packet is damaged, is for other settings or another stream, has a version that it can't read, conflicts with an earlier one, or is too late. |
| `receiver.forget_before(number)` | Frees older batches or scans. After that, their packets are refused and asking for them fails with `Forgotten`. It can't be undone, so see "Keeping only recent batches or scans". |
| `stream_of(bytes)` | Says which receiver a packet is for, if each link has its own `stream`. |
| `reading.interval()` | Returns the interval that contains the value, or none if the reading is `:missing` or `:not_a_number`. |
| `reading.estimate()` | Returns the middle of a `:rough` or `:fine` reading's interval, and none for any other. |
| `reading.text(decimals)` | Returns one short line, as the next section shows. |

### A reading as text
`reading.text(decimals)` words any reading, of a batch or a scan, for a log or a screen. It takes from
0 to 9 decimals, and fails with `BadDecimals` for any other count, whatever the reading is.

| Reading | With 2 decimals |
|-|-|
| `:fine` | `19.87 to 20.02` |
| `:rough` | `19.12 to 20.17 (rough)` |
| `:below` | `below 0.00` |
| `:above` | `above 150.00` |
| `:not_a_number` | `not a number` |
| `:missing` | `missing` |

- The numbers are the interval's ends, or the end of the range that the value passed. There's no name,
  unit, padding or line break.
- **They're rounded outward, so the text is still true of the value.** With no decimals, the fine
  reading above is `19 to 21`, and a value outside a range of 0.4 to 9.6 is `below 1` or `above 9`. The
  two can even meet, as a range of 49.5 to 50.5 gives `below 50` and `above 50`.
- A short decimal such as 0.1 is taken as you wrote it, though no float is exactly that.
- Each number has exactly the decimals that you ask for, with no point for 0, and at least one digit
  before them. It has no exponent, plus sign or separators, and no minus sign if its digits are all
  zeros.

### What a budget buys
Each packet gets half of a reading's budget. This is what 16 bits give on a range of 0 to 150.

| Expected loss | Band's width | Fine interval | Rough interval, at most |
|-|-|-|-|
| 0 | 101 | 0.007 | 37.32 |
| 0.01% | 11 | 0.05 | 3.36 |
| 0.1% | 7 | 0.09 | 2.15 |
| 1% | 4 | 0.15 | 1.05 |
| 10% | 2 | 0.30 | 0.60 |

The last column is rounded up, and the one before it to the nearest. Sending an 8-bit value twice would
give 0.59, whether one copy arrived or both.

The expected loss is only a guess. However low it is, the band is kept narrow enough that a rough
interval has at most a quarter of the range's cells.

On one core of a Xeon server, bench/main.stet encodes a reading in about 12 ns, takes it in from a
packet in 2 ns, and decodes it in 4 ns.

### Links whose ends must upgrade together
The versions of this package before commit 219dacf let a rough interval cover more than a quarter of
the range. You have one of those if `band_width()` is 253, and not 101, with 16 bits and an expected
loss of 0. The links below have a narrower band in every later version, and blunter fine intervals. If
only one of their ends has upgraded, their packets are refused as `:other_settings`. The losses are
rounded, so if yours is close to one, go by the width.

| `bit_budget` | `expected_loss` is below | That is, the earlier `band_width()` was over |
|-|-|-|
| 6 or 7 | 0.063492 | 2 |
| 8 or 9 | 0.0011341 | 5 |
| 10 or 11 | 7.1426e-5 | 12 |
| 12 or 13 | 4.6565e-6 | 24 |
| 14 or 15 | 2.3695e-7 | 50 |
| 16 or 17 | 1.3428e-8 | 101 |
| 18 or 19 | 8.6764e-10 | 204 |

Every other link, which includes all those of 20 bits or more, has the same width, bytes and intervals
on both sides of that change.

### The packets' format
Numbers are little-endian, and each checksum is a CRC-32C. The framing comes to 26 bytes for a batch,
and 28 for a part of a scan.

| Bytes | What they hold |
|-|-|
| 1 | The format's version, which is 1 for a batch and 2 for a scan |
| 1 | 0 for a row packet, or 1 for a column packet |
| 4 | The stream |
| 4 | The settings' checksum |
| 8 | The batch's or the scan's number |
| 4 | The content's checksum, which covers a batch's packed rows and then its packed columns, or every part's packed rows and then every part's packed columns |
| 2, only for a scan | The part's number, from 0 |
| 1 or more | The row or the column of each value in the batch or the part, in half its budget, rounded down. They're packed end to end, lowest bit first, and only the last byte is padded, with zeros. |
| 4 | The checksum of all the bytes before it |

A single sensor's settings' checksum covers its low end (8 bytes), its high end (8), the bits in a row
or a column (1), its band's width (1) and the batch size (4).

A plant's covers each part in turn: its number of channels (2 bytes), and then for each channel, the
size of its name (8), its name in UTF-8, its low end (8), the bits in a row or a column (1), its band's
width (1) and its high end (8). In both, the ends are IEEE 754 doubles, with −0 written as 0.
