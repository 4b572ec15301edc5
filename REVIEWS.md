# Reviews

## 2027-01-07, at b63d399
**No bug found.**

### What I tried
All but the search of every width went through the public calls, from programs that aren't committed.

- **Readings and their text.** 380,000 values on 32,000 links, with every budget, losses from 0 to 1,
  and ranges from a few floats wide to the largest. They included cells' edges, the floats beside
  those, infinities and NaN. I checked the intervals, estimates and texts from the row, the column and
  both against exact fractions, with 0 to 9 decimals.
- **Scans.** 2,500 of them, with odd names, mixed budgets, and packets that were lost, repeated,
  reordered, cut short, joined and damaged. Each channel read as on a link of its own. The framing and
  the checksums matched a version written from README.md's description.
- **Widths.** At 11,430 pairs of a budget and a loss, the width differs from the earlier version's
  exactly where README.md says. Up to 28 bits, its error is within 0.13% of the best width's.
- **Size and time.** 65,535 channels take under 0.2 s from setup to text, in one part or in 65,535. A
  batch of 140 million readings takes 5 s. Five million scans, forgotten as they age, take 14 MB.
- **README.md's two examples** print what they say, from a new project.

### Gaps for the owner to decide
README.md or NOTES.md names each of these, so none counts as a bug. I saw each one, with 16 bits and
an expected loss of 0.01.

1. **Two scan links with different ranges can share a checksum, and then a wrong reading comes with no
   warning.** Both have one channel named `x`, and the same stream. The sender's range is 6.8 to 8.9,
   and the receiver's is 160 to 23000. A value of 7 is reported as `2321.1 to 2344.0`. It's rare: a
   search of 3.9 million round ranges found 249 such pairs. You've accepted this for a single sensor,
   whose example in NOTES.md still holds.
2. **A packet isn't authenticated, and may have any number.** One stray or forged packet numbered
   2⁶⁴ − 1 is accepted. If a program keeps its last 100 batches by calling `forget_before(batch - 100)`
   with what `receive` returns, real packets are then refused as too late until it makes a new receiver.
   README.md warns of forgery, but not of forgetting by a packet's number.
3. **With few decimals, `below` and `above` can name a number that's well inside the range.** With a
   range of 49.5 to 50.5 and no decimals, 49.4 is `below 50` and 50.6 is `above 50`. Both are true, but
   an operator could take them for normal readings. This is part of NOTES.md's open question.
4. **A reused batch number gives the old value.** With a range of 0 to 150, send 20 as batch 0, and then
   140 as batch 0, as after a restart. The second is refused as a conflict, and the batch still reads
   about 20. You've accepted this.

### What's called proved
The claims about an interval's size count cells in the table, and don't reach the ends that a user is
given. In a copy where every interval ran up to the top of the range, all 207 claims were still
proved. The tests do catch that slip.
