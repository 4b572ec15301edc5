# Reviews

## 2027-01-07, at b63d399
**No bug found.**

### What I tried
All but the search of every width went through the public calls, from programs that aren't committed.

- **Readings and their text.** 380,000 values on 32,000 links, with every budget, losses from 0 to 1,
  and ranges from a few floats wide to the largest. They included cells' edges, the floats beside
  those, infinities and NaN. I checked the intervals, estimates and texts from the row, the column and
  both against exact fractions, with 0 to 9 decimals.
- **Scans.** 2,500 of them, with odd names, mixed budgets, and packets that were lost, repeated,
  reordered, cut short, joined and damaged. Each channel read as on a link of its own. The framing and
  the checksums matched a version written from README.md's description.
- **Widths.** At 11,430 pairs of a budget and a loss, the width differs from the earlier version's
  exactly where README.md says. Up to 28 bits, its error is within 0.13% of the best width's.
- **Size and time.** 65,535 channels take under 0.2 s from setup to text, in one part or in 65,535. A
  batch of 140 million readings takes 5 s. Five million scans, forgotten as they age, take 14 MB.
- **README.md's two examples** print what they say, from a new project.

### Gaps for the owner to decide
README.md or NOTES.md names each of these, so none counts as a bug. I saw each one, with 16 bits and
an expected loss of 0.01.

1. **Two scan links with different ranges can share a checksum, and then a wrong reading comes with no
   warning.** Both have one channel named `x`, and the same stream. The sender's range is 6.8 to 8.9,
   and the receiver's is 160 to 23000. A value of 7 is reported as `2321.1 to 2344.0`. It's rare: a
   search of 3.9 million round ranges found 249 such pairs. You've accepted this for a single sensor,
   whose example in NOTES.md still holds.
2. **A packet isn't authenticated, and may have any number.** One stray or forged packet numbered
   2⁶⁴ − 1 is accepted. If a program keeps its last 100 batches by calling `forget_before(batch - 100)`
   with what `receive` returns, real packets are then refused as too late until it makes a new receiver.
   README.md warns of forgery, but not of forgetting by a packet's number.
3. **With few decimals, `below` and `above` can name a number that's well inside the range.** With a
   range of 49.5 to 50.5 and no decimals, 49.4 is `below 50` and 50.6 is `above 50`. Both are true, but
   an operator could take them for normal readings. This is part of NOTES.md's open question.
4. **A reused batch number gives the old value.** With a range of 0 to 150, send 20 as batch 0, and then
   140 as batch 0, as after a restart. The second is refused as a conflict, and the batch still reads
   about 20. You've accepted this.

### What's called proved
The claims about an interval's size count cells in the table, and don't reach the ends that a user is
given. In a copy where every interval ran up to the top of the range, all 207 claims were still
proved. The tests do catch that slip.

## 2027-01-07, a second review, at 0e5df76
**No bug found.** I looked where the first review didn't, and didn't go over what's called proved.

### What I tried
These used the public calls, from programs that aren't committed.

- **Ends that are built differently.** 1,000 links and 500 scan links gave the same packets, intervals,
  estimates and texts in optimized, development, JavaScript and WebAssembly builds. They included the
  largest and smallest floats, and numbers near 2³², 2⁵³, 2⁶³ and 2⁶⁴. No text ran out of stack.
- **The earlier version at the other end** (5b6e245). Of those 1,000 links, the 852 that kept their
  width have the same bytes and intervals. It refuses the others' packets as `:other_settings`.
- **Long histories.** Two million calls on 40 receivers matched a plain model. They mixed reordering,
  repeats, reused numbers, asking by name, and forgetting up to both later and earlier numbers.
- **Bad packets with good checksums.** 90,000 were altered, given a new checksum and shuffled among the
  real ones. None panicked or widened an interval, and none that was refused changed a reading.
- **Small changes of settings.** With one end of a range fixed, none of 8,199 round high ends shared a
  checksum, nor did 16,399 low ends, on either kind of link. Nor did the 40,320 orders of eight channels.
- **Widths from 30 to 64 bits.** All 5,436 had the least error, by a formula for an endless band. From
  6 to 64 bits, more loss never gave a wider band, and more bits never gave a blunter fine interval.
- **A user's project.** It adds the package with no grants, and passes `stet release`. A `const` link,
  a copied receiver, and eight tasks that share one receiver all work.
- **Freeing a backlog.** Forgetting two million batches takes 61 ms. Five receivers that are filled and
  emptied in turn need about as much memory as one. A kept scan of 200 channels takes 1.8 KB in one
  part, and 8 KB in 50.

### Gaps for the owner to decide
README.md or NOTES.md names the cause of each, so none counts as a bug. I saw each one, with an expected
loss of 0.01. The single sensors have a range of 0 to 150 and 16 bits.

1. **A restarted sender's values fill the places of lost batches, with no warning.** Send 20 as batches
   0, 1 and 2, and lose both packets of batch 1. Restart, and send 140 under those numbers. The batches
   now read about 20, 140 and 20. That follows the rule that you accepted, and no receiver could tell.
   But NOTES.md says that such a sender "isn't heard until it passes its old numbers", which promises
   too much.
2. **Two scans with one number can share a checksum, and are then mixed.** With README.md's four
   channels, give a receiver only the first packet of scan 7 as `[56, 6.3, 50.19, 294]`, and then all of
   scan 7 as `[30, 5.5, 49.95, 4]`. The later scan's second part is accepted, so the boiler reads
   `54.98 to 56.03 (rough)` from one scan, and the flow `3.98 to 4.12` from the other. Among 400,000
   random scans, 17 pairs shared a checksum, which fits README.md's one in four billion.
3. **Three damaged bytes can pass, and then shut out the real packets.** Send 22 values of 20 as batch
   0. In the row packet, XOR bytes 22, 35 and 43, counted from 0, with 0xEB, 0xB6 and 0x91. It's
   accepted, and the first reading is `120.11 to 121.17 (rough)`. The real row and column are then
   refused as conflicts, and the wrong reading stays. I searched for that damage, and it's very
   unlikely by chance. Two bytes are only enough in a packet of over 190 KB.
