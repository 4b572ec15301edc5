# Notes

## Open questions
SPEC.md is silent on these, so each has an answer that the owner may want to change.

- **What if a reading is outside the sensor's range, or isn't a number?** Clamping it would give an
  interval that lies, and refusing it would lose its whole batch. So it's sent as "below", "above"
  or "not a number", in both descriptions. That costs three of each description's indexes.
- **What does the bit budget cover?** Both descriptions of one reading, and not the packets'
  headers or the padding of their last byte. Each description gets half, so an odd bit goes unused.
- **What is the band's width chosen for?** The least mean squared error of the readings that
  arrive, if values are spread evenly over the range and packets are lost independently.
- **What if a sender uses one batch number for two different batches?** No receiver can then both
  ignore the order and never widen an interval. It keeps the batch that it saw first, and refuses
  the other as a conflict. So a sender that restarts its count at 0 isn't heard until it passes its
  old numbers. The alternative is to put a number for each run in the packet.
- **How rough may a rough value be, and still be "useful alone"?** It only has to rule out some of
  the range. With an expected loss of 0 and 16 bits, it can cover 99.6% of it, and with one in a
  million, 8%. The alternative is to limit the band's width so that it covers at most half, say.
  That would blunt those links' fine values, and both their ends would have to upgrade together.
- **Should a range be refused if its cells are as small as the gaps between floats?** A second packet
  may then sharpen nothing. It's accepted, since the first is already about as exact as a float.
- **Is a 32-bit checksum enough to tell two ends' settings apart?** A few pairs share one. With 16
  bits, a loss of 0.01 and the same stream and batch size, a receiver for 71 to 5000 accepts packets
  for -1000 to 0, and reports -500 as 2535.5 to 2540.4. The alternative is to send the settings in
  full, which takes a new format and 18 more bytes a packet.
- **Does "decodes by table lookup" mean a table of every cell?** That wouldn't fit in memory at the
  larger budgets. The table here has one entry for each diagonal, and arithmetic does the rest.

## Rules that must always hold
1. The interval that I'm given contains the value that was measured.
2. Either packet alone gives me a rough value, and both give me a fine one. A fine interval is
   narrower than a rough one, and a rough one than the range, except where README.md says.
3. Another packet never widens an interval.
4. The order in which packets arrive, and any duplicates, make no difference.
5. A reading is reported as missing exactly when neither of its descriptions arrived.
6. A packet that's damaged, or meant for another receiver, is refused and changes nothing, as far as
   its checksums can tell.
7. My readings never take more bits than I budgeted.
8. A packet that my sender made is accepted, unless I've forgotten its batch or reused its number.
9. An estimate lies in its reading's interval.
10. Keeping more batches doesn't stall my receiver, and forgetting one frees it.

## Other rules
- The range includes both its ends, and so does every interval.
- The band is at least 2 cells wide, so that the second packet sharpens a reading. That holds even
  where so much loss is expected that sending one index twice would give a smaller average error.
- The band is at most 255 cells wide, since a wider one only pays if less than about one packet in
  two billion is lost. It also leaves the table's corners empty, so a link that expects no loss at
  all gets at least one bit less of precision than its budget.
- Two ends whose budgets or expected losses differ still work together if they come to the same
  table. Otherwise the packets are refused.
- Near the ends of the range, a rough interval can be wider than its row or column, by up to half
  as many cells as the band is wide.
