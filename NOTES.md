# Notes

## Open questions
None.

## Rules that must always hold
A rule about a single sensor's readings holds for each channel's too, with a scan in place of a batch.

1. The interval that I'm given contains the value that was measured, in a reading's text too.
2. Either packet alone gives me a rough value, which narrows a value in range to a quarter of the
   range or less, counted in cells, whatever loss I expected. Both give me a fine one, which is
   narrower still, except where README.md says.
3. Another packet never widens an interval.
4. The order in which packets arrive, and any duplicates, make no difference.
5. A reading is reported as missing exactly when neither of its descriptions arrived. So losing a
   packet of a scan affects only the channels in it.
6. An estimate lies in its reading's interval.
7. As far as the checksums can tell, a packet that's damaged or meant for another receiver is refused
   and changes nothing, and a reading is never reported under another channel's name or as part of
   another scan.
8. A packet that my sender made is accepted, unless I've asked to forget its batch or reused its
   number. No packet's number, however large, makes my receiver forget or refuse any other batch.
9. My readings never take more bits than I budgeted, and no packet of a scan is larger than my limit.
10. Keeping more batches doesn't stall my receiver, and forgetting one frees it.
11. Every reading that a receiver gives me can be shown with any count of decimals from 0 to 9, and I
    can tell from the text alone which of the six kinds it is.
12. A failure's message is true for whichever kind of receiver gave it.

## Other rules
- The range includes both its ends, and so does every interval.
- A value that's out of range, or isn't a number, is sent in both descriptions as a mark: "below",
  "above" or "not a number". The marks take three of each description's indexes.
- The bit budget leaves out the packets' framing and the padding of their last byte, and an odd bit of
  it goes unused.
- A range is refused if a cell of the band that's chosen would be under 2.2e-308. So a few ranges
  under 1e-302 wide are accepted only because their band is held to a quarter, such as 0 to 5e-304
  with 16 bits and a loss of 0.
- A few pairs of settings share a checksum. With 16 bits, a loss of 0.01 and the same stream and batch
  size, a receiver for 71 to 5000 accepts packets for -1000 to 0, and reports -500 as 2535.5 to 2540.4.

### The band
- "Table lookup" means a table with one entry for each diagonal, and arithmetic for the rest.
- Of the widths that keep to a quarter, the band has the one with the least mean squared error of the
  readings that arrive, if values are spread evenly over the range and packets are lost independently.
- The band is at least 2 cells wide, so that the second packet sharpens a reading. That holds even
  where so much loss is expected that sending one index twice would give a smaller average error.
- The band is at most 255 cells wide, since a wider one only pays if less than about one packet in
  two billion is lost. It also leaves the table's corners empty, so a link that expects no loss at
  all gets at least one bit less of precision than its budget.
- Near the ends of the range, a rough interval can be wider than its row or column, by up to half
  as many cells as the band is wide.

### Failures
- If several of a single sensor's settings are wrong, the failure names the first of these: the budget,
  the batch size, the expected loss and the range.
- If several of a scan link's settings are wrong, the failure names the first of these: the number of
  channels, the packet limit, the expected loss, and then each channel's name, budget and range in turn.
- Of two channels with one name, the later is at fault.
- An unknown name fails as unknown, even if its scan has been forgotten too.
- A packet with several faults is refused for the first of these: a bad checksum, its version, its
  stream, its settings and being too late.
- A single sensor's receiver refuses a scan's packet as `:unknown_version(2)`. A scan's receiver
  refuses a single sensor's packet as `:other_settings`, or as `:other_stream` if that differs too.
- Both kinds of receiver fail with the same `Refusal` and `Forgotten`, so their messages say "batch or
  scan". `Forgotten` has the number in its field `batch`, even for a scan.
- A packet that's refused for its version is said to have one that "can't be read here". The message
  names the packet's own version, and no other.

### Text
- A number that prints with a fraction and at most 15 significant digits is rounded from those digits,
  so 0.1 is `0.10` either way. Any other is rounded from the float's exact value, so 1e23 is
  `99999999999999991611392`.
- A reading that I build myself may have a number that isn't finite, which is shown as `NaN`,
  `Infinity` or `-Infinity`. No receiver gives one.
