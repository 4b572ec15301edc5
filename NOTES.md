# Notes

## Open questions
SPEC.md is silent on these, so each has an answer that the owner may want to change.

- **What if a reading is outside the sensor's range, or isn't a number?** Clamping it would give an
  interval that lies, and refusing it would lose its whole batch. So it's sent as "below", "above"
  or "not a number", in both descriptions. That costs three of each description's indexes.
- **What does the bit budget cover?** Both descriptions of one reading, and not the packets'
  headers. Each description gets half, so an odd bit goes unused.
- **What is the band's width chosen for?** The least mean squared error of the readings that
  arrive, if values are spread evenly over the range and packets are lost independently.
- **What if a sender uses one batch number for two different batches?** No receiver can then both
  ignore the order and never widen an interval. It keeps the batch that it saw first, and refuses
  the other as a conflict.
- **Should settings be refused if they can't give "useful alone and sharper together"?** An expected
  loss near 0 can't, and nor can cells as small as the gaps between floats. They're accepted, since
  their intervals are still true. README.md lists them.

## Rules that must always hold
1. The interval that I'm given contains the value that was measured.
2. Either packet alone gives me a rough value, and both give me a fine one. A fine interval is
   narrower than a rough one, and a rough one than the range, except where README.md says.
3. Another packet never widens an interval.
4. The order in which packets arrive, and any duplicates, make no difference.
5. A reading is reported as missing exactly when neither of its descriptions arrived.
6. A packet that's damaged, or meant for another receiver, is refused and changes nothing.
7. My readings never take more bits than I budgeted.
8. A packet that my sender made is accepted, unless I've forgotten its batch or reused its number.
9. An estimate lies in its reading's interval.

## Other rules
- The range includes both its ends, and so does every interval.
- The band is at least 2 cells wide, so that the second packet sharpens a reading. That holds even
  where so much loss is expected that sending one index twice would give a smaller average error.
- The band is at most 255 cells wide, since a wider one only pays if less than about one packet in
  two billion is lost. It also leaves the table's corners empty, so a link that expects no loss at
  all gets at least one bit less of precision than its budget.
- Two ends whose budgets or expected losses differ still work together if they come to the same
  table. Otherwise the packets are refused.
- Near the ends of the range, a rough interval can be a few cells wider than its row or column.
