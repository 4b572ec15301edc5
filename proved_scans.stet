// The laws for a link that carries whole scans.

part of proved

// Whether the bytes have good checksums, and are labeled as a part of this scan of this link.
spec fn passes_for_scan(bytes: [u8], link: ScanLink, number: u64) -> Bool {
  link.owns(bytes) and header_of(bytes).number == number
}

// Whether the scan isn't forgotten, and only its own packets pass for it. Any other bytes may
// arrive, and any of them may be lost, repeated or reordered.
spec fn is_fair_to_scan(events: [Event], link: ScanLink, number: u64, sent: [List<u8>]) -> Bool {
  every event in events {
    match event {
      :arrives(bytes) => sent.has(bytes) or not passes_for_scan(bytes, link, number)
      :forgets_before(first_kept) => first_kept <= number
    }
  }
}

spec fn coder_at(link: ScanLink, position: Size) -> Coder {
  require position < link.positions.size

  part = link.layout[link.part_of(position)]
  part.coders[position - part.first]
}

// Encodes a scan, puts a new receiver through the events, and returns its reading of one channel.
// It fails if one of the scan's own packets is refused.
pub fn channel_after(
  link: ScanLink,
  number: u64,
  values: [F64],
  events: [Event],
  position: Size,
) -> Reading {
  proved require position < values.size == link.positions.size
  proved require is_fair_to_scan(events, link, number, link.encode(number, values))

  spec part = link.part_of(position)
  spec row = link.encode(number, values)[part]
  spec column = link.encode(number, values)[link.layout.size + part]

  claim succeeds
    and identical(
      result,
      decoded(
        coder_at(link, position),
        values[position],
        has_arrived(events, row),
        has_arrived(events, column),
      ),
    )

  sent = link.encode(number, values)

  // Each packet's header says where it is in the list, so no two can be taken for each other.
  prove every i, bytes in sent {
    if i < link.layout.size {
      link.describes(bytes, number, i, :row, values)
    } else {
      link.describes(bytes, number, i - link.layout.size, :column, values)
    }
  }

  var receiver = ScanReceiver(link)
  for at, event in events {
    invariant identical(receiver.link, link) and receiver.scans.first_kept <= number
    invariant receiver.is_true_to(number, values, header_of(sent[0]).content_checksum)
    invariant receiver.has_side(number, part, :row) == has_arrived(events[..at], row)
    invariant receiver.has_side(number, part, :column) == has_arrived(events[..at], column)

    match event {
      :arrives(bytes) => {
        _ = receiver.receive(bytes) catch refusal {
          if sent.has(bytes) { fail refusal }
        }
      }
      :forgets_before(first_kept) => receiver.forget_before(first_kept)
    }
  }

  proof stored_is_decoded(receiver, number, values, header_of(sent[0]).content_checksum, position)
  receiver.readings(number)[position]
}

// If a receiver has only descriptions of these values, a reading depends just on which it has.
proof fn stored_is_decoded(
  receiver: ScanReceiver,
  number: u64,
  values: [F64],
  checksum: u32,
  position: Size,
) {
  require position < values.size == receiver.link.positions.size
  require receiver.scans.first_kept <= number, receiver.is_true_to(number, values, checksum)

  spec part = receiver.link.part_of(position)
  spec has_row = receiver.has_side(number, part, :row)
  spec has_column = receiver.has_side(number, part, :column)
  spec expected = decoded(coder_at(receiver.link, position), values[position], has_row, has_column)

  claim identical(receiver.readings(number)[position], expected)

  prove identical(
    receiver.known_reading(number, part, position - receiver.link.layout[part].first),
    expected,
  )
}

// A channel has the very coder that it would have on a link of its own. Since `channel_after` and
// `readings_after` both give what's `decoded`, the two kinds of link give the same readings.
pub proof fn channel_is_like_single_sensor(
  settings: ScanSettings,
  position: Size,
  single: Settings,
) {
  require position < settings.channels.size
  require identical(single.low, settings.channels[position].low)
  require identical(single.high, settings.channels[position].high)
  require single.bit_budget == settings.channels[position].bit_budget
  require identical(single.expected_loss, settings.expected_loss)

  claim if ScanLink(settings) returns whole and Link(single) returns alone {
    identical(coder_at(whole, position), alone.coder)
  }
}

// Each channel's own value is reported truly, whatever became of the other parts' packets.
pub proof fn channels_are_reported(
  link: ScanLink,
  number: u64,
  values: [F64],
  events: [Event],
  i: Size,
) {
  require i < values.size == link.positions.size
  require is_fair_to_scan(events, link, number, link.encode(number, values))

  spec sent = link.encode(number, values)
  spec part = link.part_of(i)
  spec arrived =
    Int(has_arrived(events, sent[part])) + Int(has_arrived(events, sent[link.layout.size + part]))
  spec is_in_range = coder_at(link, i).scale.low <= values[i] <= coder_at(link, i).scale.high
  spec reported = channel_after(link, number, values, events, i)

  claim if arrived == 0 { reported is :missing } else { reported.reports(values[i]) }
  claim (reported is :rough(_)) == (is_in_range and arrived == 1)
  claim (reported is :fine(_)) == (is_in_range and arrived == 2)

  either_reports_value(coder_at(link, i), values[i], :row)
  either_reports_value(coder_at(link, i), values[i], :column)
}

// No packet is larger than the limit that was asked for.
pub proof fn packets_keep_to_limit(settings: ScanSettings, number: u64, values: [F64]) {
  claim if ScanLink(settings) returns whole and whole.encode(number, values) returns sent {
    every bytes in sent { bytes.size <= settings.packet_limit }
  }
}

// No packet of another scan or another stream passes for this scan.
pub proof fn other_scans_dont_pass(
  link: ScanLink,
  number: u64,
  sender: ScanLink,
  other: u64,
  values: [F64],
) {
  require values.size == sender.positions.size
  require other != number or sender.stream != link.stream

  claim every bytes in sender.encode(other, values) { not passes_for_scan(bytes, link, number) }
}

// Nor does a packet that has been cut short, lengthened, or changed in one byte.
pub proof fn damaged_part_doesnt_pass(
  link: ScanLink,
  packet: [u8],
  at: Int,
  byte: u8,
  extra: [u8],
) {
  require link.owns(packet), 0 <= at < packet.size

  claim not link.owns(packet[..at])
  claim if extra.size > 0 { not link.owns(packet + extra) }
  claim if byte != packet[at] { not link.owns(packet.with_item_at(at, byte)) }

  if byte != packet[at] { changed_byte_shows(packet, at, byte) }
}

// Neither kind of link takes the other's packets for its own, whatever their checksums are.
pub proof fn kinds_are_told_apart(whole: ScanLink, alone: Link, bytes: [u8]) {
  claim not (whole.owns(bytes) and alone.owns(bytes))
}
