// These look inside a receiver or a packet, which the tests in tests/ can't do.

import ./oneway { stream_of }
import ./packet { Header }
import ./settings { ScanSettings }
import ./tests/support/fixtures { plant, scan_7 }
import ./tests/support/helpers { scan_receiver_of }

test "a packet that's damaged, or for another stream, is refused" {
  var receiver = scan_receiver_of(plant, [])
  stray = ScanLink(ScanSettings { ..plant, stream: 3 }).encode(7, scan_7)[0]
  expect receiver.receive(stray) fails :other_stream(3)

  var bytes = copy ScanLink(plant).encode(7, scan_7)[0]
  at = each(0..bytes.size)
  expect receiver.receive(bytes[..at]) fails :damaged
  bytes[at] ^= 1
  expect receiver.receive(bytes) fails :damaged
  expect stream_of(bytes) fails :damaged
  expect receiver.scans.items.is_empty()
}

test "a packet that no sender could make is refused, and doesn't take its scan's number" {
  packets = ScanLink(plant).encode(7, scan_7)
  header = Header { ..packet.read(packets[1], scan_version).0, content_checksum: 1 }
  forged = each(
    packet.write(Header { ..header, part: 2 }, [0, 0]),
    packet.write(header, [0]),
    packet.write(header, [0, 0, 0]),
    packet.write(header, u16(1020).le_bytes()),  // Flow's table has no cell in this row.
  )

  var receiver = scan_receiver_of(plant, [])
  expect receiver.receive(forged) fails :damaged
  for bytes in packets { expect receiver.receive(bytes) == 7 }
}

test "a forgotten scan is freed, and can't come back" {
  sender = ScanLink(plant)
  var receiver = scan_receiver_of(plant, sender.encode(7, scan_7) + sender.encode(8, scan_7))
  kept = receiver.readings(8)

  receiver.forget_before(8)
  receiver.forget_before(1)
  expect receiver.scans.items.keys() == [8] and receiver.readings(8) == kept
  for bytes in sender.encode(7, scan_7) { expect receiver.receive(bytes) fails :too_late(7) }
  expect receiver.readings(7) fails Forgotten { batch: 7 }
  expect receiver.reading(7, "flow") fails Forgotten { batch: 7 }
  expect receiver.reading(7, "Flow") fails UnknownChannel { .. }
}
