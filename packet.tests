import ./tests/support/helpers { flipped, resealed }

fn sample() -> List<u8> {
  header = Header {
    side: :column,
    stream: 7,
    settings_checksum: 0x1122_3344,
    number: 258,
    content_checksum: 0xaabb_ccdd,
  }

  write(header, [0x5a])
}

fn long_sample(payload_size: Size) -> List<u8> {
  write(read(sample(), batch_version).0, List.filled_by(payload_size, i => u8.wrap(i * i / 7)))
}

test "the format, worked by hand" {
  packet = sample()
  expect packet[..10] == [1, 1, 7, 0, 0, 0, 0x44, 0x33, 0x22, 0x11]
  expect packet[10..22] == [2, 1, 0, 0, 0, 0, 0, 0, 0xdd, 0xcc, 0xbb, 0xaa]
  expect packet[22..] == [0x5a, 0x99, 0x19, 0x62, 0x83]
}

test "reading undoes writing" (header: Header, payload: List<u8>) {
  packet = write(header, payload)
  (found_header, found_payload) = read(packet, scan_version)
  expect found_header == header and found_payload == payload
}

test "a packet that's cut short, lengthened or has any bit flipped is refused" {
  packet = sample()
  for size in 0..packet.size { expect read(packet[..size], batch_version) fails :damaged }
  expect read(packet + [0], batch_version) fails :damaged
  for bit in 0..8 * packet.size {
    expect read(flipped(packet, bit), batch_version) fails :damaged
  }
}

test "an unknown version or side is refused" {
  expect read(resealed(sample(), 0, 2), batch_version) fails :unknown_version(2)
  expect read(resealed(sample(), 1, 2), batch_version) fails :damaged
}

test "damage is noticed anywhere in a long packet" {
  size = each(39, 230, 1500, 70_000)
  var packet = long_sample(size)
  expect read(packet, batch_version) succeeds
  for at in 0..packet.size by 1 + size / 2000 {
    for place in [at, packet.size - 1 - at] {
      packet[place] ^= u8(1) << (at % 8)
      expect read(packet, batch_version) fails :damaged
      packet[place] ^= u8(1) << (at % 8)
    }

    expect read(packet[..at], batch_version) fails :damaged
  }
}

test "damage to any four bytes in a row is noticed" (burst: u32, place: u16) {
  var packet = long_sample(1500)
  at = Int(place) % (packet.size - 3)
  packet.store_le32(at, packet.load_le32(at) ^ max(burst, 1))
  expect read(packet, batch_version) fails :damaged
}

test "a scan's packet has its own version, and its part's number before its payload" {
  packet = write(Header { ..read(sample(), batch_version).0, part: 0x0304 }, [0x5a])
  expect packet.size == 29 and packet[0] == 2 and packet[1..22] == sample()[1..22]
  expect packet[22..25] == [4, 3, 0x5a]
  expect read(packet, batch_version) fails :unknown_version(2)
}

test "a reader of scans refuses other versions, and a packet with no room for a part's number" {
  expect read(resealed(sample(), 0, 0), scan_version) fails :unknown_version(0)
  expect read(resealed(sample(), 0, 3), scan_version) fails :unknown_version(3)
  expect read(resealed(sample(), 0, 2), scan_version) fails :damaged
}
