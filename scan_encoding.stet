// The sender's half of the work, which turns a scan into packets.

part of scan_link

pub data WrongScanSize { expected: Size, found: Size }

pub WrongScanSize is Shown {
  fn text(self) -> Text { "a scan has {@expected} values, but {@found} were given" }
}

// Whether the bytes are this link's packet for one side of one part of a scan with these values.
internal spec fn ScanLink.describes(
  self,
  bytes: [u8],
  scan: u64,
  part: Int,
  side: Side,
  values: [F64],
) -> Bool {
  @owns(bytes)
    and header_of(bytes).number == scan
    and header_of(bytes).part is some(part_number)
    and part_number == part
    and header_of(bytes).side == side
    and values.size == @positions.size
    and is_payload(payload_of(bytes), @layout[part], side, values)
}

// Whether the bytes are a part's packed rows for a scan with these values, or its packed columns.
spec fn is_payload(bytes: [u8], part: Part, side: Side, values: [F64]) -> Bool {
  part.end() <= values.size
    and bytes.size == (part.bits + 7) / 8
    and every i, chosen in part.coders {
      index_at(part, bytes, i) == chosen.encode(values[part.first + i]).index(side)
    }
}

// Returns a scan's packets in the order to send them: every part's row, and then every part's
// column. It takes a value for each channel, and each scan of a stream needs its own number.
pub fn ScanLink.encode(self, scan: u64, values: [F64]) -> List<List<u8>> fails WrongScanSize {
  spec count = @layout.size

  claim fails == (values.size != @positions.size)
  claim if succeeds {
    result.size == 2 * count and every i in 0..count {
      @describes(result[i], scan, i, :row, values)
        and @describes(result[count + i], scan, i, :column, values)
    }
  }

  claim if succeeds {
    every bytes in result {
      @owns(bytes) and header_of(bytes).content_checksum == header_of(result[0]).content_checksum
    }
  }

  if values.size != @positions.size {
    fail WrongScanSize { expected: @positions.size, found: values.size }
  }

  var rows = List<List<u8>>(), columns = List<List<u8>>()
  for done, part in @layout {
    invariant rows.size == done and columns.size == done
    invariant every i, packed in rows { is_payload(packed, @layout[i], :row, values) }
    invariant every i, packed in columns { is_payload(packed, @layout[i], :column, values) }

    (row_indexes, column_indexes) = part.encode_all(values[part.first..part.end()])
    rows.push(pack(part, row_indexes))
    columns.push(pack(part, column_indexes))
  }

  header = Header {
    side: :row,
    stream: @stream,
    settings_checksum: @settings_checksum,
    number: scan,
    content_checksum: checksum_all(checksum_all(0, rows), columns),
  }

  write_parts(header, rows) + write_parts(Header { ..header, side: :column }, columns)
}

fn checksum_all(earlier: u32, payloads: [List<u8>]) -> u32 {
  var checksum = earlier
  for payload in payloads { checksum = crc.crc32c(checksum, payload) }
  checksum
}

fn write_parts(header: Header, payloads: [List<u8>]) -> List<List<u8>> {
  require payloads.size <= max_channels
  proved require every payload in payloads { payload.size <= 4 * max_channels }

  claim result.size == payloads.size
  claim every i, bytes in result {
    is_well_formed(bytes)
      and header_of(bytes) == Header { ..header, part: u16(i) }
      and payload_of(bytes) == payloads[i]
  }

  List.filled_by(payloads.size, i => packet.write(Header { ..header, part: u16(i) }, payloads[i]))
}
