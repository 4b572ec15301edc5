// What a sender and a receiver agree on beforehand, and the sender's half of the work.

must only panic explicitly

import crc
import ./band { Side }
import ./coder { Coder, Coders, IndexBits, table_size }
import ./packet { Header, header_of, is_well_formed, payload_of }
import ./packing { Packing, index_at, pack, packed_size }
import ./settings { BadSetting, Settings, index_bits }
import ./settings_checksum { checksum_sensor }
import ./tuning { Loss, best_band }

pub data WrongBatchSize { expected: Size, found: Size }

pub WrongBatchSize is Shown {
  fn text(self) -> Text { "a batch has {@expected} readings, but {@found} were given" }
}

// The two packets of one batch.
pub data Packets { row: List<u8>, column: List<u8> }

pub type Link {
  internal coder: Coder,
  internal batch_size: u32,
  internal stream: u32,
  internal settings_checksum: u32,
}

pub Link is Packing {
  spec fn first_bit(self, i: Int) -> Int { i * @coder.bits }

  fn index_count(self) -> u32 { @batch_size }

  fn bits_at(self, _i: Int) -> IndexBits { @coder.bits }

  fn total_bits(self) -> Size { Int(@batch_size) * @coder.bits }
}

pub fn Link.new(settings: Settings) -> Link fails BadSetting {
  spec has_budget = 6 <= settings.bit_budget <= 64
  spec has_loss = 0.0 <= settings.expected_loss <= 1.0
  spec has_batch_size = 1 <= settings.batch_size < 1 << 32
  spec has_range =
    -1e50 <= settings.low and settings.high <= 1e50 and settings.high - settings.low >= 1e-50

  // A setting is only blamed if it's at fault. Most ranges beyond these limits work too.
  claim if fails :bit_budget { not has_budget }
  claim if fails :expected_loss { not has_loss }
  claim if fails :batch_size { not has_batch_size }
  claim if fails :range { not has_range }
  claim if succeeds { has_budget and has_loss and has_batch_size }

  claim if succeeds {
    settings.bit_budget - 1 <= 2 * result.coder.bits <= settings.bit_budget
  }

  claim if succeeds { result.batch_size == settings.batch_size }
  claim if succeeds { result.stream == settings.stream }
  claim if succeeds {
    result.coder.scale.low == settings.low and result.coder.scale.high == settings.high
  }

  bits = index_bits(settings.bit_budget) else fail :bit_budget
  if not (1 <= settings.batch_size <= u32.max_value()) { fail :batch_size }
  loss = Loss.of(settings.expected_loss) else fail :expected_loss
  coder =
    Coder.of(settings.low, settings.high, bits, best_band(table_size(bits), loss)) else fail :range
  batch_size = u32(settings.batch_size)
  Link {
    coder,
    batch_size,
    stream: settings.stream,
    settings_checksum: checksum_sensor(coder, batch_size),
  }
}

// How many diagonals the band was given.
pub fn Link.band_width(self) -> Int { @coder.band.width }

// The size in bytes of every packet.
pub fn Link.packet_size(self) -> Size { packet.overhead + packed_size(self) }

// Whether the bytes are an undamaged packet that has this link's stream, settings and size.
internal spec fn Link.owns(self, bytes: [u8]) -> Bool {
  is_well_formed(bytes)
    and header_of(bytes).part is none
    and header_of(bytes).stream == @stream
    and header_of(bytes).settings_checksum == @settings_checksum
    and bytes.size == 26 + (@batch_size * @coder.bits + 7) / 8
}

// Whether the bytes are this link's packet for one side of a batch with these values.
internal spec fn Link.describes(self, bytes: [u8], batch: u64, side: Side, values: [F64]) -> Bool {
  @owns(bytes)
    and header_of(bytes).number == batch
    and header_of(bytes).side == side
    and values.size == @batch_size
    and every i in 0..values.size {
      index_at(self, payload_of(bytes), i) == @coder.encode(values[i]).index(side)
    }
}

// Whether both packets have the checksum of every row and every column.
spec fn Packets.are_tied(self) -> Bool {
  require @row.size >= 26, @column.size >= 26

  checksum = crc.crc32c_of(crc.crc32c_of(0, payload_of(@row)), payload_of(@column))
  header_of(@row).content_checksum == checksum and header_of(@column).content_checksum == checksum
}

// Returns the two packets that describe a batch. Each batch of a stream needs its own number. To
// leave a place in the batch empty, pass NaN.
pub fn Link.encode(self, batch: u64, values: [F64]) -> Packets fails WrongBatchSize {
  claim fails == (values.size != @batch_size)
  claim if succeeds {
    result.row.size == @packet_size() and result.column.size == @packet_size()
  }

  claim if succeeds { @describes(result.row, batch, :row, values) }
  claim if succeeds { @describes(result.column, batch, :column, values) }
  claim if succeeds { result.are_tied() }

  if values.size != @batch_size {
    fail WrongBatchSize { expected: @batch_size, found: values.size }
  }

  (rows, columns) = @coder.encode_all(values)
  packed_rows = pack(self, rows)
  packed_columns = pack(self, columns)
  header = Header {
    side: :row,
    stream: @stream,
    settings_checksum: @settings_checksum,
    number: batch,
    content_checksum: crc.crc32c(crc.crc32c(0, packed_rows), packed_columns),
  }

  Packets {
    row: packet.write(header, packed_rows),
    column: packet.write(Header { ..header, side: :column }, packed_columns),
  }
}
