// What the two ends of a link that carries whole scans agree on, and the sender's half of the work.

must only panic explicitly

import crc
import ./band { Band }
import ./coder { Coder, Coders, IndexBits, table_size }
import ./link { BadSetting, index_bits }
import ./packet { Header }
import ./scan_part { PacketLimit, Part, divide, max_channels }
import ./tuning { Loss, best_band }

// One sensor. Its range and its budget are as in a single sensor's Settings.
pub data Channel { name: Text, low: F64, high: F64, bit_budget: Int }

pub data ScanSettings {
  // From 1 to 65,535 of them, each with a name of its own.
  channels: List<Channel>,
  // The chance that a packet is lost, from 0 to 1.
  expected_loss: F64,
  // The most bytes that a packet may have, which is 32 or more.
  packet_limit: Int,
  // Tells apart the senders that share a link.
  stream: u32 = 0,
}

// A channel's setting comes with that channel's position in the list, from 0.
pub type BadScanSetting =
  | channel_count
  | packet_limit
  | expected_loss
  | name(Size)
  | bit_budget(Size)
  | range(Size)

pub BadScanSetting is Shown {
  fn text(self) -> Text {
    match self {
      :channel_count => "there must be from 1 to {max_channels} channels"
      :packet_limit => "packet_limit must be 32 or more"
      :expected_loss => "{BadSetting.expected_loss}"
      :name(position) => "channel {position}: name mustn't be empty or repeated"
      :bit_budget(position) => "channel {position}: {BadSetting.bit_budget}"
      :range(position) => "channel {position}: {BadSetting.range}"
    }
  }
}

pub data WrongScanSize { expected: Size, found: Size }

pub WrongScanSize is Shown {
  fn text(self) -> Text { "a scan has {@expected} values, but {@found} were given" }
}

// The channels that travel together, and the size in bytes of each of their two packets.
pub data ScanPart { first_position: Size, names: List<Text>, packet_size: Size }

pub type ScanLink {
  // Each channel's name and position, in the list's order.
  internal readonly positions: Map<Text, Size>,
  internal readonly layout: List<Part>,
  internal readonly stream: u32,
  internal readonly settings_checksum: u32,
}

pub fn ScanLink.new(settings: ScanSettings) -> ScanLink fails BadScanSetting {
  if not (1 <= settings.channels.size <= max_channels) { fail :channel_count }
  limit = PacketLimit.of(settings.packet_limit) else fail :packet_limit
  loss = Loss.of(settings.expected_loss) else fail :expected_loss

  // The search for a band can take milliseconds, so it's done once for each size of table.
  var bands = Map<IndexBits, Band>()
  var positions = Map<Text, Size>(), coders = List<Coder>()
  for position, channel in settings.channels {
    if channel.name.is_empty() or positions.has(channel.name) { fail :name(position) }
    bits = index_bits(channel.bit_budget) else fail :bit_budget(position)
    band = bands.get_or_insert_by(bits, () => best_band(table_size(bits), loss))
    coders.push(Coder.of(channel.low, channel.high, bits, band) else fail :range(position))
    positions[channel.name] = position
  }

  layout = divide(coders, limit)
  settings_checksum = checksum_settings(settings.channels, layout)
  ScanLink { positions, layout, stream: settings.stream, settings_checksum }
}

// The sizes of the parts and of the names are included, so no two lists give the same bytes.
fn checksum_settings(channels: [Channel], layout: [Part]) -> u32 {
  var bytes = List<u8>()
  for part in layout {
    bytes.put_le16(u16(part.coders.size))
    for i, coder in part.coders {
      name = channels[part.first + i].name
      bytes.put_le64(u64(name.size))
      bytes.extend(name)

      // Adding zero turns -0.0 into 0.0. The table goes between the two ends, since side by side
      // they would confuse the same pairs of ranges as a single sensor's checksum does.
      bytes.put_le64((coder.scale.low + 0.0).bits())
      bytes.extend([u8(coder.bits), u8(coder.band.width)])
      bytes.put_le64((coder.scale.high + 0.0).bits())
    }
  }

  crc.crc32c(0, bytes)
}

// Returns the parts that the channels were divided into, in order.
pub fn ScanLink.parts(self) -> List<ScanPart> {
  names = @positions.keys()
  @layout.map(part => ScanPart {
    first_position: part.first,
    names: names[part.first..part.end()],
    packet_size: part.packet_size(),
  })
}

// Returns the number of the part that has the channel at this position.
internal fn ScanLink.part_of(self, position: Size) -> u16 {
  require position < @positions.size

  u16(@layout.partition_point(part => part.end() <= position))
}

// Returns a scan's packets in the order to send them: every part's row, and then every part's
// column. It takes a value for each channel, and each scan of a stream needs its own number.
pub fn ScanLink.encode(self, scan: u64, values: [F64]) -> List<List<u8>> fails WrongScanSize {
  if values.size != @positions.size {
    fail WrongScanSize { expected: @positions.size, found: values.size }
  }

  var rows = List<List<u8>>(), columns = List<List<u8>>()
  for part in @layout {
    (row_indexes, column_indexes) = part.encode_all(values[part.first..part.end()])
    rows.push(part.pack(row_indexes))
    columns.push(part.pack(column_indexes))
  }

  header = Header {
    side: :row,
    stream: @stream,
    settings_checksum: @settings_checksum,
    batch: scan,
    batch_checksum: checksum_all(checksum_all(0, rows), columns),
  }

  write_parts(header, rows) + write_parts(Header { ..header, side: :column }, columns)
}

fn checksum_all(earlier: u32, payloads: [List<u8>]) -> u32 {
  var checksum = earlier
  for payload in payloads { checksum = crc.crc32c(checksum, payload) }
  checksum
}

fn write_parts(header: Header, payloads: [List<u8>]) -> List<List<u8>> {
  require payloads.size <= max_channels

  List.filled_by(payloads.size, i => packet.write(Header { ..header, part: u16(i) }, payloads[i]))
}
