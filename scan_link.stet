// What the two ends of a link that carries whole scans agree on.

must only panic explicitly

part scan_encoding

import crc
import ./band { Side }
import ./channels {
  are_indexed_before, are_sound_before, choose_coders, has_budget, has_ordinary_range, has_own_name,
  index_names, is_coded_by,
}
import ./coder { Coders }
import ./packet { Header, header_of, is_well_formed, payload_of }
import ./packing { index_at, pack }
import ./scan_part { PacketLimit, Part, are_parts_of, divide, max_channels }
import ./settings { BadScanSetting, ScanSettings }
import ./settings_checksum { checksum_channels }
import ./tuning { Loss }

// The channels that travel together, and the size in bytes of each of their two packets.
pub data ScanPart { first_position: Size, names: List<Text>, packet_size: Size }

pub type ScanLink {
  // Each channel's name and position, in the list's order.
  internal readonly positions: Map<Text, Size>,
  internal readonly layout: List<Part>,
  internal readonly stream: u32,
  internal readonly settings_checksum: u32,
}
  claim 1 <= @positions.size <= max_channels, are_parts_of(@layout, @positions.size)
  claim every _, position in @positions { position < @positions.size }

spec fn has_count(settings: ScanSettings) -> Bool { 1 <= settings.channels.size <= 65_535 }

spec fn has_limit(settings: ScanSettings) -> Bool { settings.packet_limit >= 32 }

spec fn has_loss(settings: ScanSettings) -> Bool { 0.0 <= settings.expected_loss <= 1.0 }

// Whether the setting that's blamed is wrong, and if it's a channel's, no earlier channel is.
spec fn is_at_fault(blamed: BadScanSetting, settings: ScanSettings) -> Bool {
  list = settings.channels
  match blamed {
    :channel_count => not has_count(settings)
    :packet_limit => not has_limit(settings)
    :expected_loss => not has_loss(settings)
    :name(i) | :bit_budget(i) | :range(i) if i >= list.size or not are_sound_before(list, i) =>
      false
    :name(i) => not has_own_name(list, i)
    :bit_budget(i) => not has_budget(list[i])
    :range(i) => not has_ordinary_range(list[i])
  }
}

// Whether each part fits within the limit, and wouldn't with one more channel.
spec fn ScanLink.has_full_parts(self, limit: Int) -> Bool {
  (every part in @layout { part.packet_size() <= limit }) and every i in 1..@layout.size {
    @layout[i - 1].bits + @layout[i].coders[0].bits > 8 * (limit - 28)
  }
}

pub fn ScanLink.new(settings: ScanSettings) -> ScanLink fails BadScanSetting {
  spec list = settings.channels

  claim if fails blamed { is_at_fault(blamed, settings) }
  claim if succeeds {
    has_count(settings) and has_limit(settings) and has_loss(settings)
  }

  claim if succeeds { are_sound_before(list, list.size) }
  claim if succeeds { are_indexed_before(list, list.size, result.positions) }
  claim if succeeds { result.stream == settings.stream }
  claim if succeeds { result.has_full_parts(settings.packet_limit) }
  claim if succeeds {
    every part in result.layout {
      every i, chosen in part.coders {
        is_coded_by(list[part.first + i], chosen, settings.expected_loss)
      }
    }
  }

  if not (1 <= settings.channels.size <= max_channels) { fail :channel_count }
  limit = PacketLimit.of(settings.packet_limit) else fail :packet_limit
  loss = Loss.of(settings.expected_loss) else fail :expected_loss

  // A bad name is only blamed once the channels before it have been given their coders.
  positions = index_names(settings.channels)
  coders = choose_coders(settings.channels[..positions.size], loss)
  if positions.size < settings.channels.size { fail :name(positions.size) }

  layout = divide(coders, limit)
  settings_checksum = checksum_channels(settings.channels, layout)
  ScanLink { positions, layout, stream: settings.stream, settings_checksum }
}

// Returns the parts that the channels were divided into, in order.
pub fn ScanLink.parts(self) -> List<ScanPart> {
  names = @positions.keys()
  @layout.map(part => ScanPart {
    first_position: part.first,
    names: names[part.first..part.end()],
    packet_size: part.packet_size(),
  })
}

// Returns the number of the part that has the channel at this position.
internal fn ScanLink.part_of(self, position: Size) -> u16 {
  require position < @positions.size

  claim result < @layout.size and @layout[result].first <= position < @layout[result].end()

  u16(@layout.partition_point(part => part.end() <= position))
}

// Whether the bytes are an undamaged packet that has this link's stream and settings, and the
// number and size of one of its parts.
internal spec fn ScanLink.owns(self, bytes: [u8]) -> Bool {
  is_well_formed(bytes)
    and header_of(bytes).stream == @stream
    and header_of(bytes).settings_checksum == @settings_checksum
    and header_of(bytes).part is some(part_number)
    and part_number < @layout.size
    and bytes.size == @layout[part_number].packet_size()
}
