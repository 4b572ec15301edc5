// Checks a list of channels, indexes their names and gives each its coder.

must only panic explicitly

import ./coder { Coder, table_size }
import ./scale { Scale }
import ./settings { BadScanSetting, Channel, index_bits }
import ./tuning { BandCache, Loss, best_band }

pub spec fn has_own_name(channels: [Channel], position: Int) -> Bool {
  require 0 <= position < channels.size

  name = channels[position].name
  name.size > 0 and every earlier in 0..position { channels[earlier].name != name }
}

pub spec fn has_budget(channel: Channel) -> Bool { 6 <= channel.bit_budget <= 64 }

// Most ranges beyond these limits work too.
pub spec fn has_ordinary_range(channel: Channel) -> Bool {
  -1e50 <= channel.low and channel.high <= 1e50 and channel.high - channel.low >= 1e-50
}

// Whether a coder has this channel's range, and the table that its budget and the loss call for.
pub spec fn is_coded_by(channel: Channel, chosen: Coder, loss: F64) -> Bool {
  identical(chosen.scale.low, channel.low)
    and identical(chosen.scale.high, channel.high)
    and identical(Scale.of(channel.low, channel.high, chosen.band.cells), some(chosen.scale))
    and chosen.bits == channel.bit_budget / 2
    and 0.0 <= loss <= 1.0
    and chosen.band == best_band(table_size(chosen.bits), loss)
}

pub spec fn are_sound_before(channels: [Channel], end: Int) -> Bool {
  end <= channels.size and every i in 0..end {
    has_own_name(channels, i) and has_budget(channels[i]) and channels[i].low < channels[i].high
  }
}

// Whether the map has the name and position of each channel before `end`, and nothing else.
pub spec fn are_indexed_before(channels: [Channel], end: Int, positions: Map<Text, Size>) -> Bool {
  positions.size == end <= channels.size
    and (every i in 0..end { positions.get(channels[i].name) == i })
    and (every name, i in positions { i < end and channels[i].name == name })
}

// Returns each name's position. It stops before the first name that's empty or repeated.
pub fn index_names(channels: [Channel]) -> Map<Text, Size> {
  claim are_indexed_before(channels, result.size, result)
  claim every i in 0..result.size { has_own_name(channels, i) }
  claim result.size == channels.size or not has_own_name(channels, result.size)

  var positions = Map<Text, Size>()
  for position, channel in channels {
    invariant are_indexed_before(channels, position, positions)
    invariant every i in 0..position { has_own_name(channels, i) }

    if channel.name.is_empty() or positions.has(channel.name) { break }
    positions[channel.name] = position
  }

  positions
}

// Returns each channel's coder, or fails at the first budget or range that's wrong.
pub fn choose_coders(channels: [Channel], loss: Loss) -> List<Coder> fails BadScanSetting {
  var bands = BandCache(loss), coders = List<Coder>()
  for position, channel in channels {
    invariant coders.size == position
    invariant every i in 0..position {
      has_budget(channels[i]) and channels[i].low < channels[i].high
    }

    invariant every i, chosen in coders { is_coded_by(channels[i], chosen, loss) }

    bits = index_bits(channel.bit_budget) else fail :bit_budget(position)
    band = bands.best_for(table_size(bits))
    coders.push(Coder.of(channel.low, channel.high, bits, band) else fail :range(position))
  }

  coders
}
