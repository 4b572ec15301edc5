// The settings of both kinds of link, and what can be wrong with them.

must only panic explicitly

import ./coder { IndexBits }
import ./scan_part { max_channels }

pub data Settings {
  // The range of the values that the sensor can measure.
  low: F64,
  high: F64,
  // How many bits a reading may take, in its two descriptions together. From 6 to 64.
  bit_budget: Int,
  // The chance that a packet is lost, from 0 to 1.
  expected_loss: F64,
  // How many readings each packet describes.
  batch_size: Int,
  // Tells apart the sensors that share a link.
  stream: u32 = 0,
}

pub type BadSetting = range | bit_budget | expected_loss | batch_size

pub BadSetting is Shown {
  fn text(self) -> Text {
    match self {
      :range =>
        "low must be less than high, and an F64 must hold the size of the range and of a cell"
      :bit_budget => "bit_budget must be from 6 to 64"
      :expected_loss => "expected_loss must be from 0 to 1"
      :batch_size => "batch_size must be from 1 to {u32.max_value()}"
    }
  }
}

// One sensor. Its range and its budget are as in a single sensor's Settings.
pub data Channel { name: Text, low: F64, high: F64, bit_budget: Int }

pub data ScanSettings {
  // From 1 to 65,535 of them, each with a name of its own.
  channels: List<Channel>,
  // The chance that a packet is lost, from 0 to 1.
  expected_loss: F64,
  // The most bytes that a packet may have, which is 32 or more.
  packet_limit: Int,
  // Tells apart the senders that share a link.
  stream: u32 = 0,
}

// A channel's setting comes with that channel's position in the list, from 0.
pub type BadScanSetting =
  | channel_count
  | packet_limit
  | expected_loss
  | name(Size)
  | bit_budget(Size)
  | range(Size)

pub BadScanSetting is Shown {
  fn text(self) -> Text {
    match self {
      :channel_count => "there must be from 1 to {max_channels} channels"
      :packet_limit => "packet_limit must be 32 or more"
      :expected_loss => "{BadSetting.expected_loss}"
      :name(position) => "channel {position}: name mustn't be empty or repeated"
      :bit_budget(position) => "channel {position}: {BadSetting.bit_budget}"
      :range(position) => "channel {position}: {BadSetting.range}"
    }
  }
}

// Returns each description's half of a budget, or none if that budget isn't allowed.
internal fn index_bits(bit_budget: Int) -> IndexBits? {
  if 6 <= bit_budget <= 64 { bit_budget / 2 } else { none }
}
