// Splits measurements into two descriptions, each useful alone and sharper together, for a link
// where nothing can be requested again.
//
// Both ends make a Link from the same Settings. The sender calls its `encode` for each batch of
// values, and sends the two packets. The other end gives whatever arrives to a Receiver.
//
// A Link carries one sensor. To send all of a plant's sensors together, use a ScanLink and a
// ScanReceiver in the same way.

pub module

// This covers every module of the package, so no packet can crash a receiver.
must only panic explicitly

import ./backlog
import ./link
import ./packet { header_of, is_well_formed }
import ./reading
import ./receiver
import ./scale
import ./scan_link
import ./scan_receiver
import ./settings

pub type Settings = settings.Settings
pub type BadSetting = settings.BadSetting
pub type Link = link.Link
pub type Packets = link.Packets
pub type WrongBatchSize = link.WrongBatchSize

pub type Receiver = receiver.Receiver
pub type Refusal = packet.Refusal
pub type Forgotten = backlog.Forgotten
pub type Reading = reading.Reading
pub type BadDecimals = reading.BadDecimals
pub type Interval = scale.Interval

pub type Channel = settings.Channel
pub type ScanSettings = settings.ScanSettings
pub type BadScanSetting = settings.BadScanSetting
pub type ScanLink = scan_link.ScanLink
pub type ScanPart = scan_link.ScanPart
pub type WrongScanSize = scan_link.WrongScanSize

pub type ScanReceiver = scan_receiver.ScanReceiver
pub type UnknownChannel = scan_receiver.UnknownChannel

// Returns the stream that a packet belongs to, so that it can be given to that stream's receiver.
pub fn stream_of(bytes: [u8]) -> u32 fails Refusal {
  claim succeeds == is_well_formed(bytes)
  claim if succeeds { result == header_of(bytes).stream }

  packet.read(bytes, newest: packet.scan_version).0.stream
}
