// Splits measurements into two descriptions, each useful alone and sharper together, for a link
// where nothing can be requested again.

pub module

import ./link

pub type Settings = link.Settings
pub type BadSetting = link.BadSetting
pub type Link = link.Link
pub type Packets = link.Packets
pub type WrongBatchSize = link.WrongBatchSize
