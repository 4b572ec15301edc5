// The wording of every failure.

import oneway {
  BadDecimals, BadScanSetting, BadSetting, Forgotten, Refusal, ScanLink, ScanReceiver,
  UnknownChannel, WrongBatchSize, WrongScanSize, stream_of,
}
import ./support/ends { Ends, Kind }
import ./support/fixtures { plant, scan_7 }
import ./support/helpers { resealed }

test "each of a receiver's failures says what went wrong" {
  expect "{Refusal.damaged}" == "the packet is damaged"
  expect "{Refusal.unknown_version(2)}"
    == "the packet has version 2 of the format, which can't be read here"
  expect "{Refusal.other_stream(7)}" == "the packet belongs to stream 7"
  expect "{Refusal.other_settings}" == "the packet's sender has different settings"
  expect "{Refusal.conflict}".contains("the same batch or scan number")
  expect "{Refusal.too_late(5)}" == "the packet's batch or scan, 5, has been forgotten"
  expect "{Refusal.too_late(1_799_337_600)}"
    == "the packet's batch or scan, 1799337600, has been forgotten"
  expect "{Forgotten { batch: 5 }}" == "batch or scan 5 has been forgotten"
  expect "{UnknownChannel { name: "Flow" }}" == `no channel is named "Flow"`
}

test "each bad setting says what's wrong" {
  expect "{BadSetting.range}".starts_with("low must be less than high")
  expect "{BadSetting.bit_budget}" == "bit_budget must be from 6 to 64"
  expect "{BadSetting.expected_loss}" == "expected_loss must be from 0 to 1"
  expect "{BadSetting.batch_size}" == "batch_size must be from 1 to 4294967295"

  expect "{BadScanSetting.channel_count}" == "there must be from 1 to 65535 channels"
  expect "{BadScanSetting.packet_limit}" == "packet_limit must be 32 or more"
  expect "{BadScanSetting.expected_loss}" == "expected_loss must be from 0 to 1"
  expect "{BadScanSetting.name(4)}" == "channel 4: name mustn't be empty or repeated"
  expect "{BadScanSetting.bit_budget(1)}" == "channel 1: bit_budget must be from 6 to 64"
  expect "{BadScanSetting.range(0)}".starts_with("channel 0: low must be less than high")
}

test "each wrong count says what was given" {
  expect "{WrongBatchSize { expected: 3, found: 2 }}" == "a batch has 3 readings, but 2 were given"
  expect "{WrongScanSize { expected: 4, found: 3 }}" == "a scan has 4 values, but 3 were given"
  expect "{BadDecimals { found: 10 }}" == "decimals must be from 0 to 9, but 10 was given"
}

// Where a packet has its version.
const version_at = 0

// Returns the message of a call that has to fail.
fn message_of<T, E: Shown>(call: fn() -> T fails E) -> Text {
  _ = call() catch failure { return "{failure}" }
  panic("the call succeeded")
}

test "a version that can't be read is named, and no other is" {
  link = ScanLink(plant)
  var of_scans = ScanReceiver(link), of_batches = Ends(:batch)
  packet = link.encode(7, scan_7)[each(0..4)]
  newer = resealed(packet, version_at, 3)
  expected = "the packet has version 3 of the format, which can't be read here"
  expect message_of(() => of_scans.receive(newer)) == expected
  expect message_of(() => of_batches.receive(newer)) == expected
  expect message_of(() => stream_of(newer)) == expected

  expect message_of(() => of_batches.receive(packet))
    == "the packet has version 2 of the format, which can't be read here"
  expect message_of(() => of_scans.receive(of_batches.encode(7, 20.0)[0]))
    == "the packet's sender has different settings"
}

fn numbers_in(message: Str) -> List<u64> {
  message.split_in(ascii_set(" ,")).filter_map(word => word.to_u64())
}

// Every reader shares this message, and they take different versions. So the packet's own version
// is the only one that it can truly name.
test "whatever refuses a packet for its version names just that version" {
  var ends = Ends(each(Kind.all))
  packet = Ends(each(Kind.all)).encode(7, 20.0)[0]
  for version in 0..=u8.max_value() {
    bytes = resealed(packet, version_at, version)
    _ = ends.receive(bytes) catch refusal {
      if refusal is :unknown_version(_) { expect numbers_in("{refusal}") == [u64(version)] }
    }

    if version is not 1 | 2 {
      expect ends.receive(bytes) fails :unknown_version(_)
      expect numbers_in(message_of(() => stream_of(bytes))) == [u64(version)]
    }
  }
}

test "a scan that conflicts isn't called a batch" {
  link = ScanLink(plant)
  var receiver = ScanReceiver(link)
  _ = receiver.receive(link.encode(7, scan_7)[0])
  for bytes in link.encode(7, [20.0, 6.2, 50.02, 310.0]) {
    expect message_of(() => receiver.receive(bytes))
      == "the packet disagrees with an earlier one that had the same batch or scan number"
  }
}

test "a forgotten scan and a forgotten batch have the same messages" {
  link = ScanLink(plant)
  var of_scans = ScanReceiver(link), of_batches = Ends(:batch)
  of_scans.forget_before(8)
  of_batches.forget_before(8)

  too_late = "the packet's batch or scan, 7, has been forgotten"
  for bytes in link.encode(7, scan_7) {
    expect message_of(() => of_scans.receive(bytes)) == too_late
  }

  for bytes in of_batches.encode(7, 20.0) {
    expect message_of(() => of_batches.receive(bytes)) == too_late
  }

  forgotten = "batch or scan 7 has been forgotten"
  expect message_of(() => of_scans.readings(7)) == forgotten
  expect message_of(() => of_scans.reading(7, "flow")) == forgotten
  expect message_of(() => of_batches.reading(7)) == forgotten
}

// Both kinds of receiver give these failures, so a message that names one kind has to name both.
fn suits_either_kind(message: Str) -> Bool { message.count("batch") == message.count("scan") }

test "every refusal suits either kind of receiver, and has the right number" (refusal: Refusal) {
  expect suits_either_kind("{refusal}")
  expect numbers_in("{refusal}") == match refusal {
    :unknown_version(version) => [u64(version)]
    :other_stream(stream) => [u64(stream)]
    :too_late(number) => [number]
    :damaged | :other_settings | :conflict => []
  }
}

test "being forgotten suits either kind of receiver, and has the right number" (
  forgotten: Forgotten,
) {
  expect suits_either_kind("{forgotten}") and numbers_in("{forgotten}") == [forgotten.batch]
}
