// A receiver can't ask a sender to upgrade, so the two may run different versions of this package.
// They only agree if they choose the same band, write the same bytes and round a cell's edges
// alike. This pins all of those. If it fails, the change would cut off senders that are in use.

import crc
import oneway { Link, Receiver, Settings }

// Each bit budget, with the fingerprint that it had when the format's version was 1.
const pinned: List<(Int, u64)> = [
  (6, 0x2ffe_7828_5cb2_b03d),
  (8, 0x9d3f_91e0_1044_a066),
  (10, 0x5739_8d79_e901_4300),
  (12, 0x56a5_a78b_4e40_38be),
  (14, 0x7edc_8810_b60c_4361),
  (16, 0xc5e4_bd98_d6f5_ae96),
  (18, 0x23cc_4bce_97af_437f),
  (20, 0xc1ab_293b_08cb_19e8),
  (24, 0x94eb_ed25_1eb5_387a),
  (33, 0x1be5_21f9_b1fa_fb89),
  (48, 0xe85d_e279_3040_c2da),
  (64, 0x6f22_6328_48e5_ddc0),
]

const low = -40.1
const high = 125.3

// Returns a checksum of a batch's packets, and of the intervals that they give alone and together.
fn fingerprint(bit_budget: Int, expected_loss: F64, earlier: u64) -> u64 {
  values = List.filled_by(61, i => -43.0 + 2.87 * F64(i)) + [low, high, F64.nan()]
  link = Link(Settings { low, high, bit_budget, expected_loss, batch_size: values.size })
  packets = link.encode(1_799_000_000_000, values)
  var bytes = packets.row + packets.column
  for arrivals in [[packets.row, packets.column], [packets.column, packets.row]] {
    var receiver = Receiver(link)
    for packet in arrivals {
      for reading in receiver.readings(receiver.receive(packet)) {
        interval = reading.interval() else continue
        bytes.put_le64(interval.low.bits())
        bytes.put_le64(interval.high.bits())
      }
    }
  }

  crc.crc64(earlier, bytes)
}

fn main() -> u8 {
  var code = u8(0)
  for (bit_budget, expected) in pinned {
    var found = fingerprint(bit_budget, 0.0, 0), loss = 0.4
    while loss > 1e-10 {
      found = fingerprint(bit_budget, loss, found)
      loss *= 0.9
    }

    if found != expected {
      Log.line("with a budget of {bit_budget}, the fingerprint is now 0x{found.hex(16)}")
      code = 1
    }
  }

  code
}
