// A receiver can't ask a sender to upgrade, so the two may run different versions of this package.
// They only agree if they choose the same band, write the same bytes and round a cell's edges
// alike. This pins all of those. If it fails, the change would cut off senders that are in use.

import crc
import oneway { Link, Receiver, Settings }

// A bit budget, the least and the most expected loss to try, and the fingerprint of those links.
type Pin = (Int, F64, F64, u64)

// On these links, the band with the least error keeps to a quarter of the range anyway.
const tuned_to_loss: List<Pin> = [
  (6, 0.0635, 0.4, 0xd1bc_b9a1_40d6_50f8),
  (8, 0.00114, 0.4, 0x9bae_0388_8070_9471),
  (10, 7.15e-5, 0.4, 0xc4f0_06c3_fb2e_90a0),
  (12, 4.66e-6, 0.4, 0x05f5_af6e_90ae_9fa6),
  (14, 2.37e-7, 0.4, 0x7a5b_15c3_d764_31da),
  (16, 1.35e-8, 0.4, 0x201c_1e1d_9860_9aaf),
  (18, 8.68e-10, 0.4, 0xe854_e637_9774_c2d0),
  (20, 0.0, 0.4, 0xc1ab_293b_08cb_19e8),
  (24, 0.0, 0.4, 0x94eb_ed25_1eb5_387a),
  (33, 0.0, 0.4, 0x1be5_21f9_b1fa_fb89),
  (48, 0.0, 0.4, 0xe85d_e279_3040_c2da),
  (64, 0.0, 0.4, 0x6f22_6328_48e5_ddc0),
]

// On these links, it's the limit of a quarter that holds the band's width down.
const held_to_quarter: List<Pin> = [
  (6, 0.0, 0.0634, 0x0206_c330_91b1_64df),
  (8, 0.0, 0.00113, 0x8d76_7344_82dc_4f45),
  (10, 0.0, 7.14e-5, 0xcfac_38df_6867_6ad7),
  (12, 0.0, 4.65e-6, 0x8194_abd4_c8f5_fa0b),
  (14, 0.0, 2.36e-7, 0xfa43_8937_2909_6163),
  (16, 0.0, 1.34e-8, 0x16ad_7440_18e0_859b),
  (18, 0.0, 8.67e-10, 0x289c_4c97_457c_16d8),
]

const low = -40.1
const high = 125.3

// Returns a checksum of a batch's packets, and of the intervals that they give alone and together.
fn fingerprint(bit_budget: Int, expected_loss: F64, earlier: u64) -> u64 {
  values = List.filled_by(61, i => -43.0 + 2.87 * F64(i)) + [low, high, F64.nan()]
  link = Link(Settings { low, high, bit_budget, expected_loss, batch_size: values.size })
  packets = link.encode(1_799_000_000_000, values)
  var bytes = packets.row + packets.column
  for arrivals in [[packets.row, packets.column], [packets.column, packets.row]] {
    var receiver = Receiver(link)
    for packet in arrivals {
      for reading in receiver.readings(receiver.receive(packet)) {
        interval = reading.interval() else continue
        bytes.put_le64(interval.low.bits())
        bytes.put_le64(interval.high.bits())
      }
    }
  }

  crc.crc64(earlier, bytes)
}

fn main() -> u8 {
  var code = u8(0)
  for (bit_budget, least_loss, most_loss, expected) in tuned_to_loss + held_to_quarter {
    var found = fingerprint(bit_budget, least_loss, 0), loss = 0.4
    while loss > 1e-10 {
      if least_loss < loss <= most_loss { found = fingerprint(bit_budget, loss, found) }
      loss *= 0.9
    }

    if found != expected {
      Log.line(
        "{bit_budget} bits, from a loss of {least_loss}: the fingerprint is 0x{found.hex(16)}"
      )
      code = 1
    }
  }

  code
}
