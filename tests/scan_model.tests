// Compares a link for scans with a single sensor's link for each of its channels.

import oneway { Channel, Link, Reading, ScanLink, ScanReceiver, ScanSettings, Settings }
import random
import ./support/ends { Side }
import ./support/fixtures { ranges, sensor }
import ./support/helpers { flipped, packet_on, receiver_of }

type ChannelCount = Int where 1 <= it <= 12
type SmallLimit = Int where 32 <= it <= 40
type ScanNumber = u64 where it <= 2

// One of the packets of a scan, or of a rival that has its number and differs in one channel.
data Choice { scan: ScanNumber, is_rival: Bool, packet: u8 }

type Event = arrives(Choice) | arrives_damaged(Choice, u16) | forget_before(ScanNumber)

const losses = [0.0001, 0.01, 0.3, 1.0]

fn random_channel(name: Str, edit rng: random.Rng) -> Channel {
  (low, high) = ranges[rng.below(ranges.size)]
  Channel { name, low, high, bit_budget: 6 + rng.below(59) }
}

fn random_value(channel: Channel, edit rng: random.Rng) -> F64 {
  Channel { low, high, .. } = channel
  unusual = [low, high, low.nextafter(-F64.infinity()), F64.infinity(), F64.nan()]
  if rng.chance(0.3) { unusual[rng.below(unusual.size)] } else { low + (high - low) * rng.float() }
}

fn rival_of(values: [F64], position: Int) -> List<F64> {
  var rival = copy values
  rival[position] = if values[position].is_nan() { 0.0 } else { F64.nan() }
  rival
}

fn single_link(channel: Channel, expected_loss: F64) -> Link {
  Channel { low, high, bit_budget, .. } = channel
  Link(Settings { low, high, bit_budget, expected_loss, batch_size: 1 })
}

test "whatever arrives, each channel reads as it would on a link of its own" (
  count: ChannelCount,
  packet_limit: SmallLimit,
  stream: u32,
  events: List<Event>,
  seed: u64,
) {
  var rng = random.new(seed)
  expected_loss = losses[rng.below(losses.size)]
  channels = List.filled_by(count, i => random_channel("sensor {i}", edit rng))
  singles = channels.map(channel => single_link(channel, expected_loss))
  scans = List.filled_by(3, _ => channels.map(channel => random_value(channel, edit rng)))
  rivals = scans.map(values => rival_of(values, rng.below(count)))

  link = ScanLink(ScanSettings { channels, expected_loss, packet_limit, stream })
  parts = link.parts()
  expect parts.flat_map(part => copy part.names) == channels.map(channel => channel.name)

  var receiver = ScanReceiver(link), first_kept = u64(0)
  var arrived = Set<(u64, Int)>(), kept_rival = Map<u64, Bool>()
  for event in events {
    match event {
      :arrives(choice) | :arrives_damaged(choice, _) => {
        Choice { scan, is_rival, packet } = choice
        sent = link.encode(scan, if is_rival { rivals[Int(scan)] } else { scans[Int(scan)] })
        which = Int(packet) % sent.size
        bytes = sent[which]
        expect bytes.size == parts[which % parts.size].packet_size and bytes.size <= packet_limit

        if event is :arrives_damaged(_, bit) {
          expect receiver.receive(flipped(bytes, bit)) fails :damaged
        } else if scan < first_kept {
          expect receiver.receive(bytes) fails :too_late(_)
        } else if kept_rival.get_or_insert(scan, is_rival) != is_rival {
          expect receiver.receive(bytes) fails :conflict
        } else {
          expect receiver.receive(bytes) == scan
          _ = arrived.add((scan, which))
        }
      }
      :forget_before(scan) => {
        receiver.forget_before(scan)
        first_kept = max(first_kept, scan)
      }
    }

    for scan in first_kept..=2 {
      values = if kept_rival.get(scan) == true { rivals[Int(scan)] } else { scans[Int(scan)] }
      var expected = List<Reading>()
      for number, part in parts {
        sides = Side.all.filter(side => arrived.has((scan, Int(side) * parts.size + number)))
        for i in part.first_position..part.first_position + part.names.size {
          alone = singles[i].encode(0, [values[i]])
          single = receiver_of(singles[i], sides.map(side => packet_on(side, alone)))
          expected.push(single.readings(0)[0])
        }
      }

      expect receiver.readings(scan) == expected
      expect channels.map(channel => receiver.reading(scan, channel.name)) == expected
    }
  }
}
