import clock { FakeClock }
import system { FakeLog, FakeStdout }
import /tests/support/readme { is_in_readme }

const source: [u8] = embed "recent.stet"

test "README.md has this example, and it prints what its comment says" {
  expect is_in_readme(source)

  var stdout = FakeStdout.new()
  code = with Console = edit stdout, Log = FakeLog.new() { main() }
  expect code == 0 and stdout.out.utf8_lossy() == "19.87 to 20.02\n"
}

// After some seconds, a packet with any number arrives, and then one that's on time.
data Round { seconds: u8, stray: u64 }

test "whatever numbers arrive, just the last 100 seconds are kept" (rounds: List<Round>)
    with Clock = FakeClock { frozen: true }, Log = FakeLog.new() {
  link = Link(boiler)
  var receiver = Receiver(link), sent = List<u64>()
  for round in rounds {
    Clock.ms += 1000 * Int(round.seconds)
    now = u64(Clock.now().seconds())
    for batch in [round.stray, now] {
      receive_recent(edit receiver, link.encode(batch, [20.0]).row)
    }

    sent.push(now)
    for batch in sent {
      if now - batch <= 100 {
        expect receiver.readings(batch)[0] is :rough(_)
      } else {
        expect receiver.readings(batch) fails oneway.Forgotten { .. }
      }
    }
  }
}
