import system { FakeLog, FakeStdout }
import /tests/support/readme { is_in_readme }

const source: [u8] = embed "sensor.stet"

test "README.md has this example, and it prints what its comments say" {
  expect is_in_readme(source)

  var stdout = FakeStdout.new()
  code = with Console = edit stdout, Log = FakeLog.new() { main() }
  expect code == 0
    and stdout.out.utf8_lossy() == "missing\n80.37 to 81.43 (rough)\n81.27 to 81.43\n"
}
