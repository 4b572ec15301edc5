import system { FakeLog, FakeStdout }
import /tests/support/readme { is_in_readme }

const source: [u8] = embed "scan.stet"

test "README.md has this example, and it prints what its comments say" {
  expect is_in_readme(source)

  var stdout = FakeStdout.new()
  code = with Console = edit stdout, Log = FakeLog.new() { main() }
  expect code == 0 and stdout.out.utf8_lossy() == "80.37 to 81.43 (rough)\n309.91 to 310.04\n"
}
