import system { FakeLog, FakeStdout }

const readme: [u8] = embed "../README.md"
const source: [u8] = embed "scan.stet"

test "README.md has this example, and it prints what its comments say" {
  expect readme.contains(source.replace("import oneway", "import plant/oneway"))

  var stdout = FakeStdout.new()
  code = with Console = edit stdout, Log = FakeLog.new() { main() }
  expect code == 0 and stdout.out.utf8_lossy() == "80.37 to 81.43 (rough)\n309.91 to 310.04\n"
}
