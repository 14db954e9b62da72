import system { FakeLog, FakeStdout }

test "the demo's tour goes as planned" {
  var stdout = FakeStdout.new()
  code = with Console = edit stdout, Log = FakeLog.new() { main() }
  expect code == 0

  lines = stdout.out.utf8_lossy()
  expect lines.contains("0x40000000 uart, 4 bytes, with side effects")
  expect lines.contains("edge: firmware 1.4") and lines.contains("write: ee0102030405eeee")
  expect lines.contains("bus fault at 0x20004000, after 5 good bytes")
  expect lines.contains("4096 bytes intact") and lines.contains("resets: 1")
  expect lines.contains("1,250,000 Hz") and lines.contains("UART: ok")
}
