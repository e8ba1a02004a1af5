import system { FakeLog, FakeStdout }

test "the demo learns each viewer's quality, and is refused a score for always high" {
  set_time_limit(120s)
  var stdout = FakeStdout.new()
  code = with Console = edit stdout, Log = FakeLog.new() { main() }
  expect code == 0

  output = stdout.out.utf8_lossy()
  expect output.contains("phone      low     low     low  medium  medium")
  expect output.contains("laptop     low  medium  medium    high    high")
  expect output.contains("always high     refused: the policy picks high")
}
