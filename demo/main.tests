import system { FakeLog, FakeStdout }

test "the demo prints a record for each town and quarter" {
  var stdout = FakeStdout.new()
  code = with Console = edit stdout, Log = FakeLog.new() { main() }
  expect code == 0
  lines = stdout.out.utf8_lossy().lines().map(line => Text(line))
  expect lines.size == 13
  expect lines[0] == "region  town   year  quarter  sales  cell"
  expect lines[1] == "North   Leeds  2023  Q1       1,200  C4"
  expect lines[12] == "South   Bath   2024  Q2       720    H8"
}
