import system { FakeLog, FakeStdout }

// The membranes lose a tenth of their flow in about 50 days.
test "the demo asks for a cleaning about every seven weeks" {
  var stdout = FakeStdout.new()
  code = with Console = edit stdout, Log = FakeLog.new() { main() }
  expect code == 0
  printed = stdout.out.utf8_lossy()
  expect printed.starts_with("day 44: cleaning requested (raw flow 24.6, normalized 37.0)\n")
  cleanings = printed.lines().filter(line => line.ends_with("cleaned"))
  expect cleanings.join(", ") == "day 48: cleaned, day 97: cleaned, day 153: cleaned"
  expect not printed.contains("overdue")
  expect printed.ends_with("10800 readings were left out while the skid was stopped\n")
}
