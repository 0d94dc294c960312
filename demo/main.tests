import system { FakeLog, FakeStdout }

test "levelling lets the turnstile count fourteen times as many visitors, and survive a power cut" {
  set_time_limit(120s)
  var stdout = FakeStdout.new()
  code = with Console = edit stdout, Log = FakeLog.new() { main() }
  expect code == 0

  // Nine in ten of the 15,840,103 visitors had a day ticket, and none was lost.
  text = stdout.out.utf8_lossy()
  expect text.lines().filter(line => not line.starts_with("  place")) == [
    "Without levelling: worn out after 1,111,112 visitors",
    "  0 to 1,000,000 writes a place, 6.9% even",
    "With levelling: worn out after 15,840,103 visitors",
    "  999,894 to 1,000,000 writes a place, 100.0% even",
    "The day tickets' tally still reads 14,256,092.",
    "With a power cut: off after 1,000 visitors",
    "  After a restart, the tallies add up to 1,000.",
    "  The next visitor makes it 1,001.",
  ]
}
