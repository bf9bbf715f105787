import system { FakeLog, FakeStdout }

test "the radios take the best channels, and one moves up to the channel that's vacated" {
  var stdout = FakeStdout.new()
  code = with Console = edit stdout, Log = FakeLog.new() { main() }
  expect code == 0
  expect stdout.out.utf8_lossy().lines() == [
    "After exploring for 1200 rounds:",
    "  Ann: seeking, counted 3 radios",
    "  Bob: seeking, counted 3 radios",
    "  Cat: seeking, counted 3 radios",
    "50 rounds later:",
    "  Ann: settled, counted 3 radios, holds channel 5 (mean reward 0.56)",
    "  Bob: settled, counted 3 radios, holds channel 3 (mean reward 0.96)",
    "  Cat: settled, counted 3 radios, holds channel 1 (mean reward 0.80)",
    "1000 rounds after the radio on channel 3 was switched off:",
    "  Ann: settled, counted 3 radios, holds channel 3 (mean reward 0.94)",
    "  Cat: settled, counted 3 radios, holds channel 1 (mean reward 0.80)",
  ]
}
