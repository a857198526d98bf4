import system { FakeLog, FakeStdout }

test "the hesitation doesn't split an attempt, and only the first one can be saved" {
  var stdout = FakeStdout.new()
  code = with Console = edit stdout, Log = FakeLog.new() { main() }
  expect code == 0

  printed = stdout.out.utf8_lossy()
  expect printed.lines().filter(line => line.contains(" s  ")) == [
    " 2.6 s  An attempt of 49 frames, of which 15 are lead-in.",
    " 2.6 s  Saved as a favorite.",
    " 7.7 s  An attempt of 69 frames, of which 15 are lead-in.",
    " 7.7 s  Refused: saving would leave live recording 48 frames short.",
    "12.2 s  An attempt of 49 frames, of which 15 are lead-in.",
    "12.2 s  Refused: saving would leave live recording 28 frames short.",
  ]

  expect printed.count("replay, frame") == 3 and printed.count("favorite, frame") == 2
}
