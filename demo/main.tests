import system { FakeLog, FakeStdout }

test "the demo prints a news story, a recipe and a poll" {
  var stdout = FakeStdout.new()
  _ = with Console = edit stdout, Log = FakeLog.new() { main() }
  expect stdout.out.utf8_lossy().lines() == [
    "Trains on time: nearly two in three",
    "Trains late: just over one in seven",
    "Trains canceled: nearly 1 in 100",
    "Trains derailed: 1 in 10,000",
    "Cups of flour: 2¾",
    "Cups of milk: about ⅔",
    "Cups of oil: about ⅛",
    "Cups of sugar: about 1",
    "Yes: just over five in ten",
    "No: nearly three in ten",
    "Unsure: nearly two in ten",
    "Yes: nearly 51%",
    "No: just over 29%",
    "Unsure: nearly 20%",
  ]
}
