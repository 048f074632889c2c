import system { FakeLog, FakeStdout }

test "the meter's total agrees with its log, through a bad block and two power cuts" {
  var stdout = FakeStdout.new()
  code = with Console = edit stdout, Log = FakeLog.new() { main() }
  expect code == 0
  expect stdout.out.utf8_lossy().lines().last_items(9) == [
    "The power is cut in mid-payment",
    "After a restart, the total is 200 cents, and the log has",
    "  block 1, at physical block 9: 150 cents",
    "  block 2, at physical block 56: 50 cents",
    "The power is cut in mid-payment",
    "After a restart, the total is 400 cents, and the log has",
    "  block 1, at physical block 9: 150 cents",
    "  block 2, at physical block 56: 50 cents",
    "  block 3, at physical block 11: 200 cents",
  ]
}
