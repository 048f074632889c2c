import system { FakeLog, FakeStdout }

test "the meter's tickets outlive a bad block and a power cut" {
  var stdout = FakeStdout.new()
  code = with Console = edit stdout, Log = FakeLog.new() { main() }
  expect code == 0
  expect stdout.out.utf8_lossy().lines().last_items(3) == [
    "  block 0, at physical block 8: 150 cents",
    "  block 1, at physical block 56: 50 cents",
    "  block 2, at physical block 10: the block is unfinished or damaged",
  ]
}
