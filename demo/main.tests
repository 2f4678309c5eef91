import system { FakeLog, FakeStdout }

test "the demo shows each way that a close can end" {
  var stdout = FakeStdout.new()
  code = with Console = edit stdout, Log = FakeLog.new() { main() }
  expect code == 0
  expect stdout.out.utf8_lossy().lines() == [
    "A tree that nobody kept: freed",
    "A tree with one branch kept: freed after copying 3 objects out",
    "  (a + b) now lives in the root",
    "A tree that a cache forgot to drop:",
    "  waiting for 1 visit, since more than the budget of 4 objects is reached: "
      + "link 0 of object 3 of the root points at object 6 of region 2.2",
    "  \"cache\" still points at ((a + b) * (c - d))",
    "  with that link cleared, the region is freed",
    "Two modules that import each other: freed",
  ]
}
