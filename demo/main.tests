import system { FakeLog, FakeStdout }

test "the demo skips the bad event, and accounts for all 80 ms" {
  var stdout = FakeStdout.new()
  code = with Console = edit stdout, Log = FakeLog.new() { main() }
  expect code == 0
  out = stdout.out.utf8_lossy()
  expect out.starts_with("Skipped end(\"main\") at 41 ms: ")
  expect out.count("   80     0  (all)\n") == 3
  expect out.contains("which leaves out 37 ms\ntotal  self\n   43     0  (all)\n")
  expect out.contains("What changed in April\n   20  (all)\n   45  food\n   75  food/cafes\n")
}

expect read_spending("refund -5") fails BadLine { line: "refund -5" }
