import system { FakeLog, FakeStdout }

test "the demo shows a conflict and each outcome" {
  var stdout = FakeStdout.new()
  code = with Console = edit stdout, Log = FakeLog.new() { main() }
  expect code == 0
  printed = stdout.out.utf8_lossy()
  for part in [
    " comes to ",
    "Complete:",
    "simplifies to A\n",
    "e * (i(A) * A) = e * e follows:\nlemma 0",
    "doesn't follow: its sides come to A * B and B * A\n",
    "Stuck on X + Y",
    "`rules` ran out",
    "simplifies to a + (c + n(b))\n",
  ] {
    expect printed.contains(part)
  }
}
