import system { FakeLog, FakeStdout }

test "Bolt can't take Acme's room, by a write, a link or a move" {
  var stdout = FakeStdout.new()
  code = with Console = edit stdout, Log = FakeLog.new() { main() }
  expect code == 0

  printed = stdout.out.utf8_lossy()
  expect printed.lines().filter(line => line.contains(": ")) == [
    "Bolt writes 600 blocks: done",
    "Bolt writes one more byte: refused, since a guarantee couldn't be kept: "
      + "the volume is 1 block short",
    "Acme's site writes 240 blocks: done",
    "Acme moves the video to its logs: refused, since there's no room: "
      + "a directory's ceiling is 140 blocks short",
    "Bolt links to the video: refused, since a file can't have names in two budgets",
    "Acme hands its site to Bolt: refused, since a guarantee couldn't be kept: "
      + "the volume is 250 blocks short",
    "Bolt cuts its dump to 350 blocks: done",
    "Acme hands its site to Bolt: done",
  ]
}
