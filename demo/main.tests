import system { FakeLog, FakeStdout }

test "the dinner is planned, but the salmon can't outlast the speeches" {
  var stdout = FakeStdout.new()
  with Console = edit stdout, Log = FakeLog.new() { main() }
  printed = stdout.out.utf8_lossy()
  expect printed.starts_with("Service from 18:00 to 20:30\n")
  expect printed.ends_with(
    "Refused: the kitchen can't keep up: Salmon at Left has no pan at 19:39\n"
  )
}
