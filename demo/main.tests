import system { FakeLog, FakeStdout }

test "both signs end up showing the last gate" {
  var stdout = FakeStdout.new()
  code = with Console = edit stdout, Log = FakeLog.new() { main() }
  printed = stdout.out.utf8_lossy()
  expect code == 0
  expect printed.contains("hall is sent 4:'8' 19:'7' at a cost of 6")
  expect printed.contains("platform is sent 4:'8 Leeds   Gate 7' at a cost of 36")
  expect printed.contains("platform shows [09:18 Leeds   Gate 7] and is behind")
  expect printed.contains("hall shows [09:18 Leeds   Gate 9] and is up to date")
  expect printed.ends_with("platform shows [09:18 Leeds   Gate 9] and is up to date\n")
}
