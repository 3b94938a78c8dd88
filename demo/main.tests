import system { FakeLog, FakeStdout }

test "the demo plays its schedule, and shows the heap staying the same size" {
  var stdout = FakeStdout.new()
  code = with Console = edit stdout, Log = FakeLog.new() { main() }
  expect code == 0
  lines = stdout.out.utf8_lossy().lines().map(Text)
  expect lines[0].ends_with("[track(1), track(2), track(3), news, track(4), jingle, track(5)]")
  expect lines[4..].map(line => line.words().map(Text)[1]) == ["18", "18", "18"]
}
