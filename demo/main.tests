import system { FakeLog, FakeStdout }

test "only the changed plan's watcher outlives the schedule" {
  var stdout = FakeStdout.new()
  code = with Console = edit stdout, Log = FakeLog.new() { main() }
  expect code == 0
  expect stdout.out.utf8_lossy().lines() == [
    "schedule in use: freed 0 objects and 0 watchers, 1000 left",
    "schedule dropped: freed 1,001 objects and 999 watchers, 1 left",
    "violation of stale roster: [#417, #1]",
    "roster dropped: freed 1 object and 1 watcher, 0 left",
  ]
}
