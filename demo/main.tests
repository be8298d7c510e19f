import system { FakeLog, FakeStdout }

test "the demo reads between the probes, and nowhere else" {
  var stdout = FakeStdout.new()
  code = with Console = edit stdout, Log = FakeLog.new() { main() }
  printed = stdout.out.utf8_lossy()
  expect code == 0
  expect printed.contains("surface probes: the points are all coplanar")
  expect printed.contains("16.79 C, with 8056 ppb of oxygen (exactly 16113/2)")
  expect printed.contains("At (30, 20, 8): the query is outside the hull")
  expect printed.contains("Short of oxygen, with 5000 ppb or less:\n  60.5 of 3266.7 m3, or 1.9%")
  expect printed.contains("Of its 8 triangles, 4 are where the survey ends.")
}
