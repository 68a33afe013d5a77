import system { FakeDisk, FakeEnv, FakeLog, FakeStdout }

with Fs, Disk, FileInfo, FileControl = FakeDisk.new(), Env = FakeEnv.new(), Log = FakeLog.new()

test "all sixty are drawn at times, and the submarine never flickers" {
  var stdout = FakeStdout.new()
  code = with Console = edit stdout { main() }
  expect code == 0
  expect stdout.out.utf8_lossy().lines() == [
    "300 frames of 60 objects in 8 slots",
    "most drawn in a frame: 60",
    "most left out of a frame: 28",
    "most frames in a row that one was left out: 2",
    "times the submarine was left out: 0",
  ]
}
