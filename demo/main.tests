import system { FakeDisk, FakeEnv, FakeLog, FakeStdout }

with Fs, Disk, FileInfo, FileControl = FakeDisk.new(), Env = FakeEnv.new(), Log = FakeLog.new()

test "all sixty are drawn at times, the submarine never flickers, and the whale blinks whole" {
  var stdout = FakeStdout.new()
  code = with Console = edit stdout { main() }
  expect code == 0
  expect stdout.out.utf8_lossy().lines() == [
    "300 frames of 60 objects in 8 slots",
    "most drawn in a frame: 60",
    "most left out of a frame: 28",
    "most frames in a row that one was left out: 2",
    "times the submarine was left out: 0",
    "times the whale was left out whole: 49",
    "times the whale was drawn with a part missing: 0",
  ]
}

test "--gif saves every frame" {
  var stdout = FakeStdout.new()
  code = with Console = edit stdout, Env = FakeEnv { arguments: ["--gif", "reef.gif"] } { main() }
  expect code == 0
  bytes = io.read("reef.gif")
  frame_start: [u8] = [0x21, 0xf9, 4, 0, 2, 0, 0, 0, 0x2c]
  expect bytes.starts_with("GIF89a") and bytes.ends_with([0, 0x3b])
  expect List.filled_by(bytes.size, at => bytes[at..].starts_with(frame_start)).count(it => it)
    == 300
}
