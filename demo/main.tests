import system { FakeLog, FakeStdout }

test "the demo shows each form, and its script makes a million appends" {
  set_time_limit(120s)
  var stdout = FakeStdout.new()
  code = with Console = edit stdout, Log = FakeLog.new() { main() }
  expect code == 0
  expect stdout.out.utf8_lossy().lines() == [
    "greeting: 16 bytes, inline",
    "page: 16000 bytes, rope",
    "flattened: 16000 bytes, flat",
    "half of it: 8000 bytes, slice",
    "a tiny part: 128 bytes, flat",
    "cutting ü in half: offset 3 is inside a character",
    "the script's text: 6888890 bytes, rope",
    "it ends with [999998 999999 ]",
  ]
}
