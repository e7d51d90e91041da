import system { FakeDisk, FakeStdin }

with Fs, Disk, FileInfo, FileControl = FakeDisk.new()

test "a blank line has a number but no content, and only the last line can lack an ending"
    with Stdin = FakeStdin.new("\u{feff} one \r\n\r\ntwo") {
  var lines = Lines.open(none), found = List<Text>()
  while lines.read() is some(line) {
    found.push("{line.number} {line.content()?.utf8_lossy() else "blank"} {line.has_ending}")
  }

  expect found == ["1 one true", "2 blank true", "3 two false"]
}

test "a line isn't ready until its ending has come" with Stdin = FakeStdin.new("one\ntwo\nthr") {
  var lines = Lines.open(none)
  for is_ready in [false, true, false] {
    expect lines.is_next_ready() == is_ready
    _ = lines.read()
  }
}
