import system { FakeDisk, FakeStdout }

test "lines are written in order, in whole lines that a pipe takes at once" (sizes: List<u8>)
    with Stdout = FakeStdout.new() {
  var out = Output(), expected = ""
  for _ in 0..20 {
    for size in sizes {
      out.print("x".repeat(size))
      expected.add("{"x".repeat(size)}\n")
    }
  }

  out.flush()
  expect Stdout.out == expected.bytes
  for call in Stdout.write_unbuffered.calls {
    expect call.args.data.size <= 4096 and call.args.data.ends_with("\n")
  }
}

test "an output of unknown kind isn't taken for a pipe"
    with Fs, Disk, FileInfo, FileControl = FakeDisk.new() {
  expect not LostOutput { reason: :closed }.is_closed_pipe()
}
