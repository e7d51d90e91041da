const sample = Message {
  point: Point { time: 60, level: 553 },
  reason: :turn,
  link: :line(51, 540),
  tolerance: 10,
  heartbeat: 300,
}

// The checksum here came from zlib.
expect sample.to_line() == "1970-01-01T00:01:00Z,55.3,turn,line:9:54.0,1.0,300,c591d573"

test "an older encoder's message is still read" {
  expect parse("1970-01-01T00:01:00Z,55.3,turn,line:9,1.0,300,7ecbb174")
    == Message { ..sample, link: :line(51, none) }
}

test "a message reads back" (message: Message) { expect parse(message.to_line()) == message }

test "a message that's cut short, or has any one byte changed, is refused" {
  whole = sample.to_line().into_bytes()
  for at, original in whole {
    expect parse(whole[..at]) is none
    for byte in 0..=255 {
      var damaged = copy whole
      damaged[at] = u8(byte)
      expect (parse(damaged) is none) == (byte != original)
    }
  }
}

test "a right checksum doesn't excuse a wrong field" {
  body = each(
    "1970-01-01T00:01:00Z,55.3,turn,line:0,1.0,300",
    "1970-01-01T00:01:00Z,55.3,turn,line:-1,1.0,300",
    "1970-01-01T00:01:00Z,55.3,turn,gap:999999999999,1.0,300",
    "1970-01-01T00:01:00Z,55.3,turn,curve:9,1.0,300",
    "1970-01-01T00:01:00Z,55.3,turn,line,1.0,300",
    "1970-01-01T00:01:00Z,55.3,turn,line:9:,1.0,300",
    "1970-01-01T00:01:00Z,55.3,turn,line:9:54.05,1.0,300",
    "1970-01-01T00:01:00Z,55.3,turn,gap:9:54.0,1.0,300",
    "1970-01-01T00:01:00Z,55.3,whim,line:9,1.0,300",
    "1970-01-01T00:01:00Z,55.3,turn,line:9,-1.0,300",
    "1970-01-01T00:01:00Z,55.3,turn,line:9,1.0,0",
    "1970-01-01T00:01:00Z,55.3,turn,line:9,1.0",
  )
  expect parse("{body},{checksum(body)}") is none
}
