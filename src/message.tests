const sample = Message {
  point: Point { time: 60, level: 553 },
  reason: :turn,
  link: :line(51, 540),
  tolerance: 10,
  heartbeat: 300,
}

// The checksum here came from zlib.
expect sample.to_line() == "1970-01-01T00:01:00Z,55.3,turn,line:9:54.0,1.0,300,c591d573"

test "an older encoder's message is still read" {
  expect parse_line("1970-01-01T00:01:00Z,55.3,turn,line:9,1.0,300,7ecbb174")
    == Message { ..sample, link: :line(51, none) }
}

test "a message reads back" (message: Message) { expect parse_line(message.to_line()) == message }

test "a message that's cut short, or has any one byte changed, is refused" {
  whole = sample.to_line().into_bytes()
  for at, original in whole {
    expect parse_line(whole[..at]) is none
    for byte in 0..=255 {
      var damaged = copy whole
      damaged[at] = u8(byte)
      expect (parse_line(damaged) is none) == (byte != original)
      expect find_whole(concat(["x", damaged, "0"])).is_empty() == (byte != original)
    }
  }
}

test "a right checksum doesn't excuse a wrong field" {
  body = each(
    "1970-01-01T00:01:00Z,55.3,turn,line:0,1.0,300",
    "1970-01-01T00:01:00Z,55.3,turn,line:-1,1.0,300",
    "1970-01-01T00:01:00Z,55.3,turn,gap:999999999999,1.0,300",
    "1970-01-01T00:01:00Z,55.3,turn,curve:9,1.0,300",
    "1970-01-01T00:01:00Z,55.3,turn,line,1.0,300",
    "1970-01-01T00:01:00Z,55.3,turn,line:9:,1.0,300",
    "1970-01-01T00:01:00Z,55.3,turn,line:9:54.05,1.0,300",
    "1970-01-01T00:01:00Z,55.3,turn,gap:9:54.0,1.0,300",
    "1970-01-01T00:01:00Z,55.3,whim,line:9,1.0,300",
    "1970-01-01T00:01:00Z,55.3,turn,line:9,-1.0,300",
    "1970-01-01T00:01:00Z,55.3,turn,line:9,1.0,0",
    "1970-01-01T00:01:00Z,55.3,turn,line:9,1.0",
  )
  expect parse_line("{body},{checksum(body)}") is none
}

test "a message is found whatever stands beside it" (
  before: List<u8>,
  message: Message,
  after: List<u8>,
) {
  expect find_whole(concat([before, message.to_line(), after])) == [message]
}

test "a message is found after any part of another, which only counts if it's whole" (
  cut: Message,
  next: Message,
) {
  written = cut.to_line()
  for size in 1..=written.size {
    joined = written[..size] + next.to_line()
    expect find_whole(joined) == if joined.starts_with(written) { [cut, next] } else { [next] }
  }
}

test "two messages may share the digit that ends one and starts the other" {
  ends_in_two = "2027-01-07T22:00:13Z,60.0,end,line:2:60.0,1.0,300,17a82ff2"
  next = "2027-01-07T22:00:10Z,120.0,start,first,1.0,300,eddd7628"
  expect find_whole(ends_in_two + next[1..]).map(each => each.to_line()) == [ends_in_two, next]
}

test "a message that no encoder would write so is only read on a line of its own" {
  body = each(
    "1970-01-01T00:01:00Z,55.30,turn,line:9:54.0,1.0,300",
    "1970-01-01T00:01:00Z,55.3,turn,line:09:54,1,300",
    "1970-01-01T01:01:00+01:00,55.3,turn,line:9:54.0,1.0,300",
  )
  expect parse_line("{body},{checksum(body)}") == sample
  expect find_whole("x{body},{checksum(body)}") == []
}
