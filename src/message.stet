// What a monitor sends, and how that's written as a line of text:
//
//     TIME,LEVEL,REASON,LINK,TOLERANCE,HEARTBEAT,CHECKSUM
//
// Each message carries its own tolerance and heartbeat, so that losing one can't change what
// another one means.
import crc
import ./line { Point }
import ./units { Level, Second, Tolerance }

// The most seconds between messages from a monitor that's measuring.
pub type Heartbeat = Int where 1 <= it <= units.last_second - units.first_second

// Returns none for a duration that isn't whole seconds, or is out of range.
pub fn to_heartbeat(duration: Duration) -> Heartbeat? {
  if duration.micros() % 1_000_000 != 0 { return none }
  Heartbeat.of(duration.seconds())
}

// Why a point was sent. This is for people, and the decoder doesn't depend on it.
pub type Reason =
  | start      // It's the first reading, or the first after some seconds without one.
  | turn       // The line couldn't reach the next reading without straying.
  | loud       // It's above the event threshold.
  | heartbeat  // A sign of life was due.
  | control    // The next reading has another tolerance.
  | end        // It's the last reading, or the last before some seconds without one.

// How a point relates to the one that was sent before it. That one is named by its time, since a
// counter would start again when the monitor restarts, and could join points from different runs.
//
// Two runs can still share a second, so a line also names the level that it starts from. Only
// messages from older encoders leave that out.
pub type Link =
  | first                 // Nothing was sent before it since the encoder started.
  | line(Second, Level?)  // Every second in between was measured, and is near the straight line.
  | gap(Second)           // Nothing in between was measured.

pub fn Link.previous(self) -> Second? {
  match self {
    :first => none
    :line(time, _) | :gap(time) => time
  }
}

pub data Message {
  point: Point,
  reason: Reason,
  link: Link,
  tolerance: Tolerance,
  heartbeat: Heartbeat,
} where (if link.previous() is some(time) { time < point.time } else { true })

// A message speaks for the seconds from this one to its own.
pub fn Message.first_spoken(self) -> Second {
  if @link.previous() is some(time) { time + 1 } else { @point.time }
}

pub fn Message.to_line(self) -> Text {
  link = match @link {
    :first => "first"
    :line(time, some(level)) => "line:{@point.time - time}:{units.decibels_text(level)}"
    :line(time, none) => "line:{@point.time - time}"
    :gap(time) => "gap:{@point.time - time}"
  }

  time = units.time_text(@point.time)
  level = units.decibels_text(@point.level)
  body = "{time},{level},{@reason.name},{link},{units.decibels_text(@tolerance)},{@heartbeat}"
  "{body},{checksum(body)}"
}

const time_size = "2027-01-07T22:00:00Z".size
const comma_count = 6
const checksum_size = 8

// Finds the messages that are written just as an encoder writes them, whatever stands beside them.
//
// It tries each place where a time could end. It doesn't skip past a message that it finds, since
// the next one's first digits may have happened to complete its checksum. A try stops at its sixth
// comma, so only a few tries read each byte, however long the line is.
pub fn find_whole(bytes: [u8]) -> List<Message> {
  claim every each in result { is_written_in(bytes, each) }
  claim are_all_parsed(result)

  var whole = List<Message>()
  for comma in time_size..bytes.size {
    if bytes[comma] != ',' or bytes[comma - 1] != 'Z' { continue }
    text = up_to_checksum_end(bytes[comma - time_size..]) else continue
    whole.push(parse_part(text) else continue)
  }

  whole
}

// Whether these are just the messages that have been read, from lines and from parts of lines.
pub spec fn are_all_parsed(messages: [Message]) -> Bool {
  include_all_parsed(messages) and every each in messages { was_parsed(each) }
}

pub spec fn include_all_parsed(messages: [Message]) -> Bool {
  (every parse_line(_) returned parsed { parsed is not some(each) or messages.has(each) })
    and every parse_part(_) returned parsed { parsed is not some(each) or messages.has(each) }
}

pub spec fn was_parsed(message: Message) -> Bool {
  (any parse_line(_) returned parsed { parsed == message })
    or any parse_part(_) returned parsed { parsed == message }
}

spec fn is_written_in(bytes: [u8], message: Message) -> Bool {
  any start in 0..bytes.size { bytes[start..].starts_with(message.to_line()) }
}

// What would be the message, if the bytes start with one.
fn up_to_checksum_end(bytes: [u8]) -> [u8]? {
  var checksum_at = 0
  for _ in 0..comma_count { checksum_at += 1 + try bytes[checksum_at..].find(',') }
  bytes.slice(0, checksum_at + checksum_size)
}

// Reads a line that's just one message. The line's ends show where that starts and stops, so its
// fields may have any spelling, such as `60` for `60.0`.
pub fn parse_line(bytes: [u8]) -> Message? { parse(bytes) }

// Part of a line is only a guess at where a message stands, among bytes that are known to be
// damaged. So it only counts if it's just what an encoder would write.
fn parse_part(bytes: [u8]) -> Message? {
  claim if result is some(message) { message.to_line().bytes == bytes }

  message = try parse(bytes)
  if message.to_line().bytes == bytes { message } else { none }
}

// Returns none for bytes that are damaged, or that aren't a message.
fn parse(bytes: [u8]) -> Message? {
  (body, some(sum)) = (try bytes.utf8()).cut_last(',') else return none
  if sum != checksum(body) { return none }
  [time, level, reason, link, tolerance, heartbeat] = body.split(',').list() else return none
  point = Point { time: try units.parse_time(time), level: try units.parse_level(level) }
  Message {
    point,
    reason: try Reason.from_name(reason),
    link: try parse_link(link, point.time),
    tolerance: try units.parse_tolerance(tolerance),
    heartbeat: try Heartbeat.of(try heartbeat.parse_digits(10)),
  }
}

fn parse_link(text: Str, time: Second) -> Link? {
  claim if result is some(link) and link.previous() is some(earlier) { earlier < time }

  if text == "first" { return :first }
  (kind, some(rest)) = text.cut(':') else return none
  (digits, level) = rest.cut(':')
  seconds_back = try digits.parse_digits(10)
  if not 1 <= seconds_back <= time - units.first_second { return none }
  start = time - Int(seconds_back)
  match (kind, level) {
    ("line", some(decibels)) => :line(start, try units.parse_level(decibels))
    ("line", none) => :line(start, none)
    ("gap", none) => :gap(start)
    else => none
  }
}

fn checksum(body: Str) -> Text { Int(crc.crc32(0, body)).hex(checksum_size) }
