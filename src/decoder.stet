// Works out what a set of messages says about each second.
import ./line { Point }
import ./message { Message }
import ./units { Bound, Level, Second, Tolerance }

// Why nothing is known about some seconds.
pub type Cause =
  | lost        // At least one message was sent and didn't arrive.
  | unmeasured  // The monitor says that it had no readings.
  | restart     // The next message is from a new run of the encoder.

// What's known about a stretch of seconds.
pub type Span =
  | exact(Point)
  | line(start: Point, end: Point, tolerance: Tolerance)  // This leaves out the two points.
  | unobserved(first: Second, last: Second, cause: Cause)

// Two messages that can't both have come from one monitor, around this time.
pub type Conflict { pub time: Second }

// Returns spans that follow one another, from the first second that the messages mention to the
// last. The messages may be in any order, and may be repeated.
pub fn decode(take messages: List<Message>) -> List<Span> {
  messages.sort_by_int(each => each.point.time)
  messages.dedup()

  var spans = List<Span>()
  for at, later in messages {
    between = if at == 0 { span_before(later) } else { span_between(messages[at - 1], later) }
    if between is some(span) { spans.push(span) }
    spans.push(:exact(later.point))
  }

  spans
}

// If the earliest message that arrived names one before it, that one was lost.
fn span_before(earliest: Message) -> Span? {
  :unobserved(try earliest.link.previous(), earliest.point.time - 1, :lost)
}

// The seconds between two messages, when no other arrived between them. It's none if there are no
// such seconds.
fn span_between(earlier: Message, later: Message) -> Span? {
  start = earlier.point.time
  end = later.point.time
  if end <= start or later.link.previous() is some(time) and time < start {
    fail Conflict { time: start }
  }

  if end == start + 1 { return none }

  cause: Cause = match later.link {
    :line(time) if time == start => return :line(earlier.point, later.point, later.tolerance)
    :gap(time) if time == start => :unmeasured
    :line(_) | :gap(_) => :lost
    :first => :restart
  }

  :unobserved(start + 1, end - 1, cause)
}

// A reconstructed level. The reading was from `low` to `high`, including both.
pub data Estimate { level: Level, low: Bound, high: Bound }

// The first and last seconds of the span.
pub fn Span.first(self) -> Int {
  match self {
    :exact(point) => point.time
    :line(start, _, _) => start.time + 1
    :unobserved(first, _, _) => first
  }
}

pub fn Span.last(self) -> Int {
  match self {
    :exact(point) => point.time
    :line(_, end, _) => end.time - 1
    :unobserved(_, last, _) => last
  }
}

pub fn Span.estimate(self, time: Second) -> Estimate? {
  require @first() <= time <= @last()

  match self {
    :exact(point) => Estimate { level: point.level, low: point.level, high: point.level }
    :line(start, end, tolerance) => {
      level = line.level_at(start, end, time)
      Estimate { level, low: level - tolerance, high: level + tolerance }
    }
    :unobserved(_, _, _) => none
  }
}
