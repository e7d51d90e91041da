// Works out what a set of messages says about each second.
import ./line { Point }
import ./message { Message }
import ./units { Bound, Level, Second, Tolerance }

// Why nothing is known about some seconds.
pub type Cause =
  | lost        // At least one message was sent and didn't arrive.
  | unmeasured  // The monitor says that it had no readings.
  | restart     // The next message is from a new run of the encoder.
  | unheard     // It's before anything that the messages mention.
  | pending     // It's after the last message, but no sign of life is due yet.
  | silent      // It's after the last message, and a sign of life is overdue.

pub type Knowledge =
  | exact(Level)
  | line(start: Point, end: Point, tolerance: Tolerance)
  | unobserved(Cause)

// The seconds from `first` to `last`, including both.
pub data Period { first: Second, last: Second } where first <= last

// A line's span leaves out its two ends, which are exact.
pub data Span { period: Period, known: Knowledge }
  where (if known is :line(start, end, _) {
    start.time < period.first and period.last < end.time
  } else {
    true
  })

// Two messages that can't both have come from one monitor, around this time.
pub type Conflict { pub time: Second }

// The period to report on. An end that isn't given is the furthest that the messages mention.
pub fn period_of(messages: [Message], from: Second?, until: Second?) -> Period? {
  first = from else try messages.map(each => each.link.previous() else each.point.time).min()
  last = until else try messages.map(each => each.point.time).max()
  if first <= last { Period { first, last } } else { none }
}

// Returns spans that follow one another, and cover the whole period. The messages may be in any
// order, and may be repeated.
pub fn decode(take messages: List<Message>, whole: Period) -> List<Span> {
  messages.sort_by_int(each => each.point.time)
  messages.dedup()
  earliest = messages.first() else return [Span { period: whole, known: :unobserved(:silent) }]

  // If the earliest message names one before it, that one was lost.
  var spans = List<Span>()
  mentioned = earliest.link.previous() else earliest.point.time
  add_span(edit spans, whole, whole.first, mentioned - 1, :unobserved(:unheard))
  add_span(edit spans, whole, mentioned, earliest.point.time - 1, :unobserved(:lost))

  for at, earlier in messages {
    time = earlier.point.time
    add_span(edit spans, whole, time, time, :exact(earlier.point.level))
    if messages.get(at + 1) is some(later) {
      add_span(edit spans, whole, time + 1, later.point.time - 1, between(earlier, later))
    } else {
      add_span(edit spans, whole, time + 1, whole.last, :unobserved(after(earlier, whole.last)))
    }
  }

  spans
}

// Adds the part of `first..=last` that's inside the whole period, if there's any.
fn add_span(edit spans: List<Span>, whole: Period, first: Int, last: Int, known: Knowledge) {
  from = max(first, whole.first)
  to = min(last, whole.last)
  if from <= to {
    spans.push(Span { period: Period { first: from, last: to }, known })
  }
}

// What's known of the seconds between two messages, when no other arrived between them.
fn between(earlier: Message, later: Message) -> Knowledge {
  start = earlier.point.time
  if later.point.time <= start or later.link.previous() is some(time) and time < start {
    fail Conflict { time: start }
  }

  match later.link {
    :line(time) if time == start => :line(earlier.point, later.point, later.tolerance)
    :gap(time) if time == start => :unobserved(:unmeasured)
    :line(_) | :gap(_) => :unobserved(:lost)
    :first => :unobserved(:restart)
  }
}

// Steady noise sends nothing for a while, too, so it's only silence once a heartbeat is missed.
fn after(latest: Message, until: Second) -> Cause {
  if until - latest.point.time >= latest.heartbeat { :silent } else { :pending }
}

// A reconstructed level. The reading was from `low` to `high`, including both.
pub data Estimate { level: Level, low: Bound, high: Bound }

pub fn Span.estimate(self, time: Second) -> Estimate? {
  require @period.first <= time <= @period.last

  match @known {
    :exact(level) => Estimate { level, low: level, high: level }
    :line(start, end, tolerance) => {
      level = line.level_at(start, end, time)
      Estimate { level, low: level - tolerance, high: level + tolerance }
    }
    :unobserved(_) => none
  }
}
