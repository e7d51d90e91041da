// Works out what a set of messages says about each second.
import ./line { Point }
import ./message { Message }
import ./units { Bound, Level, Second, Tolerance }

// Why nothing is known about some seconds.
pub type Cause =
  | lost        // At least one message was sent and didn't arrive.
  | unmeasured  // The monitor says that it had no readings.
  | restart     // The next message is from a new run of the encoder.
  | unheard     // It's before anything that the messages mention.
  | pending     // It's after the last message, but no sign of life is due yet.
  | silent      // It's after the last message, and a sign of life is overdue.

pub type Knowledge =
  | exact(Level)
  | line(start: Point, end: Point, tolerance: Tolerance)
  | unobserved(Cause)

// The seconds from `first` to `last`, including both.
pub data Period { first: Second, last: Second } where first <= last

// A line's span leaves out its two ends, which are exact.
pub data Span { period: Period, known: Knowledge }
  where (if known is :line(start, end, _) {
    start.time < period.first and period.last < end.time
  } else {
    true
  })

// The times of two messages that can't both have come from one monitor with a steady clock.
pub type Conflict { pub earlier: Second, pub later: Second }

// The period to report on. An end that isn't given is the furthest that the messages mention.
pub fn period_of(messages: [Message], from: Second?, until: Second?) -> Period? {
  claim if result is some(whole) {
    is_start(whole.first, messages, from) and is_end(whole.last, messages, until)
  }

  claim if result is none {
    every first: Second, last: Second {
      if is_start(first, messages, from) and is_end(last, messages, until) { last < first }
    }
  }

  first = from else try messages.map(each => each.link.previous() else each.point.time).min()
  last = until else try messages.map(each => each.point.time).max()
  if first <= last { Period { first, last } } else { none }
}

pub spec fn is_start(time: Int, messages: [Message], from: Second?) -> Bool {
  if from is some(given) { return time == given }
  (any each in messages { time == first_mentioned(each) })
    and every each in messages { time <= first_mentioned(each) }
}

pub spec fn is_end(time: Int, messages: [Message], until: Second?) -> Bool {
  if until is some(given) { return time == given }
  any latest in messages { time == latest.point.time and is_latest(latest, messages) }
}

// Returns spans that follow one another, and cover the whole period. The messages may be in any
// order, and may be repeated.
pub fn decode(messages: [Message], whole: Period) -> List<Span> {
  claim if succeeds { covers(result, whole.first, whole.last) }
  claim if succeeds {
    every span in result { agrees(span, messages) }
  }

  claim if succeeds {
    every span in result { has_right_cause(span, messages, whole.last) }
  }

  claim if fails {
    any a in messages, b in messages { conflict(a, b) }
  }

  ordered = in_order(messages)
  spans_of(ordered, whole)
}

// Whether each span starts just after the one before it, and together they fill `first..=last`.
pub spec fn covers(spans: [Span], first: Int, last: Int) -> Bool {
  if spans.is_empty() { return last < first }
  spans[0].period.first == first
    and spans[spans.size - 1].period.last == last
    and every i in 1..spans.size { spans[i].period.first == spans[i - 1].period.last + 1 }
}

// Whether a span says all that the messages do about its seconds, and no more.
pub spec fn agrees(span: Span, messages: [Message]) -> Bool {
  first = span.period.first
  last = span.period.last
  match span.known {
    :exact(level) => first == last
      and any each in messages { each.point.time == first and each.point.level == level }
    :line(start, end, tolerance) => any a in messages, b in messages {
      a.point == start and b.point == end and is_joined(a, b) and b.tolerance == tolerance
    }
    :unobserved(_) => (every each in messages { not first <= each.point.time <= last })
      and every a in messages, b in messages {
        if is_joined(a, b) { last < a.point.time or b.point.time < first }
      }
  }
}

// Whether an unobserved span has the cause that the messages give it, in a report that ends at
// `until`. No span can meet two of these conditions.
pub spec fn has_right_cause(span: Span, messages: [Message], until: Int) -> Bool {
  :unobserved(cause) = span.known else return true
  first = span.period.first
  last = span.period.last
  match cause {
    :lost => (any each in messages { first_mentioned(each) <= first }) and any next in messages {
      is_next(next, last, messages) and names_a_missing_one(next, messages)
    }
    :unmeasured => any a in messages, b in messages {
      b.link == :gap(a.point.time) and a.point.time < first and last < b.point.time
    }
    :restart => (any each in messages { each.point.time < first })
      and any next in messages { is_next(next, last, messages) and next.link == :first }
    :unheard => messages.size > 0 and every each in messages { last < first_mentioned(each) }
    :pending => any latest in messages {
      is_latest(latest, messages) and latest.point.time < first and until < next_due(latest)
    }
    :silent => messages.is_empty() or any latest in messages {
      is_latest(latest, messages) and latest.point.time < first and next_due(latest) <= until
    }
  }
}

// The earliest second that a message speaks of.
pub spec fn first_mentioned(sent: Message) -> Int { sent.link.previous() else sent.point.time }

// The second by which a monitor that's measuring sends another message.
pub spec fn next_due(sent: Message) -> Int { sent.point.time + sent.heartbeat }

// Whether `next` is the first of the messages after `time`.
pub spec fn is_next(next: Message, time: Int, messages: [Message]) -> Bool {
  time < next.point.time and every each in messages { not time < each.point.time < next.point.time }
}

pub spec fn is_latest(latest: Message, messages: [Message]) -> Bool {
  every each in messages { each.point.time <= latest.point.time }
}

pub spec fn names_a_missing_one(later: Message, messages: [Message]) -> Bool {
  later.link != :first and every each in messages {
    not is_joined(each, later) and later.link != :gap(each.point.time)
  }
}

pub spec fn is_joined(earlier: Message, later: Message) -> Bool {
  later.link == :line(earlier.point.time, earlier.point.level)
    or later.link == :line(earlier.point.time, none)
}

// Whether two messages differ about one second, or `later` skips over `earlier`.
pub spec fn conflict(earlier: Message, later: Message) -> Bool {
  earlier.point.time == later.point.time and earlier != later
    or later.link.previous() is some(time) and time < earlier.point.time < later.point.time
}

// Sorts the messages by time, drops repeats, and fails if any two conflict.
fn in_order(messages: [Message]) -> List<Message> {
  claim if succeeds { is_ordered(result) }
  claim if succeeds {
    every each in result { messages.has(each) }
  }

  claim if succeeds {
    every each in messages { result.has(each) }
  }

  claim if fails {
    any a in messages, b in messages { conflict(a, b) }
  }

  var sorted = copy messages, ordered = List<Message>()
  sorted.sort_by_int(each => each.point.time)
  for at, later in sorted {
    invariant every each in sorted[..at] { ordered.has(each) }
    invariant if at == 0 { ordered.is_empty() } else { ordered.last() == sorted[at - 1] }

    if ordered.last() is some(earlier) {
      if later == earlier { continue }
      time = earlier.point.time
      if later.point.time == time or later.link.previous() is some(named) and named < time {
        fail Conflict { earlier: time, later: later.point.time }
      }
    }

    ordered.push(later)
  }

  ordered
}

spec fn is_ordered(messages: [Message]) -> Bool {
  every i in 0..messages.size, j in 0..i {
    messages[j].point.time < messages[i].point.time
      and (messages[i].link.previous() is not some(named) or messages[j].point.time <= named)
  }
}

fn spans_of(ordered: [Message], whole: Period) -> List<Span> {
  proved require is_ordered(ordered)

  claim covers(result, whole.first, whole.last)
  claim every span in result { agrees(span, ordered) }
  claim every span in result { has_right_cause(span, ordered, whole.last) }

  earliest = ordered.first() else return [Span { period: whole, known: :unobserved(:silent) }]

  // If the earliest message names one before it, that one was lost.
  var spans = List<Span>()
  mentioned = earliest.link.previous() else earliest.point.time
  add_span(edit spans, whole, whole.first, mentioned - 1, :unobserved(:unheard))
  add_span(edit spans, whole, mentioned, earliest.point.time - 1, :unobserved(:lost))

  for at, earlier in ordered {
    invariant covers(
      spans,
      whole.first,
      if at < ordered.size { min(ordered[at].point.time - 1, whole.last) } else { whole.last },
    )

    time = earlier.point.time
    add_span(edit spans, whole, time, time, :exact(earlier.point.level))
    if ordered.get(at + 1) is some(later) {
      add_span(edit spans, whole, time + 1, later.point.time - 1, between(earlier, later))
    } else {
      add_span(edit spans, whole, time + 1, whole.last, :unobserved(after(earlier, whole.last)))
    }
  }

  spans
}

// Adds the part of `first..=last` that's inside the whole period, if there's any.
fn add_span(edit spans: List<Span>, whole: Period, first: Int, last: Int, known: Knowledge) {
  proved require if known is :line(start, end, _) { start.time < first and last < end.time }

  from = max(first, whole.first)
  to = min(last, whole.last)
  if from <= to {
    spans.push(Span { period: Period { first: from, last: to }, known })
  }
}

// What's known of the seconds between two messages, when no other arrived between them.
fn between(earlier: Message, later: Message) -> Knowledge {
  start = earlier.point
  match later.link {
    :line(time, level) if time == start.time and (level is none or level == start.level) =>
      :line(start, later.point, later.tolerance)
    :gap(time) if time == start.time => :unobserved(:unmeasured)
    :line(_, _) | :gap(_) => :unobserved(:lost)
    :first => :unobserved(:restart)
  }
}

// Steady noise sends nothing for a while, too, so it's only silence once a heartbeat is missed.
fn after(latest: Message, until: Second) -> Cause {
  if until - latest.point.time >= latest.heartbeat { :silent } else { :pending }
}

// A reconstructed level. The reading was from `low` to `high`, including both.
pub data Estimate { level: Level, low: Bound, high: Bound }

pub fn Span.estimate(self, time: Second) -> Estimate? {
  require @period.first <= time <= @period.last

  match @known {
    :exact(level) => Estimate { level, low: level, high: level }
    :line(start, end, tolerance) => {
      level = line.level_at(start, end, time)
      Estimate { level, low: level - tolerance, high: level + tolerance }
    }
    :unobserved(_) => none
  }
}
