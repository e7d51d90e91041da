// Works out what a set of messages says about each second.
import ./line { Point }
import ./message { Message }
import ./points { Points }
import ./sweep { Sweep }
import ./units { Bound, Level, Second, Tolerance }

// Why nothing is known about some seconds.
pub type Cause =
  | lost                // At least one message was sent and didn't arrive.
  | unmeasured          // The monitor says that it had no readings.
  | restart             // The next message is from a new run of the encoder.
  | unheard             // It's before anything that the messages mention.
  | pending             // It's after the last message, but no sign of life is due yet.
  | silent              // It's after the last message, and a sign of life is overdue.
  | conflict(Conflict)  // Messages dispute it.

// The times of two messages that dispute the first second of a span.
pub data Conflict { earlier: Second, later: Second }

pub fn Cause.name(self) -> Str {
  match self {
    :lost => "lost"
    :unmeasured => "unmeasured"
    :restart => "restart"
    :unheard => "unheard"
    :pending => "pending"
    :silent => "silent"
    :conflict(_) => "conflict"
  }
}

pub type Knowledge =
  | exact(Level)
  | line(start: Point, end: Point, tolerance: Tolerance)
  | unobserved(Cause)

// The seconds from `first` to `last`, including both.
pub data Period { first: Second, last: Second } where first <= last

pub fn Period.seconds(self) -> Int { @last - @first + 1 }

// A line's span leaves out its two ends, which are exact.
pub data Span { period: Period, known: Knowledge }
  where (if known is :line(start, end, _) {
    start.time < period.first and period.last < end.time
  } else {
    true
  })

// The period to report on. An end that isn't given is the furthest that the messages mention.
pub fn period_of(messages: [Message], from: Second?, until: Second?) -> Period? {
  claim if result is some(whole) {
    is_start(whole.first, messages, from) and is_end(whole.last, messages, until)
  }

  claim if result is none {
    every first: Second, last: Second {
      if is_start(first, messages, from) and is_end(last, messages, until) { last < first }
    }
  }

  first = from else try messages.map(each => each.link.previous() else each.point.time).min()
  last = until else try messages.map(each => each.point.time).max()
  if first <= last { Period { first, last } } else { none }
}

pub spec fn is_start(time: Int, messages: [Message], from: Second?) -> Bool {
  if from is some(given) { return time == given }
  (any each in messages { time == first_mentioned(each) })
    and every each in messages { time <= first_mentioned(each) }
}

pub spec fn is_end(time: Int, messages: [Message], until: Second?) -> Bool {
  if until is some(given) { return time == given }
  any latest in messages { time == latest.point.time and is_latest(latest, messages) }
}

// Returns spans that follow one another, and cover the whole period. The messages may be in any
// order, and may be repeated.
pub fn decode(messages: [Message], whole: Period) -> List<Span> {
  claim covers(result, whole.first, whole.last)
  claim every span in result { is_right(span, messages, whole.last) }
  claim splits_no_period(result)

  dated = Points(messages)
  var speakers = Sweep(messages), spans = List<Span>(), time = Int(whole.first)
  while time <= whole.last {
    // The spans so far cover the period up to `time`.
    invariant whole.first <= time <= whole.last + 1 and covers(spans, whole.first, time - 1)

    speakers.advance(time, proof_only(messages))
    span = first_span(Period { first: time, last: whole.last }, messages, speakers, dated)
    time = span.period.last + 1
    add_span(edit spans, span)
  }

  spans
}

// Whether each span starts just after the one before it, and together they fill `first..=last`.
pub spec fn covers(spans: [Span], first: Int, last: Int) -> Bool {
  if spans.is_empty() { return last < first }
  spans[0].period.first == first
    and spans[spans.size - 1].period.last == last
    and every i in 1..spans.size { spans[i].period.first == spans[i - 1].period.last + 1 }
}

// Whether no two neighboring spans are unobserved under the same name.
pub spec fn splits_no_period(spans: [Span]) -> Bool {
  every i in 1..spans.size {
    if spans[i - 1].known is :unobserved(a) and spans[i].known is :unobserved(b) {
      a.name() != b.name()
    }
  }
}

// Whether a span is right about each of its seconds, in a report that ends at `until`.
pub spec fn is_right(span: Span, messages: [Message], until: Int) -> Bool {
  names_a_dispute(span.known, span.period.first, messages)
    and every time in span.period.first..span.period.last + 1 {
      agrees(span.known, time, messages) and has_right_cause(span.known, time, messages, until)
    }
}

// Whether `known` says all that the messages do about a second, and no more.
pub spec fn agrees(known: Knowledge, time: Int, messages: [Message]) -> Bool {
  is_disputed(time, messages) == (known is :unobserved(:conflict(_))) and match known {
    :exact(level) => any each in messages { each.point.time == time and each.point.level == level }
    :line(start, end, tolerance) => any a in messages, b in messages {
      a.point == start and b.point == end and is_joined(a, b, messages) and b.tolerance == tolerance
    }
    :unobserved(:conflict(_)) => true
    :unobserved(_) => (every each in messages { each.point.time != time })
      and every a in messages, b in messages {
        if is_joined(a, b, messages) { not a.point.time < time < b.point.time }
      }
  }
}

// Whether an unobserved second has the cause that the messages give it. `agrees` settles which
// seconds are conflicts, and no other can meet two of these conditions.
pub spec fn has_right_cause(known: Knowledge, time: Int, messages: [Message], until: Int) -> Bool {
  :unobserved(cause) = known else return true
  match cause {
    :lost => (any each in messages { first_mentioned(each) <= time }) and any later in messages {
      names_a_missing_one(later, messages)
        and (speaks_for(later, time) or leads_up_to(later, time, messages))
    }
    :unmeasured => any a in messages, b in messages {
      b.link == :gap(a.point.time) and a.point.time < time < b.point.time
    }
    :restart => (any each in messages { each.point.time < time }) and any next in messages {
      next.link == :first
        and leads_up_to(next, time, messages)
        and every each in messages { not time <= first_mentioned(each) < next.point.time }
    }
    :unheard => messages.size > 0 and every each in messages { time < first_mentioned(each) }
    :pending =>
      messages.size > 0 and is_after_all(time, messages) and not is_overdue(messages, until)
    :silent => messages.is_empty() or is_after_all(time, messages) and is_overdue(messages, until)
    :conflict(_) => true
  }
}

pub spec fn speaks_for(sent: Message, time: Int) -> Bool {
  time == sent.point.time or first_mentioned(sent) < time < sent.point.time
}

// Whether two different messages speak for a second, other than by both giving it the same level.
pub spec fn dispute(a: Message, b: Message, time: Int) -> Bool {
  a != b
    and speaks_for(a, time)
    and speaks_for(b, time)
    and not (a.point.time == time and a.point == b.point)
}

pub spec fn is_disputed(time: Int, messages: [Message]) -> Bool {
  any a in messages, b in messages { dispute(a, b, time) }
}

// Whether `known`, if it's a conflict, has the times of two messages that dispute the second.
pub spec fn names_a_dispute(known: Knowledge, time: Int, messages: [Message]) -> Bool {
  :unobserved(:conflict(times)) = known else return true
  any a in messages, b in messages {
    a.point.time == times.earlier and b.point.time == times.later and dispute(a, b, time)
  }
}

// The earliest second that a message speaks of.
pub spec fn first_mentioned(sent: Message) -> Int { sent.link.previous() else sent.point.time }

// The second by which a monitor that's measuring sends another message.
pub spec fn next_due(sent: Message) -> Int { sent.point.time + sent.heartbeat }

// Whether no message speaks for any second from `time` until `later` begins to.
pub spec fn leads_up_to(later: Message, time: Int, messages: [Message]) -> Bool {
  time < later.first_spoken() and every each in messages {
    each.point.time < time or later.first_spoken() <= each.first_spoken()
  }
}

pub spec fn is_after_all(time: Int, messages: [Message]) -> Bool {
  every each in messages { each.point.time < time }
}

pub spec fn is_overdue(messages: [Message], until: Int) -> Bool {
  any latest in messages { is_latest(latest, messages) and next_due(latest) <= until }
}

pub spec fn is_latest(latest: Message, messages: [Message]) -> Bool {
  every each in messages { each.point.time <= latest.point.time }
}

pub spec fn names_a_missing_one(later: Message, messages: [Message]) -> Bool {
  later.link != :first and every each in messages {
    not is_joined(each, later, messages) and later.link != :gap(each.point.time)
  }
}

// An older encoder's line doesn't name the level that it starts from, so there has to be just one.
pub spec fn is_joined(earlier: Message, later: Message, messages: [Message]) -> Bool {
  start = earlier.point
  later.link == :line(start.time, start.level)
    or later.link == :line(start.time, none)
      and every each in messages { each.point.time != start.time or each.point == start }
}

// The span that `rest` starts with. It ends no later than where a message begins or ends.
fn first_span(rest: Period, messages: [Message], speakers: Sweep, dated: Points) -> Span {
  proved require speakers.is_at(rest.first, messages) and dated.are_of(messages)

  claim result.period.first == rest.first and result.period.last <= rest.last
  claim is_right(result, messages, rest.last)

  time = rest.first
  if speakers.latest is not some(latest) or latest.point.time < time {
    return unspoken_span(rest, messages, speakers)
  }

  // A message's own second is judged apart from those before it.
  end = latest.point.time
  var period = rest.up_to(max(time, end - 1))
  if speakers.next() is some(next) { period = period.up_to(next.first_spoken() - 1) }

  // Several messages speak for these seconds.
  if speakers.runner_up is some(other) and time <= other.point.time {
    if time == end and dated.levels_at(time) is :one(level) {
      return Span { period, known: :exact(level) }
    }

    times = Conflict { earlier: other.point.time, later: end }
    return Span { period: period.up_to(other.point.time), known: :unobserved(:conflict(times)) }
  }

  if time == end { return Span { period, known: :exact(latest.point.level) } }
  Span { period, known: leading_to(latest, speakers.runner_up?.point, dated) }
}

fn Period.up_to(self, last: Int) -> Period {
  proved require @first <= last

  Period { first: @first, last: min(@last, last) }
}

// The span that `rest` starts with, if no message speaks for its first second.
fn unspoken_span(rest: Period, messages: [Message], speakers: Sweep) -> Span {
  proved require speakers.is_at(rest.first, messages)
  proved require speakers.latest is not some(latest) or latest.point.time < rest.first

  claim result.period.first == rest.first and result.period.last <= rest.last
  claim is_right(result, messages, rest.last)

  next = speakers.next()
    else return Span { period: rest, known: :unobserved(pending_or_silent(messages, rest.last)) }
  mentioned = next.link.previous() else next.point.time
  if speakers.latest is none and rest.first < mentioned {
    return Span { period: rest.up_to(mentioned - 1), known: :unobserved(:unheard) }
  }

  // If the next message names one before it, that one was lost.
  cause: Cause = if next.link == :first { :restart } else { :lost }
  Span { period: rest.up_to(next.first_spoken() - 1), known: :unobserved(cause) }
}

// What's known of the seconds before a message, where no other speaks for them. A line
// nearly always starts from `neighbor`, another message's point, so trying that saves a search.
fn leading_to(later: Message, neighbor: Point?, dated: Points) -> Knowledge {
  match later.link {
    :line(time, some(level))
      if neighbor == Point { time, level } or dated.has(Point { time, level }) =>
        :line(Point { time, level }, later.point, later.tolerance)
    :line(time, none) if dated.levels_at(time) is :one(level) =>
      :line(Point { time, level }, later.point, later.tolerance)
    :gap(time) if dated.levels_at(time) != :missing => :unobserved(:unmeasured)
    else => :unobserved(:lost)
  }
}

// Steady noise sends nothing for a while, too, so it's only silence once a heartbeat is missed.
fn pending_or_silent(messages: [Message], until: Second) -> Cause {
  claim result
    == if messages.is_empty() or is_overdue(messages, until) { Cause.silent } else { Cause.pending }

  latest = messages.max_by(each => each.point.time) else return :silent
  time = latest.point.time
  if messages.any(each => each.point.time == time and until - time >= each.heartbeat) {
    :silent
  } else {
    :pending
  }
}

// Neighboring seconds that are unobserved for the same cause make one span.
fn add_span(edit spans: List<Span>, span: Span) {
  proved require spans.last() is not some(last) or last.period.last < span.period.first

  if spans.last() is some(last) and share_a_cause(last.known, span.known) {
    spans[spans.size - 1] = Span {
      ..last,
      period: Period { first: last.period.first, last: span.period.last },
    }
  } else {
    spans.push(span)
  }
}

fn share_a_cause(a: Knowledge, b: Knowledge) -> Bool {
  match (a, b) {
    (:unobserved(:conflict(_)), :unobserved(:conflict(_))) => true
    (:unobserved(one), :unobserved(other)) => one == other
    else => false
  }
}

// A reconstructed level. The reading was from `low` to `high`, including both.
pub data Estimate { level: Level, low: Bound, high: Bound }

pub fn Span.estimate(self, time: Second) -> Estimate? {
  require @period.first <= time <= @period.last

  match @known {
    :exact(level) => Estimate { level, low: level, high: level }
    :line(start, end, tolerance) => {
      level = line.level_at(start, end, time)
      Estimate { level, low: level - tolerance, high: level + tolerance }
    }
    :unobserved(_) => none
  }
}

// What a report says of a second. That's none if it's unobserved, or outside the report.
pub spec fn estimate_at(spans: [Span], time: Int) -> Estimate? {
  span = spans.last() else return none
  if span.period.first <= time <= span.period.last { return span.estimate(time) }
  estimate_at(spans[..spans.size - 1], time)
}

// Whether each span starts just after the one before it.
pub spec fn are_unbroken(spans: [Span]) -> Bool {
  every i in 1..spans.size { spans[i].period.first == spans[i - 1].period.last + 1 }
}

// Each second from the first span to the last is in just one, which gives it its estimate.
pub proof fn one_span_each(spans: [Span]) {
  require are_unbroken(spans)

  claim every i in 0..spans.size, j in 0..i { spans[j].period.last < spans[i].period.first }
  claim every span in spans, time in span.period.first..span.period.last + 1 {
    estimate_at(spans, time) == span.estimate(time)
  }

  claim every time: Int {
    if estimate_at(spans, time) is not none {
      any span in spans { span.period.first <= time <= span.period.last }
    }
  }

  if spans.size > 0 { one_span_each(spans[..spans.size - 1]) }
}
