import ./encoder { Reading, Settings }
import ./message { Link }
import ./streets { Event, SmallHeartbeat, encode_all, readings_of }

fn point(time: Second) -> Point { Point { time, level: 500 } }

fn message_at(time: Second, link: Link) -> Message {
  Message { point: point(time), reason: :turn, link, tolerance: 10, heartbeat: 60 }
}

fn span(first: Second, last: Second, known: Knowledge) -> Span {
  Span { period: Period { first, last }, known }
}

const middle = Period { first: 11, last: 19 }

fn known_for(later_link: Link) -> Knowledge {
  spans = decode([message_at(10, :first), message_at(20, later_link)], middle)
  expect spans.size == 1 and spans[0].period == middle
  spans[0].known
}

test "a line is drawn only to the message that the later one names" {
  expect known_for(:line(10, 500)) == :line(point(10), point(20), 10)
  expect known_for(each(Link.line(11, 500), Link.line(10, 501), Link.gap(19))) == :unobserved(:lost)
  expect known_for(:gap(10)) == :unobserved(:unmeasured)
  expect known_for(:first) == :unobserved(:restart)
}

test "an older encoder's line is joined by its time alone" {
  expect known_for(:line(10, none)) == :line(point(10), point(20), 10)
  expect known_for(:line(11, none)) == :unobserved(:lost)
}

test "a lost first message is noticed" {
  messages = [message_at(20, :line(10, 500))]
  expect period_of(messages, none, none) == Period { first: 10, last: 20 }
  expect decode(messages, Period { first: 5, last: 25 }) == [
    span(5, 9, :unobserved(:unheard)),
    span(10, 19, :unobserved(:lost)),
    span(20, 20, :exact(500)),
    span(21, 25, :unobserved(:pending)),
  ]
}

test "messages that can't be from one monitor are refused" {
  other =
    each(message_at(10, :line(9, 500)), message_at(11, :line(9, 500)), message_at(20, :gap(9)))
  expect decode([message_at(10, :first), other], middle) fails Conflict { earlier: 10, .. }
}

const all_time = Period { first: units.first_second, last: units.last_second }

// Lists the estimate for each second, and checks that the spans cover the period just once.
fn estimates(messages: List<Message>, whole: Period = all_time) -> Map<Int, Estimate> {
  var found = Map<Int, Estimate>(), next = Int(whole.first)
  for part in decode(messages, whole) {
    expect part.period.first == next
    next = part.period.last + 1
    for time in part.period.first..next { found[time] = part.estimate(time) else break }
  }

  expect next == whole.last + 1
  found
}

fn expect_true_to(reading: Reading, estimate: Estimate) {
  level = reading.point.level
  expect (estimate.level - level).abs() <= reading.tolerance
  expect estimate.low <= level <= estimate.high
  expect estimate.high - estimate.low <= 2 * reading.tolerance
  if max(level, estimate.level) > streets.threshold {
    expect estimate == Estimate { level, low: level, high: level }
  }
}

test "with no losses, just the measured seconds come back, each within its tolerance" (
  events: List<Event>,
  heartbeat: SmallHeartbeat,
) {
  readings = readings_of(events)
  messages = encode_all(readings, Settings { threshold: streets.threshold, heartbeat })
  found = estimates(messages)
  expect found.keys() == readings.map(reading => Int(reading.point.time))
  for reading in readings { expect_true_to(reading, found[reading.point.time]) }
}

type Fate = arrives | arrives_first | arrives_twice | is_lost

test "a lost message takes away its two lines, and nothing else changes" (
  events: List<Event>,
  heartbeat: SmallHeartbeat,
  fates: [Fate; 11],
) {
  messages = encode_all(readings_of(events), Settings { threshold: streets.threshold, heartbeat })
  var expected = estimates(messages), received = List<Message>()
  for at, sent in messages {
    match fates[at % fates.size] {
      :arrives => received.push(sent)
      :arrives_first => received.insert(0, sent)
      :arrives_twice => received = [sent] + received + [sent]
      :is_lost => {
        before = messages.get(at - 1)?.point.time else -1
        after = messages.get(at + 1)?.point.time else units.last_second
        expected.retain((time, _) => not before < time < after)
      }
    }
  }

  expect estimates(received) == expected
}

test "a shorter period shows the same levels" (events: List<Event>, from: u8, length: u8) {
  settings = Settings { threshold: streets.threshold, heartbeat: 30 }
  messages = encode_all(readings_of(events), settings)
  whole = Period { first: from, last: Int(from) + length }
  var expected = estimates(messages)
  expected.retain((time, _) => whole.first <= time <= whole.last)
  expect estimates(messages, whole) == expected
}
