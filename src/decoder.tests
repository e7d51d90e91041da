import ./encoder { Reading, Settings }
import ./message { Link }
import ./streets { Event, SmallHeartbeat, encode_all, readings_of }

fn point(time: Second) -> Point { Point { time, level: 500 } }

fn message_at(time: Second, link: Link) -> Message {
  Message { point: point(time), reason: :turn, link, tolerance: 10, heartbeat: 60 }
}

fn between(later_link: Link) -> Span {
  spans = decode([message_at(10, :first), message_at(20, later_link)])
  expect spans.size == 3 and spans[0] == :exact(point(10)) and spans[2] == :exact(point(20))
  spans[1]
}

test "a line is drawn only to the message that the later one names" {
  expect between(:line(10)) == :line(point(10), point(20), 10)
  expect between(each(Link.line(11), Link.gap(19))) == :unobserved(11, 19, :lost)
  expect between(:gap(10)) == :unobserved(11, 19, :unmeasured)
  expect between(:first) == :unobserved(11, 19, :restart)
}

test "a lost first message is noticed" {
  expect decode([message_at(20, :line(10))]) == [:unobserved(10, 19, :lost), :exact(point(20))]
}

test "messages that can't be from one monitor are refused" {
  other = each(message_at(10, :line(9)), message_at(11, :line(9)), message_at(20, :gap(9)))
  expect decode([message_at(10, :first), other]) fails Conflict { time: 10 }
}

// Lists the estimate for each second, and checks that the spans follow one another.
fn estimates(spans: [Span]) -> Map<Int, Estimate> {
  var found = Map<Int, Estimate>()
  for at, span in spans {
    expect span.first() <= span.last()
    if at > 0 { expect span.first() == spans[at - 1].last() + 1 }
    for time in span.first()..=span.last() {
      if span.estimate(time) is some(estimate) { found[time] = estimate }
    }
  }

  found
}

fn expect_true_to(reading: Reading, estimate: Estimate) {
  level = reading.point.level
  expect (estimate.level - level).abs() <= reading.tolerance
  expect estimate.low <= level <= estimate.high
  expect estimate.high - estimate.low <= 2 * reading.tolerance
  if max(level, estimate.level) > streets.threshold {
    expect estimate == Estimate { level, low: level, high: level }
  }
}

test "with no losses, just the measured seconds come back, each within its tolerance" (
  events: List<Event>,
  heartbeat: SmallHeartbeat,
) {
  readings = readings_of(events)
  messages = encode_all(readings, Settings { threshold: streets.threshold, heartbeat })
  found = estimates(decode(messages))
  expect found.keys() == readings.map(reading => Int(reading.point.time))
  for reading in readings { expect_true_to(reading, found[reading.point.time]) }
}

type Fate = arrives | arrives_first | arrives_twice | is_lost

test "a lost message takes away its two lines, and nothing else changes" (
  events: List<Event>,
  heartbeat: SmallHeartbeat,
  fates: [Fate; 11],
) {
  messages = encode_all(readings_of(events), Settings { threshold: streets.threshold, heartbeat })
  var expected = estimates(decode(messages)), received = List<Message>()
  for at, sent in messages {
    match fates[at % fates.size] {
      :arrives => received.push(sent)
      :arrives_first => received.insert(0, sent)
      :arrives_twice => received = [sent] + received + [sent]
      :is_lost => {
        before = messages.get(at - 1)?.point.time else -1
        after = messages.get(at + 1)?.point.time else units.last_second
        expected.retain((time, _) => not before < time < after)
      }
    }
  }

  expect estimates(decode(received)) == expected
}
