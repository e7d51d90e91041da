import ./encoder { Encoder, Reading }
import ./message { Link }
import ./streets { Happening, SmallHeartbeat, encode_all, readings_of }

fn point(time: Second) -> Point { Point { time, level: 500 } }

fn message_at(time: Second, link: Link) -> Message {
  Message { point: point(time), reason: :turn, link, tolerance: 10, heartbeat: 60 }
}

fn span(first: Second, last: Second, known: Knowledge) -> Span {
  Span { period: Period { first, last }, known }
}

const middle = Period { first: 11, last: 19 }

fn known_for(later_link: Link) -> Knowledge {
  spans = decode([message_at(10, :first), message_at(20, later_link)], middle)
  expect spans.size == 1 and spans[0].period == middle
  spans[0].known
}

test "a line is drawn only to the message that the later one names" {
  expect known_for(:line(10, 500)) == :line(point(10), point(20), 10)
  expect known_for(each(Link.line(11, 500), Link.line(10, 501), Link.gap(19))) == :unobserved(:lost)
  expect known_for(:gap(10)) == :unobserved(:unmeasured)
  expect known_for(:first) == :unobserved(:restart)
}

test "an older encoder's line is joined by its time alone" {
  expect known_for(:line(10, none)) == :line(point(10), point(20), 10)
  expect known_for(:line(11, none)) == :unobserved(:lost)
}

test "a lost first message is noticed" {
  messages = [message_at(20, :line(10, 500))]
  expect period_of(messages, none, none) == Period { first: 10, last: 20 }
  expect decode(messages, Period { first: 5, last: 25 }) == [
    span(5, 9, :unobserved(:unheard)),
    span(10, 19, :unobserved(:lost)),
    span(20, 20, :exact(500)),
    span(21, 25, :unobserved(:pending)),
  ]
}

test "each end of the period has its own default, whatever order the messages are in" {
  messages = [message_at(20, :gap(10)), message_at(30, :first), message_at(5, :first)]
  expect period_of(messages, none, none) == Period { first: 5, last: 30 }
  expect period_of(messages, 30, none) == Period { first: 30, last: 30 }
  expect period_of(messages, none, 5) == Period { first: 5, last: 5 }
  expect period_of(messages, 31, none) is none and period_of(messages, none, 4) is none
  expect period_of([], 5, none) is none and period_of([], none, 5) is none
}

test "messages that can't be from one monitor make a conflict" {
  louder = Message { ..message_at(10, :first), point: Point { time: 10, level: 501 } }
  other = each(louder, message_at(11, :line(9, 500)), message_at(20, :gap(9)))
  times = Conflict { earlier: 10, later: other.point.time }
  expect decode([message_at(10, :first), other], Period { first: 10, last: 10 })
    == [span(10, 10, :unobserved(:conflict(times)))]
}

test "different messages that give a second the same level don't conflict" {
  expect decode([message_at(10, :first), message_at(10, :line(9, 500))], Period {
    first: 10,
    last: 10,
  }) == [span(10, 10, :exact(500))]
}

test "a line can start from a second with two levels, unless it's an older encoder's" {
  louder = Message { ..message_at(10, :first), point: Point { time: 10, level: 501 } }
  (link, known) = each(
    (Link.line(10, 501), Knowledge.line(louder.point, point(20), 10)),
    (Link.line(10, 502), Knowledge.unobserved(:lost)),
    (Link.line(10, none), Knowledge.unobserved(:lost)),
    (Link.gap(10), Knowledge.unobserved(:unmeasured)),
  )
  expect decode([message_at(10, :first), louder, message_at(20, link)], middle)
    == [span(11, 19, known)]
}

test "where a loss and a restart both fit, it's a loss" {
  messages = [
    message_at(10, :first),
    message_at(20, :first),
    message_at(each(20, 25), :gap(each(15, 19))),
  ]
  expect decode(messages, middle) == [span(11, 19, :unobserved(:lost))]
}

const all_time = Period { first: units.first_second, last: units.last_second }

// Lists the estimate for each second, and checks that the spans cover the period just once.
fn estimates(messages: List<Message>, whole: Period = all_time) -> Map<Int, Estimate> {
  var found = Map<Int, Estimate>(), next = Int(whole.first)
  for part in decode(messages, whole) {
    expect part.period.first == next
    next = part.period.last + 1
    for time in part.period.first..next { found[time] = part.estimate(time) else break }
  }

  expect next == whole.last + 1
  found
}

fn is_true_to(reading: Reading, estimate: Estimate) -> Bool {
  level = reading.point.level
  if max(level, estimate.level) > streets.threshold {
    return estimate == Estimate { level, low: level, high: level }
  }

  (estimate.level - level).abs() <= reading.tolerance
    and estimate.low <= level <= estimate.high
    and estimate.high - estimate.low <= 2 * reading.tolerance
}

test "with no losses, just the measured seconds come back, each within its tolerance" (
  happenings: List<Happening>,
  heartbeat: SmallHeartbeat,
) {
  readings = readings_of(happenings, heartbeat)
  messages = encode_all(readings)
  found = estimates(messages)
  expect found.keys() == readings.map(reading => Int(reading.point.time))
  for reading in readings { expect is_true_to(reading, found[reading.point.time]) }
}

type Fate = arrives | arrives_first | arrives_twice | is_lost

test "a lost message takes away its two lines, and nothing else changes" (
  happenings: List<Happening>,
  heartbeat: SmallHeartbeat,
  fates: [Fate; 11],
) {
  messages = encode_all(readings_of(happenings, heartbeat))
  var expected = estimates(messages)
  for at in 0..messages.size {
    if fates[at % fates.size] == :is_lost {
      before = messages.get(at - 1)?.point.time else -1
      after = messages.get(at + 1)?.point.time else units.last_second
      expected.retain((time, _) => not before < time < after)
    }
  }

  expect estimates(deliver(messages, fates)) == expected
}

// A run of the encoder starts `pause` seconds after the last reading of the run before it.
data Run { pause: Pause, happenings: FewHappenings, heartbeat: SmallHeartbeat, is_cut_off: Bool }
type Pause = Int where -3 <= it <= 5
type FewHappenings = List<Happening> where it.size <= 6
type FewRuns = List<Run> where it.size <= 4

data History { readings: List<Reading> = [], sent: List<Message> = [] }

fn history_of(runs: [Run]) -> History {
  var history = History {}
  for run in runs {
    start = (history.readings.last()?.point.time else 0) + run.pause
    var station = Encoder(streets.threshold)
    for reading in readings_of(run.happenings, run.heartbeat, start) {
      history.sent.append(station.add(reading))
      history.readings.push(reading)
    }

    if not run.is_cut_off { history.sent.append(station.finish()) }
  }

  history
}

fn History.has_steady_clock(self) -> Bool {
  every i in 1..@readings.size { @readings[i - 1].point.time < @readings[i].point.time }
}

fn deliver(sent: [Message], fates: [Fate]) -> List<Message> {
  var received = List<Message>()
  for at, each in sent {
    match fates[at % fates.size] {
      :arrives => received.push(each)
      :arrives_first => received.insert(0, each)
      :arrives_twice => received = [each] + received + [each]
      :is_lost => {}
    }
  }

  received
}

test "restarts and losses never mislead, even if the clock goes back" (
  runs: FewRuns,
  fates: [Fate; 11],
) {
  history = history_of(runs)
  received = deliver(history.sent, fates)
  if history.has_steady_clock() {
    expect decode(received, all_time).all(part => part.known is not :unobserved(:conflict(_)))
  }

  for time, estimate in estimates(received) {
    expect history.readings.any(
      reading => reading.point.time == time and is_true_to(reading, estimate)
    )
  }
}

// A slow model of why a second is unobserved. Unlike the decoder, it knows what was really sent.
fn cause_at(time: Int, sent: [Message], received: [Message], until: Int) -> Cause {
  earlier = sent.last_where(each => each.point.time < time and received.has(each))
  next = sent.find_where(each => each.point.time > time and received.has(each)) else {
    latest = earlier else return :silent
    return if until < latest.point.time + latest.heartbeat { :pending } else { :silent }
  }

  if sent[next].link == :first {
    return if earlier is none { :unheard } else { :restart }
  }

  if received.has(sent[next - 1]) { return :unmeasured }
  if earlier is none and time < sent[next - 1].point.time { :unheard } else { :lost }
}

type Offset = Int where 0 <= it <= 60

test "each unobserved second has the cause that a slow model gives it" (
  runs: FewRuns,
  fates: [Fate; 11],
  from: Offset,
  length: Offset,
) {
  // The model needs the messages to have been sent in order of time.
  sent = history_of(runs.map(run => Run { ..run, pause: max(run.pause, 1) })).sent
  received = deliver(sent, fates)
  whole = Period { first: from, last: from + length }
  for part in decode(received, whole) {
    :unobserved(cause) = part.known else continue
    for time in part.period.first..=part.period.last {
      expect cause == cause_at(time, sent, received, whole.last)
    }
  }
}

test "silence is judged by the heartbeat of the latest run" {
  messages = [Message { ..message_at(20, :first), heartbeat: 5 }, message_at(10, :first)]
  (last, cause) = each((24, Cause.pending), (25, Cause.silent))
  expect decode(messages, Period { first: 23, last }) == [span(23, last, :unobserved(cause))]
}

test "a monitor that's measuring is never silent, however its heartbeat changes" (
  happenings: List<Happening>,
  heartbeat: SmallHeartbeat,
) {
  var station = Encoder(streets.threshold), sent = List<Message>()
  for reading in readings_of(happenings, heartbeat) {
    sent.append(station.add(reading))
    now = Period { first: reading.point.time, last: reading.point.time }
    expect decode(sent, now)[0].known != :unobserved(:silent)
  }
}

test "a shorter period shows the same levels" (happenings: List<Happening>, from: u8, length: u8) {
  messages = encode_all(readings_of(happenings, 30))
  whole = Period { first: from, last: Int(from) + length }
  var expected = estimates(messages)
  expected.retain((time, _) => whole.first <= time <= whole.last)
  expect estimates(messages, whole) == expected
}

// Messages that needn't have come from any encoder. They're close together and alike, so that they
// often share seconds.
data Sketch {
  time: Early,
  link: SketchedLink,
  level: Bit,
  tolerance: Bit,
  heartbeat: streets.Seconds,
}

type SketchedLink = first | line(streets.Seconds, Bit?) | gap(streets.Seconds)
type Early = Int where 0 <= it <= 16
type Bit = Int where 0 <= it <= 1
type FewSketches = List<Sketch> where it.size <= 8

fn Sketch.message(self) -> Message {
  link: Link = match @link {
    :first => :first
    :line(back, some(level)) => :line(@time - back, level)
    :line(back, none) => :line(@time - back, none)
    :gap(back) => :gap(@time - back)
  }

  point = Point { time: @time, level: @level }
  Message { point, reason: :turn, link, tolerance: @tolerance, heartbeat: @heartbeat }
}

fn speakers_for(time: Int, log: [Message]) -> List<Message> {
  var speakers = List<Message>()
  for each in log {
    if time == each.point.time or (each.link.previous() else time) < time < each.point.time {
      speakers.push_unique(each)
    }
  }

  speakers
}

type Answer = known(Knowledge) | cause(Text)

// A slow model of what any log says about one second, in a report that ends at `until`.
fn answer_for(time: Int, log: [Message], until: Int) -> Answer {
  speakers = speakers_for(time, log)
  one = speakers.first() else return :cause(unspoken_cause(time, log, until))
  if speakers.all(each => each.point.time == time and each.point.level == one.point.level) {
    return :known(:exact(one.point.level))
  }

  if speakers.size > 1 { return :cause("conflict") }

  starts = log.map(each => each.point).filter(start => start.time == one.link.previous())
  start = match one.link {
    :line(_, some(level)) => starts.first_where(each => each.level == level)
    :line(_, none) => starts.first_where(each => starts.all(other => other == each))
    :gap(_) | :first => return :cause(if starts.is_empty() { "lost" } else { "unmeasured" })
  }

  :known(:line(start else return :cause("lost"), one.point, one.tolerance))
}

fn unspoken_cause(time: Int, log: [Message], until: Int) -> Text {
  times = log.map(each => each.point.time)
  next = times.filter(other => other > time).min() else {
    latest = log.filter(each => each.point.time == times.max())
    is_overdue = latest.any(each => each.point.time + each.heartbeat <= until)
    return if is_overdue or log.is_empty() { "silent" } else { "pending" }
  }

  named = log.filter_map(each => each.link.previous())
  if (times + named).all(other => other > time) { return "unheard" }
  if named.any(missing => time <= missing < next) { "lost" } else { "restart" }
}

test "any log is decoded, and each second is what a slow model makes of it" (
  sketches: FewSketches,
  fates: [Fate; 11],
  from: Early,
  length: Offset,
) {
  log = deliver(sketches.map(each => each.message()), fates)
  whole = Period { first: each(-13, from), last: from + length }
  var answers = List<Answer>(), expected = List<Answer>()
  for time in whole.first..=whole.last { expected.push(answer_for(time, log, whole.last)) }
  for part in decode(log, whole) {
    expect part.period.first == whole.first + answers.size
    var answer = Answer.known(part.known)
    if part.known is :unobserved(cause) {
      answer = :cause(cause.name())

      // Neighboring seconds with one cause make one period.
      expect answers.last() != answer
    }

    answers.grow_by(part.period.last - part.period.first + 1, answer)
  }

  expect answers == expected
}
