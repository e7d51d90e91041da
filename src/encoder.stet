// Chooses which readings to send.
import ./line { Fan, Gate, Point }
import ./message { Heartbeat, Link, Message, Reason }
import ./units { Level, Second, Tolerance }

// A measurement, with the tolerance and heartbeat that were in force when it was taken.
pub data Reading { point: Point, tolerance: Tolerance, heartbeat: Heartbeat }

pub type OutOfOrder { pub latest: Second }

// `announced` is the heartbeat that the last message gave.
type State =
  | unstarted
  | sent(Point, announced: Heartbeat)            // The latest reading was sent.
  | holding(Reading, Fan, announced: Heartbeat)  // It can end the line, if the next one can't.

pub type Encoder {
  pub readonly threshold: Level,
  state: State,
  pub readonly readings: ProofOnly<SpecMap<Int, Reading>>,  // All that it has taken, by time.
  pub readonly sent: ProofOnly<List<Message>>,
}
  claim every each in @sent { is_true(each, @readings, @threshold) }
  claim is_chain(@sent)
  claim is_consistent(@state, @sent, @readings, @threshold)

// Whether all that a message says about the readings is so.
pub spec fn is_true(sent: Message, readings: SpecMap<Int, Reading>, threshold: Level) -> Bool {
  own = readings.get(sent.point.time) else return false
  sent.point == own.point and sent.heartbeat == own.heartbeat and match sent.link {
    :first => every time: Int {
      if time < sent.point.time { not readings.has(time) }
    }
    :gap(start) => every time in start + 1..sent.point.time { not readings.has(time) }
    :line(start, level) => readings.get(start) is some(first)
      and sent.point.time - start <= first.heartbeat
      and first.point.time == start
      and level == first.point.level
      and stays_near(first.point, sent.point, sent.tolerance, readings, threshold)
  }
}

// Whether every second between two points has a quiet reading that was taken under `tolerance`,
// and the line there is within that tolerance, and quiet too.
pub spec fn stays_near(
  start: Point,
  end: Point,
  tolerance: Int,
  readings: SpecMap<Int, Reading>,
  threshold: Int,
) -> Bool {
  every time in start.time + 1..end.time {
    readings.get(time) is some(reading)
      and reading.tolerance == tolerance
      and reading.point.level <= threshold
      and line.is_at_least(start, end, time, reading.point.level - tolerance)
      and not line.is_at_least(
        start,
        end,
        time,
        min(reading.point.level + tolerance, threshold) + 1,
      )
  }
}

// Whether the reason that a message gives for being sent is borne out by the readings.
pub spec fn is_needed(sent: Message, readings: SpecMap<Int, Reading>, threshold: Level) -> Bool {
  time = sent.point.time
  own = readings.get(time) else return false
  match sent.reason {
    :start => not readings.has(time - 1)
    :turn => sent.link is :line(start, _)
      and readings.get(start) is some(first)
      and readings.get(time + 1) is some(next)
      and next.point.time == time + 1
      and next.tolerance == own.tolerance
      and not stays_near(first.point, next.point, own.tolerance, readings, threshold)
    :loud => own.point.level > threshold
    :heartbeat => sent.link is :line(start, _)
      and readings.get(start) is some(first)
      and (time - start >= own.heartbeat or time - start >= first.heartbeat)
    :control => readings.get(time + 1) is some(next) and next.tolerance != own.tolerance
    :end => not readings.has(time + 1)
  }
}

// Whether each message names the one before it.
pub spec fn is_chain(sent: [Message]) -> Bool {
  (sent.is_empty() or sent[0].link == :first)
    and every i in 1..sent.size { sent[i].link.previous() == sent[i - 1].point.time }
}

spec fn is_consistent(
  state: State,
  sent: [Message],
  readings: SpecMap<Int, Reading>,
  threshold: Level,
) -> Bool {
  match state {
    :unstarted => sent.is_empty() and every time: Int { not readings.has(time) }
    :sent(point, announced) => ends_with(sent, point, announced) and ends_at(readings, point.time)
    :holding(held, fan, announced) => ends_with(sent, fan.start, announced)
      and ends_at(readings, held.point.time)
      and readings.get(held.point.time) == held
      and 0 < held.point.time - fan.start.time < min(held.heartbeat, announced)
      and has_gates(fan, held, readings, threshold)
      and stays_near(fan.start, held.point, held.tolerance, readings, threshold)
  }
}

spec fn ends_with(sent: [Message], point: Point, heartbeat: Heartbeat) -> Bool {
  sent.last() is some(last) and last.point == point and last.heartbeat == heartbeat
}

spec fn ends_at(readings: SpecMap<Int, Reading>, latest: Int) -> Bool {
  every time: Int {
    if time > latest { not readings.has(time) }
  }
}

// Whether the fan has one gate for each reading since its start.
spec fn has_gates(
  fan: Fan,
  held: Reading,
  readings: SpecMap<Int, Reading>,
  threshold: Level,
) -> Bool {
  fan.gates.size == held.point.time - fan.start.time and every i, gate in fan.gates {
    gate.time == fan.start.time + 1 + i
      and readings.get(gate.time) is some(reading)
      and reading.tolerance == held.tolerance
      and reading.point.level <= threshold
      and gate == gate_for(reading, threshold)
  }
}

pub fn Encoder.new(threshold: Level) -> Encoder {
  claim result.threshold == threshold and result.sent.is_empty() and result.latest() is none

  Encoder {
    threshold,
    state: :unstarted,
    readings: proof_only(SpecMap<Int, Reading>()),
    sent: proof_only([]),
  }
}

// The time of the latest reading.
pub fn Encoder.latest(self) -> Second? {
  match @state {
    :unstarted => none
    :sent(point, _) => point.time
    :holding(held, _, _) => held.point.time
  }
}

// Takes the next reading, and returns the messages to send now. There are at most two: one that
// ends the line at the reading before, and one for this reading.
pub fn Encoder.add(edit self, reading: Reading) -> List<Message> {
  claim fails == ((old self).latest() is some(latest) and reading.point.time <= latest)
  claim @threshold == old @threshold
  claim if succeeds {
    @sent == old @sent + result and @latest() == reading.point.time
  }

  claim if succeeds {
    @readings == (old @readings).with_entry(reading.point.time, reading)
  }

  claim if fails { identical(self, old self) }

  // A loud reading is sent at once.
  claim if succeeds and reading.point.level > @threshold { result.last()?.point == reading.point }

  // The monitor is never quiet for the heartbeat in force, or for the one that it last gave.
  claim if succeeds {
    @sent.last() is some(last)
      and reading.point.time - last.point.time < reading.heartbeat
      and reading.point.time - last.point.time < last.heartbeat
  }

  // A reading that's sent at once is a start, or else loud, or else a sign of life.
  claim if succeeds and result.last() is some(last) and last.point == reading.point {
    last.reason
      == if not @readings.has(reading.point.time - 1) {
        Reason.start
      } else if reading.point.level > @threshold {
        Reason.loud
      } else {
        Reason.heartbeat
      }
  }

  // No message is wasted.
  claim if succeeds {
    every each in result { @needs_mid_run(each) }
  }

  if @latest() is some(latest) and reading.point.time <= latest { fail OutOfOrder { latest } }

  var messages = List<Message>()
  if @reason_to_end_line(reading) is some(reason) { messages = @end_line(reason) }
  if @reason_to_send(reading) is some((reason, link)) {
    messages.push(@send(reading, reason, link))
  } else {
    @hold(reading)
  }

  messages
}

// Whether a message is needed while more readings may come. The latest reading has none after it
// yet, so it only counts as an `end` once a later one shows that a second was skipped.
pub spec fn Encoder.needs_mid_run(self, sent: Message) -> Bool {
  is_needed(sent, @readings, @threshold)
    and (sent.reason != :end or @latest() is some(latest) and sent.point.time < latest)
}

// A message that was needed is still needed after the next reading.
pub proof fn stays_needed(before: Encoder, reading: Reading, after: Encoder, sent: Message) {
  require before.latest() is some(latest) and latest < reading.point.time
  require after.readings == before.readings.with_entry(reading.point.time, reading)
  require after.latest() == reading.point.time and after.threshold == before.threshold
  require before.needs_mid_run(sent)

  claim after.needs_mid_run(sent)
}

// Returns the message for the last reading, unless that has been sent already.
pub fn Encoder.finish(edit self) -> List<Message> {
  claim @sent == old @sent + result and @readings == old @readings and @threshold == old @threshold
  claim @has_sent_all() and @latest() == (old self).latest()
  claim every each in result { is_needed(each, @readings, @threshold) }

  @end_line(:end)
}

pub spec fn Encoder.has_sent_all(self) -> Bool {
  every time: Int {
    if @readings.has(time) { @sent.size > 0 and time <= @sent[@sent.size - 1].point.time }
  }
}

// Why the current line can't be stretched to `next`, if there's a line and it can't.
fn Encoder.reason_to_end_line(self, next: Reading) -> Reason? {
  // A line is only ended early if it would stray, and it's never stretched if it would.
  claim if @state is :holding(held, fan, _) {
    (result is none)
      == (next.point.time == held.point.time + 1
        and stays_near(fan.start, next.point, next.tolerance, @readings, @threshold))
  }

  :holding(held, fan, _) = @state else return none
  if next.point.time != held.point.time + 1 { return :end }
  if next.tolerance != held.tolerance { return :control }
  prove every time in fan.start.time + 1..next.point.time {
    fan.gates[time - fan.start.time - 1].time == time
  }

  if not fan.admits(next.point) { return :turn }
  none
}

fn Encoder.end_line(edit self, reason: Reason) -> List<Message> {
  claim @sent == old @sent + result and @readings == old @readings

  :holding(held, fan, _) = @state else return []
  [@send(held, reason, line_from(fan.start))]
}

// Why a reading has to be sent at once, if it does, and how it relates to the last point sent.
fn Encoder.reason_to_send(self, reading: Reading) -> (Reason, Link)? {
  point = reading.point
  (start, announced) = match @state {
    :unstarted => return (:start, :first)
    :sent(last, _) if point.time != last.time + 1 => return (:start, :gap(last.time))
    :sent(last, heartbeat) => (last, heartbeat)
    :holding(_, fan, heartbeat) => (fan.start, heartbeat)
  }

  if point.level > @threshold { return (:loud, line_from(start)) }

  // A decoder goes by the heartbeat that was announced, and would take a longer wait for silence.
  longest_wait = min(reading.heartbeat, announced)
  if point.time - start.time >= longest_wait { return (:heartbeat, line_from(start)) }
  none
}

fn line_from(start: Point) -> Link { :line(start.time, start.level) }

fn Encoder.send(edit self, reading: Reading, reason: Reason, link: Link) -> Message {
  proved require link.previous() == @sent.last()?.point.time
  proved require if link.previous() is some(time) { time < reading.point.time }
  proved require ends_at(@readings, reading.point.time)
  proved require not @readings.has(reading.point.time)
    or @readings.get(reading.point.time) == reading
  proved require is_true(
    message_for(reading, reason, link),
    @readings.with_entry(reading.point.time, reading),
    @threshold,
  )

  sent = message_for(reading, reason, link)
  @state = :sent(sent.point, sent.heartbeat)
  @readings = proof_only(@readings.with_entry(reading.point.time, reading))
  @sent = proof_only(@sent + [sent])
  sent
}

fn message_for(reading: Reading, reason: Reason, link: Link) -> Message {
  proved require if link.previous() is some(time) { time < reading.point.time }

  Message {
    point: reading.point,
    reason,
    link,
    tolerance: reading.tolerance,
    heartbeat: reading.heartbeat,
  }
}

fn Encoder.hold(edit self, reading: Reading) {
  proved require @reason_to_end_line(reading) is none and @reason_to_send(reading) is none

  gate = gate_for(reading, @threshold)
  match edit @state {
    :unstarted => panic("the first reading is always sent")
    :sent(start, announced) => @state = :holding(reading, Fan(start, gate), announced)
    :holding(held, fan, _) => {
      held = reading
      fan.narrow(gate)
    }
  }

  @readings = proof_only(@readings.with_entry(reading.point.time, reading))
}

// A line mustn't go above the threshold at a quiet reading, or it would show a loud event that
// didn't happen.
fn gate_for(reading: Reading, threshold: Level) -> Gate {
  Point { time, level } = reading.point
  Gate { time, low: level - reading.tolerance, high: min(level + reading.tolerance, threshold) }
}
