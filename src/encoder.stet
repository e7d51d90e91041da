// Chooses which readings to send.
import ./line { Fan, Gate, Point }
import ./message { Heartbeat, Link, Message, Reason }
import ./units { Level, Second, Tolerance }

pub data Settings { threshold: Level, heartbeat: Heartbeat }

// A measurement, with the tolerance that was in force when it was taken.
pub data Reading { point: Point, tolerance: Tolerance }

pub type OutOfOrder { pub latest: Second }

type State =
  | unstarted
  | sent(Point)            // The latest reading was sent.
  | holding(Reading, Fan)  // The latest reading can end the line, if the next one can't.

pub type Encoder {
  pub readonly settings: Settings,
  state: State,
  pub readonly readings: ProofOnly<SpecMap<Int, Reading>>,  // All that it has taken, by time.
  pub readonly sent: ProofOnly<List<Message>>,
}
  claim every each in @sent { is_true(each, @readings, @settings) }
  claim is_chain(@sent)
  claim is_consistent(@state, @sent, @readings, @settings)

// Whether all that a message says about the readings is so.
pub spec fn is_true(sent: Message, readings: SpecMap<Int, Reading>, settings: Settings) -> Bool {
  was_measured(sent.point, readings) and sent.heartbeat == settings.heartbeat and match sent.link {
    :first => every time: Int {
      if time < sent.point.time { not readings.has(time) }
    }
    :gap(start) => every time in start + 1..sent.point.time { not readings.has(time) }
    :line(start, level) => sent.point.time - start <= settings.heartbeat
      and readings.get(start) is some(first)
      and first.point.time == start
      and level == first.point.level
      and stays_near(first.point, sent.point, sent.tolerance, readings, settings.threshold)
  }
}

pub spec fn was_measured(point: Point, readings: SpecMap<Int, Reading>) -> Bool {
  readings.get(point.time) is some(reading) and reading.point == point
}

// Whether every second between two points has a quiet reading that was taken under `tolerance`,
// and the line there is within that tolerance, and quiet too.
pub spec fn stays_near(
  start: Point,
  end: Point,
  tolerance: Int,
  readings: SpecMap<Int, Reading>,
  threshold: Int,
) -> Bool {
  every time in start.time + 1..end.time {
    readings.get(time) is some(reading)
      and reading.tolerance == tolerance
      and reading.point.level <= threshold
      and line.is_at_least(start, end, time, reading.point.level - tolerance)
      and not line.is_at_least(
        start,
        end,
        time,
        min(reading.point.level + tolerance, threshold) + 1,
      )
  }
}

// Whether the reason that a message gives for being sent is borne out by the readings.
pub spec fn is_needed(sent: Message, readings: SpecMap<Int, Reading>, settings: Settings) -> Bool {
  time = sent.point.time
  own = readings.get(time) else return false
  match sent.reason {
    :start => not readings.has(time - 1)
    :turn => sent.link is :line(start, _)
      and readings.get(start) is some(first)
      and readings.get(time + 1) is some(next)
      and next.point.time == time + 1
      and next.tolerance == own.tolerance
      and not stays_near(first.point, next.point, own.tolerance, readings, settings.threshold)
    :loud => own.point.level > settings.threshold
    :heartbeat => sent.link is :line(start, _) and time - start >= settings.heartbeat
    :control => readings.get(time + 1) is some(next) and next.tolerance != own.tolerance
    :end => not readings.has(time + 1)
  }
}

// Whether each message names the one before it.
pub spec fn is_chain(sent: [Message]) -> Bool {
  (sent.is_empty() or sent[0].link == :first)
    and every i in 1..sent.size { sent[i].link.previous() == sent[i - 1].point.time }
}

spec fn is_consistent(
  state: State,
  sent: [Message],
  readings: SpecMap<Int, Reading>,
  settings: Settings,
) -> Bool {
  match state {
    :unstarted => sent.is_empty() and every time: Int { not readings.has(time) }
    :sent(point) => ends_with(sent, point) and ends_at(readings, point.time)
    :holding(held, fan) => ends_with(sent, fan.start)
      and ends_at(readings, held.point.time)
      and readings.get(held.point.time) == held
      and 0 < held.point.time - fan.start.time < settings.heartbeat
      and has_gates(fan, held, readings, settings.threshold)
      and stays_near(fan.start, held.point, held.tolerance, readings, settings.threshold)
  }
}

spec fn ends_with(sent: [Message], point: Point) -> Bool {
  sent.size > 0 and sent[sent.size - 1].point == point
}

spec fn ends_at(readings: SpecMap<Int, Reading>, latest: Int) -> Bool {
  every time: Int {
    if time > latest { not readings.has(time) }
  }
}

// Whether the fan has one gate for each reading since its start.
spec fn has_gates(
  fan: Fan,
  held: Reading,
  readings: SpecMap<Int, Reading>,
  threshold: Level,
) -> Bool {
  fan.gates.size == held.point.time - fan.start.time and every i, gate in fan.gates {
    gate.time == fan.start.time + 1 + i
      and readings.get(gate.time) is some(reading)
      and reading.tolerance == held.tolerance
      and reading.point.level <= threshold
      and gate == gate_for(reading, threshold)
  }
}

pub fn Encoder.new(settings: Settings) -> Encoder {
  claim result.settings == settings and result.sent.is_empty() and result.latest() is none

  Encoder {
    settings,
    state: :unstarted,
    readings: proof_only(SpecMap<Int, Reading>()),
    sent: proof_only([]),
  }
}

// The time of the latest reading.
pub fn Encoder.latest(self) -> Second? {
  match @state {
    :unstarted => none
    :sent(point) => point.time
    :holding(held, _) => held.point.time
  }
}

// Takes the next reading, and returns the messages to send now. There are at most two: one that
// ends the line at the reading before, and one for this reading.
pub fn Encoder.add(edit self, reading: Reading) -> List<Message> {
  claim fails == ((old self).latest() is some(latest) and reading.point.time <= latest)
  claim @settings == old @settings
  claim if succeeds {
    @sent == old @sent + result and @latest() == reading.point.time
  }

  claim if succeeds {
    @readings == (old @readings).with_entry(reading.point.time, reading)
  }

  claim if fails { identical(self, old self) }

  // A loud reading is sent at once.
  claim if succeeds and reading.point.level > @settings.threshold {
    result.last()?.point == reading.point
  }

  // The monitor is never quiet for a whole heartbeat.
  claim if succeeds {
    @sent.last() is some(last) and reading.point.time - last.point.time < @settings.heartbeat
  }

  // No message is wasted.
  claim if succeeds {
    every each in result { @needs_mid_run(each) }
  }

  if @latest() is some(latest) and reading.point.time <= latest { fail OutOfOrder { latest } }

  var messages = List<Message>()
  if @reason_to_end_line(reading) is some(reason) { messages = @end_line(reason) }
  if @reason_to_send(reading.point) is some((reason, link)) {
    messages.push(@send(reading, reason, link))
  } else {
    @hold(reading)
  }

  messages
}

// Whether a message is needed while more readings may come. The latest reading has none after it
// yet, so it only counts as an `end` once a later one shows that a second was skipped.
pub spec fn Encoder.needs_mid_run(self, sent: Message) -> Bool {
  is_needed(sent, @readings, @settings)
    and (sent.reason != :end or @latest() is some(latest) and sent.point.time < latest)
}

// A message that was needed is still needed after the next reading.
pub proof fn stays_needed(before: Encoder, reading: Reading, after: Encoder, sent: Message) {
  require before.latest() is some(latest) and latest < reading.point.time
  require after.readings == before.readings.with_entry(reading.point.time, reading)
  require after.latest() == reading.point.time and after.settings == before.settings
  require before.needs_mid_run(sent)

  claim after.needs_mid_run(sent)
}

// Returns the message for the last reading, unless that has been sent already.
pub fn Encoder.finish(edit self) -> List<Message> {
  claim @sent == old @sent + result and @readings == old @readings and @settings == old @settings
  claim @has_sent_all() and @latest() == (old self).latest()
  claim every each in result { is_needed(each, @readings, @settings) }

  @end_line(:end)
}

pub spec fn Encoder.has_sent_all(self) -> Bool {
  every time: Int {
    if @readings.has(time) { @sent.size > 0 and time <= @sent[@sent.size - 1].point.time }
  }
}

// Why the current line can't be stretched to `next`, if there's a line and it can't.
fn Encoder.reason_to_end_line(self, next: Reading) -> Reason? {
  // A line is only ended early if it would stray, and it's never stretched if it would.
  claim if @state is :holding(held, fan) {
    (result is none)
      == (next.point.time == held.point.time + 1
        and stays_near(fan.start, next.point, next.tolerance, @readings, @settings.threshold))
  }

  :holding(held, fan) = @state else return none
  if next.point.time != held.point.time + 1 { return :end }
  if next.tolerance != held.tolerance { return :control }
  prove every time in fan.start.time + 1..next.point.time {
    fan.gates[time - fan.start.time - 1].time == time
  }

  if not fan.admits(next.point) { return :turn }
  none
}

fn Encoder.end_line(edit self, reason: Reason) -> List<Message> {
  claim @sent == old @sent + result and @readings == old @readings

  :holding(held, fan) = @state else return []
  [@send(held, reason, line_from(fan.start))]
}

// Why `point` has to be sent at once, if it does, and how it relates to the last point sent.
fn Encoder.reason_to_send(self, point: Point) -> (Reason, Link)? {
  start = match @state {
    :unstarted => return (:start, :first)
    :sent(last) if point.time != last.time + 1 => return (:start, :gap(last.time))
    :sent(last) => last
    :holding(_, fan) => fan.start
  }

  if point.level > @settings.threshold { return (:loud, line_from(start)) }
  if point.time - start.time >= @settings.heartbeat { return (:heartbeat, line_from(start)) }
  none
}

fn line_from(start: Point) -> Link { :line(start.time, start.level) }

fn Encoder.send(edit self, reading: Reading, reason: Reason, link: Link) -> Message {
  proved require link.previous() == @sent.last()?.point.time
  proved require if link.previous() is some(time) { time < reading.point.time }
  proved require ends_at(@readings, reading.point.time)
  proved require not @readings.has(reading.point.time)
    or @readings.get(reading.point.time) == reading
  proved require is_true(
    message_for(reading, reason, link, @settings.heartbeat),
    @readings.with_entry(reading.point.time, reading),
    @settings,
  )

  sent = message_for(reading, reason, link, @settings.heartbeat)
  @state = :sent(reading.point)
  @readings = proof_only(@readings.with_entry(reading.point.time, reading))
  @sent = proof_only(@sent + [sent])
  sent
}

fn message_for(reading: Reading, reason: Reason, link: Link, heartbeat: Heartbeat) -> Message {
  proved require if link.previous() is some(time) { time < reading.point.time }

  Message { point: reading.point, reason, link, tolerance: reading.tolerance, heartbeat }
}

fn Encoder.hold(edit self, reading: Reading) {
  proved require @reason_to_end_line(reading) is none and @reason_to_send(reading.point) is none

  gate = gate_for(reading, @settings.threshold)
  match edit @state {
    :unstarted => panic("the first reading is always sent")
    :sent(start) => @state = :holding(reading, Fan(start, gate))
    :holding(held, fan) => {
      held = reading
      fan.narrow(gate)
    }
  }

  @readings = proof_only(@readings.with_entry(reading.point.time, reading))
}

// A line mustn't go above the threshold at a quiet reading, or it would show a loud event that
// didn't happen.
fn gate_for(reading: Reading, threshold: Level) -> Gate {
  Point { time, level } = reading.point
  Gate { time, low: level - reading.tolerance, high: min(level + reading.tolerance, threshold) }
}
