// Chooses which readings to send.
import ./line { Fan, Gate, Point }
import ./message { Heartbeat, Link, Message, Reason }
import ./units { Level, Second, Tolerance }

pub data Settings { threshold: Level, heartbeat: Heartbeat }

// A measurement, with the tolerance that was in force when it was taken.
pub data Reading { point: Point, tolerance: Tolerance }

pub type OutOfOrder { pub latest: Second }

type State =
  | unstarted
  | sent(Point)            // The latest reading was sent.
  | holding(Reading, Fan)  // The latest reading can end the line, if the next one can't.

pub type Encoder { pub readonly settings: Settings, state: State }

pub fn Encoder.new(settings: Settings) -> Encoder { Encoder { settings, state: :unstarted } }

// The time of the latest reading.
pub fn Encoder.latest(self) -> Second? {
  match @state {
    :unstarted => none
    :sent(point) => point.time
    :holding(held, _) => held.point.time
  }
}

// Takes the next reading, and returns the messages to send now. There are at most two: one that
// ends the line at the reading before, and one for this reading.
pub fn Encoder.add(edit self, reading: Reading) -> List<Message> {
  if @latest() is some(latest) and reading.point.time <= latest { fail OutOfOrder { latest } }

  var messages = List<Message>()
  if @reason_to_end_line(reading) is some(reason) { messages = @end_line(reason) }
  if @reason_to_send(reading.point) is some((reason, link)) {
    messages.push(@send(reading, reason, link))
  } else {
    @hold(reading)
  }

  messages
}

// Returns the message for the last reading, unless that has been sent already.
pub fn Encoder.finish(edit self) -> List<Message> { @end_line(:end) }

// Why the current line can't be stretched to `next`, if there's a line and it can't.
fn Encoder.reason_to_end_line(self, next: Reading) -> Reason? {
  :holding(held, fan) = @state else return none
  if next.point.time != held.point.time + 1 { return :end }
  if next.tolerance != held.tolerance { return :control }
  if not fan.admits(next.point) { return :turn }
  none
}

fn Encoder.end_line(edit self, reason: Reason) -> List<Message> {
  :holding(held, fan) = @state else return []
  [@send(held, reason, :line(fan.start.time))]
}

// Why `point` has to be sent at once, if it does, and how it relates to the last point sent.
fn Encoder.reason_to_send(self, point: Point) -> (Reason, Link)? {
  start = match @state {
    :unstarted => return (:start, :first)
    :sent(last) if point.time != last.time + 1 => return (:start, :gap(last.time))
    :sent(last) => last.time
    :holding(_, fan) => fan.start.time
  }

  if point.level > @settings.threshold { return (:loud, :line(start)) }
  if point.time - start >= @settings.heartbeat { return (:heartbeat, :line(start)) }
  none
}

fn Encoder.send(edit self, reading: Reading, reason: Reason, link: Link) -> Message {
  @state = :sent(reading.point)
  Message {
    point: reading.point,
    reason,
    link,
    tolerance: reading.tolerance,
    heartbeat: @settings.heartbeat,
  }
}

fn Encoder.hold(edit self, reading: Reading) {
  gate = gate_for(reading, @settings.threshold)
  match edit @state {
    :unstarted => panic("the first reading is always sent")
    :sent(start) => @state = :holding(reading, Fan(start, gate))
    :holding(held, fan) => {
      held = reading
      fan.narrow(gate)
    }
  }
}

// A line mustn't go above the threshold at a quiet reading, or it would show a loud event that
// didn't happen.
fn gate_for(reading: Reading, threshold: Level) -> Gate {
  Point { time, level } = reading.point
  Gate { time, low: level - reading.tolerance, high: min(level + reading.tolerance, threshold) }
}
