// The monitor's side of the command: lines of input go in, and messages come out.
part proofs/monitor

import ./encoder { Encoder, Reading }
import ./line { Point }
import ./message { Heartbeat, Message }
import ./schedule { Control, Heard, Schedule, is_after }
import ./units { Level, Second, Tolerance }

// A reading that's more seconds than this after the last one taken may be misdated, so it waits.
const longest_trusted_jump = 60

// What's wrong with one line of input.
pub type Problem =
  | not_understood
  | bad_time
  | leap_second
  | bad_level
  | cut_short
  | bad_tolerance
  | bad_heartbeat
  | out_of_order(latest: Second)
  | misdated(skipped: Second)
  | too_loose(promised: Tolerance)
  | late_control(latest: Second)

pub fn Problem.explain(self) -> Text {
  match self {
    :not_understood => "expected TIME,LEVEL or TIME,tolerance,DB or TIME,heartbeat,DURATION"
    :bad_time => "expected a time in whole seconds, such as 2027-01-07T22:00:00Z"
    :leap_second => "the series has no place for a leap second"
    :bad_level => "expected a level in whole tenths of a decibel, from -999.9 to 999.9"
    :cut_short => "the line has no ending, so its level may be cut short"
    :bad_tolerance => "expected a tolerance in whole tenths of a decibel, from 0 to 999.9"
    :bad_heartbeat => "expected a heartbeat such as 45s, in whole seconds from 1s to 10,000 years"
    :out_of_order(latest) => "the reading isn't later than the one at {units.time_text(latest)}"
    :misdated(skipped) =>
      "the reading dated {units.time_text(skipped)} is skipped, since this one is earlier"
    :too_loose(promised) =>
      "a control can't loosen the tolerance past {units.decibels_text(promised)}"
    :late_control(latest) =>
      "the control came too late for readings up to {units.time_text(latest)}"
  }
}

// What a monitor is started with.
pub data Settings { threshold: Level, tolerance: Tolerance, heartbeat: Heartbeat }

pub type Monitor {
  pub readonly encoder: Encoder,
  pub readonly tolerances: Schedule<Tolerance>,
  pub readonly heartbeats: Schedule<Heartbeat>,
  pub readonly waiting: Point?,  // A reading that the next one will show to be good or misdated.
}
  // Each reading was encoded with the tolerance and the heartbeat that were then in force. Each
  // of those depends only on the controls of its own kind.
  claim every time: Int {
    if @encoder.readings.get(time) is some(reading) {
      reading.tolerance == @tolerances.in_force(time)
        and reading.tolerance <= @tolerances.initial
        and reading.heartbeat == @heartbeats.in_force(time)
    }
  }
  // The schedules are right for the readings to come.
  claim every time: Int {
    if is_after(time, @encoder.latest()) {
      @tolerances.is_right_at(time) and @heartbeats.is_right_at(time)
    }
  }
  claim every control in @tolerances.controls { control.value <= @tolerances.initial }
  claim if @waiting is some(point) { is_a_jump(point.time, @encoder.latest()) }

// What comes of a line that's accepted: the messages to send now, and the time of a waiting reading
// that it showed to be misdated.
pub data Outcome { messages: List<Message> = [], misdated: Second? = none }

spec fn is_a_jump(time: Int, latest: Second?) -> Bool {
  latest is some(earlier) and time > earlier + 60
}

pub spec fn Monitor.settings(self) -> Settings {
  Settings {
    threshold: @encoder.threshold,
    tolerance: @tolerances.initial,
    heartbeat: @heartbeats.initial,
  }
}

pub fn Monitor.new(settings: Settings) -> Monitor {
  claim result.settings() == settings
  claim result.encoder.sent.is_empty()
    and result.tolerances.heard.is_empty()
    and result.heartbeats.heard.is_empty()
    and result.waiting is none

  Monitor {
    encoder: Encoder(settings.threshold),
    tolerances: Schedule(settings.tolerance),
    heartbeats: Schedule(settings.heartbeat),
    waiting: none,
  }
}

// After a Problem, the monitor can go on with the next line.
pub fn Monitor.read_line(edit self, bytes: [u8], has_ending: Bool = true) -> Outcome {
  claim @settings() == (old self).settings()
  claim @encoder.sent
    == if succeeds { old @encoder.sent + result.messages } else { old @encoder.sent }

  // No message is wasted.
  claim if succeeds {
    every each in result.messages { @encoder.needs_mid_run(each) }
  }

  // A reading is accepted just if it's later than the last one taken, and doesn't repeat the
  // waiting second. No other line settles anything.
  claim if parse_input(bytes, has_ending) returns :reading(point)
      and is_after(point.time, (old @encoder).latest())
      and point.time != (old @waiting)?.time {
    succeeds and has_accepted(old self, point, self, result.misdated)
  } else {
    @encoder.readings == old @encoder.readings
      and @encoder.sent == old @encoder.sent
      and @waiting == old @waiting
      and (fails or result.misdated is none)
  }

  // The two kinds of control differ in one way: a tolerance that's looser than promised is refused.
  spec tolerance = if parse_input(bytes, has_ending) returns :tolerance(control)
      and control.value <= (old @tolerances).initial {
    some(control)
  } else {
    none
  }

  spec heartbeat = if parse_input(bytes, has_ending) returns :heartbeat(control) {
    some(control)
  } else {
    none
  }

  claim has_heard(old @tolerances, tolerance, @tolerances, @encoder.latest(), succeeds)
  claim has_heard(old @heartbeats, heartbeat, @heartbeats, @encoder.latest(), succeeds)

  // A heartbeat control sends nothing, doesn't end a line, and leaves the tolerances alone.
  claim if parse_input(bytes, has_ending) returns :heartbeat(_) {
    identical(@encoder, old @encoder) and identical(@tolerances, old @tolerances)
  }

  match parse_input(bytes, has_ending) {
    :heading => Outcome {}
    :reading(point) => @measure(point)
    :tolerance(control) if control.value > @tolerances.initial =>
      fail Problem.too_loose(@tolerances.initial)
    :tolerance(control) => accept_control(edit @tolerances, control, @encoder.latest())
    :heartbeat(control) => accept_control(edit @heartbeats, control, @encoder.latest())
  }
}

// Whether a schedule has heard just the control that was accepted, if any, and that was reported
// just if it was late.
spec fn has_heard<T: Plain + Equal>(
  before: Schedule<T>,
  accepted: Control<T>?,
  after: Schedule<T>,
  latest: Second?,
  is_unreported: Bool,
) -> Bool {
  control = accepted else return after.heard == before.heard
  after.heard == before.heard + [Heard { control, latest }]
    and is_unreported == is_after(control.time, latest)
}

// Whether the waiting reading, if any, was taken or else skipped as `point` shows that it should
// be, and `point` then waits just if it's a jump, and is otherwise taken.
spec fn has_accepted(before: Monitor, point: Point, after: Monitor, misdated: Second?) -> Bool {
  is_confirmed = before.waiting is some(waiting) and waiting.time < point.time
  latest = if is_confirmed { before.waiting?.time } else { before.encoder.latest() }
  settled =
    before.with_taken(before.encoder.readings, if is_confirmed { before.waiting } else { none })
  misdated == (if is_confirmed { none } else { before.waiting?.time })
    and if is_a_jump(point.time, latest) {
      after.waiting == point and after.encoder.readings == settled
    } else {
      after.waiting is none and after.encoder.readings == before.with_taken(settled, point)
    }
}

// Adds a point, if there is one, under the settings that the controls so far put in force for it.
spec fn Monitor.with_taken(
  self,
  readings: SpecMap<Int, Reading>,
  taken: Point?,
) -> SpecMap<Int, Reading> {
  point = taken else return readings
  tolerance = @tolerances.in_force(point.time)
  heartbeat = @heartbeats.in_force(point.time)
  readings.with_entry(point.time, Reading { point, tolerance, heartbeat })
}

// Takes any reading that's still waiting, and returns the last messages.
pub fn Monitor.finish(edit self) -> List<Message> {
  claim @settings() == (old self).settings()
  claim @encoder.sent == old @encoder.sent + result and @encoder.has_sent_all()
  claim @encoder.readings == @with_taken(old @encoder.readings, old @waiting)
  claim @waiting is none
  claim @tolerances.heard == old @tolerances.heard and @heartbeats.heard == old @heartbeats.heard
  claim every each in result {
    encoder.is_needed(each, @encoder.readings, @encoder.threshold)
  }

  var messages = List<Message>()
  if @waiting is some(point) {
    @waiting = none
    messages = @take_reading(point)
  }

  messages + @encoder.finish()
}

fn Monitor.measure(edit self, point: Point) -> Outcome {
  claim if succeeds {
    every each in result.messages { @encoder.needs_mid_run(each) }
  }

  if @encoder.latest() is some(latest) and point.time <= latest {
    fail Problem.out_of_order(latest)
  }

  var outcome = Outcome {}
  if @waiting is some(waiting) {
    if point.time == waiting.time { fail Problem.out_of_order(waiting.time) }
    @waiting = none
    if point.time > waiting.time {
      outcome.messages = @take_reading(waiting)
    } else {
      outcome.misdated = waiting.time
    }
  }

  if @encoder.latest() is some(latest) and point.time - latest > longest_trusted_jump {
    @waiting = point
  } else {
    outcome.messages.append(@take_reading(point))
  }

  outcome
}

fn Monitor.take_reading(edit self, point: Point) -> List<Message> {
  proved require @waiting is none and is_after(point.time, @encoder.latest())

  claim every each: Message {
    if (old @encoder).needs_mid_run(each) { @encoder.needs_mid_run(each) }
  } by {
    encoder.stays_needed(old @encoder, @reading_for(point), @encoder, each)
  }

  @encoder.add(@reading_for(point)) catch _ {
    panic("the reading is later than the last one taken")
  }
}

// This is only called as a point is taken, so a control counts for one that was waiting.
fn Monitor.reading_for(self, point: Point) -> Reading {
  Reading {
    point,
    tolerance: @tolerances.value_at(point.time),
    heartbeat: @heartbeats.value_at(point.time),
  }
}

// A late control is reported, but it still counts for the readings to come.
fn accept_control<T: Plain + Equal>(
  edit setting: Schedule<T>,
  control: Control<T>,
  latest: Second?,
) -> Outcome {
  setting.add(control, latest)
  if latest is some(taken) and control.time <= taken { fail Problem.late_control(taken) }
  Outcome {}
}

type Input =
  | heading
  | reading(Point)
  | tolerance(Control<Tolerance>)
  | heartbeat(Control<Heartbeat>)

fn parse_input(bytes: [u8], has_ending: Bool) -> Input {
  text = bytes.utf8() else fail Problem.not_understood
  match text.split(',').map(field => field.trim()) {
    ["time", "level"] => :heading
    [time, level] => {
      point = Point { time: parse_time(time), level: parse_level(level) }
      if units.is_leap_second(time) { fail Problem.leap_second }
      if not has_ending and not units.is_written_in_full(level) { fail Problem.cut_short }
      :reading(point)
    }
    [time, "tolerance", tolerance] =>
      :tolerance(Control { time: parse_time(time), value: parse_tolerance(tolerance) })
    [time, "heartbeat", heartbeat] =>
      :heartbeat(Control { time: parse_time(time), value: parse_heartbeat(heartbeat) })
    else => fail Problem.not_understood
  }
}

fn parse_time(text: Str) -> Second { units.parse_time(text) else fail Problem.bad_time }

fn parse_level(text: Str) -> Level { units.parse_level(text) else fail Problem.bad_level }

fn parse_tolerance(text: Str) -> Tolerance {
  units.parse_tolerance(text) else fail Problem.bad_tolerance
}

fn parse_heartbeat(text: Str) -> Heartbeat {
  duration = units.parse_duration(text) else fail Problem.bad_heartbeat
  message.to_heartbeat(duration) else fail Problem.bad_heartbeat
}
