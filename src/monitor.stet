// The monitor's side of the command: lines of input go in, and messages come out.
import ./encoder { Encoder, Reading, Settings }
import ./line { Point }
import ./message { Message }
import ./schedule { Control, Schedule }
import ./units { Level, Second, Tolerance }

// What's wrong with one line of input.
pub type Problem =
  | not_understood
  | bad_time
  | bad_level
  | bad_tolerance
  | out_of_order(latest: Second)
  | too_loose(promised: Tolerance)
  | late_control(latest: Second)

pub fn Problem.explain(self) -> Text {
  match self {
    :not_understood => "expected TIME,LEVEL or TIME,tolerance,DB"
    :bad_time => "expected a time in whole seconds, such as 2027-01-07T22:00:00Z"
    :bad_level => "expected a level in whole tenths of a decibel, from -999.9 to 999.9"
    :bad_tolerance => "expected a tolerance in whole tenths of a decibel, from 0 to 999.9"
    :out_of_order(latest) => "the reading isn't later than the one at {units.time_text(latest)}"
    :too_loose(promised) =>
      "a control can't loosen the tolerance past {units.decibels_text(promised)}"
    :late_control(latest) =>
      "the control came too late for readings up to {units.time_text(latest)}"
  }
}

pub type Monitor { encoder: Encoder, schedule: Schedule }

pub fn Monitor.new(settings: Settings, tolerance: Tolerance) -> Monitor {
  Monitor { encoder: Encoder(settings), schedule: Schedule(tolerance) }
}

// Returns the messages to send now. After a Problem, the monitor can go on with the next line.
pub fn Monitor.read_line(edit self, bytes: [u8]) -> List<Message> {
  text = bytes.utf8() else fail Problem.not_understood
  match text.split(',').map(field => field.trim()) {
    ["time", "level"] => []
    [time, level] => @measure(Point { time: parse_time(time), level: parse_level(level) })
    [time, "tolerance", tolerance] => {
      @obey(Control { time: parse_time(time), tolerance: parse_tolerance(tolerance) })
      []
    }
    else => fail Problem.not_understood
  }
}

pub fn Monitor.finish(edit self) -> List<Message> { @encoder.finish() }

fn Monitor.measure(edit self, point: Point) -> List<Message> {
  reading = Reading { point, tolerance: @schedule.tolerance_at(point.time) }
  @encoder.add(reading) catch e { fail Problem.out_of_order(e.latest) }
}

// A late control is reported, but it still counts for the readings to come.
fn Monitor.obey(edit self, control: Control) {
  @schedule.add(control) catch _ { fail Problem.too_loose(@schedule.promised) }
  if @encoder.latest() is some(latest) and control.time <= latest {
    fail Problem.late_control(latest)
  }
}

fn parse_time(text: Str) -> Second { units.parse_time(text) else fail Problem.bad_time }

fn parse_level(text: Str) -> Level { units.parse_level(text) else fail Problem.bad_level }

fn parse_tolerance(text: Str) -> Tolerance {
  units.parse_tolerance(text) else fail Problem.bad_tolerance
}
