// The monitor's side of the command: lines of input go in, and messages come out.
import ./encoder { Encoder, Reading, Settings }
import ./line { Point }
import ./message { Message }
import ./units { Second, Tolerance }

// What's wrong with one line of input.
pub type Problem = not_understood | bad_time | bad_level | out_of_order(latest: Second)

pub fn Problem.explain(self) -> Text {
  match self {
    :not_understood => "expected TIME,LEVEL"
    :bad_time => "expected a time in whole seconds, such as 2027-01-07T22:00:00Z"
    :bad_level => "expected a level in whole tenths of a decibel, from -999.9 to 999.9"
    :out_of_order(latest) => "the reading isn't later than the one at {units.time_text(latest)}"
  }
}

pub type Monitor { encoder: Encoder, tolerance: Tolerance }

pub fn Monitor.new(settings: Settings, tolerance: Tolerance) -> Monitor {
  Monitor { encoder: Encoder(settings), tolerance }
}

// Returns the messages to send now. After a Problem, the monitor can go on with the next line.
pub fn Monitor.read_line(edit self, bytes: [u8]) -> List<Message> {
  text = bytes.utf8() else fail Problem.not_understood
  match text.split(',').map(field => field.trim()) {
    ["time", "level"] => []
    [time, level] => @measure(parse_point(time, level))
    else => fail Problem.not_understood
  }
}

pub fn Monitor.finish(edit self) -> List<Message> { @encoder.finish() }

fn Monitor.measure(edit self, point: Point) -> List<Message> {
  reading = Reading { point, tolerance: @tolerance }
  @encoder.add(reading) catch e { fail Problem.out_of_order(e.latest) }
}

fn parse_point(time: Str, level: Str) -> Point {
  Point {
    time: units.parse_time(time) else fail Problem.bad_time,
    level: units.parse_level(level) else fail Problem.bad_level,
  }
}
