// Generated input for `encode`.
import ../line { Point }
import ../message { Heartbeat }
import ../schedule { Control }
import ../streets
import ../units { Tolerance, decibels_text, time_text }
import ./samples { reading_line }

// Seconds from one reading to another. Most are a few, or close to a minute.
pub type Jump = short(streets.Seconds) | about_a_minute(AboutAMinute) | long(UpToYears)
pub type AboutAMinute = Int where 59 <= it <= 62
pub type UpToYears = Int where 1 <= it <= 100_000_000

pub fn Jump.seconds(self) -> Int {
  match self {
    :short(seconds) => seconds
    :about_a_minute(seconds) => seconds
    :long(seconds) => seconds
  }
}

// A line of good input. A control is for some time after the latest reading.
pub type GoodLine =
  | next(streets.SmallLevel)
  | after(Jump, streets.SmallLevel)
  | tolerance(Jump, streets.SmallTolerance)
  | heartbeat(Jump, streets.SmallHeartbeat)

// Any line that a monitor may be given, dated from the one before it.
pub type AnyLine = good(GoodLine) | earlier(Jump, streets.SmallLevel) | junk

pub type DatedLine =
  | reading(Point)
  | tolerance(Control<Tolerance>)
  | heartbeat(Control<Heartbeat>)
  | junk

// Gives the lines their times, as if they came after a reading at time 0.
pub fn dated(lines: [AnyLine]) -> List<DatedLine> {
  var found = List<DatedLine>(), now = 0
  for line in lines {
    match line {
      :good(:next(_)) => now += 1
      :good(:after(jump, _)) => now += jump.seconds()
      :earlier(jump, _) => now -= jump.seconds()
      else => {}
    }

    found.push(match line {
      :good(:next(level) | :after(_, level)) | :earlier(_, level) =>
        :reading(Point { time: now, level })
      :good(:tolerance(jump, value)) => :tolerance(Control { time: now + jump.seconds(), value })
      :good(:heartbeat(jump, value)) => :heartbeat(Control { time: now + jump.seconds(), value })
      :junk => :junk
    })
  }

  found
}

pub fn DatedLine.text(self) -> Text {
  match self {
    :reading(point) => reading_line(point.time, point.level)
    :tolerance(control) => "{time_text(control.time)},tolerance,{decibels_text(control.value)}\n"
    :heartbeat(control) => "{time_text(control.time)},heartbeat,{control.value}s\n"
    :junk => "junk\n"
  }
}

pub fn input_of(lines: [AnyLine]) -> Text { dated(lines).map(line => line.text()).join("") }
