// Made-up readings for the tests.
import ./encoder { Encoder, Reading }
import ./line { Point }
import ./message { Heartbeat, Message }
import ./monitor { Settings }
import ./schedule { Control }
import ./units { Level, Tolerance }

// The levels are close to each other and to the threshold, so that ties are common.
pub const threshold = 12
pub type SmallLevel = Int where -3 <= it <= 14
pub type SmallTolerance = Int where 0 <= it <= 6
pub type SmallHeartbeat = Int where 1 <= it <= 30
pub type Seconds = Int where 1 <= it <= 12

pub type Happening =
  | level(SmallLevel)
  | drift(from: SmallLevel, to: SmallLevel, seconds: Seconds)
  | skip(Seconds)
  | tolerance(SmallTolerance)
  | heartbeat(SmallHeartbeat)

pub fn readings_of(
  happenings: [Happening],
  first_heartbeat: Heartbeat,
  start: Int = 0,
) -> List<Reading> {
  var readings = List<Reading>()
  var time = start
  var tolerance: Tolerance = 2
  var heartbeat = first_heartbeat
  for happening in happenings {
    var levels = List<Level>()
    match happening {
      :level(level) => levels.push(level)
      :drift(from, to, seconds) => for at in 0..=seconds {
        levels.push(from + (to - from) * at / seconds)
      }
      :skip(seconds) => time += seconds
      :tolerance(next) => tolerance = next
      :heartbeat(next) => heartbeat = next
    }

    for level in levels {
      readings.push(Reading { point: Point { time, level }, tolerance, heartbeat })
      time += 1
    }
  }

  readings
}

// The controls that a monitor has accepted, as they came.
pub data Controls {
  tolerances: List<Control<Tolerance>> = [],
  heartbeats: List<Control<Heartbeat>> = [],
}

pub fn reading_under(controls: Controls, point: Point, settings: Settings) -> Reading {
  Reading {
    point,
    tolerance: latest_value(controls.tolerances, point.time) else settings.tolerance,
    heartbeat: latest_value(controls.heartbeats, point.time) else settings.heartbeat,
  }
}

fn latest_value<T: Plain>(controls: [Control<T>], time: Int) -> T? {
  controls.sorted_by(each => each.time).last_where(each => each.time <= time)?.value
}

pub fn encode_all(readings: [Reading], loud_above: Level = threshold) -> List<Message> {
  var encoder = Encoder(loud_above), messages = List<Message>()
  for reading in readings { messages.append(encoder.add(reading)) }
  messages + encoder.finish()
}
