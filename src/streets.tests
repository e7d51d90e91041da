// Made-up readings for the tests.
import ./encoder { Encoder, Reading }
import ./line { Point }
import ./message { Heartbeat, Message }
import ./schedule { Control }
import ./units { Level, Tolerance }

// The levels are close to each other and to the threshold, so that ties are common.
pub const threshold = 12
pub type SmallLevel = Int where -3 <= it <= 14
pub type SmallTolerance = Int where 0 <= it <= 6
pub type SmallHeartbeat = Int where 1 <= it <= 30
pub type Seconds = Int where 1 <= it <= 12

pub type Event =
  | level(SmallLevel)
  | drift(from: SmallLevel, to: SmallLevel, seconds: Seconds)
  | skip(Seconds)
  | tolerance(SmallTolerance)
  | heartbeat(SmallHeartbeat)

pub fn readings_of(events: [Event], first_heartbeat: Heartbeat, start: Int = 0) -> List<Reading> {
  var readings = List<Reading>()
  var time = start
  var tolerance: Tolerance = 2
  var heartbeat = first_heartbeat
  for event in events {
    var levels = List<Level>()
    match event {
      :level(level) => levels.push(level)
      :drift(from, to, seconds) => for at in 0..=seconds {
        levels.push(from + (to - from) * at / seconds)
      }
      :skip(seconds) => time += seconds
      :tolerance(next) => tolerance = next
      :heartbeat(next) => heartbeat = next
    }

    for level in levels {
      readings.push(Reading { point: Point { time, level }, tolerance, heartbeat })
      time += 1
    }
  }

  readings
}

pub fn reading_under(
  controls: [Control<Tolerance>],
  point: Point,
  promised: Tolerance,
  heartbeat: Heartbeat,
) -> Reading {
  current = controls.sorted_by(each => each.time).last_where(each => each.time <= point.time)
  Reading { point, tolerance: current?.value else promised, heartbeat }
}

pub fn encode_all(readings: [Reading], loud_above: Level = threshold) -> List<Message> {
  var encoder = Encoder(loud_above), messages = List<Message>()
  for reading in readings { messages.append(encoder.add(reading)) }
  messages + encoder.finish()
}
