import time { Offset, Timestamp }
import ./streets { Controls, SmallLevel, SmallTolerance, encode_all, reading_under }

// Each line is dated from the last reading taken or from the waiting one, so that late controls and
// ties are common. A reading is close to a whole number of minutes after it.
type Origin = taken | waiting
type Minutes = Int where 0 <= it <= 2
type Step = Int where -1 <= it <= 2
type Lead = Int where -3 <= it <= 4
type Wait = Int where 0 <= it <= 5

type Line =
  | reading(Minutes?, Step, SmallLevel)
  | tolerance(Lead, SmallTolerance)
  | heartbeat(Lead, Wait)
  | garbage

const promised = 5
const usual = Settings { threshold: streets.threshold, tolerance: promised, heartbeat: 30 }

test "a monitor takes the readings that a plain model does, with the same tolerances and heartbeats" (
  lines: List<(Origin, Line)>,
  heartbeat: streets.SmallHeartbeat,
) {
  settings = Settings { ..usual, heartbeat }
  var station = Monitor(settings), sent = List<Message>()
  var controls = Controls {}, readings = List<Reading>(), waiting: Point? = none
  for (origin, line) in lines {
    latest = readings.last()?.point.time
    now = latest else 0
    base = if origin == :waiting { waiting?.time else now } else { now }
    var text = "garbage", expected: Problem? = none
    match line {
      :reading(minutes, step, level) => {
        point = Point { time: base + 60 * (minutes else 0) + step, level }
        text = "{units.time_text(point.time)},{units.decibels_text(level)}"
        if latest is not none and point.time <= now {
          expected = :out_of_order(now)
        } else if point.time == waiting?.time {
          expected = :out_of_order(point.time)
        } else {
          match waiting.take() {
            some(other) if other.time < point.time =>
              readings.push(reading_under(controls, other, settings))
            some(other) => expected = :misdated(other.time)
            none => {}
          }

          if readings.last() is some(last) and point.time > last.point.time + 60 {
            waiting = point
          } else {
            readings.push(reading_under(controls, point, settings))
          }
        }
      }
      :tolerance(lead, tolerance) => {
        time = base + lead
        text = "{units.time_text(time)}, tolerance, {units.decibels_text(tolerance)}"
        if tolerance > promised {
          expected = :too_loose(promised)
        } else {
          controls.tolerances.push(Control { time, value: tolerance })
          if latest is not none and time <= now { expected = :late_control(now) }
        }
      }
      :heartbeat(lead, seconds) => {
        time = base + lead
        text = "{units.time_text(time)}, heartbeat, {seconds}s"
        if seconds == 0 {
          expected = :bad_heartbeat
        } else {
          controls.heartbeats.push(Control { time, value: seconds })
          if latest is not none and time <= now { expected = :late_control(now) }
        }
      }
      :garbage => expected = :not_understood
    }

    outcome = station.read_line(text) catch problem {
      expect problem == expected
      continue
    }

    expect outcome.misdated.map(time => Problem.misdated(time)) == expected
    sent.extend(outcome.messages)
  }

  if waiting is some(point) { readings.push(reading_under(controls, point, settings)) }

  expect sent + station.finish() == encode_all(readings)
}

test "nothing is sent while a reading waits, even if it's loud" {
  var station = Monitor(usual)
  for (line, times_sent) in [
    ("00:00Z,1.0", "0"),
    ("00:01Z,1.0", ""),
    ("01:02Z,99.0", ""),
    ("01:03Z,99.0", "1 62 63"),
  ] {
    sent = station.read_line("1970-01-01T00:{line}").messages
    expect sent.map(each => "{each.point.time}").join(" ") == times_sent
  }
}

test "a control that's too loose doesn't replace the one for its second" {
  var station = Monitor(usual)
  _ = station.read_line("1970-01-01T00:00:20Z,tolerance,0")
  expect station.read_line("1970-01-01T00:00:20Z,tolerance,0.6") fails :too_loose(5)
  expect station.tolerances.value_at(20) == 0
}

test "a line that isn't UTF-8 doesn't stop the monitor" {
  var station = Monitor(usual)
  expect station.read_line([0xff, ',', '1']) fails :not_understood
  expect station.read_line("1970-01-01T00:00:00Z,1.0").messages.size == 1
}

type Year = Int where 1 <= it <= 9998

test "a reading is only ever sent for the second that it names" (year: Year, offset: Offset) {
  // Leap seconds come at the end of the first two of these minutes.
  utc = "{year.zero_pad(4)}-{each("06-30T23:59", "12-31T23:59", "02-28T12:00")}:00Z"
  local = Timestamp.parse(utc).format_with_offset(offset)
  for second in 0..=60 {
    written = "{local[..17]}{second.zero_pad(2)}{local[19..]}"
    var station = Monitor(usual)
    outcome = station.read_line("{written},60.0") catch _ {
      expect second == 60
      continue
    }

    moment = Moment.from_seconds(outcome.messages[0].point.time)
    expect Timestamp.of(moment).format_with_offset(offset) == written
  }
}
