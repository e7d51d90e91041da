import time as calendar
import ./streets { SmallLevel, SmallTolerance, encode_all }

// Each line is dated from the latest reading, so that late controls and ties are common.
type Step = Int where -1 <= it <= 2
type Lead = Int where -3 <= it <= 4
type Line = reading(Step, SmallLevel) | control(Lead, SmallTolerance) | garbage

const promised = 5
const usual = Settings { threshold: streets.threshold, heartbeat: 30 }

test "a monitor gives each reading the tolerance that a plain list of controls would" (
  lines: List<Line>,
) {
  var station = Monitor(usual, promised), sent = List<Message>()
  var controls = List<Control>(), readings = List<Reading>()
  for line in lines {
    latest = readings.last()?.point.time
    now = latest else 0
    var text = "garbage", expected: Problem? = none
    match line {
      :reading(step, level) => {
        time = now + step
        text = "{units.time_text(time)},{units.decibels_text(level)}"
        current = controls.sorted_by(each => each.time).last_where(each => each.time <= time)
        if latest is not none and step <= 0 {
          expected = :out_of_order(now)
        } else {
          tolerance = current?.tolerance else promised
          readings.push(Reading { point: Point { time, level }, tolerance })
        }
      }
      :control(lead, tolerance) => {
        text = "{units.time_text(now + lead)}, tolerance, {units.decibels_text(tolerance)}"
        if tolerance > promised {
          expected = :too_loose(promised)
        } else {
          controls.push(Control { time: now + lead, tolerance })
          if latest is not none and lead <= 0 { expected = :late_control(now) }
        }
      }
      :garbage => expected = :not_understood
    }

    var problem: Problem? = none
    sent.append(station.read_line(text)) catch e { problem = e }
    expect problem == expected
  }

  expect sent + station.finish() == encode_all(readings, usual)
}

test "a line that isn't UTF-8 doesn't stop the monitor" {
  var station = Monitor(usual, promised)
  expect station.read_line([0xff, ',', '1']) fails :not_understood
  expect station.read_line("1970-01-01T00:00:00Z,1.0").size == 1
}

type Year = Int where 1 <= it <= 9998

test "a reading is only ever sent for the second that it names" (
  year: Year,
  offset: calendar.Offset,
) {
  // Leap seconds come at the end of the first two of these minutes.
  utc = "{year.zero_pad(4)}-{each("06-30T23:59", "12-31T23:59", "02-28T12:00")}:00Z"
  local = calendar.Timestamp.parse(utc).format_with_offset(offset)
  for second in 0..=60 {
    written = "{local[..17]}{second.zero_pad(2)}{local[19..]}"
    var station = Monitor(usual, promised)
    sent = station.read_line("{written},60.0") catch _ {
      expect second == 60
      continue
    }

    moment = Moment.from_seconds(sent[0].point.time)
    expect calendar.Timestamp.of(moment).format_with_offset(offset) == written
  }
}
