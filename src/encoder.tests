import ./streets { Event, SmallHeartbeat, encode_all, readings_of }

fn reading_at(time: Second, level: Level) -> Reading {
  Reading { point: Point { time, level }, tolerance: 10 }
}

const usual = Settings { threshold: 850, heartbeat: 5 }

// Encodes one reading a second from time 0, and lists each message's time and reason.
fn sent_for(levels: [Level]) -> Text {
  readings = List.filled_by(levels.size, time => reading_at(time, levels[time]))
  encode_all(readings, usual).map(sent => "{sent.point.time} {sent.reason.name}").join(", ")
}

test "no readings need no messages, and one needs one" {
  expect sent_for([]) == ""
  expect sent_for([500]) == "0 start"
}

test "steady noise sends only signs of life" {
  expect sent_for(List.filled(13, Level(500))) == "0 start, 5 heartbeat, 10 heartbeat, 12 end"
}

test "a line may stray by the tolerance, but not by a tenth more" {
  expect sent_for([500, each(490, 510), 500]) == "0 start, 2 end"
  expect sent_for([500, each(489, 511), 500]) == "0 start, 1 turn, 2 end"
}

test "each reading above the threshold is sent, and one that's at it isn't" {
  expect sent_for([845, 845, 851, 851, 845, 845]) == "0 start, 2 loud, 3 loud, 5 end"
  expect sent_for([850, 850, 850]) == "0 start, 2 end"
}

test "a line next to a loud reading doesn't make a quiet one loud" {
  expect sent_for([850, 850, 851]) == "0 start, 1 turn, 2 loud"
  expect sent_for([851, 850, 851]) == "0 start, 1 turn, 2 loud"
}

test "a reading that isn't later than the last is refused" {
  var encoder = Encoder(usual)
  _ = encoder.add(reading_at(7, 500))
  expect encoder.add(reading_at(each(6, 7), 900)) fails OutOfOrder { latest: 7 }
  expect encoder.finish().is_empty()
}

// Whether one line can stand for all of these readings. This tries each of them, in floats.
fn is_one_line(readings: [Reading]) -> Bool {
  first = readings[0].point
  last = readings[readings.size - 1]
  run = last.point.time - first.time
  if run != readings.size - 1 { return false }
  readings[1..run].all(reading => {
    climbed = F64((last.point.level - first.level) * (reading.point.time - first.time)) / F64(run)
    drawn = (F64(first.level) + climbed + 0.5).floor()
    reading.tolerance == last.tolerance
      and (drawn - F64(reading.point.level)).abs() <= F64(reading.tolerance)
      and drawn <= F64(streets.threshold)
  })
}

// A slow model of which readings to send.
fn points_to_send(readings: [Reading], heartbeat: Int) -> List<Point> {
  var points = List<Point>(), start = 0
  for at, reading in readings {
    is_needed = at == 0
      or at == readings.size - 1
      or reading.point.time != readings[at - 1].point.time + 1
      or reading.point.level > streets.threshold
      or at - start == heartbeat
      or not is_one_line(readings[start..at + 2])
    if is_needed {
      points.push(reading.point)
      start = at
    }
  }

  points
}

test "it sends just what a slow model would" (events: List<Event>, heartbeat: SmallHeartbeat) {
  readings = readings_of(events)
  messages = encode_all(readings, Settings { threshold: streets.threshold, heartbeat })
  expect messages.map(sent => sent.point) == points_to_send(readings, heartbeat)
}
