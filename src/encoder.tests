import ./streets { Happening, SmallHeartbeat, encode_all, readings_of }

fn reading_at(time: Second, level: Level, heartbeat: Heartbeat = 5) -> Reading {
  Reading { point: Point { time, level }, tolerance: 10, heartbeat }
}

const usual_threshold = 850

// Encodes one reading a second from time 0, and lists each message's time and reason.
fn sent_for(levels: [Level]) -> Text {
  readings = List.filled_by(levels.size, time => reading_at(time, levels[time]))
  encode_all(readings, usual_threshold)
    .map(sent => "{sent.point.time} {sent.reason.name}")
    .join(", ")
}

test "no readings need no messages, and one needs one" {
  expect sent_for([]) == ""
  expect sent_for([500]) == "0 start"
}

test "steady noise sends only signs of life" {
  expect sent_for(List.filled(13, Level(500))) == "0 start, 5 heartbeat, 10 heartbeat, 12 end"
}

// Like `sent_for`, but each reading has its own heartbeat, which is listed too.
fn sent_under(heartbeats: [Heartbeat], levels: [Level]) -> Text {
  readings = List.filled_by(levels.size, time => reading_at(time, levels[time], heartbeats[time]))
  messages = encode_all(readings, usual_threshold)
  messages.map(sent => "{sent.point.time} {sent.reason.name} {sent.heartbeat}s").join(", ")
}

test "a shorter heartbeat counts at once, from the last message" {
  expect sent_under([9, 9, 9, 2, 2, 2, 2], [500; 7])
    == "0 start 9s, 3 heartbeat 2s, 5 heartbeat 2s, 6 end 2s"
}

test "a longer heartbeat doesn't put off the sign of life that the last message promised" {
  expect sent_under([2, 4, 4, 4, 4, 4, 4, 4], [500; 8])
    == "0 start 2s, 2 heartbeat 4s, 6 heartbeat 4s, 7 end 4s"
}

test "no early sign of life is needed if another message gives the longer heartbeat" {
  expect sent_under([2, 9, 9, 9, 9], [500, 600, 600, 600, 600]) == "0 start 2s, 1 turn 9s, 4 end 9s"
}

test "a message that's sent after a change gives its own reading's heartbeat, and keeps to it" {
  expect sent_under([3, 3, 9, 9, 9, 9], [500, 600, 600, 600, 600, 600])
    == "0 start 3s, 1 turn 3s, 4 heartbeat 9s, 5 end 9s"
}

test "a change of heartbeat doesn't end a line, and one that no message gave promises nothing" {
  expect sent_under([9, 3, 3, 8, 8, 8], [500; 6]) == "0 start 9s, 5 end 8s"
}

test "a line may stray by the tolerance, but not by a tenth more" {
  expect sent_for([500, each(490, 510), 500]) == "0 start, 2 end"
  expect sent_for([500, each(489, 511), 500]) == "0 start, 1 turn, 2 end"
}

test "each reading above the threshold is sent, and one that's at it isn't" {
  expect sent_for([845, 845, 851, 851, 845, 845]) == "0 start, 2 loud, 3 loud, 5 end"
  expect sent_for([850, 850, 850]) == "0 start, 2 end"
}

test "a line next to a loud reading doesn't make a quiet one loud" {
  expect sent_for([850, 850, 851]) == "0 start, 1 turn, 2 loud"
  expect sent_for([851, 850, 851]) == "0 start, 1 turn, 2 loud"
}

test "a reading that isn't later than the last is refused" {
  var encoder = Encoder(usual_threshold)
  _ = encoder.add(reading_at(7, 500))
  expect encoder.add(reading_at(each(6, 7), 900)) fails OutOfOrder { latest: 7 }
  expect encoder.finish().is_empty()
}

// Whether one line can stand for all of these readings. This tries each of them, in floats.
fn is_one_line(readings: [Reading]) -> Bool {
  first = readings[0].point
  last = readings[readings.size - 1]
  run = last.point.time - first.time
  if run != readings.size - 1 { return false }
  readings[1..run].all(reading => {
    climbed = F64((last.point.level - first.level) * (reading.point.time - first.time)) / F64(run)
    drawn = (F64(first.level) + climbed + 0.5).floor()
    reading.tolerance == last.tolerance
      and (drawn - F64(reading.point.level)).abs() <= F64(reading.tolerance)
      and drawn <= F64(streets.threshold)
  })
}

// A slow model of which readings to send.
fn readings_to_send(readings: [Reading]) -> List<Reading> {
  var chosen = List<Reading>(), start = 0
  for at, reading in readings {
    is_needed = at == 0
      or at == readings.size - 1
      or reading.point.time != readings[at - 1].point.time + 1
      or reading.point.level > streets.threshold
      or at - start >= reading.heartbeat
      or at - start == readings[start].heartbeat
      or not is_one_line(readings[start..at + 2])
    if is_needed {
      chosen.push(reading)
      start = at
    }
  }

  chosen
}

test "it sends just what a slow model would" (
  happenings: List<Happening>,
  heartbeat: SmallHeartbeat,
) {
  readings = readings_of(happenings, heartbeat)
  messages = encode_all(readings)
  expect messages.map(sent => (sent.point, sent.heartbeat))
    == readings_to_send(readings).map(reading => (reading.point, reading.heartbeat))
}
