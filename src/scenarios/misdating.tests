// Readings that wait or are misdated, and the remedy for a log with wrong dates.
import server/scenarios { CommandResult, run_command }
import ../line { Point }
import ../main { with_tool }
import ../message
import ../monitor { Settings }
import ../streets
import ../units
import ./drawn { AnyLine, GoodLine, Jump }
import ./samples { hum, reading_line, ripple, series_heading, tables }

type FewReadings = Int where 1 <= it <= 5

fn misdated(line_number: Int, time: Str) -> Text {
  "noise: line {line_number}: the reading dated {time} is skipped, since this one is earlier\n"
}

// README.md's remedy for the misdated messages of one run, whose wrong dates are `times`.
fn without_misdated(run: Str, times: [Int]) -> Text {
  var kept = ""
  for text in run.lines() {
    sent = message.parse_line(text) else panic("an encoder wrote it")
    is_gap_after = sent.link is :gap(previous) and times.has(previous)
    if not times.has(sent.point.time) and not is_gap_after { kept += "{text}\n" }
  }

  kept
}

test "a misdated reading is skipped, and the ones after it are sent" with scenarios {
  input = "2027-01-07T22:00:00Z,60.0\n" + "2072-01-07T22:00:01Z,60.0\n" + """
    2027-01-07T22:00:02Z,99.0
    2027-01-07T22:00:03Z,60.0

    """
  stdout = """
    2027-01-07T22:00:00Z,60.0,start,first,1.0,300,e04994f7
    2027-01-07T22:00:02Z,99.0,start,gap:2,1.0,300,095f4013
    2027-01-07T22:00:03Z,60.0,end,line:1:99.0,1.0,300,93caae77

    """
  with_tool(() => {
    expect run_command("encode", input: input)
      == CommandResult { exit_code: 1, stdout, stderr: misdated(3, "2072-01-07T22:00:01Z") }
  })
}

test "a reading waits after 61 seconds, but not after 60" with scenarios {
  input = """
    2027-01-07T22:00:00Z,60.0
    2027-01-07T22:00:01Z,60.0
    2027-01-07T22:01:02Z,70.0
    2027-01-07T22:00:02Z,60.0
    2027-01-07T22:01:02Z,65.0
    2027-01-07T22:00:03Z,60.0
    2027-01-07T22:01:03Z,65.0

    """
  stdout = """
    2027-01-07T22:00:00Z,60.0,start,first,1.0,300,e04994f7
    2027-01-07T22:00:02Z,60.0,end,line:2:60.0,1.0,300,e895c289
    2027-01-07T22:01:02Z,65.0,start,gap:60,1.0,300,841cddaa
    2027-01-07T22:01:03Z,65.0,end,line:1:65.0,1.0,300,c00b82f3

    """
  stderr = misdated(4, "2027-01-07T22:01:02Z")
    + "noise: line 6: the reading isn't later than the one at 2027-01-07T22:01:02Z\n"
  with_tool(() => {
    expect run_command("encode", input: input) == CommandResult { exit_code: 1, stdout, stderr }
  })
}

test "a reading after an outage is taken, under a control that came as it waited" with scenarios {
  input = """
    2027-01-07T22:00:00Z,60.0
    2027-01-07T22:00:01Z,60.0
    2027-01-08T00:00:00Z,99.0
    2027-01-08T00:00:00Z,tolerance,0.5
    2027-01-08T00:00:01Z,60.0
    2027-01-08T02:00:00Z,61.0

    """
  stdout = """
    2027-01-07T22:00:00Z,60.0,start,first,1.0,300,e04994f7
    2027-01-07T22:00:01Z,60.0,end,line:1:60.0,1.0,300,87dcde21
    2027-01-08T00:00:00Z,99.0,start,gap:7199,0.5,300,8d518d09
    2027-01-08T00:00:01Z,60.0,end,line:1:99.0,0.5,300,7a2d5c43
    2027-01-08T02:00:00Z,61.0,start,gap:7199,0.5,300,39bf9fd2

    """
  with_tool(() => {
    expect run_command("encode", input: input) == CommandResult { stdout }
  })
}

test "a loud reading that's waiting is sent when the input ends" with scenarios {
  stdout = """
    2027-01-07T22:00:00Z,60.0,start,first,1.0,300,e04994f7
    2027-01-07T22:00:02Z,60.0,end,line:2:60.0,1.0,300,e895c289
    2027-01-07T22:03:20Z,110.0,start,gap:198,1.0,300,9da9d382

    """
  with_tool(() => {
    expect run_command("encode", input: hum(0, 2) + "2027-01-07T22:03:20Z,110.0\n")
      == CommandResult { stdout }
  })
}

test "a stray reading confirms a waiting one, so a control for that one is then late"
    with scenarios {
  input = """
    2027-01-07T22:00:00Z,60.0
    2027-01-07T22:01:40Z,60.0
    2027-01-07T22:16:40Z,60.0
    2027-01-07T22:01:40Z,heartbeat,2s
    2027-01-07T22:01:41Z,60.0

    """
  stdout = """
    2027-01-07T22:00:00Z,60.0,start,first,1.0,300,e04994f7
    2027-01-07T22:01:40Z,60.0,start,gap:100,1.0,300,28f1e154
    2027-01-07T22:01:41Z,60.0,end,line:1:60.0,1.0,2,d47e9820

    """
  stderr = "noise: line 4: the control came too late for readings up to 2027-01-07T22:01:40Z\n"
    + misdated(5, "2027-01-07T22:16:40Z")
  with_tool(() => {
    expect run_command("encode", input: input) == CommandResult { exit_code: 1, stdout, stderr }
  })
}

test "readings in order are all encoded, and a stray one among them changes no message" (
  good: List<GoodLine>,
  lead: Jump,
  stray_level: streets.SmallLevel,
) with scenarios {
  // For each line, `next_times` has the time of the first reading from that line on.
  var lines: List<Text> = [reading_line(0, 0)], next_times: List<Int> = [0]
  var controls = streets.Controls {}
  var points: List<Point> = [Point { time: 0, level: 0 }]
  for line in drawn.dated(good.map(each => AnyLine.good(each))) {
    lines.push(line.text())
    match line {
      :reading(point) => {
        points.push(point)
        next_times.grow_to(lines.size, point.time)
      }
      :tolerance(control) => controls.tolerances.push(control)
      :heartbeat(control) => controls.heartbeats.push(control)
      :junk => panic("the lines are good")
    }
  }

  settings = Settings { threshold: streets.threshold, tolerance: 10, heartbeat: 300 }
  readings = points.map(point => streets.reading_under(controls, point, settings))
  sent = streets.encode_all(readings)
  command = "encode --threshold {units.decibels_text(streets.threshold)}"
  with_tool(() => {
    clean = run_command(command, input: lines.join(""))
    expect clean == CommandResult { stdout: sent.map(each => "{each.to_line()}\n").join("") }
    for at in 1..next_times.size {
      time = next_times[at] + 60 + lead.seconds()
      input = lines[..at].join("") + reading_line(time, stray_level) + lines[at..].join("")
      encoded = run_command(command, input: input)
      expect encoded.stdout == clean.stdout and encoded.exit_code == 1
      expect encoded.stderr.lines().size == 1 and encoded.stderr.contains(units.time_text(time))
    }
  })
}

test "the remedy for a clock that started at 1970 brings back the earlier levels" with scenarios {
  series = """
    2027-01-07T22:00:00Z,60.0,60.0,60.0
    2027-01-07T22:00:01Z,60.0,59.0,61.0
    2027-01-07T22:00:02Z,60.0,59.0,61.0
    2027-01-07T22:00:03Z,60.0,60.0,60.0
    2027-01-07T22:00:04Z,,,
    2027-01-07T22:00:12Z,60.0,60.0,60.0

    """
  unobserved = "2027-01-07T22:00:04Z,2027-01-07T22:00:11Z,8,lost\n"
  with_tool(() => {
    earlier = run_command("encode", input: hum(0, 3)).stdout
    restarted = run_command("encode", input: reading_line(0, 600) + hum(10, 12)).stdout
    expect run_command("decode", input: earlier + without_misdated(restarted, [0]))
      == CommandResult { stdout: tables(series, unobserved) }
  })
}

test "the remedy works for a clock that was behind or ahead by any amount" (
  error: Jump,
  is_behind: Bool,
  is_wrong_from_start: Bool,
  count: FewReadings,
) with scenarios {
  start = units.parse_time("2027-01-07T22:00:12Z") else panic("it's a time")
  offset = if is_behind { -error.seconds() } else { error.seconds() }
  times = List.filled_by(count, at => start + at + offset)
  right = if is_wrong_from_start or is_behind { "" } else { hum(10, 11) }
  input = right + times.map(time => reading_line(time, 990)).join("") + hum(20, 22)
  with_tool(() => {
    earlier = run_command("encode", input: ripple(0, 5)).stdout
    misdated_run = run_command("encode", input: input).stdout
    later = run_command("encode", input: ripple(30, 35)).stdout
    log = earlier + without_misdated(misdated_run, times) + later
    mended = run_command("decode --only series", input: log)
    expect mended.exit_code == 0 and not mended.stdout.contains("99.0")
    for run in [earlier, later] {
      alone = run_command("decode --only series", input: run).stdout
      expect mended.stdout.contains(alone.trim_prefix(series_heading))
    }
  })
}
