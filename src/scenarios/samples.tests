// Readings, logs and helpers that the scenarios of several subjects share.
import server/scenarios { run_command }
import ../units

// Readings

pub fn reading_line(time: Int, level: Int) -> Text {
  "{units.time_text(time)},{units.decibels_text(level)}\n"
}

const start = units.parse_time("2027-01-07T22:00:00Z") else panic("it's a time")

// One reading for each second from `first` to `last` after `start`. The levels take turns.
fn readings(first: Int, last: Int, levels: [Int]) -> Text {
  var text = ""
  for second in first..=last {
    text += reading_line(start + second, levels[second % levels.size])
  }

  text
}

// A steady 60 dB.
pub fn hum(first: Int, last: Int) -> Text { readings(first, last, [600]) }

// A ripple of 0.4 dB, from 50 dB.
pub fn ripple(first: Int, last: Int) -> Text { readings(first, last, [500, 504]) }

pub const passing_truck = """
  2027-01-07T22:00:00Z,60.0
  2027-01-07T22:00:01Z,60.4
  2027-01-07T22:00:02Z,59.8
  2027-01-07T22:00:03Z,60.3
  2027-01-07T22:00:04Z,88.1
  2027-01-07T22:00:05Z,75.0
  2027-01-07T22:00:06Z,61.0

  """

// Messages

pub fn truck_messages() -> Text { run_command("encode", input: passing_truck).stdout }

pub const clock_turned_back = """
  2027-01-07T22:00:00Z,60.0,start,first,1.0,300,e04994f7
  2027-01-07T22:00:04Z,60.0,end,line:4:60.0,1.0,300,3607fbd9
  2027-01-07T22:00:03Z,70.0,start,first,1.0,300,d2f8dc13
  2027-01-07T22:00:07Z,70.0,end,line:4:70.0,1.0,300,bf3f73d8

  """

// Leaves out the checksums, which message.tests covers.
pub fn bodies(messages: Str) -> Text {
  messages.lines().map(line => "{line.cut_last(',').0}\n").join("")
}

// What `decode` prints

pub const series_heading = "time,level,low,high\n"
pub const unobserved_heading = "first,last,seconds,cause\n"

pub fn tables(series: Str, unobserved: Str) -> Text {
  "{series_heading}{series}\n{unobserved_heading}{unobserved}"
}

pub fn unobserved_rows(messages: Str, options: Str) -> Text {
  decoded = run_command("decode --only unobserved {options}", input: messages)
  expect decoded.exit_code == 0 and decoded.stderr == ""
  decoded.stdout.strip_prefix(unobserved_heading) else panic("the heading comes first")
}

pub fn conflict(earlier: Str, later: Str) -> Text {
  "noise: the messages for {earlier} and {later} conflict\n"
}
