import tzdata

fn calendar_of(name: Str, by: Division, day: StartHour = 7, night: StartHour = 23) -> Calendar {
  Calendar { zone: tzdata.load(name) else panic("it's a zone"), day, night, by }
}

fn at(text: Str) -> Second { units.parse_time(text) else panic("it's a time") }

fn Calendar.describe(self, time: Str) -> Text {
  Period { first, last } = @stretch_at(at(time))
  "{@time_text(first)} {@time_text(last)} {@part_at(first).name} {last - first + 1}"
}

test "the day runs from its hour until just before the night's" {
  berlin = calendar_of("Europe/Berlin", :period)
  expect berlin.describe(each("2027-01-07T06:00:00Z", "2027-01-07T21:59:59Z"))
    == "2027-01-07T07:00:00+01:00 2027-01-07T22:59:59+01:00 day 57600"
  expect berlin.describe(each("2027-01-07T22:00:00Z", "2027-01-08T05:59:59Z"))
    == "2027-01-07T23:00:00+01:00 2027-01-08T06:59:59+01:00 night 28800"
  expect calendar_of("UTC", :period, 1, 24).describe("1969-12-31T00:30:00Z")
    == "1969-12-31T00:00:00+00:00 1969-12-31T00:59:59+00:00 night 3600"
}

test "a change of the clocks changes a stretch's length, and can skip or split a day" {
  expect calendar_of("Europe/Berlin", :period).describe("2027-03-28T03:00:00Z")
    == "2027-03-27T23:00:00+01:00 2027-03-28T06:59:59+02:00 night 25200"
  expect calendar_of("Europe/Berlin", :period, 2, 3).describe("2027-03-28T03:00:00Z")
    == "2027-03-27T03:00:00+01:00 2027-03-29T01:59:59+02:00 night 165600"
  expect calendar_of("Europe/Berlin", :period, 2, 3).describe("2027-10-31T01:30:00Z")
    == "2027-10-31T02:00:00+02:00 2027-10-31T02:59:59+01:00 day 7200"

  // Samoa left out 30 December, and Newfoundland went back at a minute past midnight.
  expect calendar_of("Pacific/Apia", :period).describe("2011-12-30T10:00:00Z")
    == "2011-12-29T23:00:00-10:00 2011-12-31T06:59:59+14:00 night 28800"
  expect calendar_of("America/St_Johns", :period, 7, 24).describe("2010-11-07T02:30:30Z")
    == "2010-11-07T00:00:00-02:30 2010-11-07T00:00:59-02:30 night 60"
}

test "an hour is at one offset, whatever the zone calls it" {
  lord_howe = calendar_of("Australia/Lord_Howe", :hour)
  expect lord_howe.describe("2027-04-03T14:59:59Z")
    == "2027-04-04T01:00:00+11:00 2027-04-04T01:59:59+11:00 night 3600"
  expect lord_howe.describe("2027-04-03T15:00:00Z")
    == "2027-04-04T01:30:00+10:30 2027-04-04T01:59:59+10:30 night 1800"

  // War time became peace time at 20:30.
  expect calendar_of("America/St_Johns", :hour).describe("1945-08-14T22:45:00Z")
    == "1945-08-14T20:00:00-02:30 1945-08-14T20:59:59-02:30 day 3600"
}

test "a local time that RFC 3339 can't write is given in UTC" {
  // Liberia was 44 minutes and 30 seconds behind.
  expect calendar_of("Africa/Monrovia", :period).describe("1971-06-01T12:00:00Z")
    == "1971-06-01T07:44:30+00:00 1971-06-01T23:44:29+00:00 day 57600"
  expect calendar_of("Asia/Tokyo", :period).describe("9999-12-31T20:00:00Z")
    == "9999-12-31T23:00:00+09:00 9999-12-31T21:59:59+00:00 night 28800"
  expect calendar_of("Etc/GMT+5", :period).describe("0000-01-01T04:00:00Z")
    == "0000-01-01T04:00:00+00:00 0000-01-01T06:59:59-05:00 night 28800"
}

test "a stretch stops at the first or last second that can be written" {
  expect calendar_of("UTC", :period).describe("0000-01-01T03:00:00Z")
    == "0000-01-01T00:00:00+00:00 0000-01-01T06:59:59+00:00 night 25200"
  expect calendar_of("Asia/Tokyo", :period).describe("9999-12-31T23:59:59Z")
    == "9999-12-31T22:00:00+00:00 9999-12-31T23:59:59+00:00 day 7200"
}

// A made-up zone, whose clocks change by quarters of an hour at any minute of two days.
data ClockChange { minute: Minute, quarters: Quarters }
type Minute = Int where 0 <= it <= 2880
type Quarters = Int where -56 <= it <= 56
type FewClockChanges = List<ClockChange> where it.size <= 4
data Hours { day: StartHour, night: StartHour } where day < night

// What a row's seconds have in common, from what the clocks show.
fn shown(calendar: Calendar, second: Int) -> Text {
  moment = Moment.from_seconds(second)
  hour = calendar.zone.to_local(moment).time.hour
  if calendar.by == :hour { return calendar.zone.format("%F %H %z", moment) }
  if calendar.day <= hour < calendar.night { "day" } else { "night" }
}

test "a stretch is as long as a slow model makes it, however the clocks change" (
  changes: FewClockChanges,
  hours: Hours,
  by: Division,
  minute: Minute,
) {
  offsets = changes.map(
    change => (
      Moment.from_seconds(60 * change.minute),
      zone.Offset { seconds: 900 * change.quarters, name: "at {change.minute}" },
    )
  )
  made_up = Zone.from_changes(zone.Offset { seconds: 0, name: "UTC" }, offsets)
  calendar = Calendar { zone: made_up, day: hours.day, night: hours.night, by }
  for start in [minute] + changes.map(change => change.minute) {
    var first = 60 * start, end = first
    label = shown(calendar, first)
    while shown(calendar, first - 60) == label { first -= 60 }
    while shown(calendar, end) == label { end += 60 }
    expect calendar.stretch_at(first) == Period { first, last: end - 1 }
  }
}
