// Divides time into the stretches that get a row each, by a zone's clocks.
import time { Timestamp }
import zone { OffsetSeconds, Zone }
import ./decoder { Period }
import ./units { Second }

const seconds_per_hour = 3600

// The options and the tables call this a period, but a Period is any range of seconds.
pub type DayPart = day | night

pub type Division = period | hour
pub type StartHour = Int where 1 <= it <= 24

// `day` and `night` are the local hours that those begin at.
pub data Calendar { zone: Zone, day: StartHour, night: StartHour, by: Division }

// Neighboring seconds are in the same stretch if they have the same label.
pub type Label = part(DayPart) | hour(Int, OffsetSeconds)

pub fn Calendar.offset_at(self, second: Second) -> OffsetSeconds {
  @zone.offset_at(Moment.from_seconds(second)).seconds
}

// Hours since the start of 1970, by the local clock. Zone.to_local won't do, since it's wrong where
// the local year is outside 0 to 9999.
fn local_hour(second: Second, offset: OffsetSeconds) -> Int {
  (second + offset).floor_div(seconds_per_hour)
}

pub fn Calendar.part_at(self, second: Second) -> DayPart {
  claim (result == :day)
    == (@day * 3600 <= (second + @offset_at(second)).floor_mod(86_400) < @night * 3600)

  if @day <= local_hour(second, @offset_at(second)).floor_mod(24) < @night { :day } else { :night }
}

pub fn Calendar.label_at(self, second: Second) -> Label {
  match @by {
    :period => :part(@part_at(second))
    :hour => {
      offset = @offset_at(second)
      :hour(local_hour(second, offset), offset)
    }
  }
}

// Whether the seconds all have one label, and those on either side have another.
pub spec fn Calendar.is_stretch(self, stretch: Period) -> Bool {
  label = @label_at(stretch.first)
  (every second in stretch.first..stretch.last + 1 { @label_at(second) == label })
    and (stretch.first == units.first_second or @label_at(stretch.first - 1) != label)
    and (stretch.last == units.last_second or @label_at(stretch.last + 1) != label)
}

// The whole stretch that a second is in.
pub fn Calendar.stretch_at(self, second: Second) -> Period {
  claim result.first <= second <= result.last and @is_stretch(result)

  label = @label_at(second)
  var first = second, last = @steady_until(second)

  // Going back by seconds is slow, but only a report's first row doesn't begin at `second`.
  while first > units.first_second and @label_at(first - 1) == label { first -= 1 }
  while last < units.last_second and @label_at(last + 1) == label { last = @steady_until(last + 1) }
  Period { first, last }
}

// The last second before the local hour ends or the clocks change.
fn Calendar.steady_until(self, second: Second) -> Second {
  claim second <= result
  claim every later in second..result + 1 { @label_at(later) == @label_at(second) }

  offset = @offset_at(second)
  last = min((local_hour(second, offset) + 1) * seconds_per_hour - offset - 1, units.last_second)
  change = @zone.next_change(Moment.from_seconds(second)) else return last
  min(last, (change.micros() - 1).floor_div(1_000_000))
}

// The local time with its offset, or the time in UTC if RFC 3339 can't write that.
pub fn Calendar.time_text(self, second: Second) -> Text {
  offset = @offset_at(second)
  minutes = if offset % 60 == 0 { time.Offset.of(offset / 60) } else { none }

  // This falls back on UTC itself for a local year outside 0 to 9999.
  Timestamp.of(Moment.from_seconds(second))
    .format_with_offset(minutes else 0)
    .replace("Z", "+00:00")
}
