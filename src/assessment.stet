// Works out the row of figures for a stretch of time, and judges it against its limit.
import ./calendar { Calendar, DayPart }
import ./decoder { Period, Span }
import ./events { Event }
import ./leq { Figures, Tally }
import ./units { Level, Second }

pub type Percent = Int where 0 <= it <= 100
pub type Verdict = over | incomplete | within | unsure

pub data Rules { calendar: Calendar, day_limit: Level?, night_limit: Level?, coverage: Percent }

pub data Row {
  stretch: Period,
  day_part: DayPart,
  observed: Size,
  figures: Figures?,
  events: Size,
  verdict: Verdict?,
}

// The row that a second is in. The spans and the events are those of the whole report.
pub fn row_at(time: Second, spans: [Span], events: [Event], rules: Rules) -> Row {
  stretch = rules.calendar.stretch_at(time)
  day_part = rules.calendar.part_at(stretch.first)
  tally = tally_of(stretch, spans)
  figures = tally.figures(stretch.seconds())
  limit = match day_part {
    :day => rules.day_limit
    :night => rules.night_limit
  }

  is_covered = 100 * tally.observed >= rules.coverage * stretch.seconds()
  Row {
    stretch,
    day_part,
    observed: tally.observed,
    figures,
    events: count_beginning_in(stretch, events),
    verdict: limit.map(level => judge(figures, is_covered, level)),
  }
}

fn judge(figures: Figures?, is_covered: Bool, limit: Level) -> Verdict {
  some(Figures { least, high, .. }) = figures else return :incomplete
  if least > limit { return :over }
  if not is_covered { return :incomplete }
  if high <= limit { :within } else { :unsure }
}

fn tally_of(stretch: Period, spans: [Span]) -> Tally {
  var tally = Tally()
  for at in spans.partition_point(span => span.period.last < stretch.first)..spans.size {
    span = spans[at]
    if span.period.first > stretch.last { break }
    for time in max(span.period.first, stretch.first)..min(span.period.last, stretch.last) + 1 {
      tally.add(span.estimate(time) else break)
    }
  }

  tally
}

fn count_beginning_in(stretch: Period, events: [Event]) -> Size {
  later = events[events.partition_point(event => event.period.first < stretch.first)..]
  later.partition_point(event => event.period.first <= stretch.last)
}
