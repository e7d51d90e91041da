// Works out the row of figures for a stretch of time, and judges it against its limit.
import ./calendar { Calendar, DayPart }
import ./decoder { Estimate, Period, Span, estimate_at }
import ./events { Event }
import ./leq { Figures, Tally }
import ./units { Level, Second }

pub type Percent = Int where 0 <= it <= 100
pub type Verdict = over | incomplete | within | unsure

pub data Rules { calendar: Calendar, day_limit: Level?, night_limit: Level?, coverage: Percent }

pub data Row {
  stretch: Period,
  day_part: DayPart,
  observed: Size,
  figures: Figures?,
  events: Size,
  verdict: Verdict?,
}

// The estimates of the seconds from `first` to `last` that have one.
pub spec fn estimates_in(spans: [Span], first: Int, last: Int) -> [Estimate] {
  decreases last - first + 1

  if last < first { return [] }
  earlier = estimates_in(spans, first, last - 1)
  if estimate_at(spans, last) is some(estimate) { earlier + [estimate] } else { earlier }
}

// Whether a row is for a whole stretch, and has that stretch's seconds, events and verdict.
pub spec fn is_right(row: Row, spans: [Span], found: [Event], rules: Rules) -> Bool {
  Period { first, last } = row.stretch
  rules.calendar.is_stretch(row.stretch)
    and row.day_part == rules.calendar.part_at(first)
    and row.observed == estimates_in(spans, first, last).size
    and (row.figures is none) == (row.observed == 0)
    and row.events == found.count(event => first <= event.period.first <= last)
    and has_right_verdict(row, rules)
}

pub spec fn has_right_verdict(row: Row, rules: Rules) -> Bool {
  limit = (if row.day_part == :day { rules.day_limit } else { rules.night_limit })
    else return row.verdict is none
  figures = row.figures else return row.verdict == :incomplete
  seconds = row.stretch.last - row.stretch.first + 1
  is_short = row.observed * 100 < seconds * rules.coverage
  match row.verdict {
    some(:over) => figures.least > limit
    some(:incomplete) => figures.least <= limit and is_short
    some(:within) => figures.least <= limit and not is_short and figures.high <= limit
    some(:unsure) => figures.least <= limit and not is_short and figures.high > limit
    none => false
  }
}

// The row that a second is in. The spans and the events are those of the whole report.
pub fn row_at(time: Second, spans: [Span], found: [Event], rules: Rules) -> Row {
  proved require decoder.are_unbroken(spans) and events.are_in_order(found)

  claim result.stretch.first <= time <= result.stretch.last
  claim is_right(result, spans, found, rules)

  // The figures come from the row's observed seconds, each counted once.
  claim any Tally.figures(tally, seconds) returned figures {
    tally.estimates == estimates_in(spans, result.stretch.first, result.stretch.last)
      and seconds == result.stretch.last - result.stretch.first + 1
      and figures == result.figures
  }

  stretch = rules.calendar.stretch_at(time)
  day_part = rules.calendar.part_at(stretch.first)
  tally = tally_of(stretch, spans)
  figures = tally.figures(stretch.seconds())
  limit = match day_part {
    :day => rules.day_limit
    :night => rules.night_limit
  }

  is_covered = 100 * tally.observed >= rules.coverage * stretch.seconds()
  Row {
    stretch,
    day_part,
    observed: tally.observed,
    figures,
    events: count_beginning_in(stretch, found),
    verdict: limit.map(level => judge(figures, is_covered, level)),
  }
}

fn judge(figures: Figures?, is_covered: Bool, limit: Level) -> Verdict {
  some(Figures { least, high, .. }) = figures else return :incomplete
  if least > limit { return :over }
  if not is_covered { return :incomplete }
  if high <= limit { :within } else { :unsure }
}

fn tally_of(stretch: Period, spans: [Span]) -> Tally {
  proved require decoder.are_unbroken(spans)

  claim result.estimates == estimates_in(spans, stretch.first, stretch.last)

  proof decoder.one_span_each(spans)
  var tally = Tally()
  spec var next = Int(stretch.first)
  for at in spans.partition_point(span => span.period.last < stretch.first)..spans.size {
    invariant stretch.first <= next <= stretch.last + 1
    invariant tally.estimates == estimates_in(spans, stretch.first, next - 1)
    invariant every j in 0..at { spans[j].period.last < next or next == stretch.last + 1 }
    invariant every j in at..spans.size { next <= max(spans[j].period.first, stretch.first) }

    span = spans[at]
    if span.period.first > stretch.last { break }
    first = max(span.period.first, stretch.first)
    last = min(span.period.last, stretch.last)
    proof unobserved_adds_none(spans, stretch.first, next - 1, first - 1)
    if span.known is :unobserved(_) {
      proof unobserved_adds_none(spans, stretch.first, first - 1, last)
    }

    for time in first..last + 1 {
      invariant tally.estimates == estimates_in(spans, stretch.first, time - 1)

      tally.add(span.estimate(time) else break)
    }

    spec next = last + 1
  }

  proof unobserved_adds_none(spans, stretch.first, next - 1, stretch.last)
  tally
}

proof fn unobserved_adds_none(spans: [Span], first: Int, last: Int, later: Int) {
  require last <= later, every time in last + 1..later + 1 { estimate_at(spans, time) is none }
  decreases later - last

  claim estimates_in(spans, first, later) == estimates_in(spans, first, last)

  if last < later { unobserved_adds_none(spans, first, last, later - 1) }
}

fn count_beginning_in(stretch: Period, found: [Event]) -> Size {
  proved require events.are_in_order(found)

  claim result == found.count(event => stretch.first <= event.period.first <= stretch.last)

  later = found[found.partition_point(event => event.period.first < stretch.first)..]
  later.partition_point(event => event.period.first <= stretch.last)
}
