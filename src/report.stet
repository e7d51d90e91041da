// The tables of `decode` and `assess`, as CSV.
part proofs/report

import io
import ./assessment { Row, Rules }
import ./calendar { Calendar }
import ./decoder { Cause, Estimate, Period, Span }
import ./events { Event }
import ./message { Message }
import ./output { LostOutput, Output }
import ./units { Second, decibels_text, time_text }

pub data SeriesRow { time: Second, estimate: Estimate? }
pub data UnobservedRow { period: Period, cause: Cause }

// One row for each observed second. An unobserved period gets one row with no levels, so that a
// plotting program breaks its line there.
pub spec fn series_rows(spans: [Span]) -> [SeriesRow] {
  span = spans.last() else return []
  last = if span.known is :unobserved(_) { span.period.first } else { span.period.last }
  series_rows(spans[..spans.size - 1]) + rows_up_to(span, last)
}

spec fn rows_up_to(span: Span, last: Int) -> [SeriesRow] {
  decreases last - span.period.first + 1

  claim if span.period.first <= last <= span.period.last {
    result.size == last - span.period.first + 1
  }

  claim every i, row in result { row.time == span.period.first + i and is_row_of(span, row) }

  if not span.period.first <= last <= span.period.last { return [] }
  rows_up_to(span, last - 1) + [SeriesRow { time: last, estimate: span.estimate(last) }]
}

// One row for each unobserved period, which includes its first and last seconds.
pub spec fn unobserved_rows(spans: [Span]) -> [UnobservedRow] {
  span = spans.last() else return []
  earlier = unobserved_rows(spans[..spans.size - 1])
  :unobserved(cause) = span.known else return earlier
  earlier + [UnobservedRow { period: span.period, cause }]
}

pub spec fn series_table(rows: [SeriesRow]) -> [u8] {
  row = rows.last() else return "time,level,low,high\n".bytes
  series_table(rows[..rows.size - 1]) + row.to_line().bytes + ['\n']
}

pub spec fn unobserved_table(rows: [UnobservedRow]) -> [u8] {
  row = rows.last() else return "first,last,seconds,cause\n".bytes
  unobserved_table(rows[..rows.size - 1]) + row.to_line().bytes + ['\n']
}

// How many rows of the two tables account for a second.
pub spec fn times_listed(spans: [Span], time: Int) -> Int {
  series_rows(spans).count(row => row.time == time and row.estimate is not none)
    + unobserved_rows(spans).count(row => row.period.first <= time <= row.period.last)
}

// Each second of the period is in just one row of one table, and no other second is in any.
pub proof fn each_second_is_listed_once(received: [Message], whole: Period, time: Second) {
  claim times_listed(decoder.decode(received, whole), time)
    == if whole.first <= time <= whole.last { 1 } else { 0 }

  listed_once(decoder.decode(received, whole), whole.first, whole.last, time)
}

// The series is in order of time, so a row with no levels breaks a plot where it should.
pub proof fn series_is_in_order(received: [Message], whole: Period) {
  claim is_rising(series_rows(decoder.decode(received, whole)))

  series_rises(decoder.decode(received, whole), whole.first, whole.last)
}

pub spec fn is_rising(rows: [SeriesRow]) -> Bool {
  every i in 1..rows.size { rows[i - 1].time < rows[i].time }
}

// Each row says what a span does, so the promises about spans hold for the tables too.
pub proof fn rows_match_spans(spans: [Span]) {
  claim every row in series_rows(spans) {
    any span in spans { is_row_of(span, row) }
  }

  claim every row in unobserved_rows(spans) {
    spans.has(Span { period: row.period, known: :unobserved(row.cause) })
      and series_rows(spans).has(SeriesRow { time: row.period.first, estimate: none })
  }

  if spans.size > 0 { rows_match_spans(spans[..spans.size - 1]) }
}

pub spec fn is_row_of(span: Span, row: SeriesRow) -> Bool {
  span.period.first <= row.time <= span.period.last and row.estimate == span.estimate(row.time)
}

pub fn print_series(spans: [Span]) {
  claim output.is_loss_passed_on(fails, fails LostOutput { reason: :closed })
  claim if succeeds { io.printed() == series_table(series_rows(spans)) }

  var out = Output()
  out.print("time,level,low,high")
  for at, span in spans {
    invariant out.printed() == series_table(series_rows(spans[..at]))

    last = if span.known is :unobserved(_) { span.period.first } else { span.period.last }
    for time in span.period.first..last + 1 {
      invariant out.printed() == series_table(series_rows(spans[..at]) + rows_up_to(span, time - 1))

      out.print(SeriesRow { time, estimate: span.estimate(time) }.to_line())
    }
  }

  out.flush()
}

pub fn print_unobserved(spans: [Span]) {
  claim output.is_loss_passed_on(fails, fails LostOutput { reason: :closed })
  claim if succeeds { io.printed() == unobserved_table(unobserved_rows(spans)) }

  var out = Output()
  out.print("first,last,seconds,cause")
  for at, span in spans {
    invariant out.printed() == unobserved_table(unobserved_rows(spans[..at]))

    if span.known is :unobserved(cause) {
      out.print(UnobservedRow { period: span.period, cause }.to_line())
    }
  }

  out.flush()
}

fn SeriesRow.to_line(self) -> Text {
  some(Estimate { level, low, high }) = @estimate else return "{time_text(@time)},,,"
  "{time_text(@time)},{decibels_text(level)},{decibels_text(low)},{decibels_text(high)}"
}

fn UnobservedRow.to_line(self) -> Text {
  Period { first, last } = @period
  "{time_text(first)},{time_text(last)},{@period.seconds()},{@cause.name()}"
}

const levels_heading = "first,last,period,seconds,observed,leq,low,high,least,events,verdict"
const events_heading = "first,last,seconds,peak,cut"

pub spec fn levels_table(rows: [Row], clocks: Calendar) -> [u8] {
  row = rows.last() else return levels_heading.bytes + ['\n']
  levels_table(rows[..rows.size - 1], clocks) + levels_line(row, clocks).bytes + ['\n']
}

pub spec fn events_table(found: [Event], clocks: Calendar) -> [u8] {
  event = found.last() else return events_heading.bytes + ['\n']
  events_table(found[..found.size - 1], clocks) + event_line(event, clocks).bytes + ['\n']
}

// Whether the rows are in order and all meet the period, and each of its seconds is in just one.
pub spec fn divide(rows: [Row], first: Int, last: Int) -> Bool {
  (every i in 0..rows.size, j in 0..i { rows[j].stretch.last < rows[i].stretch.first })
    and (every row in rows { first <= row.stretch.last and row.stretch.first <= last })
    and every time in first..last + 1 {
      any row in rows { row.stretch.first <= time <= row.stretch.last }
    }
}

// Each row is printed as it's made and isn't kept, since one misdated message can call for
// millions.
pub fn print_levels(
  whole: Period,
  spans: [Span],
  found: [Event],
  rules: Rules,
) -> ProofOnly<List<Row>> {
  proved require decoder.are_unbroken(spans) and events.are_in_order(found)

  claim output.is_loss_passed_on(fails, fails LostOutput { reason: :closed })
  claim if succeeds { io.printed() == levels_table(result, rules.calendar) }
  claim if succeeds { divide(result, whole.first, whole.last) }
  claim if succeeds {
    every row in result { assessment.is_right(row, spans, found, rules) }
  }

  // What `row_at` claims of its figures holds for these rows too.
  claim if succeeds {
    every row in result {
      row == assessment.row_at(max(row.stretch.first, whole.first), spans, found, rules)
    }
  }

  var out = Output()
  out.print(levels_heading)
  var time = Int(whole.first), rows: ProofOnly<List<Row>> = proof_only([])
  while time <= whole.last {
    invariant time == if rows.last() is some(row) { row.stretch.last + 1 } else { whole.first }
    invariant out.printed() == levels_table(rows, rules.calendar)

    row = assessment.row_at(time, spans, found, rules)
    out.print(levels_line(row, rules.calendar))
    rows = proof_only(rows + [row])
    time = row.stretch.last + 1
  }

  out.flush()
  rows
}

pub fn print_events(found: [Event], clocks: Calendar) {
  claim output.is_loss_passed_on(fails, fails LostOutput { reason: :closed })
  claim if succeeds { io.printed() == events_table(found, clocks) }

  var out = Output()
  out.print(events_heading)
  for at, event in found {
    invariant out.printed() == events_table(found[..at], clocks)

    out.print(event_line(event, clocks))
  }

  out.flush()
}

fn levels_line(row: Row, clocks: Calendar) -> Text {
  figures = if row.figures is some(known) {
    [known.leq, known.low, known.high, known.least].map(tenths => decibels_text(tenths)).join(",")
  } else {
    ",,,"
  }

  times = ends_text(row.stretch, clocks)
  counts = "{row.stretch.seconds()},{row.observed}"
  "{times},{row.day_part.name},{counts},{figures},{row.events},{row.verdict?.name else ""}"
}

fn event_line(event: Event, clocks: Calendar) -> Text {
  cut = if event.is_cut { "yes" } else { "no" }
  "{ends_text(event.period, clocks)},{event.period.seconds()},{decibels_text(event.peak)},{cut}"
}

fn ends_text(period: Period, clocks: Calendar) -> Text {
  "{clocks.time_text(period.first)},{clocks.time_text(period.last)}"
}
