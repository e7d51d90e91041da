// The decoder's two tables, as CSV.
import ./decoder { Estimate, Period, Span }
import ./units { Second, decibels_text, time_text }

// One row for each observed second. An unobserved period gets one row with no levels, so that a
// plotting program breaks its line there.
pub fn write_series(spans: [Span], write: fn(Str)) {
  write("time,level,low,high")
  for span in spans {
    last = if span.known is :unobserved(_) { span.period.first } else { span.period.last }
    for time in span.period.first..=last { write(series_row(time, span.estimate(time))) }
  }
}

fn series_row(time: Second, estimate: Estimate?) -> Text {
  some(Estimate { level, low, high }) = estimate else return "{time_text(time)},,,"
  "{time_text(time)},{decibels_text(level)},{decibels_text(low)},{decibels_text(high)}"
}

// One row for each unobserved period, which includes its first and last seconds.
pub fn write_unobserved(spans: [Span], write: fn(Str)) {
  write("first,last,seconds,cause")
  for span in spans {
    if span.known is :unobserved(cause) {
      Period { first, last } = span.period
      write("{time_text(first)},{time_text(last)},{last - first + 1},{cause.name}")
    }
  }
}
