// The inductions behind the claims about the tables.
part of report

proof fn listed_once(spans: [Span], first: Int, last: Int, time: Int) {
  require decoder.covers(spans, first, last)

  claim times_listed(spans, time) == if first <= time <= last { 1 } else { 0 }
  claim spans.is_empty() or first <= last

  if spans.last() is some(span) {
    listed_once(spans[..spans.size - 1], first, span.period.first - 1, time)
    span_lists_once(span, span.period.last, time)
  }
}

proof fn span_lists_once(span: Span, last: Int, time: Int) {
  require last <= span.period.last
  decreases last - span.period.first + 1

  claim rows_up_to(span, last).count(row => row.time == time and row.estimate is not none)
    == if span.known is not :unobserved(_) and span.period.first <= time <= last { 1 } else { 0 }

  if span.period.first <= last { span_lists_once(span, last - 1, time) }
}

proof fn series_rises(spans: [Span], first: Int, last: Int) {
  require decoder.covers(spans, first, last)

  claim is_rising(series_rows(spans))
  claim every row in series_rows(spans) { row.time <= last }

  if spans.last() is some(span) {
    series_rises(spans[..spans.size - 1], first, span.period.first - 1)
  }
}
