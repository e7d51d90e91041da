// Finds the loud events in a decoded log.
import ./decoder { Estimate, Period, Span, estimate_at }
import ./units { Level, Second }

// An event is cut if nothing is known of the second before it or the second after it.
pub data Event { period: Period, peak: Level, is_cut: Bool }

pub spec fn is_loud(time: Int, spans: [Span], above: Int) -> Bool {
  estimate_at(spans, time) is some(estimate) and estimate.low > above
}

// Whether an event's seconds are all loud, the one before isn't, and its peak is their highest
// level.
pub spec fn is_loud_run(event: Event, spans: [Span], above: Int) -> Bool {
  Period { first, last } = event.period
  not is_loud(first - 1, spans, above)
    and (every time in first..last + 1 {
      estimate_at(spans, time) is some(estimate)
        and estimate.low > above
        and estimate.level <= event.peak
    })
    and any time in first..last + 1 { estimate_at(spans, time)?.level == event.peak }
}

pub spec fn is_event(event: Event, spans: [Span], above: Int) -> Bool {
  Period { first, last } = event.period
  is_loud_run(event, spans, above)
    and not is_loud(last + 1, spans, above)
    and event.is_cut
      == (estimate_at(spans, first - 1) is none or estimate_at(spans, last + 1) is none)
}

pub spec fn are_in_order(found: [Event]) -> Bool {
  every i in 0..found.size, j in 0..i { found[j].period.last < found[i].period.first }
}

// Whether these are events, in order, and take in every loud second before `end`.
pub spec fn are_all_before(end: Int, found: [Event], spans: [Span], above: Int) -> Bool {
  are_in_order(found)
    and (every event in found { is_event(event, spans, above) and event.period.last < end })
    and every time: Int {
      if time < end and is_loud(time, spans, above) {
        any event in found { event.period.first <= time <= event.period.last }
      }
    }
}

// What's known of the latest second. An event that's still going on is only cut by its start.
type Latest = unobserved | quiet | loud(Event)

// Whether `found` and `latest` are right for the seconds before `next`.
spec fn has_reached(next: Int, found: [Event], latest: Latest, spans: [Span], above: Int) -> Bool {
  match latest {
    :loud(event) => are_all_before(event.period.first, found, spans, above)
      and is_loud_run(event, spans, above)
      and event.period.last == next - 1
      and event.is_cut == (estimate_at(spans, event.period.first - 1) is none)
    else => are_all_before(next, found, spans, above)
      and not is_loud(next - 1, spans, above)
      and (latest == :unobserved) == (estimate_at(spans, next - 1) is none)
  }
}

pub fn find(spans: [Span], above: Level) -> List<Event> {
  proved require decoder.are_unbroken(spans)

  claim are_all_before(units.last_second + 1, result, spans, above)

  proof decoder.one_span_each(spans)
  var found = List<Event>(), latest = Latest.unobserved
  for at, span in spans {
    invariant if at == 0 {
      found.is_empty() and latest == :unobserved
    } else {
      has_reached(spans[at - 1].period.last + 1, found, latest, spans, above)
    }

    for time in span.period.first..span.period.last + 1 {
      invariant has_reached(time, found, latest, spans, above)

      estimate = span.estimate(time)
      latest = step(edit found, latest, time, estimate, above, proof_only(spans))

      // The rest of the span is unobserved too, and may be centuries long.
      if estimate is none { break }
    }
  }

  if latest is :loud(event) { found.push(Event { ..event, is_cut: true }) }
  found
}

// Moves on to the second `time`, and adds the event that it ends, if any.
fn step(
  edit found: List<Event>,
  latest: Latest,
  time: Second,
  estimate: Estimate?,
  above: Level,
  spans: ProofOnly<List<Span>>,
) -> Latest {
  proved require has_reached(time, found, latest, spans, above)
  proved require estimate == estimate_at(spans, time)

  claim has_reached(time + 1, found, result, spans, above)

  if estimate is some(heard) and heard.low > above {
    return :loud(
      if latest is :loud(event) {
        period = Period { first: event.period.first, last: time }
        Event { ..event, period, peak: max(event.peak, heard.level) }
      } else {
        Event {
          period: Period { first: time, last: time },
          peak: heard.level,
          is_cut: latest != :quiet,
        }
      }
    )
  }

  if latest is :loud(event) {
    found.push(Event { ..event, is_cut: event.is_cut or estimate is none })
  }

  if estimate is none { :unobserved } else { :quiet }
}
