// Finds the loud events in a decoded log.
import ./decoder { Estimate, Period, Span }
import ./units { Level, Second }

// An event is cut if nothing is known of the second before it or the second after it.
pub data Event { period: Period, peak: Level, is_cut: Bool }

// What's known of the latest second. An event that's still going on is only cut by its start.
type Latest = unobserved | quiet | loud(Event)

// The events in spans that follow one another, in order of time.
pub fn find(spans: [Span], above: Level) -> List<Event> {
  var found = List<Event>(), latest = Latest.unobserved
  for span in spans {
    for time in span.period.first..span.period.last + 1 {
      estimate = span.estimate(time)
      latest = step(edit found, latest, time, estimate, above)

      // The rest of the span is unobserved too, and may be centuries long.
      if estimate is none { break }
    }
  }

  if latest is :loud(event) { found.push(Event { ..event, is_cut: true }) }
  found
}

// Moves on to the second `time`, and adds the event that it ends, if any.
fn step(
  edit found: List<Event>,
  latest: Latest,
  time: Second,
  estimate: Estimate?,
  above: Level,
) -> Latest {
  if estimate is some(heard) and heard.low > above {
    return :loud(
      if latest is :loud(event) {
        period = Period { first: event.period.first, last: time }
        Event { ..event, period, peak: max(event.peak, heard.level) }
      } else {
        Event {
          period: Period { first: time, last: time },
          peak: heard.level,
          is_cut: latest != :quiet,
        }
      }
    )
  }

  if latest is :loud(event) {
    found.push(Event { ..event, is_cut: event.is_cut or estimate is none })
  }

  if estimate is none { :unobserved } else { :quiet }
}
