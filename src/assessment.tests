import zone { Zone }
import ./decoder { Estimate }
import ./encoder { Reading }
import ./streets { SmallHeartbeat, SmallLevel }
import ./message

const hourly = Calendar { zone: Zone.new_utc(), day: 1, night: 2, by: :hour }

fn span(first: Second, last: Second, level: Level?) -> Span {
  known: decoder.Knowledge = if level is some(steady) { :exact(steady) } else { :unobserved(:lost) }
  Span { period: Period { first, last }, known }
}

test "the first verdict that fits applies" {
  figures = Figures { leq: 600, low: 590, high: 610, least: 580 }
  expect judge(figures, each(true, false), 579) == :over
  expect judge(figures, false, each(580, 610)) == :incomplete
  expect judge(none, each(true, false), -9999) == :incomplete
  expect judge(figures, true, 610) == :within
  expect judge(figures, true, each(580, 609)) == :unsure
}

test "a row has just its own seconds and events, and goes by its own limit" {
  spans = [span(3240, 3959, 900), span(3960, 7199, none), span(7200, 7200, 950)]
  found = events.find(spans, 850)
  rules = Rules { calendar: hourly, day_limit: 900, night_limit: none, coverage: 10 }
  figures = Figures { leq: 900, low: 900, high: 900, least: 800 }
  expect row_at(3240, spans, found, rules) == Row {
    stretch: Period { first: 0, last: 3599 },
    day_part: :night,
    observed: 360,
    figures,
    events: 1,
    verdict: none,
  }

  expect row_at(3600, spans, found, rules) == Row {
    stretch: Period { first: 3600, last: 7199 },
    day_part: :day,
    observed: 360,
    figures,
    events: 0,
    verdict: :within,
  }

  expect row_at(3600, spans, found, Rules { ..rules, coverage: 11 }).verdict == :incomplete
  expect row_at(7200, spans, found, rules).events == 1
}

// A street's readings, which begin `lead` seconds before an hour ends. Some messages are lost, and
// the report leaves out `trim` seconds at each end.
data Street { noise: Noise, heartbeat: SmallHeartbeat, lead: Lead, trim: Trim, is_lost: [Bool; 7] }

type Noise = List<streets.Happening> where it.size <= 12
type Lead = Int where 0 <= it <= 30
type Trim = Int where -2 <= it <= 2

// The readings are near 0 dB, so a few of them make an hour's Leq about -30 dB.
type Limit = Int where -360 <= it <= 20

data Report { readings: List<Reading>, spans: List<Span> }

fn Street.report(self) -> Report {
  readings = streets.readings_of(@noise, @heartbeat, 3600 - @lead)
  sent = streets.encode_all(readings)
  var received = List<message.Message>()
  for at, each in sent {
    if not @is_lost[at % @is_lost.size] { received.push(each) }
  }

  first = 3600 - @lead + @trim
  last = max(first, (readings.last()?.point.time else 0) - @trim)
  Report { readings, spans: decoder.decode(received, Period { first, last }) }
}

fn Report.estimates(self) -> Map<Int, Estimate> {
  var found = Map<Int, Estimate>()
  for part in @spans {
    for time in part.period.first..=part.period.last {
      found[time] = part.estimate(time) else break
    }
  }

  found
}

// In decibels, and not in tenths.
fn leq_of(levels: [Int], seconds: Int) -> F64 {
  var energy = 0.0
  for tenths in levels { energy += F64(10).pow(F64(tenths) / 10.0 / 10.0) }
  10.0 * (energy / F64(seconds)).log10()
}

type Rounding = nearest | down | up

fn in_tenths(decibels: F64, rounding: Rounding) -> Int {
  nearest = (10.0 * decibels).round().to_int() else panic("it's finite")
  excess = decibels - F64(nearest) / 10.0
  match rounding {
    :down if excess < -1e-6 => nearest - 1
    :up if excess > 1e-6 => nearest + 1
    else => nearest
  }
}

fn model_events(estimates: Map<Int, Estimate>, above: Level) -> List<Event> {
  loud = estimates.keys().filter(time => estimates[time].low > above)
  loud.filter(time => not loud.has(time - 1)).map(first => {
    var last = first, peak = estimates[first].level
    while loud.has(last + 1) {
      last += 1
      peak = max(peak, estimates[last].level)
    }

    is_cut = not estimates.has(first - 1) or not estimates.has(last + 1)
    Event { period: Period { first, last }, peak, is_cut }
  })
}

fn model_row(hour: Int, estimates: Map<Int, Estimate>, found: [Event], rules: Rules) -> Row {
  own = estimates.keys().filter(time => time / 3600 == hour).map(time => estimates[time])
  lows = own.map(each => Int(each.low))
  figures: Figures? = if own.is_empty() {
    none
  } else {
    Figures {
      leq: in_tenths(leq_of(own.map(each => Int(each.level)), own.size), :nearest),
      low: in_tenths(leq_of(lows, own.size), :down),
      high: in_tenths(leq_of(own.map(each => Int(each.high)), own.size), :up),
      least: in_tenths(leq_of(lows, 3600), :down),
    }
  }

  limit = if hour == 1 { rules.day_limit } else { rules.night_limit }
  Row {
    stretch: Period { first: 3600 * hour, last: 3600 * hour + 3599 },
    day_part: if hour == 1 { :day } else { :night },
    observed: own.size,
    figures,
    events: found.count(event => event.period.first / 3600 == hour),
    verdict: limit.map(level => match figures {
      some(known) if known.least > level => Verdict.over
      some(known) if own.size >= 36 * rules.coverage => if known.high > level {
        Verdict.unsure
      } else {
        Verdict.within
      }
      else => Verdict.incomplete
    }),
  }
}

test "rows and events are what a slow model makes of the decoded seconds" (
  street: Street,
  above: SmallLevel,
  day_limit: Limit?,
  night_limit: Limit?,
) {
  report = street.report()
  found = events.find(report.spans, above)
  expect found == model_events(report.estimates(), above)
  for coverage in [0, 1] {
    rules = Rules { calendar: hourly, day_limit, night_limit, coverage }
    for hour in 0..=2 {
      expect row_at(3600 * hour, report.spans, found, rules)
        == model_row(hour, report.estimates(), found, rules)
    }
  }
}

test "whatever is lost, the bounds hold the real Leq, and no breach or event is made up" (
  street: Street,
  above: SmallLevel,
) {
  report = street.report()
  estimates = report.estimates()
  found = events.find(report.spans, above)
  for event in found {
    for time in event.period.first..=event.period.last {
      expect report.readings.any(each => each.point.time == time and each.point.level > above)
    }
  }

  for hour in 0..=1 {
    taken = report.readings.map(each => each.point).filter(point => point.time / 3600 == hour)
    heard = taken.filter(point => estimates.has(point.time)).map(point => Int(point.level))
    if heard.is_empty() { continue }

    // This is the lowest limit that the hour can have kept, with no sound when none was measured.
    kept = in_tenths(leq_of(taken.map(point => Int(point.level)), 3600), :up)
    rules = Rules { calendar: hourly, day_limit: kept, night_limit: kept, coverage: 0 }
    row = row_at(3600 * hour, report.spans, found, rules)
    figures = row.figures else panic("some seconds were observed")
    expect F64(figures.low) / 10.0 - 1e-6
      <= leq_of(heard, heard.size)
      <= F64(figures.high) / 10.0 + 1e-6
    expect row.verdict != :over
  }
}
