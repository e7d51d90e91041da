import zone { Zone }

const hourly = Calendar { zone: Zone.new_utc(), day: 1, night: 2, by: :hour }

fn span(first: Second, last: Second, level: Level?) -> Span {
  known: decoder.Knowledge = if level is some(steady) { :exact(steady) } else { :unobserved(:lost) }
  Span { period: Period { first, last }, known }
}

test "the first verdict that fits applies" {
  figures = Figures { leq: 600, low: 590, high: 610, least: 580 }
  expect judge(figures, each(true, false), 579) == :over
  expect judge(figures, false, each(580, 610)) == :incomplete
  expect judge(none, each(true, false), -9999) == :incomplete
  expect judge(figures, true, 610) == :within
  expect judge(figures, true, each(580, 609)) == :unsure
}

test "a row has just its own seconds and events, and goes by its own limit" {
  spans = [span(3240, 3959, 900), span(3960, 7199, none), span(7200, 7200, 950)]
  found = events.find(spans, 850)
  rules = Rules { calendar: hourly, day_limit: 900, night_limit: none, coverage: 10 }
  figures = Figures { leq: 900, low: 900, high: 900, least: 800 }
  expect row_at(3240, spans, found, rules) == Row {
    stretch: Period { first: 0, last: 3599 },
    day_part: :night,
    observed: 360,
    figures,
    events: 1,
    verdict: none,
  }

  expect row_at(3600, spans, found, rules) == Row {
    stretch: Period { first: 3600, last: 7199 },
    day_part: :day,
    observed: 360,
    figures,
    events: 0,
    verdict: :within,
  }

  expect row_at(3600, spans, found, Rules { ..rules, coverage: 11 }).verdict == :incomplete
  expect row_at(7200, spans, found, rules).events == 1
}
