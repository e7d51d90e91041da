import ./line { Point }

// One span for each second, from second 0 on.
fn exact(levels: [Level?]) -> List<Span> {
  List.filled_by(levels.size, time => Span {
    period: Period { first: time, last: time },
    known: if levels[time] is some(level) { :exact(level) } else { :unobserved(:lost) },
  })
}

fn event(first: Second, last: Second, peak: Level, is_cut: Bool) -> Event {
  Event { period: Period { first, last }, peak, is_cut }
}

test "an event is a run of seconds above the level, and has the highest as its peak" {
  expect find(exact([850, 851, 990, 860, 850, 900, 600]), 850)
    == [event(1, 3, 990, false), event(5, 5, 900, false)]
  expect find(exact([850, none, 600]), 850) == []
}

test "an event is cut by an unobserved second, or an end of the report, on either side" {
  expect find(exact([900, 600, 910, none, 920, 600, 930, 600, 940]), 850) == [
    event(0, 0, 900, true),
    event(2, 2, 910, true),
    event(4, 4, 920, true),
    event(6, 6, 930, false),
    event(8, 8, 940, true),
  ]
}

test "a line is loud where its low bound is, and its peak is a level and not a bound" {
  rising = Span {
    period: Period { first: 1, last: 9 },
    known: :line(Point { time: 0, level: 700 }, Point { time: 10, level: 800 }, 10),
  }

  silence = Span {
    period: Period { first: 10, last: units.last_second },
    known: :unobserved(:silent),
  }

  expect find([rising, silence], 740) == [event(6, 9, 790, true)]
}
