import ./units { Level, Tolerance }

fn within(level: Level, tolerance: Tolerance) -> Estimate {
  Estimate { level, low: level - tolerance, high: level + tolerance }
}

fn figures_of(estimates: [Estimate], seconds: Int) -> Figures? {
  var tally = Tally()
  for estimate in estimates { tally.add(estimate) }
  tally.figures(seconds)
}

test "levels are averaged by their energy, and unobserved seconds only lower the least" {
  // The mean of 60 and 70 dB is 67.404 dB, and that of 59 and 70 is 67.322.
  expect figures_of([within(600, 10), within(700, 0)], 20)
    == Figures { leq: 674, low: 673, high: 676, least: 573 }
  expect figures_of([within(-600, 0), within(-500, 0)], 2)
    == Figures { leq: -526, low: -526, high: -525, least: -526 }
  expect figures_of([], 3600) is none
}

test "a steady level comes back as it is, whatever its rounding errors" {
  for level in -9999..=9999 {
    expect figures_of([within(level, 9999); 3], 30)
      == Figures { leq: level, low: level - 9999, high: level + 9999, least: level - 10_099 }
  }

  // No zone has had a longer stretch.
  level: Level = each(-9999, -1, 551, 9999)
  expect figures_of(List.filled(3 * 86_400, within(level, 0)), 3 * 86_400)
    == Figures { leq: level, low: level, high: level, least: level }
}

test "a figure counts as a tenth only if it's within a millionth of a decibel" {
  expect round_down(549.999_991) == 550 and round_down(549.999_989) == 549
  expect round_up(550.000_009) == 550 and round_up(550.000_011) == 551
  expect round_down(-550.000_009) == -550 and round_up(-549.999_991) == -550
}
