fn point(time: Second, level: Level) -> Point { Point { time, level } }

test "a line is rounded to the nearest tenth, and a half rounds up" {
  expect level_at(point(0, 500), point(3, 501), 1) == 500
  expect level_at(point(0, 500), point(3, 501), 2) == 501
  expect level_at(point(0, 500), point(2, 501), 1) == 501
  expect level_at(point(0, 501), point(2, 500), 1) == 501
  expect level_at(point(0, -2), point(2, -1), 1) == -1
}

test "the longest and steepest line doesn't overflow" {
  start = point(units.first_second, -9999)
  end = point(units.last_second, 9999)
  expect level_at(start, end, units.last_second - 1) == 9999
  expect Fan(start, Gate { time: units.last_second - 1, low: 9999, high: 9999 }).admits(end)
}

test "a fan admits just the lines that pass through both of its gates" {
  start = point(0, 0)
  for low in -3..=3 {
    for other_low in -3..=3 {
      gates = [
        Gate { time: 1, low: low, high: low + 1 },
        Gate { time: 2, low: other_low, high: other_low },
      ]
      var fan = Fan(start, gates[0])
      fan.narrow(gates[1])
      for time in 3..=6 {
        for level in -12..=12 {
          end = point(time, level)
          expect fan.admits(end)
            == gates.all(gate => gate.low <= level_at(start, end, gate.time) <= gate.high)
        }
      }
    }
  }
}
