test "the latest control that has begun is in force, whatever order they came in" {
  var schedule = Schedule<Int>(10)
  for (time, value) in [(30, 10), (10, 7), (20, 0), (10, 5)] {
    schedule.add(Control { time, value }, none)
  }

  expect [9, 10, 19, 20, 29, 30].map(time => schedule.value_at(time)) == [10, 5, 5, 0, 0, 10]
}
