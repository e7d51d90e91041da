// Which value of a setting is in force when.
import ./units { Second }

// Sets a value from `time` on, until the time of another control.
pub data Control<T> { time: Second, value: T }

// `initial` is in force before the first control begins.
pub type Schedule<T: Plain + Equal> {
  pub readonly initial: T,
  pub readonly controls: List<Control<T>>,
}
  claim every i in 0..@controls.size, j in 0..i { @controls[j].time < @controls[i].time }

pub fn Schedule.new(initial: T) -> Schedule<T> { Schedule { initial, controls: [] } }

// Controls may come in any order. One replaces an earlier one for the same second.
pub fn Schedule.add(edit self, control: Control<T>) {
  claim @initial == old @initial
  claim @controls.has(control)
  claim every kept in old @controls { kept.time == control.time or @controls.has(kept) }
  claim every kept in @controls { kept == control or (old @controls).has(kept) }

  at = @controls.partition_point(other => other.time < control.time)
  if at < @controls.size and @controls[at].time == control.time {
    @controls[at] = control
  } else {
    @controls.insert(at, control)
  }
}

pub fn Schedule.value_at(self, time: Second) -> T {
  claim if @controls.all(control => control.time > time) { result == @initial }
  claim every control in @controls {
    if control.time <= time and not @controls.any(other => control.time < other.time <= time) {
      result == control.value
    }
  }

  begun = @controls.partition_point(control => control.time <= time)
  if begun == 0 { @initial } else { @controls[begun - 1].value }
}

test "the latest control that has begun is in force, whatever order they came in" {
  var schedule = Schedule<Int>(10)
  for (time, value) in [(30, 10), (10, 7), (20, 0), (10, 5)] {
    schedule.add(Control { time, value })
  }

  expect [9, 10, 19, 20, 29, 30].map(time => schedule.value_at(time)) == [10, 5, 5, 0, 0, 10]
}
