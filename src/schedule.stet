// Which tolerance is in force when.
import ./units { Second, Tolerance }

// Sets the tolerance from `time` on, until the time of another control.
pub data Control { time: Second, tolerance: Tolerance }

pub type TooLoose {}

pub type Schedule { pub readonly promised: Tolerance, pub readonly controls: List<Control> }
  claim every control in @controls { control.tolerance <= @promised }
  claim every i in 0..@controls.size, j in 0..i { @controls[j].time < @controls[i].time }

pub fn Schedule.new(promised: Tolerance) -> Schedule { Schedule { promised, controls: [] } }

// Controls may come in any order. One replaces an earlier one for the same second.
pub fn Schedule.add(edit self, control: Control) {
  claim fails == (control.tolerance > @promised)
  claim @promised == old @promised
  claim if fails { @controls == old @controls }
  claim if succeeds { @controls.has(control) }
  claim every kept in old @controls { kept.time == control.time or @controls.has(kept) }
  claim every kept in @controls { kept == control or (old @controls).has(kept) }

  if control.tolerance > @promised { fail TooLoose {} }

  at = @controls.partition_point(other => other.time < control.time)
  if at < @controls.size and @controls[at].time == control.time {
    @controls[at] = control
  } else {
    @controls.insert(at, control)
  }
}

pub fn Schedule.tolerance_at(self, time: Second) -> Tolerance {
  claim result <= @promised
  claim if @controls.all(control => control.time > time) { result == @promised }
  claim every control in @controls {
    if control.time <= time and not @controls.any(other => control.time < other.time <= time) {
      result == control.tolerance
    }
  }

  begun = @controls.partition_point(control => control.time <= time)
  if begun == 0 { @promised } else { @controls[begun - 1].tolerance }
}

test "the latest control that has begun is in force, whatever order they came in" {
  var schedule = Schedule(10)
  for (time, tolerance) in [(30, 10), (10, 7), (20, 0), (10, 5)] {
    schedule.add(Control { time, tolerance })
  }

  expect schedule.add(Control { time: 20, tolerance: 11 }) fails TooLoose {}
  expect [9, 10, 19, 20, 29, 30].map(time => schedule.tolerance_at(time)) == [10, 5, 5, 0, 0, 10]
}
