// Which value of a setting is in force when.
import ./units { Second }

// Sets a value from `time` on, until the time of another control.
pub data Control<T> { time: Second, value: T }

// A control that was accepted, and the time of the last reading that had been taken when it came.
pub data Heard<T> { control: Control<T>, latest: Second? }

// `initial` is in force before the first control begins.
pub type Schedule<T: Plain + Equal> {
  pub readonly initial: T,
  pub readonly controls: List<Control<T>>,
  // All that were added, in the order that they came.
  pub readonly heard: ProofOnly<List<Heard<T>>>,
}
  claim every i in 0..@controls.size, j in 0..i { @controls[j].time < @controls[i].time }

// The value that the reading at `time` should get, by the controls that had come before it.
pub spec fn Schedule.in_force(self, time: Int) -> T {
  control_in_force(@heard, time)?.value else @initial
}

// Whether `controls` agrees with that. After a late control, it only does for the readings to come.
pub spec fn Schedule.is_right_at(self, time: Int) -> Bool {
  is_current(control_in_force(@heard, time), @controls, time)
}

// Of the controls that had come and begun by the reading at `time`, the one that began last. If
// two began together, it's the one that came later.
spec fn control_in_force<T: Plain + Equal>(heard: [Heard<T>], time: Int) -> Control<T>? {
  newest = try heard.last()
  older = control_in_force(heard[..heard.size - 1], time)
  if time < newest.control.time or not is_after(time, newest.latest) { return older }
  if older is some(other) and other.time > newest.control.time { older } else { newest.control }
}

pub spec fn is_after(time: Int, latest: Second?) -> Bool {
  latest is not some(earlier) or earlier < time
}

// Whether `current` is the latest of the controls to have begun by `time`.
spec fn is_current<T: Plain + Equal>(
  current: Control<T>?,
  controls: [Control<T>],
  time: Int,
) -> Bool {
  control = current else return every other in controls { time < other.time }
  controls.has(control)
    and control.time <= time
    and every other in controls { not control.time < other.time <= time }
}

pub fn Schedule.new(initial: T) -> Schedule<T> {
  Schedule { initial, controls: [], heard: proof_only([]) }
}

// Controls may come in any order. One replaces an earlier one for the same second.
pub fn Schedule.add(edit self, control: Control<T>, latest: Second?) {
  claim @initial == old @initial
  claim @controls.has(control)
  claim every kept in old @controls { kept.time == control.time or @controls.has(kept) }
  claim every kept in @controls { kept == control or (old @controls).has(kept) }

  @heard = proof_only(@heard + [Heard { control, latest }])
  at = @controls.partition_point(other => other.time < control.time)
  if at < @controls.size and @controls[at].time == control.time {
    @controls[at] = control
  } else {
    @controls.insert(at, control)
  }
}

pub fn Schedule.value_at(self, time: Second) -> T {
  claim if @controls.all(control => control.time > time) { result == @initial }
  claim every control in @controls {
    if control.time <= time and not @controls.any(other => control.time < other.time <= time) {
      result == control.value
    }
  }

  begun = @controls.partition_point(control => control.time <= time)
  if begun == 0 { @initial } else { @controls[begun - 1].value }
}
