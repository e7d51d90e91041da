// What SIGTERM and Ctrl-C do to each command. test/stop.py tries real signals.
import sim
import tasks
import unix
import server/scenarios { run_command, start_command }
import ../main { with_tool }
import ../streets
import ../units
import ./drawn { AnyLine, input_of }
import ./samples { truck_messages }

test "wherever it's stopped, encode sends what it would if its input had ended at a whole line" (
  lines: List<AnyLine>,
  is_ctrl_c: Bool,
  is_meter_stopped_too: Bool,
) with scenarios {
  whole = input_of(lines)
  next = "2027-01-07T22:00:00Z,110.0"
  partial = next[..Sim.below(next.size + 1)]
  signal: unix.SignalKind = if is_ctrl_c { :int } else { :term }
  command = "encode --threshold {units.decibels_text(streets.threshold)}"
  with_tool(() => {
    ended = run_command(command, input: whole)
    stopped = start_command(command)
    stopped.type_text(whole + partial)
    _ = tasks.sleep(1s)
    stopped.signal(signal)
    if is_meter_stopped_too { stopped.close_input() }
    expect stopped.wait_for_exit(1s) == Int(signal.exit_code())
    expect stopped.stdout() == ended.stdout and stopped.stderr() == ended.stderr
  })
}

test "the other commands end at once when they're stopped" with scenarios {
  with_tool(() => {
    stopped = start_command(each("decode", "assess"))
    stopped.type_text(truck_messages())
    _ = tasks.sleep(1s)
    stopped.signal(:term)
    expect stopped.wait_for_exit(1s) == 143 and stopped.stdout() == ""
  })
}
