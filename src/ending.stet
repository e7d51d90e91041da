// How a command ends: its complaints, its exit code, and the signal that it may end by instead.
import io
import sockets
import system
import unix { SignalKind }
import ./output { LostOutput }

// How a command went, from best to worst.
pub table Status | exit_code: u8 {
  ok             | 0
  bad_input      | 1  // It reported a bad line or a conflict, and went on.
  cannot_run     | 2  // It had a wrong option, unreadable input or an empty period.
  lost_output    | 101
}

pub fn worse(a: Status, b: Status) -> Status {
  if a.exit_code < b.exit_code { b } else { a }
}

pub type Ending = exit(Status) | signal(SignalKind)

// How long a stopped command may wait for its output. The runtime waits up to 5 s for a standard
// error that's blocked, so any less could let a complaint cost the last messages.
const stop_grace = 5.2s

// Reports a problem on standard error, and returns `status`.
pub fn complain(status: Status, problem: Str) -> Status {
  _ = io.report(status.exit_code, "noise: {system.unquoted_line(problem)}")
  status
}

// Runs a command. Lost output outranks whatever else it reported. But a reader that has closed its
// pipe wanted no more, so that's no complaint.
pub fn Ending.after(command: fn() -> Status fails LostOutput) -> Ending {
  status = command() catch lost {
    if lost.is_closed_pipe() { return :signal(:pipe) }
    complain(:lost_output, "the output couldn't be written: {lost.reason}")
  }

  :exit(status)
}

// Runs a command that SIGTERM and Ctrl-C only cancel, so that it can finish its output. It then
// ends by that signal, as a shell expects, unless its output was lost.
pub fn Ending.after_stoppable(command: fn() -> Status fails LostOutput) -> Ending {
  (usual, received) = sockets.until_signal([:term, :int], stop_grace, () => Ending.after(command))
  if received is some(signal) and usual != :exit(:lost_output) { :signal(signal) } else { usual }
}

// Returns the exit code. The program ends as this says once `main` has returned that.
pub fn Ending.carry_out(self) -> u8 {
  match self {
    :exit(status) => status.exit_code
    :signal(signal) => {
      Signals.exit_with_signal(signal)
      signal.exit_code()
    }
  }
}
