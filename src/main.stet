// Reads the command line, and runs the command that it names.
must only panic explicitly

import cli
import io
import ./commands/assess
import ./commands/decode
import ./commands/encode
import ./ending { Ending, Status }
import ./output

// Sends sound levels as occasional turning points, and rebuilds them within a promised error.
type Command =
  // turn lines of TIME,LEVEL and TIME,tolerance,DB and TIME,heartbeat,DURATION into messages
  | encode(file: cli.File?, encode.Options)
  // turn messages into a series and its unobserved periods
  | decode(file: cli.File?, decode.Options)
  // turn messages into Leq by local time and a list of events
  | assess(file: cli.File?, assess.Options)

Command is cli.Cli

// Prints the help that was asked for, or reports what's wrong with the command line.
fn explain_usage(problem: cli.Error) -> Status {
  if problem.reason is :help {
    output.write(problem.help.map(line => "{line}\n").join(""))
    :ok
  } else {
    _ = cli.report(problem)
    :cannot_run
  }
}

// Whether any write that failed got a complaint and 101, unless it met a pipe that was closed.
spec fn is_loss_reported(exit_code: u8) -> Bool {
  (exit_code == 101 and io.report(101, _) called)
    or not io.write_stdout failed _
    or (output.is_a_pipe() and every io.write_stdout failed e { e.reason is :closed })
}

fn main() -> u8 {
  // If a write fails, the command complains and exits with 101, whatever else it reported, unless
  // the output is a pipe that its reader closed.
  claim is_loss_reported(result)

  // Any other way of printing lets the runtime end the program quietly when a write fails. The two
  // functions of cli would only print help, which they're never asked to.
  claim never uses Stdout except [io.write_stdout, cli.read, cli.report]

  command = cli.read<Command>("noise", prints_help: false) catch problem {
    return Ending.after(() => explain_usage(problem)).carry_out()
  }

  end = match command {
    :encode(file, options) => Ending.after_stoppable(() => encode.run(file, options))
    :decode(file, options) => Ending.after(() => decode.run(file, options))
    :assess(file, options) => Ending.after(() => assess.run(file, options))
  }

  end.carry_out()
}
