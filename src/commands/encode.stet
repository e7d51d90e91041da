// `noise encode` turns readings and controls into messages.
import cli
import io
import tasks
import ../ending { Status, complain }
import ../input { Line, Lines }
import ../message { Message }
import ../monitor { Monitor, Problem, Settings }
import ../output { LostOutput, Output }
import ./options { HeartbeatOption, LevelOption, ToleranceOption }

pub data Options {
  tolerance: ToleranceOption = 1.0,  // the most that a reconstructed level may be off by
  threshold: LevelOption = 85.0,     // readings above this are sent exactly
  heartbeat: HeartbeatOption = 5m,   // the longest wait between messages, until a control sets it
}

pub Options is cli.Cli { tolerance as "--tolerance DB", threshold as "--threshold DB" }

// With a backlog, reads hardly wait, and a slow output couldn't take all of it in time. So the
// encoder looks for a stop signal this often. Looking at every line would slow it down.
const lines_per_stop_check = 128

pub fn run(file: cli.File?, options: Options) -> Status {
  claim output.is_loss_passed_on(fails, fails LostOutput { reason: :closed })
  claim before Monitor.read_line(station, _, _) { follows_options(station, options) }

  // It transmits what the monitor returns, and nothing else.
  claim after Monitor.read_line(_, _, _) returned outcome { transmit(outcome.messages, _) called }
  claim after Monitor.finish(_) returned messages { transmit(messages, _) called }
  claim before transmit(messages, _) {
    (last Monitor.read_line returned latest and latest.messages == messages)
      or (last Monitor.finish returned final and final == messages)
  }

  claim never uses Output.print except [transmit]
  claim never uses output.write except [Output.flush]

  // It only asks for more input once all that it has transmitted is known to be written.
  claim before io.Reader.read_until(input, _, _) {
    input.buffered().has('\n') or after transmit(_, _) returned _ { Output.flush returned _ }
  }

  claim before io.Reader.read_until(_, _, _) { not io.write_stdout failed _ }

  // It leaves nothing unwritten at the end.
  claim if succeeds {
    after transmit(_, _) returned _ { Output.flush returned _ }
  }

  // It finishes even if the input breaks off. Doing so any sooner would waste a message.
  claim if succeeds { Monitor.finish called }
  claim before Monitor.read_line(_, _, _) { not Monitor.finish called }

  settings = Settings {
    threshold: options.threshold.units,
    tolerance: options.tolerance.units,
    heartbeat: options.heartbeat.seconds(),
  }

  var station = Monitor(settings), out = Output()
  status = encode_lines(file, edit station, edit out)
  transmit(station.finish(), edit out)
  out.flush()
  status
}

spec fn follows_options(station: Monitor, options: Options) -> Bool {
  station.tolerances.initial == options.tolerance.units
    and station.encoder.threshold == options.threshold.units
    and station.heartbeats.initial == options.heartbeat.seconds()
}

// Reads until the input ends or breaks off, or a stop signal comes. A bad line is reported and the
// rest are still read, since it mustn't take a monitor off the air.
fn encode_lines(file: cli.File?, edit station: Monitor, edit out: Output) -> Status {
  var status = Status.ok
  {
    var lines = Lines.open(file)
    loop {
      if not lines.is_next_ready() { out.flush() }
      line = lines.read() else break
      if is_stopped_before(line) { break }
      if encode_line(line, edit station, edit out) is some(problem) {
        status = complain_in_order(line, problem, edit out)
      }
    }
  } catch io.Error(e) {
    // A stop signal cancels the read, which leaves out any line that has only partly arrived.
    if e.reason is not :canceled { return complain(:cannot_run, "{e}") }
  }

  status
}

// Returns what's wrong with the line, or with the waiting reading that it shows to be misdated.
// It's inline because a call for each line would slow the encoder by up to 4%.
inline fn encode_line(line: Line, edit station: Monitor, edit out: Output) -> Problem? {
  content = try line.content()
  outcome = station.read_line(content, line.has_ending) catch problem { return problem }
  transmit(outcome.messages, edit out)
  outcome.misdated.map(time => Problem.misdated(time))
}

// Writes the messages so far first, in case they go to the same place as the complaint.
fn complain_in_order(line: Line, problem: Problem, edit out: Output) -> Status {
  out.flush() catch lost {
    _ = line.complain(problem.explain())  // Lost output doesn't hide the bad line.
    fail lost
  }

  line.complain(problem.explain())
}

// Whether a stop signal has come before this line. A signal is only noticed at a wait.
fn is_stopped_before(line: Line) -> Bool {
  // The same signal may have ended the input, by stopping the meter in mid-line.
  if not line.has_ending { return tasks.sleep(0s) is not :woke }
  line.number % lines_per_stop_check == 0 and not tasks.yield_now()
}

spec fn lines_of(messages: [Message]) -> [u8] {
  last = messages.last() else return []
  lines_of(messages[..messages.size - 1]) + last.to_line().bytes + ['\n']
}

fn transmit(messages: [Message], edit out: Output) {
  claim if succeeds { out.printed() == (old out.pending) + lines_of(messages) }

  for each in messages {
    invariant not io.write_stdout failed _

    out.print(each.to_line())
  }
}
