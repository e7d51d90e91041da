// The command line, the input and the three commands.
must only panic explicitly

import cli
import io
import tasks
import tzdata
import ./assessment { Rules }
import ./calendar { Calendar, Division }
import ./commands/logs { DecodedLog }
import ./commands/options { HeartbeatOption, LevelOption, TimeOption, ToleranceOption, ZoneOption }
import ./decoder
import ./ending { Ending, Status, complain }
import ./events
import ./input { Line, Lines }
import ./message { Message }
import ./monitor { Monitor, Problem, Settings }
import ./output { LostOutput, Output }
import ./report

// Sends sound levels as occasional turning points, and rebuilds them within a promised error.
type Command =
  // turn lines of TIME,LEVEL and TIME,tolerance,DB and TIME,heartbeat,DURATION into messages
  | encode(file: cli.File?, Encode)
  | decode(file: cli.File?, Decode)  // turn messages into a series and its unobserved periods
  | assess(file: cli.File?, Assess)  // turn messages into Leq by local time and a list of events

data Encode {
  tolerance: ToleranceOption = 1.0,  // the most that a reconstructed level may be off by
  threshold: LevelOption = 85.0,     // readings above this are sent exactly
  heartbeat: HeartbeatOption = 5m,   // the longest wait between messages, until a control sets it
}

data Decode {
  from: TimeOption?,   // the first second to report on (by default, the first that's mentioned)
  until: TimeOption?,  // the last second to report on (by default, that of the last message)
  only: DecodeTable?,  // print just one of the two tables
}

data Assess {
  from: TimeOption?,  // the first second to report on (by default, the first that's mentioned)
  until: TimeOption?,  // the last second to report on (by default, that of the last message)
  zone: ZoneOption = "UTC",  // the time zone, by its IANA name
  by: Division = :period,  // give a row to each day and night, or to each hour
  day: calendar.StartHour = 7,  // the hour that the day begins at
  night: calendar.StartHour = 23,  // the hour that the night begins at
  day_limit: LevelOption?,  // the most that Leq may be by day
  night_limit: LevelOption?,  // the most that Leq may be by night
  coverage: assessment.Percent = 90,  // a row is incomplete if less of it was observed
  above: LevelOption = 85.0,  // an event's seconds are surely above this
  only: AssessTable?,  // print just one of the two tables
} where day < night, "--day has to be earlier than --night"

type DecodeTable = series | unobserved
type AssessTable = levels | events

Command is cli.Cli
Encode is cli.Cli { tolerance as "--tolerance DB", threshold as "--threshold DB" }
Decode is cli.Cli { only as "--only" }

Assess is cli.Cli {
  zone as "--zone NAME",
  by as "--by",
  day as "--day HOUR",
  night as "--night HOUR",
  day_limit as "--day-limit DB",
  night_limit as "--night-limit DB",
  coverage as "--coverage PERCENT",
  above as "--above DB",
  only as "--only"
}

// With a backlog, reads hardly wait, and a slow output couldn't take all of it in time. So the
// encoder looks for a stop signal this often. Looking at every line would slow it down.
const lines_per_stop_check = 128

spec fn lines_of(messages: [Message]) -> [u8] {
  last = messages.last() else return []
  lines_of(messages[..messages.size - 1]) + last.to_line().bytes + ['\n']
}

fn transmit(messages: [Message], edit out: Output) {
  claim if succeeds { out.printed() == (old out.pending) + lines_of(messages) }

  for each in messages {
    invariant not io.write_stdout failed _

    out.print(each.to_line())
  }
}

fn encode(file: cli.File?, options: Encode) -> Status {
  claim output.is_loss_passed_on(fails, fails LostOutput { reason: :closed })
  claim before Monitor.read_line(station, _, _) { follows_options(station, options) }

  // It transmits what the monitor returns, and nothing else.
  claim after Monitor.read_line(_, _, _) returned outcome { transmit(outcome.messages, _) called }
  claim after Monitor.finish(_) returned messages { transmit(messages, _) called }
  claim before transmit(messages, _) {
    (last Monitor.read_line returned latest and latest.messages == messages)
      or (last Monitor.finish returned final and final == messages)
  }

  claim never uses Output.print except [transmit]
  claim never uses output.write except [Output.flush]

  // It only asks for more input once all that it has transmitted is known to be written.
  claim before io.Reader.read_until(input, _, _) {
    input.buffered().has('\n') or after transmit(_, _) returned _ { Output.flush returned _ }
  }

  claim before io.Reader.read_until(_, _, _) { not io.write_stdout failed _ }

  // It leaves nothing unwritten at the end.
  claim if succeeds {
    after transmit(_, _) returned _ { Output.flush returned _ }
  }

  // It finishes even if the input breaks off. Doing so any sooner would waste a message.
  claim if succeeds { Monitor.finish called }
  claim before Monitor.read_line(_, _, _) { not Monitor.finish called }

  settings = Settings {
    threshold: options.threshold.units,
    tolerance: options.tolerance.units,
    heartbeat: options.heartbeat.seconds(),
  }

  var station = Monitor(settings), out = Output()
  status = encode_lines(file, edit station, edit out)
  transmit(station.finish(), edit out)
  out.flush()
  status
}

// Reads until the input ends or breaks off, or a stop signal comes. A bad line is reported and the
// rest are still read, since it mustn't take a monitor off the air.
fn encode_lines(file: cli.File?, edit station: Monitor, edit out: Output) -> Status {
  var status = Status.ok
  {
    var lines = Lines.open(file)
    loop {
      if not lines.is_next_ready() { out.flush() }
      line = lines.read() else break
      if is_stopped_before(line) { break }
      if encode_line(line, edit station, edit out) is some(problem) {
        status = complain_in_order(line, problem, edit out)
      }
    }
  } catch io.Error(e) {
    // A stop signal cancels the read, which leaves out any line that has only partly arrived.
    if e.reason is not :canceled { return complain(:cannot_run, "{e}") }
  }

  status
}

// Returns what's wrong with the line, or with the waiting reading that it shows to be misdated.
fn encode_line(line: Line, edit station: Monitor, edit out: Output) -> Problem? {
  content = try line.content()
  outcome = station.read_line(content, line.has_ending) catch problem { return problem }
  transmit(outcome.messages, edit out)
  outcome.misdated.map(time => Problem.misdated(time))
}

// Writes the messages so far first, in case they go to the same place as the complaint.
fn complain_in_order(line: Line, problem: Problem, edit out: Output) -> Status {
  out.flush() catch lost {
    _ = line.complain(problem.explain())  // Lost output doesn't hide the bad line.
    fail lost
  }

  line.complain(problem.explain())
}

// Whether a stop signal has come before this line. A signal is only noticed at a wait.
fn is_stopped_before(line: Line) -> Bool {
  // The same signal may have ended the input, by stopping the meter in mid-line.
  if not line.has_ending { return tasks.sleep(0s) is not :woke }
  line.number % lines_per_stop_check == 0 and not tasks.yield_now()
}

spec fn follows_options(station: Monitor, options: Encode) -> Bool {
  station.tolerances.initial == options.tolerance.units
    and station.encoder.threshold == options.threshold.units
    and station.heartbeats.initial == options.heartbeat.seconds()
}

spec fn tables_of(spans: [decoder.Span], only: DecodeTable?) -> [u8] {
  series = report.series_table(report.series_rows(spans))
  unobserved = report.unobserved_table(report.unobserved_rows(spans))
  match only {
    none => series + ['\n'] + unobserved
    some(:series) => series
    some(:unobserved) => unobserved
  }
}

fn decode(file: cli.File?, options: Decode) -> Status {
  claim output.is_loss_passed_on(fails, fails LostOutput { reason: :closed })
  claim before decoder.decode(received, whole) {
    logs.is_read_as_asked(received, whole, options.from, options.until)
  }

  claim if succeeds and result == :cannot_run { logs.is_unreadable_or_has_no_period() }

  claim if succeeds and result == :cannot_run {
    io.write_stdout never called
  } else if succeeds {
    any decoder.decode(_, _) returned spans { io.printed() == tables_of(spans, options.only) }
  }

  log = logs.read(file, options.from, options.until) else return :cannot_run
  if options.only != :unobserved { report.print_series(log.spans) }
  if options.only is none { output.write("\n") }
  if options.only != :series { report.print_unobserved(log.spans) }
  log.status
}

fn assess(file: cli.File?, options: Assess) -> Status {
  claim output.is_loss_passed_on(fails, fails LostOutput { reason: :closed })
  claim before decoder.decode(received, whole) {
    logs.is_read_as_asked(received, whole, options.from, options.until)
  }

  claim if succeeds and result == :cannot_run { logs.is_unreadable_or_has_no_period() }

  // It assesses what was decoded, by the options that it was given.
  claim before events.find(spans, above) {
    above == options.above.units and last decoder.decode returned decoded and spans == decoded
  }

  claim before report.print_levels(whole, spans, found, rules) {
    (last decoder.decode(_, period) returned decoded and period == whole and spans == decoded)
      and (last events.find returned loud and found == loud)
      and are_rules_of(rules, options)
  }

  claim if succeeds and result == :cannot_run {
    io.write_stdout never called
  } else if succeeds {
    any Assess.rules(_) returned rules {
      are_rules_of(rules, options)
        and any events.find(_, _) returned found { are_tables_printed(found, rules, options.only) }
    }
  }

  log = logs.read(file, options.from, options.until) else return :cannot_run
  rules = options.rules()
  found = events.find(log.spans, options.above.units)
  print_assessment(log, found, rules, options.only)
  log.status
}

fn print_assessment(log: DecodedLog, found: [events.Event], rules: Rules, only: AssessTable?) {
  proved require decoder.are_unbroken(log.spans) and events.are_in_order(found)

  claim if succeeds { are_tables_printed(found, rules, only) }

  if only != :events { _ = report.print_levels(log.whole, log.spans, found, rules) }
  if only is none { output.write("\n") }
  if only != :levels { report.print_events(found, rules.calendar) }
}

spec fn are_tables_printed(found: [events.Event], rules: Rules, only: AssessTable?) -> Bool {
  events_table = report.events_table(found, rules.calendar)
  if only == :events {
    io.printed() == events_table
  } else {
    any report.print_levels(_, _, _, _) returned rows {
      io.printed()
        == report.levels_table(rows, rules.calendar)
          + if only is none { ['\n'] + events_table } else { [] }
    }
  }
}

spec fn are_rules_of(rules: Rules, options: Assess) -> Bool {
  identical(tzdata.load(options.zone), some(rules.calendar.zone))
    and rules.calendar.day == options.day
    and rules.calendar.night == options.night
    and rules.calendar.by == options.by
    and rules.day_limit == options.day_limit?.units
    and rules.night_limit == options.night_limit?.units
    and rules.coverage == options.coverage
}

fn Assess.rules(self) -> Rules {
  zone = tzdata.load(@zone) else panic("a ZoneOption names a zone")
  Rules {
    calendar: Calendar { zone, day: @day, night: @night, by: @by },
    day_limit: @day_limit?.units,
    night_limit: @night_limit?.units,
    coverage: @coverage,
  }
}

// Prints the help that was asked for, or reports what's wrong with the command line.
fn explain_usage(problem: cli.Error) -> Status {
  if problem.reason is :help {
    output.write(problem.help.map(line => "{line}\n").join(""))
    :ok
  } else {
    _ = cli.report(problem)
    :cannot_run
  }
}

// Whether any write that failed got a complaint and 101, unless it met a pipe that was closed.
spec fn is_loss_reported(exit_code: u8) -> Bool {
  (exit_code == 101 and io.report(101, _) called)
    or not io.write_stdout failed _
    or (output.is_a_pipe() and every io.write_stdout failed e { e.reason is :closed })
}

fn main() -> u8 {
  // If a write fails, the command complains and exits with 101, whatever else it reported, unless
  // the output is a pipe that its reader closed.
  claim is_loss_reported(result)

  // Any other way of printing lets the runtime end the program quietly when a write fails. The two
  // functions of cli would only print help, which they're never asked to.
  claim never uses Stdout except [io.write_stdout, cli.read, cli.report]

  command = cli.read<Command>("noise", prints_help: false) catch problem {
    return Ending.after(() => explain_usage(problem)).carry_out()
  }

  end = match command {
    :encode(file, options) => Ending.after_stoppable(() => encode(file, options))
    :decode(file, options) => Ending.after(() => decode(file, options))
    :assess(file, options) => Ending.after(() => assess(file, options))
  }

  end.carry_out()
}
