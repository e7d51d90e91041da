// `noise decode` turns messages into a series and its unobserved periods.
import cli
import io
import ../decoder
import ../ending { Status }
import ../output { LostOutput }
import ../report
import ./logs
import ./options { TimeOption }

pub data Options {
  from: TimeOption?,   // the first second to report on (by default, the first that's mentioned)
  until: TimeOption?,  // the last second to report on (by default, that of the last message)
  only: Table?,        // print just one of the two tables
}

pub type Table = series | unobserved

pub Options is cli.Cli { only as "--only" }

pub fn run(file: cli.File?, options: Options) -> Status {
  claim output.is_loss_passed_on(fails, fails LostOutput { reason: :closed })
  claim before decoder.decode(received, whole) {
    logs.is_read_as_asked(received, whole, options.from, options.until)
  }

  claim if succeeds and result == :cannot_run { logs.is_unreadable_or_has_no_period() }

  claim if succeeds and result == :cannot_run {
    io.write_stdout never called
  } else if succeeds {
    any decoder.decode(_, _) returned spans { io.printed() == tables_of(spans, options.only) }
  }

  log = logs.read(file, options.from, options.until) else return :cannot_run
  if options.only != :unobserved { report.print_series(log.spans) }
  if options.only is none { output.write("\n") }
  if options.only != :series { report.print_unobserved(log.spans) }
  log.status
}

spec fn tables_of(spans: [decoder.Span], only: Table?) -> [u8] {
  series = report.series_table(report.series_rows(spans))
  unobserved = report.unobserved_table(report.unobserved_rows(spans))
  match only {
    none => series + ['\n'] + unobserved
    some(:series) => series
    some(:unobserved) => unobserved
  }
}
