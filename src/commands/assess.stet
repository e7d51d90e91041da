// `noise assess` turns messages into Leq by local time and a list of events.
import cli
import io
import tzdata
import ../assessment { Rules }
import ../calendar { Calendar, Division }
import ../decoder
import ../ending { Status }
import ../events
import ../output { LostOutput }
import ../report
import ./logs { DecodedLog }
import ./options { LevelOption, TimeOption, ZoneOption }

pub data Options {
  from: TimeOption?,  // the first second to report on (by default, the first that's mentioned)
  until: TimeOption?,  // the last second to report on (by default, that of the last message)
  zone: ZoneOption = "UTC",  // the time zone, by its IANA name
  by: Division = :period,  // give a row to each day and night, or to each hour
  day: calendar.StartHour = 7,  // the hour that the day begins at
  night: calendar.StartHour = 23,  // the hour that the night begins at
  day_limit: LevelOption?,  // the most that Leq may be by day
  night_limit: LevelOption?,  // the most that Leq may be by night
  coverage: assessment.Percent = 90,  // a row is incomplete if less of it was observed
  above: LevelOption = 85.0,  // an event's seconds are surely above this
  only: Table?,  // print just one of the two tables
} where day < night, "--day has to be earlier than --night"

pub type Table = levels | events

pub Options is cli.Cli {
  zone as "--zone NAME",
  by as "--by",
  day as "--day HOUR",
  night as "--night HOUR",
  day_limit as "--day-limit DB",
  night_limit as "--night-limit DB",
  coverage as "--coverage PERCENT",
  above as "--above DB",
  only as "--only"
}

pub fn run(file: cli.File?, options: Options) -> Status {
  claim output.is_loss_passed_on(fails, fails LostOutput { reason: :closed })
  claim before decoder.decode(received, whole) {
    logs.is_read_as_asked(received, whole, options.from, options.until)
  }

  claim if succeeds and result == :cannot_run { logs.is_unreadable_or_has_no_period() }

  // It assesses what was decoded, by the options that it was given.
  claim before events.find(spans, above) {
    above == options.above.units and last decoder.decode returned decoded and spans == decoded
  }

  claim before report.print_levels(whole, spans, found, rules) {
    (last decoder.decode(_, period) returned decoded and period == whole and spans == decoded)
      and (last events.find returned loud and found == loud)
      and are_rules_of(rules, options)
  }

  claim if succeeds and result == :cannot_run {
    io.write_stdout never called
  } else if succeeds {
    any Options.rules(_) returned rules {
      are_rules_of(rules, options)
        and any events.find(_, _) returned found { are_tables_printed(found, rules, options.only) }
    }
  }

  log = logs.read(file, options.from, options.until) else return :cannot_run
  rules = options.rules()
  found = events.find(log.spans, options.above.units)
  print_assessment(log, found, rules, options.only)
  log.status
}

fn print_assessment(log: DecodedLog, found: [events.Event], rules: Rules, only: Table?) {
  proved require decoder.are_unbroken(log.spans) and events.are_in_order(found)

  claim if succeeds { are_tables_printed(found, rules, only) }

  if only != :events { _ = report.print_levels(log.whole, log.spans, found, rules) }
  if only is none { output.write("\n") }
  if only != :levels { report.print_events(found, rules.calendar) }
}

spec fn are_tables_printed(found: [events.Event], rules: Rules, only: Table?) -> Bool {
  events_table = report.events_table(found, rules.calendar)
  if only == :events {
    io.printed() == events_table
  } else {
    any report.print_levels(_, _, _, _) returned rows {
      io.printed()
        == report.levels_table(rows, rules.calendar)
          + if only is none { ['\n'] + events_table } else { [] }
    }
  }
}

spec fn are_rules_of(rules: Rules, options: Options) -> Bool {
  identical(tzdata.load(options.zone), some(rules.calendar.zone))
    and rules.calendar.day == options.day
    and rules.calendar.night == options.night
    and rules.calendar.by == options.by
    and rules.day_limit == options.day_limit?.units
    and rules.night_limit == options.night_limit?.units
    and rules.coverage == options.coverage
}

fn Options.rules(self) -> Rules {
  zone = tzdata.load(@zone) else panic("a ZoneOption names a zone")
  Rules {
    calendar: Calendar { zone, day: @day, night: @night, by: @by },
    day_limit: @day_limit?.units,
    night_limit: @night_limit?.units,
    coverage: @coverage,
  }
}
