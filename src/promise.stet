// What the encoder and the decoder promise together. Nothing here runs. A run is any encoder, after
// any readings. A restart begins another run, which may have other settings.
import ./decoder { Estimate, Period, Span }
import ./encoder { Encoder, Reading }
import ./events
import ./message { Message }
import ./monitor { Monitor }
import ./units { Level, Second }

// Whether an estimate is one that the person who took the reading would accept.
pub spec fn is_faithful(estimate: Estimate, reading: Reading, threshold: Int) -> Bool {
  level = reading.point.level
  level - reading.tolerance <= estimate.level <= level + reading.tolerance
    and estimate.low <= level <= estimate.high
    and estimate.high - estimate.low <= 2 * reading.tolerance
    and (estimate.level > threshold) == (level > threshold)
    and (level <= threshold or estimate.low == estimate.level == estimate.high)
}

// Whether each message was sent by one of the runs. Any may be missing, repeated or out of order.
pub spec fn came_from(received: [Message], runs: [Encoder]) -> Bool {
  every each in received {
    any run in runs { run.sent.has(each) }
  }
}

// Whether each run's readings are later than those of the runs before it. A run needn't have
// finished, since a power cut gives no warning.
pub spec fn follow_one_another(runs: [Encoder]) -> Bool {
  every i in 0..runs.size, j in 0..i {
    every earlier: Int, later: Int {
      if runs[j].readings.has(earlier) and runs[i].readings.has(later) { earlier < later }
    }
  }
}

pub spec fn is_faithful_to(run: Encoder, time: Int, estimate: Estimate) -> Bool {
  run.readings.get(time) is some(reading) and is_faithful(estimate, reading, run.threshold)
}

// Whatever is lost, repeated or reordered, and even if a restart turns the clock back, each level
// that's shown is faithful to a reading that was taken at that second.
pub proof fn losses_never_mislead(
  runs: [Encoder],
  received: [Message],
  whole: Period,
  time: Second,
) {
  require came_from(received, runs)

  claim every span in decoder.decode(received, whole) {
    if span.period.first <= time <= span.period.last and span.estimate(time) is some(estimate) {
      any run in runs { is_faithful_to(run, time, estimate) }
    }
  }

  prove every span: Span {
    if decoder.agrees(span.known, time, received)
        and span.period.first <= time <= span.period.last
        and span.estimate(time) is some(estimate) {
      any run in runs { is_faithful_to(run, time, estimate) }
    }
  } by {
    span_is_faithful(runs, received, span, time)
  }
}

// Each level that's shown is within the tolerance that the controls had put in force for its
// reading, and no control makes that looser than the one that the monitor was started with.
pub proof fn levels_obey_the_controls(
  stations: [Monitor],
  received: [Message],
  whole: Period,
  time: Second,
) {
  require every each in received {
    any station in stations { station.encoder.sent.has(each) }
  }

  claim every span in decoder.decode(received, whole) {
    if span.period.first <= time <= span.period.last and span.estimate(time) is some(estimate) {
      any station in stations {
        station.encoder.readings.get(time) is some(reading)
          and (estimate.level - reading.point.level).abs()
            <= station.tolerances.in_force(time)
            <= station.tolerances.initial
      }
    }
  }

  runs = stations.map(station => station.encoder)
  losses_never_mislead(runs, received, whole, time)
}

// Each message gives the heartbeat that was in force at its own reading, whenever it was sent.
// With no heartbeat control, that's the one that the monitor was started with.
pub proof fn messages_give_the_heartbeat_in_force(station: Monitor) {
  claim every each in station.encoder.sent {
    each.heartbeat == station.heartbeats.in_force(each.point.time)
  }

  claim if station.heartbeats.heard.is_empty() {
    every each in station.encoder.sent { each.heartbeat == station.heartbeats.initial }
  }
}

// A second is called a conflict just when messages dispute it, whatever the log.
pub proof fn conflicts_are_disputes(received: [Message], whole: Period, time: Second) {
  claim every span in decoder.decode(received, whole) {
    if span.period.first <= time <= span.period.last {
      (span.known is :unobserved(:conflict(_))) == decoder.is_disputed(time, received)
    }
  }
}

// Restarts and losses alone never make a conflict.
pub proof fn no_false_conflict(runs: [Encoder], received: [Message], whole: Period) {
  require came_from(received, runs), follow_one_another(runs)

  claim every span in decoder.decode(received, whole) {
    span.known is not :unobserved(:conflict(_))
  }

  runs_never_overlap(runs)
}

// No line passes over a message that was sent, whether or not that message arrived.
pub proof fn no_line_crosses_a_message(runs: [Encoder], received: [Message], whole: Period) {
  require came_from(received, runs), follow_one_another(runs)

  claim every span in decoder.decode(received, whole), run in runs, each in run.sent {
    if span.known is :line(start, end, _) { not start.time < each.point.time < end.time }
  }

  runs_never_overlap(runs)
}

// If all of a run's messages arrive, none of its readings is in an unobserved period, unless
// another run disputes it. If the run was cut off, that holds as far as its last message.
pub proof fn no_loss_no_gap(run: Encoder, received: [Message], whole: Period, time: Second) {
  require run.readings.has(time)
  require run.has_sent_all() or run.sent.last() is some(last) and time <= last.point.time
  require every each in run.sent { received.has(each) }

  claim every span in decoder.decode(received, whole) {
    if span.period.first <= time <= span.period.last {
      span.estimate(time) is not none or decoder.is_disputed(time, received)
    }
  }

  at = first_at_or_after(run.sent, time)
  if run.sent[at].point.time != time {
    prove at > 0 and decoder.is_joined(run.sent[at - 1], run.sent[at], received)

    // Both ends of the line over this second arrived.
    prove received.has(run.sent[at - 1])
  }
}

// The default period leaves out no reading of a finished run whose first and last messages arrived.
pub proof fn default_period_has_every_reading(run: Encoder, received: [Message], time: Second) {
  require run.has_sent_all(), run.readings.has(time)
  require run.sent.first() is some(first) and received.has(first)
  require run.sent.last() is some(last) and received.has(last)

  claim decoder.period_of(received, none, none) is some(whole) and whole.first <= time <= whole.last
}

// A monitor that took readings up to the end of the report, and whose latest message arrived, is
// never called silent, however steady the noise was and whatever else was lost.
pub proof fn steady_noise_is_not_silence(
  runs: [Encoder],
  run: Encoder,
  received: [Message],
  whole: Period,
) {
  require came_from(received, runs), follow_one_another(runs), runs.has(run)
  require run.latest() is some(time) and whole.last <= time
  require run.sent.last() is some(last) and received.has(last)

  claim every span in decoder.decode(received, whole) { span.known != :unobserved(:silent) }

  // The latest message is the run's own, or else it's past the end of the report.
  if run.sent.last() is some(last) and run.latest() is some(time) {
    no_other_run_between(runs, run, last.point.time, time)
  }

  // Either way, no sign of life is due yet.
  prove not decoder.is_overdue(received, whole.last)
}

// Once a sign of life is overdue, all of the time since the latest message is called silent.
pub proof fn silence_is_noticed(received: [Message], latest: Message, whole: Period) {
  require received.has(latest), every each in received { each.point.time <= latest.point.time }
  require latest.point.time + latest.heartbeat <= whole.last

  claim every span in decoder.decode(received, whole) {
    if latest.point.time < span.period.last { span.known == :unobserved(:silent) }
  }
}

// A loss is only reported if a message was sent and didn't arrive.
pub proof fn no_false_loss(runs: [Encoder], received: [Message], whole: Period) {
  require came_from(received, runs)
  require every run in runs, each in run.sent { received.has(each) }

  claim every span in decoder.decode(received, whole) { span.known != :unobserved(:lost) }

  prove every run in runs, i in 0..run.sent.size {
    not decoder.names_a_missing_one(run.sent[i], received)
  } by {
    prove i == 0 or received.has(run.sent[i - 1])
  }
}

// No reading was taken in a period that's called unmeasured.
pub proof fn unmeasured_is_true(runs: [Encoder], received: [Message], whole: Period, time: Second) {
  require came_from(received, runs), follow_one_another(runs)
  require any run in runs { run.readings.has(time) }

  claim every span in decoder.decode(received, whole) {
    if span.period.first <= time <= span.period.last { span.known != :unobserved(:unmeasured) }
  }

  runs_never_overlap(runs)
  prove every run in runs, each in run.sent {
    if each.link is :gap(start) { not start < time < each.point.time }
  }
}

// Losses never make one run look like two.
pub proof fn no_false_restart(run: Encoder, received: [Message], whole: Period) {
  require every each in received { run.sent.has(each) }

  claim every span in decoder.decode(received, whole) { span.known != :unobserved(:restart) }

  never_overlaps(run.sent)
}

// Whatever is lost, each second of a listed event had a reading above the level that was asked for.
pub proof fn no_false_event(
  runs: [Encoder],
  received: [Message],
  whole: Period,
  above: Level,
  time: Second,
) {
  require came_from(received, runs)

  claim every event in events.find(decoder.decode(received, whole), above) {
    if event.period.first <= time <= event.period.last {
      any run in runs {
        run.readings.get(time) is some(reading) and reading.point.level > above
      }
    }
  }

  assessed_seconds_are_faithful(runs, received, whole, time)
}

// Each second that counts toward a row or an event is in the report period, and its bounds hold a
// reading that was taken then.
pub proof fn assessed_seconds_are_faithful(
  runs: [Encoder],
  received: [Message],
  whole: Period,
  time: Second,
) {
  require came_from(received, runs)

  claim if decoder.estimate_at(decoder.decode(received, whole), time) is some(estimate) {
    whole.first <= time <= whole.last and any run in runs { is_faithful_to(run, time, estimate) }
  }

  decoder.one_span_each(decoder.decode(received, whole))
  losses_never_mislead(runs, received, whole, time)
}

proof fn span_is_faithful(runs: [Encoder], received: [Message], span: Span, time: Second) {
  require came_from(received, runs), decoder.agrees(span.known, time, received)

  claim if span.period.first <= time <= span.period.last and span.estimate(time) is some(estimate) {
    any run in runs { is_faithful_to(run, time, estimate) }
  }

  if span.known is :line(start, end, tolerance) {
    prove any run in runs {
      encoder.stays_near(start, end, tolerance, run.readings, run.threshold)
    }
  }
}

// Whether two different messages are dated the same second, or `later` skips over `earlier`.
spec fn overlap(earlier: Message, later: Message) -> Bool {
  earlier.point.time == later.point.time and earlier != later
    or later.link.previous() is some(time) and time < earlier.point.time < later.point.time
}

proof fn runs_never_overlap(runs: [Encoder]) {
  require follow_one_another(runs)

  claim every one in runs, other in runs, a in one.sent, b in other.sent { not overlap(a, b) }

  prove every i in 0..runs.size, j in 0..runs.size {
    every a in runs[i].sent, b in runs[j].sent { not overlap(a, b) }
  } by {
    never_overlaps(runs[i].sent)
    mentions_only_readings(runs[i])
    mentions_only_readings(runs[j])
  }
}

proof fn no_other_run_between(runs: [Encoder], run: Encoder, first: Second, last: Second) {
  require follow_one_another(runs), runs.has(run), run.readings.has(first), run.readings.has(last)

  claim every other in runs, each in other.sent {
    if first <= each.point.time <= last { run.sent.has(each) }
  }
}

proof fn mentions_only_readings(run: Encoder) {
  claim every each in run.sent {
    run.readings.has(each.point.time)
      and (each.link.previous() is not some(named) or run.readings.has(named))
  }
}

proof fn never_overlaps(sent: [Message]) {
  require encoder.is_chain(sent)

  claim every a in sent, b in sent { not overlap(a, b) }

  prove every i in 0..sent.size, j in 0..i {
    sent[j].point.time <= sent[i - 1].point.time < sent[i].point.time
  }
}

// The position of a message that's at `time` or later, while the one before it is earlier.
spec fn first_at_or_after(sent: [Message], time: Int) -> Int {
  claim if sent.size > 0 and time <= sent[sent.size - 1].point.time {
    0 <= result < sent.size
      and time <= sent[result].point.time
      and (result == 0 or sent[result - 1].point.time < time)
  }

  last = sent.size - 1
  if last <= 0 or sent[last - 1].point.time < time { return last }
  first_at_or_after(sent[..last], time)
}
