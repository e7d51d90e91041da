// What the encoder and the decoder promise together. Nothing here runs. Each claim is about any
// encoder, after any readings.
import ./decoder { Estimate, Period, Span }
import ./encoder { Encoder, Reading }
import ./message { Message }
import ./units { Second }

// Whether an estimate is one that the person who took the reading would accept.
pub spec fn is_faithful(estimate: Estimate, reading: Reading, threshold: Int) -> Bool {
  level = reading.point.level
  level - reading.tolerance <= estimate.level <= level + reading.tolerance
    and estimate.low <= level <= estimate.high
    and estimate.high - estimate.low <= 2 * reading.tolerance
    and (estimate.level > threshold) == (level > threshold)
    and (level <= threshold or estimate.low == estimate.level == estimate.high)
}

// Whatever is lost, repeated or reordered, decoding succeeds, and each level that it shows is
// faithful to a reading that was taken at that second.
pub proof fn losses_never_mislead(
  monitor: Encoder,
  received: [Message],
  whole: Period,
  time: Second,
) {
  require every each in received { monitor.sent.has(each) }

  claim every span in decoder.decode(received, whole) {
    if span.period.first <= time <= span.period.last and span.estimate(time) is some(estimate) {
      monitor.readings.get(time) is some(reading)
        and is_faithful(estimate, reading, monitor.settings.threshold)
    }
  }

  never_conflicts(monitor.sent)
  prove every span in decoder.decode(received, whole) {
    if span.period.first <= time <= span.period.last and span.estimate(time) is some(estimate) {
      monitor.readings.get(time) is some(reading)
        and is_faithful(estimate, reading, monitor.settings.threshold)
    }
  } by {
    span_is_faithful(monitor, received, span, time)
  }
}

// No line passes over a message that was sent, whether or not that message arrived.
pub proof fn no_line_crosses_a_message(monitor: Encoder, received: [Message], whole: Period) {
  require every each in received { monitor.sent.has(each) }

  claim every span in decoder.decode(received, whole), each in monitor.sent {
    if span.known is :line(start, end, _) { not start.time < each.point.time < end.time }
  }

  never_conflicts(monitor.sent)
}

// If the encoder has finished and every message arrives, no reading is in an unobserved period.
pub proof fn no_loss_no_gap(monitor: Encoder, received: [Message], whole: Period, time: Second) {
  require monitor.has_sent_all(), monitor.readings.has(time)
  require every each in received { monitor.sent.has(each) }
  require every each in monitor.sent { received.has(each) }

  claim every span in decoder.decode(received, whole) {
    if span.period.first <= time <= span.period.last { span.estimate(time) is not none }
  }

  never_conflicts(monitor.sent)
  at = first_at_or_after(monitor.sent, time)
  prove received.has(monitor.sent[at])
  if monitor.sent[at].point.time != time {
    prove at > 0 and decoder.is_joined(monitor.sent[at - 1], monitor.sent[at])
    prove received.has(monitor.sent[at - 1])
  }
}

proof fn span_is_faithful(monitor: Encoder, received: [Message], span: Span, time: Second) {
  require every each in received { monitor.sent.has(each) }
  require decoder.agrees(span, received)

  claim if span.period.first <= time <= span.period.last and span.estimate(time) is some(estimate) {
    monitor.readings.get(time) is some(reading)
      and is_faithful(estimate, reading, monitor.settings.threshold)
  }

  prove every each in received { encoder.is_true(each, monitor.readings, monitor.settings) }

  if span.known is :line(start, end, tolerance) {
    prove encoder.stays_near(start, end, tolerance, monitor.readings, monitor.settings.threshold)
  }
}

proof fn never_conflicts(sent: [Message]) {
  require encoder.is_chain(sent)

  claim every a in sent, b in sent { not decoder.conflict(a, b) }

  prove every i in 0..sent.size, j in 0..i {
    sent[j].point.time <= sent[i - 1].point.time < sent[i].point.time
  }
}

// The position of a message that's at `time` or later, while the one before it is earlier.
spec fn first_at_or_after(sent: [Message], time: Int) -> Int {
  claim if sent.size > 0 and time <= sent[sent.size - 1].point.time {
    0 <= result < sent.size
      and time <= sent[result].point.time
      and (result == 0 or sent[result - 1].point.time < time)
  }

  last = sent.size - 1
  if last <= 0 or sent[last - 1].point.time < time { return last }
  first_at_or_after(sent[..last], time)
}
