// Reads a log of messages for `decode` and `assess`, and reports what's wrong with it.
import cli
import io
import ../decoder { Period, Span }
import ../ending { Status, complain }
import ../input { Lines }
import ../message { Message }
import ../units
import ./options { TimeOption }

pub data DecodedLog { whole: Period, spans: List<Span>, status: Status }

// Whether `received` has all of the messages that could be read and no others, and `whole` is the
// period that the options give them.
pub spec fn is_read_as_asked(
  received: [Message],
  whole: Period,
  from: TimeOption?,
  until: TimeOption?,
) -> Bool {
  message.are_all_parsed(received)
    and decoder.period_of(received, from?.seconds(), until?.seconds()) == whole
}

// These are the only reasons to make no report.
pub spec fn is_unreadable_or_has_no_period() -> Bool {
  io.reader_or_stdin failed _ or io.Reader.read_until failed _ or decoder.period_of returned none
}

// Returns none, after a complaint, if no report can be made.
pub fn read(file: cli.File?, from: TimeOption?, until: TimeOption?) -> DecodedLog? {
  claim if result is some(log) {
    log.status != :cannot_run
  } else {
    is_unreadable_or_has_no_period()
  }

  (messages, status) = read_messages(file) catch e {
    _ = complain(:cannot_run, "{e}")
    return none
  }

  // Empty tables would look as if nothing had been missed.
  whole = decoder.period_of(messages, from?.seconds(), until?.seconds()) else {
    _ = complain(
      :cannot_run,
      "there's no period to report on. Give --from, and an --until that isn't before it",
    )
    return none
  }

  spans = decoder.decode(messages, whole)
  DecodedLog { whole, spans, status: ending.worse(status, report_conflicts(spans)) }
}

// A message needs no line ending, since its checksum shows whether it's whole.
fn read_messages(file: cli.File?) -> (List<Message>, Status) {
  claim if succeeds { result.1 is :ok | :bad_input }

  var lines = Lines.open(file), messages = List<Message>(), status = Status.ok
  while lines.read() is some(line) {
    invariant status is :ok | :bad_input

    content = line.content() else continue
    if add_messages(content, edit messages) is some(problem) { status = line.complain(problem) }
  }

  (messages, status)
}

// Adds the messages in one line of a log, and returns what's wrong with the line, if anything.
fn add_messages(line: [u8], edit messages: List<Message>) -> Text? {
  claim every each in old messages { messages.has(each) }
  claim message.include_all_parsed(messages)
  claim every each in messages { (old messages).has(each) or message.was_parsed(each) }

  if message.parse_line(line) is some(only) {
    messages.push(only)
    return none
  }

  whole = message.find_whole(line)
  if whole.is_empty() { return "the message is damaged, and counts as lost" }
  messages.extend(whole)
  count = whole.size.with_noun("whole message", "whole messages")
  "the line isn't just one message, and only {count} could be used"
}

// Names two messages for each period of conflict.
fn report_conflicts(spans: [Span]) -> Status {
  spec has_conflict = spans.any(span => span.known is :unobserved(:conflict(_)))
  claim result == if has_conflict { Status.bad_input } else { Status.ok }

  var status = Status.ok
  for span in spans {
    :unobserved(:conflict(conflict)) = span.known else continue
    times = "{units.time_text(conflict.earlier)} and {units.time_text(conflict.later)}"
    status = complain(:bad_input, "the messages for {times} conflict")
  }

  status
}
