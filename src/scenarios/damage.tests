// Logs with damaged messages, or with lines that were cut or joined.
import server/scenarios { CommandResult, run_command }
import ../main { with_tool }
import ./drawn { AnyLine, GoodLine, input_of }
import ./samples { tables, truck_messages }

const quiet_run = """
  2027-01-07T22:00:00Z,60.0,start,first,1.0,300,e04994f7
  2027-01-07T22:00:01Z,60.0,end,line:1:60.0,1.0,300,87dcde21

  """

const cut_run = quiet_run.trim_suffix(".0,1.0,300,87dcde21\n")

// The log of a run of four seconds, from 22:00:10.
const loud_restart = """
  2027-01-07T22:00:10Z,120.0,start,first,1.0,300,eddd7628
  2027-01-07T22:00:11Z,60.0,turn,line:1:120.0,1.0,300,0a06e1d3
  2027-01-07T22:00:13Z,60.0,end,line:2:60.0,1.0,300,17a82ff2

  """

const after_the_loud_second = """
  2027-01-07T22:00:11Z,60.0,60.0,60.0
  2027-01-07T22:00:12Z,60.0,59.0,61.0
  2027-01-07T22:00:13Z,60.0,60.0,60.0

  """

fn not_one_message(line_number: Int, used: Str) -> Text {
  "noise: line {line_number}: the line isn't just one message, and only {used} could be used\n"
}

// What may become of a message and its line ending in a log.
type Mishap = unharmed | unended | cut(u8) | changed(u8, u8) | after_junk(List<u8>)

fn Mishap.of(self, sent: Str) -> List<u8> {
  match self {
    :unharmed => concat([sent, "\n"])
    :unended => concat([sent])
    :cut(size) => copy sent.bytes[..Int(size) % sent.size]
    :changed(at, byte) => {
      var damaged = concat([sent])
      damaged[Int(at) % sent.size] = byte
      damaged
    }
    :after_junk(junk) => concat([junk, sent])
  }
}

test "a damaged message is reported, and counts as lost" with scenarios {
  series = """
    2027-01-07T22:00:00Z,60.0,60.0,60.0
    2027-01-07T22:00:01Z,,,
    2027-01-07T22:00:04Z,88.1,88.1,88.1
    2027-01-07T22:00:05Z,74.6,73.6,75.6
    2027-01-07T22:00:06Z,61.0,61.0,61.0

    """
  unobserved = "2027-01-07T22:00:01Z,2027-01-07T22:00:03Z,3,lost\n"
  with_tool(() => {
    expect run_command("decode", input: truck_messages().replace("Z,60.3", "Z,69.3"))
      == CommandResult {
        exit_code: 1,
        stdout: tables(series, unobserved),
        stderr: "noise: line 2: the message is damaged, and counts as lost\n",
      }
  })
}

test "a log that's cut in mid-line doesn't cost the next run's first message" with scenarios {
  series = """
    2027-01-07T22:00:00Z,60.0,60.0,60.0
    2027-01-07T22:00:01Z,,,
    2027-01-07T22:00:10Z,120.0,120.0,120.0
    {after_the_loud_second}
    """
  unobserved = "2027-01-07T22:00:01Z,2027-01-07T22:00:09Z,9,restart\n"
  decoded = tables(series, unobserved)
  assessed = """
    first,last,period,seconds,observed,leq,low,high,least,events,verdict
    2027-01-07T22:00:00+00:00,2027-01-07T22:59:59+00:00,day,3600,5,113.0,113.0,113.1,84.4,1,over

    first,last,seconds,peak,cut
    2027-01-07T22:00:10+00:00,2027-01-07T22:00:10+00:00,1,120.0,yes

    """
  (command, stdout) = each(("decode", decoded), ("assess --by hour --day-limit 65.0", assessed))
  with_tool(() => {
    expect run_command(command, input: cut_run + loud_restart)
      == CommandResult { exit_code: 1, stdout, stderr: not_one_message(2, "1 whole message") }
  })
}

test "each whole message in a line is used, whatever is before or after it" with scenarios {
  (input, stderr) = each(
    (quiet_run.trim_end() + loud_restart, not_one_message(2, "2 whole messages")),
    (
      "{quiet_run.trim_end()}2027-01-07T22:00:0202{loud_restart.trim_end()}2027-01-07T22:00:20Z,70.0,star",
      not_one_message(2, "2 whole messages") + not_one_message(4, "1 whole message"),
    ),
  )
  series = """
    2027-01-07T22:00:00Z,60.0,60.0,60.0
    2027-01-07T22:00:01Z,60.0,60.0,60.0
    2027-01-07T22:00:02Z,,,
    2027-01-07T22:00:10Z,120.0,120.0,120.0
    {after_the_loud_second}
    """
  unobserved = "2027-01-07T22:00:02Z,2027-01-07T22:00:09Z,8,restart\n"
  stdout = tables(series, unobserved)
  with_tool(() => {
    expect run_command("decode", input: input) == CommandResult { exit_code: 1, stdout, stderr }
  })
}

test "a damaged message after a cut isn't used" with scenarios {
  series = """
    2027-01-07T22:00:00Z,60.0,60.0,60.0
    2027-01-07T22:00:01Z,,,
    {after_the_loud_second}
    """
  unobserved = "2027-01-07T22:00:01Z,2027-01-07T22:00:10Z,10,lost\n"
  with_tool(() => {
    expect run_command("decode", input: cut_run + loud_restart.replace("Z,120.0", "Z,129.0"))
      == CommandResult {
        exit_code: 1,
        stdout: tables(series, unobserved),
        stderr: "noise: line 2: the message is damaged, and counts as lost\n",
      }
  })
}

test "a mangled log is read as just the messages that are whole in it" (
  steps: List<(GoodLine, Mishap)>,
) with scenarios {
  command = each("decode", "assess --above 0")
  with_tool(() => {
    input = input_of(steps.map(((line, _)) => AnyLine.good(line)))
    encoded = run_command("encode --tolerance 0.3", input: input).stdout
    sent = encoded.lines()
    var log = List<u8>()
    for at, text in sent { log.append(steps[at].1.of(text)) }

    whole = sent.filter(text => log.contains(text))
    clean = run_command(command, input: whole.join("\n"))
    mangled = run_command(command, input: log)
    expect mangled.stdout == clean.stdout

    // Each line that isn't just one message is reported once, and only as lost if it had none.
    var stderr = ""
    for at, untrimmed in log.split('\n').list() {
      line = (untrimmed.strip_prefix("\u{feff}") else untrimmed).trim()
      if line.is_empty() or whole.any(text => text.bytes == line) { continue }
      stderr += match whole.count(text => line.contains(text)) {
        0 => "noise: line {at + 1}: the message is damaged, and counts as lost\n"
        1 => not_one_message(at + 1, "1 whole message")
        count => not_one_message(at + 1, "{count} whole messages")
      }
    }

    expect mangled.stderr == stderr + clean.stderr
    expect mangled.exit_code == max(clean.exit_code, if stderr == "" { 0 } else { 1 })
  })
}
