// The tables that `decode` prints, their period, and the cause of each unobserved one.
import server/scenarios { CommandResult, run_command, write_file }
import ../main { with_tool }
import ./samples {
  ripple, series_heading, tables, truck_messages, unobserved_heading, unobserved_rows,
}

test "decode prints the series with its bounds, and then the unobserved periods" with scenarios {
  series = series_heading + """
    2027-01-07T22:00:00Z,60.0,60.0,60.0
    2027-01-07T22:00:01Z,60.1,59.1,61.1
    2027-01-07T22:00:02Z,60.2,59.2,61.2
    2027-01-07T22:00:03Z,60.3,60.3,60.3
    2027-01-07T22:00:04Z,88.1,88.1,88.1
    2027-01-07T22:00:05Z,74.6,73.6,75.6
    2027-01-07T22:00:06Z,61.0,61.0,61.0

    """
  with_tool(() => {
    write_file("sent", truck_messages())
    expect run_command("decode sent") == CommandResult { stdout: "{series}\n{unobserved_heading}" }
    expect run_command("decode sent --only series") == CommandResult { stdout: series }
    expect run_command("decode sent --only unobserved")
      == CommandResult { stdout: unobserved_heading }
  })
}

test "steady noise is told apart from a silent transmitter" with scenarios {
  with_tool(() => {
    steady = run_command("encode --heartbeat 10s", input: ripple(0, 30)).stdout
    died = steady.lines()[..2].join("\n")
    expect unobserved_rows(steady, "--until 2027-01-07T22:00:30Z") == ""
    expect unobserved_rows(died, "--until 2027-01-07T22:00:19Z")
      == "2027-01-07T22:00:11Z,2027-01-07T22:00:19Z,9,pending\n"
    expect unobserved_rows(died, "--until 2027-01-07T22:00:20Z")
      == "2027-01-07T22:00:11Z,2027-01-07T22:00:20Z,10,silent\n"
    expect unobserved_rows("", "--from 2027-01-07T22:00:00Z --until 2027-01-07T22:00:20Z")
      == "2027-01-07T22:00:00Z,2027-01-07T22:00:20Z,21,silent\n"
  })
}

test "a log with restarts, and a loss next to one, gives each period its cause" with scenarios {
  with_tool(() => {
    first = run_command("encode", input: ripple(2, 5) + ripple(8, 10)).stdout
    second = run_command("encode", input: ripple(14, 18)).stdout
    third = run_command("encode --heartbeat 10s", input: ripple(20, 25)).stdout
    log = "{third.lines()[1]}\n{first}{second}"
    expect unobserved_rows(log, "--from 2027-01-07T22:00:00Z --until 2027-01-07T22:00:35Z") == """
      2027-01-07T22:00:00Z,2027-01-07T22:00:01Z,2,unheard
      2027-01-07T22:00:06Z,2027-01-07T22:00:07Z,2,unmeasured
      2027-01-07T22:00:11Z,2027-01-07T22:00:13Z,3,restart
      2027-01-07T22:00:19Z,2027-01-07T22:00:24Z,6,lost
      2027-01-07T22:00:26Z,2027-01-07T22:00:35Z,10,silent

      """
  })
}

test "a line doesn't start from another run's point for the same second" with scenarios {
  with_tool(() => {
    loud = run_command("encode", input: "2027-01-07T22:00:00Z,95.0\n").stdout
    quiet = run_command("encode", input: ripple(0, 6)).stdout
    series = """
      2027-01-07T22:00:00Z,95.0,95.0,95.0
      2027-01-07T22:00:01Z,,,
      2027-01-07T22:00:06Z,50.0,50.0,50.0

      """
    unobserved = "2027-01-07T22:00:01Z,2027-01-07T22:00:05Z,5,lost\n"
    expect run_command("decode", input: loud + quiet.lines()[1])
      == CommandResult { stdout: tables(series, unobserved) }
  })
}

test "an older encoder's line is drawn, and each unobserved period breaks the series"
    with scenarios {
  input = """
    2027-01-07T22:00:02Z,60.0,start,first,1.0,10,b46bb0f1
    2027-01-07T22:00:04Z,60.1,end,line:2,1.0,10,a8ae9741
    2027-01-07T22:00:08Z,62.0,start,gap:4,1.0,10,a4671504

    """
  stdout = """
    time,level,low,high
    2027-01-07T22:00:00Z,,,
    2027-01-07T22:00:02Z,60.0,60.0,60.0
    2027-01-07T22:00:03Z,60.1,59.1,61.1
    2027-01-07T22:00:04Z,60.1,60.1,60.1
    2027-01-07T22:00:05Z,,,
    2027-01-07T22:00:08Z,62.0,62.0,62.0
    2027-01-07T22:00:09Z,,,

    first,last,seconds,cause
    2027-01-07T22:00:00Z,2027-01-07T22:00:01Z,2,unheard
    2027-01-07T22:00:05Z,2027-01-07T22:00:07Z,3,unmeasured
    2027-01-07T22:00:09Z,2027-01-07T22:00:17Z,9,pending

    """
  command = "decode --from 2027-01-07T22:00:00Z --until 2027-01-07T22:00:17Z"
  with_tool(() => {
    expect run_command(command, input: input) == CommandResult { stdout }
  })
}

test "a report with no seconds in it is refused" with scenarios {
  refused = CommandResult {
    exit_code: 2,
    stderr: "noise: there's no period to report on. Give --from, and an --until that isn't before it\n",
  }

  with_tool(() => {
    expect run_command("decode", input: "") == refused
    expect run_command("decode --from 2027-01-07T22:00:07Z", input: truck_messages()) == refused
    expect run_command("decode --until 2027-01-07T22:00:07.5Z", input: truck_messages()).exit_code
      == 2
  })
}

test "a report can reach the first and last seconds that can be written" with scenarios {
  with_tool(() => {
    input = "0000-01-01T00:00:00Z,-999.9\n9999-12-31T23:59:59Z,999.9\n"
    sent = run_command("encode", input: input).stdout
    stdout = """
      time,level,low,high
      0000-01-01T00:00:00Z,-999.9,-999.9,-999.9
      0000-01-01T00:00:01Z,,,
      9999-12-31T23:59:59Z,999.9,999.9,999.9

      first,last,seconds,cause
      0000-01-01T00:00:01Z,9999-12-31T23:59:58Z,315569519998,unmeasured

      """
    expect run_command("decode", input: sent) == CommandResult { stdout }
  })
}
