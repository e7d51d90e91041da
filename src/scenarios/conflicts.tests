// Logs in which several messages speak for the same second.
import server/scenarios { CommandResult, run_command }
import ../main { with_tool }
import ./samples {
  clock_turned_back, conflict, series_heading, tables, truck_messages, unobserved_heading,
  unobserved_rows,
}

const after_the_conflict = """
  2027-01-07T22:00:05Z,70.0,69.0,71.0
  2027-01-07T22:00:06Z,70.0,69.0,71.0
  2027-01-07T22:00:07Z,70.0,70.0,70.0

  """

test "a reading that a restart sent again is shown once" with scenarios {
  input = """
    2027-01-07T22:00:00Z,60.0,start,first,1.0,300,e04994f7
    2027-01-07T22:00:01Z,60.0,end,line:1:60.0,1.0,300,87dcde21
    2027-01-07T22:00:01Z,60.0,start,first,1.0,300,8ec58fb6
    2027-01-07T22:00:02Z,99.0,loud,line:1:60.0,1.0,300,14f8c1ed

    """
  series = """
    2027-01-07T22:00:00Z,60.0,60.0,60.0
    2027-01-07T22:00:01Z,60.0,60.0,60.0
    2027-01-07T22:00:02Z,99.0,99.0,99.0

    """
  with_tool(() => {
    expect run_command("decode", input: input) == CommandResult { stdout: tables(series, "") }
  })
}

test "two monitors' messages aren't decoded as one" with scenarios {
  stdout = unobserved_heading + """
    2027-01-07T22:00:01Z,2027-01-07T22:00:01Z,1,conflict
    2027-01-07T22:00:04Z,2027-01-07T22:00:04Z,1,conflict

    """
  with_tool(() => {
    other = run_command("encode", input: "2027-01-07T22:00:01Z,40.0\n").stdout
    restarted = run_command("encode", input: "2027-01-07T22:00:04Z,40.0\n").stdout
    expect run_command("decode --only unobserved", input: truck_messages() + other + restarted)
      == CommandResult {
        exit_code: 1,
        stdout,
        stderr: conflict("2027-01-07T22:00:01Z", "2027-01-07T22:00:03Z")
          + conflict("2027-01-07T22:00:04Z", "2027-01-07T22:00:04Z"),
      }
  })
}

test "a conflict costs just its own seconds, and is reported with either table" with scenarios {
  before = """
    2027-01-07T22:00:00Z,60.0,60.0,60.0
    2027-01-07T22:00:01Z,60.0,59.0,61.0
    2027-01-07T22:00:02Z,60.0,59.0,61.0
    2027-01-07T22:00:03Z,,,

    """
  series = series_heading + before + after_the_conflict
  unobserved = unobserved_heading + "2027-01-07T22:00:03Z,2027-01-07T22:00:04Z,2,conflict\n"
  with_tool(() => {
    for (command, stdout) in [
      ("decode", "{series}\n{unobserved}"),
      ("decode --only series", series),
      ("decode --only unobserved", unobserved),
    ] {
      expect run_command(command, input: clock_turned_back) == CommandResult {
        exit_code: 1,
        stdout,
        stderr: conflict("2027-01-07T22:00:03Z", "2027-01-07T22:00:04Z"),
      }
    }
  })
}

test "a conflict outside the period isn't reported" with scenarios {
  with_tool(() => {
    expect run_command("decode --from 2027-01-07T22:00:05Z", input: clock_turned_back)
      == CommandResult { stdout: tables(after_the_conflict, "") }
    expect unobserved_rows(clock_turned_back, "--until 2027-01-07T22:00:02Z") == ""

    // The messages that are named conflict inside the period.
    expect run_command("decode --from 2027-01-07T22:00:04Z", input: clock_turned_back).stderr
      == conflict("2027-01-07T22:00:04Z", "2027-01-07T22:00:07Z")
  })
}

test "of the messages for the latest second, the shortest heartbeat decides silence"
    with scenarios {
  input = """
    2027-01-07T22:00:00Z,60.0,start,first,1.0,300,e04994f7
    2027-01-07T22:00:02Z,60.0,end,line:2:60.0,1.0,300,e895c289
    2027-01-07T22:00:02Z,65.0,start,first,1.0,10,ffe24731

    """
  stdout = unobserved_heading + """
    2027-01-07T22:00:02Z,2027-01-07T22:00:02Z,1,conflict
    2027-01-07T22:00:03Z,2027-01-07T22:00:12Z,10,silent

    """
  with_tool(() => {
    expect run_command("decode --until 2027-01-07T22:00:12Z --only unobserved", input: input)
      == CommandResult {
        exit_code: 1,
        stdout,
        stderr: conflict("2027-01-07T22:00:02Z", "2027-01-07T22:00:02Z"),
      }
  })
}

test "an older encoder's line is lost if it starts at a second with two levels" with scenarios {
  input = """
    2027-01-07T22:00:00Z,99.0,start,first,1.0,300,989636cc
    2027-01-07T22:00:00Z,50.0,start,first,1.0,300,b8573ddf
    2027-01-07T22:00:03Z,50.0,end,line:3,1.0,300,2a16b9c0

    """
  stdout = """
    time,level,low,high
    2027-01-07T22:00:00Z,,,
    2027-01-07T22:00:01Z,,,
    2027-01-07T22:00:03Z,50.0,50.0,50.0

    first,last,seconds,cause
    2027-01-07T22:00:00Z,2027-01-07T22:00:00Z,1,conflict
    2027-01-07T22:00:01Z,2027-01-07T22:00:02Z,2,lost

    """
  with_tool(() => {
    expect run_command("decode", input: input) == CommandResult {
      exit_code: 1,
      stdout,
      stderr: conflict("2027-01-07T22:00:00Z", "2027-01-07T22:00:00Z"),
    }
  })
}
