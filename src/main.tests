// The command line as a whole. Each subject has a file of its own in scenarios/.
import server/scenarios { CommandResult, run_command, write_file }
import ./scenarios/samples { passing_truck, series_heading, unobserved_heading }

// Runs a scene in which `run_command` starts the real main on a simulated machine.
pub fn with_tool(scene: fn()) { scenarios.run(main, autostart: false, scene) }

test "a loud run is encoded, decoded and assessed, with each exit code" with scenarios {
  readings = """
    2027-01-07T22:00:00Z,99.0
    2027-01-07T22:00:01Z,99.0
    2027-01-07T22:00:02Z,99.0
    2027-01-07T22:00:03Z,99.0

    """
  sent = """
    2027-01-07T22:00:00Z,99.0,start,first,1.0,300,989636cc
    2027-01-07T22:00:01Z,99.0,loud,line:1:99.0,1.0,300,d43e68a6
    2027-01-07T22:00:02Z,99.0,loud,line:1:99.0,1.0,300,1d216019
    2027-01-07T22:00:03Z,99.0,loud,line:1:99.0,1.0,300,ecfb65b3

    """
  series = series_heading + readings.replace("\n", ",99.0,99.0\n")
  assessment = """
    first,last,period,seconds,observed,leq,low,high,least,events,verdict
    2027-01-07T07:00:00+00:00,2027-01-07T22:59:59+00:00,day,57600,4,99.0,99.0,99.0,57.4,1,

    first,last,seconds,peak,cut
    2027-01-07T22:00:00+00:00,2027-01-07T22:00:03+00:00,4,99.0,yes

    """
  with_tool(() => {
    expect run_command("encode", input: readings) == CommandResult { stdout: sent }

    write_file("sent.txt", sent)
    expect run_command("decode sent.txt")
      == CommandResult { stdout: "{series}\n{unobserved_heading}" }

    assessed = run_command("assess", input: "junk\n{sent}")
    expect assessed.exit_code == 1 and assessed.stderr.contains("line 1")
    expect assessed.stdout == assessment

    missing = run_command("decode missing.txt")
    expect missing.exit_code == 2
      and missing.stdout == ""
      and missing.stderr.contains("missing.txt")
  })
}

test "a wrong option or a missing file exits with 2" with scenarios {
  with_tool(() => {
    for option in [
      "--tolerance -1",
      "--tolerance 0.25",
      "--threshold 1000",
      "--heartbeat 0s",
      "--heartbeat 1500ms",
    ] {
      refused = run_command("encode {option}", input: passing_truck)
      expect refused.exit_code == 2 and refused.stdout == ""
      expect refused.stderr.contains(option.cut(' ').0)
    }

    expect run_command(each("encode x", "decode x"))
      == CommandResult { exit_code: 2, stderr: "noise: \"x\": no such file or folder\n" }
  })
}

test "help goes to standard output" with scenarios {
  with_tool(() => {
    helped = run_command(each("--help", "encode --help", "assess -h"))
    expect helped.exit_code == 0 and helped.stderr == ""
    expect helped.stdout.starts_with("usage: noise ") and helped.stdout.ends_with("\n")
  })
}
