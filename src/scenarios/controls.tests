// Control messages that set the tolerance or the heartbeat.
import server/scenarios { CommandResult, run_command }
import ../main { with_tool }
import ./samples { bodies, hum, ripple }

fn bad_heartbeat(line_number: Int) -> Text {
  problem = "expected a heartbeat such as 45s, in whole seconds from 1s to 10,000 years"
  "noise: line {line_number}: {problem}\n"
}

test "controls tighten the tolerance from their time on, and then restore it" with scenarios {
  tighten = "2027-01-07T22:00:04Z,tolerance,0.2\n"
  restore = "2027-01-07T22:00:07Z,tolerance,1.0\n"
  input = each(
    restore + tighten + ripple(0, 10),
    ripple(0, 3) + tighten + ripple(4, 6) + restore + ripple(7, 10),
  )
  with_tool(() => {
    encoded = run_command("encode", input: input)
    expect encoded.exit_code == 0 and encoded.stderr == ""
    expect bodies(encoded.stdout) == """
      2027-01-07T22:00:00Z,50.0,start,first,1.0,300
      2027-01-07T22:00:03Z,50.4,control,line:3:50.0,1.0,300
      2027-01-07T22:00:04Z,50.0,turn,line:1:50.4,0.2,300
      2027-01-07T22:00:05Z,50.4,turn,line:1:50.0,0.2,300
      2027-01-07T22:00:06Z,50.0,control,line:1:50.4,0.2,300
      2027-01-07T22:00:10Z,50.0,end,line:4:50.0,1.0,300

      """
  })
}

test "a late control is reported, and holds from the next reading" with scenarios {
  with_tool(() => {
    input = ripple(0, 3) + "2027-01-07T22:00:03Z,tolerance,0.5\n" + ripple(4, 6)
    encoded = run_command("encode", input: input)
    expect encoded.exit_code == 1
    expect encoded.stderr
      == "noise: line 5: the control came too late for readings up to 2027-01-07T22:00:03Z\n"
    expect bodies(encoded.stdout) == """
      2027-01-07T22:00:00Z,50.0,start,first,1.0,300
      2027-01-07T22:00:03Z,50.4,control,line:3:50.0,1.0,300
      2027-01-07T22:00:06Z,50.0,end,line:3:50.4,0.5,300

      """
  })
}

test "a late control still holds after one that's too loose is refused" with scenarios {
  input = """
    2027-01-07T22:00:00Z,60.0
    2027-01-07T22:00:01Z,60.4
    2027-01-07T22:00:02Z,60.0
    2027-01-07T22:00:01Z,tolerance,0.2
    2027-01-07T22:00:04Z,tolerance,1.1
    2027-01-07T22:00:03Z,60.4
    2027-01-07T22:00:04Z,60.0
    2027-01-07T22:00:05Z,60.4

    """
  stdout = """
    2027-01-07T22:00:00Z,60.0,start,first,1.0,300,e04994f7
    2027-01-07T22:00:02Z,60.0,control,line:2:60.0,1.0,300,8578511c
    2027-01-07T22:00:03Z,60.4,turn,line:1:60.0,0.2,300,a675b0ec
    2027-01-07T22:00:04Z,60.0,turn,line:1:60.4,0.2,300,699865ab
    2027-01-07T22:00:05Z,60.4,end,line:1:60.0,0.2,300,9b496f4a

    """
  stderr = """
    noise: line 4: the control came too late for readings up to 2027-01-07T22:00:02Z
    noise: line 5: a control can't loosen the tolerance past 1.0

    """
  with_tool(() => {
    expect run_command("encode", input: input) == CommandResult { exit_code: 1, stdout, stderr }
  })
}

test "a control shortens the heartbeat from its time on" with scenarios {
  input = "2027-01-07T22:00:04Z,heartbeat,2s\n" + hum(0, 9)
  stdout = """
    2027-01-07T22:00:00Z,60.0,start,first,1.0,300,e04994f7
    2027-01-07T22:00:04Z,60.0,heartbeat,line:4:60.0,1.0,2,73b5598e
    2027-01-07T22:00:06Z,60.0,heartbeat,line:2:60.0,1.0,2,d8c5d5bf
    2027-01-07T22:00:08Z,60.0,heartbeat,line:2:60.0,1.0,2,de570ec9
    2027-01-07T22:00:09Z,60.0,end,line:1:60.0,1.0,2,7afbd408

    """
  with_tool(() => {
    expect run_command("encode", input: input) == CommandResult { stdout }
  })
}

test "a control can make the heartbeat longer than the option's" with scenarios {
  input = "2027-01-07T22:00:00Z,heartbeat,30m\n" + hum(0, 6)
  stdout = """
    2027-01-07T22:00:00Z,60.0,start,first,1.0,1800,73f86839
    2027-01-07T22:00:06Z,60.0,end,line:6:60.0,1.0,1800,3fbb971d

    """
  with_tool(() => {
    expect run_command("encode --heartbeat 2s", input: input) == CommandResult { stdout }
  })
}

test "a longer heartbeat is announced when the shorter one runs out" with scenarios {
  input = "2027-01-07T22:00:01Z,heartbeat,10s\n" + hum(0, 15)
  with_tool(() => {
    expect bodies(run_command("encode --heartbeat 3s", input: input).stdout) == """
      2027-01-07T22:00:00Z,60.0,start,first,1.0,3
      2027-01-07T22:00:03Z,60.0,heartbeat,line:3:60.0,1.0,10
      2027-01-07T22:00:13Z,60.0,heartbeat,line:10:60.0,1.0,10
      2027-01-07T22:00:15Z,60.0,end,line:2:60.0,1.0,10

      """
  })
}

test "a message gives the heartbeat at its own reading, even if it's sent later" with scenarios {
  input = """
    2027-01-07T22:00:02Z,heartbeat,5s
    2027-01-07T22:00:00Z,60.0
    2027-01-07T22:00:01Z,60.0
    2027-01-07T22:00:02Z,90.0
    {hum(3, 9)}
    """
  stdout = """
    2027-01-07T22:00:00Z,60.0,start,first,1.0,3,110cf19b
    2027-01-07T22:00:01Z,60.0,turn,line:1:60.0,1.0,3,a16bd4bd
    2027-01-07T22:00:02Z,90.0,loud,line:1:60.0,1.0,5,1ac90fdd
    2027-01-07T22:00:03Z,60.0,turn,line:1:90.0,1.0,5,c1c2ec15
    2027-01-07T22:00:08Z,60.0,heartbeat,line:5:60.0,1.0,5,34ab72e5
    2027-01-07T22:00:09Z,60.0,end,line:1:60.0,1.0,5,e49f41ab

    """
  with_tool(() => {
    expect run_command("encode --heartbeat 3s", input: input) == CommandResult { stdout }
  })
}

test "start and loud come before a sign of life that a control made due" with scenarios {
  input = hum(0, 2) + """
    2027-01-07T22:00:03Z,heartbeat,1s
    2027-01-07T22:00:03Z,90.0
    2027-01-07T22:00:04Z,60.0
    2027-01-07T22:00:06Z,60.0
    2027-01-07T22:00:07Z,60.0

    """
  stdout = """
    2027-01-07T22:00:00Z,60.0,start,first,1.0,300,e04994f7
    2027-01-07T22:00:02Z,60.0,turn,line:2:60.0,1.0,300,dded5e97
    2027-01-07T22:00:03Z,90.0,loud,line:1:60.0,1.0,1,21c428cc
    2027-01-07T22:00:04Z,60.0,heartbeat,line:1:90.0,1.0,1,831424a9
    2027-01-07T22:00:06Z,60.0,start,gap:2,1.0,1,797fd226
    2027-01-07T22:00:07Z,60.0,heartbeat,line:1:60.0,1.0,1,f9cc413d

    """
  with_tool(() => {
    expect run_command("encode", input: input) == CommandResult { stdout }
  })
}

test "a late heartbeat control is reported, and holds from the next reading" with scenarios {
  input = hum(0, 3) + "2027-01-07T22:00:01Z,heartbeat,2s\n" + hum(4, 7)
  stdout = """
    2027-01-07T22:00:00Z,60.0,start,first,1.0,300,e04994f7
    2027-01-07T22:00:04Z,60.0,heartbeat,line:4:60.0,1.0,2,73b5598e
    2027-01-07T22:00:06Z,60.0,heartbeat,line:2:60.0,1.0,2,d8c5d5bf
    2027-01-07T22:00:07Z,60.0,end,line:1:60.0,1.0,2,4546c133

    """
  stderr = "noise: line 5: the control came too late for readings up to 2027-01-07T22:00:03Z\n"
  with_tool(() => {
    expect run_command("encode", input: input) == CommandResult { exit_code: 1, stdout, stderr }
  })
}

test "a control with a bad heartbeat is reported and skipped" with scenarios {
  input = """
    2027-01-07T22:00:00Z,60.0
    2027-01-07T22:00:01Z,heartbeat,0s
    2027-01-07T22:00:01Z,heartbeat,1500ms
    2027-01-07T22:00:01Z,heartbeat,often
    {hum(1, 4)}
    """
  stdout = """
    2027-01-07T22:00:00Z,60.0,start,first,1.0,3,110cf19b
    2027-01-07T22:00:03Z,60.0,heartbeat,line:3:60.0,1.0,3,7363ed2c
    2027-01-07T22:00:04Z,60.0,end,line:1:60.0,1.0,3,97499ac9

    """
  stderr = bad_heartbeat(2) + bad_heartbeat(3) + bad_heartbeat(4)
  with_tool(() => {
    expect run_command("encode --heartbeat 3s", input: input)
      == CommandResult { exit_code: 1, stdout, stderr }
  })
}

test "a control takes just the durations that --heartbeat does" with scenarios {
  good = [
    ("1s", 1),
    ("45s", 45),
    ("30m", 1800),
    ("1h30m", 5400),
    ("1h 30m", 5400),
    ("1.5m", 90),
    ("2000ms", 2),
    ("+5s", 5),
    ("PT5M", 300),
    ("7d", 604_800),
    ("315569519999s", 315_569_519_999),
  ]
  bad = [
    "", "0", "300", "-5s", "999ms", "1.0000001s", "1s1ns", "5M", "315569520000s",
    "99999999999999999999h", "--help", "5s --value 6s",
  ]
  with_tool(() => {
    for (text, seconds) in good {
      by_option = run_command("encode '--heartbeat={text}'", input: hum(0, 0))
      expect bodies(by_option.stdout) == "2027-01-07T22:00:00Z,60.0,start,first,1.0,{seconds}\n"
      expect run_command("encode", input: "2027-01-07T22:00:00Z,heartbeat,{text}\n" + hum(0, 0))
        == CommandResult { stdout: by_option.stdout }
    }

    stdout = run_command("encode", input: hum(0, 0)).stdout
    for text in bad {
      expect run_command("encode '--heartbeat={text}'", input: hum(0, 0)).exit_code == 2
      expect run_command("encode", input: "2027-01-07T22:00:00Z,heartbeat,{text}\n" + hum(0, 0))
        == CommandResult { exit_code: 1, stdout, stderr: bad_heartbeat(1) }
    }
  })
}

test "a reading gets the heartbeat of a control that came as it waited" with scenarios {
  input = """
    2027-01-07T22:00:00Z,60.0
    2027-01-07T22:00:01Z,60.0
    2027-01-07T22:02:00Z,60.0
    2027-01-07T22:02:00Z,heartbeat,2s
    2027-01-07T22:02:01Z,60.0
    2027-01-07T22:02:02Z,60.0
    2027-01-07T22:02:03Z,60.0

    """
  stdout = """
    2027-01-07T22:00:00Z,60.0,start,first,1.0,300,e04994f7
    2027-01-07T22:00:01Z,60.0,end,line:1:60.0,1.0,300,87dcde21
    2027-01-07T22:02:00Z,60.0,start,gap:119,1.0,2,e91b86fa
    2027-01-07T22:02:02Z,60.0,heartbeat,line:2:60.0,1.0,2,903f7b98
    2027-01-07T22:02:03Z,60.0,end,line:1:60.0,1.0,2,2aedaef7

    """
  with_tool(() => {
    expect run_command("encode", input: input) == CommandResult { stdout }
  })
}

test "controls of both kinds can come in any order, and for the same second" with scenarios {
  input = """
    2027-01-07T22:00:07Z,heartbeat,1s
    2027-01-07T22:00:03Z,heartbeat,4s
    2027-01-07T22:00:03Z,tolerance,0.5
    2027-01-07T22:00:03Z,heartbeat,2s
    2027-01-07T22:00:06Z,tolerance,0.5
    {hum(0, 8)}
    """
  stdout = """
    2027-01-07T22:00:00Z,60.0,start,first,1.0,300,e04994f7
    2027-01-07T22:00:02Z,60.0,control,line:2:60.0,1.0,300,8578511c
    2027-01-07T22:00:04Z,60.0,heartbeat,line:2:60.0,0.5,2,a7231735
    2027-01-07T22:00:06Z,60.0,heartbeat,line:2:60.0,0.5,2,e36e3ee4
    2027-01-07T22:00:07Z,60.0,heartbeat,line:1:60.0,0.5,1,c267aa66
    2027-01-07T22:00:08Z,60.0,heartbeat,line:1:60.0,0.5,1,0b6b66d8

    """
  with_tool(() => {
    expect run_command("encode", input: input) == CommandResult { stdout }
  })
}
