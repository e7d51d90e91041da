// Which readings `encode` sends, and the options that decide that.
import server/scenarios { CommandResult, run_command }
import ../main { with_tool }
import ./samples { bodies, passing_truck }

test "encode sends turning points and loud readings" with scenarios {
  with_tool(() => {
    encoded = run_command("encode", input: "time,level\r\n\n{passing_truck}")
    expect encoded.exit_code == 0 and encoded.stderr == ""
    expect bodies(encoded.stdout) == """
      2027-01-07T22:00:00Z,60.0,start,first,1.0,300
      2027-01-07T22:00:03Z,60.3,turn,line:3:60.0,1.0,300
      2027-01-07T22:00:04Z,88.1,loud,line:1:60.3,1.0,300
      2027-01-07T22:00:06Z,61.0,end,line:2:88.1,1.0,300

      """
    expect run_command("encode", input: "") == CommandResult {}
  })
}

test "encode follows its options" with scenarios {
  with_tool(() => {
    options = "--tolerance 30 --threshold 88.1 --heartbeat 5s"
    expect bodies(run_command("encode {options}", input: passing_truck).stdout) == """
      2027-01-07T22:00:00Z,60.0,start,first,30.0,5
      2027-01-07T22:00:05Z,75.0,heartbeat,line:5:60.0,30.0,5
      2027-01-07T22:00:06Z,61.0,end,line:1:75.0,30.0,5

      """
  })
}

test "by default, a reading is loud from 85.1" with scenarios {
  with_tool(() => {
    input = """
      2027-01-07T22:00:00Z,84.0
      2027-01-07T22:00:01Z,85.0
      2027-01-07T22:00:02Z,85.1

      """
    expect bodies(run_command("encode", input: input).stdout) == """
      2027-01-07T22:00:00Z,84.0,start,first,1.0,300
      2027-01-07T22:00:02Z,85.1,loud,line:2:84.0,1.0,300

      """
  })
}

test "a reading is loud from just above --threshold, whatever the tolerance" with scenarios {
  input = """
    2027-01-07T22:00:00Z,69.0
    2027-01-07T22:00:01Z,69.5
    2027-01-07T22:00:02Z,70.0
    2027-01-07T22:00:03Z,71.5
    2027-01-07T22:00:04Z,72.0
    2027-01-07T22:00:05Z,70.0
    2027-01-07T22:00:06Z,69.0

    """
  stdout = """
    2027-01-07T22:00:00Z,69.0,start,first,2.0,300,4a6b2798
    2027-01-07T22:00:02Z,70.0,turn,line:2:69.0,2.0,300,f44fa3ab
    2027-01-07T22:00:03Z,71.5,loud,line:1:70.0,2.0,300,b0f45f2f
    2027-01-07T22:00:04Z,72.0,loud,line:1:71.5,2.0,300,4c2fe05b
    2027-01-07T22:00:05Z,70.0,turn,line:1:72.0,2.0,300,883f5fce
    2027-01-07T22:00:06Z,69.0,end,line:1:70.0,2.0,300,a928df2f

    """
  command = "encode --threshold 70.0 --tolerance 2.0"
  with_tool(() => {
    expect run_command(command, input: input) == CommandResult { stdout }
  })
}
