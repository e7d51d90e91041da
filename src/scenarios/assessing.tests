// The rows, verdicts and events that `assess` prints, and what it refuses.
import server/scenarios { CommandResult, run_command }
import ../main { with_tool }
import ./samples { clock_turned_back, conflict, truck_messages }

test "assess gives each local day and night a row, and lists the events" with scenarios {
  input = """
    2027-01-07T21:59:55Z,60.0,start,first,1.0,300,829fea13
    2027-01-07T21:59:57Z,60.2,turn,line:2:60.0,1.0,300,40dce3ef
    2027-01-07T21:59:58Z,88.1,loud,line:1:60.2,1.0,300,6c5bbb13
    2027-01-07T21:59:59Z,61.0,control,line:1:88.1,1.0,300,29bd3a8a
    2027-01-07T22:00:02Z,60.1,end,line:3:61.0,0.5,300,7f08e8f5

    """
  stdout = """
    first,last,period,seconds,observed,leq,low,high,least,events,verdict
    2027-01-07T07:00:00+01:00,2027-01-07T22:59:59+01:00,day,57600,5,81.1,81.1,81.2,40.5,1,incomplete
    2027-01-07T23:00:00+01:00,2027-01-08T06:59:59+01:00,night,28800,3,60.4,60.0,60.8,20.2,0,

    first,last,seconds,peak,cut
    2027-01-07T22:59:58+01:00,2027-01-07T22:59:58+01:00,1,88.1,no

    """
  command = "assess --zone Europe/Berlin --day-limit 65.0"
  with_tool(() => {
    expect run_command(command, input: input) == CommandResult { stdout }
  })
}

test "an hour is within its limit, over it or unsure, by its bounds" with scenarios {
  input = """
    2027-01-07T21:00:00Z,64.0,start,first,1.0,86400,3105663d
    2027-01-07T22:59:59Z,65.0,turn,line:7199:64.0,1.0,86400,620aa77b
    2027-01-07T23:00:00Z,60.0,turn,line:1:65.0,1.0,86400,8d8058b8
    2027-01-07T23:59:59Z,60.0,end,line:3599:60.0,1.0,86400,75f0951b

    """
  stdout = """
    first,last,period,seconds,observed,leq,low,high,least,events,verdict
    2027-01-07T21:00:00+00:00,2027-01-07T21:59:59+00:00,day,3600,3600,64.3,63.2,65.3,63.2,0,within
    2027-01-07T22:00:00+00:00,2027-01-07T22:59:59+00:00,day,3600,3600,64.8,63.7,65.8,63.7,0,unsure
    2027-01-07T23:00:00+00:00,2027-01-07T23:59:59+00:00,night,3600,3600,60.0,59.0,61.0,59.0,0,over

    first,last,seconds,peak,cut

    """
  command = "assess --by hour --day-limit 65.3 --night-limit 55.0"
  with_tool(() => {
    expect run_command(command, input: input) == CommandResult { stdout }
  })
}

test "an hour is incomplete with one second less than its coverage" with scenarios {
  input = """
    2027-01-07T04:30:00Z,60.0,start,first,0.0,86400,30406291
    2027-01-07T05:23:59Z,60.0,end,line:3239:60.0,0.0,86400,312d1cfb
    2027-01-07T05:30:00Z,60.0,start,gap:361,0.0,86400,97338a89
    2027-01-07T06:23:58Z,60.0,end,line:3238:60.0,0.0,86400,320ed28c

    """
  stdout = """
    first,last,period,seconds,observed,leq,low,high,least,events,verdict
    2027-01-07T10:00:00+05:30,2027-01-07T10:59:59+05:30,day,3600,3240,60.0,60.0,60.0,59.5,0,within
    2027-01-07T11:00:00+05:30,2027-01-07T11:59:59+05:30,day,3600,3239,60.0,60.0,60.0,59.5,0,incomplete

    first,last,seconds,peak,cut

    """
  command = "assess --zone Asia/Kolkata --by hour --day-limit 60.0"
  with_tool(() => {
    expect run_command(command, input: input) == CommandResult { stdout }
  })
}

test "the night that the clocks go back is an hour longer" with scenarios {
  input = """
    2027-10-30T20:00:00Z,55.0,start,first,0.0,86400,32d1edd8
    2027-10-31T04:59:59Z,55.0,end,line:32399:55.0,0.0,86400,984d90b4

    """
  stdout = """
    first,last,period,seconds,observed,leq,low,high,least,events,verdict
    2027-10-30T22:00:00+02:00,2027-10-31T05:59:59+01:00,night,32400,32400,55.0,55.0,55.0,55.0,0,within

    """
  command =
    "assess --zone Europe/Berlin --day 6 --night 22 --night-limit 55.0 --coverage 100 --only levels"
  with_tool(() => {
    expect run_command(command, input: input) == CommandResult { stdout }
  })
}

test "a repeated hour has two rows, and an hour with nothing observed has one" with scenarios {
  input = """
    2027-10-31T00:00:00Z,50.0,start,first,0.5,86400,42c74a03
    2027-10-31T00:59:59Z,50.0,turn,line:3599:50.0,0.5,86400,48bec007
    2027-10-31T01:00:00Z,40.0,turn,line:1:50.0,0.5,86400,1b35c9f1
    2027-10-31T01:59:59Z,40.0,end,line:3599:40.0,0.5,86400,e6383b8f

    """
  stdout = """
    first,last,period,seconds,observed,leq,low,high,least,events,verdict
    2027-10-31T02:00:00+02:00,2027-10-31T02:59:59+02:00,night,3600,3600,50.0,49.5,50.5,49.5,0,over
    2027-10-31T02:00:00+01:00,2027-10-31T02:59:59+01:00,night,3600,3600,40.0,39.5,40.5,39.5,0,within
    2027-10-31T03:00:00+01:00,2027-10-31T03:59:59+01:00,night,3600,0,,,,,0,incomplete

    """
  command = "assess --until 2027-10-31T02:00:00Z --zone Europe/Berlin --by hour --night-limit 45.0 --coverage 0 --only levels"
  with_tool(() => {
    expect run_command(command, input: input) == CommandResult { stdout }
  })
}

test "a change of offset in the middle of an hour ends its row" with scenarios {
  input = """
    2027-04-03T13:15:00Z,50.0,start,first,0.5,1800,a017e970
    2027-04-03T13:45:00Z,50.0,heartbeat,line:1800:50.0,0.5,1800,ec35aaf2
    2027-04-03T14:14:59Z,50.0,end,line:1799:50.0,0.5,1800,4d723f7d

    """
  stdout = """
    first,last,period,seconds,observed,leq,low,high,least,events,verdict
    2027-04-04T03:00:00+13:45,2027-04-04T03:44:59+13:45,night,2700,2700,50.0,49.5,50.5,49.5,0,within
    2027-04-04T02:45:00+12:45,2027-04-04T02:59:59+12:45,night,900,900,50.0,49.5,50.5,49.5,0,within

    """
  command = "assess --zone Pacific/Chatham --by hour --night-limit 50.5 --only levels"
  with_tool(() => {
    expect run_command(command, input: input) == CommandResult { stdout }
  })
}

test "the last night that can be written stops at the end of the year 9999" with scenarios {
  input = "9999-12-31T23:59:59Z,60.0,start,first,1.0,300,c526665c\n"
  stdout = """
    first,last,period,seconds,observed,leq,low,high,least,events,verdict
    9999-12-31T23:00:00+00:00,9999-12-31T23:59:59+00:00,night,3600,1,60.0,60.0,60.0,24.4,0,

    """
  with_tool(() => {
    expect run_command("assess --only levels", input: input) == CommandResult { stdout }
  })
}

test "a lost message cuts an event in two, and a stretch can be over on a few seconds"
    with scenarios {
  input = """
    2027-01-07T23:00:09Z,60.0,end,line:4:60.0,1.0,86400,5835e83b
    2027-01-07T23:00:05Z,60.0,turn,line:1:85.0,1.0,86400,f09018d6
    2027-01-07T23:00:04Z,85.0,turn,line:1:86.0,1.0,86400,f5547e68
    2027-01-07T23:00:03Z,86.0,loud,line:1:100.0,1.0,86400,7702282d
    2027-01-07T23:00:02Z,100.0,loud,line:1:95.0,1.0,86400,4768119e
    2027-01-07T23:00:00Z,105.0,loud,line:1:90.0,1.0,86400,d3e9e474
    2027-01-07T22:59:59Z,90.0,loud,line:1:60.0,1.0,86400,b1dec6ce
    2027-01-07T22:59:58Z,60.0,turn,line:8:60.0,1.0,86400,d0990661
    2027-01-07T22:59:50Z,60.0,start,first,1.0,86400,737e9f36

    """
  stdout = """
    first,last,period,seconds,observed,leq,low,high,least,events,verdict
    2027-01-07T07:00:00+00:00,2027-01-07T22:59:59+00:00,day,57600,10,80.0,80.0,80.1,42.4,1,incomplete
    2027-01-07T23:00:00+00:00,2027-01-08T06:59:59+00:00,night,28800,9,96.7,96.7,96.8,61.6,1,over

    first,last,seconds,peak,cut
    2027-01-07T22:59:59+00:00,2027-01-07T23:00:00+00:00,2,105.0,yes
    2027-01-07T23:00:02+00:00,2027-01-07T23:00:03+00:00,2,100.0,yes

    """
  command = "assess --night-limit 55.0 --day-limit 55.0"
  with_tool(() => {
    expect run_command(command, input: input) == CommandResult { stdout }
  })
}

test "an event goes by low bounds, and is cut by a conflict" with scenarios {
  input = """
    2027-01-07T12:00:00Z,60.0,start,first,1.0,86400,258b6921
    2027-01-07T12:00:01Z,70.5,turn,line:1:60.0,1.0,86400,f1a57ec0
    2027-01-07T12:00:04Z,70.5,turn,line:3:70.5,1.0,86400,2cd60379
    2027-01-07T12:00:05Z,60.0,turn,line:1:70.5,1.0,86400,86719694
    2027-01-07T12:00:06Z,75.0,turn,line:1:60.0,1.0,86400,c4abaf03
    2027-01-07T12:00:09Z,75.0,turn,line:3:75.0,1.0,86400,c3c7e076
    2027-01-07T12:00:10Z,60.0,turn,line:1:75.0,1.0,86400,931c8be3
    2027-01-07T12:00:11Z,99.0,loud,line:1:60.0,1.0,86400,ab16eafe
    2027-01-07T12:00:11Z,98.0,start,first,1.0,86400,db0d9620
    2027-01-07T12:00:12Z,90.0,loud,line:1:98.0,1.0,86400,ce118336
    2027-01-07T12:00:13Z,60.0,end,line:1:90.0,1.0,86400,354fcbf3

    """
  stdout = """
    first,last,seconds,peak,cut
    2027-01-07T07:00:01-05:00,2027-01-07T07:00:01-05:00,1,70.5,no
    2027-01-07T07:00:04-05:00,2027-01-07T07:00:04-05:00,1,70.5,no
    2027-01-07T07:00:06-05:00,2027-01-07T07:00:09-05:00,4,75.0,no
    2027-01-07T07:00:12-05:00,2027-01-07T07:00:12-05:00,1,90.0,yes

    """
  stderr = conflict("2027-01-07T12:00:11Z", "2027-01-07T12:00:11Z")
  command = "assess --above 70.0 --only events --zone America/New_York"
  with_tool(() => {
    expect run_command(command, input: input) == CommandResult { exit_code: 1, stdout, stderr }
  })
}

test "assess refuses a wrong option, and names it" with scenarios {
  with_tool(() => {
    for option in [
      "--zone Europe/Atlantis",
      "--zone europe/berlin",
      "--zone +01:00",
      "--zone CET-1CEST",
      "--zone ../../etc/localtime",
      "--by day",
      "--day 0",
      "--day 7.5",
      "--day 23",
      "--night 7",
      "--night 25",
      "--day-limit 65.05",
      "--night-limit 1000",
      "--coverage -1",
      "--coverage 101",
      "--coverage 89.5",
      "--above 85.01",
      "--only series",
      "--from 2027-01-07T22:00:00.5Z",
    ] {
      refused = run_command("assess {option}", input: truck_messages())
      expect refused.exit_code == 2 and refused.stdout == ""
      expect refused.stderr.contains(option.cut(' ').0)
    }
  })
}

test "assess refuses a period that starts after the last message" with scenarios {
  input = """
    2027-01-07T22:00:00Z,50.0,start,first,1.0,300,b8573ddf
    2027-01-07T22:00:03Z,50.0,end,line:3:50.0,1.0,300,0e3d1ef9

    """
  stderr =
    "noise: there's no period to report on. Give --from, and an --until that isn't before it\n"
  with_tool(() => {
    expect run_command("assess --from 2027-01-07T22:00:04Z", input: input)
      == CommandResult { exit_code: 2, stderr }
  })
}

test "assess has the same complaints and exit codes as decode" with scenarios {
  (options, input, exit_code) = each(
    ("", "", u8(2)),
    ("missing", "", 2),
    ("--from 2027-01-07T22:00:08Z", clock_turned_back, 2),
    ("", clock_turned_back, 1),
    ("--from 2027-01-07T22:00:05Z", "damaged\n{clock_turned_back}", 1),
    ("--from 2027-01-07T22:00:05Z", clock_turned_back, 0),
  )
  only = each("", "--only levels", "--only events")
  with_tool(() => {
    decoded = run_command("decode {options}", input: input)
    assessed = run_command("assess --zone Asia/Tokyo {only} {options}", input: input)
    expect assessed.exit_code == exit_code and decoded.exit_code == exit_code
    expect assessed.stderr == decoded.stderr and assessed.stdout.is_empty() == (exit_code == 2)
  })
}
