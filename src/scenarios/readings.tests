// How `encode` reads its input: bad lines, cut lines and odd spellings.
import server/scenarios { CommandResult, run_command, write_file }
import ../main { with_tool }
import ../units
import ./samples { bodies, hum, ripple }

// Ways that a meter or a spreadsheet writes a level.
type Spelling = tenths | shortest | padded | scientific

fn spell(level: units.Level, spelling: Spelling) -> Text {
  text = units.decibels_text(level)
  match spelling {
    :tenths => text
    :shortest => text.trim_suffix(".0")
    :padded => " {text}0 "
    :scientific => {
      digits = "{level.abs()}"
      sign = if level < 0 { "-" } else { "+" }
      "{sign}{digits[..1]}.{digits[1..]}0E{digits.size - 2}"
    }
  }
}

test "a bad line is reported, and no line is drawn over its second" with scenarios {
  (bad, problem) = each(
    (
      "2027-01-07T22:00:01Z,60.04",
      "expected a level in whole tenths of a decibel, from -999.9 to 999.9",
    ),
    ("2027-01-07T22:00:01.5Z,60", "expected a time in whole seconds, such as 2027-01-07T22:00:00Z"),
    ("2027-01-07T22:00:00Z,60", "the reading isn't later than the one at 2027-01-07T22:00:00Z"),
    ("2027-01-07T22:00:01Z", "expected TIME,LEVEL or TIME,tolerance,DB or TIME,heartbeat,DURATION"),
    (
      "2027-01-07T22:00:01Z,tolerance,-1",
      "expected a tolerance in whole tenths of a decibel, from 0 to 999.9",
    ),
    ("2027-01-07T22:00:01Z,tolerance,1.1", "a control can't loosen the tolerance past 1.0"),
  )
  input = """
    2027-01-07T22:00:00Z,60
    {bad}
    2027-01-07T22:00:02Z,60

    """
  with_tool(() => {
    encoded = run_command("encode", input: input)
    expect encoded.exit_code == 1 and encoded.stderr == "noise: line 2: {problem}\n"
    expect bodies(encoded.stdout) == """
      2027-01-07T22:00:00Z,60.0,start,first,1.0,300
      2027-01-07T22:00:02Z,60.0,start,gap:2,1.0,300

      """
  })
}

test "a bad line in a file of readings leaves a gap" with scenarios {
  with_tool(() => {
    write_file("readings.csv", hum(0, 0) + "junk\n" + hum(2, 3))
    encoded = run_command("encode readings.csv")
    expect encoded.exit_code == 1 and encoded.stderr.contains("line 2")
    expect encoded.stdout == """
      2027-01-07T22:00:00Z,60.0,start,first,1.0,300,e04994f7
      2027-01-07T22:00:02Z,60.0,start,gap:2,1.0,300,7180e228
      2027-01-07T22:00:03Z,60.0,end,line:1:60.0,1.0,300,9a130f83

      """
  })
}

test "a level that the input breaks off in is reported, and isn't sent" with scenarios {
  with_tool(() => {
    input = hum(0, 0) + "2027-01-07T22:00:01Z,8"  // That would have been 88.1.
    encoded = run_command("encode", input: input)
    expect bodies(encoded.stdout) == "2027-01-07T22:00:00Z,60.0,start,first,1.0,300\n"
    expect encoded.exit_code == 1
    expect encoded.stderr
      == "noise: line 2: the line has no ending, so its level may be cut short\n"
  })
}

test "wherever the input breaks off, the last reading is sent as it was measured, or reported" (
  level: units.Level,
  spelling: Spelling,
  has_cr: Bool,
) with scenarios {
  line = "2027-01-07T22:00:00Z,{spell(level, spelling)}{if has_cr { "\r" } else { "" }}\n"
  measured = "2027-01-07T22:00:00Z,{units.decibels_text(level)},start,first,1.0,300\n"
  with_tool(() => {
    for size in 1..=line.size {
      encoded = run_command("encode", input: line.bytes[..size])
      if encoded.exit_code == 0 or size == line.size {
        expect bodies(encoded.stdout) == measured and encoded.stderr == ""
      } else {
        expect encoded.exit_code == 1 and encoded.stdout == ""
        expect encoded.stderr.starts_with("noise: line 1: ")
      }
    }
  })
}

test "a last line that's plainly whole needs no ending" with scenarios {
  last = each(
    "2027-01-07T22:00:01Z,88.1",
    "2027-01-07T22:00:01Z,-10.0",
    "2027-01-07T22:00:01Z, 101.50",
    "2027-01-07T22:00:01Z,tolerance,1",
  )
  with_tool(() => {
    input = "2027-01-07T22:00:00Z,60\n{last}\n"
    encoded = run_command("encode", input: input.trim_end())
    expect encoded.exit_code == 0 and encoded == run_command("encode", input: input)
  })
}

test "a byte-order mark is ignored, even where two files were joined" with scenarios {
  with_tool(() => {
    joined = "\u{feff}time,level\r\n{ripple(0, 3)}\u{feff}{ripple(4, 6)}"
    expect run_command("encode", input: joined) == run_command("encode", input: ripple(0, 6))
  })
}

test "a leap second doesn't take the place of the second after it" with scenarios {
  input = """
    2016-12-31T23:59:59Z,60.0
    2016-12-31T23:59:60Z,60.0
    2017-01-01T00:00:00Z,99.0
    2017-01-01T00:00:01Z,60.0

    """
  series = """
    time,level,low,high
    2016-12-31T23:59:59Z,60.0,60.0,60.0
    2017-01-01T00:00:00Z,99.0,99.0,99.0
    2017-01-01T00:00:01Z,60.0,60.0,60.0

    """
  with_tool(() => {
    encoded = run_command("encode", input: input)
    expect run_command("decode --only series", input: encoded.stdout).stdout == series
    expect encoded.exit_code == 1
    expect encoded.stderr == "noise: line 2: the series has no place for a leap second\n"
  })
}

test "an untidy file loses just its leap second and its cut last line" with scenarios {
  input = [
    "\u{feff}time,level",
    "2016-12-31T23:59:58Z,60",
    "",
    " 2017-01-01T00:59:59+01:00 , 60.2 ",
    "2016-12-31T23:59:60Z,99.0",
    "2017-01-01T00:00:00Z,60.4",
    "2017-01-01T00:00:01Z,8",
  ].join("\r\n")
  stdout = """
    2016-12-31T23:59:58Z,60.0,start,first,1.0,300,a546b4b8
    2017-01-01T00:00:00Z,60.4,end,line:2:60.0,1.0,300,fae4f095

    """
  stderr = """
    noise: line 5: the series has no place for a leap second
    noise: line 7: the line has no ending, so its level may be cut short

    """
  with_tool(() => {
    expect run_command("encode", input: input) == CommandResult { exit_code: 1, stdout, stderr }
  })
}
