# noise

`noise` is a command for a city's street noise monitors, which measure the sound level every second but can afford to send few messages. It turns the readings into occasional messages, and turns those back into levels that are within a promised error. It also tells steady noise from a monitor that has gone silent.

- `noise encode` runs at the monitor. It sends a reading only when a straight line would stray too far from the readings, when the reading is loud, or when a sign of life is due.
- `noise decode` rebuilds the level for each second from the messages, and lists the periods that nobody observed.
- `noise assess` works out the average level (Leq) for each day and night from the messages, judges it against limits, and lists the loud events.

## An example

Run these commands from the top of the checkout. The first one builds the program, which takes a minute or two.

    stet release -o out/noise

The sample has eight readings, each with its time and its level in decibels. Its first line is a control message, which tightens the tolerance from 1.0 dB to 0.5 dB at 22:00.

    $ cat sample/readings.csv
    2027-01-07T22:00:00Z,tolerance,0.5
    2027-01-07T21:59:55Z,60.0
    2027-01-07T21:59:56Z,60.9
    2027-01-07T21:59:57Z,60.2
    2027-01-07T21:59:58Z,88.1
    2027-01-07T21:59:59Z,61.0
    2027-01-07T22:00:00Z,60.4
    2027-01-07T22:00:01Z,60.7
    2027-01-07T22:00:02Z,60.1

Encoding them takes five messages.

    $ out/noise encode sample/readings.csv | tee out/sent.txt
    2027-01-07T21:59:55Z,60.0,start,first,1.0,300,829fea13
    2027-01-07T21:59:57Z,60.2,turn,line:2:60.0,1.0,300,40dce3ef
    2027-01-07T21:59:58Z,88.1,loud,line:1:60.2,1.0,300,6c5bbb13
    2027-01-07T21:59:59Z,61.0,control,line:1:88.1,1.0,300,29bd3a8a
    2027-01-07T22:00:02Z,60.1,end,line:3:61.0,0.5,300,7f08e8f5

Decoding gives each second a level, and the bounds that its reading was within. Here `sed` loses the second message on the way, and the report runs on to 22:10. No level is made up for the seconds that were lost, and the monitor is found to have gone silent.

    $ sed 2d out/sent.txt | out/noise decode --until 2027-01-07T22:10:00Z
    time,level,low,high
    2027-01-07T21:59:55Z,60.0,60.0,60.0
    2027-01-07T21:59:56Z,,,
    2027-01-07T21:59:58Z,88.1,88.1,88.1
    2027-01-07T21:59:59Z,61.0,61.0,61.0
    2027-01-07T22:00:00Z,60.7,60.2,61.2
    2027-01-07T22:00:01Z,60.4,59.9,60.9
    2027-01-07T22:00:02Z,60.1,60.1,60.1
    2027-01-07T22:00:03Z,,,

    first,last,seconds,cause
    2027-01-07T21:59:56Z,2027-01-07T21:59:57Z,2,lost
    2027-01-07T22:00:03Z,2027-01-07T22:10:00Z,598,silent

Assessing the messages gives a row to each day and night in Berlin, and lists the one loud event. Too little of the day was observed to judge it against its limit.

    $ out/noise assess out/sent.txt --zone Europe/Berlin --day-limit 65.0
    first,last,period,seconds,observed,leq,low,high,least,events,verdict
    2027-01-07T07:00:00+01:00,2027-01-07T22:59:59+01:00,day,57600,5,81.1,81.1,81.2,40.5,1,incomplete
    2027-01-07T23:00:00+01:00,2027-01-08T06:59:59+01:00,night,28800,3,60.4,60.0,60.8,20.2,0,

    first,last,seconds,peak,cut
    2027-01-07T22:59:58+01:00,2027-01-07T22:59:58+01:00,1,88.1,no

## What's proved, and what's only tested

Stet's compiler proves these promises for all readings and settings. [The last section](#the-proofs-in-detail) has the rest of what it proves.

- If none of a run's messages is lost, every second of the report that it measured gets a level, unless another run's messages dispute it. A run lasts from one start of the encoder to the next. If it was cut off, this holds as far as its last message.
- Whatever is lost, repeated or reordered, each level that's shown is within the tolerance in force of a reading that was taken at that second. Its bounds hold that reading, and are at most twice the tolerance apart.
- A reading above the threshold is sent as soon as the encoder takes it. If it's shown, it's exact, and no other level is shown above the threshold.
- Each second of a listed event had a reading above the level that was asked for.
- No line is drawn across a missing message.
- Steady noise isn't taken for silence. A monitor that has taken readings up to the end of the report, and whose latest message arrived, is never `silent`.

The last two need each run's readings to be dated after those of the run before. Nothing that's said about the real readings covers [an older encoder's messages](#limits). "Sent" and "printed" hold while the output can be written.

The proofs start once a line of input has been read, and stop where a message or a row is turned into text. These things are only tested:

- Reading and writing text: the options, splitting the input into lines, readings, controls, messages, checksums, and the text of each row. That includes skipping a reading that's cut short or is in a leap second, and reading and joining an older encoder's messages.
- The arithmetic of Leq, which uses floats. So it's only tested that the real Leq is from `low` to `high`, and that a stretch that kept its limit is never `over`.
- Looking up a zone's offsets, and writing local times.
- That every line of input is passed on, that `noise encode` treats them all as one run, and that it prints each message just once.
- That every whole message in a line is found, in time that's in proportion to the line's length.
- The wording of complaints, and every exit code but the one for lost output.
- What the built program does with real pipes, connections and signals. That includes printing without waiting for more input, ending quietly at a closed pipe, noticing a reset, and stopping cleanly and in time.
- The remedy for a log with wrong dates.

## Limits

- **Two monitors' logs that don't overlap pass for one.** Messages don't name their monitor, so keep each monitor's log apart. Logs that do overlap only show as conflicts.
- **Encoding the same readings again, with more after them, can make a `conflict`** if both runs' messages go into one log, even though they agree on every level.
- **A well-formed slip in a control isn't noticed.** With a heartbeat of `30d` for `30m`, a dead monitor isn't called `silent` for 30 days. A control that's dated years ahead is accepted, and does nothing.
- **A bare CR doesn't end a line.** Lines have to end in LF or CR LF. Otherwise nothing is sent or reported until the input ends, and memory grows meanwhile.
- **Some wrong dates get through.** They can displace good readings, even loud ones, and one message that's dated in the future hides a silence. See [A misdated reading](#a-misdated-reading).
- **A reading in a leap second is reported and skipped,** even if it's loud, since the series has no row for it.
- **The verdict `within` speaks only for the observed seconds.** Noise in the others may still have broken the limit, so losing one loud message can turn `over` into `within`.
- **An `--above` below the monitor's threshold may miss or split events,** since only readings above the threshold are sure to be sent exactly. Messages don't give the threshold, so there's no warning.
- **An older encoder's messages can mislead.** Their links read `line:2`, with no level. If a restart repeats a second and a message for it is lost, they can show a wrong level, or an event that didn't happen.

## Encoding

    noise encode [FILE] [--tolerance 1.0] [--threshold 85.0] [--heartbeat 5m]

It reads FILE or standard input, and prints each message as soon as it's decided. A reading is `TIME,LEVEL`, with an RFC 3339 time and a level in whole tenths of a decibel. A bad line is reported and skipped, and so is a reading that isn't later than the last one taken.

`--tolerance` is the most that a decoded level may be off by, and readings above `--threshold` are sent exactly. `--heartbeat` is the longest wait between messages.

A message gives its time, level, reason, link, tolerance, heartbeat in seconds, and a CRC-32 of what's before the last comma. The link `line:2:60.0` means that a line joins it to the message 2 seconds earlier, whose level was 60.0, `gap:2` that nothing was measured in between, and `first` that the encoder has just started. Older encoders wrote just `line:2`, which is still read.

### Controls

A control message is `TIME,tolerance,DB` or `TIME,heartbeat,DURATION`. It sets the tolerance or the heartbeat from TIME on, until another of its kind begins, and can come anywhere before the readings that it's for. A restart forgets the controls without a warning, so send them again.

A tolerance that's looser than `--tolerance` is refused. A DURATION is written as for `--heartbeat`, such as `45s` or `30m`. It may be longer or shorter than that option. A heartbeat control sends nothing itself, and doesn't end a line. Each message gives the heartbeat in force at its own reading.

A reading is sent as a sign of life once the last message is as old as the heartbeat in force, or as the heartbeat that it gave. So a shorter heartbeat counts at once. **A longer one may cost one more sign of life at the old pace,** since `decode` would otherwise call the monitor `silent`.

### A misdated reading

The input can't always tell a wrong date from an outage. So a reading that's more than 60 seconds later than the last one taken waits, even if it's loud, and nothing is sent yet. The next reading settles it:

- If that's later still, or the input ends first, the waiting reading is taken.
- If that's earlier, but later than the last one taken, the waiting reading is reported and skipped.

The new reading may then wait in turn. A line that's skipped settles nothing, and that includes a repeat of the waiting second. A control that comes meanwhile counts as if it came before the waiting reading.

**This can't catch** a run's first or last reading, a jump of 60 seconds or less, or a clock that stays wrong for two readings or more. Those are taken as dated, and any earlier readings that follow are reported and skipped, until the time catches up or the encoder is restarted.

### Mending a log with wrong dates

A `gap` conflicts with all else that's sent for the time that it spans. So whether the clock was behind or ahead, take these out of the log:

1. Every message with a wrong date.
2. **Any `gap` message that counts back to one of those, though its own date is right.** It's the next message of the same run.

Here a monitor restarted with its clock at 1970, for one reading. Both the third message and the fourth have to go:

    2027-01-07T22:00:00Z,60.0,start,first,1.0,300,e04994f7
    2027-01-07T22:00:03Z,60.0,end,line:3:60.0,1.0,300,7b7dcb2e
    1970-01-01T00:00:00Z,60.0,start,first,1.0,300,c3d8da79
    2027-01-07T22:00:10Z,60.0,start,gap:1799359210,1.0,300,f6b7fe7e
    2027-01-07T22:00:12Z,60.0,end,line:2:60.0,1.0,300,194fc723

That brings back the earlier levels. It costs the `gap` message's own reading, even if it's loud, and the line that starts from it, so 22:00:04 to 22:00:11 is then `lost`.

If the clock was ahead, restart the encoder too, since it skips the readings that are dated right. The `gap` is then among the misdated messages, and the new run's `first` stays. Here the second and third messages have to go:

    2027-01-07T22:00:00Z,60.0,start,first,1.0,300,e04994f7
    2072-01-07T22:00:01Z,60.0,start,gap:1420070401,1.0,300,4c357eb8
    2072-01-07T22:00:02Z,60.0,end,line:1:60.0,1.0,300,d886347c
    2027-01-07T22:00:10Z,60.0,start,first,1.0,300,e1fc69ea
    2027-01-07T22:00:12Z,60.0,end,line:2:60.0,1.0,300,194fc723

### Stopping

To stop the encoder, end its input, or send it SIGTERM or Ctrl-C. At either signal it stops reading, sends what it would if its input had ended after the last whole line that it handled, and then ends by that signal. A line that has only partly arrived is left out.

It waits about 5 seconds for an output that's blocked. Then it ends by the signal anyway, and says on standard error that the grace period ran out. A stack of calls follows that complaint, and shows where it was waiting. Ending so loses the last messages and may leave half of one, and so may any other signal.

## Decoding

    noise decode [FILE] [--from TIME] [--until TIME] [--only series|unobserved]

It takes one monitor's messages, in any order and with any repeats, and prints two CSV tables. The first is the series, and the second lists the unobserved periods.

In the series, each second's reading was from `low` to `high`. An unobserved period has one row with no levels in the series, so that a plot breaks there. **To see whether a monitor has gone silent, give `--until`.** Without it, the report ends at the latest message, since the decoder doesn't read the clock.

| Cause | Meaning |
|-|-|
| `lost` | A later message names one that didn't arrive, or arrived damaged. Or an older encoder's line starts at a second with two levels. Where `restart` fits too, it's `lost`. |
| `unmeasured` | The monitor says that it had no readings that it could use. |
| `restart` | The next message is the first of a new run of the encoder. The old run's last messages may have been lost. |
| `unheard` | It's before anything that the messages mention. |
| `pending` | It's after the last message, but no sign of life is due yet. The noise may just be steady. |
| `silent` | A sign of life is overdue, or there are no messages at all. If several share the latest second, the shortest heartbeat decides. |
| `conflict` | Messages dispute it, as when a restart turns the clock back or two monitors' logs are mixed. |

A message speaks for its own second, and for those between it and the message that its link names. Identical messages count once. A second that several speak for is exact if they're all dated that second with the same level, and otherwise it's a `conflict`. A line can still start from a disputed message. For each `conflict` period in the report, standard error names the times of two messages that conflict there, whichever tables are printed.

Every whole message is used, wherever it stands in a line, so a new run can be appended to a log that was cut in mid-line. Whole means written as an encoder writes it, with the right checksum. A line that isn't just one message is reported once, by its number, with how many of its messages were used if it had any.

## Assessing

    noise assess [FILE] [--from TIME] [--until TIME] [--zone UTC] [--by period|hour]
      [--day 7] [--night 23] [--day-limit DB] [--night-limit DB]
      [--coverage 90] [--above 85.0] [--only levels|events]

It reads a log as `decode` does, with the same report period and complaints, and prints two CSV tables. The first has the levels, and the second lists the events.

`--zone` is an IANA name. Times are local, with their offset, or in UTC where RFC 3339 can't write that. The zones' rules are built into the program, so rebuild it with a newer Stet if yours change.

### Levels

It's `day` from `--day` o'clock until just before `--night` o'clock, and otherwise `night`. Those are whole hours, with 1 ≤ day < night ≤ 24. A row is an unbroken stretch of day or of night, or with `--by hour`, one local hour at one offset. Each stretch that meets the report period has a row for the whole of it, in which seconds outside that period count as unobserved.

| Column | Meaning |
|-|-|
| `observed` | How many of the row's `seconds` have a level. |
| `leq` | 10·log10 of the mean of 10^(L/10) over those levels, to the nearest tenth. |
| `low`, `high` | The same for their bounds, rounded down and up. The Leq of the real readings at those seconds is from `low` to `high`. |
| `least` | Like `low`, but over all of the row's seconds, as if the unobserved ones had no sound. |
| `events` | How many events begin in the row. |

A figure within a millionth of a decibel of a tenth counts as that tenth. All four are empty if nothing was observed. The verdict is the first of these that fits, and is empty if the row's period has no limit:

1. `over`: `least` is above the limit, so nothing that was missed could have kept it.
2. `incomplete`: nothing was observed, or less than `--coverage` percent of the row.
3. `within`: `high` isn't above the limit.
4. `unsure`.

### Events

An event is an unbroken run of observed seconds whose low bounds are above `--above`. It's listed once, even if it crosses rows, and `peak` is its highest level. `cut` is `yes` if the second before or after it is unobserved or outside the report period.

## Exit codes, time and memory

The commands exit with 1 if they reported a bad line or a conflict and went on, and with 2 for a wrong option, unreadable input or an empty period. If their output can't be written, they say so and exit with 101, whatever else they reported, and even after a stop signal. `encode` does that at the first write that fails, without waiting for more input.

Only a closed pipe, as with `| head`, ends a command quietly, by SIGPIPE. **A connection that's reset gives 101, and so does a socket that its reader closed in the ordinary way.** That includes the sockets that some programs, such as ksh93 and Node, use in place of pipes. A write counts as done once the system has taken it, so a broken connection only shows at a later write, and not at all after the last one.

The encoder's memory doesn't grow with the readings, and it takes about 6 seconds for a year of them. The decoder holds every message, at about 250 bytes each. So does `assess`, which takes about a second for a year's log of a million messages. Its time grows with the observed seconds and the rows, and its memory with neither. A misdated message can call for 10,000 years of rows, which take about a minute by the hour.

## The proofs in detail

These add to [the promises above](#whats-proved-and-whats-only-tested), and have the same limits. src/promise.stet states the main ones.

**Encoding**
- Every reading that's later than the last one taken is taken, waits or is skipped, just as "A misdated reading" says.
- A stray reading between two that are in order, dated more than a minute ahead of both, changes no message. If a control comes between the stray and the next reading, that's only tested, and has one limit: the stray confirms a reading that's waiting, so a control for that reading is then late.
- A reading gets the tolerance of the control that began last, or `--tolerance` if none has begun. A control only counts if it came before the reading was taken.
- A reading gets its heartbeat in the same way, from the heartbeat controls or else `--heartbeat`, and each message gives its own reading's. Neither kind of control changes what the other sets.
- A tolerance control that's looser than `--tolerance` is refused, so no reading gets a looser one.
- A heartbeat control sends no message, and doesn't end a line.
- After each reading that's taken, the last message is younger than both the heartbeat in force and the one that it gave. The reasons `start` and `loud` come before `heartbeat`.
- No message is wasted: the reason that each one gives is true, and a run sends no second twice. That doesn't make them the fewest possible, since a line ends at the first reading that it can't reach.
- `noise encode` encodes with the options that it was given, prints the encoder's messages and no others, and sends the last reading when it stops reading, unless a write has failed. That SIGTERM and Ctrl-C stop it in that way is only tested.

**Decoding** a log with any restarts, and with any messages lost, repeated or reordered:
- A second is `conflict` just when messages dispute it. Neighboring seconds with the same cause make one period, and the two messages that are picked for a `conflict` do dispute it.
- Each unobserved period has the cause that the table above gives it. Nothing is `lost` if every message arrived, and a log of one run has no `restart`.
- If a sign of life is overdue at `--until`, all the time since the latest message is `silent`. The latest goes by date.
- Each second of the period is printed just once: with a level in the series, or in an unobserved period. No other second is printed. The series is in order, and has an empty row where each unobserved period begins.
- By default, the period is from the first second that a message mentions to the latest message. That takes in every reading of a finished run whose first and last messages arrived.
- A message that's taken from part of a line stands there just as an encoder writes it, checksum and all. That's checked for each one. That every such message is found is only tested.
- `noise decode` uses every message that it could read, and prints just the tables that were asked for, unless the input is unreadable or the period is empty.

**If each run's readings are dated after those of the run before,** the rules below hold too. A restart that repeats a second or turns the clock back breaks that, and so can a misdated reading that's taken.
- No second is `conflict`.
- The encoder took no reading in a period that's `unmeasured`. It may have reported and skipped some.

**Assessing,** given the offsets that the zone has:
- Each second of the report period is in just one row. The rows are in order, and each meets the period. That a row is just one whole day, night or local hour is only tested.
- A row's `observed` counts just its seconds that `decode` gives a level. Its figures are made from their levels and bounds, each taken once, and are empty just when there are none. The arithmetic of Leq is only tested.
- Each verdict follows from the row's figures, its coverage and its period's limit, as "Levels" says.
- The events are just the runs that "Events" describes, in order, with the right `peak` and `cut`. A row counts those that begin in it.
- `noise assess` reads a log and picks its period as `decode` does, goes by the options that it was given, and prints just the tables that were asked for.

**Lost output,** given that Stet's runtime reports each write that fails:
- `noise encode` only asks for more input once all of its messages so far have been written.
- Unless a write fails, each command has written all of its messages or tables by the time that it returns.
- If a write fails, the command complains and returns 101, whatever else it reported. The only exception is where the output was found to be a pipe, and the write failed because that was closed. That no signal takes the place of that code is only tested, and so is `--help`.

No index, sum or range check in this program's own code can fail, apart from the counts of input lines and of a row's observed seconds. That each Leq is a finite number is checked on every call.
