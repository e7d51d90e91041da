# Notes

## Open questions about the spec
None.

## What must always hold
1. With no losses, every second that was measured, and that messages don't dispute, is reconstructed within the tolerance then in force, in whole tenths of a decibel. If a run is cut off, that holds as far as its last message.
2. A reading above the event threshold is sent exactly, as soon as it's taken, and the series shows no loud event that didn't happen.
3. No line is drawn across a missing message. Whatever is lost, repeated or reordered, the bounds that are shown hold a reading that was taken at that second.
4. Each second of the report period is either in the series or in an unobserved period, and never in both. It's in just one row of `assess`, and is observed there just when `decode` gives it a level.
5. A monitor that's measuring never stays quiet for longer than the heartbeat in force, or than the one that its last message gave, even if a longer one has begun since. So steady noise never looks like silence. A reading that waits only counts once it's taken.
6. No message is wasted: each one is needed by the line, a loud reading, a sign of life, a change of tolerance, or the start or end of a run of readings.
7. Readings in order are all taken. One stray reading among them, dated more than a minute ahead of both its neighbors, changes no message. That has one limit. A stray confirms a reading that's waiting, so a control of either kind for the waiting second is late if it only comes after the stray. Without the stray, it would have counted for that reading.
8. No log is refused for what its messages say. A second is `conflict` just when messages dispute it, so never if no restart repeats a second or turns the clock back.
9. The Leq of the readings really taken at a row's observed seconds is from `low` to `high`, to a millionth of a decibel.
10. Whatever is lost, a stretch that kept its limit is never `over`, and no event is listed that didn't happen.
11. Each message gives the heartbeat in force at its reading. A heartbeat control never changes the tolerance that a reading gets, nor a tolerance control its heartbeat.
12. If a write fails, the command says so and exits with 101, whatever else it reported. Only a pipe that its reader closed ends it quietly instead, and a reset connection doesn't. Either way, `encode` handles no more lines, not even to report bad ones, so it never runs on without sending.
13. While its output can be written, an encoder that's stopped by SIGTERM or Ctrl-C sends the same messages as one whose input ended after the last whole line that it handled.
14. What stands beside a whole message in a line never costs that message, and a damaged one is never used.

## Other rules

### Input
- Times are whole seconds. In a control or an option, a leap second means the second after it.
- Levels run from -999.9 to 999.9 dB. A finer level than a tenth is refused, and not rounded.
- Blank lines, a byte-order mark at the start of any line, spaces around a reading's fields and the heading `time,level` are ignored.
- A last reading with no line ending is only taken if its level is written like `88.1`, with at least two digits before the point. Any other, such as `88` or `8.8`, may have been cut short, and is reported and skipped. A cut just before the exponent of `881.0e-1` isn't caught.
- A last control with no line ending is taken as it's written, though `1h` may be the start of `1h30m`. It can only affect a reading that's waiting.
- Of two controls of one kind for the same second, the one that comes later wins. A control that's dated no later than the last reading taken is reported as late, and counts from the next reading, unless one of its kind with a later time has begun.
- A misdated reading is reported with its own time, under the number of the line that settled it.

### Encoding
- Every point is a real reading, so its bounds have no width.
- A line's level is rounded to the nearest tenth, with a half rounding up, and the tolerance applies to the rounded level.
- No line is drawn over a second that the readings skip, and the readings on both sides are sent.
- A line also ends at a change of tolerance, so that it has just one, and where it would rise above the threshold at a quiet reading. A reading that equals the threshold is quiet.
- Signs of life are driven by the readings. A monitor whose meter has stopped looks `silent` until it measures again, and that period then shows as `unmeasured`.
- An older decoder calls a message damaged if its link names a level, so update decoders before monitors.

### Decoding
- A message with the right checksum that's spelled as no encoder would, such as with `60` for `60.0`, is only used if it has a line to itself.
- The period before a line is `lost` if the line names a level that no message at its start has.
- If a new run's first message is lost, the whole period since the old run's last message is `lost`, and not `restart`. So is the period before a first message that did arrive, if any message names a missing one that's dated in it. That needn't be the next message by date. A second that just one message speaks for goes by that message, and is never `restart`.
- The two messages that are named for a `conflict` period dispute its first second in the report. Their times may be the same.
- Two monitors' logs that are mixed take about as long to decode as one log of that size.

### Assessing
- Only the tables of `assess` give local times. All else is in UTC, including its complaints.
- Those tables fall back on UTC, with `+00:00`, if the zone's offset isn't whole minutes or the local year is outside 0 to 9999. A row's period still goes by the local clock.
- A stretch that runs past the years 0 to 9999 stops at the first or last second that RFC 3339 can write. Its row's `seconds` and `least` go by that shorter stretch.
- A zone's name has to be spelled as IANA does, capitals included. Old names such as `US/Eastern` work too.
- With `--by hour`, a change of just the zone's abbreviation doesn't split an hour's row, as a change of offset does.
- An event that's under way when the report period starts counts as beginning at its first second in the period.

### Ending
- A stopped encoder doesn't complain of the partial line that it leaves out. If it has a backlog, it leaves out whole lines too, from the first that it didn't handle.
- A blocked standard error costs a stopped encoder no message, but it may then take about 7 seconds to end.
- A second Ctrl-C ends an encoder that's still waiting for its output at once. If Ctrl-C was ignored when it started, as after a script's `&`, it's still ignored.
- SIGQUIT makes Stet's runtime print what the command was waiting for, before it ends by that signal.
- The program looks at /dev/stdout to tell a pipe from a socket. Where it can't, as on a Linux without /proc, a closed pipe counts as lost output too.
