# Notes

## Open questions about the spec
None.

## What must always hold
1. With no losses, every second that was measured, and that messages don't dispute, is reconstructed within the tolerance then in force, in whole tenths of a decibel. If a run is cut off, that holds as far as its last message.
2. A reading above the event threshold is sent exactly, as soon as it's taken, and the series shows no loud event that didn't happen.
3. No line is drawn across a missing message. Whatever is lost, repeated or reordered, the bounds that are shown hold a reading that was taken at that second.
4. Each second of the report period is either in the series or in an unobserved period, and never in both. It's in just one row of `assess`, and is observed there just when `decode` gives it a level.
5. A monitor that's measuring never stays quiet for longer than the heartbeat in force, or than the one that its last message gave, even if a longer one has begun since. So steady noise never looks like silence. A reading that waits only counts once it's taken.
6. No message is wasted: each one is needed by the line, a loud reading, a sign of life, a change of tolerance, or the start or end of a run of readings.
7. Readings in order are all taken. One stray reading among them, dated more than a minute ahead of both its neighbors, changes no message. That has one limit. A stray confirms a reading that's waiting, so a control of either kind for the waiting second is late if it only comes after the stray. Without the stray, it would have counted for that reading.
8. No log is refused for what its messages say. A second is `conflict` just when messages dispute it, so never if no restart repeats a second or turns the clock back.
9. The Leq of the readings really taken at a row's observed seconds is from `low` to `high`, to a millionth of a decibel.
10. Whatever is lost, a stretch that kept its limit is never `over`, and no event is listed that didn't happen.
11. Each message gives the heartbeat in force at its reading. A heartbeat control never changes the tolerance that a reading gets, nor a tolerance control its heartbeat.
12. If a write fails, the command says so and exits with 101, whatever else it reported. Only a pipe that its reader closed ends it quietly instead, and a reset connection doesn't. Either way, `encode` asks for no more input, so it never runs on without sending.
13. While its output can be written, an encoder that's stopped by SIGTERM or Ctrl-C sends the same messages as one whose input ended after the last whole line that it handled.
14. What stands beside a whole message in a line never costs that message, and a damaged one is never used.

## Other rules
- Times are whole seconds. Only the tables of `assess` give them in local time, and all else is in UTC, including its complaints. A reading in a leap second is reported and skipped, even if it's loud, since the series has no row for it. In a control or an option, a leap second means the second after it.
- Levels run from -999.9 to 999.9 dB. A finer level than a tenth is refused, and not rounded.
- A line's level is rounded to the nearest tenth, with a half rounding up, and the tolerance applies to the rounded level.
- No line is drawn over a second that the readings skip. It's listed as unobserved, and the readings on both sides are sent.
- A line's message names the level that it starts from, which rule 3 needs when a restart repeats a second. An older decoder calls these messages damaged, so update decoders before monitors. An older encoder's lines are joined by time alone, and are `lost` if they start at a second with two levels.
- Every point is a real reading, so its bounds have no width.
- A reading that equals the threshold isn't loud. A line also ends early if it would rise above the threshold at a quiet reading.
- A bad line of input is reported and skipped, so that it can't take a monitor off the air. So is a reading that isn't later than the last one taken.
- A misdated reading is reported with its own time, under the number of the line that settled it.
- A last reading with no line ending is only taken if its level is written like `88.1`, with at least two digits before the point. Any other, such as `88` or `8.8`, may have been cut short, and is reported and skipped. A cut just before the exponent of `881.0e-1` isn't caught.
- Blank lines, a byte-order mark at the start of any line, spaces around a reading's fields and the heading `time,level` are ignored.
- A control may only loosen the tolerance back to the one that the encoder was started with. A looser one is refused.
- A last control with no line ending is taken as it's written, though `1h` may be the start of `1h30m`. It can only affect a reading that's waiting.
- A change of tolerance ends the current line, so that each line has one tolerance.
- Of two controls of one kind for the same second, the one that comes later wins. A control that's dated no later than the last reading taken is reported as late, and counts from the next reading, unless one of its kind with a later time has begun.
- A restart forgets the controls. `--tolerance` and `--heartbeat` are then in force until the controls are sent again.
- A stopped encoder leaves out a partial line without a complaint. If it has a backlog, it leaves out whole lines too, from the first that it didn't handle.
- A blocked standard error costs a stopped encoder no message, but it may then take about 7 seconds to end.
- A second Ctrl-C ends an encoder that's still waiting for its output at once. If Ctrl-C was ignored when it started, as after a script's `&`, it's still ignored.
- The program looks at /dev/stdout to tell a pipe from a socket. Where it can't, as on a Linux without /proc, a closed pipe counts as lost output too.
- Once a write has failed, `encode` handles no more lines, so it doesn't report later bad ones.
- SIGQUIT makes Stet's runtime print what the command was waiting for, before it ends by that signal.
- A message with the right checksum that's spelled as no encoder would, such as with `60` for `60.0`, is only used if it has a line to itself.
- A report ends at the latest message, unless `--until` says otherwise. The decoder doesn't read the clock.
- Signs of life are driven by the readings. A monitor whose meter has stopped looks `silent` until it measures again, and that period then shows as `unmeasured`.
- If a new run's first message is lost, the whole period since the old run's last message is `lost`, and not `restart`. So is the period before a line that names a level that no message at its start has.
- A `gap` message disputes another run's readings in the time that it spans. So once a reading dated 2072 is sent, all that's measured after a restart is `conflict`, until that message is taken out of the log. After a reading dated 1970, the next message's `gap` does the same to all that was measured before.
- An unobserved period before a run's first message is `lost`, and not `restart`, if any message names a missing one that's dated in it. That needn't be the next message by date. A second that just one message speaks for goes by that message, and is never `restart`.
- Messages don't name their monitor, so two monitors' logs that are mixed only show as conflicts. They take about as long to decode as one log of that size.
- The two messages that are named for a `conflict` period dispute its first second in the report. Their times may be the same.
- `assess` writes a time in UTC, with `+00:00`, if the zone's offset isn't whole minutes or the local year is outside 0 to 9999. Its period still goes by the local clock.
- A stretch that runs past the years 0 to 9999 stops at the first or last second that RFC 3339 can write. Its row's `seconds` and `least` go by that shorter stretch.
- A zone's name has to be spelled as IANA does, capitals included. Old names such as `US/Eastern` work too.
- With `--by hour`, a change of offset in the middle of an hour splits that hour's row. A change of just the zone's abbreviation doesn't.
- An event that's under way when the report period starts counts as beginning at its first second in the period.
