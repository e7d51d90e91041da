# Reviews

Each review describes the commit that it names. Since then, the first one's two bugs and its gap 6 have been fixed, and so have the second one's gaps 2 and 5. README.md has a remedy that works for the first one's gap 1, and the owner has settled its gap 9. The other gaps stay as limits.

## 2027-01-07, at 415f12a

### Bugs, worst first

**1. After one failed write, a running encoder drops every later message, and says nothing.**

Input: eight loud readings. The output file is full during the first four, and has room again before the other four. A size limit stands in for a full disk:

    loud() { for s in "$@"; do echo "2027-01-07T22:00:0${s}Z,99.0"; done; }
    (loud 0 1 2 3; sleep 2; loud 4 5 6 7; sleep 3) |
      (trap '' XFSZ; exec prlimit --fsize=120:unlimited tmp/main encode >sent.txt 2>errors.txt) &
    sleep 1; prlimit --pid $! --fsize=unlimited
    sleep 3; kill -0 $! && wc -c sent.txt errors.txt

- Right answer: it exits with 101 when the write fails, as README.md says, so that it can be restarted. Or else it reports the loss and sends the last four, since a loud reading is sent as soon as it's taken (NOTES.md, rule 2).
- What it did: it kept running and taking readings, but wrote none of the last six messages, even once there was room. sent.txt stayed at 120 bytes, cut off in the third, and errors.txt stayed empty. It only complained and exited with 101 when its input ended, and a monitor's input doesn't end.

**2. Lost output isn't reported at all if the input had a bad line or a conflict.**

Input:

    printf 'junk\n2027-01-07T22:00:00Z,99.0\n' | tmp/main encode >/dev/full

- Right answer: exit code 101, as README.md says, and a complaint about the output. It gives both without the `junk` line.
- What it did: it complained only of line 1, and exited with 1, which README.md gives as "reported a bad line or a conflict and went on". So a script that accepts 1 takes empty or cut-off output for whole. `decode` and `assess` do the same with one damaged message in the log, and so did `decode` with a conflict.

### Known gaps, for the owner to decide

README.md or NOTES.md names each of these. I tried each, and the worst come first. Times with no date are on 2027-01-07.

1. **A monitor that starts with its clock at 1970 costs the log all its earlier levels.** Encode readings dated `1970-01-01T00:00:00Z`, `2027-03-01T00:00:00Z` and a second later. There's no complaint. Added to a log of 3 million good seconds, the messages turn all of those into `conflict`. README.md says to take out the misdated messages, but removing the 1970 one changes nothing. The `gap` message has to go, though its date is right. Should readings outrank a gap?
2. **A wrong date in the future hides a dead monitor.** A run whose last reading is dated 2072 exits with 0. All that's measured after the restart is `conflict`, and once the monitor dies it's `unmeasured`, and never `silent`, even with `--until`. If a run's first reading is dated 2072, the rest are reported and skipped, loud ones too. After a restart, a day without messages is then `restart`, with exit code 0.
3. **One lost message can turn `over` into `within`.** An hour at 50.0 dB with one second at 110.0 is `over` with `--by hour --day-limit 65`, at a Leq of 74.5. Without the `loud` message it's `within`, at 50.0, with 3599 of 3600 seconds observed. Should a row with `lost` seconds be `within`?
4. **A reading misdated by 60 seconds or less displaces good ones.** With 22:00:01 dated 22:01:00, the next 59 readings were reported and skipped, one of them 99.0 dB. After an outage, a stray also displaces a waiting reading: of 22:00:00, 23:00:00 (99.0 dB), 22:30:00 and 23:00:01, it's the loud one that's skipped.
5. **A restart forgets the controls, without a warning.** Controls for 0.2 dB and 10 s gave way to 1.0 dB and 300 s.
6. **SIGTERM sends no last message,** so up to a heartbeat of quiet readings is lost. A longer heartbeat makes that more.
7. **An older encoder's log can show an event that didn't happen.** One run's 99.0 at 22:00:00 and another's `line:4` to 50.0, whose own start was lost, give 86.8 dB at 22:00:01 and a two-second event, with exit code 0.
8. **A loud reading can be lost or made up at two edges.** One in a leap second is reported and skipped. A last line cut from `881.0e-1` to `881.0` is sent as 881.0 dB, with exit code 0.
9. **NOTES.md's two open questions are as it describes.** A longer heartbeat costs one more sign of life than the ticket's rule gives. A stray that confirms a waiting reading makes a control for that second late, so that message gave a heartbeat of 300, and not 2.

### Also tried, with nothing found

- The 23 cases in examples.jsonl and ticket.jsonl.
- 10,000 random logs against an independent model of the messages, the series and both tables of `assess`. They had both kinds of control, strays, restarts, losses, repeats and changes of the clocks. The only 71 that differed were all in Havana in March 2027.
- Every zone's offsets from 2024 to 2040, against IANA 2025b. Thirteen names differ, including Havana, and only from late 2026 on. I put that down to the program's newer rules (2026f), but had no copy of those to check.
- About 100 odd times, levels and durations, each as input and as an option. The years 0 and 9999, and a skipped day.
- Pipes that pause in mid-line, links, CRLF, a log that's cut short or given twice, a closed standard error, a line of 200 MB, and the program's output as its input.
- 3 million readings take a second or less in each command. Two mixed logs of them take 2 s, as do 100,000 controls in reverse order. Rows for 10,000 years take 29 s.

## 2027-01-08, at b27f7ca

**No new bug.** I looked where the review above didn't. The code hasn't changed since, so its two bugs are still open.

### More known gaps, for the owner to decide

README.md or NOTES.md names or implies each of these, and the list above leaves them out. I tried each, and the worst come first. Times are on 2027-01-07.

1. **A monitor with a raised threshold loses events under the default `--above`, without a warning.** With `encode --threshold 90`, 90 seconds at 85.8 dB between readings of 84.9 give no event. An hour at 85.8 gives 13 events of one second each, 12 of them with `cut` as `no`. Both exit with 0. Messages don't give the threshold, so nothing in the log shows it. Should they?
2. **A loud reading that's waiting is lost if the encoder is stopped.** After readings up to 22:01:39, one of 110.0 dB at 22:03:20 and then SIGTERM, only the run's first message was sent. So gap 6 above isn't only about quiet readings. The 99 quiet ones weren't sent either, though the later reading showed that their line had ended.
3. **A slip in a control isn't noticed.** With `heartbeat,30d` for `30m`, two hours of steady readings and then SIGTERM sent one message, and the dead monitor was still `pending` on 1 February. A tolerance control dated 2072 was accepted with exit code 0, and did nothing.
4. **Two monitors' logs that don't overlap pass for one.** Half an hour at 50.0 dB from one, and the next half hour at 80.0 from another, make one fully observed hour that's `over` a limit of 65, with exit code 0.
5. **A log that's cut in mid-line also costs the next run's first message.** Appending with `>>` joins the two in one line, which is reported as damaged. That message was whole, and was a reading of 120.0 dB, but no event was listed. SIGTERM left such a cut in 1 of 40 tries, while the encoder was busy with a large file.
6. **Encoding the same readings again, with more after them, makes a conflict.** With `--heartbeat 30m`, the messages for 1,700 steady readings and those for the same ones and 1,900 more gave 1,699 seconds of `conflict`, though the runs agree on every level.

### Worth knowing, but not bugs

- Readings that end in a bare CR, as some serial meters write them, are one endless line. Nothing is sent or reported until the input ends, and memory grows meanwhile: 383 MB for 200 MB without a line feed.
- Controls in reverse order take quadratic time: about 45 s for 400,000. A million in order take a second. I can't see a real source for that many.

### Also tried, with nothing found

- Non-blocking pipes in both directions, a FIFO or a terminal as FILE, a hang-up or a socket reset in mid-stream, stopping and continuing, and `nohup`. A standard error that's full, broken or joined to the output. A closed or read-only output gives 101.
- A file that's read while it's written a byte at a time, two encoders appending to one log, and an encoder appending to its own input.
- About 45 command lines, with repeated, empty and misspelled options, times with no offset, and file names that aren't UTF-8. Leap seconds in six spellings, and fields of 10 MB.
- 3,000 random runs with no heartbeat control, on the build from before that ticket (b258bc5), today's build and the release. All three gave the same messages and tables.
- The same logs with bytes flipped, cut, inserted and copied. Every bound held its reading, no damage passed with exit code 0, and `--from` with `--until` gave just that part of the whole series. Forged messages with good checksums and extreme values caused no panic.
- Leq that falls exactly on a tenth, for an hour or a tenth of an hour at each level from 0.0 to 140.0 dB.
- A million messages reversed, shuffled, halved or all the same. Each took under a second, and about 200 MB at most.
- Day and night rows in 598 zones against IANA 2025b, for 1970 to 2023, 2026 to 2028, and samples up to 9998. Beyond the thirteen names above, Chisinau differs from 2022 on, when it changes its clocks with Bucharest, and so do Bogota, Tehran and Tijuana before 1993. Havana skips just the winter of 2026–27. These look like changes to the rules and not slips, but I had no copy of 2026f either.
