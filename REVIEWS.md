# Reviews

## 2027-01-07, at 415f12a

### Bugs, worst first

**1. After one failed write, a running encoder drops every later message, and says nothing.**

Input: eight loud readings. The output file is full during the first four, and has room again before the other four. A size limit stands in for a full disk:

    loud() { for s in "$@"; do echo "2027-01-07T22:00:0${s}Z,99.0"; done; }
    (loud 0 1 2 3; sleep 2; loud 4 5 6 7; sleep 3) |
      (trap '' XFSZ; exec prlimit --fsize=120:unlimited tmp/main encode >sent.txt 2>errors.txt) &
    sleep 1; prlimit --pid $! --fsize=unlimited
    sleep 3; kill -0 $! && wc -c sent.txt errors.txt

- Right answer: it exits with 101 when the write fails, as README.md says, so that it can be restarted. Or else it reports the loss and sends the last four, since a loud reading is sent as soon as it's taken (NOTES.md, rule 2).
- What it did: it kept running and taking readings, but wrote none of the last six messages, even once there was room. sent.txt stayed at 120 bytes, cut off in the third, and errors.txt stayed empty. It only complained and exited with 101 when its input ended, and a monitor's input doesn't end.

**2. Lost output isn't reported at all if the input had a bad line or a conflict.**

Input:

    printf 'junk\n2027-01-07T22:00:00Z,99.0\n' | tmp/main encode >/dev/full

- Right answer: exit code 101, as README.md says, and a complaint about the output. It gives both without the `junk` line.
- What it did: it complained only of line 1, and exited with 1, which README.md gives as "reported a bad line or a conflict and went on". So a script that accepts 1 takes empty or cut-off output for whole. `decode` and `assess` do the same with one damaged message in the log, and so did `decode` with a conflict.

### Known gaps, for the owner to decide

README.md or NOTES.md names each of these. I tried each, and the worst come first. Times with no date are on 2027-01-07.

1. **A monitor that starts with its clock at 1970 costs the log all its earlier levels.** Encode readings dated `1970-01-01T00:00:00Z`, `2027-03-01T00:00:00Z` and a second later. There's no complaint. Added to a log of 3 million good seconds, the messages turn all of those into `conflict`. README.md says to take out the misdated messages, but removing the 1970 one changes nothing. The `gap` message has to go, though its date is right. Should readings outrank a gap?
2. **A wrong date in the future hides a dead monitor.** A run whose last reading is dated 2072 exits with 0. All that's measured after the restart is `conflict`, and once the monitor dies it's `unmeasured`, and never `silent`, even with `--until`. If a run's first reading is dated 2072, the rest are reported and skipped, loud ones too. After a restart, a day without messages is then `restart`, with exit code 0.
3. **One lost message can turn `over` into `within`.** An hour at 50.0 dB with one second at 110.0 is `over` with `--by hour --day-limit 65`, at a Leq of 74.5. Without the `loud` message it's `within`, at 50.0, with 3599 of 3600 seconds observed. Should a row with `lost` seconds be `within`?
4. **A reading misdated by 60 seconds or less displaces good ones.** With 22:00:01 dated 22:01:00, the next 59 readings were reported and skipped, one of them 99.0 dB. After an outage, a stray also displaces a waiting reading: of 22:00:00, 23:00:00 (99.0 dB), 22:30:00 and 23:00:01, it's the loud one that's skipped.
5. **A restart forgets the controls, without a warning.** Controls for 0.2 dB and 10 s gave way to 1.0 dB and 300 s.
6. **SIGTERM sends no last message,** so up to a heartbeat of quiet readings is lost. A longer heartbeat makes that more.
7. **An older encoder's log can show an event that didn't happen.** One run's 99.0 at 22:00:00 and another's `line:4` to 50.0, whose own start was lost, give 86.8 dB at 22:00:01 and a two-second event, with exit code 0.
8. **A loud reading can be lost or made up at two edges.** One in a leap second is reported and skipped. A last line cut from `881.0e-1` to `881.0` is sent as 881.0 dB, with exit code 0.
9. **NOTES.md's two open questions are as it describes.** A longer heartbeat costs one more sign of life than the ticket's rule gives. A stray that confirms a waiting reading makes a control for that second late, so that message gave a heartbeat of 300, and not 2.

### Also tried, with nothing found

- The 23 cases in examples.jsonl and ticket.jsonl.
- 10,000 random logs against an independent model of the messages, the series and both tables of `assess`. They had both kinds of control, strays, restarts, losses, repeats and changes of the clocks. The only 71 that differed were all in Havana in March 2027.
- Every zone's offsets from 2024 to 2040, against IANA 2025b. Thirteen names differ, including Havana, and only from late 2026 on. I put that down to the program's newer rules (2026f), but had no copy of those to check.
- About 100 odd times, levels and durations, each as input and as an option. The years 0 and 9999, and a skipped day.
- Pipes that pause in mid-line, links, CRLF, a log that's cut short or given twice, a closed standard error, a line of 200 MB, and the program's output as its input.
- 3 million readings take a second or less in each command. Two mixed logs of them take 2 s, as do 100,000 controls in reverse order. Rows for 10,000 years take 29 s.
