# Notes

## Open questions about the spec
- **What if the readings skip a second?** No line is drawn over it, and it's listed as unobserved. The readings on both sides are sent, so a meter that often skips costs many messages.
- **May a control message loosen the tolerance?** Only back to the one that the encoder was started with, which stays a promise. A looser one is refused.
- **Does a change of tolerance count as a reason to send?** Yes. It ends the current line, so that each line has one tolerance, and a lost message can't leave the decoder with the wrong one.
- **When does a report end?** At the last message received, unless `--until` says otherwise. The decoder doesn't read the clock, so it only judges silence after the last message when it's given `--until`.

## What must always hold
1. With no losses, every second that was measured is reconstructed within the tolerance then in force, in whole tenths of a decibel.
2. A reading above the event threshold is sent exactly, at once, and the series shows no loud event that didn't happen.
3. No line is drawn across a missing message. Whatever is lost, repeated or reordered, the bounds that are shown hold the true reading.
4. Every second of a report is either in the series or in an unobserved period, and never in both.
5. A monitor that's measuring never stays quiet for longer than its heartbeat, so steady noise never looks like silence.
6. No message is wasted: each one is needed by the line, a loud reading, a sign of life, a change of tolerance, or the start or end of a run of readings.
