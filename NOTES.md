# Notes

## Open questions
- **Which network?** The spec names none. This is CAN, classic or FD, where a message's identifier
  is its priority.
- **Where does a counter wrap?** From 14 to 0 is a wrap for some counters and a loss for others, so
  each frame gives its counter's first and last values, and nothing is guessed.
- **A whole turn of a counter is lost.** It then goes up by one, just as if the sender had stalled.
  A normal wrap is never a loss, so this is reported as a stall.

## Rules that always hold
1. A delay is blamed on congestion only if the wire was busy while the message was due.
2. A sender isn't blamed for a delay if its message had to wait for the wire the whole time.
3. A counter wrapping around normally never counts as a loss.
4. Messages with no stable period are never called late.
5. A healthy run reports nothing.
6. A frame that's refused changes nothing.
