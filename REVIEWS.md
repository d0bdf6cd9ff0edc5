# Reviews

## 2027-01-09, after "Change a declaration while the run goes on"
Everything was tried from C++, against the built library.
- 2,400 simulated runs of a 40-message car that sleeps, changes mode, does both, or ignores its new cycle
  times. None had a false timeout, wrong cycle or drift, and every ignored cycle time was reported.
- One message alone: changes between 14 cycle times, with and without jitter, short modes, short and
  repeated sleeps, and bursts.
- Up to 60,000 random runs of frames, declarations and clock calls, with extreme settings and times. None
  aborted or gave a malformed episode. Finishing with 2,047 silent messages and a full history took 2 s.

Below, the settings are the defaults at 500 kbit/s, and message 200 is alone on the wire, with classic
frames of 8 bytes. Its counter runs from 0 to 15, its timeout is three cycles, and it's first expected
from 0. Times are timestamps, and the run finishes 1 ms after the last frame.

### Bugs, worst first
**1. A sender that halves its cycle time as it was told to gets a wrong cycle, if its frames jitter.**
- Input: declare a cycle of 20 ms, and push frames every 20 ms from 20 to 2,000 ms. Declare 10 ms, expected
  from 2,000 ms. Push 6,000 frames at 2,011.5, 2,020, 2,031.5, 2,040 ms and so on.
- Right: no wrong cycle, and no period of 20 ms. It sends exactly 100 frames a second, and no gap is over
  11.5 ms. The same 6,000 frames, declared as 10 ms from the start, give no episode and no period.
- Seen: a wrong cycle at 3,000 ms, with a cycle of 10 ms and a period of 20 ms. A minute later the summary
  still gives 20 ms, and no episode says that the rate changed. It's the same with no counter.
- With random jitter of up to 2 ms, 90 runs of 100 had the wrong cycle. Going from 100 to 50 ms, 97 had it
  with up to 10 ms of jitter, and 27 with up to 7.5 ms.

**2. A sender that keeps to a declared mode of under 32 frames is blamed for lost or late frames.**
- Input: declare 100 ms, and push frames every 100 ms from 100 to 20,000 ms. Declare 1 s, expected from
  20 s, and push frames every second from 21 to 40 s. Declare 100 ms, expected from 40 s, and push 200
  frames every 100 ms from 40,100 ms.
- Right: drifts, or nothing. Each frame came exactly when it was declared to. README.md says that the change
  is a drift, and rule 5 of NOTES.md says that healthy senders are never blamed.
- Seen: with no counter, a loss of 180 frames, blamed on the sender. With one, a delay of 20 frames by
  900 ms, blamed on the sender. There's no drift. That's so for a mode of 1 to 31 frames, and 32 give two
  drifts. Finishing 5, 10 or 14 frames into the new mode blames the sender in the same way.

**3. A few planned sleeps give a drift to a sender whose period never changed.**
- Input: no counter. Declare 100 ms, and push frames every 100 ms from 100 to 20,000 ms. It then wakes at
  22,657, 26,147, 31,062 and 35,542 ms, and sends 15 frames exactly 100 ms apart each time. Before each
  sleep, declare it again, expected from when it wakes.
- Right: a restart or a loss for each sleep, and a period of 100 ms. No two frames were any closer than that.
- Seen: those four episodes, and a drift from 100 to 99.524 ms. The summary gives 99.545 ms.
- With 200 random sleeps of 5 to 10 s, 235 runs of 300 had a drift. With a counter that begins again at
  each waking, 2 of 50 did. Staying awake for 25 frames or more gave none.

**4. A planned sleep of under 32 periods is a delay by the sender, if the counter carries on.**
- Input: declare 1 s, and push frames every second from 1 to 40 s. Declare it again, expected from 45 s, and
  push 100 frames every second from 45.5 s, with no break in the counter.
- Right: README.md says that a sleep is "a restart or a loss when it wakes".
- Seen: neither, but 32 frames late by up to 4.5 s, blamed on the sender. A 100 ms message that sleeps for
  2 s gets the same. The ticket keeps waking as it was, and NOTES.md gives that rule for a stall, so it may be
  README.md that's wrong.

### For the owner to decide
These follow the rules in NOTES.md or README.md, but could mislead someone.
- **Congestion is blamed on a wire with no other message.** An event-driven message sends 100 frames 0.24 ms
  apart, is idle for 30 ms, skips one counter value and sends 100 more. That's a loss by congestion. If its
  counter goes from 9 back to 0 within a burst, that's 6 frames lost by congestion, and no restart.
- **An outage disappears if the message comes back slower.** An undeclared 10 ms message is silent for 3 s,
  and comes back at 100 ms with no counter, or no break in it. The only episode is a drift, which starts
  after the silence.
- **Regular sleeps can become the period.** A 100 ms message that's woken by plan every 10 s, for one frame,
  gets a wrong cycle and a drift, each with a period of 10 s.
- **Declaring a message as event-driven drops its latest faults.** With no counter, a frame that's missing
  10 frames before the declaration is only part of the irregular episode. Finishing there reports the loss.
- **Finishing during a planned sleep blames the sender.** A 10 ms message that sleeps from 1 s, and is expected
  from 7 s, has lost 398 frames if the run finishes at 5 s.
- **A frozen counter is never reported.** 500 frames in a row with the same value give no episode.
