# Reviews

## 2027-01-09, after "Change a declaration while the run goes on"
Everything was tried from C++, against the built library.
- 2,400 simulated runs of a 40-message car that sleeps, changes mode, does both, or ignores its new cycle
  times. None had a false timeout, wrong cycle or drift, and every ignored cycle time was reported.
- One message alone: changes between 14 cycle times, with and without jitter, short modes, short and
  repeated sleeps, and bursts.
- Up to 60,000 random runs of frames, declarations and clock calls, with extreme settings and times. None
  aborted or gave a malformed episode. Finishing with 2,047 silent messages and a full history took 2 s.

Below, the settings are the defaults at 500 kbit/s, and message 200 is alone on the wire, with classic
frames of 8 bytes. Its counter runs from 0 to 15, its timeout is three cycles, and it's first expected
from 0. Times are timestamps, and the run finishes 1 ms after the last frame.

### Bugs, worst first
**1. A sender that halves its cycle time as it was told to gets a wrong cycle, if its frames jitter.**
- Input: declare a cycle of 20 ms, and push frames every 20 ms from 20 to 2,000 ms. Declare 10 ms, expected
  from 2,000 ms. Push 6,000 frames at 2,011.5, 2,020, 2,031.5, 2,040 ms and so on.
- Right: no wrong cycle, and no period of 20 ms. It sends exactly 100 frames a second, and no gap is over
  11.5 ms. The same 6,000 frames, declared as 10 ms from the start, give no episode and no period.
- Seen: a wrong cycle at 3,000 ms, with a cycle of 10 ms and a period of 20 ms. A minute later the summary
  still gives 20 ms, and no episode says that the rate changed. It's the same with no counter.
- With random jitter of up to 2 ms, 90 runs of 100 had the wrong cycle. Going from 100 to 50 ms, 97 had it
  with up to 10 ms of jitter, and 27 with up to 7.5 ms.

**2. A sender that keeps to a declared mode of under 32 frames is blamed for lost or late frames.**
- Input: declare 100 ms, and push frames every 100 ms from 100 to 20,000 ms. Declare 1 s, expected from
  20 s, and push frames every second from 21 to 40 s. Declare 100 ms, expected from 40 s, and push 200
  frames every 100 ms from 40,100 ms.
- Right: drifts, or nothing. Each frame came exactly when it was declared to. README.md says that the change
  is a drift, and rule 5 of NOTES.md says that healthy senders are never blamed.
- Seen: with no counter, a loss of 180 frames, blamed on the sender. With one, a delay of 20 frames by
  900 ms, blamed on the sender. There's no drift. That's so for a mode of 1 to 31 frames, and 32 give two
  drifts. Finishing 5, 10 or 14 frames into the new mode blames the sender in the same way.

**3. A few planned sleeps give a drift to a sender whose period never changed.**
- Input: no counter. Declare 100 ms, and push frames every 100 ms from 100 to 20,000 ms. It then wakes at
  22,657, 26,147, 31,062 and 35,542 ms, and sends 15 frames exactly 100 ms apart each time. Before each
  sleep, declare it again, expected from when it wakes.
- Right: a restart or a loss for each sleep, and a period of 100 ms. No two frames were any closer than that.
- Seen: those four episodes, and a drift from 100 to 99.524 ms. The summary gives 99.545 ms.
- With 200 random sleeps of 5 to 10 s, 235 runs of 300 had a drift. With a counter that begins again at
  each waking, 2 of 50 did. Staying awake for 25 frames or more gave none.

**4. A planned sleep of under 32 periods is a delay by the sender, if the counter carries on.**
- Input: declare 1 s, and push frames every second from 1 to 40 s. Declare it again, expected from 45 s, and
  push 100 frames every second from 45.5 s, with no break in the counter.
- Right: README.md says that a sleep is "a restart or a loss when it wakes".
- Seen: neither, but 32 frames late by up to 4.5 s, blamed on the sender. A 100 ms message that sleeps for
  2 s gets the same. The ticket keeps waking as it was, and NOTES.md gives that rule for a stall, so it may be
  README.md that's wrong.

### For the owner to decide
These follow the rules in NOTES.md or README.md, but could mislead someone.
- **Congestion is blamed on a wire with no other message.** An event-driven message sends 100 frames 0.24 ms
  apart, is idle for 30 ms, skips one counter value and sends 100 more. That's a loss by congestion. If its
  counter goes from 9 back to 0 within a burst, that's 6 frames lost by congestion, and no restart.
- **An outage disappears if the message comes back slower.** An undeclared 10 ms message is silent for 3 s,
  and comes back at 100 ms with no counter, or no break in it. The only episode is a drift, which starts
  after the silence.
- **Regular sleeps can become the period.** A 100 ms message that's woken by plan every 10 s, for one frame,
  gets a wrong cycle and a drift, each with a period of 10 s.
- **Declaring a message as event-driven drops its latest faults.** With no counter, a frame that's missing
  10 frames before the declaration is only part of the irregular episode. Finishing there reports the loss.
- **Finishing during a planned sleep blames the sender.** A 10 ms message that sleeps from 1 s, and is expected
  from 7 s, has lost 398 frames if the run finishes at 5 s.
- **A frozen counter is never reported.** 500 frames in a row with the same value give no episode.

## 2027-01-09, second review: drift, counters and faults that meet
The last review looked at declarations, so this one mostly left them out. Everything was tried from C++.
- 16,800 runs of one message with one fault, or two that are 1 to 140 frames apart. Also random and regular
  losses, extra and repeated frames, creeping periods, outages of up to an hour, and counters of 8 and 16 bits.
- 25,000 runs of a 40-message car with at most one fault, on a fuller wire, with FD, with rough timestamps
  and with other tolerances. Short losses were counted rightly, and every sender that died was reported.
- 16 readers at once, one reader handed between threads, and 300,000 that were made and dropped. No answer
  changed, and memory didn't grow.

Below, the settings are the defaults at 500 kbit/s, and frames are classic, with 8 bytes. Message 200 is
undeclared and alone on the wire, with a counter from 0 to 15, unless a case says otherwise. Times are
timestamps, and the run finishes 1 ms after the last frame.

### Bugs, worst first
**1. A sender that drifts, with jitter inside the tolerance, can lose its period for good. Its later faults
are then missed.**
- Input: 1,000 frames every 10 ms from 10 ms, and then 29,000 every 10.1 ms. Add 0.6 ms to the first frame's
  time, and to every other one after it.
- Right: a drift, and a period of 10.1 ms. The change is five times `drift_ppm`, and every frame is within 6%
  of the new schedule. With 10.1 ms from the start, the same jitter gives that period and no episode.
- Seen: an irregular episode that ends at 11 s, no drift, and still no period five minutes later. If frame
  20,000 is 5 ms late, or 20 frames go missing with no counter, nothing is reported. With 10.1 ms from the
  start, both are. Nor is it reported if the sender then dies.
- With random jitter of up to 0.8 ms and a change to 10.05 ms, 41 runs of 100 had up to 8 irregular episodes,
  though they got a period back. None had a drift. With 10.05 ms from the start, none was irregular.

**2. With no counter, such a sender can be blamed for losing frames that all came.**
- Input: no counter. 1,000 frames every 10 ms from 10 ms, and then 5,000 every 10.1 ms. Add 0.5, 0.25 and 0 ms
  to their times, in turn.
- Right: a drift, and no loss. No gap is over 10.6 ms, and NOTES.md says that a loss takes an empty period.
  With 10.1 ms from the start there's no episode.
- Seen: 51 losses blamed on the sender, about one a second, the first from 10,686.6 to 10,697.2 ms. There's no
  drift, and the run ends with an irregular episode.
- On the half-full `car` of bench.hpp, with timestamps rounded to 1 ms and that `timestamp_error`, a sender
  with no counter that slowed by 2% was blamed for a loss in at least 24 runs of 100.

**3. A sender whose clock slows by 0.1% is called late, if it slides through other traffic.**
- Input: each frame takes 0.25 ms, and the most urgent one that's queued goes next. Message 100 has no counter,
  and queues 8 frames at once every 10 ms from 10.25 ms. Message 200 is queued every 10 ms from 10 to 3,000 ms,
  and then every 10.01 ms, for 1,000 frames in all.
- Right: only the delay by congestion, of the 100 or so frames that waited for over 1 ms. NOTES.md says that a
  sender is late only if it slips by more than the tolerance in one frame, and this one slips by 0.01 ms. With
  10.01 ms from the start, the only episode is a delay of 97 frames by congestion.
- Seen: 203 frames late by congestion, and then 32 late by up to 2.4 ms, blamed on the sender, from 5,280 ms.
  It's the same with no counter, and 0.05% does it too.
- When every clock of `car` slowed by 0.1% at 10 s, a sender was blamed for a delay in 7 runs of 50, each of
  40 s. With 0.5% it was 10 runs, and with no change it was none.

**4. A counter that begins again at 1 can be a loss of more frames than the wire could carry.**
- Input: frames every 10 ms, with a counter from 0 to 65,535. It counts from 1 to 49,152, and then from 1
  again. That's a sender that adds one before it sends, or whose first frame was missed.
- Right: a restart. NOTES.md says so of a jump that goes backward and doesn't agree with the time. Going back
  to 1 from 24,576 is one.
- Seen: 16,384 frames lost by the sender within 10 ms, when the wire carries 45 at most. An event-driven
  message gets the same loss after 3 s of silence. With 8 bits, going from 200 to 1 is a loss of 56.

**5. A counter makes the count of a long loss wrong.**
- Input: frames every 10 ms from 10 ms to 10 s. The next 360,001 are lost, which is an hour, and 500 more
  come exactly on the schedule, with the counter having run on.
- Right: 360,001 lost. The timing and the counter both agree with that, and with no counter it's the answer.
- Seen: 359,985, marked as counted. With up to 0.5 ms of jitter, ten minutes were short by as many as 96.

### For the owner to decide
These follow the rules in NOTES.md, but could mislead someone.
- **A little jitter hides a drift for good.** A 10 ms message changes to 10.03 ms, which is 3,000 ppm against a
  limit of 2,000, and every other frame is 0.2 ms later. Its summary gives 10.030 ms, but there's no episode.
- **A sender that's lossy from the start looks faultless.** With no counter, a 10 ms message that loses every
  20th frame never gets a period. It has no episode in a minute, even if it's declared with a 30 ms timeout.
- **One wrong counter value is two faults.** 3, 7, 5 in place of 3, 4, 5, in frames that are all on time, is a
  loss of 3 frames and a restart.
- **A long outage with no counter is mostly a restart,** even if the sender kept its schedule. Ten minutes of a
  10 ms message, with up to 0.5 ms of jitter, were a restart in 78 runs of 100, which counts no lost frames.
