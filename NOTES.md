# Notes

## Rules that always hold
1. A delay or a timeout is blamed on congestion only if the wire was busy while the message was due.
2. A sender isn't blamed for a delay if its message had to wait for the wire the whole time.
3. A counter wrapping around normally never counts as a loss.
4. Messages with no stable period are never called late. README.md says how often luck gives one a period.
5. Healthy senders are never blamed, however busy the wire is.
6. A call that's refused changes nothing.
7. A message never loses its period without an episode that says so.
8. From the time that its latest declaration expects it, a cyclic message is never away for longer than
   its timeout without an episode that says so, allowing for timestamps and an unfinished frame.
9. An event-driven message never has a period.
10. At the default tolerance, a sender whose period changes by up to 2%, with up to 5% jitter, isn't blamed
    for a delay or a loss.
11. A lone message that settles on a steady period gets it, as it would have from the start.
12. Obeying a new cycle time, or sleeping by plan through a whole period, doesn't make a sender late.

## Other rules
These are the ones that neither SPEC.md nor README.md gives. The owner has accepted each known limit.

### The wire and the episodes
- A message's identifier is its priority.
- Two frames may have the same timestamp if `timestamp_error` is at least as long as the second.
- Only a delay or a loss counts `frames`.
- A gap between frames counts as busy, and a frame isn't late, if stuff bits and `timestamp_error` could
  account for it. A sender is only blamed if the error in the learned schedule can't either.

Known limits:
- If traffic began so near a deadline that stuff bits and `timestamp_error` hide which came first, rules
  1 and 2 can't both be sure, and it's called congestion. A schedule that runs early can also make a
  short wait count as a delay by congestion, mostly when the tolerance is small beside those errors.

### Having a period, and losing it
- A period is stable if three quarters of 32 frames were on time or waiting for the wire, and half of
  them waited for less than half a period, counting what stuff bits and `timestamp_error` could hide.
  Those first frames aren't judged for timing.
- A frame that's only on time by the error in the schedule hasn't kept it, unless 8 of the last 32 frames
  may have waited for 2.5 tolerances or a quarter of a period.
- Once a frame leaves the schedule, what the timing alone shows is in doubt. It's held back until the
  message shows that it still has a period, which usually takes 16 frames.
- A message loses its period if, 96 frames after it left its schedule, it has kept it for under half
  of its last 32 and has no new one. So 80 unevenly late frames are a delay, and 81 are irregular.
- What was in doubt is dropped if the period is lost or has changed. But a silence is still reported, as an
  episode by itself, if the message had a period when it began, and it lasts for 32 of those periods and 32
  of the usual gaps between the message's latest frames.
- An irregular episode is ready at once, and names no cause. It runs from when the first frame that left the
  schedule was due, to the frame at which the period was given up. If a rush of frames loses the period
  before the first of them was due, it begins where it ends.
- When a run ends, a message that has just left its schedule is reported if it kept it for half of
  its last 32 frames, or if its last 16 or 32 have a stable period. Otherwise it loses its period, unless
  it has fallen into a long silence, which is then the only episode.

Known limits:
- A message that turns irregular in a run's last 20 frames or so is called late, since it looks just
  like a late sender. If none of those frames is on time, the limit is 16.
- Once a message has lost its period, its silence isn't an episode, unless it's cyclic and times out.
- A healthy sender may rarely get an irregular episode, as when long waits have stretched its period.
- With no counter, a sender that loses frames all along, such as every 20th, gets no period and no episode.

### Delays and sliding
- A sender is late only if it slips by more than the tolerance in one frame, beyond what it may have slid
  unseen. It stays late until a frame is on time. If that first slip is spared, so are the late frames after it.
- A sender is never taken to have slid past when its frame started.
- A schedule that slips for good gives one delay, of about 32 frames, and is then relearned.
- Early and extra frames aren't reported. After one, the sender isn't called late until it has kept
  its schedule again.

Known limits:
- A wait that a message always has isn't a delay. A message is due at the earliest that it has lately
  been sent, so one that's always fifth in its controller's queue isn't late. A wait that builds up
  over hundreds of frames can become normal in the same way.
- A sender that slides late and recovers isn't reported. One that slips by 9% of its period in each
  frame, until it's 80% late, gives no episode.

### Losses and restarts
- Each frame gives its counter's first and last values, and nothing is guessed. A counter that repeats its
  value or changes its range is ignored for that frame.
- A counter's jump is a loss if it agrees with the time that has passed. Otherwise it's a restart if
  it goes to the first value or backward, or follows two or more empty periods, and else a loss. It's
  no restart if congestion could have cost that many frames.
- With no counter, an empty period is a loss, unless a sliding sender could have left that gap. Two or
  more, and then a frame that's off the schedule, are a restart.
- A stall of 32 periods or more, with no break in the counter, is a restart and not a delay.
- A loss is blamed on congestion if each missing frame may have been due while the message was being
  kept off the wire, and a frame on one side of it had to wait. With no period, it's enough that the frames on
  either side may have waited for long enough. Otherwise its cause is `sender`, which takes in a frame that
  the interface missed.
- A silence at the end of a run leaves out the time that one more frame, of the longest kind, could
  still have been on the wire.

Known limits:
- A counter goes up by one if exactly a whole turn is lost, or if the sender restarts just as it would
  have wrapped. By rule 3, these are reported as a stall.
- A healthy controller that drops a whole turn of its counter in each long wait can be blamed for a drift, a
  loss or a restart. That's rare, unless the counter has only 2 or 3 values.
- A frozen counter is never reported, and one wrong value is both a loss and a restart.
- A counter only goes backward if it skips half of its values or more. So one that begins again at 1, from
  the top half of its range, is a loss, even of more frames than the wire could carry.
- With no counter, a frame that's nearly a period late is a loss, since it looks like the next frame. A
  stall that's made up for with a rush of frames is a loss or a restart too.
- With a counter, a loss of many minutes can be counted short by whole turns. With none, and some jitter,
  it's mostly a restart, which counts no frames.
- An outage isn't reported if the message comes back so much slower that it lasted under 32 new periods.

### The benefit of the doubt
- It lapses when 32 frames in a row have had no wait of half a period, and the period has been learned afresh
  from them. If they show no period, it lapses once none has waited for a tenth of one. It doesn't lapse while a
  frame that left the schedule is in doubt.
- A change of period while it lasts is a drift when it lapses, but only if the message had a period before
  the long waits began.

Known limits:
- It hides a frame that's late by no more than the one before it waited, plus however much too long the period
  was learned. Delays and losses are put down to congestion by that period. A long silence on a wire that had
  room is still reported.

### Drift
- A period has drifted if it has changed by `drift_ppm` more than the error in measuring it. Drift
  in one direction is one episode, until 256 frames pass with no more of it. That error is estimated
  from how the frames scatter, and a period isn't taken up if it's over a quarter of its length.

Known limits:
- A change of period that's over the tolerance, but under `drift_ppm`, can be reported as delays.
- Jitter can hide a drift for good, if the change is within about an eighth of the jitter of `drift_ppm`.

### Declarations and timeouts
- A declaration drops the old timer, with any timeout that wasn't ready yet, and doesn't move the clock. If it
  has a bad value and is out of order too, it's refused for the value.
- A frame that comes before its message is expected doesn't start the timer, but the message has then
  come, and its period is judged.
- A timeout needs no learned period, and runs from its timer's start. Its silence can be a loss or a restart too.
- After a timeout by congestion, the timer starts once more when the wire has room, which is at the end of the
  last frame that the message had to wait for. Running out again blames the sender, however busy the wire gets.
  After a timeout by the sender, the silence has no other.
- A clock call may repeat the last time, but not go back, and a frame may have a clock call's time. The call
  only brings out timeouts, and other episodes wait for their message's frames or the end of the run.
- Summaries list declared messages that never came. A summary has no longest gap until its message has two frames,
  and with none its `last_sent` is 0.

Known limits:
- A message that comes before it's expected can get different delays by congestion than it would undeclared.
- Replacing a timer takes longer the more messages are cyclic.

### Event-driven messages
- When a message becomes event-driven, its episodes that were still going on are ready at once. The irregular
  episode runs from when its first frame in doubt was due, or else its next one, to the wire's last frame or clock
  call. Its frames are still traffic.
- When it becomes cyclic again, its period is learned from the next 32 frames alone. That isn't a drift from
  any period that it once had.

Known limits:
- What was still in doubt when it became event-driven is dropped, as for any lost period. So its latest faults
  are only part of the irregular episode, as is a silence that's still going on, however long it is.
- A jump in the counter within a burst can be a loss by congestion, even with no other message on the wire.

### Sleeping and waking
- A message has slept by plan if its next frame was due by the time that it's expected from, and either a
  period is empty or the frame comes no sooner than a period before that time. Where its sender would have
  been late, or a period is empty with no break in the counter, that's a restart. It's only a loss if the
  counter shows one.
- After any restart or loss, a message is judged by the schedule on which it woke. The first frame after a loss
  is only late if there's a next one, and that doesn't keep its schedule. The frame after the first may be as late
  as the first one waited.

Known limits:
- A silence of just over one period, up to when the message is expected, is a sleep. If a 1 s message last
  came at 40 s, is expected from 41 s and comes at 41.5 s, that's a restart and not a delay.
- Sleeps with under 25 frames between them can give a drift to a sender whose period never changed, mostly
  if it has no counter. If it's woken regularly for one frame, the sleeps become its period.

### Changes of mode
- A new cycle time is pending until the message's period is within the tolerance of it, and it has had 100
  frames since, or 16 if the period is within a tenth of the tolerance. There's nothing pending if the
  message had that period already, and had no cycle time or a wrong cycle.
- While one is pending, what the timing alone shows since the declaration is dropped, on whatever schedule the new
  mode begins. But the sender is judged by its old period if the last two gaps before the doubt is settled keep
  that, and the last doesn't keep the new. After a wrong cycle, it's only dropped if the last gap keeps the new
  cycle and not the old period, or is the only one in doubt.
- While one is pending, a silence is measured by the longest cycle that the sender may have. It's still
  reported if it lasts for 32 of those, or for two by plan, or for over two at the end of the run. A jump
  in the counter is a loss of the frames that it skipped, if they could fill the gap.

Known limits:
- A run that ends around a change can hide a fault.
- A sender that has ignored a new cycle time for 100 frames may be blamed when it does change, if the new cycle is
  within the tolerance of the old one, or if the run ends before two frames have shown the change.
- A sender that lags a whole mode behind its declarations can get a false restart.
- A sender that halves its cycle time, and jitters by more than the new tolerance, can keep its old period
  and be given a wrong cycle.

### Wrong cycles
- A cycle is wrong if the period differs from it by more than the tolerance plus the error in measuring it, even
  if that period is only learned as the run ends. The episode is ready at once, and runs from the start of the first
  frame that was measured to the latest one's timestamp.
- There's no second episode until there's a new cycle time, or the period has been within the tolerance again
  without the benefit of the doubt. Losing the period doesn't allow one.
- A wrong cycle is held back while any of these is so, even if the run ends:
  - The message was given a new or a first cycle time after its first frame, and hasn't had its 100th frame since.
    Declaring the same cycle time again neither ends that wait nor starts it afresh.
  - It's been declared since its first frame, and a sender that keeps the cycle could have sent the first or the
    second half of its last 32 frames.
  - It has a counter and a period that's too long, and such a sender could have sent all of the last 32.
- Such a sender could have sent frames that seem slow if each may have been queued within a cycle, plus the tolerance,
  of the last one getting the wire, and either one may have waited for a turn of the counter or they kept pace. It could
  have sent frames that seem fast unless they gain over half the tolerance a frame, however long they waited.
