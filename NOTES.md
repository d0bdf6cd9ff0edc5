# Notes

## Rules that always hold
1. A delay or a timeout is blamed on congestion only if the wire was busy while the message was due.
2. A sender isn't blamed for a delay if its message had to wait for the wire the whole time.
3. A counter wrapping around normally never counts as a loss.
4. Messages with no stable period are never called late. README.md says how often luck gives one a period.
5. Healthy senders are never blamed, however busy the wire is.
6. A call that's refused changes nothing.
7. A message never loses its period without an episode that says so.
8. From the time that its latest declaration expects it, a cyclic message is never away for longer than
   its timeout without an episode that says so, allowing for timestamps and an unfinished frame.
9. An event-driven message never has a period.
10. At the default tolerance, a sender whose period changes by up to 2%, with up to 5% jitter, isn't blamed
    for a delay or a loss.
11. A lone message that settles on a steady period gets it, as it would have from the start.
12. Obeying a new cycle time, or sleeping by plan through a whole period, doesn't make a sender late.

## Known limits
The owner has accepted these.
- The network is CAN, classic or FD, where a message's identifier is its priority. Error frames can't
  be pushed, so the wire looks idle during one, and a frame that waited through it can be blamed on its
  sender.
- From 14 to 0 is a wrap for some counters and a loss for others, so each frame gives its counter's
  first and last values, and nothing is guessed.
- A counter goes up by one if exactly a whole turn is lost, or if the sender restarts just as it would
  have wrapped. A normal wrap is never a loss, so these are reported as a stall.
- A wait that a message always has isn't a delay. A message is due at the earliest that it has lately
  been sent, so one that's always fifth in its controller's queue isn't late. A wait that builds up
  over hundreds of frames can become normal in the same way.
- If traffic began so near a deadline that stuff bits and `timestamp_error` hide which came first, rules
  1 and 2 can't both be sure, and it's called congestion. A schedule that runs early can also make a
  short wait count as a delay by congestion, mostly when the tolerance is small beside those errors.
- A sender that slides late and recovers isn't reported. One that slips by 9% of its period in each
  frame, until it's 80% late, gives no episode.
- A message that turns irregular in a run's last 20 frames or so is called late, since it looks just
  like a late sender. If none of those frames is on time, the limit is 16.
- With no counter, a frame that's nearly a period late is a loss, since it looks like the next frame. A
  stall that's made up for with a rush of frames is a loss or a restart too.
- Once a message has lost its period, and that's been reported, its silence isn't an episode, unless
  it's declared as cyclic and times out.
- A counter is taken to count the frames that were queued. One that only counts those that were sent
  hides dropped frames and gets no benefit of the doubt, so its frames have to be pushed without it.
- A message that wanders is given a period far more often on a busy wire than alone. README.md has the
  figures for rule 4.
- A healthy sender may rarely get an irregular episode, which names no cause.
- A wrong cycle may be held back for a message with a counter, as Other rules says. A healthy controller
  that drops a whole turn of its counter in each long wait can still be blamed for a drift, a loss or a
  restart. One was blamed in 2.7% of 160,000 harsh simulated runs where some counters had 2 or 3 values,
  and in 0.04% where none had under 4.
- A run that's full of timeouts may be slower, since each lists its traffic. README.md has the figures.
- Declaring a message as event-driven gives an irregular episode if it had a period, though the change was
  planned. Its latest faults, which were still in doubt, are only part of that episode.
- A wrong cycle may be held back past the 100th frame after a new cycle time, as Other rules says.
- A sender that halves its cycle time, and jitters by more than the new tolerance, can keep its old period
  and be given a wrong cycle.
- Sleeps with under 25 frames between them can give a drift to a sender whose period never changed, mostly
  if it has no counter. If it's woken regularly for one frame, the sleeps become its period.
- A silence of just over one period, up to when the message is expected, is a sleep. If a 1 s message last
  came at 40 s, is expected from 41 s and comes at 41.5 s, that's a restart and not a delay.
- A sender that lags a whole mode behind its declarations can get a false restart.
- A message that comes before it's expected can get different delays by congestion than it would undeclared.
- A run that finishes during a planned sleep blames the sender for a loss.
- An outage isn't reported if the message comes back so much slower that it lasted under 32 new periods.
- A jump in the counter within a burst of an event-driven message can be a loss by congestion, even with no
  other message on the wire.
- A frozen counter is never reported, and one wrong value is both a loss and a restart.
- A counter only goes backward if it skips half of its values or more. So one that begins again at 1, from
  the top half of its range, is a loss, even of more frames than the wire could carry.
- With a counter, a loss of many minutes can be counted short by whole turns. With none, and some jitter,
  it's mostly a restart, which counts no frames.
- Jitter can hide a drift for good, if the change is within about an eighth of the jitter of `drift_ppm`.
- With no counter, a sender that loses frames all along, such as every 20th, gets no period and no episode.

## Other rules
- A gap between frames counts as busy if stuff bits and `timestamp_error` could account for it.
- A frame is late only if stuff bits and `timestamp_error` can't account for it. Its sender is blamed
  only if the error in the learned schedule can't either.
- A period is stable if three quarters of 32 frames were on time or waiting for the wire, and half of
  them waited for less than half a period, counting what stuff bits and `timestamp_error` could hide.
  Those first frames aren't judged for timing.
- The error in the learned schedule saves a sender from blame, but a frame that needs it hasn't kept
  the schedule, unless 8 of the last 32 frames may have waited for 2.5 tolerances or a quarter of a period.
- The benefit of the doubt, which README.md gives, doesn't lapse while a frame that left the schedule
  is still being held back. That usually adds 16 frames.
- A message loses its period if, 96 frames after it left its schedule, it has kept it for under half
  of its last 32 and has no new one. So 80 unevenly late frames are a delay, and 81 are irregular.
  What its timing seemed to show in that time is dropped, as it is if the period has changed.
- An irregular episode counts no `frames`. If a rush of frames loses the period before the first of
  them was due, the episode begins where it ends.
- But a silence is reported if the message had a period when it began, and it lasts for 32 of those
  periods and 32 of the usual gaps between the message's latest frames. It's an episode by itself.
- When a run ends, a message that has just left its schedule is reported if it kept it for half of
  its last 32 frames, or if its last 16 or 32 have a stable period. Otherwise it loses its period, unless
  it has fallen into a long silence, which is then the only episode.
- A silence at the end of a run leaves out the time that one more frame, of the longest kind, could
  still have been on the wire.
- A sender is late only if it slips by more than the tolerance in one frame. It stays late until a
  frame is on time. Sliding away a little at a time is drift, or nothing, even behind other traffic, as
  README.md says.
- A schedule that slips for good gives one delay, of about 32 frames, and is then relearned.
- Early and extra frames aren't reported. After one, the sender isn't called late until it has kept
  its schedule again.
- A counter that repeats its value or changes its range is ignored for that frame.
- A counter's jump is a loss if it agrees with the time that has passed. Otherwise it's a restart if
  it goes to the first value or backward, or follows two or more empty periods, and else a loss. It's
  no restart if congestion could have cost that many frames.
- With no counter, an empty period is a loss, unless a sliding sender could have left that gap. Two or
  more, and then a frame that's off the schedule, are a restart.
- A stall of 32 periods or more, with no break in the counter, is a restart and not a delay.
- A message has slept by plan if its next frame was due by the time that it's expected from, and either a
  period is empty or the frame comes no sooner than a period before that time. Where its sender would have
  been late, that's a restart, or only a loss if the counter shows one.
- The first frame after a loss is only late if there's a next one, and that doesn't keep its schedule.
  After a restart or a loss, the next frame may be as late as the first one waited.
- A loss is blamed on congestion if each missing frame may have been due while the message was being
  kept off the wire, and a frame on one side of it had to wait. Otherwise its cause is `sender`, which
  takes in a frame that the interface missed.
- With no period, a counter's jump is a loss to congestion, and no restart, if the frames on either
  side of it may have waited for long enough.
- A change of period that's over the tolerance, but under `drift_ppm`, can be reported as delays.
- A period has drifted if it has changed by `drift_ppm` more than the error in measuring it. Drift
  in one direction is one episode, until 256 frames pass with no more of it. That error is estimated
  from how the frames scatter, and a period isn't taken up if it's over a quarter of its length.
- A frame that comes before its message is expected doesn't start the timer, but the message has then
  come, and its period is judged.
- The wire next has room for a message at the end of the last frame that it had to wait for. A timer
  that starts then blames the sender however busy the wire gets, since the sender passed up that room.
- A timeout or a wrong cycle counts no `frames`.
- A clock call may repeat the last time, and a frame may have a clock call's time. The call only brings
  out timeouts, and other episodes wait for their message's frames or the end of the run.
- A wrong cycle runs from the start of the first frame that was measured to the latest one's timestamp.
  A period that's learned as the run ends can give one too.
- Losing a period doesn't allow a second wrong cycle. Nor does a period that's within the tolerance only
  while the sender has the benefit of the doubt, since dropped frames may have stretched it.
- With a counter, a period that's too long isn't a wrong cycle while a sender that keeps the cycle could
  have sent the last 32 frames. Each may have been queued within a cycle, plus the tolerance, of the last
  one getting the wire, and either one may have waited for a turn of the counter or they kept pace.
- A summary has no longest gap until its message has two frames. With no frames, its `last_sent` is 0.
- A declaration is accepted until the run finishes, and replaces its message's last one. A cyclic one is
  out of order if it's expected from before the last frame or clock call, but a bad value is named first.
- A declaration drops the old timer, with any timeout that wasn't ready yet. It doesn't move the clock.
- When a message that has had frames is given a new cycle time, it has no wrong cycle until its 100th
  frame after that, even if the run ends. One that was undeclared or event-driven had no cycle time.
  Declaring the same cycle time again neither ends that wait nor starts it afresh.
- A new cycle time is pending until the message's period is within the tolerance of it, and it has had 100
  frames since, or 16 if the period is within a tenth of the tolerance. There's nothing pending if the
  message had that period already, and had no cycle time or a wrong cycle.
- While one is pending, what the timing alone shows since the declaration is dropped, unless the last two
  gaps before it's settled keep the old period, and the last doesn't keep the new. After a wrong cycle, it's
  only dropped if the last gap keeps the new cycle and not the old period, or is the only one in doubt.
- While one is pending, a silence is measured by the longest cycle that the sender may have. It's still
  reported if it lasts for 32 of those, or for two by plan, or for over two at the end of the run. A jump
  in the counter is a loss of the frames that it skipped, if they could fill the gap.
- Once a message has been declared after its first frame, it has no wrong cycle while a sender that keeps
  the cycle could have sent the first or the second half of its last 32 frames, with or without a counter.
  To be too fast, they have to gain over half the tolerance a frame, however long they waited.
- When a message becomes event-driven, its episodes that were still going on are ready at once. What was
  in doubt is dropped, as for any lost period. The irregular episode runs from when its first frame in
  doubt was due, or else its next one, to the wire's last frame or clock call. A silence that's still
  going on then is only part of that episode, however long it is.
- When an event-driven message becomes cyclic, its period is learned from the frames after that alone. It
  isn't a drift from any period that it once had.
