# Vehicle Bus Timing Reader

A library for C++ that learns the rhythm of the messages on a CAN or CAN FD bus, and separates late
senders from messages that were delayed by heavier traffic. Your test program keeps the interface,
and pushes each frame. The reader gives back episodes, each with the traffic that could explain it.

| Episode | What it means |
|-|-|
| delay | Frames started more than a tenth of a period late. The cause is `congestion` if, from its deadline on, the wire carried nothing but frames that it had to wait for. Otherwise it's `sender`. |
| loss | Frames never came, by the rolling counter or by the timing. It has a cause too. |
| restart | The counter began again, or the message came back from a silence on a new schedule. |
| drift | The period changed to another steady one. |
| irregular | The message lost its period, as when it's late by uneven amounts for a long time. It names no cause, and gives the period that was lost. It runs from when the first frame that left the schedule was due, to the frame at which the period was given up, and is ready at once. Declaring the message as event-driven also takes its period. |
| timeout | A message that you declared as cyclic was away for longer than its timeout. It has a cause, and says whether the message had ever come. |
| wrong_cycle | Such a message's learned period isn't its cycle time. It gives both, spans the frames that were measured, and is ready at once. |

## Build it, and run the demo
```sh
stet build --lib c bustiming.stet -o dist/c
cc -O2 -c dist/c/bustiming_rt.c -o dist/rt.o
cc -O2 -c dist/c/bustiming_try.c -o dist/try.o
c++ -std=c++17 -O2 -Idist/c -Ihosts/cpp hosts/cpp/demo.cpp dist/rt.o dist/try.o dist/c/libbustiming.a -pthread -o dist/demo
dist/demo
```
To ship it, write `release` in place of `build`. The demo simulates a bench with a few faults, and
begins by printing this:
```text
1000.0 ms  100  3 late by up to 3.1 ms (sender), wire idle
1500.0 ms  100  1 late by up to 3.7 ms (congestion), wire 100% busy, most of all with 050
1501.0 ms  200  1 late by up to 2.9 ms (congestion), wire 100% busy, most of all with 050
1981.0 ms  200  2 lost (sender), wire 6% busy, most of all with 100
2995.0 ms  300  restarted after 217.0 ms, wire 5% busy, most of all with 100
4109.1 ms  400  drifted from 20.00 to 20.40 ms, wire 7% busy, most of all with 100
```
`test/hosts.sh` builds all of that, and runs the C++ tests.

## Call it
```cpp
#include <cstdio>
#include "bustiming.hpp"

int main() {
  bustiming::Reader reader(bustiming::default_settings(500'000));  // Bits a second.
  bustiming::Frame frame{};
  frame.id.number = 0x123;
  frame.length = 8;
  for (uint32_t n = 1; n <= 100; n++) {
    frame.time = n * 10'000'000 + (n == 50 ? 3'000'000 : 0);  // When it ended, in nanoseconds.
    frame.counter = {true, {n % 16, 0, 15}};                  // Its value, first and last.
    reader.push(frame);
  }

  reader.finish(frame.time);
  for (const auto &episode : reader.take_episodes()) {
    if (episode.finding.kind != bustiming_Finding_delay) continue;
    const auto &delay = episode.finding.delay;
    std::printf("%X was %.1f ms late because of %s\n", episode.id.number, (delay.sent - delay.due) / 1e6,
                delay.cause == bustiming_Cause_congestion ? "congestion" : "its sender");
  }
}
```
This prints `123 was 3.0 ms late because of its sender`.

- **Push every frame on the wire, in order,** since one that's left out makes the wire look idle. A
  frame that can't have been there throws `bustiming::Refused`, and changes nothing. An unknown
  `format` throws `std::invalid_argument`.
- **Give a counter only if it counts the frames that were queued.** If it only counts those that were
  sent, push the frames without it, or a healthy sender that drops frames may be blamed.
- **Set `timestamp_error` for your interface.** Two frames may have the same timestamp if it's at
  least as long as the second. The larger it is, the later a sender has to be before it's blamed.
- **Call `take_episodes` whenever you like.** An episode is ready once it's over, so they aren't in
  order of time. One that rests on timing alone also waits for the message to show that it still has
  a period, which usually takes 16 frames.
- **Keep the list while you use an episode's `traffic.shares`.** The list owns them, so copy them too
  if you copy an episode out of it.
- **Call `finish` with the time that you stopped listening.** Messages that have a period and have
  fallen silent are reported then.
- `summaries()` lists the messages, with their periods, declarations and longest gaps. It includes
  declared messages that never came. `stretches(from, to)` says when the wire was busy. Stretches and
  traffic go back 250,000 frames.
- The settings, such as the tolerance and the FD data rate, are described in dist/c/bustiming.h with
  the other types. NOTES.md has the finer rules, and the known limits.

Eight simulated hours of a half-full wire, which is 65 million frames, took 20 s and 10 MB.

## Declare the messages that you expect
```cpp
#include <cstdio>
#include "bustiming.hpp"

int main() {
  constexpr int64_t ms = 1'000'000;
  bustiming::Reader reader(bustiming::default_settings(500'000));

  // Standard identifier 200 comes every 10 ms, with a timeout of 30 ms, from 500 ms on.
  reader.declare_cyclic({0x200, false}, 10 * ms, 30 * ms, 500 * ms);
  reader.declare_event_driven({0x7E8, false});

  reader.advance(532 * ms);  // Every frame up to this time has been pushed.
  for (const auto &episode : reader.take_episodes()) {
    if (episode.finding.kind != bustiming_Finding_timeout) continue;
    std::printf("%X %s by %.0f ms\n", episode.id.number,
                episode.finding.timeout.has_come ? "had stopped" : "had never come", episode.to / 1e6);
  }
}
```
This prints `200 had never come by 530 ms`.

- **Declare a message at any time before finishing.** A timeout may be from one and a half cycles to an
  hour. A bad declaration throws `bustiming::Refused`, and changes nothing.
- **An event-driven message never gets a period,** so its pauses aren't episodes. Its counter still
  shows losses and restarts, and its frames are still traffic.
- **A cyclic message's timer** starts when it's expected, and again at each later frame's
  timestamp. If more than the timeout plus `timestamp_error` passes with no frame, that's a timeout. It
  needs no learned period, and runs from the timer's start for the length of the timeout.
- **A timeout's cause** is `congestion` if, from a cycle plus the tolerance after the start until the
  end, the wire carried only the message's own frame and those that it had to wait for. The timer then
  starts once more when the wire has room, and running out again blames the sender. Otherwise the cause
  is `sender`, and the silence has no other timeout. It can still be a loss or a restart as well.
- **Call `advance` when the wire is quiet.** Any frame with a late enough time makes a timeout ready,
  and so does this clock call. An earlier time is then out of order. A frame may still be on the wire, so
  `advance` and `finish` leave out the time that the longest takes, which is 1.5 ms at 500 kbit/s.
- **A cycle is wrong** if the period differs from it by more than the tolerance plus the error in
  measuring it. There's no second episode until the period has been within the tolerance again, or
  there's a new cycle time. It's held back during the benefit of the doubt, or while whole turns of a
  counter that were dropped in long waits could explain it.

Declaring 200 messages took eight hours of a half-full wire from 21 s to 23 s, and a test checks that it
adds at most half to six kinds of run. But listing a timeout's traffic takes time, so a run that's full of
them is slower. One with a flood in every second took up to 1.5 times as long, and one with a timeout for
every frame took 8 times as long, which was 3 µs a frame.

## Plan a sleep, or change a mode
To put a message to sleep, declare it again, expected from when it should wake.
```cpp
#include <cstdio>
#include "bustiming.hpp"

int main() {
  constexpr int64_t ms = 1'000'000;
  bustiming::Reader reader(bustiming::default_settings(500'000));
  bustiming::Frame frame{};
  frame.id.number = 0x200;
  frame.length = 8;

  reader.declare_cyclic(frame.id, 10 * ms, 30 * ms, 0);
  for (frame.time = 10 * ms; frame.time <= 2000 * ms; frame.time += 10 * ms) reader.push(frame);

  // The car sleeps for five seconds, and this controller fails to wake.
  reader.declare_cyclic(frame.id, 10 * ms, 30 * ms, 7000 * ms);
  reader.advance(7032 * ms);
  for (const auto &episode : reader.take_episodes()) {
    if (episode.finding.kind != bustiming_Finding_timeout) continue;
    std::printf("%X timed out from %.0f to %.0f ms\n", episode.id.number, episode.from / 1e6, episode.to / 1e6);
  }
}
```
This prints `200 timed out from 7000 to 7030 ms`, and nothing about the sleep.

- **A declaration replaces the message's last one,** and drops its timer. Its count of frames, its counter
  and its longest gap carry on, and episodes that are ready stay so.
- **A cyclic one can't be expected from before the last frame or clock call.** Frames that come before
  it's expected don't start its timer.
- **A sleep only spares the message a timeout.** It keeps its learned period, so the silence is still a
  restart or a loss when it wakes, or a loss if the run finishes first. If it lasts for a whole period it's
  never a delay by the sender, and with no break in the counter it's a restart. The message is then judged
  by the schedule on which it woke.
- **A new cycle time gives the sender time to change.** If the message has had frames, it has no wrong
  cycle until its 100th frame after that. The change itself is still a drift. A busy wire can keep the
  old period alive for longer, so the latest frames have to show a wrong cycle too, as NOTES.md says.
- **Taking up a new cycle time is no delay, loss or restart,** on whatever schedule it begins. A mode of under
  32 frames may give drifts or nothing, and only timeouts and the counter show its faults. A sender that
  ignores the change is judged by its old period.
- **Declaring it as event-driven takes away any period,** and an irregular episode says so at once. If
  it's made cyclic again, it learns a new one from its next 32 frames.

Replacing a timer takes longer the more messages are cyclic. It took 0.5 µs with 200, and 4 µs with 2,048.

## The benefit of the doubt
With no counter, nothing shows the frames that a controller drops while it waits for the wire. A
healthy 10 ms message can then look just like a faulty 12.5 ms one. So there's one more rule:

**Once a message with no counter may have waited for half a period, its sender is only blamed for
queuing a frame more than a period, plus the tolerance, after the last one got the wire.** No drift or
wrong cycle is reported either. That lapses when 32 frames in a row have had no such wait, and the period
has been learned afresh from them. If they show no period, it lapses once none has waited for a tenth of
one.

While it lasts, it can hide:
- A frame that's late by no more than the one before it waited, and the late frames that follow it.
  If the period was learned too long, it can be later still by the difference.
- A loss or a restart during a long wait, which is put down to congestion.
- A change of period. That's reported as drift when the benefit lapses, but only if the message had a
  period before the long waits began.
- A wrong cycle, until the benefit lapses.

The period in `summaries()` may be too long in that time, and delays and losses are put down to
congestion by that period. If the reader gives it up, that's an irregular episode, though the sender
may be healthy. A long silence on a wire that had room is still reported.

## Senders that slide
A frame that waits doesn't show when it was queued, so its sender's clock may be sliding unseen.

**For each frame in a row that waits, its sender may have slid by a fifth of the tolerance, which is 2% of a
period by default, though never past when the frame started. It's only blamed for slipping by more than the
tolerance beyond that.**

So after one frame of a 10 ms message has waited for 3 ms, the next is blamed if it's over 1.2 ms late. After
15 in a row have, it has to be over 4 ms late. A real delay that's less than that isn't reported, and nor are
the late frames that follow it. The first frame after a restart or a loss may have been queued at any time
in its wait, so it gives that whole allowance at once.

## Limits
**A message with no stable period can line up by luck,** for long enough to be given one. Alone, that
mostly takes gaps that vary by about the tolerance. If a lone message's 6,000 gaps are drawn evenly from
8.8 to 11.2 ms, it's called late in about 7 runs of 100, with about 20 delays in all. A test holds
that to 15 runs and 100 delays. Each time that it loses such a period is an irregular episode.

Waiting hides how much a message wanders. On a half-full wire the same message gets about 50 delays
in each run, and nine in ten of them are blamed on congestion. With gaps from 8 to 12 ms it gets
about one.

**A new cycle time can hide a fault** in the frames around the change, as can a run that ends there. A sender
that has ignored it for 100 frames may be blamed when it does change, if the new cycle is within the
tolerance of the old one, or if the run ends before two frames have shown the change.

## What's proved, and what's tested
These are proved, for any settings and any frames. Each frame is taken to have started as early as it
could have, with the most stuff bits and all of `timestamp_error`. The wire is *held* against a message
while frames that you pushed fill it, and no less urgent one starts. Its own frames count too.

Delays and periods:
- A delay is made of consecutive frames of its message that each missed their deadline for the same cause,
  and it shows the worst of them.
- Each of those frames is blamed on congestion if the wire was held from its deadline until it was sent.
  Otherwise its sender is blamed.
- A message has a period, or is called late, only if 32 of its frames in a row have kept some period at
  some time in the run, as NOTES.md defines that. That it's the period in a summary or an episode, and that
  the sender still keeps it, are only tested.
- No call reports a delay for a message that had no period, and an event-driven message never has one.
- The reader never gives up a period without an irregular episode that gives that period. `push` and
  `declare` add just one, and none at any other time. That `finish` adds no extra ones, and the episode's
  times and traffic, are only tested.

Losses:
- A frame whose counter goes up by one, or wraps from its last value to its first, adds no lost frames.
- A message whose counter has only done that has no losses while the run lasts. `finish` can only add a
  silence at the end, of frames that were due more than a period before it. That they really never came
  is only tested.
- When a loss is judged, congestion isn't blamed if the frames on both sides found the wire idle.

Timeouts:
- When a cyclic message has been away for more than its timeout plus `timestamp_error`, the first frame,
  clock call or `finish` that shows it reports a timeout. The last two leave out the time of the longest
  frame. Time away only counts from when the latest declaration expects the message.
- No other message has a timeout, and none is reported early. Each is as long as the message's timeout, and
  says rightly whether it had come.
- A silence's first timeout is blamed on congestion exactly if the wire was held from a cycle plus the
  tolerance after its start, until a frame reached its end. A second never is. That a second comes when it
  should, and that there are no more, is only tested, against a slow model.

Calls:
- A frame is accepted exactly if the run hasn't finished, its fields are valid, it isn't before the last
  frame or clock call, and it can fit after the last frame with no stuff bits and all of `timestamp_error`.
- A declaration is accepted exactly if it's valid, the run hasn't finished, and it doesn't expect its
  message from before the last frame or clock call.
- A declaration keeps its message's count of frames, counter and longest gap, and a cyclic one keeps its
  period. Episodes that are ready stay so, and what's known of other messages doesn't change.
- A call that's refused changes nothing.

The proofs take the reader's word for two things, which are only tested: a frame's length in time,
and when it was due, with its deadline. So it's only tested that healthy senders are never blamed.
NOTES.md has the known exceptions. The benefit of the doubt is only tested as well.

The rest is only tested too. That includes noticing that a message has a period or has lost it, and
that each fault is found at all. It also includes the rest of what decides a loss's cause, restarts,
drift, wrong cycles and the wait for them, sliding, waking, changes of mode, the summaries, the lists of
traffic and the C++ wrapper. The tests use simulated benches that know the truth, and no capture from a real
car. They vary every setting, the kind of frame, its length, its stuff bits and the errors in the timestamps.

Indexes and arithmetic are checked at run time. If one of those checks fails, or memory runs out, the
process aborts.
