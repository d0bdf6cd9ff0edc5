# Vehicle Bus Timing Reader

This is a library for C++ test programs that watch a car's CAN or CAN FD bus. It learns the rhythm of each
message, and separates late senders from messages that were delayed by heavier traffic. Your program keeps
the interface and pushes each frame. The reader gives back *episodes*, each with the traffic that could
explain it.

| Episode | What it means |
|-|-|
| delay | Frames started late by more than the *tolerance*, which is a tenth of a period by default. |
| loss | Frames never came, as the rolling counter or the timing shows. |
| restart | The counter began again, or the message came back from a silence on a new schedule. |
| drift | The period changed to another steady one. |
| irregular | The message lost its period, as when it's late by uneven amounts for a long time. |
| timeout | A message that you declared as cyclic was away for longer than its timeout. |
| wrong_cycle | The period of such a message isn't the cycle time that you declared. |

A delay, a loss and a timeout each have a cause. It's `congestion` if the wire was full of frames that the
message had to wait for, and otherwise it's `sender`.

## Build it
You need `stet` and a C++17 compiler. These commands build the library, and run a demo that finds a few
faults on a simulated bench.
```sh
stet build --lib c bustiming.stet -o dist/c
cc -O2 -c dist/c/bustiming_rt.c -o dist/rt.o
cc -O2 -c dist/c/bustiming_try.c -o dist/try.o
c++ -std=c++17 -O2 -Idist/c -Ihosts/cpp hosts/cpp/demo.cpp dist/rt.o dist/try.o dist/c/libbustiming.a -pthread -o dist/demo
dist/demo
```
To build your own program, or an example below, put its file in place of hosts/cpp/demo.cpp. To ship the
library, write `release` in place of `build`. The generated dist/c/bustiming.h describes every type and setting.

## Read a run
```cpp
#include <cstdio>
#include "bustiming.hpp"

int main() {
  bustiming::Reader reader(bustiming::default_settings(500'000));  // Bits a second.
  bustiming::Frame frame{};
  frame.id.number = 0x123;
  frame.length = 8;
  for (uint32_t n = 1; n <= 100; n++) {
    frame.time = n * 10'000'000 + (n == 50 ? 3'000'000 : 0);  // When it ended, in nanoseconds.
    frame.counter = {true, {n % 16, 0, 15}};                  // Its value, first and last.
    reader.push(frame);
  }

  reader.finish(frame.time);
  for (const auto &episode : reader.take_episodes()) {
    if (episode.finding.kind != bustiming_Finding_delay) continue;
    const auto &delay = episode.finding.delay;
    std::printf("%X was %.1f ms late because of %s\n", episode.id.number, (delay.sent - delay.due) / 1e6,
                delay.cause == bustiming_Cause_congestion ? "congestion" : "its sender");
  }
}
```
This prints `123 was 3.0 ms late because of its sender`.

- Push every frame on the wire, in order, since one that's left out makes the wire look idle. The reader
  learns a message's period from 32 frames.
- Set `timestamp_error` to suit your interface. The larger it is, the later a sender has to be before it's blamed.
- Give a counter only if it counts the frames that were queued. If it only counts those that were sent, leave
  it out, or a healthy sender that drops frames may be blamed.
- Call `take_episodes` whenever you like. An episode is ready some time after it's over, so they aren't in
  order. The list owns each episode's `traffic.shares`, so keep it while you use them.
- Call `finish` with the time that you stopped listening. It reports the messages that have a period and
  have fallen silent.
- A frame or a declaration that isn't valid throws `bustiming::Refused`, and changes nothing. An unknown
  `format` throws `std::invalid_argument`.

You can also call `summaries()` to list the messages and their periods, and `stretches(from, to)` to see when
the wire was busy. Stretches and traffic go back 250,000 frames by default.

## Declare messages, sleep and change mode
To get timeouts and wrong cycles, declare what you expect of a message. You can do that at any time before
finishing, and each declaration replaces the message's last one.
```cpp
#include <cstdio>
#include "bustiming.hpp"

int main() {
  constexpr int64_t ms = 1'000'000;
  bustiming::Reader reader(bustiming::default_settings(500'000));
  bustiming::Frame frame{};
  frame.id.number = 0x200;
  frame.length = 8;

  // It comes every 10 ms, with a timeout of 30 ms, and is expected from the start.
  reader.declare_cyclic(frame.id, 10 * ms, 30 * ms, 0);
  for (frame.time = 10 * ms; frame.time <= 2000 * ms; frame.time += 10 * ms) reader.push(frame);

  // The car sleeps for five seconds, and this controller fails to wake.
  reader.declare_cyclic(frame.id, 10 * ms, 30 * ms, 7000 * ms);
  reader.advance(7032 * ms);  // Every frame up to this time has been pushed.
  for (const auto &episode : reader.take_episodes()) {
    if (episode.finding.kind != bustiming_Finding_timeout) continue;
    std::printf("%X timed out from %.0f to %.0f ms\n", episode.id.number, episode.from / 1e6, episode.to / 1e6);
  }
}
```
This prints `200 timed out from 7000 to 7030 ms`.

- **To expect a message regularly,** call `declare_cyclic`. Its timeout may be from one and a half cycles to an
  hour. Its timer starts when it's expected, and again at each later frame.
- **To get timeouts while the wire is quiet,** call `advance`, which is the *clock call*. It leaves out the time
  that a frame could still be on the wire, which is 1.5 ms at 500 kbit/s.
- **To allow a message to come at any time,** call `declare_event_driven`. It never gets a period, so its pauses
  aren't episodes, though its counter still shows losses and restarts. If it had a period, you get an irregular
  episode at once.
- **To put a message to sleep,** declare it again, expected from when it should wake. That spares it a timeout,
  and it isn't late when it wakes. The silence is still reported as a restart or a loss, and if you finish
  during it, the sender is blamed for a loss.
- **To change its mode,** declare it with a new cycle time. The sender has 100 frames to change before it's given
  a wrong cycle. The change is reported as a drift, and isn't a delay, a loss or a restart.

## Limits
NOTES.md has the finer rules and the rarer limits. These are the ones that you're likeliest to meet.

**Error frames can't be pushed.** The wire looks idle during one, so a frame that waited through it can be blamed
on its sender.

**Waiting can hide a small delay.** A sender is *sliding* when each of its frames is queued a little later than
its schedule says, as happens when its clock slows. That isn't a delay, and a frame that waits for the wire doesn't
show whether it's happening. So for each frame in a row that waits, the reader allows that the sender slid by a
fifth of the tolerance. After one frame of a 10 ms message has waited for 3 ms, the next is blamed if it's over
1.2 ms late. After 15 in a row have, it has to be about 4 ms late.

**Long waits hide more if there's no counter.** Nothing then shows the frames that a controller drops while it
waits, so a healthy 10 ms message can look just like a faulty 12.5 ms one. Once such a message may have waited for
half a period, its sender gets *the benefit of the doubt*. That means that it's only blamed for queuing a frame
more than a period, plus the tolerance, after the last one got the wire. The benefit usually lapses 32 frames after
the last long wait. Until then, the period in `summaries()` may be too long, no drift or wrong cycle is reported,
and a loss or a restart during a wait is put down to congestion.

**A message with no stable period can line up by luck,** for long enough to be given one and be called late. That
mostly takes gaps that vary by about the tolerance. A lone message whose 6,000 gaps are drawn evenly from 8.8 to
11.2 ms is called late in about 10 runs of 100, which have about 25 delays between them. Waiting hides how much a
message wanders, so on a half-full wire it gets about 50 delays in each run, and over nine in ten blame congestion.
With gaps from 8 to 12 ms it averages under two.

**A new cycle time can hide a fault** in the frames around the change. In a mode of under 32 frames, only timeouts
and the counter show faults, and there may be no drift.

**Timeouts take time, since each lists its traffic.** Eight simulated hours of a half-full wire, which is 65 million
frames, took 24 s and 10 MB. That's 0.4 µs a frame, but a run of 200 messages with a timeout for every frame took 9 µs.

## What's proved, and what's tested
These are proved, for any settings and any frames. Each frame is taken to have started as early as it
could have, with the most stuff bits and all of `timestamp_error`. The wire is *held* against a message
while frames that you pushed fill it, and no less urgent one starts. Its own frames count too.

### Delays and periods
- A delay is made of consecutive frames of its message that each missed their deadline for the same cause,
  and it shows the worst of them.
- Each of those frames is blamed on congestion if the wire was held from its deadline until it was sent.
  Otherwise its sender is blamed.
- A message has a period, or is called late, only if 32 of its frames in a row have kept some period at
  some time in the run, as NOTES.md defines that. That it's the period in a summary or an episode, and that
  the sender still keeps it, are only tested.
- No call reports a delay for a message that had no period, and an event-driven message never has one.
- The reader never gives up a period without an irregular episode that gives that period. `push` and
  `declare` add just one, and none at any other time. That `finish` adds no extra ones, and the episode's
  times and traffic, are only tested.

### Losses
- A frame whose counter goes up by one, or wraps from its last value to its first, adds no lost frames.
- A message whose counter has only done that has no losses while the run lasts. `finish` can only add a
  silence at the end, of frames that were due more than a period before it. That they really never came
  is only tested.
- When a loss is judged, congestion isn't blamed if the frames on both sides found the wire idle.

### Timeouts
- When a cyclic message has been away for more than its timeout plus `timestamp_error`, the first frame,
  clock call or `finish` that shows it reports a timeout. The last two leave out the time of the longest
  frame. Time away only counts from when the latest declaration expects the message.
- No other message has a timeout, and none is reported early. Each is as long as the message's timeout, and
  says rightly whether it had come.
- A silence's first timeout is blamed on congestion exactly if the wire was held from a cycle plus the
  tolerance after its start, until a frame reached its end. A second never is. That a second comes when it
  should, and that there are no more, is only tested, against a slow model.

### Calls
- A frame is accepted exactly if the run hasn't finished, its fields are valid, it isn't before the last
  frame or clock call, and it can fit after the last frame with no stuff bits and all of `timestamp_error`.
- A declaration is accepted exactly if it's valid, the run hasn't finished, and it doesn't expect its
  message from before the last frame or clock call.
- A declaration keeps its message's count of frames, counter and longest gap, and a cyclic one keeps its
  period. Episodes that are ready stay so, and what's known of other messages doesn't change.
- A call that's refused changes nothing.

### What's only tested
The proofs take the reader's word for two things, which are only tested: a frame's length in time,
and when it was due, with its deadline. So it's only tested that healthy senders are never blamed.
NOTES.md has the known exceptions. The benefit of the doubt is only tested as well.

The rest is only tested too. That includes noticing that a message has a period or has lost it, and
that each fault is found at all. It also includes the rest of what decides a loss's cause, restarts,
drift, wrong cycles and the wait for them, sliding, waking, changes of mode, the summaries, the lists of
traffic and the C++ wrapper. The tests use simulated benches that know the truth, and no capture from a real
car. They vary every setting, the kind of frame, its length, its stuff bits and the errors in the timestamps.
A test also checks that declaring 200 messages adds at most half to the time of six kinds of run.

Indexes and arithmetic are checked at run time. If one of those checks fails, or memory runs out, the
process aborts.

To check all of this yourself, run `stet prove --thorough` and `stet test --thorough --scripts`.
