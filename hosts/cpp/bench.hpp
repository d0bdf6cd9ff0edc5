// A simulated bench, which stands in for the interface that a real test program has.
#pragma once

#include <cstdint>
#include <functional>
#include <queue>
#include <random>
#include <tuple>
#include <vector>

#include "bustiming.hpp"

namespace bench {

constexpr int64_t us = 1000, ms = 1000 * us, second = 1000 * ms;
constexpr int64_t bit_rate = 500'000, bit_time = second / bit_rate;

// The wire's bit rates, and the interface's clock. A frame is stamped up to `noise` after it ends,
// and the stamp is rounded down to a `tick`.
struct Bus {
  int64_t nominal_rate = bit_rate, data_rate = bit_rate;
  int64_t tick = us, noise = 0;
};

// A frame that a sender is about to queue.
struct Release {
  int64_t at;
  uint32_t counter;
  bool is_lost = false;
};

// What a controller does with a new frame if the message's last one is still waiting.
enum class Overrun { queues, drops, replaces };

struct Sender {
  uint32_t id;
  int64_t period;
  int64_t phase = 0;
  int64_t jitter = 0;
  uint32_t counter_size = 16;  // Zero means that it has no counter.

  // Called for each frame. It may change that frame, or `next`, which the schedule goes on from.
  std::function<void(Release &frame, Release &next)> fault = nullptr;

  bool is_extended = false;  // If so, `id` is the first 11 of its 29 bits.
  bustiming_Format format = bustiming_Format_classic;
  uint8_t length = 8;

  // Each frame has no stuff bits or as many as it can. Otherwise it has up to two thirds of those.
  bool has_extreme_stuffing = false;
  Overrun overrun = Overrun::queues;
};

inline bustiming_Id id_of(const Sender &sender) {
  return {sender.is_extended ? sender.id << 18 | 0x1234 : sender.id, sender.is_extended};
}

using Fault = decltype(Sender::fault);

// Frames that are due between two times are queued `delay` late.
inline Fault late(int64_t from, int64_t to, int64_t delay) {
  return [=](Release &frame, Release &) {
    if (from <= frame.at && frame.at < to) frame.at += delay;
  };
}

inline Fault lossy(int64_t from, int64_t to) {
  return [=](Release &frame, Release &) { frame.is_lost = from <= frame.at && frame.at < to; };
}

// The sender is silent between two times, and then begins again with its counter at 0.
inline Fault reboot(int64_t from, int64_t to) {
  return [=](Release &frame, Release &next) {
    if (frame.at < from && from <= next.at) next = {to, 0};
  };
}

inline Fault new_period(int64_t from, int64_t period) {
  return [=](Release &frame, Release &next) {
    if (frame.at >= from) next.at = frame.at + period;
  };
}

// A message with no counter that's queued `frames` times at once, and at no other time.
inline Sender burst(uint32_t id, int64_t at, uint32_t frames) {
  return {id, 0, at, 0, 0, [=](Release &frame, Release &next) {
            if (frame.counter + 1 == frames) next.at = INT64_MAX;
          }};
}

// A frame as the interface reports it, and the truth about it, which the reader never sees.
struct Sent {
  bustiming::Frame frame;
  int64_t queued, started;
};

// How long a frame holds the wire, field by field. `stuff` chooses how many of the possible stuff
// bits a part of it has.
inline int64_t duration(const Sender &sender, const Bus &bus, const std::function<int64_t(int64_t)> &stuff) {
  int64_t arbitration = 1 + 11 + (sender.is_extended ? 2 + 18 : 0) + 1, data = 4 + 8 * sender.length;
  int64_t trailer = 1 + 2 + 7 + 3;
  if (sender.format == bustiming_Format_classic) {
    int64_t bits = arbitration + 2 + data + 15;
    return (bits + stuff((bits - 1) / 4) + trailer) * second / bus.nominal_rate;
  }

  int64_t head = arbitration + (sender.is_extended ? 3 : 4);
  int64_t slow = head + stuff((head - 1) / 4) + trailer;
  int64_t checksum = 4 + (sender.length <= 16 ? 17 + 6 : 21 + 7);
  int64_t fast = 1 + data + stuff((head + data) / 4 - (head - 1) / 4) + checksum;
  bool is_switched = sender.format == bustiming_Format_fd_switched;
  return slow * second / bus.nominal_rate + fast * second / (is_switched ? bus.data_rate : bus.nominal_rate);
}

// Runs the senders until `end`. Each time that the wire is free, the most urgent frame gets it.
inline void run(const std::vector<Sender> &senders, int64_t end, uint64_t seed,
                const std::function<void(const Sent &)> &receive, const Bus &bus = {}) {
  std::mt19937_64 random(seed);
  auto up_to = [&](int64_t most) { return int64_t(random() % uint64_t(most + 1)); };

  using Entry = std::tuple<int64_t, int64_t, uint32_t, size_t>;
  using Queue = std::priority_queue<Entry, std::vector<Entry>, std::greater<>>;
  Queue upcoming;  // The time, 0, the counter and the sender.
  Queue waiting;   // The identifier, the time, the counter and the sender.
  std::vector<Release> nexts;

  auto plan = [&](size_t index, int64_t not_before) {
    const Sender &sender = senders[index];
    Release &next = nexts[index];
    while (next.at < end) {
      Release frame = next;
      next = {frame.at + sender.period, frame.counter + 1};
      if (sender.fault) sender.fault(frame, next);
      if (frame.is_lost) continue;
      upcoming.push({std::max(frame.at + up_to(sender.jitter), not_before), 0, frame.counter, index});
      return;
    }
  };

  for (const Sender &sender : senders) nexts.push_back({sender.phase, 0});
  for (size_t index = 0; index < senders.size(); index++) plan(index, 0);

  for (int64_t now = 0, stamp = 0; !upcoming.empty() || !waiting.empty();) {
    if (waiting.empty()) now = std::max(now, std::get<0>(upcoming.top()));
    while (!upcoming.empty() && std::get<0>(upcoming.top()) <= now) {
      auto [at, unused, counter, index] = upcoming.top();
      upcoming.pop();
      waiting.push({senders[index].id, at, counter, index});
      plan(index, at + 1);
    }

    auto [id, queued, counter, index] = waiting.top();
    waiting.pop();
    const Sender &sender = senders[index];
    while (sender.overrun != Overrun::queues && !waiting.empty() && std::get<3>(waiting.top()) == index) {
      if (sender.overrun == Overrun::replaces) std::tie(id, queued, counter, index) = waiting.top();
      waiting.pop();
    }

    Sent sent{{}, queued, now};
    now += duration(sender, bus, [&](int64_t most) {
      return sender.has_extreme_stuffing ? most * up_to(1) : up_to(most * 2 / 3);
    });
    stamp = std::max(stamp, (now + (bus.noise ? up_to(bus.noise) : 0)) / bus.tick * bus.tick);
    sent.frame.time = stamp;
    sent.frame.id = id_of(sender);
    sent.frame.format = sender.format;
    sent.frame.length = sender.length;
    if (uint32_t size = sender.counter_size) {
      sent.frame.counter = {true, {counter % size, 0, size - 1}};
    }
    receive(sent);
  }
}

// Forty messages that fill about half of the wire. Each has a clock that's up to 100 ppm out.
inline std::vector<Sender> car(uint64_t seed) {
  std::mt19937_64 random(seed);
  const int64_t periods[] = {10 * ms, 10 * ms, 20 * ms, 50 * ms, 100 * ms};
  const uint32_t counter_sizes[] = {16, 15, 256, 0};
  std::vector<Sender> senders;
  for (uint32_t index = 0; index < 40; index++) {
    int64_t period = periods[index / 8];
    period += period / 1'000'000 * (int64_t(random() % 201) - 100);
    int64_t phase = int64_t(random() % uint64_t(period));
    senders.push_back({0x100 + 0x10 * index, period, phase, 200 * us, counter_sizes[index % 4]});
  }
  return senders;
}

}  // namespace bench
