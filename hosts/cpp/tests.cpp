// Tests the built library from C++, against a simulated bench that knows what really happened.
#include <algorithm>
#include <cstdio>
#include <cstdlib>
#include <map>
#include <set>

#include "bench.hpp"

using namespace bench;
using bustiming::Reader;

namespace {

uint64_t seed;

// A frame's start can be out by its stuff bits and the timestamps' error, and by no more.
constexpr int64_t unknowable = 24 * bit_time + 6 * us;

#define EXPECT(condition)                                                                     \
  do {                                                                                        \
    if (condition) break;                                                                     \
    std::printf("%s, line %d, seed %d: %s\n", __func__, __LINE__, int(seed), #condition);     \
    std::exit(1);                                                                             \
  } while (false)

template <typename Error, typename Call>
bool throws(Call call) {
  try {
    call();
  } catch (const Error &) {
    return true;
  }
  return false;
}

void bad_settings_throw() {
  EXPECT(throws<std::invalid_argument>([] { bustiming::default_settings(0); }));
  bustiming::Settings settings = bustiming::default_settings(bit_rate);
  settings.tolerance_percent = 26;
  EXPECT(throws<std::invalid_argument>([&] { Reader reader(settings); }));
}

void a_refused_frame_leaves_the_reader_usable() {
  Reader reader(bustiming::default_settings(bit_rate));
  bustiming::Frame frame{};
  frame.time = 2 * ms;
  reader.push(frame);
  frame.time = 1 * ms;
  EXPECT(throws<bustiming::Refused>([&] { reader.push(frame); }));
  frame.time = 3 * ms;
  reader.push(frame);
  EXPECT(reader.summaries()[0].frames == 2);
}

void an_unknown_format_throws() {
  Reader reader(bustiming::default_settings(bit_rate));
  bustiming::Frame frame{};
  frame.format = 3;
  EXPECT(throws<std::invalid_argument>([&] { reader.push(frame); }));
}

// Whatever C++ puts in a frame's fields, it's accepted or it throws and changes nothing.
void no_frame_aborts_the_program() {
  std::mt19937_64 random(1);
  auto any = [&] { return random() >> random() % 64; };
  Reader reader(bustiming::default_settings(bit_rate));
  int64_t accepted = 0, counted = 0;
  for (int64_t at = 0; at < 20'000; at++) {
    bustiming::Frame frame{};
    frame.time = at % 2 ? at * 2 * ms : -int64_t(any() >> 1);
    frame.id = {uint32_t(any()), bool(random() % 2)};
    frame.format = uint8_t(any());
    frame.length = uint8_t(any());
    frame.counter = {bool(random() % 2), {uint32_t(any()), uint32_t(any()), uint32_t(any())}};
    accepted += !throws<std::exception>([&] { reader.push(frame); });
  }

  for (const auto &message : reader.summaries()) counted += message.frames;
  EXPECT(accepted > 0 && counted == accepted);
}

void declarations_are_listed_or_refused() {
  Reader reader(bustiming::default_settings(bit_rate));
  reader.declare_cyclic({0x200, false}, 10 * ms, 30 * ms, 500 * ms);
  reader.declare_event_driven({0x7E8, false});
  EXPECT(throws<bustiming::Refused>([&] { reader.declare_event_driven({0x800, false}); }));
  EXPECT(throws<bustiming::Refused>([&] { reader.declare_cyclic({1, false}, INT64_MAX, INT64_MIN, 0); }));

  auto summaries = reader.summaries();
  EXPECT(summaries.size() == 2 && summaries[0].frames == 0 && summaries[0].declaration.is_some);
  const bustiming_Cyclic &cyclic = summaries[0].declaration.value.cyclic;
  EXPECT(cyclic.cycle_time == 10 * ms && cyclic.timeout == 30 * ms && cyclic.expected_from == 500 * ms);
  EXPECT(summaries[1].declaration.value.kind == bustiming_Declaration_event_driven);
}

void a_clock_call_reports_a_message_that_never_came() {
  Reader reader(bustiming::default_settings(bit_rate));
  reader.declare_cyclic({0x200, false}, 10 * ms, 30 * ms, 500 * ms);
  reader.advance(532 * ms);
  EXPECT(throws<bustiming::Refused>([&] { reader.advance(531 * ms); }));
  auto episodes = reader.take_episodes();
  EXPECT(episodes.size() == 1 && episodes[0].finding.kind == bustiming_Finding_timeout);
  EXPECT(episodes[0].from == 500 * ms && episodes[0].to == 530 * ms);
  EXPECT(episodes[0].finding.timeout.cause == bustiming_Cause_sender && !episodes[0].finding.timeout.has_come);
}

void a_wrong_cycle_is_reported() {
  Reader reader(bustiming::default_settings(bit_rate));
  reader.declare_cyclic({0x200, false}, 10 * ms, 30 * ms, 0);
  run({{0x200, 20 * ms}}, 4 * second, 1, [&](const Sent &each) { reader.push(each.frame); });
  auto episodes = reader.take_episodes();
  EXPECT(episodes.size() == 1 && episodes[0].finding.kind == bustiming_Finding_wrong_cycle);
  const bustiming_WrongCycle &wrong = episodes[0].finding.wrong_cycle;
  EXPECT(wrong.cycle_time == 10 * ms && std::abs(wrong.period - 20 * ms) < 5 * us);
  EXPECT(std::abs(reader.summaries()[0].longest_gap.value - 20 * ms) <= unknowable);
}

void a_lost_period_is_reported() {
  Fault uneven = [](Release &frame, Release &) {
    const int64_t delays[] = {3 * ms, 7 * ms, 4 * ms};
    if (200 <= frame.counter && frame.counter < 400) frame.at += delays[(frame.counter - 200) % 3];
  };

  Reader reader(bustiming::default_settings(bit_rate));
  run({{0x200, 10 * ms, 0, 0, 16, uneven}}, 6 * second, 1, [&](const Sent &each) { reader.push(each.frame); });
  auto episodes = reader.take_episodes();
  EXPECT(episodes.size() == 1 && episodes[0].finding.kind == bustiming_Finding_irregular);
  EXPECT(std::abs(episodes[0].finding.irregular.period - 10 * ms) < us);
  EXPECT(std::abs(episodes[0].from - 2000 * ms) <= unknowable && episodes[0].to <= 3000 * ms);
}

void periods_and_stretches_match_the_bench() {
  std::vector<Sender> senders = car(seed);
  Reader reader(bustiming::default_settings(bit_rate));
  std::vector<Sent> sent;
  std::map<uint32_t, int> unhindered;
  run(senders, 10 * second, seed, [&](const Sent &each) {
    reader.push(each.frame);
    sent.push_back(each);
    unhindered[each.frame.id.number] += each.started == each.queued;
  });

  auto summaries = reader.summaries();
  EXPECT(summaries.size() == senders.size());
  for (size_t index = 0; index < senders.size(); index++) {
    int64_t period = senders[index].period;
    EXPECT(summaries[index].period.is_some);

    // A message that seldom finds the wire idle can only be measured roughly.
    bool is_rough = 2 * unhindered[senders[index].id] < summaries[index].frames;
    EXPECT(std::abs(summaries[index].period.value - period) < period / (is_rough ? 500 : 2000));
  }

  size_t at = 0;
  for (const auto &stretch : reader.stretches(-second, 11 * second)) {
    EXPECT(std::abs(stretch.from - sent[at].started) <= unknowable);
    EXPECT(at == 0 || sent[at].started > sent[at - 1].frame.time + 1 * us);
    for (int64_t more = 1; more < stretch.frames; more++, at++) {
      EXPECT(sent[at + 1].started - sent[at].frame.time <= unknowable);
    }
    EXPECT(stretch.to == sent[at++].frame.time);
  }
  EXPECT(at == sent.size());
}

// Runs the bench, and pushes the frames that end by `heard_until`. It finishes with the last of them,
// and returns them all.
std::vector<Sent> run_to_end(Reader &reader, const std::vector<Sender> &senders, int64_t end, const Bus &bus = {},
                             int64_t heard_until = INT64_MAX) {
  std::vector<Sent> sent;
  run(senders, end, seed, [&](const Sent &each) {
    if (each.frame.time > heard_until) return;
    reader.push(each.frame);
    sent.push_back(each);
  }, bus);
  reader.finish(sent.back().frame.time);
  return sent;
}

// Whatever is said of a delay has to agree with when frames were really queued and sent.
void check_blame(const bustiming::Episode &episode, const std::vector<Sent> &sent) {
  const bustiming_Delay &delay = episode.finding.delay;
  auto frame = std::partition_point(sent.begin(), sent.end(),
                                    [&](const Sent &each) { return each.frame.time <= delay.sent; });
  EXPECT(frame->frame.id.number == episode.id.number);
  if (delay.cause == bustiming_Cause_sender) {
    EXPECT(frame->queued > delay.deadline - unknowable);
    return;
  }
  EXPECT(frame[-1].frame.time > delay.deadline);
  for (; frame[-1].frame.time > delay.deadline; frame--) {
    EXPECT(frame->started - frame[-1].frame.time <= unknowable);
  }
  EXPECT(frame->started - delay.deadline <= unknowable);

  // The traffic counts the first frame of a stretch as if it had no stuff bits.
  int64_t counted_from = std::max(delay.deadline, frame->frame.time - 111 * bit_time);
  EXPECT(episode.traffic.busy >= delay.sent - counted_from);
}

// Runs the bench, and returns every episode apart from the delays that are blamed on congestion.
// Their lists of shares aren't kept.
std::vector<bustiming::Episode> faults_found(const std::vector<Sender> &senders, int64_t end) {
  Reader reader(bustiming::default_settings(bit_rate));
  std::vector<Sent> sent = run_to_end(reader, senders, end);

  std::vector<bustiming::Episode> found;
  for (bustiming::Episode episode : reader.take_episodes()) {
    if (episode.finding.kind == bustiming_Finding_delay) {
      check_blame(episode, sent);
      if (episode.finding.delay.cause == bustiming_Cause_congestion) continue;
    }
    episode.traffic.shares = {};
    found.push_back(episode);
  }
  return found;
}

// Clocks slide past each other, so a message's wait changes slowly, and then all at once.
void healthy_senders_are_never_blamed() {
  std::vector<Sender> crowded = car(seed), jittery = car(seed), grouped = car(seed);
  for (int64_t index = 0; index < 12; index++) {
    int64_t phase = index * int64_t(seed) * 7919 * us % (10 * ms);
    crowded.push_back({uint32_t(0x50 + index), 10 * ms + (index * 37 % 11 - 5) * 100, phase, 100 * us});
  }
  for (Sender &sender : jittery) sender.jitter = sender.period / 20;

  // Five controllers each queue all of their messages on one tick.
  for (size_t index = 0; index < grouped.size(); index++) {
    int64_t controller = int64_t(index % 5), period = (grouped[index].period + ms / 2) / ms * ms;
    grouped[index].period = period + period / ms * ((int64_t(seed) * 31 + controller * 57) % 201 - 100);
    grouped[index].phase = int64_t(seed) * (controller + 1) * 1237 * us % (10 * ms);
    grouped[index].jitter = 20 * us;
  }

  for (const auto &senders : {car(seed), crowded, jittery, grouped}) {
    EXPECT(faults_found(senders, 60 * second).empty());
  }
}

// Each fault is put in a different message of a busy car, and is found there and nowhere else.
void faults_are_found() {
  std::vector<Sender> senders = car(seed);
  auto victim = [&](uint64_t which) -> Sender & { return senders[(seed + 7 * which) % senders.size()]; };
  Sender &slow = victim(0), &leaky = victim(1), &reset = victim(2), &hot = victim(3), &dead = victim(4);
  slow.fault = late(6 * second, 6 * second + 10 * slow.period, slow.period * 6 / 10);
  leaky.fault = lossy(7 * second, 7 * second + 3 * leaky.period);
  hot.fault = new_period(9 * second, hot.period * 103 / 100);
  dead.fault = lossy(15 * second, INT64_MAX);
  senders.push_back(burst(0x10, 5 * second, 200));

  // It stops away from a wrap and comes back off its schedule, so no stall or loss looks the same.
  int64_t stop = reset.phase + 83 * reset.period;
  reset.fault = reboot(stop, stop + reset.period * 15 / 2);

  std::map<uint32_t, std::vector<bustiming::Episode>> found;
  for (const auto &episode : faults_found(senders, 20 * second)) found[episode.id.number].push_back(episode);
  EXPECT(found.size() == 5);
  auto only = [&](const Sender &sender, uint8_t kind) {
    EXPECT(found[sender.id].size() == 1 && found[sender.id][0].finding.kind == kind);
    return found[sender.id][0];
  };

  EXPECT(only(slow, bustiming_Finding_delay).frames == 10);
  EXPECT(only(leaky, bustiming_Finding_loss).frames == 3);
  EXPECT(std::abs(only(reset, bustiming_Finding_restart).from - stop) < 2 * reset.period);
  int64_t period = only(hot, bustiming_Finding_drift).finding.drift.new_period;
  EXPECT(std::abs(period - hot.period * 103 / 100) < hot.period / 200);
  EXPECT(std::abs(only(dead, bustiming_Finding_loss).frames - 5 * second / dead.period) <= 2);
}

// The whole car sleeps from 5 to 8 s. One controller never wakes, and one wakes as event-driven.
void a_planned_sleep_only_times_out_what_fails_to_wake() {
  std::vector<Sender> senders = car(seed);
  for (Sender &sender : senders) sender.fault = reboot(5 * second, 8 * second + sender.phase);
  Sender &dead = senders[seed % senders.size()], &chatty = senders[(seed + 7) % senders.size()];
  dead.fault = lossy(5 * second, INT64_MAX);

  Reader reader(bustiming::default_settings(bit_rate));
  auto expect_from = [&](int64_t time) {
    for (const Sender &sender : senders) reader.declare_cyclic(id_of(sender), sender.period, 3 * sender.period, time);
  };

  expect_from(0);
  bool has_slept = false;
  run(senders, 12 * second, seed, [&](const Sent &each) {
    if (each.frame.time > 5 * second && !has_slept) {
      EXPECT(throws<bustiming::Refused>([&] { expect_from(4 * second); }));
      expect_from(8 * second);
      reader.declare_event_driven(id_of(chatty));
      has_slept = true;
    }
    reader.push(each.frame);
  });

  int timeouts = 0, irregulars = 0;
  for (const auto &episode : reader.take_episodes()) {
    EXPECT(episode.finding.kind != bustiming_Finding_wrong_cycle);
    if (episode.finding.kind == bustiming_Finding_timeout) {
      timeouts++;
      EXPECT(episode.id.number == dead.id && episode.from == 8 * second && episode.finding.timeout.has_come);
    } else if (episode.finding.kind == bustiming_Finding_irregular) {
      irregulars++;
      EXPECT(episode.id.number == chatty.id);
    }
  }
  EXPECT(timeouts == 1 && irregulars == 1);
}

// Every clock changes by up to 2%, so the messages slide through each other in new ways.
void a_car_whose_clocks_change_only_drifts() {
  const int64_t changes_ppm[] = {1000, 5000, 20'000, -20'000};
  std::vector<Sender> senders = car(seed);
  for (Sender &sender : senders) {
    sender.fault = new_period(10 * second, sender.period + sender.period * changes_ppm[seed % 4] / 1'000'000);
    if (seed % 3 == 0) sender.jitter = sender.period / 20;
  }
  for (const auto &episode : faults_found(senders, 40 * second)) {
    EXPECT(episode.finding.kind == bustiming_Finding_drift);
  }
}

// The car sleeps for half a second and its counters carry on. Later it runs at a third of its speed
// for as long. Each message wakes, and begins each mode, at its own phase.
void a_car_that_keeps_to_a_short_sleep_and_a_brief_mode_is_not_late() {
  struct Step { int64_t at, expected_from, slowness; };
  const Step steps[] = {{0, 0, 1}, {5 * second, 5500 * ms, 1}, {10 * second, 10 * second, 3}, {10'500 * ms, 10'500 * ms, 1}};
  std::vector<Sender> senders = car(seed);
  for (Sender &sender : senders) {
    sender.fault = [&steps, period = sender.period, phase = sender.phase](Release &frame, Release &next) {
      for (const Step &step : steps) {
        if (step.at <= frame.at) next.at = frame.at + period * step.slowness;
        if (frame.at < step.at && step.at <= next.at) next.at = step.expected_from + phase;
      }
    };
  }

  Reader reader(bustiming::default_settings(bit_rate));
  const Step *step = steps;
  run(senders, 15 * second, seed, [&](const Sent &each) {
    for (; step != std::end(steps) && step->at < each.frame.time; step++) {
      for (const Sender &sender : senders) {
        int64_t cycle = sender.period * step->slowness;
        reader.declare_cyclic(id_of(sender), cycle, 3 * cycle, step->expected_from);
      }
    }
    reader.push(each.frame);
  });

  size_t sleeps = 0;
  for (const auto &episode : reader.take_episodes()) {
    if (episode.finding.kind == bustiming_Finding_delay) {
      EXPECT(episode.finding.delay.cause == bustiming_Cause_congestion);
    } else {
      EXPECT(episode.finding.kind == bustiming_Finding_restart || episode.finding.kind == bustiming_Finding_loss);
      EXPECT(episode.from < 5250 * ms && 5250 * ms < episode.to);
      sleeps++;
    }
  }
  EXPECT(sleeps == senders.size());
}

// An identifier, and a kind of finding.
using Findings = std::multiset<std::pair<uint32_t, int>>;

bool blames_congestion(const bustiming_Finding &finding) {
  return (finding.kind == bustiming_Finding_delay && finding.delay.cause == bustiming_Cause_congestion) ||
         (finding.kind == bustiming_Finding_timeout && finding.timeout.cause == bustiming_Cause_congestion) ||
         (finding.kind == bustiming_Finding_loss && finding.loss.cause == bustiming_Cause_congestion);
}

Findings take_all_but_congestion(Reader &reader) {
  Findings found;
  for (const auto &episode : reader.take_episodes()) {
    if (!blames_congestion(episode.finding)) found.insert({episode.id.number, episode.finding.kind});
  }
  return found;
}

// What's found in a run, apart from what's blamed on congestion. The car's own messages are declared,
// with the shortest timeouts that are allowed.
Findings blamed_on_senders(const std::vector<Sender> &senders, int64_t end, const bustiming::Settings &settings) {
  Reader reader(settings);
  for (const Sender &sender : senders) {
    if (sender.id >= 0x100) reader.declare_cyclic(id_of(sender), sender.period, (3 * sender.period + 1) / 2, 0);
  }

  run_to_end(reader, senders, end, Bus{}, end);
  return take_all_but_congestion(reader);
}

// For up to 45 seconds the wire is flooded, or is so full that messages only get through now and then.
void no_sender_is_blamed_however_long_the_wire_is_full() {
  std::mt19937_64 random(seed);
  int64_t from = 5 * second, to = from + int64_t(random() % (45 * second));
  std::vector<Sender> flooded = car(seed);
  for (Sender &sender : flooded) sender.overrun = random() % 2 ? Overrun::drops : Overrun::replaces;
  std::vector<Sender> overloaded = flooded;

  flooded.push_back(burst(0x10, from, uint32_t((to - from) / (240 * us))));
  for (int64_t index = 0; index < 12; index++) {
    int64_t period = 5 * ms + index * 100, phase = from + index * 411 * us;
    overloaded.push_back({uint32_t(0x10 + index), period, phase, 0, 16, lossy(to, INT64_MAX)});
  }

  for (const auto &senders : {flooded, overloaded}) {
    // The urgent messages do fall silent.
    for (auto [id, kind] : blamed_on_senders(senders, to + 10 * second, bustiming::default_settings(bit_rate))) {
      EXPECT(id < 0x100 && kind == bustiming_Finding_loss);
    }
  }
}

// Each sender uses most of its tolerance, and few frames find the wire idle.
void jitter_is_no_drift_however_tight_the_limit_is() {
  bustiming::Settings settings = bustiming::default_settings(bit_rate);
  settings.tolerance_percent = seed % 2 ? 10 : 25;
  settings.drift_ppm = 0;
  std::vector<Sender> senders = car(seed);
  for (const Sender &sender : car(seed + 1)) {
    if (sender.id % 0x20 == 0) senders.push_back({sender.id + 1, sender.period, sender.phase});
  }
  for (Sender &sender : senders) sender.jitter = sender.period * settings.tolerance_percent * 9 / 1000;
  EXPECT(blamed_on_senders(senders, 20 * second, settings).empty());
}

// Every field of Settings and Frame has to reach the library. This car has FD and extended frames,
// a rough clock, and controllers that can only hold one frame of each message.
void a_mixed_car_is_read_with_other_settings() {
  const Bus buses[] = {{bit_rate, 2'000'000, 1, 0}, {1'000'000, 8'000'000, ms, 0}, {bit_rate, 4'000'000, us, 50 * us}};
  const Bus &bus = buses[seed % 3];
  bustiming::Settings settings = bustiming::default_settings(bus.nominal_rate);
  settings.data_bit_rate = bus.data_rate;
  settings.timestamp_error = bus.tick - 1 + bus.noise;
  settings.tolerance_percent = 2;
  settings.drift_ppm = 500;
  settings.history_frames = 1000;

  std::vector<Sender> senders = car(seed);
  std::mt19937_64 random(seed);
  for (Sender &sender : senders) {
    const uint8_t lengths[3][3] = {{0, 3, 8}, {1, 8, 12}, {16, 20, 64}};
    sender.format = bustiming_Format(random() % 3);
    sender.length = lengths[sender.format][random() % 3];
    sender.is_extended = random() % 2;
    sender.overrun = Overrun(random() % 3);
    sender.has_extreme_stuffing = true;
    sender.jitter = 50 * us;
  }

  // Neither fault would be found with the default tolerance and drift limit. They're in urgent
  // messages, since by a rough clock the others can seem to have been waiting all along.
  senders.push_back({0x20, 100 * ms, 3 * ms, 0, 16, late(12 * second, 12'100 * ms, 9 * ms)});
  senders.push_back({0x21, 100 * ms, 57 * ms, 0, 16, new_period(15 * second, 100'190 * us)});
  const Findings planted = {{0x20, bustiming_Finding_delay}, {0x21, bustiming_Finding_drift}};
  for (int64_t at : {200 * ms, 5 * second}) senders.push_back(burst(0x10, at, 200));

  Reader reader(settings);
  int64_t end = run_to_end(reader, senders, 40 * second, bus).back().frame.time;
  EXPECT(take_all_but_congestion(reader) == planted);

  int64_t remembered = 0;
  for (const auto &stretch : reader.stretches(0, end)) remembered += stretch.frames;
  EXPECT(remembered == 1000);
}

}  // namespace

// The argument is how many different cars to try.
int main(int argc, char **argv) {
  bad_settings_throw();
  a_refused_frame_leaves_the_reader_usable();
  an_unknown_format_throws();
  no_frame_aborts_the_program();
  declarations_are_listed_or_refused();
  a_clock_call_reports_a_message_that_never_came();
  a_wrong_cycle_is_reported();
  a_lost_period_is_reported();
  uint64_t cars = argc > 1 ? std::strtoull(argv[1], nullptr, 10) : 20;
  for (seed = 1; seed <= cars; seed++) {
    periods_and_stretches_match_the_bench();
    healthy_senders_are_never_blamed();
    faults_are_found();
    a_planned_sleep_only_times_out_what_fails_to_wake();
    a_car_whose_clocks_change_only_drifts();
    a_car_that_keeps_to_a_short_sleep_and_a_brief_mode_is_not_late();
    a_mixed_car_is_read_with_other_settings();
    no_sender_is_blamed_however_long_the_wire_is_full();
    jitter_is_no_drift_however_tight_the_limit_is();
  }

  // These cars have each had a healthy sender blamed.
  for (uint64_t known : {21, 23, 33, 37, 45, 48, 53, 58, 74, 96}) {
    seed = known;
    healthy_senders_are_never_blamed();
  }
  for (uint64_t known : {95, 145, 255, 258, 488}) {
    seed = known;
    no_sender_is_blamed_however_long_the_wire_is_full();
  }
  std::puts("The C++ tests passed.");
}
