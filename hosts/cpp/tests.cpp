// Tests the built library from C++, against a simulated bench that knows what really happened.
#include <cstdio>
#include <cstdlib>
#include <map>

#include "bench.hpp"

using namespace bench;
using bustiming::Reader;

namespace {

uint64_t seed;

#define EXPECT(condition)                                                                     \
  do {                                                                                        \
    if (condition) break;                                                                     \
    std::printf("%s, line %d, seed %d: %s\n", __func__, __LINE__, int(seed), #condition);     \
    std::exit(1);                                                                             \
  } while (false)

template <typename Error, typename Call>
bool throws(Call call) {
  try {
    call();
  } catch (const Error &) {
    return true;
  }
  return false;
}

void bad_settings_throw() {
  EXPECT(throws<std::invalid_argument>([] { bustiming::default_settings(0); }));
  bustiming::Settings settings = bustiming::default_settings(bit_rate);
  settings.tolerance_percent = 26;
  EXPECT(throws<std::invalid_argument>([&] { Reader reader(settings); }));
}

void a_refused_frame_leaves_the_reader_usable() {
  Reader reader(bustiming::default_settings(bit_rate));
  bustiming::Frame frame{};
  frame.time = 2 * ms;
  reader.push(frame);
  frame.time = 1 * ms;
  EXPECT(throws<bustiming::Refused>([&] { reader.push(frame); }));
  frame.time = 3 * ms;
  reader.push(frame);
  EXPECT(reader.summaries()[0].frames == 2);
}

void periods_and_stretches_match_the_bench() {
  std::vector<Sender> senders = car(seed);
  Reader reader(bustiming::default_settings(bit_rate));
  std::vector<Sent> sent;
  std::map<uint32_t, int> unhindered;
  run(senders, 10 * second, seed, [&](const Sent &each) {
    reader.push(each.frame);
    sent.push_back(each);
    unhindered[each.frame.id.number] += each.started == each.queued;
  });

  auto summaries = reader.summaries();
  EXPECT(summaries.size() == senders.size());
  for (size_t index = 0; index < senders.size(); index++) {
    int64_t period = senders[index].period;
    EXPECT(summaries[index].period.is_some);

    // A message that seldom finds the wire idle can only be measured roughly.
    bool is_rough = 2 * unhindered[senders[index].id] < summaries[index].frames;
    EXPECT(std::abs(summaries[index].period.value - period) < period / (is_rough ? 500 : 2000));
  }

  // A stretch can be out by one frame's stuff bits and the timestamps' error, and by no more.
  const int64_t unknowable = 24 * bit_time + 6 * us;
  size_t at = 0;
  for (const auto &stretch : reader.stretches(-second, 11 * second)) {
    EXPECT(std::abs(stretch.from - sent[at].started) <= unknowable);
    EXPECT(at == 0 || sent[at].started > sent[at - 1].frame.time + 1 * us);
    for (int64_t more = 1; more < stretch.frames; more++, at++) {
      EXPECT(sent[at + 1].started - sent[at].frame.time <= unknowable);
    }
    EXPECT(stretch.to == sent[at++].frame.time);
  }
  EXPECT(at == sent.size());
}

}  // namespace

// The argument is how many different cars to try.
int main(int argc, char **argv) {
  bad_settings_throw();
  a_refused_frame_leaves_the_reader_usable();
  uint64_t cars = argc > 1 ? std::strtoull(argv[1], nullptr, 10) : 20;
  for (seed = 1; seed <= cars; seed++) {
    periods_and_stretches_match_the_bench();
  }
  std::puts("The C++ tests passed.");
}
