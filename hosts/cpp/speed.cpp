// Checks that declaring 200 messages adds at most half to the time that a run spends in the library.
#include <algorithm>
#include <cstdio>
#include <ctime>

#include "bench.hpp"

using namespace bench;

namespace {

struct Scene {
  const char *name;
  std::vector<Sender> declared, others;
  int64_t half_cycles;  // Each message's timeout.
  bool has_clock_calls = false;
};

// Messages with identifiers from 0x100, whose frames are spread evenly over their period.
std::vector<Sender> spread(uint32_t count, int64_t period, Fault fault = nullptr) {
  std::vector<Sender> senders;
  for (uint32_t index = 0; index < count; index++) {
    senders.push_back({0x100 + index, period, period / count * (index * 37 % count), 50 * us, 16, fault});
    senders.back().overrun = Overrun::drops;
  }
  return senders;
}

double seconds_to_read(const Scene &scene, const std::vector<bustiming::Frame> &frames, bool declares) {
  std::clock_t start = std::clock();
  bustiming::Reader reader(bustiming::default_settings(bit_rate));
  for (const Sender &sender : scene.declared) {
    if (declares) reader.declare_cyclic(id_of(sender), sender.period, sender.period * scene.half_cycles / 2, 0);
  }
  for (const auto &frame : frames) {
    reader.push(frame);
    if (declares && scene.has_clock_calls) reader.advance(frame.time);
    reader.take_episodes();
  }
  reader.finish(frames.back().time);
  return double(std::clock() - start) / CLOCKS_PER_SEC;
}

bool is_fast_enough(const Scene &scene) {
  std::vector<Sender> senders = scene.declared;
  senders.insert(senders.end(), scene.others.begin(), scene.others.end());
  std::vector<bustiming::Frame> frames;
  run(senders, 60 * second, 1, [&](const Sent &each) { frames.push_back(each.frame); });

  // The machine's own speed comes and goes, so each try times the two runs back to back. The try
  // with the median ratio counts.
  std::vector<std::pair<double, double>> tries(21);
  for (auto &times : tries) times = {seconds_to_read(scene, frames, false), seconds_to_read(scene, frames, true)};
  std::sort(tries.begin(), tries.end(), [](auto a, auto b) { return a.second / a.first < b.second / b.first; });
  auto [plain, declared] = tries[tries.size() / 2];
  double scale = 1e9 / double(frames.size());
  std::printf("%s: %.0f ns a frame, and %.0f with declarations\n", scene.name, plain * scale, declared * scale);
  return declared <= 1.5 * plain;
}

}  // namespace

int main() {
  std::vector<Sender> mixed = spread(199, 1 * second);
  mixed.push_back({0x50, 1 * ms});
  const Scene scenes[] = {
      {"healthy", spread(200, 100 * ms), {}, 6},
      {"tight timeouts", spread(200, 100 * ms), {}, 3},
      {"clock calls", spread(200, 100 * ms), {}, 6, true},
      {"one fast message", mixed, {}, 3},
      {"none ever comes", spread(200, 10 * ms, lossy(0, INT64_MAX)), {{0x50, 1 * ms}}, 6},
      {"a long flood", spread(200, 100 * ms), {burst(0x10, 20 * second, 40'000)}, 6},
  };

  bool is_ok = true;
  for (const Scene &scene : scenes) is_ok &= is_fast_enough(scene);
  return is_ok ? 0 : 1;
}
