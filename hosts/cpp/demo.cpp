// A small test program. It runs a simulated bench with some faults, and prints what the reader finds.
#include <cinttypes>
#include <cstdio>

#include "bench.hpp"

using namespace bench;

static double in_ms(int64_t time) { return double(time) / ms; }

static const char *name_of(bustiming_Cause cause) {
  return cause == bustiming_Cause_congestion ? "congestion" : "sender";
}

static void print(const bustiming::Episode &episode) {
  std::printf("%6.1f ms  %03X  ", in_ms(episode.from), episode.id.number);
  const bustiming_Finding &finding = episode.finding;
  switch (finding.kind) {
    case bustiming_Finding_delay:
      std::printf("%" PRId64 " late by up to %.1f ms (%s)", episode.frames,
                  in_ms(finding.delay.sent - finding.delay.due), name_of(finding.delay.cause));
      break;
    case bustiming_Finding_loss:
      std::printf("%" PRId64 " lost (%s)", episode.frames, name_of(finding.loss.cause));
      break;
    case bustiming_Finding_restart:
      std::printf("restarted after %.1f ms", in_ms(episode.to - episode.from));
      break;
    case bustiming_Finding_drift:
      std::printf("drifted from %.2f to %.2f ms", in_ms(finding.drift.old_period),
                  in_ms(finding.drift.new_period));
      break;
    case bustiming_Finding_irregular:
      std::printf("lost its period of %.2f ms", in_ms(finding.irregular.period));
      break;
    case bustiming_Finding_timeout:
      std::printf("%s for %.1f ms (%s)", finding.timeout.has_come ? "away" : "not yet come",
                  in_ms(episode.to - episode.from), name_of(finding.timeout.cause));
      break;
    case bustiming_Finding_wrong_cycle:
      std::printf("comes every %.2f ms instead of %.2f", in_ms(finding.wrong_cycle.period),
                  in_ms(finding.wrong_cycle.cycle_time));
      break;
  }

  const bustiming_Traffic &traffic = episode.traffic;
  if (traffic.busy == 0) {
    std::puts(", wire idle");
  } else {
    std::printf(", wire %.0f%% busy, most of all with %03X\n",
                100.0 * double(traffic.busy) / double(traffic.to - traffic.from),
                traffic.shares.data[0].id.number);
  }
}

int main() {
  std::vector<Sender> senders = {
      {0x100, 10 * ms, 0 * ms, 100 * us, 16, late(1000 * ms, 1030 * ms, 3 * ms)},
      {0x200, 20 * ms, 1 * ms, 100 * us, 15, lossy(2000 * ms, 2040 * ms)},
      {0x300, 10 * ms, 5 * ms, 100 * us, 16, reboot(3000 * ms, 3212 * ms)},
      {0x400, 20 * ms, 7 * ms, 100 * us, 0, new_period(4000 * ms, 20'400 * us)},
      burst(0x050, 1499 * ms, 20),
  };

  bustiming::Reader reader(bustiming::default_settings(bit_rate));
  int64_t now = 0;
  run(senders, 5 * second, 1, [&](const Sent &sent) {
    now = sent.frame.time;
    reader.push(sent.frame);
    for (const auto &episode : reader.take_episodes()) print(episode);
  });

  reader.finish(now);
  for (const auto &episode : reader.take_episodes()) print(episode);

  std::puts("");
  for (const auto &message : reader.summaries()) {
    std::printf("%03X  %3" PRId64 " frames, ", message.id.number, message.frames);
    if (message.period.is_some) {
      std::printf("every %.2f ms\n", in_ms(message.period.value));
    } else {
      std::puts("no stable period");
    }
  }
}
