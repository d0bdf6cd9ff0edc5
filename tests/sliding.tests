// A sender whose clock slides through other traffic isn't late when it comes out.

import bustiming { Delay, Episode, Loss }
import random
import ./helpers/bench {
  Queued, burst, counted_if, cyclic, ms, postponed, transmit, us, without_counters,
}
import ./helpers/rig { one_of }
import ./helpers/runs { about_watched, episodes_of, has_period, hear_all, new_reader }
import ./helpers/timestamps { jittered, times, watched }

// Message 200 is queued every 10 ms up to 3 s, and then every 10.01 ms.
fn sliding() -> List<Queued> {
  var queued = cyclic(0x200, 10 * ms, 10 * ms, 1000)
  for at in 300..1000 { queued[at].at += (at - 299) * 10 * us }
  queued
}

fn eight_every_10_ms() -> List<Queued> {
  times(10_250 * us, 10_000_250 * us, 10 * ms).flat_map(at => burst(0x100, at, 8))
}

test "a clock that slows by 0.1% has only its delays by congestion" {
  own = each(sliding(), without_counters(sliding()))
  var reader = new_reader()
  lines = about_watched(hear_all(edit reader, transmit(eight_every_10_ms() + own, 250 * us)))
  expect lines == ["512: 203 late by congestion, 3250-5272"]
  expect has_period(reader, 10_010 * us)
}

test "a frame that's really late is found after its sender has slid through traffic" {
  late = postponed(sliding(), 799, 800, 3 * ms)
  own = each(late, without_counters(late))
  var reader = new_reader()
  lines = about_watched(hear_all(edit reader, transmit(eight_every_10_ms() + own, 250 * us)))
  expect lines == ["512: 203 late by congestion, 3250-5272", "512: 1 late by sender, 8005-8008"]
  expect has_period(reader, 10_010 * us)
}

test "a frame that's really late is found after a single long wait" {
  late = postponed(cyclic(0x200, 10 * ms, 10 * ms, 200), 100, 101, 3 * ms)
  var reader = new_reader()
  lines =
    about_watched(hear_all(edit reader, transmit(burst(0x010, 999 * ms, 30) + late, 250 * us)))
  expect lines == ["512: 1 late by congestion, 1000-1006", "512: 1 late by sender, 1010-1013"]
  expect has_period(reader, 10 * ms)
}

test "each frame in a row that waits lets its sender slide by 2% unseen" {
  (waits, spared, blamed) = each((1, 1200, 1300), (15, 3950, 4100))
  (lateness, delays) = each((spared, 0), (blamed, 1))
  traffic = times(1000 * ms, (990 + 10 * waits) * ms, 10 * ms).flat_map(at => burst(1, at, 12))
  late = postponed(cyclic(0x200, 0, 10 * ms, 200), 100 + waits, 101 + waits, lateness * us)
  var reader = new_reader()
  lines = about_watched(hear_all(edit reader, transmit(traffic + late, 250 * us)))
  expect lines.count(line => line.contains("by sender")) == delays
  expect has_period(reader, 10 * ms)
}

// Its period changes by up to 2%, with up to 5% of jitter, among bursts that have about that
// period.
fn episodes_of_slide(seed: u64, has_counter: Bool) -> List<Episode> {
  var rng = random.new(seed)
  change = (33 + rng.below(200)) * 10 * ms
  period = 10 * ms + (rng.below(401) - 200) * us / one_of(edit rng, [1, 1, 4, 20])
  due = times(0, change, 10 * ms) + times(change + period, 7000 * ms, period)
  var own = cyclic(0x200, 0, 10 * ms, due.size), traffic = List<Queued>()
  most = one_of(edit rng, [0, 100, 490]) * us
  for at, time in jittered(edit rng, due, most) { own[at].at = time }
  for _ in 0..1 + rng.below(2) {
    frames = 1 + rng.below(16)
    gap = 10 * ms + rng.below(2) * (rng.below(201) - 100) * us
    traffic.append(times(rng.below(10 * ms), 6900 * ms, gap).flat_map(at => burst(1, at, frames)))
  }

  episodes_of(traffic + counted_if(has_counter, own)).filter(episode => episode.id == watched)
}

test "no sender whose period changes by up to 2% is blamed for a delay, whatever it slides through" (
  seed: u64,
  has_counter: Bool,
) {
  for episode in episodes_of_slide(seed, has_counter) {
    expect episode.finding is not :delay(Delay { cause: :sender, .. })
  }
}

fn expect_no_loss(seed: u64, has_counter: Bool) {
  for episode in episodes_of_slide(seed, has_counter) {
    expect episode.finding is not :loss(Loss { cause: :sender, .. }) | :restart(_)
  }
}

test "with no counter, a sender that slides a whole period between schedules has lost nothing" {
  expect_no_loss(u64(each(64, 185, 212, 542, 563)), has_counter: false)
}

test "no sender whose period changes by up to 2% is blamed for a loss" (
  seed: u64,
  has_counter: Bool,
) {
  expect_no_loss(seed, has_counter)
}
