// A cyclic message's learned period is compared with its cycle time.

import bustiming { Frame, Reader, Settings, WrongCycle }
import ./helpers/bench {
  Queued, burst, counter_at, crowd, cyclic, dropper, frame_time, ms, transmit, us, with_overrun,
  without_counters,
}
import ./helpers/runs { about_watched, defaults, every_cycle, expecting, hear, hear_all }
import ./helpers/timestamps { counted, stamped, times, watched }

// Message 200 comes at 10 ms, and then after each spell's gap in microseconds, that many times.
fn in_spells(spells: [(Int, Int)]) -> List<Frame> {
  var stamps: List<Int> = [10 * ms]
  for (gap, frames) in spells {
    for _ in 0..frames { stamps.push(stamps[stamps.size - 1] + gap * us) }
  }

  counted(0x200, stamps)
}

fn wrong_cycles(frames: [Frame]) -> List<Text> {
  var reader = expecting()
  hear_all(edit reader, frames).filter(line => line.contains("cycle of"))
}

test "a wrong cycle is reported once, as soon as the period is learned" {
  var reader = expecting()
  frames = in_spells([(20_000, 199)])
  expect hear(edit reader, frames[..31]) == []
  reader.push(frames[31])
  [episode] = reader.take_episodes() else panic("not one episode")
  expect episode.finding == :wrong_cycle(WrongCycle { cycle_time: 10 * ms, period: 20 * ms })
  expect (episode.id, episode.from, episode.to, episode.frames) == (watched, 9778 * us, 630 * ms, 0)
  expect episode.traffic.shares.map(share => (share.id, share.frames)) == [(watched, 32)]
  expect hear_all(edit reader, frames[32..]) == []
}

test "a period may differ from its cycle time by the tolerance, and by the error in measuring it" {
  (gap, episodes) = each((10_900, 0), (11_003, 0), (11_004, 1), (9100, 0), (8997, 0), (8996, 1))
  var reader = expecting()
  expect hear_all(edit reader, in_spells([(gap, 31)])).size == episodes
  reader = expecting()
  expect hear_all(edit reader, in_spells([(10_900, 199)])) == []
}

test "the tolerance for a wrong cycle is the one in the settings" {
  (tolerance_percent, gap, episodes) = each((1, 10_099, 0), (1, 10_110, 1), (25, 12_499, 0))
  var reader = Reader(Settings { ..defaults, tolerance_percent })
  reader.declare(watched, every_cycle(10 * ms))
  expect hear_all(edit reader, in_spells([(gap, 199)])).size == episodes
}

test "a period that drifts out of the tolerance is a drift and a wrong cycle" {
  var reader = expecting()
  expect hear_all(edit reader, in_spells([(10_000, 199), (12_000, 200)])) == [
    "512: cycle of 12000 for 10000 us, 2011-2384",
    "512: drift from 10000 to 12000 us, 2011-2383",
  ]
}

test "there's no second wrong cycle until the period has been within the tolerance" {
  (between, episodes) = each((10_000, 2), (11_000, 2), (11_001, 1), (8000, 1), (20_000, 1))
  expect wrong_cycles(in_spells([(12_000, 100), (between, 300), (13_000, 100)])).size == episodes
}

test "losing the period doesn't allow a second wrong cycle" {
  uneven = List.filled_by(200, at => (3000 + at * at * 7919 % 20_000, 1))
  var reader = expecting()
  story = hear_all(edit reader, in_spells([(12_000, 100)] + uneven + [(12_000, 100)]))
  expect story.count(line => line.contains("lost its period")) == 1
  expect story.count(line => line.contains("cycle of")) == 1
}

test "a period that's learned as the run ends can be a wrong cycle" {
  expect wrong_cycles(in_spells([(10_000, 199), (12_000, 20)]))
    == ["512: cycle of 12000 for 10000 us, 2059-2240"]
}

test "a message that isn't declared has no wrong cycle" {
  expect wrong_cycles(stamped(0x100, times(10 * ms, 2000 * ms, 20 * ms))) == []
}

test "a period that's stretched by dropped frames isn't a wrong cycle" {
  duration = each(222 * us, 270 * us)
  expect wrong_cycles(transmit(dropper(1 * ms, 1000) + crowd(400), duration)) == []
}

test "a wrong cycle is held back while the sender has the benefit of the doubt" {
  // The frame at 200 ms waits for 11 ms, and is the oldest of the 32 that end at 820.
  own = cyclic(0x200, 0, 20 * ms, 100)
  flood = burst(1, 200 * ms - 1, 48)
  expect wrong_cycles(transmit(own + flood)) == ["512: cycle of 20000 for 10000 us, 0-620"]
  expect wrong_cycles(transmit(without_counters(own) + flood))
    == ["512: cycle of 20000 for 10000 us, 220-840"]
}

// Twenty bursts, each of which holds the wire for `length`.
fn bursts(first: Int, gap: Int, length: Int) -> List<Queued> {
  times(first, first + 19 * gap, gap).flat_map(at => burst(1, at, length / frame_time))
}

test "a healthy sender that drops whole turns of its counter has no wrong cycle" {
  size = each(2, 4, 16)
  var own = with_overrun(cyclic(0x200, 0, 10 * ms, 1000), each(:drops, :replaces))
  for at, edit frame in own { frame.counter = counter_at(at, size) }

  // Only two frames get through between bursts, so the period seems to be half of the bursts'.
  gap = (size + 2) * 10 * ms
  turns = bursts(5 * ms, gap, gap - 13 * ms)

  // Shorter bursts may follow, which keep that period alive.
  later = each(List<Queued>(), bursts(20 * gap + 5 * ms, gap / 2, gap / 2 - 3 * ms))
  expect wrong_cycles(transmit(own + turns + later)) == []
}

test "a long flood doesn't hide a sender that's too slow when the wire has room" {
  own = with_overrun(cyclic(0x200, 0, 20 * ms, 100), :drops)
  expect wrong_cycles(transmit(own + burst(1, 200 * ms - 1, 900)))
    == ["512: cycle of 20000 for 10000 us, 0-820"]
}

test "waits that are shorter than a turn of its counter don't hide a sender that's too slow" {
  ahead = times(0, 1200 * ms, 12 * ms).flat_map(at => burst(1, at, 13))
  expect wrong_cycles(transmit(cyclic(0x200, 0, 12 * ms, 100) + ahead))
    == ["512: cycle of 12000 for 10000 us, 2-375"]
}

test "waits of a third of a turn don't hide a slow sender whose counter has two values" {
  var own = cyclic(0x200, 12 * ms, 12 * ms, 100)
  for at, edit frame in own { frame.counter = counter_at(at, size: 2) }
  ahead = own.flat_map(queued => burst(0x010, queued.at, 12))
  var reader = expecting()
  expect about_watched(hear_all(edit reader, transmit(own + ahead, 250 * us)))
    == ["512: cycle of 12000 for 10000 us, 15-387"]
}
