// A sender whose frames jitter, and whose period changes.

import bustiming { Frame }
import random
import ./helpers/bench { ms, us }
import ./helpers/rig { one_of }
import ./helpers/runs { has_period, hear, new_reader, run_to_end, told }
import ./helpers/timestamps { frames_at, jittered, stamped, times }

// 1,000 frames every 10 ms and then 5,000 every 10.1 ms, with the `jitter` added to them in turn.
fn slowing(jitter: [Int]) -> List<Int> {
  var stamps =
    times(10 * ms, 10_000 * ms, 10 * ms) + times(10_010_100 * us, 60_500 * ms, 10_100 * us)
  for at, edit stamp in stamps { stamp += jitter[at % jitter.size] * us }
  stamps
}

// The first episode has to be a drift to 10.1 ms. This tells the rest.
fn after_drift(frames: [Frame], end: Int? = none) -> List<Text> {
  var reader = new_reader()
  episodes = run_to_end(edit reader, frames, end else (frames[frames.size - 1].time + 1 * ms))
  expect episodes[0].finding is :drift(drift)
    and (drift.old_period - 10 * ms).abs() <= 10 * us
    and (drift.new_period - 10_100 * us).abs() <= 10 * us
  expect has_period(reader, 10_100 * us)
  told(episodes[1..])
}

test "a sender that slows while every other frame is a little later has drifted" {
  expect after_drift(frames_at(slowing([600, 0]), each(true, false))) == []
}

test "and a late frame is found after that" {
  var stamps = slowing([600, 0])
  stamps[4999] += 5 * ms
  expect after_drift(frames_at(stamps, each(true, false))) == ["512: 1 late by sender, 50399-50404"]
}

test "so is its dying" {
  expect after_drift(frames_at(slowing([600, 0]), each(true, false)), end: 65_500 * ms)
    == ["512: 493 lost by sender, 60499-65500"]
}

test "with no counter, it has only lost the frames that are missing" {
  frames = stamped(0x200, slowing([500, 250, 0]))
  expect after_drift(frames) == []
  expect after_drift(frames[..5000] + frames[5020..]) == ["512: 20 lost by sender, 50400-50612"]
}

fn period_after(frames: [Frame]) -> Int? {
  var reader = new_reader()
  _ = hear(edit reader, frames)
  reader.summaries()[0].period
}

test "a lone message that settles on a period gets it, as it would have from the start" (
  seed: u64,
  has_counter: Bool,
) {
  var rng = random.new(seed)
  steady = times(10 * ms, (1 + rng.below(400)) * 10 * ms, 10 * ms)
  var before = jittered(edit rng, steady, rng.below(2) * rng.below(900 * us))
  for _ in 0..rng.below(2) * rng.below(150) {
    before.push(before[before.size - 1] + 1 * ms + rng.below(20 * ms))
  }

  change = one_of(edit rng, [20, 50, 200, 8000]) * us
  period = 10 * ms - change + rng.below(2 * change)
  start = before[before.size - 1] + period + rng.below(2) * rng.below(period)
  settled = jittered(edit rng, times(start, start + 1000 * period, period), rng.below(period / 12))

  // Jitter makes either measurement a little rough, but the past mustn't add to that.
  fresh = period_after(frames_at(settled, has_counter)) else return
  expect period_after(frames_at(before + settled, has_counter)) is some(found)
    and (found - period).abs() <= max((fresh - period).abs(), period / 1000)
}
