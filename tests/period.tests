// Which messages are given a period. One that has none is never called late.

import bustiming { Episode, Frame, Reader, Settings }
import random
import ./helpers/bench { Queued, burst, counted_if, cyclic, ms, transmit, us }
import ./helpers/rig { one_of }
import ./helpers/runs { defaults, episodes_of, hear, new_reader, reader_after, story }
import ./helpers/timestamps { frames_at, jittered, times }

// Message 5 keeps its period for `steady` frames. After that each gap is 10 ms, give or take
// `spread`.
fn wandering(seed: u64, steady: Size, spread: Int, frames: Size = 600) -> List<Queued> {
  var rng = random.new(seed), queued = cyclic(5, 0, 10 * ms, frames)
  for at in steady..queued.size {
    queued[at].at = queued[at - 1].at + 10 * ms - spread + rng.below(2 * spread)
  }

  queued
}

test "a message with no stable period is never called late" (seed: u64, has_counter: Bool) {
  queued = wandering(seed, 1, 8 * ms)
  expect story(counted_if(has_counter, queued)) == []
}

test "a message that turns irregular isn't called late, and loses its period" (
  seed: u64,
  has_counter: Bool,
) {
  queued = wandering(seed, 100, 8 * ms)
  [episode] = episodes_of(counted_if(has_counter, queued)) else { panic("not one episode") }

  expect episode.finding is :irregular(_)
  expect reader_after(queued).summaries()[0].period is none
}

test "a message that's timed from its last frame, and wanders a little, isn't called late" (
  seed: u64,
) {
  expect not story(wandering(seed, 1, 400 * us)).any(line => line.contains("late"))
}

fn delays_among(episodes: [Episode]) -> Int {
  episodes.count(episode => episode.id.number == 5 and episode.finding is :delay(_))
}

test "a message whose gaps vary by just over the tolerance is seldom called late" {
  set_time_limit(120s)
  delays =
    List.filled_by(100, seed => delays_among(episodes_of(wandering(u64(seed), 1, 1200 * us, 6001))))
  runs = delays.count(count => count > 0)
  expect runs <= 15 and delays.sum() <= 100
}

// Only a message that has a period can be called late.
test "a period that's gained by luck is soon lost, whatever the tolerance and however it waits" {
  set_time_limit(120s)
  tolerance_percent = each(2, 10, 25)
  has_counter = each(true, false)
  traffic = List.filled_by(each(0, 200), at => burst(1, at * 300 * ms, 40)).flat_map(all => all)
  var frames_with_period = 0
  for seed in 0..10 {
    own = wandering(u64(seed), 1, tolerance_percent * 120 * us, 6000)
    var reader = Reader(Settings { ..defaults, tolerance_percent })
    for frame in transmit(traffic + counted_if(has_counter, own)) {
      reader.push(frame)
      if frame.id.number == 5 and reader.summaries().last()?.period is not none {
        frames_with_period += 1
      }
    }
  }

  expect frames_with_period < 10 * 6000 / 3
}

fn period_after(frames: [Frame]) -> Int? {
  var reader = new_reader()
  _ = hear(edit reader, frames)
  reader.summaries()[0].period
}

test "a lone message that settles on a period gets it, as it would have from the start" (
  seed: u64,
  has_counter: Bool,
) {
  var rng = random.new(seed)
  steady = times(10 * ms, (1 + rng.below(400)) * 10 * ms, 10 * ms)
  var before = jittered(edit rng, steady, rng.below(2) * rng.below(900 * us))
  for _ in 0..rng.below(2) * rng.below(150) {
    before.push(before[before.size - 1] + 1 * ms + rng.below(20 * ms))
  }

  change = one_of(edit rng, [20, 50, 200, 8000]) * us
  period = 10 * ms - change + rng.below(2 * change)
  start = before[before.size - 1] + period + rng.below(2) * rng.below(period)
  settled = jittered(edit rng, times(start, start + 1000 * period, period), rng.below(period / 12))

  // Jitter makes either measurement a little rough, but the past mustn't add to that.
  fresh = period_after(frames_at(settled, has_counter)) else return
  expect period_after(frames_at(before + settled, has_counter)) is some(found)
    and (found - period).abs() <= max((fresh - period).abs(), period / 1000)
}

test "a period takes 32 frames to learn" {
  expect reader_after(cyclic(1, 0, 10 * ms, 31)).summaries()[0].period is none
}

test "a counter lets a period be learned while frames are being lost" {
  lossy = cyclic(1, 0, 10 * ms, 60).filter(each => each.at % (50 * ms) != 0)
  expect reader_after(lossy).summaries()[0].period == 10 * ms
}
