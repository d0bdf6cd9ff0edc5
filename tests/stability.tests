import bustiming { Episode, Reader, Settings }
import random
import ./helpers/bench { Queued, burst, counted_if, cyclic, healthy, ms, postponed, transmit, us }
import ./helpers/runs { defaults, episodes_of, reader_after, story }

// Message 5 keeps its period for `steady` frames. After that each gap is 10 ms, give or take
// `spread`.
fn wandering(seed: u64, steady: Size, spread: Int, frames: Size = 600) -> List<Queued> {
  var rng = random.new(seed), queued = cyclic(5, 0, 10 * ms, frames)
  for at in steady..queued.size {
    queued[at].at = queued[at - 1].at + 10 * ms - spread + rng.below(2 * spread)
  }

  queued
}

test "a message with no stable period is never called late" (seed: u64, has_counter: Bool) {
  queued = wandering(seed, 1, 8 * ms)
  expect story(counted_if(has_counter, queued)) == []
}

test "nor is one that turns irregular, and it loses its period" (seed: u64, has_counter: Bool) {
  queued = wandering(seed, 100, 8 * ms)
  [episode] = episodes_of(counted_if(has_counter, queued)) else { panic("not one episode") }

  expect episode.finding is :irregular(_)
  expect reader_after(queued).summaries()[0].period is none
}

test "nor is one that's timed from its last frame, and wanders a little each time" (seed: u64) {
  expect not story(wandering(seed, 1, 400 * us)).any(line => line.contains("late"))
}

fn delays_among(episodes: [Episode]) -> Int {
  episodes.count(episode => episode.id.number == 5 and episode.finding is :delay(_))
}

test "one whose gaps vary by just over the tolerance is seldom called late" {
  set_time_limit(120s)
  delays =
    List.filled_by(100, seed => delays_among(episodes_of(wandering(u64(seed), 1, 1200 * us, 6001))))
  runs = delays.count(count => count > 0)
  expect runs <= 15 and delays.sum() <= 100
}

// Only a message that has a period can be called late.
test "a period that's gained by luck is soon lost, whatever the tolerance and however it waits" {
  set_time_limit(120s)
  tolerance_percent = each(2, 10, 25)
  has_counter = each(true, false)
  traffic = List.filled_by(each(0, 200), at => burst(1, at * 300 * ms, 40)).flat_map(all => all)
  var frames_with_period = 0
  for seed in 0..10 {
    own = wandering(u64(seed), 1, tolerance_percent * 120 * us, 6000)
    var reader = Reader(Settings { ..defaults, tolerance_percent })
    for frame in transmit(traffic + counted_if(has_counter, own)) {
      reader.push(frame)
      if frame.id.number == 5 and reader.summaries().last()?.period is not none {
        frames_with_period += 1
      }
    }
  }

  expect frames_with_period < 10 * 6000 / 3
}

test "a late sender is reported once 16 frames have kept the schedule again" {
  late = postponed(healthy(), 50, 51, 3 * ms)
  var before = reader_after(late[..66]), after = reader_after(late[..67])
  expect before.take_episodes().is_empty() and after.take_episodes().size == 1
}

test "a sender that's late for a long time and recovers is reported" {
  frames = each(15, 20, 28, 31)
  expect story(postponed(healthy(), 50, 50 + frames, 3 * ms))
    == ["5: {frames} late by sender, 500-{493 + 10 * frames}"]
}

test "a schedule that slips for good is reported, and then relearned" {
  expect story(postponed(postponed(healthy(), 50, 200, 3 * ms), 150, 151, 2 * ms))
    == ["5: 32 late by sender, 500-813", "5: 1 late by sender, 1503-1505"]
}

test "a sender that's late for every third frame is reported each time" {
  var queued = healthy()
  for at in 50..200 by 3 { queued[at].at += 3 * ms }
  expect story(queued).size == 50
}

test "a sender that's still late when the run ends is reported" {
  frames = each(1, 10, 16, 17, 25)
  expect story(postponed(healthy(), 200 - frames, 200, 3 * ms))
    == ["5: {frames} late by sender, {2000 - 10 * frames}-1993"]
}
