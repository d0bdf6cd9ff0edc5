// A message never loses its period without an episode that says so.

import bustiming { Irregular }
import ./helpers/bench { Queued, burst, cyclic, ms, postponed, us, without, without_counters }
import ./helpers/runs { episodes_of, reader_after, story }

// Message 200 (hex) is on time for 200 frames, then 3, 7 and 4 ms late in turn, and then on time.
fn struggling(uneven: Size, after: Size) -> List<Queued> {
  var queued = cyclic(0x200, 0, 10 * ms, 200 + uneven + after)
  for at in 0..uneven { queued[200 + at].at += [3, 7, 4][at % 3] * ms }
  queued
}

test "a sender that's unevenly late is reported once, however long that lasts" {
  uneven = each(1..=200)
  [episode] = episodes_of(struggling(uneven, 200)) else panic("not one episode")
  expect episode.from / ms == 2000
}

test "80 unevenly late frames are a delay, and 81 are a lost period" {
  expect story(struggling(80, 200)) == ["512: 80 late by sender, 2000-2797"]
  expect story(struggling(81, 200)) == ["512: lost its period of 10000 us, 2000-2950"]
}

test "a lost period is reported with its traffic as soon as it's given up, and can be relearned" {
  queued = struggling(200, 200)
  var before = reader_after(queued[..295]), after = reader_after(queued[..296])
  expect before.take_episodes() == [] and before.summaries()[0].period == 10 * ms
  [episode] = after.take_episodes() else panic("not one episode")
  expect episode.finding == :irregular(Irregular { period: 10 * ms }) and episode.frames == 0
  expect (episode.from, episode.to) == (2_000_008 * us, 2_954_008 * us)
  expect (episode.traffic.from, episode.traffic.to) == (episode.from, episode.to)
  expect episode.traffic.shares.map(share => share.frames) == [95]

  expect episodes_of(queued) == [episode]
  expect reader_after(queued).summaries()[0].period == 10 * ms
}

test "a run that ends with a message irregular, or silent since, has just that one episode" {
  (uneven, end, to) = each((200, 20_000 * ms, 2954), (40, 2_394_230 * us, 2393))
  var reader = reader_after(struggling(uneven, 0))
  reader.finish(end)
  [episode] = reader.take_episodes() else panic("not one episode")
  expect episode.finding == :irregular(Irregular { period: 10 * ms })
  expect (episode.from / ms, episode.to / ms) == (2000, to)
  expect reader.summaries()[0].period is none
}

test "each time that the period is lost is an episode" {
  again = postponed(struggling(120, 80), 0, 400, 4000 * ms)
  expect story(struggling(120, 80) + again) == [
    "512: lost its period of 10000 us, 2000-2954",
    "512: lost its period of 10000 us, 6000-6954",
  ]
}

test "a lost period takes in an earlier late frame only if that hasn't been reported" {
  expect story(postponed(struggling(200, 0), 190, 191, 3 * ms))
    == ["512: lost its period of 10000 us, 1900-2857"]
  expect story(postponed(struggling(200, 0), 180, 181, 3 * ms))
    == ["512: 1 late by sender, 1800-1803", "512: lost its period of 10000 us, 2000-2954"]
}

test "a lost period doesn't take in the frames that were lost to congestion just before" {
  queued = without(struggling(200, 0), 151, 200) + burst(1, 1499 * ms, 2160)
  expect story(without_counters(queued)).any(line => line.contains("period of 10000 us, 2000-"))
}

test "a rush of frames can lose the period before the first of them was due" {
  queued = cyclic(5, 0, 100 * ms, 50) + burst(5, 4901 * ms, 100)
  expect story(queued) == ["5: lost its period of 100000 us, 4922-4922"]
}
