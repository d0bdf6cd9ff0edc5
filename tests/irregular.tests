// A message never loses its period without an episode that says so.

import ./bench { Queued, cyclic, episodes_of, ms }

// Message 200 (hex) is on time for 200 frames, then 3, 7 and 4 ms late in turn, and then on time.
fn struggling(uneven: Size, after: Size) -> List<Queued> {
  var queued = cyclic(0x200, 0, 10 * ms, 200 + uneven + after)
  for at in 0..uneven { queued[200 + at].at += [3, 7, 4][at % 3] * ms }
  queued
}

test "a sender that's unevenly late is reported once, however long that lasts" {
  uneven = each(1..=200)
  [episode] = episodes_of(struggling(uneven, 200)) else panic("not one episode")
  expect episode.from / ms == 2000
}
