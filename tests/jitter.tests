// A sender whose frames jitter, and whose period changes.

import bustiming { Frame }
import ./bench { ms, new_reader, us }
import ./expected { frames_at, has_period, hear_all, stamped, times }

// 1,000 frames every 10 ms and then 5,000 every 10.1 ms, with the `jitter` added to them in turn.
fn slowing(jitter: [Int]) -> List<Int> {
  var stamps =
    times(10 * ms, 10_000 * ms, 10 * ms) + times(10_010_100 * us, 60_500 * ms, 10_100 * us)
  for at, edit stamp in stamps { stamp += jitter[at % jitter.size] * us }
  stamps
}

// The first episode has to be a drift to 10.1 ms. This tells the rest.
fn after_drift(frames: [Frame], end: Int? = none) -> List<Text> {
  var reader = new_reader()
  lines = hear_all(edit reader, frames, end)
  expect lines[0].starts_with("512: drift from 10000 to 10100 us")
  expect has_period(reader, 10_100 * us)
  lines[1..]
}

test "a sender that slows while every other frame is a little later has drifted" {
  expect after_drift(frames_at(slowing([600, 0]), each(true, false))) == []
}

test "and a late frame is found after that" {
  var stamps = slowing([600, 0])
  stamps[4999] += 5 * ms
  expect after_drift(frames_at(stamps, each(true, false))) == ["512: 1 late by sender, 50399-50404"]
}

test "so is its dying" {
  expect after_drift(frames_at(slowing([600, 0]), each(true, false)), end: 65_500 * ms)
    == ["512: 493 lost by sender, 60499-65500"]
}

test "with no counter, it has only lost the frames that are missing" {
  frames = stamped(0x200, slowing([500, 250, 0]))
  expect after_drift(frames) == []
  expect after_drift(frames[..5000] + frames[5020..]) == ["512: 20 lost by sender, 50400-50612"]
}
