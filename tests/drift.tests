// A sender's period changes, with or without jitter.

import bustiming { Frame }
import ./helpers/bench { Queued, burst, counted_if, cyclic, healthy, ms, us }
import ./helpers/runs { has_period, new_reader, run_to_end, story, told }
import ./helpers/timestamps { frames_at, stamped, times }

// Message 5 has a period of 10 ms for 200 frames, and then the gap before each frame is `gap`.
fn retimed(gap: fn(Int) -> Int) -> List<Queued> {
  var queued = cyclic(5, 0, 10 * ms, 1200)
  for at in 200..queued.size { queued[at].at = queued[at - 1].at + gap(at - 200) }
  queued
}

test "a new period is one drift, and no frame is called late or lost" {
  period = each(
    3000,
    5000,
    9000,
    9700,
    9900,
    10_100,
    10_250,
    10_300,
    10_500,
    12_000,
    20_000,
    45_000,
    100_000,
  )
  has_counter = each(true, false)
  queued = retimed(_ => period * us)
  [line] = story(counted_if(has_counter, queued)) else panic("not one episode")
  expect line.starts_with("5: drift from 10000 to {period} us")
}

test "a period that changes by less than the limit hasn't drifted" {
  period = each(9981, 10_019)
  expect story(retimed(_ => period * us)) == []
}

test "a period that keeps on creeping is one drift" {
  change = each(500, -500)
  [line] = story(retimed(at => 10 * ms + change * min(at, 600))) else panic("not one episode")
  expect line.starts_with("5: drift from 10000 to {(10 * ms + 600 * change) / us} us")
}

test "a period that changes back and forth is a drift each time" {
  expect story(retimed(at => if 60 <= at < 120 { 10 * ms } else { 12 * ms })) == [
    "5: drift from 10000 to 12000 us, 2002-2374",
    "5: drift from 12000 to 10000 us, 2720-3030",
    "5: drift from 10000 to 12000 us, 3322-3694",
  ]
}

test "a sender can come back from a restart with another period" {
  expect story(healthy()[..50] + cyclic(5, 703 * ms, 20 * ms, 100))
    == ["5: restart, 490-703", "5: drift from 10000 to 20000 us, 703-1323"]
}

test "congestion that grows steadily is no drift" {
  var queued = healthy()
  for at in 50..200 {
    queued.append(burst(1, at * 10 * ms - 100 * us, 1 + (at - 50) / 5))
  }

  expect story(queued).filter(line => line.starts_with("5:"))
    == ["5: 130 late by congestion, 700-1996"]
}

// 1,000 frames every 10 ms and then 5,000 every 10.1 ms, with the `jitter` added to them in turn.
fn slowing(jitter: [Int]) -> List<Int> {
  var stamps =
    times(10 * ms, 10_000 * ms, 10 * ms) + times(10_010_100 * us, 60_500 * ms, 10_100 * us)
  for at, edit stamp in stamps { stamp += jitter[at % jitter.size] * us }
  stamps
}

// The first episode has to be a drift to 10.1 ms. This tells the rest.
fn after_drift(frames: [Frame], end: Int? = none) -> List<Text> {
  var reader = new_reader()
  episodes = run_to_end(edit reader, frames, end else (frames[frames.size - 1].time + 1 * ms))
  expect episodes[0].finding is :drift(drift)
    and (drift.old_period - 10 * ms).abs() <= 10 * us
    and (drift.new_period - 10_100 * us).abs() <= 10 * us
  expect has_period(reader, 10_100 * us)
  told(episodes[1..])
}

test "a sender that slows while every other frame is a little later has drifted" {
  expect after_drift(frames_at(slowing([600, 0]), each(true, false))) == []
}

test "a late frame is found after a jittery sender has drifted" {
  var stamps = slowing([600, 0])
  stamps[4999] += 5 * ms
  expect after_drift(frames_at(stamps, each(true, false))) == ["512: 1 late by sender, 50399-50404"]
}

test "a jittery sender that drifts and then dies has lost frames" {
  expect after_drift(frames_at(slowing([600, 0]), each(true, false)), end: 65_500 * ms)
    == ["512: 493 lost by sender, 60499-65500"]
}

test "with no counter, a jittery sender that drifts has only lost the frames that are missing" {
  frames = stamped(0x200, slowing([500, 250, 0]))
  expect after_drift(frames) == []
  expect after_drift(frames[..5000] + frames[5020..]) == ["512: 20 lost by sender, 50400-50612"]
}
