// A sender that's given a new cycle time has 100 frames to change to it.

import bustiming { Frame, Reader, WrongCycle }
import ./helpers/bench { burst, cyclic, ms, transmit, us, without_counters }
import ./helpers/runs { every_cycle, expecting, hear, hear_all, new_reader }
import ./helpers/timestamps { counted, times, watched }

// 400 frames of message 200. The first half come every `before`, and the rest every `after`.
fn two_speeds(before: Int, after: Int) -> List<Frame> {
  change = 200 * before
  counted(0x200, times(before, change, before) + times(change + after, change + 200 * after, after))
}

// The timestamps, in milliseconds, of the frames that make a wrong cycle ready.
fn wrong_at(edit reader: Reader, frames: [Frame]) -> List<Int> {
  var stamps = List<Int>()
  for frame in frames {
    for line in hear(edit reader, [frame]) {
      if line.contains("cycle of") { stamps.push(frame.time / ms) }
    }
  }

  stamps
}

test "a sender that changes to its new cycle time has only drifted" {
  frames = two_speeds(10 * ms, 50 * ms)
  var reader = expecting()
  expect hear(edit reader, frames[..200]) == []
  reader.declare(watched, every_cycle(50 * ms, expected_from: 2000 * ms))
  expect hear_all(edit reader, frames[200..]) == ["512: drift from 10000 to 50000 us, 2049-3599"]
}

test "one that doesn't has a wrong cycle at its 100th frame" {
  frames = two_speeds(10 * ms, 10 * ms)
  var reader = expecting()
  expect hear(edit reader, frames[..200]) == []
  reader.declare(watched, every_cycle(50 * ms, expected_from: 2000 * ms))
  expect hear(edit reader, frames[200..299]) == []
  reader.push(frames[299])
  [episode] = reader.take_episodes() else panic("not one episode")
  expect episode.finding == :wrong_cycle(WrongCycle { cycle_time: 50 * ms, period: 10 * ms })
  expect episode.to == 3000 * ms
  expect hear_all(edit reader, frames[300..]) == []
}

test "so does one that's only just too fast or too slow, though each of its frames waits" {
  gap = each(8500 * us, 11_500 * us)
  own = cyclic(0x200, 0, gap, 400)
  ahead = own.flat_map(queued => burst(1, queued.at, 8))
  frames = transmit(each(own, without_counters(own)) + ahead)
  var reader = expecting(every_cycle(gap, timeout: 30 * ms))
  expect hear(edit reader, frames[..9 * 200]).all(line => not line.starts_with("512:"))

  // It may also be expected from a time among the frames that show it.
  reader.declare(watched, every_cycle(10 * ms, expected_from: each(200, 290, 299, 350) * gap))
  expect wrong_at(edit reader, frames[9 * 200..]) == [frames[9 * 300 - 1].time / ms]
}

test "a sender that changes late has none, if its last 16 frames keep the new cycle" {
  (slow_from, wrong) = each((284, 0), (285, 0), (286, 1))
  change = slow_from * 10 * ms
  frames =
    counted(0x200, times(10 * ms, change, 10 * ms) + times(change + 50 * ms, 9000 * ms, 50 * ms))
  var reader = expecting()
  _ = hear(edit reader, frames[..200])
  reader.declare(watched, every_cycle(50 * ms, expected_from: 2000 * ms))
  expect wrong_at(edit reader, frames[200..]).size == wrong
}

test "a run that ends before the 100th frame has none" {
  frames = two_speeds(10 * ms, 10 * ms)
  var reader = expecting()
  _ = hear(edit reader, frames[..200])
  reader.declare(watched, every_cycle(50 * ms, expected_from: 2000 * ms))
  expect hear_all(edit reader, frames[200..299]) == []
}

test "declaring the same cycle time again allows no second wrong cycle" {
  frames = two_speeds(20 * ms, 20 * ms)
  var reader = expecting()
  expect hear(edit reader, frames[..31]) == []
  expect hear(edit reader, frames[31..32]) == ["512: cycle of 20000 for 10000 us, 19-640"]
  expect hear(edit reader, frames[32..100]) == []
  reader.declare(watched, every_cycle(10 * ms, expected_from: 2000 * ms))
  expect hear_all(edit reader, frames[100..]) == []
}

test "but a new one does, even if it's changed straight back" {
  frames = two_speeds(20 * ms, 20 * ms)
  var reader = expecting()
  expect wrong_at(edit reader, frames[..100]) == [640]
  reader.declare(watched, every_cycle(50 * ms, expected_from: 2000 * ms))
  if each(false, true) {
    reader.declare(watched, every_cycle(10 * ms, expected_from: 2000 * ms))
  }

  expect wrong_at(edit reader, frames[100..]) == [4000]
}

test "the same cycle time doesn't start the wait, end it or start it afresh" {
  (first, at) = each((every_cycle(10 * ms), 640), (every_cycle(50 * ms), 2200))
  frames = two_speeds(20 * ms, 20 * ms)
  var reader = expecting(first)
  _ = hear(edit reader, frames[..10])
  reader.declare(watched, every_cycle(10 * ms, expected_from: 200 * ms))
  _ = hear(edit reader, frames[10..20])
  reader.declare(watched, every_cycle(10 * ms, expected_from: 400 * ms, timeout: 40 * ms))
  expect wrong_at(edit reader, frames[20..]) == [at]
}

test "a message that had no cycle time waits too, but only if it has had frames" {
  (before, at) = each((0, 640), (1, 2020), (50, 3000))
  frames = two_speeds(20 * ms, 20 * ms)
  var reader = each(new_reader(), expecting(:event_driven), expecting(every_cycle(50 * ms)))
  _ = hear(edit reader, frames[..before])
  reader.declare(watched, every_cycle(10 * ms, expected_from: before * 20 * ms))
  expect wrong_at(edit reader, frames[before..]) == [at]
}
