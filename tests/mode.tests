// A sender is given a new cycle time. It has 100 frames to change to it, and isn't blamed for
// changing, however brief the mode is.

import bustiming { Frame, Loss, Reader, WrongCycle }
import random { Rng }
import ./helpers/bench { burst, counter_at, cyclic, ms, transmit, us, without_counters }
import ./helpers/rig { one_of }
import ./helpers/runs { every_cycle, expecting, has_period, hear, hear_all, new_reader }
import ./helpers/timestamps { counted, frames_at, times, watched }

// 400 frames of message 200. The first half come every `before`, and the rest every `after`.
fn two_speeds(before: Int, after: Int) -> List<Frame> {
  change = 200 * before
  counted(0x200, times(before, change, before) + times(change + after, change + 200 * after, after))
}

// The timestamps, in milliseconds, of the frames that make a wrong cycle ready.
fn wrong_at(edit reader: Reader, frames: [Frame]) -> List<Int> {
  var stamps = List<Int>()
  for frame in frames {
    for line in hear(edit reader, [frame]) {
      if line.contains("cycle of") { stamps.push(frame.time / ms) }
    }
  }

  stamps
}

test "a sender that changes to its new cycle time has only drifted" {
  frames = two_speeds(10 * ms, 50 * ms)
  var reader = expecting()
  expect hear(edit reader, frames[..200]) == []
  reader.declare(watched, every_cycle(50 * ms, expected_from: 2000 * ms))
  expect hear_all(edit reader, frames[200..]) == ["512: drift from 10000 to 50000 us, 2049-3599"]
}

test "a sender that ignores its new cycle time has a wrong cycle at its 100th frame" {
  frames = two_speeds(10 * ms, 10 * ms)
  var reader = expecting()
  expect hear(edit reader, frames[..200]) == []
  reader.declare(watched, every_cycle(50 * ms, expected_from: 2000 * ms))
  expect hear(edit reader, frames[200..299]) == []
  reader.push(frames[299])
  [episode] = reader.take_episodes() else panic("not one episode")
  expect episode.finding == :wrong_cycle(WrongCycle { cycle_time: 50 * ms, period: 10 * ms })
  expect episode.to == 3000 * ms
  expect hear_all(edit reader, frames[300..]) == []
}

test "a sender that only just misses its new cycle time has a wrong cycle, though it always waits" {
  gap = each(8500 * us, 11_500 * us)
  own = cyclic(0x200, 0, gap, 400)
  ahead = own.flat_map(queued => burst(1, queued.at, 8))
  frames = transmit(each(own, without_counters(own)) + ahead)
  var reader = expecting(every_cycle(gap, timeout: 30 * ms))
  expect hear(edit reader, frames[..9 * 200]).all(line => not line.starts_with("512:"))

  // It may also be expected from a time among the frames that show it.
  reader.declare(watched, every_cycle(10 * ms, expected_from: each(200, 290, 299, 350) * gap))
  expect wrong_at(edit reader, frames[9 * 200..]) == [frames[9 * 300 - 1].time / ms]
}

test "a sender that changes late has no wrong cycle, if its last 16 frames keep the new one" {
  (slow_from, wrong) = each((284, 0), (285, 0), (286, 1))
  change = slow_from * 10 * ms
  frames =
    counted(0x200, times(10 * ms, change, 10 * ms) + times(change + 50 * ms, 9000 * ms, 50 * ms))
  var reader = expecting()
  _ = hear(edit reader, frames[..200])
  reader.declare(watched, every_cycle(50 * ms, expected_from: 2000 * ms))
  expect wrong_at(edit reader, frames[200..]).size == wrong
}

test "a run that ends before the 100th frame of a new cycle time has no wrong cycle" {
  frames = two_speeds(10 * ms, 10 * ms)
  var reader = expecting()
  _ = hear(edit reader, frames[..200])
  reader.declare(watched, every_cycle(50 * ms, expected_from: 2000 * ms))
  expect hear_all(edit reader, frames[200..299]) == []
}

test "declaring the same cycle time again allows no second wrong cycle" {
  frames = two_speeds(20 * ms, 20 * ms)
  var reader = expecting()
  expect hear(edit reader, frames[..31]) == []
  expect hear(edit reader, frames[31..32]) == ["512: cycle of 20000 for 10000 us, 19-640"]
  expect hear(edit reader, frames[32..100]) == []
  reader.declare(watched, every_cycle(10 * ms, expected_from: 2000 * ms))
  expect hear_all(edit reader, frames[100..]) == []
}

test "a new cycle time allows a second wrong cycle, even if it's changed straight back" {
  frames = two_speeds(20 * ms, 20 * ms)
  var reader = expecting()
  expect wrong_at(edit reader, frames[..100]) == [640]
  reader.declare(watched, every_cycle(50 * ms, expected_from: 2000 * ms))
  if each(false, true) {
    reader.declare(watched, every_cycle(10 * ms, expected_from: 2000 * ms))
  }

  expect wrong_at(edit reader, frames[100..]) == [4000]
}

test "the same cycle time doesn't start the wait for a wrong cycle, end it or start it afresh" {
  (first, at) = each((every_cycle(10 * ms), 640), (every_cycle(50 * ms), 2200))
  frames = two_speeds(20 * ms, 20 * ms)
  var reader = expecting(first)
  _ = hear(edit reader, frames[..10])
  reader.declare(watched, every_cycle(10 * ms, expected_from: 200 * ms))
  _ = hear(edit reader, frames[10..20])
  reader.declare(watched, every_cycle(10 * ms, expected_from: 400 * ms, timeout: 40 * ms))
  expect wrong_at(edit reader, frames[20..]) == [at]
}

test "a first cycle time starts the wait for a wrong cycle, if the message has had frames" {
  (before, at) = each((0, 640), (1, 2020), (50, 3000))
  frames = two_speeds(20 * ms, 20 * ms)
  var reader = each(new_reader(), expecting(:event_driven), expecting(every_cycle(50 * ms)))
  _ = hear(edit reader, frames[..before])
  reader.declare(watched, every_cycle(10 * ms, expected_from: before * 20 * ms))
  expect wrong_at(edit reader, frames[before..]) == [at]
}

// Message 200 comes every 100 ms up to 20 s, every second up to 40 s, and every 100 ms from `back`.
fn slow_spell(back: Int = 40_100 * ms) -> List<Int> {
  times(100 * ms, 20_000 * ms, 100 * ms)
    + times(21_000 * ms, 40_000 * ms, 1000 * ms)
    + times(back, back + 199 * 100 * ms, 100 * ms)
}

// What's said of the frames, apart from drifts, if each mode is declared as it begins.
fn faults_among(frames: [Frame]) -> List<Text> {
  var reader = expecting(every_cycle(100 * ms))
  var lines = hear(edit reader, frames[..200])
  reader.declare(watched, every_cycle(1000 * ms, 20_000 * ms))
  back = frames.partition_point(frame => frame.time <= 40_000 * ms)
  if back == frames.size {
    lines += hear_all(edit reader, frames[200..])
  } else {
    lines += hear(edit reader, frames[200..back])
    reader.declare(watched, every_cycle(100 * ms, 40_000 * ms))
    lines += hear_all(edit reader, frames[back..])
    expect has_period(reader, 100 * ms)
  }

  lines.filter(line => not line.contains("drift"))
}

test "twenty frames at a declared cycle of 1 s are neither late nor lost" {
  expect faults_among(frames_at(slow_spell(each(40_100, 40_137) * ms), each(true, false))) == []
}

test "the frames of a brief mode are neither late nor lost if the run ends among them" {
  expect faults_among(frames_at(slow_spell(), each(true, false))[..each(201..=220)]) == []
}

test "a frame of a brief mode that the counter shows to be missing is still lost" {
  var frames = counted(0x200, slow_spell())
  slot = each(200..219)
  frames.remove(slot)
  [line] = faults_among(frames) else panic("not one episode")
  expect line.starts_with("512: 1 lost by sender") and line.ends_with("-{(slot - 178) * 1000 - 1}")
}

test "the frames of a brief mode that wasn't declared are late or lost" {
  (has_counter, line) = each((true, "512: 20 late by sender"), (false, "512: 180 lost by sender"))
  var reader = new_reader()
  [found] =
    hear_all(edit reader, frames_at(slow_spell(), has_counter)) else panic("not one episode")
  expect found.starts_with(line)
}

test "a late frame is found after a brief mode, once the sender is back on a schedule" {
  (back, slot) = each((40_100, 20), (40_137, 40))
  var stamps = slow_spell(back * ms)
  stamps[220 + slot] += 30 * ms
  due = back + slot * 100 - 1
  expect faults_among(frames_at(stamps, each(true, false)))
    == ["512: 1 late by sender, {due}-{due + 30}"]
}

test "a late frame that came just before a change of mode is found" {
  var stamps = slow_spell()
  stamps[195] += 30 * ms
  expect faults_among(frames_at(stamps, each(true, false)))
    == ["512: 1 late by sender, 19599-19629"]
}

// What's said of 200 frames every 10 ms and then of these, if `cycle_time` is declared in between.
fn after_declaring(
  cycle_time: Int,
  expected_from: Int,
  stamps: [Int],
  has_counter: Bool,
  end: Int? = none,
) -> List<Text> {
  frames = frames_at(times(10 * ms, 2000 * ms, 10 * ms) + stamps, has_counter)
  told_to_change(frames, cycle_time, expected_from, end)
    .filter(line => not line.contains("drift") and not line.contains("cycle of"))
}

test "a sender that ignores its new cycle time is still blamed for its faults" {
  slot = each(5, 50, 150)
  var stamps = times(2010 * ms, 5000 * ms, 10 * ms)
  for at in slot..slot + 3 { stamps[at] += 3 * ms }
  stamps.remove(slot + 8)
  due = 2009 + 10 * slot
  expect after_declaring(each(5, 20, 50) * ms, 2000 * ms, stamps, false, end: 6000 * ms)
      .filter(line => not line.contains("timeout"))
    == [
      "512: 3 late by sender, {due}-{due + 23}",
      "512: 1 lost by sender, {due + 70}-{due + 90}",
      "512: 98 lost by sender, 4999-6000",
    ]
}

test "a sender that dies in a brief mode times out, and is missed by its new cycle" {
  stamps = times(2100 * ms, 2500 * ms, 100 * ms)
  expect after_declaring(100 * ms, 2000 * ms, stamps, each(true, false), end: 3550 * ms)
    == ["512: timeout by sender, 2500-2800", "512: 9 lost by sender, 2499-3550"]
}

test "a sleep that's too long for the change to explain is a restart" {
  stamps = times(2503 * ms, 2503 * ms + each(0, 10, 100) * 50 * ms, 50 * ms)
  expect after_declaring(50 * ms, 2500 * ms, stamps, each(true, false))
    == ["512: restart, 1999-2502"]
}

// The sender may be slow to take up each mode, and begins it on any schedule. Some of its frames go
// missing if it has a counter. The run ends at any point before its next frame.
fn expect_only_missing_frames(seed: u64, has_counter: Bool) {
  var rng = random.new(seed), cycles: List<Int> = [10, 12, 20, 30, 50, 100, 1000]
  var cycle = cycles.remove(rng.below(cycles.size)) * ms
  var reader = if rng.below(4) > 0 { expecting(every_cycle(cycle)) } else { new_reader() }
  var sender = Sender { jitter: rng.below(2) * 5, has_counter }, missing = 0
  for _ in 0..40 + rng.below(40) { sender.send(edit rng, cycle, cycle, edit reader) }
  for _ in 0..1 + rng.below(6) {
    before = cycle
    cycle = cycles.remove(rng.below(cycles.size)) * ms
    cycles.push(before / ms)
    reader.declare(watched, every_cycle(cycle, sender.last))
    lag = one_of(edit rng, [0, 0, 0, 1, 5, 40, 120])
    for _ in 0..lag { sender.send(edit rng, before, before, edit reader) }

    gap = if rng.below(2) == 0 { cycle } else { rng.below(2 * cycle) }
    sender.send(edit rng, max(gap, before / 20 + 1 * ms), cycle, edit reader)

    // After a wrong cycle, it takes two frames to show that the sender has changed at all.
    for _ in 0..Int(lag >= 100) + rng.below(one_of(edit rng, [3, 31, 70])) {
      is_missing = has_counter and missing == 0 and rng.below(30) == 0
      missing += Int(is_missing)
      sender.count += Int(is_missing)
      sender.send(edit rng, cycle * (1 + Int(is_missing)), cycle, edit reader)
    }
  }

  reader.finish(sender.last + rng.below(cycle))
  var lost = 0
  for episode in reader.take_episodes() {
    lost += episode.frames
    expect episode.finding is :drift(_)
      | :timeout(_)
      | :wrong_cycle(_)
      | :loss(Loss { is_counted: true, .. })
  }

  expect lost == missing
}

// `jitter` is a percentage of the cycle. `last` is its last frame's timestamp.
data Sender { jitter: Int, has_counter: Bool, due: Int = 0, last: Int = 0, count: Int = 0 }

fn Sender.send(edit self, edit rng: Rng, gap: Int, cycle: Int, edit reader: Reader) {
  @due += gap
  @last = @due + rng.below(cycle * @jitter / 100 + 1)
  reader.push(Frame {
    time: @last,
    id: watched,
    length: 8,
    counter: if @has_counter { counter_at(@count) } else { none },
  })

  @count += 1
}

test "a sender that keeps to each declared mode is only blamed for frames that are missing" (
  seed: u64,
  has_counter: Bool,
) {
  expect_only_missing_frames(seed, has_counter)
}

test "a sender hasn't lost its period if the run ends after several brief modes" {
  expect_only_missing_frames(8733409905465639671, has_counter: true)
}

test "a missing frame is no restart, even if the sender only changes after a wrong cycle" {
  expect_only_missing_frames(10242842816306521928, has_counter: true)
}

test "declaring the cycle that a sender already keeps doesn't excuse its next frame" {
  var frames = frames_at(times(10 * ms, 4000 * ms, 10 * ms), each(true, false))
  frames[200].time += 3 * ms
  var reader = new_reader()
  expect hear(edit reader, frames[..200]) == []
  reader.declare(watched, every_cycle(10 * ms, 2000 * ms))
  expect hear_all(edit reader, frames[200..]) == ["512: 1 late by sender, 2009-2012"]
}

// Message 200 is declared with a cycle of 10 ms, and again with `cycle_time` after its 200th frame.
fn told_to_change(
  frames: [Frame],
  cycle_time: Int,
  expected_from: Int,
  end: Int? = none,
) -> List<Text> {
  var reader = expecting()
  expect hear(edit reader, frames[..200]) == []
  reader.declare(watched, every_cycle(cycle_time, expected_from))
  hear_all(edit reader, frames[200..], end)
}

test "a sender may take 40 frames to change to a cycle that's within the tolerance of its last" {
  stamps = times(10 * ms, 2400 * ms, 10 * ms) + times(2414 * ms, 2_508_500 * us, 10_500 * us)
  expect told_to_change(frames_at(stamps, each(true, false)), 10_500 * us, 2000 * ms) == []
}

test "a planned sleep of just over two new cycles is a restart" {
  stamps = times(10 * ms, 2000 * ms, 10 * ms) + times(2123 * ms, 7073 * ms, 50 * ms)
  expect told_to_change(frames_at(stamps, each(true, false)), 50 * ms, 2120 * ms)
    == ["512: restart, 1999-2122", "512: drift from 10000 to 50000 us, 2122-3672"]
}

test "a counter that begins again with a new mode is a restart, and no loss" {
  frames = counted(0x200, times(10 * ms, 2000 * ms, 10 * ms))
    + counted(0x200, times(2050 * ms, 7000 * ms, 50 * ms))
  expect told_to_change(frames, 50 * ms, 2000 * ms)
    == ["512: restart, 1999-2049", "512: drift from 10000 to 50000 us, 2049-3599"]
}
