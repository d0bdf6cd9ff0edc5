// A message falls silent, by plan or not, and isn't late on whatever schedule it wakes.

import bustiming { Timeout }
import random
import ./helpers/bench {
  Counting, burst, counted_if, cyclic, frame_time, ms, postponed, transmit, us, with_silence,
  without, without_counters,
}
import ./helpers/rig { one_of }
import ./helpers/runs {
  about_watched, at_time, awake_until, every_cycle, expecting, has_period, hear, hear_all,
  new_reader, story,
}
import ./helpers/timestamps { counted, jittered, times, watched }

test "a planned sleep is no timeout, and waking is a restart" {
  var reader = awake_until(2000 * ms)
  asleep = every_cycle(10 * ms, expected_from: 7000 * ms)
  reader.declare(watched, asleep)
  expect reader.summaries()[0].period == 10 * ms
  expect hear_all(edit reader, counted(0x200, times(7003 * ms, 8993 * ms, 10 * ms)))
    == ["512: restart, 1999-7002"]
  expect reader.summaries()
      .map(each => (each.frames, each.period, each.longest_gap, each.declaration))
    == [(400, some(10 * ms), some(5003 * ms), some(asleep))]
}

test "a controller that fails to wake times out, and had come before" {
  var reader = awake_until(2000 * ms)
  reader.declare(watched, every_cycle(10 * ms, expected_from: 7000 * ms))
  expect at_time(edit reader, 7030 * ms) == []
  reader.advance(7032 * ms)
  [episode] = reader.take_episodes() else panic("not one episode")
  expect episode.finding == :timeout(Timeout { cause: :sender, has_come: true })
  expect (episode.from, episode.to) == (7000 * ms, 7030 * ms)
  expect hear_all(edit reader, [], end: 10_000 * ms) == ["512: 798 lost by sender, 1999-10000"]
}

test "frames that come before it's expected again don't start the new timer" {
  var reader = awake_until(100 * ms)
  reader.declare(watched, every_cycle(10 * ms, expected_from: 500 * ms))
  stragglers = counted(0x200, times(10 * ms, 120 * ms, 10 * ms))[10..]
  expect hear_all(edit reader, stragglers, end: 532 * ms) == ["512: timeout by sender, 500-530"]
}

// Message 200 comes every second up to 40 s, and 100 more times from 45.5 s.
fn napping() -> List<Int> {
  times(1000 * ms, 40_000 * ms, 1000 * ms) + times(45_500 * ms, 144_500 * ms, 1000 * ms)
}

// It's declared again after its 40th frame, and its counter has no break.
fn planned(stamps: [Int], expected_from: Int) -> List<Text> {
  frames = counted(0x200, stamps)
  var reader = expecting(every_cycle(1000 * ms))
  expect hear(edit reader, frames[..40]) == []
  reader.declare(watched, every_cycle(1000 * ms, expected_from))
  lines = hear_all(edit reader, frames[40..])
  expect has_period(reader, 1000 * ms)
  lines
}

test "a short planned sleep is a restart, though the counter carries on" {
  expect planned(napping(), each(45_000, 46_000) * ms) == ["512: restart, 39999-45499"]
}

test "a frame that's late for the schedule on which its message woke is found" {
  var stamps = napping()
  stamps[99] += 300 * ms
  expect planned(stamps, 45_000 * ms)
    == ["512: restart, 39999-45499", "512: 1 late by sender, 104499-104799"]
}

test "a stall that wasn't planned is still a delay" {
  var reader = new_reader()
  expect hear_all(edit reader, counted(0x200, napping())) == ["512: 32 late by sender, 40999-76499"]
}

test "a message isn't late if its first frame after a silence has to wait" {
  own = cyclic(0x200, 0, 20 * ms, 100) + cyclic(0x200, 7005 * ms, 20 * ms, 200)
  frames = transmit(without_counters(own) + burst(0x010, 6999 * ms, 30), 250 * us)
  is_planned = each(false, true)
  var reader = if is_planned { expecting(every_cycle(20 * ms)) } else { new_reader() }
  expect hear(edit reader, frames[..100]) == []
  if is_planned { reader.declare(watched, every_cycle(20 * ms, 7000 * ms)) }
  expect hear_all(edit reader, frames[100..]) == ["512: 250 lost by sender, 1980-7006"]
}

test "a message isn't late if it comes back from a loss on a new schedule" {
  (missing, has_counter) = each((1, false), (1, true), (5, true))
  queued = without(postponed(cyclic(5, 0, 10 * ms, 200), 50, 200, 3 * ms), 50, 50 + missing)
  expect story(counted_if(has_counter, queued))
    == ["5: {missing} lost by sender, 490-{503 + 10 * missing}"]
}

test "the first frame after a loss isn't late if the run ends before a second" {
  expect story(without(postponed(cyclic(5, 0, 10 * ms, 53), 52, 53, 3 * ms), 50, 52))
    == ["5: 2 lost by sender, 490-523"]
}

fn expect_clean_waking(seed: u64, counting: Counting, is_planned: Bool, has_to_wait: Bool) {
  var rng = random.new(seed)
  period = one_of(edit rng, [10, 20, 100]) * ms
  before = 16 * (3 + rng.below(5)) + 5
  missing = one_of(edit rng, [1, 1, 2, 3, 7, 25, 40, 100])
  back = (before + missing) * period + rng.below(period * 8 / 10)
  due = times(0, (before - 1) * period, period) + times(back, back + 99 * period, period)
  queued_at = jittered(edit rng, due, rng.below(2) * period / 21)
  var queued = with_silence(0x200, queued_at, before, missing, counting)

  // Its new schedule has to be the one that it's judged by.
  late = queued[before + 20].at + period * 4 / 10
  queued[before + 20].at = late
  if has_to_wait {
    // A frame that may have waited since a missing one was due could be that one.
    lead = min(rng.below(period * 9 / 10), back - before * period - period / 5)
    queued.append(burst(1, back - lead, 1 + (lead + rng.below(period / 5)) / frame_time))
  }

  frames = transmit(queued)
  var reader = if is_planned { expecting(every_cycle(period)) } else { new_reader() }
  expect hear(edit reader, frames[..before]) == []
  if is_planned {
    reader.declare(watched, every_cycle(period, back - period / 2 + rng.below(period)))
  }

  lines = about_watched(hear_all(edit reader, frames[before..]))

  // Only the frame that waited may have been held up.
  [silence, delay] =
    lines.filter(line => not line.contains(": 1 late by congestion")) else panic("{lines}")
  expect silence.contains("restart")
    or (silence.contains("lost by") and counting is not :stands_still)
  expect delay.starts_with("512: 1 late by sender") and delay.ends_with("-{(late + 8 * us) / ms}")
}

test "a silence is one episode, and then only a frame that leaves the new schedule is late" (
  seed: u64,
  counting: Counting,
  is_planned: Bool,
  has_to_wait: Bool,
) {
  // With no plan, a counter that stands still shows a stall.
  expect_clean_waking(seed, counting, is_planned or counting is :stands_still, has_to_wait)
}

test "a message is judged by the schedule that it woke on, even if the old one could explain it" {
  expect_clean_waking(u64(each(17, 1_245_216)), :absent, is_planned: false, has_to_wait: true)
}

test "a frame that's late before its message is expected, with no period empty, is a delay" {
  var stamps = times(1000 * ms, 100_000 * ms, 1000 * ms)
  stamps[40] += 300 * ms
  expect planned(stamps, each(40_000, 40_500, 60_000) * ms)
    == ["512: 1 late by sender, 40999-41299"]
}

test "sleeping through one whole period is enough for a restart" {
  stamps = times(1000 * ms, 40_000 * ms, 1000 * ms) + times(41_500 * ms, 99_500 * ms, 1000 * ms)
  expect planned(stamps, each(41_000, 41_500, 42_000) * ms) == ["512: restart, 39999-41499"]
}

test "a late frame shortly before a loss stays late when the message wakes on a new schedule" {
  var frames =
    counted(0x200, times(10 * ms, 1020 * ms, 10 * ms) + times(1033 * ms, 2023 * ms, 10 * ms))
  frames[94].time += 3 * ms
  frames.remove_range(100, 102)
  var reader = new_reader()
  expect hear_all(edit reader, frames)
    == ["512: 2 lost by sender, 999-1032", "512: 1 late by sender, 949-952"]
}
