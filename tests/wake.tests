// A message that wakes isn't late, on whatever schedule it wakes.

import ./bench {
  burst, cyclic, ms, new_reader, postponed, story, transmit, us, without, without_counters,
}
import ./expected { counted, every_cycle, expecting, has_period, hear, hear_all, times, watched }

// Message 200 comes every second up to 40 s, and 100 more times from 45.5 s.
fn napping() -> List<Int> {
  times(1000 * ms, 40_000 * ms, 1000 * ms) + times(45_500 * ms, 144_500 * ms, 1000 * ms)
}

// It's declared again after its 40th frame, and its counter has no break.
fn planned(stamps: [Int], expected_from: Int) -> List<Text> {
  frames = counted(0x200, stamps)
  var reader = expecting(every_cycle(1000 * ms))
  expect hear(edit reader, frames[..40]) == []
  reader.declare(watched, every_cycle(1000 * ms, expected_from))
  lines = hear_all(edit reader, frames[40..])
  expect has_period(reader, 1000 * ms)
  lines
}

test "a short planned sleep is a restart, though the counter carries on" {
  expect planned(napping(), each(45_000, 46_000) * ms) == ["512: restart, 39999-45499"]
}

test "and a frame that's late for the new schedule is found" {
  var stamps = napping()
  stamps[99] += 300 * ms
  expect planned(stamps, 45_000 * ms)
    == ["512: restart, 39999-45499", "512: 1 late by sender, 104499-104799"]
}

test "a stall that wasn't planned is still a delay" {
  var reader = new_reader()
  expect hear_all(edit reader, counted(0x200, napping())) == ["512: 32 late by sender, 40999-76499"]
}

test "a message isn't late if its first frame after a silence has to wait" {
  own = cyclic(0x200, 0, 20 * ms, 100) + cyclic(0x200, 7005 * ms, 20 * ms, 200)
  frames = transmit(without_counters(own) + burst(0x010, 6999 * ms, 30), 250 * us)
  is_planned = each(false, true)
  var reader = if is_planned { expecting(every_cycle(20 * ms)) } else { new_reader() }
  expect hear(edit reader, frames[..100]) == []
  if is_planned { reader.declare(watched, every_cycle(20 * ms, 7000 * ms)) }
  expect hear_all(edit reader, frames[100..])
    == ["512: 250 lost by sender, 1980-7006", "512: 1 late by congestion, 7000-7006"]
}

test "nor if it comes back from a loss on a new schedule" {
  (missing, has_counter) = each((1, false), (1, true), (5, true))
  queued = without(postponed(cyclic(5, 0, 10 * ms, 200), 50, 200, 3 * ms), 50, 50 + missing)
  expect story(if has_counter { queued } else { without_counters(queued) })
    == ["5: {missing} lost by sender, 490-{503 + 10 * missing}"]
}
