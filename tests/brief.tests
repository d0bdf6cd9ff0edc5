// A sender that takes up a new cycle time isn't blamed for that, however brief the mode is.

import bustiming { Frame }
import ./bench { ms, new_reader }
import ./expected {
  counted, every_cycle, expecting, frames_at, has_period, hear, hear_all, times, watched,
}

// Message 200 comes every 100 ms up to 20 s, every second up to 40 s, and every 100 ms from `back`.
fn slow_spell(back: Int = 40_100 * ms) -> List<Int> {
  times(100 * ms, 20_000 * ms, 100 * ms)
    + times(21_000 * ms, 40_000 * ms, 1000 * ms)
    + times(back, back + 199 * 100 * ms, 100 * ms)
}

// What's said of the frames, apart from drifts, if each mode is declared as it begins.
fn faults_among(frames: [Frame]) -> List<Text> {
  var reader = expecting(every_cycle(100 * ms))
  var lines = hear(edit reader, frames[..200])
  reader.declare(watched, every_cycle(1000 * ms, 20_000 * ms))
  back = frames.partition_point(frame => frame.time <= 40_000 * ms)
  if back == frames.size {
    lines += hear_all(edit reader, frames[200..])
  } else {
    lines += hear(edit reader, frames[200..back])
    reader.declare(watched, every_cycle(100 * ms, 40_000 * ms))
    lines += hear_all(edit reader, frames[back..])
    expect has_period(reader, 100 * ms)
  }

  lines.filter(line => not line.contains("drift"))
}

test "twenty frames at a declared cycle of 1 s are neither late nor lost" {
  expect faults_among(frames_at(slow_spell(each(40_100, 40_137) * ms), each(true, false))) == []
}

test "not even if the run ends among them" {
  expect faults_among(frames_at(slow_spell(), each(true, false))[..each(201..=220)]) == []
}

test "a frame that the counter shows to be missing is still lost" {
  var frames = counted(0x200, slow_spell())
  slot = each(200..219)
  frames.remove(slot)
  [line] = faults_among(frames) else panic("not one episode")
  expect line.starts_with("512: 1 lost by sender") and line.ends_with("-{(slot - 178) * 1000 - 1}")
}

test "with no declarations, the same frames are late or lost" {
  (has_counter, line) = each((true, "512: 20 late by sender"), (false, "512: 180 lost by sender"))
  var reader = new_reader()
  [found] =
    hear_all(edit reader, frames_at(slow_spell(), has_counter)) else panic("not one episode")
  expect found.starts_with(line)
}
