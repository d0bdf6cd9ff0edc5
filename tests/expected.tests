// Runs with declared messages, whose frames are given by their timestamps.

import bustiming { Counter, Cyclic, Declaration, Frame, Id, Reader }
import ./bench { ms, new_reader, told, us }

// Message 200 (hex) is the one that most tests watch. Episodes are told with its number as 512.
pub const watched = Id { number: 0x200 }

pub fn every_10_ms(timeout: Int = 30 * ms, expected_from: Int = 0) -> Declaration {
  :cyclic(Cyclic { cycle_time: 10 * ms, timeout, expected_from })
}

// Its timeout is three cycles.
pub fn every_cycle(cycle_time: Int, expected_from: Int = 0) -> Declaration {
  :cyclic(Cyclic { cycle_time, timeout: 3 * cycle_time, expected_from })
}

pub fn expecting(declaration: Declaration = every_10_ms()) -> Reader {
  var reader = new_reader()
  reader.declare(watched, declaration)
  reader
}

// The times from `first` to `last` that are `gap` apart.
pub fn times(first: Int, last: Int, gap: Int) -> List<Int> {
  List.filled_by((last - first) / gap + 1, at => first + at * gap)
}

pub fn stamped(number: u32, stamps: [Int]) -> List<Frame> {
  stamps.map(time => Frame { time, id: Id { number }, length: 8 })
}

// The frames have a counter from 0 to 15.
pub fn counted(number: u32, stamps: [Int]) -> List<Frame> {
  var frames = stamped(number, stamps)
  for at, edit frame in frames { frame.counter = Counter { value: u32(at % 16), last: 15 } }
  frames
}

// Message 200's frames.
pub fn frames_at(stamps: [Int], has_counter: Bool) -> List<Frame> {
  if has_counter { counted(0x200, stamps) } else { stamped(0x200, stamps) }
}

// Whether message 200's period is within 0.1% of this one.
pub fn has_period(reader: Reader, period: Int) -> Bool {
  summary = reader.summaries().first_where(each => each.id == watched) else return false
  summary.period is some(found) and (found - period).abs() <= period / 1000
}

// Pushes the frames in order of time, and tells the episodes that are then ready.
pub fn hear(edit reader: Reader, frames: [Frame]) -> List<Text> {
  for frame in frames.sorted_by(frame => frame.time) { reader.push(frame) }
  told(reader.take_episodes())
}

// The same, for a run that then finishes at `end`, or else 1 ms after its last frame.
pub fn hear_all(edit reader: Reader, frames: [Frame], end: Int? = none) -> List<Text> {
  during = hear(edit reader, frames)
  reader.finish(end else ((frames.map(frame => frame.time).max() else 0) + 1 * ms))
  during + told(reader.take_episodes())
}

// Makes a clock call, and tells the episodes that are then ready.
pub fn at_time(edit reader: Reader, time: Int) -> List<Text> {
  reader.advance(time)
  told(reader.take_episodes())
}

// Message 200 has come every 10 ms up to `time`.
pub fn awake_until(time: Int) -> Reader {
  var reader = expecting()
  expect hear(edit reader, counted(0x200, times(10 * ms, time, 10 * ms))) == []
  reader
}

// Ten bursts of 100 frames, 1 ms apart.
pub fn transfers() -> List<Int> {
  times(1_000_500 * us, 10_005 * ms, 1_000_500 * us).flat_map(at => times(at, at + 99 * ms, 1 * ms))
}
