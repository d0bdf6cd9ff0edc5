// Frames that are given by their timestamps, with no bench to queue them.

import bustiming { Frame, Id }
import random { Rng }
import ./bench { counter_at, ms, us }
import ./rig { one_of }

// Message 200 (hex) is the one that most tests watch. Episodes are told with its number as 512.
pub const watched = Id { number: 0x200 }

// The times from `first` to `last` that are `gap` apart.
pub fn times(first: Int, last: Int, gap: Int) -> List<Int> {
  List.filled_by((last - first) / gap + 1, at => first + at * gap)
}

pub fn stamped(number: u32, stamps: [Int]) -> List<Frame> {
  stamps.map(time => Frame { time, id: Id { number }, length: 8 })
}

// The frames have a counter from 0 to 15.
pub fn counted(number: u32, stamps: [Int]) -> List<Frame> {
  var frames = stamped(number, stamps)
  for at, edit frame in frames { frame.counter = counter_at(at) }
  frames
}

// Message 200's frames.
pub fn frames_at(stamps: [Int], has_counter: Bool) -> List<Frame> {
  if has_counter { counted(0x200, stamps) } else { stamped(0x200, stamps) }
}

// Ten bursts of 100 frames, 1 ms apart.
pub fn transfers() -> List<Int> {
  times(1_000_500 * us, 10_005 * ms, 1_000_500 * us).flat_map(at => times(at, at + 99 * ms, 1 * ms))
}

// Each frame is up to `most` late, at random or in a pattern that repeats.
pub fn jittered(edit rng: Rng, stamps: [Int], most: Int) -> List<Int> {
  turn = one_of(edit rng, [1, 2, 3, 7])
  List.filled_by(stamps.size, at => {
    stamps[at] + if turn == 1 { rng.below(most + 1) } else { most * (at % turn) / (turn - 1) }
  })
}
