// What has been heard of one message, before anything is made of it.

import ./counter { Counter, Step }
import ./rhythm { Sample }
import ./wire { Time, Wait }

// A period is learned from this many frames, so that many are remembered.
pub const learning_frames = 32

pub type History {
  pub readonly frames: Int = 1,
  pub readonly last_stamp: Time,
  pub readonly last_counter: Counter?,
  pub readonly longest_gap: Int? = none,
  pub readonly recent: List<Sample>,  // Its latest frames, numbered by their counters.
}

pub fn History.new(stamp: Time, wait: Wait, reading: Counter?) -> History {
  History { last_stamp: stamp, last_counter: reading, recent: [Sample { slot: 0, wait }] }
}

// `step` is how the counter got from its last reading to this one.
pub fn History.add(edit self, stamp: Time, wait: Wait, reading: Counter?, step: Step) {
  @frames += 1
  gap = stamp - @last_stamp
  @longest_gap = max(@longest_gap else gap, gap)
  @last_stamp = stamp
  @last_counter = reading

  // The latest frame is always slot 0, so that no run of wild counters can make the slots overflow.
  skipped = if step is :jump(jump) { jump.skipped } else { 0 }
  if @recent.size >= learning_frames { @recent.remove(0) }
  for edit sample in @recent { sample.slot -= 1 + skipped }
  @recent.push(Sample { slot: 0, wait })
}

// The median time between its latest frames.
pub fn History.usual_gap(self) -> Int {
  var gaps =
    List.filled_by(@recent.size - 1, at => @recent[at + 1].wait.latest - @recent[at].wait.latest)
  gaps.sort()
  gaps[gaps.size / 2]
}
