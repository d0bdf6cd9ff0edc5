// Follows one message from frame to frame.

import ./can { Id }
import ./counter { Counter, Step }
import ./rhythm { Percent, Sample, Schedule }
import ./wire { Wait }

// A period is learned from this many frames.
const learning_frames = 32

pub type Message {
  pub readonly id: Id,
  tolerance: Percent,
  pub readonly frames: Int = 1,
  pub readonly last_wait: Wait,
  last_counter: Counter?,
  recent: List<Sample>,  // The frames to learn from, numbered by their counters.
  schedule: Schedule? = none,
}

pub fn Message.new(id: Id, tolerance: Percent, wait: Wait, reading: Counter?) -> Message {
  Message {
    id,
    tolerance,
    last_wait: wait,
    last_counter: reading,
    recent: [Sample { slot: 0, wait }],
  }
}

pub fn Message.period(self) -> Int? { @schedule?.period.length }

pub fn Message.observe(edit self, wait: Wait, reading: Counter?) {
  step = counter.step(@last_counter, reading)
  @frames += 1
  @last_wait = wait
  @last_counter = reading
  remember(edit @recent, step, wait)
  if @schedule is none and @recent.size == learning_frames {
    @schedule = rhythm.fit(@recent, @tolerance)
  }
}

fn remember(edit recent: List<Sample>, step: Step, wait: Wait) {
  skipped = if step is :jump(jump) { jump.skipped } else { 0 }
  slot = if recent.last() is some(last) { last.slot + 1 + skipped } else { 0 }
  if recent.size >= learning_frames { recent.remove(0) }
  recent.push(Sample { slot, wait })
}
