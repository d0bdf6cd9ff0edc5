// What a bench expects of a message.

import ./rhythm { Percent, Sample }

// A message comes every `cycle_time` from the time `expected_from`, and is never away for longer
// than its `timeout`. All are in nanoseconds.
pub data Cyclic { cycle_time: Int, timeout: Int, expected_from: Int }

// An `event_driven` message comes whenever it has something to say, so it never gets a period.
pub type Declaration = event_driven | cyclic(Cyclic)

pub fn Declaration.cycle_time(self) -> Int? {
  if self is :cyclic(cyclic) { cyclic.cycle_time } else { none }
}

pub fn Declaration.expected_from(self) -> Int? {
  if self is :cyclic(cyclic) { cyclic.expected_from } else { none }
}

const hour = 3_600_000_000_000

pub fn Cyclic.has_valid_timeout(self) -> Bool {
  @timeout <= hour and 2 * i128(@timeout) >= 3 * i128(@cycle_time)
}

// How far the time between two frames may be from the cycle time.
pub fn Cyclic.tolerance(self, percent: Percent) -> Int { @cycle_time * percent / 100 }

// Whether a sender that keeps the cycle could have sent these frames, which are numbered by a
// counter with `size` values. That can't show a whole turn that's dropped during a long wait.
pub fn could_send(cyclic: Cyclic, samples: [Sample], size: Int, percent: Percent) -> Bool {
  tolerance = cyclic.tolerance(percent)

  // Whatever it drops, it queues a frame within a cycle of its last one getting the wire.
  for at in 1..samples.size {
    if samples[at].wait.from - samples[at - 1].wait.latest > cyclic.cycle_time + tolerance {
      return false
    }
  }

  // A turn less one frame makes the counter repeat, which shows nothing either.
  turn = i128(size - 1) * i128(cyclic.cycle_time) - i128(tolerance)
  if samples.any(sample => i128(sample.wait.longest()) >= turn) { return true }

  // Otherwise the counter is right. Half of the tolerance allows for the sender's clock.
  first = samples[0]
  last = samples[samples.size - 1]
  i128(last.wait.from - first.wait.latest)
    <= i128(last.slot - first.slot) * i128(cyclic.cycle_time + tolerance / 2)
}

// Whether the frames came faster than the cycle allows, however long they waited. Half of the
// tolerance allows for the sender's clock.
pub fn are_too_close(cyclic: Cyclic, samples: [Sample], percent: Percent) -> Bool {
  first = samples[0]
  last = samples[samples.size - 1]
  i128(last.wait.latest - first.wait.from)
    < i128(last.slot - first.slot) * i128(cyclic.cycle_time - cyclic.tolerance(percent) / 2)
}
