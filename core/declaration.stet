// What a bench expects of a message.

// A message comes every `cycle_time` from the time `expected_from`, and is never away for longer
// than its `timeout`. All are in nanoseconds.
pub data Cyclic { cycle_time: Int, timeout: Int, expected_from: Int }

// An `event_driven` message comes whenever it has something to say, so it never gets a period.
pub type Declaration = event_driven | cyclic(Cyclic)

pub fn Declaration.cycle_time(self) -> Int? {
  if self is :cyclic(cyclic) { cyclic.cycle_time } else { none }
}

pub fn Declaration.expected_from(self) -> Int? {
  if self is :cyclic(cyclic) { cyclic.expected_from } else { none }
}

const hour = 3_600_000_000_000

pub fn Cyclic.has_valid_timeout(self) -> Bool {
  @timeout <= hour and 2 * i128(@timeout) >= 3 * i128(@cycle_time)
}
