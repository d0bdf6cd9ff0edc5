// The tolerance, and the shares of it that other margins take. Each is in nanoseconds.
//
// Some divide before they multiply, since a learned period may be too long to multiply. That rounds
// differently, so changing the order in any of them would move answers.

import ./rhythm { Percent }

// A sliding sender may use up the tolerance in this many frames, so most of it is left for jitter.
pub const slides_per_tolerance = 5

// The tolerance of a learned period.
pub fn of_period(period: Int, percent: Percent) -> Int { period / 100 * percent }

// The tolerance of a declared cycle time.
pub fn of_cycle(cycle_time: Int, percent: Percent) -> Int { cycle_time * percent / 100 }

// How far a sender may slide in one period.
pub fn slide(period: Int, percent: Percent) -> Int {
  period / (100 * slides_per_tolerance) * percent
}

// How much jitter can change the time between two frames, as each may be out by the tolerance.
pub fn jitter_of_pair(period: Int, percent: Percent) -> Int { period / (100 / 2) * percent }

// A period that's this near a cycle time is that cycle by the sender's clock, and not an earlier
// mode's that happens to be within the tolerance.
pub fn same_cycle(cycle_time: Int, percent: Percent) -> Int { of_cycle(cycle_time, percent) / 10 }

// How far each cycle may be out, over a run of frames from a sender that keeps it. Its clock gets
// half of the tolerance, so that a cycle which is only just wrong still shows.
pub fn clock_error(cycle_time: Int, percent: Percent) -> Int { of_cycle(cycle_time, percent) / 2 }
