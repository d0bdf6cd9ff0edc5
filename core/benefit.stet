// Says when a sender has the benefit of the doubt.
//
// With no counter, a long wait may cost it frames unseen, and leave its schedule wrong. Once the
// long waits are over the schedule is learned afresh, which ends the benefit.

import ./history { History }
import ./rhythm { Schedule }
import ./verdict { Previous }

// A frame that waits for less than one part in this many of its period has hardly waited at all.
const slight_wait = 10

// When it's `lapsing`, the long waits are over and it's time to learn the schedule afresh.
pub type Standing = absent | given | lapsing

// Where the sender stands after its latest frame, which is `previous`.
pub fn standing(
  schedule: Schedule,
  previous: Previous,
  history: History,
  is_off_schedule: Bool,
) -> Standing {
  if history.last_counter is not none { return :absent }
  if not previous.has_benefit {
    return if schedule.is_long(previous.wait) { :given } else { :absent }
  }

  // Learning now would settle the doubt about a frame that's off the schedule too soon.
  if is_off_schedule or is_earned(schedule, history) { :given } else { :lapsing }
}

// Whether the latest frames give the sender the benefit, by this schedule.
pub fn is_earned(schedule: Schedule, history: History) -> Bool {
  history.last_counter is none and history.recent.any(sample => schedule.is_long(sample.wait))
}

// A faulty sender may have no schedule to learn. It only keeps the benefit while its frames wait.
pub fn lingers(schedule: Schedule, history: History) -> Bool {
  history.recent.any(sample => sample.wait.longest() >= schedule.period.length / slight_wait)
}
