// Settles the schedule on which a message woke.
//
// The first frame after a silence can't show whether it's late, or has begun a new schedule, or
// when it was queued. So the frames after it decide:
// - After a restart, it sets the phase, until a frame that comes earlier shows that it had waited.
// - After a loss or a sleep, the old schedule stands, unless the next frame keeps the new one.
// - If the run ends first, its sender isn't called late.

import ./counter { Step }
import ./drafts { Drafts }
import ./tracker { Tracker }
import ./verdict { Previous, Verdict, judge_by_schedule }
import ./rhythm { Schedule }
import ./wire { Wait }

// Call this before a frame is judged. It takes up the schedule on which the message woke, if the
// frame keeps that.
pub fn before_frame(
  edit known: Tracker,
  edit previous: Previous,
  wait: Wait,
  step: Step,
  edit drafts: Drafts,
) {
  claim drafts.add_no_blame_to(old drafts)

  woke_at = previous.woke_at else return
  if not keeps_new_schedule(known.schedule, previous, wait, step) { return }
  drafts.withdraw_unconfirmed_delays_from(woke_at)
  begin_again(edit known, edit previous)
}

// Moves the tracker on to a frame that has this verdict.
pub fn after_frame(edit known: Tracker, found: Verdict, wait: Wait) {
  if found.restart is not none {
    known.restart(wait)
  } else if found.delay is some(delay) and delay.cause is :sender {
    // It may be so late that it seems a little early for the next slot.
    known.skip(found.slots)
  } else if shows_earlier_phase(known, found.slots, wait) {
    known.skip(found.slots)
    known.restart(wait)
  } else {
    known.follow(found.slots, wait)
  }
}

// No frame will come to show which schedule the message is on.
pub fn at_end(previous: Previous, edit drafts: Drafts) {
  claim drafts.add_no_blame_to(old drafts)

  if previous.is_behind and previous.woke_at is some(time) {
    drafts.withdraw_unconfirmed_delays_from(time)
  }
}

// The last frame began a new schedule, and wasn't early or late.
pub fn begin_again(edit known: Tracker, edit previous: Previous) {
  known.restart(previous.wait)
  previous = Previous { ..Previous(previous.wait), has_benefit: previous.has_benefit }
}

// Whether this frame keeps a schedule that the last one began. That has to make the difference,
// either to this frame or to the last.
fn keeps_new_schedule(schedule: Schedule, previous: Previous, wait: Wait, step: Step) -> Bool {
  by_old = judge_by_schedule(schedule, previous, wait, step)
  by_new = judge_by_schedule(schedule.begun_by(previous.wait), previous, wait, step)
  suits_old = by_old.keeps_schedule
    and schedule.exactly_suits(by_old.slots, wait)
    and (by_old.loss is none or by_new.loss is not none)
  by_new.keeps_schedule and (previous.is_behind or not suits_old)
}

// Whether the frame that the schedule began with had been waiting, since this one is early by it.
fn shows_earlier_phase(known: Tracker, slots: Int, wait: Wait) -> Bool {
  known.has_just_begun()
    and slots > 0
    and wait.latest < known.schedule.due(slots) - known.schedule.tolerance
}
