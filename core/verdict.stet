// Judges one frame against its message's schedule.

import ./counter { Step }
import ./episode { Cause, Delay }
import ./rhythm { Schedule }
import ./wire { Wait }

// What has to be known of the message's last frame.
pub data Previous {
  wait: Wait,

  // It came before its slot. That may have been an extra frame, or the slot's own.
  was_early: Bool = false,

  // The sender was blamed for a delay, and no frame has been on time since.
  is_behind: Bool = false,
}

pub data Verdict {
  slots: Int,                    // How far the frame moves the schedule on.
  keeps_schedule: Bool = false,  // The sender did all that the schedule expects of it.
  delay: Delay? = none,
}

pub fn Previous.followed_by(self, wait: Wait, verdict: Verdict) -> Previous {
  is_behind = verdict.delay is some(delay) and (@is_behind or delay.cause is :sender)
  Previous { wait, was_early: verdict.slots == 0, is_behind }
}

// Slot 0 of the schedule is the previous frame's.
pub fn judge(schedule: Schedule, previous: Previous, wait: Wait, step: Step) -> Verdict {
  slots = schedule.slots(wait)
  slot = slots.nearest()
  if slot == 0 { return Verdict { slots: 0 } }

  // If the counter shows that nothing is missing, the frame is late however well it suits a slot.
  owed = if step is :next { min(slot, latest_owed(schedule, previous)) } else { slot }
  keeps_schedule = not slots.is_empty() and owed == slot
  Verdict { slots: slot, keeps_schedule, delay: find_delay(schedule, previous, wait, owed) }
}

// A sender may pass over the slots that came while its last frame was still waiting.
fn latest_owed(schedule: Schedule, previous: Previous) -> Int {
  max(schedule.first_due_from(previous.wait.start), 1) + Int(previous.was_early)
}

fn find_delay(schedule: Schedule, previous: Previous, wait: Wait, slot: Int) -> Delay? {
  deadline = schedule.deadline(slot)
  if wait.start <= deadline { return none }
  cause: Cause = if wait.from <= deadline { :congestion } else { :sender }

  // A sender that slides away from its schedule a little at a time has drifted, and isn't late.
  if cause is :sender and not previous.is_behind and not is_sudden(schedule, previous, wait, slot) {
    return none
  }

  Delay { cause, due: schedule.due(slot), deadline, blocked_from: wait.from, sent: wait.start }
}

// Whether the frame is also late when it's timed from the previous one.
fn is_sudden(schedule: Schedule, previous: Previous, wait: Wait, slot: Int) -> Bool {
  (queued, periods) = if previous.was_early {
    (previous.wait.start, max(slot - 1, 1))
  } else {
    (min(max(schedule.due(0), previous.wait.from), previous.wait.start), slot)
  }

  wait.from - queued > periods * schedule.period.length + schedule.tolerance
}
