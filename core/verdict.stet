// Gives one frame its verdict, by its message's schedule and by what has been declared.

import ./change { Change }
import ./counter { Jump, Step }
import ./episode { Cause, Delay, Loss, Restart, longest_stall, silent_periods }
import ./rhythm { Period, Schedule, Slots }
import ./wire { Wait }

// What has to be known of the message's last frame.
pub data Previous {
  wait: Wait,

  // The latest that it can have been queued, if its sender has slid away from the schedule, or come
  // back on a new one, while waits hid that.
  queued_by: Int,

  // A frame came before its slot, and none has kept the schedule since. It may have been an extra
  // frame or the slot's own, so the count of slots may be one short.
  was_early: Bool = false,

  // The sender was blamed for a delay, and no frame has been on time since.
  is_behind: Bool = false,

  // When the first frame after a silence was due, if none has been on time since. The sender may
  // have woken on a new schedule.
  woke_at: Int? = none,

  // The sender has the benefit of the doubt. With no counter, a long wait may have cost it frames
  // unseen, and left the schedule wrong.
  has_benefit: Bool = false,
}

pub data Verdict {
  slots: Int,                    // How far the frame moves the schedule on.
  keeps_schedule: Bool = false,  // The sender did all that the schedule expects of it.
  delay: Delay? = none,
  loss: Loss? = none,  // Of the frames before this one.
  restart: Restart? = none,
  ends_silence: Bool = false,  // It follows a planned sleep, or a loss that isn't just traffic's.
  ends_mode: Bool = false,     // It follows a planned sleep that a new cycle time can't explain.
}

// What has been declared about the time since the last frame.
pub data Plan {
  expected_from: Int?,
  change: Change?,  // A new cycle time that's pending.
  is_open: Bool,    // The sender may be making that change, as Cycle.open_change decides.
}

// How a planned sleep before a frame shows, if there was one.
type Sleep =
  | awake
  | on_schedule  // The frame isn't late by its sender, and its counter agrees with the gap.
  | off_schedule
  | outlasts_change  // It's too long to be a gap between frames, even at a new cycle time.

// A frame that had no schedule.
pub fn Previous.new(wait: Wait) -> Previous { Previous { wait, queued_by: wait.latest } }

// The next frame got this verdict from `schedule`.
pub fn Previous.followed_by(self, schedule: Schedule, wait: Wait, verdict: Verdict) -> Previous {
  is_behind = verdict.delay is some(delay) and (@is_behind or delay.cause is :sender)
  was_early =
    verdict.restart is none and (verdict.slots == 0 or (@was_early and not verdict.keeps_schedule))
  queued_by = if verdict.loss is none and verdict.restart is none and not verdict.ends_silence {
    (@queued_by + schedule.slowest_period()).clamp(wait.from, wait.latest)
  } else {
    wait.latest
  }

  woke_at: Int? = if verdict.ends_silence {
    schedule.due(verdict.slots)
  } else if verdict.delay?.cause is some(:congestion) {
    @woke_at
  } else {
    none
  }

  Previous { wait, queued_by, was_early, is_behind, woke_at, has_benefit: @has_benefit }
}

// The frame surely missed its deadline, and the sender is blamed just when it can't have been
// waiting then.
pub spec fn follows_from(delay: Delay, wait: Wait) -> Bool {
  delay.deadline < wait.earliest
    and delay.sent == wait.start
    and delay.blocked_from == wait.from
    and (delay.cause is :sender) == (delay.deadline < wait.from)
}

// Traffic can't have cost a frame if those on either side of it both found the wire idle.
spec fn is_fair_to_traffic(loss: Loss?, before: Wait, after: Wait) -> Bool {
  loss is not some(Loss { cause: :congestion, .. })
    or before.from < before.earliest
    or after.from < after.earliest
}

// Slot 0 of the schedule is the previous frame's. The schedule decides, unless the plan explains
// the gap before the frame better, as a loss at a new cycle time or as a sleep.
pub fn judge(
  schedule: Schedule,
  previous: Previous,
  wait: Wait,
  step: Step,
  plan: Plan,
) -> Verdict {
  claim if step is :next { result.loss is none }
  claim if result.delay is some(delay) { follows_from(delay, wait) }
  claim is_fair_to_traffic(result.loss, previous.wait, wait)

  // With no counter, a sender hasn't lost a frame if this one came a period after the last.
  claim if step is :unknown and result.loss?.cause is some(:sender) {
    wait.from - previous.queued_by > schedule.period.length + schedule.tolerance
  }

  // A silence that leaves a period empty before the message is expected is no delay by its sender.
  claim if plan.expected_from is some(time)
      and next_due(schedule, previous) <= time
      and result.slots > latest_owed(schedule, previous) {
    result.delay?.cause is not some(:sender)
  }

  // Wherever the plan overrules the schedule, the frame isn't late.
  spec unplanned = judge_by_schedule(schedule, previous, wait, step)
  claim result.delay is none or result == Verdict { ..unplanned, ends_silence: result.ends_silence }

  timed = judge_by_schedule(schedule, previous, wait, step)

  // At a new cycle time, a counter's jump is a loss of just the frames that it skipped.
  if plan.change is some(asked)
      and step is :jump(jump)
      and timed.loss?.missing != jump.skipped
      and asked.suits_loss(previous.wait, wait, jump, plan.is_open) {
    loss = counted_loss(previous.wait, wait, jump)
    return Verdict { slots: schedule.slots(wait).nearest(), loss, ends_silence: true }
  }

  // A sender that has slept isn't late. It has restarted, unless its counter shows a loss.
  restart = Restart { is_counted: false }
  match find_sleep(schedule, previous, wait, step, plan, timed) {
    :awake => timed
    :on_schedule => Verdict { ..timed, ends_silence: true }
    :off_schedule if step is :jump(_) => Verdict { ..timed, delay: none }
    :off_schedule => Verdict { slots: 0, restart }
    :outlasts_change => Verdict { slots: 0, restart, ends_mode: true }
  }
}

// Whether the message slept by plan before this frame, which the schedule alone finds `timed`.
fn find_sleep(
  schedule: Schedule,
  previous: Previous,
  wait: Wait,
  step: Step,
  plan: Plan,
  timed: Verdict,
) -> Sleep {
  time = plan.expected_from else return :awake

  // While the sender may be changing, a silence is measured by the longest cycle that it may have.
  // A jump in the counter shows a silence anyway, and one that's longer than a stall is an outage.
  if plan.is_open
      and plan.change is some(asked)
      and step is not :jump(_)
      and (min(wait.from, time) - previous.wait.latest) / asked.longest >= silent_periods
      and (wait.start - previous.wait.start) / longest_stall < asked.longest {
    return :outlasts_change
  }

  // Otherwise its next frame has to have been due by the time that it's expected from.
  if timed.restart is not none or time < next_due(schedule, previous) { return :awake }

  // A frame that's only late, long before it's expected, hasn't been asleep.
  has_empty_period = timed.slots > latest_owed(schedule, previous)
  if not has_empty_period and time > wait.latest + schedule.period.length { return :awake }
  is_off_schedule = timed.delay?.cause is some(:sender) or (step is :next and has_empty_period)
  if is_off_schedule { :off_schedule } else { :on_schedule }
}

// When the next frame was due, by the schedule and by the last frame, if that had left it.
fn next_due(schedule: Schedule, previous: Previous) -> Int {
  max(schedule.due(1), previous.wait.from + schedule.period.length - schedule.tolerance)
}

// What the timing and the counter show, whatever has been declared.
pub fn judge_by_schedule(
  schedule: Schedule,
  previous: Previous,
  wait: Wait,
  step: Step,
) -> Verdict {
  slots = schedule.slots(wait)
  slot = choose_slot(slots, step)
  if is_restart(schedule, previous, wait, slot, step) {
    return Verdict { slots: 0, restart: Restart { is_counted: step is :jump(_) } }
  }

  loss = find_loss(schedule, previous, wait, step, slot)
  if slot == 0 { return Verdict { slots: 0, loss } }

  // If the counter shows that nothing is missing, the frame is late however well it suits a slot.
  owed = if step is :next and slot > 1 { min(slot, latest_owed(schedule, previous)) } else { slot }

  // A gap that only the timing shows may mean that the period has grown.
  is_bare_gap = loss is some(Loss { cause: :sender, is_counted: false, .. })
  keeps_schedule = not slots.is_empty() and owed == slot and not is_bare_gap
  delay = find_delay(schedule, previous, wait, owed)
  ends_silence = loss is some(lost) and (lost.cause is :sender or delay?.cause is some(:sender))
  Verdict { slots: slot, keeps_schedule, delay, loss, ends_silence }
}

// Without a schedule only the counter can show a loss.
pub fn judge_unscheduled(previous: Previous, wait: Wait, step: Step) -> Verdict {
  claim result.delay is none
  claim if step is :next { result.loss is none }
  claim is_fair_to_traffic(result.loss, previous.wait, wait)

  :jump(jump) = step else return Verdict { slots: 1 }
  loss = counted_loss(previous.wait, wait, jump)
  if loss.cause is :sender and jump.looks_like_restart() {
    return Verdict { slots: 1, restart: Restart { is_counted: true } }
  }

  Verdict { slots: 1, loss }
}

// A loss of just the frames that the counter skipped between two others.
fn counted_loss(before: Wait, after: Wait, jump: Jump) -> Loss {
  claim is_fair_to_traffic(result, before, after)

  Loss {
    cause: cause_by_waits(before, after, jump.skipped),
    missing: jump.skipped,
    is_counted: true,
  }
}

// With no schedule to go by, congestion is to blame if the frames between two others may all have
// come due while those two were waiting. Then nothing came due between the waits, so the period is
// at least that long, less a quarter for jitter.
fn cause_by_waits(before: Wait, after: Wait, missing: Int) -> Cause {
  if before.is_unhindered() and after.is_unhindered() { return :sender }
  shortest_period = (i128(after.from) - i128(before.latest)) * 3 / 4
  waited = i128(before.longest()) + i128(after.longest())
  if shortest_period * i128(missing) <= waited { :congestion } else { :sender }
}

// The frames that are missing when a run ends at `end`. One that's less than a period past its
// deadline may still come. `wait` is how long the message could have been waiting. If its period
// may have become as long as `longest`, they're counted by that.
pub fn judge_silence(
  learned: Schedule,
  previous: Previous,
  wait: Wait,
  end: Int,
  longest: Int?,
) -> Loss? {
  claim is_fair_to_traffic(result, previous.wait, wait)
  claim if result is some(loss) {
    not loss.is_counted and loss.missing >= 1 and learned.due(loss.missing + 1) < end
  }

  length = max(learned.period.length, longest else learned.period.length)
  schedule = Schedule { ..learned, period: Period { ..learned.period, length } }
  last_overdue = schedule.first_due_from(end - schedule.late_margin(1)) - 1
  missing = last_overdue - 1 - Int(previous.was_early)
  if missing < 1 { return none }
  Loss { cause: cause_of_loss(schedule, previous, wait, missing), missing, is_counted: false }
}

// After a long wait a frame may suit several slots, and its counter can say which.
fn choose_slot(slots: Slots, step: Step) -> Int {
  :jump(jump) = step else return slots.nearest()
  counted = slots.first + (jump.skipped + 1 - slots.first).floor_mod(jump.size)
  if counted <= slots.last { counted } else { slots.nearest() }
}

fn is_restart(schedule: Schedule, previous: Previous, wait: Wait, slot: Int, step: Step) -> Bool {
  // Most frames come in the very next slot, which only a counter can show to be a restart.
  if slot <= 1 and step is not :jump(_) { return false }
  passed_over = slot - latest_owed(schedule, previous)
  was_silent = passed_over >= silent_periods

  // After a long gap the margins are so wide that any frame suits some slot. That only counts as
  // being on time if traffic kept the message away.
  is_on_time = slot >= 1
    and (schedule.plainly_suits(slot, wait)
      or (slot >= 2 and cause_of_loss(schedule, previous, wait, slot - 1) is :congestion))
  match step {
    :next => passed_over >= longest_stall
    :unknown => was_silent and not is_on_time
    :jump(jump) => {
      // A fresh counter agrees with the gap by chance now and then, so it has to be on time too.
      is_loss = slot >= 1 and jump.agrees_with(slot - 1) and (is_on_time or not jump.is_to_first)

      // A long wait hides which slot the last frame had, so the count of slots may be wrong.
      was_crowded_out = jump.skipped <= (wait.latest - previous.wait.from) / schedule.period.length
        and cause_by_waits(previous.wait, wait, jump.skipped) is :congestion
      not is_loss and not was_crowded_out and (was_silent or jump.looks_like_restart())
    }
  }
}

fn find_loss(schedule: Schedule, previous: Previous, wait: Wait, step: Step, slot: Int) -> Loss? {
  missing = match step {
    :next => return none
    :unknown => slot - 1 - Int(previous.was_early)
    :jump(jump) if jump.agrees_with(slot - 1) => slot - 1
    :jump(jump) => return counted_loss(previous.wait, wait, jump)
  }

  if missing < 1 { return none }
  cause = cause_of_loss(schedule, previous, wait, missing)
  if cause is :sender and is_excused(schedule, previous, wait) { return none }

  // A sender that slides passes from one slot to the next with no gap.
  if cause is :sender and step is :unknown and may_have_slid(schedule, previous, wait) {
    return none
  }

  Loss { cause, missing, is_counted: step is :jump(_) }
}

// A controller drops a frame if the one before it is still waiting, or replaces it with the next if
// it's still waiting itself. Congestion is to blame if one or the other holds for each missing
// slot.
fn cause_of_loss(schedule: Schedule, previous: Previous, wait: Wait, missing: Int) -> Cause {
  if previous.wait.is_unhindered() and wait.is_unhindered() { return :sender }
  first_left = first_open(schedule, previous)
  was_dropped = previous.wait.from <= schedule.deadline(1) and missing < first_left
  was_ready = wait.from <= schedule.deadline(first_left) or is_excused(schedule, previous, wait)
  was_replaced = was_ready and missing < schedule.first_queued_from(wait.latest)
  if was_dropped or was_replaced { :congestion } else { :sender }
}

// Whatever a healthy sender has dropped, it queues a frame within a period of its last one getting
// the wire. Dropped frames only make a period seem longer, so this holds by a wrong schedule too.
fn is_excused(schedule: Schedule, previous: Previous, wait: Wait) -> Bool {
  longest_gap = schedule.period.length + schedule.period.error + schedule.tolerance
  previous.has_benefit and wait.from - previous.wait.latest <= longest_gap
}

fn may_have_slid(schedule: Schedule, previous: Previous, wait: Wait) -> Bool {
  wait.from - previous.queued_by <= schedule.slowest_period() + schedule.tolerance
}

// The first slot that surely came due after the previous frame had got the wire.
fn first_open(schedule: Schedule, previous: Previous) -> Int {
  max(schedule.first_queued_from(previous.wait.latest), 1)
}

// A sender may pass over the slots that came while its last frame was still waiting.
fn latest_owed(schedule: Schedule, previous: Previous) -> Int {
  first_open(schedule, previous) + Int(previous.was_early)
}

fn find_delay(schedule: Schedule, previous: Previous, wait: Wait, slot: Int) -> Delay? {
  // Doubt about the schedule only moves the deadline as far as the frame shows that it should, or a
  // long spell of congestion would excuse itself.
  deadline = min(max(schedule.due(slot), wait.from) + schedule.tolerance, schedule.deadline(slot))
  if wait.earliest <= deadline { return none }
  cause: Cause = if wait.from <= deadline { :congestion } else { :sender }

  // A sender that slides away from its schedule a little at a time has drifted, and isn't late.
  if cause is :sender and not previous.is_behind and not is_sudden(schedule, previous, wait, slot) {
    return none
  }

  Delay { cause, due: schedule.due(slot), deadline, blocked_from: wait.from, sent: wait.start }
}

// Whether the frame is also late when it's timed from the previous one.
fn is_sudden(schedule: Schedule, previous: Previous, wait: Wait, slot: Int) -> Bool {
  if previous.was_early or is_excused(schedule, previous, wait) { return false }
  queued = min(max(schedule.due(0), previous.wait.from), previous.wait.latest)
  longest_period = schedule.period.length + schedule.period.error
  excess = wait.from - queued - slot * longest_period - schedule.tolerance

  // If the previous frame waited, it's only the schedule that says when it was queued, and the
  // sender may have left that.
  excess > max(min(schedule.lag, previous.wait.latest - queued), previous.queued_by - queued)
}
