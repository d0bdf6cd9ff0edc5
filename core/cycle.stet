// Compares a message with its declared cycle time. It follows a change to a new one, and finds a
// period that's wrong.

import ./change { Change }
import ./doubt { Doubt }
import ./episode { WrongCycle }
import ./history { History, learning_frames }
import ./margins
import ./rhythm { Percent, Period, Sample }

const smallest_counter = 2

pub type Cycle {
  change: Change? = none,  // The last new cycle time that it was given after its first frame.
  is_wrong: Bool = false,  // That's been reported, and the period hasn't been right since.
  was_declared_late: Bool = false,  // It's been declared since its first frame.
}

pub fn Cycle.new() -> Cycle { Cycle {} }

pub fn Cycle.note_late_declaration(edit self) { @was_declared_late = true }

// Takes a new cycle time at `now`, in place of the `former` one if there was one. `last` is the
// change that was still open.
pub fn Cycle.begin_change(
  edit self,
  cycle_time: Int,
  now: Int,
  former: Int?,
  last: Change?,
  period: Int?,
  history: History,
  tolerance_percent: Percent,
) {
  longest = max(max(cycle_time, period else former else 0), last?.longest else 0)
  asked = Change {
    since: now,
    frames_before: history.frames,
    cycle_time,
    longest,
    tolerance_percent,
  }

  // A declaration that only catches up with what the sender does asks for no change.
  catches_up = last is none
    and (former is none or @is_wrong)
    and period is some(length)
    and asked.is_close_to(length)
  @change = Change { ..asked, is_pending: not catches_up }
  @is_wrong = false
}

pub fn Cycle.end_change_if_complete(edit self, history: History, period: Int) {
  claim identical(self, Cycle { ..old self, change: @change })

  if edit @change is some(asked) and asked.is_pending and asked.is_complete(history, period) {
    asked.is_pending = false
  }
}

// A new cycle time that the message doesn't have the period for yet.
pub fn Cycle.pending_change(self) -> Change? {
  if @change is some(asked) and asked.is_pending { asked } else { none }
}

// A pending change that the sender may be making. Once it has a wrong cycle, its frames have to
// show that, unless only the last has left its schedule.
pub fn Cycle.open_change(self, history: History, period: Int?, doubt: Doubt) -> Change? {
  asked = try @pending_change()
  length = period else return asked
  if @is_wrong and doubt.frames != 1 and not asked.is_shown_by(history.recent, length) {
    return none
  }

  asked
}

// An open change that the sender may have left its schedule for.
pub fn Cycle.change_behind(self, history: History, period: Int, doubt: Doubt) -> Change? {
  if doubt.frames == 0 { return none }
  asked = try @open_change(history, period, doubt)
  if asked.is_ignored_by(history.recent, period) { none } else { asked }
}

// Returns a finding if the period has just been found to differ from the cycle time.
pub fn Cycle.check(
  edit self,
  cycle_time: Int,
  period: Period,
  history: History,
  tolerance_percent: Percent,
) -> WrongCycle? {
  claim identical(self, Cycle { ..old self, is_wrong: @is_wrong })

  if @change is some(asked) and not asked.has_had_its_time(history) { return none }
  tolerance = margins.of_cycle(cycle_time, tolerance_percent)
  excess = (period.length - cycle_time).abs() - tolerance
  if excess <= 0 { @is_wrong = false }
  if @is_wrong or excess <= period.error { return none }

  // Frames that wait for long enough suit any schedule, so an earlier mode's period can live on.
  // The frames have to show the fault in both of their halves, since a planned sleep may be in
  // either. Having no counter hides as much as the smallest does.
  is_slow = period.length > cycle_time
  counter_size = history.last_counter?.size()
  if @was_declared_late {
    for half in history.recent.chunks(learning_frames / 2) {
      shows_fault = if is_slow {
        are_too_far_apart(cycle_time, half, counter_size else smallest_counter, tolerance_percent)
      } else {
        are_too_close(cycle_time, half, tolerance_percent)
      }

      if not shows_fault { return none }
    }
  }

  // A message with a counter gets no benefit of the doubt, but can still drop frames unseen.
  if is_slow
      and counter_size is some(size)
      and not are_too_far_apart(cycle_time, history.recent, size, tolerance_percent) {
    return none
  }

  @is_wrong = true
  WrongCycle { cycle_time, period: period.length }
}

// Whether the frames came slower than the cycle allows, whatever their sender dropped. They're
// numbered by a counter with `size` values, which can't show a whole turn that's dropped in a wait.
fn are_too_far_apart(
  cycle_time: Int,
  samples: [Sample],
  size: Int,
  tolerance_percent: Percent,
) -> Bool {
  tolerance = margins.of_cycle(cycle_time, tolerance_percent)

  // Whatever a sender drops, it queues a frame within a cycle of its last one getting the wire.
  for at in 1..samples.size {
    if samples[at].wait.from - samples[at - 1].wait.latest > cycle_time + tolerance { return true }
  }

  // A turn less one frame makes the counter repeat, which shows nothing either.
  turn = i128(size - 1) * i128(cycle_time) - i128(tolerance)
  if samples.any(sample => i128(sample.wait.longest()) >= turn) { return false }

  // Otherwise the counter is right.
  slowest = cycle_time + margins.clock_error(cycle_time, tolerance_percent)
  first = samples[0]
  last = samples[samples.size - 1]
  i128(last.wait.from - first.wait.latest) > i128(last.slot - first.slot) * i128(slowest)
}

// Whether the frames came faster than the cycle allows, however long they waited.
fn are_too_close(cycle_time: Int, samples: [Sample], tolerance_percent: Percent) -> Bool {
  fastest = cycle_time - margins.clock_error(cycle_time, tolerance_percent)
  first = samples[0]
  last = samples[samples.size - 1]
  i128(last.wait.latest - first.wait.from) < i128(last.slot - first.slot) * i128(fastest)
}
