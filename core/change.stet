// A new cycle time. It's pending from its declaration until the message has a period that agrees.
//
// All that time its frames are judged by the old schedule, since the sender may ignore the change.
// This says what the gaps between them show, so that what the change explains can be withdrawn.

import ./counter { Jump }
import ./doubt { settling_frames }
import ./episode { silent_periods }
import ./history { History }
import ./margins { slides_per_tolerance }
import ./rhythm { Percent, Sample }
import ./wire { Wait }

// A sender has this many frames to change to a new cycle time.
const changing_frames = 100

pub data Change {
  since: Int,          // When it was declared.
  frames_before: Int,  // How many frames the message had had by then.
  cycle_time: Int,
  longest: Int,  // The longest of that, and any cycle that the sender may not have left yet.
  tolerance_percent: Percent,
  is_pending: Bool = true,
}

// Until it has, the message has no wrong cycle, even if the change is no longer pending.
pub fn Change.has_had_its_time(self, history: History) -> Bool {
  history.frames - @frames_before >= changing_frames
}

// Whether the latest frames keep the new cycle time, and not the old `period`.
pub fn Change.is_shown_by(self, recent: [Sample], period: Int) -> Bool {
  @gaps_suit(recent.last_items(2), @cycle_time) and not @gaps_suit(recent.last_items(2), period)
}

// Whether it's the other way round. One gap isn't enough, as the new schedule may begin anywhere.
pub fn Change.is_ignored_by(self, recent: [Sample], period: Int) -> Bool {
  @gaps_suit(recent.last_items(3), period) and not @gaps_suit(recent.last_items(2), @cycle_time)
}

// Whether each gap between the frames may have been a whole number of this cycle.
fn Change.gaps_suit(self, samples: [Sample], cycle: Int) -> Bool {
  for at in 1..samples.size {
    cycles = samples[at].slot - samples[at - 1].slot
    if not @are_apart(samples[at - 1].wait, samples[at].wait, cycles, cycle) { return false }
  }

  true
}

// Whether two frames may have been queued this many cycles apart. The first has the whole
// tolerance, and the sender may slide in each of the others.
fn Change.are_apart(self, before: Wait, after: Wait, cycles: Int, cycle: Int) -> Bool {
  gap = i128(cycles) * i128(cycle)
  slides = slides_per_tolerance + (cycles - 1)
  margin = i128(slides) * i128(margins.slide(cycle, @tolerance_percent))
  i128(after.from - before.latest) - margin <= gap <= i128(after.latest - before.from) + margin
}

// Whether the sender has this period, its last gap suits the cycle, and that isn't a wrong cycle.
// One that's slow to change can seem for a while to keep a cycle that's near its last one.
pub fn Change.is_complete(self, history: History, period: Int) -> Bool {
  needed = if @is_close_to(period) { settling_frames } else { changing_frames }
  history.frames - @frames_before >= needed
    and (period - @cycle_time).abs() <= margins.of_cycle(@cycle_time, @tolerance_percent)
    and @gaps_suit(history.recent.last_items(2), @cycle_time)
}

// Whether a sender with this period is so near the cycle time that it has nothing to change.
pub fn Change.is_close_to(self, period: Int) -> Bool {
  (period - @cycle_time).abs() < margins.same_cycle(@cycle_time, @tolerance_percent)
}

// Whether the frames that a counter skipped would fill the gap at the new cycle time. While the
// sender `is_open` to change, they may also be from an earlier mode, or from between two.
pub fn Change.suits_loss(self, before: Wait, wait: Wait, jump: Jump, is_open: Bool) -> Bool {
  cycles = jump.skipped + 1
  if @are_apart(before, wait, cycles, @cycle_time) { return true }
  if not is_open { return false }
  if @are_apart(before, wait, cycles, @longest) { return true }

  // A new schedule may begin anywhere, so long as the rest of the gap isn't a silence.
  left_empty = (wait.from - before.latest) / @longest - cycles
  not jump.looks_like_restart() and left_empty < silent_periods
}
