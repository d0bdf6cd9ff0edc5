// Scores a message's latest frames against its schedule.
//
// The first frames of a message that's turning irregular look just like late ones. So once a frame
// leaves the schedule the message is in doubt, and what's found is held back until that's settled.

import ./rhythm { Sample, Schedule }
import ./history { learning_frames }
import ./verdict { Verdict }
import ./wire { Wait }

// This many frames in a row on the schedule settle a doubt. A message whose period has changed
// passes through its old schedule now and then, but it's relearned before it can stay this long.
pub const settling_frames = 16

// A message that has been in doubt for this many frames has no stable period.
const doubtful_frames = 96

// A bit for each of the frames that a period would be learned from.
const all_kept: u32 = (1 << learning_frames) - 1

pub type Doubt {
  pub readonly frames: Size = 0,  // How many frames it has lasted for. It's 0 if there's no doubt.
  kept: u32 = all_kept,  // A bit is set for each that kept the schedule. The lowest is the latest.
  off_since: Int = 0,  // When the latest run of frames that were off the schedule was due to begin.
  pub readonly left_at: Int? = none,  // The same for the first such run that's still in doubt.
}

// A new schedule has no frames against it.
pub fn Doubt.new() -> Doubt { Doubt {} }

// Notes whether the latest of the `recent` frames kept the `schedule` that it was judged by.
pub fn Doubt.score(edit self, schedule: Schedule, found: Verdict, wait: Wait, recent: [Sample]) {
  is_kept = counts_as_kept(schedule, found, wait, recent)
  if not is_kept {
    if (@kept & 1) == 1 { @off_since = first_due(schedule, found) }
    @left_at = @left_at else @off_since
  }

  @kept = ((@kept <<% 1) | u32(is_kept)) & all_kept
}

// Another frame has come without settling it.
pub fn Doubt.prolong(edit self) { @frames += 1 }

// It has been settled, though the frames that left the schedule still count against it.
pub fn Doubt.end(edit self) {
  @frames = 0
  @left_at = none
}

// The period has been given up. `left_at` stays, for the episode that says so.
pub fn Doubt.abandon(edit self) { @frames = 0 }

pub fn Doubt.is_back_on_schedule(self) -> Bool { (~@kept).trailing_zeros() >= settling_frames }

pub fn Doubt.is_mostly_on_schedule(self) -> Bool { @kept.count_ones() >= learning_frames / 2 }

pub fn Doubt.has_lasted_too_long(self) -> Bool { @frames >= doubtful_frames }

// The allowance for error in a schedule grows until it's fitted again, so it would follow a message
// that wanders anywhere. It saves a sender from blame, but only counts toward keeping the period
// while so many frames wait that the schedule may not be put right by learning it afresh.
fn counts_as_kept(schedule: Schedule, found: Verdict, wait: Wait, recent: [Sample]) -> Bool {
  if not found.keeps_schedule { return false }
  if schedule.exactly_suits(found.slots, wait) { return true }
  hindrance = min(schedule.period.length / 4, schedule.tolerance * 5 / 2)
  recent.count(sample => sample.wait.longest() >= hindrance) >= learning_frames / 4
}

// When this frame was due, or the first of those before it that traffic doesn't account for.
fn first_due(schedule: Schedule, found: Verdict) -> Int {
  schedule.due(if found.loss?.cause is some(:congestion) { max(found.slots, 1) } else { 1 })
}
