// Learns a period from a message's latest frames, and keeps the evidence that it had one.

import ./diary { Entry, Evidence }
import ./history { History, learning_frames }
import ./rhythm { Percent, Period }
import ./tracker { Tracker }

pub type Learner {
  learns_from: Int = 0,  // How many frames the message needs to have had for a period.
  // What one was last learned from.
  pub readonly evidence: ProofOnly<Evidence?> = proof_only(none),
}

pub fn Learner.new() -> Learner { Learner {} }

// Only the frames after these count toward a period.
pub fn Learner.start_after(edit self, history: History) {
  @learns_from = history.frames + learning_frames
}

// Whether there are enough frames for a message that has no period to get one.
pub fn Learner.is_ready(self, history: History) -> Bool {
  history.recent.size == learning_frames and history.frames >= @learns_from
}

// Returns the schedule of the latest `frames`, or none if they have none. `known` is an earlier
// measurement, and `entries` are the message's diary.
pub fn Learner.learn(
  edit self,
  history: History,
  frames: Size,
  tolerance_percent: Percent,
  known: Period?,
  entries: ProofOnly<List<Entry>>,
) -> Tracker? {
  samples = history.recent.last_items(frames)
  var learned = try tracker.learn(samples, tolerance_percent, known)
  if samples.size == learning_frames {
    @evidence = proof_only(
      Evidence {
        samples,
        end: entries.size,
        origin: learned.schedule.origin,
        period: learned.schedule.period.length,
      }
    )
  }

  learned.catch_up(samples[samples.size - 1].wait)
  learned
}
