// Follows one message from frame to frame.

import ./can { Id }
import ./counter { Counter, Step }
import ./drafts { Drafts, Incident }
import ./episode { Episode }
import ./rhythm { Percent, Sample }
import ./tracker { Tracker }
import ./verdict { Previous, Verdict }
import ./wire { Wait, Wire }

// A period is learned from this many frames.
const learning_frames = 32

pub type Message {
  tolerance: Percent,
  pub readonly frames: Int = 1,
  pub readonly previous: Previous,
  last_counter: Counter?,
  recent: List<Sample>,  // The frames to learn from, numbered by their counters.
  tracker: Tracker? = none,
  drafts: Drafts,
}

pub fn Message.new(id: Id, tolerance: Percent, wait: Wait, reading: Counter?) -> Message {
  Message {
    tolerance,
    previous: Previous { wait },
    last_counter: reading,
    recent: [Sample { slot: 0, wait }],
    drafts: Drafts(id),
  }
}

pub fn Message.period(self) -> Int? { @tracker?.schedule.period.length }

// Takes the frame that was last added to `wire`, and adds the episodes that it ends to `out`.
pub fn Message.observe(
  edit self,
  wait: Wait,
  reading: Counter?,
  wire: Wire,
  edit out: List<Episode>,
) {
  step = counter.step(@last_counter, reading)
  @frames += 1
  @last_counter = reading
  remember(edit @recent, step, wait)
  if edit @tracker is some(known) {
    found = verdict.judge(known.schedule, @previous, wait, step)
    known.follow(found.slots, wait)
    @previous = @previous.followed_by(wait, found)
    record(edit @drafts, found, wire)
  } else {
    @previous = Previous { wait }
    if @recent.size == learning_frames { @tracker = tracker.learn(@recent, @tolerance) }
  }

  @drafts.end_frame(edit out)
}

pub fn Message.finish(edit self, edit out: List<Episode>) { @drafts.end_run(edit out) }

fn record(edit drafts: Drafts, found: Verdict, wire: Wire) {
  if found.delay is some(delay) {
    drafts.add(
      Incident { finding: :delay(delay), from: delay.due, to: delay.sent, frames: 1 },
      wire,
    )
  }
}

fn remember(edit recent: List<Sample>, step: Step, wait: Wait) {
  skipped = if step is :jump(jump) { jump.skipped } else { 0 }
  slot = if recent.last() is some(last) { last.slot + 1 + skipped } else { 0 }
  if recent.size >= learning_frames { recent.remove(0) }
  recent.push(Sample { slot, wait })
}
