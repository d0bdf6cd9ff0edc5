// Keeps a message's schedule in step with its sender's clock, without letting traffic move it.

import ./rhythm { Percent, Period, Sample, Schedule }
import ./wire { Wait }

// The schedule is fitted to the latest frames, if there are enough.
pub const window_frames = 128
const min_window_frames = 24

// It's fitted again once one frame in this many of the window is new.
const refit_share = 8

// It's settled once this many of the window's frames found the wire idle.
const enough_unhindered = 16

// Between fits, a frame moves it by one part in this many of how late it seems, to smooth out
// jitter.
const smoothing = 8

// A clock slides by at most one part in this many of its period in a frame.
const clock_slide = 1000

pub type Tracker {
  pub readonly schedule: Schedule,  // Its slot 0 is the last frame's.
  tolerance_percent: Percent,
  slot: Int,  // That frame's slot, as `window` numbers them.
  window: List<Sample>,
  unfitted: Int = 0,
  is_settled: Bool,  // Whether the schedule rests on frames that found the wire idle.
}

// Returns none if the samples have no stable period.
pub fn learn(samples: [Sample], tolerance_percent: Percent, known: Period? = none) -> Tracker? {
  schedule = try rhythm.fit(samples, tolerance_percent, known)
  slot = samples[samples.size - 1].slot
  window = samples.filter(sample => sample.wait.from <= schedule.deadline(sample.slot - slot))
  Tracker { schedule, tolerance_percent, slot, is_settled: has_enough_unhindered(window), window }
}

// A schedule that's just been learned numbers its frames one after another, but the last of them
// may have come whole periods late. This moves on to the slot that it came in.
pub fn Tracker.catch_up(edit self, last: Wait) {
  if last.from > @schedule.deadline(0) { @skip(@schedule.slots(last).nearest()) }
}

// When the first of the frames that the schedule was fitted to started.
pub fn Tracker.measured_from(self) -> Int { @window[0].wait.start }

// Whether too few frames have come since a restart or a long gap to fit the schedule to.
pub fn Tracker.has_just_begun(self) -> Bool { @window.size < min_window_frames }

// Moves on to a frame that's `slots` after the last. An extra frame, between slots, has 0.
pub fn Tracker.follow(edit self, slots: Int, wait: Wait) {
  if slots == 0 { return }
  @skip(slots)
  if wait.from > @schedule.deadline(0) { return }

  // A frame that waited for about a period may be a later slot's, if the controller drops frames.
  if wait.longest() + 2 * @schedule.tolerance >= @schedule.period.length { return }
  is_evidence = @is_evidence(wait)
  @schedule.narrow(0, wait)
  if is_evidence {
    @add_sample(wait)
  } else if wait.from > @schedule.origin {
    // A long spell of congestion gives nothing to fit to, but still shows if the schedule is early.
    // A clock slides slowly, so more than that is its sender being nearly late.
    most = @schedule.lag + @schedule.period.length / clock_slide
    shift = min((wait.from - @schedule.origin) / smoothing, most)
    @schedule.origin += shift
    @schedule.lag = max(@schedule.lag - shift, 0)
  }
}

// Moves on to a frame that shows nothing about the sender's clock.
pub fn Tracker.skip(edit self, slots: Int) {
  @slot += slots
  @schedule.advance(slots)
}

// The sender has begun again with this frame, which sets a new phase for the same period.
pub fn Tracker.restart(edit self, wait: Wait) {
  @schedule = @schedule.begun_by(wait)
  @window = [Sample { slot: @slot, wait }]
  @is_settled = false
}

// The start of a frame that waited tells of the traffic's clock and not its sender's, so fitting to
// it would hide congestion that builds slowly. But some messages are always queued behind others.
// Their schedule is rough, as is one that hasn't been fitted for a long time, and can only be put
// right by frames that seem a little late.
fn Tracker.is_evidence(self, wait: Wait) -> Bool {
  is_rough = not @is_settled or @schedule.lag > @schedule.tolerance
  if is_rough {
    return wait.earliest <= @schedule.deadline(0) + @schedule.tolerance
  }

  wait.is_unhindered() or wait.earliest <= @schedule.due(0)
}

fn has_enough_unhindered(window: [Sample]) -> Bool {
  window.count(sample => sample.wait.is_unhindered()) >= enough_unhindered
}

// A short window gives a rough schedule, so it's fitted more often.
fn Tracker.add_sample(edit self, wait: Wait) {
  // If the error in the period adds up to half a slot, those since the last sample may have been
  // miscounted, and a period mustn't be measured across them.
  gap = @slot - @window[@window.size - 1].slot
  if gap * @schedule.period.error >= @schedule.period.length / 2 { @window.clear() }

  @window.push(Sample { slot: @slot, wait })
  @unfitted += 1
  if @has_just_begun() or refit_share * @unfitted < min(@window.size, window_frames) { return }

  @unfitted = 0
  if @window.size > window_frames { @window.remove_range(0, @window.size - window_frames) }
  @schedule = rhythm.fit(@window, @tolerance_percent, @schedule.period) else return
  @is_settled = has_enough_unhindered(@window)
}
