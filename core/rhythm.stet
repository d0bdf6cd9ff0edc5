// Finds the schedule that a message's frames keep, if there is one.

import ./wire { Wait, max_time }

pub type Percent = Int where 1 <= it <= 25

// A frame, and its place in the message's sequence.
pub data Sample { slot: Int, wait: Wait }

// A measured period, which may be out by `error` either way. Both are in nanoseconds.
pub data Period { length: Int, error: Int } where length >= 1 and error >= 0

// Slot 0 is due at `origin`, and each slot a period after the last. A frame is on time if it starts
// within `tolerance` of that.
pub data Schedule { origin: Int, period: Period, tolerance: Int } where tolerance >= 0

pub fn Schedule.due(self, slot: Int) -> Int { @origin + slot * @period.length }
pub fn Schedule.deadline(self, slot: Int) -> Int { @due(slot) + @tolerance }

// Returns the schedule whose slot 0 is the last sample's, or none if the samples have no stable
// period. Their slots have to increase.
//
// Waiting can only make a frame later, so the schedule isn't fitted through the middle of the
// starts. It's the line that's closest to them while passing under them all, which is the edge of
// their lower hull that spans the mean slot.
pub fn fit(samples: [Sample], tolerance: Percent) -> Schedule? {
  (a, b) = try middle_edge(samples)
  length = (b.wait.start - a.wait.start) / (b.slot - a.slot)
  last = samples[samples.size - 1].slot
  span = last - samples[0].slot

  // A schedule that's longer than the clock's whole range can't be the one that they keep.
  if not 1 <= length <= max_time / span { return none }

  origin = a.wait.start + (last - a.slot) * length
  draft = Schedule {
    origin,
    period: Period { length, error: 0 },
    tolerance: length / 100 * tolerance,
  }

  if not is_kept_by(draft, samples, last) { return none }

  // The more the starts scatter, and the fewer slots they span, the more the line could tilt.
  var offsets = samples.map(sample => max(sample.wait.start - draft.due(sample.slot - last), 0))
  offsets.sort()
  error = 4 * min(offsets[offsets.size / 2], draft.tolerance) / span
  Schedule { ..draft, period: Period { length, error } }
}

// Three quarters of the frames must have been on time or waiting for the wire. But any schedule
// suits frames that waited long enough, so a quarter must be on time after a short wait.
fn is_kept_by(schedule: Schedule, samples: [Sample], last: Int) -> Bool {
  ready = samples.count(sample => sample.wait.from <= schedule.deadline(sample.slot - last))
  prompt = samples.count(sample => {
    sample.wait.start <= schedule.deadline(sample.slot - last)
      and sample.wait.start - sample.wait.from < schedule.period.length / 2
  })

  4 * ready >= 3 * samples.size and 4 * prompt >= samples.size
}

fn middle_edge(samples: [Sample]) -> (Sample, Sample)? {
  if samples.size < 2 { return none }
  var hull = List<Sample>()
  hull.reserve(samples.size)
  for sample in samples {
    while hull.size >= 2 and not is_below(hull[hull.size - 1], hull[hull.size - 2], sample) {
      _ = hull.pop()
    }

    hull.push(sample)
  }

  total = samples.sum(sample => i128(sample.slot))
  right = try hull.find_where(sample => i128(sample.slot) * i128(samples.size) > total)
  (hull[right - 1], hull[right])
}

// Whether `sample` starts before the line from `left` to `right` says that it would.
fn is_below(sample: Sample, left: Sample, right: Sample) -> Bool {
  i128(sample.wait.start - left.wait.start) * i128(right.slot - left.slot)
    < i128(right.wait.start - left.wait.start) * i128(sample.slot - left.slot)
}
