// Finds the schedule that a message's frames keep, if there is one.

import ./wire { Wait, max_time }

pub type Percent = Int where 1 <= it <= 25
pub type PartsPerMillion = Int where 0 <= it <= 1_000_000

// A frame, and its place in the message's sequence.
pub data Sample { slot: Int, wait: Wait }

// A measured period, which may be out by `error` either way. Both are in nanoseconds.
pub data Period { length: Int, error: Int } where length >= 1 and error >= 0

// Whether the two differ by more than `limit`, however wrong each may be.
pub fn Period.differs_from(self, other: Period, limit: PartsPerMillion) -> Bool {
  certain = i128((@length - other.length).abs()) - i128(@error) - i128(other.error)
  certain * 1_000_000 > i128(other.length) * i128(limit)
}

// Slot 0 is due at `origin`, and each slot a period after the last. A frame is on time if it starts
// within `tolerance` of that.
pub data Schedule { origin: Int, period: Period, tolerance: Int } where tolerance >= 0

pub fn Schedule.due(self, slot: Int) -> Int { @origin + slot * @period.length }
pub fn Schedule.deadline(self, slot: Int) -> Int { @due(slot) + @tolerance }

// The slots, from 1 on, that a frame could belong to without its sender being early or late. If
// `first` is after `last` there are none, and `last` is the slot that it's late for. A frame that's
// too early for slot 1 has a `last` of 0.
pub data Slots { first: Int, last: Int } where first >= 1 and last >= 0

pub fn Slots.is_empty(self) -> Bool { @first > @last }
pub fn Slots.nearest(self) -> Int { min(@first, @last) }

pub fn Schedule.slots(self, wait: Wait) -> Slots {
  Slots {
    first: max(@first_due_from(wait.from - @tolerance), 1),
    last: max((wait.start + @tolerance - @origin).floor_div(@period.length), 0),
  }
}

// The first slot that's due at or after `time`.
pub fn Schedule.first_due_from(self, time: Int) -> Int {
  -(@origin - time).floor_div(@period.length)
}

// The frame found the wire idle, so its start shows just when it was queued.
pub fn Sample.is_unhindered(self) -> Bool { @wait.from == @wait.start }

// Returns the schedule whose slot 0 is the last sample's, or none if the samples have no stable
// period. Their slots have to increase.
pub fn fit(samples: [Sample], tolerance: Percent) -> Schedule? {
  if samples.size < 2 { return none }
  unhindered = samples.filter(sample => sample.is_unhindered())
  best = if unhindered.size >= 8 { unhindered[..] } else { samples }
  length = median_period(best)
  last = samples[samples.size - 1].slot

  // A schedule that's longer than the clock's whole range can't be the one that they keep.
  if not 1 <= length <= max_time / (last - samples[0].slot) { return none }

  // Waiting can only make a frame later, so the schedule goes by the earliest.
  origin = try samples.map(sample => origin_by(sample, last, length)).min()
  draft = Schedule {
    origin,
    period: Period { length, error: 0 },
    tolerance: length / 100 * tolerance,
  }

  if not is_kept_by(draft, samples, last) { return none }

  // The more the starts scatter, and the fewer slots they span, the more the period could be out.
  var origins = best.map(sample => origin_by(sample, last, length))
  origins.sort()
  scatter = origins[3 * best.size / 4] - origins[best.size / 4]
  error = 6 * (scatter / (best[best.size - 1].slot - best[0].slot))
  Schedule { ..draft, period: Period { length, error } }
}

// Pairs each frame in the first half with one in the second, so that a few strays don't matter.
fn median_period(samples: [Sample]) -> Int {
  lag = (samples.size + 1) / 2
  var periods = List.filled_by(samples.size - lag, at => {
    (a, b) = (samples[at], samples[at + lag])
    (b.wait.start - a.wait.start) / (b.slot - a.slot)
  })

  periods.sort()
  periods[periods.size / 2]
}

// When slot `last` is due, if this sample started just when it was due.
fn origin_by(sample: Sample, last: Int, length: Int) -> Int {
  sample.wait.start + (last - sample.slot) * length
}

// Three quarters of the frames must have been on time or waiting for the wire. But any schedule
// suits frames that waited long enough, so half of the waits must be short.
fn is_kept_by(schedule: Schedule, samples: [Sample], last: Int) -> Bool {
  ready = samples.count(sample => sample.wait.from <= schedule.deadline(sample.slot - last))
  brief = samples.count(sample => sample.wait.start - sample.wait.from < schedule.period.length / 2)
  4 * ready >= 3 * samples.size and 2 * brief >= samples.size
}
