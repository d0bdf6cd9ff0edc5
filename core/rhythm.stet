// Finds the schedule that a message's frames keep, if there is one.

import ./margins { slides_per_tolerance }
import ./wire { Wait, max_time }

pub type Percent = Int where 1 <= it <= 25
pub type PartsPerMillion = Int where 0 <= it <= 1_000_000

// A period isn't measured from fewer samples than this.
const fewest_samples = 8

// With fewer samples than this, half of them may line up by chance, so none is taken for a stray.
const enough_for_strays = 24

// The middle half of the starts understates how far they can scatter, so it's multiplied by this.
const scatter_allowance = 4

// Only the frames of this many latest slots set a schedule's phase.
const fresh_slots = 64

// A frame, and its place in the message's sequence.
pub data Sample { slot: Int, wait: Wait }

// A measured period, which may be out by `error` either way. Both are in nanoseconds.
pub data Period { length: Int, error: Int } where 0 <= error < length

// Whether the two differ by more than `limit`, however wrong each may be.
pub fn Period.differs_from(self, other: Period, limit: PartsPerMillion) -> Bool {
  certain = i128((@length - other.length).abs()) - i128(@error) - i128(other.error)
  certain * 1_000_000 > i128(other.length) * i128(limit)
}

// Slot 0 is due at `origin`, and each slot a period after the last. A frame is on time if it starts
// within `tolerance` of that.
//
// No frame shows just when it was queued, so the sender's own origin may be up to `lead` earlier or
// `lag` later. The sender gets the benefit of that doubt.
pub data Schedule { origin: Int, period: Period, tolerance: Int, lead: Int = 0, lag: Int = 0 }
  where tolerance >= 0 and lead >= 0 and lag >= 0

pub fn Schedule.due(self, slot: Int) -> Int { @origin + slot * @period.length }
pub fn Schedule.deadline(self, slot: Int) -> Int { @due(slot) + @late_margin(slot) }

// How much later or earlier than it's due this slot's frame may be.
pub fn Schedule.late_margin(self, slot: Int) -> Int {
  @tolerance + @lag + max(slot, 1) * @period.error
}

fn Schedule.early_margin(self, slot: Int) -> Int {
  @tolerance + @lead + max(slot, 1) * @period.error
}

// The longest period of a sender that's sliding.
pub fn Schedule.slowest_period(self) -> Int {
  @period.length + @period.error + @tolerance / slides_per_tolerance
}

// Renumbers the slots so that `slot` is 0. The error in the period adds up along the way.
pub fn Schedule.advance(edit self, slot: Int) {
  @origin = @due(slot)
  @lead += slot * @period.error
  @lag += slot * @period.error
}

// The same period, with a new phase that this frame sets.
pub fn Schedule.begun_by(self, wait: Wait) -> Schedule {
  Schedule { ..self, origin: wait.latest, lead: wait.longest(), lag: 0 }
}

// Narrows the doubt about the origin, by a frame that was queued on time `age` slots before slot 0.
pub fn Schedule.narrow(edit self, age: Int, wait: Wait) {
  @lead = min(@lead, max(@due(-age) - wait.from + age * @period.error, 0))
  @lag = min(@lag, max(wait.latest - @due(-age) + age * @period.error, 0))
}

// The slots, from 1 on, that a frame could belong to without its sender being early or late. If
// `first` is after `last` there are none, and `last` is the slot that it's late for. A frame that's
// too early for slot 1 has a `last` of 0.
//
// The error in the period adds up over a long gap. If it didn't, `likely` would be the first.
pub data Slots { first: Int, last: Int, likely: Int } where first >= 1 and last >= 0

pub fn Slots.is_empty(self) -> Bool { @first > @last }
pub fn Slots.nearest(self) -> Int { min(max(@likely, @first), @last) }

pub fn Schedule.slots(self, wait: Wait) -> Slots {
  longest_period = @period.length + @period.error
  early_margin = @early_margin(@first_due_from(wait.latest))
  Slots {
    first: max(-(@origin + @lag + @tolerance - wait.from).floor_div(longest_period), 1),
    last: max((wait.latest + early_margin - @origin).floor_div(@period.length), 0),
    likely: @first_due_from(wait.from - @late_margin(1)),
  }
}

// Whether the frame is on time for this slot without counting on the period's error to add up.
pub fn Schedule.plainly_suits(self, slot: Int, wait: Wait) -> Bool {
  wait.from - @late_margin(1) <= @due(slot) <= wait.latest + @early_margin(1)
}

// Whether it's on time for this slot, or was waiting then, with no allowance for any error at all.
pub fn Schedule.exactly_suits(self, slot: Int, wait: Wait) -> Bool {
  wait.from - @tolerance <= @due(slot) <= wait.latest + @tolerance
}

// Whether the frame may have waited for half a period or more.
pub fn Schedule.is_long(self, wait: Wait) -> Bool { wait.longest() >= @period.length / 2 }

// The first slot that a sender who keeps the schedule can't have queued before `time`.
pub fn Schedule.first_queued_from(self, time: Int) -> Int {
  -(@origin - @lead - @tolerance - time).floor_div(@period.length - @period.error)
}

// The first slot that's due at or after `time`.
pub fn Schedule.first_due_from(self, time: Int) -> Int {
  -(@origin - time).floor_div(@period.length)
}

// What it means for frames to have a stable period, if the last was due at `origin`. Three quarters
// of them can have been queued within the tolerance of when they were due, and for half of them
// that time is known to within half a period.
pub spec fn is_stable(samples: [Sample], origin: Int, period: Int, percent: Int) -> Bool {
  opaque
  last = samples.last() else return false
  tolerance = period / 100 * percent
  punctual = samples.count(sample => {
    sample.wait.from - tolerance
      <= origin + (sample.slot - last.slot) * period
      <= sample.wait.latest + tolerance
  })

  known = samples.count(sample => sample.wait.latest - sample.wait.from < period / 2)
  4 * punctual >= 3 * samples.size and 2 * known >= samples.size
}

// Returns the schedule whose slot 0 is the last sample's, or none if the samples have no stable
// period. Their slots have to increase. If waits leave their own period much rougher than a `known`
// one, and they keep that, it's used instead. Frames that all found the wire idle speak for
// themselves, since their sender may have changed by less than they can prove.
pub fn fit(samples: [Sample], tolerance_percent: Percent, known: Period? = none) -> Schedule? {
  claim if result is some(found) {
    is_stable(samples, found.origin, found.period.length, tolerance_percent)
  }

  var period = try measure(samples, tolerance_percent)
  unhindered = samples.filter(sample => sample.wait.is_unhindered())
  has_waits = unhindered.size < samples.size
  if has_waits
      and measure(unhindered, tolerance_percent) is some(other)
      and other.error <= period.error {
    period = other
  }

  if known is some(other)
      and has_waits
      and other.error < period.error / 2
      and (other.length - period.length).abs() <= period.error
      and fit_period(samples, other, tolerance_percent) is some(schedule) {
    return schedule
  }

  fit_period(samples, period, tolerance_percent)
}

// Returns the schedule with this period, or none if the samples don't keep it.
fn fit_period(samples: [Sample], period: Period, tolerance_percent: Percent) -> Schedule? {
  claim if result is some(found) {
    is_stable(samples, found.origin, found.period.length, tolerance_percent)
  }

  // So rough a period says nothing, and its error would add up to more than the clock's range.
  if period.error > period.length / 4 { return none }

  last = samples[samples.size - 1].slot
  if not is_plausible(period.length, samples) { return none }

  // Waiting can only make a frame later, so the schedule goes by the earliest. Old frames are left
  // out, since a small error in the period adds up over the slots since then.
  fresh = samples[samples.partition_point(sample => last - sample.slot >= fresh_slots)..]
  earliest = try fresh.min_by(sample => origin_by(sample, last, period.length))
  origin = origin_by(earliest, last, period.length)
  tolerance = margins.of_period(period.length, tolerance_percent)
  var schedule = Schedule { origin, period, tolerance }
  if not is_kept_by(schedule, samples, last) { return none }

  schedule.lead = period.length
  schedule.lag = period.length
  for sample in fresh {
    age = last - sample.slot
    if sample.wait.from <= schedule.due(-age) + schedule.tolerance {
      schedule.narrow(age, sample.wait)
    }
  }

  schedule
}

// Pairs each frame in the first half with one in the second, and takes the median of their periods,
// so that a few strays don't matter.
fn measure(samples: [Sample], tolerance_percent: Percent) -> Period? {
  if samples.size < fewest_samples { return none }
  lengths = sorted_pairs(samples, (a, b) => (b.wait.latest - a.wait.latest) / (b.slot - a.slot))
  var length = median(lengths)
  if not is_plausible(length, samples) { return none }

  // The more the starts scatter, and the closer a pair's frames are, the more it could be out.
  var origins = samples.map(sample => origin_by(sample, samples[samples.size - 1].slot, length))
  origins.sort()
  scatter = if origins.size < enough_for_strays {
    origins[origins.size - 1] - origins[0]
  } else {
    origins[3 * origins.size / 4] - origins[origins.size / 4]
  }

  // Starts that don't scatter can still mislead, if the waits or the rounding change steadily.
  hidden = median(sorted_pairs(samples, (a, b) => {
    max(a.wait.longest(), b.wait.longest()).ceil_div(b.slot - a.slot)
  }))

  span = median(sorted_pairs(samples, (a, b) => b.slot - a.slot))
  scatter_error = scatter_allowance * (scatter / span)
  error = max(scatter_error, scatter / span + hidden)

  // Jitter that repeats can leave no pair near the true period, so those that differ only by jitter
  // are averaged. That would let waits count too, so then the median stands.
  if samples.all(sample => sample.wait.is_unhindered()) {
    reach = min(scatter_error, margins.jitter_of_pair(length, tolerance_percent) / span)
    length = mean_near(lengths, length, reach)
  }

  if error < length { Period { length, error } } else { none }
}

fn median(sorted: [Int]) -> Int { sorted[sorted.size / 2] }

// The mean of the values that are within `reach` of `middle`, which has to be one of them.
fn mean_near(values: [Int], middle: Int, reach: Int) -> Int {
  near = values.filter(value => (value - middle).abs() <= reach)
  middle + near.sum(value => value - middle) / near.size
}

fn sorted_pairs(samples: [Sample], value: fn(Sample, Sample) -> Int) -> List<Int> {
  half = (samples.size + 1) / 2
  var values = List.filled_by(samples.size - half, at => value(samples[at], samples[at + half]))
  values.sort()
  values
}

// A schedule that's longer than the clock's whole range can't be the one that the samples keep.
fn is_plausible(length: Int, samples: [Sample]) -> Bool {
  1 <= length <= max_time / (samples[samples.size - 1].slot - samples[0].slot)
}

// When slot `last` is due, if this sample started just when it was due.
fn origin_by(sample: Sample, last: Int, length: Int) -> Int {
  sample.wait.latest + (last - sample.slot) * length
}

// Three quarters of the frames must have been on time or waiting for the wire. But any schedule
// suits frames that waited long enough, so half of the waits must be short.
fn is_kept_by(schedule: Schedule, samples: [Sample], last: Int) -> Bool {
  ready = samples.count(sample => schedule.exactly_suits(sample.slot - last, sample.wait))
  brief = samples.count(sample => not schedule.is_long(sample.wait))
  4 * ready >= 3 * samples.size and 2 * brief >= samples.size
}
