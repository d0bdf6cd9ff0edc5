// Reconstructs when the wire was busy, from the times at which frames ended.

import ./can { Id, Length }

// Nanoseconds on the caller's clock. The limit leaves room to add two of them, and is in 2096 if
// they count from 1970.
pub const max_time = 4_000_000_000_000_000_000
pub type Time = Int where 0 <= it <= max_time

// One frame's time on the wire, which includes `start` but not `end`.
pub data Passage { id: Id, start: Int, end: Int }

// A frame is taken to have got the wire at `start`. Only its end is stamped, so with stuff bits and
// the timestamps' error it may really have been at any time from `earliest` to `latest`.
//
// Its sender didn't queue it before `from`, or it would have been sent sooner.
pub data Wait { from: Int, earliest: Int, start: Int, latest: Int }

// The longest that the frame can have waited.
pub fn Wait.longest(self) -> Int { @latest - @from }

// The frame found the wire idle, so its start shows when it was queued.
pub fn Wait.is_unhindered(self) -> Bool { @from >= @earliest }

// A time when the wire carried frames back to back.
pub data Stretch { from: Int, to: Int, frames: Int }

// What one message sent within some time. `busy` is in nanoseconds.
pub data Share { id: Id, frames: Int, busy: Int }

// What the wire carried between two times, with the message that held it longest first. If the
// history didn't reach back far enough, `is_partial` is set and `from` is where it begins.
pub data Traffic { from: Int, to: Int, is_partial: Bool, busy: Int, shares: List<Share> }

// A frame that began no sooner than `start`, which shows that nothing more urgent was waiting then.
data Marker { rank: Int, start: Int }

pub type Wire {
  pub readonly timestamp_error: Time,
  capacity: Size,
  history: Deque<Passage> = Deque(),  // The latest frames, up to `capacity`.
  forgotten_until: Int? = none,
  pub readonly end: Time? = none,  // When the last frame ended.
  stretch_start: Int = 0,

  // The frames of the current stretch that are less urgent than all that came after them.
  markers: List<Marker> = [],

  // Every frame of the run, from the earliest that it can have started. Only proofs see this.
  pub readonly log: ProofOnly<List<Passage>> = proof_only([]),
}
  claim @end.map(end => Int(end)) == @log.last()?.end
  claim if @end is some(end) {
    @stretch_start <= end - @timestamp_error and covers(@log, @stretch_start, end)
  }
  claim every passage in @log {
    @end is some(end) and passage.start + @timestamp_error <= passage.end <= end
  }
  // Each marker is a frame of the current stretch, and they're in order.
  claim every marker in @markers {
    marker.start >= @stretch_start and any passage in @log {
      passage.start == marker.start and passage.id.rank() == marker.rank
    }
  }
  claim every later in 0..@markers.size {
    every earlier in 0..later { @markers[earlier].start <= @markers[later].start }
  }
  // No frame of the current stretch shows more than a marker does.
  claim every passage in @log {
    passage.end < @stretch_start
      or (passage.start >= @stretch_start and is_marked(@markers, passage))
  }

spec fn is_marked(markers: [Marker], passage: Passage) -> Bool {
  any marker in markers {
    marker.rank >= passage.id.rank() and marker.start >= passage.start
  }
}

// A frame of this message that was queued at `from` would have had to wait until `to`. The wire was
// never free, and no less urgent frame started, which it would have beaten.
pub spec fn was_held(log: [Passage], id: Id, from: Int, to: Int) -> Bool {
  opaque
  covers(log, from, to) and every passage in log {
    if passage.start > from { passage.id.rank() <= id.rank() }
  }
}

// The same, up to the end of the first frame that ended at or after `to`. There has to be one.
pub spec fn was_held_through(log: [Passage], id: Id, from: Int, to: Int) -> Bool {
  opaque
  at = log.find_where(passage => passage.end >= to) else return false
  was_held(log[..at + 1], id, from, log[at].end)
}

// Another frame changes nothing about a time that the frames before it had reached.
pub proof fn still_held_through(log: [Passage], longer: [Passage]) {
  require log.is_prefix_of(longer)
  claim every id: Id {
    every from: Int {
      every to: Int {
        if log.last() is some(last) and last.end >= to {
          was_held_through(longer, id, from, to) == was_held_through(log, id, from, to)
        }
      }
    }
  }
}

// After these frames, one of this message can have been waiting since `from`, and no longer.
pub spec fn Wait.is_behind(self, log: [Passage], id: Id) -> Bool {
  @from <= @earliest <= @start and every time: Int {
    if time < @earliest { was_held(log, id, time, @start) == (@from <= time) }
  }
}

// At every moment from `from` until `to`, one of these frames was on the wire.
pub spec fn covers(log: [Passage], from: Int, to: Int) -> Bool {
  every time in from..to { is_busy_at(log, time) }
}

pub spec fn is_busy_at(log: [Passage], time: Int) -> Bool {
  any passage in log { passage.start <= time < passage.end }
}

pub fn Wire.new(timestamp_error: Time, capacity: Size) -> Wire {
  Wire { timestamp_error, capacity }
}

// Whether the frame ends far enough after the last one to have fitted on the wire. A rough clock
// may give them both the same time.
pub fn Wire.has_room(self, end: Time, length: Length) -> Bool {
  last_end = @end else return true
  end >= last_end and end - last_end + @timestamp_error >= length.shortest
}

// Records a frame, and returns how long it may have waited. It's taken to follow the last one back
// to back if stuff bits and the timestamps' error could account for all of the gap.
pub fn Wire.add(edit self, id: Id, end: Time, length: Length) -> Wait {
  require @has_room(end, length)
  claim @log == old @log + [Passage { id, start: result.earliest, end }]
  claim result.latest == end - length.shortest
  claim result.earliest + @timestamp_error
    == if old @end is some(last_end) {
      max(end - length.longest, last_end)
    } else {
      end - length.longest
    }

  claim result.is_behind(old @log, id)

  rank = id.rank()
  latest = end - length.shortest
  var start = latest, earliest = end - length.longest - @timestamp_error
  var from = earliest
  if @end is some(last_end) and earliest <= last_end {
    start = last_end
    earliest = max(earliest, last_end - @timestamp_error)
    from = @held_from(rank)
    prove not is_busy_at(@log, @stretch_start - 1)
  } else {
    // The wire was idle just before this frame, so it begins a stretch.
    prove not is_busy_at(@log, earliest - 1)
    @stretch_start = earliest
    @markers.clear()
  }

  @end = end
  @log = proof_only(@log + [Passage { id, start: earliest, end }])

  less_urgent = @markers.find_last_where(marker => marker.rank > rank)
  @markers.truncate(if less_urgent is some(at) { at + 1 } else { 0 })
  @markers.push(Marker { rank, start: earliest })

  @history.push_back(Passage { id, start, end })
  if @history.size > @capacity and @history.pop_front() is some(oldest) {
    @forgotten_until = oldest.end
  }

  Wait { from, earliest, start, latest }
}

// How long a message could have been waiting, if it still hasn't been sent.
pub fn Wire.wait_so_far(self, id: Id) -> Wait {
  start = @end else @stretch_start
  Wait { from: @held_from(id.rank()), earliest: start - @timestamp_error, start, latest: start }
}

// When the last frame ended, or 0 if there's been none.
pub fn Wire.heard_to(self) -> Time { @end else 0 }

// Whether a frame of this message that was queued at `from` would still be waiting when the last
// frame ended.
pub fn Wire.has_held(self, id: Id, from: Int) -> Bool {
  claim if @end is some(end) and from < end { result == was_held(@log, id, from, end) }

  prove not is_busy_at(@log, @stretch_start - 1)
  @held_from(id.rank()) <= from
}

// Since the last frame ended at `last_end`, either one more has ended at `now`, or none has.
pub spec fn Wire.has_moved_on(self, last_end: Int, now: Int) -> Bool {
  last_end <= @heard_to()
    and (last_end == @heard_to() or now == @heard_to())
    and every at in 0..@log.size - 1 { @log[at].end <= last_end }
}

// Whether the wire surely fell idle after its last frame, if no other began before `time`.
pub fn Wire.is_idle_by(self, time: Int) -> Bool { time > @heard_to() + @timestamp_error }

// The earliest that a frame of this rank could have been queued, if it's still waiting when the
// last frame ends.
fn Wire.held_from(self, rank: Int) -> Int {
  marker = @markers.last_where(marker => marker.rank > rank) else return @stretch_start
  marker.start
}

// The position in the history of the first frame that ends after `time`.
fn Wire.first_after(self, time: Int) -> Size {
  var low = 0, high = @history.size
  while low < high {
    middle = (low + high) / 2
    if @history[middle].end > time { high = middle } else { low = middle + 1 }
  }

  low
}

// Visits the remembered frames between two times, cut to fit between them. One that has the same
// timestamp as the frame before it seems to take no time, and goes with that frame's end.
fn Wire.visit(self, from: Int, to: Int, visitor: fn(Passage)) {
  if from >= to { return }
  for at in @first_after(from)..@history.size {
    passage = @history[at]
    if passage.start >= to and passage.end > to { return }
    visitor(Passage { ..passage, start: max(passage.start, from), end: min(passage.end, to) })
  }
}

pub fn Wire.stretches(self, from: Int, to: Int) -> List<Stretch> {
  var found = List<Stretch>()
  @visit(from, to, passage => {
    if edit found.last() is some(last) and last.to == passage.start {
      last.to = passage.end
      last.frames += 1
    } else {
      found.push(Stretch { from: passage.start, to: passage.end, frames: 1 })
    }
  })

  found
}

pub fn Wire.traffic(self, from: Int, to: Int) -> Traffic {
  var by_id = Map<Id, Share>()
  @visit(from, to, passage => {
    edit share = by_id.get_or_insert(passage.id, Share { id: passage.id, frames: 0, busy: 0 })
    share.frames += 1
    share.busy += passage.end - passage.start
  })

  var shares = by_id.values()
  shares.sort_by(share => (-share.busy, share.id.rank()))
  known_from = if @forgotten_until is some(time) { max(from, min(time, to)) } else { from }
  busy = shares.sum(share => share.busy)
  Traffic { from: known_from, to, is_partial: known_from > from, busy, shares }
}
