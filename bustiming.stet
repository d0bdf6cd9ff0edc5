// Learns the rhythm of the messages on a CAN bus, and separates late senders from messages that
// were delayed by heavier traffic.

pub module

import ./core/can
import ./core/counter
import ./core/declaration
import ./core/diary
import ./core/episode
import ./core/message { Message }
import ./core/rhythm
import ./core/timer { Timer }
import ./core/timers { Timers }
import ./core/wire { Wire }

pub type Percent = rhythm.Percent
pub type PartsPerMillion = rhythm.PartsPerMillion
pub type Time = wire.Time
pub type BitRate = can.BitRate
pub type Id = can.Id
pub type Format = can.Format
pub type Counter = counter.Counter
pub type Declaration = declaration.Declaration
pub type Cyclic = declaration.Cyclic
pub type Stretch = wire.Stretch
pub type Traffic = wire.Traffic
pub type Share = wire.Share
pub type Episode = episode.Episode
pub type Finding = episode.Finding
pub type Cause = episode.Cause
pub type Delay = episode.Delay
pub type Loss = episode.Loss
pub type Restart = episode.Restart
pub type Drift = episode.Drift
pub type Irregular = episode.Irregular
pub type Timeout = episode.Timeout
pub type WrongCycle = episode.WrongCycle

// Only claims use these.
pub type Entry = diary.Entry
pub type Passage = wire.Passage
pub type Wait = wire.Wait

pub data Settings {
  bit_rate: BitRate,

  // The rate for the data in an `fd_switched` frame.
  data_bit_rate: BitRate,

  // How wrong the time between two frames' timestamps may be, in nanoseconds.
  timestamp_error: Time = 5000,

  // How much of its period a frame may be late by, and still be on time.
  tolerance_percent: Percent = 10,

  // How much a period has to change by to have drifted.
  drift_ppm: PartsPerMillion = 2000,

  // How many of the latest frames are kept, for an episode's traffic and for `stretches`.
  history_frames: Size = 250_000,
}

pub data Frame {
  // When the frame ended, in nanoseconds.
  time: Int,
  id: Id,
  format: Format = :classic,

  // The size of its data in bytes, and not its length code.
  length: u8,
  counter: Counter? = none,
}

// What's known of one message. Its times are in nanoseconds.
pub data Summary {
  id: Id,
  frames: Int = 0,

  // When its last frame started. It's 0 if it has no frames.
  last_sent: Int = 0,

  // It has a period only while it keeps a stable one.
  period: Int? = none,
  declaration: Declaration? = none,

  // The longest time between two of its frames' timestamps, once it has two.
  longest_gap: Int? = none,
}

pub type Refusal =
  | bad_time
  | bad_id
  | bad_length
  | bad_counter
  | out_of_order
  | overlaps
  | finished
  | bad_cycle_time
  | bad_timeout

Refusal is Shown {
  fn text(self) -> Text { @explain() }
}

export fn Refusal.explain(self) -> Text {
  match self {
    :bad_time => "the time isn't from 0 to {wire.max_time} ns"
    :bad_id => "the identifier doesn't fit in 11 bits, or in 29 if it's extended"
    :bad_length => "a frame of this format can't have that many bytes"
    :bad_counter => "the counter is outside its range, or the range has fewer than two values"
    :out_of_order => "the time is before the last frame's or the last clock call's"
    :overlaps => "the frame overlaps the last one, so a bit rate or timestamp_error is too low"
    :finished => "the run has finished"
    :bad_cycle_time => "the cycle time isn't positive"
    :bad_timeout => "the timeout is under one and a half cycles, or over an hour"
  }
}

// Reads one run of one wire.
pub type Reader {
  settings: Settings,
  wire: Wire,
  declarations: Map<Id, Declaration> = Map(),
  timers: Timers = Timers(),
  messages: Map<Id, Message> = Map(),
  episodes: List<Episode> = [],
  clock: Time? = none,  // The time of the last clock call.
  is_finished: Bool = false,
}
  claim @wire.timestamp_error == @settings.timestamp_error
  // Every frame that a delay counts is in its message's diary, as late for the episode's cause.
  claim every episode in @episodes {
    episode.finding is :timeout(_)
      or (@messages.get(episode.id) is some(known) and diary.backs(known.drafts.entries, episode))
  }
  // Each of those is blamed on congestion if it had to wait for the wire for the whole time that it
  // was overdue, and only then.
  claim every id, known in @messages {
    known.drafts.id == id
      and every entry in known.drafts.entries { diary.is_fair(entry, id, @wire.log) }
  }
  // A message has a period, or is called late, only if 32 of its frames in a row have kept one.
  claim every _, known in @messages {
    known.limits.tolerance_percent == @settings.tolerance_percent
      and (known.period() is none or known.has_shown_period())
  }
  claim every episode in @episodes {
    if episode.finding is :delay(_) {
      @messages.get(episode.id) is some(known) and known.has_shown_period()
    }
  }
  // Just the cyclic messages have timers, and none has been overlooked.
  claim every id: Id {
    if @declarations.get(id) is some(:cyclic(cyclic)) {
      @timers.timers.get(id) is some(own) and is_set_by(own, cyclic, @settings)
    } else {
      not @timers.timers.has(id)
    }
  }
  claim every _, known in @messages { known.history.last_stamp <= @wire.heard_to() }
  claim @timers.are_current(@wire.log, @wire.heard_to())
  claim @is_finished or @timers.now <= max(@wire.heard_to(), @clock else 0)
  // An event-driven message never has a period.
  claim every id, known in @messages {
    known.declaration == @declarations.get(id)
      and if known.declaration is some(:event_driven) { known.period() is none }
  }
  // While the run lasts, a message whose counter only goes up by one or wraps has no losses.
  claim every episode in @episodes {
    if episode.finding is :loss(_) and not @is_finished {
      @messages.get(episode.id) is some(known) and not diary.counts_normally(known.drafts.entries)
    }
  }

export fn default_settings(bit_rate: BitRate) -> Settings {
  Settings { bit_rate, data_bit_rate: bit_rate }
}

export fn Reader.new(settings: Settings) -> Reader {
  claim result.settings == settings and result.wire.log.is_empty() and not result.is_finished
  claim result.clock is none and result.declarations.is_empty()

  Reader { settings, wire: Wire(settings.timestamp_error, settings.history_frames) }
}

// Says what's expected of a message from now on, in place of any earlier declaration. If that
// takes its period away, there's an irregular episode.
export fn Reader.declare(edit self, id: Id, expected: Declaration) fails Refusal {
  claim succeeds == (old self).can_declare(id, expected)
  claim if succeeds { @declarations.get(id) == expected }
  claim if fails { identical(self, old self) }

  // A new timer runs from when the message is expected, and knows whether it has come.
  claim if succeeds and expected is :cyclic(cyclic) {
    @timers.timers.get(id) is some(own)
      and own.since() == cyclic.expected_from
      and not own.is_overdue(@timers.now)
      and (own.last_stamp is not none) == @messages.has(id)
  }

  // What's known of the message carries on.
  claim if old @messages.get(id) is some(before) {
    @messages.get(id) is some(known) and known.carries_on_from(before)
  } else {
    not @messages.has(id)
  }

  // Only an event-driven message loses its period, and it gets one episode that says so.
  claim if expected is :cyclic(_) {
    @period_of(id) == old @period_of(id) and @episodes == old @episodes
  }

  claim if old @period_of(id) is some(period) and not @has_period(id) {
    @episodes.last() is some(last)
      and last.says_lost(id, period)
      and episode.irregulars_in(@episodes) == episode.irregulars_in(old @episodes) + 1
  } else {
    episode.irregulars_in(@episodes) == episode.irregulars_in(old @episodes)
  }

  // The episodes that were ready stay so. No new one is a timeout, or a delay without a period.
  claim (old @episodes).is_prefix_of(@episodes)
  claim every episode in @episodes {
    (old @episodes).has(episode) or (episode.id == id and episode.finding is not :timeout(_))
  }

  claim old @has_period(id) or episode.delays_in(@episodes) == episode.delays_in(old @episodes)

  // Nothing else changes.
  claim every other: Id {
    other == id
      or (@declarations.get(other) == (old @declarations).get(other)
        and @timers.timers.get(other) == (old @timers).timers.get(other)
        and identical(@messages.get(other), (old self).messages.get(other)))
  }

  claim identical(self, Reader {
    ..old self,
    declarations: @declarations,
    timers: @timers,
    messages: @messages,
    episodes: @episodes,
  })

  claim @timers.now == old @timers.now

  if @is_finished { fail :finished }
  if not id.is_valid() { fail :bad_id }
  now = @now()
  if expected is :cyclic(cyclic) {
    if Time.of(cyclic.expected_from) is none { fail :bad_time }
    if cyclic.cycle_time <= 0 { fail :bad_cycle_time }
    if not cyclic.has_valid_timeout() { fail :bad_timeout }
    if cyclic.expected_from < now { fail :out_of_order }
    last_stamp = @messages.get(id)?.history.last_stamp
    @timers.add(
      Timer(id, cyclic, @settings.tolerance_percent, @settings.timestamp_error, last_stamp)
    )
  } else {
    @timers.remove(id)
  }

  @declarations[id] = expected
  if edit @messages.get(id) is some(known) { known.declare(expected, now, @wire, edit @episodes) }
}

// Call this for every frame on the wire, in order. One that's left out makes the wire look idle.
export fn Reader.push(edit self, frame: Frame) fails Refusal {
  // A frame is refused only if it can't have been on the wire.
  claim succeeds == (old self).can_take(frame)

  // A frame that's refused changes nothing.
  claim if fails { identical(self, old self) }
  claim @settings == old @settings and @is_finished == old @is_finished and @clock == old @clock
  claim identical(@declarations, old @declarations)

  // The log that congestion is proved against has just the frames that were pushed, and each
  // is as long there as it could have been.
  claim if succeeds {
    @wire.log.last() is some(last)
      and @wire.log == old @wire.log + [last]
      and last.end == frame.time
      and last.id == frame.id
      and last.start == (old self).earliest_start(frame)
  }

  // So have the diaries.
  claim if succeeds {
    @entries(frame.id).last() is some(entry)
      and @entries(frame.id) == old @entries(frame.id) + [entry]
      and entry.position == old @wire.log.size
      and entry.counter == frame.counter
      and entry.wait.latest == frame.time - length_of(frame, @settings).shortest
      and entry.wait.earliest == (old self).earliest_start(frame)
      and entry.wait.is_behind(old @wire.log, frame.id)
  }

  claim every other: Id {
    other == frame.id or identical(@messages.get(other), (old self).messages.get(other))
  }

  // A counter that goes up by one, or wraps around normally, never adds to the frames that are
  // lost.
  claim if old @messages.get(frame.id) is some(known)
      and counter.follows(known.history.last_counter, frame.counter) {
    @lost(frame.id) <= old @lost(frame.id)
  }

  claim if succeeds {
    @messages.get(frame.id) is some(known) and known.history.last_counter == frame.counter
  }

  // A message is called late only if it has a stable period, both before this frame and after it.
  claim if not (old @has_period(frame.id) and @has_period(frame.id)) {
    episode.delays_in(@episodes) == episode.delays_in(old @episodes)
  }

  // A message that loses its period gets one episode that says so, and no other message does.
  claim if old @period_of(frame.id) is some(period) and not @has_period(frame.id) {
    @episodes.last() is some(last)
      and last.says_lost(frame.id, period)
      and episode.irregulars_in(@episodes) == episode.irregulars_in(old @episodes) + 1
  } else {
    episode.irregulars_in(@episodes) == episode.irregulars_in(old @episodes)
  }

  claim if succeeds { @has_timed(old self, frame.time, frame.id) }

  time = @check_time(frame.time)
  if not frame.id.is_valid() { fail :bad_id }
  if not frame.format.can_carry(frame.length) { fail :bad_length }
  if frame.counter is some(reading) and not reading.is_valid() { fail :bad_counter }
  length = length_of(frame, @settings)
  if not @wire.has_room(time, length) { fail :overlaps }

  last_end = @wire.heard_to()
  wait = @wire.add(frame.id, time, length)
  proof wire.still_held_through(old @wire.log, @wire.log)
  @timers.observe(frame.id, wait, last_end, @wire, edit @episodes)
  prove every episode in @episodes {
    if episode.finding is :delay(_) {
      @messages.get(episode.id) is some(known) and known.has_shown_period()
    }
  }

  proof diary.still_fair(old @wire.log, @wire.log)
  prove @wire.log[..@wire.log.size - 1] == old @wire.log
  if edit @messages.get(frame.id) is some(known) {
    spec before = known.drafts.entries
    known.observe(time, wait, frame.counter, @wire, edit @episodes)
    proof diary.still_backs(before, known.drafts.entries)
    prove diary.is_fair(known.drafts.entries[before.size], frame.id, @wire.log)
  } else {
    limits = message.Limits {
      tolerance_percent: @settings.tolerance_percent,
      drift_ppm: @settings.drift_ppm,
    }

    declared = @declarations.get(frame.id)
    @messages[frame.id] = Message(frame.id, limits, declared, time, wait, frame.counter, @wire)
  }
}

// The clock call. It says that every frame up to `time` has been pushed, so that timeouts are
// reported on a quiet wire too.
export fn Reader.advance(edit self, time: Int) fails Refusal {
  claim succeeds == (old self).is_open_at(time)
  claim if succeeds { @clock == time }
  claim if fails { identical(self, old self) }
  claim identical(self, Reader { ..old self, clock: @clock, timers: @timers, episodes: @episodes })
  claim episode.only_adds_timeouts(old @episodes, @episodes)
  claim if succeeds { @has_timed(old self, time - longest_frame(@settings), none) }

  now = @check_time(time)
  @clock = now
  @timers.advance(now - longest_frame(@settings), @wire, edit @episodes)
}

// Ends the run at `time`, along with the episodes that were still going on. A message that has
// fallen silent is reported now, as a loss.
export fn Reader.finish(edit self, time: Int) fails Refusal {
  claim succeeds == (old self).is_open_at(time)
  claim if succeeds { @is_finished }
  claim if fails { identical(self, old self) }
  claim @wire.log == old @wire.log and @settings == old @settings
  claim every id: Id { @entries(id) == (old self).entries(id) }

  // No message is called late without a stable period, and no wrap is called a loss.
  claim every episode in @episodes {
    if not (old @episodes).has(episode) and episode.finding is not :timeout(_) {
      @messages.get(episode.id) is some(known) and known.may_end_with(episode, time)
    }
  }

  claim every id: Id {
    if @has_period(id) { (old self).has_period(id) }
  }

  // No message loses its period without an episode that says so.
  claim every id: Id {
    if (old self).period_of(id) is some(period) and not @has_period(id) {
      any episode in @episodes { episode.says_lost(id, period) }
    }
  }

  claim if succeeds { @has_timed(old self, time - longest_frame(@settings), none) }

  end = @check_time(time)
  @is_finished = true
  unheard_from = end - longest_frame(@settings)
  @timers.advance(unheard_from, @wire, edit @episodes)
  heard_until = max(unheard_from - @settings.timestamp_error, @wire.heard_to())
  for _, edit known in @messages {
    invariant every episode in @episodes {
      if not (old @episodes).has(episode) and episode.finding is not :timeout(_) {
        not _rest.has(episode.id)
          and @messages.get(episode.id) is some(done)
          and done.may_end_with(episode, time)
      }
    }

    invariant every id: Id {
      if (old self).period_of(id) is some(period) and not @has_period(id) {
        any episode in @episodes { episode.says_lost(id, period) }
      }
    }

    invariant @timers.have_reported(old @timers, @episodes)
    invariant (old @timers).back(old @episodes, @episodes, @wire.log, unheard_from)

    known.finish(end, heard_until, @wire, edit @episodes)
  }
}

// Hands over the episodes that have ended since the last call.
export fn Reader.take_episodes(edit self) -> List<Episode> {
  claim result == old @episodes
  claim identical(self, Reader { ..old self, episodes: [] })

  replace(edit @episodes, [])
}

// Lists the messages that have been seen or declared, most urgent first.
export fn Reader.summaries(self) -> List<Summary> {
  var summaries = @messages.map((id, known) => {
    Summary {
      id,
      frames: known.history.frames,
      last_sent: known.previous.wait.start,
      period: known.period(),
      declaration: known.declaration,
      longest_gap: known.history.longest_gap,
    }
  })

  for id, declared in @declarations {
    if not @messages.has(id) { summaries.push(Summary { id, declaration: declared }) }
  }

  summaries.sort_by(summary => summary.id.rank())
  summaries
}

// Lists the stretches when the wire was busy between two times, as far back as the history goes.
export fn Reader.stretches(self, from: Int, to: Int) -> List<Stretch> { @wire.stretches(from, to) }

fn Reader.check_time(self, nanoseconds: Int) -> Time fails Refusal {
  if @is_finished { fail :finished }
  time = Time.of(nanoseconds) else fail :bad_time
  if time < @now() { fail :out_of_order }
  time
}

// The time of the last frame or clock call.
fn Reader.now(self) -> Time { max(@wire.heard_to(), @clock else 0) }

fn length_of(frame: Frame, settings: Settings) -> can.Length {
  rates = can.Rates { nominal: settings.bit_rate, data: settings.data_bit_rate }
  can.length(frame.id, frame.format, frame.length, rates)
}

// A frame that's still on the wire hasn't been pushed, and others may be waiting for it. This is
// how long it can take.
fn longest_frame(settings: Settings) -> Int {
  frame = Frame { time: 0, id: Id { number: 0, is_extended: true }, format: :fd, length: 64 }
  switched = Frame { ..frame, format: :fd_switched }
  max(length_of(frame, settings).longest, length_of(switched, settings).longest)
}

// The run hasn't finished, and no frame or clock call has had a later time.
spec fn Reader.is_open_at(self, time: Int) -> Bool {
  not @is_finished
    and max(@wire.log.last()?.end else 0, @clock else 0) <= time <= 4_000_000_000_000_000_000
}

spec fn Reader.can_declare(self, id: Id, expected: Declaration) -> Bool {
  not @is_finished
    and id.number <= (if id.is_extended { 0x1FFF_FFFF } else { 0x7FF })
    and if expected is :cyclic(Cyclic { cycle_time, timeout, expected_from }) {
      @is_open_at(expected_from)
        and cycle_time > 0
        and 3 * cycle_time <= 2 * timeout
        and timeout <= 60 * 60 * 1_000_000_000
    }
}

// With no stuff bits, and timestamps as wrong as they may be, the frame fits in after the last one.
spec fn Reader.can_take(self, frame: Frame) -> Bool {
  @is_open_at(frame.time)
    and is_well_formed(frame)
    and if @wire.log.last() is some(last) {
      frame.time - last.end + @settings.timestamp_error >= length_of(frame, @settings).shortest
    }
}

// It had the most stuff bits that would fit after the last frame, and was stamped as late as may
// be.
spec fn Reader.earliest_start(self, frame: Frame) -> Int {
  alone = frame.time - length_of(frame, @settings).longest
  (if @wire.log.last() is some(last) { max(alone, last.end) } else { alone })
    - @settings.timestamp_error
}

// The time has moved on to `now`, when a frame came from any `sender`. Each silence that has become
// too long by then has a timeout, and each new timeout is true and fairly blamed.
spec fn Reader.has_timed(self, before: Reader, now: Int, sender: Id?) -> Bool {
  @timers.now == max(before.timers.now, now)
    and @timers.follow_on_from(before.timers, sender)
    and @timers.have_reported(before.timers, @episodes)
    and before.timers.back(before.episodes, @episodes, @wire.log, now)
}

spec fn is_set_by(own: Timer, cyclic: Cyclic, settings: Settings) -> Bool {
  own.cyclic == cyclic
    and own.longest_cycle == cyclic.cycle_time * (100 + settings.tolerance_percent) / 100
    and own.longest_gap == cyclic.timeout + settings.timestamp_error
}

spec fn Reader.entries(self, id: Id) -> [Entry] {
  if @messages.get(id) is some(known) { known.drafts.entries } else { [] }
}

spec fn is_well_formed(frame: Frame) -> Bool {
  is_fd_size = frame.length is 12 | 16 | 20 | 24 | 32 | 48 | 64
  frame.id.number <= (if frame.id.is_extended { 0x1FFF_FFFF } else { 0x7FF })
    and (frame.length <= 8 or (is_fd_size and frame.format is :fd | :fd_switched))
    and if frame.counter is some(Counter { value, first, last }) {
      first <= value <= last and first != last
    }
}

// The lost frames in the episodes that are ready, and in those of one message that aren't yet.
spec fn Reader.lost(self, id: Id) -> Int {
  episode.lost_in(@episodes)
    + if @messages.get(id) is some(known) { known.drafts.lost() } else { 0 }
}

spec fn Reader.period_of(self, id: Id) -> Int? {
  if @messages.get(id) is some(known) { known.period() } else { none }
}

spec fn Reader.has_period(self, id: Id) -> Bool { @period_of(id) is not none }
