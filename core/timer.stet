// Times the silences of one cyclic message.

import ./can { Id }
import ./declaration { Cyclic }
import ./episode { Cause, Episode, Timeout, only_adds_timeouts }
import ./margins
import ./rhythm { Percent }
import ./wire { Passage, Time, Wire, was_held_through }

// A timer that runs out by congestion is `held` until the wire has room, and runs again from then.
pub type State = running | held | running_again(Time) | expired

pub type Timer {
  pub readonly id: Id,
  pub readonly cyclic: Cyclic,
  pub readonly longest_cycle: Int,  // The cycle time plus the tolerance.
  pub readonly longest_gap: Int,    // The timeout plus the timestamps' error.
  pub readonly last_stamp: Time? = none,
  pub readonly state: State = :running,

  // When the wire stopped being held against the message. That isn't looked for until the timer's
  // end, so a time before then only says that it wasn't held throughout.
  room: Time? = none,
}
  claim @cyclic.expected_from >= 0 and 0 < @longest_cycle < @cyclic.timeout <= @longest_gap

// `last_stamp` is that of the message's latest frame, if it has come already.
pub fn Timer.new(
  id: Id,
  cyclic: Cyclic,
  tolerance_percent: Percent,
  timestamp_error: Time,
  last_stamp: Time?,
) -> Timer {
  proved require cyclic.expected_from >= 0 and cyclic.cycle_time > 0 and cyclic.has_valid_timeout()

  Timer {
    id,
    cyclic,
    longest_cycle: cyclic.cycle_time + margins.of_cycle(cyclic.cycle_time, tolerance_percent),
    longest_gap: cyclic.timeout + timestamp_error,
    last_stamp,
  }
}

// When the message's silence began.
pub fn Timer.since(self) -> Int { max(@last_stamp else 0, @cyclic.expected_from) }

pub fn Timer.start(self) -> Int {
  if @state is :running_again(time) { time } else { @since() }
}

pub fn Timer.end(self) -> Int { @start() + @cyclic.timeout }

// It's the same message's timer, with the same limits.
pub spec fn Timer.is_set_like(self, other: Timer) -> Bool {
  @id == other.id
    and @cyclic == other.cyclic
    and @longest_cycle == other.longest_cycle
    and @longest_gap == other.longest_gap
}

// The silence has lasted too long by `now`.
pub spec fn Timer.is_overdue(self, now: Int) -> Bool { now - @since() > @longest_gap }

// The wire was held against the message from a cycle and the tolerance into its silence, until the
// timeout's end.
spec fn Timer.was_crowded_out(self, log: [Passage]) -> Bool {
  was_held_through(log, @id, @since() + @longest_cycle, @since() + @cyclic.timeout)
}

// It has taken account of the time up to `now`, and of the frames in `log` that ended by `heard`.
pub spec fn Timer.is_current(self, log: [Passage], heard: Int, now: Int) -> Bool {
  end = @since() + @cyclic.timeout
  was_held = (@room else heard) >= end
  (@state is :running) == not @is_overdue(now)
    and (@last_stamp else 0) <= heard
    and (if @room is some(time) { time <= heard and end <= heard })
    and match @state {
      :running => heard < end or was_held == @was_crowded_out(log)
      :held => was_held and @was_crowded_out(log)
      :running_again(time) => end <= time <= heard
      :expired => true
    }
}

// The episode is the first timeout of this silence.
pub spec fn Timer.is_reported_by(self, episode: Episode) -> Bool {
  episode.id == @id and episode.from == @since() and episode.finding is :timeout(_)
}

// The episode is a true timeout of this silence. The first is blamed on congestion just if the wire
// was held, and a later one never is.
pub spec fn Timer.backs(self, episode: Episode, log: [Passage], now: Int) -> Bool {
  :timeout(timeout) = episode.finding else return false
  episode.id == @id
    and episode.from >= @since()
    and now - episode.from > @longest_gap
    and episode.to == episode.from + @cyclic.timeout
    and timeout.has_come == (@last_stamp is not none)
    and (timeout.cause is :congestion) == (episode.from == @since() and @was_crowded_out(log))
}

// The message has come, with this timestamp.
pub fn Timer.restart(edit self, stamp: Time) {
  @last_stamp = stamp
  @state = :running
  @room = none
}

// Adds the timeouts that have passed by `now` to `out`. That's the timestamp of a frame that has
// just been added to `wire`, or else the earliest that a frame that's still on the wire can have
// begun. `last_end` is when the wire's last frame ended before that.
pub fn Timer.check(
  edit self,
  now: Int,
  last_end: Time,
  wire: Wire,
  before: ProofOnly<Int>,
  edit out: List<Episode>,
) {
  proved require wire.has_moved_on(last_end, now)
  proved require @is_current(wire.log, last_end, before)
    or @is_current(wire.log, wire.heard_to(), max(before, now))
  claim @is_current(wire.log, wire.heard_to(), max(before, now))
  claim @is_set_like(old self) and @last_stamp == old @last_stamp
  claim only_adds_timeouts(old out, out)
  claim if old @state is :running and @state is not :running {
    any episode in out { @is_reported_by(episode) }
  }

  claim every episode in out {
    (old out).has(episode) or (old self).backs(episode, wire.log, now)
  }

  if @room is none and @finds_room(now, wire) { @room = last_end }
  if @state is :running and @has_run_out(now) {
    was_held = (@room else wire.heard_to()) >= @end()
    out.push(@episode(if was_held { :congestion } else { :sender }, wire))
    @state = if was_held { :held } else { :expired }
  }

  if @state is :held and @room is some(time) { @state = :running_again(time) }
  if @state is :running_again(_) and @has_run_out(now) {
    out.push(@episode(:sender, wire))
    @state = :expired
  }
}

fn Timer.finds_room(self, now: Int, wire: Wire) -> Bool {
  // A healthy sender has queued a frame by then.
  deadline = @since() + @longest_cycle
  wire.heard_to() >= @end() and (wire.is_idle_by(now) or not wire.has_held(@id, deadline))
}

fn Timer.has_run_out(self, now: Int) -> Bool { now > @start() + @longest_gap }

fn Timer.episode(self, cause: Cause, wire: Wire) -> Episode {
  Episode {
    id: @id,
    from: @start(),
    to: @end(),
    frames: 0,
    finding: :timeout(Timeout { cause, has_come: @last_stamp is not none }),
    traffic: wire.traffic(@start(), @end()),
  }
}
