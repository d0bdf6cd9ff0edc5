// Times the silences of one cyclic message.

import ./can { Id }
import ./declaration { Cyclic }
import ./episode { Cause, Episode, Timeout, only_adds_timeouts }
import ./rhythm { Percent }
import ./wire { Wire }

// A timer that runs out by congestion is `held` until the wire has room, and then runs again.
pub type State = running | held | running_again | expired

pub type Timer {
  pub readonly id: Id,
  cyclic: Cyclic,
  longest_cycle: Int,  // The cycle time plus the tolerance.
  start: Int,
  pub readonly state: State = :running,
  has_come: Bool = false,

  // When the wire stopped being held against the message. That isn't looked for until the timer's
  // end, so a time before then only says that it wasn't held throughout.
  room: Int? = none,
}

pub fn Timer.new(id: Id, cyclic: Cyclic, tolerance: Percent) -> Timer {
  longest_cycle = cyclic.cycle_time + cyclic.tolerance(tolerance)
  Timer { id, cyclic, longest_cycle, start: cyclic.expected_from }
}

// A healthy sender has queued a frame by then.
fn Timer.deadline(self) -> Int { @start + @longest_cycle }

pub fn Timer.end(self) -> Int { @start + @cyclic.timeout }

// The message has come, with this timestamp.
pub fn Timer.restart(edit self, stamp: Int) {
  @start = max(stamp, @cyclic.expected_from)
  @state = :running
  @has_come = true
  @room = none
}

// Adds the timeouts that have passed by `now` to `out`. That's the timestamp of a frame that has
// just been added to `wire`, or else the earliest that a frame that's still on the wire can have
// begun. `last_end` is when the wire's last frame ended before that.
pub fn Timer.check(edit self, now: Int, last_end: Int, wire: Wire, edit out: List<Episode>) {
  claim only_adds_timeouts(old out, out)

  if @room is none and @finds_room(now, wire) { @room = last_end }
  if @state is :running and @has_run_out(now, wire) {
    was_held = (@room else wire.heard_to()) >= @end()
    out.push(@episode(if was_held { :congestion } else { :sender }, wire))
    @state = if was_held { :held } else { :expired }
  }

  if @state is :held and @room is some(time) {
    @start = time
    @state = :running_again
  }

  if @state is :running_again and @has_run_out(now, wire) {
    out.push(@episode(:sender, wire))
    @state = :expired
  }
}

fn Timer.finds_room(self, now: Int, wire: Wire) -> Bool {
  wire.heard_to() >= @end() and (wire.is_idle_by(now) or not wire.has_held(@id, @deadline()))
}

fn Timer.has_run_out(self, now: Int, wire: Wire) -> Bool { now > @end() + wire.timestamp_error }

fn Timer.episode(self, cause: Cause, wire: Wire) -> Episode {
  Episode {
    id: @id,
    from: @start,
    to: @end(),
    frames: 0,
    finding: :timeout(Timeout { cause, has_come: @has_come }),
    traffic: wire.traffic(@start, @end()),
  }
}
