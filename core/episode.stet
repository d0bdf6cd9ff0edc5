// What the reader reports.

import ./can { Id }
import ./wire { Traffic }

// A gap that leaves this many periods empty is a silence. A shorter one may be a late frame's.
pub const silent_periods = 2

// A sender that's silent for this many periods has stopped, and isn't just late.
pub const longest_stall = 32

// `sender` means that the wire had room, so traffic doesn't explain it.
pub type Cause = congestion | sender

// A frame was `due`, would have been on time until its `deadline`, and started at about `sent`.
// It can have been waiting for the wire since `blocked_from`, and no longer. So if that's after the
// deadline its sender was late, and only the rest of the delay can be due to traffic.
pub data Delay { cause: Cause, due: Int, deadline: Int, blocked_from: Int, sent: Int }
  where deadline < sent

// `missing` frames in a row never came. If the counter didn't show that, only their timing did.
pub data Loss { cause: Cause, missing: Int, is_counted: Bool }

// The sender began again. Either its counter showed that, or it woke from a planned sleep, or it
// came back from a silence with no regard for its schedule.
pub data Restart { is_counted: Bool }

// The message's period has changed. Both are in nanoseconds.
pub data Drift { old_period: Int, new_period: Int }

// The message has lost its stable `period`, which is in nanoseconds. The episode runs from when the
// first frame that left the schedule was due, to the frame at which the period was given up. If a
// declaration took the period away, it runs to the wire's last frame or clock call before that.
pub data Irregular { period: Int }

// A cyclic message was away for longer than its timeout. The episode runs from its timer's start
// for the length of the timeout. `has_come` says whether it had ever come before that.
pub data Timeout { cause: Cause, has_come: Bool }

// The message's learned `period` isn't the `cycle_time` that was declared. Both are in nanoseconds.
// The episode spans the frames that were measured.
pub data WrongCycle { cycle_time: Int, period: Int }

pub type Finding =
  | delay(Delay)
  | loss(Loss)
  | restart(Restart)
  | drift(Drift)
  | irregular(Irregular)
  | timeout(Timeout)
  | wrong_cycle(WrongCycle)

// The same trouble, with the same cause, in consecutive frames of one message. `finding` and
// `traffic` are those of the worst frame, or for a drift that goes on, of its latest measurement.
pub data Episode {
  id: Id,
  from: Int,
  to: Int,

  // How many frames were late or missing, in a delay or a loss. It's 0 for the other kinds.
  frames: Int,
  finding: Finding,
  traffic: Traffic,
}

pub spec fn Episode.lost(self) -> Int {
  if @finding is :loss(_) { max(@frames, 0) } else { 0 }
}

pub spec fn lost_in(episodes: [Episode]) -> Int { episodes.sum(episode => episode.lost()) }

pub spec fn delays_in(episodes: [Episode]) -> Int {
  episodes.count(episode => episode.finding is :delay(_))
}

pub spec fn irregulars_in(episodes: [Episode]) -> Int {
  episodes.count(episode => episode.finding is :irregular(_))
}

pub spec fn only_adds_timeouts(before: [Episode], after: [Episode]) -> Bool {
  before.is_prefix_of(after)
    and lost_in(after) == lost_in(before)
    and delays_in(after) == delays_in(before)
    and irregulars_in(after) == irregulars_in(before)
    and every episode in after { before.has(episode) or episode.finding is :timeout(_) }
}

pub spec fn Episode.says_lost(self, id: Id, period: Int) -> Bool {
  @id == id and @finding == :irregular(Irregular { period })
}

// Whether it's an outage that's too long to be a gap between frames that come `gap` apart.
pub fn Episode.outlasts(self, gap: Int) -> Bool {
  @finding.is_outage() and (@to - @from) / longest_stall >= gap
}

// Whether it's only true if the message still has the period that it's been judged by.
pub fn Finding.needs_schedule(self) -> Bool {
  match self {
    :delay(_) => true
    :loss(loss) => not loss.is_counted
    :restart(restart) => not restart.is_counted
    :drift(_) | :irregular(_) | :timeout(_) | :wrong_cycle(_) => false
  }
}

// Whether only the timing shows it, and it says that the sender stopped. It's about a single gap.
pub fn Finding.is_outage(self) -> Bool {
  match self {
    :loss(loss) => not loss.is_counted and loss.cause is :sender and loss.missing >= longest_stall
    :restart(restart) => not restart.is_counted
    else => false
  }
}

pub fn Finding.is_like(self, other: Finding) -> Bool {
  if @is_outage() or other.is_outage() { return false }
  match (self, other) {
    (:delay(a), :delay(b)) => a.cause == b.cause
    (:loss(a), :loss(b)) => a.cause == b.cause and a.is_counted == b.is_counted
    (:drift(a), :drift(b)) => (a.new_period > a.old_period) == (b.new_period > b.old_period)
    else => false
  }
}

// What should stand for an episode that has this finding and then a like one. It's none if that's
// still this one.
pub fn Finding.updated_by(self, later: Finding) -> Finding? {
  match (self, later) {
    (:delay(a), :delay(b)) if b.sent - b.due > a.sent - a.due => later
    (:loss(a), :loss(b)) if b.missing > a.missing => later
    (:drift(a), :drift(b)) => :drift(Drift { ..b, old_period: a.old_period })
    else => none
  }
}
