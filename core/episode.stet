// What the reader reports.

import ./can { Id }
import ./wire { Traffic }

// `sender` means that the wire had room, so traffic doesn't explain it.
pub type Cause = congestion | sender

// A frame was `due`, would have been on time until its `deadline`, and started at `sent`. It can
// have been waiting for the wire since `blocked_from`, and no longer. So if that's after the
// deadline its sender was late, and only the rest of the delay can be due to traffic.
pub data Delay { cause: Cause, due: Int, deadline: Int, blocked_from: Int, sent: Int }

pub type Finding = delay(Delay)

// The same trouble, with the same cause, in consecutive frames of one message. `finding` and
// `traffic` are those of the worst frame.
pub data Episode {
  id: Id,
  from: Int,
  to: Int,

  // How many frames were late.
  frames: Int,
  finding: Finding,
  traffic: Traffic,
}

pub fn Finding.is_like(self, other: Finding) -> Bool {
  match (self, other) {
    (:delay(a), :delay(b)) => a.cause == b.cause
  }
}

// Which of two findings that are alike should stand for their episode.
pub fn Finding.is_worse_than(self, other: Finding) -> Bool {
  match (self, other) {
    (:delay(a), :delay(b)) => a.sent - a.due > b.sent - b.due
  }
}
