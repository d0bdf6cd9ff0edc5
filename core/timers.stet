// Keeps the timers of all the cyclic messages.

import ./can { Id }
import ./episode { Episode }
import ./timer { Timer }
import ./wire { Wire }

pub type Timers { timers: Map<Id, Timer> = Map() }

pub fn Timers.new() -> Timers { Timers {} }

pub fn Timers.add(edit self, timer: Timer) { @timers[timer.id] = timer }

// Takes the frame that was last added to `wire`. The one before it ended at `last_end`.
pub fn Timers.observe(edit self, id: Id, last_end: Int, wire: Wire, edit out: List<Episode>) {
  now = wire.heard_to()
  for _, edit timer in @timers { timer.check(now, last_end, wire, edit out) }
  if edit @timers.get(id) is some(own) { own.restart(now) }
}

// Every frame that began before `now` has been added to `wire`.
pub fn Timers.advance(edit self, now: Int, wire: Wire, edit out: List<Episode>) {
  for _, edit timer in @timers { timer.check(now, wire.heard_to(), wire, edit out) }
}
