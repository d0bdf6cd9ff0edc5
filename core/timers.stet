// Keeps the timers of all the cyclic messages, and checks only those that something may have
// happened to, so that a frame costs little however many there are.

import ./can { Id }
import ./episode { Episode, only_adds_timeouts }
import ./timer { Timer }
import ./wire { Wait, Wire }

// A timer's place in a queue, where the lowest key comes first.
data Place { key: Int, id: Id }

fn is_ahead(a: Place, b: Place) -> Bool { a.key < b.key }

pub type Timers {
  timers: Map<Id, Timer> = Map(),

  // The timers that are running, by when they end. A frame puts its timer's end off, but the place
  // isn't moved until it comes up.
  running: Heap<Place> = Heap(),

  // Those that are waiting for the wire to have room, by their messages' ranks.
  held: Heap<Place> = Heap(),
}

pub fn Timers.new() -> Timers { Timers {} }

pub fn Timers.add(edit self, timer: Timer) {
  @timers[timer.id] = timer
  enqueue(timer, edit @running, edit @held)
}

// Takes the frame that was last added to `wire`. The one before it ended at `last_end`.
pub fn Timers.observe(
  edit self,
  id: Id,
  wait: Wait,
  last_end: Int,
  wire: Wire,
  edit out: List<Episode>,
) {
  claim only_adds_timeouts(old out, out)

  // The wire had room for every message if it was idle, and else for those that beat this one.
  now = wire.heard_to()
  freed = if wait.is_unhindered() { Int.max_value() } else { id.rank() - 1 }
  @check(now, freed, last_end, wire, edit out)

  edit own = @timers.get(id) else return
  state = own.state
  own.restart(now)
  if state is :held { @held.retain(place => place.id != id, is_ahead) }
  if state is :held | :expired { enqueue(own, edit @running, edit @held) }
}

// Every frame that began before `now` has been added to `wire`.
pub fn Timers.advance(edit self, now: Int, wire: Wire, edit out: List<Episode>) {
  claim only_adds_timeouts(old out, out)

  freed = if wire.is_idle_by(now) { Int.max_value() } else { -1 }
  @check(now, freed, wire.heard_to(), wire, edit out)
}

// Checks the timers that may have ended by `now`, and the held ones whose ranks are up to `freed`.
fn Timers.check(
  edit self,
  now: Int,
  freed: Int,
  last_end: Int,
  wire: Wire,
  edit out: List<Episode>,
) {
  claim only_adds_timeouts(old out, out)

  var due = List<Id>()
  take_up_to(edit @running, now, edit due)
  take_up_to(edit @held, freed, edit due)
  for id in due {
    invariant only_adds_timeouts(old out, out)

    edit timer = @timers.get(id) else panic("a timer is never removed")
    timer.check(now, last_end, wire, edit out)
    enqueue(timer, edit @running, edit @held)
  }
}

fn take_up_to(edit queue: Heap<Place>, key: Int, edit taken: List<Id>) {
  while queue.peek() is some(first) and first.key <= key {
    taken.push(first.id)
    queue.pop(is_ahead)
  }
}

fn enqueue(timer: Timer, edit running: Heap<Place>, edit held: Heap<Place>) {
  match timer.state {
    :running | :running_again => running.push(Place { key: timer.end(), id: timer.id }, is_ahead)
    :held => held.push(Place { key: timer.id.rank(), id: timer.id }, is_ahead)
    :expired => {}
  }
}
