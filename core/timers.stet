// Keeps the timers of all the cyclic messages, and checks only those that something may have
// happened to, so that a frame costs little however many there are.

import ./can { Id }
import ./episode { Episode, only_adds_timeouts }
import ./timer { Timer }
import ./wire { Passage, Time, Wait, Wire }

// A timer's place in a queue, where the lowest key comes first.
data Place { key: Int, id: Id }

fn is_ahead(a: Place, b: Place) -> Bool { a.key < b.key }

pub type Timers {
  pub readonly timers: Map<Id, Timer> = Map(),

  // The timers that are running, by when they end. A frame puts its timer's end off, but the place
  // isn't moved until it comes up.
  running: Heap<Place> = Heap(),

  // Those that are waiting for the wire to have room, by their messages' ranks.
  held: Heap<Place> = Heap(),

  // The latest time that they've been told of.
  pub readonly now: ProofOnly<Int> = proof_only(0),
}
  claim is_heap(@running.items(), is_ahead)
  claim every id, timer in @timers { timer.id == id and is_queued(timer, @running.items()) }

// If the timer is running, it will come up by the time that it ends.
spec fn is_queued(timer: Timer, running: [Place]) -> Bool {
  if timer.state is :running | :running_again(_) {
    any place in running {
      place.id == timer.id and place.key <= timer.start() + timer.cyclic.timeout
    }
  }
}

pub spec fn Timers.are_current(self, log: [Passage], heard: Int) -> Bool {
  opaque
  every _, timer in @timers { timer.is_current(log, heard, @now) }
}

// Each silence that has become too long since `before` has a timeout in `out`.
pub spec fn Timers.have_reported(self, before: Timers, out: [Episode]) -> Bool {
  opaque
  every _, timer in before.timers {
    if timer.is_overdue(@now) and not timer.is_overdue(before.now) {
      any episode in out { timer.is_reported_by(episode) }
    }
  }
}

// Each timeout that's new in `out` is true of one of these timers by `now`, and is fairly blamed.
pub spec fn Timers.back(
  self,
  out_before: [Episode],
  out: [Episode],
  log: [Passage],
  now: Int,
) -> Bool {
  opaque
  every episode in out {
    if episode.finding is :timeout(_) and not out_before.has(episode) {
      @timers.get(episode.id) is some(timer) and timer.backs(episode, log, now)
    }
  }
}

// They're the timers that `before` had, and no message has come since, except perhaps `sender`.
pub spec fn Timers.follow_on_from(self, before: Timers, sender: Id?) -> Bool {
  opaque
  every id: Id {
    if before.timers.get(id) is some(earlier) {
      @timers.get(id) is some(timer)
        and timer.is_set_like(earlier)
        and timer.last_stamp == if id == sender { some(@now) } else { earlier.last_stamp }
    } else {
      not @timers.has(id)
    }
  }
}

pub fn Timers.new() -> Timers { Timers {} }

// It replaces any timer that the message had.
pub fn Timers.add(edit self, timer: Timer) {
  claim @timers.get(timer.id) == timer and @now == old @now
  claim every other: Id {
    other == timer.id or @timers.get(other) == (old @timers).get(other)
  }

  @remove(timer.id)
  @timers[timer.id] = timer
  enqueue(timer, edit @running, edit @held)
}

pub fn Timers.remove(edit self, id: Id) {
  claim not @timers.has(id) and @now == old @now
  claim every other: Id {
    other == id or @timers.get(other) == (old @timers).get(other)
  }

  if @timers.swap_remove(id) is none { return }
  @running.retain(place => place.id != id, is_ahead)
  @held.retain(place => place.id != id, is_ahead)
}

// Takes the frame that was last added to `wire`. The one before it ended at `last_end`.
pub fn Timers.observe(
  edit self,
  id: Id,
  wait: Wait,
  last_end: Time,
  wire: Wire,
  edit out: List<Episode>,
) {
  proved require wire.has_moved_on(last_end, wire.heard_to()) and @are_current(wire.log, last_end)
  proved require @now <= wire.heard_to()
  claim @now == wire.heard_to() and @are_current(wire.log, wire.heard_to())
  claim @follow_on_from(old self, id) and only_adds_timeouts(old out, out)
  claim @have_reported(old self, out) and (old self).back(old out, out, wire.log, wire.heard_to())

  // The wire had room for every message if it was idle, and else for those that beat this one.
  now = wire.heard_to()
  freed = if wait.is_unhindered() { Int.max_value() } else { id.rank() - 1 }
  @check(now, freed, last_end, wire, edit out)

  edit own = @timers.get(id) else return
  state = own.state
  own.restart(now)
  if state is :held { @held.retain(place => place.id != id, is_ahead) }
  if state is :held | :expired { enqueue(own, edit @running, edit @held) }
}

// Every frame that began before `now` has been added to `wire`.
pub fn Timers.advance(edit self, now: Int, wire: Wire, edit out: List<Episode>) {
  proved require @are_current(wire.log, wire.heard_to())
  claim @now == max(old @now, now) and @are_current(wire.log, wire.heard_to())
  claim @follow_on_from(old self, none) and only_adds_timeouts(old out, out)
  claim @have_reported(old self, out) and (old self).back(old out, out, wire.log, now)

  freed = if wire.is_idle_by(now) { Int.max_value() } else { -1 }
  @check(now, freed, wire.heard_to(), wire, edit out)
}

// Checks the timers that may have ended by `now`, and the held ones whose ranks are up to `freed`.
fn Timers.check(
  edit self,
  now: Int,
  freed: Int,
  last_end: Time,
  wire: Wire,
  edit out: List<Episode>,
) {
  proved require wire.has_moved_on(last_end, now) and @are_current(wire.log, last_end)
  claim @now == max(old @now, now) and @are_current(wire.log, wire.heard_to())
  claim @follow_on_from(old self, none) and only_adds_timeouts(old out, out)
  claim @have_reported(old self, out) and (old self).back(old out, out, wire.log, now)

  var due = List<Id>()
  take_up_to(edit @running, now, edit due)
  take_up_to(edit @held, freed, edit due)
  for at, id in due {
    invariant only_adds_timeouts(old out, out) and (old self).back(old out, out, wire.log, now)
    invariant @follow_on_from(old self, none) and is_heap(@running.items(), is_ahead)
    invariant every key, each in @timers {
      each.id == key
        and ((each.is_current(wire.log, wire.heard_to(), max(@now, now))
            and is_queued(each, @running.items()))
          or (due[at..].has(key) and each.is_current(wire.log, last_end, @now)))
    }

    invariant every _, each in @timers {
      if each.state is not :running and not each.is_overdue(@now) {
        any episode in out { each.is_reported_by(episode) }
      }
    }

    edit timer = @timers.get(id) else panic("a timer is removed along with its place")
    timer.check(now, last_end, wire, @now, edit out)
    enqueue(timer, edit @running, edit @held)
  }

  @now = proof_only(max(@now, now))
}

fn take_up_to(edit queue: Heap<Place>, key: Int, edit taken: List<Id>) {
  claim (old taken).is_prefix_of(taken)
  claim every place in old queue.items() { queue.items().has(place) or taken.has(place.id) }
  claim if is_heap(old queue.items(), is_ahead) {
    is_heap(queue.items(), is_ahead) and every place in queue.items() { place.key > key }
  }

  while queue.peek() is some(first) and first.key <= key {
    taken.push(first.id)
    queue.pop(is_ahead)
  }

  // The first place has the lowest key, so the rest are over `key` too.
  proof heap_root_is_minimum(queue.items(), is_ahead)
}

fn enqueue(timer: Timer, edit running: Heap<Place>, edit held: Heap<Place>) {
  claim is_queued(timer, running.items())
  claim every place in old running.items() { running.items().has(place) }
  claim if is_heap(old running.items(), is_ahead) { is_heap(running.items(), is_ahead) }

  match timer.state {
    :running | :running_again(_) => running.push(Place { key: timer.end(), id: timer.id }, is_ahead)
    :held => held.push(Place { key: timer.id.rank(), id: timer.id }, is_ahead)
    :expired => {}
  }
}
