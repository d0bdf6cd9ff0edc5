// A simulated bench. Frames are queued, and the most urgent one that's waiting gets the wire.

import bustiming { Counter, Frame, Id }

pub const us = 1000
pub const ms = 1_000_000

// Eight bytes at 500 kbit/s, with a few stuff bits.
pub const frame_time = 230 * us

// What a controller does with a new frame if the message's last one is still waiting.
pub type Overrun = queues | drops | replaces

pub data Queued { at: Int, number: u32, counter: Counter? = none, overrun: Overrun = :queues }

// The reading in the frame that has `count` before it, of a counter that begins at 0.
pub fn counter_at(count: Int, size: Int = 16) -> Counter {
  Counter { value: u32(count % size), last: u32(size - 1) }
}

// A message that's queued every `period`, from `start`, with a counter from 0 to 15.
pub fn cyclic(number: u32, start: Int, period: Int, frames: Size) -> List<Queued> {
  List.filled_by(frames, at => {
    Queued { at: start + at * period, number, counter: counter_at(at) }
  })
}

pub fn without_counters(queued: [Queued]) -> List<Queued> {
  queued.map(each => Queued { ..each, counter: none })
}

pub fn counted_if(has_counter: Bool, queued: [Queued]) -> List<Queued> {
  if has_counter { queued } else { without_counters(queued) }
}

// What the counter does while its message is silent.
pub type Counting = absent | stands_still | counts_on | begins_again

// A message that's queued at these times. It leaves out `missing` frames after the first `before`.
pub fn with_silence(
  number: u32,
  times: [Int],
  before: Size,
  missing: Int,
  counting: Counting,
) -> List<Queued> {
  queued = List.filled_by(times.size, at => {
    count = match counting {
      :counts_on if at >= before => at + missing
      :begins_again if at >= before => at - before
      else => at
    }

    Queued { at: times[at], number, counter: counter_at(count) }
  })

  counted_if(counting is not :absent, queued)
}

pub fn with_overrun(queued: [Queued], overrun: Overrun) -> List<Queued> {
  queued.map(each => Queued { ..each, overrun })
}

// Frames that are all queued at once.
pub fn burst(number: u32, at: Int, frames: Size) -> List<Queued> {
  List.filled(frames, Queued { at, number })
}

pub data Sent { queued: Queued, started: Int, ended: Int }

pub fn arbitrate(queued: [Queued], duration: fn(Queued) -> Int) -> List<Sent> {
  all = queued.sorted_by(each => each.at)
  var sent = List<Sent>(), waiting = List<Queued>(), next = 0, now = 0
  while next < all.size or not waiting.is_empty() {
    if waiting.is_empty() { now = max(now, all[next].at) }
    while next < all.size and all[next].at <= now {
      enqueue(edit waiting, all[next])
      next += 1
    }

    winner = waiting.remove(waiting.find_min_by(each => each.number) else panic("none waiting"))
    ended = now + duration(winner)
    sent.push(Sent { queued: winner, started: now, ended })
    now = ended
  }

  sent
}

fn enqueue(edit waiting: List<Queued>, frame: Queued) {
  match frame.overrun {
    :queues => {}
    :drops => if waiting.any(each => each.number == frame.number) { return }
    :replaces => waiting.retain(each => each.number != frame.number)
  }

  waiting.push(frame)
}

pub fn transmit(queued: [Queued], duration: Int = frame_time) -> List<Frame> {
  arbitrate(queued, _ => duration).map(sent => {
    Frame {
      time: sent.ended,
      id: Id { number: sent.queued.number },
      length: 8,
      counter: sent.queued.counter,
    }
  })
}

// Message 5, every 10 ms for two seconds.
pub fn healthy() -> List<Queued> { cyclic(5, 0, 10 * ms, 200) }

// Queues the frames from position `from` up to `to` later than they would have been.
pub fn postponed(queued: [Queued], from: Size, to: Size, time: Int) -> List<Queued> {
  var changed = copy queued
  for at in from..to { changed[at].at += time }
  changed
}

pub fn without(queued: [Queued], from: Size, to: Size) -> List<Queued> {
  queued[..from] + queued[to..]
}

// Message 200 (hex) is queued every 10 ms, and drops a new frame while its last is still waiting.
pub fn dropper(start: Int, frames: Size) -> List<Queued> {
  with_overrun(without_counters(cyclic(0x200, start, 10 * ms, frames)), :drops)
}

// Fifty more urgent messages are all queued every 25 ms.
pub fn crowd(rounds: Size) -> List<Queued> {
  List.filled_by(50, at => cyclic(u32(0x100 + at), 0, 25 * ms, rounds)).flat_map(all => all)
}
