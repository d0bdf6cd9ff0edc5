// The rules, tried on generated runs, against what the bench really did.

import bustiming { Counter, Frame, Id, Reader }
import random
import ./helpers/bench { burst, cyclic, frame_time, healthy, ms, transmit, us }
import ./helpers/runs { episodes_of, every_cycle, new_reader }

type Slot = Int where 40 <= it < 100
type Micros = Int where 0 <= it < 8000
type Frames = Int where 1 <= it <= 40

// A frame of message 5 is postponed, and a burst of another message is queued near it.
data Upset { slot: Slot, lateness: Micros, lead: Micros, frames: Frames, is_urgent: Bool }
type Upsets = List<Upset> where it.size <= 6

test "a delay is blamed on congestion just when the wire was held against the message" (
  upsets: Upsets,
) {
  var queued = healthy()
  for upset in upsets {
    queued[upset.slot].at = upset.slot * 10 * ms + upset.lateness * us
    at = upset.slot * 10 * ms + 4 * ms - upset.lead * us
    queued.append(burst(if upset.is_urgent { 1 } else { 9 }, at, upset.frames))
  }

  sent = transmit(queued)
  for episode in episodes_of(queued) {
    :delay(delay) = episode.finding else continue

    // The frames from the one that ended last before the deadline, up to the late one.
    first = sent.partition_point(frame => frame.time <= delay.deadline)
    late = sent.partition_point(frame => frame.time <= delay.sent)
    expect sent[late].id == episode.id
    var longest_gap = sent[first].time - frame_time - delay.deadline, was_passed = false
    var was_surely_passed = false
    for at in first + 1..=late {
      longest_gap = max(longest_gap, sent[at].time - frame_time - sent[at - 1].time)
      if sent[at].id.number > episode.id.number {
        was_passed = true

        // Timestamp error could hide that it began before the deadline.
        if sent[at - 1].time > delay.deadline + 5 * us { was_surely_passed = true }
      }
    }

    // Stuff bits and timestamp error could hide a gap of 45 us, or seem to make one of 8.
    if delay.cause is :congestion {
      expect longest_gap <= 45 * us and not was_surely_passed
    } else {
      expect longest_gap > -8 * us or was_passed
    }
  }
}

type Power = Int where 0 <= it <= 61
type Repeats = Int where 1 <= it <= 50

// Some frames of one message, `2^gap` ns apart plus up to `2^jitter`, whose counter goes up by
// `step`. It may be declared afresh before them.
data Spell {
  is_urgent: Bool,
  gap: Power,
  jitter: Power,
  step: u32?,
  repeats: Repeats,
  change: Change,
}

type Change = same | event_driven | cyclic(CyclePower)
type Spells = List<Spell> where it.size <= 12

// A cycle time of `2^cycle` ns, from the time `2^from`.
type CyclePower = Int where 0 <= it <= 40
data Expectation { cycle: CyclePower, from: Power }

test "no timing or counter is too strange to read" (
  spells: Spells,
  seed: u64,
  is_fast: Bool,
  expectation: Expectation?,
  has_changes: Bool,
) {
  var reader = Reader(bustiming.default_settings(if is_fast { 1_000_000_000 } else { 500_000 }))
  if expectation is some(Expectation { cycle, from }) {
    reader.declare(Id { number: 0 }, every_cycle(1 << cycle, expected_from: 1 << from))
  }

  var rng = random.new(seed), time = 0, value: u32 = 0
  for spell in spells {
    id = Id { number: u32(spell.is_urgent) }
    match if has_changes { spell.change } else { :same } {
      :same => {}
      :event_driven => reader.declare(id, :event_driven)
      :cyclic(cycle) => reader.declare(id, every_cycle(1 << cycle, expected_from: time))
    }

    for _ in 0..spell.repeats {
      gap = (if is_fast { 50 } else { 100 * us }) + (1 << spell.gap) + rng.below(1 << spell.jitter)
      if gap > 4_000_000_000_000_000_000 - time { continue }
      time += gap
      value = value +% (spell.step else 0)
      counter = spell.step.map(_ => Counter { value, last: u32.max_value() })
      reader.push(Frame { time, id, length: 0, counter })
    }
  }

  reader.finish(4_000_000_000_000_000_000)
  for episode in reader.take_episodes() {
    expect episode.from <= episode.to and episode.frames >= 0
    expect 0 <= episode.traffic.busy <= episode.traffic.to - episode.traffic.from
  }
}

test "a period whose error is nearly as long as itself can be read" {
  var reader = new_reader(), time = 0, value: u32 = 0
  for at in 0..32 {
    time += 100 * us + if at < 9 { 1 << 14 } else { 1 << 41 }
    value += if at < 9 { 15 } else { 2 }
    counter = Counter { value, last: u32.max_value() }
    reader.push(Frame { time, id: Id { number: 0 }, length: 0, counter })
  }

  expect reader.finish(4_000_000_000_000_000_000) succeeds
}
