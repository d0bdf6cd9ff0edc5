// Which frames a reader accepts, and the episodes, summaries and stretches that it hands back.

import bustiming { Counter, Frame, Id, Reader, Settings, Stretch }
import random
import ./helpers/bench { burst, cyclic, healthy, ms, postponed, transmit, us }
import ./helpers/runs { defaults, every_cycle, expecting, hear, new_reader, reader_after }
import ./helpers/timestamps { counted, stamped }

test "each message's period is learned, and they're listed most urgent first" {
  reader =
    reader_after(cyclic(9, 0, 10 * ms, 80) + cyclic(4, 3 * ms, 25 * ms, 32) + burst(6, 5 * ms, 40))
  learned = reader.summaries().map(each => (Int(each.id.number), each.frames, each.period))
  expect learned == [(4, 32, some(25 * ms)), (6, 40, none), (9, 80, some(10 * ms))]
}

test "busy stretches are reconstructed" {
  reader = reader_after(burst(1, 1 * ms, 4) + burst(2, 3 * ms, 1))

  // The first frame of each had 8 us of stuff bits, which the reader can't know.
  expect reader.stretches(0, 9 * ms) == [
    Stretch { from: 1008 * us, to: 1920 * us, frames: 4 },
    Stretch { from: 3008 * us, to: 3230 * us, frames: 1 },
  ]
}

test "a frame that can't have been on the wire is refused" {
  var reader = new_reader()
  good = Frame { time: 2 * ms, id: Id { number: 1 }, length: 8 }
  reader.push(Frame { ..good, time: 1 * ms })
  expect reader.push(Frame { ..good, time: -1 }) fails :bad_time
  expect reader.push(Frame { ..good, time: Int.max_value() }) fails :bad_time
  expect reader.push(Frame { ..good, time: 1 * ms - 1 }) fails :out_of_order
  expect reader.push(Frame { ..good, time: 1200 * us }) fails :overlaps
  expect reader.push(Frame { ..good, id: Id { number: 0x800 } }) fails :bad_id
  expect reader.push(Frame { ..good, length: 12 }) fails :bad_length
  expect reader.push(Frame { ..good, counter: Counter { value: 15, last: 14 } }) fails :bad_counter
  expect reader.push(Frame { ..good, counter: Counter { value: 0, last: 0 } }) fails :bad_counter
  reader.push(good)
  expect reader.summaries()[0].frames == 2
}

test "frames may have the same timestamp if the clock is rough enough" {
  var reader = Reader(Settings { ..defaults, timestamp_error: 1 * ms })
  frame = Frame { time: 0, id: Id { number: 1 }, length: 8 }
  for time in [5, 5, 5, 6, 6, 9] { reader.push(Frame { ..frame, time: time * ms }) }
  expect reader.push(Frame { ..frame, time: 9 * ms - 1 }) fails :out_of_order
  expect reader.stretches(0, 9 * ms) == [
    Stretch { from: 4778 * us, to: 6 * ms, frames: 5 },
    Stretch { from: 8778 * us, to: 9 * ms, frames: 1 },
  ]

  expect reader.stretches(0, 5 * ms) == [Stretch { from: 4778 * us, to: 5 * ms, frames: 3 }]
  expect reader.stretches(5 * ms, 6 * ms) == [Stretch { from: 5 * ms, to: 6 * ms, frames: 2 }]
}

test "two frames may share a timestamp only if its error is as long as the frame" {
  timestamp_error = each(0, 222 * us - 1, 222 * us)
  var reader = Reader(Settings { ..defaults, timestamp_error })
  frame = Frame { time: 1 * ms, id: Id { number: 1 }, length: 8 }
  reader.push(frame)
  if timestamp_error < 222 * us {
    expect reader.push(frame) fails :overlaps
  } else {
    expect reader.push(frame) succeeds
  }
}

test "summaries give the longest gap between a message's timestamps, declared or not" {
  var reader = expecting()
  _ = hear(edit reader, counted(0x200, [40 * ms]) + stamped(0x100, [5 * ms]))
  expect reader.summaries().all(each => each.longest_gap is none)

  later = counted(0x200, [50 * ms, 80_005 * us, 90 * ms]) + stamped(0x100, [45 * ms, 46 * ms])
  _ = hear(edit reader, later)
  expect reader.summaries().map(each => each.longest_gap) == [some(40 * ms), some(30_005 * us)]
}

test "an episode is handed over once, and nothing follows the end of a run" {
  var reader = reader_after(postponed(healthy(), 50, 51, 3 * ms))
  expect reader.take_episodes().size == 1 and reader.take_episodes().is_empty()
  expect reader.finish(1 * ms) fails :out_of_order
  reader.finish(2000 * ms)
  expect reader.finish(2000 * ms) fails :finished
  expect reader.push(transmit(cyclic(5, 3000 * ms, 1, 1))[0]) fails :finished
}

type Power = Int where 0 <= it <= 61
type Repeats = Int where 1 <= it <= 50

// Some frames of one message, `2^gap` ns apart plus up to `2^jitter`, whose counter goes up by
// `step`. It may be declared afresh before them.
data Spell {
  is_urgent: Bool,
  gap: Power,
  jitter: Power,
  step: u32?,
  repeats: Repeats,
  change: Change,
}

type Change = same | event_driven | cyclic(CyclePower)
type Spells = List<Spell> where it.size <= 12

// A cycle time of `2^cycle` ns, from the time `2^from`.
type CyclePower = Int where 0 <= it <= 40
data Expectation { cycle: CyclePower, from: Power }

test "no timing or counter is too strange to read" (
  spells: Spells,
  seed: u64,
  is_fast: Bool,
  expectation: Expectation?,
  has_changes: Bool,
) {
  var reader = Reader(bustiming.default_settings(if is_fast { 1_000_000_000 } else { 500_000 }))
  if expectation is some(Expectation { cycle, from }) {
    reader.declare(Id { number: 0 }, every_cycle(1 << cycle, expected_from: 1 << from))
  }

  var rng = random.new(seed), time = 0, value: u32 = 0
  for spell in spells {
    id = Id { number: u32(spell.is_urgent) }
    match if has_changes { spell.change } else { :same } {
      :same => {}
      :event_driven => reader.declare(id, :event_driven)
      :cyclic(cycle) => reader.declare(id, every_cycle(1 << cycle, expected_from: time))
    }

    for _ in 0..spell.repeats {
      gap = (if is_fast { 50 } else { 100 * us }) + (1 << spell.gap) + rng.below(1 << spell.jitter)
      if gap > 4_000_000_000_000_000_000 - time { continue }
      time += gap
      value = value +% (spell.step else 0)
      counter = spell.step.map(_ => Counter { value, last: u32.max_value() })
      reader.push(Frame { time, id, length: 0, counter })
    }
  }

  reader.finish(4_000_000_000_000_000_000)
  for episode in reader.take_episodes() {
    expect episode.from <= episode.to and episode.frames >= 0
    expect 0 <= episode.traffic.busy <= episode.traffic.to - episode.traffic.from
  }
}

test "a period whose error is nearly as long as itself can be read" {
  var reader = new_reader(), time = 0, value: u32 = 0
  for at in 0..32 {
    time += 100 * us + if at < 9 { 1 << 14 } else { 1 << 41 }
    value += if at < 9 { 15 } else { 2 }
    counter = Counter { value, last: u32.max_value() }
    reader.push(Frame { time, id: Id { number: 0 }, length: 0, counter })
  }

  expect reader.finish(4_000_000_000_000_000_000) succeeds
}
