// Which declarations are accepted, and how one replaces the last, along with its timer.

import bustiming { Declaration, Id, Refusal, Summary, Timeout }
import ./helpers/bench { ms, us }
import ./helpers/runs { awake_until, every_cycle, expecting, hear, hear_all, new_reader }
import ./helpers/timestamps { counted, stamped, times, watched }

const hour = 3_600_000 * ms

test "a timeout may be from one and a half cycles to an hour" {
  timeout = each(15 * ms, hour)
  expect expecting(every_cycle(10 * ms, timeout: timeout)).summaries() == [
    Summary {
      id: watched,
      frames: 0,
      period: none,
      declaration: every_cycle(10 * ms, timeout: timeout),
    },
  ]
}

test "a bad declaration is refused with its reason, and the run goes on without it" {
  (number, declaration, reason) = each(
    (0x200, every_cycle(10 * ms, timeout: 15 * ms - 1), Refusal.bad_timeout),
    (0x200, every_cycle(10 * ms, timeout: hour + 1), Refusal.bad_timeout),
    (0x200, every_cycle(10 * ms, timeout: Int.min_value()), Refusal.bad_timeout),
    (0x200, every_cycle(3, timeout: 4), Refusal.bad_timeout),
    (0x200, every_cycle(Int.max_value(), timeout: hour), Refusal.bad_timeout),
    (0x200, every_cycle(0, timeout: 30 * ms), Refusal.bad_cycle_time),
    (0x200, every_cycle(-1, timeout: 30 * ms), Refusal.bad_cycle_time),
    (0x800, every_cycle(10 * ms), Refusal.bad_id),
    (0x800, Declaration.event_driven, Refusal.bad_id),
    (0x200, every_cycle(10 * ms, expected_from: -1), Refusal.bad_time),
    (0x200, every_cycle(10 * ms, expected_from: Int.max_value()), Refusal.bad_time),
  )

  var reader = new_reader(), refusal: Refusal? = none
  reader.declare(Id { number: u32(number) }, declaration) catch e { refusal = e }
  expect refusal == reason
  expect reader.summaries() == []
  reader.declare(watched, :event_driven)
  expect hear_all(edit reader, [], end: 2 * hour) == []
}

test "a declaration replaces the last, but an extended identifier is another message" {
  var reader = expecting(each(every_cycle(10 * ms, timeout: 15 * ms), Declaration.event_driven))
  reader.declare(watched, every_cycle(10 * ms))
  extended = Id { number: 0x200, is_extended: true }
  reader.declare(extended, :event_driven)
  expect reader.summaries() == [
    Summary { id: extended, declaration: :event_driven },
    Summary { id: watched, declaration: every_cycle(10 * ms) },
  ]
}

test "a message can't be expected before the last frame, or declared after finishing" {
  declaration = each(every_cycle(10 * ms), Declaration.event_driven)
  var reader = new_reader()
  _ = hear(edit reader, stamped(0x100, [1]))
  expect reader.declare(watched, every_cycle(10 * ms)) fails :out_of_order
  expect reader.summaries().size == 1

  reader = new_reader()
  reader.finish(0)
  expect reader.declare(watched, declaration) fails :finished
}

test "a message may be expected from before a frame that was refused" {
  var reader = new_reader()
  expect hear(edit reader, stamped(0x100, [-1])) fails :bad_time
  expect hear(edit reader, stamped(0x800, [5 * ms])) fails :bad_id
  expect reader.declare(watched, every_cycle(10 * ms)) succeeds
}

test "summaries give each message's declaration, whether or not it came" {
  var reader = expecting()
  reader.declare(Id { number: 0x050 }, :event_driven)
  _ = hear(edit reader, counted(0x200, [10 * ms]) + stamped(0x100, [5 * ms, 15 * ms]))
  expect reader.summaries().map(each => (Int(each.id.number), each.frames, each.declaration)) == [
    (0x050, 0, some(Declaration.event_driven)),
    (0x100, 2, none),
    (0x200, 1, some(every_cycle(10 * ms))),
  ]
}

test "a timeout that's ready outlives a declaration, and the same silence can have another" {
  var reader = awake_until(100 * ms)
  reader.advance(200 * ms)
  reader.declare(watched, every_cycle(10 * ms, expected_from: 300 * ms))
  expect hear_all(edit reader, [], end: 400 * ms)
    == ["512: timeout by sender, 100-130", "512: timeout by sender, 300-330"]
}

test "a declaration drops a timer that's waiting for the wire to have room" {
  var reader = awake_until(100 * ms)
  reader.declare(Id { number: 0x010 }, :event_driven)
  expect hear(edit reader, stamped(0x010, times(105 * ms, 150 * ms, 250 * us)))
    == ["512: timeout by congestion, 100-130"]
  reader.declare(watched, every_cycle(10 * ms, expected_from: 1000 * ms))
  rest = stamped(0x010, times(150_250 * us, 205 * ms, 250 * us))
  expect hear_all(edit reader, rest, end: 900 * ms) == []
}

test "a new timer may run out before the old one would have" {
  var reader = expecting(every_cycle(10 * ms, expected_from: 7000 * ms))
  reader.advance(100 * ms)
  reader.declare(watched, every_cycle(10 * ms, expected_from: 100 * ms, timeout: 15 * ms))
  reader.advance(117 * ms)
  [episode] = reader.take_episodes() else panic("not one episode")
  expect episode.finding == :timeout(Timeout { cause: :sender, has_come: false })
  expect (episode.from, episode.to) == (100 * ms, 115 * ms)
  expect hear_all(edit reader, [], end: 10_000 * ms) == []
}

test "a message may be first declared after its frames, and a refusal leaves its timer running" {
  var reader = new_reader()
  _ = hear(edit reader, counted(0x200, times(10 * ms, 100 * ms, 10 * ms)))
  expect reader.declare(
    watched,
    every_cycle(10 * ms, expected_from: 100 * ms - 1),
  ) fails :out_of_order
  reader.declare(watched, every_cycle(10 * ms, expected_from: 100 * ms))
  expect reader.declare(
    watched,
    every_cycle(10 * ms, expected_from: 500 * ms, timeout: 14 * ms),
  ) fails :bad_timeout
  reader.finish(132 * ms)
  [episode] = reader.take_episodes() else panic("not one episode")
  expect episode.finding == :timeout(Timeout { cause: :sender, has_come: true })
  expect (episode.from, episode.to) == (100 * ms, 130 * ms)
  expect reader.declare(watched, every_cycle(10 * ms, expected_from: 500 * ms)) fails :finished
  expect reader.declare(watched, :event_driven) fails :finished
}

test "a declaration is refused for its bad value, even if it's out of order too" {
  var reader = awake_until(100 * ms)
  expect reader.declare(Id { number: 0x800 }, every_cycle(10 * ms)) fails :bad_id
  expect reader.declare(watched, every_cycle(10 * ms, expected_from: -1)) fails :bad_time
  expect reader.declare(watched, every_cycle(10 * ms, timeout: 14 * ms)) fails :bad_timeout
}
