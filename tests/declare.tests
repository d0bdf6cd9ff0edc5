import bustiming { Declaration, Id, Refusal, Summary }
import ./helpers/bench { ms, us }
import ./helpers/runs { every_cycle, expecting, hear, hear_all, new_reader }
import ./helpers/timestamps { counted, stamped, transfers, watched }

const hour = 3_600_000 * ms

test "a timeout may be from one and a half cycles to an hour" {
  timeout = each(15 * ms, hour)
  expect expecting(every_cycle(10 * ms, timeout: timeout)).summaries() == [
    Summary {
      id: watched,
      frames: 0,
      period: none,
      declaration: every_cycle(10 * ms, timeout: timeout),
    },
  ]
}

test "a bad declaration is refused with its reason, and the run goes on without it" {
  (number, declaration, reason) = each(
    (0x200, every_cycle(10 * ms, timeout: 15 * ms - 1), Refusal.bad_timeout),
    (0x200, every_cycle(10 * ms, timeout: hour + 1), Refusal.bad_timeout),
    (0x200, every_cycle(10 * ms, timeout: Int.min_value()), Refusal.bad_timeout),
    (0x200, every_cycle(3, timeout: 4), Refusal.bad_timeout),
    (0x200, every_cycle(Int.max_value(), timeout: hour), Refusal.bad_timeout),
    (0x200, every_cycle(0, timeout: 30 * ms), Refusal.bad_cycle_time),
    (0x200, every_cycle(-1, timeout: 30 * ms), Refusal.bad_cycle_time),
    (0x800, every_cycle(10 * ms), Refusal.bad_id),
    (0x800, Declaration.event_driven, Refusal.bad_id),
    (0x200, every_cycle(10 * ms, expected_from: -1), Refusal.bad_time),
    (0x200, every_cycle(10 * ms, expected_from: Int.max_value()), Refusal.bad_time),
  )

  var reader = new_reader(), refusal: Refusal? = none
  reader.declare(Id { number: u32(number) }, declaration) catch e { refusal = e }
  expect refusal == reason
  expect reader.summaries() == []
  reader.declare(watched, :event_driven)
  expect hear_all(edit reader, [], end: 2 * hour) == []
}

test "a declaration replaces the last, but an extended identifier is another message" {
  var reader = expecting(each(every_cycle(10 * ms, timeout: 15 * ms), Declaration.event_driven))
  reader.declare(watched, every_cycle(10 * ms))
  extended = Id { number: 0x200, is_extended: true }
  reader.declare(extended, :event_driven)
  expect reader.summaries() == [
    Summary { id: extended, declaration: :event_driven },
    Summary { id: watched, declaration: every_cycle(10 * ms) },
  ]
}

test "a message can't be expected before the last frame, or declared after finishing" {
  declaration = each(every_cycle(10 * ms), Declaration.event_driven)
  var reader = new_reader()
  _ = hear(edit reader, stamped(0x100, [1]))
  expect reader.declare(watched, every_cycle(10 * ms)) fails :out_of_order
  expect reader.summaries().size == 1

  reader = new_reader()
  reader.finish(0)
  expect reader.declare(watched, declaration) fails :finished
}

test "a frame that's refused doesn't start the run" {
  var reader = new_reader()
  expect hear(edit reader, stamped(0x100, [-1])) fails :bad_time
  expect reader.declare(watched, every_cycle(10 * ms)) succeeds
}

test "summaries give each message's declaration, whether or not it came" {
  var reader = expecting()
  reader.declare(Id { number: 0x050 }, :event_driven)
  _ = hear(edit reader, counted(0x200, [10 * ms]) + stamped(0x100, [5 * ms, 15 * ms]))
  expect reader.summaries().map(each => (Int(each.id.number), each.frames, each.declaration)) == [
    (0x050, 0, some(Declaration.event_driven)),
    (0x100, 2, none),
    (0x200, 1, some(every_cycle(10 * ms))),
  ]
}

test "pauses between diagnostic transfers aren't episodes if the message is event-driven" {
  var reader = new_reader()
  expect hear_all(edit reader, stamped(0x7E8, transfers()), end: 20_000 * ms).size == 10

  reader = new_reader()
  reader.declare(Id { number: 0x7E8 }, :event_driven)
  expect hear_all(edit reader, stamped(0x7E8, transfers()), end: 20_000 * ms) == []
  expect reader.summaries()[0].period is none
}

test "an event-driven message's counter still shows a loss" {
  var reader = new_reader(), frames = counted(0x7E8, transfers())
  frames.remove(5)
  reader.declare(Id { number: 0x7E8 }, :event_driven)
  expect hear_all(edit reader, frames, end: 20_000 * ms) == ["2024: 1 lost by sender, 1004-1006"]
}

test "and a restart" {
  var reader = expecting(:event_driven)
  frames = counted(0x200, transfers()[..100]) + counted(0x200, transfers()[100..])
  expect hear_all(edit reader, frames) == ["512: restart, 1099-2000"]
}

test "summaries give the longest gap between a message's timestamps, declared or not" {
  var reader = expecting()
  _ = hear(edit reader, counted(0x200, [40 * ms]) + stamped(0x100, [5 * ms]))
  expect reader.summaries().all(each => each.longest_gap is none)

  later = counted(0x200, [50 * ms, 80_005 * us, 90 * ms]) + stamped(0x100, [45 * ms, 46 * ms])
  _ = hear(edit reader, later)
  expect reader.summaries().map(each => each.longest_gap) == [some(40 * ms), some(30_005 * us)]
}
