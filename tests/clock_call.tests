// The clock call reports timeouts on a quiet wire.

import bustiming { Frame, Id, Reader, Settings, Summary, Timeout }
import ./helpers/bench { ms, us }
import ./helpers/runs { at_time, defaults, every_cycle, expecting, hear, new_reader }
import ./helpers/timestamps { counted, stamped, times, watched }

test "a message that never comes is reported, though nothing is ever pushed" {
  declaration = every_cycle(10 * ms, expected_from: 500 * ms)
  var reader = expecting(declaration)
  expect at_time(edit reader, 530 * ms) == []
  reader.advance(532 * ms)
  [episode] = reader.take_episodes() else panic("not one episode")
  expect episode.finding == :timeout(Timeout { cause: :sender, has_come: false })
  expect (episode.id, episode.from, episode.to) == (watched, 500 * ms, 530 * ms)

  expect reader.push(counted(0x200, [531 * ms])[0]) fails :out_of_order
  reader.finish(10_000 * ms)
  expect reader.take_episodes() == []
  expect reader.summaries()
    == [Summary { id: watched, frames: 0, period: none, declaration, longest_gap: none }]
}

test "a clock call and finishing leave out just the time that the longest frame takes" {
  timestamp_error = each(0, 1 * ms)
  (extra, episodes) = each((0, 0), (1, 1))
  var reader = Reader(Settings { ..defaults, timestamp_error })
  reader.declare(watched, every_cycle(10 * ms))

  // An extended frame of 64 bytes can take 1,472 us.
  time = 30 * ms + timestamp_error + 1472 * us + extra
  if each(true, false) { reader.advance(time) } else { reader.finish(time) }
  expect reader.take_episodes().size == episodes
}

test "a clock call is refused wherever finishing would be" {
  var reader = new_reader()
  expect reader.advance(-1) fails :bad_time
  expect reader.advance(Int.max_value()) fails :bad_time
  _ = hear(edit reader, stamped(0x100, [5 * ms]))
  expect reader.advance(5 * ms - 1) fails :out_of_order
  reader.finish(5 * ms)
  expect reader.advance(6 * ms) fails :finished
}

test "after a clock call an earlier time is out of order, and its own isn't" {
  var reader = new_reader()
  reader.advance(5 * ms)
  expect reader.advance(5 * ms - 1) fails :out_of_order
  expect reader.finish(5 * ms - 1) fails :out_of_order
  reader.advance(5 * ms)
  expect reader.push(stamped(0x100, [5 * ms])[0]) succeeds
}

test "a message can't be expected before a clock call, unless that was refused" {
  var reader = new_reader()
  expect reader.advance(-1) fails :bad_time
  reader.declare(watched, every_cycle(10 * ms))
  reader.advance(5 * ms)
  expect reader.declare(
    watched,
    every_cycle(10 * ms, expected_from: 5 * ms - 1),
  ) fails :out_of_order
  expect reader.declare(watched, every_cycle(10 * ms, expected_from: 5 * ms)) succeeds
}

test "a clock call shows that the wire has had room since a flood" {
  var reader = expecting()
  expect hear(edit reader, stamped(0x010, times(5 * ms, 105 * ms, 250 * us)))
    == ["512: timeout by congestion, 0-30"]
  expect at_time(edit reader, 136 * ms) == []
  expect at_time(edit reader, 137 * ms) == ["512: timeout by sender, 105-135"]
  expect at_time(edit reader, 1000 * ms) == []
}

test "a clock call doesn't take a long frame that's still on the wire for room" {
  var reader = expecting()
  _ = hear(edit reader, stamped(0x010, times(5 * ms, 29_750 * us, 250 * us)))
  expect at_time(edit reader, 31 * ms) == []
  long = Frame { time: 31 * ms, id: Id { number: 0x010 }, format: :fd, length: 64 }
  expect hear(edit reader, [long]) == ["512: timeout by congestion, 0-30"]
}

test "a message may be expected from the end of time, by the roughest clock" {
  last = 4_000_000_000_000_000_000
  var reader = Reader(Settings { ..bustiming.default_settings(1), timestamp_error: last })
  reader.declare(watched, every_cycle(10 * ms, expected_from: last, timeout: 3_600_000 * ms))
  reader.advance(0)
  expect hear(edit reader, stamped(0x100, [0, last])) == []
  expect at_time(edit reader, last) == []
}
