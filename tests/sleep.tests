// A cyclic declaration during the run replaces its message's timer.

import bustiming { Id, Timeout }
import ./helpers/bench { ms, us }
import ./helpers/runs { at_time, awake_until, every_cycle, expecting, hear, hear_all, new_reader }
import ./helpers/timestamps { counted, stamped, times, watched }

test "a planned sleep is no timeout, and waking is a restart" {
  var reader = awake_until(2000 * ms)
  asleep = every_cycle(10 * ms, expected_from: 7000 * ms)
  reader.declare(watched, asleep)
  expect reader.summaries()[0].period == 10 * ms
  expect hear_all(edit reader, counted(0x200, times(7003 * ms, 8993 * ms, 10 * ms)))
    == ["512: restart, 1999-7002"]
  expect reader.summaries()
      .map(each => (each.frames, each.period, each.longest_gap, each.declaration))
    == [(400, some(10 * ms), some(5003 * ms), some(asleep))]
}

test "a controller that fails to wake times out, and had come before" {
  var reader = awake_until(2000 * ms)
  reader.declare(watched, every_cycle(10 * ms, expected_from: 7000 * ms))
  expect at_time(edit reader, 7030 * ms) == []
  reader.advance(7032 * ms)
  [episode] = reader.take_episodes() else panic("not one episode")
  expect episode.finding == :timeout(Timeout { cause: :sender, has_come: true })
  expect (episode.from, episode.to) == (7000 * ms, 7030 * ms)
  expect hear_all(edit reader, [], end: 10_000 * ms) == ["512: 798 lost by sender, 1999-10000"]
}

test "frames that come before it's expected again don't start the new timer" {
  var reader = awake_until(100 * ms)
  reader.declare(watched, every_cycle(10 * ms, expected_from: 500 * ms))
  stragglers = counted(0x200, times(10 * ms, 120 * ms, 10 * ms))[10..]
  expect hear_all(edit reader, stragglers, end: 532 * ms) == ["512: timeout by sender, 500-530"]
}

test "a timeout that's ready stays so, and the same silence can have another" {
  var reader = awake_until(100 * ms)
  reader.advance(200 * ms)
  reader.declare(watched, every_cycle(10 * ms, expected_from: 300 * ms))
  expect hear_all(edit reader, [], end: 400 * ms)
    == ["512: timeout by sender, 100-130", "512: timeout by sender, 300-330"]
}

test "a timer that's waiting for the wire to have room is dropped too" {
  var reader = awake_until(100 * ms)
  reader.declare(Id { number: 0x010 }, :event_driven)
  expect hear(edit reader, stamped(0x010, times(105 * ms, 150 * ms, 250 * us)))
    == ["512: timeout by congestion, 100-130"]
  reader.declare(watched, every_cycle(10 * ms, expected_from: 1000 * ms))
  rest = stamped(0x010, times(150_250 * us, 205 * ms, 250 * us))
  expect hear_all(edit reader, rest, end: 900 * ms) == []
}

test "a new timer may run out before the old one would have" {
  var reader = expecting(every_cycle(10 * ms, expected_from: 7000 * ms))
  reader.advance(100 * ms)
  reader.declare(watched, every_cycle(10 * ms, expected_from: 100 * ms, timeout: 15 * ms))
  reader.advance(117 * ms)
  [episode] = reader.take_episodes() else panic("not one episode")
  expect episode.finding == :timeout(Timeout { cause: :sender, has_come: false })
  expect (episode.from, episode.to) == (100 * ms, 115 * ms)
  expect hear_all(edit reader, [], end: 10_000 * ms) == []
}

test "a message may be first declared after its frames, and a refusal leaves its timer running" {
  var reader = new_reader()
  _ = hear(edit reader, counted(0x200, times(10 * ms, 100 * ms, 10 * ms)))
  expect reader.declare(
    watched,
    every_cycle(10 * ms, expected_from: 100 * ms - 1),
  ) fails :out_of_order
  reader.declare(watched, every_cycle(10 * ms, expected_from: 100 * ms))
  expect reader.declare(
    watched,
    every_cycle(10 * ms, expected_from: 500 * ms, timeout: 14 * ms),
  ) fails :bad_timeout
  reader.finish(132 * ms)
  [episode] = reader.take_episodes() else panic("not one episode")
  expect episode.finding == :timeout(Timeout { cause: :sender, has_come: true })
  expect (episode.from, episode.to) == (100 * ms, 130 * ms)
  expect reader.declare(watched, every_cycle(10 * ms, expected_from: 500 * ms)) fails :finished
  expect reader.declare(watched, :event_driven) fails :finished
}

test "a bad value is refused as that, even if it's out of order too" {
  var reader = awake_until(100 * ms)
  expect reader.declare(Id { number: 0x800 }, every_cycle(10 * ms)) fails :bad_id
  expect reader.declare(watched, every_cycle(10 * ms, expected_from: -1)) fails :bad_time
  expect reader.declare(watched, every_cycle(10 * ms, timeout: 14 * ms)) fails :bad_timeout
}
