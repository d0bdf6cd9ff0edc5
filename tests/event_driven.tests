// Event-driven messages, and those that become so during the run or stop being so.

import bustiming { Declaration, Id, Irregular }
import ./helpers/bench { Queued, burst, cyclic, ms, postponed }
import ./helpers/runs {
  about_watched, at_time, awake_until, every_cycle, expecting, hear, hear_all, new_reader,
  reader_after, told,
}
import ./helpers/timestamps { counted, stamped, times, transfers, watched }

test "a message that becomes event-driven has no timer and gets no period" {
  frames = counted(0x200, times(10 * ms, 100 * ms, 10 * ms) + transfers())
  var reader = awake_until(100 * ms)
  reader.declare(watched, :event_driven)
  expect hear_all(edit reader, frames[10..], end: 20_000 * ms) == []
  expect reader.summaries().map(each => (each.frames, each.period, each.declaration))
    == [(1010, none, some(Declaration.event_driven))]
}

test "a message that becomes event-driven loses its period, and one episode says so" {
  frames = counted(0x200, times(10 * ms, 1000 * ms, 10 * ms) + transfers())
  var reader = each(new_reader(), expecting())
  _ = hear(edit reader, frames[..100])
  reader.declare(watched, :event_driven)
  expect reader.summaries()[0].period is none
  [episode] = reader.take_episodes() else panic("not one episode")
  expect episode.finding == :irregular(Irregular { period: 10 * ms })
  expect (episode.id, episode.from, episode.to) == (watched, 1000 * ms, 1000 * ms)

  reader.declare(watched, :event_driven)
  expect hear_all(edit reader, frames[100..], end: 20_000 * ms) == []
}

test "becoming event-driven in a silence gives an episode that spans it, and keeps its timeout" {
  var reader = awake_until(1000 * ms)
  reader.advance(5000 * ms)
  reader.declare(watched, :event_driven)
  expect hear_all(edit reader, [], end: 9000 * ms)
    == ["512: timeout by sender, 1000-1030", "512: lost its period of 10000 us, 1009-5000"]
}

test "a message that becomes event-driven keeps its counter and its longest gap" {
  var reader = awake_until(100 * ms)
  reader.declare(watched, :event_driven)
  later = counted(0x200, times(80 * ms, 106 * ms, 2 * ms))[12..] + counted(0x200, [110 * ms])
  expect hear_all(edit reader, later) == ["512: 2 lost by sender, 99-103", "512: restart, 105-109"]
  expect reader.summaries()[0].longest_gap == 10 * ms
}

// What's ready once message 200 has had these frames, and has then been declared event-driven.
fn cut_short(queued: [Queued]) -> List<Text> {
  var reader = reader_after(queued)
  reader.declare(watched, :event_driven)
  ready = told(reader.take_episodes())
  expect hear_all(edit reader, [], end: 20_000 * ms) == []
  about_watched(ready)
}

test "becoming event-driven reports a delay that's confirmed, though it was still going on" {
  expect cut_short(cyclic(0x200, 0, 10 * ms, 100) + burst(1, 989 * ms, 20))
    == ["512: 1 late by congestion, 990-993", "512: lost its period of 10000 us, 993-993"]
}

test "becoming event-driven makes a delay that's still in doubt part of the lost period" {
  expect cut_short(postponed(cyclic(0x200, 0, 10 * ms, 100), 95, 96, 3 * ms))
    == ["512: lost its period of 10000 us, 950-990"]
}

test "a long outage stands when its message becomes event-driven" {
  expect cut_short(postponed(cyclic(0x200, 0, 10 * ms, 100), 95, 100, 1000 * ms))
    == ["512: restart, 940-1950", "512: lost its period of 10000 us, 950-1990"]
}

test "becoming event-driven reports a drift as it was, and a later period isn't another" {
  stamps = times(12 * ms, 1200 * ms, 12 * ms) + times(1211 * ms, 2300 * ms, 11 * ms)
  frames = counted(0x200, stamps + times(2310 * ms, 6000 * ms, 10 * ms))
  var reader = new_reader()
  expect hear(edit reader, frames[..200]) == []
  reader.declare(watched, :event_driven)
  reader.declare(watched, every_cycle(10 * ms, expected_from: 2300 * ms))
  expect hear_all(edit reader, frames[200..]) == [
    "512: drift from 12000 to 11000 us, 1232-1573",
    "512: lost its period of 11000 us, 2300-2300",
  ]
}

test "an event-driven message that becomes cyclic gets a period and a timer" {
  frames = counted(0x200, times(10 * ms, 2000 * ms, 10 * ms))
  var reader = expecting(:event_driven)
  expect hear(edit reader, frames[..100]) == []
  reader.declare(watched, every_cycle(10 * ms, expected_from: 1000 * ms))
  expect hear(edit reader, frames[100..]) == []
  var longer = copy reader
  expect at_time(edit longer, 2032 * ms) == ["512: timeout by sender, 2000-2030"]
  expect hear_all(edit reader, [], end: 2001 * ms) == []
  expect reader.summaries()[0].period == 10 * ms
}

test "a message that becomes cyclic doesn't learn its period from the burst that it just sent" {
  frames = counted(0x200, times(1 * ms, 100 * ms, 1 * ms) + times(101 * ms, 2000 * ms, 10 * ms))
  var reader = expecting(:event_driven)
  _ = hear(edit reader, frames[..100])
  reader.declare(watched, every_cycle(10 * ms, expected_from: 100 * ms))
  expect hear(edit reader, frames[100..131]) == [] and reader.summaries()[0].period is none
  expect hear(edit reader, frames[131..132]) == [] and reader.summaries()[0].period == 10 * ms
  expect hear_all(edit reader, frames[132..]) == []
}

test "pauses between diagnostic transfers aren't episodes if the message is event-driven" {
  var reader = new_reader()
  expect hear_all(edit reader, stamped(0x7E8, transfers()), end: 20_000 * ms).size == 10

  reader = new_reader()
  reader.declare(Id { number: 0x7E8 }, :event_driven)
  expect hear_all(edit reader, stamped(0x7E8, transfers()), end: 20_000 * ms) == []
  expect reader.summaries()[0].period is none
}

test "an event-driven message's counter still shows a loss" {
  var reader = new_reader(), frames = counted(0x7E8, transfers())
  frames.remove(5)
  reader.declare(Id { number: 0x7E8 }, :event_driven)
  expect hear_all(edit reader, frames, end: 20_000 * ms) == ["2024: 1 lost by sender, 1004-1006"]
}

test "an event-driven message's counter still shows a restart" {
  var reader = expecting(:event_driven)
  frames = counted(0x200, transfers()[..100]) + counted(0x200, transfers()[100..])
  expect hear_all(edit reader, frames) == ["512: restart, 1099-2000"]
}
