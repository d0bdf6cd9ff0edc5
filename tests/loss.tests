// Frames that never come, as the counter or the timing shows, and long silences.

import bustiming { Counter, Id, Loss }
import random { Rng }
import ./helpers/bench {
  Counting, Queued, burst, counted_if, counter_at, cyclic, frame_time, healthy, ms, postponed, us,
  with_silence, without, without_counters,
}
import ./helpers/runs { episodes_of, reader_after, story }

test "a counter that wraps around is no loss, whatever its range and however late the frame" {
  (first, last) = each((0, 1), (0, 14), (1, 14), (0, 255), (0xFFFFFF80, 0xFFFFFFFF))
  late = each(0, 3 * ms, 40 * ms)
  var queued = cyclic(5, 0, 10 * ms, 400)
  for at in 0..queued.size {
    value = first + (at + 100 * (last - first)) % (last - first + 1)
    queued[at].counter = Counter { value: u32(value), first: u32(first), last: u32(last) }
  }

  expect queued[100].counter?.value == u32(first)
  expect not story(postponed(queued, 100, 400, late)).any(line => line.contains("lost"))
}

test "missing frames are counted, even across a wrap or for more than a turn of the counter" {
  missing = each(1, 3, 14, 15, 17, 40)
  has_counter = each(true, false)
  queued = without(healthy(), 62, 62 + missing)
  expect story(counted_if(has_counter, queued))
    == ["5: {missing} lost by sender, 610-{620 + 10 * missing}"]
}

test "losing exactly one turn of the counter looks like a stall" {
  expect story(without(healthy(), 62, 78)) == ["5: 1 late by sender, 620-780"]
}

test "a counter shows a loss in a message that has no period" {
  [episode] = episodes_of(without(healthy()[..20], 5, 7)) else panic("not one episode")
  expect episode.finding == :loss(Loss { cause: :sender, missing: 2, is_counted: true })
}

test "a counter that skips with no gap in time shows a loss" {
  var queued = without(healthy(), 50, 51)
  expect story(postponed(queued, 50, 199, -10 * ms)) == ["5: 1 lost by sender, 490-500"]
}

test "a frame that's repeated, or whose counter is stuck, is no loss" {
  expect story(healthy() + [healthy()[50]]) == []
  expect story(healthy().map(each => Queued { ..each, counter: counter_at(3) })) == []
}

test "an early frame with no counter is no loss" {
  expect story(without_counters(postponed(healthy(), 50, 51, -3 * ms))) == []
}

test "a frame can be late after a loss" {
  expect story(without(postponed(healthy(), 52, 53, 3 * ms), 50, 52))
    == ["5: 2 lost by sender, 490-523", "5: 1 late by sender, 520-523"]
}

test "frames that are replaced while they wait for the wire are lost to congestion" {
  queued = without(healthy(), 50, 53) + burst(1, 499 * ms, 137)
  expect story(queued) == ["5: 3 lost by congestion, 490-530"]
  expect episodes_of(queued)[0].traffic.shares[0].id == Id { number: 1 }
}

test "frames that are dropped while an older one waits are lost to congestion" {
  queued = without(healthy(), 51, 54) + burst(1, 499 * ms, 150)
  expect story(queued) == ["5: 1 late by congestion, 500-533", "5: 3 lost by congestion, 510-540"]
}

test "traffic that's less urgent, or has a gap, doesn't explain a loss" {
  traffic = each(burst(9, 499 * ms, 137), burst(1, 499 * ms, 60) + burst(1, 515 * ms, 67))
  expect story(without(healthy(), 50, 53) + traffic) == ["5: 3 lost by sender, 490-530"]
}

test "a message that falls silent is lost until the end of the run" {
  other = cyclic(9, 5 * ms, 10 * ms, 200)
  expect story(healthy()[..100] + other) == ["5: 99 lost by sender, 990-1995"]
  expect story(healthy()[..199] + other) == []
  expect story(healthy()[..20] + other) == []
}

test "a message that's unevenly late and then falls silent is lost until the end of the run" {
  var struggling = cyclic(5, 0, 10 * ms, 100)
  for at in 80..100 { struggling[at].at += (3 + at * at % 5) * ms }
  expect story(struggling + cyclic(9, 0, 10 * ms, 200)) == ["5: 98 lost by sender, 994-1990"]
}

test "a silence is reported even if the message comes back with another period" {
  (back, line) = each((3000, "5: 200 lost by sender, 990-3000"), (3004, "5: restart, 990-3004"))
  queued = without_counters(healthy()[..100] + cyclic(5, back * ms, 20 * ms, 100))
  expect story(queued) == [line, "5: drift from 10000 to 20000 us, {back}-{back + 620}"]
}

test "a message that's kept off the wire to the end is lost to congestion" {
  expect story(healthy()[..100] + burst(1, 999 * ms, 200)) == ["5: 4 lost by congestion, 990-1045"]
}

test "a frame that's dropped just before the older one gets the wire is lost to congestion" {
  // The burst ends 4 us after the frame at 510 ms is queued, which is less than its stuff bits.
  queued = without(healthy(), 51, 52) + burst(1, 510_004 * us - 48 * frame_time, 48)
  expect story(queued) == ["5: 1 late by congestion, 500-510", "5: 1 lost by congestion, 510-520"]
}

test "congestion explains a loss before a period has been learned, and it's no restart" {
  missing = each(1, 3, 10, 12)
  from = each(5, 6)  // The newer frames replace the one at 50 ms, or are dropped.
  traffic = burst(1, 49 * ms, (missing * 10 + 3) * ms / frame_time)
  [episode] = episodes_of(without(healthy()[..25], from, from + missing) + traffic)
    else panic("not one episode")
  expect episode.finding == :loss(Loss { cause: :congestion, missing, is_counted: true })
}

test "congestion that was too short doesn't explain a loss before a period has been learned" {
  expect story(without(healthy()[..25], 6, 9) + burst(1, 49 * ms, 60))
    == ["5: 3 lost by sender, 62-90"]
}

test "a message that's still being sent when the run ends hasn't fallen silent" {
  expect story(postponed(healthy(), 197, 200, 100 * ms)) == ["5: 1 late by sender, 1970-2070"]
  expect story(without_counters(without(healthy(), 190, 197))) == ["5: 7 lost by sender, 1890-1970"]
}

test "frames aren't called lost between two that are a period apart" {
  queued = without_counters(without(healthy(), 28, 31))
  expect story(queued) == []
}

type Manner = steady | uneven | irregular | retimed
type Frames = Int where 0 <= it <= 120
data Spell { manner: Manner, frames: Frames }

type Periods = Int where 100 <= it <= 1000

// The times of the spell's frames. The first is due at `start`, and no gap is over 30 ms.
fn times_of(spell: Spell, start: Int, edit rng: Rng) -> List<Int> {
  period = if spell.manner is :retimed { 3 * ms + rng.below(27 * ms) } else { 10 * ms }
  var times = List<Int>(), due = start
  for _ in 0..spell.frames {
    times.push(due + if spell.manner is :uneven { rng.below(8 * ms) } else { 0 })
    due += if spell.manner is :irregular { 1 * ms + rng.below(29 * ms) } else { period }
  }

  times
}

test "a long silence is reported once, whatever comes before and after it" (
  before: Spell,
  after: Spell,
  counting: Counting,
  periods: Periods,
  seed: u64,
) {
  var rng = random.new(seed)
  earlier = healthy().map(each => each.at) + times_of(before, 2000 * ms, edit rng)
  stop = earlier[earlier.size - 1]
  back = stop + periods * 10 * ms + rng.below(10 * ms)
  later = times_of(after, back, edit rng)
  queued = with_silence(5, earlier + later, earlier.size, periods, counting)
  if reader_after(queued[..earlier.size]).summaries()[0].period is none { return }

  var reader = reader_after(queued)
  reader.finish((later.last() else back) + 1 * ms)
  reports = reader.take_episodes().count(episode => {
    episode.finding is :loss(_) | :restart(_)
      and episode.from < stop + 1 * ms
      and episode.to > back - 1 * ms
  })

  expect reports == 1
}

// The frame at `position` and all that follow it come `periods` later.
type Position = Int where 1 <= it < 80
type Skipped = Int where 1 <= it <= 40
data Gap { position: Position, periods: Skipped }
type Gaps = List<Gap> where it.size <= 3

test "a loss counts only the empty periods between its two times, wherever they are in a run" (
  gaps: Gaps,
  has_counter: Bool,
) {
  var queued = cyclic(5, 0, 10 * ms, 80)
  for gap in gaps {
    queued = postponed(queued, gap.position, 80, gap.periods * 10 * ms)
  }

  for episode in episodes_of(counted_if(has_counter, queued)) {
    if episode.finding is not :loss(_) { continue }
    inside =
      queued.map(each => each.at).filter(time => episode.from - 1 * ms < time < episode.to + 1 * ms)
    empty = (inside[inside.size - 1] - inside[0]) / (10 * ms) + 1 - inside.size
    expect not has_counter and episode.frames == empty
  }
}
