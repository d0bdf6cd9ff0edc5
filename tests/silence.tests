// A message that has a period can't be silent for long unnoticed, whatever else it does.

import random { Rng }
import ./helpers/bench { Counting, counted_if, cyclic, healthy, ms, postponed, with_silence }
import ./helpers/runs { episodes_of, reader_after }

type Manner = steady | uneven | irregular | retimed
type Frames = Int where 0 <= it <= 120
data Spell { manner: Manner, frames: Frames }

type Periods = Int where 100 <= it <= 1000

// The times of the spell's frames. The first is due at `start`, and no gap is over 30 ms.
fn times_of(spell: Spell, start: Int, edit rng: Rng) -> List<Int> {
  period = if spell.manner is :retimed { 3 * ms + rng.below(27 * ms) } else { 10 * ms }
  var times = List<Int>(), due = start
  for _ in 0..spell.frames {
    times.push(due + if spell.manner is :uneven { rng.below(8 * ms) } else { 0 })
    due += if spell.manner is :irregular { 1 * ms + rng.below(29 * ms) } else { period }
  }

  times
}

test "a long silence is reported once, whatever comes before and after it" (
  before: Spell,
  after: Spell,
  counting: Counting,
  periods: Periods,
  seed: u64,
) {
  var rng = random.new(seed)
  earlier = healthy().map(each => each.at) + times_of(before, 2000 * ms, edit rng)
  stop = earlier[earlier.size - 1]
  back = stop + periods * 10 * ms + rng.below(10 * ms)
  later = times_of(after, back, edit rng)
  queued = with_silence(5, earlier + later, earlier.size, periods, counting)
  if reader_after(queued[..earlier.size]).summaries()[0].period is none { return }

  var reader = reader_after(queued)
  reader.finish((later.last() else back) + 1 * ms)
  reports = reader.take_episodes().count(episode => {
    episode.finding is :loss(_) | :restart(_)
      and episode.from < stop + 1 * ms
      and episode.to > back - 1 * ms
  })

  expect reports == 1
}

// The frame at `position` and all that follow it come `periods` later.
type Position = Int where 1 <= it < 80
type Skipped = Int where 1 <= it <= 40
data Gap { position: Position, periods: Skipped }
type Gaps = List<Gap> where it.size <= 3

test "a loss counts only the empty periods between its two times, wherever they are in a run" (
  gaps: Gaps,
  has_counter: Bool,
) {
  var queued = cyclic(5, 0, 10 * ms, 80)
  for gap in gaps {
    queued = postponed(queued, gap.position, 80, gap.periods * 10 * ms)
  }

  for episode in episodes_of(counted_if(has_counter, queued)) {
    if episode.finding is not :loss(_) { continue }
    inside =
      queued.map(each => each.at).filter(time => episode.from - 1 * ms < time < episode.to + 1 * ms)
    empty = (inside[inside.size - 1] - inside[0]) / (10 * ms) + 1 - inside.size
    expect not has_counter and episode.frames == empty
  }
}
