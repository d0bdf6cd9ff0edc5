// Healthy senders that sleep and change their modes just as the bench declares.

import bustiming { Cyclic, Declaration, Episode, Percent, Reader, Timeout }
import ./helpers/bench { Overrun, Queued, burst, counter_at, with_overrun, without_counters }
import ./helpers/rig { Rig }

const messages = 6

// The bench declares this at `time`.
data Change { time: Int, number: u32, declaration: Declaration }

// The message has three modes, each of which lasts for `length` and may begin with a sleep. Its
// counter may begin again with each.
fn plan(
  edit rig: Rig,
  number: u32,
  unit: Int,
  length: Int,
  edit changes: List<Change>,
) -> List<Queued> {
  var own = List<Queued>(), cycle_time = 0
  for mode in 0..3 {
    if mode == 0 or rig.rng.below(3) > 0 { cycle_time = unit * (4 + rig.rng.below(12)) / 6 }
    time = mode * length
    awake = time + rig.rng.below(2) * rig.rng.below(length / 10)
    expected_from = awake + rig.rng.below(2) * rig.rng.below(10 * cycle_time)
    start = awake + rig.rng.below(cycle_time)
    var frames = rig.healthy(number, start, cycle_time, length / cycle_time + 3)
    first = if rig.rng.below(2) == 0 { own.size } else { 0 }
    for at, edit each in frames { each.counter = counter_at(first + at) }

    own.append(frames.filter(each => mode == 2 or each.at < time + length))

    timeout = (3 * cycle_time + 1) / 2 + rig.rng.below(2) * rig.rng.below(2 * cycle_time)
    cyclic: Declaration = :cyclic(Cyclic { cycle_time, timeout, expected_from })
    changes.push(Change {
      time,
      number,
      declaration: if rig.rng.below(6) > 0 { cyclic } else { :event_driven },
    })
  }

  if rig.rng.below(2) == 0 { own = without_counters(own) }
  with_overrun(own, Overrun.all[rig.rng.below(3)])
}

type LoadPercent = Int where 5 <= it <= 150

// The wrong cycles of a run, and the timeouts that blame a sender.
fn blame(seed: u64, tolerance: Percent, load: LoadPercent) -> List<Episode> {
  var rig = Rig(seed, tolerance, messages), queued = List<Queued>(), changes = List<Change>()
  unit = (rig.round() - rig.duration(0, 100)) * 100 / load
  end = 900 * unit
  for number in 1..messages {
    queued.append(plan(edit rig, u32(number), unit, end / 3, edit changes))
  }

  for _ in 0..rig.rng.below(24) {
    queued.append(burst(0, rig.rng.below(end), rig.rng.below(6 * unit) / rig.duration(0, 0)))
  }

  changes.sort_by(change => change.time)
  sent = rig.transmit(queued)
  var reader = Reader(rig.settings), made = 0
  for frame in rig.stamp(sent).filter(frame => frame.time <= end) {
    while changes.get(made) is some(change) and change.time <= frame.time {
      reader.declare(rig.id(change.number), change.declaration)
      made += 1
    }

    reader.push(frame)
  }

  reader.finish(end)
  reader.take_episodes().filter(
    episode => episode.finding is :wrong_cycle(_) | :timeout(Timeout { cause: :sender, .. })
  )
}

test "no sender that keeps to the plan has a wrong cycle or is blamed for a timeout" (
  seed: u64,
  tolerance: Percent,
  load: LoadPercent,
) {
  expect blame(seed, tolerance, load) == []
}

test "not if an earlier cycle's period lives on, because the frames wait" {
  (seed, tolerance, load) = each((192, 18, 35), (15_166, 17, 25), (20_465, 16, 34), (4991, 17, 48))
  expect blame(u64(seed), tolerance, load) == []
}

test "or if it then sleeps, and wakes with a new schedule" {
  (seed, tolerance, load) = each((3469, 20, 52), (8662, 13, 49), (16_689, 15, 28), (16_775, 1, 46))
  expect blame(u64(seed), tolerance, load) == []
}
