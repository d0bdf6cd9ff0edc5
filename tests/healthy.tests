// Healthy senders are never blamed, whatever the settings are, and however they sleep and change
// their modes by plan.

import bustiming { Cyclic, Declaration, Episode, Frame, Id, Percent, Reader, Settings, Timeout }
import ./helpers/bench {
  Overrun, Queued, burst, counted_if, counter_at, cyclic, frame_time, healthy, ms, us, with_overrun,
  without, without_counters,
}
import ./helpers/rig { Rig }
import ./helpers/runs { defaults, new_reader, run_to_end, story }
import ./helpers/timestamps { stamped }

// A lone message whose frames have these timestamps has to get a period, and no episode.
fn expect_faultless(settings: Settings, stamps: [Int]) {
  var reader = Reader(settings)
  expect run_to_end(edit reader, stamped(5, stamps)) == []
  expect reader.summaries()[0].period is not none
}

test "stuff bits don't make a sender late" {
  tolerance_percent = each(1, 2)
  (usual, odd) = each((0, 16), (0, 24), (24, 0))
  stamps = List.filled_by(200, at => at * ms + 2 * us * (111 + if at == 100 { odd } else { usual }))
  expect_faultless(Settings { ..defaults, tolerance_percent }, stamps)
}

test "timestamps that are rounded to a millisecond don't make a sender late, or make it drift" {
  period = each(4999, 5001, 5020, 9990, 10_001, 10_030, 10_500) * us
  tolerance_percent = each(1, 10)
  settings = Settings { ..defaults, timestamp_error: 1 * ms, tolerance_percent, drift_ppm: 0 }
  expect_faultless(settings, List.filled_by(1200, at => at * period / ms * ms))
}

test "a message may be stuck behind a frame that's still on the wire when the run ends" {
  (wait, episodes) = each((1400, 0), (3000, 1))
  var reader = new_reader()
  for at in 1..=100 {
    reader.push(Frame { time: at * 500 * us, id: Id { number: 5 }, length: 0 })
  }

  // An extended frame of 64 bytes can take 1,472 us.
  reader.finish(50 * ms + wait * us)
  expect reader.take_episodes().size == episodes
}

test "a sender isn't blamed for the error that its schedule gathers during a long flood" {
  has_counter = each(true, false)

  // Its first frames are up to 80 us late, so its period is measured 2 us long.
  var queued = without(cyclic(5, 0, 10 * ms, 1100), 41, 1041)
  for at in 0..=40 { queued[at].at += at * 2 * us }
  flood = without_counters(cyclic(1, 399 * ms, frame_time, 10_005 * ms / frame_time))
  expect story(flood + counted_if(has_counter, queued))
    == ["5: 1 late by congestion, 400-10404", "5: 1000 lost by congestion, 410-10410"]
}

test "a controller that drops a whole turn of its counter while it waits hasn't restarted" {
  queued = without(without(healthy(), 117, 125), 101, 116)
  traffic = burst(1, 999 * ms, 690) + burst(1, 1_157_800 * us, 390)
  expect story(queued + traffic).all(line => line.contains("by congestion"))
}

test "jitter isn't drift, though the few frames that find the wire idle may happen to line up" {
  jitter = [0, 120, 240, 360, 480, 600, 0, 900]
  var queued = healthy()
  for at in 0..32 {
    if at % 4 == 0 {
      queued[at].at += jitter[at / 4] * us
    } else {
      queued.append(burst(1, at * 10 * ms - 100 * us, 12))
    }
  }

  expect story(queued).filter(line => line.starts_with("5:")) == []
}

type Messages = Int where 1 <= it <= 6
type LoadPercent = Int where 5 <= it <= 99

fn expect_no_blame(
  seed: u64,
  tolerance: Percent,
  messages: Messages,
  load: LoadPercent,
  is_in_step: Bool,
  has_jitter: Bool,
) {
  var rig = Rig(seed, tolerance, 1 + messages), queued = List<Queued>()
  period = (rig.round() - rig.duration(0, 100)) * 100 / load
  jitter = if has_jitter { period * tolerance / 200 } else { 0 }
  for number in 1..=messages {
    start = if is_in_step { 0 } else { rig.rng.below(period) }
    queued.append(rig.healthy(u32(number), start, period, 220))
  }

  for edit each in queued { each.at += rig.rng.below(jitter + 1) }
  queued.append(burst(0, rig.rng.below(150 * period), rig.rng.below(12)))
  sent = rig.transmit(queued).filter(each => each.ended < 210 * period)
  for episode in rig.episodes_of(sent) {
    expect match episode.finding {
      :delay(delay) => delay.cause is :congestion
      :loss(loss) => loss.cause is :congestion and episode.to >= sent[sent.size - 1].ended
      :timeout(timeout) => timeout.cause is :congestion
      :restart(_) | :drift(_) | :irregular(_) | :wrong_cycle(_) => false
    }
  }
}

test "no frame is refused and no sender is blamed, on any healthy bench" (
  seed: u64,
  tolerance: Percent,
  messages: Messages,
  load: LoadPercent,
  is_in_step: Bool,
  has_jitter: Bool,
) {
  expect_no_blame(seed, tolerance, messages, load, is_in_step, has_jitter)
}

test "a healthy message keeps a rough period if it waits just too long to be learned afresh" {
  expect_no_blame(7, 1, 6, 60, is_in_step: true, has_jitter: false)
}

test "a healthy message keeps its period if its waits are short, but long beside the tolerance" {
  expect_no_blame(1011, 2, 3, 46, is_in_step: each(true, false), has_jitter: each(true, false))
}

test "a healthy message keeps its period if the run ends just before it would be learned afresh" {
  expect_no_blame(412_862, 22, 5, 77, is_in_step: false, has_jitter: false)
}

const planned_messages = 6

// The bench declares this at `time`.
data Change { time: Int, number: u32, declaration: Declaration }

// The message has three modes, each of which lasts for `length` and may begin with a sleep. Its
// counter may begin again with each.
fn plan(
  edit rig: Rig,
  number: u32,
  unit: Int,
  length: Int,
  edit changes: List<Change>,
) -> List<Queued> {
  var own = List<Queued>(), cycle_time = 0
  for mode in 0..3 {
    if mode == 0 or rig.rng.below(3) > 0 { cycle_time = unit * (4 + rig.rng.below(12)) / 6 }
    time = mode * length
    awake = time + rig.rng.below(2) * rig.rng.below(length / 10)
    expected_from = awake + rig.rng.below(2) * rig.rng.below(10 * cycle_time)
    start = awake + rig.rng.below(cycle_time)
    var frames = rig.healthy(number, start, cycle_time, length / cycle_time + 3)
    first = if rig.rng.below(2) == 0 { own.size } else { 0 }
    for at, edit each in frames { each.counter = counter_at(first + at) }

    own.append(frames.filter(each => mode == 2 or each.at < time + length))

    timeout = (3 * cycle_time + 1) / 2 + rig.rng.below(2) * rig.rng.below(2 * cycle_time)
    cyclic: Declaration = :cyclic(Cyclic { cycle_time, timeout, expected_from })
    changes.push(Change {
      time,
      number,
      declaration: if rig.rng.below(6) > 0 { cyclic } else { :event_driven },
    })
  }

  if rig.rng.below(2) == 0 { own = without_counters(own) }
  with_overrun(own, Overrun.all[rig.rng.below(3)])
}

type OverloadPercent = Int where 5 <= it <= 150

// The wrong cycles of a run, and the timeouts that blame a sender.
fn blame_in_plan(seed: u64, tolerance: Percent, load: OverloadPercent) -> List<Episode> {
  var rig = Rig(seed, tolerance, planned_messages)
  var queued = List<Queued>()
  var changes = List<Change>()
  unit = (rig.round() - rig.duration(0, 100)) * 100 / load
  end = 900 * unit
  for number in 1..planned_messages {
    queued.append(plan(edit rig, u32(number), unit, end / 3, edit changes))
  }

  for _ in 0..rig.rng.below(24) {
    queued.append(burst(0, rig.rng.below(end), rig.rng.below(6 * unit) / rig.duration(0, 0)))
  }

  changes.sort_by(change => change.time)
  sent = rig.transmit(queued)
  var reader = Reader(rig.settings), made = 0
  for frame in rig.stamp(sent).filter(frame => frame.time <= end) {
    while changes.get(made) is some(change) and change.time <= frame.time {
      reader.declare(rig.id(change.number), change.declaration)
      made += 1
    }

    reader.push(frame)
  }

  reader.finish(end)
  reader.take_episodes().filter(
    episode => episode.finding is :wrong_cycle(_) | :timeout(Timeout { cause: :sender, .. })
  )
}

test "no sender that keeps to the plan has a wrong cycle or is blamed for a timeout" (
  seed: u64,
  tolerance: Percent,
  load: OverloadPercent,
) {
  expect blame_in_plan(seed, tolerance, load) == []
}

test "a sender that keeps to the plan isn't blamed if waits keep an earlier period alive" {
  (seed, tolerance, load) = each((192, 18, 35), (15_166, 17, 25), (20_465, 16, 34), (4991, 17, 48))
  expect blame_in_plan(u64(seed), tolerance, load) == []
}

test "a sender that keeps to the plan isn't blamed if it sleeps while an earlier period lives on" {
  (seed, tolerance, load) = each((3469, 20, 52), (8662, 13, 49), (16_689, 15, 28), (16_775, 1, 46))
  expect blame_in_plan(u64(seed), tolerance, load) == []
}
