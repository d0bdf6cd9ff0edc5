// Healthy senders are never blamed, whatever the settings are.

import bustiming { Frame, Id, Percent, Reader, Settings }
import ./helpers/bench {
  Queued, burst, counted_if, cyclic, frame_time, healthy, ms, us, without, without_counters,
}
import ./helpers/rig { Rig }
import ./helpers/runs { defaults, new_reader, run_to_end, story }
import ./helpers/timestamps { stamped }

// A lone message whose frames have these timestamps has to get a period, and no episode.
fn expect_faultless(settings: Settings, stamps: [Int]) {
  var reader = Reader(settings)
  expect run_to_end(edit reader, stamped(5, stamps)) == []
  expect reader.summaries()[0].period is not none
}

test "stuff bits don't make a sender late" {
  tolerance_percent = each(1, 2)
  (usual, odd) = each((0, 16), (0, 24), (24, 0))
  stamps = List.filled_by(200, at => at * ms + 2 * us * (111 + if at == 100 { odd } else { usual }))
  expect_faultless(Settings { ..defaults, tolerance_percent }, stamps)
}

test "timestamps that are rounded to a millisecond don't make a sender late, or make it drift" {
  period = each(4999, 5001, 5020, 9990, 10_001, 10_030, 10_500) * us
  tolerance_percent = each(1, 10)
  settings = Settings { ..defaults, timestamp_error: 1 * ms, tolerance_percent, drift_ppm: 0 }
  expect_faultless(settings, List.filled_by(1200, at => at * period / ms * ms))
}

test "a message may be stuck behind a frame that's still on the wire when the run ends" {
  (wait, episodes) = each((1400, 0), (3000, 1))
  var reader = new_reader()
  for at in 1..=100 {
    reader.push(Frame { time: at * 500 * us, id: Id { number: 5 }, length: 0 })
  }

  // An extended frame of 64 bytes can take 1,472 us.
  reader.finish(50 * ms + wait * us)
  expect reader.take_episodes().size == episodes
}

test "a sender isn't blamed for the error that its schedule gathers during a long flood" {
  has_counter = each(true, false)

  // Its first frames are up to 80 us late, so its period is measured 2 us long.
  var queued = without(cyclic(5, 0, 10 * ms, 1100), 41, 1041)
  for at in 0..=40 { queued[at].at += at * 2 * us }
  flood = without_counters(cyclic(1, 399 * ms, frame_time, 10_005 * ms / frame_time))
  expect story(flood + counted_if(has_counter, queued))
    == ["5: 1 late by congestion, 400-10404", "5: 1000 lost by congestion, 410-10410"]
}

test "a controller that drops a whole turn of its counter while it waits hasn't restarted" {
  queued = without(without(healthy(), 117, 125), 101, 116)
  traffic = burst(1, 999 * ms, 690) + burst(1, 1_157_800 * us, 390)
  expect story(queued + traffic).all(line => line.contains("by congestion"))
}

test "jitter isn't drift, though the few frames that find the wire idle may happen to line up" {
  jitter = [0, 120, 240, 360, 480, 600, 0, 900]
  var queued = healthy()
  for at in 0..32 {
    if at % 4 == 0 {
      queued[at].at += jitter[at / 4] * us
    } else {
      queued.append(burst(1, at * 10 * ms - 100 * us, 12))
    }
  }

  expect story(queued).filter(line => line.starts_with("5:")) == []
}

type Messages = Int where 1 <= it <= 6
type LoadPercent = Int where 5 <= it <= 99

fn expect_no_blame(
  seed: u64,
  tolerance: Percent,
  messages: Messages,
  load: LoadPercent,
  is_in_step: Bool,
  has_jitter: Bool,
) {
  var rig = Rig(seed, tolerance, 1 + messages), queued = List<Queued>()
  period = (rig.round() - rig.duration(0, 100)) * 100 / load
  jitter = if has_jitter { period * tolerance / 200 } else { 0 }
  for number in 1..=messages {
    start = if is_in_step { 0 } else { rig.rng.below(period) }
    queued.append(rig.healthy(u32(number), start, period, 220))
  }

  for edit each in queued { each.at += rig.rng.below(jitter + 1) }
  queued.append(burst(0, rig.rng.below(150 * period), rig.rng.below(12)))
  sent = rig.transmit(queued).filter(each => each.ended < 210 * period)
  for episode in rig.episodes_of(sent) {
    expect match episode.finding {
      :delay(delay) => delay.cause is :congestion
      :loss(loss) => loss.cause is :congestion and episode.to >= sent[sent.size - 1].ended
      :timeout(timeout) => timeout.cause is :congestion
      :restart(_) | :drift(_) | :irregular(_) | :wrong_cycle(_) => false
    }
  }
}

test "no frame is refused and no sender is blamed, on any healthy bench" (
  seed: u64,
  tolerance: Percent,
  messages: Messages,
  load: LoadPercent,
  is_in_step: Bool,
  has_jitter: Bool,
) {
  expect_no_blame(seed, tolerance, messages, load, is_in_step, has_jitter)
}

test "a healthy message keeps a rough period if it waits just too long to be learned afresh" {
  expect_no_blame(7, 1, 6, 60, is_in_step: true, has_jitter: false)
}

test "or if its waits are short, but long beside a tight tolerance" {
  expect_no_blame(1011, 2, 3, 46, is_in_step: each(true, false), has_jitter: each(true, false))
}

test "or if the run ends just before it would have been learned afresh" {
  expect_no_blame(412_862, 22, 5, 77, is_in_step: false, has_jitter: false)
}
