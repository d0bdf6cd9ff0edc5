// Each setting takes effect, and faults are found and fairly blamed whatever the settings are.

import bustiming { Episode, Percent, Settings }
import ./helpers/bench { Sent, burst, cyclic, healthy, ms, postponed, us, without }
import ./helpers/rig { Rig }
import ./helpers/runs { defaults, episodes_of }

test "the tolerance and the timestamps' error decide how late a frame may be" {
  tolerance_percent = each(1, 2, 25)
  timestamp_error = each(0, 1 * ms)
  settings = Settings { ..defaults, tolerance_percent, timestamp_error }
  allowed = tolerance_percent * 100 * us + timestamp_error + 48 * us
  expect episodes_of(postponed(healthy(), 150, 151, allowed), settings).size == 0
  expect episodes_of(postponed(healthy(), 150, 151, allowed + 20 * us), settings).size == 1
}

test "rough timestamps don't make congestion out of an idle wire" {
  slot = each(10, 100)  // Before and after the period has been learned.
  queued =
    without(postponed(cyclic(5, 0, 2 * ms, 200), slot, slot + 1, 700 * us), slot + 1, slot + 2)
  settings = Settings { ..defaults, timestamp_error: 1 * ms, tolerance_percent: 25 }
  [episode] = episodes_of(queued, settings) else panic("not one episode")
  expect episode.finding is :loss(loss) and loss.cause is :sender
}

test "the drift limit decides how much a period may change" {
  (drift_ppm, small, large) = each((500, 4, 9), (20_000, 190, 210), (200_000, 1900, 2100))
  direction = each(1, -1)
  (change, drifts) = each((small, 0), (large, 1))
  queued = cyclic(5, 0, 10 * ms, 208) + cyclic(5, 2080 * ms, 10 * ms + direction * change * us, 400)
  episodes = episodes_of(queued, Settings { ..defaults, drift_ppm })
  expect episodes.count(episode => episode.finding is :drift(_)) == drifts

  // A change that's within the limit still makes frames late if each slips by more than the
  // tolerance.
  expect (episodes.size > drifts) == (drifts == 0 and direction * change > 1000)
}

test "a short history cuts an episode's traffic short, and changes nothing else" {
  history_frames = each(0, 1, 2, 10, 14)
  queued = healthy() + burst(1, 499 * ms, 17)
  [whole] = episodes_of(queued) else panic("not one episode")
  [cut] = episodes_of(queued, Settings { ..defaults, history_frames }) else panic("not one episode")
  expect Episode { ..cut, traffic: whole.traffic } == whole

  // The late frame waited for 13 others, and takes up a place in the history itself.
  expect cut.traffic.is_partial == (history_frames < 14)
  expect cut.traffic.shares.sum(share => share.frames) == max(history_frames - 1, 0)
}

type Fault = stall | loss | restart | drift | congestion

test "each fault is found once, with any settings and any kind of frame" (
  seed: u64,
  tolerance: Percent,
  fault: Fault,
) {
  var rig = Rig(seed, tolerance, 3)
  period = 20 * (rig.round() + rig.settings.timestamp_error)
  steady = cyclic(1, 0, period, 240)
  faulty = match fault {
    :stall => postponed(steady, 100, 103, period * 4 / 10)
    :loss => without(steady, 100, 103)
    :restart => steady[..100] + cyclic(1, 105 * period + period / 3, period, 135)
    :drift => steady[..96] + cyclic(1, 96 * period, period * 105 / 100, 138)
    :congestion =>
      steady + burst(0, 100 * period - 1, (period * 4 / 10).ceil_div(rig.duration(0, 0)))
  }

  // Its clock can slide by a quarter of a period, which mustn't bring it up against the other's.
  bystander = rig.healthy(2, period * 2 / 3, period, 240)
  sent = rig.transmit(faulty + bystander)
  found = rig.episodes_of(sent)
  expect found.count(episode => episode.id == rig.id(1) and is_report_of(fault, episode)) == 1
  expect found.count(episode => not is_delay_by_congestion(episode))
    == Int(fault is not :congestion)
}

fn is_delay_by_congestion(episode: Episode) -> Bool {
  episode.finding is :delay(delay) and delay.cause is :congestion
}

fn is_report_of(fault: Fault, episode: Episode) -> Bool {
  match (fault, episode.finding) {
    (:stall, :delay(delay)) => delay.cause is :sender and episode.frames == 3
    (:loss, :loss(loss)) => loss.cause is :sender and episode.frames == 3
    (:restart, :restart(_)) | (:drift, :drift(_)) => true
    (:congestion, :delay(delay)) => delay.cause is :congestion and episode.frames == 1
    else => false
  }
}

test "each frame that a delay counts is blamed for what really happened to it" (
  seed: u64,
  tolerance: Percent,
) {
  var rig = Rig(seed, tolerance, 3)
  period = 8 * (rig.round() + rig.settings.timestamp_error)
  var queued = cyclic(1, 0, period, 160)
  for slot in 100..112 {
    if rig.rng.below(2) == 0 { queued[slot].at += rig.rng.below(period * 6 / 10) }
    number = u32(if rig.rng.below(4) == 0 { 2 } else { 0 })
    at = slot * period + rig.rng.below(period / 2) - period / 4
    queued.append(burst(number, at, rig.rng.below(period * 7 / 10) / rig.duration(number, 100)))
  }

  sent = rig.transmit(queued)
  blur = max(rig.blur(0), max(rig.blur(1), rig.blur(2)))
  for episode in rig.episodes_of(sent) {
    :delay(delay) = episode.finding else panic("only delays were planted")
    expect episode.id == rig.id(1)
    first = (episode.from + period / 2) / period
    for slot in first..first + episode.frames {
      deadline = slot * period + period / 100 * tolerance
      at = sent.find_where(each => each.queued == queued[slot]) else panic("not sent")
      if delay.cause is :sender {
        expect queued[slot].at > deadline and held_since(sent, at, 0) > deadline
      } else {
        // The schedule can be out by two blurs, and the traffic's start by one.
        expect sent[at].started > deadline - 2 * blur
        expect held_since(sent, at, blur + rig.settings.timestamp_error) <= deadline + 3 * blur
      }
    }
  }
}

// Since when the wire was held against the frame at `at`, with no gap that's longer than `gap`.
fn held_since(sent: [Sent], at: Size, gap: Int) -> Int {
  var first = at
  while first > 0
      and sent[first].queued.number <= sent[at].queued.number
      and sent[first].started - sent[first - 1].ended <= gap {
    first -= 1
  }

  sent[first].started
}

test "a message that's sent at random is never called late, with any settings" (
  seed: u64,
  tolerance: Percent,
) {
  var rig = Rig(seed, tolerance, 2)
  mean = (rig.round() + rig.settings.timestamp_error) * (3 + rig.rng.below(20))
  var queued = rig.healthy(1, 0, mean, 400)
  for at in 1..queued.size {
    queued[at].at = queued[at - 1].at + mean / 5 + rig.rng.below(mean * 8 / 5)
  }

  other = rig.healthy(0, 0, mean, 400)
  sent = rig.transmit(queued + other)
  expect not rig.episodes_of(sent)
    .any(episode => episode.id == rig.id(1) and episode.finding is :delay(_))
}
