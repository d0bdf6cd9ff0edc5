// With no counter, nothing shows the frames that a controller drops while it waits for the wire.

import bustiming { Episode, Percent, Settings }
import random { Rng }
import ./bench {
  Overrun, Queued, burst, cyclic, frame_time, ms, transmit, us, with_overrun, without_counters,
}
import ./rig { finished_reader }

const defaults = bustiming.default_settings(500_000)

// Message 200 (hex) is queued every 10 ms, and drops a new frame while its last is still waiting.
fn dropper(start: Int, frames: Size) -> List<Queued> {
  with_overrun(without_counters(cyclic(0x200, start, 10 * ms, frames)), :drops)
}

// Fifty more urgent messages are all queued every 25 ms.
fn crowd(rounds: Size) -> List<Queued> {
  List.filled_by(50, at => cyclic(u32(0x100 + at), 0, 25 * ms, rounds)).flat_map(all => all)
}

fn is_congestion(episode: Episode) -> Bool {
  match episode.finding {
    :delay(delay) => delay.cause is :congestion
    :loss(loss) => loss.cause is :congestion
    else => false
  }
}

test "a healthy sender that drops frames on a half-empty wire isn't blamed" {
  duration = each(222 * us, 270 * us)  // With the fewest stuff bits, and the most.
  has_counter = each(false, true)
  own = if has_counter {
    with_overrun(cyclic(0x200, 1 * ms, 10 * ms, 1000), :drops)
  } else {
    dropper(1 * ms, 1000)
  }

  var reader = finished_reader(defaults, transmit(own + crowd(400), duration))
  expect reader.take_episodes().count(episode => not is_congestion(episode)) == 0
  if has_counter { expect reader.summaries().last()?.period == 10 * ms }
}

// For a second or so, urgent frames come in regular bursts that fill part of the wire.
fn any_spell(from: Int, to: Int, edit rng: Rng) -> List<Queued> {
  every_ms = if rng.below(2) == 0 { 10 } else { 5 + 5 * rng.below(8) }
  frames = every_ms * ms * (10 + rng.below(66)) / 100 / frame_time
  var queued = List<Queued>(), at = from + rng.below(every_ms * ms)
  while at < to {
    queued.append(burst(1, at, frames))
    at += every_ms * ms
  }

  queued
}

test "no healthy sender is blamed, whatever it drops and however the bursts around it change" (
  seed: u64,
  tolerance_percent: Percent,
  has_jitter: Bool,
) {
  var rng = random.new(seed), traffic = List<Queued>(), end = 0
  for _ in 0..1 + rng.below(4) {
    from = end
    end += 100 * ms + rng.below(1400 * ms)
    traffic.append(any_spell(from, end, edit rng))
  }

  var own = dropper(rng.below(10 * ms), end / (10 * ms) + rng.below(150))
  if has_jitter {
    for edit each in own { each.at += rng.below(tolerance_percent * 50 * us) }
  }

  last = own[own.size - 1].at
  for overrun in Overrun.all {
    frames = transmit(traffic + with_overrun(own, overrun)).filter(frame => frame.time <= last)
    var reader = finished_reader(Settings { ..defaults, tolerance_percent }, frames)
    for episode in reader.take_episodes() {
      // A period that was learned wrong may be given up, which names no cause.
      expect episode.id.number != 0x200
        or is_congestion(episode)
        or episode.finding is :irregular(_)
    }
  }
}
