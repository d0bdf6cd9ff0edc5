// The benefit of the doubt. With no counter, nothing shows the frames that a controller drops while
// it waits for the wire.

import bustiming { Episode, Percent, Reader, Settings }
import random { Rng }
import ./helpers/bench {
  Overrun, Queued, burst, crowd, cyclic, dropper, frame_time, ms, postponed, transmit, us,
  with_overrun, without, without_counters,
}
import ./helpers/runs { defaults, every_cycle, new_reader, run_to_end, story }
import ./helpers/timestamps { watched }

fn blames_congestion(episode: Episode) -> Bool {
  match episode.finding {
    :delay(delay) => delay.cause is :congestion
    :loss(loss) => loss.cause is :congestion
    :timeout(timeout) => timeout.cause is :congestion
    else => false
  }
}

test "a healthy sender that drops frames on a half-empty wire isn't blamed" {
  duration = each(222 * us, 270 * us)  // With the fewest stuff bits, and the most.
  has_counter = each(false, true)
  own = if has_counter {
    with_overrun(cyclic(0x200, 1 * ms, 10 * ms, 1000), :drops)
  } else {
    dropper(1 * ms, 1000)
  }

  var reader = new_reader()
  episodes = run_to_end(edit reader, transmit(own + crowd(400), duration))
  expect episodes.count(episode => not blames_congestion(episode)) == 0
  if has_counter { expect reader.summaries().last()?.period == 10 * ms }
}

// What's said of message 200, apart from what's blamed on congestion.
fn blame(queued: [Queued]) -> List<Text> {
  story(queued).filter(line => line.starts_with("512:") and not line.contains("by congestion"))
}

// The frame at 1,000 ms waits until 1,091, and the last to have that among its 32 is due at 1,400.
fn flood() -> List<Queued> { burst(0x10, 999 * ms, 400) }

test "a late frame is blamed on its sender once the long waits are over" {
  expect blame(postponed(dropper(0, 400), 300, 301, 3 * ms) + flood())
    == ["512: 1 late by sender, 3000-3003"]
}

test "a late frame is blamed on a sender that only ever waits briefly" {
  ahead = [0x100, 0x101, 0x102].flat_map(number => cyclic(u32(number), 0, 10 * ms, 400))
  expect story(postponed(dropper(0, 400), 300, 301, 3 * ms) + ahead)
    == ["512: 1 late by sender, 3000-3003"]
}

// The frame at `slot` is 3 ms late, and the one before it waits for as long.
fn masked(queued: [Queued], slot: Size) -> List<Queued> {
  postponed(queued, slot, slot + 1, 3 * ms) + burst(1, (slot - 1) * 10 * ms - 1, 13)
}

test "the benefit hides a frame that's no later than the last one waited, for 32 frames" {
  expect blame(masked(dropper(0, 400), 141) + flood()) == []
  expect blame(masked(dropper(0, 400), 142) + flood()) == ["512: 1 late by sender, 1420-1423"]
}

test "the benefit takes a wait of half a period, and no counter" {
  late: List<Text> = ["512: 1 late by sender, 1200-1203"]
  expect blame(masked(dropper(0, 400), 120) + burst(0x10, 1000 * ms - 1, 22)) == []
  expect blame(masked(dropper(0, 400), 120) + burst(0x10, 1000 * ms - 1, 21)) == late
  expect blame(masked(with_overrun(cyclic(0x200, 0, 10 * ms, 400), :drops), 120) + flood()) == late
}

test "the benefit doesn't hide a frame that's late or lost when timed from the last one" {
  expect blame(postponed(dropper(0, 400), 120, 123, 3 * ms) + flood())
    == ["512: 3 late by sender, 1200-1223"]
  expect blame(without(dropper(0, 400), 120, 122) + flood()) == ["512: 2 lost by sender, 1190-1220"]
}

test "the benefit doesn't hide a long silence on a wire that had room, however it ends" {
  back = each(600, 1000)
  [line] = blame(without(dropper(1 * ms, 1000), 500, back) + crowd(400)) else {
    panic("not one episode")
  }

  expect line.contains("lost by sender") or line.contains("restart")
}

test "a change of period during the long waits is a drift once they're over, and nothing else" {
  own = dropper(0, 150) + without_counters(cyclic(0x200, 1500 * ms, 20 * ms, 200))
  traffic = List.filled_by(10, at => burst(1, (999 + 200 * at) * ms, 55)).flat_map(all => all)
  expect blame(own + traffic) == ["512: drift from 10000 to 20000 us, 2820-3440"]
}

test "the benefit lapses for a sender that loses too many frames to be learned afresh" {
  var queued = masked(dropper(0, 400), 202)
  for tenth in reverse 11..40 { queued.remove(10 * tenth + 5) }
  expect blame(queued + flood()).has("512: 1 late by sender, 2020-2023")
}

test "a message that turns irregular as the benefit lapses is reported from its first late frame" {
  first = each(130..145)
  var own = dropper(0, 300)
  for at in first..300 { own[at].at += [3, 7, 4][(at - first) % 3] * ms }
  [line] = blame(own + flood()) else panic("not one episode")
  expect line.starts_with("512: lost its period of 10000 us, {10 * first}-")
}

// For a second or so, urgent frames come in regular bursts that fill part of the wire.
fn any_spell(from: Int, to: Int, edit rng: Rng) -> List<Queued> {
  every_ms = if rng.below(2) == 0 { 10 } else { 5 + 5 * rng.below(8) }
  frames = every_ms * ms * (10 + rng.below(66)) / 100 / frame_time
  var queued = List<Queued>(), at = from + rng.below(every_ms * ms)
  while at < to {
    queued.append(burst(1, at, frames))
    at += every_ms * ms
  }

  queued
}

test "no healthy sender is blamed, whatever it drops and however the bursts around it change" (
  seed: u64,
  tolerance_percent: Percent,
  has_jitter: Bool,
) {
  var rng = random.new(seed), traffic = List<Queued>(), end = 0
  for _ in 0..1 + rng.below(4) {
    from = end
    end += 100 * ms + rng.below(1400 * ms)
    traffic.append(any_spell(from, end, edit rng))
  }

  var own = dropper(rng.below(10 * ms), end / (10 * ms) + rng.below(150))
  if has_jitter {
    for edit each in own { each.at += rng.below(tolerance_percent * 50 * us) }
  }

  last = own[own.size - 1].at
  for overrun in Overrun.all {
    frames = transmit(traffic + with_overrun(own, overrun)).filter(frame => frame.time <= last)
    settings = Settings { ..defaults, tolerance_percent }
    var reader = Reader(settings), declared = Reader(settings)
    declared.declare(watched, every_cycle(10 * ms, timeout: 15 * ms))

    // Declaring the message adds nothing but timeouts.
    episodes = run_to_end(edit declared, frames)
    expect episodes.filter(episode => episode.finding is not :timeout(_))
      == run_to_end(edit reader, frames)
    for episode in episodes {
      // A period that was learned wrong may be given up, which names no cause.
      expect episode.id.number != 0x200
        or blames_congestion(episode)
        or episode.finding is :irregular(_)
    }
  }
}
