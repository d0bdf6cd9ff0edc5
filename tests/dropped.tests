// With no counter, nothing shows the frames that a controller drops while it waits for the wire.

import bustiming { Episode }
import ./bench { Queued, cyclic, ms, transmit, us, with_overrun, without_counters }
import ./rig { finished_reader }

const defaults = bustiming.default_settings(500_000)

// Message 200 (hex) is queued every 10 ms, and drops a new frame while its last is still waiting.
fn dropper(start: Int, frames: Size) -> List<Queued> {
  with_overrun(without_counters(cyclic(0x200, start, 10 * ms, frames)), :drops)
}

// Fifty more urgent messages are all queued every 25 ms.
fn crowd(rounds: Size) -> List<Queued> {
  List.filled_by(50, at => cyclic(u32(0x100 + at), 0, 25 * ms, rounds)).flat_map(all => all)
}

fn is_congestion(episode: Episode) -> Bool {
  match episode.finding {
    :delay(delay) => delay.cause is :congestion
    :loss(loss) => loss.cause is :congestion
    else => false
  }
}

test "a healthy sender that drops frames on a half-empty wire isn't blamed" {
  duration = each(222 * us, 270 * us)  // With the fewest stuff bits, and the most.
  has_counter = each(false, true)
  own = if has_counter {
    with_overrun(cyclic(0x200, 1 * ms, 10 * ms, 1000), :drops)
  } else {
    dropper(1 * ms, 1000)
  }

  var reader = finished_reader(defaults, transmit(own + crowd(400), duration))
  expect reader.take_episodes().count(episode => not is_congestion(episode)) == 0
  if has_counter { expect reader.summaries().last()?.period == 10 * ms }
}
