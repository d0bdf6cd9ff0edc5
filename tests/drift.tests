import ./helpers/bench { Queued, burst, counted_if, cyclic, healthy, ms, us }
import ./helpers/runs { story }

// Message 5 has a period of 10 ms for 200 frames, and then the gap before each frame is `gap`.
fn retimed(gap: fn(Int) -> Int) -> List<Queued> {
  var queued = cyclic(5, 0, 10 * ms, 1200)
  for at in 200..queued.size { queued[at].at = queued[at - 1].at + gap(at - 200) }
  queued
}

test "a new period is one drift, and no frame is called late or lost" {
  period = each(
    3000,
    5000,
    9000,
    9700,
    9900,
    10_100,
    10_250,
    10_300,
    10_500,
    12_000,
    20_000,
    45_000,
    100_000,
  )
  has_counter = each(true, false)
  queued = retimed(_ => period * us)
  [line] = story(counted_if(has_counter, queued)) else panic("not one episode")
  expect line.starts_with("5: drift from 10000 to {period} us")
}

test "a period that changes by less than the limit hasn't drifted" {
  period = each(9981, 10_019)
  expect story(retimed(_ => period * us)) == []
}

test "a period that keeps on creeping is one drift" {
  change = each(500, -500)
  [line] = story(retimed(at => 10 * ms + change * min(at, 600))) else panic("not one episode")
  expect line.starts_with("5: drift from 10000 to {(10 * ms + 600 * change) / us} us")
}

test "a period that changes back and forth is a drift each time" {
  expect story(retimed(at => if 60 <= at < 120 { 10 * ms } else { 12 * ms })) == [
    "5: drift from 10000 to 12000 us, 2002-2374",
    "5: drift from 12000 to 10000 us, 2720-3030",
    "5: drift from 10000 to 12000 us, 3322-3694",
  ]
}

test "a sender can come back from a restart with another period" {
  expect story(healthy()[..50] + cyclic(5, 703 * ms, 20 * ms, 100))
    == ["5: restart, 490-703", "5: drift from 10000 to 20000 us, 703-1323"]
}

test "congestion that grows steadily is no drift" {
  var queued = healthy()
  for at in 50..200 {
    queued.append(burst(1, at * 10 * ms - 100 * us, 1 + (at - 50) / 5))
  }

  expect story(queued).filter(line => line.starts_with("5:"))
    == ["5: 130 late by congestion, 700-1996"]
}
