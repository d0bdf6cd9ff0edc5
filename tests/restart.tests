// A sender begins again with no plan, as its counter or its schedule shows.

import bustiming { Counter }
import ./helpers/bench { Queued, burst, cyclic, healthy, ms, postponed, without_counters }
import ./helpers/runs { story }

// The sender stops after its frame at 490 ms, whose counter is 1, and begins again from 0 at
// `back`.
fn rebooted(back: Int) -> List<Queued> { healthy()[..50] + cyclic(5, back, 10 * ms, 100) }

test "a counter that begins again is a restart, and no loss or delay" {
  back = each(493, 500, 504, 700, 703, 5007)
  expect story(rebooted(back * ms)) == ["5: restart, 490-{back}"]
}

test "a counter that's at 0 just when it would have been anyway is a loss, if it's on time" {
  expect story(rebooted(640 * ms)) == ["5: 14 lost by sender, 490-640"]
  expect story(rebooted(644 * ms)) == ["5: restart, 490-644"]
}

test "a counter may begin again from any value after a silence" {
  expect story(healthy()[..50] + cyclic(5, 663 * ms, 10 * ms, 100)[4..]) == ["5: restart, 490-703"]
}

test "with no counter, a silence that ends off the schedule is a restart" {
  expect story(without_counters(rebooted(704 * ms))) == ["5: restart, 490-704"]
}

test "a restart is seen before a period has been learned" {
  expect story(healthy()[..5] + cyclic(5, 77 * ms, 10 * ms, 100)) == ["5: restart, 40-77"]
}

test "a message that pauses for 32 periods isn't late" {
  expect story(postponed(healthy(), 50, 200, 310 * ms)) == ["5: 1 late by sender, 500-810"]
  expect story(postponed(healthy(), 50, 200, 320 * ms)) == ["5: restart, 490-820"]
}

test "a sender is judged by its new schedule straight after a restart" {
  expect story(postponed(rebooted(703 * ms), 52, 53, 3 * ms))
    == ["5: restart, 490-703", "5: 1 late by sender, 723-726"]
}

test "a sender that struggles and then restarts is reported for both" {
  expect story(postponed(rebooted(703 * ms), 47, 50, 3 * ms))
    == ["5: restart, 493-703", "5: 3 late by sender, 470-493"]
}

test "a counter that goes back by more than congestion could have cost is still a restart" {
  var queued = rebooted(503 * ms)
  for at, edit each in queued {
    each.counter = Counter { value: u32(if at < 50 { at } else { at - 50 }), last: 0xFFFF }
  }

  expect story(queued + burst(1, 489 * ms, 100)).has("5: restart, 500-512")
}
