const period = 10_000_000

fn waited(from: Int, time: Int) -> Wait {
  start = from + time
  Wait { from, earliest: start, start, latest: start }
}

// A tracker that has seen slots -31 to 0, each of which waited for `time`.
fn learned(time: Int) -> Tracker {
  samples = List.filled_by(32, slot => Sample { slot, wait: waited((slot - 31) * period, time) })
  learn(samples, 10) else panic("no period")
}

test "the schedule follows a clock that's a little slow or fast" {
  error = each(-3000, 3000)
  time = each(0, 2_000_000)
  var tracker = learned(time)
  for slot in 1..=2000 { tracker.follow(1, waited(slot * (period + error), time)) }
  expect tracker.schedule.period.length == period + error
  expect tracker.schedule.origin == 2000 * (period + error) + time
}

test "congestion that builds slowly doesn't move the schedule" {
  var tracker = learned(0)
  for slot in 1..=2000 { tracker.follow(1, waited(slot * period - 500, 2000 * slot)) }
  expect tracker.schedule.origin == 2000 * period
}

test "a slow clock is followed through a long spell of congestion" {
  var tracker = learned(0)
  for slot in 1..=2000 { tracker.follow(1, waited(slot * (period + 1000), 3_000_000)) }
  expect (tracker.schedule.origin - 2000 * (period + 1000)).abs() < 10_000
}

test "late and extra frames don't move the schedule" {
  var tracker = learned(0)
  for slot in 1..=100 {
    tracker.follow(1, waited(slot * period + 3_000_000, 0))
    tracker.follow(0, waited(slot * period + 5_000_000, 0))
  }

  expect tracker.schedule.origin == 100 * period
}

type Gap = Int where 1 <= it <= 100_000
type Micros = Int where 0 <= it <= 4000

test "the true period stays within the stated error, however a long gap's slots were counted" (
  gap: Gap,
  time: Micros,
) {
  var tracker = learned(time * 1000)
  for slot in 1..=100 { tracker.follow(1, waited(slot * period, time * 1000)) }

  // The count may fall short by as many periods as the error can add up to.
  miscount = gap * tracker.schedule.period.error / period
  tracker.follow(gap - miscount, waited((100 + gap) * period, time * 1000))
  for slot in 1..=200 {
    tracker.follow(1, waited((100 + gap + slot) * period, time * 1000))
    expect (tracker.schedule.period.length - period).abs() <= tracker.schedule.period.error
  }
}
