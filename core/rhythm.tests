import random

fn waited(from: Int, start: Int) -> Wait { Wait { from, earliest: start, start, latest: start } }

fn unhindered(slot: Int, start: Int) -> Sample { Sample { slot, wait: waited(start, start) } }

fn steady() -> List<Sample> {
  List.filled_by(32, slot => unhindered(slot, 500 + slot * 10_000))
}

const exact = Schedule {
  origin: 310_500,
  period: Period { length: 10_000, error: 0 },
  tolerance: 1000,
}

expect fit(steady(), 10) == exact
expect fit([], 10) is none
expect fit(steady()[..1], 10) is none

test "missing frames don't change the period" {
  expect fit(steady().filter(sample => sample.slot % 3 != 0), 10) == exact
}

test "waiting for the wire doesn't move the schedule, even for most of the frames" {
  var samples = steady()
  for edit sample in samples {
    if sample.slot % 3 != 0 {
      sample.wait = waited(sample.wait.from, sample.wait.from + 200 * sample.slot)
    }
  }

  expect fit(samples, 10)
    is some(Schedule { origin: 310_500, period: Period { length: 10_000, .. }, .. })
}

test "a sender may be late for a quarter of its frames, and no more" {
  late = each(8, 9)
  var samples = steady()
  for at in 0..late {
    samples[1 + 3 * at] = unhindered(1 + 3 * at, 5000 + (1 + 3 * at) * 10_000)
  }

  expect (fit(samples, 10) is not none) == (late == 8)
}

test "frames that flood the wire back to back have no period" {
  flood = List.filled_by(32, slot => Sample { slot, wait: waited(0, slot * 250) })
  expect fit(flood, 10) is none
}

test "frames at random times have no period" (seed: u64) {
  var rng = random.new(seed), samples = List<Sample>(), time = 0
  for slot in 0..32 {
    time += 1000 + rng.below(18_000)
    samples.push(unhindered(slot, time))
  }

  expect fit(samples, 10) is none
}

fn expect_honest_error(seed: u64) {
  var rng = random.new(seed), samples = List<Sample>()
  for slot in 0..32 {
    samples.push(unhindered(slot, slot * 10_000_000 + rng.below(500_000)))
  }

  schedule = fit(samples, 10) else panic("no period")
  expect (schedule.period.length - 10_000_000).abs() <= schedule.period.error
}

test "with jitter, the true period is within the stated error" (seed: u64) {
  expect_honest_error(seed)
}

test "the stated error holds even if the middle half of the frames happen to scatter very little" {
  expect_honest_error(1308404268474148847)
}

// Slot 1 is due at 10,000, and its deadline is 11,000.
fn slots_of(from: Int, start: Int) -> (Int, Int) {
  slots = Schedule { ..exact, origin: 0 }.slots(waited(from, start))
  (slots.first, slots.last)
}

test slots_of {
  8999, 8999     => (1, 0)
  9000, 9000     => (1, 1)
  11_000, 11_000 => (1, 1)
  11_001, 11_001 => (2, 1)
  11_000, 35_000 => (1, 3)
  -50_000, 9000  => (1, 1)
}

test "a long jump in the slots doesn't give irregular frames a period" (seed: u64) {
  var rng = random.new(seed), samples = List<Sample>(), time = 0
  for slot in 0..31 {
    time += 1000 + rng.below(18_000)
    samples.push(unhindered(slot, time))
  }

  samples.push(unhindered(230, time + 5_000_000))
  expect fit(samples, 10) is none
}

test "the true schedule is within the stated doubt if the waits shrink or grow steadily" {
  change = each(-100, -1, 1, 30)
  samples = List.filled_by(32, slot => {
    Sample { slot, wait: waited(slot * 10_000, slot * (10_000 + change) + 3500) }
  })

  schedule = fit(samples, 25) else panic("no period")
  expect (schedule.period.length - 10_000).abs() <= schedule.period.error
  expect schedule.origin - schedule.lead <= 310_000 <= schedule.origin + schedule.lag
}
