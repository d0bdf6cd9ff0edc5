fn step_in(first: u32, last: u32, before: u32, after: u32) -> Step {
  step(Counter { value: before, first, last }, Counter { value: after, first, last })
}

test step_in {
  0, 15, 3, 4                  => :next
  0, 15, 15, 0                 => :next
  0, 14, 14, 0                 => :next
  1, 14, 14, 1                 => :next
  0, 1, 1, 0                   => :next
  0, 0xFFFFFFFF, 0xFFFFFFFF, 0 => :next
  0, 15, 7, 7                  => :unknown
  0, 15, 3, 6                  => :jump(Jump { skipped: 2, size: 16, is_to_first: false })
  0, 15, 14, 0                 => :jump(Jump { skipped: 1, size: 16, is_to_first: true })
  1, 14, 13, 2                 => :jump(Jump { skipped: 2, size: 14, is_to_first: false })
}

test "readings that can't be compared say nothing" {
  reading = Counter { value: 3, last: 15 }
  expect step(none, reading) == :unknown and step(reading, none) == :unknown
  expect step(reading, Counter { value: 9, last: 255 }) == :unknown
}

test "a jump agrees with the number of frames that a sender left out" {
  lost = each(1..40)
  var value: u32 = each(1, 7, 14)
  before = value
  for _ in 0..=lost {
    value = if value == 14 { 1 } else { value + 1 }
  }

  match step_in(1, 14, before, value) {
    :jump(jump) => expect jump.agrees_with(lost) and not jump.agrees_with(lost + 1)
    :next => expect lost % 14 == 0
    :unknown => expect lost % 14 == 13
  }
}
