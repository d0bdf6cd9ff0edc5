const length = Length { shortest: 100, longest: 120 }

// Returns the earliest that the frame can have been queued, and when it's taken to have started.
fn Wire.send(edit self, number: u32, end: Time) -> (Int, Int) {
  wait = @add(Id { number }, end, length)
  (wait.from, wait.start)
}

test "frames form one stretch if stuff bits and timestamp error could fill the gap" {
  var wire = Wire(5, 100)
  for end in [1000, 1100, 1225, 1351] { _ = wire.send(1, end) }
  expect wire.stretches(0, 9999)
    == [Stretch { from: 900, to: 1225, frames: 3 }, Stretch { from: 1251, to: 1351, frames: 1 }]

  expect wire.stretches(1000, 1150) == [Stretch { from: 1000, to: 1150, frames: 2 }]
  expect wire.stretches(1225, 1251).is_empty() and wire.stretches(1150, 1120).is_empty()
}

test "a frame can't end sooner after the last than its length allows" {
  var wire = Wire(5, 100)
  _ = wire.send(1, 1000)
  expect wire.has_room(1095, length) and not wire.has_room(1094, length)
  expect not wire.has_room(900, length)
}

test "a frame waits for more urgent frames, and for just one that's less urgent" {
  var wire = Wire(0, 100)
  expect wire.send(9, 1000) == (880, 900)
  expect wire.send(8, 1100) == (880, 1000)
  expect wire.send(1, 1200) == (1000, 1100)
  expect wire.send(5, 1300) == (1000, 1200)
  expect wire.send(20, 1400) == (880, 1300)
  expect wire.send(20, 2000) == (1880, 1900)
}

test "a wait reaches back past the frames that are remembered" {
  var wire = Wire(0, 2)
  for end in 1000..2000 by 100 { _ = wire.send(1, end) }
  expect wire.send(2, 2000) == (880, 1900)
  expect wire.stretches(0, 9999) == [Stretch { from: 1800, to: 2000, frames: 2 }]
}

type Priority = u32 where it < 4
data Sent { number: Priority, is_after_gap: Bool }

test "waits agree with walking back through the frames" (frames: List<Sent>) {
  var wire = Wire(0, 3), end = 0, starts = List<Int>()
  for at, frame in frames {
    end += if frame.is_after_gap { 300 } else { 100 }
    starts.push(end - 100)
    var first = at
    while first > 0 and not frames[first].is_after_gap and frames[first].number <= frame.number {
      first -= 1
    }

    stuffing = if first == 0 or frames[first].is_after_gap { 20 } else { 0 }
    expect wire.send(frame.number, end) == (starts[first] - stuffing, starts[at])
  }
}

test "traffic lists who held the wire, heaviest first" {
  var wire = Wire(0, 100)
  for (number, end) in [(u32(3), 1000), (7, 1100), (7, 1200), (2, 1500), (9, 1600)] {
    _ = wire.send(number, end)
  }

  shares: List<Share> = [
    Share { id: Id { number: 7 }, frames: 2, busy: 200 },
    Share { id: Id { number: 2 }, frames: 1, busy: 100 },
    Share { id: Id { number: 3 }, frames: 1, busy: 50 },
  ]

  expect wire.traffic(950, 1500)
    == Traffic { from: 950, to: 1500, is_partial: false, busy: 350, shares }
}

test "traffic says so when some of it has been forgotten" {
  var wire = Wire(0, 2)
  for end in [1000, 2000, 3000] { _ = wire.send(1, end) }
  expect wire.traffic(0, 3000) is Traffic { from: 1000, is_partial: true, busy: 200, .. }
  expect wire.traffic(1000, 3000) is Traffic { from: 1000, is_partial: false, busy: 200, .. }
  expect wire.traffic(0, 500) is Traffic { from: 500, is_partial: true, busy: 0, .. }
}

test "a start is only known to within its stuff bits and the timestamps' error" {
  var wire = Wire(5, 100)
  expect wire.add(Id { number: 1 }, 1000, length)
    == Wait { from: 875, earliest: 875, start: 900, latest: 900 }
  expect wire.add(Id { number: 3 }, 1110, length)
    == Wait { from: 875, earliest: 995, start: 1000, latest: 1010 }
  expect wire.add(Id { number: 2 }, 1233, length)
    == Wait { from: 995, earliest: 1108, start: 1110, latest: 1133 }
}
