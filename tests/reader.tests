import bustiming { Counter, Frame, Id, Reader, Settings, Stretch }
import ./helpers/bench { burst, cyclic, ms, us }
import ./helpers/runs { defaults, expecting, hear, new_reader, reader_after }
import ./helpers/timestamps { counted, stamped }

test "each message's period is learned, and they're listed most urgent first" {
  reader =
    reader_after(cyclic(9, 0, 10 * ms, 80) + cyclic(4, 3 * ms, 25 * ms, 32) + burst(6, 5 * ms, 40))
  learned = reader.summaries().map(each => (Int(each.id.number), each.frames, each.period))
  expect learned == [(4, 32, some(25 * ms)), (6, 40, none), (9, 80, some(10 * ms))]
}

test "a period takes 32 frames to learn" {
  expect reader_after(cyclic(1, 0, 10 * ms, 31)).summaries()[0].period is none
}

test "a counter lets a period be learned while frames are being lost" {
  lossy = cyclic(1, 0, 10 * ms, 60).filter(each => each.at % (50 * ms) != 0)
  expect reader_after(lossy).summaries()[0].period == 10 * ms
}

test "busy stretches are reconstructed" {
  reader = reader_after(burst(1, 1 * ms, 4) + burst(2, 3 * ms, 1))

  // The first frame of each had 8 us of stuff bits, which the reader can't know.
  expect reader.stretches(0, 9 * ms) == [
    Stretch { from: 1008 * us, to: 1920 * us, frames: 4 },
    Stretch { from: 3008 * us, to: 3230 * us, frames: 1 },
  ]
}

test "a frame that can't have been on the wire is refused" {
  var reader = new_reader()
  good = Frame { time: 2 * ms, id: Id { number: 1 }, length: 8 }
  reader.push(Frame { ..good, time: 1 * ms })
  expect reader.push(Frame { ..good, time: -1 }) fails :bad_time
  expect reader.push(Frame { ..good, time: Int.max_value() }) fails :bad_time
  expect reader.push(Frame { ..good, time: 1 * ms - 1 }) fails :out_of_order
  expect reader.push(Frame { ..good, time: 1200 * us }) fails :overlaps
  expect reader.push(Frame { ..good, id: Id { number: 0x800 } }) fails :bad_id
  expect reader.push(Frame { ..good, length: 12 }) fails :bad_length
  expect reader.push(Frame { ..good, counter: Counter { value: 15, last: 14 } }) fails :bad_counter
  expect reader.push(Frame { ..good, counter: Counter { value: 0, last: 0 } }) fails :bad_counter
  reader.push(good)
  expect reader.summaries()[0].frames == 2
}

test "frames may have the same timestamp if the clock is rough enough" {
  var reader = Reader(Settings { ..defaults, timestamp_error: 1 * ms })
  frame = Frame { time: 0, id: Id { number: 1 }, length: 8 }
  for time in [5, 5, 5, 6, 6, 9] { reader.push(Frame { ..frame, time: time * ms }) }
  expect reader.push(Frame { ..frame, time: 9 * ms - 1 }) fails :out_of_order
  expect reader.stretches(0, 9 * ms) == [
    Stretch { from: 4778 * us, to: 6 * ms, frames: 5 },
    Stretch { from: 8778 * us, to: 9 * ms, frames: 1 },
  ]

  expect reader.stretches(0, 5 * ms) == [Stretch { from: 4778 * us, to: 5 * ms, frames: 3 }]
  expect reader.stretches(5 * ms, 6 * ms) == [Stretch { from: 5 * ms, to: 6 * ms, frames: 2 }]
}

test "and only if its error is as long as the frame" {
  timestamp_error = each(0, 222 * us - 1, 222 * us)
  var reader = Reader(Settings { ..defaults, timestamp_error })
  frame = Frame { time: 1 * ms, id: Id { number: 1 }, length: 8 }
  reader.push(frame)
  if timestamp_error < 222 * us {
    expect reader.push(frame) fails :overlaps
  } else {
    expect reader.push(frame) succeeds
  }
}

test "summaries give the longest gap between a message's timestamps, declared or not" {
  var reader = expecting()
  _ = hear(edit reader, counted(0x200, [40 * ms]) + stamped(0x100, [5 * ms]))
  expect reader.summaries().all(each => each.longest_gap is none)

  later = counted(0x200, [50 * ms, 80_005 * us, 90 * ms]) + stamped(0x100, [45 * ms, 46 * ms])
  _ = hear(edit reader, later)
  expect reader.summaries().map(each => each.longest_gap) == [some(40 * ms), some(30_005 * us)]
}
