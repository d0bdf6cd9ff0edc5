import bustiming { Frame, Id, Reader, Settings, Timeout }
import ./helpers/bench { crowd, dropper, ms, transmit, us }
import ./helpers/runs { defaults, every_cycle, expecting, hear, hear_all }
import ./helpers/timestamps { counted, stamped, times, watched }

// Message 200 comes at 10, 20 and so on to 100 ms, and then at these times.
fn ten_frames(more: [Int] = []) -> List<Frame> {
  counted(0x200, times(10 * ms, 100 * ms, 10 * ms) + more)
}

test "a sender that dies is reported by the first frame after its timeout" {
  var reader = expecting()
  others = stamped(0x100, times(5 * ms, 995 * ms, 10 * ms))
  expect hear(edit reader, ten_frames() + others[..13]) == []
  reader.push(others[13])
  [episode] = reader.take_episodes() else panic("not one episode")
  expect episode.finding == :timeout(Timeout { cause: :sender, has_come: true })
  expect (episode.id, episode.from, episode.to, episode.frames) == (watched, 100 * ms, 130 * ms, 0)
  expect episode.traffic.shares.map(share => (Int(share.id.number), share.frames)) == [(0x100, 3)]
  expect hear_all(edit reader, others[14..]) == []
}

test "a gap may be as long as the timeout plus the timestamps' error" {
  var reader = expecting()
  expect hear_all(edit reader, counted(0x200, [10 * ms, 20 * ms, 50_005 * us])) == []
  expect reader.summaries()[0].longest_gap == 30_005 * us

  reader = expecting()
  third = each(50_005 * us + 1, 50_006 * us)
  expect hear_all(edit reader, counted(0x200, [10 * ms, 20 * ms, third]))
    == ["512: timeout by sender, 20-50"]
}

test "one silence can be both a timeout and a loss" {
  var reader = expecting(), frames = counted(0x200, times(10 * ms, 4000 * ms, 10 * ms))
  frames.remove_range(200, 250)
  expect hear_all(edit reader, frames)
    == ["512: timeout by sender, 2000-2030", "512: 50 lost by sender, 1999-2509"]
}

test "each silence is a timeout" {
  var reader = expecting()
  expect hear_all(edit reader, ten_frames([200 * ms, 210 * ms]), end: 1000 * ms)
    == ["512: timeout by sender, 100-130", "512: timeout by sender, 210-240"]
}

test "a timer doesn't start until its message is expected, though that may have come already" {
  has_come = each(false, true)
  var reader = expecting(every_cycle(10 * ms, expected_from: 500 * ms))
  if has_come { _ = hear(edit reader, ten_frames()) }
  reader.push(stamped(0x200, [600 * ms])[0])
  [episode] = reader.take_episodes() else panic("not one episode")
  expect episode.finding == :timeout(Timeout { cause: :sender, has_come })
  expect (episode.from, episode.to) == (500 * ms, 530 * ms)
}

// A message that comes every 0.25 ms fills the wire. The times are in microseconds.
fn flood(number: u32, first: Int, last: Int) -> List<Frame> {
  stamped(number, times(first * us, last * us, 250 * us))
}

// A run that ends at 1 s, or just after the last of these frames of message 200.
fn flooded(traffic: [Frame], back: [Int] = []) -> List<Text> {
  var reader = expecting()
  for number in [0x010, 0x700] { reader.declare(Id { number: u32(number) }, :event_driven) }
  hear_all(edit reader, ten_frames(back) + traffic, if back.is_empty() { 1000 * ms } else { none })
}

const crowded_out: Text = "512: timeout by congestion, 100-130"
const silent: Text = "512: timeout by sender, 100-130"

test "a message that's kept off the wire times out by congestion" {
  expect flooded(flood(0x010, 105_000, 205_000), [205_250 * us]) == [crowded_out]
}

test "its timer starts again when the wire has room, and then blames the sender" {
  after = each(List<Frame>(), flood(0x700, 205_250, 300_000), flood(0x010, 206_000, 300_000))
  expect flooded(flood(0x010, 105_000, 205_000) + after)
    == [crowded_out, "512: timeout by sender, 205-235"]
}

test "unless it comes in time" {
  (back, episodes) = each((235_005 * us, 1), (235_006 * us, 2))
  expect flooded(flood(0x010, 105_000, 205_000), [back]).size == episodes
}

test "less urgent traffic doesn't excuse a sender" {
  expect flooded(flood(0x700, 105_000, 205_000), [205_250 * us]) == [silent]
  expect flooded(flood(0x700, 105_000, 205_000)) == [silent]
}

test "the wire has to be held from a cycle plus the tolerance after the start" {
  // A frame can have begun 275 us before its timestamp.
  (first, episode) = each((111_275, crowded_out), (111_276, silent))
  expect flooded(flood(0x010, first, first + 30_000), [(first + 30_250) * us]) == [episode]
}

test "which one less urgent frame may do, if it had begun by then" {
  (first, episode) = each((111_275, crowded_out), (111_276, silent))
  traffic = flood(0x700, first, first) + flood(0x010, first + 250, first + 30_000)
  expect flooded(traffic, [(first + 30_250) * us]) == [episode]
}

test "and until the timeout's end, which the message's own frame may do" {
  expect flooded(flood(0x010, 105_000, 130_000), [135 * ms]) == [crowded_out]
  expect flooded(flood(0x010, 104_999, 129_999), [135 * ms]) == [silent]
  expect flooded(flood(0x010, 104_999, 129_999), [130_249 * us]) == [crowded_out]
}

test "room that comes within the timestamps' error of the end doesn't change the cause" {
  var reader = Reader(Settings { ..defaults, timestamp_error: 1 * ms })
  reader.declare(watched, every_cycle(10 * ms))
  traffic = flood(0x010, 105_000, 130_000) + flood(0x700, 130_250, 130_500)
  expect hear_all(edit reader, ten_frames() + traffic, end: 1000 * ms)
    == [crowded_out, "512: timeout by sender, 130-160"]
}

test "a healthy sender that drops frames only ever times out by congestion" {
  duration = each(222 * us, 270 * us)
  timeout = each(30 * ms, 15 * ms)
  var reader = expecting(every_cycle(10 * ms, timeout: timeout))
  story = hear_all(edit reader, transmit(dropper(1 * ms, 1000) + crowd(400), duration))
  expect story.any(line => line.contains("timeout")) == (timeout == 15 * ms)
  expect story.all(line => line.contains("by congestion"))
}
