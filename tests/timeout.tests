// A cyclic message is away for too long. The examples come first, and then generated benches, which
// are checked against a slow model and against what really happened.

import bustiming { Cause, Cyclic, Episode, Frame, Id, Percent, Reader, Settings, Timeout }
import ./helpers/bench { Overrun, Queued, burst, crowd, dropper, ms, transmit, us, with_overrun }
import ./helpers/rig { Rig, Shape }
import ./helpers/runs { defaults, every_cycle, expecting, hear, hear_all }
import ./helpers/timestamps { counted, stamped, times, watched }

// Message 200 comes at 10, 20 and so on to 100 ms, and then at these times.
fn ten_frames(more: [Int] = []) -> List<Frame> {
  counted(0x200, times(10 * ms, 100 * ms, 10 * ms) + more)
}

test "a sender that dies is reported by the first frame after its timeout" {
  var reader = expecting()
  others = stamped(0x100, times(5 * ms, 995 * ms, 10 * ms))
  expect hear(edit reader, ten_frames() + others[..13]) == []
  reader.push(others[13])
  [episode] = reader.take_episodes() else panic("not one episode")
  expect episode.finding == :timeout(Timeout { cause: :sender, has_come: true })
  expect (episode.id, episode.from, episode.to, episode.frames) == (watched, 100 * ms, 130 * ms, 0)
  expect episode.traffic.shares.map(share => (Int(share.id.number), share.frames)) == [(0x100, 3)]
  expect hear_all(edit reader, others[14..]) == []
}

test "a gap may be as long as the timeout plus the timestamps' error" {
  var reader = expecting()
  expect hear_all(edit reader, counted(0x200, [10 * ms, 20 * ms, 50_005 * us])) == []
  expect reader.summaries()[0].longest_gap == 30_005 * us

  reader = expecting()
  third = each(50_005 * us + 1, 50_006 * us)
  expect hear_all(edit reader, counted(0x200, [10 * ms, 20 * ms, third]))
    == ["512: timeout by sender, 20-50"]
}

test "one silence can be both a timeout and a loss" {
  var reader = expecting(), frames = counted(0x200, times(10 * ms, 4000 * ms, 10 * ms))
  frames.remove_range(200, 250)
  expect hear_all(edit reader, frames)
    == ["512: timeout by sender, 2000-2030", "512: 50 lost by sender, 1999-2509"]
}

test "each silence is a timeout" {
  var reader = expecting()
  expect hear_all(edit reader, ten_frames([200 * ms, 210 * ms]), end: 1000 * ms)
    == ["512: timeout by sender, 100-130", "512: timeout by sender, 210-240"]
}

test "a timer doesn't start until its message is expected, though that may have come already" {
  has_come = each(false, true)
  var reader = expecting(every_cycle(10 * ms, expected_from: 500 * ms))
  if has_come { _ = hear(edit reader, ten_frames()) }
  reader.push(stamped(0x200, [600 * ms])[0])
  [episode] = reader.take_episodes() else panic("not one episode")
  expect episode.finding == :timeout(Timeout { cause: :sender, has_come })
  expect (episode.from, episode.to) == (500 * ms, 530 * ms)
}

// A message that comes every 0.25 ms fills the wire. The times are in microseconds.
fn flood(number: u32, first: Int, last: Int) -> List<Frame> {
  stamped(number, times(first * us, last * us, 250 * us))
}

// A run that ends at 1 s, or just after the last of these frames of message 200.
fn flooded(traffic: [Frame], back: [Int] = []) -> List<Text> {
  var reader = expecting()
  for number in [0x010, 0x700] { reader.declare(Id { number: u32(number) }, :event_driven) }
  hear_all(edit reader, ten_frames(back) + traffic, if back.is_empty() { 1000 * ms } else { none })
}

const crowded_out: Text = "512: timeout by congestion, 100-130"
const silent: Text = "512: timeout by sender, 100-130"

test "a message that's kept off the wire times out by congestion" {
  expect flooded(flood(0x010, 105_000, 205_000), [205_250 * us]) == [crowded_out]
}

test "after congestion a timer starts again when the wire has room, and then blames the sender" {
  after = each(List<Frame>(), flood(0x700, 205_250, 300_000), flood(0x010, 206_000, 300_000))
  expect flooded(flood(0x010, 105_000, 205_000) + after)
    == [crowded_out, "512: timeout by sender, 205-235"]
}

test "a message that comes in time once the wire has room has no second timeout" {
  (back, episodes) = each((235_005 * us, 1), (235_006 * us, 2))
  expect flooded(flood(0x010, 105_000, 205_000), [back]).size == episodes
}

test "less urgent traffic doesn't excuse a sender's timeout" {
  expect flooded(flood(0x700, 105_000, 205_000), [205_250 * us]) == [silent]
  expect flooded(flood(0x700, 105_000, 205_000)) == [silent]
}

test "a timeout by congestion needs the wire held from a cycle plus the tolerance after its start" {
  // A frame can have begun 275 us before its timestamp.
  (first, episode) = each((111_275, crowded_out), (111_276, silent))
  expect flooded(flood(0x010, first, first + 30_000), [(first + 30_250) * us]) == [episode]
}

test "one less urgent frame counts toward a timeout by congestion, if it had begun in time" {
  (first, episode) = each((111_275, crowded_out), (111_276, silent))
  traffic = flood(0x700, first, first) + flood(0x010, first + 250, first + 30_000)
  expect flooded(traffic, [(first + 30_250) * us]) == [episode]
}

test "a timeout by congestion needs the wire held to its end, if only by the message's own frame" {
  expect flooded(flood(0x010, 105_000, 130_000), [135 * ms]) == [crowded_out]
  expect flooded(flood(0x010, 104_999, 129_999), [135 * ms]) == [silent]
  expect flooded(flood(0x010, 104_999, 129_999), [130_249 * us]) == [crowded_out]
}

test "room that comes within the timestamps' error of the end doesn't change the cause" {
  var reader = Reader(Settings { ..defaults, timestamp_error: 1 * ms })
  reader.declare(watched, every_cycle(10 * ms))
  traffic = flood(0x010, 105_000, 130_000) + flood(0x700, 130_250, 130_500)
  expect hear_all(edit reader, ten_frames() + traffic, end: 1000 * ms)
    == [crowded_out, "512: timeout by sender, 130-160"]
}

test "a healthy sender that drops frames only ever times out by congestion" {
  duration = each(222 * us, 270 * us)
  timeout = each(30 * ms, 15 * ms)
  var reader = expecting(every_cycle(10 * ms, timeout: timeout))
  story = hear_all(edit reader, transmit(dropper(1 * ms, 1000) + crowd(400), duration))
  expect story.any(line => line.contains("timeout")) == (timeout == 15 * ms)
  expect story.all(line => line.contains("by congestion"))
}

// A timeout's message, its start and end, and what it says.
data Report { id: Id, from: Int, to: Int, timeout: Timeout }

// The rig's messages are numbered by urgency.
fn number_of(id: Id) -> u32 {
  if id.is_extended { id.number >> 18 } else { id.number }
}

// When the wire stopped carrying only what a frame that was queued at `queued` had to wait for.
// Each frame is taken to have started as early as it could have.
fn held_until(rig: Rig, frames: [Frame], number: u32, queued: Int) -> Int {
  var last_end = 0
  for at, frame in frames {
    alone = frame.time - rig.duration(number_of(frame.id), 100)
    started = (if at == 0 { alone } else { max(alone, last_end) }) - rig.settings.timestamp_error
    if started > queued and (started > last_end or number_of(frame.id) > number) { break }
    last_end = frame.time
  }

  last_end
}

// One message's timeouts in a run that's known up to `end`. It looks at each silence as a whole.
fn model(rig: Rig, frames: [Frame], number: u32, cyclic: Cyclic, end: Int) -> List<Report> {
  Cyclic { cycle_time, timeout, expected_from } = cyclic
  id = rig.id(number)
  stamps = frames.filter(frame => frame.id == id).map(frame => frame.time)
  longest_gap = timeout + rig.settings.timestamp_error
  var reports = List<Report>()
  for come in 0..=stamps.size {
    start = if come == 0 { expected_from } else { max(stamps[come - 1], expected_from) }
    next = stamps.get(come) else end
    if next - start <= longest_gap { continue }

    due = start + cycle_time * (100 + rig.settings.tolerance_percent) / 100
    room = held_until(rig, frames, number, due)
    cause: Cause = if room >= start + timeout { :congestion } else { :sender }
    first = Report {
      id,
      from: start,
      to: start + timeout,
      timeout: Timeout { cause, has_come: come > 0 },
    }

    reports.push(first)
    if cause is :congestion and next - room > longest_gap {
      blame = Timeout { ..first.timeout, cause: :sender }
      reports.push(Report { id, from: room, to: room + timeout, timeout: blame })
    }
  }

  reports
}

fn reports_in(episodes: [Episode]) -> List<Report> {
  episodes.filter_map(episode => {
    :timeout(timeout) = episode.finding else return none
    Report { id: episode.id, from: episode.from, to: episode.to, timeout }
  })
}

// How long an extended FD frame of 64 bytes can take.
fn longest_frame(rig: Rig) -> Int {
  Rig { ..rig, shapes: [Shape { is_extended: true, format: :fd, length: 64 }] }.duration(0, 100)
}

const messages = 6

// It's expected from `now` or later.
fn any_cyclic(edit rig: Rig, now: Int) -> Cyclic {
  round = rig.round()
  cycle_time = 1 + rig.rng.below(3 * round)
  timeout = (3 * cycle_time + 1) / 2 + rig.rng.below(2) * rig.rng.below(2 * cycle_time)
  Cyclic { cycle_time, timeout, expected_from: now + rig.rng.below(2) * rig.rng.below(20 * round) }
}

test "timeouts agree with a slow model, and each is ready as soon as it can be" (
  seed: u64,
  tolerance: Percent,
  has_changes: Bool,
) {
  var rig = Rig(seed, tolerance, messages), queued = List<Queued>()
  var reader = Reader(rig.settings), declared = List<Cyclic?>.filled(messages, none)
  round = rig.round()
  for number in 0..messages {
    cyclic = any_cyclic(edit rig, 0)
    if rig.rng.below(4) > 0 {
      reader.declare(rig.id(u32(number)), :cyclic(cyclic))
      declared[number] = cyclic
    }

    for _ in 0..rig.rng.below(12) {
      frames = if rig.rng.below(3) == 0 {
        rig.rng.below(8 * round) / rig.duration(u32(number), 0)
      } else {
        1
      }

      queued.append(burst(u32(number), rig.rng.below(60 * round), frames))
    }
  }

  sent = rig.transmit(queued)
  frames = rig.stamp(sent)
  var found = List<Report>(), wanted = List<Report>(), known_until = 0, time = 0
  for at, frame in frames {
    while rig.rng.below(3) == 0 {
      time += rig.rng.below(frame.time - time + 1)
      reader.advance(time)
      take_reports(edit reader, rig, time - longest_frame(rig), edit known_until, edit found)
    }

    // A declaration ends the last one's run, as far as that's known, and begins another.
    while has_changes and rig.rng.below(8) == 0 {
      number = u32(rig.rng.below(messages))
      if declared[number] is some(last) {
        wanted.append(model(rig, frames[..at], number, last, known_until))
      }

      declared[number] = if rig.rng.below(4) > 0 { any_cyclic(edit rig, time) } else { none }
      reader.declare(
        rig.id(number),
        if declared[number] is some(next) { :cyclic(next) } else { :event_driven },
      )
    }

    time = frame.time
    reader.push(frame)
    take_reports(edit reader, rig, time, edit known_until, edit found)
  }

  time += rig.rng.below(10 * round)
  reader.finish(time)
  take_reports(edit reader, rig, time - longest_frame(rig), edit known_until, edit found)
  for number, cyclic in declared {
    if cyclic is some(last) {
      wanted.append(model(rig, frames, u32(number), last, known_until))
    }
  }

  expect found.sorted_by(report => number_of(report.id))
    == wanted.sorted_by(report => number_of(report.id))
}

// The run is now known up to `time`. The timeouts that are ready must have passed since the last
// call.
fn take_reports(
  edit reader: Reader,
  rig: Rig,
  time: Int,
  edit known_until: Int,
  edit found: List<Report>,
) {
  for report in reports_in(reader.take_episodes()) {
    expect known_until <= report.to + rig.settings.timestamp_error < time
    found.push(report)
  }

  known_until = max(known_until, time)
}

type LoadPercent = Int where 5 <= it <= 150

test "no healthy sender is blamed for a timeout or has a wrong cycle, however busy the wire is" (
  seed: u64,
  tolerance: Percent,
  load: LoadPercent,
  is_in_step: Bool,
  has_jitter: Bool,
) {
  var rig = Rig(seed, tolerance, messages), queued = List<Queued>(), reader = Reader(rig.settings)
  unit = (rig.round() - rig.duration(0, 100)) * 100 / load
  end = 200 * unit
  for number in 1..messages {
    cycle_time = unit * (2 + rig.rng.below(4)) / 3
    start = if is_in_step { 0 } else { rig.rng.below(cycle_time) }
    var own = rig.healthy(u32(number), start, cycle_time, end / cycle_time + 3)
    if has_jitter {
      for edit each in own { each.at += rig.rng.below(cycle_time * tolerance / 200 + 1) }
    }

    queued.append(with_overrun(own, Overrun.all[rig.rng.below(3)]))
    timeout = (3 * cycle_time + 1) / 2 + rig.rng.below(2) * rig.rng.below(2 * cycle_time)
    reader.declare(rig.id(u32(number)), :cyclic(Cyclic { cycle_time, timeout, expected_from: 0 }))
  }

  for _ in 0..rig.rng.below(8) {
    queued.append(burst(0, rig.rng.below(end), rig.rng.below(6 * unit) / rig.duration(0, 0)))
  }

  sent = rig.transmit(queued)
  for frame in rig.stamp(sent).filter(frame => frame.time <= end) {
    reader.advance(frame.time)
    reader.push(frame)
  }

  reader.finish(end)
  for episode in reader.take_episodes() {
    expect episode.finding is not :wrong_cycle(_) | :timeout(Timeout { cause: :sender, .. })
  }
}
