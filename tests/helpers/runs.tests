// Gives frames to a reader, and tells what it says of them.

import bustiming { Cyclic, Declaration, Episode, Frame, Reader, Settings }
import ./bench { Queued, ms, transmit, us }
import ./timestamps { counted, times, watched }

pub const defaults = bustiming.default_settings(500_000)

pub fn new_reader() -> Reader { Reader(defaults) }

// A cyclic declaration. Its timeout is three cycles, unless one is given.
pub fn every_cycle(cycle_time: Int, expected_from: Int = 0, timeout: Int? = none) -> Declaration {
  :cyclic(Cyclic { cycle_time, timeout: timeout else (3 * cycle_time), expected_from })
}

pub fn expecting(declaration: Declaration = every_cycle(10 * ms)) -> Reader {
  var reader = new_reader()
  reader.declare(watched, declaration)
  reader
}

// Message 200 has come every 10 ms up to `time`.
pub fn awake_until(time: Int) -> Reader {
  var reader = expecting()
  expect hear(edit reader, counted(0x200, times(10 * ms, time, 10 * ms))) == []
  reader
}

pub fn reader_after(queued: [Queued]) -> Reader {
  var reader = new_reader()
  for frame in transmit(queued) { reader.push(frame) }
  reader
}

// Pushes the frames, finishes at `end` or else with the last of them, and takes all the episodes.
pub fn run_to_end(edit reader: Reader, frames: [Frame], end: Int? = none) -> List<Episode> {
  for frame in frames { reader.push(frame) }
  reader.finish(end else frames.last()?.time else 0)
  reader.take_episodes()
}

// The episodes of a bench's run, which ends with its last frame.
pub fn episodes_of(queued: [Queued], settings: Settings = defaults) -> List<Episode> {
  var reader = Reader(settings)
  run_to_end(edit reader, transmit(queued))
}

pub fn story(queued: [Queued]) -> List<Text> { told(episodes_of(queued)) }

// Pushes the frames in order of time, and tells the episodes that are then ready.
pub fn hear(edit reader: Reader, frames: [Frame]) -> List<Text> {
  for frame in frames.sorted_by(frame => frame.time) { reader.push(frame) }
  told(reader.take_episodes())
}

// The same, for a run that then finishes at `end`, or else 1 ms after its last frame.
pub fn hear_all(edit reader: Reader, frames: [Frame], end: Int? = none) -> List<Text> {
  in_order = frames.sorted_by(frame => frame.time)
  told(run_to_end(edit reader, in_order, end else ((in_order.last()?.time else 0) + 1 * ms)))
}

// Makes a clock call, and tells the episodes that are then ready.
pub fn at_time(edit reader: Reader, time: Int) -> List<Text> {
  reader.advance(time)
  told(reader.take_episodes())
}

// The lines that are about message 200.
pub fn about_watched(lines: [Text]) -> List<Text> { lines.filter(line => line.starts_with("512:")) }

// Whether message 200's period is within 0.1% of this one.
pub fn has_period(reader: Reader, period: Int) -> Bool {
  summary = reader.summaries().first_where(each => each.id == watched) else return false
  summary.period is some(found) and (found - period).abs() <= period / 1000
}

// Each episode in a few words, with times in milliseconds.
pub fn told(episodes: [Episode]) -> List<Text> {
  episodes.map(episode => {
    what = match episode.finding {
      :delay(delay) => "{episode.frames} late by {delay.cause.name}"
      :loss(loss) => "{episode.frames} lost by {loss.cause.name}"
      :restart(_) => "restart"
      :drift(drift) => "drift from {drift.old_period / us} to {drift.new_period / us} us"
      :irregular(irregular) => "lost its period of {irregular.period / us} us"
      :timeout(timeout) => "timeout by {timeout.cause.name}"
      :wrong_cycle(wrong) => "cycle of {wrong.period / us} for {wrong.cycle_time / us} us"
    }

    "{episode.id.number}: {what}, {episode.from / ms}-{episode.to / ms}"
  })
}
