// Gives frames to a reader, and tells what it says of them.

import bustiming { Cyclic, Declaration, Episode, Frame, Reader, Settings }
import ./bench { Queued, ms, transmit, us }
import ./timestamps { counted, times, watched }

pub fn new_reader() -> Reader { Reader(bustiming.default_settings(500_000)) }

pub fn every_10_ms(timeout: Int = 30 * ms, expected_from: Int = 0) -> Declaration {
  :cyclic(Cyclic { cycle_time: 10 * ms, timeout, expected_from })
}

// Its timeout is three cycles.
pub fn every_cycle(cycle_time: Int, expected_from: Int = 0) -> Declaration {
  :cyclic(Cyclic { cycle_time, timeout: 3 * cycle_time, expected_from })
}

pub fn expecting(declaration: Declaration = every_10_ms()) -> Reader {
  var reader = new_reader()
  reader.declare(watched, declaration)
  reader
}

// Message 200 has come every 10 ms up to `time`.
pub fn awake_until(time: Int) -> Reader {
  var reader = expecting()
  expect hear(edit reader, counted(0x200, times(10 * ms, time, 10 * ms))) == []
  reader
}

pub fn reader_after(queued: [Queued]) -> Reader {
  var reader = new_reader()
  for frame in transmit(queued) { reader.push(frame) }
  reader
}

// This fails if a frame is refused.
pub fn finished_reader(settings: Settings, frames: [Frame]) -> Reader {
  var reader = Reader(settings)
  for frame in frames { reader.push(frame) }
  reader.finish(frames.last()?.time else 0)
  reader
}

// The episodes of a run that ends with its last frame.
pub fn episodes_of(queued: [Queued]) -> List<Episode> {
  var reader = reader_after(queued)
  reader.finish(transmit(queued).last()?.time else 0)
  reader.take_episodes()
}

// Each episode in a few words, with times in milliseconds.
pub fn story(queued: [Queued]) -> List<Text> { told(episodes_of(queued)) }

// Pushes the frames in order of time, and tells the episodes that are then ready.
pub fn hear(edit reader: Reader, frames: [Frame]) -> List<Text> {
  for frame in frames.sorted_by(frame => frame.time) { reader.push(frame) }
  told(reader.take_episodes())
}

// The same, for a run that then finishes at `end`, or else 1 ms after its last frame.
pub fn hear_all(edit reader: Reader, frames: [Frame], end: Int? = none) -> List<Text> {
  during = hear(edit reader, frames)
  reader.finish(end else ((frames.map(frame => frame.time).max() else 0) + 1 * ms))
  during + told(reader.take_episodes())
}

// Makes a clock call, and tells the episodes that are then ready.
pub fn at_time(edit reader: Reader, time: Int) -> List<Text> {
  reader.advance(time)
  told(reader.take_episodes())
}

// Whether message 200's period is within 0.1% of this one.
pub fn has_period(reader: Reader, period: Int) -> Bool {
  summary = reader.summaries().first_where(each => each.id == watched) else return false
  summary.period is some(found) and (found - period).abs() <= period / 1000
}

pub fn told(episodes: [Episode]) -> List<Text> {
  episodes.map(episode => {
    what = match episode.finding {
      :delay(delay) => "{episode.frames} late by {delay.cause.name}"
      :loss(loss) => "{episode.frames} lost by {loss.cause.name}"
      :restart(_) => "restart"
      :drift(drift) => "drift from {drift.old_period / us} to {drift.new_period / us} us"
      :irregular(irregular) => "lost its period of {irregular.period / us} us"
      :timeout(timeout) => "timeout by {timeout.cause.name}"
      :wrong_cycle(wrong) => "cycle of {wrong.period / us} for {wrong.cycle_time / us} us"
    }

    "{episode.id.number}: {what}, {episode.from / ms}-{episode.to / ms}"
  })
}
