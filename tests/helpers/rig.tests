// A generated bench, with any settings, any kind of frame and timestamps as rough as they may be.

import bustiming { Episode, Format, Frame, Id, Percent, Reader, Settings }
import random { Rng }
import ./bench { Queued, Sent, arbitrate, counted_if, cyclic, ms, us }
import ./runs { run_to_end }

// How the interface's timestamps are wrong. With `extreme`, each is exact or as late as it may be.
pub type Stamping = rounded | noisy | extreme

pub data Shape { is_extended: Bool, format: Format, length: u8 }

// Message n has `shapes[n]`. The lower its number is, the more urgent it is.
pub data Rig { settings: Settings, stamping: Stamping, shapes: List<Shape>, rng: Rng }

pub fn one_of(edit rng: Rng, choices: [Int]) -> Int { choices[rng.below(choices.size)] }

pub fn Rig.new(seed: u64, tolerance_percent: Percent, messages: Size) -> Rig {
  var rng = random.new(seed)
  bit_rate = one_of(edit rng, [125_000, 250_000, 500_000, 1_000_000])
  settings = Settings {
    bit_rate,
    data_bit_rate: bit_rate * one_of(edit rng, [1, 2, 5, 8]),
    timestamp_error: one_of(edit rng, [0, 5, 50, 1000]) * us,
    tolerance_percent,
    drift_ppm: one_of(edit rng, [0, 100, 2000, 20_000]),
    history_frames: one_of(edit rng, [0, 1, 20, 250_000]),
  }

  shapes = List.filled_by(messages, _ => any_shape(edit rng))
  Rig { settings, stamping: Stamping.all[rng.below(3)], shapes, rng }
}

fn any_shape(edit rng: Rng) -> Shape {
  format = Format.all[rng.below(3)]
  length = if format is :classic {
    rng.below(9)
  } else {
    one_of(edit rng, [0, 3, 8, 12, 16, 20, 24, 32, 48, 64])
  }

  Shape { is_extended: rng.below(2) == 1, format, length: u8(length) }
}

pub fn Rig.id(self, number: u32) -> Id {
  is_extended = @shapes[number].is_extended
  Id { number: if is_extended { (number << 18) + 0x3FFFF - number } else { number }, is_extended }
}

// How long a frame holds the wire, with `stuffing` percent of the stuff bits that it could have.
// It's counted field by field, and shares nothing with the library.
pub fn Rig.duration(self, number: u32, stuffing: Int) -> Int {
  Shape { is_extended, format, length } = @shapes[number]
  bit = 1000 * ms / @settings.bit_rate
  arbitration = 1 + 11 + (if is_extended { 2 + 18 } else { 0 }) + 1
  payload = 4 + 8 * Int(length)
  trailer = 1 + 2 + 7 + 3
  if format is :classic {
    stuffed = arbitration + 2 + payload + 15
    return (stuffed + (stuffed - 1) / 4 * stuffing / 100 + trailer) * bit
  }

  head = arbitration + if is_extended { 3 } else { 4 }
  checksum = 4 + if length <= 16 { 17 + 6 } else { 21 + 7 }
  slow = head + (head - 1) / 4 * stuffing / 100 + trailer
  fast = 1 + payload + ((head + payload) / 4 - (head - 1) / 4) * stuffing / 100 + checksum
  slow * bit + fast * if format is :fd_switched { 1000 * ms / @settings.data_bit_rate } else { bit }
}

// How far out a frame's start can be, by its stuff bits and the timestamps' error.
pub fn Rig.blur(self, number: u32) -> Int {
  @duration(number, 100) - @duration(number, 0) + @settings.timestamp_error
}

// How long it can take to send one frame of each message.
pub fn Rig.round(self) -> Int {
  List.filled_by(@shapes.size, at => @duration(u32(at), 100)).sum()
}

// A healthy message, which may have a counter. Its clock is up to 1,000 ppm out.
pub fn Rig.healthy(edit self, number: u32, start: Int, period: Int, frames: Size) -> List<Queued> {
  queued = cyclic(number, start, period + period * (@rng.below(2001) - 1000) / 1_000_000, frames)
  counted_if(@rng.below(2) == 0, queued)
}

// Two thirds of the frames have no stuff bits, or as many as they can.
pub fn Rig.transmit(edit self, queued: [Queued]) -> List<Sent> {
  arbitrate(queued, each => {
    stuffing = (@rng.below(300) - 100).clamp(0, 100)
    @duration(each.number, stuffing)
  })
}

pub fn Rig.stamp(edit self, sent: [Sent]) -> List<Frame> {
  error = @settings.timestamp_error
  var frames = List<Frame>(), time = 0
  for Sent { queued, ended, .. } in sent {
    time = max(time, match @stamping {
      :rounded => ended.round_up(max(error, 1))
      :noisy => ended + @rng.below(error + 1)
      :extreme => ended + error * @rng.below(2)
    })

    Shape { format, length, .. } = @shapes[queued.number]
    frames.push(Frame { time, id: @id(queued.number), format, length, counter: queued.counter })
  }

  frames
}

pub fn Rig.episodes_of(edit self, sent: [Sent]) -> List<Episode> {
  var reader = Reader(@settings)
  run_to_end(edit reader, @stamp(sent))
}
