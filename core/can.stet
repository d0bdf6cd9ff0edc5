// What CAN itself decides: which frame wins the wire, and how long it then holds it.

// A message's identifier, which is also its priority. It has 11 bits, or 29 if it's extended.
pub data Id { number: u32, is_extended: Bool = false }

// `fd_switched` is CAN FD with its data sent at the faster rate.
pub type Format = classic | fd | fd_switched

// In bits a second.
pub type BitRate = Int where 1 <= it <= 1_000_000_000
pub data Rates { nominal: BitRate, data: BitRate }

// How long a frame holds the wire, in nanoseconds. It's a range, since the number of stuff bits
// depends on the payload.
pub data Length { shortest: Size, longest: Size } where 1 <= shortest <= longest

pub fn Id.is_valid(self) -> Bool {
  @number < if @is_extended { 1 << 29 } else { 1 << 11 }
}

// The bits that take part in arbitration, in the order that they're sent. The lowest rank wins, and
// no two valid identifiers have the same one.
pub fn Id.rank(self) -> Int {
  if not @is_extended { return Int(@number) << 19 }
  (Int(@number >> 18) << 19) + (1 << 18) + Int(@number & 0x3FFFF)
}

// The first eleven bits decide, then a standard frame beats an extended one, and then the rest
// decide.
pub proof fn rank_follows_arbitration(a: Id, b: Id) {
  claim (a.rank() < b.rank())
    == if a.first_bits() != b.first_bits() {
      a.first_bits() < b.first_bits()
    } else if a.is_extended != b.is_extended {
      b.is_extended
    } else {
      a.number < b.number
    }
}

spec fn Id.first_bits(self) -> Int {
  if @is_extended { Int(@number) / 262_144 } else { Int(@number) }
}

pub fn Format.can_carry(self, bytes: u8) -> Bool {
  bytes <= 8 or (self is not :classic and bytes is 12 | 16 | 20 | 24 | 32 | 48 | 64)
}

// The CRC delimiter, the acknowledgment, the end of the frame and the pause after it.
const trailer_bits = 13

// The length includes the pause between frames, so frames that are sent back to back leave no gap.
pub fn length(id: Id, format: Format, bytes: u8, rates: Rates) -> Length {
  payload = 8 * Int(bytes)
  if format is :classic {
    stuffed = payload + if id.is_extended { 54 } else { 34 }
    shortest = time_of(stuffed + trailer_bits, rates.nominal)
    return Length { shortest, longest: shortest + time_of((stuffed - 1) / 4, rates.nominal) }
  }

  // The rate changes after the header. The checksum's stuff bits are fixed, and are counted in it.
  header = if id.is_extended { 36 } else { 17 }
  stuffed = 5 + payload
  checksum = if bytes <= 16 { 27 } else { 32 }
  rate = if format is :fd_switched { rates.data } else { rates.nominal }
  shortest = time_of(header + trailer_bits, rates.nominal) + time_of(stuffed + checksum, rate)
  header_stuff_bits = (header - 1) / 4
  data_stuff_bits = (header + stuffed - 1) / 4 - header_stuff_bits
  stuffing = time_of(header_stuff_bits, rates.nominal) + time_of(data_stuff_bits, rate)
  Length { shortest, longest: shortest + stuffing }
}

fn time_of(bits: Int, rate: BitRate) -> Int { (bits * 1_000_000_000).ceil_div(rate) }
