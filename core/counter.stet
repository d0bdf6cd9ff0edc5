// Rolling counters, and what one reading says about the frames since the last.

// A counter goes up by one in each frame, and after `last` it wraps around to `first`.
pub data Counter { value: u32, first: u32 = 0, last: u32 }

pub type Step = unknown | next | jump(Jump)

// The counter passed over `skipped` of its `size` values.
pub data Jump { skipped: Int, size: Int, is_to_first: Bool } where 1 <= skipped < size <= 1 << 32

pub fn Counter.is_valid(self) -> Bool { @first < @last and @first <= @value <= @last }

pub fn Counter.size(self) -> Int { Int(@last) - Int(@first) + 1 }

// Whether a healthy sender would put `after` in the frame that follows one with `before`.
pub spec fn follows(before: Counter?, after: Counter?) -> Bool {
  a = before else return false
  b = after else return false
  a.is_valid()
    and b.is_valid()
    and a.first == b.first
    and a.last == b.last
    and (Int(b.value) == Int(a.value) + 1 or (a.value == a.last and b.value == b.first))
}

// How many values the counter passed over on its way from `before` to `after`, if it shows that.
pub spec fn passed_over(before: Counter?, after: Counter?) -> Int {
  a = before else return 0
  b = after else return 0
  if not (a.is_valid() and b.is_valid() and a.first == b.first and a.last == b.last) { return 0 }
  if b.value >= a.value { return max(Int(b.value) - Int(a.value) - 1, 0) }
  (Int(a.last) - Int(a.value)) + (Int(b.value) - Int(b.first))
}

// A counter that's missing or stuck, or whose range has changed, says nothing.
pub fn step(before: Counter?, after: Counter?) -> Step {
  claim (result is :next) == follows(before, after)
  claim (if result is :jump(jump) { jump.skipped } else { 0 }) == passed_over(before, after)

  a = before else return :unknown
  b = after else return :unknown
  if not (a.is_valid() and b.is_valid()) { return :unknown }
  if a.first != b.first or a.last != b.last or a.value == b.value { return :unknown }

  size = b.size()
  distance = Int(b.value) - Int(a.value) + if b.value < a.value { size } else { 0 }
  if distance == 1 { return :next }
  :jump(Jump { skipped: distance - 1, size, is_to_first: b.value == b.first })
}

// Whether losing this many frames would cause the jump. The counter may have gone all the way
// round.
pub fn Jump.agrees_with(self, lost: Int) -> Bool { lost % @size == @skipped }

// Where timing can't explain a jump, one to the first value or backward is taken for a fresh start.
pub fn Jump.looks_like_restart(self) -> Bool { @is_to_first or 2 * @skipped >= @size }
