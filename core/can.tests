fn standard(number: u32) -> Id { Id { number } }
fn extended(number: u32) -> Id { Id { number, is_extended: true } }

// At these rates a nominal bit takes 1,000 ns, and a data bit 250.
fn nanoseconds(id: Id, format: Format, bytes: u8) -> (Int, Int) {
  Length { shortest, longest } =
    length(id, format, bytes, Rates { nominal: 1_000_000, data: 4_000_000 })
  (shortest, longest)
}

test nanoseconds {
  standard(1), :classic, 0      => (47_000, 55_000)
  standard(1), :classic, 8      => (111_000, 135_000)
  extended(1), :classic, 8      => (131_000, 160_000)
  standard(1), :fd, 8           => (126_000, 147_000)
  standard(1), :fd, 64          => (579_000, 712_000)
  extended(1), :fd, 64          => (598_000, 736_000)
  standard(1), :fd_switched, 64 => (167_250, 203_500)
}

test "the first eleven bits decide who wins, and then a standard frame beats an extended one" {
  winners_first = [
    extended(0x3FFFF),
    standard(1),
    extended(0x40000),
    extended(0x7FFFF),
    standard(2),
    standard(0x7FF),
    extended(0x1FFFFFFF),
  ]

  for at in 1..winners_first.size {
    expect winners_first[at - 1].rank() < winners_first[at].rank()
  }
}

test "an identifier has 11 bits or 29" {
  expect standard(0x7FF).is_valid() and not standard(0x800).is_valid()
  expect extended(0x1FFFFFFF).is_valid() and not extended(0x20000000).is_valid()
}

test "only FD carries more than eight bytes, and only in its own sizes" {
  expect Format.classic.can_carry(8) and not Format.classic.can_carry(12)
  expect Format.fd.can_carry(64) and not Format.fd.can_carry(9) and not Format.fd.can_carry(65)
}
