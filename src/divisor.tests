fn power(base: u64, exponent: Size) -> Nat { Nat.from_u64(base).pow(exponent) }

test "a long number and a much shorter one have the library's divisor" (
  long: u64,
  short: u64,
  shared: u64,
  lengths: [u8; 3],
) {
  common = power(shared, lengths[0] % 8)
  a = power(long, 4 * Int(lengths[1])).mul(common)
  b = power(short, lengths[2] % 16).mul(common)
  expect greatest_common(a, b) == a.gcd(b) and greatest_common(b, a) == a.gcd(b)
}

// Each count is on both sides of what's short, and of the 5s that fit in a word.
test "a long decimal's parts have the library's divisor" {
  shared = power(21, each(0, 1, 70))
  top = power(11, 200).mul(shared).mul(power(5, each(0, 1, 26, 27, 28, 400))).shl(each(0, 3, 900))
  bottom = shared.mul(power(5, each(0, 1, 27, 110, 111, 300))).shl(each(0, 2, 700))
  expect greatest_common(top, bottom) == top.gcd(bottom)
  expect greatest_common(bottom, top) == top.gcd(bottom)
}
