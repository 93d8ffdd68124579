fn power(base: u64, exponent: Size) -> Nat { Nat.from_u64(base).pow(exponent) }

test "a long number and a much shorter one have the library's divisor" (
  long: u64,
  short: u64,
  shared: u64,
  lengths: [u8; 3],
) {
  common = power(shared, lengths[0] % 8)
  a = power(long, 4 * Int(lengths[1])).mul(common)
  b = power(short, lengths[2] % 16).mul(common)
  expect greatest_common(a, b) == a.gcd(b) and greatest_common(b, a) == a.gcd(b)
}
