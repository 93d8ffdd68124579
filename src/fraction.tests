type Divisor = Int where 1 <= it <= 1_000_000

test "decimals add exactly" {
  expect read("0.1")?.plus(ratio(2, 10)) == read("0.3")
  expect ratio(1, 3).times(whole(3)) == whole(1)
  expect whole(1).over(whole(-4)) == ratio(-1, 4)
  expect whole(1).over(whole(0)) is none
}

test "equal values are ==, however they were reached" (a: i32, b: Divisor, c: i32, d: Divisor) {
  x = ratio(a, b)
  y = ratio(c, d)
  expect x.plus(y).minus(y) == x
  if c != 0 { expect x.times(y).over(y) == x }
}

test "only plain decimals are read" {
  expect read("290.60") == ratio(2906, 10)
  expect read(each("", ".", "1.", ".5", "1.2.3", "-1", "+1", "1e3", "1,000", " 1")) is none
}

test "a decimal is written as it was read" (units: u64, decimals: u64) {
  written = "{units}.{decimals}1"
  expect read(written)?.text() == written
}

test "a number that's cut short says so" {
  expect whole(0).text() == "0"
  expect whole(1200).text() == "1200"
  expect ratio(1, 1024).text() == "0.0009765625"
  expect ratio(-2, 3).text() == "-0.666666…"
  expect ratio(-1, 40).percent_text() == "-2.5%"
  expect ratio(2_469_135, 2).money_text() == "1,234,567.50"
  expect ratio(10_000, 3).money_text() == "3,333.333333…"
}

test "in brief, a number is cut short after six decimals, and isn't rounded" {
  expect ratio(1, 64).text(length: :brief) == "0.015625"
  expect ratio(-19_999_999, 10_000_000).text(length: :brief) == "-1.999999…"
  expect ratio(1, 10_000_000).text(length: :brief) == "0.000000…"
  expect whole(1200).text(length: :brief) == "1200"
  expect ratio(1, 256).percent_text(:brief) == "0.390625%"
  expect ratio(1, 512).percent_text(:brief) == "0.195312…%"
  expect ratio(2_469_135, 2).money_text(:brief) == "1,234,567.50"
  expect ratio(1_280_001, 128).money_text(:brief) == "10,000.007812…"
}

// A product of powers, so that two of them are long, and often have factors in common.
data Powers { twos: u8, threes: u8, fives: u8, other: u64, others: u8 }

fn Powers.value(self) -> Integer {
  Integer.from_int(2)
    .pow(@twos)
    .mul(Integer.from_int(3).pow(@threes))
    .mul(Integer.from_int(5).pow(@fives))
    .mul(big.Nat.from_u64(@other).to_integer().add_int(1).pow(@others))
}

// The slow and plain way, which divides the whole result by the library's gcd.
fn in_lowest_terms(top: Integer, bottom: Integer) -> Fraction? {
  common = Integer.from_sign_and_magnitude(bottom.negative, top.magnitude.gcd(bottom.magnitude))
  numerator = (try top.div_rem_floor(common)).quotient
  denominator = (try bottom.div_rem_floor(common)).quotient
  if denominator.is_zero() { none } else { Fraction { numerator, denominator } }
}

test "arithmetic on long fractions gives lowest terms" (parts: [Powers; 4], signs: [i8; 2]) {
  [a, c] = [parts[0].value().mul_int(signs[0]), parts[2].value().mul_int(signs[1])]
  [b, d] = [parts[1].value(), parts[3].value()]
  x = reduced(a, b)
  y = reduced(c, d)
  expect x == in_lowest_terms(a, b)
  expect x.plus(y) == in_lowest_terms(a.mul(d).add(c.mul(b)), b.mul(d))
  expect x.minus(y) == in_lowest_terms(a.mul(d).sub(c.mul(b)), b.mul(d))
  expect x.times(y) == in_lowest_terms(a.mul(c), b.mul(d))
  expect x.over(y) == in_lowest_terms(a.mul(d), b.mul(c))
  expect x.plus(y).minus(y) == x and x.minus(x) == whole(0)
}

test "a long decimal is written in full, unless it never ends" (twos: u8, fives: u8) {
  places = 8 * Int(max(twos, fives)) + 1
  bottom = Integer.from_int(2).pow(8 * Int(twos)).mul(Integer.from_int(5).pow(8 * Int(fives) + 1))
  tiny = reduced(Integer.from_int(1), bottom)
  expect read(tiny.text()) == tiny and tiny.text().size <= places + 2

  threes = reduced(Integer.from_int(1), Integer.from_int(3).pow(each(1, 200)))
  expect whole(1).plus(tiny.times(threes)).text().ends_with("…")
}
