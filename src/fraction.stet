// Exact numbers of any size. A ratio of two index figures seldom ends as a decimal, so every value
// is kept as a fraction until the lease says to round it.
//
// In a long lease they reach a million digits, and finding the common divisor of two such numbers
// is far slower than multiplying them. So each operation cancels between its operands' parts, and
// doesn't reduce its whole result.
import big { Integer }
import ./divisor { greatest_common, surely_has_other_factor }

// Always in lowest terms, so `==` compares values.
pub type Fraction { numerator: Integer, denominator: Integer }
  claim @denominator.value() > 0

pub spec fn Fraction.top(self) -> Int { @numerator.value() }

pub spec fn Fraction.bottom(self) -> Int {
  claim result > 0

  @denominator.value()
}

// Whether this number is exactly `top / bottom`.
pub spec fn Fraction.equals(self, top: Int, bottom: Int) -> Bool {
  @top() * bottom == top * @bottom()
}

pub spec fn at_most(a: Fraction, b: Fraction) -> Bool {
  a.top() * b.bottom() <= b.top() * a.bottom()
}

// Whether `total` is exactly `a + b`.
pub spec fn is_sum(total: Fraction, a: Fraction, b: Fraction) -> Bool {
  total.equals(a.top() * b.bottom() + b.top() * a.bottom(), a.bottom() * b.bottom())
}

pub proof fn at_most_is_transitive(a: Fraction, b: Fraction, c: Fraction) {
  require at_most(a, b), at_most(b, c)
  claim at_most(a, c)
}

// `total` is `start + part`, and `limit` is `start + room`.
pub proof fn sums_keep_order(
  start: Fraction,
  part: Fraction,
  total: Fraction,
  room: Fraction,
  limit: Fraction,
) {
  require is_sum(total, start, part), is_sum(limit, room, start), at_most(part, room)
  claim at_most(total, limit)

  // Both sums are put over one denominator, where only their numerators need comparing.
  spec common = start.bottom() * part.bottom() * room.bottom()
  spec low = (start.top() * part.bottom() + part.top() * start.bottom()) * room.bottom()
  spec high = (room.top() * start.bottom() + start.top() * room.bottom()) * part.bottom()
  numerators_keep_order(total, low, limit, high, common)
}

proof fn numerators_keep_order(a: Fraction, low: Int, b: Fraction, high: Int, common: Int) {
  require common > 0, a.equals(low, common), b.equals(high, common), low <= high
  claim at_most(a, b)
}

pub proof fn sum_is_larger(total: Fraction, start: Fraction, part: Fraction) {
  require is_sum(total, start, part), part.top() >= 0
  claim at_most(start, total)
  claim if part.top() > 0 { not at_most(total, start) }
}

pub proof fn sign_is_kept(a: Fraction, top: Int, bottom: Int) {
  require a.equals(top, bottom), bottom > 0
  claim (a.top() > 0) == (top > 0)
}

// A product doesn't depend on how its factors are written.
pub proof fn product_is_exact(
  product: Fraction,
  a: Fraction,
  a_top: Int,
  a_bottom: Int,
  b: Fraction,
  b_top: Int,
  b_bottom: Int,
) {
  require a.equals(a_top, a_bottom), b.equals(b_top, b_bottom)
  require product.equals(a.top() * b.top(), a.bottom() * b.bottom())
  claim product.equals(a_top * b_top, a_bottom * b_bottom)
}

// Nor does a sum with 1.
pub proof fn one_more_is_exact(total: Fraction, a: Fraction, top: Int, bottom: Int) {
  require total.equals(a.bottom() + a.top(), a.bottom()), a.equals(top, bottom)
  claim total.equals(bottom + top, bottom)
}

// A difference doesn't depend on how the part that's taken away is written.
pub proof fn difference_is_exact(
  difference: Fraction,
  a: Fraction,
  b: Fraction,
  b_top: Int,
  b_bottom: Int,
) {
  require is_sum(a, difference, b), b.equals(b_top, b_bottom)
  claim difference.equals(a.top() * b_bottom - b_top * a.bottom(), a.bottom() * b_bottom)
}

pub fn whole(n: Int) -> Fraction {
  claim result.top() == n and result.bottom() == 1

  Fraction { numerator: Integer.from_int(n), denominator: Integer.from_int(1) }
}

pub fn ratio(top: Int, bottom: Int) -> Fraction {
  require bottom > 0
  claim result.equals(top, bottom)

  reduced(Integer.from_int(top), Integer.from_int(bottom))
}

fn reduced(top: Integer, bottom: Integer) -> Fraction {
  proved require bottom.value() != 0
  claim result.equals(top.value(), bottom.value())

  size = greatest_common(top.magnitude, bottom.magnitude)
  common = Integer.from_sign_and_magnitude(bottom.negative, size)
  Fraction { numerator: exact_quotient(top, common), denominator: exact_quotient(bottom, common) }
}

// A greatest common divisor is only tested, so this checks that it really divides.
fn exact_quotient(n: Integer, divisor: Integer) -> Integer {
  claim result.value() * divisor.value() == n.value() and divisor.value() != 0

  if divisor.to_int() == 1 { return n }
  division = n.div_rem_floor(divisor) else panic("a common divisor isn't zero")
  if not division.remainder.is_zero() { panic("a common divisor leaves no remainder") }
  division.quotient
}

pub fn Fraction.plus(self, other: Fraction) -> Fraction {
  claim is_sum(result, self, other)

  // Both are in lowest terms, so only a factor that their denominators share can cancel.
  shared = greatest_common(@denominator.magnitude, other.denominator.magnitude).to_integer()
  mine = exact_quotient(@denominator, shared)
  theirs = exact_quotient(other.denominator, shared)
  part = reduced(@numerator.mul(theirs).add(other.numerator.mul(mine)), shared)
  Fraction { numerator: part.numerator, denominator: mine.mul(theirs.mul(part.denominator)) }
}

pub fn Fraction.minus(self, other: Fraction) -> Fraction {
  claim is_sum(self, result, other)

  @plus(Fraction { ..other, numerator: other.numerator.neg() })
}

pub fn Fraction.times(self, other: Fraction) -> Fraction {
  claim result.equals(@top() * other.top(), @bottom() * other.bottom())

  coprime_product(reduced(@numerator, other.denominator), reduced(other.numerator, @denominator))
}

// Returns none for a division by zero.
pub fn Fraction.over(self, other: Fraction) -> Fraction? {
  claim (result is none) == (other.top() == 0)
  claim if result is some(quotient) {
    quotient.equals(@top() * other.bottom(), @bottom() * other.top())
  }

  if other.numerator.is_zero() { return none }
  coprime_product(reduced(@numerator, other.numerator), reduced(other.denominator, @denominator))
}

// For two fractions that have nothing to cancel between them.
fn coprime_product(a: Fraction, b: Fraction) -> Fraction {
  claim result.top() == a.top() * b.top() and result.bottom() == a.bottom() * b.bottom()

  Fraction {
    numerator: a.numerator.mul(b.numerator),
    denominator: a.denominator.mul(b.denominator),
  }
}

pub fn Fraction.is_above(self, other: Fraction) -> Bool {
  claim result == not at_most(self, other)

  @numerator.mul(other.denominator).compare(other.numerator.mul(@denominator)) > 0
}

// Whether this is more than that many percent above or below `base`.
pub fn Fraction.strays_from(self, base: Fraction, percent: u8) -> Bool {
  spec mine = @top() * base.bottom()
  spec theirs = base.top() * @bottom()
  claim result == (100 * (mine - theirs).abs() > percent * theirs)

  scaled_base = base.numerator.mul(@denominator)
  gap = @numerator.mul(base.denominator).sub(scaled_base).abs()
  gap.mul_int(100).compare(scaled_base.mul_int(percent)) > 0
}

pub fn Fraction.is_positive(self) -> Bool {
  claim result == (@top() > 0)

  @numerator.compare(Integer.from_int(0)) > 0
}

pub fn Fraction.reaches_power_of_ten(self, exponent: Size) -> Bool {
  claim result == (@top() >= big.power(10, exponent) * @bottom())

  @numerator.compare(Integer.from_int(10).pow(exponent).mul(@denominator)) >= 0
}

// Returns how many whole times `step` goes into this number, rounded as `mode` says.
pub fn Fraction.in_steps(self, step: Fraction, mode: Round) -> Fraction {
  require step.is_positive()

  claim result.bottom() == 1
  claim big.is_rounded_quotient(result.top(), @top() * step.bottom(), @bottom() * step.top(), mode)

  count = @numerator.mul(step.denominator).div_rounded(@denominator.mul(step.numerator), mode)
  Fraction { numerator: count else panic("a step isn't zero"), denominator: Integer.from_int(1) }
}

// What 1 grows to over these years, at each rate in turn and then at the last for the rest. It's
// put in lowest terms only once, since doing that for each year would make a long forecast slow.
pub fn compounded(rates: [Fraction], years: Size) -> Fraction {
  require rates.size > 0
  claim result.equals(grown_top(rates, years), grown_bottom(rates, years))

  listed = min(years, rates.size - 1)
  var top = Integer.from_int(1), bottom = Integer.from_int(1)
  for done, rate in rates[..listed] {
    invariant top.value() == grown_top(rates, done) and bottom.value() == grown_bottom(rates, done)

    top = top.mul(rate.denominator.add(rate.numerator))
    bottom = bottom.mul(rate.denominator)
  }

  last = rates[rates.size - 1]
  proof last_rate_repeats(rates, listed, years - listed)
  reduced(
    top.mul(last.denominator.add(last.numerator).pow(years - listed)),
    bottom.mul(last.denominator.pow(years - listed)),
  )
}

// The first year is year 0.
pub spec fn rate_in(rates: [Fraction], year: Int) -> Fraction {
  require rates.size > 0, year >= 0

  if year < rates.size { rates[year] } else { rates[rates.size - 1] }
}

// This and `grown_bottom` multiply by 1 + each year's rate, one year at a time.
pub spec fn grown_top(rates: [Fraction], years: Int) -> Int {
  require rates.size > 0
  claim if every rate in rates { rate.bottom() + rate.top() > 0 } { result > 0 }

  if years <= 0 { return 1 }
  rate = rate_in(rates, years - 1)
  grown_top(rates, years - 1) * (rate.bottom() + rate.top())
}

pub spec fn grown_bottom(rates: [Fraction], years: Int) -> Int {
  require rates.size > 0
  claim result > 0

  if years <= 0 {
    1
  } else {
    grown_bottom(rates, years - 1) * rate_in(rates, years - 1).bottom()
  }
}

proof fn last_rate_repeats(rates: [Fraction], listed: Int, more: Int) {
  require rates.size > 0, more == 0 or (more > 0 and listed == rates.size - 1)
  decreases more

  spec last = rates[rates.size - 1]
  claim grown_top(rates, listed + more)
    == grown_top(rates, listed) * big.power(last.bottom() + last.top(), more)
  claim grown_bottom(rates, listed + more)
    == grown_bottom(rates, listed) * big.power(last.bottom(), more)

  if more > 0 { last_rate_repeats(rates, listed, more - 1) }
}

// Reads plain digits with an optional decimal point between them, such as 290.6.
pub fn read(text: Str) -> Fraction? {
  (units, after_point) = text.cut('.')
  if units.is_empty() or after_point == "" { return none }
  decimals = after_point else ""
  digits = try big.Nat.parse_decimal("{units}{decimals}")
  reduced(digits.to_integer(), Integer.from_int(10).pow(decimals.size))
}

// How many places are shown of a number that's cut short.
const places_shown = 6

// In full, a number is cut short only if its decimals never end. In brief, any long one is.
pub type Length = full | brief

// Writes at least `min_places` decimals. A number that's cut short ends with "…", so that one which
// looks exact always is.
pub fn Fraction.text(self, min_places: Size = 0, length: Length = :full) -> Text {
  sign = if @numerator.negative { "-" } else { "" }
  (digits, is_exact) = @digits_to(@places_to_try(length))
  if not is_exact { return "{sign}{@digits_to(places_shown).0}…" }

  (units, after_point) = digits.without_trailing_zeros().cut('.')
  decimals = (after_point else "").pad_end(min_places, '0')
  if decimals.is_empty() { "{sign}{units}" } else { "{sign}{units}.{decimals}" }
}

// How many places to work out, to see whether the decimals end within them.
fn Fraction.places_to_try(self, length: Length) -> Size {
  if length == :brief { return places_shown }

  // These decimals never end, and it would be slow to find that out from the digits.
  if surely_has_other_factor(@denominator.magnitude) { return places_shown }

  // If they do end, the denominator is 2^a * 5^b. That needs max(a, b) places, which is less than
  // its length in bits.
  @denominator.magnitude.bit_length()
}

// Returns the digits up to this many places with no sign, and whether that's all of them.
fn Fraction.digits_to(self, places: Size) -> (Text, Bool) {
  scaled = @numerator.abs().mul(Integer.from_int(10).pow(places))
  division = scaled.div_rem_floor(@denominator) else panic("a denominator isn't zero")
  digits = division.quotient.decimal().pad_start(places + 1, '0')
  point = digits.size - places
  ("{digits[..point]}.{digits[point..]}", division.remainder.is_zero())
}

pub fn Fraction.percent_text(self, length: Length = :full) -> Text {
  "{@times(whole(100)).text(length: length)}%"
}

// Has thousands separators, and two decimals or more.
pub fn Fraction.money_text(self, length: Length = :full) -> Text { @text(2, length).with_commas() }
