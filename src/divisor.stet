// Finds common divisors of very long numbers, with shortcuts for the shapes that a long lease
// gives. The answers are tested against the library's.
import big { Nat }

// A number of up to this many bits is too short to need a shortcut.
const short_bits = 256

// 5^27 is the largest power of 5 that fits in 64 bits.
const fives_in_a_word = 27

// Whether `a` is so much the longer that most of the work lies in dividing it by `b`. That's where
// `folded` helps, and `decimal_bound` is for the other pairs. The 4 is only a rough cutoff, and any
// other would give the same answers.
fn is_much_longer(a: Nat, b: Nat) -> Bool { a.bit_length() > 4 * b.bit_length() }

fn is_short(n: Nat) -> Bool { n.bit_length() <= short_bits }

pub fn greatest_common(top: Nat, bottom: Nat) -> Nat {
  bound = decimal_bound(top, bottom) else return by_remainders(top, bottom)
  by_remainders(by_remainders(top, bound), bottom)
}

// An estimate's denominator is nearly all 2s and 5s, of which its numerator has few. For such a
// pair, this gives a short multiple of their greatest common divisor, which is much quicker to work
// with.
fn decimal_bound(top: Nat, bottom: Nat) -> Nat? {
  // The cost of this grows with the length of `bottom`, but the saving only with that of `top`.
  if is_short(bottom) or is_much_longer(bottom, top) { return none }

  fives = power_of_five(fives_in_a_word)
  if remainder(top, fives).is_zero() { return none }

  // The divisor has no more 2s than `top`, and fewer 5s than `fives`. Its other factors are all in
  // the short part of `bottom`.
  (try short_part(bottom)).mul(fives).shl(try top.trailing_zeros())
}

fn by_remainders(a: Nat, b: Nat) -> Nat {
  if a.bit_length() < b.bit_length() { return by_remainders(b, a) }
  if b.to_u64() == 1 { return Nat.from_u64(1) }
  folded(a, b).gcd(b)
}

// Gives a number with the same remainder as `n`, shortened to a few times the modulus's length if
// that's worthwhile. It mostly multiplies, which is three times as quick as dividing a carried
// balance's denominator.
fn folded(n: Nat, modulus: Nat) -> Nat {
  // Finding the place values takes divisions of its own, which only a much longer `n` pays for.
  if is_short(modulus) or not is_much_longer(n, modulus) { return n }

  // Each level cuts the number `lowest_cut << level` bits from its end, and there's a level for
  // each such cut that's inside `n`. Its place value is the remainder of 2 to that power. That's as
  // long as the modulus, so a cut has to be further in than that to make the number any shorter.
  lowest_cut = 2 * modulus.bit_length()
  var place_values: List<Nat> = [remainder(Nat.from_u64(1).shl(lowest_cut), modulus)]
  while (lowest_cut << place_values.size) < n.bit_length() {
    last = place_values[place_values.size - 1]
    place_values.push(remainder(last.mul(last), modulus))
  }

  // Each fold replaces the number's upper half with a product that's about as long as its lower.
  var rest = copy n
  for level, place_value in reverse place_values {
    cut = lowest_cut << level
    rest = rest.shr(cut).mul(place_value).add(rest.low_bits(cut))
  }

  rest
}

// A quick test, which is true only if `n` has a prime factor other than 2 and 5. False settles
// nothing, and is the answer for a short number such as 3.
pub fn surely_has_other_factor(n: Nat) -> Bool { short_part(n) is none }

// Takes out all of the 2s in `n`, and then as many 5s as bring it down to about `short_bits`, so
// some 5s may be left. Is none if `n` doesn't have that many.
fn short_part(n: Nat) -> Nat? {
  odd = n.shr(try n.trailing_zeros())
  surplus = odd.bit_length() - short_bits
  if surplus <= 0 { return odd }

  // A bit is a little more than 0.4306765 of a factor of 5. Trying a few first is much cheaper.
  fives = surplus.mul_div(4_306_765, 10_000_000, :down) else panic("it's less than the surplus")
  if not remainder(odd, power_of_five(min(fives, fives_in_a_word))).is_zero() { return none }
  division = try odd.div_rem(power_of_five(fives))
  if division.remainder.is_zero() { division.quotient } else { none }
}

fn power_of_five(exponent: Size) -> Nat { Nat.from_u64(5).pow(exponent) }

fn remainder(n: Nat, modulus: Nat) -> Nat {
  (n.div_rem(modulus) else panic("a modulus isn't zero")).remainder
}
