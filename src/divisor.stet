// Finds common divisors of very long numbers, with shortcuts for the shapes that a long lease
// gives. The answers are tested against the library's.
import big { Nat }

// A number of up to this many bits is too short to need a shortcut.
const short_bits = 256

// 5^27 is the largest power of 5 that fits in 64 bits.
const fives_in_a_word = 27

pub fn greatest_common(top: Nat, bottom: Nat) -> Nat {
  bound = decimal_bound(top, bottom) else return by_remainders(top, bottom)
  by_remainders(by_remainders(top, bound), bottom)
}

// An estimate's denominator is nearly all 2s and 5s, of which its numerator has few. For such a
// pair, this gives a short multiple of their greatest common divisor, which is much quicker to work
// with.
fn decimal_bound(top: Nat, bottom: Nat) -> Nat? {
  if not short_bits < bottom.bit_length() <= 4 * top.bit_length() { return none }
  fives = power_of_five(fives_in_a_word)
  if remainder(top, fives).is_zero() { return none }
  (try without_tens(bottom)).mul(fives).shl(try top.trailing_zeros())
}

fn by_remainders(a: Nat, b: Nat) -> Nat {
  if a.bit_length() < b.bit_length() { return by_remainders(b, a) }
  if b.to_u64() == 1 { return Nat.from_u64(1) }
  folded(a, b).gcd(b)
}

// Gives a number with the same remainder as `n`, and at most a few times the modulus's length. It
// only multiplies, which is three times as quick as dividing a carried balance's denominator.
fn folded(n: Nat, modulus: Nat) -> Nat {
  width = modulus.bit_length()
  if width <= short_bits or n.bit_length() <= 4 * width { return n }

  // `places[level]` is the remainder of 2^bits, for the `bits` of that level below. Each fold then
  // replaces the number's upper half with a product that's about as long as its lower half.
  var places: List<Nat> = [remainder(Nat.from_u64(1).shl(2 * width), modulus)]
  while (4 * width) << places.size < 2 * n.bit_length() {
    last = places[places.size - 1]
    places.push(remainder(last.mul(last), modulus))
  }

  var rest = copy n
  for level, place in reverse places {
    bits = (2 * width) << level
    rest = rest.shr(bits).mul(place).add(rest.low_bits(bits))
  }

  rest
}

// Divides `n` by 2s and 5s until it's short, or is none if it finds that it can't. It always can if
// `n` has no other factor.
pub fn without_tens(n: Nat) -> Nat? {
  odd = n.shr(try n.trailing_zeros())
  surplus = odd.bit_length() - short_bits
  if surplus <= 0 { return odd }

  // A bit is a little more than 0.4306765 of a factor of 5. Trying a few first is much cheaper.
  fives = surplus.mul_div(4_306_765, 10_000_000, :down) else panic("it's less than the surplus")
  if not remainder(odd, power_of_five(min(fives, fives_in_a_word))).is_zero() { return none }
  division = try odd.div_rem(power_of_five(fives))
  if division.remainder.is_zero() { division.quotient } else { none }
}

fn power_of_five(exponent: Size) -> Nat { Nat.from_u64(5).pow(exponent) }

fn remainder(n: Nat, modulus: Nat) -> Nat {
  (n.div_rem(modulus) else panic("a modulus isn't zero")).remainder
}
