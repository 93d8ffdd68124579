// Finds common divisors of very long numbers, with shortcuts for the shapes that a long lease
// gives. The answers are tested against the library's.
import big { Nat }

// A number of up to this many bits is too short to need a shortcut.
const short_bits = 256

pub fn greatest_common(a: Nat, b: Nat) -> Nat {
  if a.bit_length() < b.bit_length() { return greatest_common(b, a) }
  if b.to_u64() == 1 { return Nat.from_u64(1) }
  folded(a, b).gcd(b)
}

// Gives a number with the same remainder as `n`, and at most a few times the modulus's length. It
// only multiplies, which is three times as quick as dividing a carried balance's denominator.
fn folded(n: Nat, modulus: Nat) -> Nat {
  width = modulus.bit_length()
  if width <= short_bits or n.bit_length() <= 4 * width { return n }

  // `places[level]` is the remainder of 2^bits, for the `bits` of that level below. Each fold then
  // replaces the number's upper half with a product that's about as long as its lower half.
  var places: List<Nat> = [remainder(Nat.from_u64(1).shl(2 * width), modulus)]
  while (4 * width) << places.size < 2 * n.bit_length() {
    last = places[places.size - 1]
    places.push(remainder(last.mul(last), modulus))
  }

  var rest = copy n
  for level, place in reverse places {
    bits = (2 * width) << level
    rest = rest.shr(bits).mul(place).add(rest.low_bits(bits))
  }

  rest
}

fn remainder(n: Nat, modulus: Nat) -> Nat {
  (n.div_rem(modulus) else panic("a modulus isn't zero")).remainder
}
