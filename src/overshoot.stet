// Finds how far rounding took a review's rent past its floor or its cap, for the working to warn
// of. Less than 0.01 doesn't count.
import ./fraction { Fraction, whole }
import ./review { Review, rent_after }

pub fn below_floor(held: Review) -> Fraction? {
  claim if held.collar.floor is some(floor) {
    is_reported(result, -past_top(held, floor), past_bottom(held, floor))
  } else {
    result is none
  }

  floor = try held.collar.floor
  gap = whole(0).minus(past(held, floor))
  proof counts_by_value(gap, -past_top(held, floor), past_bottom(held, floor))
  if counts(gap) { gap } else { none }
}

pub fn above_cap(held: Review) -> Fraction? {
  claim if held.collar.cap is some(cap) {
    is_reported(result, past_top(held, cap), past_bottom(held, cap))
  } else {
    result is none
  }

  cap = try held.collar.cap
  gap = past(held, cap)
  proof counts_by_value(gap, past_top(held, cap), past_bottom(held, cap))
  if counts(gap) { gap } else { none }
}

// Whether `gap` is exactly `top / bottom` if that's 0.01 or more, and none if it's less.
spec fn is_reported(gap: Fraction?, top: Int, bottom: Int) -> Bool {
  if 100 * top >= bottom { gap is some(amount) and amount.equals(top, bottom) } else { gap is none }
}

// The new rent, less the old rent changed by `limit`.
fn past(held: Review, limit: Fraction) -> Fraction {
  claim result.equals(past_top(held, limit), past_bottom(held, limit))

  before = held.occasion.rent
  bound = rent_after(before, limit)
  gap = held.rent.minus(bound)
  proof fraction.difference_is_exact(
    gap,
    held.rent,
    bound,
    before.top() * (limit.bottom() + limit.top()),
    before.bottom() * limit.bottom(),
  )
  gap
}

spec fn past_top(held: Review, limit: Fraction) -> Int {
  held.rent.top() * held.occasion.rent.bottom() * limit.bottom()
    - held.occasion.rent.top() * (limit.bottom() + limit.top()) * held.rent.bottom()
}

spec fn past_bottom(held: Review, limit: Fraction) -> Int {
  claim result > 0

  held.rent.bottom() * held.occasion.rent.bottom() * limit.bottom()
}

fn counts(gap: Fraction) -> Bool {
  claim result == (100 * gap.top() >= gap.bottom())

  not fraction.ratio(1, 100).is_above(gap)
}

proof fn counts_by_value(gap: Fraction, top: Int, bottom: Int) {
  require bottom > 0, gap.equals(top, bottom)
  claim (100 * gap.top() >= gap.bottom()) == (100 * top >= bottom)
}
