// Holds a review's percentage change between its floor and its cap, and carries forward the excess.
// All of the amounts here are fractions of the rent, so 4% is 0.04.
import ./fraction { Fraction, at_most, is_sum, whole }

// What a clause can say about the balance of excess.
pub table ExcessRule | words: Str {
  carry              | "carry excess forward"
  keep               | "keep excess"
  clear              | "clear excess"
}

pub data Collar { floor: Fraction?, cap: Fraction?, excess: ExcessRule? }

// What a review did to the change that its clause asked for.
pub data Outcome {
  floored: Fraction,  // The change once the floor, if any, has raised it.
  applied: Fraction,  // The change that the rent gets.
  banked: Fraction,   // Excess above the cap that this review carries forward.
  used: Fraction,     // Excess from earlier reviews that's part of `applied`.
  carried: Fraction,  // All the excess that's left for later reviews.
}

pub fn Collar.is_crossed(self) -> Bool {
  @floor is some(floor) and @cap is some(cap) and floor.is_above(cap)
}

// The rule: the floor, then the cap, then as much of the `brought` excess as fits under the cap.
pub spec fn Collar.gives(self, change: Fraction, brought: Fraction, outcome: Outcome) -> Bool {
  Outcome { floored, applied, banked, used, carried } = outcome
  raised = if @floor is some(floor) and not at_most(floor, change) { floor } else { change }
  is_capped = if @cap is some(cap) and not at_most(floored, cap) {
    applied == cap and used.top() == 0 and (@excess != :carry or is_sum(floored, banked, cap))
  } else {
    is_sum(applied, floored, used)
      and banked.top() == 0
      and (@cap is not some(cap) or at_most(applied, cap))
  }

  // What's used leaves the balance, what's banked joins it, and only `clear excess` otherwise
  // changes it.
  is_balanced = brought.top() >= 0
    and used.top() >= 0
    and carried.top() >= 0
    and if @excess == :clear {
      carried.top() == 0
    } else {
      (banked.top() == 0 and is_sum(brought, carried, used))
        or (used.top() == 0 and is_sum(carried, brought, banked))
    }

  // Excess is never held back while there's room for it, and moves only under a cap that carries.
  moves_rightly = if @excess == :carry and @cap is some(cap) {
    carried.top() == 0 or at_most(cap, applied)
  } else {
    used.top() == 0 and banked.top() == 0
  }

  floored == raised and is_capped and is_balanced and moves_rightly
}

// `brought` is the excess that earlier reviews have left.
pub fn Collar.apply(self, change: Fraction, brought: Fraction) -> Outcome {
  require not @is_crossed(), not whole(0).is_above(brought)

  claim @gives(change, brought, result)

  // The tenant never pays above the cap, and the landlord never gets less than the floor.
  claim if @cap is some(cap) { at_most(result.applied, cap) }
  claim if @floor is some(floor) { at_most(floor, result.applied) }

  // With no limits, the change is applied as it is.
  claim if @floor is none and @cap is none { result.applied == change }

  // Excess is used only if it's there, and only where there's room under a cap.
  claim at_most(result.used, brought)
  claim if result.used.top() > 0 { @cap is some(cap) and not at_most(cap, result.floored) }

  floored = if @floor is some(floor) and floor.is_above(change) { floor } else { change }
  carried = if @excess == :clear { whole(0) } else { brought }
  plain = Outcome { floored, applied: floored, banked: whole(0), used: whole(0), carried }
  cap = @cap else return plain
  if floored.is_above(cap) {
    if @excess != :carry { return Outcome { ..plain, applied: cap } }
    banked = floored.minus(cap)
    total = brought.plus(banked)

    // This step keeps the proof quick.
    proof banking_keeps_sign(floored, cap, banked, brought, total)
    return Outcome { ..plain, applied: cap, banked, carried: total }
  }

  if @excess != :carry { return plain }
  room = cap.minus(floored)
  proof fraction.sum_is_larger(cap, floored, room)
  if brought.is_above(room) {
    return Outcome { ..plain, applied: cap, used: room, carried: brought.minus(room) }
  }

  applied = floored.plus(brought)
  proof fraction.sums_keep_order(floored, brought, applied, room, cap)
  proof fraction.sum_is_larger(applied, floored, brought)

  // Excess only adds to the change, so the floor still holds.
  prove if @floor is some(floor) { at_most(floor, applied) } by {
    // The floor is at most `floored`, which is at most `applied`.
    if @floor is some(floor) { fraction.at_most_is_transitive(floor, floored, applied) }
  }

  Outcome { ..plain, applied, used: brought, carried: whole(0) }
}

pub proof fn nothing_is_left(
  collar: Collar,
  change: Fraction,
  brought: Fraction,
  outcome: Outcome,
) {
  require collar.gives(change, brought, outcome)
  require collar.excess == :clear or (collar.excess != :carry and brought.top() == 0)
  claim outcome.carried.top() == 0
}

proof fn banking_keeps_sign(
  floored: Fraction,
  cap: Fraction,
  banked: Fraction,
  brought: Fraction,
  total: Fraction,
) {
  require not at_most(floored, cap), is_sum(floored, banked, cap)
  require brought.top() >= 0, is_sum(total, brought, banked)
  claim banked.top() > 0 and total.top() > 0

  // This step keeps the proof quick.
  fraction.sign_is_kept(
    banked,
    floored.top() * cap.bottom() - cap.top() * floored.bottom(),
    floored.bottom() * cap.bottom(),
  )
}
