// The ways that a lease can say to round, such as "to 0.01 half up".
import big
import ./fraction { Fraction }

// Up is away from zero, and down is toward it.
pub table Mode | words: Str  | round: Round {
  up           | "up"        | :up
  down         | "down"      | :down
  half_up      | "half up"   | :half_up
  half_down    | "half down" | :half_down
  half_even    | "half even" | :half_even
}

// This is written out, so that a slip in the table's `round` isn't in the claims too.
spec fn Mode.meaning(self) -> Round {
  match self {
    :up => :up
    :down => :down
    :half_up => :half_up
    :half_down => :half_down
    :half_even => :half_even
  }
}

pub data Rounding { step: Fraction, mode: Mode } where step.is_positive()

// Whether `rounded` is this many steps, and that's the count which the mode picks for `exact`.
spec fn Rounding.gives(self, exact: Fraction, steps: Int, rounded: Fraction) -> Bool {
  rounded.equals(steps * @step.top(), @step.bottom())
    and big.is_rounded_quotient(
      steps,
      exact.top() * @step.bottom(),
      exact.bottom() * @step.top(),
      @mode.meaning(),
    )
}

pub spec fn Rounding.rounds(self, exact: Fraction, rounded: Fraction) -> Bool {
  any steps: Fraction { @gives(exact, steps.top(), rounded) }
}

pub fn Rounding.apply(self, exact: Fraction) -> Fraction {
  claim @rounds(exact, result)
  claim if exact.top() >= 0 { result.top() >= 0 }

  exact.in_steps(@step, @mode.round).times(@step)
}

pub fn Rounding.text(self) -> Text { "to {@step.text()} {@mode.words}" }
