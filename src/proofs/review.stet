// The lemmas about one review. None of this is run.
part of review

pub proof fn leaves_no_excess(
  held: Review,
  clause: Clause,
  figures: Figures,
  definitions: [Definition],
) {
  require held.follows(clause, figures, definitions), clause.ends_excess()
  claim held.outcome.carried.top() == 0

  collar.nothing_is_left(held.collar, held.change, held.brought, held.outcome)
}

// If the change that a `new rent` asks for is applied in full, it gives that rent.
proof fn new_rent_is_reached(before: Fraction, asked: Fraction, change: Fraction, after: Fraction) {
  require after.equals(
    before.top() * (change.bottom() + change.top()),
    before.bottom() * change.bottom(),
  )

  spec is_in_full = meaning.growth(:number(before), :number(asked)) == Value.number(change)
  claim if is_in_full { after.equals(asked.top(), asked.bottom()) }

  if is_in_full and asked.over(before) is some(ratio) {
    change_leads_back(before, asked, ratio, change, after)
  }
}

// Changing `before` by `asked / before - 1` gives `asked`.
proof fn change_leads_back(
  before: Fraction,
  asked: Fraction,
  ratio: Fraction,
  change: Fraction,
  after: Fraction,
) {
  require before.top() != 0,
    ratio.equals(asked.top() * before.bottom(), asked.bottom() * before.top())
  require ratio.equals(change.top() + change.bottom(), change.bottom())
  require after.equals(
    before.top() * (change.bottom() + change.top()),
    before.bottom() * change.bottom(),
  )
  claim after.equals(asked.top(), asked.bottom())

  fraction.product_is_exact(
    after,
    before,
    before.top(),
    before.bottom(),
    ratio,
    asked.top() * before.bottom(),
    asked.bottom() * before.top(),
  )
}
