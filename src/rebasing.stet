// Figures from before and after an index was rebased can't be compared, so a review mustn't use
// both.
import time { Date, YearMonth }
import ./evaluation { Note }
import ./figures { Figure, Figures, Rebasing }

// A file's rebasings. They're found once and sorted, so that no review has to go through them all.
pub type Rebasings { sorted: List<Rebasing> }
  claim every later in 0..@sorted.size {
    every earlier in 0..later { order(@sorted[earlier]) <= order(@sorted[later]) }
  }

fn order(one: Rebasing) -> (Text, Date, YearMonth) { (one.index, one.published, one.month) }

pub spec fn Rebasings.are_those_of(self, figures: Figures) -> Bool {
  every one: Rebasing { @sorted.has(one) == figures.has_rebasing(one) }
}

pub fn Rebasings.new(figures: Figures) -> Rebasings {
  claim result.are_those_of(figures)

  Rebasings { sorted: figures.rebasings().sorted_by(order) }
}

// Of the rebasings that divide these figures, gives the earliest published, and then the one for
// the earliest month. The indexes' names settle a tie.
pub fn Rebasings.first_dividing(self, used: [Figure]) -> Rebasing? {
  claim if result is some(first) { @sorted.has(first) and divides(first, used) }
  claim every other in @sorted {
    if divides(other, used) { result is some(first) and not is_sooner(other, first) }
  }

  var first: Rebasing? = none
  for done, older in used {
    invariant every other in @sorted {
      if has_older(used[..done], other) and has_newer(used, other) {
        first is some(one) and not is_sooner(other, one)
      }
    }

    next = @next_after(older) else continue
    if has_newer(used, next) and (first is not some(one) or is_sooner(next, one)) { first = next }
  }

  first
}

// The first rebasing of this figure's index after the day that the figure was published.
fn Rebasings.next_after(self, figure: Figure) -> Rebasing? {
  claim if result is some(next) { @sorted.has(next) and precedes(figure, next) }
  claim every other in @sorted {
    if precedes(figure, other) { result is some(next) and not is_sooner(other, next) }
  }

  at = @sorted.partition_point(
    one => (one.index, one.published) <= (figure.index, figure.published)
  )
  next = try @sorted.get(at)
  if next.index == figure.index { next } else { none }
}

fn is_sooner(a: Rebasing, b: Rebasing) -> Bool {
  (a.published, a.month, a.index) < (b.published, b.month, b.index)
}

spec fn precedes(figure: Figure, rebasing: Rebasing) -> Bool {
  figure.index == rebasing.index and figure.published < rebasing.published
}

spec fn has_older(used: [Figure], rebasing: Rebasing) -> Bool {
  any one in used { precedes(one, rebasing) }
}

fn has_newer(used: [Figure], rebasing: Rebasing) -> Bool {
  used.any(one => one.index == rebasing.index and one.published >= rebasing.published)
}

// The publications that a review rests on. An estimate counts as the one that it starts from.
pub fn sources(notes: [Note]) -> List<Figure> {
  notes.filter_map(note => match note {
    :figure(figure) => figure
    :estimate(estimate) => estimate.latest
    :named(_, _, _, _) | :condition(_, _) => none
  })
}

// Whether one of its index's figures was published before the rebasing, and another wasn't.
pub spec fn divides(rebasing: Rebasing, used: [Figure]) -> Bool {
  (any one in used {
    one.index == rebasing.index and one.published < rebasing.published
  })
    and any one in used {
      one.index == rebasing.index and one.published >= rebasing.published
    }
}

pub spec fn keeps_to_one_base(notes: [Note], figures: Figures) -> Bool {
  every rebasing: Rebasing {
    if figures.has_rebasing(rebasing) { not divides(rebasing, sources(notes)) }
  }
}
