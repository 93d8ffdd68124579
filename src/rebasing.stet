// Finds where an index was rebased. Figures from before and after that can't be compared, so a
// review mustn't use both.
import time { Date, YearMonth }
import ./evaluation { Note }
import ./figures { Figure, Figures, Publication }
import ./fraction { Fraction }

// A revision by more than this is a rebasing.
const rebasing_percent = 5

// A revision that's so large that it's taken to put its whole index on a new base from that day.
pub data Rebasing {
  index: Text,
  month: YearMonth,
  published: Date,
  value: Fraction,
  replaced: Fraction,
}

// A file's rebasings. They're found once and sorted, so that no review has to go through them all.
pub type Rebasings { sorted: List<Rebasing> }
  claim every later in 0..@sorted.size {
    every earlier in 0..later { order(@sorted[earlier]) <= order(@sorted[later]) }
  }

fn order(one: Rebasing) -> (Text, Date, YearMonth) { (one.index, one.published, one.month) }

pub spec fn Rebasings.are_those_of(self, figures: Figures) -> Bool {
  every one: Rebasing { @sorted.has(one) == has_rebasing(figures, one) }
}

pub fn Rebasings.new(figures: Figures) -> Rebasings {
  claim result.are_those_of(figures)

  Rebasings { sorted: find_all(figures).sorted_by(order) }
}

// Every rebasing of every index, in no particular order.
fn find_all(figures: Figures) -> List<Rebasing> {
  claim every one: Rebasing { result.has(one) == has_rebasing(figures, one) }

  histories = figures.histories()
  var found = List<Rebasing>()
  for (index, month), history in histories {
    invariant every one: Rebasing {
      found.has(one) == (has_rebasing(figures, one) and not _rest.has((one.index, one.month)))
    }

    found.append(find_in_month(history, index, month))
  }

  found
}

fn find_in_month(history: [Publication], index: Text, month: YearMonth) -> List<Rebasing> {
  claim every one: Rebasing {
    result.has(one) == (one.index == index and one.month == month and is_rebased_by(history, one))
  }

  var found = List<Rebasing>()
  for at, Publication { value, published } in history {
    invariant every one: Rebasing {
      found.has(one)
        == (one.index == index and one.month == month and is_rebased_by(history[..at], one))
    }

    if history.get(at - 1) is some(before) and value.strays_from(before.value, rebasing_percent) {
      found.push(Rebasing { index, month, published, value, replaced: before.value })
    }
  }

  found
}

// Of the rebasings that divide these figures, gives the earliest published, and then the one for
// the earliest month. The indexes' names settle a tie.
pub fn Rebasings.first_dividing(self, used: [Figure]) -> Rebasing? {
  claim if result is some(first) { @sorted.has(first) and divides(first, used) }
  claim every other in @sorted {
    if divides(other, used) { result is some(first) and not is_sooner(other, first) }
  }

  var first: Rebasing? = none
  for done, older in used {
    invariant every other in @sorted {
      if has_older(used[..done], other) and has_newer(used, other) {
        first is some(one) and not is_sooner(other, one)
      }
    }

    next = @next_after(older) else continue
    if has_newer(used, next) and (first is not some(one) or is_sooner(next, one)) { first = next }
  }

  first
}

// The first rebasing of this figure's index after the day that the figure was published.
fn Rebasings.next_after(self, figure: Figure) -> Rebasing? {
  claim if result is some(next) { @sorted.has(next) and precedes(figure, next) }
  claim every other in @sorted {
    if precedes(figure, other) { result is some(next) and not is_sooner(other, next) }
  }

  at = @sorted.partition_point(
    one => (one.index, one.published) <= (figure.index, figure.published)
  )
  next = try @sorted.get(at)
  if next.index == figure.index { next } else { none }
}

fn is_sooner(a: Rebasing, b: Rebasing) -> Bool {
  (a.published, a.month, a.index) < (b.published, b.month, b.index)
}

fn has_newer(used: [Figure], rebasing: Rebasing) -> Bool {
  used.any(one => one.index == rebasing.index and one.published >= rebasing.published)
}

// The publications that a review rests on. An estimate counts as the one that it starts from.
pub fn sources(notes: [Note]) -> List<Figure> {
  notes.filter_map(note => match note {
    :figure(figure) => figure
    :estimate(estimate) => estimate.latest
    :named(_, _, _, _) | :condition(_, _) => none
  })
}

pub spec fn has_rebasing(figures: Figures, rebasing: Rebasing) -> Bool {
  is_rebased_by(figures.history(rebasing.index, rebasing.month), rebasing)
}

// Whether it's one of these revisions, and more than 5% above or below the value before.
spec fn is_rebased_by(history: [Publication], rebasing: Rebasing) -> Bool {
  Rebasing { published, value, replaced, .. } = rebasing
  now = value.top() * replaced.bottom()
  before = replaced.top() * value.bottom()
  (100 * now > 105 * before or 100 * now < 95 * before) and any at in 1..history.size {
    history[at] == Publication { value, published } and history[at - 1].value == replaced
  }
}

spec fn precedes(figure: Figure, rebasing: Rebasing) -> Bool {
  figure.index == rebasing.index and figure.published < rebasing.published
}

spec fn has_older(used: [Figure], rebasing: Rebasing) -> Bool {
  any one in used { precedes(one, rebasing) }
}

// Whether one of its index's figures was published before the rebasing, and another wasn't.
pub spec fn divides(rebasing: Rebasing, used: [Figure]) -> Bool {
  (any one in used {
    one.index == rebasing.index and one.published < rebasing.published
  })
    and any one in used {
      one.index == rebasing.index and one.published >= rebasing.published
    }
}

pub spec fn keeps_to_one_base(notes: [Note], figures: Figures) -> Bool {
  every rebasing: Rebasing {
    if has_rebasing(figures, rebasing) { not divides(rebasing, sources(notes)) }
  }
}
