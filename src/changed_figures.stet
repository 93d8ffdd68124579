// Finds the figures whose values have changed since a review last used them, for the user to be
// warned of. The two reviews may then charge for one rise twice, or both leave it out.
import time { Date, YearMonth }
import ./figures { Figure }
import ./fraction { Fraction }
import ./review { Review }

// The value that a figure had at the review on `date`.
pub data Use { date: Date, value: Fraction }

pub data ChangedFigure { figure: Figure, last_use: Use }

// Gives each review's changed figures, in the order of its working.
pub fn find_all(reviews: [Review]) -> List<List<ChangedFigure>> {
  claim result.size == reviews.size
  claim every at, held in reviews {
    result[at] == changed_since(reviews[..at], figure_lines(held))
  }

  var found = List<List<ChangedFigure>>(), last_uses = Map<(Text, YearMonth), Use>()
  for done, held in reviews {
    invariant every key: (Text, YearMonth) { last_uses.get(key) == last_use(reviews[..done], key) }
    invariant found.size == done and every at in 0..done {
      found[at] == changed_since(reviews[..at], figure_lines(reviews[at]))
    }

    lines = figure_lines(held)
    found.push(lines.filter_map(figure => changed_from(figure, last_uses.get(key_of(figure)))))
    record(edit last_uses, lines, held.occasion.date)
  }

  found
}

fn record(edit last_uses: Map<(Text, YearMonth), Use>, lines: [Figure], date: Date) {
  claim every key: (Text, YearMonth) {
    last_uses.get(key) == (use_among(lines, date, key) else (old last_uses).get(key))
  }

  for figure in lines {
    last_uses[key_of(figure)] = Use { date, value: figure.value }
  }
}

fn changed_from(figure: Figure, previous: Use?) -> ChangedFigure? {
  claim (result is not none) == (previous is some(used) and used.value != figure.value)

  used = try previous
  if used.value == figure.value { none } else { ChangedFigure { figure, last_use: used } }
}

// An estimate isn't among them, and nor is the figure that it starts from.
fn figure_lines(held: Review) -> List<Figure> {
  held.notes.filter_map(note => if note is :figure(figure) { figure } else { none })
}

fn key_of(figure: Figure) -> (Text, YearMonth) { (figure.index, figure.month) }

spec fn changed_since(earlier: [Review], lines: [Figure]) -> [ChangedFigure] {
  lines.filter_map(figure => changed_from(figure, last_use(earlier, (figure.index, figure.month))))
}

spec fn last_use(reviews: [Review], key: (Text, YearMonth)) -> Use? {
  held = try reviews.last()
  use_among(figure_lines(held), held.occasion.date, key)
    else last_use(reviews[..reviews.size - 1], key)
}

spec fn use_among(lines: [Figure], date: Date, key: (Text, YearMonth)) -> Use? {
  figure = try lines.last()
  if (figure.index, figure.month) == key { return Use { date, value: figure.value } }
  use_among(lines[..lines.size - 1], date, key)
}
