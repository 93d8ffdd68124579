// Figures from before and after an index was rebased can't be compared, so a review mustn't use
// both.
import ./evaluation { Note }
import ./figures { Figure, Figures, Rebasing }

// The publications that a review rests on. An estimate counts as the one that it starts from.
pub fn sources(notes: [Note]) -> List<Figure> {
  notes.filter_map(note => match note {
    :figure(figure) => figure
    :estimate(estimate) => estimate.latest
    :named(_, _, _, _) | :condition(_, _) => none
  })
}

// Whether one of its index's figures was published before the rebasing, and another wasn't.
pub spec fn divides(rebasing: Rebasing, used: [Figure]) -> Bool {
  (any one in used {
    one.index == rebasing.index and one.published < rebasing.published
  })
    and any one in used {
      one.index == rebasing.index and one.published >= rebasing.published
    }
}

pub spec fn keeps_to_one_base(notes: [Note], figures: Figures) -> Bool {
  every rebasing: Rebasing {
    if figures.has_rebasing(rebasing) { not divides(rebasing, sources(notes)) }
  }
}
