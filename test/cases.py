"""Counts the cases that a lease met in the model, to show that the random leases try each often enough.

Nothing here decides what the program should print.
"""
from collections import Counter
from fractions import Fraction

from model import revisions
from notes import Condition, Estimate, Figure
from values import DAY, add_months


def count(lease, outcome):
    met = Counter()
    count_lease(met, lease, outcome)
    for review in outcome.reviews:
        count_clause(met, review)
        count_figures(met, review)
        count_estimates(met, review)
        count_rebasings(met, review)
        count_rounding_warnings(met, review)
        count_changed_figures(met, review)
    if outcome.rejection:
        count_rejection(met, outcome.rejection)
    return met


def is_long(value):
    """Whether a forecast's working cuts it short."""
    return value * 10**6 % 1 > 0


def count_lease(met, lease, outcome):
    met["revised by exactly 5%"] += sum(revision.size() == Fraction("0.05") for revision in revisions(lease))
    if outcome.rejection:
        return
    last_payment = outcome.payments[-1]
    met["accepted"] += 1
    met["several clauses"] += len({review.clause.opening for review in outcome.reviews}) > 1
    met["uneven payment days"] += len(set(lease.payment_days.values())) > 1
    met["stopped by a review"] += last_payment.last < min(lease.last, last_payment.period_end - DAY)


def count_clause(met, review):
    clause = review.clause
    met[clause.basis] += 1
    met[f"{clause.basis} with {clause.excess}"] += review.brought > 0
    met["excess used"] += review.applied > review.floored
    met["excess passed over"] += review.brought > 0 and not clause.excess
    met["a name is used again"] += len(review.names_used) - len(set(review.names_used))
    for condition in review.noted(Condition):
        met[f"a condition is {condition.holds}"] += 1


def count_figures(met, review):
    day, publications = review.review_date, review.lease.publications
    for figure in review.noted(Figure):
        met["published on the day"] += publications[figure.index, figure.month][0].published == day
        met["revised to the same value"] += figure.value == figure.replaced
        met["a long replaced value in a forecast"] += review.forecast and is_long(figure.replaced or 0)
    for figure in review.sources():
        revised_on = [one.published for one in publications[figure.index, figure.month][1:]]
        met["a revision is a day late"] += day + DAY in revised_on
        met["revised on the day"] += day in revised_on
        met["revised again"] += sum(published <= day for published in revised_on) > 1


def count_estimates(met, review):
    met["a forecast with no estimate"] += review.forecast and not review.noted(Estimate)
    for estimate in review.noted(Estimate):
        base = estimate.base
        rate_count = len(review.lease.assumed[base.index])
        met["expected on the day"] += estimate.expected == review.review_date
        met["past the last rate"] += rate_count > 1 and estimate.month > add_months(base.month, 12 * rate_count)
        met["an estimate from a revision"] += base.replaced is not None
        met["revised after an estimate is expected"] += base.published > estimate.expected


def count_rebasings(met, review):
    for rebasing in review.rebasings:
        bases = review.bases_used(rebasing)
        met["all on the new base"] += bases == {"new"}
        met["rebased the day after a review"] += bool(bases) and rebasing.published == review.review_date + DAY


def count_rounding_warnings(met, review):
    met["past a limit by less than 0.01"] += any(0 < gap < Fraction("0.01") for gap in review.gaps().values())
    for where in review.rounding_warnings():
        met[where] += 1
        met["past a limit that wasn't needed"] += review.applied not in [review.floor, review.cap]
        met["a warning in a forecast"] += review.forecast


def count_changed_figures(met, review):
    changed = review.changed_figures()
    met["several changed figures"] += len(changed) > 1
    met["both kinds of warning"] += bool(changed and review.rounding_warnings())
    for figure, last_use in changed:
        met["changed since a review before the last"] += last_use.day < review.previous_date
        met["changed after several uses"] += len(review.earlier_uses(figure)) > 1
        met["a long changed value in a forecast"] += review.forecast and is_long(last_use.value)
    for figure in review.noted(Figure):
        if uses := review.earlier_uses(figure):
            met["changed only before its last use"] += uses[0].value != uses[-1].value == figure.value


def count_rejection(met, rejection):
    review, reason = rejection.review, rejection.reason
    next_day = review.review_date + DAY
    met["rejected"] += 1
    met["--assume is suggested"] += "--assume" in reason
    met["a figure is a day late"] += f"wasn't published until {next_day}" in reason
    met["an estimate is a day late"] += f"isn't expected until {next_day}" in reason
    met["a new rent leaves excess unsettled"] += "of excess is carried" in reason
    met["limits cross"] += "above its cap" in reason
    met["no rent is left"] += "must be above zero" in reason
    if "was rebased" in reason:
        count_mixed_bases(met, review)


def count_mixed_bases(met, review):
    crossed = review.rebasings_crossed()
    named = min(crossed)
    met["bases are mixed"] += 1
    met["mixed on the day"] += named.published == review.review_date
    met["mixed in a forecast"] += bool(review.noted(Estimate))
    met["mixed across several days"] += any(other.published != named.published for other in crossed)
    met["mixed across several months"] += any(
        other.published == named.published and other.month != named.month for other in crossed)
