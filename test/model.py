"""A slow, plain model of a whole lease, which walks the term by days."""
from collections import namedtuple
from fractions import Fraction
from itertools import groupby, pairwise
from types import SimpleNamespace

from formulas import Rejected
from leases import MONTHS_IN
from notes import ChangedFigure, Condition, Estimate, Figure, NamedValue, Use
from values import DAY, add_months, day_in, money_text, number_text, percent_text, rounded

# A rejected lease has no payments, and `reviews` has those that were held before the rejection.
Outcome = namedtuple("Outcome", "reviews payments rejection")

# `review` is as far as it had got, and `place` is the text that the error should point to.
Rejection = namedtuple("Rejection", "review reason place")


class Revision(namedtuple("Revision", "published month index replaced value")):
    """The fields are in the order that decides which of several rebasings is named."""

    def size(self):
        return abs(self.value / self.replaced - 1)


def revisions(lease):
    return [
        Revision(after.published, month, index, Fraction(before.value), Fraction(after.value))
        for (index, month), history in lease.publications.items() for before, after in pairwise(history)]


class Review:
    """What a formula can ask about one review. Once it's held, it also has every number in its working."""

    def __init__(self, lease, rebasings, day, earlier):
        self.lease, self.rebasings, self.clause = lease, rebasings, lease.reviews[day]
        self.earlier = list(earlier)
        self.forecast = any(review.forecast for review in earlier)
        self.review_number, self.review_date = Fraction(len(earlier) + 1), day
        self.start_date, self.start_rent = lease.start, Fraction(lease.rent)
        self.previous_date = earlier[-1].review_date if earlier else lease.start
        self.rent = earlier[-1].new_rent if earlier else self.start_rent
        self.brought = earlier[-1].carried if earlier else Fraction(0)
        self.review_month, self.previous_month, self.start_month = (
            each.replace(day=1) for each in [day, self.previous_date, lease.start])
        self.notes, self.names_used = [], []

    def hold(self):
        clause = self.clause
        self.asked = clause.formula.value(self)
        self.change = self.asked if clause.basis == "change" else self.asked / self.rent - 1
        self.floor, self.cap = (limit and limit.value(self) for limit in [clause.floor, clause.cap])
        self.check_bases()
        self.check_excess()
        self.check_limits()

        self.floored = max(self.change, self.floor) if clause.floor else self.change
        owed = self.floored + (self.brought if clause.carries else 0)
        self.applied = min(owed, self.cap) if clause.cap else owed
        self.cleared = self.brought if clause.excess == "clear excess" else 0
        self.carried = owed - self.applied if clause.carries else self.brought - self.cleared
        self.new_rent = rounded(self.rent * (1 + self.applied), clause.rounding)
        self.check_rent()

    # What a formula calls.

    def figure(self, index, month, text):
        needs = f"needs {index} for {month:%Y-%m}"
        is_later = month > self.lease.latest[index]
        if is_later and index in self.lease.assumed:
            return self.estimate(index, month, text)
        if (index, month) not in self.lease.publications:
            hint = ", or forecast with --assume" if is_later else ""
            raise Rejected(f"{needs}, which isn't among the figures; add it, or stop earlier with --until{hint}", text)
        figure = self.as_revised(index, month)
        if figure.published > self.review_date:
            raise Rejected(f"{needs}, which wasn't published until {figure.published}", text)
        self.note_once(figure)
        return figure.value

    def as_revised(self, index, month):
        """Starts from the first publication, and lets each revision replace the one before, until the review."""
        first, *later = self.lease.publications[index, month]
        figure = Figure(index, month, Fraction(first.value), first.published, replaced=None)
        for value, published in later:
            if published <= self.review_date:
                figure = Figure(index, month, Fraction(value), published, replaced=figure.value)
        return figure

    def estimate(self, index, month, text):
        latest, rates = self.lease.latest[index], self.lease.assumed[index]
        base = self.as_revised(index, latest)

        # Each month adds a twelfth of its year's change.
        value, months = base.value, 0
        while add_months(latest, months) < month:
            if months % 12 == 0:
                years_change = value * Fraction(rates[0]) / 100
                rates = rates[1:] or rates
            value += years_change / 12
            months += 1

        expected = add_months(self.lease.publications[index, latest][0].published, months)
        if expected > self.review_date:
            raise Rejected(f"needs {index} for {month:%Y-%m}, which isn't expected until {expected}", text)
        self.forecast = True
        self.note_once(Estimate(month, value, expected, base))
        return value

    def note_once(self, note):
        if note not in self.notes:
            self.notes.append(note)

    def named(self, name):
        # The model works a name out each time, but its steps are shown only the first time.
        earlier_notes = list(self.notes)
        value = name.formula.value(self)
        self.notes = earlier_notes if name in self.names_used else self.notes + [NamedValue(name, value)]
        self.names_used.append(name)
        return value

    def condition(self, formula):
        holds = formula.value(self)
        self.notes.append(Condition(formula, holds))
        return holds

    # What the formulas reached.

    def noted(self, kind):
        return [note for note in self.notes if isinstance(note, kind)]

    def sources(self):
        return self.noted(Figure) + [estimate.base for estimate in self.noted(Estimate)]

    def bases_used(self, rebasing):
        return {
            "old" if figure.published < rebasing.published else "new"
            for figure in self.sources() if figure.index == rebasing.index}

    def rebasings_crossed(self):
        """Tries every rebasing in the file, even those after the review."""
        return [rebasing for rebasing in self.rebasings if self.bases_used(rebasing) == {"old", "new"}]

    # Rejections that point to the clause.

    def reject(self, reason):
        raise Rejected(reason, self.clause.opening)

    def check_bases(self):
        if crossed := self.rebasings_crossed():
            day, month, index, replaced, value = min(crossed)
            self.reject(
                f"uses figures from before and after {index} was rebased on {day}, when its value for {month:%Y-%m} "
                f"was revised from {number_text(replaced)} to {number_text(value)}; "
                "add the older figures on the new base, with that publication date")

    def check_excess(self):
        if self.clause.basis == "new rent" and self.brought > 0 and not self.clause.excess:
            self.reject(
                f"sets a new rent while {percent_text(self.brought)} of excess is carried; "
                "add 'clear excess' to drop it, or 'keep excess' to leave it for later reviews")

    def check_limits(self):
        if self.clause.floor and self.clause.cap and self.floor > self.cap:
            self.reject(f"has a floor of {percent_text(self.floor)}, which is above its cap of {percent_text(self.cap)}")

    def check_rent(self):
        if self.new_rent <= 0:
            self.reject(f"gives a rent of {money_text(self.new_rent)}, but a rent must be above zero")
        if len(str(int(self.new_rent))) > 100:
            self.reject("gives a rent with more than 100 digits before the point")

    # Warnings.

    def gaps(self):
        """How far the rounded rent is beyond each limit, whether or not that limit altered the change."""
        gaps = {}
        if self.clause.floor:
            gaps["below its floor"] = self.rent * (1 + self.floor) - self.new_rent
        if self.clause.cap:
            gaps["above its cap"] = self.new_rent - self.rent * (1 + self.cap)
        return gaps

    def rounding_warnings(self):
        return {where: gap for where, gap in self.gaps().items() if gap >= Fraction("0.01")}

    def earlier_uses(self, figure):
        """Looks back through every review for a Figure line with the same index and month."""
        return [
            Use(review.review_date, other.value) for review in self.earlier for other in review.noted(Figure)
            if (other.index, other.month) == (figure.index, figure.month)]

    def changed_figures(self):
        return [
            ChangedFigure(figure, last_use=uses[-1]) for figure in self.noted(Figure)
            if (uses := self.earlier_uses(figure)) and uses[-1].value != figure.value]


def outcome_of(lease):
    rebasings = [revision for revision in revisions(lease) if revision.size() > Fraction("0.05")]
    boundaries = {day_in(year, *day) for year in range(2017, 2031) for day in lease.payment_days.items()}
    rent, day, reviews, charges = Fraction(lease.rent), lease.start, [], []
    while day <= lease.last:
        if day == lease.start or day in lease.reviews or day in boundaries:
            if lease.until and day > lease.until:
                break
            first = day
        if day in lease.reviews:
            review = Review(lease, rebasings, day, reviews)
            try:
                review.hold()
            except Rejected as rejected:
                return Outcome(reviews, [], Rejection(review, *rejected.args))
            reviews.append(review)
            rent = review.new_rent
        charges.append((first, rent, bool(reviews) and reviews[-1].forecast))
        day += DAY

    payments = [
        payment(lease, boundaries, first, len(list(group)), rent, forecast)
        for (first, rent, forecast), group in groupby(charges)]
    return Outcome(reviews, payments, rejection=None)


def payment(lease, boundaries, first, days, rent, forecast):
    period_start = max(day for day in boundaries if day <= first)
    period_end = min(day for day in boundaries if day > first)
    period_days = (period_end - period_start).days
    instalment = (rent if lease.unit == "month" else rent / 12) * MONTHS_IN[lease.frequency]
    return SimpleNamespace(
        due=first if lease.timing == "advance" else min(period_end - DAY, lease.last), period_end=period_end,
        first=first, last=first + (days - 1) * DAY, days=days, period_days=period_days, rent=rent, forecast=forecast,
        instalment=instalment, amount=rounded(instalment * days / period_days, lease.rounding))
