"""A slow, plain model of a whole lease, which walks the term by days."""
from collections import Counter
from fractions import Fraction
from itertools import groupby, pairwise
from types import SimpleNamespace

from formulas import Rejected
from leases import MONTHS_IN
from notes import ChangedFigure, Condition, Estimate, Figure, NamedValue
from values import DAY, add_months, day_in, money_text, number_text, percent_text, rounded

# How many times the model has met each case that it's meant to try.
seen = Counter()


class Review:
    """What a formula can ask about one review, and the notes that its working should begin with."""

    def __init__(self, lease, day, earlier):
        self.lease, self.clause = lease, lease.reviews[day]
        self.earlier = list(earlier)
        self.forecast = any(review.forecast for review in earlier)
        self.review_number, self.review_date = Fraction(len(earlier) + 1), day
        self.start_date, self.start_rent = lease.start, Fraction(lease.rent)
        self.previous_date = earlier[-1].review_date if earlier else lease.start
        self.rent = earlier[-1].new_rent if earlier else self.start_rent
        self.brought = earlier[-1].carried if earlier else Fraction(0)
        self.review_month, self.previous_month, self.start_month = (
            each.replace(day=1) for each in [day, self.previous_date, lease.start])
        self.notes, self.sources = [], []

    def figure(self, index, month, text):
        needs = f"needs {index} for {month:%Y-%m}"
        is_later = month > self.lease.latest[index]
        if is_later and index in self.lease.assumed:
            return self.estimate(index, month, text)
        if (index, month) not in self.lease.publications:
            seen["--assume is suggested"] += is_later
            hint = ", or forecast with --assume" if is_later else ""
            raise Rejected(f"{needs}, which isn't among the figures; add it, or stop earlier with --until{hint}", text)
        published = self.lease.publications[index, month][0].published
        if published > self.review_date:
            seen["a figure is a day late"] += published == self.review_date + DAY
            raise Rejected(f"{needs}, which wasn't published until {published}", text)
        seen["published on the day"] += published == self.review_date
        figure = self.as_revised(index, month)
        seen["revised to the same value"] += figure.value == figure.replaced
        seen["a long replaced value in a forecast"] += self.forecast and (figure.replaced or 0) * 10**6 % 1 > 0
        self.sources.append((index, figure.published))
        self.note_once(figure)
        return figure.value

    def as_revised(self, index, month):
        """Lets each revision replace the one before, until the review."""
        first, *revisions = self.lease.publications[index, month]
        figure = Figure(index, month, Fraction(first.value), first.published, replaced=None)
        for value, published in revisions:
            seen["a revision is a day late"] += published == self.review_date + DAY
            if published <= self.review_date:
                seen["revised on the day"] += published == self.review_date
                seen["revised again"] += figure.replaced is not None
                figure = Figure(index, month, Fraction(value), published, replaced=figure.value)
        return figure

    def estimate(self, index, month, text):
        latest, rates = self.lease.latest[index], self.lease.assumed[index]
        first_published = self.lease.publications[index, latest][0].published
        base = self.as_revised(index, latest)

        # Each month adds a twelfth of its year's change.
        value, months = base.value, 0
        while add_months(latest, months) < month:
            if months % 12 == 0:
                years_change = value * Fraction(rates[0]) / 100
                rates = rates[1:] or rates
            value += years_change / 12
            months += 1

        expected = add_months(first_published, months)
        if expected > self.review_date:
            seen["an estimate is a day late"] += expected == self.review_date + DAY
            raise Rejected(f"needs {index} for {month:%Y-%m}, which isn't expected until {expected}", text)
        seen["expected on the day"] += expected == self.review_date
        seen["past the last rate"] += months > 12 * len(self.lease.assumed[index]) > 12
        seen["an estimate from a revision"] += base.published > first_published
        seen["revised after an estimate is expected"] += base.published > expected
        self.forecast = True
        self.sources.append((index, base.published))
        self.note_once(Estimate(month, value, expected, base))
        return value

    def note_once(self, note):
        if note not in self.notes:
            self.notes.append(note)

    def named(self, name):
        # The model works a name out each time, but its steps are shown only the first time.
        earlier_notes = list(self.notes)
        value = name.formula.value(self)
        note = NamedValue(name, value)
        seen["a name is used again"] += note in earlier_notes
        self.notes = earlier_notes if note in earlier_notes else self.notes + [note]
        return value

    def condition(self, formula):
        holds = formula.value(self)
        seen[f"a condition is {holds}"] += 1
        self.notes.append(Condition(formula, holds))
        return holds

    def check_bases(self):
        """Tries every rebasing in the file, even those after the review, against every figure that was reached."""
        mixed = []
        for day, month, index, replaced, value in self.lease.rebasings:
            sides = {published >= day for each, published in self.sources if each == index}
            seen["all on the new base"] += sides == {True}
            seen["rebased the day after a review"] += bool(sides) and day == self.review_date + DAY
            if len(sides) == 2:
                mixed.append((day, month, index, replaced, value))
        if not mixed:
            return

        day, month, index, replaced, value = min(mixed)
        seen["bases are mixed"] += 1
        seen["mixed on the day"] += day == self.review_date
        seen["mixed in a forecast"] += any(isinstance(note, Estimate) for note in self.notes)
        seen["mixed across several days"] += any(other[0] != day for other in mixed)
        seen["mixed across several months"] += any(other[0] == day and other[1] != month for other in mixed)
        raise Rejected(
            f"uses figures from before and after {index} was rebased on {day}, when its value for {month:%Y-%m} "
            f"was revised from {number_text(replaced)} to {number_text(value)}; "
            "add the older figures on the new base, with that publication date", self.clause.opening)

    def figure_lines(self):
        return {(note.index, note.month): note for note in self.notes if isinstance(note, Figure)}

    def find_changed_figures(self):
        """Looks back through every review for each figure's line. Gives both values and the earlier date."""
        for key, figure in self.figure_lines().items():
            uses = [review for review in self.earlier if key in review.figure_lines()]
            values = [review.figure_lines()[key].value for review in uses]
            if uses and values[-1] != figure.value:
                seen["changed since a review before the last"] += uses[-1].review_date < self.previous_date
                seen["changed after several uses"] += len(uses) > 1
                seen["a long changed value in a forecast"] += self.forecast and values[-1] * 10**6 % 1 > 0
                yield ChangedFigure(figure, values[-1], uses[-1].review_date)
            elif uses:
                seen["changed only before its last use"] += values[0] != figure.value

    def hold(self):
        clause = self.clause
        self.asked = clause.formula.value(self)
        self.change = self.asked if clause.basis == "change" else self.asked / self.rent - 1
        self.floor, self.cap = (limit and limit.value(self) for limit in [clause.floor, clause.cap])
        self.check_bases()
        if clause.basis == "new rent" and self.brought > 0 and not clause.excess:
            seen["a new rent leaves excess unsettled"] += 1
            raise Rejected(
                f"sets a new rent while {percent_text(self.brought)} of excess is carried; "
                "add 'clear excess' to drop it, or 'keep excess' to leave it for later reviews", clause.opening)
        if clause.floor and clause.cap and self.floor > self.cap:
            seen["limits cross"] += 1
            raise Rejected(
                f"has a floor of {percent_text(self.floor)}, which is above its cap of {percent_text(self.cap)}",
                clause.opening)

        self.floored = max(self.change, self.floor) if clause.floor else self.change
        owed = self.floored + (self.brought if clause.carries else 0)
        self.applied = min(owed, self.cap) if clause.cap else owed
        self.cleared = self.brought if clause.excess == "clear excess" else 0
        self.carried = owed - self.applied if clause.carries else self.brought - self.cleared
        self.new_rent = rounded(self.rent * (1 + self.applied), clause.rounding)
        if self.new_rent <= 0:
            seen["no rent is left"] += 1
            raise Rejected(f"gives a rent of {money_text(self.new_rent)}, but a rent must be above zero", clause.opening)
        if len(str(int(self.new_rent))) > 100:
            raise Rejected("gives a rent with more than 100 digits before the point", clause.opening)

        # How far the rounded rent is beyond each limit, whether or not that limit altered the change.
        gaps = {}
        if clause.floor:
            gaps["below its floor"] = self.rent * (1 + self.floor) - self.new_rent
        if clause.cap:
            gaps["above its cap"] = self.new_rent - self.rent * (1 + self.cap)
        self.warnings = {where: gap for where, gap in gaps.items() if gap >= Fraction("0.01")}
        seen.update(self.warnings.keys())
        seen["past a limit by less than 0.01"] += any(0 < gap < Fraction("0.01") for gap in gaps.values())
        seen["past a limit that wasn't needed"] += bool(self.warnings) and self.applied not in [self.floor, self.cap]

        self.changed_figures = list(self.find_changed_figures())
        seen["several changed figures"] += len(self.changed_figures) > 1
        seen["both kinds of warning"] += bool(self.changed_figures and self.warnings)

        seen[clause.basis] += 1
        seen["a forecast with no estimate"] += self.forecast and not any(isinstance(note, Estimate) for note in self.notes)
        seen["a warning in a forecast"] += self.forecast and bool(self.warnings)
        seen["excess used"] += self.applied > self.floored
        seen["excess passed over"] += self.brought > 0 and not clause.excess
        seen[f"{clause.basis} with {clause.excess}"] += self.brought > 0


def rebasings(lease):
    for (index, month), history in lease.publications.items():
        for before, after in pairwise(history):
            replaced, value = Fraction(before.value), Fraction(after.value)
            seen["revised by exactly 5%"] += abs(value / replaced - 1) == Fraction("0.05")
            if abs(value / replaced - 1) > Fraction("0.05"):
                yield after.published, month, index, replaced, value


def model(lease):
    """Returns the reviews and the payments, or raises Rejected."""
    lease.rebasings = list(rebasings(lease))
    boundaries = {day_in(year, *day) for year in range(2017, 2031) for day in lease.payment_days.items()}
    rent, day, reviews, charges = Fraction(lease.rent), lease.start, [], []
    while day <= lease.last:
        if day == lease.start or day in lease.reviews or day in boundaries:
            if lease.until and day > lease.until:
                seen["stopped by a review"] += day not in boundaries
                break
            first = day
        if day in lease.reviews:
            review = Review(lease, day, reviews)
            try:
                review.hold()
            except Rejected as rejected:
                reason, place = rejected.args
                raise Rejected(f"the review on {day} {reason}", place)
            reviews.append(review)
            rent = review.new_rent
        charges.append((first, rent, bool(reviews) and reviews[-1].forecast))
        day += DAY

    seen["several clauses"] += len({review.clause.opening for review in reviews}) > 1
    seen["uneven payment days"] += len(set(lease.payment_days.values())) > 1
    return reviews, [
        payment(lease, boundaries, first, len(list(group)), rent, forecast)
        for (first, rent, forecast), group in groupby(charges)]


def payment(lease, boundaries, first, days, rent, forecast):
    period_start = max(day for day in boundaries if day <= first)
    period_end = min(day for day in boundaries if day > first)
    period_days = (period_end - period_start).days
    instalment = (rent if lease.unit == "month" else rent / 12) * MONTHS_IN[lease.frequency]
    return SimpleNamespace(
        due=first if lease.timing == "advance" else min(period_end - DAY, lease.last),
        first=first, last=first + (days - 1) * DAY, days=days, period_days=period_days, rent=rent, forecast=forecast,
        instalment=instalment, amount=rounded(instalment * days / period_days, lease.rounding))
