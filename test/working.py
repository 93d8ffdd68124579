"""Writes what the report should say of the model's reviews and payments.

Each line is a list of its cells, since how far apart they're set isn't the model's business.
"""
from fractions import Fraction
from functools import partial

from notes import Condition, Estimate, Figure, NamedValue
from values import money_text, number_text, percent_text

NUMBER_TEXT_OF = {"percentage": percent_text, "money": money_text, "number": number_text}
TEXT_OF = {
    "condition": lambda holds: "yes" if holds else "no",
    "date": str,
    "month": lambda month: f"{month:%Y-%m}",
    "span": lambda count: f"{count} months",
}


def equation(formula, kind, value, forecast):
    text = NUMBER_TEXT_OF[kind](value, forecast=forecast) if kind in NUMBER_TEXT_OF else TEXT_OF[kind](value)
    return text if formula.text == text else f"{formula.text} = {text}"


def report(lease, reviews, payments):
    lines = [[lease.title]] if lease.title else []
    lines += [
        [f"Term: {lease.start} to {lease.last}"],
        [f"Starting rent: {money_text(payments[0].rent)} per {lease.unit}, payable {lease.frequency} in {lease.timing}"],
    ]
    if payments[-1].last < lease.last:
        lines.append([f"Shown only until {payments[-1].last}"])
    for index, rates in lease.assumed.items():
        changes = ", then ".join(percent_text(Fraction(rate) / 100) for rate in rates)
        lines.append([f"Assumed: {index} changes after {lease.latest[index]:%Y-%m} by {changes} a year"])
    for review in reviews:
        title = f" ({review.clause.title})" if review.clause.title else ""
        status = ", forecast" if review.forecast else ""
        lines += [[""], [f"Review {review.review_number} on {review.review_date}{title}{status}"]]
        lines += [*(note_line(note, review.forecast) for note in review.notes), *steps(review, lease.unit)]

    lines += table("Payments, each rounded to %s %s" % lease.rounding, [p for p in payments if not p.forecast])
    if any(p.forecast for p in payments):
        lines += table("Forecast payments, not to be billed", [p for p in payments if p.forecast])
    return lines


def table(heading, payments):
    lines = [[""], [heading], ["Due", "From", "To", "Rent", "Amount", "Part period"]]
    for p in payments:
        part = [f"{money_text(p.instalment)} x {p.days}/{p.period_days} days"] if p.days < p.period_days else []
        lines.append([f"{p.due}", f"{p.first}", f"{p.last}", money_text(p.rent), money_text(p.amount), *part])
    return lines + [["Total", money_text(sum(p.amount for p in payments))]]


def note_line(note, forecast):
    number = partial(number_text, forecast=forecast)
    match note:
        case Figure(index, month, value, published, replaced):
            revision = "" if replaced is None else f", revised from {number(replaced)}"
            return ["Figure", f"{index} for {month:%Y-%m} = {number(value)}, published {published}{revision}"]
        case Estimate(month, value, expected, base):
            return ["Estimate", f"{base.index} for {month:%Y-%m} = {number(value)}, "
                                f"from {number(base.value)} for {base.month:%Y-%m}, expected {expected}"]
        case NamedValue(name, value):
            return ["Value", f"{name.name} = {equation(name.formula, name.kind, value, forecast)}"]
        case Condition(formula, holds):
            return ["Condition", f"{formula.text}: {'yes' if holds else 'no'}"]


def steps(review, unit):
    percent, money = (partial(text, forecast=review.forecast) for text in [percent_text, money_text])
    clause, before = review.clause, money(review.rent)
    if clause.basis == "change":
        yield ["Change", equation(clause.formula, "percentage", review.asked, review.forecast)]
    else:
        yield ["Rent asked", equation(clause.formula, "money", review.asked, review.forecast)]
        yield ["Change", f"{percent(review.change)} on {before}"]

    if clause.floor:
        effect = "so the change is raised to it" if review.change < review.floor else "not needed"
        yield ["Floor", f"{equation(clause.floor, 'percentage', review.floor, review.forecast)}, {effect}"]

    if clause.cap:
        room = review.cap - review.floored
        if room < 0:
            effect = f"exceeded by {percent(-room)}"
        else:
            effect = f"with {percent(room)} of room under it" if room else "with no room under it"
        yield ["Cap", f"{equation(clause.cap, 'percentage', review.cap, review.forecast)}, {effect}"]

    used = review.brought - review.cleared - review.carried
    if clause.carries or review.brought:
        movement = f"{percent(abs(used))} {'added' if used < 0 else 'used'}"
        if review.cleared:
            movement = f"{percent(review.cleared)} cleared"
        yield ["Excess", f"{percent(review.brought)} brought forward, {movement}, "
                         f"{percent(review.carried)} carried forward"]

    applied, factor = percent(review.applied), 1 + review.applied
    if used > 0:
        applied = f"{percent(review.floored)} + {percent(used)} = {applied}"
    yield ["Applied", f"{applied}, so {before} x {percent(factor)} = {money(review.rent * factor)}"]
    yield ["New rent", f"{money(review.new_rent)} per {unit}, rounded to %s %s" % clause.rounding]
    for where, gap in review.rounding_warnings().items():
        yield ["Warning", f"rounding takes the rent {money(gap)} {where}"]
    for warning in figure_warnings(review):
        yield ["Warning", warning]


def figure_warnings(review):
    number = partial(number_text, forecast=review.forecast)
    for figure, last_use in review.changed_figures():
        yield (f"{figure.index} for {figure.month:%Y-%m} is now {number(figure.value)}, "
               f"but the review on {last_use.day} used {number(last_use.value)}")


def csv_warnings(reviews):
    """All that a run with --csv should write to standard error."""
    return "".join(
        f"rent-review: warning for the review on {review.review_date}: {warning}\n"
        for review in reviews for warning in figure_warnings(review))
