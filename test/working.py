"""Writes what the report should say of the model's reviews and payments.

Each line is a list of its cells, since how far apart they're set isn't the model's business.
"""
from values import money_text, number_text, percent_text

TEXT_OF = {
    "percentage": percent_text,
    "money": money_text,
    "number": number_text,
    "condition": lambda holds: "yes" if holds else "no",
    "date": str,
    "month": lambda month: f"{month:%Y-%m}",
    "span": lambda count: f"{count} months",
}


def equation(formula, kind, value):
    text = TEXT_OF[kind](value)
    return text if formula.text == text else f"{formula.text} = {text}"


def report(lease, reviews, payments):
    lines = [[lease.title]] if lease.title else []
    lines += [
        [f"Term: {lease.start} to {lease.last}"],
        [f"Starting rent: {money_text(payments[0].rent)} per {lease.unit}, payable {lease.frequency} in {lease.timing}"],
    ]
    if payments[-1].last < lease.last:
        lines.append([f"Shown only until {payments[-1].last}"])
    for review in reviews:
        title = f" ({review.clause.title})" if review.clause.title else ""
        lines += [[""], [f"Review {review.review_number} on {review.review_date}{title}"]]
        lines += [*review.notes, *steps(review, lease.unit)]

    lines += [[""], ["Payments, each rounded to %s %s" % lease.rounding]]
    lines.append(["Due", "From", "To", "Rent", "Amount", "Part period"])
    for p in payments:
        part = [f"{money_text(p.instalment)} x {p.days}/{p.period_days} days"] if p.days < p.period_days else []
        lines.append([f"{p.due}", f"{p.first}", f"{p.last}", money_text(p.rent), money_text(p.amount), *part])
    return lines + [["Total", money_text(sum(p.amount for p in payments))]]


def steps(review, unit):
    clause, before = review.clause, money_text(review.rent)
    if clause.basis == "change":
        yield ["Change", equation(clause.formula, "percentage", review.asked)]
    else:
        yield ["Rent asked", equation(clause.formula, "money", review.asked)]
        yield ["Change", f"{percent_text(review.change)} on {before}"]

    if clause.floor:
        effect = "so the change is raised to it" if review.change < review.floor else "not needed"
        yield ["Floor", f"{equation(clause.floor, 'percentage', review.floor)}, {effect}"]

    if clause.cap:
        room = review.cap - review.floored
        if room < 0:
            effect = f"exceeded by {percent_text(-room)}"
        else:
            effect = f"with {percent_text(room)} of room under it" if room else "with no room under it"
        yield ["Cap", f"{equation(clause.cap, 'percentage', review.cap)}, {effect}"]

    used = review.brought - review.cleared - review.carried
    if clause.carries or review.brought:
        movement = f"{percent_text(abs(used))} {'added' if used < 0 else 'used'}"
        if review.cleared:
            movement = f"{percent_text(review.cleared)} cleared"
        yield ["Excess", f"{percent_text(review.brought)} brought forward, {movement}, "
                         f"{percent_text(review.carried)} carried forward"]

    applied, factor = percent_text(review.applied), 1 + review.applied
    if used > 0:
        applied = f"{percent_text(review.floored)} + {percent_text(used)} = {applied}"
    yield ["Applied", f"{applied}, so {before} x {percent_text(factor)} = {money_text(review.rent * factor)}"]
    yield ["New rent", f"{money_text(review.new_rent)} per {unit}, rounded to %s %s" % clause.rounding]
    for where, gap in review.warnings.items():
        yield ["Warning", f"rounding takes the rent {money_text(gap)} {where}"]
