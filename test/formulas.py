"""Draws random formulas. Each has its text and a function that works it out, so nothing is parsed.

That function takes a review, which has the language's names as attributes, and the methods
`figure`, `named` and `condition`. A month is kept as its first day.
"""
import operator
from collections import namedtuple
from fractions import Fraction

from values import DAY, MODES, add_months, rounded

# How tightly a formula binds, which decides where it needs parentheses.
IF, OR, AND, NOT, COMPARISON, SUM, PRODUCT, TERM = range(8)
OPERATORS = {
    "=": (COMPARISON, operator.eq), "<>": (COMPARISON, operator.ne),
    "<": (COMPARISON, operator.lt), "<=": (COMPARISON, operator.le),
    ">": (COMPARISON, operator.gt), ">=": (COMPARISON, operator.ge),
    "+": (SUM, operator.add), "-": (SUM, operator.sub), "*": (PRODUCT, operator.mul),
}
INDEXES = {"CPI": "CPI", "CPI-U": '"CPI-U"'}

Formula = namedtuple("Formula", "text value level", defaults=[TERM])
Name = namedtuple("Name", "name kind formula")


class Rejected(Exception):
    """Has why a review is rejected, and the text that the error should point to."""


def operand(formula, level):
    return formula.text if formula.level >= level else f"({formula.text})"


def constant(text, value):
    return Formula(text, lambda _: value)


def literal(text):
    return constant(text, Fraction(text.strip("%").replace(",", "")) / (100 if "%" in text else 1))


def fact(name):
    return Formula(name, operator.attrgetter(name))


def joined(a, symbol, b, level, value):
    return Formula(f"{operand(a, level)} {symbol} {operand(b, level + 1)}", value, level)


def binary(a, symbol, b):
    level, apply = OPERATORS[symbol]
    return joined(a, symbol, b, level, lambda r: apply(a.value(r), b.value(r)))


def divided(a, b):
    def value(review):
        top, bottom = a.value(review), b.value(review)
        if bottom == 0:
            raise Rejected("divides by zero", b.text)
        return top / bottom
    return joined(a, "/", b, PRODUCT, value)


def moved(start, sign, span):
    direction = 1 if sign == "+" else -1
    return joined(start, sign, span, SUM, lambda r: add_months(start.value(r), direction * span.value(r)))


def figure(index, month):
    text = f"{INDEXES[index]}[{month.text}]"
    return Formula(text, lambda r: r.figure(index, month.value(r), text))


def growth(a, b):
    def value(review):
        base = a.value(review)
        return (b.value(review) - base) / base
    return Formula(f"growth(from {a.text} to {b.text})", value)


class Drawer:
    """Draws formulas that keep rents plausible, so that most leases run to their end."""

    def __init__(self, rng, lease, names):
        self.rng, self.lease, self.names = rng, lease, list(names)

    def define(self, name):
        kind = self.rng.choice(["percentage"] * 3 + ["money", "number", "condition", "date", "month", "span"])
        self.names.append(Name(name, kind, self.draw(kind, 2)))
        return f"let {name} = {self.names[-1].formula.text}"

    def draw(self, kind, depth):
        rng, roll = self.rng, self.rng.random()
        names = [name for name in self.names if name.kind == kind]
        if names and rng.random() < 0.4:
            name = rng.choice(names)
            return Formula(name.name, lambda r: r.named(name))
        if depth > 0 and roll < 0.2:
            test, a, b = (self.draw(each, depth - 1) for each in ["condition", kind, kind])
            text = f"if {test.text} then {a.text} else {b.text}"
            return Formula(text, lambda r: (a if r.condition(test) else b).value(r), IF)
        if depth > 0 and roll < 0.3 and kind not in ["condition", "span"]:
            pick = rng.choice([min, max])
            parts = [self.draw(kind, depth - 1) for _ in range(rng.randrange(2, 5))]
            text = f"{pick.__name__}({', '.join(part.text for part in parts)})"
            return Formula(text, lambda r: pick([part.value(r) for part in parts]))
        if depth > 0 and roll < 0.4 and kind in ["percentage", "money", "number"]:
            step = literal(rng.choice(["0.1%", "1%", "2%"] if kind == "percentage" else ["0.25", "1"]))
            inner, mode = self.draw(kind, depth - 1), rng.choice(list(MODES))
            text = f"round({inner.text} to {step.text} {mode})"
            return Formula(text, lambda r: rounded(inner.value(r), (step.value(r), mode)))

        leaves, compounds = getattr(self, kind)(lambda each: self.draw(each, depth - 1))
        return rng.choice(leaves + compounds if depth > 0 else leaves)()

    def figures(self, base):
        """Two figures of one index: for the month that `base` names, and for the review's."""
        index, lag = self.rng.choice(list(INDEXES)), self.draw("span", 0)
        return [figure(index, moved(fact(month), "-", lag)) for month in [base, "review_month"]]

    def inflation(self):
        return growth(*self.figures("previous_month"))

    def ratio(self, base):
        earlier, later = self.figures(base)
        return divided(later, earlier)

    def any_day(self):
        return self.lease.start + self.rng.randrange(2500) * DAY

    # Each kind's method gives the ways to make a formula without smaller ones, and with them.
    def percentage(self, part):
        choice = self.rng.choice

        def negated(a):
            return Formula(f"-{operand(a, TERM)}", lambda r: -a.value(r))

        return [self.inflation, lambda: literal(choice(["0%", "0.25%", "1%", "2.5%", "4%", "7%"]))], [
            lambda: binary(part("percentage"), choice("+-"), part("percentage")),
            lambda: binary(part("number"), "*", part("percentage")),
            lambda: divided(part("percentage"), part("number")),
            lambda: binary(binary(self.ratio("previous_month"), "-", literal("1")), "*", literal("100%")),
            lambda: negated(part("percentage")),
        ]

    def money(self, part):
        choice, amount = self.rng.choice, literal(f"{self.rng.randrange(500, 90_000):,}")
        return [
            lambda: fact(choice(["rent", "start_rent"])),
            lambda: constant(f"money({amount.text})", amount.value(None)),
        ], [
            lambda: binary(fact("start_rent"), "*", self.ratio("start_month")),
            lambda: binary(part("money"), "*", binary(literal("100%"), "+", part("percentage"))),
            lambda: binary(part("money"), choice("+--"), amount),
        ]

    def number(self, part):
        choice = self.rng.choice
        return [lambda: literal(choice(["0.5", "1", "2", "3"])), lambda: fact("review_number")], [
            lambda: binary(part("number"), choice("+-*"), part("number")),
            lambda: divided(part("number"), part("number")),
            lambda: self.ratio("start_month"),
        ]

    def condition(self, part):
        def comparison():
            kind = self.rng.choice(["percentage", "money", "number", "date", "month"])
            return binary(part(kind), self.rng.choice(["=", "<>", "<", "<=", ">", ">="]), part(kind))

        def both(a, b):
            return joined(a, "and", b, AND, lambda r: a.value(r) and b.value(r))

        def either(a, b):
            return joined(a, "or", b, OR, lambda r: a.value(r) or b.value(r))

        def inverted(a):
            return Formula(f"not {operand(a, NOT)}", lambda r: not a.value(r), NOT)

        return [comparison], [
            lambda: both(part("condition"), part("condition")),
            lambda: either(part("condition"), part("condition")),
            lambda: inverted(part("condition")),
        ]

    def date(self, part):
        day = self.any_day()
        return self.moment("date", constant(f"{day}", day), part)

    def month(self, part):
        day = self.any_day().replace(day=1)
        return self.moment("month", constant(f"{day:%Y-%m}", day), part)

    def moment(self, kind, fixed, part):
        choice = self.rng.choice
        return [lambda: fixed, lambda: fact(f"{choice(['review', 'previous', 'start'])}_{kind}")], [
            lambda: moved(part(kind), choice("+-"), part("span")),
        ]

    def span(self, _):
        return [lambda: constant(*self.rng.choice([("2 months", 2), ("3 months", 3), ("1 year", 12)]))], []
