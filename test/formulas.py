"""Random formulas, and rounding in Python's fractions, for the scripts beside this file."""
import math
import operator
import random
from collections import namedtuple
from decimal import ROUND_HALF_UP, Context
from fractions import Fraction

RELATIONS = {
    "<": operator.lt, "<=": operator.le, "=": operator.eq,
    "!=": operator.ne, ">=": operator.ge, ">": operator.gt,
}
OPERATORS = {"+": operator.add, "-": operator.sub, "*": operator.mul, "/": operator.truediv}

# `binding` says how tightly the text holds together, and `value` takes a dict of variables.
Formula = namedtuple("Formula", "text binding value")
SUM, PRODUCT, SIGN, POWER, ATOM = range(5)

rng = random.Random(1)


def within(formula, binding):
    return formula.text if formula.binding >= binding else f"({formula.text})"


def variable(name):
    return Formula(name, ATOM, lambda known: known[name])


def formula(names, depth):
    """Returns a random formula, with no more parentheses than it needs."""
    if depth == 0:
        if rng.random() < 0.75:
            return variable(rng.choice(names))
        text = rng.choice(["0", "2", "0.5", "1.25", "100", "3e-4", "4E+6"])
        return Formula(text, ATOM, lambda _: Fraction(text))

    a, b = formula(names, depth - 1), formula(names, rng.randrange(depth))
    kind = rng.choice([*OPERATORS, *OPERATORS, "negative", "^", "abs", "min", "max"])
    if kind in OPERATORS:
        binding = SUM if kind in "+-" else PRODUCT
        text = f"{within(a, binding)} {kind} {within(b, binding + 1)}"
        return Formula(text, binding, lambda known: OPERATORS[kind](a.value(known), b.value(known)))
    if kind == "negative":
        return Formula(f"-{within(a, SIGN)}", SIGN, lambda known: -a.value(known))
    if kind == "^":
        power = rng.choice([-1, 2, 3])
        return Formula(f"{within(a, ATOM)}^{power}", POWER, lambda known: a.value(known) ** power)
    if kind == "abs":
        return Formula(f"abs({a.text})", ATOM, lambda known: abs(a.value(known)))
    pick = min if kind == "min" else max
    return Formula(f"{kind}({a.text}, {b.text})", ATOM, lambda known: pick(a.value(known), b.value(known)))


def rounded(value, precision):
    count, unit = precision
    if unit == "places":
        size = Fraction(math.floor(abs(value) * 10**count + Fraction(1, 2)), 10**count)
        return -size if value < 0 else size
    return Fraction(Context(count, ROUND_HALF_UP).divide(value.numerator, value.denominator))
