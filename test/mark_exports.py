#!/usr/bin/env python3
"""Exports from the built program, $PROGRAM, and marks its key as a careful student would: from the
numbers in each printed question, with Python's own arithmetic."""
import itertools
import re
from decimal import ROUND_HALF_UP, Context, Decimal
from fractions import Fraction

from editor import export
from handout import read_export

EXERCISE = """\
A wall is {L = 10 to 40 step 5} cm thick, with an area of {A = 2.0 to 6.0 step 0.5} square meters.
It conducts {k = 0.75} W/(m K), and its faces are at {Ti = 60 to 180 step 5} and {To = -20 to 40} C.
---
answer Q = k * A * (Ti - To) / (L / 100) [W]
limit Ti - To >= 40
limit 300 < Q < 3000
mistake Added: k * A * (Ti + To) / (L / 100)
mistake Kelvin: k * A * (Ti - To + 273) / (L / 100)
mistake Flux: Q / A
"""


def three_figures(value):
    context = Context(prec=3, rounding=ROUND_HALF_UP)
    return Fraction(context.divide(Decimal(value.numerator), Decimal(value.denominator)))


def expected_key(L, A, k, Ti, To):
    """Returns the right answer and the wrong results, or None if this version must be rejected."""
    right, added, kelvin = (k * A * drop * 100 / L for drop in (Ti - To, Ti + To, Ti - To + 273))
    exact = [right, added, kelvin, right / A]
    rounded = [three_figures(value) for value in exact]
    for answer in (exact[0], rounded[0]):
        if Ti - To < 40 or not 300 < answer < 3000:
            return None
        if any(abs(result - answer) <= answer / 20 for result in exact[1:] + rounded[1:]):
            return None
    return rounded


def mark(folder):
    """Checks each question against the key, and returns the key's heading and the values seen."""
    heading, versions = read_export(folder)
    seen = set()
    for version in versions:
        values = tuple(Fraction(number) for number in re.findall(r"-?\d+(?:\.\d+)?", version.question))
        assert values not in seen, version
        seen.add(values)

        results, labels = zip(*(line.split(" W  ") for line in version.lines))
        assert [Fraction(result) for result in results] == expected_key(*values), version
        assert [label.split(" (or")[0] for label in labels] == [
            "Right answer", "Wrong: Added", "Wrong: Kelvin", "Wrong: Flux"
        ]
    return heading, seen


heading, seen = mark(export("class", EXERCISE + "versions 300"))
assert len(seen) == 300 and "short" not in heading

# These ranges have 96,075 combinations, which is about the most that are all tried. Asking for too
# many has to give every good one, and say how many are missing.
combinations = itertools.product(
    map(Fraction, range(10, 41, 5)),
    [Fraction(halves, 2) for halves in range(4, 13)],
    [Fraction(3, 4)],
    range(60, 181, 5),
    range(-20, 41),
)
good = {values for values in combinations if expected_key(*values)}
heading, seen = mark(export("all", EXERCISE + "versions 100000"))
assert seen == good
assert f"{100000 - len(good):,} short" in heading and "Every combination" in heading
