#!/usr/bin/env python3
"""Writes random exercises with roots, logarithms and the like, in which terms often nearly cancel,
and marks the built program's exports against Python's decimals, to 150 figures. Every figure in the
key has to be right, and a version may be missing only if floats would make it doubtful."""
import itertools
import random
import re
from decimal import ROUND_HALF_UP, Context, Decimal, Overflow, Underflow, getcontext

from editor import export

getcontext().prec = 150
getcontext().traps[Underflow] = True
rng = random.Random(1)

# A version has to be exported if its key and its limit stand up to this much noise in every step.
NOISE = Decimal("1e-13")


def series(term, ratio):
    """Adds up terms, of which the nth is ratio(n) times the one before."""
    total = Decimal(0)
    for n in itertools.count(1):
        if total + term == total:
            return total
        total, term = total + term, term * ratio(n)


def without_noise(number):
    """These decimals aren't exact either, so a zero such as sin(PI) comes out as noise."""
    return number if abs(number) > Decimal("1e-130") else Decimal(0)


def atan(x):
    if abs(x) > Decimal("0.2"):
        return 2 * atan(x / (1 + (1 + x * x).sqrt()))
    return series(x, lambda n: -x * x * (2 * n - 1) / (2 * n + 1))


def asin(x):
    return 2 * atan(x / (1 + without_noise(1 - x * x).sqrt()))


def sin(x):
    return without_noise(series(x, lambda n: -x * x / (2 * n * (2 * n + 1))))


def cos(x):
    return without_noise(series(Decimal(1), lambda n: -x * x / (2 * n * (2 * n - 1))))


def erf(x):
    return series(x, lambda n: 2 * x * x / (2 * n + 1)) * 2 * (-x * x).exp() / PI.sqrt()


PI = 4 * atan(Decimal(1))
FUNCTIONS = {
    "sqrt": Decimal.sqrt, "exp": Decimal.exp, "ln": Decimal.ln, "log10": Decimal.log10,
    "sin": sin, "cos": cos, "tan": lambda x: sin(x) / cos(x),
    "asin": asin, "acos": lambda x: PI / 2 - asin(x), "atan": atan,
    "sinh": lambda x: (x.exp() - (-x).exp()) / 2, "cosh": lambda x: (x.exp() + (-x).exp()) / 2,
    "tanh": lambda x: 1 - 2 / ((2 * x).exp() + 1), "erf": erf, "abs": abs,
}
OPERATORS = {
    "+": Decimal.__add__, "-": Decimal.__sub__, "*": Decimal.__mul__, "/": Decimal.__truediv__,
    "^": Decimal.__pow__, "min": min, "max": max,
}


class OutOfBounds(ArithmeticError):
    """The series above are too slow for this, or it's near the ends of a float's range."""


# A formula is a number or a name, or a tuple of an operation and its operands.
def text(formula):
    if isinstance(formula, str):
        return formula
    name, *operands = formula
    if name.isalnum():
        return f"{name}({', '.join(map(text, operands))})"
    return f"({f' {name} '.join(map(text, operands))})"


def value(formula, a, noise):
    """Each number on the way is changed by a random share of itself, of up to `noise`."""
    if isinstance(formula, str):
        result = a if formula == "a" else PI if formula == "pi" else Decimal(formula)
    else:
        name, *operands = formula
        inputs = [value(operand, a, noise) for operand in operands]
        if name in ("sin", "cos", "tan", "erf") and abs(inputs[0]) > 30:
            raise OutOfBounds
        result = {**FUNCTIONS, **OPERATORS}[name](*inputs)
    if result and not -200 < result.adjusted() < 200 or not result.is_finite():
        raise OutOfBounds
    return result * (1 + noise * Decimal(rng.uniform(-1, 1)))


def formula(depth):
    if depth == 0:
        return rng.choice(["a", "a", "a", "a", "pi", "0.3", "7"])
    kind = rng.choice(["function", "function", "operator", "cancel"])
    inner = formula(depth - 1)
    if kind == "operator":
        return (rng.choice(list(OPERATORS)), inner, formula(rng.randrange(depth)))
    function = rng.choice(list(FUNCTIONS))
    if kind == "function":
        return (function, inner)
    nudge = f"1e-{rng.randint(3, 18)}"
    return ("/", ("-", (function, ("+", inner, nudge)), (function, inner)), nudge)


def rounded(number, count, unit):
    if unit == "figures":
        return Context(count, ROUND_HALF_UP).plus(number)
    return number.quantize(Decimal(10) ** -count, ROUND_HALF_UP)


def mark(name):
    """Returns how many versions were exported, and how many of them had to be."""
    answer, term = formula(rng.randint(1, 3)), formula(rng.randint(1, 2))
    precision = rng.choice([(3, "figures"), (6, "figures"), (11, "figures"), (2, "places"), (12, "places")])
    relation = rng.choice(["<=", ">="])

    def key(a, noise):
        """Returns the key's answer, or None if this version must be rejected."""
        size = value(term, a, noise)
        is_met = size <= Decimal("0.77") if relation == "<=" else size >= Decimal("0.77")
        return rounded(value(answer, a, noise), *precision) if is_met else None

    def is_certain(a, right):
        size = value(term, a, 0)
        return all(
            key(a, NOISE) == right and abs(value(term, a, NOISE) - size) <= abs(size) / 100 for _ in range(12)
        )

    source = "\n".join([
        "{a = 0.13 to 5.9 step 0.37}", "---", f"answer y = {text(answer)}",
        f"limit {text(term)} {relation} 0.77", "round %d %s" % precision,
    ])
    file = export(name, source) / "key.txt"
    exported = dict(re.findall(r"a=(\S+)\n +(\S+)", file.read_text())) if file.exists() else {}

    needed = 0
    for a in (Decimal("0.13") + Decimal("0.37") * index for index in range(16)):
        found = Decimal(exported[str(a)]) if str(a) in exported else None
        try:
            right = key(a, 0)
        except (OutOfBounds, Overflow, Underflow):
            continue
        except ArithmeticError:
            right = None
        assert found in (None, right), (source, a, found, right)

        try:
            is_needed = right is not None and is_certain(a, right)
        except ArithmeticError:
            is_needed = False
        assert found is not None or not is_needed, (source, a, "is missing", right)
        needed += is_needed
    return len(exported), needed


exported, needed = map(sum, zip(*(mark(f"inexact{number}") for number in range(200))))
print(f"{exported} versions, of which {needed} had to be there")
assert needed > 500
