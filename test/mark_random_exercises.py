#!/usr/bin/env python3
"""Writes random exercises, exports every version of each from the built program, and compares them
with what Python's fractions give for the numbers in the printed questions. This covers what the
proofs take as given: reading an exercise, and evaluating its formulas."""
import itertools
import re
from decimal import Decimal
from fractions import Fraction

from editor import export
from formulas import RELATIONS, formula, rng, rounded
from handout import read_export


class Exercise:
    def __init__(self):
        # Each is a lowest value, a highest and a step.
        self.ranges = {}
        for name in ["a", "b"]:
            low, step = Decimal(rng.randint(-8, 30)) / 2, Decimal(rng.choice(["1", "0.5", "0.25", "15"]))
            self.ranges[name] = (low, low + step * rng.randint(3, 12) / 2, step)

        self.steps = {"s": formula(["a", "b"], 2), "y": formula(["a", "b", "s"], 3)}
        self.steps["t"] = formula(["a", "y"], 1)
        names = ["a", "b", "s", "y", "t"]
        self.limits = [
            ([formula(names, rng.randrange(2)) for _ in range(links + 1)], rng.choices(list(RELATIONS), k=links))
            for links in rng.choice([[], [1], [1], [2], [1, 1]])
        ]
        self.mistakes = {f"Slip {number}": formula(names, 2) for number in range(rng.randint(1, 3))}
        self.gap = rng.choice(["0%", "5%", "25%", "100%", "0", "0.5", "10"])
        self.precision = rng.choice([(1, "figure"), (3, "figures"), (12, "figures"), (0, "places"), (2, "places")])

    def text(self):
        a, b = (f"{{{name} = {low} to {high} step {step}}}" for name, (low, high, step) in self.ranges.items())
        lines = [f"Take {a}, then {b}, then {{a}} again.", "---"]
        lines += [f"{'answer' if name == 'y' else 'let'} {name} = {step.text}" for name, step in self.steps.items()]
        for terms, relations in self.limits:
            links = "".join(f" {relation} {term.text}" for relation, term in zip(relations, terms[1:]))
            lines.append(f"limit {terms[0].text}{links}")
        lines += [f"mistake {name}: {mistake.text}" for name, mistake in self.mistakes.items()]
        return "\n".join(lines + [f"gap {self.gap}", "round %d %s" % self.precision, "versions 50"])

    def combinations(self):
        return itertools.product(*(
            [Fraction(low + index * step) for index in range(int((high - low) / step) + 1)]
            for low, high, step in self.ranges.values()
        ))

    def key(self, a, b):
        """Returns the right answer and the wrong results, or None if this version must be rejected."""
        known = {"a": a, "b": b}
        try:
            for name, step in self.steps.items():
                known[name] = step.value(known)
            for seen in (known, {**known, "y": rounded(known["y"], self.precision)}):
                for terms, relations in self.limits:
                    values = [term.value(seen) for term in terms]
                    if not all(RELATIONS[symbol](*pair) for symbol, *pair in zip(relations, values, values[1:])):
                        return None
            exact = [known["y"]] + [mistake.value(known) for mistake in self.mistakes.values()]
        except ZeroDivisionError:
            return None

        printed = [rounded(value, self.precision) for value in exact]
        for right in (exact[0], printed[0]):
            margin = Fraction(self.gap.rstrip("%")) * (abs(right) / 100 if "%" in self.gap else 1)
            if any(abs(result - right) <= margin for result in exact[1:] + printed[1:]):
                return None
        return printed


def mark(name, exercise):
    """Returns how many versions there were."""
    good = {values: key for values in exercise.combinations() if (key := exercise.key(*values))}
    folder = export(name, exercise.text())
    if not good:
        assert not folder.exists(), exercise.text()
        return 0

    heading, versions = read_export(folder)
    assert len(versions) == len(good), exercise.text()
    assert f"\n{50 - len(good)} short: only {len(good)} of 50 " in heading, exercise.text()
    for version in versions:
        a, b, again = re.search(r"Take (\S+), then (\S+), then (\S+) again", version.question).groups()
        assert again == a and version.values == f"a={a}, b={b}", version

        results, labels = zip(*(line.strip().split(" (or")[0].split("  ") for line in version.lines))
        assert list(map(Fraction, results)) == good.pop((Fraction(a), Fraction(b)), None), (exercise.text(), version)
        assert list(labels) == ["Right answer"] + [f"Wrong: {mistake}" for mistake in exercise.mistakes]
    return len(versions)


counts = [mark(f"exercise{number}", Exercise()) for number in range(200)]
print(f"{sum(counts)} versions, and {counts.count(0)} exercises with none")
assert sum(counts) > 1000
