#!/usr/bin/env python3
"""Writes random exercises with parts and printed steps, exports every version of each from the built
program, and compares the key with what students would get from the questions, in Python's fractions."""
import itertools
import re
from collections import Counter, namedtuple
from fractions import Fraction
from string import ascii_lowercase

from editor import export
from formulas import PRODUCT, RELATIONS, SUM, Formula, formula, rng, rounded, variable
from handout import read_export

GAPS = ["0%", "1%", "5%", "0", "0.5"]
PRECISIONS = [(1, "figure"), (2, "figures"), (4, "figures"), (0, "places"), (2, "places")]
VALUES = list(itertools.product(map(Fraction, range(1, 6)), [Fraction(n, 4) for n in (-3, 4, 11, 18)]))

Part = namedtuple("Part", "letter precision gap mistakes")

# How many versions would misjudge only a student who rounds in some other way than the key.
misjudged = Counter()


class Student(dict):
    """Works each line out when it's first needed. `note` gives what they write down for it."""

    def __init__(self, exercise, values, note=lambda name, value: value):
        super().__init__(values)
        self.exercise, self.note = exercise, note

    def __missing__(self, name):
        self[name] = self.note(name, self.works_out(name))
        return self[name]

    def works_out(self, name):
        value, precision = self.exercise.formulas[name].value(self), self.exercise.printed.get(name)
        return rounded(value, precision) if precision else value


class ThoroughStudent(Student):
    """Works even the printed steps out again, and rounds nothing."""

    def works_out(self, name):
        return self.exercise.formulas[name].value(self)


class Exercise:
    def __init__(self, precision, gap):
        self.precision, self.gap = precision, gap
        self.formulas, self.parts, self.limits, self.lines = {}, {}, [], []
        self.printed = {}

    def names(self):
        return ["a", "b", *self.formulas]

    def add_step(self, step):
        name = f"s{len(self.formulas)}"
        self.formulas[name] = step
        self.lines.append(f"let {name} = {step.text}")

    def add_printed_step(self, depth, precision):
        """Adds a random step that no answer leads to."""
        names = [name for name in self.names() if not self.parts.keys() & {name, *self.sources(name)}]
        self.add_step(formula(names, depth))
        self.printed[self.names()[-1]] = precision or self.precision
        self.lines[-1] += ", round %d %s" % precision if precision else ""

    def add_answer(self, answer, precision=None, gap=None):
        name, letter = f"y{len(self.formulas)}", f"({ascii_lowercase[len(self.parts)]})"
        self.formulas[name] = answer
        self.parts[name] = Part(letter, precision or self.precision, gap or self.gap, {})
        endings = [", round %d %s" % precision if precision else "", f", gap {gap}" if gap else ""]
        self.lines.append(f"answer {name} = {answer.text}" + "".join(rng.sample(endings, 2)))

    def add_mistake(self, mistake):
        mistakes = list(self.parts.values())[-1].mistakes
        name = f"Slip {len(mistakes)}"
        mistakes[name] = mistake
        self.lines.append(f"mistake {name}: {mistake.text}")

    def add_limit(self, left, symbol, right):
        self.limits.append((left, symbol, right))
        self.lines.append(f"limit {left.text} {symbol} {right.text}")

    def text(self):
        question = "Take {a = 1 to 5}, then {b = -0.75 to 4.5 step 1.75}."
        question += "".join(f" Here {name} is {{{name}}}." for name in reversed(self.printed))
        return "\n".join([question, "---", *self.lines, "round %d %s" % self.precision, f"gap {self.gap}"])

    def sources(self, name):
        """Every line that this one names, directly or through others."""
        found = set()
        for earlier in reversed(self.formulas):
            if earlier == name or earlier in found:
                found.update(re.findall(r"[sy]\d+", self.formulas[earlier].text))
        return found

    def entry(self, a, b):
        """Returns each part's lines of the key, or None if this version must be rejected."""
        values = {"a": a, "b": b}
        try:
            exact = Student(self, values)
            unrounded = {name: exact[name] for name in self.names()}
            printed = {name: self.as_written(name, value) for name, value in unrounded.items()}
            for known, (left, symbol, right) in itertools.product((unrounded, printed), self.limits):
                if not RELATIONS[symbol](left.value(known), right.value(known)):
                    return None
            entry = {f"{part.letter} {name}": self.section(name, values, exact) for name, part in self.parts.items()}
        except ZeroDivisionError:
            return None
        return entry if all(entry.values()) else None

    def as_written(self, name, value):
        return rounded(value, self.parts[name].precision) if name in self.parts else value

    def slips_after_rounding(self, name, values):
        """What each listed mistake gives in this part, for a student who rounds every earlier answer."""
        results = []
        for source, part in self.parts.items():
            student = Student(self, values, lambda line, value: value if line == source else self.as_written(line, value))
            for mistake in part.mistakes.values():
                if source == name:
                    results.append(mistake.value(student))
                elif source in self.sources(name):
                    written = {**values, source: self.as_written(source, mistake.value(student))}
                    results.append(Student(self, written, self.as_written).works_out(name))
        return results

    def section(self, name, values, exact):
        part = self.parts[name]
        right, from_rounded = exact[name], Student(self, values, self.as_written).works_out(name)

        # Each is a result, a mistake's name and where it came from.
        wrong = [(mistake.value(exact), slip, "") for slip, mistake in part.mistakes.items()]
        sources = self.sources(name)
        for source, earlier in self.parts.items():
            for slip, mistake in earlier.mistakes.items() if source in sources else ():
                student = Student(self, {**values, source: mistake.value(exact)})
                wrong.append((student[name], slip, f" carried from {earlier.letter}"))

        slips = self.slips_after_rounding(name, values)
        redone = ThoroughStudent(self, values)[name]
        results = [right, from_rounded, redone, *slips, *(result for result, *_ in wrong)]
        forms = {value: (value, rounded(value, part.precision)) for value in results}

        def is_close(result, to):
            size = Fraction(part.gap.rstrip("%"))
            return any(
                abs(x - y) <= (size * abs(y) / 100 if "%" in part.gap else size)
                for x, y in itertools.product(forms[result], forms[to])
            )

        if any(is_close(result, to) for result, *_ in wrong for to in (right, from_rounded)):
            return None
        if any(is_close(result, to) for result in slips for to in (right, from_rounded)):
            misjudged["a mistake from rounded answers"] += 1
            return None
        if not is_close(redone, right):
            misjudged["redone steps, far from the answer"] += 1
            return None
        if any(is_close(result, redone) for result, *_ in wrong):
            misjudged["redone steps, close to a mistake"] += 1
            return None

        lines = [(forms[right][1], "Right answer")]
        if forms[from_rounded][1] != forms[right][1]:
            lines.append((forms[from_rounded][1], "Also right, from rounded answers"))
        for index, (result, slip, origin) in enumerate(wrong):
            alike = " or ".join(
                f'"{other_slip}"{other_origin}' for other, other_slip, other_origin in wrong[:index] + wrong[index + 1:]
                if is_close(result, other) or is_close(other, result)
            )
            note = f" (or {alike}, too close to tell)" if alike else ""
            lines.append((forms[result][1], f"Wrong{origin and ',' + origin}: {slip}{note}"))
        return lines


def near_miss(name):
    """A mistake that's a little way off this answer, where rounding matters most."""
    factor = rng.choice(["0.8", "0.9", "0.94", "1.06", "1.1", "1.25"])
    return Formula(f"{name} * {factor}", PRODUCT, lambda known: known[name] * Fraction(factor))


def random_exercise(prints_steps, has_near_misses=False):
    exercise = Exercise(rng.choice(PRECISIONS), rng.choice(GAPS))
    for _ in range(rng.randint(2, 5)):
        if prints_steps:
            exercise.add_printed_step(rng.randint(1, 2), rng.choice([None, *PRECISIONS]))
        exercise.add_answer(
            formula(exercise.names(), rng.randint(1, 2)),
            rng.choice([None, rng.choice(PRECISIONS)]),
            rng.choice([None, rng.choice(GAPS)]),
        )
        if has_near_misses and rng.random() < 0.4:
            exercise.add_mistake(near_miss(exercise.names()[-1]))
        for add in rng.choices([exercise.add_step, exercise.add_mistake], k=rng.randrange(4)):
            add(formula(exercise.names(), rng.randint(1, 2)))
    if rng.random() < 0.3:
        exercise.add_limit(formula(exercise.names(), 1), rng.choice(["<", "<=", "!="]), formula(exercise.names(), 0))
    return exercise


def coarse_exercise():
    """Has a step with few digits that leads straight to (a), and to (b) only through (a)."""
    exercise = Exercise((4, "figures"), "5%")
    exercise.add_printed_step(2, rng.choice([(1, "figure"), (2, "figures"), (0, "places")]))
    for _ in range(2):
        exercise.add_answer(variable(exercise.names()[-1]))
        exercise.add_mistake(near_miss(exercise.names()[-1]))
    return exercise


def longest_exercise():
    """Has 26 parts, each of which goes on from the one before."""
    def plus(name, amount):
        return Formula(f"{name} + {amount}", SUM, lambda known: known[name] + Fraction(amount))

    exercise = Exercise((1, "places"), "0.5")
    for index in range(26):
        earlier = exercise.names()[-1]
        exercise.add_answer(plus(earlier, "0.37"))
        exercise.add_mistake(plus(earlier, str(10 + 3 * index)))
    return exercise


def read_entry(lines):
    entry = {}
    for line in lines:
        if line.startswith("    "):
            result, label = line.strip().split("  ")
            section.append((Fraction(result), label))
        else:
            section = entry[line.strip()] = []
    return entry


def check_steps(exercise, values, version):
    """The page and the key have the same text for each step, and it's the right number."""
    on_page = re.findall(r"Here (\w+) is (\S+)\.", version.question)[::-1]
    assert re.findall(r"(s\d+)=([^,]+)", version.values) == on_page, version
    student = Student(exercise, dict(zip("ab", values)))
    expected = [(name, student[name]) for name in exercise.printed]
    assert [(name, Fraction(text)) for name, text in on_page] == expected, (exercise.text(), version)


def mark(name, exercise):
    """Returns the label of every line in the key."""
    good = {values: entry for values in VALUES if (entry := exercise.entry(*values))}
    folder = export(name, exercise.text())
    if not good:
        assert not folder.exists(), exercise.text()
        return []

    labels = []
    _, versions = read_export(folder)
    assert len(versions) == len(good), exercise.text()
    for version in versions:
        values = tuple(map(Fraction, re.search(r"Take (\S+), then (\S+)\.", version.question).groups()))
        found = read_entry(version.lines)
        assert list(found.items()) == list(good.pop(values, {}).items()), (exercise.text(), version)
        check_steps(exercise, values, version)
        labels += [label for section in found.values() for _, label in section]
    return labels


assert mark("longest", longest_exercise()).count("Right answer") == 26 * len(VALUES)

for prints_steps in (False, True):
    names = [f"{'steps' if prints_steps else 'exercise'}{number}" for number in range(200)]
    labels = [label for name in names for label in mark(name, random_exercise(prints_steps))]
    kinds = Counter(kind for kind in ("Also right", "Wrong:", "Wrong, carried", "too close") for label in labels if kind in label)
    print(kinds)
    assert len(kinds) == 4 and min(kinds.values()) > 100

for number in range(200):
    mark(f"near{number}", random_exercise(prints_steps=number % 2 == 1, has_near_misses=True))

for number in range(100):
    mark(f"coarse{number}", coarse_exercise())

print(misjudged)
assert len(misjudged) == 3 and min(misjudged.values()) > 50
