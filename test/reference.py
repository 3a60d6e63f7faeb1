#!/usr/bin/env python3
"""Checks the saved picture, pixel by pixel, against the textbook methods run with 55 digits or more.

It shares no code with the program, and reads only the SVG and the report. Its rules are those of
README.md and NOTES.md.
"""
import math
import os
import re
import subprocess
import tempfile
import xml.etree.ElementTree as xml
from collections import Counter, namedtuple
from decimal import Decimal, getcontext
from itertools import groupby
from multiprocessing import Pool

SVG = "{http://www.w3.org/2000/svg}"
SIDE = 17  # An odd number puts pixels on both axes, as well as on the diagonals.
LINE_SIDE = 129
NUDGE = Decimal("1e-14")
ZERO = (Decimal(0), Decimal(0))

REAL = [("newton", 1), ("halley", 1), ("newton", 0.5), ("halley", 1.5), ("newton", 2.3)]
COMPLEX = [("newton", 1), ("halley", 1), ("newton", 1 + 0.6j), ("halley", 0.5 - 0.5j)]

# Coefficients run from the highest power down. `limit` is --steps, `is_line` is --real, and the
# model works to `digits` digits.
Case = namedtuple("Case", "coefficients methods limit is_line tolerance digits", defaults=[False, None, 55])

MAP_CASES = [
    Case([1, 0, -2, 2], REAL, 500),                # has a trap
    Case([1, 0, 0, 0, -1], REAL, 500),             # never converges on the diagonals
    Case([1, 0, -3, 2], REAL, 500),                # has a double root
    Case([1, 0, 0, 1, 1], REAL, 500),              # never converges on the real line
    Case([1, 0, 2, 2j], COMPLEX, 40),              # has a trap on the imaginary axis
    Case([1j, 0, 3j, 2], COMPLEX, 40),             # has a double root at i
    Case([2 - 1j, 0, 0, 1 + 1j, -0.5j], COMPLEX, 25),
    Case([1, 0, 0, 1, 1], COMPLEX, 40),            # A complex factor does leave the real line.
    # Distant guesses are pushed out slowly or quickly, or kept at their distance.
    Case([1, 0, -1], [("newton", 5), ("newton", 300 + 400j), ("newton", 0.8 + 1.6j), ("halley", 1 + 2j)], 70),
    Case([1, 0, 0, -1], [("halley", 7)], 25),
    # Under newton:3, guesses swing between ever nearer 0 and ever farther out, which takes more digits.
    Case([1, 0, 0, -1], [("newton", 3)], 25, digits=400),
    # The step from 1.5 + 0.5i lands on a root that this method only circles.
    Case([1, -1, 1 + 1j], [("newton", 1 + 1j)], 40),
    # Halley's method divides by zero at 0, where rounding might make up a step.
    Case([1, 1, 1, 1, 1, 1], [("halley", 1)], 120),
    # Every guess is on a cycle, of period 2 and then 4.
    Case([1, -1j], [("newton", 2), ("halley", 1 + 1j)], 40),
]
LINE_CASES = [
    Case([1, -2, -11, 12], REAL, 500, is_line=True),
    Case([1, 0, -2, 2], REAL, 500, is_line=True),        # has a trap, and two roots that aren't real
    Case([-1, 0, 3, -2], REAL, 20, is_line=True),        # has a double root, and runs out of steps
    Case([1, 0, -5, 0, 4, 0], REAL, 500, is_line=True),  # has over 20 stretches
    Case([1, 0, 0, 1, 1], REAL, 500, is_line=True),      # has no real root
    Case([1, 0, -1], [("newton", 2), ("newton", 5)], 70, is_line=True),
]
TOLERANCE_CASES = [
    Case([1, 0, -2, 2], REAL, 500, tolerance=0.1),
    Case([1, 0, -3, 2], REAL, 12, tolerance=0.001),
    Case([1, 0, 2, 2j], COMPLEX, 40, tolerance=1e-9),
    Case([1, 0, 0, -1], [("newton", 0.5), ("halley", 0.5)], 4, tolerance=0.1),  # Few are safe by the limit.
    Case([1, -2, -11, 12], REAL, 500, is_line=True, tolerance=0.01),
    Case([10000, 0, 1], REAL[:3], 200, is_line=True, tolerance=0.1),  # takes short steps, but has no real root
    Case([1, 0, -1], [("newton", 2), ("newton", 5)], 70, is_line=True, tolerance=0.1),
]

# `end` is "root", "cycle", "overflow" or "open". A cycle's path has gone around it at least once.
Orbit = namedtuple("Orbit", "path end period", defaults=[None])


def exact(number):
    return Decimal(repr(number.real)), Decimal(repr(number.imag))


def typed(number):
    return f"({number.real:g}{number.imag:+g}i)"


def read_number(text):
    return complex(text.replace(" ", "").replace("i", "j"))


def times(a, b):
    return a[0] * b[0] - a[1] * b[1], a[0] * b[1] + a[1] * b[0]


def mix(x, a, y, b):
    return x * a[0] + y * b[0], x * a[1] + y * b[1]


def over(a, b):
    re_, im = times(a, (b[0], -b[1]))
    size = b[0] * b[0] + b[1] * b[1]
    return re_ / size, im / size


def evaluate(coefficients, z):
    """Returns p, p' and p''/2 at z."""
    x, y = z
    a = b = c = d = e = f = Decimal(0)
    for re_, im in coefficients:
        e, f = e * x - f * y + c, e * y + f * x + d
        c, d = c * x - d * y + a, c * y + d * x + b
        a, b = a * x - b * y + re_, a * y + b * x + im
    return (a, b), (c, d), (e, f)


def follow(coefficients, kind, damping, z, steps, shake):
    """Each step is put off by `shake` of its size and the guess's, as rounding might do."""
    path, visits = [], {}
    for n in range(steps + 1):
        path.append(complex(*z))
        p, slope, half_curve = evaluate(coefficients, z)
        if abs(p[0]) + abs(p[1]) < Decimal("1e-40"):
            return Orbit(path, "root")
        # A guess that repeats to a float's last digit is in a cycle, unless it's beside a root.
        if visits.setdefault(path[n], n) != n and abs(p[0]) + abs(p[1]) > Decimal("1e-9"):
            return Orbit(path, "cycle", shortest_period(path))
        if kind == "halley" and slope == ZERO:
            continue
        try:
            if kind == "newton":
                step = over(p, slope)
            else:
                step = over(times(p, slope), mix(1, times(slope, slope), -1, times(p, half_curve)))
        except ArithmeticError:
            return Orbit(path, "overflow")
        error = shake * sum(map(abs, z + step)) if shake else Decimal(0)
        z = mix(1, (z[0] + error, z[1] + error / 3), -1, times(damping, step))
        if abs(complex(*z)) >= 1e140:
            return Orbit(path, "overflow")
    period = shortest_period(path)
    return Orbit(path, "cycle" if period else "open", period)


def shortest_period(path, share=1e-9):
    """Returns how many steps ago the path was where it is now, to within a share of its last step."""
    near = share * abs(path[-1] - path[-2])
    return next((k for k in range(1, len(path)) if abs(path[-1] - path[-1 - k]) <= near), None)


class Map:
    """What one method truly does to one polynomial."""

    def __init__(self, case, roots, kind, damping):
        self.coefficients, self.tolerance = [exact(c) for c in case.coefficients], case.tolerance
        self.roots, self.kind, self.damping, self.limit = roots, kind, exact(damping), case.limit

    def orbit(self, start, nudge=0, shake=0):
        # It goes on past the limit, since it takes more steps to come within 1e-40 of a root.
        start, steps = (start[0] + nudge, start[1] + nudge), max(self.limit + 100, 300)
        return follow(self.coefficients, self.kind, self.damping, start, steps, shake)

    def gap(self, root):
        others = [abs(at - self.roots[root]) for k, at in enumerate(self.roots) if k != root]
        return min(others, default=max(abs(self.roots[root]), 1))

    def arrival(self, orbit):
        """Returns the root that the orbit converges to and the steps that it takes, or None."""
        if orbit.end != "root":
            return None
        end = orbit.path[-1]
        [root] = [k for k, at in enumerate(self.roots) if abs(at - end) < 1e-5]
        if self.tolerance:
            # The path ends on the root, where the next step is 0.
            steps = enumerate(zip(orbit.path, orbit.path[1:] + [end]), 1)
            return root, next(n for n, (a, b) in steps if abs(b - a) < max(self.tolerance, 1e-14 * abs(a)))
        near = 1e-8 * min(max(abs(end), 1), self.gap(root))
        return root, next(n for n, z in enumerate(orbit.path) if abs(z - end) <= near)

    def has_run_away(self, orbit):
        if len(orbit.path) <= self.limit:
            return orbit.end == "overflow"
        degree = len(self.coefficients) - 1
        scale = Decimal(degree if self.kind == "newton" else (degree + 1) / 2)
        is_pushed = (scale - self.damping[0]) ** 2 + self.damping[1] ** 2 > scale**2
        reach = max([self.gap(0)] + [abs(z - self.roots[0]) for z in self.roots + orbit.path[:1]])
        return is_pushed and abs(orbit.path[self.limit] - self.roots[0]) > 1000 * reach

    def is_touchy(self, start, orbit):
        """Whether errors in each step's last digits change its path or its end, within the limit."""
        if self.kind == "halley" and orbit.end == "overflow" and len(orbit.path) == 1:
            return True  # Its divisor is a difference, which rounding may keep from being 0.
        shaken = self.orbit(start, shake=NUDGE)
        if 1 < len(orbit.path) <= self.limit and orbit.end != shaken.end:
            return True
        return any(abs(a - b) > 1e-6 * abs(a) for a, b in zip(orbit.path[: self.limit + 1], shaken.path))


def check_gray(truth, start, look, is_line):
    """Checks that a gray pixel has the right kind of gray, and returns its orbit."""
    orbit = truth.orbit(start)
    arrival = truth.arrival(orbit)
    if arrival and arrival[1] <= truth.limit:
        # A guess that converges may only be gray if its last digits decide its path.
        nudged = truth.orbit(start, NUDGE)
        # On the real line it may wander until they've moved it by nearly 1%, and still take as many steps.
        is_moved = is_line and any(abs(a - b) > 0.004 * abs(a) for a, b in zip(orbit.path, nudged.path))
        assert len(nudged.path) != len(orbit.path) or is_moved, "it converges"
        # One that lands right on a root that doesn't attract may be left beside it, out of steps.
        assert look == "lost to rounding" or (look == "out of steps" and nudged.end != "root"), "it converges"
    if look == "cycles":
        assert orbit.end == "cycle", "it isn't in a cycle"
    elif look == "ran away":
        assert truth.has_run_away(orbit), "it doesn't run away"
    elif look == "out of steps":
        assert not truth.has_run_away(orbit), "it runs away"
        # It takes a few laps to notice a cycle.
        assert not shortest_period(orbit.path[: truth.limit // 2], 1e-10), "it's in a cycle"
    else:
        assert truth.is_touchy(start, orbit), "rounding doesn't matter to it"
    return orbit


def read_pixels(drawn_map, width, height):
    pixels = {}
    for path in drawn_map:
        for x, y, length in re.findall(r"M(\d+) (\d+)h(\d+)v1H\1z", path.get("d")):
            for column in range(int(x), int(x) + int(length)):
                assert (column, int(y)) not in pixels, "a pixel is drawn twice"
                pixels[column, int(y)] = path.get("fill")
    assert set(pixels) == {(x, y) for x in range(width) for y in range(height)}
    return pixels


def gray_look(color):
    """Returns the row that counts a gray, or None if the color has a hue."""
    if not color[1:3] == color[3:5] == color[5:7]:
        return None
    if int(color[1:3], 16) >= 180:
        return "cycles"
    return {"#000000": "ran away", "#8c8c8c": "out of steps", "#5a5a5a": "lost to rounding"}[color]


def shade(steps, fewest, most):
    return min(max(round(23 * math.log(max(steps, 1) / fewest) / math.log(most / fewest)), 0), 23)


def check_table(table, root_count, total, seen, laps):
    counts = [int(n) for n in re.findall(r"^  \w.*? (\d+) +\S+%$", table, re.MULTILINE)]
    doubts = ["ran away", "out of steps", "lost to rounding"]
    undecided = sum(seen[doubt] for doubt in doubts)
    assert counts == [seen[k] for k in range(root_count)] + [seen["cycles"], undecided, total]

    details = [(label, int(n)) for label, n in re.findall(r"^    (\w.*?) +(\d+) +\S+%$", table, re.MULTILINE)]
    assert [row for row in details if row[0] in doubts] == [(d, seen[d]) for d in doubts if seen[d]]
    assert sum(n for label, n in details if label not in doubts) == seen["cycles"]
    for label, n in details:
        if label.startswith("period"):
            period, points = re.fullmatch(r"period (\d+): (.*?)(?: → …)?", label).groups()
            points = [read_number(text) for text in points.split("→")]
            assert n == sum(len(lap) == int(period) and visits(lap, points) for lap in laps), label


def visits(lap, points):
    """Whether a lap goes through these rounded points in turn."""
    width = max(abs(a - b) for a in lap for b in lap)
    near = 2e-3 * width or 1e-14  # They have four digits of the cycle's width, if it has any.
    return any(
        all(abs(z - point) < near for z, point in zip(lap[k:] + lap[:k], points))
        for k in range(len(lap))
    )


def check_line(table, roots, fates):
    """Checks what --real adds to a table. Each fate has a guess, its ending and any steps to a root."""
    not_real = [int(k) - 1 for k in re.findall(r"root (\d+) \(not real\)  ", table)]
    assert not_real == [k for k, at in enumerate(roots) if at.imag]

    nearest = lambda x: min(abs(x - at) for at in roots if not at.imag)
    strays = sum(abs(x - roots[end]) > nearest(x) for x, end, steps in fates if steps is not None)
    head, listed = table.split("% of guesses reach a root that isn't their nearest.")
    assert head.endswith(f" {100 * strays / len(fates):.1f}")

    runs = [list(run) for _, run in groupby(fates, lambda fate: fate[1])]
    lines = []
    for run in sorted(sorted(runs, key=lambda run: -len(run))[:20]):
        guesses, (end, *_), steps = zip(*run)
        if steps[0] is not None:
            counts = " to ".join(map(str, sorted({min(steps), max(steps)})))
            end = f"root {end + 1} in {counts} {'step' if counts == '1' else 'steps'}"
        lines.append(" to ".join(f"{x:.6g}" for x in sorted({guesses[0], guesses[-1]})) + f": {end}")
    if len(runs) > 20:
        lines.append(f"and {len(runs) - 20} other {'stretch' if len(runs) == 21 else 'stretches'}")
    assert listed.strip().split("\n  ") == lines, lines


def check(case):
    """Checks one picture, and returns how many pixels of each kind it has."""
    getcontext().prec = case.digits
    formula = " + ".join(f"{typed(c)}z^{k}" for k, c in enumerate(reversed(case.coefficients)))
    # Every guess is a multiple of 1/4 or 1/16, which both kinds of number hold exactly.
    width, height, parts = (LINE_SIDE, 1, 16) if case.is_line else (SIDE, SIDE, 4)
    command = [os.environ["PROGRAM"], formula, "-s", str(width), "-c", "0", "-r", f"{width}/{2 * parts}"]
    command += ["--real"] if case.is_line else []
    command += [f"--tolerance={case.tolerance}"] if case.tolerance else []
    command += [f"--steps={case.limit}"] + [f"--method={kind}:{typed(damping)}" for kind, damping in case.methods]
    with tempfile.TemporaryDirectory(dir=".") as folder:
        report = subprocess.run(command, cwd=folder, check=True, capture_output=True, encoding="utf-8").stdout
        picture = xml.parse(f"{folder}/roots.svg")
    roots = [read_number(text) for text in re.findall(r"root \d+ = ([^(\n]+)", report)]
    tables = report.split("\n\n")[2:]
    maps = picture.findall(f".//{SVG}svg")
    scales = re.findall(r"(\d+) or fewer steps\s+(\d+) or more", "".join(picture.getroot().itertext()))
    assert len(maps) == len(tables) == len(scales) == len(case.methods)

    colors, meanings, kinds = {}, {}, Counter()
    for (kind, damping), drawn_map, table, scale in zip(case.methods, maps, tables, scales):
        truth = Map(case, roots, kind, damping)
        seen, laps, fates = Counter(), [], []
        try:
            for (x, y), color in sorted(read_pixels(drawn_map, width, height).items()):
                start = (Decimal(x - width // 2) / parts, Decimal(height // 2 - y) / parts)
                where = f"{complex(*start)} is {color}"
                if look := gray_look(color):
                    orbit = check_gray(truth, start, look, case.is_line)
                    seen[look] += 1
                    if look == "cycles":
                        laps.append(orbit.path[-orbit.period :])
                        look = f"cycle of period {orbit.period}"
                    fates.append((float(start[0]), look, None))
                    continue
                arrival = truth.arrival(truth.orbit(start))
                assert arrival, "it never converges"
                root, steps = arrival
                assert steps <= case.limit, "it takes too many steps"
                seen[root] += 1
                fates.append((float(start[0]), root, steps))

                # A color stands for one root and one shade of the scale, in every map.
                meaning = (root, shade(steps, *map(int, scale)))
                assert meanings.setdefault(color, meaning) == meaning, "that color has another meaning"
                assert colors.setdefault(meaning, color) == color, "that meaning has another color"

            where = table
            check_table(table, len(roots), width * height, seen, laps)
            if case.is_line:
                check_line(table, roots, fates)
        except AssertionError as error:
            raise AssertionError(f"{formula} by {kind}:{damping}: {where}, but {error}") from error
        kinds += seen
    return kinds


if __name__ == "__main__":
    with Pool(4) as pool:
        for cases in MAP_CASES, LINE_CASES, TOLERANCE_CASES:
            met = sum(pool.map(check, cases, chunksize=1), Counter())
            assert all(met[kind] >= 100 for kind in [0, "cycles", "ran away", "out of steps", "lost to rounding"]), met
