#!/usr/bin/env python3
"""Checks the saved picture, pixel by pixel, against the textbook methods run with 55 digits.

It shares no code with the program, and reads only the SVG and the report.
"""
import os
import re
import subprocess
import xml.etree.ElementTree as xml
from collections import Counter
from decimal import Decimal, getcontext

getcontext().prec = 55
SVG = "{http://www.w3.org/2000/svg}"
SIDE = 17  # An odd number puts pixels on both axes, as well as on the diagonals.
NUDGE = Decimal("1e-14")
METHODS = [("newton", "1"), ("halley", "1"), ("newton", "0.5"), ("halley", "1.5"), ("newton", "2.3")]
POLYNOMIALS = [  # Coefficients begin with the highest power.
    [1, 0, -2, 2],        # has a trap
    [1, 0, 0, 0, -1],     # never converges on the diagonals
    [1, 0, -3, 2],        # has a double root
    [1, 0, 0, 1, 1],      # never converges on the real line
]


def times(a, b):
    return a[0] * b[0] - a[1] * b[1], a[0] * b[1] + a[1] * b[0]


def mix(x, a, y, b):
    return x * a[0] + y * b[0], x * a[1] + y * b[1]


def over(a, b):
    re_, im = times(a, (b[0], -b[1]))
    size = b[0] * b[0] + b[1] * b[1]
    return re_ / size, im / size


def limit(coefficients, kind, damping, z):
    """Returns the root that z converges to and the steps that it takes, or None."""
    zero = (Decimal(0), Decimal(0))
    for steps in range(600):
        p = slope = curve = zero
        for c in coefficients:
            curve = mix(1, times(curve, z), 2, slope)
            slope = mix(1, times(slope, z), 1, p)
            p = mix(1, times(p, z), c, (1, 0))
        if abs(p[0]) + abs(p[1]) < Decimal("1e-40"):
            return complex(*z), steps
        try:
            if kind == "newton":
                step = over(p, slope)
            else:
                step = over(times(p, slope), mix(1, times(slope, slope), Decimal("-0.5"), times(p, curve)))
        except ArithmeticError:
            return None
        z = mix(1, z, -Decimal(damping), step)
    return None


def read_pixels(drawn_map):
    pixels = {}
    for path in drawn_map:
        for x, y, length in re.findall(r"M(\d+) (\d+)h(\d+)v1H\1z", path.get("d")):
            for column in range(int(x), int(x) + int(length)):
                assert (column, int(y)) not in pixels, "a pixel is drawn twice"
                pixels[column, int(y)] = path.get("fill")
    assert set(pixels) == {(x, y) for x in range(SIDE) for y in range(SIDE)}
    return pixels


def is_gray(color):
    return color[1:3] == color[3:5] == color[5:7]


def check(coefficients):
    formula = " + ".join(f"{c}z^{k}" for k, c in enumerate(reversed(coefficients)))
    # This radius makes every guess a multiple of 1/4, which both kinds of number hold exactly.
    command = [os.environ["PROGRAM"], formula, "-s", str(SIDE), "-c", "0", "-r", f"{SIDE}/8"]
    command += [f"--method={kind}:{damping}" for kind, damping in METHODS]
    report = subprocess.run(command, check=True, capture_output=True, encoding="utf-8").stdout
    listed = re.findall(r"root \d+ = ([^(\n]+)", report)
    roots = [complex(text.replace(" ", "").replace("i", "j")) for text in listed]
    tables = report.split("\n\n")[2:]
    maps = xml.parse("roots.svg").findall(f".//{SVG}svg")
    assert len(maps) == len(tables) == len(METHODS)

    owners = {}
    for (kind, damping), drawn_map, table in zip(METHODS, maps, tables):
        where = f"{formula} by {kind}:{damping}"
        seen = Counter()
        for (x, y), color in read_pixels(drawn_map).items():
            start = (Decimal(x - SIDE // 2) / 4, Decimal(SIDE // 2 - y) / 4)
            end = limit(coefficients, kind, damping, start)
            if is_gray(color):
                seen["gray"] += 1
                # A guess that converges may only be gray if its last digits decide its path.
                nudged = (start[0] + NUDGE, start[1] + NUDGE)
                assert end is None or limit(coefficients, kind, damping, nudged)[1] != end[1], (
                    f"{where}: {start} converges, but is gray")
                continue
            assert end is not None, f"{where}: {start} never converges, but is {color}"
            [root] = [k for k, at in enumerate(roots) if abs(at - end[0]) < 1e-5]
            assert owners.setdefault(color, root) == root, f"{where}: two roots are {color}"
            seen[root] += 1

        counts = [int(n) for n in re.findall(r"^  \w.*? (\d+) +\S+%$", table, re.MULTILINE)]
        *by_root, cycles, undecided, total = counts
        assert by_root == [seen[k] for k in range(len(roots))], where
        assert cycles + undecided == seen["gray"], where
        assert total == SIDE * SIDE, where


for polynomial in POLYNOMIALS:
    check(polynomial)
