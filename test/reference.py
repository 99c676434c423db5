#!/usr/bin/env python3
"""Checks every figure in $PROGRAM's report of large random drawings against exact fractions.

It makes the numbers first and writes them out afterward, so it has no parser to share a mistake.
"""
import math
import os
import random
import re
import subprocess
from fractions import Fraction

SIZES = 5000
STOCK = 200
MILLIMETERS = {"in": Fraction(254, 10), "mm": Fraction(1)}

rng = random.Random(1)


def decimal(value, places):
    steps = abs(value) * 10**places
    assert steps.denominator == 1
    digits = str(steps).zfill(places + 1)
    point = len(digits) - places
    return ("-" if value < 0 else "") + (digits[:point] + "." + digits[point:]).rstrip(".")


def mixed(value):
    whole, part = divmod(value, 1)
    return f"{whole} {part}" if whole and part else str(value)


def random_size(unit):
    """Returns how a size is written, and its two limits."""
    places = rng.choice([1, 2, 2, 3, 3, 4, 4, 5, 12])
    is_fraction = unit == "in" and rng.random() < 0.2
    step = Fraction(1, 64 if is_fraction else 10**places)
    show = mixed if is_fraction else lambda value: decimal(value, places)
    reach = rng.choice([1, 3, 3, 100, 999_999_000])
    nominal = (50 + rng.randrange(int(reach / step))) * step
    below, above = rng.randint(0, 30) * step, rng.randint(1, 30) * step
    low, high = nominal - below, nominal + above
    ways = [
        (f"{show(nominal)} ±{show(above)}", nominal - above, high),
        (f"{show(nominal)} +{show(above)} -{show(below)}", low, high),
        (f"{show(low)} to {show(high)}", low, high),
    ]
    if not is_fraction:
        ways.append((f"{show(high)}/{show(low)}", low, high))
        ways.append((show(nominal), nominal - step / 2, nominal + step / 2))
    return rng.choice(ways)


def shortest(low, high, percent):
    """Returns the two figures that the spec asks for, and their places."""
    places = 0
    while True:
        step = Fraction(1, 10**places)
        first, last = math.ceil(low / step) * step, math.floor(high / step) * step
        if last - first >= (high - low) * (1 - percent / 100):
            return first, last, places
        places += 1


def span(cell):
    return tuple(Fraction(figure) for figure in cell.split(" to "))


def report(unit, sizes, fits, stock):
    """Runs the program, and returns the rows of its three tables."""
    with open("drawing", "w", encoding="utf-8") as file:
        print("units", unit, file=file)
        for name, (written, _, _, percent) in sizes.items():
            print(f"{name}: {written}, max-loss {decimal(percent, 2)}%", file=file)
        for shaft, hole in fits:
            print(f"fit {shaft} in {hole}", file=file)
    with open("stock", "w", encoding="utf-8") as file:
        for name, (written, _, _) in stock.items():
            print(f"{name}: {written}", file=file)
    command = [os.environ["PROGRAM"], "drawing", "--stock", "stock"]
    output = subprocess.check_output(command, encoding="utf-8")
    tables = [table.splitlines()[2:] for table in output.split("\n\n")]
    return [[re.split("  +", row) for row in table] for table in tables]


def random_stock():
    """Returns how an item is written, and its limits in millimeters."""
    unit = rng.choice(["in", "mm"])
    written, low, high = random_size(unit)
    if re.fullmatch("[0-9.]+", written):
        low = high = Fraction(written)
    return f"{written} {unit}", low * MILLIMETERS[unit], high * MILLIMETERS[unit]


def check(unit, other):
    percents = ["0.01", "1", "10", "10", "50", "99.99"] + (["0"] if unit == "in" else [])
    sizes = {f"s{n}": (*random_size(unit), Fraction(rng.choice(percents))) for n in range(SIZES)}
    by_size = sorted(sizes, key=lambda name: sizes[name][1])
    fits = [rng.sample(neighbors, 2) for neighbors in zip(by_size, by_size[1:])]
    stock = {f"item{n}": random_stock() for n in range(STOCK)}
    size_rows, fit_rows, stock_rows = report(unit, sizes, fits, stock)

    scale = MILLIMETERS[unit] / MILLIMETERS[other]
    drawn, converted = {}, {}
    assert [row[0] for row in size_rows] == list(sizes)
    for row in size_rows:
        name, _, drawn_cell, converted_cell, lost, allowed = row
        _, low, high, percent = sizes[name]
        first, last, places = shortest(low * scale, high * scale, percent)
        share = 1 - (last - first) / ((high - low) * scale)
        assert span(drawn_cell) == (low, high), row
        assert converted_cell == f"{decimal(first, places)} to {decimal(last, places)}", row
        assert Fraction(lost[:-1]) == Fraction(math.ceil(share * 10000), 100) <= percent, row
        assert Fraction(allowed[:-1]) == percent, row
        drawn[name], converted[name] = (low, high), (first, last)

    assert [row[:2] for row in fit_rows] == fits
    for row in fit_rows:
        shaft, hole, before, after, label = row
        kinds = []
        for limits, cell in (converted, after), (drawn, before):
            gaps = [bore - pin for bore in limits[hole] for pin in limits[shaft]]
            assert span(cell) == (min(gaps), max(gaps)), row
            is_loose, is_tight = max(gaps) > 0, min(gaps) < 0
            kinds.append("transition" if is_loose and is_tight else "clearance" if is_loose else "interference")
        assert label == (kinds[0] if kinds[0] == kinds[1] else "{} (drawn as {})".format(*kinds)), row

    expected = []
    for name in sizes:
        low, high = (limit * MILLIMETERS[unit] for limit in drawn[name])
        first, last = (limit * MILLIMETERS[other] for limit in converted[name])
        expected += [
            (name, item, least < first or most > last, least == most)
            for item, (_, least, most) in stock.items()
            if low <= least and most <= high
        ] or [(name, "(none)", False, False)]
    assert [(*row[:2], "outside" in row[-1], "no tolerance" in row[-1]) for row in stock_rows] == expected
    assert sum(item != "(none)" for _, item, _, _ in expected) > 100


check("in", "mm")
check("mm", "in")
