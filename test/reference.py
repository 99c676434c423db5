#!/usr/bin/env python3
"""Checks every figure in $PROGRAM's report of random drawings against exact fractions.

It makes the numbers first and writes them out afterward, so it has no parser to share a mistake.
"""
import itertools
import math
import os
import random
import re
import subprocess
from fractions import Fraction

STOCK = 200
PLACES = [0, 1, 2, 2, 3, 3, 4, 4, 5, 12]
MILLIMETERS = {"in": Fraction(254, 10), "mm": Fraction(1)}

rng = random.Random(1)


def decimal(value, places):
    steps = abs(value) * 10**places
    assert steps.denominator == 1
    digits = str(steps).zfill(places + 1)
    point = len(digits) - places
    return ("-" if value < 0 else "") + (digits[:point] + "." + digits[point:]).rstrip(".")


def mixed(value):
    whole, part = divmod(value, 1)
    return f"{whole}{rng.choice(' -')}{part}" if whole and part else str(value)


def form_name(places):
    return "." + "X" * places if places else "X"


def random_tolerances(unit, forms):
    """Returns the deviation for each form, which differs from what the form would imply by itself."""
    deviations = {form_name(n): Fraction(rng.randint(1, 30), 10**n) for n in sorted(set(PLACES))}
    if unit == "in":
        deviations["fraction"] = Fraction(rng.randint(1, 30), 64)
    return {form: deviation for form, deviation in deviations.items() if form in forms}


def implied(tolerances, form):
    """Returns how far a figure with no tolerance beside it may vary, or None if it's refused."""
    if form in tolerances:
        return tolerances[form]
    if form.startswith(".") and set(tolerances) <= {"fraction"}:
        return Fraction(5, 10 ** len(form))
    return None


def random_size(unit, tolerances):
    """Returns how a size is written, its two limits, and any deviation that was implied."""
    places = rng.choice(PLACES)
    is_fraction = unit == "in" and rng.random() < 0.2
    step = Fraction(1, 64 if is_fraction else 10**places)
    show = mixed if is_fraction else lambda value: decimal(value, places)
    reach = rng.choice([1, 3, 3, 100, 999_999_000])
    nominal = (50 + rng.randrange(int(reach / step))) * step
    below, above = rng.randint(0, 30) * step, rng.randint(1, 30) * step
    low, high = nominal - below, nominal + above
    ways = [
        (f"{show(nominal)} ±{show(above)}", nominal - above, high),
        (f"{show(nominal)} +{show(above)} -{show(below)}", low, high),
        (f"{show(low)} to {show(high)}", low, high),
        (f"{show(nominal)} +{show(above + below)}/+{show(below)}", nominal + below, high + below),
    ]
    ways = [(*way, None) for way in ways]
    if places and not is_fraction:
        ways.append((f"{show(high)}/{show(low)}", low, high, None))
    alone = show(nominal)
    form = "fraction" if "/" in alone else form_name(len(alone.partition(".")[2]))
    deviation = implied(tolerances, form)
    if deviation and deviation <= nominal:
        ways += [(alone, nominal - deviation, nominal + deviation, deviation)] * 2
    return rng.choice(ways)


def shortest(low, high, percent):
    """Returns the two figures that the spec asks for, and their places."""
    places = 0
    while True:
        step = Fraction(1, 10**places)
        first, last = math.ceil(low / step) * step, math.floor(high / step) * step
        if last - first >= (high - low) * (1 - percent / 100):
            return first, last, places
        places += 1


def span(cell):
    return tuple(Fraction(figure) for figure in cell.split(" to "))


def run(lines, options):
    with open("drawing", "w", encoding="utf-8") as file:
        file.writelines(f"{line}\n" for line in lines)
    command = [os.environ["PROGRAM"], "drawing", *options]
    return subprocess.run(command, capture_output=True, encoding="utf-8")


def report(lines, options, stock):
    """Runs the program with the stock cut into lists, and returns the rows of its three tables."""
    items = [f"{name}: {written}\n" for name, (written, _, _) in stock.items()]
    cuts = sorted(rng.choices(range(len(items) + 1), k=rng.randint(0, 3)))
    for n, (start, end) in enumerate(zip([0, *cuts], [*cuts, len(items)])):
        with open(f"stock{n}", "w", encoding="utf-8") as file:
            file.writelines(items[start:end])
        options = [*options, "--stock", f"stock{n}"]
    result = run(lines, options)
    assert (result.returncode, result.stderr) == (0, ""), result.stderr
    tables = [table.splitlines()[2:] for table in result.stdout.split("\n\n")]
    return [[re.split("  +", row) for row in table] for table in tables]


def random_stock():
    """Returns how an item is written, and its limits in millimeters."""
    unit = rng.choice(["in", "mm"])
    written, low, high, deviation = random_size(unit, {})
    if deviation:
        low = high = Fraction(written)
    return f"{written} {unit}", low * MILLIMETERS[unit], high * MILLIMETERS[unit]


def check_refusals(lines, title_lines, unit, tolerances):
    """Puts in a figure whose tolerance nothing gives, and expects its line's number and no report."""
    figures = {"X": "50", ".X": "50.0", ".XX": "50.00", ".XXXXXX": "50.000000", "fraction": "50 1/2"}
    for form, figure in figures.items():
        if implied(tolerances, form) is None and (unit, form) != ("mm", "fraction"):
            at = rng.randint(title_lines, len(lines))
            result = run([*lines[:at], f"extra: {figure}", *lines[at:]], [])
            assert (result.returncode, result.stdout) == (1, ""), (form, tolerances)
            assert result.stderr.startswith(f"drawing-limits: drawing:{at + 1}: `extra` needs"), result.stderr


def check(unit, other, count, forms=(), has_max_loss=False, has_option=False):
    percents = ["0.01", "1", "10", "10", "50", "99.99"] + (["0"] if unit == "in" else [])
    drawing_percent, option_percent = rng.sample([each for each in percents if each != "10"], 2)
    general = option_percent if has_option else drawing_percent if has_max_loss else "10"
    options = ["--max-loss", f"{option_percent}%"] if has_option else []
    tolerances = random_tolerances(unit, forms)

    lines = [f"units {unit}"] + ([f"max-loss {drawing_percent}%"] if has_max_loss else [])
    lines += [f"tolerance {form} ±{decimal(deviation, 12)}" for form, deviation in tolerances.items()]
    title_lines = len(lines)
    sizes = {}
    for n in range(count):
        size = random_size(unit, tolerances)
        own = rng.choice(percents) if rng.random() < 0.6 else None
        sizes[f"s{n}"] = (*size, Fraction(own or general))
        lines.append(f"s{n}: {size[0]}" + (f", max-loss {own}%" if own else ""))
    by_size = sorted(sizes, key=lambda name: sizes[name][1])
    fits = [rng.sample(neighbors, 2) for neighbors in zip(by_size, by_size[1:])]
    lines += [f"fit {shaft} in {hole}" for shaft, hole in fits]
    stock = {f"item{n}": random_stock() for n in range(STOCK)}

    check_refusals(lines, title_lines, unit, tolerances)
    size_rows, fit_rows, stock_rows = report(lines, options, stock)

    scale = MILLIMETERS[unit] / MILLIMETERS[other]
    drawn, converted = {}, {}
    assert [row[0] for row in size_rows] == list(sizes)
    for row in size_rows:
        name, written_cell, drawn_cell, converted_cell, lost, allowed = row
        written, low, high, deviation, percent = sizes[name]
        first, last, places = shortest(low * scale, high * scale, percent)
        share = 1 - (last - first) / ((high - low) * scale)
        note = f" (implied ±{decimal(deviation, 13).rstrip('0').rstrip('.')})" if deviation else ""
        assert written_cell == written + note, row
        assert span(drawn_cell) == (low, high), row
        assert converted_cell == f"{decimal(first, places)} to {decimal(last, places)}", row
        assert Fraction(lost[:-1]) == Fraction(math.ceil(share * 10000), 100) <= percent, row
        assert Fraction(allowed[:-1]) == percent, row
        drawn[name], converted[name] = (low, high), (first, last)

    assert [row[:2] for row in fit_rows] == fits
    for row in fit_rows:
        shaft, hole, before, after, label = row
        kinds = []
        for limits, cell in (converted, after), (drawn, before):
            gaps = [bore - pin for bore in limits[hole] for pin in limits[shaft]]
            assert span(cell) == (min(gaps), max(gaps)), row
            is_loose, is_tight = max(gaps) > 0, min(gaps) < 0
            kinds.append("transition" if is_loose and is_tight else "clearance" if is_loose else "interference")
        assert label == (kinds[0] if kinds[0] == kinds[1] else "{} (drawn as {})".format(*kinds)), row

    expected = []
    for name in sizes:
        low, high = (limit * MILLIMETERS[unit] for limit in drawn[name])
        first, last = (limit * MILLIMETERS[other] for limit in converted[name])
        expected += [
            (name, item, least < first or most > last, least == most)
            for item, (_, least, most) in stock.items()
            if low <= least and most <= high
        ] or [(name, "(none)", False, False)]
    assert [(*row[:2], "outside" in row[-1], "no tolerance" in row[-1]) for row in stock_rows] == expected
    assert sum(item != "(none)" for _, item, _, _ in expected) > count / 50


every_form = [*map(form_name, PLACES), "fraction"]
title_blocks = [[], ["fraction"], ["X"], [".XX", ".XXX"], every_form]
for units in ("in", "mm"), ("mm", "in"):
    check(*units, 5000)
    for choices in itertools.product(title_blocks, [False, True], [False, True]):
        check(*units, 200, *choices)
