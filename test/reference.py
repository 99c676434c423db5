#!/usr/bin/env python3
"""Checks every figure in $PROGRAM's reports and redrawings of random drawings against exact fractions.

It makes the numbers first and writes them out afterward, so it has no parser to share a mistake.
"""
import itertools
import math
import os
import random
import re
import subprocess
from dataclasses import dataclass
from fractions import Fraction

STOCK = 200
PLACES = [0, 1, 2, 2, 3, 3, 4, 4, 5, 12]
OTHER = {"in": "mm", "mm": "in"}
MILLIMETERS = {"in": Fraction(254, 10), "mm": Fraction(1)}

rng = random.Random(1)


@dataclass
class Size:
    """A size that has two limits, in the unit that it's drawn in."""

    written: str
    low: Fraction
    high: Fraction
    nominal: Fraction | None = None  # A size that's written as its two limits has none.
    implied_deviation: Fraction | None = None


@dataclass
class Converted:
    """The limits that the spec asks for, in the other unit."""

    low: Fraction
    high: Fraction
    places: int
    share_lost: Fraction

    def text(self):
        return f"{decimal(self.low, self.places)} to {decimal(self.high, self.places)}"


@dataclass
class Item:
    """An item of stock, with its limits in millimeters."""

    written: str
    low: Fraction
    high: Fraction


@dataclass
class Drawing:
    """A drawing of sizes that have two limits, and the options to run it with."""

    unit: str
    options: list[str]
    tolerances: dict[str, Fraction]
    title_block: list[str]
    body: list[str]
    sizes: dict[str, Size]
    allowances: dict[str, Fraction]
    fits: list[list[str]]


def decimal(value, places):
    steps = abs(value) * 10**places
    assert steps.denominator == 1
    digits = str(steps).zfill(places + 1)
    point = len(digits) - places
    return ("-" if value < 0 else "") + (digits[:point] + "." + digits[point:]).rstrip(".")


def trimmed(value):
    return decimal(value, 18).rstrip("0").rstrip(".")


def mixed(value):
    whole, part = divmod(value, 1)
    return f"{whole}{rng.choice(' -')}{part}" if whole and part else str(value)


def form_name(places):
    return "." + "X" * places if places else "X"


def random_tolerances(unit, forms):
    """Returns the deviation for each form, which differs from what the form would imply by itself."""
    deviations = {form_name(n): Fraction(rng.randint(1, 30), 10**n) for n in sorted(set(PLACES))}
    if unit == "in":
        deviations["fraction"] = Fraction(rng.randint(1, 30), 64)
    return {form: deviation for form, deviation in deviations.items() if form in forms}


def implied(tolerances, form):
    """Returns how far a figure with no tolerance beside it may vary, or None if it's refused."""
    if form in tolerances:
        return tolerances[form]
    if form.startswith(".") and set(tolerances) <= {"fraction"}:
        return Fraction(5, 10 ** len(form))
    return None


def random_size(unit, tolerances):
    places = rng.choice(PLACES)
    is_fraction = unit == "in" and rng.random() < 0.2
    step = Fraction(1, 64 if is_fraction else 10**places)
    show = mixed if is_fraction else lambda value: decimal(value, places)
    reach = rng.choice([1, 3, 3, 100, 999_999_000])
    nominal = (50 + rng.randrange(int(reach / step))) * step
    below, above = rng.randint(0, 30) * step, rng.randint(1, 30) * step
    low, high = nominal - below, nominal + above
    ways = [
        Size(f"{show(nominal)} ±{show(above)}", nominal - above, high, nominal),
        Size(f"{show(nominal)} +{show(above)} -{show(below)}", low, high, nominal),
        Size(f"{show(low)} to {show(high)}", low, high),
        Size(f"{show(nominal)} +{show(above + below)}/+{show(below)}", nominal + below, high + below, nominal),
    ]
    if places and not is_fraction:
        ways.append(Size(f"{show(high)}/{show(low)}", low, high))
    alone = show(nominal)
    form = "fraction" if "/" in alone else form_name(len(alone.partition(".")[2]))
    deviation = implied(tolerances, form)
    if deviation and deviation <= nominal:
        ways += [Size(alone, nominal - deviation, nominal + deviation, nominal, deviation)] * 2
    return rng.choice(ways)


def percents(unit):
    """Returns the allowances to choose from. Millimeters seldom have exact inches, so they get no 0%."""
    return ["0.01", "1", "10", "10", "50", "99.99"] + (["0"] if unit == "in" else [])


def in_other_unit(length, unit):
    return length * MILLIMETERS[unit] / MILLIMETERS[OTHER[unit]]


def convert(size, unit, percent):
    low, high = in_other_unit(size.low, unit), in_other_unit(size.high, unit)
    for places in itertools.count():
        step = Fraction(1, 10**places)
        first, last = math.ceil(low / step) * step, math.floor(high / step) * step
        if last - first >= (high - low) * (1 - percent / 100):
            return Converted(first, last, places, 1 - (last - first) / (high - low))


def percent_shown(share):
    return Fraction(math.ceil(share * 10000), 100)


def implied_note(size):
    return f" (implied ±{trimmed(size.implied_deviation)})" if size.implied_deviation else ""


def span(cell):
    return tuple(Fraction(figure) for figure in cell.split(" to "))


def run(lines, options):
    with open("drawing", "w", encoding="utf-8") as file:
        file.writelines(f"{line}\n" for line in lines)
    command = [os.environ["PROGRAM"], "drawing", *options]
    return subprocess.run(command, capture_output=True, encoding="utf-8")


def report(lines, options, stock):
    """Runs the program with the stock cut into lists, and returns the rows of its three tables."""
    items = [f"{name}: {item.written}\n" for name, item in stock.items()]
    cuts = sorted(rng.choices(range(len(items) + 1), k=rng.randint(0, 3)))
    for n, (start, end) in enumerate(zip([0, *cuts], [*cuts, len(items)])):
        with open(f"stock{n}", "w", encoding="utf-8") as file:
            file.writelines(items[start:end])
        options = [*options, "--stock", f"stock{n}"]
    result = run(lines, options)
    assert (result.returncode, result.stderr) == (0, ""), result.stderr
    tables = [table.splitlines()[2:] for table in result.stdout.split("\n\n")]
    return [[re.split("  +", row) for row in table] for table in tables]


def random_item():
    unit = rng.choice(["in", "mm"])
    size = random_size(unit, {})
    low, high = (size.nominal, size.nominal) if size.implied_deviation else (size.low, size.high)
    return Item(f"{size.written} {unit}", low * MILLIMETERS[unit], high * MILLIMETERS[unit])


def random_drawing(unit, count, forms, has_max_loss, has_option):
    drawing_percent, option_percent = rng.sample([each for each in percents(unit) if each != "10"], 2)
    general = option_percent if has_option else drawing_percent if has_max_loss else "10"
    options = ["--max-loss", f"{option_percent}%"] if has_option else []
    tolerances = random_tolerances(unit, forms)
    title_block = [f"units {unit}"] + ([f"max-loss {drawing_percent}%"] if has_max_loss else [])
    title_block += [f"tolerance {form} ±{decimal(deviation, 12)}" for form, deviation in tolerances.items()]

    body, sizes, allowances = [], {}, {}
    for name in (f"s{n}" for n in range(count)):
        sizes[name] = random_size(unit, tolerances)
        own = rng.choice(percents(unit)) if rng.random() < 0.6 else None
        allowances[name] = Fraction(own or general)
        body.append(f"{name}: {sizes[name].written}" + (f", max-loss {own}%" if own else ""))

    by_size = sorted(sizes, key=lambda name: sizes[name].low)
    fits = [rng.sample(neighbors, 2) for neighbors in zip(by_size, by_size[1:])]
    body += [f"fit {shaft} in {hole}" for shaft, hole in fits]
    return Drawing(unit, options, tolerances, title_block, body, sizes, allowances, fits)


def check_missing_tolerances(drawing):
    """Puts in a figure whose tolerance nothing gives, and expects its line's number and no report."""
    lines = drawing.title_block + drawing.body
    figures = {"X": "50", ".X": "50.0", ".XX": "50.00", ".XXXXXX": "50.000000", "fraction": "50 1/2"}
    for form, figure in figures.items():
        if implied(drawing.tolerances, form) is None and (drawing.unit, form) != ("mm", "fraction"):
            at = rng.randint(len(drawing.title_block), len(lines))
            result = run([*lines[:at], f"extra: {figure}", *lines[at:]], [])
            assert (result.returncode, result.stdout) == (1, ""), (form, drawing.tolerances)
            assert result.stderr.startswith(f"drawing-limits: drawing:{at + 1}: `extra` needs"), result.stderr


def check_size_rows(rows, drawing, converted):
    assert [row[0] for row in rows] == list(drawing.sizes)
    for row in rows:
        name, written_cell, drawn_cell, converted_cell, lost, allowed = row
        size, percent = drawing.sizes[name], drawing.allowances[name]
        assert written_cell == size.written + implied_note(size), row
        assert span(drawn_cell) == (size.low, size.high), row
        assert converted_cell == converted[name].text(), row
        assert Fraction(lost[:-1]) == percent_shown(converted[name].share_lost) <= percent, row
        assert Fraction(allowed[:-1]) == percent, row


def clearance(shaft, hole):
    gaps = [bore - pin for bore in (hole.low, hole.high) for pin in (shaft.low, shaft.high)]
    return min(gaps), max(gaps)


def kind_of_fit(least, most):
    is_loose, is_tight = most > 0, least < 0
    return "transition" if is_loose and is_tight else "clearance" if is_loose else "interference"


def check_fit_rows(rows, drawing, converted):
    assert [row[:2] for row in rows] == drawing.fits
    for row in rows:
        shaft, hole, drawn_cell, converted_cell, label = row
        before = clearance(drawing.sizes[shaft], drawing.sizes[hole])
        after = clearance(converted[shaft], converted[hole])
        assert (span(drawn_cell), span(converted_cell)) == (before, after), row
        drawn_kind, kind = kind_of_fit(*before), kind_of_fit(*after)
        assert label == (kind if kind == drawn_kind else f"{kind} (drawn as {drawn_kind})"), row


def check_stock_rows(rows, drawing, converted, stock):
    other = OTHER[drawing.unit]
    expected = []
    for name, size in drawing.sizes.items():
        low, high = (limit * MILLIMETERS[drawing.unit] for limit in (size.low, size.high))
        first, last = (limit * MILLIMETERS[other] for limit in (converted[name].low, converted[name].high))
        expected += [
            (name, item_name, item.low < first or item.high > last, item.low == item.high)
            for item_name, item in stock.items()
            if low <= item.low and item.high <= high
        ] or [(name, "(none)", False, False)]
    assert [(*row[:2], "outside" in row[-1], "no tolerance" in row[-1]) for row in rows] == expected

    # The check would show little if hardly any stock matched.
    assert sum(item_name != "(none)" for _, item_name, _, _ in expected) > len(drawing.sizes) / 50


def check_report(unit, count, forms=(), has_max_loss=False, has_option=False):
    """Checks all three tables in the report of a random drawing and random stock."""
    drawing = random_drawing(unit, count, forms, has_max_loss, has_option)
    stock = {f"item{n}": random_item() for n in range(STOCK)}
    converted = {name: convert(size, unit, drawing.allowances[name]) for name, size in drawing.sizes.items()}

    check_missing_tolerances(drawing)
    size_rows, fit_rows, stock_rows = report(drawing.title_block + drawing.body, drawing.options, stock)
    check_size_rows(size_rows, drawing, converted)
    check_fit_rows(fit_rows, drawing, converted)
    check_stock_rows(stock_rows, drawing, converted, stock)


def nearest(value, places):
    return Fraction(math.floor(value * 10**places + Fraction(1, 2)), 10**places)


def random_single(unit, scale, percent):
    """Returns a MAX, a MIN or a reference, its Limits cells, its share lost, and its places."""
    word, places = rng.choice(["MAX", "MIN", "REF"]), rng.choice(PLACES)
    value = Fraction(rng.randint(word == "MAX", rng.choice([3, 300, 10**8])), 10**places)
    figure, last_place = decimal(value, places), Fraction(1, 10**places)
    if unit == "in" and rng.random() < 0.3:
        value = rng.choice([0, 0, 3]) + Fraction(rng.randint(1, 15), rng.choice([16, 128, 4096]))
        figure, last_place = mixed(value), Fraction(1, 64)
    exact = value * scale
    for places in itertools.count():
        step = Fraction(1, 10**places)
        down, up = math.floor(exact / step) * step, math.ceil(exact / step) * step
        rounded = {"MAX": down, "MIN": up, "REF": nearest(exact, places)}[word]
        share = abs(rounded - exact) / (last_place * scale)
        if share <= percent / 100 and (word, rounded) != ("MAX", 0):
            return f"{figure} {word}", f"{trimmed(value)} {word}", f"{trimmed(rounded)} {word}", share, places


def callout(nominal, low, high, first, last, places):
    """Returns how a size with two limits is redrawn. Its drawn figures are in the new unit."""
    if nominal is None:
        return f"{decimal(first, places)} to {decimal(last, places)}"
    middle = nearest(nominal, places)
    if low <= nominal <= high and not first <= middle <= last:
        middle = min(first, last, key=lambda limit: abs(limit - middle))
    if last - middle == middle - first:
        return f"{decimal(middle, places)} ±{decimal(last - middle, places)}"
    deviations = [("+" * (gap > 0) + decimal(gap, places)) if gap else "0" for gap in (last - middle, first - middle)]
    return " ".join([decimal(middle, places), *deviations])


def centered_callout(first, last, places):
    """Returns how a size with two limits is written with --centered, and in how many places."""
    middle, half = (first + last) / 2, (last - first) / 2
    while (middle * 10**places).denominator != 1:
        places += 1
    return f"{decimal(middle, places)} ±{decimal(half, places)}", places


def check_callouts(unit, other, count):
    """Checks the report of a drawing with callouts, its two redrawings, and the reports of those."""
    scale = MILLIMETERS[unit] / MILLIMETERS[other]
    lines, rows, redrawn, too_fine, mating = {}, {}, {}, [], []
    centered, too_fine_centered = {}, []
    for name in (f"s{n}" for n in range(count)):
        percent = rng.choice(percents(unit))
        start, symbol = rng.choice(["", "", "2X ", "144X "]), rng.choice(["", "Ø", "⌀", "R"])
        end = rng.choice(["", "", " THRU", " TYP", " THRU TYP", " TYP THRU"])
        note = ""
        if rng.random() < 0.4:
            written, before, after, share, places = random_single(unit, scale, Fraction(percent))
            size, body = after, symbol + written
            centered_size, centered_places = size, places
            if written.endswith("REF") and rng.random() < 0.5:
                body = f"({body[:-4]})"
        else:
            drawn = random_size(unit, {})
            converted = convert(drawn, unit, Fraction(percent))
            written, low, high, nominal = drawn.written, drawn.low, drawn.high, drawn.nominal
            first, last, places = converted.low, converted.high, converted.places
            size = callout(nominal and nominal * scale, low * scale, high * scale, first, last, places)
            centered_size, centered_places = centered_callout(first, last, places)
            before, after = (low, high), f"{decimal(first, places)} to {decimal(last, places)}"
            share, body = 1 - (last - first) / ((high - low) * scale), symbol + written
            note = implied_note(drawn)
            mating += [name] * (symbol != "R")
        lines[name] = f"{name}: {start}{body}{end}, max-loss {percent}%"
        rows[name] = [name, start + body + end + note, before, after, Fraction(math.ceil(share * 10000), 100)]
        redrawn[name] = f"{name}: {start}{symbol}{size}{end}"
        too_fine += [name] * (places > 12)
        centered[name] = f"{name}: {start}{symbol}{centered_size}{end}"
        too_fine_centered += [name] * (centered_places > 12)

    def limits(cell):
        return span(cell) if " to " in cell else cell

    kept = [name for name in lines if name not in too_fine]
    pairs = [rng.sample([name for name in mating[:200] if name not in too_fine_centered], 2) for _ in range(50)]
    fits = [f"fit {shaft} in {hole}" for shaft, hole in pairs]
    whole = [f"units {unit}", *lines.values(), *fits]
    size_rows, fit_rows, stock_rows = report(whole, [], {})
    assert [[*row[:2], limits(row[2]), row[3], Fraction(row[4][:-1])] for row in size_rows] == list(rows.values())
    assert stock_rows == [[name, "(none)"] for name in mating]

    def check_refused(names, options, refused):
        result = run([f"units {unit}", *(lines[name] for name in names), *fits], options)
        assert (result.returncode, result.stdout) == (1, "")
        assert result.stderr.startswith(f"drawing-limits: drawing:{names.index(refused) + 2}: "), result.stderr

    def check_redrawn(names, options, callouts):
        result = run([f"units {unit}", *(lines[name] for name in names), *fits], options)
        assert (result.returncode, result.stderr) == (0, ""), result.stderr
        expected = [f"units {other}", *(callouts[name] for name in names), *fits]
        for line, wanted in itertools.zip_longest(result.stdout.splitlines(), expected):
            assert line == wanted, (line, wanted)

        sizes_again, fits_again, _ = report(expected, [], {})
        assert [(row[0], limits(row[2])) for row in sizes_again] == [(name, limits(rows[name][3])) for name in names]
        assert [row[:3] for row in fits_again] == [[*row[:2], row[3]] for row in fit_rows]

    check_refused(list(lines), ["--redraw"], too_fine[0])
    check_redrawn(kept, ["--redraw"], redrawn)

    centering = ["--redraw", "--centered"]
    check_refused(list(lines), centering, too_fine[0])
    check_refused(kept, centering, next(name for name in kept if name in too_fine_centered))
    check_redrawn([name for name in kept if name not in too_fine_centered], centering, centered)


every_form = [*map(form_name, PLACES), "fraction"]
title_blocks = [[], ["fraction"], ["X"], [".XX", ".XXX"], every_form]
for unit in "in", "mm":
    check_report(unit, 5000)
    for choices in itertools.product(title_blocks, [False, True], [False, True]):
        check_report(unit, 200, *choices)
for units in ("in", "mm"), ("mm", "in"):
    check_callouts(*units, 5000)
