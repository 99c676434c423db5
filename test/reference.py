#!/usr/bin/env python3
"""Checks every figure in $PROGRAM's reports and redrawings of random drawings against exact fractions.

It makes the numbers first and writes them out afterward, so it has no parser to share a mistake.
"""
import itertools
import math
import os
import random
import re
import subprocess
from dataclasses import dataclass
from fractions import Fraction

STOCK = 200
PLACES = [0, 1, 2, 2, 3, 3, 4, 4, 5, 12]
OTHER = {"in": "mm", "mm": "in"}
MILLIMETERS = {"in": Fraction(254, 10), "mm": Fraction(1)}
REDRAW = ["--redraw"]
CENTER = ["--redraw", "--centered"]

rng = random.Random(1)


@dataclass
class Size:
    """A size that has two limits, in the unit that it's drawn in."""

    written: str
    low: Fraction
    high: Fraction
    nominal: Fraction | None = None  # A size that's written as its two limits has none.
    implied_deviation: Fraction | None = None


@dataclass
class Converted:
    """The limits that the spec asks for, in the other unit."""

    low: Fraction
    high: Fraction
    places: int
    share_lost: Fraction

    def text(self):
        return f"{decimal(self.low, self.places)} to {decimal(self.high, self.places)}"


@dataclass
class Item:
    """An item of stock, with its limits in millimeters."""

    written: str
    low: Fraction
    high: Fraction


@dataclass
class Drawing:
    """A drawing of sizes that have two limits, and the options to run it with."""

    unit: str
    options: list[str]
    tolerances: dict[str, Fraction]
    title_block: list[str]
    body: list[str]
    sizes: dict[str, Size]
    allowances: dict[str, Fraction]
    fits: list[list[str]]


def decimal(value, places):
    steps = abs(value) * 10**places
    assert steps.denominator == 1
    digits = str(steps).zfill(places + 1)
    point = len(digits) - places
    return ("-" if value < 0 else "") + (digits[:point] + "." + digits[point:]).rstrip(".")


def trimmed(value):
    return decimal(value, 18).rstrip("0").rstrip(".")


def mixed(value):
    whole, part = divmod(value, 1)
    return f"{whole}{rng.choice(' -')}{part}" if whole and part else str(value)


def form_name(places):
    return "." + "X" * places if places else "X"


def random_tolerances(unit, forms):
    """Returns the deviation for each form, which differs from what the form would imply by itself."""
    deviations = {form_name(n): Fraction(rng.randint(1, 30), 10**n) for n in sorted(set(PLACES))}
    if unit == "in":
        deviations["fraction"] = Fraction(rng.randint(1, 30), 64)
    return {form: deviation for form, deviation in deviations.items() if form in forms}


def implied(tolerances, form):
    """Returns how far a figure with no tolerance beside it may vary, or None if it's refused."""
    if form in tolerances:
        return tolerances[form]
    if form.startswith(".") and set(tolerances) <= {"fraction"}:
        return Fraction(5, 10 ** len(form))
    return None


def random_size(unit, tolerances):
    places = rng.choice(PLACES)
    is_fraction = unit == "in" and rng.random() < 0.2
    step = Fraction(1, 64 if is_fraction else 10**places)
    show = mixed if is_fraction else lambda value: decimal(value, places)
    reach = rng.choice([1, 3, 3, 100, 999_999_000])
    nominal = (50 + rng.randrange(int(reach / step))) * step
    below, above = rng.randint(0, 30) * step, rng.randint(1, 30) * step
    low, high = nominal - below, nominal + above
    ways = [
        Size(f"{show(nominal)} ±{show(above)}", nominal - above, high, nominal),
        Size(f"{show(nominal)} +{show(above)} -{show(below)}", low, high, nominal),
        Size(f"{show(low)} to {show(high)}", low, high),
        Size(f"{show(nominal)} +{show(above + below)}/+{show(below)}", nominal + below, high + below, nominal),
    ]
    if places and not is_fraction:
        ways.append(Size(f"{show(high)}/{show(low)}", low, high))
    alone = show(nominal)
    form = "fraction" if "/" in alone else form_name(len(alone.partition(".")[2]))
    deviation = implied(tolerances, form)
    if deviation and deviation <= nominal:
        ways += [Size(alone, nominal - deviation, nominal + deviation, nominal, deviation)] * 2
    return rng.choice(ways)


def percents(unit):
    """Returns the allowances to choose from. Millimeters seldom have exact inches, so they get no 0%."""
    return ["0.01", "1", "10", "10", "50", "99.99"] + (["0"] if unit == "in" else [])


def in_other_unit(length, unit):
    return length * MILLIMETERS[unit] / MILLIMETERS[OTHER[unit]]


def convert(size, unit, percent):
    low, high = in_other_unit(size.low, unit), in_other_unit(size.high, unit)
    for places in itertools.count():
        step = Fraction(1, 10**places)
        first, last = math.ceil(low / step) * step, math.floor(high / step) * step
        if last - first >= (high - low) * (1 - percent / 100):
            return Converted(first, last, places, 1 - (last - first) / (high - low))


def percent_shown(share):
    return Fraction(math.ceil(share * 10000), 100)


def implied_note(size):
    return f" (implied ±{trimmed(size.implied_deviation)})" if size.implied_deviation else ""


def span(cell):
    return tuple(Fraction(figure) for figure in cell.split(" to "))


def run(lines, options):
    with open("drawing", "w", encoding="utf-8") as file:
        file.writelines(f"{line}\n" for line in lines)
    command = [os.environ["PROGRAM"], "drawing", *options]
    return subprocess.run(command, capture_output=True, encoding="utf-8")


def report(lines, options, stock):
    """Runs the program with the stock cut into lists, and returns the rows of its three tables."""
    items = [f"{name}: {item.written}\n" for name, item in stock.items()]
    cuts = sorted(rng.choices(range(len(items) + 1), k=rng.randint(0, 3)))
    for n, (start, end) in enumerate(zip([0, *cuts], [*cuts, len(items)])):
        with open(f"stock{n}", "w", encoding="utf-8") as file:
            file.writelines(items[start:end])
        options = [*options, "--stock", f"stock{n}"]
    result = run(lines, options)
    assert (result.returncode, result.stderr) == (0, ""), result.stderr
    tables = [table.splitlines()[2:] for table in result.stdout.split("\n\n")]
    return [[re.split("  +", row) for row in table] for table in tables]


def random_item():
    unit = rng.choice(["in", "mm"])
    size = random_size(unit, {})
    low, high = (size.nominal, size.nominal) if size.implied_deviation else (size.low, size.high)
    return Item(f"{size.written} {unit}", low * MILLIMETERS[unit], high * MILLIMETERS[unit])


def random_drawing(unit, count, forms, has_max_loss, has_option):
    drawing_percent, option_percent = rng.sample([each for each in percents(unit) if each != "10"], 2)
    general = option_percent if has_option else drawing_percent if has_max_loss else "10"
    options = ["--max-loss", f"{option_percent}%"] if has_option else []
    tolerances = random_tolerances(unit, forms)
    title_block = [f"units {unit}"] + ([f"max-loss {drawing_percent}%"] if has_max_loss else [])
    title_block += [f"tolerance {form} ±{decimal(deviation, 12)}" for form, deviation in tolerances.items()]

    body, sizes, allowances = [], {}, {}
    for name in (f"s{n}" for n in range(count)):
        sizes[name] = random_size(unit, tolerances)
        own = rng.choice(percents(unit)) if rng.random() < 0.6 else None
        allowances[name] = Fraction(own or general)
        body.append(f"{name}: {sizes[name].written}" + (f", max-loss {own}%" if own else ""))

    by_size = sorted(sizes, key=lambda name: sizes[name].low)
    fits = [rng.sample(neighbors, 2) for neighbors in zip(by_size, by_size[1:])]
    body += [f"fit {shaft} in {hole}" for shaft, hole in fits]
    return Drawing(unit, options, tolerances, title_block, body, sizes, allowances, fits)


def check_missing_tolerances(drawing):
    """Puts in a figure whose tolerance nothing gives, and expects its line's number and no report."""
    lines = drawing.title_block + drawing.body
    figures = {"X": "50", ".X": "50.0", ".XX": "50.00", ".XXXXXX": "50.000000", "fraction": "50 1/2"}
    for form, figure in figures.items():
        if implied(drawing.tolerances, form) is None and (drawing.unit, form) != ("mm", "fraction"):
            at = rng.randint(len(drawing.title_block), len(lines))
            result = run([*lines[:at], f"extra: {figure}", *lines[at:]], [])
            assert (result.returncode, result.stdout) == (1, ""), (form, drawing.tolerances)
            assert result.stderr.startswith(f"drawing-limits: drawing:{at + 1}: `extra` needs"), result.stderr


def check_size_rows(rows, drawing, converted):
    assert [row[0] for row in rows] == list(drawing.sizes)
    for row in rows:
        name, written_cell, drawn_cell, converted_cell, lost, allowed = row
        size, percent = drawing.sizes[name], drawing.allowances[name]
        assert written_cell == size.written + implied_note(size), row
        assert span(drawn_cell) == (size.low, size.high), row
        assert converted_cell == converted[name].text(), row
        assert Fraction(lost[:-1]) == percent_shown(converted[name].share_lost) <= percent, row
        assert Fraction(allowed[:-1]) == percent, row


def clearance(shaft, hole):
    gaps = [bore - pin for bore in (hole.low, hole.high) for pin in (shaft.low, shaft.high)]
    return min(gaps), max(gaps)


def kind_of_fit(least, most):
    is_loose, is_tight = most > 0, least < 0
    return "transition" if is_loose and is_tight else "clearance" if is_loose else "interference"


def check_fit_rows(rows, drawing, converted):
    assert [row[:2] for row in rows] == drawing.fits
    for row in rows:
        shaft, hole, drawn_cell, converted_cell, label = row
        before = clearance(drawing.sizes[shaft], drawing.sizes[hole])
        after = clearance(converted[shaft], converted[hole])
        assert (span(drawn_cell), span(converted_cell)) == (before, after), row
        drawn_kind, kind = kind_of_fit(*before), kind_of_fit(*after)
        assert label == (kind if kind == drawn_kind else f"{kind} (drawn as {drawn_kind})"), row


def check_stock_rows(rows, drawing, converted, stock):
    other = OTHER[drawing.unit]
    expected = []
    for name, size in drawing.sizes.items():
        low, high = (limit * MILLIMETERS[drawing.unit] for limit in (size.low, size.high))
        first, last = (limit * MILLIMETERS[other] for limit in (converted[name].low, converted[name].high))
        expected += [
            (name, item_name, item.low < first or item.high > last, item.low == item.high)
            for item_name, item in stock.items()
            if low <= item.low and item.high <= high
        ] or [(name, "(none)", False, False)]
    assert [(*row[:2], "outside" in row[-1], "no tolerance" in row[-1]) for row in rows] == expected

    # The check would show little if hardly any stock matched.
    assert sum(item_name != "(none)" for _, item_name, _, _ in expected) > len(drawing.sizes) / 50


def check_report(unit, count, forms=(), has_max_loss=False, has_option=False):
    """Checks all three tables in the report of a random drawing and random stock."""
    drawing = random_drawing(unit, count, forms, has_max_loss, has_option)
    stock = {f"item{n}": random_item() for n in range(STOCK)}
    converted = {name: convert(size, unit, drawing.allowances[name]) for name, size in drawing.sizes.items()}

    check_missing_tolerances(drawing)
    size_rows, fit_rows, stock_rows = report(drawing.title_block + drawing.body, drawing.options, stock)
    check_size_rows(size_rows, drawing, converted)
    check_fit_rows(fit_rows, drawing, converted)
    check_stock_rows(stock_rows, drawing, converted, stock)


@dataclass
class Single:
    """A MAX, a MIN or a reference, in the unit that it's drawn in."""

    word: str
    figure: str
    value: Fraction
    last_place: Fraction


@dataclass
class Redrawn:
    """A size's figures in a redrawing, without its marks."""

    text: str
    places: int


@dataclass
class Answers:
    """What the report and the two redrawings have to say of a size."""

    drawn_limits: tuple[Fraction, Fraction] | str  # This is what `limits` gives.
    converted_cell: str
    share_lost: Fraction
    redrawn: Redrawn
    centered: Redrawn


@dataclass
class Callout:
    """A size of any kind, with the marks around it."""

    name: str
    line: str
    as_drawn: str
    opening: str  # Its count and its symbol.
    closing: str
    can_mate: bool
    answers: Answers

    def redrawn_line(self, is_centered):
        figures = self.answers.centered if is_centered else self.answers.redrawn
        return f"{self.name}: {self.opening}{figures.text}{self.closing}"


def nearest(value, places):
    return Fraction(math.floor(value * 10**places + Fraction(1, 2)), 10**places)


def random_single(unit):
    word, places = rng.choice(["MAX", "MIN", "REF"]), rng.choice(PLACES)
    value = Fraction(rng.randint(word == "MAX", rng.choice([3, 300, 10**8])), 10**places)
    if unit == "in" and rng.random() < 0.3:
        value = rng.choice([0, 0, 3]) + Fraction(rng.randint(1, 15), rng.choice([16, 128, 4096]))
        return Single(word, mixed(value), value, Fraction(1, 64))
    return Single(word, decimal(value, places), value, Fraction(1, 10**places))


def single_answers(single, unit, percent):
    exact = in_other_unit(single.value, unit)
    for places in itertools.count():
        step = Fraction(1, 10**places)
        down, up = math.floor(exact / step) * step, math.ceil(exact / step) * step
        rounded = {"MAX": down, "MIN": up, "REF": nearest(exact, places)}[single.word]
        share = abs(rounded - exact) / in_other_unit(single.last_place, unit)
        if share <= percent / 100 and (single.word, rounded) != ("MAX", 0):
            text = f"{trimmed(rounded)} {single.word}"
            redrawn = Redrawn(text, places)
            return Answers(f"{trimmed(single.value)} {single.word}", text, share, redrawn, centered=redrawn)


def redrawn_text(size, unit, converted):
    """Returns how a size with two limits is written by --redraw alone."""
    if size.nominal is None:
        return converted.text()
    places = converted.places
    nominal = nearest(in_other_unit(size.nominal, unit), places)
    if size.low <= size.nominal <= size.high and not converted.low <= nominal <= converted.high:
        nominal = min(converted.low, converted.high, key=lambda limit: abs(limit - nominal))
    above, below = converted.high - nominal, converted.low - nominal
    if above == -below:
        return f"{decimal(nominal, places)} ±{decimal(above, places)}"
    deviations = [("+" * (gap > 0) + decimal(gap, places)) if gap else "0" for gap in (above, below)]
    return " ".join([decimal(nominal, places), *deviations])


def centered(converted):
    middle, half = (converted.low + converted.high) / 2, (converted.high - converted.low) / 2
    places = converted.places
    while (middle * 10**places).denominator != 1:
        places += 1
    return Redrawn(f"{decimal(middle, places)} ±{decimal(half, places)}", places)


def size_answers(size, unit, percent):
    converted = convert(size, unit, percent)
    redrawn = Redrawn(redrawn_text(size, unit, converted), converted.places)
    return Answers((size.low, size.high), converted.text(), converted.share_lost, redrawn, centered(converted))


def random_callout(name, unit):
    percent = rng.choice(percents(unit))
    count, symbol = rng.choice(["", "", "2X ", "144X "]), rng.choice(["", "Ø", "⌀", "R"])
    closing = rng.choice(["", "", " THRU", " TYP", " THRU TYP", " TYP THRU"])
    if rng.random() < 0.4:
        single = random_single(unit)
        has_brackets = single.word == "REF" and rng.random() < 0.5
        body = f"({symbol}{single.figure})" if has_brackets else f"{symbol}{single.figure} {single.word}"
        note, can_mate, answers = "", False, single_answers(single, unit, Fraction(percent))
    else:
        size = random_size(unit, {})
        body = symbol + size.written
        note, can_mate, answers = implied_note(size), symbol != "R", size_answers(size, unit, Fraction(percent))
    written = count + body + closing
    line = f"{name}: {written}, max-loss {percent}%"
    return Callout(name, line, written + note, count + symbol, closing, can_mate, answers)


def limits(cell):
    """Returns a Limits cell's two figures, or its text if it's a MAX, a MIN or a reference."""
    return span(cell) if " to " in cell else cell


def drawing_lines(unit, callouts, fits):
    return [f"units {unit}", *(callout.line for callout in callouts), *fits]


def check_callout_report(unit, callouts, fits):
    """Checks the sizes and the stock in the report, and returns its rows for the fits."""
    size_rows, fit_rows, stock_rows = report(drawing_lines(unit, callouts, fits), [], {})
    for row, callout in zip(size_rows, callouts, strict=True):
        name, written_cell, drawn_cell, converted_cell, lost, _ = row
        assert (name, written_cell) == (callout.name, callout.as_drawn), row
        assert limits(drawn_cell) == callout.answers.drawn_limits, row
        assert converted_cell == callout.answers.converted_cell, row
        assert Fraction(lost[:-1]) == percent_shown(callout.answers.share_lost), row
    assert stock_rows == [[callout.name, "(none)"] for callout in callouts if callout.can_mate]
    return fit_rows


def check_refused(unit, callouts, fits, options, accepted):
    """Expects a refusal at the line of the first callout that isn't among those accepted."""
    names = {callout.name for callout in accepted}
    line = next(line for line, callout in enumerate(callouts, start=2) if callout.name not in names)
    result = run(drawing_lines(unit, callouts, fits), options)
    assert (result.returncode, result.stdout) == (1, "")
    assert result.stderr.startswith(f"drawing-limits: drawing:{line}: "), result.stderr


def check_redrawn(unit, callouts, fits, options, fit_rows):
    """Checks a redrawing, and that its own report has the converted limits and clearances."""
    result = run(drawing_lines(unit, callouts, fits), options)
    assert (result.returncode, result.stderr) == (0, ""), result.stderr
    sizes = [callout.redrawn_line(is_centered=options == CENTER) for callout in callouts]
    expected = [f"units {OTHER[unit]}", *sizes, *fits]
    for line, wanted in itertools.zip_longest(result.stdout.splitlines(), expected):
        assert line == wanted, (line, wanted)

    sizes_again, fits_again, _ = report(expected, [], {})
    for row, callout in zip(sizes_again, callouts, strict=True):
        assert (row[0], limits(row[2])) == (callout.name, limits(callout.answers.converted_cell)), row
    assert [row[:3] for row in fits_again] == [[*row[:2], row[3]] for row in fit_rows]


def check_callouts(unit, count):
    """Checks the report of a drawing with callouts, its two redrawings, and the reports of those."""
    callouts = [random_callout(f"s{n}", unit) for n in range(count)]
    redrawable = [callout for callout in callouts if callout.answers.redrawn.places <= 12]
    centerable = [callout for callout in redrawable if callout.answers.centered.places <= 12]

    # The fits are between sizes that every redrawing keeps.
    mating = [callout for callout in callouts if callout.can_mate][:200]
    names = [callout.name for callout in mating if callout.answers.centered.places <= 12]
    fits = ["fit {} in {}".format(*rng.sample(names, 2)) for _ in range(50)]
    fit_rows = check_callout_report(unit, callouts, fits)

    check_refused(unit, callouts, fits, REDRAW, accepted=redrawable)
    check_redrawn(unit, redrawable, fits, REDRAW, fit_rows)

    # A middle is blamed only if no size itself needs too many places.
    check_refused(unit, callouts, fits, CENTER, accepted=redrawable)
    check_refused(unit, redrawable, fits, CENTER, accepted=centerable)
    check_redrawn(unit, centerable, fits, CENTER, fit_rows)


def main():
    every_form = [*map(form_name, PLACES), "fraction"]
    title_blocks = [[], ["fraction"], ["X"], [".XX", ".XXX"], every_form]
    for unit in "in", "mm":
        check_report(unit, 5000)
        for choices in itertools.product(title_blocks, [False, True], [False, True]):
            check_report(unit, 200, *choices)
    for unit in "in", "mm":
        check_callouts(unit, 5000)


main()
