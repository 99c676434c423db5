# drawing-limits

This command converts a drawing's toleranced sizes from inches to millimeters, or back. It's for a designer who sends a drawing to a shop that works in the other system, and needs figures that still make acceptable parts. It rounds each pair of limits inward, to the fewest decimal places that keep enough of the tolerance.

It prints a report with both systems, the clearances of paired holes and shafts, and the stock that falls within the limits. It can also write the converted drawing for the shop.

## Converting a drawing
A drawing is a text file that lists the sizes. This is samples/bracket.txt:

```
// Pivot bracket
units in
max-loss 10%
tolerance .XX ±.01
tolerance fraction ±1/64

width: 2.50
thickness: 1/4
slot: .375 +.004 -0
bore: .5000/.5010, max-loss 2%
pin: .4985 to .4995

fit pin in bore
```

Run these two commands in the project's folder. The first builds the program as tmp/main, and the second converts the drawing and searches a stock list.

    stet build
    tmp/main samples/bracket.txt --stock samples/stock.txt

```
Sizes, from inches to millimeters
Size       As drawn                 Limits (in)           Limits (mm)        Lost  Allowed
width      2.50 (implied ±0.01)     2.49 to 2.51          63.25 to 63.75    1.58%      10%
thickness  1/4 (implied ±0.015625)  0.234375 to 0.265625  5.96 to 6.74      1.74%      10%
slot       .375 +.004 -0            0.375 to 0.379        9.525 to 9.626     0.6%      10%
bore       .5000/.5010              0.500 to 0.501        12.700 to 12.725  1.58%       2%
pin        .4985 to .4995           0.4985 to 0.4995      12.662 to 12.687  1.58%      10%

Clearances, which are negative where the parts interfere
Shaft  Hole  As drawn (in)     Converted (mm)  Fit
pin    bore  0.0005 to 0.0025  0.013 to 0.063  clearance

Stock within the drawn limits
Size       Stock                 Listed as        Note
width      (none)
thickness  6.35 mm ground plate  6.35 ±0.05 mm
slot       9.6 mm end mill       9.6 mm           no tolerance listed
bore       (none)
pin        undersize dowel       .4990 ±.0002 in
```

Lost is the share of a size's tolerance that the rounding gave up, counting both ends together. Allowed is the most that it could have given up, which is the size's allowance.

## Options
    tmp/main [DRAWING] [--stock FILE]... [--max-loss PERCENT] [--redraw [--centered]]

| Option | What it does |
|-|-|
| `--stock FILE` | It lists the items of this stock list that fall within each size's limits. It can be repeated. |
| `--max-loss PERCENT` | It sets the allowance, as in `--max-loss 5%`, for every size that has none of its own. If it's repeated, the last counts. |
| `--redraw` | It prints the converted drawing in place of the report. It can't go with `--stock`. |
| `--centered` | It writes each redrawn size that has two limits as their middle, with `±`. It needs `--redraw`. |
| `-h`, `--help` | It prints a summary of the options. |

If you name no drawing, the command reads standard input:

    printf 'units mm\nbore: 20 +0.021 0\n' | tmp/main --max-loss 5%

It exits with 1 for a mistake in a file, which includes bytes that aren't UTF-8, and names the file and the line. It exits with 2 for a wrong option or a file that can't be read, and with 3 if the output couldn't be written. A closed pipe ends it quietly with 141.

## Writing a drawing
A drawing is UTF-8 text, with an entry on each line. It begins with `units in` or `units mm`. The rest of its title block comes next, which is any `tolerance` and `max-loss` lines, and then its sizes and fits. A comment begins with `//`.

### Sizes
A size has a name, a colon and its figures.

| A size can have | As in |
|-|-|
| an implied tolerance | `2.50`, `3/8`, `1 1/2` or `1-1/2` |
| plus or minus | `2.50 ±.01` or `1/2 +/-1/64` |
| two deviations | `.375 +.004 -0`, `.375 +.003/+.001` or `12 0 -0.043` |
| two limits, in either order | `.4985 to .4995` or `.5010/.5000` |
| one limit | `.03 MAX` or `.25 MIN` |
| no limit, as a reference | `1.50 REF`, `(1.50)` or `(Ø1.50)` |

A decimal may have at most 12 places, even if the rest are zeros, and a fraction has to be exact in 12.

### Implied tolerances
A figure with no tolerance beside it gets one from the `tolerance` lines, which are for `X`, `.X`, `.XX` and so on, and for `fraction`. If the drawing has none for `X` or for decimals, a decimal may vary by half of its last place, so 2.50 is ±0.005. Any other size that needs a tolerance and has none is refused.

### The allowance
`max-loss` is how much of a tolerance the conversion may give up. A size's own figure, which follows a comma, comes first. Then comes `--max-loss`, then the drawing's `max-loss` line, and then 10%.

Millimeters seldom have exact inches, so 0% may be refused in that direction. Such a size is named only if the rest of the drawing reads.

### Fits
`fit SHAFT in HOLE` pairs two sizes from the lines above it, and the report gives their clearance. Neither can be a radius, a MAX, a MIN or a reference.

### Callouts
A size may begin with a count and a space, and then `Ø` or `R`. It may end with `THRU`, `TYP` or both, as in `4X Ø.250 THRU, max-loss 2%`. These marks are in capitals, and change no limits.

### MAX, MIN and references
Each of these has one figure and no tolerance, and a MAX can't be zero. A MAX is rounded down, but never to zero. A MIN is rounded up, and a reference to the nearest, with a tie going up.

Its allowance and Lost are shares of one unit in its last written place, or of 1/64 inch for a fraction or a mixed number. So at 10%, `.03 MAX` may move .001 inch, and becomes `0.76 MAX`.

A reference may round to zero, since no part is made to it. At 10%, `1/1024 REF` becomes `0 REF`. Only a fraction below 1/64 inch can, and a small enough `max-loss` prevents it: at 5%, that one is `0.02 REF`.

## Stock lists
A stock list has a line for each item, with a name, a colon, a size and its unit. The items can be in either unit, and their sizes may begin with `Ø`, but take no other part of a callout.

```
ground rod: 12 +0 -0.011 mm
rod: .5 in // length: 36 in
```

- An item matches a size if all of its tolerance is within the drawn limits. The report notes one that's outside the narrower converted limits, or that lists no tolerance. Only sizes are compared, so a drill can match a pin. An empty list matches nothing.
- A radius, a MAX, a MIN or a reference has no row in the stock table.
- Several lists, as in `--stock bar.txt --stock drills.txt`, are searched as if they were one, in the order given. An item that's listed twice is shown twice.
- A line with a second colon is refused, so other details go in a comment, as they do above. An item's size is what follows its only colon, so `rod .5 in, length: 36 in` is 36 inches.

## The converted drawing
`--redraw` prints the drawing for the shop:

    tmp/main samples/bracket.txt --redraw

```
units mm
width: 63.50 ±0.25
thickness: 6.35 ±0.39
slot: 9.525 +0.101 0
bore: 12.700 to 12.725
pin: 12.662 to 12.687
fit pin in bore
```

- A callout keeps its count, symbol and closing words. Comments, the rest of the title block and each size's `max-loss` are left out. So a note for the shop belongs in the name, as in `bore after plating: .500 ±.001`.
- Two limits, a MAX, a MIN and a reference are written as in the report's converted Limits column.
- Any other size has its drawn nominal, rounded to the converted limits' places, with a tie going up. If that would take it from within the limits to outside them, it's the nearer converted limit. The tolerance is written with `±` if it's the same both ways, and otherwise as the upper and then the lower deviation.
- A size that needs more than 12 places is refused at its line, since no drawing can have that many.

### Centered tolerances
`--centered` is for a shop that programs its machines to each nominal.

    tmp/main samples/bracket.txt --redraw --centered

```
units mm
width: 63.50 ±0.25
thickness: 6.35 ±0.39
slot: 9.5755 ±0.0505
bore: 12.7125 ±0.0125
pin: 12.6745 ±0.0125
fit pin in bore
```

- Every size that has two limits is written as the middle of its converted limits, and `±` with half of their difference. The drawn nominal plays no part, and the limits are the same as without `--centered`. All else is written as above.
- Both figures have the converted limits' places, or one more if the middle needs it, as that of `12.700 to 12.725` does. Neither is rounded.
- If that would be a 13th place, the size is refused at its line, although `--redraw` alone writes it. Any mistake that `--redraw` alone refuses is reported first, in the same words.

## What could be misread
The command refuses many lines that could mean two things, but it can't catch them all. This section says where each refusal stops.

### Figures
- A limit after a slash can't be a whole number, in a drawing or a stock list. `24.95/98` is refused, and so is `24.98/25`, which is written `24.98/25.00`, `25/24.98` or `24.98 to 25`. A deviation can be a whole number, as in `20 +0.021/0`.
- A limit that begins with a point, or comes after `to`, is read as it stands. So `24.95/.98` is 0.98 to 24.95, and isn't short for 24.98. Likewise `1 1/4 to 1/2` is 0.5 to 1.25, and isn't short for 1 1/2.
- A fraction isn't two limits. In inches, `99/100` is 0.99, and the limits are written `99 to 100`.
- A date or a part number belongs in a comment. A drawing's size is refused if all that it has, apart from any `, max-loss`, is three whole numbers joined by hyphens with no spaces, as in `2027-01-07`. So `20-0-1` is written `20 0 -1`. Other forms aren't caught: `20 -0-1`, `20+0-1`, `2.000-.001-.003`, `Ø20-0-1` and `1-1/2` are sizes, and so are `date: 2027 - 01 - 07` and `revision: 1.2`.

### Names
- A general tolerance needs `tolerance` lines. A size whose name ends with the word `tolerance` or `tolerances` is refused, as `General Tolerance: .001` is, while `tolerance ring` is a size. Other wordings aren't caught: `general tol: .001` is a size, with its own row in the report, and sets no tolerance.
- A unit in a name would be wrong in the drawing or in its redrawing. So a size is refused if its name has `(in)`, `(in.)`, `(inch)`, `(inches)`, `(mm)`, `(millimeters)` or `(millimetres)` anywhere in it, whichever unit the drawing has. Capitals and square brackets count too. Other wordings aren't caught: `10 mm socket`, `bore, mm`, `bore ( mm )` and `bore (dia. mm)` are sizes in the drawing's unit, and keep their names when they're redrawn. A stock item's name may have any unit, which changes nothing.

### Comments and the ends of lines
These hold for drawings and stock lists alike.
- A comment begins at an entry's first `//`. If that has a digit directly before it, and a digit or a point directly after it, the line is refused, as `.5010//.5000` is. With a space or a unit beside the slashes, as in `.5010 //.5000`, it's a comment.
- `#` and `--` don't begin a comment. An entry is refused if it begins, after any spaces or tabs, with `--`, or with a `#` that has no digit directly after it. `#10 screw` and `#7 drill` are names. So `#10 mm socket: .394` is still read, even if you meant to comment out `10 mm socket`. Other markers aren't caught: `; pin: .490` and `* pin: .490` are sizes under those names.
- A page break, or form feed, ends an entry and any comment before it. What follows is a new entry. It adds nothing to the line numbers in messages.
- The last line needs no ending, so a file that was cut short may still read.

## What's proved
The proofs begin with the sizes, fits and stock as they were read, and end with the cells of the report's tables and the figures of the converted drawing. Most of reading, and the layout of what's printed, are only tested, as the next section says. The proofs take an inch to be 25.4 mm, and don't rely on the code's own constants.

**Converting**
- Every size is converted, under the allowance that applies to it. The one exception is a size in millimeters that has no exact inches, when its allowance is 0%. The drawing is then refused at that size's line. Converting never panics.
- The converted limits lie inside the drawn ones. No more of a tolerance is lost than was allowed, and never all of it.
- No figures with fewer decimal places would do, and none with as many are wider.
- A converted MAX is above zero and no larger than the drawn one, and a MIN is no smaller. A reference is the nearest figure, with a tie going up. None of them moves further than was allowed, and no figure with fewer places would do.

**Fits**
- Every fit is worked out from the hole and the shaft that it names, and its clearance stays within its drawn range.
- No fit has a size that was read as a radius, a MAX, a MIN or a reference.
- A clearance fit stays a clearance fit, and an interference fit stays an interference fit.
- A fit is named by the parts that its converted limits allow. It's `clearance` if the shaft can never be larger than the hole, `interference` if it can be larger but never smaller, and `transition` if it can be either. A transition fit that became one of the others is marked `(drawn as transition)`.

**The report**
- It has a row for each size and each fit, in the drawing's order. The digits of each limit, reference and clearance read back as exactly that length, and a MAX, a MIN or a reference has its own word.
- A radius, a MAX, a MIN or a reference has no row for stock. Any other size lists exactly the stock that's wholly within its drawn limits. An item has one note exactly when it's outside the converted limits, and another exactly when it lists no tolerance.
- The stock that's searched is all the items of every list that was read without a mistake, in the order given.
- A run that succeeds prints the whole report, or with `--redraw` the whole drawing. A run that stops for a mistake or an unreadable file prints neither. That every such file stops the run, and isn't passed over, is only tested.

**The converted drawing**
- It has the other unit, a line for each size and then one for each fit, in the drawing's order. That a fit's line names the right shaft and hole is only tested.
- It's refused exactly when a converted size needs more than 12 places, or, with `--centered`, when a middle does. The refusal gives the line of such a size, and blames a middle only if no size itself needs too many.
- A size's line has its name, and figures that state exactly its converted limits, as two limits, as one figure and its word, or as a nominal with its tolerance. The nominal is rounded as "The converted drawing" says above.
- With `--centered`, the figures of every size that has two limits are their exact middle, `±` and half of their difference. Both have the limits' places, or one more if the middle needs it.
- That the program itself reads the drawing back, with those limits and the same fits, is only tested. So is writing a callout's count, symbol and closing words.

**Parts of reading**
- Decoding refuses exactly the files that aren't UTF-8, and changes no byte of the others. Which line it names is only tested.
- The arithmetic that turns a decimal of up to 38 digits, or a fraction, into a length never rounds. Picking out the digits, and passing the length on as the size's figure or limit, are only tested.
- An implied tolerance is the title block's, or half of the figure's last place, as "Implied tolerances" says above. If neither applies, the size is refused. Telling whether a figure needs one and which `tolerance` line fits it, and reading those lines, are only tested.

## What's only tested
- **Reading the notation** is only tested, apart from the parts above. That takes in lines, page breaks, comments, `#` and `--`, doubled slashes, telling a size from a keyword's line, units in names, dates, a stock line's colons, counts, symbols, closing words, MAX, MIN and references, which figure is the nominal, units, mixed numbers, shortened limits, deviations, percentages, and which of a fit's names is the shaft. So it's only tested that a well-written file is accepted, and that a mistake is found and named.
- **The rest of the report** is only tested: its titles and headings, the As drawn, Lost and Allowed columns of the sizes, and laying the cells out as tables.
- **The command** is only tested too: its options, including collecting every `--stock`, reading the files that it names, its messages and its exit codes.

`stet prove` proves the claims, and `stet test --scripts` runs the tests and the two scripts in test/.

test/reference.py checks the reports of 42 random drawings of up to 5,000 sizes against Python's exact fractions, so the scripts need python3. The drawings have five kinds of title block, with and without `max-loss` and `--max-loss`, and up to four stock lists. It also checks two drawings of 5,000 callouts: their reports, their redrawings with and without `--centered`, and what's read back from those. test/run.sh converts one of 200,000 sizes, redraws it both ways and reads those back.

## What's checked as it runs
Each figure is checked as it's printed, so the command would panic sooner than round one. That reading and printing never panic is only tested.
