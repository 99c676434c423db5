# drawing-limits

Converts a drawing's toleranced sizes from inches to millimeters, or back. It rounds each pair of limits inward, to the fewest decimal places that keep enough of the tolerance. It prints both systems, the clearances of paired holes and shafts, and the stock that falls within the limits.

    stet build    # writes the program to tmp/main
    tmp/main samples/bracket.txt --stock samples/stock.txt

```
Sizes, from inches to millimeters
Size       As drawn                 Limits (in)           Limits (mm)        Lost  Allowed
width      2.50 (implied ±0.01)     2.49 to 2.51          63.25 to 63.75    1.58%      10%
thickness  1/4 (implied ±0.015625)  0.234375 to 0.265625  5.96 to 6.74      1.74%      10%
slot       .375 +.004 -0            0.375 to 0.379        9.525 to 9.626     0.6%      10%
bore       .5000/.5010              0.500 to 0.501        12.700 to 12.725  1.58%       2%
pin        .4985 to .4995           0.4985 to 0.4995      12.662 to 12.687  1.58%      10%

Clearances, which are negative where the parts interfere
Shaft  Hole  As drawn (in)     Converted (mm)  Fit
pin    bore  0.0005 to 0.0025  0.013 to 0.063  clearance

Stock within the drawn limits
Size       Stock                 Listed as        Note
width      (none)
thickness  6.35 mm ground plate  6.35 ±0.05 mm
slot       9.6 mm end mill       9.6 mm           no tolerance listed
bore       (none)
pin        undersize dowel       .4990 ±.0002 in
```

With no file, it reads standard input:

    printf 'units mm\nbore: 20 +0.021 0\n' | tmp/main --max-loss 5%

It exits with 1 for a mistake in a file, and names the line. It exits with 2 for a wrong option or a file that can't be read, and with 3 if the output couldn't be written.

## Writing a drawing
A drawing is UTF-8 text. It begins with `units in` or `units mm`, then has the rest of its title block, and then its sizes and fits. This is samples/bracket.txt:

```
// Pivot bracket
units in
max-loss 10%
tolerance .XX ±.01
tolerance fraction ±1/64

width: 2.50
thickness: 1/4
slot: .375 +.004 -0
bore: .5000/.5010, max-loss 2%
pin: .4985 to .4995

fit pin in bore
```

| A size can have | As in |
|-|-|
| an implied tolerance | `2.50`, `3/8`, `1 1/2` or `1-1/2` |
| plus or minus | `2.50 ±.01` or `1/2 +/-1/64` |
| two deviations | `.375 +.004 -0`, `.375 +.003/+.001` or `12 0 -0.043` |
| two limits, in either order | `.4985 to .4995` or `.5010/.5000` |

- **Implied tolerances** come from the `tolerance` lines, for `X`, `.X`, `.XX` and so on, and for `fraction`. If the drawing has none for `X` or for decimals, a decimal may vary by half of its last place, so 2.50 is ±0.005. Any other size without a tolerance is refused.
- **`max-loss`** is how much of a tolerance the conversion may give up. A size's own figure comes first, then `--max-loss`, then the drawing's, and then 10%. Millimeters seldom have exact inches, so 0% may be refused in that direction.
- **`fit SHAFT in HOLE`** pairs two sizes from the lines above it.
- **A stock list** has a line such as `ground rod: 12 +0 -0.011 mm` for each item, in either unit. An item matches if all of its tolerance is within the drawn limits. The report notes one that's outside the narrower converted limits, or that lists no tolerance. Only sizes are compared, so a drill can match a pin.

## What's proved
For the limits as they were read, and before the figures are printed:
- Every size is converted, or the drawing is refused. Its converted limits lie inside the drawn ones.
- No more of a tolerance is lost than was allowed, and never all of it.
- No figures with fewer decimal places would do. If any loss is allowed, figures are found for every tolerance of 0.000000000001 mm or more.
- A pair's clearance stays within its drawn range. Parts that always had clearance still have it, and parts that always interfered still do.
- The search of a stock list returns exactly the items that are wholly within the limits it's given.

## What's only tested
Reading drawings and stock lists, implied tolerances, the lengths of an inch and of each decimal place, finding a fit's two sizes by name, and the report itself, with its kinds of fit and its notes on stock. test/reference.py checks the reports of two random drawings of 5,000 sizes against Python's exact fractions.

Each figure is checked as it's printed, so that printing can't round it.
