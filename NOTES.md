# Notes

## Open questions about the spec
None.

## Rules that must always hold
1. Any part that's made to the converted limits, MAX and MIN included, is also good by my original drawing.
2. A hole and a shaft that always had clearance still have it, and a press fit stays a press fit.
3. No size loses more than I allowed, and I never lose all of a tolerance.
4. The converted figures have no more decimal places than that takes.
5. Stock from every list that I name is listed for a size exactly when all of it falls within the limits. A radius, MAX, MIN or reference has no row for stock, and can't be in a fit.
6. A figure is read and printed exactly. If a line could mean two things or can't be read exactly, I'm told which line, and get no report.
7. The program reads every drawing that it redraws, and finds there exactly the converted limits and the same fits.
8. With `--centered`, every size that has two limits is written with `±`.
9. A page break never hides a size, a tolerance, a fit or a stock item.

## Other rules
- **Bounds.** No length may be over a billion inches, and a fraction's numbers have to be below 2^63. These keep the arithmetic exact. `max-loss` runs from 0% to 99.99%.
- **Zero.** No lower limit may be below zero, and a drawing's size is refused if its tolerance is zero. `0 MIN` and `0 REF` are read.
- **Notation that could mean two things** is refused: `.500-.502`, one deviation by itself, `1 / 2`, `3/2`, `2 000`, and any fraction in millimeters (so write `100 +1/0` as `100 +1 0`). Angles and ISO classes such as H7 aren't read.
- **Units.** The `units` line takes `in`, `inch`, `inches`, `mm`, `millimeters` or `millimetres`. A figure may end with `in`, `"` or `mm`, and in a drawing that has to be the drawing's unit.
- **Callouts.** `⌀` can stand for `Ø`. A count is 1 or more. `MAX`, `MIN` or `REF` comes before `THRU` and `TYP`, which come in either order and are redrawn as they were typed, as the count and the symbol are. A word needs no space after a figure, as in `R.03MAX`. A reference's brackets hold just its symbol and its figure, so `Ø(1.50)`, `(2X 1.50)` and `(1.50) REF` are refused.
- **Names** are case-sensitive, and a drawing's can't repeat. A size's name is refused, in capitals too, if it's a keyword or reads as a keyword's line: `tolerance X`, `max-loss …`, `fit … in …`, or any name with a word such as `.XX`. A no-break space separates a name's words as a space does.
- **Fits.** A fit can't use a name that has the word `in` inside it. If a redrawn fit's shaft has a name that ends with ` in`, a tab follows that name, since it wouldn't read back as the same fit without one.
- **Figures.** Both converted limits have the same number of places. A MAX, a MIN or a reference is shown with no trailing zeros. The share that's lost is rounded up to 0.01%, and nothing else in the report is rounded for display. Rule 4 is about the converted limits, so a centered size may have one place more.
- **Stock** that's exactly on a limit is within it. Matches are in the lists' order.
- **A line ends** at LF, CR LF, CR, a vertical tab, or U+0085, U+2028 or U+2029.
- **Only the first mistake is reported.** The drawing is checked first, and then each stock list in order. In each file, the first line that isn't UTF-8 comes before any other mistake, even if the bytes are in a comment. `--redraw` refuses a size that needs more than 12 places only if the drawing has no other mistake.
