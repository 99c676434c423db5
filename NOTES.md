# Notes

## Open questions about the spec
None.

## Rules that must always hold
1. Any part that's made to the converted limits, MAX and MIN included, is also good by my original drawing.
2. A hole and a shaft that always had clearance still have it, and a press fit stays a press fit.
3. No size loses more than I allowed, and I never lose all of a tolerance.
4. The converted figures have no more decimal places than that takes.
5. Stock from every list that I name is listed for a size exactly when all of it falls within the limits. A radius, MAX, MIN or reference has no row for stock, and can't be in a fit.
6. A figure is read and printed exactly. If a line could mean two things or can't be read exactly, I'm told which line, and get no report.
7. The program reads every drawing that it redraws, and finds there exactly the converted limits and the same fits.
8. With `--centered`, every size that has two limits is written with `±`.
9. A page break never hides a size, a tolerance, a fit or a stock item.

## Other rules
- If the title block gives no tolerance for whole numbers or decimals, a decimal may vary by half of its last place, so 2.50 is ±0.005. If it gives any, even just `tolerance X`, a figure with another number of places is refused. A whole number or a fraction is refused unless the drawing gives it a tolerance.
- The usual allowance is 10% of each size's whole tolerance, counting both ends together. For a MAX, a MIN or a reference, it and Lost are shares of one unit in the last written place, or of 1/64 inch for a fraction or a mixed number.
- A MAX is rounded down, but never to zero, a MIN up, and a reference to the nearest, with a tie going up. Each gets the fewest places that move it by no more than its allowance, and is shown with no trailing zeros. A reference may round to zero.
- Stock is matched to the drawn limits, and is marked if it's outside the converted ones.
- A decimal may be written with at most 12 places, even if the rest are zeros. A fraction has to be exact in 12, so 1/4096 is read and 1/3 is refused, and its numbers have to be below 2^63. No length may be over a billion inches. These bounds keep the arithmetic exact.
- A drawing's size is refused if its tolerance is zero or its lower limit is below zero. So is a MAX of zero, and a MAX, a MIN or a reference with a tolerance beside it. `0 MIN` and `0 REF` are read. `max-loss` runs from 0% to 99.99%.
- Notation that could mean two things is refused: `.500-.502`, one deviation by itself, `1 / 2`, `3/2`, `2 000`, any fraction in millimeters (so write `100 +1/0` as `100 +1 0`), and a limit in either unit that's a whole number after a slash, as in `2.3/8`, `.499/500` or `24.95/98`. So is a drawing's size that's only three whole numbers joined by hyphens, as `2027-01-07` and `20-0-1` are. Angles and ISO classes such as H7 aren't read.
- A size may begin with Ø or ⌀, and a figure may end with its unit, which has to be the drawing's.
- Callouts are in capitals, and only in drawings. In order, one may have a count of 1 or more and a space, `Ø` or `R`, its figures, `MAX`, `MIN` or `REF`, and then `THRU`, `TYP` or both, in either order. A word needs no space after a figure, as in `R.03MAX`.
- A reference's brackets hold just its symbol and its figure, so `Ø(1.50)`, `(2X 1.50)` and `(1.50) REF` are refused.
- `--redraw` prints the units, the sizes and then the fits, and can't go with `--stock`. A callout keeps its count, symbol and closing words as they were typed.
- Without `--centered`, a redrawn size that wasn't drawn as two limits, a MAX, a MIN or a reference has a nominal. It's the drawn one, rounded to the converted limits' places with a tie going up. If that takes it from within the limits to outside them, it's the nearer converted limit.
- `--centered` needs `--redraw`. It writes each size that has two limits as the exact middle of its converted limits, `±` half of their difference. Both figures have the limits' places, or one more if the middle needs it, since rule 4 is about the converted limits. If that's a 13th place, the size is refused at its line, although `--redraw` alone writes it.
- A redrawn fit whose shaft's name ends with ` in` has a tab after that name, since it wouldn't read back as the same fit without one.
- Both converted limits have the same number of places, and are the widest that have that many.
- The share that's lost is rounded up to 0.01%. Nothing else in the report is rounded for display.
- As in ISO 286, a fit whose least clearance is exactly zero is a clearance fit, and one whose most is exactly zero is an interference fit.
- Names are case-sensitive, and a drawing's can't repeat. A name is refused, in capitals too, if it's a keyword or reads as a keyword's line: `tolerance X`, `max-loss …`, `fit … in …`, any name with a word such as `.XX`, or one whose last word is `tolerance` or `tolerances`. A no-break space separates those words too. A size's name is also refused if it has a unit by itself in round or square brackets, as in `bore (mm)`. A fit can't use a name that has the word `in` inside it.
- Stock that's exactly on a limit is within it. Matches are in the lists' order.
- A line ends at LF, CR LF, CR, a vertical tab, or U+0085, U+2028 or U+2029. A form feed ends an entry and any comment, but adds nothing to the line numbers.
- In either kind of file, an entry is refused if it begins with `--`, or with a `#` that has no digit directly after it.
- Only the first mistake is reported. The drawing is checked first, and then each stock list in order. In each file, the first line that isn't UTF-8 comes before any other mistake, even if the bytes are in a comment. A size that can't be converted at 0% is named only if the rest of the drawing reads. `--redraw` refuses a size that needs more than 12 places only if the drawing has no other mistake. `--centered` refuses a middle that needs 13 only if `--redraw` alone would refuse nothing.
