# Notes

## Open questions about the spec
- **Should a shortened limit that keeps its point be refused?** `24.95/.98` is read as 0.98 to 24.95, and not as short for 24.98, since it has the shape of `1.002/.998`. The alternative is to refuse a limit after a slash that begins with a point when the first limit has a whole part, at least in millimeters.
- **Should a stock line whose only colon is its length's be refused?** `rod .5 in, length: 36 in` is 36 inches, since a name may have figures and commas, as `13 mm bar, turned` does. The alternative is to refuse a name whose last word is `length`.

## Rules that must always hold
1. Any part that's made to the converted limits is also good by my original drawing.
2. A hole and a shaft that always had clearance still have it, and a press fit stays a press fit.
3. I never lose more of a tolerance than I allowed, and never all of it.
4. The converted figures have no more decimal places than that takes.
5. Stock from every list that I name is listed for a size exactly when all of it falls within the limits.
6. A figure is read and printed exactly. If a line could mean two things or can't be read exactly, I'm told which line, and get no report.

## Other rules
- If the title block gives no tolerance for whole numbers or decimals, a decimal may vary by half of its last place, so 2.50 is ±0.005. If it gives any, even just `tolerance X`, a figure with another number of places is refused. A whole number or a fraction is refused unless the drawing gives it a tolerance.
- The usual allowance is 10% of each size's whole tolerance, counting both ends together.
- Stock is matched to the drawn limits, and is marked if it's outside the converted ones.
- A written figure has to be exact in 12 decimal places, so 1/4096 is read and 1/3 is refused. No length may be over a billion inches. These bounds keep the arithmetic exact.
- A drawing's size is refused if its tolerance is zero or its lower limit is below zero. `max-loss` runs from 0% to 99.99%.
- Notation that could mean two things is refused: `.500-.502`, one deviation by itself, `1 / 2`, `3/2`, `2 000`, any fraction in millimeters (so write `100 +1/0` as `100 +1 0`), and a limit in either unit that's a whole number after a slash, as in `2.3/8`, `.499/500` or `24.95/98`. MAX, MIN, angles and ISO classes such as H7 aren't read.
- A size may begin with Ø, and a figure may end with its unit, which has to be the drawing's.
- Both converted limits have the same number of places, and are the widest that have that many.
- The share that's lost is rounded up to 0.01%. Nothing else in the report is rounded for display.
- As in ISO 286, a fit whose least clearance is exactly zero is a clearance fit, and one whose most is exactly zero is an interference fit.
- Names are case-sensitive, and a drawing's can't repeat. A name is refused, in capitals too, if it's a keyword or reads as a keyword's line: `tolerance X`, `max-loss …`, `fit … in …`, any name with a word such as `.XX`, or one whose last word is `tolerance` or `tolerances`. A no-break space separates those words too. A fit can't use a name that has the word `in` inside it.
- Stock that's exactly on a limit is within it. Matches are in the lists' order.
- A line ends at LF, CR LF, CR, a vertical tab, or U+0085, U+2028 or U+2029.
- Only the first mistake is reported. The drawing is checked first, and then each stock list in order. In each file, the first line that isn't UTF-8 comes before any other mistake, even if the bytes are in a comment.
