# Reviews

## 2027-01-07, at 2524062
**No bug was found.**

### What was tried
- About 100 sizes by hand, as reports and redrawn: mixed numbers beside deviations, slashes, odd spaces, callouts, 12 places, a billion inches, and `max-loss` at 0% and 99.99%.
- 1,500 random drawings in both units, with awkward names such as `a in` and `in b`, redrawn with and without `--centered` and read back. All 14,944 redrawn sizes, and every refusal, agreed with a separate model in exact fractions.
- The program piped into itself, a drawing given twice or as a stock list, a link, a folder, an empty stock list, closed input and output, a full disk, repeated options, and control characters in names.
- Large input. 200,000 sizes and as many fits take under a second, and 14 s against 20,000 stock items. 2,000 sizes against 200,000 items take 2 s.

### For the owner to decide
Each of these exits with 0 and gives no warning. README.md names the first four kinds, so they aren't counted as bugs. The drawings are in inches.
1. **A general tolerance in other words is read as a size.** After `General Tolerance (in): .001` or `general tol: .001`, `bore: 2.50` gets ±0.005, five times what was meant. It's redrawn as `63.50 ±0.12`, so the shop could make bad parts.
2. **A doubled slash with a space or a unit beside it drops a limit.** `.5010 //.5000`, `.5010// .5000` and `.5010"//.5000"` all become 12.7242 to 12.7266 mm. That passes the intended upper limit of 12.7254.
3. **A shortened limit that keeps its point is read as it stands.** `1.2495/.2505`, meant as 1.2495 to 1.2505, is redrawn as `7 to 31`. A size in both units, `.500/12.70`, likewise becomes `13 to 322`.
4. **A stock line that lacks its first colon is matched by the wrong figure.** `rod .5 in, length: 36 in` is listed for a size of `36.0`, and a size of `.500` shows `(none)`.
5. **A date or a part number with two hyphens is read as a size with two deviations.** `date: 2027-01-07` goes to the shop as `date: 51486 -26 -178`. No other size is affected.

One harmless difference from NOTES.md, which says that only the first mistake is reported: a size that can't be converted at 0% is named only once the rest of the drawing reads. With `units mm`, `a: 10 ±0.1, max-loss 0%` and `b: oops`, line 3 is named, and not line 2.

## 2027-01-07, at b022efe
**No bug was found.** This review looked where the one above didn't.

### What was tried
- Whole reports, where the last review modeled redrawings. 2,000 random drawings had five fits each, and stock in both units on a limit or one 12th place either side of it. Every cell of 1,981 agreed with a separate model in exact fractions. The other 19 were refused for a stock line with `0/0`, which is read as a fraction.
- 26,978 inch sizes, made by joining two or three figures with signs, slashes, spaces, points and `to`. Each was read or refused with no panic. I looked through about 1,000 of the 2,479 readings.
- Slow input and output: a drawing or a stock list that stalls for 130 s, a reader that stalls as long, a FIFO that's opened late, and non-blocking pipes. Nothing was lost.
- Files cut short, a redrawing appended to itself, form feeds, a NUL, a byte order mark in mid-file, and names that only look alike.
- Odd options: `-`, empty and non-UTF-8 paths, values given to flags, and percentages that could overflow.
- A drawing of 2,000,000 sizes and 240 MB, which is redrawn in 5 s.

### For the owner to decide
Each of these exits with 0 and gives no warning. In each, the program reads what it was given as README.md and NOTES.md say, so none is counted as a bug. The drawings are in inches.
1. **A redrawing drops comments that change what a size means.** `bore: .500 ±.001 // after plating` goes to the shop as `bore: 12.700 ±0.025`. A comment is the only place on the line, apart from the name, for such a note.
2. **A unit in a name is ignored.** `bore (mm): 12.70` is taken as inches, and redrawn as `bore (mm): 322.58 ±0.12`. With `12.70 mm`, it would be refused.
3. **A form feed doesn't end a comment,** although a vertical tab does. If a page break directly follows `// sheet 1`, with no newline, the next line is lost. When that's `tolerance .XX ±.001`, `bore: 2.50` gets ±0.005. When it's a size, the size is left out.
4. **Whole limits with a slash can be read as a fraction.** Under `tolerance fraction ±1/64`, `length: 99/100` is 0.99 inch, and not 99 to 100.
5. **Shortened limits aren't caught after `to`.** `1 1/4 to 1/2`, meant as 1 1/4 to 1 1/2, is redrawn as `13 to 31`. This is like item 3 of the last review.
6. **A size that's commented out with `#` or `--` is still a size.** `# pin: .490` is converted and sent to the shop under that name.
7. **A drawing that's cut off in its last line may still read.** `bore: .500 +.002 -0`, cut to `bore: .500`, gets ±0.0005. Only the missing newline shows it.
8. **`--stock /dev/stdin` finds nothing when the drawing is piped in too.** Every size shows `(none)`. `--stock -` is refused.

Two harmless things: `.5000000000000 ±.001` is refused as not "exact in 12 decimal places", although only zeros run past them. And a tab inside a name is shown as U+FFFD in the report.
