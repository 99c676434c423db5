# Reviews

## 2027-01-07, at 2524062
**No bug was found.**

### What was tried
- About 100 sizes by hand, as reports and redrawn: mixed numbers beside deviations, slashes, odd spaces, callouts, 12 places, a billion inches, and `max-loss` at 0% and 99.99%.
- 1,500 random drawings in both units, with awkward names such as `a in` and `in b`, redrawn with and without `--centered` and read back. All 14,944 redrawn sizes, and every refusal, agreed with a separate model in exact fractions.
- The program piped into itself, a drawing given twice or as a stock list, a link, a folder, an empty stock list, closed input and output, a full disk, repeated options, and control characters in names.
- Large input. 200,000 sizes and as many fits take under a second, and 14 s against 20,000 stock items. 2,000 sizes against 200,000 items take 2 s.

### For the owner to decide
Each of these exits with 0 and gives no warning. README.md names the first four kinds, so they aren't counted as bugs. The drawings are in inches.
1. **A general tolerance in other words is read as a size.** After `General Tolerance (in): .001` or `general tol: .001`, `bore: 2.50` gets ±0.005, five times what was meant. It's redrawn as `63.50 ±0.12`, so the shop could make bad parts.
2. **A doubled slash with a space or a unit beside it drops a limit.** `.5010 //.5000`, `.5010// .5000` and `.5010"//.5000"` all become 12.7242 to 12.7266 mm. That passes the intended upper limit of 12.7254.
3. **A shortened limit that keeps its point is read as it stands.** `1.2495/.2505`, meant as 1.2495 to 1.2505, is redrawn as `7 to 31`. A size in both units, `.500/12.70`, likewise becomes `13 to 322`.
4. **A stock line that lacks its first colon is matched by the wrong figure.** `rod .5 in, length: 36 in` is listed for a size of `36.0`, and a size of `.500` shows `(none)`.
5. **A date or a part number with two hyphens is read as a size with two deviations.** `date: 2027-01-07` goes to the shop as `date: 51486 -26 -178`. No other size is affected.

One harmless difference from NOTES.md, which says that only the first mistake is reported: a size that can't be converted at 0% is named only once the rest of the drawing reads. With `units mm`, `a: 10 ±0.1, max-loss 0%` and `b: oops`, line 3 is named, and not line 2.
