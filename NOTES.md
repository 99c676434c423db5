# Notes

## Open questions about the spec
- **What tolerance do decimal places imply?** The spec doesn't say, and title blocks differ. A drawing can state its own. If it states none for decimals, a figure may vary by half of its last place, so 2.50 is ±0.005. A whole number or a fraction has no decimal places, and is refused unless the drawing gives it a tolerance.
- **How much tolerance may be given up when the designer doesn't say?** 10% of each size's whole tolerance, counting both ends together.
- **Which limits does stock have to fall within?** Stock that's within the drawn limits makes a good part, but a shop that inspects to the converted limits may reject it. So it's listed, and marked if it's outside the converted ones.

## Rules that must always hold
1. Any part that's made to the converted limits is also good by my original drawing.
2. A hole and a shaft that always had clearance still have it, and a press fit stays a press fit.
3. I never lose more of a tolerance than I allowed, and never all of it.
4. The converted figures have no more decimal places than that takes.
5. Stock is listed for a size exactly when all of it falls within the limits.
6. A figure is read and printed exactly. If a line can't be read exactly, I'm told which, and get no report.
