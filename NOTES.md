# Notes

## Rules that must always hold
1. Each color's count and bounds in a section are exactly what a plain scan, cell by cell, finds.
2. Every cell that gets paint belongs to one section, and each such section is painted on one day.
3. Windows take no paint, whatever the design shows behind them.
4. Nobody runs out of a color during the day: what's kept and what's mixed cover its area, with coats
   and roughness. Nothing else is mixed, and every batch has exactly its recipe's proportions.
   - Without `mixing`, a day has one batch of each of its colors, and the least that will do.
   - With it, a color is mixed only when what's kept is too little, in the fewest batches for that
     day, and of the least size that also covers the following days that fit. Every batch is poured
     in whole steps, is at least `smallest_ml` and fits the bucket. A job is refused if any of its
     colors, used or not, has no such batch.
5. With `mixing`, nobody paints with paint that's past its last good day, and every milliliter
   that's mixed is either painted or thrown out, once. With `calendar` too, the last good day is
   `keeps_days` after the date that it was mixed, whether or not anyone comes in between.
6. The cans cover all that every batch pours, plus the reserve, and one can fewer wouldn't.
7. With `calendar`, every day has a date of its own, in order, and never one that's before `start`
   or when nobody comes. Between `start` and the last day, no date when they could paint is skipped.
   A job is refused if a day would fall after 9999-12-31.
8. A mistake in the job or the grid is refused with a reason, and no part of a plan is printed. An
   outline that crosses itself is one, which is when two of its edges cross at a single point that's
   an end of neither. No other outline is refused for its shape.
9. A warning never changes the plan or the exit code. It comes only once the whole plan has been
   written, so a run that fails gives only its error. Each is decided on its own by exact
   comparisons, and is given just when its rule says, in this order:
   - The grid is coarse if the job has an outline and a cell is more than 0.25 m wide or high.
   - The design is stretched if a cell's longer side is more than 1.1 times its shorter side.
   - The order may be short if the plan's "Windows" area exceeds the outlines' area by more than 1%
     of its "To paint" area. The outlines' area is the sum of each one's by the shoelace formula,
     without its sign, whether or not they overlap.
   - An outline leaves out no cell if, taken alone, it has no cell's center inside it. Only the
     first is named.

## Other rules
### The job
- An unknown field is refused, and so is a repeated color value, color name or stock name.
- Names are the same if they differ only in spacing around words, invisible characters or how an
  accent was typed. Case counts, and names that only look alike, as with a Latin and a Cyrillic "a",
  are different. The blank Braille pattern counts as a space, so a name can't be only that. A recipe
  has to spell a stock's name exactly.
- A field of `mixing` or `calendar` can't be null. Either of the two can be, which is the same as
  leaving it out.
- A mistake in `calendar` is refused even if there's nothing to paint.
- A crossed outline is reported after any other mistake in the job's file, and before the grid is
  opened. A day after 9999-12-31 is reported after any mistake in the grid, which decides how many
  days there are.

### The grid
- A grid's values aren't scaled by, or checked against, the maximum in its header.
- A text grid that ends inside its last number is accepted, with the digits that are there.
- A grid with anything but a space or a comment straight after `P2` or `P5` isn't a PGM image.
- A binary grid with a comment straight after its maximum, as in `255#`, is refused. So is a grid
  that uses a vertical tab as a space.
- A grid with anything after its last cell is refused, apart from a text grid's spaces and comments.
- A grid's file whose size or time changes while it's read is refused even if its cells stay the
  same. If another file is renamed over it, the plan is for the one that was opened.

### Sections and windows
- Sections are painted from the top lift down, and from left to right. A day may span two lifts, and
  a section gets all of its coats on its day.
- The last bay and the top lift end with the wall, so they may be smaller than the others.
- A center that's on the line between two sections goes to the right or upper one.
- A center on an outline's left or bottom edge is window, and one on its right or top edge is wall.
- Where one outline overlaps itself, what it encloses twice is wall.

### The plan
- A day that doesn't paint a color doesn't end the run of days that a batch of it covers.
- A stock paint that isn't used is listed with 0 cans.
- A count of batches has commas between thousands, and so does the size in the bucket's refusal.
  Days, bays, lifts, columns and rows are numbered without them.
- Columns and rows are numbered from 0 at the top left, as in an image editor, and a range includes
  both ends. Bounds in meters are rounded outward to a millimeter, and cover whole cells, so they
  can reach half a cell past their section.
- Areas are rounded to 0.01 m² only when they're printed.
