# Notes

## Open questions
SPEC.md is a short brief, so these were decided here. The owner may want others.
- **How long does a section take?** The job says how many sections are painted in a day, and a
  section gets all of its coats on that day.
- **What about a cell that's partly window, or that lies across two sections?** Its center decides.
  So the areas are only as fine as the grid.
- **Does the reserve get mixed?** No. It's added to the order, and stays in its cans.
- **Can a stock paint come in several sizes of can?** No. Each has one size, and there are no prices.

## Rules that must always hold
1. Each color's count and bounds in a section are exactly what a plain scan, cell by cell, finds.
2. Every cell that gets paint belongs to one section, and each such section is painted on one day.
3. Windows take no paint, whatever the design shows behind them.
4. Nobody runs out of a color during the day: each batch covers its area, with coats and roughness.
5. A color is the same on every day: each batch has exactly its recipe's proportions.
6. The cans cover all that the mixing lists pour, plus the reserve, and one can fewer wouldn't.
7. A mistake in the job or the grid is refused with a reason, and no part of a plan is printed.
