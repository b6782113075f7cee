# Mural Paint Planner
Totals a mural design's colors by scaffold section, and prints the cans to buy, what to mix each
day and where each color goes.

    stet build -o tmp/mural
    tmp/mural example/job.json example/design.pgm

[example/plan.txt](example/plan.txt) is what that prints. It begins:

    Wall: 8 x 4 m, in 32 x 16 cells
    To paint: 29.00 m², in 6 sections
    Windows: 3.00 m²

    CANS TO BUY, with a reserve of 10%
      Stock paint  Cans  Can (ml)  To mix (ml)  With reserve (ml)
      white           2     3,785        5,532              6,086
      blue            3       946        1,932              2,126
      yellow          3       946        1,773              1,951
      red             1       473           71                 79

    DAY 1 OF 2
      Mix       m²  Coats  Batch (ml)  Pour
      sky    12.06      2       3,770  3,016 ml white + 754 ml blue
      sun     1.50      3         710  639 ml yellow + 71 ml red
      cloud   1.44      2         450  450 ml white

    Lift 2, bay 1: 0-3 m from the left, 2-4 m high
      Color  Cells    m²  From left (m)  Height (m)  Columns  Rows
      sky       73  4.56  0-3            2-4         0-11     0-7
      cloud     23  1.44  0.5-2.75       2.75-3.5    2-10     2-4

It exits with 1 for a mistake in the job or the grid, 2 for a wrong argument or a file that can't be
read or changes while it's read, and 3 if the plan can't be written.

## The grid
The design is a PGM image, binary (P5) or text (P2), that's stretched over the whole wall. Each cell
is a number from 0 to 255 that stands for a color. It can be up to 10,000,000 cells on a side. Give
`-` to read it from standard input.

It's read a few rows at a time, and SIMD comparisons count and bound the colors in tiles of 64 by 14
cells. A file is shared out among all the cores, or as many as `STET_CORES` says. A pipe is read on
one, so name the file if you can.

These times are for a wall of 60 by 18 m with 216 sections, 60 windows and 48 colors, in curved
shapes about 300 cells across. They were taken on four cores with AVX-512, with the files in the
system's cache. Each run took under 10 MB.

| Grid | Time |
|-|-|
| Binary, 60,000 by 18,000, flat shapes | 76 ms |
| The same, with a quarter of the shapes dithered in four colors | 80 ms |
| The same, with all of them dithered | 93 ms |
| Text, 6,000 by 1,800, flat shapes | 13 ms |

Half or more of a binary grid's time goes to reading its file. Pure noise is about 20 times slower.

## The job
The rest is a JSON file, like [example/job.json](example/job.json). Lengths are in meters and cans
in liters, with up to three decimal places.

| Field | Meaning | Range |
|-|-|-|
| `wall.width`, `wall.height` | The wall's size | 0.001 to 10,000 |
| `wall.roughness_percent` | How much more paint it takes than a smooth wall | 0 to 1,000, whole |
| `scaffold.bay_width`, `scaffold.lift_height` | A section's size. Bays count from the left, and lifts from the ground | 0.1 to 10,000 |
| `scaffold.sections_per_day` | How many sections are painted in a day | 1 or more |
| `paint.square_meters_per_liter` | What one coat covers on a smooth wall | 0.01 to 1,000 |
| `paint.coats` | How many coats a color gets | 1 to 100 |
| `paint.reserve_percent` | How much more to buy than is mixed | 0 to 1,000, whole |
| `windows` | Optional. Outlines of what's not painted, each a list of corners `[from left, height]` | 3 or more corners, on the wall and in order |
| `stocks` | Each stock paint's `name` and `can_liters` | 0.001 to 10,000 |
| `colors` | Each color's `value` in the grid, `name`, `recipe` in parts of stock paints, and optionally its own `coats` | 1 to 10,000 parts, whole |

A color needs `area × coats × (100 + roughness_percent)% ÷ square_meters_per_liter` liters. Each
day's batch is rounded up to a whole number of milliliters per part, so its proportions are exact.
That adds less than 1 ml for each part of the recipe, so keep the parts small.

## Slips that it catches
**An outline that crosses itself is refused,** and the first one is named. That's when two of its
edges cross at a single point that's an end of neither, whatever the grid. An outline may go either
way round, repeat a corner, touch itself, run back along its own edge or overlap another outline.

    mural: bad job: "windows[0]": the outline crosses itself; list its corners in order

**A coarse grid gets a warning,** if the job has an outline and a cell is more than 0.25 m wide or
high. It gives the fewest columns and rows that make a cell at most 0.25 m each way.

    mural: warning: the grid is coarse, so the areas around windows may be wrong; use at least 32 x 16 cells

**A stretched design gets a warning,** if a cell's longer side is more than 1.1 times its shorter.

    mural: warning: the design is stretched, from 16 x 32 cells to 8 x 4 m; is it on its side?

Both limits are exact, so a cell of just 0.25 m, or of just 1.1 to 1, gives no warning. Warnings go
to standard error once the whole plan has been written, the coarse one first. They never change the
plan or the exit code, and a run that fails gives only its error.

These go unnoticed:
- An outline that passes through itself exactly at a corner.
- A design that's upside down.
- A design that's on its side on a nearly square wall.

A round window of 100,000 corners is checked in about 10 ms. A comb of as many, with all its teeth
one above another, takes up to a second, and that grows with the square of their number.

## What's proved, and what's tested
These are proved for every run that prints a plan. They cover working the plan out, from the job as
it was parsed and the bytes after the grid's header. Reading the job and the header, and printing
the figures, are only tested. The proofs suppose that the grid doesn't change while it's read.
- **Counts and bounds match a plain scan.** In each section, each color has exactly the count and
  the smallest box that looking at one cell at a time finds. That holds for a binary or a text grid,
  from a pipe or shared out among cores, and it covers the SIMD code.
- **Every cell that gets paint belongs to one section,** the one that holds its center, and is
  counted once. No section is listed twice, or with nothing to paint.
- **Windows take no paint.** A cell is left out just when its center is inside an outline, and
  its value then makes no difference to the counts or the bounds. So areas, and the paint for them,
  are only as accurate as the grid is fine.
- **A bad grid gives no plan.** That's one with too few or too many cells, a word that isn't a
  number from 0 to 255, or a painted cell whose value no color has. No part of a plan is printed
  until both inputs have been accepted.
- **No plan is printed for a job with an outline that crosses itself.** The check for that refuses
  no other outline.
- **Each warning is chosen just when its rule says,** and the coarse one comes first, with the fewest
  columns and rows that would do. They're chosen only after the plan has been written, and the exit
  code is then 0.
- Each section is on exactly one day. Every day but the last has as many as the job allows, and
  none has more.
- Each day has one batch of each color in its sections, and no other batch. It has exactly the
  recipe's proportions, and is enough for those cells, with coats and roughness. A milliliter less
  for each part wouldn't be.
- For each stock paint, the cans cover everything in the mixing lists plus the reserve, and one can
  fewer wouldn't. "With reserve" is that amount rounded up to a milliliter.

The plain scan is in [src/plain.stet](src/plain.stet), and the rule for a survey is `Survey.is_of`
in [src/survey.stet](src/survey.stet). The rule for an outline is `is_crossed` in
[src/crossing.stet](src/crossing.stet).

These are checked on every run, which would stop before it printed a plan:
- The pieces that the cores count come back in order, leave nothing out, and each lie in one lift.
- The check for crossings finds each edge where it expects to, in its list.
- Overflow and indexes, where they aren't proved. These are checked while printing too.

These are only tested:
- That a valid job and grid are accepted, and that the program finishes without a panic. Random
  walls, outlines and grids are compared with a model that shares none of the code, and scripts run
  the widest, the tallest and a very large grid.
- That a refusal gives the right reason, which is the same from a file as from a pipe, and names
  the first crossed outline.
- That a grid's file is refused if it changes while it's read. That goes by its size and time, so it
  misses a change that keeps both. Standard input is only checked if it's a file that's read from
  its start.
- Reading the grid's header, and reading the job, which includes refusing its mistakes. It's proved
  only that no outline crosses itself, that no two colors share a value, and that reducing a recipe
  keeps its proportions.
- Wording and printing the warnings, and that one which can't be written changes nothing.
- Printing the summary, the order, the mixing lists and the sections' tables. A test reads random
  plans back, and checks that following them paints the whole wall. They're also compared with those
  of a plain printer.
