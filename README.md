# Mural Paint Planner
Totals a mural design's colors by scaffold section, and prints the cans to buy, what to mix each
day and where each color goes.

    stet build -o tmp/mural
    tmp/mural example/job.json example/design.pgm

[example/plan.txt](example/plan.txt) is what that prints. It begins:

    Wall: 8 x 4 m, in 32 x 16 cells
    To paint: 29.00 m², in 6 sections
    Windows: 3.00 m²

    CANS TO BUY, with a reserve of 10%
      Stock paint  Cans  Can (ml)  To mix (ml)  With reserve (ml)
      white           2     3,785        5,532              6,086
      blue            3       946        1,932              2,126
      yellow          3       946        1,773              1,951
      red             1       473           71                 79

    DAY 1 OF 2
      Mix       m²  Coats  Batch (ml)  Pour
      sky    12.06      2       3,770  3,016 ml white + 754 ml blue
      sun     1.50      3         710  639 ml yellow + 71 ml red
      cloud   1.44      2         450  450 ml white

    Lift 2, bay 1: 0-3 m from the left, 2-4 m high
      Color  Cells    m²  From left (m)  Height (m)  Columns  Rows
      sky       73  4.56  0-3            2-4         0-11     0-7
      cloud     23  1.44  0.5-2.75       2.75-3.5    2-10     2-4

It exits with 1 for a mistake in the job or the grid, 2 for a wrong argument or a file that can't be
read or changes while it's read, and 3 if the plan can't be written.

## The grid
The design is a PGM image, binary (P5) or text (P2), that's stretched over the whole wall. Each cell
is a number from 0 to 255 that stands for a color. It can be up to 10,000,000 cells on a side. Give
`-` to read it from standard input.

It's read a few rows at a time, and SIMD comparisons count and bound the colors in tiles of 64 by 14
cells. A file is shared out among all the cores, or as many as `STET_CORES` says. A pipe is read on
one, so name the file if you can.

A file that's saved again during a run is refused, whether it's named or on standard input. That
goes by its size and time, so it misses a change that keeps both, such as one long write that began
before the run. **So let a save finish first.** A pipe isn't checked. On a system with no
`/dev/stdin` to look at, nor is a file on standard input that's open for writing too (`<>`) or has
been partly read, since it then can't be told from a pipe.

These times are for a wall of 60 by 18 m with 216 sections, 60 windows and 48 colors, in curved
shapes about 300 cells across. They were taken on four cores with AVX-512, with the files in the
system's cache. Each run took under 10 MB.

| Grid | Time |
|-|-|
| Binary, 60,000 by 18,000, flat shapes | 76 ms |
| The same, with a quarter of the shapes dithered in four colors | 80 ms |
| The same, with all of them dithered | 93 ms |
| Text, 6,000 by 1,800, flat shapes | 13 ms |

Half or more of a binary grid's time goes to reading its file. Pure noise is about 20 times slower.

## The job
The rest is a JSON file, like [example/job.json](example/job.json). Lengths are in meters and cans
in liters, with up to three decimal places. Coverage, which is `square_meters_per_liter`, has at
most two.

| Field | Meaning | Range |
|-|-|-|
| `wall.width`, `wall.height` | The wall's size | 0.001 to 10,000 |
| `wall.roughness_percent` | How much more paint it takes than a smooth wall | 0 to 1,000, whole |
| `scaffold.bay_width`, `scaffold.lift_height` | A section's size. Bays count from the left, and lifts from the ground | 0.1 to 10,000 |
| `scaffold.sections_per_day` | How many sections are painted in a day | 1 or more |
| `paint.square_meters_per_liter` | What one coat covers on a smooth wall | 0.01 to 1,000 |
| `paint.coats` | How many coats a color gets | 1 to 100 |
| `paint.reserve_percent` | How much more to buy than is mixed | 0 to 1,000, whole |
| `windows` | Optional. Outlines of what's not painted, each a list of corners `[from left, height]` | 3 or more corners, on the wall and in order |
| `stocks` | Each stock paint's `name` and `can_liters` | 0.001 to 10,000 |
| `colors` | Each color's `value` in the grid, `name`, `recipe` in parts of stock paints, and optionally its own `coats` | 1 to 10,000 parts, whole |
| `mixing` | Optional. How batches are measured, and how long they keep | See below |
| `calendar` | Optional. The dates on which the crew paints | See below |

A color needs `area × coats × (100 + roughness_percent)% ÷ square_meters_per_liter` liters. Without
`mixing`, each day has one batch of each of its colors. It's rounded up to a whole number of
milliliters per part, so its proportions are exact. That adds less than 1 ml for each part of the
recipe, so keep the parts small.

Names in a right-to-left script, such as Hebrew or Arabic, can scramble the plan's columns in some
viewers.

## Batches that can be measured and kept
With `mixing`, pours suit the crew's cups and bucket, and paint is kept for later days. Its fields
are all optional whole numbers.

    "mixing": { "step_ml": 10, "smallest_ml": 500, "bucket_ml": 3000, "keeps_days": 2 }

| Field | Meaning | Range | If left out |
|-|-|-|-|
| `step_ml` | Every pour is a multiple of this | 1 to 1,000 | 1 |
| `smallest_ml` | No batch is smaller | 1 to 1,000,000 | 1 |
| `bucket_ml` | No batch is larger | 1 to 1,000,000 | No limit |
| `keeps_days` | How many more days paint is good for, after the day that it's mixed | 0 to 365 | 0 |

1. A color's need on a day is worked out as above, and rounded up to a milliliter.
2. A batch has exactly its recipe's proportions, in whole steps. So with a step of 10 ml, a recipe
   of 4 parts to 1 comes in multiples of 50 ml.
3. Paint that's mixed on day D is good through day D + `keeps_days`. What's left is thrown out that
   night, or on the job's last night if that's sooner. With `calendar`, days off count too. Without
   it, only the plan's days count, so allow for any days off.
4. Kept paint is used first. A color is mixed only on a day when what's kept is less than its need.
5. That day has the fewest batches that can cover its shortfall, all of the same size.
6. They also cover the following days' needs, for as many whole days in a row as the paint keeps
   for and that number of batches can hold. They're the least size that covers all this.
7. The cans cover every batch's pours, plus the reserve.

If any color in the job, used or not, has no batch that fits the bucket, the job is refused, and the
first is named. A smaller step or smallest size, smaller parts or a larger bucket will mend that.

    mural: bad job: the least batch of "sky" is 500 ml, which doesn't fit the bucket

With `mixing`, even an empty one, the summary has another line and each day's list has three more
columns. These are from [example/plan-with-mixing.txt](example/plan-with-mixing.txt), which is the
example's plan with the values above:

    To mix: 9,480 ml in 5 batches, with 180 ml thrown out

    DAY 1 OF 2
      Mix       m²  Coats  Need (ml)  Kept (ml)  Batch (ml)  Left (ml)  Pour
      sky    12.06      2      3,770          0   2 x 2,950      2,130  2,360 ml white + 590 ml blue
      sun     1.50      3        704          0         800         96  720 ml yellow + 80 ml red
      cloud   1.44      2        450          0         500         50  500 ml white

    DAY 2 OF 2
      Mix     m²  Coats  Need (ml)  Kept (ml)  Batch (ml)  Left (ml)  Pour
      sky   6.75      2      2,110      2,130           0         20  nothing
      hill  7.25      2      2,266          0       2,280         14  1,140 ml yellow + 760 ml blue + 380 ml white
      Throw out tonight: 20 ml sky, 96 ml sun, 14 ml hill, 50 ml cloud

"Kept" is what's there that morning, and "Left" is what's there after painting. "Pour" is for one
batch, so `2 x 2,950` means pouring it twice. What's thrown out is in the job's order of colors, and
may include some that weren't painted that day. Sections, days and warnings are the same with or
without `mixing`.

## Dates
With `calendar`, each day's heading has its weekday and date.

    "calendar": { "start": "2027-05-01", "weekdays": ["Sat", "Sun"], "closed": ["2027-05-09"] }

    DAY 1 OF 2, Sat 2027-05-01

| Field | Meaning | If left out |
|-|-|-|
| `start` | The earliest date to paint on | It's required |
| `weekdays` | The days that the crew comes: one or more of `Mon`, `Tue`, `Wed`, `Thu`, `Fri`, `Sat` and `Sun`, spelled just so | All seven |
| `closed` | Dates when nobody comes, such as holidays. It may have dates that are days off anyway | None |

A date is written YYYY-MM-DD, and has to be a real one from 2000-01-01 to 9999-12-31. Either list
may be in any order, and a repeat makes no difference.

Day 1 is the first date, on or after `start`, that's one of the weekdays and isn't closed. Each later
day is the next such date. A day has the same sections with or without `calendar`, and a job with
nothing to paint shows no dates. If the dates run out, the job is refused:

    mural: bad job: the last day falls after 9999-12-31

**Kept paint ages on days off too.** With `mixing` and `calendar`, `keeps_days` counts dates, so
Sunday's paint is only used on the next Saturday if it keeps for 6 days or more. Otherwise Sunday's
batch isn't made larger for Saturday, and what's left is thrown out on Sunday night, before the crew
goes. So days off can change the batches, what's thrown out and the cans to buy.

## Slips that it catches
**An outline that crosses itself is refused,** and the first one is named. That's when two of its
edges cross at a single point that's an end of neither, whatever the grid. An outline may go either
way round, repeat a corner, touch itself, run back along its own edge or overlap another outline.

    mural: bad job: "windows[0]": the outline crosses itself; list its corners in order

**A coarse grid gets a warning,** if the job has an outline and a cell is more than 0.25 m wide or
high. It gives the fewest columns and rows that make a cell at most 0.25 m each way.

    mural: warning: the grid is coarse, so the areas around windows may be wrong; use at least 32 x 16 cells

**A stretched design gets a warning,** if a cell's longer side is more than 1.1 times its shorter.

    mural: warning: the design is stretched, from 16 x 32 cells to 8 x 4 m; is it on its side?

**An order that may be short gets a warning,** if the plan's "Windows" area exceeds the outlines'
area by more than 1% of its "To paint" area. The outlines' area is the sum of each one's by the
shoelace formula, without its sign. So outlines that overlap or wind oddly can fool this. It also
judges the whole wall and not each color, so one color can be short with no warning.

    mural: warning: the grid leaves out 15.00 m² for windows of 10.40 m², so the order may be short; use a finer grid

**An outline that leaves out no cell gets a warning,** and the first one is named. That's when,
taken alone, it has no cell's center inside it. Its corners may have been pasted twice, or it may be
only a line, or a vent between the centers.

    mural: warning: "windows[0]" leaves out no cell; check its corners, or use a finer grid

The limits are exact, so a cell of just 0.25 m or just 1.1 to 1, or an excess of just 1%, gives no
warning. Each warning is decided on its own. They go to standard error in the order above, once the
whole plan has been written. They never change the plan or the exit code, and a run that fails gives
only its error.

These can go unnoticed:
- An outline that passes through itself exactly at a corner.
- A design that's upside down, or windows that are measured from the top, as an image editor does.
- A design that's on its side on a nearly square wall.
- A closed date in the wrong year, which leaves the date that you meant open for painting.
- Large parts together with a step, which can waste most of the paint. With a step of 10 ml, the
  least batch of 801 parts to 199 is 10 liters, where that of 4 to 1 is 50 ml. Only the summary's
  "thrown out" shows it.

A round window of 100,000 corners is checked in about 10 ms. A comb of as many, with all its teeth
one above another, takes up to a second, and that grows with the square of their number.

## What's proved, and what's tested
These are proved for every run that prints a plan. They cover working the plan out, from the job as
it was parsed and the bytes after the grid's header. Reading the job and the header, and printing
the figures, are only tested. The proofs suppose that the grid doesn't change while it's read.
- **Counts and bounds match a plain scan.** In each section, each color has exactly the count and
  the smallest box that looking at one cell at a time finds. That holds for a binary or a text grid,
  from a pipe or shared out among cores, and it covers the SIMD code.
- **Every cell that gets paint belongs to one section,** the one that holds its center, and is
  counted once. No section is listed twice, or with nothing to paint.
- **Windows take no paint.** A cell is left out just when its center is inside an outline, and
  its value then makes no difference to the counts or the bounds. So areas, and the paint for them,
  are only as accurate as the grid is fine.
- **A bad grid gives no plan.** That's one with too few or too many cells, a word that isn't a
  number from 0 to 255, or a painted cell whose value no color has. No part of a plan is printed
  until both inputs have been accepted.
- **No plan is printed for a job with an outline that crosses itself.** The check for that refuses
  no other outline.
- **Each warning is chosen just when its rule says,** and they're in order. They have the fewest
  columns and rows that would do, the outlines' exact area, and the first outline with no cell.
  They're chosen only after the plan has been written, and the exit code is then 0.
- Each section is on exactly one day. Every day but the last has as many as the job allows, and
  none has more.
- **With `calendar`, every day has a date of its own, in order,** and never one that's before `start`
  or when nobody comes. No date when they could paint is skipped before the last day. Without it,
  no day has a date. A job is only refused for running past 9999-12-31 if it really would.
- Without `mixing`, each day has one batch of each color in its sections, and no other batch. It has
  exactly the recipe's proportions, and is enough for those cells, with coats and roughness. A
  milliliter less for each part wouldn't be.
- **With `mixing`, nobody runs out of a color or paints with any that's past its last good day.**
  With `calendar`, that goes by the dates. Without it, paint is only sure to be good if the crew
  takes no days off. Every milliliter that's mixed is either painted or thrown out, once.
- **Every batch has exactly its recipe's proportions,** is poured in whole steps, is at least the
  smallest size and fits the bucket.
- With `mixing`, each day's needs, batches and amounts kept, left and thrown out are just what rules
  1 to 6 for batches say. That the batches are as few and as small as they can be also depends on
  putting each recipe in its lowest terms, such as 3 to 2 for 60 to 40, and that's only tested.
- For each stock paint, the cans cover every batch in the mixing lists plus the reserve, and one can
  fewer wouldn't. "With reserve" is that amount rounded up to a milliliter.

The plain scan is in [src/plain.stet](src/plain.stet), and the rule for a survey is `Survey.is_of`
in [src/survey.stet](src/survey.stet). The rule for an outline is `is_crossed` in
[src/crossing.stet](src/crossing.stet), the rule for the dates is `Calendar.begins_with` in
[src/calendar.stet](src/calendar.stet), and the rule for the days is `follows_rules` in
[src/mixing_rules.stet](src/mixing_rules.stet).

These are checked on every run, which would stop before it printed a plan:
- The pieces that the cores count come back in order, leave nothing out, and each lie in one lift.
- The check for crossings finds each edge where it expects to, in its list.
- Overflow and indexes, where they aren't proved. These are checked while printing too.

These are only tested:
- That a valid job and grid are accepted, and that the program finishes without a panic. Random
  walls, outlines and grids are compared with a model that shares none of the code, and scripts run
  the widest, the tallest and a very large grid, and jobs of 100,000 days. Random schedules are
  compared with a model that tries every size of batch, and that goes through days off one by one.
- That a refusal gives the right reason, which is the same from a file as from a pipe, and names
  the first crossed outline, or the first color that doesn't fit the bucket.
- That a grid's file is refused if it changes while it's read. A script saves one design over
  another during real runs, with the file named, given by `<` or `<>`, or partly read. "The grid",
  above, says what this can miss.
- Reading the grid's header, and reading the job, which includes refusing its mistakes. It's proved
  only that no outline crosses itself, that no two colors share a value, that reducing a recipe
  keeps its proportions, and that the bucket's check refuses a job just when a color has no batch.
- Reading `calendar`, which includes the weekdays' names, and printing each day's weekday and date.
  The headings are compared with a model that works out weekdays another way.
- Wording and printing the warnings, which includes rounding their areas, and that one which can't
  be written changes nothing.
- Printing the summary, the order, the mixing lists and the sections' tables. That includes adding
  up the "To mix:" line, and the order of what's thrown out. Tests read random plans back, and check
  that following them paints the whole wall and leaves no paint to go stale. They're also compared
  with those of a plain printer.
