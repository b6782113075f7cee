# Mural Paint Planner
This command helps a mural's organizer buy paint before the volunteers arrive. You give it the
artist's design and a description of the job. It tells you how many cans to buy, what to mix each
day, and where each color goes in each section of the scaffold.

## Planning a mural
A plan takes two files. The **design** is an image that's a grid of cells, each with a number that
stands for a color. The **job** describes the wall, its windows, the scaffold, the stock paints that
you can buy, and a recipe for mixing each color from them.

This job is [example/job.json](example/job.json). Its wall is 8 by 4 m, with a door and a window,
and the crew paints three sections a day.

    {
      "wall": { "width": 8, "height": 4, "roughness_percent": 25 },
      "scaffold": { "bay_width": 3, "lift_height": 2, "sections_per_day": 3 },
      "paint": { "square_meters_per_liter": 8, "coats": 2, "reserve_percent": 10 },
      "windows": [
        [[1, 0], [2, 0], [2, 2], [1, 2]],
        [[3.5, 2.25], [4.5, 2.25], [4.5, 3], [4, 3.5], [3.5, 3]]
      ],
      "stocks": [
        { "name": "white", "can_liters": 3.785 },
        { "name": "blue", "can_liters": 0.946 },
        { "name": "yellow", "can_liters": 0.946 },
        { "name": "red", "can_liters": 0.473 }
      ],
      "colors": [
        { "value": 0, "name": "sky", "recipe": { "white": 4, "blue": 1 } },
        { "value": 1, "name": "sun", "recipe": { "yellow": 9, "red": 1 }, "coats": 3 },
        { "value": 2, "name": "hill", "recipe": { "yellow": 3, "blue": 2, "white": 1 } },
        { "value": 3, "name": "cloud", "recipe": { "white": 1 } }
      ]
    }

Its design is [example/design.pgm](example/design.pgm), which you can read as text. To build the
command and plan this mural, run these two lines in the project's folder:

    stet build -o tmp/mural
    tmp/mural example/job.json example/design.pgm

The whole plan is in [example/plan.txt](example/plan.txt), and it begins like this:

    Wall: 8 x 4 m, in 32 x 16 cells
    To paint: 29.00 m², in 6 sections
    Windows: 3.00 m²

    CANS TO BUY, with a reserve of 10%
      Stock paint  Cans  Can (ml)  To mix (ml)  With reserve (ml)
      white           2     3,785        5,532              6,086
      blue            3       946        1,932              2,126
      yellow          3       946        1,773              1,951
      red             1       473           71                 79

    DAY 1 OF 2
      Mix       m²  Coats  Batch (ml)  Pour
      sky    12.06      2       3,770  3,016 ml white + 754 ml blue
      sun     1.50      3         710  639 ml yellow + 71 ml red
      cloud   1.44      2         450  450 ml white

    Lift 2, bay 1: 0-3 m from the left, 2-4 m high
      Color  Cells    m²  From left (m)  Height (m)  Columns  Rows
      sky       73  4.56  0-3            2-4         0-11     0-7
      cloud     23  1.44  0.5-2.75       2.75-3.5    2-10     2-4

So you'd buy two cans of white, three of blue, three of yellow and one of red. On the first day, the
crew makes its sky from 3,016 ml of white and 754 ml of blue. Each day's mixing list is followed by
that day's sections, which are one bay wide and one lift high. A section's table gives each color's
area and the smallest box that holds it. A section with nothing to paint isn't listed, and takes
none of a day.

For your own mural, copy the job and change it. Before you buy, read any warning that follows the
plan, and check for [the slips that can go unnoticed](#slips-that-can-go-unnoticed).

## The job
The job is a JSON file. Lengths are in meters and cans are in liters, with up to three decimal
places. Coverage, which is `square_meters_per_liter`, has at most two.

| Field | Meaning | Range |
|-|-|-|
| `wall.width`, `wall.height` | The wall's size | 0.001 to 10,000 |
| `wall.roughness_percent` | How much more paint it takes than a smooth wall | 0 to 1,000, whole |
| `scaffold.bay_width`, `scaffold.lift_height` | A section's size. Bays count from the left, and lifts from the ground | 0.1 to 10,000 |
| `scaffold.sections_per_day` | How many sections are painted in a day | 1 or more |
| `paint.square_meters_per_liter` | What one coat covers on a smooth wall | 0.01 to 1,000 |
| `paint.coats` | How many coats a color gets | 1 to 100 |
| `paint.reserve_percent` | How much more to buy than is mixed | 0 to 1,000, whole |
| `windows` | Optional. Outlines of what's not painted, each a list of corners `[from left, height]` | 3 or more corners, on the wall and in order |
| `stocks` | Each stock paint's `name` and `can_liters` | 0.001 to 10,000 |
| `colors` | Each color's `value` in the grid, `name`, `recipe` in parts of stock paints, and optionally its own `coats` | 1 to 10,000 parts, whole |
| `mixing` | Optional. How batches are measured, and how long they keep | See below |
| `calendar` | Optional. The dates on which the crew paints | See below |

A color needs `area × coats × (100 + roughness_percent)% ÷ square_meters_per_liter` liters. Without
`mixing`, each day has one batch of each of its colors. A recipe is put in its lowest terms, so 60
parts to 40 is mixed as 3 to 2. The batch is rounded up to a whole number of milliliters per part,
so its proportions are exact. That adds less than 1 ml for each part of the recipe, so keep the
parts small.

The reserve is added to the order, and stays in its cans. A stock paint has one size of can, and
there are no prices.

Names in a right-to-left script, such as Hebrew or Arabic, can scramble the plan's columns in some
viewers.

## The design
The design is a PGM image, binary (P5) or text (P2), and its grid is stretched over the whole wall.
Each cell is a number from 0 to 255, which is the `value` of one of the job's colors. A value that
no color has is refused, unless it's behind a window. The grid can be up to 10,000,000 cells on a
side.

A cell's center decides all of it, if it's partly window or lies across two sections. So areas, and
the paint for them, are only as accurate as the grid is fine.

## Batches that can be measured and kept
With `mixing`, pours suit the crew's cups and bucket, and paint is kept for later days. Its fields
are all optional whole numbers.

    "mixing": { "step_ml": 10, "smallest_ml": 500, "bucket_ml": 3000, "keeps_days": 2 }

| Field | Meaning | Range | If left out |
|-|-|-|-|
| `step_ml` | Every pour is a multiple of this | 1 to 1,000 | 1 |
| `smallest_ml` | No batch is smaller | 1 to 1,000,000 | 1 |
| `bucket_ml` | No batch is larger | 1 to 1,000,000 | No limit |
| `keeps_days` | How many more days paint is good for, after the day that it's mixed | 0 to 365 | 0 |

1. A color's need on a day is worked out as above, and rounded up to a milliliter.
2. A batch has exactly its recipe's proportions, in whole steps. So with a step of 10 ml, a recipe
   of 4 parts to 1 comes in multiples of 50 ml.
3. Paint that's mixed on day D is good through day D + `keeps_days`. What's left is thrown out that
   night, or on the job's last night if that's sooner. With `calendar`, days off count too. Without
   it, only the plan's days count, so allow for any days off.
4. Kept paint is used first. A color is mixed only on a day when what's kept is less than its need.
5. That day has the fewest batches that can cover its shortfall, all of the same size.
6. They also cover the following days' needs, for as many whole days in a row as the paint keeps
   for and that number of batches can hold. They're the least size that covers all this.
7. The cans cover every batch's pours, plus the reserve.

If any color in the job, used or not, has no batch that fits the bucket, the job is refused, and the
first is named. A smaller step or smallest size, smaller parts or a larger bucket will mend that.

    mural: bad job: the least batch of "sky" is 500 ml, which doesn't fit the bucket

With `mixing`, even an empty one, the summary has another line and each day's list has three more
columns. These are from [example/plan-with-mixing.txt](example/plan-with-mixing.txt), which is the
example's plan with the values above:

    To mix: 9,480 ml in 5 batches, with 180 ml thrown out

    DAY 1 OF 2
      Mix       m²  Coats  Need (ml)  Kept (ml)  Batch (ml)  Left (ml)  Pour
      sky    12.06      2      3,770          0   2 x 2,950      2,130  2,360 ml white + 590 ml blue
      sun     1.50      3        704          0         800         96  720 ml yellow + 80 ml red
      cloud   1.44      2        450          0         500         50  500 ml white

    DAY 2 OF 2
      Mix     m²  Coats  Need (ml)  Kept (ml)  Batch (ml)  Left (ml)  Pour
      sky   6.75      2      2,110      2,130           0         20  nothing
      hill  7.25      2      2,266          0       2,280         14  1,140 ml yellow + 760 ml blue + 380 ml white
      Throw out tonight: 20 ml sky, 96 ml sun, 14 ml hill, 50 ml cloud

"Kept" is what's there that morning, and "Left" is what's there after painting. "Pour" is for one
batch, so `2 x 2,950` means pouring it twice. What's thrown out is in the job's order of colors, and
may include some that weren't painted that day. Sections, days and warnings are the same with or
without `mixing`.

## Dates
With `calendar`, each day's heading has its weekday and date.

    "calendar": { "start": "2027-05-01", "weekdays": ["Sat", "Sun"], "closed": ["2027-05-09"] }

    DAY 1 OF 2, Sat 2027-05-01

| Field | Meaning | If left out |
|-|-|-|
| `start` | The earliest date to paint on | It's required |
| `weekdays` | The days that the crew comes: one or more of `Mon`, `Tue`, `Wed`, `Thu`, `Fri`, `Sat` and `Sun`, spelled just so | All seven |
| `closed` | Dates when nobody comes, such as holidays. It may have dates that are days off anyway | None |

A date is written YYYY-MM-DD, and has to be a real one from 2000-01-01 to 9999-12-31. Either list
may be in any order, and a repeat makes no difference.

Day 1 is the first date, on or after `start`, that's one of the weekdays and isn't closed. Each later
day is the next such date. A day has the same sections with or without `calendar`, and a job with
nothing to paint shows no dates. If the dates run out, the job is refused:

    mural: bad job: the last day falls after 9999-12-31

**Kept paint ages on days off too.** With `mixing` and `calendar`, `keeps_days` counts dates, so
Sunday's paint is only used on the next Saturday if it keeps for 6 days or more. Otherwise Sunday's
batch isn't made larger for Saturday, and what's left is thrown out on Sunday night, before the crew
goes. The same happens to any paint whose last good day is a day off. So days off can change the
batches, what's thrown out and the cans to buy.

## Slips that it catches
A mistake in the job or the grid is refused with a reason, and no part of a plan is printed.

**An outline that crosses itself is refused,** and the first one is named. That's when two of its
edges cross at a single point that's an end of neither, whatever the grid. An outline may go either
way round, repeat a corner, touch itself, run back along its own edge or overlap another outline.

    mural: bad job: "windows[0]": the outline crosses itself; list its corners in order

**A coarse grid gets a warning,** if the job has an outline and a cell is more than 0.25 m wide or
high. It gives the fewest columns and rows that make a cell at most 0.25 m each way.

    mural: warning: the grid is coarse, so the areas around windows may be wrong; use at least 32 x 16 cells

**A stretched design gets a warning,** if a cell's longer side is more than 1.1 times its shorter.

    mural: warning: the design is stretched, from 16 x 32 cells to 8 x 4 m; is it on its side?

**An order that may be short gets a warning,** if the plan's "Windows" area exceeds the outlines'
area by more than 1% of its "To paint" area. The outlines' area is the sum of each one's by the
shoelace formula, without its sign. So outlines that overlap or wind oddly can fool this. It also
judges the whole wall and not each color, so one color can be short with no warning.

    mural: warning: the grid leaves out 15.00 m² for windows of 10.40 m², so the order may be short; use a finer grid

**An outline that leaves out no cell gets a warning,** and the first one is named. That's when,
taken alone, it has no cell's center inside it. Its corners may have been pasted twice, or it may be
only a line, or a vent between the centers.

    mural: warning: "windows[0]" leaves out no cell; check its corners, or use a finer grid

The limits are exact, so a cell of just 0.25 m or just 1.1 to 1, or an excess of just 1%, gives no
warning. Each warning is decided on its own. They go to standard error in the order above, once the
whole plan has been written. They never change the plan or the exit code, and a run that fails gives
only its error.

## Slips that can go unnoticed
The command gives no warning of these, so check for them yourself.
- The design may be upside down, or on its side on a nearly square wall.
- The windows may have been measured from the top, as an image editor does. Their heights have to
  be from the ground.
- An outline may pass through itself exactly at a corner, which doesn't count as crossing.
- A closed date may be in the wrong year. The date that you meant is then open for painting.
- Large parts together with a step can waste most of the paint. With a step of 10 ml, the least
  batch of 801 parts to 199 is 10 liters, where that of 4 to 1 is 50 ml. So look at how much the
  plan's summary says is thrown out.

## What's proved, and what's only tested
The compiler proves that the plan is worked out correctly, for every run that prints one. The proofs
start from the job as it was parsed and the bytes after the grid's header, and they suppose that the
grid doesn't change while it's read. **Reading the job and the header, and printing the plan, are
only tested.**

### What's proved
**The counts are exact.** In each section, each color has the count and the smallest box that a
plain scan finds by looking at one cell at a time. That holds however the grid is read, and covers
the SIMD code. Every cell that gets paint is counted once, in the section that holds its center. A
cell is left out just when its center is inside an outline, and its value then makes no difference.

**Every section gets its day.** Each one with anything to paint is on exactly one day, and no other
is listed. Every day but the last has as many as the job allows, and none has more. With `calendar`,
the days have just the dates that "Dates" describes, and a job is only refused for running past
9999-12-31 if it really would. Without it, no day has a date.

**Nobody runs out of a color,** and every batch has exactly its recipe's proportions. Without
`mixing`, a day has just one batch of each of its colors, and a milliliter less for each part
wouldn't be enough. With it, the needs, the batches and the amounts kept, left and thrown out are
just what rules 1 to 6 for batches say, within the step, the smallest size and the bucket. That
they're as few and as small as they can be also depends on putting each recipe in its lowest terms,
which is only tested. Every milliliter that's mixed is painted or thrown out, once. No paint is used
past its last good day, though without `calendar` that's only so if the crew takes no days off.

**The cans are enough.** For each stock paint, they cover every batch plus the reserve, and one can
fewer wouldn't. "With reserve" is that amount rounded up to a milliliter.

**A bad grid or a crossed outline gives no plan.** A bad grid has too few or too many cells, a word
that isn't a number from 0 to 255, or a painted cell whose value no color has. The check for
crossings refuses no other outline, and nothing is printed until both inputs have been accepted.

**Each warning is chosen just when its rule says.** They're in order, and have the fewest columns
and rows that would do, the outlines' exact area and the first outline with no cell. They're chosen
only after the plan has been written, and the exit code is then 0.

### What's checked on every run
A few things are checked as the program runs, and it stops if one fails. The pieces that the cores
count have to come back in order, leave nothing out and each lie in one lift. The check for
crossings has to find each edge where it expects to. Both happen before a plan is printed. Overflow
and indexes are checked wherever they aren't proved, which includes while it's printing.

### What's only tested
**Accepting a valid job and grid,** and finishing without a panic, is tested against slow models
that share none of the code, on random walls, outlines, grids and schedules. Scripts also run the
widest, the tallest and a very large grid, and jobs of 100,000 days.

**Reading the inputs** is tested. That includes the grid's header, `calendar`, the job's mistakes and
refusing a file that changes during a run. So is the reason that a refusal gives, which names the
right outline or color and is the same from a file as from a pipe. Of the job's file, it's proved
only that no outline crosses itself, that no two colors share a value, that reducing a recipe keeps
its proportions, and that the bucket's check refuses a job just when a color has no batch.

**Printing** is tested, which includes the weekdays and dates, adding up the "To mix:" line, the
order of what's thrown out, rounding areas and wording the warnings. So is the rule that a warning
which can't be written changes nothing. Tests compare random plans with those of a plain printer.
They also read them back, and check that following them paints the whole wall and leaves no paint to
go stale.

[AGENTS.md](AGENTS.md) says where the proved rules are written, and [NOTES.md](NOTES.md) has the
finer rules that this page leaves out.

## Files, pipes and exit codes
The command exits with 1 for a mistake in the job or the grid, 2 for a wrong argument or a file that
can't be read or changes while it's read, and 3 if the plan can't be written.

To read the design from standard input, give `-` in place of its name. A file is shared out among
all the cores, or as many as `STET_CORES` says. A pipe is read on one, so name the file if you can.

A design's file that's saved again during a run is refused, whether it's named or on standard input.
That goes by its size and time, so it misses a change that keeps both, such as one long write that
began before the run. **So let a save finish first.** A pipe isn't checked. On a system with no
`/dev/stdin` to look at, nor is a file on standard input that's open for writing too (`<>`) or has
been partly read, since it then can't be told from a pipe.

## Speed
The grid is read a few rows at a time, and SIMD comparisons count and bound its colors in tiles of
64 by 14 cells.

These times are for a wall of 60 by 18 m with 216 sections, 60 windows and 48 colors, in curved
shapes about 300 cells across. They were taken on four cores with AVX-512, with the files in the
system's cache. Each run took under 10 MB.

| Grid | Time |
|-|-|
| Binary, 60,000 by 18,000, flat shapes | 76 ms |
| The same, with a quarter of the shapes dithered in four colors | 80 ms |
| The same, with all of them dithered | 93 ms |
| Text, 6,000 by 1,800, flat shapes | 13 ms |

Half or more of a binary grid's time goes to reading its file. Pure noise is about 20 times slower.

A round window of 100,000 corners is checked for crossings in about 10 ms. A comb of as many, with
all its teeth one above another, takes up to a second, and that grows with the square of their
number.
