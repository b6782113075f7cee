# Reviews

## 2027-01-07
### What was tried
- 1,700 random jobs, each with a binary and a text grid, from a file and from a pipe. Every line of
  each plan matched a model in exact fractions that was written from README.md and NOTES.md.
- 400 damaged grids that were large enough to share among cores. A file and a pipe always gave the
  same answer, and none panicked.
- About 90 odd jobs and headers: repeated fields, numbers at and past each limit, odd names, comments
  in the header, and files that were doubled or cut short.
- Links, standard input that was partly read, a stalled pipe, closed and full outputs, the plan piped
  back in, and 1 to 64 cores.
- A grid that was renamed over, rewritten, grown or cut short during a run.
- A billion cells with 12,000 round windows, with one outline of 100,000 corners, and with 200,000
  sections. Each took under a second.
- What README.md calls proved, against the claims. Printing the order's figures beside the wrong
  stock paints passes every proof, so README.md now says that all printing is only tested.

### Bugs, both now fixed
1. **A grid that's saved again during a run gives a plan for part of each design.** `old.pgm` and
   `new.pgm` are 20,000 by 18,000 cells, all of one color and all of another. Start a run on
   `old.pgm`, suspend it, run `cp new.pgm old.pgm` and resume it. It should plan one of the designs,
   or refuse. It exited with 0, and ordered 24 cans of one stock paint and 4 of the other, where the
   designs take 27 and 0, or 0 and 27. A write in place did the same with no suspending.
2. **Two colors or stock paints can have names that print the same.** Name two colors `"sea"` and
   `"sea "`, or `"caf\u00e9"` and `"cafe\u0301"`. NOTES.md says that a repeated name is refused. The
   plan listed two recipes and two places under what reads as one name, so nobody could tell which
   mix goes where. A name that prints as nothing, such as `"\u00ad"`, was accepted too.

### For the owner to decide
The owner has since decided these: the first and third get a warning, the second is refused, and the
rest stay. This is what the review found, when the first four gave no warning.
- **A coarse grid can order too little.** A cell's center decides all of it. On the example's wall
  with a grid of 2 by 1, a vent of 0.04 m² over a center took 16 m² out of the order. Without the
  vent, the example's 3 m² of windows were painted, and a section of 4 m² was given 16. The
  alternatives are to refuse cells over some size, or to warn when the windows' cells are far from
  their outlines' area.
- **Corners in the wrong order make half a window.** The example's door as
  `[[1, 0], [2, 0], [1, 2], [2, 2]]` is a bow tie, so 1 m² of it is painted. An outline that crosses
  itself could be refused instead.
- **A grid of any shape is stretched over the wall,** even one that was saved on its side. A grid
  whose cells are far from square could be refused instead.
- **A text grid that's cut inside its last number is accepted.** `12 128` cut to `12 1` gives the
  last cell the color 1. Asking for a space or a newline at the end would catch that, but would
  refuse a grid that was typed without one.
- **The header's maximum is ignored.** So if an editor rescales the values, the grid is refused only
  if that makes a value that no color has.
- **Two rare kinds of PGM are refused:** a binary one with a comment straight after its maximum, as
  in `255#`, and one that uses a vertical tab as a space. The reason blames the nearest number.
- **Names that only look alike are accepted,** such as one with a Latin "a" and one with a Cyrillic
  one. So are "Sea" and "sea", since a palette may use both.

## 2027-01-07, after `mixing` and `calendar`
### What was tried
- 6,000 random jobs, most with both `mixing` and `calendar`, with binary and text grids from files
  and pipes. Their dates took in leap days, 2100, 2400 and the end of 9999. Apart from spacing, every
  plan, warning and refusal matched a separate model in exact fractions.
- About 100 odd jobs: dates and weekdays that are nearly right, null and repeated fields, numbers at
  and past their limits, and names in other scripts.
- Two million dated days that end on 9999-12-31, and the same a day later. Every date closed but
  the last. A million days of 256 colors that keep for a year. 100,000 stock paints, and the widest
  and the tallest grid. Each took under 5 s and 1 GB.
- A grid that was rewritten, cut short or renamed over during a run, and one that was rewritten
  behind a link or standard input. Doubled inputs, the plan piped back in, and full and closed outputs.
- What README.md calls proved, against the claims. None said less than README.md does.

### Bugs, now fixed
No bug was found in `mixing` or `calendar`. This one is rare, and is what's left of the first
review's first.
1. **A grid that's saved again during a run still gives a plan for part of each design, if it's on
   a standard input that's open for writing too.** A shell's `<>` gives that, and so does a script
   that passes on a file which it opened with `r+b`. `grid.pgm` and `sun.pgm` are binary grids of
   20,000 by 10,000 cells, all 0 and all 1. Start `mural example/job.json - <> grid.pgm`, suspend it
   halfway through the grid, run `cp sun.pgm grid.pgm` and resume it. NOTES.md says that a grid's file
   whose time changes while it's read is refused with exit code 2, and with `< grid.pgm` it is. It
   exited with 0 and no warning, and ordered 2 cans of white, 2 of blue, 7 of yellow and 2 of red.
   The designs take 3, 3, 0 and 0, or 0, 0, 15 and 4.

### For the owner to decide
The owner has since decided that all of these stay.
- **Paint ages on days off,** which was the open question in NOTES.md. With README.md's `mixing`, the
  example has 5 batches and throws out 180 ml. For a weekend crew that starts on Sunday 2027-05-02,
  it has 6 and throws out 230 ml. Without `calendar`, that crew is told to use Sunday's sky six days
  later, though it keeps for two. So the present choice looks the safer one.
- **Large parts and a step can waste most of the paint.** Give the example `"step_ml": 10` and no
  bucket, and make its sky 801 parts to 199 in place of 4 to 1. Its least batch is then 10 liters. The
  plan throws out 14,230 of 23,530 ml, and orders 11 cans of white and blue in place of 5. That follows
  the rules, and the summary shows it, but it could get a warning.
- **A closed date in the wrong year goes unnoticed.** With `"closed": ["2026-05-09"]` and a start of
  2027-05-08, day 2 is on 2027-05-09. The ticket allows that. One that's before `start` could get a
  warning.
- **A grid that's rewritten with the same size and time isn't caught,** as README.md says. Naming
  `grid.pgm` in the bug above, and putting its time back after the copy, gave the same wrong order.
- **An unknown field isn't always named.** `"holidays"` in `calendar` gives `"calendar": line 21: the
  name at column 35 isn't allowed here`. One that's nearly right, such as `"Closed"`, is named.

## 2027-01-07, where the last review didn't look
### What was tried
- 150 valid grids of 4 to 9 million cells, with up to 256 colors, dithering, noise and star-shaped
  windows. Each was read as binary and as text, from a file and a pipe, on 1 to 16 cores. The text
  had mixed line endings, padded numbers and comments of up to 270 KB. A third were also run under
  valgrind, which has no AVX-512. Every count and range of columns and rows matched a scan in C.
- About 80 odd jobs: numbers with exponents, in quotes or with many digits, other encodings, a job
  inside another, and blank, wide and right-to-left names. One had the most paint that the limits allow.
- A job and a grid that came five minutes late through pipes, and a run that was suspended for 70 s.
  A socket, a terminal, closed and non-blocking streams, odd file names, and a plan appended to its grid.
- 4.5 billion cells of one color in one section. A billion cells with 300,000 holes, a jagged skyline
  of 60,000 corners, or one outline 20,000 times. A recipe of 100,000 stock paints. Each took under 5 s.
- The slips that README.md says go unnoticed, and a save that began before the run.

### Bugs, now fixed
No bug was found in the counts or the order. The last review's bug was still open. This one is small
and rare, and is what's left of the first review's second.
1. **A name can still differ from another only by a blank character.** In the example, rename "sky"
   to `"sun\u2800"`, which ends with the blank Braille pattern. NOTES.md says that names which differ
   only in spacing or invisible characters are the same, so it should be refused, as `"sun\u3164"` is.
   It exited with 0, and day 1 listed two mixes that both read "sun", one of white and blue and one
   of yellow and red. The name `"\u2800"` alone is accepted too, and its mix has no name to read.

### For the owner to decide
The owner has since decided these: the first and fourth get a warning, and the rest stay, as README.md
says. This is what the review found.
- **A grid that's fine enough for no warning can still order too little.** Give the example ten
  windows of 0.8 by 1.3 m in place of its own, with their left edges at 0.6, 2.1, 3.6, 5.1 and 6.6 m
  and their sills at 0.35 and 2.35 m. They cover 10.4 m², but its cells of 0.25 m make that 15. It
  orders one can of white, of 3,785 ml. The same design in cells of 0.05 m mixes 4,244 ml and orders
  two. The coarse warning advises just this size of cell. It could compare the windows' cells with
  their outlines' area as well.
- **Hebrew or Arabic names scramble the figures,** in a viewer that lays out right-to-left text. With
  Hebrew names, FriBidi shows the example's first purchase as `6,086  5,532  3,785  2  NAME` under
  the usual headings, so the cans aren't under "Cans". A pour shows as `639 ml 71 + NAME ml NAME`.
  The plan's bytes are right. Ending a name with a left-to-right mark, the usual cure, is refused.
- **A save that's already under way isn't caught,** even with a named file, if it's one long write
  in place. With the last review's grids, start `dd if=sun.pgm of=grid.pgm bs=300M conv=notrunc`, and
  run `mural` once the file's time has changed. Five runs of five exited with 0 and ordered 2, 2, 2
  and 1 cans, which suits neither design. The size and time stay the same during the run, so it's
  the gap that README.md names, but nobody has to put the time back.
- **A window whose corners are pasted twice in one outline is painted,** with no warning. Doing that
  to the example's door gives 31 m² to paint in place of 29. So does an outline that's only a line.
  A bow tie with a corner at its middle gives 30. These follow NOTES.md, but an outline that has no
  cells could get a warning.
- **A design that's upside down gets no warning,** and nor do windows that are measured from the top,
  as an image editor does. The plan is then for the wrong places. On a wall of 8 by 7.7 m, a grid of
  77 by 80 in place of 80 by 77 gets none either. README.md names the two slips in the design, and
  there seems to be no way to catch them.
