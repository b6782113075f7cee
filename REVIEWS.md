# Reviews

## 2027-01-07
### What was tried
- 1,700 random jobs, each with a binary and a text grid, from a file and from a pipe. Every line of
  each plan matched a model in exact fractions that was written from README.md and NOTES.md.
- 400 damaged grids that were large enough to share among cores. A file and a pipe always gave the
  same answer, and none panicked.
- About 90 odd jobs and headers: repeated fields, numbers at and past each limit, odd names, comments
  in the header, and files that were doubled or cut short.
- Links, standard input that was partly read, a stalled pipe, closed and full outputs, the plan piped
  back in, and 1 to 64 cores.
- A grid that was renamed over, rewritten, grown or cut short during a run.
- A billion cells with 12,000 round windows, with one outline of 100,000 corners, and with 200,000
  sections. Each took under a second.
- What README.md calls proved, against the claims. Printing the order's figures beside the wrong
  stock paints passes every proof, so README.md now says that all printing is only tested.

### Bugs, both now fixed
1. **A grid that's saved again during a run gives a plan for part of each design.** `old.pgm` and
   `new.pgm` are 20,000 by 18,000 cells, all of one color and all of another. Start a run on
   `old.pgm`, suspend it, run `cp new.pgm old.pgm` and resume it. It should plan one of the designs,
   or refuse. It exited with 0, and ordered 24 cans of one stock paint and 4 of the other, where the
   designs take 27 and 0, or 0 and 27. A write in place did the same with no suspending.
2. **Two colors or stock paints can have names that print the same.** Name two colors `"sea"` and
   `"sea "`, or `"caf\u00e9"` and `"cafe\u0301"`. NOTES.md says that a repeated name is refused. The
   plan listed two recipes and two places under what reads as one name, so nobody could tell which
   mix goes where. A name that prints as nothing, such as `"\u00ad"`, was accepted too.

### For the owner to decide
The owner has since decided these: the first and third get a warning, the second is refused, and the
rest stay. This is what the review found, when the first four gave no warning.
- **A coarse grid can order too little.** A cell's center decides all of it. On the example's wall
  with a grid of 2 by 1, a vent of 0.04 m² over a center took 16 m² out of the order. Without the
  vent, the example's 3 m² of windows were painted, and a section of 4 m² was given 16. The
  alternatives are to refuse cells over some size, or to warn when the windows' cells are far from
  their outlines' area.
- **Corners in the wrong order make half a window.** The example's door as
  `[[1, 0], [2, 0], [1, 2], [2, 2]]` is a bow tie, so 1 m² of it is painted. An outline that crosses
  itself could be refused instead.
- **A grid of any shape is stretched over the wall,** even one that was saved on its side. A grid
  whose cells are far from square could be refused instead.
- **A text grid that's cut inside its last number is accepted.** `12 128` cut to `12 1` gives the
  last cell the color 1. Asking for a space or a newline at the end would catch that, but would
  refuse a grid that was typed without one.
- **The header's maximum is ignored.** So if an editor rescales the values, the grid is refused only
  if that makes a value that no color has.
- **Two rare kinds of PGM are refused:** a binary one with a comment straight after its maximum, as
  in `255#`, and one that uses a vertical tab as a space. The reason blames the nearest number.
- **Names that only look alike are accepted,** such as one with a Latin "a" and one with a Cyrillic
  one. So are "Sea" and "sea", since a palette may use both.
