// Decides what's doubtful about how a grid fits its wall. None of it changes the plan.
//
// After `find`, each warning has a section with its rule, and a function that's proved to follow
// it. warning_text.stet has their wording.
import ./axis { Axis }
import ./job { Job }
import ./survey { Survey }
import ./windows { Point, has_a_center, leaves_out_a_cell }

// `coarse` has the fewest columns and rows that would do. `short_order` has twice the outlines'
// area, which is a whole number of square millimeters. `no_cell` has a position in the outlines.
pub type Warning =
  | coarse(columns: Int, rows: Int)
  | stretched
  | short_order(doubled_area: Size)
  | no_cell(outline: Size)

// Where it comes among the warnings.
spec fn Warning.rank(self) -> Int {
  match self {
    :coarse(_, _) => 1
    :stretched => 2
    :short_order(_) => 3
    :no_cell(_) => 4
  }
}

// Lists the warnings in the order that they're printed.
pub fn find(job: Job, survey: Survey) -> List<Warning> {
  // It has each warning that's due, and no other.
  claim every warning: Warning {
    result.has(warning)
      == (coarse_warning(job, survey) == warning
        or stretched_warning(survey) == warning
        or short_order_warning(job, survey) == warning
        or no_cell_warning(job, survey) == warning)
  }

  // They're in order, so none is there twice.
  claim every i in 1..result.size { result[i - 1].rank() < result[i].rank() }

  var warnings = List<Warning>()
  if coarse_warning(job, survey) is some(warning) { warnings.push(warning) }
  if stretched_warning(survey) is some(warning) { warnings.push(warning) }
  if short_order_warning(job, survey) is some(warning) { warnings.push(warning) }
  if no_cell_warning(job, survey) is some(warning) { warnings.push(warning) }
  warnings
}

// A grid that's too coarse for its windows.

// Whether that many cells along the axis would each be at most a quarter of a meter.
spec fn are_fine(axis: Axis, cells: Int) -> Bool { 4 * axis.length <= 1000 * cells }

spec fn are_fewest(axis: Axis, cells: Int) -> Bool {
  are_fine(axis, cells) and not are_fine(axis, cells - 1)
}

// The most that a cell can measure each way, in millimeters, and still follow a window well enough.
const largest_cell = 250

fn coarse_warning(job: Job, survey: Survey) -> Warning? {
  claim (result is none)
    == (job.outlines.size == 0
      or (are_fine(survey.across, survey.across.cells) and are_fine(survey.up, survey.up.cells)))

  // Following the advice gives a grid that isn't coarse, and no smaller one would do.
  claim if result is some(warning) {
    warning is :coarse(columns, rows)
      and are_fewest(survey.across, columns)
      and are_fewest(survey.up, rows)
  }

  (across, up) = (survey.across, survey.up)
  (columns, rows) = (across.length.ceil_div(largest_cell), up.length.ceil_div(largest_cell))
  is_coarse = not job.outlines.is_empty() and (across.cells < columns or up.cells < rows)
  if is_coarse { :coarse(columns, rows) } else { none }
}

// A design that's stretched.

// Whether a cell's side along one axis is more than 1.1 times its side along the other.
spec fn is_longer(axis: Axis, other: Axis) -> Bool {
  10 * axis.length * other.cells > 11 * other.length * axis.cells
}

fn stretched_warning(survey: Survey) -> Warning? {
  claim (result is not none)
    == (is_longer(survey.across, survey.up) or is_longer(survey.up, survey.across))
  claim if result is some(warning) { warning is :stretched }

  // A cell's sides, both multiplied by the number of cells to make them whole.
  (width, height) = (survey.across.length * survey.up.cells, survey.up.length * survey.across.cells)
  if 10 * max(width, height) > 11 * min(width, height) { :stretched } else { none }
}

// An order that may be short.

// Twice the outlines' area, adding up each one's by the shoelace formula without its sign.
spec fn shoelace_total(outlines: [List<Point>]) -> Int {
  outlines.sum(corners => range_list(0, corners.size).sum(i => lace(corners, i)).abs())
}

spec fn lace(corners: [Point], i: Int) -> Int {
  a = corners.get(i) else return 0
  b = corners[(i + 1) % corners.size]
  a.x * b.y - b.x * a.y
}

// Whether the plan's "Windows" exceeds the outlines' area by more than 1% of its "To paint". Each
// area is multiplied by twice the number of cells, to make it whole.
spec fn leaves_out_too_much(survey: Survey, doubled_area: Int) -> Bool {
  opaque

  cells = survey.across.cells * survey.up.cells
  wall = survey.across.length * survey.up.length
  painted = survey.sections.sum(section => section.patches.sum(patch => patch.tally.cells))
  (to_paint, left_out) = (2 * wall * painted, 2 * wall * (cells - painted))
  100 * (left_out - cells * doubled_area) > to_paint
}

fn short_order_warning(job: Job, survey: Survey) -> Warning? {
  claim (result is not none) == leaves_out_too_much(survey, shoelace_total(job.outlines))
  claim if result is some(warning) {
    warning is :short_order(area) and area == shoelace_total(job.outlines)
  }

  doubled_area = doubled_area_of(job.outlines)
  if may_be_short(survey, doubled_area) { :short_order(Size(doubled_area)) } else { none }
}

fn may_be_short(survey: Survey, doubled_area: i128) -> Bool {
  claim result == leaves_out_too_much(survey, doubled_area)

  // That's when the wall less its outlines is more than 1.01 times what's painted.
  doubled_wall = i128(2 * survey.across.length * survey.up.length)
  100 * (doubled_wall - doubled_area) * survey.all_cells()
    > 101 * doubled_wall * survey.painted_cells()
}

// Outlines may overlap, so this can be many times the wall's.
fn doubled_area_of(outlines: [List<Point>]) -> i128 {
  claim result == shoelace_total(outlines)

  var total: i128 = 0
  for corners in outlines {
    var signed: i128 = 0
    for i, corner in corners {
      next = corners[(i + 1) % corners.size]
      signed += corner.x * next.y - next.x * corner.y
    }

    total += max(signed, -signed)
  }

  total
}

// An outline that leaves out no cell. Its rule is `has_a_center`, with the others on windows.

fn no_cell_warning(job: Job, survey: Survey) -> Warning? {
  // No window is painted over altogether without a warning, which names the first.
  claim (result is none)
    == every corners in job.outlines { has_a_center(corners, survey.across, survey.up) }
  claim if result is some(warning) {
    warning is :no_cell(named) and named < job.outlines.size and every i in 0..=named {
      has_a_center(job.outlines[i], survey.across, survey.up) == (i < named)
    }
  }

  (across, up) = (survey.across, survey.up)
  first = try job.outlines.find_where(corners => not leaves_out_a_cell(corners, across, up))
  :no_cell(first)
}
