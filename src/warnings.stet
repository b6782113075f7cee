// Decides what's doubtful about how a grid fits its wall. None of it changes the plan.
import ./axis { Axis }
import ./job { Job }
import ./survey { Survey }

// The most that a cell can measure each way, in millimeters, and still follow a window well enough.
const largest_cell = 250

// `coarse` has the fewest columns and rows that would do.
pub type Warning = coarse(columns: Int, rows: Int)

// Whether that many cells along the axis would each be at most a quarter of a meter.
spec fn are_fine(axis: Axis, cells: Int) -> Bool { 4 * axis.length <= 1000 * cells }

spec fn are_fewest(axis: Axis, cells: Int) -> Bool {
  are_fine(axis, cells) and not are_fine(axis, cells - 1)
}

// Lists the warnings in the order that they're printed.
pub fn find(job: Job, survey: Survey) -> List<Warning> {
  claim result.count(warning => warning is :coarse(_, _)) == Int(
    job.outlines.size > 0
      and not (are_fine(survey.across, survey.across.cells)
        and are_fine(survey.up, survey.up.cells))
  )

  // Following the advice ends the warning, and no smaller grid would.
  claim every warning in result {
    if warning is :coarse(columns, rows) {
      are_fewest(survey.across, columns) and are_fewest(survey.up, rows)
    }
  }

  (across, up) = (survey.across, survey.up)
  var warnings = List<Warning>()
  (columns, rows) = (across.length.ceil_div(largest_cell), up.length.ceil_div(largest_cell))
  if not job.outlines.is_empty() and (across.cells < columns or up.cells < rows) {
    warnings.push(:coarse(columns, rows))
  }

  warnings
}
