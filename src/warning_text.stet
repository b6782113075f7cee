// Puts the warnings into words. warnings.stet decides which are given.
import ./numbers { Area, meters }
import ./survey { Survey }
import ./warnings { Warning }

pub fn describe(warning: Warning, survey: Survey) -> Text {
  match warning {
    :coarse(columns, rows) => "the grid is coarse, so the areas around windows may be wrong; use at least {columns} x {rows} cells"
    :stretched => {
      cells = "{survey.across.cells} x {survey.up.cells}"
      wall = "{meters(survey.across.length)} x {meters(survey.up.length)}"
      "the design is stretched, from {cells} cells to {wall} m; is it on its side?"
    }
    :short_order(doubled_area) => {
      (left_out, windows) = (Area.left_out(survey), Area.share_of(doubled_area, 1, 2))
      "the grid leaves out {left_out} m² for windows of {windows} m², so the order may be short; use a finer grid"
    }
    :no_cell(outline) =>
      "\"windows[{outline}]\" leaves out no cell; check its corners, or use a finer grid"
  }
}
