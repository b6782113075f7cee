// Writes jobs as JSON, for the tests that go through the job's file.
import json
import ./job { Meters }
import ./windows { Point }

pub const example: Str = embed "../example/job.json"

// The example's two outlines.
pub const example_door = "[[1, 0], [2, 0], [2, 2], [1, 2]]"
pub const example_gable = "[[3.5, 2.25], [4.5, 2.25], [4.5, 3], [4, 3.5], [3.5, 3]]"

// Adds a field at the end of a job. The rest keeps its text, since some refusals give a line
// number.
pub fn with_field(source: Str, name: Str, value: Str) -> Text {
  "{source.trim_end().trim_suffix("}").trim_end()},\n  \"{name}\": {value}\n}\n"
}

// `outlines` is the inside of the list that takes the place of the example's.
pub fn example_with_windows(outlines: Str) -> Text {
  var tree = json.parse(example).tree()
  expect tree.remove("windows") is not none
  with_field(tree.json(), "windows", "[{outlines}]")
}

// Returns the inside of a job's list of outlines.
pub fn outlines_text(outlines: [List<Point>]) -> Text {
  listed = outlines.map(corners => {
    "[{corners.map(at => "[{Meters.units(at.x)}, {Meters.units(at.y)}]").join(", ")}]"
  })

  listed.join(", ")
}
