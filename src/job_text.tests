// Writes jobs as JSON, for the tests that go through the job's file.
import json
import ./job_file { Meters }
import ./windows { Point }

pub const example: Str = embed "../example/job.json"

// The example's two outlines.
pub const example_door = "[[1, 0], [2, 0], [2, 2], [1, 2]]"
pub const example_gable = "[[3.5, 2.25], [4.5, 2.25], [4.5, 3], [4, 3.5], [3.5, 3]]"

// Adds a field at the end of a job. The rest keeps its text, since some refusals give a line
// number.
pub fn with_field(source: Str, name: Str, value: Str) -> Text {
  "{source.trim_end().trim_suffix("}").trim_end()},\n  \"{name}\": {value}\n}\n"
}

// `outlines` is the inside of the list that takes the place of the example's.
pub fn example_with_windows(outlines: Str) -> Text {
  var tree = json.parse(example).tree()
  expect tree.remove("windows") is not none
  with_field(tree.json(), "windows", "[{outlines}]")
}

// Returns the inside of a job's list of outlines.
pub fn outlines_text(outlines: [List<Point>]) -> Text {
  listed = outlines.map(corners => {
    "[{corners.map(at => "[{Meters.units(at.x)}, {Meters.units(at.y)}]").join(", ")}]"
  })

  listed.join(", ")
}

pub type Number = Decimal(3)

// A job as its file has it, so its lengths are in meters and its cans in liters. By default, a day
// paints one section of 1 m², which takes 200 ml. The colors and the optional fields are JSON.
pub data JobText {
  width: Number,
  height: Number,
  roughness_percent: Int = 0,
  bay_width: Number = 1,
  lift_height: Number = 1,
  sections_per_day: Int = 1,
  square_meters_per_liter: Number = 10,
  coats: Int = 2,
  reserve_percent: Int = 10,
  stocks: List<(Str, Number)> = [("white", 1), ("blue", 0.5)],
  colors: List<Text> = [sky(0)],
  windows: Text? = none,
  mixing: Text? = none,
  calendar: Text? = none,
}

pub fn JobText.json(self) -> Text {
  stocks = @stocks.map(((name, can)) => "\{ \"name\": \"{name}\", \"can_liters\": {short(can)} }")
  var source = """
    \{
      "wall": \{
        "width": {short(@width)},
        "height": {short(@height)},
        "roughness_percent": {@roughness_percent}
      },
      "scaffold": \{
        "bay_width": {short(@bay_width)},
        "lift_height": {short(@lift_height)},
        "sections_per_day": {@sections_per_day}
      },
      "paint": \{
        "square_meters_per_liter": {short(@square_meters_per_liter)},
        "coats": {@coats},
        "reserve_percent": {@reserve_percent}
      },
      "stocks": [{stocks.join(", ")}],
      "colors": [{@colors.join(", ")}]
    }
    """
  if @windows is some(windows) { source = with_field(source, "windows", windows) }
  if @mixing is some(mixing) { source = with_field(source, "mixing", mixing) }
  if @calendar is some(calendar) { source = with_field(source, "calendar", calendar) }
  source
}

fn short(number: Number) -> Text { number.text().without_trailing_zeros() }

pub fn color(value: u8, name: Str, recipe: Str, coats: Int? = none) -> Text {
  own_coats = if coats is some(count) { ", \"coats\": {count}" } else { "" }
  "\{ \"value\": {value}, \"name\": \"{name}\", \"recipe\": {recipe}{own_coats} }"
}

pub fn sky(value: u8) -> Text { color(value, "sky", `{ "white": 4, "blue": 1 }`) }
pub fn sea(value: u8) -> Text { color(value, "sea", `{ "blue": 60, "white": 40 }`) }
pub fn cloud(value: u8) -> Text { color(value, "cloud", `{ "white": 1 }`) }
