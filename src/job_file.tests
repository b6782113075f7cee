import random
import ./job_text { example, example_door, outlines_text, with_field }
import ./model

fn refusal_of(source: Str) -> Text {
  _ = parse(source) catch e { return e.reason }
  "accepted"
}

// Returns why the example is refused once a piece of it has been replaced.
pub fn refusal(piece: Str, replacement: Str) -> Text {
  expect example.contains(piece)
  refusal_of(example.replace(piece, replacement))
}

test "reads the example" {
  job = parse(example)
  expect (job.width, job.height, job.bay_width, job.lift_height) == (8000, 4000, 3000, 2000)
  expect (job.roughness_percent, job.reserve_percent, job.sections_per_day) == (25, 10, 3)
  expect job.outlines[1][0] == Point { x: 3500, y: 2250 }
  expect job.stocks[0] == Stock { name: "white", can_milliliters: 3785 }
  expect job.colors.map(color => color.coats) == [2, 3, 2, 2]
  expect job.colors[1].recipe
    == [Ingredient { stock: 2, parts: 9 }, Ingredient { stock: 3, parts: 1 }]
}

test "a recipe is put in its lowest terms" {
  job = parse(example.replace(`"white": 4, "blue": 1`, `"white": 60, "blue": 40`))
  expect job.colors[0].recipe.map(ingredient => ingredient.parts) == [3, 2]
}

test "refuses numbers that are out of range" {
  expect refusal(`"width": 8`, `"width": 0`) == `"wall.width": must be 0.001 to 10000`
  expect refusal(`"width": 8`, `"width": 8.0001`)
    == `"wall.width": must have at most 3 digits after the point`
  expect refusal(`"bay_width": 3`, `"bay_width": 0.09`)
    == `"scaffold.bay_width": must be 0.1 to 10000`
  expect refusal(`"sections_per_day": 3`, `"sections_per_day": 0`)
    == `"scaffold.sections_per_day": must be at least 1`
  expect refusal(`_liter": 8`, `_liter": 0`)
    == `"paint.square_meters_per_liter": must be 0.01 to 1000`
  expect refusal(`"reserve_percent": 10`, `"reserve_percent": -1`)
    == `"paint.reserve_percent": must be 0 to 1000`
  expect refusal(`3.785`, `0`) == `"stocks[0].can_liters": must be 0.001 to 10000`
  expect refusal(`"white": 4`, `"white": 0`) == `"colors[0].recipe.*, line 16": must be 1 to 10000`
  expect refusal(`"value": 3`, `"value": 256`) == `"colors[3].value": must be 0 to 255`
}

// Returns why the example is refused once it has a `mixing` with these fields.
fn mixing_refusal(fields: Str) -> Text { refusal_of(with_field(example, "mixing", "\{{fields}}")) }

fn too_large(color: Str, milliliters: Str) -> Text {
  "the least batch of \"{color}\" is {milliliters} ml, which doesn't fit the bucket"
}

test "each field of `mixing` is a whole number in its range" {
  (field, least, most) = each(
    ("step_ml", 1, 1000),
    ("smallest_ml", 1, 1_000_000),
    ("bucket_ml", 1, 1_000_000),
    ("keeps_days", 0, 365),
  )
  expect mixing_refusal("\"{field}\": {each(least - 1, most + 1)}")
    == "\"mixing.{field}\": must be {least} to {most}"
  expect mixing_refusal("\"{field}\": {most}") == "accepted"
  expect mixing_refusal("\"{field}\": {least}")
    == if field == "bucket_ml" { too_large("sky", "5") } else { "accepted" }
  expect mixing_refusal("\"{field}\": {each("10.5", `"10"`, "null")}")
    .starts_with("\"mixing.{field}\": ")
}

test "refuses the first color that has no batch that fits the bucket" {
  expect mixing_refusal(`"step_ml": 100, "bucket_ml": 1000`) == "accepted"
  expect mixing_refusal(`"step_ml": 100, "bucket_ml": 999`) == too_large("sun", "1,000")
  expect mixing_refusal(`"step_ml": 100, "bucket_ml": 499`) == too_large("sky", "500")
  expect mixing_refusal(`"smallest_ml": 100, "bucket_ml": 101`) == too_large("hill", "102")
  expect mixing_refusal(`"smallest_ml": 200, "bucket_ml": 100`) == too_large("sky", "200")
}

test "a bucket that's too small is reported before a crossed outline" {
  crossed = example.replace("[2, 2], [1, 2]", "[1, 2], [2, 2]")
  source = with_field(crossed, "mixing", `{ "bucket_ml": 4 }`)
  expect parse(source) fails InvalidJob { reason } and reason == too_large("sky", "5")
}

fn with_calendar(fields: Str) -> Text { with_field(example, "calendar", "\{{fields}}") }

// Returns why the example is refused once it has a `calendar` with these fields.
fn calendar_refusal(fields: Str) -> Text { refusal_of(with_calendar(fields)) }

const start = `"start": "2027-05-01"`

test "a calendar has every weekday and no closed dates, unless it says otherwise" {
  expect parse(with_calendar(start)).calendar == Calendar {
    start: Date { year: 2027, month: 5, day: 1 },
    weekdays: Set.of(Weekday.all),
    closed: Set(),
  }

  expect parse(with_field(example, "calendar", "null")).calendar is none
}

test "a calendar's lists may be in any order, and have repeats" {
  lists = `"weekdays": ["Sun", "Tue", "Sun"], "closed": ["9999-12-31", "2000-01-01", "9999-12-31"]`
  some(calendar) = parse(with_calendar("{start}, {lists}")).calendar else panic("it has a calendar")
  expect calendar.weekdays.keys() == [:sunday, :tuesday]
  expect calendar.closed.map(date => "{date}") == ["9999-12-31", "2000-01-01"]
}

test "refuses a date that isn't real, isn't YYYY-MM-DD or is out of range" {
  not_a_date = "must be a date, such as 2026-01-02"
  (date, reason) = each(
    (`"2027-02-29"`, not_a_date),
    (`"2100-02-29"`, not_a_date),
    (`"2027-04-31"`, not_a_date),
    (`"2027-5-1"`, not_a_date),
    (`" 2027-05-01"`, not_a_date),
    (`"2027-05-01T00:00:00Z"`, not_a_date),
    (`"10000-01-01"`, not_a_date),
    (`"1999-12-31"`, "must be from 2000-01-01 to 9999-12-31"),
    ("20270501", "must be a string"),
    ("null", "is null"),
  )
  expect calendar_refusal("\"start\": {date}") == "\"calendar.start\": {reason}"
  expect calendar_refusal("{start}, \"closed\": [\"2028-02-29\", {date}]")
    == "\"calendar.closed[1]\": {reason}"
}

test "refuses a weekday that isn't spelled just so" {
  misspelled = each("sat", "SAT", "Saturday", "saturday", "Sat ", "")
  expect calendar_refusal("{start}, \"weekdays\": [\"Sun\", \"{misspelled}\"]")
    == `"calendar.weekdays[1]": must be Mon, Tue, Wed, Thu, Fri, Sat or Sun`
}

test "refuses a calendar with no start or no weekdays, or with a null or unknown field" {
  expect calendar_refusal("") == `"calendar.start": is needed`
  expect calendar_refusal(start + `, "weekdays": []`)
    == `"calendar.weekdays": needs at least one weekday`
  expect calendar_refusal(start + `, "weekdays": null`) == `"calendar.weekdays": is null`
  expect calendar_refusal(start + `, "closed": null`) == `"calendar.closed": is null`
  expect calendar_refusal(start + `, "close": []`)
    == `"calendar": line 21: close isn't allowed here. Did you mean closed?`
}

test "refuses a misspelled or missing field" {
  expect refusal(`"windows"`, `"window"`)
    == `line 5: window isn't allowed here. Did you mean windows?`
  expect mixing_refusal(`"step": 10`).ends_with("isn't allowed here. Did you mean step_ml?")
  expect refusal(`, "reserve_percent": 10`, "") == `"paint.reserve_percent": is needed`
}

test "refuses an outline that isn't a polygon on the wall" {
  expect refusal(`, [2, 2], [1, 2]]`, `]`) == `"windows[0]": needs at least 3 corners`
  expect refusal(`[2, 2]`, `[2, 4.001]`) == "a window's corner at [2.000, 4.001] is off the wall"
  expect refusal(`[2, 2]`, `[-1, 2]`) == "a window's corner at [-1.000, 2.000] is off the wall"
  expect refusal(`[2, 2]`, `[8, 4]`) == "accepted"
}

test "a job is refused just when an outline crosses itself, and the first is named" (seed: u32) {
  var rng = random.new(seed)
  outlines = List.filled_by(1 + rng.below(3), _ => model.any_tangled_outline(edit rng, 8000, 4000))
  listed = outlines_text(outlines)
  if outlines.find_where(model.crosses_itself) is some(first) {
    expect refusal(example_door, listed)
      == "\"windows[{first}]\": the outline crosses itself; list its corners in order"
  } else {
    expect parse(example.replace(example_door, listed)).outlines[..outlines.size] == outlines
  }
}

test "a corner off the wall is reported first, then a stock paint's name, and then a color's" {
  two_skies = example.replace(`"cloud"`, `"sky"`)
  two_blues = two_skies.replace(`"name": "red"`, `"name": "blue"`)
  expect refusal_of(two_blues) == `two stock paints are named "blue"`
  expect refusal_of(two_blues.replace("[2, 2]", "[2, 5]"))
    == "a window's corner at [2.000, 5.000] is off the wall"
}

test "refuses names and recipes that would make the plan unclear" {
  expect refusal(`"name": "red"`, `"name": "blue"`) == `two stock paints are named "blue"`
  expect refusal(`"cloud"`, `"sky"`) == `two colors are named "sky"`
  expect refusal(`"value": 3`, `"value": 1`) == "two colors have the value 1"
  expect refusal(`"cloud"`, each(`" "`, `"a\nb"`, `"a\u001bb"`))
    == `"colors[3].name": can't be blank or have control characters`
  expect refusal(`{ "white": 1 }`, `{}`) == `"cloud" has an empty recipe`
  expect refusal(`{ "white": 1 }`, `{ "white": 1, "white": 2 }`)
    == `"colors[3].recipe.*, line 19": appears twice`
  expect refusal(`"red": 1`, `"rose": 1`)
    == `the recipe for "sun" has "rose", which isn't a stock paint`
}
