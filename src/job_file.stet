// Reads the job's file, which README.md describes, and refuses its mistakes. Lengths and volumes
// are written in meters and liters.
import json { Json }
import time { Date }
import ./batches { Sizes, is_allowed }
import ./calendar { Calendar, Weekday }
import ./crossing { crosses_itself, is_crossed }
import ./job {
  Coats, Color, Coverage, Ingredient, Job, Mixing, Parts, Percent, Recipe, Stock, are_distinct,
}
import ./names { Name, as_read }
import ./windows { Point }

// A mistake in the file. Only `parse` fails with it.
pub data InvalidJob { reason: Text }

pub type Meters = Decimal(3)
type Liters = Decimal(3)
type Outline = List<(Meters, Meters)> where it.size >= 3, "needs at least 3 corners"
type WallSide = Meters where 0.001 <= it <= 10_000
type ScaffoldSide = Meters where 0.1 <= it <= 10_000
type JobDate = Date where it.year >= 2000, "must be from 2000-01-01 to 9999-12-31"
type Weekdays = List<Weekday> where it.size > 0, "needs at least one weekday"

data JobFile is Json {
  wall: WallEntry,
  scaffold: ScaffoldEntry,
  paint: PaintEntry,
  windows: List<Outline> = [],
  stocks: List<StockEntry>,
  colors: List<ColorEntry>,
  mixing: Mixing?,
  calendar: CalendarEntry?,
}

data WallEntry { width: WallSide, height: WallSide, roughness_percent: Percent }

data ScaffoldEntry {
  bay_width: ScaffoldSide,
  lift_height: ScaffoldSide,
  sections_per_day: Int where it >= 1,
}

data PaintEntry { square_meters_per_liter: Coverage, coats: Coats, reserve_percent: Percent }
data StockEntry { name: Name, can_liters: Liters where 0.001 <= it <= 10_000 }
data ColorEntry { value: u8, name: Name, recipe: Map<Text, Parts>, coats: Coats? }
data CalendarEntry { start: JobDate, weekdays: Weekdays = Weekday.all, closed: List<JobDate> = [] }

pub fn parse(source: [u8]) -> Job {
  claim if succeeds { result.has_distinct_values() }
  claim if succeeds { not result.has_crossed_outline() }
  claim if succeeds and result.mixing is some(mixing) { can_mix(mixing, result.colors) }

  file = json.decode_strict<JobFile>(source) catch e { fail InvalidJob { reason: "{e}" } }
  job = Job {
    width: file.wall.width.units,
    height: file.wall.height.units,
    roughness_percent: file.wall.roughness_percent,
    bay_width: file.scaffold.bay_width.units,
    lift_height: file.scaffold.lift_height.units,
    sections_per_day: file.scaffold.sections_per_day,
    square_meters_per_liter: file.paint.square_meters_per_liter,
    reserve_percent: file.paint.reserve_percent,
    outlines: file.windows.map(outline => corners_on(file.wall, outline)),
    stocks: stocks_of(file),
    colors: colors_of(file),
    mixing: file.mixing,
    calendar: file.calendar.map(entry => Calendar {
      start: entry.start,
      weekdays: Set.of(entry.weekdays),
      closed: Set.of(entry.closed),
    }),
  }

  if job.mixing is some(mixing) { refuse_unmixable(mixing, job.colors) }
  refuse_crossed(job.outlines)
  job
}

// Whether each color has some size of batch.
spec fn can_mix(mixing: Mixing, colors: [Color]) -> Bool {
  every color in colors {
    any size: Int { is_allowed(mixing, color.recipe, size) }
  }
}

fn refuse_unmixable(mixing: Mixing, colors: [Color]) {
  claim succeeds == can_mix(mixing, colors)

  for color in colors {
    sizes = Sizes(mixing, color.recipe)
    if sizes.is_empty() {
      least = sizes.least.with_commas()
      fail InvalidJob {
        reason: "the least batch of \"{color.name}\" is {least} ml, which doesn't fit the bucket",
      }
    }
  }
}

fn refuse_crossed(outlines: [List<Point>]) {
  claim fails == any corners in outlines { is_crossed(corners) }

  for i, corners in outlines {
    if crosses_itself(corners) {
      fail InvalidJob {
        reason: "\"windows[{i}]\": the outline crosses itself; list its corners in order",
      }
    }
  }
}

fn corners_on(wall: WallEntry, outline: Outline) -> List<Point> {
  outline.map(((x, y)) => {
    if not (0 <= x <= wall.width and 0 <= y <= wall.height) {
      fail InvalidJob { reason: "a window's corner at [{x}, {y}] is off the wall" }
    }

    Point { x: x.units, y: y.units }
  })
}

fn stocks_of(file: JobFile) -> List<Stock> {
  var stocks = List<Stock>(), stock_names = Set<Text>()
  for entry in file.stocks {
    if not stock_names.add(as_read(entry.name)) {
      fail InvalidJob { reason: "two stock paints are named \"{entry.name}\"" }
    }

    stocks.push(Stock { name: entry.name, can_milliliters: entry.can_liters.units })
  }

  stocks
}

fn colors_of(file: JobFile) -> List<Color> {
  claim if succeeds { are_distinct(result) }

  var stock_positions = Map<Text, Size>()
  for position, stock in file.stocks { stock_positions[stock.name] = position }

  var colors = List<Color>(), color_names = Set<Text>()
  for entry in file.colors {
    if colors.any(color => color.value == entry.value) {
      fail InvalidJob { reason: "two colors have the value {entry.value}" }
    }

    if not color_names.add(as_read(entry.name)) {
      fail InvalidJob { reason: "two colors are named \"{entry.name}\"" }
    }

    coats = entry.coats else file.paint.coats
    recipe = recipe_of(entry, stock_positions)
    colors.push(Color { value: entry.value, name: entry.name, coats, recipe })
  }

  colors
}

// Puts the recipe in its lowest terms, since a batch is a whole number of milliliters per part.
fn recipe_of(color: ColorEntry, stock_positions: Map<Text, Size>) -> Recipe {
  spec entries = color.recipe.entry_list()
  claim if succeeds {
    result.size == entries.size and every i, entry in entries {
      stock_positions.get(entry.key) == result[i].stock
        and result[i].parts * entries[0].value == result[0].parts * entry.value
    }
  }

  if color.recipe.is_empty() {
    fail InvalidJob { reason: "\"{color.name}\" has an empty recipe" }
  }

  var divisor = 0
  for _, parts in color.recipe { divisor = divisor.gcd(parts) }

  color.recipe.map((name, parts) => {
    stock = stock_positions.get(name) else fail InvalidJob {
      reason: "the recipe for \"{color.name}\" has \"{name}\", which isn't a stock paint",
    }

    Ingredient { stock, parts: parts / divisor }
  })
}
