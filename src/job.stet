// A job, which is all that the artist supplies but the grid. Its lengths are in millimeters and its
// volumes in milliliters. job_file.stet reads one.
import json { Json }
import ./axis { Length }
import ./calendar { Calendar }
import ./crossing { is_crossed }
import ./windows { Point }

// These ranges are far beyond any real mural. They keep the arithmetic exact.
pub type Percent = Int where 0 <= it <= 1000
pub type Coats = Int where 1 <= it <= 100
pub type Parts = Int where 1 <= it <= 10_000
pub type CanSize = Int where 1 <= it <= 10_000_000
pub type BatchSize = Int where 1 <= it <= 1_000_000
pub type Coverage = Decimal(2) where 0.01 <= it <= 1000

pub data Job {
  width: Length,
  height: Length,
  roughness_percent: Percent,
  bay_width: Length,
  lift_height: Length,
  sections_per_day: Int where it >= 1,
  square_meters_per_liter: Coverage,
  reserve_percent: Percent,
  outlines: List<List<Point>>,
  stocks: List<Stock>,
  colors: List<Color>,
  mixing: Mixing?,
  calendar: Calendar?,
}

// How the crew measures its batches, and how long they keep.
pub data Mixing {
  step_ml: Int where 1 <= it <= 1000 = 1,
  smallest_ml: BatchSize = 1,
  bucket_ml: BatchSize? = none,
  keeps_days: Int where 0 <= it <= 365 = 0,
}

// The file has `mixing` in just this shape, so job_file.stet has no entry of its own for it.
Mixing is Json { null_is_none = false }

// The defaults give a job without `mixing` one batch of each color for each day.
pub fn Job.mixing_settings(self) -> Mixing {
  claim if @mixing is some(given) { result == given }

  @mixing else Mixing {}
}

// Otherwise a cell would be counted for two colors.
pub spec fn Job.has_distinct_values(self) -> Bool { are_distinct(@colors) }

pub spec fn are_distinct(colors: [Color]) -> Bool {
  every j, color in colors {
    every i in 0..j { colors[i].value != color.value }
  }
}

pub spec fn Job.has_crossed_outline(self) -> Bool {
  any corners in @outlines { is_crossed(corners) }
}

pub data Stock { name: Text, can_milliliters: CanSize }

// `value` is what stands for the color in the grid.
pub data Color { value: u8, name: Text, coats: Coats, recipe: Recipe }

pub type Recipe = List<Ingredient> where it.size > 0

// `stock` is a position in the job's stocks.
pub data Ingredient { stock: Size, parts: Parts }
