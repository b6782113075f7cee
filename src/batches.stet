// Works out the sizes that a color's batches can have, in milliliters.
import ./job { Mixing, Recipe }

// A batch's size is a multiple of `step`, from `least` up to `largest`, if there's a bucket.
pub data Sizes { step: Size, least: Size, largest: Size? }

// A recipe is in its lowest terms, so its pours are whole steps just when each part is.
pub fn Sizes.new(mixing: Mixing, recipe: Recipe) -> Sizes {
  step = mixing.step_ml * recipe.sum(ingredient => ingredient.parts)
  Sizes {
    step,
    least: mixing.smallest_ml.round_up(step),
    largest: mixing.bucket_ml.map(bucket => bucket - bucket % step),
  }
}

pub fn Sizes.is_empty(self) -> Bool { @largest is some(largest) and largest < @least }

pub fn Sizes.can_hold(self, batches: Size, amount: Size) -> Bool {
  require batches > 0

  if @largest is some(largest) { amount <= batches * largest } else { true }
}

// Returns the fewest batches that can hold the amount.
pub fn Sizes.fewest_for(self, amount: Size) -> Size {
  require amount > 0, not @is_empty()

  if @largest is some(largest) { amount.ceil_div(largest) } else { 1 }
}

// Returns the least size at which so many batches hold the amount.
pub fn Sizes.least_for(self, batches: Size, amount: Size) -> Size {
  max(amount.ceil_div(batches).round_up(@step), @least)
}
