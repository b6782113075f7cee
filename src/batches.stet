// Works out the sizes that a color's batches can have, in milliliters.
import ./job { Mixing, Recipe }

// The rule for a batch's size: each part of the recipe is a whole number of steps, and the batch is
// neither under the smallest size nor too large for the bucket.
pub spec fn is_allowed(mixing: Mixing, recipe: Recipe, size: Int) -> Bool {
  size % (mixing.step_ml * all_parts(recipe)) == 0
    and size >= mixing.smallest_ml
    and not (mixing.bucket_ml is some(bucket) and size > bucket)
}

pub spec fn all_parts(recipe: Recipe) -> Int {
  claim result >= 1

  recipe.sum(ingredient => ingredient.parts)
}

// A batch's size is a multiple of `step`, from `least` up to `largest`, if there's a bucket.
pub type Sizes { step: Size, pub readonly least: Size, largest: Size? }
  claim @step > 0 and @least > 0 and @least % @step == 0
  claim if @largest is some(largest) { largest % @step == 0 }

pub spec fn Sizes.has(self, size: Int) -> Bool {
  size % @step == 0 and size >= @least and not (@largest is some(largest) and size > largest)
}

// A recipe is in its lowest terms, so its pours are whole steps just when each part is.
pub fn Sizes.new(mixing: Mixing, recipe: Recipe) -> Sizes {
  claim every size: Int { result.has(size) == is_allowed(mixing, recipe, size) }

  step = mixing.step_ml * recipe.sum(ingredient => ingredient.parts)
  Sizes {
    step,
    least: mixing.smallest_ml.round_up(step),
    largest: mixing.bucket_ml.map(bucket => bucket - bucket % step),
  }
}

pub fn Sizes.is_empty(self) -> Bool {
  claim if result {
    every size: Int { not @has(size) }
  } else {
    @has(@least)
  }

  @largest is some(largest) and largest < @least
}

pub fn Sizes.can_hold(self, batches: Size, amount: Size) -> Bool {
  require batches > 0
  claim result or every size: Int {
    if @has(size) { batches * size < amount }
  }

  if @largest is some(largest) { amount <= i128(batches) * largest } else { true }
}

// Returns the fewest batches that can hold the amount.
pub fn Sizes.fewest_for(self, amount: Size) -> Size {
  require amount > 0, not @is_empty()
  claim result > 0 and @can_hold(result, amount)
  claim every size: Int {
    if @has(size) { (result - 1) * size < amount }
  }

  if @largest is some(largest) { amount.ceil_div(largest) } else { 1 }
}

// Returns the least size at which so many batches hold the amount.
pub fn Sizes.least_for(self, batches: Size, amount: Size) -> Size {
  require batches > 0, not @is_empty(), @can_hold(batches, amount)
  claim @has(result) and batches * result >= amount
  claim every size: Int {
    if @has(size) and size < result { batches * size < amount }
  }

  max(amount.ceil_div(batches).round_up(@step), @least)
}
