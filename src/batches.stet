// Works out the sizes that a color's batches can have, in milliliters.
import ./job { Mixing, Recipe }

// A batch's size is a multiple of `step`, and at least `least`.
pub data Sizes { step: Size, least: Size }

// A recipe is in its lowest terms, so its pours are whole steps just when each part is.
pub fn Sizes.new(mixing: Mixing, recipe: Recipe) -> Sizes {
  step = mixing.step_ml * recipe.sum(ingredient => ingredient.parts)
  Sizes { step, least: mixing.smallest_ml.round_up(step) }
}

// Returns the least size that holds the amount.
pub fn Sizes.least_for(self, amount: Size) -> Size { max(amount.round_up(@step), @least) }
