// Shares the sections out among days, and works out what to mix, keep and throw out on each.
import ./batches { Sizes }
import ./job { Color, Job, Recipe }
import ./survey { Section, Survey, cells_in }

// `stock` is a position in the job's stocks.
pub data Pour { stock: Size, milliliters: Size }

// One day's supply of a color, for `cells` of the grid. `color` is a position in the job's colors.
// `pours` are for one of the batches, if there are any. `need`, `kept` and `left` are in
// milliliters.
pub data Supply {
  color: Size,
  cells: Size,
  need: Size,
  kept: Size,  // what's there in the morning
  batches: Size,
  pours: List<Pour>,
  left: Size,  // what's there after painting
}

// Returns the milliliters in one of the batches.
pub fn Supply.batch_size(self) -> Int { @pours.sum(pour => pour.milliliters) }

pub data Leftover { color: Size, milliliters: Size }

// Both lists are in the job's order of colors.
pub data Day { sections: [Section], supplies: List<Supply>, thrown_out: List<Leftover> }

// What's left of a color, and the position of the day on whose night it's thrown out. More is only
// mixed on a day that uses all of this up, so it's always of one age.
data Kept { milliliters: Size = 0, last_day: Size = 0 }

// For today and each later day that today's paint would be good for, the cells of each color.
type Outlook = Deque<List<Size>>

// Whether this much of a color is enough for these cells, with all of its coats and the wall's
// roughness. Each side is 100 times an area in square millimeters, times the grid's cell count.
spec fn covers(job: Job, survey: Survey, color: Color, cells: Int, milliliters: Int) -> Bool {
  square_millimeters_per_milliliter = 10 * job.square_meters_per_liter.units
  milliliters * square_millimeters_per_milliliter * 100 * survey.across.cells * survey.up.cells
    >= cells * job.width * job.height * color.coats * (100 + job.roughness_percent)
}

spec fn volume(supply: Supply) -> Int { supply.pours.sum(pour => pour.milliliters) }

// Whether the batch has its recipe's stock paints, with the same amount of paint for each part.
spec fn follows_recipe(supply: Supply, color: Color) -> Bool {
  supply.pours.size == color.recipe.size and every i, ingredient in color.recipe {
    supply.pours[i].stock == ingredient.stock
      and supply.pours[i].milliliters * color.recipe[0].parts
        == supply.pours[0].milliliters * ingredient.parts
  }
}

// Whether the batch is true to its recipe, and is the least that's enough for its cells: a
// milliliter less for each part wouldn't be.
spec fn is_well_sized(job: Job, survey: Survey, supply: Supply) -> Bool {
  job.colors.get(supply.color) is some(color)
    and supply.batches == 1
    and follows_recipe(supply, color)
    and covers(job, survey, color, supply.cells, volume(supply))
    and not covers(
      job,
      survey,
      color,
      supply.cells,
      volume(supply) - color.recipe.sum(ingredient => ingredient.parts),
    )
}

// Whether the day has one batch of each color that its sections have, and none of any other. Each
// has to be sized for just those sections' cells.
spec fn is_supplied(job: Job, survey: Survey, day: Day) -> Bool {
  (every color in 0..job.colors.size {
    day.supplies.count(supply => supply.color == color) == Int(cells_in(day.sections, color) > 0)
  })
    and every supply in day.supplies {
      supply.cells == cells_in(day.sections, supply.color) and is_well_sized(job, survey, supply)
    }
}

pub fn schedule(job: Job, survey: Survey) -> List<Day> {
  // Each section is painted on one day, and they stay in order.
  claim result.flat_map(day => day.sections) == survey.sections
  claim every day in result { 1 <= day.sections.size <= job.sections_per_day }
  claim every i in 0..result.size - 1 { result[i].sections.size == job.sections_per_day }
  claim if job.mixing is none {
    every day in result { is_supplied(job, survey, day) }
  }

  shifts = share_out(survey.sections, job.sections_per_day)
  keeps_days = job.mixing_rules().keeps_days
  var days = List<Day>(), shelf = List.filled(job.colors.size, Kept {}), outlook: Outlook = Deque()
  for today, sections in shifts {
    while outlook.size <= keeps_days and today + outlook.size < shifts.size {
      outlook.push_back(cells_by_color(shifts[today + outlook.size], job.colors.size))
    }

    days.push(plan_day(job, survey, today, sections, outlook, edit shelf))
    outlook.pop_front()
  }

  days
}

// Returns each day's sections.
fn share_out(sections: [Section], per_day: Int) -> List<[Section]> {
  require per_day >= 1

  var shifts = List<[Section]>(), done: Size = 0
  while done < sections.size {
    shift = sections[done..].first_items(per_day)
    shifts.push(shift)
    done += shift.size
  }

  shifts
}

// Takes the shelf from this morning to the next.
fn plan_day(
  job: Job,
  survey: Survey,
  today: Size,
  sections: [Section],
  outlook: Outlook,
  edit shelf: [Kept],
) -> Day {
  from sections

  var supplies = List<Supply>(), thrown_out = List<Leftover>()
  supplies.reserve(outlook[0].count(cells => cells > 0))
  for position, cells in outlook[0] {
    edit kept = shelf[position]
    if cells > 0 {
      supply = supply_color(job, survey, position, kept.milliliters, outlook)
      kept.milliliters = supply.left
      if supply.batches > 0 { kept.last_day = today + outlook.size - 1 }
      supplies.push(supply)
    }

    if kept.last_day == today and kept.milliliters > 0 {
      thrown_out.push(Leftover { color: position, milliliters: kept.milliliters })
      kept.milliliters = 0
    }
  }

  Day { sections, supplies, thrown_out }
}

fn cells_by_color(sections: [Section], color_count: Size) -> List<Size> {
  claim result.size == color_count
  claim every color, cells in result { cells == cells_in(sections, color) }

  var totals = List.filled(color_count, Size(0))
  for i, section in sections {
    for j, patch in section.patches {
      invariant every color, cells in totals {
        cells
          == cells_in(sections[..i], color)
            + section.patches[..j].sum(done => if done.color == color {
              done.tally.cells
            } else {
              0
            })
      }

      totals[patch.color] += patch.tally.cells
    }
  }

  totals
}

fn supply_color(job: Job, survey: Survey, position: Size, kept: Size, outlook: Outlook) -> Supply {
  color = job.colors[position]
  cells = outlook[0][position]
  need = milliliters_needed(job, survey, color, cells)
  if kept >= need {
    return Supply { color: position, cells, need, kept, batches: 0, pours: [], left: kept - need }
  }

  sizes = Sizes(job.mixing_rules(), color.recipe)
  batches = sizes.fewest_for(need - kept)

  // No more is mixed on the days that this passes, so it looks at each day about once.
  var amount: Size = need - kept
  for later in 1..outlook.size {
    later_cells = outlook[later][position]
    if later_cells == 0 { continue }
    later_need = milliliters_needed(job, survey, color, later_cells)
    if not sizes.can_hold(batches, amount + later_need) { break }
    amount += later_need
  }

  size = sizes.least_for(batches, amount)
  left = kept + batches * size - need
  Supply { color: position, cells, need, kept, batches, pours: pours_for(color.recipe, size), left }
}

// Rounding each pour by itself would shift the color of a small batch, so the size has to be a
// whole number of milliliters for each part.
fn pours_for(recipe: Recipe, size: Size) -> List<Pour> {
  part_size = size / recipe.sum(ingredient => ingredient.parts)
  recipe.map(ingredient => Pour {
    stock: ingredient.stock,
    milliliters: ingredient.parts * part_size,
  })
}

fn milliliters_needed(job: Job, survey: Survey, color: Color, cells: Size) -> Size {
  claim every milliliters: Int {
    covers(job, survey, color, cells, milliliters) == (milliliters >= result)
  }

  work = i128(cells) * job.width * job.height * color.coats * (100 + job.roughness_percent)
  per_milliliter =
    i128(1000) * job.square_meters_per_liter.units * survey.across.cells * survey.up.cells
  Int((work + per_milliliter - 1) / per_milliliter)
}
