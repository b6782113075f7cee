// The rules that a schedule is proved to follow. A `position` is a color's, in the job's colors.
part of mixing

// Whether this much of a color is enough for these cells, with all of its coats and the wall's
// roughness. Each side is 100 times an area in square millimeters, times the grid's cell count.
spec fn covers(job: Job, survey: Survey, color: Color, cells: Int, milliliters: Int) -> Bool {
  square_millimeters_per_milliliter = 10 * job.square_meters_per_liter.units
  milliliters * square_millimeters_per_milliliter * 100 * survey.across.cells * survey.up.cells
    >= cells * job.width * job.height * color.coats * (100 + job.roughness_percent)
}

spec fn volume(supply: Supply) -> Int { supply.pours.sum(pour => pour.milliliters) }

// Whether the batch has its recipe's stock paints, with the same amount of paint for each part.
spec fn follows_recipe(supply: Supply, color: Color) -> Bool {
  supply.pours.size == color.recipe.size and every i, ingredient in color.recipe {
    supply.pours[i].stock == ingredient.stock
      and supply.pours[i].milliliters * color.recipe[0].parts
        == supply.pours[0].milliliters * ingredient.parts
  }
}

// The least whole number of milliliters that covers the cells.
spec fn need_for(job: Job, survey: Survey, color: Color, cells: Int) -> Int {
  claim every milliliters: Int {
    covers(job, survey, color, cells, milliliters) == (milliliters >= result)
  }

  (cells * job.width * job.height * color.coats * (100 + job.roughness_percent)).ceil_div(
    1000 * job.square_meters_per_liter.units * survey.across.cells * survey.up.cells
  )
}

// Whether the supply follows the rules for mixing. `needs` has the color's need today, and on each
// later day that today's paint would be good for.
spec fn is_well_mixed(mixing: Mixing, color: Color, supply: Supply, needs: [Int]) -> Bool {
  opaque

  needs.first() == supply.need
    and supply.left == supply.kept + supply.batches * volume(supply) - supply.need
    and if supply.kept >= supply.need {
      supply.batches == 0 and supply.pours.is_empty()
    } else {
      supply.batches > 0
        and follows_recipe(supply, color)
        and (every pour in supply.pours { pour.milliliters % mixing.step_ml == 0 })
        and is_allowed(mixing, color.recipe, volume(supply))
        and are_too_few(mixing, color, supply.batches - 1, supply.need - supply.kept)
        and any days in 1..=needs.size { is_sized_for(mixing, color, supply, needs, days) }
    }
}

// Whether so many batches can't hold the amount, whatever their size.
spec fn are_too_few(mixing: Mixing, color: Color, batches: Int, amount: Int) -> Bool {
  every size: Int {
    if is_allowed(mixing, color.recipe, size) { batches * size < amount }
  }
}

// Whether the batches are of the least size that covers so many days, and couldn't cover one more.
spec fn is_sized_for(
  mixing: Mixing,
  color: Color,
  supply: Supply,
  needs: [Int],
  days: Int,
) -> Bool {
  amount = needs.first_items(days).sum() - supply.kept
  supply.batches * volume(supply) >= amount
    and (every size in 0..volume(supply) {
      if is_allowed(mixing, color.recipe, size) { supply.batches * size < amount }
    })
    and if needs.get(days) is some(next) {
      are_too_few(mixing, color, supply.batches, amount + next)
    }
}

spec fn mixed_in(supplies: [Supply], position: Int) -> Int {
  supplies.sum(supply => if supply.color == position { supply.batches * volume(supply) } else { 0 })
}

spec fn painted_in(supplies: [Supply], position: Int) -> Int {
  supplies.sum(supply => if supply.color == position { supply.need } else { 0 })
}

spec fn thrown_out_in(leftovers: [Leftover], position: Int) -> Int {
  leftovers.sum(leftover => if leftover.color == position { leftover.milliliters } else { 0 })
}

// How much of a color there is after these days.
spec fn on_shelf(days: [Day], position: Int) -> Int {
  days.sum(day => {
    mixed_in(day.supplies, position)
      - painted_in(day.supplies, position)
      - thrown_out_in(day.thrown_out, position)
  })
}

// The position of the last of these days that mixes the color, or -1.
spec fn last_mixed(days: [Day], position: Int) -> Int {
  claim -1 <= result < days.size

  last = days.last() else return -1
  if mixed_in(last.supplies, position) > 0 { return days.size - 1 }
  last_mixed(days[..days.size - 1], position)
}

// Whether the color is listed once if the sections have it, and otherwise not at all, and is then
// well mixed for a morning with so much kept.
spec fn lists_color(job: Job, day: Day, position: Int, kept: Int, needs: [Int]) -> Bool {
  cells = count_cells(day.sections, position)
  day.supplies.count(supply => supply.color == position) == Int(cells > 0)
    and needs.first() == painted_in(day.supplies, position)
    and every supply in day.supplies {
      if supply.color == position {
        supply.cells == cells
          and supply.kept == kept
          and job.colors.get(position) is some(color)
          and is_well_mixed(job.mixing_settings(), color, supply, needs)
      }
    }
}

// The color's need on each of these days, which are given by their sections.
spec fn needs_on(job: Job, survey: Survey, shifts: [[Section]], position: Int) -> [Int] {
  color = job.colors.get(position) else return []
  shifts.map(sections => need_for(job, survey, color, count_cells(sections, position)))
}

// Where a day falls in time. Days without dates are taken to follow one another.
spec fn time_of(dates: [Date?], day: Int) -> Int {
  if dates.get(day) is some(some(date)) { date.day_number() } else { day }
}

// Whether paint that's mixed on one day is still good on another.
spec fn is_good(job: Job, dates: [Date?], mixed_on: Int, day: Int) -> Bool {
  time_of(dates, day) <= time_of(dates, mixed_on) + job.mixing_settings().keeps_days
}

// The position of the last of the job's days on which that paint is good.
spec fn last_good_day(job: Job, dates: [Date?], mixed_on: Int) -> Int {
  opaque

  claim if 0 <= mixed_on < dates.size {
    mixed_on <= result < dates.size
      and is_good(job, dates, mixed_on, result)
      and every day in result + 1..dates.size { not is_good(job, dates, mixed_on, day) }
  }

  range_list(0, dates.size).find_last_where(day => is_good(job, dates, mixed_on, day)) else mixed_on
}

// Whether the last of these days treats a color rightly. `shifts` and `dates` have the sections
// and the dates of all the job's days.
spec fn ends_well(
  job: Job,
  survey: Survey,
  shifts: [[Section]],
  dates: [Date?],
  days: [Day],
  position: Int,
) -> Bool {
  opaque

  day = days.last() else return true
  today = days.size - 1
  good_days = last_good_day(job, dates, today) + 1 - today
  kept = on_shelf(days[..today], position)
  left = kept + mixed_in(day.supplies, position) - painted_in(day.supplies, position)
  is_last_night =
    today == shifts.size - 1 or today == last_good_day(job, dates, last_mixed(days, position))
  today < shifts.size
    and good_days > 0
    and lists_color(
      job,
      day,
      position,
      kept,
      needs_on(job, survey, shifts[today..].first_items(good_days), position),
    )
    and left >= 0
    and thrown_out_in(day.thrown_out, position) == if is_last_night { left } else { 0 }
}

// The rule for a whole schedule.
pub spec fn follows_rules(job: Job, survey: Survey, days: [Day]) -> Bool {
  dates = days.map(day => day.date)
  are_dates_for(job.calendar, dates)
    and go_well(job, survey, days.map(day => day.sections), dates, days)
}

// `days` may be just the first few of the job's.
spec fn go_well(
  job: Job,
  survey: Survey,
  shifts: [[Section]],
  dates: [Date?],
  days: [Day],
) -> Bool {
  every i, day in days {
    (every supply in day.supplies { supply.color < job.colors.size })
      and every position in 0..job.colors.size {
        ends_well(job, survey, shifts, dates, days[..i + 1], position)
      }
  }
}

// What the rule comes to for a job without `mixing`.

// Whether the batch is true to its recipe, and is the least that's enough for its cells: a
// milliliter less for each part wouldn't be.
spec fn is_well_sized(job: Job, survey: Survey, supply: Supply) -> Bool {
  job.colors.get(supply.color) is some(color)
    and supply.batches == 1
    and follows_recipe(supply, color)
    and covers(job, survey, color, supply.cells, volume(supply))
    and not covers(
      job,
      survey,
      color,
      supply.cells,
      volume(supply) - color.recipe.sum(ingredient => ingredient.parts),
    )
}

// Whether the day has one batch of each color that its sections have, and none of any other. Each
// has to be sized for just those sections' cells.
spec fn is_supplied(job: Job, survey: Survey, day: Day) -> Bool {
  (every color in 0..job.colors.size {
    day.supplies.count(supply => supply.color == color) == Int(count_cells(day.sections, color) > 0)
  })
    and every supply in day.supplies {
      supply.cells == count_cells(day.sections, supply.color) and is_well_sized(job, survey, supply)
    }
}

// What the rule means for the crew.

// What's kept and what's mixed are enough for the day's cells.
pub proof fn nobody_runs_out(job: Job, survey: Survey, days: [Day], today: Int, position: Int) {
  require follows_rules(job, survey, days), 0 <= today < days.size, 0 <= position < job.colors.size

  spec at_hand = on_shelf(days[..today], position) + mixed_in(days[today].supplies, position)
  claim covers(
    job,
    survey,
    job.colors[position],
    count_cells(days[today].sections, position),
    at_hand,
  )

  on_day(job, survey, days, today, position)
}

// Whatever is there in the morning can all be from one day whose paint is still good.
pub proof fn no_paint_is_stale(job: Job, survey: Survey, days: [Day], today: Int, position: Int) {
  require follows_rules(job, survey, days), 0 <= today < days.size, 0 <= position < job.colors.size

  spec kept = on_shelf(days[..today], position)
  spec keeps_days = job.mixing_settings().keeps_days
  claim kept == 0 or any earlier in 0..today {
    0 < kept <= mixed_in(days[earlier].supplies, position)
      and if job.calendar is none {
        today - earlier <= keeps_days
      } else {
        days[earlier].date is some(mixed_on)
          and days[today].date is some(used_on)
          and 0 < time.days_between(mixed_on, used_on) <= keeps_days
      }
  }

  are_ascending(job, days.map(day => day.date))
  is_fresh(job, survey, days, today, position)
}

pub proof fn all_is_painted_or_thrown_out(job: Job, survey: Survey, days: [Day], position: Int) {
  require follows_rules(job, survey, days), 0 <= position < job.colors.size
  claim days.sum(day => mixed_in(day.supplies, position))
    == days.sum(day => painted_in(day.supplies, position))
      + days.sum(day => thrown_out_in(day.thrown_out, position))

  if days.size > 0 { on_day(job, survey, days, days.size - 1, position) }
}

pub proof fn every_batch_can_be_mixed(
  job: Job,
  survey: Survey,
  days: [Day],
  today: Int,
  supply: Supply,
) {
  require follows_rules(job, survey, days), 0 <= today < days.size
  require days[today].supplies.has(supply), supply.batches > 0

  spec mixing = job.mixing_settings()
  claim job.colors.get(supply.color) is some(color) and follows_recipe(supply, color)
  claim every pour in supply.pours { pour.milliliters % mixing.step_ml == 0 }
  claim volume(supply) >= mixing.smallest_ml
  claim if mixing.bucket_ml is some(bucket) { volume(supply) <= bucket }

  on_day(job, survey, days, today, supply.color)
}
