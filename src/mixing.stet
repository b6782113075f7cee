// Shares the sections out among days, and works out what to mix, keep and throw out on each.
part mixing_rules, proofs/mixing

import time { Date }
import ./batches { Sizes, all_parts, is_allowed }
import ./calendar { are_dates_for, dates_for }
import ./job { Color, Job, Mixing, Recipe }
import ./survey { Section, Survey, count_cells }

// `stock` is a position in the job's stocks.
pub data Pour { stock: Size, milliliters: Size }

// One day's supply of a color, for `cells` of the grid. `color` is a position in the job's colors.
// `pours` are for one of the batches, if there are any. `need`, `kept` and `left` are in
// milliliters.
pub data Supply {
  color: Size,
  cells: Size,
  need: Size,
  kept: Size,  // what's there in the morning
  batches: Size,
  pours: List<Pour>,
  left: Size,  // what's there after painting
}

// Returns the milliliters in one of the batches.
pub fn Supply.batch_size(self) -> Int { @pours.sum(pour => pour.milliliters) }

pub data Leftover { color: Size, milliliters: Size }

// It has a date if the job has a calendar. Both lists are in the job's order of colors.
pub data Day {
  date: Date?,
  sections: [Section],
  supplies: List<Supply>,
  thrown_out: List<Leftover>,
}

// What's left of a color, and the position of the day on whose night it's thrown out. More is only
// mixed on a day that uses all of this up, so it's always of one age.
data Kept { milliliters: Size = 0, last_day: Size = 0 }

// For today and each later day that today's paint would be good for, the cells of each color.
type Outlook = Deque<List<Size>>

pub fn schedule(job: Job, survey: Survey) -> List<Day> {
  // Each section is painted on one day, and they stay in order.
  claim if succeeds {
    result.flat_map(day => day.sections) == survey.sections
      and (every day in result { 1 <= day.sections.size <= job.sections_per_day })
      and every i in 0..result.size - 1 { result[i].sections.size == job.sections_per_day }
  }

  claim if succeeds and job.mixing is none {
    every day in result { is_supplied(job, survey, day) }
  }

  claim if succeeds { follows_rules(job, survey, result) }
  claim if fails {
    job.calendar is some(calendar)
      and calendar.has_fewer_than(survey.sections.size.ceil_div(job.sections_per_day))
  }

  shifts = share_out(survey.sections, job.sections_per_day)
  dates = dates_for(job.calendar, shifts.size)
  proof are_ascending(job, dates)
  keeps_days = job.mixing_settings().keeps_days
  var days = List<Day>(), shelf = List.filled(job.colors.size, Kept {}), outlook: Outlook = Deque()
  for today, sections in shifts {
    invariant days.map(day => day.sections) == shifts[..today]
    invariant days.map(day => day.date) == dates[..today]
    invariant looks_at(job, outlook, shifts, today)
    invariant outlook.size == 0 or is_good(job, dates, today, today + outlook.size - 1)
    invariant shelf.size == job.colors.size
    invariant every position, kept in shelf { is_current(job, kept, days, position, dates) }
    invariant go_well(job, survey, shifts, dates, days)

    while today + outlook.size < shifts.size
        and days_apart(dates, today, today + outlook.size) <= keeps_days {
      invariant looks_at(job, outlook, shifts, today)
      invariant outlook.size == 0 or is_good(job, dates, today, today + outlook.size - 1)

      outlook.push_back(cells_by_color(shifts[today + outlook.size], job.colors.size))
    }

    prove today + outlook.size - 1 == last_good_day(job, dates, today)
    spec before = days
    spec morning = shelf
    days.push(plan_day(job, survey, today, dates[today], sections, outlook, edit shelf))
    proof one_more_day(job, survey, shifts, dates, before, days[today], outlook, morning, shelf)
    outlook.pop_front()
  }

  prove days.map(day => day.sections) == shifts
  prove days.flat_map(day => day.sections) == shifts.flat_map(shift => shift)
  prove days.map(day => day.date) == dates
  proof has_daily_batches(job, survey, days)
  days
}

// Takes the positions of two days. Paint ages on days off too, but only dates can show those.
fn days_apart(dates: [Date?], earlier: Size, later: Size) -> Int {
  (some(since), some(to)) = (dates[earlier], dates[later]) else return later - earlier
  time.days_between(since, to)
}

// Returns each day's sections.
fn share_out(sections: [Section], per_day: Int) -> List<[Section]> {
  require per_day >= 1
  claim result.flat_map(shift => shift) == sections
  claim result.size == sections.size.ceil_div(per_day)
  claim every shift in result { 1 <= shift.size <= per_day }
  claim every i in 0..result.size - 1 { result[i].size == per_day }

  var shifts = List<[Section]>(), done: Size = 0
  while done < sections.size {
    invariant (shifts.size - 1) * per_day < done
      and done == min(shifts.size * per_day, sections.size)

    shift = sections[done..].first_items(per_day)
    shifts.push(shift)
    done += shift.size
  }

  shifts
}

// Takes the shelf from this morning to the next.
fn plan_day(
  job: Job,
  survey: Survey,
  today: Size,
  date: Date?,
  sections: [Section],
  outlook: Outlook,
  edit shelf: [Kept],
) -> Day {
  from sections
  require outlook.size > 0, outlook[0].size == job.colors.size, shelf.size == job.colors.size
  proved require every position, cells in outlook[0] { cells == count_cells(sections, position) }
  claim result.date == date and result.sections == sections
  claim every supply in result.supplies { supply.color < job.colors.size }
  claim every position, morning in old shelf {
    lists_color(
      job,
      result,
      position,
      morning.milliliters,
      needs_in(job, survey, outlook, position),
    )
  }

  claim every position, morning in old shelf {
    passes(
      morning,
      shelf[position],
      result.supplies,
      result.thrown_out,
      position,
      today,
      outlook.size,
    )
  }

  var supplies = List<Supply>(), thrown_out = List<Leftover>()
  supplies.reserve(outlook[0].count(cells => cells > 0))
  for position, cells in outlook[0] {
    invariant every supply in supplies {
      supply.color < position
        and supply.cells == count_cells(sections, supply.color)
        and supply.kept == (old shelf)[supply.color].milliliters
        and is_well_mixed(
          job.mixing_settings(),
          job.colors[supply.color],
          supply,
          needs_in(job, survey, outlook, supply.color),
        )
    }

    invariant every color in 0..job.colors.size {
      supplies.count(supply => supply.color == color)
        == Int(color < position and count_cells(sections, color) > 0)
    }

    invariant every color in 0..position {
      painted_in(supplies, color)
          == need_for(job, survey, job.colors[color], count_cells(sections, color))
        and passes(
          (old shelf)[color],
          shelf[color],
          supplies,
          thrown_out,
          color,
          today,
          outlook.size,
        )
    }

    invariant every color in position..job.colors.size {
      shelf[color] == (old shelf)[color]
        and mixed_in(supplies, color) == 0
        and painted_in(supplies, color) == 0
        and thrown_out_in(thrown_out, color) == 0
    }

    edit kept = shelf[position]
    if cells > 0 {
      supply = supply_color(job, survey, position, kept.milliliters, outlook)
      kept.milliliters = supply.left
      if supply.batches > 0 { kept.last_day = today + outlook.size - 1 }
      supplies.push(supply)
    }

    if kept.last_day == today and kept.milliliters > 0 {
      thrown_out.push(Leftover { color: position, milliliters: kept.milliliters })
      kept.milliliters = 0
    }
  }

  Day { date, sections, supplies, thrown_out }
}

fn cells_by_color(sections: [Section], color_count: Size) -> List<Size> {
  claim result.size == color_count
  claim every color, cells in result { cells == count_cells(sections, color) }

  var totals = List.filled(color_count, Size(0))
  for i, section in sections {
    for j, patch in section.patches {
      invariant every color, cells in totals {
        cells
          == count_cells(sections[..i], color)
            + section.patches[..j].sum(done => if done.color == color {
              done.tally.cells
            } else {
              0
            })
      }

      totals[patch.color] += patch.tally.cells
    }
  }

  totals
}

fn supply_color(job: Job, survey: Survey, position: Size, kept: Size, outlook: Outlook) -> Supply {
  require position < job.colors.size, outlook.size > 0, position < outlook[0].size
  spec needs = needs_in(job, survey, outlook, position)
  claim result.color == position and result.cells == outlook[0][position] and result.kept == kept
  claim is_well_mixed(job.mixing_settings(), job.colors[position], result, needs)
  claim result.need == need_for(job, survey, job.colors[position], result.cells)
  claim result.left == kept + result.batches * volume(result) - result.need
  claim (result.batches > 0) == (result.batches * volume(result) > 0)

  color = job.colors[position]
  cells = outlook[0][position]
  need = milliliters_needed(job, survey, color, cells)
  if kept >= need {
    return Supply { color: position, cells, need, kept, batches: 0, pours: [], left: kept - need }
  }

  sizes = Sizes(job.mixing_settings(), color.recipe)
  batches = sizes.fewest_for(need - kept)
  amount = amount_to_cover(job, survey, position, need - kept, outlook, sizes, batches)
  size = sizes.least_for(batches, amount)
  left = kept + batches * size - need
  pours = pours_for(color.recipe, size)
  supply = Supply { color: position, cells, need, kept, batches, pours, left }
  proof parts_are_whole_steps(job.mixing_settings(), color.recipe, size)
  prove volume(supply) == size
  prove follows_recipe(supply, color)
  prove every pour in supply.pours { pour.milliliters % job.mixing_settings().step_ml == 0 }
  prove needs[0] == need
  prove are_too_few(job.mixing_settings(), color, batches - 1, need - kept)
  prove any days in 1..=needs.size {
    is_sized_for(job.mixing_settings(), color, supply, needs, days)
  }

  supply
}

// Adds to today's shortfall the needs of as many days in a row as the batches can hold. No more is
// mixed on those days, so a whole job looks ahead at each day about once.
fn amount_to_cover(
  job: Job,
  survey: Survey,
  position: Size,
  shortfall: Size,
  outlook: Outlook,
  sizes: Sizes,
  batches: Size,
) -> Size {
  require position < job.colors.size, outlook.size > 0
  require batches > 0, sizes.can_hold(batches, shortfall)
  spec needs = needs_in(job, survey, outlook, position)
  claim result >= shortfall and sizes.can_hold(batches, result)
  claim any days in 1..=needs.size {
    result == shortfall - needs[0] + needs[..days].sum()
      and if needs.get(days) is some(next) {
        every size: Int {
          if sizes.has(size) { batches * size < result + next }
        }
      }
  }

  var amount = shortfall
  for day in 1..outlook.size {
    invariant amount == shortfall - needs[0] + needs[..day].sum()
    invariant amount >= shortfall and sizes.can_hold(batches, amount)

    cells = outlook[day][position]
    if cells == 0 { continue }
    need = milliliters_needed(job, survey, job.colors[position], cells)
    if not sizes.can_hold(batches, amount + need) { break }
    amount += need
  }

  amount
}

// Rounding each pour by itself would shift the color of a small batch, so the size has to be a
// whole number of milliliters for each part.
fn pours_for(recipe: Recipe, size: Size) -> List<Pour> {
  claim result.sum(pour => pour.milliliters) == size / all_parts(recipe) * all_parts(recipe)
  claim every i, ingredient in recipe {
    result[i].milliliters * recipe[0].parts == result[0].milliliters * ingredient.parts
  }

  claim result.size == recipe.size and every i, ingredient in recipe {
    result[i].stock == ingredient.stock
      and result[i].milliliters == ingredient.parts * (size / all_parts(recipe))
  }

  part_size = size / recipe.sum(ingredient => ingredient.parts)
  recipe.map(ingredient => Pour {
    stock: ingredient.stock,
    milliliters: ingredient.parts * part_size,
  })
}

fn milliliters_needed(job: Job, survey: Survey, color: Color, cells: Size) -> Size {
  claim every milliliters: Int {
    covers(job, survey, color, cells, milliliters) == (milliliters >= result)
  }

  claim result == need_for(job, survey, color, cells)

  work = i128(cells) * job.width * job.height * color.coats * (100 + job.roughness_percent)
  per_milliliter = i128(1000) * job.square_meters_per_liter.units * survey.all_cells()
  Int((work + per_milliliter - 1) / per_milliliter)
}
