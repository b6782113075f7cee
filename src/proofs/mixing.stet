// Lemmas for the rules of mixing.
part of mixing

proof fn parts_are_whole_steps(mixing: Mixing, recipe: Recipe, size: Int) {
  require is_allowed(mixing, recipe, size)

  spec part_size = size / all_parts(recipe)
  claim part_size * all_parts(recipe) == size
  claim every ingredient in recipe { ingredient.parts * part_size % mixing.step_ml == 0 }

  spec steps = size / (mixing.step_ml * all_parts(recipe))
  prove part_size == steps * mixing.step_ml
}

// With nothing kept and the default settings, a day gets one batch, and the least that will do.
proof fn is_least_without_mixing(job: Job, survey: Survey, supply: Supply, needs: [Int]) {
  require supply.color < job.colors.size, supply.cells > 0, supply.kept == 0

  spec color = job.colors[supply.color]

  require needs == [need_for(job, survey, color, supply.cells)]
  require is_well_mixed(Mixing {}, color, supply, needs)

  claim is_well_sized(job, survey, supply)

  prove supply.need > 0
  prove is_allowed(Mixing {}, color.recipe, supply.need.round_up(all_parts(color.recipe)))
  prove supply.batches == 1  // There is no bucket, so a batch of that size holds it all.
  prove is_sized_for(Mixing {}, color, supply, needs, 1)
  spec smaller = volume(supply) - all_parts(color.recipe)
  prove smaller < supply.need
}

spec fn needs_in(job: Job, survey: Survey, outlook: Outlook, position: Int) -> [Int] {
  color = job.colors.get(position) else return []
  range_list(0, outlook.size)
    .map(day => need_for(job, survey, color, outlook[day].get(position) else 0))
}

// Whether a day takes what's kept of a color from one morning to the next. Paint that it mixes is
// good for `good_days`, counting today.
spec fn passes(
  morning: Kept,
  next: Kept,
  supplies: [Supply],
  thrown_out: [Leftover],
  position: Int,
  today: Int,
  good_days: Int,
) -> Bool {
  left = morning.milliliters + mixed_in(supplies, position) - painted_in(supplies, position)
  next.last_day
      == (if mixed_in(supplies, position) > 0 { today + good_days - 1 } else { morning.last_day })
    and thrown_out_in(thrown_out, position) == (if next.last_day == today { left } else { 0 })
    and next.milliliters == left - thrown_out_in(thrown_out, position)
    and left >= 0
}

// Whether the outlook has the cells of the days from today on.
spec fn looks_at(job: Job, outlook: Outlook, shifts: [[Section]], today: Int) -> Bool {
  0 <= today <= shifts.size - outlook.size and every day in 0..outlook.size {
    outlook[day].size == job.colors.size and every position, cells in outlook[day] {
      cells == count_cells(shifts[today + day], position)
    }
  }
}

proof fn are_ascending(job: Job, dates: [Date?]) {
  require are_dates_for(job.calendar, dates)
  claim every later in 0..dates.size {
    every earlier in 0..later { time_of(dates, earlier) < time_of(dates, later) }
  }
}

// Whether this is what these days leave of a color. `dates` are those of all the job's days.
spec fn is_current(job: Job, kept: Kept, days: [Day], position: Int, dates: [Date?]) -> Bool {
  last_day = last_good_day(job, dates, last_mixed(days, position))
  kept.milliliters == on_shelf(days, position)
    and (kept.milliliters == 0
      or (kept.last_day == last_day and days.size <= last_day < dates.size))
}

proof fn one_more_day(
  job: Job,
  survey: Survey,
  shifts: [[Section]],
  dates: [Date?],
  before: [Day],
  day: Day,
  outlook: Outlook,
  morning: [Kept],
  next: [Kept],
) {
  spec today = before.size

  require today < shifts.size, looks_at(job, outlook, shifts, today)
  require dates.size == shifts.size, today + outlook.size - 1 == last_good_day(job, dates, today)
  require morning.size == job.colors.size, next.size == job.colors.size
  require go_well(job, survey, shifts, dates, before)
  require every supply in day.supplies { supply.color < job.colors.size }
  require every position, kept in morning {
    is_current(job, kept, before, position, dates)
      and lists_color(
        job,
        day,
        position,
        kept.milliliters,
        needs_in(job, survey, outlook, position),
      )
      and passes(kept, next[position], day.supplies, day.thrown_out, position, today, outlook.size)
  }

  spec days = before + [day]
  claim go_well(job, survey, shifts, dates, days)
  claim every position, kept in next { is_current(job, kept, days, position, dates) }

  prove every position, kept in next {
    ends_well(job, survey, shifts, dates, days, position)
      and is_current(job, kept, days, position, dates)
  } by {
    one_more_day_of(
      job,
      survey,
      shifts,
      dates,
      before,
      day,
      outlook,
      morning[position],
      kept,
      position,
    )
  }
}

proof fn one_more_day_of(
  job: Job,
  survey: Survey,
  shifts: [[Section]],
  dates: [Date?],
  before: [Day],
  day: Day,
  outlook: Outlook,
  morning: Kept,
  next: Kept,
  position: Int,
) {
  spec today = before.size
  spec needs = needs_in(job, survey, outlook, position)

  require 0 <= position < job.colors.size,
    today < shifts.size,
    looks_at(job, outlook, shifts, today)
  require dates.size == shifts.size, today + outlook.size - 1 == last_good_day(job, dates, today)
  require is_current(job, morning, before, position, dates)
  require lists_color(job, day, position, morning.milliliters, needs)
  require passes(morning, next, day.supplies, day.thrown_out, position, today, outlook.size)

  spec days = before + [day]
  claim ends_well(job, survey, shifts, dates, days, position)
  claim is_current(job, next, days, position, dates)

  prove needs == needs_on(job, survey, shifts[today..].first_items(outlook.size), position)
}

proof fn has_daily_batches(job: Job, survey: Survey, days: [Day]) {
  require follows_rules(job, survey, days)
  claim if job.mixing is none {
    every day in days { is_supplied(job, survey, day) }
  }

  if job.mixing is none {
    prove every i, day in days { is_supplied(job, survey, day) } by {
      is_day_supplied(job, survey, days, i)
    }
  }
}

proof fn is_day_supplied(job: Job, survey: Survey, days: [Day], today: Int) {
  require follows_rules(job, survey, days), job.mixing is none, 0 <= today < days.size
  claim is_supplied(job, survey, days[today])

  spec day = days[today]
  spec dates = days.map(each => each.date)
  are_ascending(job, dates)
  prove every position in 0..job.colors.size {
    lists_color(job, day, position, 0, [
      need_for(job, survey, job.colors[position], count_cells(day.sections, position)),
    ])
  } by {
    on_day(job, survey, days, today, position)
    is_fresh(job, survey, days, today, position)
  }

  prove every supply in day.supplies {
    supply.cells == count_cells(day.sections, supply.color) and is_well_sized(job, survey, supply)
  } by {
    spec needs = [
      need_for(job, survey, job.colors[supply.color], count_cells(day.sections, supply.color)),
    ]
    is_least_without_mixing(job, survey, supply, needs)
  }
}

spec fn needs_from(job: Job, survey: Survey, days: [Day], today: Int, position: Int) -> [Int] {
  if not (0 <= today < days.size) { return [] }
  shifts = days.map(day => day.sections)
  good_days = last_good_day(job, days.map(day => day.date), today) + 1 - today
  needs_on(job, survey, shifts[today..].first_items(good_days), position)
}

// What the rule says of one color on one day.
proof fn on_day(job: Job, survey: Survey, days: [Day], today: Int, position: Int) {
  require follows_rules(job, survey, days), 0 <= today < days.size, 0 <= position < job.colors.size

  spec day = days[today]
  spec kept = on_shelf(days[..today], position)
  spec mixed = mixed_in(day.supplies, position)
  spec painted = painted_in(day.supplies, position)
  spec mixed_on = last_mixed(days[..today + 1], position)
  spec dates = days.map(each => each.date)
  spec is_last_night = today == days.size - 1 or today == last_good_day(job, dates, mixed_on)
  claim lists_color(job, day, position, kept, needs_from(job, survey, days, today, position))
  claim painted == need_for(job, survey, job.colors[position], count_cells(day.sections, position))
  claim 0 <= painted <= kept + mixed and mixed >= 0
  claim if mixed > 0 { kept < painted }
  claim mixed_on == if mixed > 0 { today } else { last_mixed(days[..today], position) }
  claim on_shelf(days[..today + 1], position)
    == if is_last_night { 0 } else { kept + mixed - painted }

  prove ends_well(job, survey, days.map(each => each.sections), dates, days[..today + 1], position)
  prove days[..today + 1][..today] == days[..today]
  prove lists_color(job, day, position, kept, needs_from(job, survey, days, today, position))
  prove every supply in day.supplies {
    if supply.color == position { supply.batches == 0 or kept < supply.need <= painted }
  }
}

proof fn is_fresh(job: Job, survey: Survey, days: [Day], today: Int, position: Int) {
  require follows_rules(job, survey, days), 0 <= today <= days.size, 0 <= position < job.colors.size
  decreases today

  spec kept = on_shelf(days[..today], position)
  spec mixed_on = last_mixed(days[..today], position)
  claim kept == 0
    or (0 <= mixed_on < today <= last_good_day(job, days.map(day => day.date), mixed_on)
      and 0 < kept <= mixed_in(days[mixed_on].supplies, position))

  if today > 0 {
    is_fresh(job, survey, days, today - 1, position)
    on_day(job, survey, days, today - 1, position)
  }
}
