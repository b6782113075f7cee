// The rules for a job with `mixing`, followed the slow and obvious way for one color. It tries
// every size of batch, and calls none of the program's code.
import ./calendar { Calendar }
import ./job { Mixing, Recipe }
import ./plain_calendar

// What happens to the color on one day, in milliliters. `size` is 0 if nothing is mixed.
pub data Entry { need: Int, kept: Int, batches: Int, size: Int, left: Int, thrown_out: Int }

data Tin { milliliters: Int, mixed_on: Int }

pub fn is_allowed(mixing: Mixing, recipe: Recipe, size: Int) -> Bool {
  all_parts = recipe.sum(ingredient => ingredient.parts)
  recipe.all(ingredient => size * ingredient.parts % (all_parts * mixing.step_ml) == 0)
    and size >= mixing.smallest_ml
    and not (mixing.bucket_ml is some(bucket) and size > bucket)
}

// Returns the least size at which so many batches hold the amount, if there is one.
pub fn least_size(mixing: Mixing, recipe: Recipe, batches: Int, amount: Int) -> Int? {
  var size = amount / batches
  while not (mixing.bucket_ml is some(bucket) and size > bucket) {
    if batches * size >= amount and is_allowed(mixing, recipe, size) { return size }
    size += 1
  }

  none
}

// `needs` has the color's need on each day of the job.
pub fn entries(mixing: Mixing, recipe: Recipe, needs: [Int]) -> List<Entry> {
  var days = List<Entry>(), tins = List<Tin>()
  for today, need in needs {
    kept = tins.sum(tin => tin.milliliters)
    var batches = 0, size = 0
    while kept < need and size == 0 {
      batches += 1
      for last in today..min(today + mixing.keeps_days + 1, needs.size) {
        size = least_size(mixing, recipe, batches, needs[today..last + 1].sum() - kept) else break
      }
    }

    tins.push(Tin { milliliters: batches * size, mixed_on: today })
    var unpainted = need
    for edit tin in tins {
      used = min(tin.milliliters, unpainted)
      tin.milliliters -= used
      unpainted -= used
    }

    left = tins.sum(tin => tin.milliliters)
    tins.retain(tin => today < tin.mixed_on + mixing.keeps_days and today < needs.size - 1)
    thrown_out = left - tins.sum(tin => tin.milliliters)
    days.push(Entry { need, kept, batches, size, left, thrown_out })
  }

  days
}

// With a calendar, a date when nobody comes is a day that needs no paint. What would be thrown out
// on it has to go on the crew's last night before it.
pub fn dated_entries(
  mixing: Mixing,
  recipe: Recipe,
  needs: [Int],
  calendar: Calendar,
) -> List<Entry> {
  pages = plain_calendar.pages(calendar, needs.size) else panic("each day has a date")
  var daily_needs = List<Int>(), painted = 0
  for (_, is_open) in pages {
    daily_needs.push(if is_open { needs[painted] } else { 0 })
    if is_open { painted += 1 }
  }

  var days = List<Entry>()
  for i, entry in entries(mixing, recipe, daily_needs) {
    if pages[i].1 {
      days.push(entry)
    } else if entry.thrown_out > 0 {
      days[days.size - 1].thrown_out += entry.thrown_out
    }
  }

  days
}
