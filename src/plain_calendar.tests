// The rules for a job with `calendar`, followed the slow and obvious way. It turns the pages of a
// calendar one at a time, and uses none of the program's or the library's arithmetic on dates.
import time { Date }
import ./calendar { Calendar }

// Counts from Monday as 0, by Zeller's congruence.
fn weekday(date: Date) -> Int {
  year = if date.month < 3 { date.year - 1 } else { Int(date.year) }
  month = if date.month < 3 { date.month + 12 } else { Int(date.month) }
  (date.day + 13 * (month + 1) / 5 + year + year / 4 - year / 100 + year / 400 + 5) % 7
}

pub fn weekday_name(date: Date) -> Str {
  ["Mon", "Tue", "Wed", "Thu", "Fri", "Sat", "Sun"][weekday(date)]
}

// Returns none after 9999-12-31.
fn day_after(date: Date) -> Date? {
  Date.of(date.year, date.month, date.day + 1)
    else Date.of(date.year, date.month + 1, 1)
    else Date.of(date.year + 1, 1, 1)
}

// Lists each date from the start to the last of so many days, and whether it's painted on. Returns
// none if the dates run out.
pub fn pages(calendar: Calendar, days: Int) -> List<(Date, Bool)>? {
  var turned = List<(Date, Bool)>(), next: Date? = calendar.start, painted = 0
  while painted < days {
    date = try next
    is_open = calendar.weekdays.any(day => day.label == weekday_name(date))
      and calendar.closed.all(closed => closed != date)
    turned.push((date, is_open))
    if is_open { painted += 1 }
    next = day_after(date)
  }

  turned
}

pub fn dates(calendar: Calendar, days: Int) -> List<Date>? {
  (try pages(calendar, days)).filter(page => page.1).map(page => page.0)
}
