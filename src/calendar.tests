import random
import ./model
import ./plain_calendar

fn date(text: Str) -> Date { Date.parse(text) else panic("expected a date") }

fn first_dates(start: Str, weekdays: [Weekday], closed: [Str], count: Size) -> List<Text> {
  calendar = Calendar {
    start: date(start),
    weekdays: Set.of(weekdays),
    closed: Set.of(closed.map(date)),
  }

  calendar.first_dates(count).map(found => "{Weekday.of(found)} {found}")
}

test "skips other weekdays and closed dates, even at the start" {
  expect first_dates("2027-04-30", [:saturday, :sunday], ["2027-05-01", "2027-05-09"], 3)
    == ["Sun 2027-05-02", "Sat 2027-05-08", "Sat 2027-05-15"]
}

test "a century is a leap year only if 400 divides it" {
  expect first_dates("2000-02-28", Weekday.all, [], 2) == ["Mon 2000-02-28", "Tue 2000-02-29"]
  expect first_dates("2100-02-28", Weekday.all, [], 2) == ["Sun 2100-02-28", "Mon 2100-03-01"]
}

test "the dates run out after 9999-12-31" {
  expect first_dates("9999-12-30", Weekday.all, [], 3) == ["Thu 9999-12-30", "Fri 9999-12-31"]
  expect first_dates("9999-12-26", [:saturday], [], 1).is_empty()
}

test "the dates are those that turning a calendar's pages finds" (seed: u32) {
  var rng = random.new(seed)
  calendar = model.any_calendar(edit rng)
  count = rng.below(60)
  found = calendar.first_dates(count)
  expect plain_calendar.dates(calendar, found.size) == found
  expect found.size == count or plain_calendar.dates(calendar, found.size + 1) is none
  expect found.size <= count
}
