// Works out the dates on which the crew paints.
import time { Date }

pub table Weekday | label: Str {
  monday          | "Mon"
  tuesday         | "Tue"
  wednesday       | "Wed"
  thursday        | "Thu"
  friday          | "Fri"
  saturday        | "Sat"
  sunday          | "Sun"
}

pub Weekday is Shown, FromText {
  misfit = "must be Mon, Tue, Wed, Thu, Fri, Sat or Sun"
  fn text(self) -> Text { @label }
  fn read(text: Str) -> Weekday? { Weekday.all.first_where(weekday => weekday.label == text) }
}

pub fn Weekday.of(date: Date) -> Weekday { Weekday.all[date.weekday() - 1] }

pub data Calendar { start: Date, weekdays: Set<Weekday>, closed: Set<Date> }

pub const last_date = Date { year: 9999, month: 12, day: 31 }

// A day of the plan would fall after `last_date`. That's only known once the grid has been read,
// since it decides how many days there are.
pub data OutOfDates {}

// Whether the crew can paint on the date.
pub spec fn Calendar.is_open(self, date: Date) -> Bool {
  date.day_number() >= @start.day_number()
    and (any weekday in @weekdays { Int(weekday) + 1 == date.weekday() })
    and not @closed.has(date)
}

// The rule for a plan's dates: the crew can paint on each, they're in order with no repeats, and
// none is skipped before the last.
pub spec fn Calendar.begins_with(self, dates: [Date]) -> Bool {
  (every date in dates { @is_open(date) })
    and (every j, later in dates {
      every i in 0..j { dates[i].day_number() < later.day_number() }
    })
    and every date: Date {
      if @is_open(date) and dates.last() is some(last) and date.day_number() < last.day_number() {
        dates.has(date)
      }
    }
}

// Whether there are fewer than so many dates on which the crew can paint.
pub spec fn Calendar.has_fewer_than(self, count: Int) -> Bool {
  any dates: [Date] {
    dates.size < count and every date: Date {
      if @is_open(date) { dates.has(date) }
    }
  }
}

// Returns the first dates on which the crew can paint. There are fewer if the dates run out.
pub fn Calendar.first_dates(self, count: Size) -> List<Date> {
  claim @begins_with(result) and result.size <= count
  claim if result.size < count { @has_fewer_than(count) }

  var dates = List<Date>()
  for number in @start.day_number()..last_date.day_number() + 1 {
    invariant every date in dates { date.day_number() < number }
    invariant every date: Date {
      if @is_open(date) and date.day_number() < number { dates.has(date) }
    }

    if dates.size == count { break }
    date = Date.from_day_number(number)
    if @weekdays.has(Weekday.of(date)) and not @closed.has(date) { dates.push(date) }
  }

  dates
}

// Whether these are the right dates for the days of a job with this calendar, or with none.
pub spec fn are_dates_for(calendar: Calendar?, dates: [Date?]) -> Bool {
  given = calendar else return every date in dates { date is none }
  (every date in dates { date is not none }) and given.begins_with(dates.filter_map(date => date))
}

// Returns the date of each day, for a plan of so many days. Without a calendar, each is none.
pub fn dates_for(calendar: Calendar?, days: Size) -> List<Date?> {
  claim if succeeds { result.size == days and are_dates_for(calendar, result) }
  claim if fails { calendar is some(given) and given.has_fewer_than(days) }

  given = calendar else return List.filled(days, none)
  dates = given.first_dates(days)
  if dates.size < days { fail OutOfDates {} }
  dates.map(date => some(date))
}
