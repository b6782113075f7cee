// Works out the dates on which the crew paints.
import time { Date }

pub table Weekday | label: Str {
  monday          | "Mon"
  tuesday         | "Tue"
  wednesday       | "Wed"
  thursday        | "Thu"
  friday          | "Fri"
  saturday        | "Sat"
  sunday          | "Sun"
}

pub Weekday is Shown, FromText {
  misfit = "must be Mon, Tue, Wed, Thu, Fri, Sat or Sun"
  fn text(self) -> Text { @label }
  fn read(text: Str) -> Weekday? { Weekday.all.first_where(weekday => weekday.label == text) }
}

pub fn Weekday.of(date: Date) -> Weekday { Weekday.all[date.weekday() - 1] }

pub data Calendar { start: Date, weekdays: Set<Weekday>, closed: Set<Date> }

pub const last_date = Date { year: 9999, month: 12, day: 31 }

// Returns the first dates on which the crew can paint. There are fewer if the dates run out.
pub fn Calendar.first_dates(self, count: Size) -> List<Date> {
  var dates = List<Date>()
  for number in @start.day_number()..last_date.day_number() + 1 {
    if dates.size == count { break }
    date = Date.from_day_number(number)
    if @weekdays.has(Weekday.of(date)) and not @closed.has(date) { dates.push(date) }
  }

  dates
}
