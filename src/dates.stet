// Dates that are known to the day, to the month or only to the year.

import time { Date }

pub table Precision | layout: Str {
  year              | "YYYY"
  month             | "YYYY-MM"
  day               | "YYYY-MM-DD"
}

// A vague date has no day in it, so there's none that could be written out by mistake.
pub type StatedDate = year(time.Year) | month(time.YearMonth) | day(Date)

pub table StatedDate.precision(self) -> Precision {
  :year(_)  => :year
  :month(_) => :month
  :day(_)   => :day
}

pub spec fn covers(date: StatedDate, day: Date) -> Bool {
  match date {
    :year(year) => day.year == year
    :month(month) => day.year == month.year and day.month == month.month
    :day(exact) => day == exact
  }
}

pub spec fn is_on_or_before(a: Date, b: Date) -> Bool {
  a.year * 10_000 + a.month * 100 + a.day <= b.year * 10_000 + b.month * 100 + b.day
}

fn StatedDate.first_day(self) -> Date {
  match self {
    :year(year) => Date { year, month: 1, day: 1 }
    :month(month) => month.first_day()
    :day(exact) => exact
  }
}

pub fn StatedDate.may_be_on_or_before(self, limit: Date) -> Bool {
  claim result == any day: Date { covers(self, day) and is_on_or_before(day, limit) }

  first = @first_day()
  prove covers(self, first)
  first <= limit
}
