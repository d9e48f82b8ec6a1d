// When a dose runs out.

import time { Date, YearMonth }
import ./dates { Precision, StatedDate }
import ./protection
import ./rules { Months }

// A StatedDate stops at the year 9999, so for a later one, `date` has the year's last four digits.
// That year has the same days, since the calendar repeats every 400 years.
pub data Expiry { is_past_9999: Bool, date: StatedDate }

// The day is given as YYYYMMDD.
spec fn covers(end: Expiry, day: Int) -> Bool {
  (year, month) = (day / 10_000 - if end.is_past_9999 { 10_000 } else { 0 }, day / 100 % 100)
  match end.date {
    :year(it) => it == year
    :month(it) => it.year == year and it.month == month
    :day(it) => it.year == year and it.month == month and it.day == day % 100
  }
}

// This goes by the same last day of protection as the verdicts do.
spec fn surely_runs_out_in(end: Expiry, dose: StatedDate, months: Months, intake: Date) -> Bool {
  every given: Date {
    if protection.is_possible(given, dose, intake) { covers(end, protection.expiry(given, months)) }
  }
}

fn of_day(given: Date, months: Months, precision: Precision) -> Expiry {
  count = given.year * 12 + given.month - 1 + months
  year = count / 12
  month = YearMonth { year: year % 10_000, month: count % 12 + 1 }
  date: StatedDate = match precision {
    :year => :year(month.year)
    :month => :month(month)
    :day => :day(month.first_day().with_day(given.day))
  }

  Expiry { is_past_9999: year > 9999, date }
}

// The result is as vague as the dose's date. It's none if the dose may run out in either of two
// years. A later dose lasts at least as long, so the first and last possible days decide.
pub fn of_dose(dose: StatedDate, months: Months, intake: Date) -> Expiry? {
  require dose.may_be_on_or_before(intake)
  claim never panics

  // Staff are never given a date that may be wrong, or that has more detail than the card.
  claim if result is some(end) {
    surely_runs_out_in(end, dose, months, intake) and end.date.precision() == dose.precision()
  }

  // If there's such a date, it's given.
  claim every end: Expiry {
    if surely_runs_out_in(end, dose, months, intake) and end.date.precision() == dose.precision() {
      result == end
    }
  }

  claim if result is none { dose is :year(_) and months % 12 != 0 }

  earliest = of_day(dose.first_day(), months, dose.precision())
  latest = of_day(min(dose.last_day(), intake), months, dose.precision())
  if earliest == latest { earliest } else { none }
}

pub spec fn written_form(end: Expiry) -> [u8] {
  if end.is_past_9999 { ['1'] + dates.written_form(end.date) } else { dates.written_form(end.date) }
}

pub fn Expiry.spelling(self) -> List<u8> {
  claim result == written_form(self)

  concat([if @is_past_9999 { "1" } else { "" }, @date.spelling()])
}
