// Dates that are known to the day, to the month or only to the year.

import time { Date }

pub table Precision | layout: Str {
  year              | "YYYY"
  month             | "YYYY-MM"
  day               | "YYYY-MM-DD"
}

// A vague date has no day in it, so there's none that could be written out by mistake.
pub type StatedDate = year(time.Year) | month(time.YearMonth) | day(Date)

pub table StatedDate.precision(self) -> Precision {
  :year(_)  => :year
  :month(_) => :month
  :day(_)   => :day
}

pub spec fn covers(date: StatedDate, day: Date) -> Bool {
  match date {
    :year(year) => day.year == year
    :month(month) => day.year == month.year and day.month == month.month
    :day(exact) => day == exact
  }
}

pub spec fn is_on_or_before(a: Date, b: Date) -> Bool {
  a.year * 10_000 + a.month * 100 + a.day <= b.year * 10_000 + b.month * 100 + b.day
}

pub fn StatedDate.first_day(self) -> Date {
  claim covers(self, result)
  claim every day: Date {
    if covers(self, day) { is_on_or_before(result, day) }
  }

  match self {
    :year(year) => Date { year, month: 1, day: 1 }
    :month(month) => month.first_day()
    :day(exact) => exact
  }
}

pub fn StatedDate.last_day(self) -> Date {
  match self {
    :year(year) => Date { year, month: 12, day: 31 }
    :month(month) => month.last_day()
    :day(exact) => exact
  }
}

pub fn StatedDate.may_be_on_or_before(self, limit: Date) -> Bool {
  claim result == any day: Date { covers(self, day) and is_on_or_before(day, limit) }

  first = @first_day()
  prove covers(self, first)  // If any covered day is early enough, the first one is.
  first <= limit
}

pub type DateProblem = malformed | wrong_detail(Precision) | no_such_date

spec fn has_two_digits(text: [u8], at: Int, n: Int) -> Bool {
  0 <= at and at + 2 <= text.size and text[at] == 48 + n / 10 and text[at + 1] == 48 + n % 10
}

spec fn has_year(text: [u8], year: Int) -> Bool {
  has_two_digits(text, 0, year / 100) and has_two_digits(text, 2, year % 100)
}

spec fn has_part(text: [u8], at: Int, n: Int) -> Bool {
  has_two_digits(text, at + 1, n) and text.get(at) == '-'
}

// This fixes every byte of the text, so each date has just one spelling.
pub spec fn spells(text: [u8], date: StatedDate) -> Bool {
  match date {
    :year(year) => text.size == 4 and has_year(text, year)
    :month(it) => text.size == 7 and has_year(text, it.year) and has_part(text, 4, it.month)
    :day(it) => text.size == 10
      and has_year(text, it.year)
      and has_part(text, 4, it.month)
      and has_part(text, 7, it.day)
  }
}

// The text is this date, and there is such a date: the calendar has no year 0.
pub spec fn states(text: [u8], date: StatedDate) -> Bool {
  spells(text, date) and not has_year(text, 0)
}

pub spec fn precision_word(date: StatedDate) -> Str {
  match date {
    :year(_) => "year"
    :month(_) => "month"
    :day(_) => "day"
  }
}

fn two_digits_at(text: [u8], at: Size) -> Int {
  (tens, ones) = (text[at], text[at + 1])
  if not (tens.is_digit() and ones.is_digit()) { fail DateProblem.malformed }
  Int(tens - '0') * 10 + Int(ones - '0')
}

// Reads the month or the day that follows the dash at `at`.
fn part_at(text: [u8], at: Size) -> Int {
  if text[at] != '-' { fail DateProblem.malformed }
  two_digits_at(text, at + 1)
}

// Reads a date that has to be written with exactly the detail that `precision` claims.
pub fn parse(text: [u8], precision: Precision) -> StatedDate {
  claim if succeeds { result.precision() == precision and states(text, result) }
  claim every date: StatedDate {
    if states(text, date) and date.precision() == precision { succeeds and result == date }
  }

  written =
    Precision.all.first_where(each => each.layout.size == text.size) else fail DateProblem.malformed
  year = two_digits_at(text, 0) * 100 + two_digits_at(text, 2)
  month = if written is :year { 1 } else { part_at(text, 4) }
  day = if written is :day { part_at(text, 7) } else { 1 }
  if written != precision { fail DateProblem.wrong_detail(written) }

  // The calendar has no year 0, and forms often use 0000 to mean "unknown".
  if year == 0 { fail DateProblem.no_such_date }
  first = Date.of(year, month, day) else fail DateProblem.no_such_date
  match precision {
    :year => :year(first.year)
    :month => :month(first.year_month())
    :day => :day(first)
  }
}

spec fn digit(n: Int) -> u8 { u8(48 + n.floor_mod(10)) }

spec fn year_form(year: Int) -> [u8] {
  [digit(year / 1000), digit(year / 100), digit(year / 10), digit(year)]
}

spec fn part_form(n: Int) -> [u8] { ['-', digit(n / 10), digit(n)] }

pub spec fn written_form(date: StatedDate) -> [u8] {
  claim spells(result, date)

  match date {
    :year(year) => year_form(year)
    :month(it) => year_form(it.year) + part_form(it.month)
    :day(it) => year_form(it.year) + part_form(it.month) + part_form(it.day)
  }
}

// So a date's written form is the very text that it was read from.
pub proof fn has_one_spelling(text: [u8], date: StatedDate) {
  claim spells(text, date) == (text == written_form(date))
}

fn two_digits(n: Int) -> [u8; 2] {
  require 0 <= n <= 99

  ['0' + u8(n / 10), '0' + u8(n % 10)]
}

pub fn StatedDate.spelling(self) -> List<u8> {
  claim spells(result, self)
  claim result == written_form(self)

  first = @first_day()
  whole = concat([
    two_digits(first.year / 100),
    two_digits(first.year % 100),
    "-",
    two_digits(first.month),
    "-",
    two_digits(first.day),
  ])
  whole[..@precision().layout.size]
}

// A date that's accepted is written out byte for byte as it came in, so it never gains any detail.
pub proof fn is_never_rewritten(text: [u8], precision: Precision) {
  claim (parse(text, precision).spelling() == text) catch _ { true }
}
