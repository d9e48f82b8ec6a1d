fn date(year: Int, month: Int, day: Int) -> Date {
  Date.of(year, month, day) else panic("no such day")
}

fn month(year: Int, number: Int) -> StatedDate { :month(date(year, number, 1).year_month()) }

test "an exact day may be the limit itself, but no later" {
  limit = date(2026, 3, 14)
  expect StatedDate.day(date(2026, 3, 14)).may_be_on_or_before(limit)
  expect StatedDate.day(date(2025, 12, 31)).may_be_on_or_before(limit)
  expect not StatedDate.day(date(2026, 3, 15)).may_be_on_or_before(limit)
}

test "a vague date needs just one day that isn't after the limit" {
  expect month(2026, 3).may_be_on_or_before(date(2026, 3, 1))
  expect not month(2026, 3).may_be_on_or_before(date(2026, 2, 28))
  expect StatedDate.year(2026).may_be_on_or_before(date(2026, 1, 1))
  expect not StatedDate.year(2026).may_be_on_or_before(date(2025, 12, 31))
  expect not StatedDate.year(9999).may_be_on_or_before(date(2026, 3, 14))
}

test "a date is read at its precision, and written as it was" {
  expect parse("2025", :year) == :year(2025)
  expect parse("2025-06", :month) == month(2025, 6)
  expect parse("2025-06-30", :day) == :day(date(2025, 6, 30))
  expect StatedDate.year(7).spelling() == "0007"
  expect month(2025, 6).spelling() == "2025-06"
  expect StatedDate.day(date(9999, 12, 1)).spelling() == "9999-12-01"
}

test "more or less detail than the precision claims is refused" {
  expect parse("2025", each(:month, :day)) fails :wrong_detail(:year)
  expect parse("2025-06", each(:year, :day)) fails :wrong_detail(:month)
  expect parse("2025-06-01", each(:year, :month)) fails :wrong_detail(:day)
}

test "February 29 exists only in leap years" {
  expect parse("2024-02-29", :day) == :day(date(2024, 2, 29))
  expect parse("2000-02-29", :day) == :day(date(2000, 2, 29))
  expect parse(each("2025-02-29", "1900-02-29", "2024-02-30"), :day) fails :no_such_date
}

test "a date that isn't in the calendar is refused" {
  expect parse(
    each("2025-04-31", "2025-01-32", "2025-06-00", "2025-00-01", "0000-01-01"),
    :day,
  ) fails :no_such_date
  expect parse(each("2025-13", "2025-00", "0000-01"), :month) fails :no_such_date
  expect parse("0000", :year) fails :no_such_date
}

test "other ways to write a date are refused" {
  text = each(
    "",
    "25",
    "+202",
    "20255",
    "2025-6",
    "2025/06",
    "2025-06-",
    "2025-??",
    "14-03-2026",
    "2025-06-1x",
    "2025-06-01T10:00",
    "２０２５",
  )
  expect parse(text, each(Precision.all)) fails :malformed
}
