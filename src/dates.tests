fn date(year: Int, month: Int, day: Int) -> Date {
  Date.of(year, month, day) else panic("no such day")
}

fn month(year: Int, number: Int) -> StatedDate { :month(date(year, number, 1).year_month()) }

test "an exact day may be the limit itself, but no later" {
  limit = date(2026, 3, 14)
  expect StatedDate.day(date(2026, 3, 14)).may_be_on_or_before(limit)
  expect StatedDate.day(date(2025, 12, 31)).may_be_on_or_before(limit)
  expect not StatedDate.day(date(2026, 3, 15)).may_be_on_or_before(limit)
}

test "a vague date needs just one day that isn't after the limit" {
  expect month(2026, 3).may_be_on_or_before(date(2026, 3, 1))
  expect not month(2026, 3).may_be_on_or_before(date(2026, 2, 28))
  expect StatedDate.year(2026).may_be_on_or_before(date(2026, 1, 1))
  expect not StatedDate.year(2026).may_be_on_or_before(date(2025, 12, 31))
  expect not StatedDate.year(9999).may_be_on_or_before(date(2026, 3, 14))
}
