fn until(dose: Str, months: Months, intake: Str = "9999-12-31") -> Text? {
  date = dates.parse(dose, Precision.all[dose.count("-")])
  day = Date.parse(intake) else panic("no such day")
  (try of_dose(date, months, day)).spelling().utf8_lossy()
}

test "a dose runs out on the same day of the month, or on the last of one that's too short" {
  expect until("2025-11-02", 18) == "2027-05-02"
  expect until("2025-08-31", 6) == "2026-02-28"
  expect until("2023-08-31", 6) == "2024-02-29"
  expect until("2023-02-28", 12) == "2024-02-28"
  expect until("2096-02-29", 48) == "2100-02-28"
}

test "a vague dose runs out on a date that's just as vague, even if it has one possible day" {
  expect until("2025-08", 6) == "2026-02"
  expect until("2024", 36) == "2027"
  expect until("2026-03", 12, intake: "2026-03-01") == "2027-03"
  expect until("2026", 12, intake: "2026-01-01") == "2027"
}

test "there's no date for a dose that may run out in either of two years" {
  expect until("2024", each(1, 11, 13, 18, 119)) is none
  expect until("2026", 6, intake: "2026-07-01") is none
  expect until("2026", 6, intake: "2026-06-30") == "2026"
}

test "a year has four digits, or five past 9999" {
  expect until("0001-01-01", 1) == "0001-02-01"
  expect until("9999-11-30", 1) == "9999-12-30"
  expect until("9999-12-31", 2) == "10000-02-29"
  expect until("9999-12-31", 14) == "10001-02-28"
  expect until("9999-12", 1) == "10000-01"
  expect until("9999", 120) == "10009"
  expect until("9999", 6) is none
}
