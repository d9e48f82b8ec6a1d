fn verdict(dose: Str, months: Months, wait: rules.Wait, intake: Str) -> Verdict {
  precision = dates.Precision.all[dose.count("-")]
  day = Date.parse(intake) else panic("no such day")
  judge(dates.parse(dose, precision), Requirement { vaccine: "rabies", months, wait }, day)
}

test "both ends of the protection count" {
  expect verdict("2025-03-13", 12, 21, "2026-03-14") == :expired
  expect verdict("2025-03-14", 12, 21, "2026-03-14") == :covered
  expect verdict("2026-02-21", 12, 21, "2026-03-14") == :covered
  expect verdict("2026-02-22", 12, 21, "2026-03-14") == :too_recent
  expect verdict("2026-03-14", 12, 0, "2026-03-14") == :covered
  expect verdict("2026-03-14", 12, 1, "2026-03-14") == :too_recent
}

test "protection ends on the last day of a month that's too short" {
  expect verdict("2025-08-31", 6, 0, "2026-02-28") == :covered
  expect verdict("2025-08-31", 6, 0, "2026-03-01") == :expired
  expect verdict("2023-08-31", 6, 0, "2024-02-29") == :covered
  expect verdict("2023-02-28", 12, 0, "2024-02-29") == :expired
  expect verdict("2024-02-29", 12, 0, "2025-03-01") == :expired
}

test "a vague date is judged by each of its days up to intake" {
  expect verdict("2025-03", 12, 21, "2026-03-01") == :covered
  expect verdict("2025-03", 12, 21, each("2026-03-02", "2026-03-31")) == :unsure
  expect verdict("2025-03", 12, 21, "2026-04-01") == :expired
  expect verdict("2026", 12, 0, "2026-03-14") == :covered
  expect verdict("2026", 12, 21, "2026-01-21") == :too_recent
  expect verdict("2026", 12, 21, each("2026-01-22", "2027-01-02")) == :unsure
}

test "a dose is unsure if only the middle of its date protects" {
  expect verdict("2026", 1, 7, "2026-06-15") == :unsure
}

test "a dose that runs out before its wait ends never protects" {
  expect verdict("2026-01-01", 1, 90, "2026-03-31") == :too_recent
  expect verdict("2026-01-01", 1, 90, "2026-04-01") == :expired
  expect verdict("2026", 1, 90, "2026-12-31") == :too_recent
}

test "the ends of the calendar are no different" {
  expect verdict(each("9999", "9999-12-31", "9989-12-31"), 120, 0, "9999-12-31") == :covered
  expect verdict("9999-12", 120, 90, "9999-12-31") == :too_recent
  expect verdict("0001", 1, 90, "0001-01-01") == :too_recent
  expect verdict("0001", 120, 0, "9999-12-31") == :expired
}
