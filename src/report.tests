fn report_on(vaccinations: [Text], rules_file: Str) -> Report {
  middle = vaccinations.map(each => "vaccination: {each}\n").join("")
  text = "animal: K-1 Rex\nintake: 2026-03-14\n{middle}end"
  card = cards.check(cards.numbered(text.lines().map(line => copy line.bytes)))
  write(card, Request { requirements: rules.parse(rules_file), shows_expiry: false })
}

// The last two columns, when rabies shots last for 36 months after a wait of 21 days.
fn finding(doses: [Str]) -> Text {
  report = report_on(doses.map(dose => "rabies, {dose}"), "rabies, 36, 21")
  report.lines.utf8_lossy().trim().split('\t').list()[3..].join(" ")
}

test "each requirement has a line, in order, with the vaccine as the rules spell it" {
  vaccinations: [Text] = ["dhpp, 2025-06, month", "rabies, 2024, year"]
  expect report_on(vaccinations, "RABIES, 36, 21\nlepto, 12, 0\nParvo, 12, 7, DAPP, DHPP")
    == Report {
      lines: """
        K-1 Rex\t2026-03-14\tRABIES\tcovered\t2024
        K-1 Rex\t2026-03-14\tlepto\tmissing\t-
        K-1 Rex\t2026-03-14\tParvo\tcovered\t2025-06\n
        """.bytes,
      is_all_covered: false,
    }

  expect report_on(vaccinations, "rabies, 36, 21\nparvo, 12, 7, DHPP").is_all_covered
  expect not report_on(vaccinations, "rabies, 24, 21\nparvo, 12, 7, DHPP").is_all_covered
}

test "a name matches whole, ignoring only the case of A to Z" {
  expect report_on(["RAGE éT, 2025, year"], "rage ét, 36, 0").is_all_covered
  name = each("rage Ét", "rage  ét", "rage", "rage ét 2", "rage\u{200b} ét")
  expect report_on(["{name}, 2025, year"], "rage ét, 36, 0").lines.ends_with("\tmissing\t-\n")
}

test "the best verdict decides, whatever the order or the dates" {
  expect finding([]) == "missing -"
  expect finding(["2020, year"]) == "expired 2020"
  expect finding(["2020, year", "2026-03, month"]) == "too recent 2026-03"
  expect finding(["2026-03, month", "2023, year", "2020, year"]) == "unsure 2023"
  expect finding(["2026, year", "2024, year", "2026-03, month"]) == "covered 2024"
}

test "among doses with the best verdict, the one that begins latest decides, or else the first" {
  expect finding(["2025, year", "2025-01-02, day", "2024-12, month"]) == "covered 2025-01-02"
  expect finding(["2025-01, month", "2025, year", "2025-01-01, day"]) == "covered 2025-01"
  expect finding(["2025-01-01, day", "2025-01, month"]) == "covered 2025-01-01"
}
