import ./screen

test "a familiar name is recognized in any case and spacing" {
  line = each(
    "vaccination:",
    "VACCINATION: a",
    " \tVaccination : a",
    "vaccination\u{a0}: a",
    "\u{feff}vaccination: a",
  )
  expect kind_of(line) == :vaccination
  expect kind_of("Animal: K-1") == :animal
  expect kind_of("intake:2026-03-14\r") == :intake
}

test "any other name makes an extension" {
  expect kind_of(
    each("diet: fish", "x:", "größe: 3", "intake notes: calm", "end: May", "a:intake:b")
  ) == :extension
  expect kind_of([0xff, ':', 0xfe]) == :extension
}

test "lines that aren't fields" {
  expect kind_of(each("", " \t", "\r")) == :blank
  expect kind_of(each("end", " END\r")) == :end
  expect kind_of(each("vaccination rabies, 2025, year", ": no name", "ended")) == :not_a_field
}

test "a run of NULs, as a crash can leave in a file, is never taken for white space" {
  expect kind_of(each("\u{0}\u{0}", "\u{0}\u{0}end")) == :not_a_field
  expect kind_of("\u{0}\u{0}animal: K-1") == :disguised
}

test "a line break before a field's colon doesn't let its value hide another field" {
  expect kind_of("animal\r:\rvaccination: rabies, 2099, year") == :disguised
}

test "a line's indent counts the spaces that the rule for warnings allows, each as one" {
  singles = List.filled_by(256, code => concat([[u8(code)]]))
  characters = List.filled_by(0x10000, code => "{Char.of(u32(code)) else ' '}".into_bytes())
  for gap in (singles + characters).filter(bytes => bytes != ",") {
    is_space = looks_like_vaccination(concat(["a: b,", gap, "day"]))
    expect indent_of(concat([" ", gap, "\ta : ", [u8(0xe9)]])) == if is_space { 3 } else { 1 }
  }
}

test "an animal is any printable text" {
  expect read_animal("animal:  K-7: Zoë, a  beagle \r") == "K-7: Zoë, a  beagle"
  expect read_animal("animal: می\u{200c}شا") == "می\u{200c}شا"
  expect read_animal(each("animal: \u{a0}", "animal: \u{feff} \u{3164}")) fails :no_animal
  expect read_animal(each("animal: a\rb", "animal: \u{1b}[2J")) fails :control_character
  expect read_animal(concat(["animal: ", [u8(0xff)]])) fails :not_utf8
}

test "intake is an exact day" {
  expect read_intake("intake: 2026-03-14 ") == Date { year: 2026, month: 3, day: 14 }
  expect read_intake("intake: 2026-03") fails :bad_intake("2026-03", :wrong_detail(:month))
  expect read_intake("intake: 2026-02-29") fails :bad_intake("2026-02-29", :no_such_date)
  expect read_intake("intake:") fails :bad_intake("", :malformed)
}

test "a vaccination has a vaccine, a date and a precision" {
  expect read_vaccination("vaccination:kennel cough ,2025,\tYear\r")
    == Vaccination { vaccine: "kennel cough", date: :year(2025) }
  expect read_vaccination("vaccination: , 2025, year") fails :no_vaccine
  expect read_vaccination("vaccination: \u{200b}, 2025, year") fails :no_vaccine
  expect read_vaccination("vaccination: rabies, 2025") fails :not_three_parts
  expect read_vaccination("vaccination: rabies, 2025, week") fails :unknown_precision("week")
  expect read_vaccination("vaccination: rabies, 2025, day") fails :bad_vaccination_date(
    "2025",
    :day,
    :wrong_detail(:year),
  )
}

test "two vaccinations on one line aren't taken for one" {
  expect read_vaccination(
    "vaccination: rabies, 2099, year, lepto, 2020, year"
  ) fails :not_three_parts
}

test "a field's name decides its kind, unless its value hides another field" (value: List<u8>) {
  for (name, kind) in [
    ("Animal", Kind.animal),
    (" intake", :intake),
    ("vaccination\t", :vaccination),
    ("vaccinations", :extension),
    ("end", :extension),
    (" ", :not_a_field),
  ] {
    expect kind_of(concat([name, ":", value]))
      == if screen.has_field_below(value) { :disguised } else { kind }
  }
}

test "a line looks like a vaccination if a precision follows its last comma" {
  expect looks_like_vaccination(
    each(
      "vacination: rabies, 2027-01-01, day",
      "vaccine: rabies,MONTH",
      "note:,\u{a0}\tYear\u{3000} \r",
      "a,b: c,,day",
      "x: soon, day",
      "box-worming: x-, month",
      "\u{200b}x-worming: 2026, year",
    )
  )
  expect looks_like_vaccination(concat([[u8(0xe9)], ": ", [u8(0xff)], ", day"]))
  expect not looks_like_vaccination(
    each(
      "walks: day",
      "diet: no chicken, twice a day",
      "vacination: rabies, 2027-01-01",
      "vacination: rabies, 2027, year,",
      "vacination: rabies, 2027, years",
      "vacination: rabies, year, 2027",
      "walks, day: 2",
    )
  )
}

test "a name that begins with x- is a kennel's own, whatever follows" (rest: List<u8>) {
  start = each("x-", "X-", " \t\u{a0}x-")
  expect not looks_like_vaccination(concat([start, rest, ": Drontal, 2026-03, month"]))
}
