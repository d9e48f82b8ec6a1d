fn check_text(text: Str) -> Card {
  var lines = List<Line>()
  for index, line in text.lines() { lines.push(Line(index + 1, copy line.bytes)) }
  check(lines)
}

fn faults_in(text: Str) -> List<(Int, Problem)> {
  _ = check_text(text) catch e { return e.faults.map(fault => (fault.line, fault.problem)) }
  []
}

const intake_day = Date { year: 2026, month: 3, day: 14 }

test "a card's fields may come in any order" {
  card = check_text(
    "z: 1\nvaccination: rabies, 2026, year\n a :2 \nintake: 2026-03-14\nz: 1\nanimal: K-1\nend"
  )
  expect card.animal == "K-1"
  expect card.intake == intake_day
  expect card.vaccinations == [Vaccination { vaccine: "rabies", date: :year(2026) }]
  expect card.extensions.join("|") == "z: 1| a :2 |z: 1"
}

test "a card needs no vaccinations" {
  expect faults_in("animal: K-1\nintake: 2026-03-14\nend") == []
}

test "a late vaccination is found even if the intake line comes after it" {
  late = Vaccination { vaccine: "rabies", date: :year(2027) }
  expect faults_in("animal: K-1\nvaccination: rabies, 2027, year\nintake: 2026-03-14\nend")
    == [(2, :after_intake(late, intake_day))]
}

test "a card has one animal and one intake date" {
  expect faults_in("diet: fish\nend") == [(1, :missing(:animal)), (1, :missing(:intake))]
  expect faults_in("animal: K-1\nintake: 2026-03-14\nanimal: K-1\nintake: 2026-03-14\nend")
    == [(3, :repeated(:animal, 1)), (4, :repeated(:intake, 2))]
}

test "a card that was cut off is rejected" {
  expect faults_in("animal: K-1\nintake: 2026-03-14") == [(2, :no_end)]
}

test "every bad line is reported, in order" {
  expect faults_in("hello\nvaccination: rabies\nintake: soon\nanimal:\nend") == [
    (1, :not_a_field),
    (2, :bad_field(:not_three_parts)),
    (3, :bad_field(:bad_intake("soon", :malformed))),
    (4, :bad_field(:no_animal)),
  ]
}
