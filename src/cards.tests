// Numbers the lines from 1, as if they began an input. They can't be blank, since a card has none.
pub fn numbered(lines: [List<u8>]) -> List<Line> {
  List.filled_by(lines.size, at => Line(at + 1, lines[at]))
}

fn faults_in(lines: [List<u8>]) -> List<(Int, Problem)> {
  _ = check(numbered(lines)) catch e { return e.faults.map(fault => (fault.line, fault.problem)) }
  []
}

const intake_day = Date { year: 2026, month: 3, day: 14 }

test "a card's fields may come in any order" {
  card = check(numbered([
    "z: 1",
    "vaccination: rabies, 2026, year",
    " a :2 ",
    "intake: 2026-03-14",
    "z: 1",
    "animal: K-1",
    "end",
  ]))
  expect card.animal == "K-1"
  expect card.intake == intake_day
  expect card.vaccinations == [Vaccination { vaccine: "rabies", date: :year(2026) }]
  expect card.extensions.join("|") == "z: 1| a :2 |z: 1"
}

test "a card needs no vaccinations" {
  expect faults_in(["animal: K-1", "intake: 2026-03-14", "end"]) == []
}

test "a late vaccination is found even if the intake line comes after it" {
  late = Vaccination { vaccine: "rabies", date: :year(2027) }
  expect faults_in(["animal: K-1", "vaccination: rabies, 2027, year", "intake: 2026-03-14", "end"])
    == [(2, :after_intake(late, intake_day))]
}

test "a card has one animal and one intake date" {
  expect faults_in(["diet: fish", "end"]) == [(1, :missing(:animal)), (1, :missing(:intake))]
  expect faults_in([
    "animal: K-1", "intake: 2026-03-14", "animal: K-1", "intake: 2026-03-14", "end",
  ]) == [(3, :repeated(:animal, 1)), (4, :repeated(:intake, 2))]
}

test "a card that was cut off is rejected" {
  expect faults_in(["animal: K-1", "intake: 2026-03-14"]) == [(2, :no_end)]
}

test "every bad line is reported, in order" {
  expect faults_in(["hello", "vaccination: rabies", "intake: soon", "animal:", "end"]) == [
    (1, :not_a_field),
    (2, :bad_field(:not_three_parts)),
    (3, :bad_field(:bad_intake("soon", :malformed))),
    (4, :bad_field(:no_animal)),
  ]
}
