// Compares the report with a slow model, which tries each day and shares no code with the program.
import server/scenarios { run_command }
import ./command { with_rules }

// A year, a month and a day, or just the start of those for a vague date.
type Parts = List<Int>

fn written(date: Parts) -> Text {
  date[0].zero_pad(4) + date[1..].map(part => "-{part.zero_pad(2)}").join("")
}

fn month_length(year: Int, month: Int) -> Int {
  is_leap = year % 4 == 0 and (year % 100 != 0 or year % 400 == 0)
  [31, if is_leap { 29 } else { 28 }, 31, 30, 31, 30, 31, 31, 30, 31, 30, 31][month - 1]
}

fn days_covered(date: Parts) -> List<Parts> {
  var days = List<Parts>()
  for month in 1..=12 {
    if date.get(1) is some(stated) and stated != month { continue }
    for day in 1..=month_length(date[0], month) {
      if date.size < 3 or date[2] == day { days.push([date[0], month, day]) }
    }
  }

  days
}

fn days_after(start: Parts, days: Int) -> Parts {
  var year = start[0], month = start[1], day = start[2] + days
  while day > month_length(year, month) {
    day -= month_length(year, month)
    year += month / 12
    month = month % 12 + 1
  }

  [year, month, day]
}

fn months_after(start: Parts, months: Int) -> Parts {
  count = start[0] * 12 + start[1] - 1 + months
  (year, month) = (count / 12, count % 12 + 1)
  [year, month, min(start[2], month_length(year, month))]
}

// Names match if they're in the same group.
table Name | written: Str | group: Int {
  rabies   | "rabies"     | 1
  shouted  | "RABIES"     | 1
  longer   | "rabies 2"   | 2
  accented | "é"          | 3
  capital  | "É"          | 4
}

type Months = Int where 1 <= it <= 120
type Wait = Int where 0 <= it <= 90
data Rule { vaccine: Name, months: Months, wait: Wait, others: List<Name> }
data Shot { name: Name, date: Parts }
data Animal { intake: Parts, shots: List<Shot> }

const verdicts: List<Text> = ["covered", "unsure", "too recent", "expired"]

fn verdict_of(date: Parts, rule: Rule, intake: Parts) -> Text {
  possible = days_covered(date).filter(day => day <= intake)
  protecting =
    possible.count(day => days_after(day, rule.wait) <= intake <= months_after(day, rule.months))
  if protecting == possible.size { return "covered" }
  if protecting > 0 { return "unsure" }
  if possible.any(day => days_after(day, rule.wait) > intake) { "too recent" } else { "expired" }
}

fn until_of(date: Parts, rule: Rule, intake: Parts) -> Text {
  possible = days_covered(date).filter(day => day <= intake)
  ends = possible.map(day => written(months_after(day, rule.months)[..date.size]))
  if ends.all(end => end == ends[0]) { ends[0] } else { "-" }
}

// The fourth and fifth columns, and then the sixth.
fn finding(animal: Animal, rule: Rule) -> (Text, Text) {
  names = rule.others + [rule.vaccine]
  doses = animal.shots
    .filter(shot => names.any(name => name.group == shot.name.group))
    .map(shot => (shot.date, verdict_of(shot.date, rule, animal.intake)))
  for verdict in verdicts {
    dates = doses.filter(dose => dose.1 == verdict).map(dose => dose.0)
    starts = dates.map(date => days_covered(date)[0])
    if starts.max() is some(latest) and starts.find(latest) is some(at) {
      return ("{verdict}\t{written(dates[at])}", until_of(dates[at], rule, animal.intake))
    }
  }

  ("missing\t-", "-")
}

fn card_of(tag: Int, animal: Animal) -> Text {
  shots = animal.shots.map(shot => {
    precision = ["year", "month", "day"][shot.date.size - 1]
    "vaccination: {shot.name.written}, {written(shot.date)}, {precision}\n"
  })

  intake = written(animal.intake)
  "animal: K-{tag}\nintake: {intake}\n{shots.join("")}vaccine: rabies, {intake}, day\nend\n"
}

fn line_of(rule: Rule) -> Text {
  others = rule.others.map(name => ", {name.written}").join("")
  "{rule.vaccine.written}, {rule.months}, {rule.wait}{others}\n"
}

// The command agrees with the model, and says just what it would have said without an option.
// --until adds its column, and changes nothing else.
fn expect_agreement(rules: [Rule], animals: [Animal]) {
  var input = "", report = "", with_until = "", exit_code = 0
  for tag, animal in animals {
    input.add(card_of(tag, animal))
    if animal.shots.any(shot => shot.date[0] == 0 or days_covered(shot.date)[0] > animal.intake) {
      exit_code = 1
      continue
    }

    for rule in rules {
      (found, until) = finding(animal, rule)
      line = "K-{tag}\t{written(animal.intake)}\t{rule.vaccine.written}\t{found}"
      report.add("{line}\n")
      with_until.add("{line}\t{until}\n")
      if not found.starts_with("covered") { exit_code = 1 }
    }
  }

  with_rules(rules.map(rule => line_of(rule)).join(""), () => {
    ending = run_command("--require rules.txt", input: input)
    expect (ending.exit_code, ending.stdout) == (exit_code, report)
    expect ending.stderr == run_command("", input: input).stderr
    expect run_command("--require rules.txt --until", input: input)
      == scenarios.CommandResult { ..ending, stdout: with_until }
  })
}

table Year | number: Int {
  first    | 1
  century  | 2100
  leap     | 2024
  last     | 9999
}

// Dates that are drawn freely seldom fall at an end of the protection, so these are drawn near one.
type Anchor = intake | wait | expiry | year_before
type Nudge = Int where -3 <= it <= 3
type Detail = Int where 1 <= it <= 3
type DayOfYear = Int where 0 <= it < 365
data DrawnShot { name: Name, anchor: Anchor, nudge: Nudge, detail: Detail }
data DrawnAnimal { year: Year, day: DayOfYear, shots: List<DrawnShot> }

fn DrawnShot.near(self, intake: Parts, rule: Rule) -> Shot {
  (months, days) = match @anchor {
    :intake => (0, 0)
    :wait => (0, rule.wait)
    :expiry => (rule.months, 0)
    :year_before => (12, 0)
  }

  // The calendar repeats every 400 years, so this goes back by going forward.
  shifted = days_after(months_after(intake, 4800 - months), 146_097 - days + @nudge)
  date: Parts = [(shifted[0] - 800).clamp(0, 9999), shifted[1], shifted[2]]
  Shot { name: @name, date: months_after(date, 0)[..@detail] }
}

test "the report agrees with the model on any rules, with doses near the ends of their protection" (
  first: Rule,
  others: List<Rule>,
  drawn: List<DrawnAnimal>,
) with scenarios {
  var rules: List<Rule> = [first]
  for other in others {
    if rules.all(rule => rule.vaccine.group != other.vaccine.group) { rules.push(other) }
  }

  expect_agreement(rules, drawn.map(animal => {
    intake = days_after([animal.year.number, 1, 1], animal.day)
    Animal { intake, shots: animal.shots.map(shot => shot.near(intake, first)) }
  }))
}

test "the report agrees with the model at each precision, on every day until a dose has run out"
    with scenarios {
  date = each<Parts>([2023], [2023, 12], [2024, 1], [2023, 12, 31], [2024, 1, 29])
  rules = [
    Rule { vaccine: :rabies, months: 1, wait: 0, others: [] },
    Rule { vaccine: :longer, months: 2, wait: 21, others: [:shouted] },
    Rule { vaccine: :accented, months: 1, wait: 30, others: [:rabies] },
    Rule { vaccine: :capital, months: 2, wait: 90, others: [:rabies] },
  ]

  days = days_covered(date)
  var animals = List<Animal>()
  for later in 0..days.size + 92 {
    animals.push(Animal {
      intake: days_after(days[0], later),
      shots: [Shot { name: :rabies, date }],
    })
  }

  expect_agreement(rules, animals)
}
