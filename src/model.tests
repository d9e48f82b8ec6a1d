// A slow model of tidying cards, which shares no code with the program. model_agreement.tests
// compares the two.
import system
import ./model_entries { Detail, Entry, Numbered, When }
import ./screen

// A line of standard error, by the line that it names and some words that it has to have.
pub data Complaint { line: Int, words: Text }

// What a run should write.
pub data Prediction { output: List<u8>, complaints: List<Complaint> }

pub fn Prediction.exit_code(self) -> Int {
  if @complaints.any(each => each.words == "rejected") { 1 } else { 0 }
}

pub fn predict(lines: [Numbered]) -> Prediction {
  var output = List<u8>(), complaints = List<Complaint>()
  for card in cards_in(lines) {
    faults = faults_of(card)
    if faults.is_empty() {
      output.extend(tidy_form(card))
      complaints.extend(warnings_of(card))
    } else {
      complaints.push(Complaint { line: card[0].number, words: "rejected" })
      complaints.extend(faults)
    }
  }

  Prediction { output, complaints }
}

// Output is already tidy, so a second run changes no byte of it, and warns of the same lines.
pub fn predict_second_run(output: [u8]) -> Prediction {
  Prediction { output, complaints: warnings_of_tidy(output) }
}

fn cards_in(lines: [Numbered]) -> List<List<Numbered>> {
  var cards: List<List<Numbered>> = [[]]
  for line in lines {
    if line.entry is not :blank { cards[cards.size - 1].push(line) }
    if line.entry is :end { cards.push([]) }
  }

  cards.filter(card => not card.is_empty())
}

fn faults_of(card: [Numbered]) -> List<Complaint> {
  faults = bad_lines(card) + missing_lines(card) + gap_above_animal(card) + nested_lines(card)
  faults.sorted_by(fault => fault.line)
}

// Lists every real day that starts with these parts, so it's empty if the date doesn't exist.
fn days_covered(parts: [Int]) -> List<List<Int>> {
  february = if parts[0] == 2024 { 29 } else { 28 }
  var days = List<List<Int>>()
  for index, length in [31, february, 31, 30, 31, 30, 31, 31, 30, 31, 30, 31] {
    if parts.get(1) is some(month) and month != index + 1 { continue }
    for number in 1..=length {
      day: List<Int> = [parts[0], index + 1, number]
      if day[..parts.size] == parts { days.push(day) }
    }
  }

  days
}

pub fn exists(when: When, detail: Detail) -> Bool {
  not days_covered(when.parts(detail)).is_empty()
}

fn date_complaint(when: When, detail: Detail, intake: When?) -> Text? {
  days = days_covered(when.parts(detail))
  if days.is_empty() { return "doesn't exist" }
  limit = (try intake).parts(:day)
  if days.any(day => day <= limit) { none } else { "after intake" }
}

// A line that's drawn as an extension isn't one if its value hides a field.
fn is_true_extension(entry: Entry) -> Bool {
  entry is :extension(_, value) and not screen.has_field_below(value)
}

// What's wrong with the line itself, on a card that has this intake date.
pub fn entry_complaint(entry: Entry, intake: When?) -> Text? {
  match entry {
    :animal(:empty) | :vaccination(:empty, _, _) => "is blank"
    :animal(:escape_code) | :vaccination(:escape_code, _, _) => "control character"
    :intake(when, :day) => date_complaint(when, :day, none)
    :intake(_, _) => "less detail"
    :mislabeled(_, written, claimed) if written.parts < claimed.parts => "less detail"
    :mislabeled(_, written, claimed) if written.parts > claimed.parts => "more detail"
    :vaccination(_, when, detail) | :mislabeled(when, detail, _) =>
      date_complaint(when, detail, intake)
    :garbled(line) => line.complaint
    :stray(_) => "NAME: VALUE"
    :extension(_, _) if not is_true_extension(entry) => "hides a field"
    :animal(_) | :extension(_, _) | :blank | :end => none
  }
}

fn first_animal(card: [Numbered]) -> Numbered? {
  card.first_where(line => line.entry is :animal(_))
}

fn first_intake(card: [Numbered]) -> Numbered? {
  card.first_where(line => line.entry is :intake(_, _))
}

fn intake_day(card: [Numbered]) -> When? {
  :intake(when, :day) = (try first_intake(card)).entry else return none
  if exists(when, :day) { when } else { none }
}

fn repeat_complaint(card: [Numbered], line: Numbered) -> Text? {
  (field, first) = match line.entry {
    :animal(_) => ("animal", try first_animal(card))
    :intake(_, _) => ("intake", try first_intake(card))
    else => return none
  }

  if first.number == line.number { return none }
  "already has an {field} field, on line {first.number}"
}

// A repeated field is blamed for that, and its value isn't looked at.
fn bad_lines(card: [Numbered]) -> List<Complaint> {
  intake = intake_day(card)
  card.filter_map(line => {
    words = repeat_complaint(card, line) else entry_complaint(line.entry, intake)
    words.map(found => Complaint { line: line.number, words: found })
  })
}

fn missing_lines(card: [Numbered]) -> List<Complaint> {
  top = card[0].number
  last = card[card.size - 1]
  var faults = List<Complaint>()
  if first_animal(card) is none {
    faults.push(Complaint { line: top, words: "no animal field" })
  }

  if first_intake(card) is none {
    faults.push(Complaint { line: top, words: "no intake field" })
  }

  if last.entry is not :end {
    faults.push(Complaint { line: last.number, words: "the input stops" })
  }

  faults
}

fn gap_above_animal(card: [Numbered]) -> List<Complaint> {
  animal = first_animal(card) else return []
  if not card[1..].any(line => line.follows_blank and line.number <= animal.number) { return [] }
  [Complaint { line: card[0].number, words: "may belong to another card" }]
}

fn Numbered.depth(self) -> Int {
  chars = system.decode_file_name(@written()).char_list()
  chars.find_where(c => not c.is_space()) else panic("a card has no blank lines")
}

fn nested_lines(card: [Numbered]) -> List<Complaint> {
  var faults = List<Complaint>()
  for at, line in card {
    if line.entry is :extension(_, _) | :stray(_) { continue }
    extensions = card[..at].filter(each => is_true_extension(each.entry))
    outer = extensions.min_by(each => (each.depth(), -each.number)) else continue
    if outer.depth() < line.depth() {
      words = "part of the extension on line {outer.number},"
      faults.push(Complaint { line: line.number, words })
    }
  }

  faults
}

// The rule for an extension's line, which this reads from its two ends.
fn deserves_warning(line: [u8]) -> Bool {
  var chars = system.decode_file_name(line).lower_ascii().char_list()
  start = chars.find_where(c => not c.is_space()) else return false
  if chars[start] == 'x' and chars.get(start + 1) == '-' { return false }

  while chars[chars.size - 1].is_space() { _ = chars.pop() }
  ["day", "month", "year"].any(word => {
    chars.last_items(word.size) == word.char_list()
      and chars[..chars.size - word.size].last_where(c => not c.is_space()) == ','
  })
}

fn warning_at(line: Int) -> Complaint { Complaint { line, words: ": warning: " } }

fn warnings_of(card: [Numbered]) -> List<Complaint> {
  card
    .filter(line => line.entry is :extension(_, _) and deserves_warning(line.written()))
    .map(line => warning_at(line.number))
}

fn warnings_of_tidy(output: [u8]) -> List<Complaint> {
  var warnings = List<Complaint>()
  for index, line in output.split('\n').list() {
    if deserves_warning(line) and not line.starts_with("vaccination: ") {
      warnings.push(warning_at(index + 1))
    }
  }

  warnings
}

fn tidy_form(card: [Numbered]) -> List<u8> {
  var animal = "", intake = "", vaccinations = "", extensions = List<u8>()
  for line in card {
    match line.entry {
      :animal(name) => animal.add("animal: {name.written}\n")
      :intake(when, detail) => intake.add("intake: {when.written(detail)}\n")
      :vaccination(name, when, detail) =>
        vaccinations.add("vaccination: {name.written}, {when.written(detail)}, {detail.name}\n")
      :mislabeled(when, written, claimed) =>
        vaccinations.add("vaccination: lepto, {when.written(written)}, {claimed.name}\n")
      :extension(_, _) => extensions.extend(line.written())
      :garbled(_) | :stray(_) | :blank | :end => {}
    }
  }

  concat([animal, intake, vaccinations, extensions, "end\n\n"])
}
