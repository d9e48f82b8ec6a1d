// Compares the whole command with a slow model, which shares no code with it.
import system
import server/scenarios { start_command }
import ./main as program
import ./screen

// There are few values, so that dates often tie, and some of them aren't in the calendar.
table Year | number: Int {
  common   | 2023
  leap     | 2024
  century  | 2100
}

table Month | number: Int {
  january   | 1
  february  | 2
  april     | 4
  december  | 12
  beyond    | 13
}

table Day      | number: Int {
  first        | 1
  second       | 2
  leap_day     | 29
  thirty_first | 31
}

table Detail | parts: Int {
  year       | 1
  month      | 2
  day        | 3
}

data When { year: Year, month: Month, day: Day }

fn When.parts(self, detail: Detail) -> List<Int> {
  [@year.number, @month.number, @day.number][..detail.parts]
}

fn When.written(self, detail: Detail) -> Text { @parts(detail).map(n => n.zero_pad(2)).join("-") }

// Lists every real day that starts with these parts, so it's empty if the date doesn't exist.
fn days_covered(parts: [Int]) -> List<List<Int>> {
  february = if parts[0] == 2024 { 29 } else { 28 }
  var days = List<List<Int>>()
  for index, length in [31, february, 31, 30, 31, 30, 31, 31, 30, 31, 30, 31] {
    if parts.get(1) is some(month) and month != index + 1 { continue }
    for number in 1..=length {
      day: List<Int> = [parts[0], index + 1, number]
      if day[..parts.size] == parts { days.push(day) }
    }
  }

  days
}

fn When.exists(self, detail: Detail) -> Bool { not days_covered(@parts(detail)).is_empty() }

// The name of an animal or a vaccine.
table Name    | written: Str    | is_good: Bool {
  word        | "rabies"        | true
  phrase      | "Kennel  Cough" | true
  with_colon  | "K-7: Zoë"      | true
  keyword     | "end"           | true
  empty       | ""              | false
  escape_code | "a\u{1b}[2J"    | false
}

table Label  | written: Str {
  plain      | "diet"
  padded     | " Note "
  longer     | "intake notes"
  closing    | "end"
  misspelled | "vacination"
  own        | "x-worming"
  padded_own | "\u{a0} X-"
  almost_own | "x ray-"
}

table Stray  | written: Str {
  no_colon   | "vaccination rabies, 2023, year"
  no_name    | " : fish"
  bare_name  | "animal"
  almost_end | "end."
}

table Garbled   | written: Str                                         | complaint: Str {
  no_precision  | "vaccination: rabies, 2023"                          | "two commas"
  odd_precision | "vaccination: rabies, 2023, years"                   | "the precision is"
  odd_date      | "vaccination: rabies, 2023/01, month"                | "isn't written as"
  run_together  | "vaccination: rabies, 2023, year, lepto, 2023, year" | "two commas"
}

// One line of input.
type Entry =
  | animal(Name)
  | intake(When, Detail)
  | vaccination(Name, When, Detail)
  | mislabeled(When, written: Detail, claimed: Detail)
  | garbled(Garbled)
  | extension(Label, value: List<u8>)
  | stray(Stray)
  | blank
  | end

fn Entry.written(self) -> List<u8> {
  text: Text = match self {
    :animal(name) => "ANIMAL :{name.written} "
    :intake(when, detail) => "intake:{when.written(detail)}"
    :vaccination(name, when, detail) =>
      "Vaccination:{name.written} ,{when.written(detail)},  {detail.name}\r"
    :mislabeled(when, written, claimed) =>
      "vaccination: lepto, {when.written(written)}, {claimed.name}"
    :garbled(line) => line.written
    :extension(label, value) => return concat([label.written, ":", value.replace("\n", "\r")])
    :stray(line) => line.written
    :blank => " "
    :end => "end"
  }

  text.into_bytes()
}

table Margin | written: Str {
  flush      | ""
  space      | " "
  tab        | "\t"
  wide       | "\u{3000}"
  double     | "  "
  mixed      | "\u{a0}\r "
}

data Numbered { number: Int, entry: Entry, margin: Margin, follows_blank: Bool }

// The lines take the margins in turn, so just one margin indents them evenly.
fn numbered(entries: [Entry], margins: [Margin]) -> List<Numbered> {
  List.filled_by(entries.size, index => Numbered {
    number: index + 1,
    entry: entries[index],
    margin: if margins.is_empty() { :flush } else { margins[index % margins.size] },
    follows_blank: index > 0 and entries[index - 1] is :blank,
  })
}

fn Numbered.written(self) -> List<u8> { concat([@margin.written, @entry.written(), "\n"]) }

fn Numbered.depth(self) -> Int {
  chars = system.decode_file_name(@written()).char_list()
  chars.find_where(c => not c.is_space()) else panic("a card has no blank lines")
}

// A line of standard error, by the line that it names and some words that it has to have.
data Complaint { line: Int, words: Text }

fn date_complaint(when: When, detail: Detail, intake: When?) -> Text? {
  days = days_covered(when.parts(detail))
  if days.is_empty() { return "doesn't exist" }
  limit = (try intake).parts(:day)
  if days.any(day => day <= limit) { none } else { "after intake" }
}

// A line that's drawn as an extension isn't one if its value hides a field.
fn is_true_extension(entry: Entry) -> Bool {
  entry is :extension(_, value) and not screen.has_field_below(value)
}

// What's wrong with the line itself, on a card that has this intake date.
fn Entry.complaint(self, intake: When?) -> Text? {
  match self {
    :animal(:empty) | :vaccination(:empty, _, _) => "is blank"
    :animal(:escape_code) | :vaccination(:escape_code, _, _) => "control character"
    :intake(when, :day) => date_complaint(when, :day, none)
    :intake(_, _) => "less detail"
    :mislabeled(_, written, claimed) if written.parts < claimed.parts => "less detail"
    :mislabeled(_, written, claimed) if written.parts > claimed.parts => "more detail"
    :vaccination(_, when, detail) | :mislabeled(when, detail, _) =>
      date_complaint(when, detail, intake)
    :garbled(line) => line.complaint
    :stray(_) => "NAME: VALUE"
    :extension(_, _) if not is_true_extension(self) => "hides a field"
    :animal(_) | :extension(_, _) | :blank | :end => none
  }
}

fn first_animal(card: [Numbered]) -> Numbered? {
  card.first_where(line => line.entry is :animal(_))
}

fn first_intake(card: [Numbered]) -> Numbered? {
  card.first_where(line => line.entry is :intake(_, _))
}

fn intake_day(card: [Numbered]) -> When? {
  :intake(when, :day) = (try first_intake(card)).entry else return none
  if when.exists(:day) { when } else { none }
}

fn repeat_complaint(card: [Numbered], line: Numbered) -> Text? {
  (field, first) = match line.entry {
    :animal(_) => ("animal", try first_animal(card))
    :intake(_, _) => ("intake", try first_intake(card))
    else => return none
  }

  if first.number == line.number { return none }
  "already has an {field} field, on line {first.number}"
}

// A repeated field is blamed for that, and its value isn't looked at.
fn bad_lines(card: [Numbered]) -> List<Complaint> {
  intake = intake_day(card)
  card.filter_map(line => {
    words = repeat_complaint(card, line) else line.entry.complaint(intake)
    words.map(found => Complaint { line: line.number, words: found })
  })
}

fn missing_lines(card: [Numbered]) -> List<Complaint> {
  top = card[0].number
  last = card[card.size - 1]
  var faults = List<Complaint>()
  if first_animal(card) is none {
    faults.push(Complaint { line: top, words: "no animal field" })
  }

  if first_intake(card) is none {
    faults.push(Complaint { line: top, words: "no intake field" })
  }

  if last.entry is not :end {
    faults.push(Complaint { line: last.number, words: "the input stops" })
  }

  faults
}

fn gap_above_animal(card: [Numbered]) -> List<Complaint> {
  animal = first_animal(card) else return []
  if not card[1..].any(line => line.follows_blank and line.number <= animal.number) { return [] }
  [Complaint { line: card[0].number, words: "may belong to another card" }]
}

fn nested_lines(card: [Numbered]) -> List<Complaint> {
  var faults = List<Complaint>()
  for at, line in card {
    if line.entry is :extension(_, _) | :stray(_) { continue }
    extensions = card[..at].filter(each => is_true_extension(each.entry))
    outer = extensions.min_by(each => (each.depth(), -each.number)) else continue
    if outer.depth() < line.depth() {
      words = "part of the extension on line {outer.number},"
      faults.push(Complaint { line: line.number, words })
    }
  }

  faults
}

fn faults_of(card: [Numbered]) -> List<Complaint> {
  faults = bad_lines(card) + missing_lines(card) + gap_above_animal(card) + nested_lines(card)
  faults.sorted_by(fault => fault.line)
}

// The rule for an extension's line, which this reads from its two ends.
fn deserves_warning(line: [u8]) -> Bool {
  var chars = system.decode_file_name(line).lower_ascii().char_list()
  start = chars.find_where(c => not c.is_space()) else return false
  if chars[start] == 'x' and chars.get(start + 1) == '-' { return false }

  while chars[chars.size - 1].is_space() { _ = chars.pop() }
  ["day", "month", "year"].any(word => {
    chars.last_items(word.size) == word.char_list()
      and chars[..chars.size - word.size].last_where(c => not c.is_space()) == ','
  })
}

fn warning_at(line: Int) -> Complaint { Complaint { line, words: ": warning: " } }

fn warnings_of(card: [Numbered]) -> List<Complaint> {
  card
    .filter(line => line.entry is :extension(_, _) and deserves_warning(line.written()))
    .map(line => warning_at(line.number))
}

fn warnings_of_tidy(output: [u8]) -> List<Complaint> {
  var warnings = List<Complaint>()
  for index, line in output.split('\n').list() {
    if deserves_warning(line) and not line.starts_with("vaccination: ") {
      warnings.push(warning_at(index + 1))
    }
  }

  warnings
}

fn tidy_form(card: [Numbered]) -> List<u8> {
  var animal = "", intake = "", vaccinations = "", extensions = List<u8>()
  for line in card {
    match line.entry {
      :animal(name) => animal.add("animal: {name.written}\n")
      :intake(when, detail) => intake.add("intake: {when.written(detail)}\n")
      :vaccination(name, when, detail) =>
        vaccinations.add("vaccination: {name.written}, {when.written(detail)}, {detail.name}\n")
      :mislabeled(when, written, claimed) =>
        vaccinations.add("vaccination: lepto, {when.written(written)}, {claimed.name}\n")
      :extension(_, _) => extensions.extend(line.written())
      :garbled(_) | :stray(_) | :blank | :end => {}
    }
  }

  concat([animal, intake, vaccinations, extensions, "end\n\n"])
}

fn cards_in(lines: [Numbered]) -> List<List<Numbered>> {
  var cards: List<List<Numbered>> = [[]]
  for line in lines {
    if line.entry is not :blank { cards[cards.size - 1].push(line) }
    if line.entry is :end { cards.push([]) }
  }

  cards.filter(card => not card.is_empty())
}

// This avoids run_command, whose output is text, since an extension needn't be UTF-8.
fn expect_run(input: [u8], output: [u8], complaints: [Complaint]) {
  process = start_command("", piped_input: input)
  expect process.wait_for_exit(1m)
    == if complaints.any(each => each.words == "rejected") { 1 } else { 0 }
  expect process.stdout_bytes() == output

  stderr = process.stderr()
  printed = stderr.lines().map(words => {
    line = words.split(':').get(1)?.to_int() else panic("a complaint has a line number")
    Complaint { line, words }
  })

  expect printed.map(each => each.line) == complaints.map(each => each.line)

  // The faults of one line may come in any order.
  for wanted in complaints {
    from = printed.partition_point(each => each.line < wanted.line)
    expect printed[from..].any(
      each => each.line == wanted.line and each.words.contains(wanted.words)
    )
  }
}

// The command agrees with the model, and its output is already tidy.
fn expect_agreement(entries: [Entry], margins: [Margin] = []) {
  lines = numbered(entries, margins)
  var output = List<u8>(), complaints = List<Complaint>()
  for card in cards_in(lines) {
    faults = faults_of(card)
    if faults.is_empty() {
      output.extend(tidy_form(card))
      complaints.extend(warnings_of(card))
    } else {
      complaints.push(Complaint { line: card[0].number, words: "rejected" })
      complaints.extend(faults)
    }
  }

  scenarios.run(program.main, autostart: false, () => {
    expect_run(lines.flat_map(line => line.written()), output, complaints)
    expect_run(output, output, warnings_of_tidy(output))
  })
}

// A value that's drawn freely seldom ends as a vaccination does, so these pieces go after it.
table Gap   | written: Str {
  nothing   | ""
  space     | " "
  mixed     | "\t\u{a0}\r"
  invisible | "\u{200b}"
}

table Word | written: Str {
  day      | "day"
  month    | "MONTH"
  year     | "Year"
  plural   | "days"
  phrase   | "a day"
  split    | "mon th"
  listed   | "year,"
}

data Ending { has_comma: Bool, before: Gap, word: Word, after: Gap }

fn Ending.written(self) -> Text {
  comma = if @has_comma { "," } else { "" }
  "{comma}{@before.written}{@word.written}{@after.written}"
}

// Lines that are drawn freely seldom make a whole card, so these are drawn around a frame.
type Field =
  | vaccination(Name, When, Detail)
  | mislabeled(When, written: Detail, claimed: Detail)
  | extension(Label, value: List<u8>)
  | lookalike(Label, value: List<u8>, Ending)
  | blank

fn Field.entry(self) -> Entry {
  match self {
    :vaccination(name, when, detail) => :vaccination(name, when, detail)
    :mislabeled(when, written, claimed) => :mislabeled(when, written, claimed)
    :extension(label, value) => :extension(label, value)
    :lookalike(label, value, ending) => :extension(label, concat([value, ending.written()]))
    :blank => :blank
  }
}

data Sample { animal: Name, intake: When, above: List<Field>, below: List<Field> }
  where animal.is_good

// The animal comes as late as it may, which is just above the first blank line.
fn Sample.entries(self) -> List<Entry> {
  var entries = @above.map(field => field.entry())
  entries.push(:intake(@intake, :day))
  entries.extend(@below.map(field => field.entry()))
  entries.insert(entries.find(:blank) else entries.size, :animal(@animal))
  entries + [Entry.end]
}

const leap_day = When { year: :leap, month: :february, day: :leap_day }

// The sample with a real intake date, and without the lines that would get it rejected.
fn Sample.mended(self) -> List<Entry> {
  intake = if @intake.exists(:day) { @intake } else { leap_day }
  Sample { ..self, intake }.entries().filter(entry => entry.complaint(intake) is none)
}

test "whole cards, with any dates" (samples: List<Sample>) with scenarios {
  expect_agreement(samples.flat_map(sample => sample.entries()))
}

type Slip = lose | repeat | move_to(u8) | insert(Entry) | cut_off

test "good cards, with one slip among them" (first: Sample, second: Sample, slip: Slip, place: u8)
    with scenarios {
  var entries = first.mended() + second.mended()
  at = Int(place) % entries.size
  entry = entries[at]
  match slip {
    :lose => _ = entries.remove(at)
    :repeat => entries.insert(at, entry)
    :move_to(other) => {
      _ = entries.remove(at)
      entries.insert(Int(other) % entries.size, entry)
    }
    :insert(extra) => entries.insert(at, extra)
    :cut_off => entries.truncate(at)
  }

  expect_agreement(entries)
}

test "good cards, with any lines and a blank one between them" (
  first: Sample,
  between: List<Field>,
  second: Sample,
) with scenarios {
  added = between.map(field => field.entry()) + [Entry.blank]
  expect_agreement(first.mended() + added + second.mended())
}

test "any lines in any order" (entries: List<Entry>) with scenarios { expect_agreement(entries) }

test "any lines, with any margins" (entries: List<Entry>, margins: List<Margin>) with scenarios {
  expect_agreement(entries, margins)
}

test "good cards, with any margins" (first: Sample, second: Sample, margins: List<Margin>)
    with scenarios {
  expect_agreement(first.mended() + second.mended(), margins)
}

test "every way to indent the lines of a card to three depths" with scenarios {
  card: List<Entry> = [
    :extension(:plain, []),
    :animal(:word),
    :extension(:own, [0xe9]),
    :intake(leap_day, :day),
    :vaccination(:word, leap_day, :year),
    :end,
  ]
  var ways: List<List<Margin>> = [[]]
  for _ in card {
    ways =
      ways.flat_map(way => [Margin.flush, Margin.wide, Margin.double].map(margin => way + [margin]))
  }

  expect_agreement(card.repeat(ways.size), ways.flatten())
}

const few_lines: List<Entry> = [
  :animal(:with_colon),
  :intake(leap_day, :day),
  :vaccination(:phrase, leap_day, :month),
  :vaccination(:word, When { ..leap_day, month: :april }, :month),
  :extension(:closing, ['\r']),
  :extension(:plain, "fish\rintake:"),
  :stray(:almost_end),
  :blank,
]

fn arrangements(size: Int) -> List<List<Entry>> {
  if size == 0 { return [[]] }
  arrangements(size - 1).flat_map(start => few_lines.map(entry => start + [entry]))
}

test "every card of up to four lines and an end" with scenarios {
  expect_agreement(arrangements(each(0..5)).flat_map(card => card + [Entry.end]))
}

test "every card that's cut off after up to two lines" with scenarios {
  expect_agreement(each(arrangements(2)))
}

test "every label with every ending, on a card that passes or one that doesn't" with scenarios {
  var entries: List<Entry> = [:animal(each(Name.word, Name.empty)), :intake(leap_day, :day)]
  for label in Label.all {
    for before in Gap.all {
      for word in Word.all {
        for after in Gap.all {
          for has_comma in [true, false] {
            ending = Ending { has_comma, before, word, after }
            entries.push(Field.lookalike(label, [0xe9], ending).entry())
          }
        }
      }
    }
  }

  expect_agreement(entries + [Entry.end])
}
