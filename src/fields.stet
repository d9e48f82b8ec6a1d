// One line of a card: what kind it is, and what a familiar field's value means.

import time { Date }
import unicode
import ./appearance
import ./dates { DateProblem, Precision, StatedDate }

pub const byte_order_mark = "\u{feff}"

pub type Kind =
  | blank
  | end
  | animal
  | intake
  | vaccination
  | extension
  | not_a_field
  | disguised  // A person would see a familiar field here that wouldn't be checked.

// A familiar name is recognized generously, since a vaccination that was taken for an extension
// would go unchecked. Files that were joined together can have a byte-order mark on any line.
fn keyword(name: [u8]) -> Text {
  unicode.trim(name.utf8_lossy().trim_prefix(byte_order_mark)).lower_ascii()
}

// A disguised line is refused and not mended, since what can't be seen in it may be damage.
pub fn kind_of(line: [u8]) -> Kind {
  kind = kind_as_written(line)
  for index, shown in appearance.visible_lines(line) {
    is_checked = index == 0 and kind.is_familiar()
    if kind_as_written(shown).is_familiar() and not is_checked { return :disguised }
  }

  kind
}

fn Kind.is_familiar(self) -> Bool { self is :animal | :intake | :vaccination }

fn kind_as_written(line: [u8]) -> Kind {
  (name, value) = line.cut(':')
  kind_named(keyword(name), has_colon: value is not none)
}

table kind_named(name: Str, has_colon: Bool) -> Kind {
  ""            | false => :blank
  "end"         | false => :end
  _             | false => :not_a_field
  ""            | true  => :not_a_field
  "animal"      | true  => :animal
  "intake"      | true  => :intake
  "vaccination" | true  => :vaccination
  _             | true  => :extension
}

// Whether an extension's line ends as a vaccination does, and isn't marked as a kennel's own.
pub fn looks_like_vaccination(line: [u8]) -> Bool {
  (start, some(ending)) = line.cut_last(',') else return false
  word = ending.utf8() else return false
  Precision.from_name(unicode.trim(word).lower_ascii()) is not none
    and not unicode.trim(start.utf8_lossy()).first_bytes(2).equals_no_case_ascii("x-")
}

// Counts the spaces that a line begins with. Each is one, however wide it looks.
pub fn indent_of(line: [u8]) -> Int {
  var indent = 0, at = 0
  while line.decode_char(at) is some((c, size)) and c.is_space() {
    indent += 1
    at += size
  }

  indent
}

pub data Vaccination { vaccine: Text, date: StatedDate }

pub type FieldProblem =
  | not_utf8
  | control_character
  | no_animal
  | no_vaccine
  | not_three_parts
  | unknown_precision(Text)
  | bad_intake(written: Text, DateProblem)
  | bad_vaccination_date(written: Text, stated: Precision, DateProblem)

// The text after a line's first colon.
spec fn written_value(line: [u8]) -> Str? { (try line.cut(':').1).utf8() }

// It's safe to show, and there's something to see.
pub spec fn is_name(text: Str) -> Bool {
  every c in text.chars { not c.is_unsafe_to_print() }
    and any c in text.chars { not c.is_space() and not unicode.is_default_ignorable(c) }
}

pub spec fn states_animal(line: [u8], animal: Str) -> Bool {
  written_value(line) is some(value) and unicode.trim(value) == animal and is_name(animal)
}

pub spec fn states_intake(line: [u8], day: Date) -> Bool {
  written_value(line) is some(value) and dates.states(unicode.trim(value), :day(day))
}

pub spec fn trimmed(part: [u8]) -> Str { unicode.trim(part.utf8() else "") }

pub spec fn states_vaccination(line: [u8], vaccination: Vaccination) -> Bool {
  value = written_value(line) else return false
  parts = value.parts(',')
  parts.size == 3
    and trimmed(parts[0]) == vaccination.vaccine
    and is_name(vaccination.vaccine)
    and dates.states(trimmed(parts[1]), vaccination.date)
    and trimmed(parts[2]).lower_ascii() == dates.precision_word(vaccination.date)
}

fn value_of(line: [u8]) -> Str {
  (_, some(value)) = line.cut(':') else panic("a field has a colon")
  value.utf8() else fail FieldProblem.not_utf8
}

fn tidy_name(text: Str) -> Text {
  name = unicode.trim(text)
  if name.chars.any(c => c.is_unsafe_to_print()) { fail FieldProblem.control_character }
  name
}

pub fn read_animal(line: [u8]) -> Text {
  claim if succeeds { states_animal(line, result) }
  claim every animal: Text {
    if states_animal(line, animal) { succeeds and result == animal }
  }

  animal = tidy_name(value_of(line))
  if appearance.shows_nothing(animal) { fail FieldProblem.no_animal }
  animal
}

pub fn read_intake(line: [u8]) -> Date {
  claim if succeeds { states_intake(line, result) }
  claim every day: Date {
    if states_intake(line, day) { succeeds and result == day }
  }

  written = unicode.trim(value_of(line))
  date = dates.parse(written, :day) catch e { fail FieldProblem.bad_intake(written, e) }
  :day(day) = date else panic("a date is read at the precision that was asked for")
  day
}

// Reads a vaccine's name from one of a line's parts, which commas divide.
pub fn read_vaccine(part: Str) -> Text {
  vaccine = tidy_name(part)
  if appearance.shows_nothing(vaccine) { fail FieldProblem.no_vaccine }
  vaccine
}

// A vaccine's name can't have a comma. If it could, two vaccinations that ran together on one line
// would be read as one, and the first date would go unchecked.
pub fn read_vaccination(line: [u8]) -> Vaccination {
  claim if succeeds { states_vaccination(line, result) }
  claim every stated: Vaccination {
    if states_vaccination(line, stated) { succeeds and result == stated }
  }

  [name, date_part, precision_part] =
    value_of(line).split(',').list() else fail FieldProblem.not_three_parts
  vaccine = read_vaccine(name)

  word = unicode.trim(precision_part)
  precision = Precision.from_name(word.lower_ascii()) else fail FieldProblem.unknown_precision(word)
  written = unicode.trim(date_part)
  date = dates.parse(written, precision) catch e {
    fail FieldProblem.bad_vaccination_date(written, precision, e)
  }

  Vaccination { vaccine, date }
}
