// One line of a card: what kind it is, and what a familiar field's value means.

import time { Date }
import unicode
import ./dates { DateProblem, Precision, StatedDate }

pub const byte_order_mark = "\u{feff}"

pub type Kind = blank | end | animal | intake | vaccination | extension | not_a_field

// A familiar name is recognized generously, since a vaccination that was taken for an extension
// would go unchecked. Files that were joined together can have a byte-order mark on any line.
fn keyword(name: [u8]) -> Text {
  unicode.trim(name.utf8_lossy().trim_prefix(byte_order_mark)).lower_ascii()
}

pub fn kind_of(line: [u8]) -> Kind {
  (name, value) = line.cut(':')
  kind_named(keyword(name), has_colon: value is not none)
}

table kind_named(name: Str, has_colon: Bool) -> Kind {
  ""            | false => :blank
  "end"         | false => :end
  _             | false => :not_a_field
  ""            | true  => :not_a_field
  "animal"      | true  => :animal
  "intake"      | true  => :intake
  "vaccination" | true  => :vaccination
  _             | true  => :extension
}

pub data Vaccination { vaccine: Text, date: StatedDate }

pub type FieldProblem =
  | not_utf8
  | control_character
  | no_animal
  | no_vaccine
  | not_three_parts
  | unknown_precision(Text)
  | bad_intake(written: Text, DateProblem)
  | bad_vaccination_date(written: Text, stated: Precision, DateProblem)

fn value_of(line: [u8]) -> Str {
  (_, some(value)) = line.cut(':') else panic("a field has a colon")
  value.utf8() else fail FieldProblem.not_utf8
}

fn tidy_name(text: Str) -> Text {
  name = unicode.trim(text)
  if name.chars.any(c => c.is_unsafe_to_print()) { fail FieldProblem.control_character }
  name
}

pub fn read_animal(line: [u8]) -> Text {
  animal = tidy_name(value_of(line))
  if animal.is_empty() { fail FieldProblem.no_animal }
  animal
}

pub fn read_intake(line: [u8]) -> Date {
  written = unicode.trim(value_of(line))
  date = dates.parse(written, :day) catch e { fail FieldProblem.bad_intake(written, e) }
  :day(day) = date else panic("a date is read at the precision that was asked for")
  day
}

// A vaccine's name can't have a comma. If it could, two vaccinations that ran together on one line
// would be read as one, and the first date would go unchecked.
pub fn read_vaccination(line: [u8]) -> Vaccination {
  [name, date_part, precision_part] =
    value_of(line).split(',').list() else fail FieldProblem.not_three_parts
  vaccine = tidy_name(name)
  if vaccine.is_empty() { fail FieldProblem.no_vaccine }

  word = unicode.trim(precision_part)
  precision = Precision.from_name(word.lower_ascii()) else fail FieldProblem.unknown_precision(word)
  written = unicode.trim(date_part)
  date = dates.parse(written, precision) catch e {
    fail FieldProblem.bad_vaccination_date(written, precision, e)
  }

  Vaccination { vaccine, date }
}
