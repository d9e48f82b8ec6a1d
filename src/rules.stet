// The rules file, which lists the vaccines that an animal has to be covered by.

import unicode
import ./appearance
import ./fields { FieldProblem, byte_order_mark }

pub type Months = Int where 1 <= it <= 120
pub type Wait = Int where 0 <= it <= 90  // in days

pub data Requirement { vaccine: Text, months: Months, wait: Wait, other_names: List<Text> = [] }

// With no requirement, a valid card would leave no trace in the report.
pub type Requirements = List<Requirement> where not it.is_empty()

pub type Mistake =
  | not_utf8
  | stray_byte_order_mark
  | stray_hash
  | too_few_parts
  | bad_name(FieldProblem)
  | all_digits(name: Text)
  | bad_months(Text)
  | bad_wait(Text)
  | repeated(first_line: Int)
  | broken_comment

pub data BadLine { number: Int, mistake: Mistake }
pub type Refusal = bad_lines(List<BadLine>) | no_requirement

spec fn states(line: [u8], requirement: Requirement) -> Bool {
  text = line.utf8() else return false
  parts = text.parts(',')
  parts.size == 3 + requirement.other_names.size
    and fields.trimmed(parts[0]) == requirement.vaccine
    and fields.trimmed(parts[1]).parse_digits(10) == requirement.months
    and fields.trimmed(parts[2]).parse_digits(10) == requirement.wait
    and every at, name in requirement.other_names { fields.trimmed(parts[3 + at]) == name }
    and every name in [requirement.vaccine] + requirement.other_names { fields.is_name(name) }
}

// Besides the line's own MONTHS and WAIT, two of its parts could be another requirement's.
spec fn swallows_another(line: [u8]) -> Bool {
  text = line.utf8() else return false
  parts = text.parts(',')
  any at in 3..parts.size {
    fields.trimmed(parts[at - 1]).parse_digits(10) is some(1..=120)
      and fields.trimmed(parts[at]).parse_digits(10) is some(0..=90)
  }
}

// The list is what the file's lines say, in order, with none left out.
spec fn lists_all(requirements: [Requirement], lines: [[u8]]) -> Bool {
  stated = lines.filter(line => not is_blank_or_comment(line))
  requirements.size == stated.size and every at, line in stated { states(line, requirements[at]) }
}

// The line has a #, then a line break, and then something that isn't a space.
spec fn has_broken_comment(line: [u8]) -> Bool {
  chars = line.utf8_lossy().chars.remaining()
  any at, c in chars {
    c is '\n' | '\r' | '\u{b}' | '\u{c}' | '\u{85}' | '\u{2028}' | '\u{2029}'
      and any before in 0..at { chars[before] == '#' }
      and any after in at..chars.size { not chars[after].is_space() }
  }
}

fn read_name(part: Str) -> Text {
  fields.read_vaccine(part) catch e { fail Mistake.bad_name(e) }
}

// If another requirement ran into this line, its MONTHS and WAIT would be taken for other names.
fn read_other_name(part: Str) -> Text {
  name = read_name(part)
  if name.bytes.all(byte => byte.is_digit()) { fail Mistake.all_digits(name) }
  name
}

fn read_months(part: Str) -> Months {
  digits = unicode.trim(part)
  number = digits.parse_digits(10) else fail Mistake.bad_months(digits)
  Months.of(number) else fail Mistake.bad_months(digits)
}

fn read_wait(part: Str) -> Wait {
  digits = unicode.trim(part)
  number = digits.parse_digits(10) else fail Mistake.bad_wait(digits)
  Wait.of(number) else fail Mistake.bad_wait(digits)
}

// A # may number a dose, as in "DHPP #2". Any other was probably meant to start a comment.
fn has_stray_hash(line: [u8]) -> Bool {
  for at, byte in line {
    if byte == '#' and line.get(at + 1) is not some('0'..='9') { return true }
  }

  false
}

fn read_requirement(line: [u8]) -> Requirement {
  claim if succeeds { states(line, result) and not swallows_another(line) }

  text = line.utf8() else fail Mistake.not_utf8
  if text.contains(byte_order_mark) { fail Mistake.stray_byte_order_mark }
  if has_stray_hash(line) { fail Mistake.stray_hash }

  parts = text.split(',').list()
  if parts.size < 3 { fail Mistake.too_few_parts }

  Requirement {
    vaccine: read_name(parts[0]),
    months: read_months(parts[1]),
    wait: read_wait(parts[2]),
    other_names: parts[3..].map(part => read_other_name(part)),
  }
}

fn is_blank_or_comment(line: [u8]) -> Bool {
  unicode.trim(line.utf8_lossy()).get(0) is none | some('#')
}

// An editor may show the rest of such a comment as a line of its own.
fn scan_for_broken_comment(line: [u8]) -> Bool {
  claim result == has_broken_comment(line)

  chars = line.utf8_lossy().char_list()
  start = chars.find('#') else return false
  end = chars.find_last_where(c => not c.is_space()) else panic("a # isn't a space")
  chars[start..end].any(c => appearance.is_line_break(c))
}

// Even a bad line has one, so that mending that line doesn't bring a repeat to light.
fn vaccine_key(line: [u8]) -> Text { unicode.trim(line.cut(',').0.utf8_lossy()).lower_ascii() }

// Reads a whole rules file. It fails with a Refusal.
pub fn parse(file: [u8]) -> Requirements {
  spec file_lines = (file.strip_prefix(byte_order_mark) else file).parts('\n')
  claim if succeeds { lists_all(result, file_lines) }

  // No requirement is hidden in a comment, or in another requirement's line.
  claim if succeeds {
    every line in file_lines {
      if is_blank_or_comment(line) { not has_broken_comment(line) }
    }
  }

  claim if succeeds {
    every line in file_lines {
      if not is_blank_or_comment(line) { not swallows_another(line) }
    }
  }

  var requirements = List<Requirement>(), bad_lines = List<BadLine>()
  var first_lines = Map<Text, Int>()
  lines = (file.strip_prefix(byte_order_mark) else file).split('\n').list()
  for index, line in lines {
    invariant if bad_lines.is_empty() { lists_all(requirements, lines[..index]) }
    invariant if bad_lines.is_empty() {
      every done in lines[..index] {
        if is_blank_or_comment(done) {
          not has_broken_comment(done)
        } else {
          not swallows_another(done)
        }
      }
    }

    number = index + 1
    if is_blank_or_comment(line) {
      if scan_for_broken_comment(line) {
        bad_lines.push(BadLine { number, mistake: :broken_comment })
      }

      continue
    }

    first_line = first_lines.get_or_insert(vaccine_key(line), number)
    requirement = read_requirement(line) catch mistake {
      bad_lines.push(BadLine { number, mistake })
      continue
    }

    if first_line == number {
      requirements.push(requirement)
    } else {
      bad_lines.push(BadLine { number, mistake: :repeated(first_line) })
    }
  }

  if not bad_lines.is_empty() { fail Refusal.bad_lines(bad_lines) }
  if requirements.is_empty() { fail Refusal.no_requirement }
  requirements
}
