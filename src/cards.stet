// A whole card: checking its lines, and finding all that's wrong with them.

part card_rules

import time { Date }
import ./fields {
  FieldProblem, Kind, Vaccination, states_animal, states_intake, states_vaccination,
}

pub type Line {
  pub readonly number: Size,
  pub readonly bytes: List<u8>,
  pub readonly kind: Kind,
  pub readonly indent: Int,
}
  claim @kind == fields.kind_of(@bytes)
  claim @indent == fields.indent_of(@bytes)

pub fn Line.new(number: Size, take bytes: List<u8>) -> Line {
  kind = fields.kind_of(bytes)
  indent = fields.indent_of(bytes)
  Line { number, bytes, kind, indent }
}

// Only `check` makes a Card, so one that exists has passed.
pub type Card {
  pub readonly animal: Text,
  pub readonly intake: Date,
  pub readonly vaccinations: List<Vaccination>,
  pub readonly extensions: List<List<u8>>,  // Each is a whole line, as it came in.
}
  claim every vaccination in @vaccinations { vaccination.date.may_be_on_or_before(@intake) }

pub type Problem =
  | bad_field(FieldProblem)
  | not_a_field
  | disguised
  | missing(Kind)
  | repeated(Kind, first_line: Int)
  | after_intake(Vaccination, intake: Date)
  | no_end
  | gap_above_animal  // A blank line comes between this, the first line, and the first animal line.
  | nested(extension_line: Int)

pub data Fault { line: Int, problem: Problem }
pub data Rejection { first_line: Int, animal: Text?, faults: List<Fault> }

// Finds the line of a field that a card must have just once.
fn find_single(lines: [Line], kind: Kind, edit faults: List<Fault>) -> Int? {
  require not lines.is_empty()
  claim result == lines.find_where(line => line.kind == kind)
  claim faults.size >= (old faults).size
  claim (faults.size == (old faults).size) == (lines.count(line => line.kind == kind) == 1)
  claim if faults.size == (old faults).size {
    every at, line in lines {
      if line.kind == kind { result == at }
    }
  }

  claim if kind is :animal | :intake { only_gains_true_faults(lines, old faults, faults) }
  claim if result is none { blames(faults, lines[0]) }
  claim every at, line in lines {
    if line.kind == kind and result != at { blames(faults, line) }
  }

  first = lines.find_where(line => line.kind == kind) else {
    faults.push(Fault { line: lines[0].number, problem: :missing(kind) })
    return none
  }

  for line in lines[first + 1..] {
    if line.kind == kind {
      faults.push(Fault { line: line.number, problem: :repeated(kind, lines[first].number) })
    }
  }

  first
}

fn find_animal(lines: [Line], edit faults: List<Fault>) -> Text? {
  require not lines.is_empty()
  claim only_gains_true_faults(lines, old faults, faults)
  claim blames_single(faults, lines, :animal)
  claim if faults.size == (old faults).size {
    result is some(animal)
      and lines.count(line => line.kind == :animal) == 1
      and every line in lines {
        if line.kind is :animal { states_animal(line.bytes, animal) }
      }
  }

  line = lines[try find_single(lines, :animal, edit faults)]
  fields.read_animal(line.bytes) catch e {
    faults.push(Fault { line: line.number, problem: :bad_field(e) })
    return none
  }
}

fn find_intake(lines: [Line], edit faults: List<Fault>) -> Date? {
  require not lines.is_empty()
  claim only_gains_true_faults(lines, old faults, faults)
  claim blames_single(faults, lines, :intake)
  claim every day: Date { has_intake(lines, day) == (result == day) }
  claim if faults.size == (old faults).size {
    result is some(day) and lines.count(line => line.kind == :intake) == 1 and every line in lines {
      if line.kind is :intake { states_intake(line.bytes, day) }
    }
  }

  line = lines[try find_single(lines, :intake, edit faults)]
  fields.read_intake(line.bytes) catch e {
    faults.push(Fault { line: line.number, problem: :bad_field(e) })
    return none
  }
}

// With no intake date the card is rejected anyway, but the line's other mistakes are still found.
fn check_vaccination(line: Line, intake: Date?) -> Vaccination {
  vaccination = fields.read_vaccination(line.bytes) catch e { fail Problem.bad_field(e) }
  if intake is some(day) and not vaccination.date.may_be_on_or_before(day) {
    fail Problem.after_intake(vaccination, day)
  }

  vaccination
}

fn read_vaccinations(lines: [Line], intake: Date?, edit faults: List<Fault>) -> List<Vaccination> {
  proved require every day: Date { has_intake(lines, day) == (intake == day) }
  claim faults.size >= (old faults).size
  claim if faults.size == (old faults).size { lists_all(result, lines) }
  claim only_gains_true_faults(lines, old faults, faults)
  claim every line in lines {
    if line.kind is :vaccination and not is_well_formed(line) { blames(faults, line) }
  }

  claim every line in lines {
    every stated: Vaccination {
      if intake is some(day) and is_late(line, stated, day) { blames(faults, line) }
    }
  }

  var vaccinations = List<Vaccination>()
  for line in lines {
    if line.kind is not :vaccination { continue }
    vaccination = check_vaccination(line, intake) catch problem {
      faults.push(Fault { line: line.number, problem })
      continue
    }

    vaccinations.push(vaccination)
  }

  vaccinations
}

// Finds lines that aren't fields or are disguised.
fn check_kinds(lines: [Line], edit faults: List<Fault>) {
  claim only_gains_true_faults(lines, old faults, faults)
  claim every line in lines {
    if line.kind is :not_a_field | :disguised { blames(faults, line) }
  }

  for line in lines {
    if line.kind is :not_a_field {
      faults.push(Fault { line: line.number, problem: :not_a_field })
    } else if line.kind is :disguised {
      faults.push(Fault { line: line.number, problem: :disguised })
    }
  }
}

fn check_end(lines: [Line], edit faults: List<Fault>) {
  require not lines.is_empty()
  claim only_gains_true_faults(lines, old faults, faults)
  claim every at, line in lines {
    if has_problem(lines, at, :no_end) { blames(faults, line) }
  }

  last = lines[lines.size - 1]
  if last.kind is not :end { faults.push(Fault { line: last.number, problem: :no_end }) }
}

// Finds a first line that may have been meant for the card above.
// Blank lines aren't among a card's lines, so they show as gaps in the numbers.
fn check_gap_above_animal(lines: [Line], edit faults: List<Fault>) {
  claim only_gains_true_faults(lines, old faults, faults)
  claim if has_gap_above_animal(lines) { blames(faults, lines[0]) }

  animal = lines.find_where(line => line.kind == :animal) else return
  for at in 0..animal {
    if lines[at + 1].number - lines[at].number > 1 {
      faults.push(Fault { line: lines[0].number, problem: :gap_above_animal })
      return
    }
  }
}

// Finds each familiar field or `end` that's indented as if it were part of an extension.
fn check_nesting(lines: [Line], edit faults: List<Fault>) {
  claim only_gains_true_faults(lines, old faults, faults)
  claim every at, line in lines {
    if is_nested(lines, at) { blames(faults, line) }
  }

  var outermost: Int? = none  // The latest of the least indented extensions so far.
  for at, line in lines {
    invariant if outermost is some(outer) { 0 <= outer < at and lines[outer].kind is :extension }
    invariant every above in 0..at {
      if lines[above].kind is :extension {
        outermost is some(outer) and lines[outer].indent <= lines[above].indent
      }
    }

    invariant only_gains_true_faults(lines, old faults, faults)
    invariant every done in 0..at {
      if is_nested(lines, done) { blames(faults, lines[done]) }
    }

    if outermost is some(outer) and line.indent > lines[outer].indent {
      if line.kind is :animal | :intake | :vaccination | :end {
        faults.push(Fault { line: line.number, problem: :nested(lines[outer].number) })
      }
    } else if line.kind is :extension {
      outermost = at
    }
  }
}

// Checks one card's lines, up to and including its `end`. It fails with a Rejection.
pub fn check(lines: [Line]) -> Card {
  require not lines.is_empty()
  claim never panics
  claim terminates
  claim succeeds == is_valid(lines)
  claim if succeeds {
    every line in lines {
      if line.kind is :animal { states_animal(line.bytes, result.animal) }
    }
  }

  claim if succeeds {
    every line in lines {
      if line.kind is :intake { states_intake(line.bytes, result.intake) }
    }
  }

  claim if succeeds { lists_all(result.vaccinations, lines) }
  claim if succeeds {
    result.extensions == lines.filter(line => line.kind is :extension).map(line => line.bytes)
  }

  // A rejection names every line that's at fault, and no other.
  claim if fails Rejection(rejection) { not rejection.faults.is_empty() }
  claim if fails Rejection(rejection) { are_true_of(lines, rejection.faults) }
  claim if fails Rejection(rejection) { blames_all(rejection.faults, lines) }
  claim if fails Rejection(rejection) { rejection.first_line == lines[0].number }
  claim if fails Rejection(rejection) and rejection.animal is some(named) {
    any line in lines { line.kind is :animal and states_animal(line.bytes, named) }
  }

  var faults = List<Fault>()
  animal = find_animal(lines, edit faults)
  intake = find_intake(lines, edit faults)
  vaccinations = read_vaccinations(lines, intake, edit faults)
  check_kinds(lines, edit faults)
  check_end(lines, edit faults)
  check_gap_above_animal(lines, edit faults)
  check_nesting(lines, edit faults)
  prove blames_all(faults, lines)

  if faults.is_empty() and animal is some(name) and intake is some(day) {
    extensions = lines.filter(line => line.kind is :extension).map(line => line.bytes)
    return Card { animal: name, intake: day, vaccinations, extensions }
  }

  proof valid_card_has_no_fault(lines, faults[0])
  faults.sort_by(fault => fault.line)
  fail Rejection { first_line: lines[0].number, animal, faults }
}
