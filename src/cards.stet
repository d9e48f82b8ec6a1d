// A whole card: checking its lines, and finding all that's wrong with them.

import time { Date }
import ./fields { FieldProblem, Kind, Vaccination }

pub type Line { pub readonly number: Int, pub readonly bytes: List<u8>, pub readonly kind: Kind }
  claim @kind == fields.kind_of(@bytes)

pub fn Line.new(number: Int, take bytes: List<u8>) -> Line {
  kind = fields.kind_of(bytes)
  Line { number, bytes, kind }
}

// Only `check` makes a Card, so one that exists has passed.
pub type Card {
  pub readonly animal: Text,
  pub readonly intake: Date,
  pub readonly vaccinations: List<Vaccination>,
  pub readonly extensions: List<List<u8>>,  // Each is a whole line, as it came in.
}
  claim every vaccination in @vaccinations { vaccination.date.may_be_on_or_before(@intake) }

pub type Problem =
  | bad_field(FieldProblem)
  | not_a_field
  | missing(Kind)
  | repeated(Kind, first_line: Int)
  | after_intake(Vaccination, intake: Date)
  | no_end

pub data Fault { line: Int, problem: Problem }
pub data Rejection { first_line: Int, animal: Text?, faults: List<Fault> }

// Finds the line of a field that a card must have just once.
fn find_single(lines: [Line], kind: Kind, edit faults: List<Fault>) -> Int? {
  require not lines.is_empty()
  claim result == lines.find_where(line => line.kind == kind)
  claim faults.size >= (old faults).size
  claim (faults.size == (old faults).size) == (lines.count(line => line.kind == kind) == 1)
  claim if faults.size == (old faults).size {
    every at, line in lines {
      if line.kind == kind { result == at }
    }
  }

  first = lines.find_where(line => line.kind == kind) else {
    faults.push(Fault { line: lines[0].number, problem: :missing(kind) })
    return none
  }

  for line in lines[first + 1..] {
    if line.kind == kind {
      faults.push(Fault { line: line.number, problem: :repeated(kind, lines[first].number) })
    }
  }

  first
}

fn find_animal(lines: [Line], edit faults: List<Fault>) -> Text? {
  require not lines.is_empty()

  line = lines[try find_single(lines, :animal, edit faults)]
  fields.read_animal(line.bytes) catch e {
    faults.push(Fault { line: line.number, problem: :bad_field(e) })
    return none
  }
}

fn find_intake(lines: [Line], edit faults: List<Fault>) -> Date? {
  require not lines.is_empty()

  line = lines[try find_single(lines, :intake, edit faults)]
  fields.read_intake(line.bytes) catch e {
    faults.push(Fault { line: line.number, problem: :bad_field(e) })
    return none
  }
}

// With no intake date the card is rejected anyway, but the line's other mistakes are still found.
fn check_vaccination(line: Line, intake: Date?) -> Vaccination {
  vaccination = fields.read_vaccination(line.bytes) catch e { fail Problem.bad_field(e) }
  if intake is some(day) and not vaccination.date.may_be_on_or_before(day) {
    fail Problem.after_intake(vaccination, day)
  }

  vaccination
}

spec fn vaccination_on(line: Line) -> Vaccination? {
  fields.read_vaccination(line.bytes) catch _ { return none }
}

// Every vaccination line can be read, and the list is what they say, in order.
spec fn lists_all(vaccinations: [Vaccination], lines: [Line]) -> Bool {
  stated = lines.filter(line => line.kind is :vaccination)
  vaccinations.size == stated.size
    and every at, line in stated { vaccination_on(line) == vaccinations[at] }
}

fn read_vaccinations(lines: [Line], intake: Date?, edit faults: List<Fault>) -> List<Vaccination> {
  claim faults.size >= (old faults).size
  claim if faults.size == (old faults).size { lists_all(result, lines) }

  var vaccinations = List<Vaccination>()
  for line in lines {
    if line.kind is not :vaccination { continue }
    vaccination = check_vaccination(line, intake) catch problem {
      faults.push(Fault { line: line.number, problem })
      continue
    }

    vaccinations.push(vaccination)
  }

  vaccinations
}

// Checks one card's lines, up to and including its `end`. It fails with a Rejection.
pub fn check(lines: [Line]) -> Card {
  require not lines.is_empty()
  claim if succeeds {
    result.extensions == lines.filter(line => line.kind is :extension).map(line => line.bytes)
  }

  claim if succeeds {
    result.vaccinations.size == lines.count(line => line.kind is :vaccination)
  }

  claim if succeeds { lists_all(result.vaccinations, lines) }
  claim if succeeds {
    every line in lines {
      if line.kind is :intake {
        (result.intake == fields.read_intake(line.bytes)) catch _ { false }
      }
    }
  }

  claim if fails Rejection(rejection) { not rejection.faults.is_empty() }

  var faults = List<Fault>()
  animal = find_animal(lines, edit faults)
  intake = find_intake(lines, edit faults)
  vaccinations = read_vaccinations(lines, intake, edit faults)
  for line in lines {
    if line.kind is :not_a_field {
      faults.push(Fault { line: line.number, problem: :not_a_field })
    }
  }

  last = lines[lines.size - 1]
  if last.kind is not :end { faults.push(Fault { line: last.number, problem: :no_end }) }

  if faults.is_empty() and animal is some(name) and intake is some(day) {
    extensions = lines.filter(line => line.kind is :extension).map(line => line.bytes)
    return Card { animal: name, intake: day, vaccinations, extensions }
  }

  faults.sort_by(fault => fault.line)
  fail Rejection { first_line: lines[0].number, animal, faults }
}
