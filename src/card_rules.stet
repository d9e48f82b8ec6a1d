// What makes a card valid and a fault true. The claims in cards.stet are stated in these terms.

part of cards

spec fn vaccination_on(line: Line) -> Vaccination? {
  fields.read_vaccination(line.bytes) catch _ { return none }
}

// Every vaccination line can be read, and the list is what they say, in order.
spec fn lists_all(vaccinations: [Vaccination], lines: [Line]) -> Bool {
  stated = lines.filter(line => line.kind is :vaccination)
  vaccinations.size == stated.size
    and every at, line in stated { vaccination_on(line) == vaccinations[at] }
}

spec fn is_well_formed(line: Line) -> Bool {
  match line.kind {
    :animal => any animal: Text { states_animal(line.bytes, animal) }
    :intake => any day: Date { states_intake(line.bytes, day) }
    :vaccination => any stated: Vaccination { states_vaccination(line.bytes, stated) }
    :blank | :end | :extension => true
    :not_a_field | :disguised => false
  }
}

// The card's first intake line states this day.
spec fn has_intake(lines: [Line], day: Date) -> Bool {
  lines.find_where(line => line.kind == :intake) is some(at) and states_intake(lines[at].bytes, day)
}

spec fn is_late(line: Line, stated: Vaccination, intake: Date) -> Bool {
  line.kind is :vaccination
    and states_vaccination(line.bytes, stated)
    and not stated.date.may_be_on_or_before(intake)
}

// A line's number is skipped above the card's first animal line. Splitter.add claims that this is
// so exactly when the input has a blank line there.
pub spec fn has_gap_above_animal(lines: [Line]) -> Bool {
  lines.find_where(line => line.kind == :animal) is some(animal)
    and any at in 0..animal { lines[at].number + 1 < lines[at + 1].number }
}

// The line at `at` is a familiar field or `end`, and is indented further than an extension above
// it.
spec fn is_nested_in(lines: [Line], at: Int, above: Int) -> Bool {
  0 <= above < at < lines.size
    and lines[at].kind is :animal | :intake | :vaccination | :end
    and lines[above].kind is :extension
    and lines[at].indent > lines[above].indent
}

spec fn is_nested(lines: [Line], at: Int) -> Bool {
  any above in 0..at { is_nested_in(lines, at, above) }
}

// There's nothing wrong with the card.
pub spec fn is_valid(lines: [Line]) -> Bool {
  lines.count(line => line.kind == :animal) == 1
    and lines.count(line => line.kind == :intake) == 1
    and lines.last()?.kind == :end
    and not has_gap_above_animal(lines)
    and every at in 0..lines.size { not is_nested(lines, at) }
    and every line in lines { is_well_formed(line) }
    and every day: Date {
      every stated: Vaccination {
        every line in lines { not (has_intake(lines, day) and is_late(line, stated, day)) }
      }
    }
}

// It's true that the line at `at` has this problem. This doesn't say why a field is bad.
spec fn has_problem(lines: [Line], at: Int, problem: Problem) -> Bool {
  line = lines.get(at) else return false
  match problem {
    :bad_field(_) => line.kind is :animal | :intake | :vaccination and not is_well_formed(line)
    :not_a_field => line.kind is :not_a_field
    :disguised => line.kind is :disguised
    :missing(kind) => at == 0
      and kind is :animal | :intake
      and every each in lines { each.kind != kind }
    :repeated(kind, first_line) => kind is :animal | :intake
      and line.kind == kind
      and lines.find_where(each => each.kind == kind) is some(first)
      and first < at
      and lines[first].number == first_line
    :after_intake(stated, day) => has_intake(lines, day) and is_late(line, stated, day)
    :no_end => at == lines.size - 1 and line.kind is not :end
    :gap_above_animal => at == 0 and has_gap_above_animal(lines)
    :nested(extension_line) => any above in 0..at {
      is_nested_in(lines, at, above) and lines[above].number == extension_line
    }
  }
}

spec fn is_true_of(lines: [Line], fault: Fault) -> Bool {
  opaque
  any at, line in lines {
    line.number == fault.line and has_problem(lines, at, fault.problem)
  }
}

spec fn are_true_of(lines: [Line], faults: [Fault]) -> Bool {
  every fault in faults { is_true_of(lines, fault) }
}

spec fn blames(faults: [Fault], line: Line) -> Bool {
  any fault in faults { fault.line == line.number }
}

// The card is blamed if this field is missing, and so is each line where it's repeated or bad.
spec fn blames_single(faults: [Fault], lines: [Line], kind: Kind) -> Bool {
  first = lines.find_where(line => line.kind == kind)
  every at, line in lines {
    if (first is none and at == 0)
        or (line.kind == kind and (first != at or not is_well_formed(line))) {
      blames(faults, line)
    }
  }
}

spec fn blames_all(faults: [Fault], lines: [Line]) -> Bool {
  every at, line in lines {
    every problem: Problem {
      if has_problem(lines, at, problem) { blames(faults, line) }
    }
  }
}

// No fault has been dropped, and no false one added.
spec fn only_gains_true_faults(lines: [Line], earlier: [Fault], faults: [Fault]) -> Bool {
  earlier.is_prefix_of(faults)
    and every at in earlier.size..faults.size { is_true_of(lines, faults[at]) }
}

proof fn valid_card_has_no_fault(lines: [Line], fault: Fault) {
  claim not (is_valid(lines) and is_true_of(lines, fault))
}
