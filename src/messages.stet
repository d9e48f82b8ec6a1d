// The wording of rejections and warnings.

import printf
import ./cards { Problem, Rejection }
import ./dates { DateProblem, Precision }
import ./fields { FieldProblem }

// Cards come from other kennels, so what they say mustn't reach a terminal unfiltered.
fn quoted(text: Str) -> Text { "\"{printf.replace_control_chars(text)}\"" }

fn describe_date(written: Str, stated: Precision, problem: DateProblem) -> Text {
  complaint = match problem {
    :malformed => "isn't written as {stated.layout}"
    :no_such_date => "doesn't exist"
    :wrong_detail(found) => {
      amount = if found.layout.size > stated.layout.size { "more" } else { "less" }
      "has {amount} detail than {stated.name} precision ({stated.layout})"
    }
  }

  "date {quoted(written)} {complaint}"
}

fn describe_field(problem: FieldProblem) -> Text {
  match problem {
    :not_utf8 => "this field isn't UTF-8 text"
    :control_character => "the name has a control character in it"
    :no_animal => "the animal's identity is blank"
    :no_vaccine => "the vaccine's name is blank"
    :not_three_parts => "expected \"vaccination: VACCINE, DATE, PRECISION\", with just two commas"
    :unknown_precision(word) => "the precision is {quoted(word)}, but must be day, month or year"
    :bad_intake(written, why) => "the intake {describe_date(written, :day, why)}"
    :bad_vaccination_date(written, stated, why) =>
      "the vaccination {describe_date(written, stated, why)}"
  }
}

fn describe(problem: Problem) -> Text {
  match problem {
    :bad_field(why) => describe_field(why)
    :not_a_field => "expected \"NAME: VALUE\" or \"end\""
    :disguised => "an invisible character or a stray line break hides a field here, so retype it"
    :missing(kind) => "the card has no {kind.name} field"
    :repeated(kind, first_line) => "the card already has an {kind.name} field, on line {first_line}"
    :after_intake(vaccination, intake) => {
      (vaccine, date) = (quoted(vaccination.vaccine), vaccination.date.spelling().utf8_lossy())
      "the {vaccine} vaccination of {date} must have happened after intake on {intake}"
    }
    :no_end => "the input stops before the card's \"end\" line"
  }
}

// Returns a line that names the card, and then one for each fault, with no final line break.
pub fn explain(source: Str, rejection: Rejection) -> Text {
  card = if rejection.animal is some(animal) { "the card for {quoted(animal)}" } else { "a card" }
  var text = "{source}:{rejection.first_line}: rejected {card}"
  for fault in rejection.faults {
    text.add("\n{source}:{fault.line}:   {describe(fault.problem)}")
  }

  text
}

pub fn warning(source: Str, line: Int) -> Text {
  "{source}:{line}: warning: this looks like a vaccination, but was copied without being checked"
}
