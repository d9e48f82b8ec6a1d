// The wording of rejections, warnings and what's wrong with a file.

import printf
import ./cards { Problem, Rejection }
import ./dates { DateProblem, Precision }
import ./fields { FieldProblem }
import ./inputs { Unreadable }
import ./rules { Mistake, Refusal }

// Cards come from other kennels, so what they say mustn't reach a terminal unfiltered.
fn quoted(text: Str) -> Text { "\"{printf.replace_control_chars(text)}\"" }

fn describe_date(written: Str, stated: Precision, problem: DateProblem) -> Text {
  complaint = match problem {
    :malformed => "isn't written as {stated.layout}"
    :no_such_date => "doesn't exist"
    :wrong_detail(found) => {
      amount = if found.layout.size > stated.layout.size { "more" } else { "less" }
      "has {amount} detail than {stated.name} precision ({stated.layout})"
    }
  }

  "date {quoted(written)} {complaint}"
}

fn describe_field(problem: FieldProblem) -> Text {
  match problem {
    :not_utf8 => "this field isn't UTF-8 text"
    :control_character => "the name has a control character in it"
    :no_animal => "the animal's identity is blank"
    :no_vaccine => "the vaccine's name is blank"
    :not_three_parts => "expected \"vaccination: VACCINE, DATE, PRECISION\", with just two commas"
    :unknown_precision(word) => "the precision is {quoted(word)}, but must be day, month or year"
    :bad_intake(written, why) => "the intake {describe_date(written, :day, why)}"
    :bad_vaccination_date(written, stated, why) =>
      "the vaccination {describe_date(written, stated, why)}"
  }
}

fn describe(problem: Problem) -> Text {
  match problem {
    :bad_field(why) => describe_field(why)
    :not_a_field => "expected \"NAME: VALUE\" or \"end\""
    :disguised => "an invisible character or a stray line break hides a field here, so retype it"
    :missing(kind) => "the card has no {kind.name} field"
    :repeated(kind, first_line) => "the card already has an {kind.name} field, on line {first_line}"
    :after_intake(vaccination, intake) => {
      (vaccine, date) = (quoted(vaccination.vaccine), vaccination.date.spelling().utf8_lossy())
      "the {vaccine} vaccination of {date} must have happened after intake on {intake}"
    }
    :no_end => "the input stops before the card's \"end\" line"
    :gap_above_animal =>
      "this line may belong to another card, since a blank line comes before the animal field"
    :nested(extension_line) =>
      "this line may be part of the extension on line {extension_line}, since it's indented further"
  }
}

// Returns a line that names the card, and then one for each fault, with no final line break.
pub fn explain(source: Str, rejection: Rejection) -> Text {
  card = if rejection.animal is some(animal) { "the card for {quoted(animal)}" } else { "a card" }
  var text = "{source}:{rejection.first_line}: rejected {card}"
  for fault in rejection.faults {
    text.add("\n{source}:{fault.line}:   {describe(fault.problem)}")
  }

  text
}

pub fn warning(source: Str, line: Int) -> Text {
  "{source}:{line}: warning: this looks like a vaccination, but was copied without being checked"
}

pub fn unreadable(source: Str, why: Unreadable) -> Text {
  reason = match why {
    :failed(cause) => "{cause.reason}"
    :gets_output => "it's also the output"
    :gets_messages => "it's also where messages go"
  }

  "{source}: can't be read: {reason}"
}

fn describe_mistake(mistake: Mistake) -> Text {
  match mistake {
    :not_utf8 => "this line isn't UTF-8 text"
    :stray_byte_order_mark => "this line has an invisible byte-order mark in it, so retype it"
    :stray_hash => "a # here must be followed by a digit, so give a comment its own line"
    :too_few_parts => "expected \"VACCINE, MONTHS, WAIT\", and then any other names"
    :bad_name(why) => describe_field(why)
    :all_digits(name) =>
      "the other name {quoted(name)} is all digits, so two requirements may have run together"
    :bad_months(written) => "MONTHS is {quoted(written)}, but must be 1 to 120, in digits alone"
    :bad_wait(written) => "WAIT is {quoted(written)}, but must be 0 to 90, in digits alone"
    :repeated(first_line) => "this vaccine is already required, on line {first_line}"
    :broken_comment => "a stray line break in this comment may hide a requirement, so retype it"
  }
}

// Says why a rules file can't be used, with no final line break.
pub fn explain_refusal(source: Str, refusal: Refusal) -> Text {
  match refusal {
    :bad_lines(lines) =>
      lines.map(line => "{source}:{line.number}: {describe_mistake(line.mistake)}").join("\n")
    :no_requirement => "{source}: there's no requirement in it"
  }
}
