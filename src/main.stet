// cards [FILE...]

import cli
import io
import printf
import ./cards
import ./messages
import ./splitter { Splitter }
import ./tidy

// Checks kennel transfer cards from each FILE, or from standard input if FILE is - or left out.
// Valid cards go to standard output in a tidy form, and rejections to standard error.
//
// A card looks like this. Fields with other names are copied unchanged.
//
// animal: K-2041 Biscuit
// intake: 2026-03-14
// vaccination: rabies, 2025-11-02, day
// vaccination: distemper, 2025-06, month
// vaccination: parvovirus, 2024, year
// end
data Options {
  files: List<cli.FileOrDash>,  // a file of one or more cards
}

Options is cli.Cli { files as "FILE" }

// An input that can't be read is skipped, but this ends the run.
type OutputLost { cause: io.Error }

const output_lost_exit_code = 3

// A run exits with the highest code of all that happened in it.
table Outcome | exit_code: u8 {
  valid       | 0
  rejected    | 1
  unreadable  | 2
}

fn Outcome.worsen(edit self, other: Outcome) {
  if other.exit_code > @exit_code { self = other }
}

fn handle_card(source: Str, lines: [cards.Line]) -> Outcome {
  claim if succeeds { result is :valid | :rejected }

  // Unless output is lost, a card is either written out or explained, and never both.
  claim if succeeds and cards.check(lines) returns valid {
    result == :valid and io.printed() == tidy.form_of(valid) and not io.print_error called
  }

  claim if cards.check(lines) fails why {
    succeeds
      and result == :rejected
      and not io.write_stdout called
      and io.print_error(messages.explain(source, why)) called
  }

  card = cards.check(lines) catch rejection {
    io.print_error(messages.explain(source, rejection))
    return :rejected
  }

  io.write_stdout(tidy.write(card)) catch cause { fail OutputLost { cause } }
  :valid
}

fn handle_cards(source: Str, take input: io.Reader) -> Outcome {
  // Each line that's read goes to the splitter, and each card that it returns is handled.
  claim after io.Reader.read_until returned some(line) { Splitter.add(bytes: line) called }
  claim after Splitter.add returned some(card) { handle_card(lines: card) called }
  claim after Splitter.finish returned some(card) { handle_card(lines: card) called }
  claim if succeeds {
    last io.Reader.read_until returned none and Splitter.finish called
  }

  claim if succeeds {
    result == if handle_card returned :rejected { :rejected } else { :valid }
  }

  var splitter = Splitter(), outcome = Outcome.valid

  // Reading by lines would drop a CR, which an extension field has to keep.
  while input.read_until('\n') is some(line) {
    invariant outcome == if handle_card returned :rejected { :rejected } else { :valid }

    if splitter.add(line) is some(lines) { outcome.worsen(handle_card(source, lines)) }
  }

  if splitter.finish() is some(lines) { outcome.worsen(handle_card(source, lines)) }
  outcome
}

// Reads standard input if there's no path.
fn handle_input(path: Path?) -> Outcome {
  source = if path is some(file) { printf.replace_control_chars(file.display()) } else { "(stdin)" }
  handle_cards(source, io.reader_or_stdin(path)) catch io.Error(e) {
    io.print_error("{source}: can't be read: {e.reason}")
    Outcome.unreadable
  }
}

fn run(options: Options) -> Outcome {
  if options.files.is_empty() { return handle_input(none) }

  var outcome = Outcome.valid
  for file in options.files { outcome.worsen(handle_input(file.path())) }
  outcome
}

fn main() -> u8 {
  // A run never ends as usual if part of what it had to say was lost.
  claim if Stderr.write returned :failed(_) { result == 3 }
  claim if io.write_stdout failed { result == 3 }

  options = cli.read<Options>("cards") catch e { return cli.report(e) }
  outcome = run(options) catch lost {
    return io.report(output_lost_exit_code, "cards: the output is incomplete: {lost.cause.reason}")
  }

  outcome.exit_code
}
