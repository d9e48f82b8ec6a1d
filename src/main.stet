// cards
//
// Checks the kennel transfer cards on standard input. Valid cards go to standard output in a tidy
// form, and rejections are explained on standard error.

import io
import ./cards
import ./messages
import ./splitter { Splitter }
import ./tidy

// A run exits with the highest code of all that happened in it.
table Outcome | exit_code: u8 {
  valid       | 0
  rejected    | 1
}

fn Outcome.worsen(edit self, other: Outcome) {
  if other.exit_code > @exit_code { self = other }
}

fn handle_card(source: Str, lines: [cards.Line]) -> Outcome {
  card = cards.check(lines) catch rejection {
    io.print_error(messages.explain(source, rejection))
    return :rejected
  }

  io.write_stdout(tidy.write(card))
  :valid
}

fn handle_input(source: Str, take input: io.Reader) -> Outcome {
  var splitter = Splitter(), outcome = Outcome.valid

  // Reading by lines would drop a CR, which an extension field has to keep.
  while input.read_until('\n') is some(line) {
    if splitter.add(line) is some(lines) { outcome.worsen(handle_card(source, lines)) }
  }

  if splitter.finish() is some(lines) { outcome.worsen(handle_card(source, lines)) }
  outcome
}

fn main() -> u8 { handle_input("(stdin)", io.stdin()).exit_code }
