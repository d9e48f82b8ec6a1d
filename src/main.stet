// cards [--require RULES [--until]] [FILE...]

import cli
import io
import ./cards
import ./fields
import ./inputs { Input, Unreadable }
import ./messages
import ./options
import ./outcomes { Outcome, output_lost_exit_code }
import ./output { OutputLost, complain, has_lost_a_message, print }
import ./report
import ./rules { Requirements }
import ./splitter { Splitter }
import ./tidy

// The worst that has come of the cards so far.
spec fn outcome_of_cards() -> Outcome {
  if has_lost_a_message() {
    :unexplained
  } else if handle_card returned :rejected {
    :rejected
  } else if handle_card returned :uncovered {
    :uncovered
  } else {
    :valid
  }
}

// There's a warning for each extension line that looks like a vaccination, in order.
spec fn warnings_for(source: Str, lines: [cards.Line]) -> [[u8]] {
  lines
    .filter(line => line.kind is :extension and fields.looks_like_vaccination(line.bytes))
    .map(line => "{messages.warning(source, line.number)}\n".bytes)
}

fn warn(source: Str, lines: [cards.Line]) -> Outcome {
  claim Stderr.write.calls.map(call => call.args.bytes) == warnings_for(source, lines)
  claim result == if has_lost_a_message() { :unexplained } else { :valid }

  var outcome = Outcome.valid
  for line in lines {
    invariant outcome == if has_lost_a_message() { :unexplained } else { :valid }

    if line.kind is :extension and fields.looks_like_vaccination(line.bytes) {
      outcome.worsen(complain(:valid, messages.warning(source, line.number)))
    }
  }

  outcome
}

// A valid card is reported on if anything is required, and otherwise written in its tidy form.
fn handle_card(source: Str, lines: [cards.Line], required: report.Request?) -> Outcome {
  claim if succeeds {
    result is not :unreadable | :misused | :bad_rules and io.write_stdout never failed
  }

  claim if succeeds { has_lost_a_message() == (result is :unexplained) }

  // The warnings go first, so that a run that's killed can't leave a card without them.
  claim before io.write_stdout(_) {
    Stderr.write.calls.map(call => call.args.bytes) == warnings_for(source, lines)
  }

  // Unless output is lost, a card is either written out or explained, and never both.
  claim if succeeds and required is none and cards.check(lines) returns valid {
    result == if has_lost_a_message() { :unexplained } else { :valid }
      and io.printed() == tidy.form_of(valid)
      and Stderr.write.calls.map(call => call.args.bytes) == warnings_for(source, lines)
  }

  // Whatever is required, the same cards are valid and get the same warnings.
  claim if succeeds and required is some(request) and cards.check(lines) returns valid {
    is_all_covered = every each in request.requirements { report.is_covered(valid, each) }
    of_report: Outcome = if is_all_covered { :valid } else { :uncovered }
    result == if has_lost_a_message() { :unexplained } else { of_report }
      and io.printed() == report.form_of(valid, request)
      and Stderr.write.calls.map(call => call.args.bytes) == warnings_for(source, lines)
  }

  claim if cards.check(lines) fails why {
    succeeds
      and result == if has_lost_a_message() { :unexplained } else { :rejected }
      and not io.write_stdout called
      and Stderr.write("{messages.explain(source, why)}\n") called
      and Stderr.write.calls.size == 1
  }

  card = cards.check(lines) catch rejection {
    return complain(:rejected, messages.explain(source, rejection))
  }

  var outcome = warn(source, lines)
  if required is some(request) {
    written = report.write(card, request)
    print(written.lines)
    if not written.is_all_covered { outcome.worsen(:uncovered) }
  } else {
    print(tidy.write(card))
  }

  outcome
}

// This edits the outcome, so that it isn't forgotten if a later read fails.
fn handle_cards(source: Str, take input: Input, required: report.Request?, edit outcome: Outcome) {
  // Each line that's read goes to the one splitter, and each card that it returns is handled.
  claim Splitter.new.calls.size == 1
  claim after io.Reader.read_until returned some(line) { Splitter.add(bytes: line) called }
  claim after Splitter.add returned some(card) { handle_card(lines: card) called }
  claim after Splitter.finish returned some(card) { handle_card(lines: card) called }
  claim if succeeds {
    last io.Reader.read_until returned none and Splitter.finish called
  }

  // A lost warning isn't recorded if its card is lost too, since that failure ends the run with 3.
  claim (fails OutputLost(_) and has_lost_a_message())
    or outcome.exit_code == max((old outcome).exit_code, outcome_of_cards().exit_code)
  claim if io.write_stdout failed { fails OutputLost(_) }

  var splitter = Splitter()

  while input.read_line() is some(line) {
    invariant outcome.exit_code == max((old outcome).exit_code, outcome_of_cards().exit_code)

    if splitter.add(line) is some(lines) { outcome.worsen(handle_card(source, lines, required)) }
  }

  if splitter.finish() is some(lines) { outcome.worsen(handle_card(source, lines, required)) }
}

// An input is only read once it's known not to be an ordinary file that output or messages go to.
claim never uses Stdin except [io.stdin, io.Reader.read_until, io.Reader.read_all]

claim never uses files except [
  io.open,
  io.stat,
  io.File.stat,
  io.File.reader,
  io.Reader.read_until,
  io.Reader.read_all,
]

claim before io.File.reader(file, _, _) { inputs.is_file_safe_to_read(file) }
claim before io.stdin() { inputs.is_stdin_safe_to_read() }

fn handle_input(path: Path?, required: report.Request?) -> Outcome {
  claim if succeeds and has_lost_a_message() { result is :unexplained }
  claim if succeeds and handle_card returned :uncovered { result is not :valid }
  claim if succeeds { io.write_stdout never failed }

  source = inputs.shown_name(path)
  var outcome = Outcome.valid
  handle_cards(source, inputs.open(path), required, edit outcome) catch Unreadable(why) {
    outcome.worsen(complain(:unreadable, messages.unreadable(source, why)))
  }

  outcome
}

// Prints the help or what's wrong with the command line. cli.report wouldn't say if that was lost.
fn show_usage(stop: cli.Error) -> Outcome {
  if stop.reason is not :help { return complain(:misused, "cards: {stop} (see --help)") }

  print(options.help_text(stop))
  :valid
}

fn run() -> Outcome {
  claim if succeeds and has_lost_a_message() { result is :unexplained }
  claim if succeeds and handle_card returned :uncovered { result is not :valid }
  claim if succeeds { io.write_stdout never failed }

  asked = options.read() catch stop { return show_usage(stop) }

  var required: report.Request? = none
  if asked.rules is some(file) {
    source = inputs.shown_name(file.path())
    requirements = rules.parse(inputs.read_file(file.path())) catch e {
      return match e {
        Unreadable(why) => complain(:unreadable, messages.unreadable(source, why))
        rules.Refusal(why) => complain(:bad_rules, messages.explain_refusal(source, why))
      }
    }

    required = report.Request { requirements, shows_expiry: asked.shows_expiry }
  }

  if asked.files.is_empty() { return handle_input(none, required) }

  var outcome = Outcome.valid
  for file in asked.files { outcome.worsen(handle_input(file.path(), required)) }
  outcome
}

// With --require, no card is handled until its rules are read, and then it's by those. The report
// has a sixth column exactly when --until is given.
claim before handle_card(_, _, required) {
  last options.read returned asked and match asked.rules {
    some(_) => last rules.parse returned requirements
      and required == report.Request { requirements, shows_expiry: asked.shows_expiry }
    none => required is none
  }
}

// Nothing is printed in a way that main's claims don't cover.
claim never uses Stdout except [io.write_stdout, cli.read]
claim before cli.read(_, _, _, _, prints_help) { not prints_help }
claim never uses Log except [Stderr.write, io.report]

fn main() -> u8 {
  // A run never ends as usual if part of what it had to say was lost.
  claim if has_lost_a_message() { result == 3 }
  claim if io.write_stdout failed { result == 3 }
  claim if io.report called { result == 3 }  // It doesn't say whether its own line was lost.

  // Nor does it end with 0 if an animal in the report isn't covered.
  claim if handle_card returned :uncovered { result != 0 }

  outcome = run() catch lost {
    return io.report(output_lost_exit_code, "cards: the output is incomplete: {lost.cause.reason}")
  }

  outcome.exit_code
}
