// Handles each card of an input: checks it, and then prints it, reports on it or rejects it.

import io
import ./cards
import ./fields
import ./inputs { Input, Unreadable }
import ./messages
import ./outcomes { Outcome }
import ./output { OutputLost, complain, has_lost_a_message, print }
import ./report
import ./splitter { Splitter }
import ./tidy

// The worst that has come of the cards so far.
spec fn outcome_of_cards() -> Outcome {
  if has_lost_a_message() {
    :unexplained
  } else if handle_card returned :rejected {
    :rejected
  } else if handle_card returned :uncovered {
    :uncovered
  } else {
    :valid
  }
}

// There's a warning for each extension line that looks like a vaccination, in order.
spec fn warnings_for(source: Str, lines: [cards.Line]) -> [[u8]] {
  lines
    .filter(line => line.kind is :extension and fields.looks_like_vaccination(line.bytes))
    .map(line => "{messages.warning(source, line.number)}\n".bytes)
}

fn warn(source: Str, lines: [cards.Line]) -> Outcome {
  claim Stderr.write.calls.map(call => call.args.bytes) == warnings_for(source, lines)
  claim result == if has_lost_a_message() { :unexplained } else { :valid }

  var outcome = Outcome.valid
  for line in lines {
    invariant outcome == if has_lost_a_message() { :unexplained } else { :valid }

    if line.kind is :extension and fields.looks_like_vaccination(line.bytes) {
      outcome.worsen(complain(:valid, messages.warning(source, line.number)))
    }
  }

  outcome
}

// A valid card is reported on if anything is required, and otherwise written in its tidy form.
fn handle_card(source: Str, lines: [cards.Line], report_request: report.Request?) -> Outcome {
  claim if succeeds {
    result is not :unreadable | :misused | :bad_rules and io.write_stdout never failed
  }

  claim if succeeds { has_lost_a_message() == (result is :unexplained) }

  // The warnings go first, so that a run that's killed can't leave a card without them.
  claim before io.write_stdout(_) {
    Stderr.write.calls.map(call => call.args.bytes) == warnings_for(source, lines)
  }

  // Unless output is lost, a card is either written out or explained, and never both.
  claim if succeeds and report_request is none and cards.check(lines) returns valid {
    result == if has_lost_a_message() { :unexplained } else { :valid }
      and io.printed() == tidy.form_of(valid)
      and Stderr.write.calls.map(call => call.args.bytes) == warnings_for(source, lines)
  }

  // Whatever is required, the same cards are valid and get the same warnings.
  claim if succeeds and report_request is some(request) and cards.check(lines) returns valid {
    is_all_covered = every each in request.requirements { report.is_covered(valid, each) }
    of_report: Outcome = if is_all_covered { :valid } else { :uncovered }
    result == if has_lost_a_message() { :unexplained } else { of_report }
      and io.printed() == report.form_of(valid, request)
      and Stderr.write.calls.map(call => call.args.bytes) == warnings_for(source, lines)
  }

  claim if cards.check(lines) fails why {
    succeeds
      and result == if has_lost_a_message() { :unexplained } else { :rejected }
      and not io.write_stdout called
      and Stderr.write("{messages.explain(source, why)}\n") called
      and Stderr.write.calls.size == 1
  }

  card = cards.check(lines) catch rejection {
    return complain(:rejected, messages.explain(source, rejection))
  }

  var outcome = warn(source, lines)
  if report_request is some(request) {
    written = report.write(card, request)
    print(written.lines)
    if not written.is_all_covered { outcome.worsen(:uncovered) }
  } else {
    print(tidy.write(card))
  }

  outcome
}

// This edits the outcome, so that it isn't forgotten if a later read fails.
fn handle_cards(
  source: Str,
  take input: Input,
  report_request: report.Request?,
  edit outcome: Outcome,
) {
  // Each line that's read goes to the one splitter, and each card that it returns is handled.
  claim Splitter.new.calls.size == 1
  claim after io.Reader.read_until returned some(line) { Splitter.add(bytes: line) called }
  claim after Splitter.add returned some(card) { handle_card(lines: card) called }
  claim after Splitter.finish returned some(card) { handle_card(lines: card) called }
  claim if succeeds {
    last io.Reader.read_until returned none and Splitter.finish called
  }

  // A lost warning isn't recorded if its card is lost too, since that failure ends the run with 3.
  claim (fails OutputLost(_) and has_lost_a_message())
    or outcome.exit_code == max((old outcome).exit_code, outcome_of_cards().exit_code)
  claim if io.write_stdout failed { fails OutputLost(_) }

  var splitter = Splitter()
  while input.read_line() is some(line) {
    invariant outcome.exit_code == max((old outcome).exit_code, outcome_of_cards().exit_code)

    if splitter.add(line) is some(lines) {
      outcome.worsen(handle_card(source, lines, report_request))
    }
  }

  if splitter.finish() is some(lines) { outcome.worsen(handle_card(source, lines, report_request)) }
}

// Reads standard input if there's no path.
pub fn handle_input(path: Path?, report_request: report.Request?) -> Outcome {
  claim if succeeds and has_lost_a_message() { result is :unexplained }
  claim if succeeds and handle_card returned :uncovered { result is not :valid }
  claim if succeeds { io.write_stdout never failed }

  source = inputs.shown_name(path)
  var outcome = Outcome.valid
  handle_cards(source, inputs.open(path), report_request, edit outcome) catch Unreadable(why) {
    outcome.worsen(complain(:unreadable, messages.unreadable(source, why)))
  }

  outcome
}
