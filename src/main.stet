// cards [--require RULES [--until]] [FILE...]

import cli
import io
import ./handling { handle_input }
import ./inputs
import ./options
import ./outcomes { Outcome, output_lost_exit_code }
import ./output { complain, has_lost_a_message, print }
import ./report
import ./rules
import ./rules_file

// Prints the help or what's wrong with the command line. cli.report wouldn't say if that was lost.
fn show_usage(stop: cli.Error) -> Outcome {
  if stop.reason is not :help { return complain(:misused, "cards: {stop} (see --help)") }

  print(options.help_text(stop))
  :valid
}

fn run() -> Outcome {
  claim if succeeds and has_lost_a_message() { result is :unexplained }
  claim if succeeds and handling.handle_card returned :uncovered { result is not :valid }
  claim if succeeds { io.write_stdout never failed }

  asked = options.read() catch stop { return show_usage(stop) }

  var report_request: report.Request? = none
  if asked.rules is some(file) {
    requirements = rules_file.load(file.path()) catch unusable { return unusable.outcome }
    report_request = report.Request { requirements, shows_expiry: asked.shows_expiry }
  }

  if asked.files.is_empty() { return handle_input(none, report_request) }

  var outcome = Outcome.valid
  for file in asked.files { outcome.worsen(handle_input(file.path(), report_request)) }
  outcome
}

fn main() -> u8 {
  // A run never ends as usual if part of what it had to say was lost.
  claim if has_lost_a_message() { result == 3 }
  claim if io.write_stdout failed { result == 3 }
  claim if io.report called { result == 3 }  // It doesn't say whether its own line was lost.

  // Nor does it end with 0 if an animal in the report isn't covered.
  claim if handling.handle_card returned :uncovered { result != 0 }

  outcome = run() catch lost {
    return io.report(output_lost_exit_code, "cards: the output is incomplete: {lost.cause.reason}")
  }

  outcome.exit_code
}

// The rest are claims about the whole program, which have to be in main's file.

// With --require, no card is handled until its rules are read, and then it's by those. The report
// has a sixth column exactly when --until is given.
claim before handling.handle_card(_, _, report_request) {
  last options.read returned asked and match asked.rules {
    some(_) => last rules.parse returned requirements
      and report_request == report.Request { requirements, shows_expiry: asked.shows_expiry }
    none => report_request is none
  }
}

// Nothing is printed in a way that main's claims don't cover.
claim never uses Stdout except [io.write_stdout, cli.read]
claim before cli.read(_, _, _, _, prints_help) { not prints_help }
claim never uses Log except [Stderr.write, io.report]

// An input is only read once it's known not to be an ordinary file that output or messages go to.
claim never uses Stdin except [io.stdin, io.Reader.read_until, io.Reader.read_all]

claim never uses files except [
  io.open,
  io.stat,
  io.File.stat,
  io.File.reader,
  io.Reader.read_until,
  io.Reader.read_all,
]

claim before io.File.reader(file, _, _) { inputs.is_file_safe_to_read(file) }
claim before io.stdin() { inputs.is_stdin_safe_to_read() }
