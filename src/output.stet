// Writing to standard output and standard error, so that no loss goes unnoticed.

import io
import ./outcomes { Outcome }

// An input that can't be read is skipped, but this ends the run.
pub data OutputLost { cause: io.Error }

pub fn print(bytes: [u8]) {
  io.write_stdout(bytes) catch cause { fail OutputLost { cause } }
}

// Says what went wrong. If that can't be written the run goes on, for the sake of the valid cards.
// This isn't io.print_error, which ignores a failure. Nothing is escaped here.
pub fn complain(outcome: Outcome, message: Str) -> Outcome {
  if Stderr.write("{message}\n") is :done { outcome } else { :unexplained }
}

pub spec fn has_lost_a_message() -> Bool { Stderr.write returned :failed(_) }
