// What can come of a run, and its exit code.

pub const output_lost_exit_code = 3

// A run exits with the highest code of all that happened in it.
pub table Outcome | exit_code: u8 {
  valid           | 0
  rejected        | 1
  uncovered       | 1
  unreadable      | 2
  misused         | 2
  bad_rules       | 2
  unexplained     | output_lost_exit_code
}

pub fn Outcome.worsen(edit self, other: Outcome) {
  if other.exit_code > @exit_code { self = other }
}
