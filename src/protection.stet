// Whether one dose protects an animal on the day of its intake.

import time { Date }
import ./dates { StatedDate }
import ./rules { Months, Requirement }

// A requirement gets the first of these that any of its doses earns.
pub table Verdict | word: Str {
  covered         | "covered"
  unsure          | "unsure"
  too_recent      | "too recent"
  expired         | "expired"
}

// This counts months, since the day on which a dose runs out may be past the last Date. A month
// that's too short needs no care: all of its days come before the one that it lacks.
fn lasts_until(given: Date, months: Months, day: Date) -> Bool {
  elapsed = given.year_month().months_until(day.year_month())
  elapsed < months or (elapsed == months and day.day <= given.day)
}

// A later dose lasts at least as long, so the first and last days that are past the wait decide.
pub fn judge(dose: StatedDate, requirement: Requirement, intake: Date) -> Verdict {
  require dose.may_be_on_or_before(intake)

  first = dose.first_day()
  last_possible = min(dose.last_day().day_number(), intake.day_number())
  last_in_effect = min(last_possible, intake.day_number() - requirement.wait)
  if last_in_effect < first.day_number() { return :too_recent }

  may_be_waiting = last_in_effect < last_possible
  if lasts_until(first, requirement.months, intake) and not may_be_waiting {
    :covered
  } else if lasts_until(Date.from_day_number(last_in_effect), requirement.months, intake) {
    :unsure
  } else if may_be_waiting {
    :too_recent
  } else {
    :expired
  }
}
