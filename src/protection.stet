// Whether one dose protects an animal on the day of its intake.

import time { Date }
import ./dates { StatedDate }
import ./rules { Months, Requirement }

// A requirement gets the first of these that any of its doses earns.
pub table Verdict | word: Str {
  covered         | "covered"
  unsure          | "unsure"
  too_recent      | "too recent"
  expired         | "expired"
}

// The last day on which a dose protects, as YYYYMMDD. Its year may be past 9999.
pub spec fn expiry(given: Date, months: Int) -> Int {
  count = given.year * 12 + given.month - 1 + months
  (year, month) = (count / 12, count % 12 + 1)
  year * 10_000 + month * 100 + min(given.day, time.month_length(year, month))
}

spec fn has_run_out(given: Date, months: Int, day: Date) -> Bool {
  expiry(given, months) < day.year * 10_000 + day.month * 100 + day.day
}

spec fn is_waiting(given: Date, wait: Int, day: Date) -> Bool {
  time.epoch_day(day) - time.epoch_day(given) < wait
}

spec fn protects(given: Date, requirement: Requirement, day: Date) -> Bool {
  not is_waiting(given, requirement.wait, day) and not has_run_out(given, requirement.months, day)
}

pub spec fn is_possible(given: Date, dose: StatedDate, intake: Date) -> Bool {
  dates.covers(dose, given) and dates.is_on_or_before(given, intake)
}

pub spec fn surely_protects(dose: StatedDate, requirement: Requirement, intake: Date) -> Bool {
  every given: Date {
    if is_possible(given, dose, intake) { protects(given, requirement, intake) }
  }
}

spec fn may_protect(dose: StatedDate, requirement: Requirement, intake: Date) -> Bool {
  any given: Date {
    is_possible(given, dose, intake) and protects(given, requirement, intake)
  }
}

spec fn may_be_too_recent(dose: StatedDate, requirement: Requirement, intake: Date) -> Bool {
  any given: Date {
    is_possible(given, dose, intake) and is_waiting(given, requirement.wait, intake)
  }
}

pub spec fn verdict_on(dose: StatedDate, requirement: Requirement, intake: Date) -> Verdict {
  if surely_protects(dose, requirement, intake) {
    :covered
  } else if may_protect(dose, requirement, intake) {
    :unsure
  } else if may_be_too_recent(dose, requirement, intake) {
    :too_recent
  } else {
    :expired
  }
}

// This counts months, since the day on which a dose runs out may be past the last Date. A month
// that's too short needs no care: all of its days come before the one that it lacks.
fn lasts_until(given: Date, months: Months, day: Date) -> Bool {
  claim result == not has_run_out(given, months, day)

  elapsed = given.year_month().months_until(day.year_month())
  elapsed < months or (elapsed == months and day.day <= given.day)
}

// A later dose lasts at least as long, so the first and last days that are past the wait decide.
pub fn judge(dose: StatedDate, requirement: Requirement, intake: Date) -> Verdict {
  require dose.may_be_on_or_before(intake)
  claim never panics
  claim result == verdict_on(dose, requirement, intake)

  first = dose.first_day()
  last_possible = min(dose.last_day().day_number(), intake.day_number())
  last_in_effect = min(last_possible, intake.day_number() - requirement.wait)
  if last_in_effect < first.day_number() { return :too_recent }

  may_be_waiting = last_in_effect < last_possible
  if lasts_until(first, requirement.months, intake) and not may_be_waiting {
    :covered
  } else if lasts_until(Date.from_day_number(last_in_effect), requirement.months, intake) {
    :unsure
  } else if may_be_waiting {
    :too_recent
  } else {
    :expired
  }
}
