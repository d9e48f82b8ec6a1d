// The report on a valid card, which has a line for each requirement.

import time { Date }
import ./cards { Card }
import ./dates { StatedDate }
import ./expiry
import ./fields { Vaccination }
import ./protection { Verdict }
import ./rules { Requirement, Requirements }

// What the command line asks of a report.
pub data Request { requirements: Requirements, shows_expiry: Bool }

data Dose { date: StatedDate, verdict: Verdict }

spec fn is_dose(vaccination: Vaccination, requirement: Requirement) -> Bool {
  any name in [requirement.vaccine] + requirement.other_names {
    vaccination.vaccine.equals_no_case_ascii(name)
  }
}

// One of the animal's doses protects it at intake, whichever of its possible days it was given on.
pub spec fn is_covered(card: Card, requirement: Requirement) -> Bool {
  any vaccination in card.vaccinations {
    is_dose(vaccination, requirement)
      and protection.surely_protects(vaccination.date, requirement, card.intake)
  }
}

spec fn rank(verdict: Verdict) -> Int {
  match verdict {
    :covered => 1
    :unsure => 2
    :too_recent => 3
    :expired => 4
  }
}

// The dose at `at` has the first verdict that any earns, then begins latest, then comes first.
spec fn decides(
  given: [Vaccination],
  requirement: Requirement,
  intake: Date,
  at: Int,
  dose: Dose,
) -> Bool {
  chosen = given.get(at) else return false
  is_dose(chosen, requirement)
    and dose.date == chosen.date
    and dose.verdict == protection.verdict_on(chosen.date, requirement, intake)
    and every place, other in given {
      verdict = protection.verdict_on(other.date, requirement, intake)
      if is_dose(other, requirement) and rank(verdict) <= rank(dose.verdict) {
        verdict == dose.verdict
          and dates.is_on_or_before(other.date.first_day(), dose.date.first_day())
          and (other.date.first_day() != dose.date.first_day() or at <= place)
      }
    }
}

fn counts_for(name: Str, requirement: Requirement) -> Bool {
  name.equals_no_case_ascii(requirement.vaccine)
    or requirement.other_names.any(other => name.equals_no_case_ascii(other))
}

fn Dose.outranks(self, other: Dose) -> Bool {
  if @verdict != other.verdict { return Int(@verdict) < Int(other.verdict) }
  @date.first_day() > other.date.first_day()
}

// Returns none if the requirement has no dose.
fn deciding_dose(card: Card, requirement: Requirement) -> Dose? {
  claim never panics
  claim (result is not none) == any each in card.vaccinations { is_dose(each, requirement) }
  claim if result is some(dose) {
    any at in 0..card.vaccinations.size {
      decides(card.vaccinations, requirement, card.intake, at, dose)
    }
  }

  claim (result?.verdict == :covered) == is_covered(card, requirement)

  var best: Dose? = none
  spec var best_at = 0
  for at, vaccination in card.vaccinations {
    invariant match best {
      some(so_far) => decides(card.vaccinations[..at], requirement, card.intake, best_at, so_far)
      none => every each in card.vaccinations[..at] { not is_dose(each, requirement) }
    }

    if not counts_for(vaccination.vaccine, requirement) { continue }
    date = vaccination.date
    dose = Dose { date, verdict: protection.judge(date, requirement, card.intake) }
    if best is not some(rival) or dose.outranks(rival) {
      best = dose
      spec best_at = at
    }
  }

  best
}

spec fn finding_form(deciding: Dose?) -> [u8] {
  dose = deciding else return "missing\t-".bytes
  word = match dose.verdict {
    :covered => "covered"
    :unsure => "unsure"
    :too_recent => "too recent"
    :expired => "expired"
  }

  word.bytes + ['\t'] + dates.written_form(dose.date)
}

spec fn five_columns_form(card: Card, requirement: Requirement, deciding: Dose?) -> [u8] {
  card.animal.bytes
    + ['\t']
    + dates.written_form(:day(card.intake))
    + ['\t']
    + requirement.vaccine.bytes
    + ['\t']
    + finding_form(deciding)
}

spec fn expiry_form(card: Card, requirement: Requirement, deciding: Dose?) -> [u8] {
  dose = deciding else return ['-']
  end = expiry.of_dose(dose.date, requirement.months, card.intake) else return ['-']
  expiry.written_form(end)
}

spec fn line_form(
  card: Card,
  requirement: Requirement,
  deciding: Dose?,
  shows_expiry: Bool,
) -> [u8] {
  five_columns_form(card, requirement, deciding)
    + (if shows_expiry { ['\t'] + expiry_form(card, requirement, deciding) } else { [] })
    + ['\n']
}

// Every byte that's written for a card.
pub spec fn form_of(card: Card, request: Request) -> [u8] {
  request.requirements.flat_map(
    each => line_form(card, each, deciding_dose(card, each), request.shows_expiry)
  )
}

fn five_columns(card: Card, requirement: Requirement, deciding: Dose?) -> List<u8> {
  claim result == five_columns_form(card, requirement, deciding)

  intake = StatedDate.day(card.intake).spelling()
  start = concat([card.animal, "\t", intake, "\t", requirement.vaccine, "\t"])
  dose = deciding else return concat([start, "missing\t-"])
  concat([start, dose.verdict.word, "\t", dose.date.spelling()])
}

fn expiry_column(card: Card, requirement: Requirement, deciding: Dose?) -> List<u8> {
  claim result == expiry_form(card, requirement, deciding)

  dose = deciding else return ['-']
  end = expiry.of_dose(dose.date, requirement.months, card.intake) else return ['-']
  end.spelling()
}

pub data Report { lines: List<u8>, is_all_covered: Bool }

pub fn write(card: Card, request: Request) -> Report {
  claim result.lines == form_of(card, request)
  claim result.is_all_covered == every each in request.requirements { is_covered(card, each) }

  var lines = List<u8>(), is_all_covered = true
  for requirement in request.requirements {
    deciding = deciding_dose(card, requirement)
    lines.extend(five_columns(card, requirement, deciding))
    if request.shows_expiry {
      lines.push('\t')
      lines.extend(expiry_column(card, requirement, deciding))
    }

    lines.push('\n')
    if deciding?.verdict != :covered { is_all_covered = false }
  }

  Report { lines, is_all_covered }
}
