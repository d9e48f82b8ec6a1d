// The report on a valid card, which has a line for each requirement.

import ./cards { Card }
import ./dates { StatedDate }
import ./protection { Verdict }
import ./rules { Requirement }

data Dose { date: StatedDate, verdict: Verdict }

fn counts_for(name: Str, requirement: Requirement) -> Bool {
  name.equals_no_case_ascii(requirement.vaccine)
    or requirement.other_names.any(other => name.equals_no_case_ascii(other))
}

fn Dose.outranks(self, other: Dose) -> Bool {
  if @verdict != other.verdict { return Int(@verdict) < Int(other.verdict) }
  @date.first_day() > other.date.first_day()
}

// Returns none if the requirement has no dose.
fn deciding_dose(card: Card, requirement: Requirement) -> Dose? {
  var best: Dose? = none
  for vaccination in card.vaccinations {
    if not counts_for(vaccination.vaccine, requirement) { continue }
    date = vaccination.date
    dose = Dose { date, verdict: protection.judge(date, requirement, card.intake) }
    if best is not some(rival) or dose.outranks(rival) { best = dose }
  }

  best
}

fn line(card: Card, requirement: Requirement, deciding: Dose?) -> List<u8> {
  intake = StatedDate.day(card.intake).spelling()
  start = concat([card.animal, "\t", intake, "\t", requirement.vaccine, "\t"])
  dose = deciding else return concat([start, "missing\t-\n"])
  concat([start, dose.verdict.word, "\t", dose.date.spelling(), "\n"])
}

pub data Report { lines: List<u8>, is_all_covered: Bool }

pub fn write(card: Card, requirements: [Requirement]) -> Report {
  var lines = List<u8>(), is_all_covered = true
  for requirement in requirements {
    deciding = deciding_dose(card, requirement)
    lines.extend(line(card, requirement, deciding))
    if deciding?.verdict != :covered { is_all_covered = false }
  }

  Report { lines, is_all_covered }
}
