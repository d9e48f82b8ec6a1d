// The form in which valid cards are written.

import ./cards { Card }
import ./dates { StatedDate }
import ./fields { Vaccination }

spec fn vaccination_form(vaccination: Vaccination) -> [u8] {
  "vaccination: ".bytes
    + vaccination.vaccine.bytes
    + ", ".bytes
    + dates.written_form(vaccination.date)
    + ", ".bytes
    + dates.precision_word(vaccination.date).bytes
    + ['\n']
}

spec fn familiar_form(card: Card) -> [u8] {
  animal = "animal: ".bytes + card.animal.bytes + ['\n']
  intake = "intake: ".bytes + dates.written_form(:day(card.intake)) + ['\n']
  animal + intake + card.vaccinations.flat_map(vaccination => vaccination_form(vaccination))
}

// Every byte that's written for a card.
pub spec fn form_of(card: Card) -> [u8] {
  familiar_form(card) + card.extensions.flat_map(line => line + ['\n']) + "end\n\n".bytes
}

fn vaccination_line(vaccination: Vaccination) -> List<u8> {
  claim result == vaccination_form(vaccination)

  date = vaccination.date
  concat(["vaccination: {vaccination.vaccine}, ", date.spelling(), ", {date.precision().name}\n"])
}

fn familiar_fields(card: Card) -> List<u8> {
  claim result == familiar_form(card)

  var out =
    concat(["animal: {card.animal}\nintake: ", StatedDate.day(card.intake).spelling(), "\n"])
  for vaccination in card.vaccinations { out.extend(vaccination_line(vaccination)) }
  out
}

pub fn write(card: Card) -> List<u8> {
  claim result == form_of(card)

  var out = familiar_fields(card)
  for line in card.extensions {
    out.extend(line)
    out.push('\n')
  }

  out.extend("end\n\n")
  out
}
