// The form in which valid cards are written.

import ./cards { Card }
import ./dates { StatedDate }
import ./fields { Vaccination }

fn vaccination_line(vaccination: Vaccination) -> List<u8> {
  date = vaccination.date
  concat(["vaccination: {vaccination.vaccine}, ", date.spelling(), ", {date.precision().name}\n"])
}

fn familiar_fields(card: Card) -> List<u8> {
  var out =
    concat(["animal: {card.animal}\nintake: ", StatedDate.day(card.intake).spelling(), "\n"])
  for vaccination in card.vaccinations { out.extend(vaccination_line(vaccination)) }
  out
}

pub fn write(card: Card) -> List<u8> {
  claim result
    == familiar_fields(card) + card.extensions.flat_map(line => line + ['\n']) + "end\n\n".bytes

  var out = familiar_fields(card)
  for line in card.extensions {
    out.extend(line)
    out.push('\n')
  }

  out.extend("end\n\n")
  out
}
