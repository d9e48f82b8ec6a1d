fn explained(lines: [List<u8>]) -> Text {
  _ = cards.check(cards.numbered(lines)) catch rejection { return explain("in", rejection) }
  "accepted"
}

test "each mistake in a date is explained" {
  expect explained([
    "animal: K-1",
    "intake: 2026-03-14",
    "vaccination: rabies, 2026-04, month",
    "vaccination: rabies, 2025-02-29, day",
    "vaccination: rabies, 2025-02-01, month",
    "vaccination: rabies, 2025, month",
    "vaccination: rabies, 2025-2, month",
    "vaccination: rabies, 2025, week",
    "end",
  ]) == """
    in:1: rejected the card for "K-1"
    in:3:   the "rabies" vaccination of 2026-04 must have happened after intake on 2026-03-14
    in:4:   the vaccination date "2025-02-29" doesn't exist
    in:5:   the vaccination date "2025-02-01" has more detail than month precision (YYYY-MM)
    in:6:   the vaccination date "2025" has less detail than month precision (YYYY-MM)
    in:7:   the vaccination date "2025-2" isn't written as YYYY-MM
    in:8:   the precision is "week", but must be day, month or year
    """
}

test "each missing, repeated, malformed or hidden line is explained" {
  expect explained([
    "animal:",
    "animal: K-2",
    "hello",
    "vaccination: rabies 2025 year",
    "vaccination: , 2025, year",
    "vaccination: a\tb, 2025, year",
    concat(["vaccination: ", [u8(0xe9)], ", 2025, year"]),
    "vacci\u{ad}nation: rabies, 2025, year",
  ]) == """
    in:1: rejected a card
    in:1:   the animal's identity is blank
    in:1:   the card has no intake field
    in:2:   the card already has an animal field, on line 1
    in:3:   expected "NAME: VALUE" or "end"
    in:4:   expected "vaccination: VACCINE, DATE, PRECISION", with just two commas
    in:5:   the vaccine's name is blank
    in:6:   the name has a control character in it
    in:7:   this field isn't UTF-8 text
    in:8:   an invisible character or a stray line break hides a field here, so retype it
    in:8:   the input stops before the card's "end" line
    """
}

test "a card can't send escape codes to the terminal through a message" {
  expect explained(["animal: K-1", "intake: \u{1b}[2J", "end"]) == """
    in:1: rejected the card for "K-1"
    in:2:   the intake date "\u{fffd}[2J" isn't written as YYYY-MM-DD
    """
}

// The program writes a rejection to standard error as it is, with no escaping of its own.
test "no part of a field can put a control character in a message" (text: Text) {
  hostile = "\u{1b}\n\u{202e}{text}"
  message = explained([
    "animal: {each(text, hostile)}".bytes,
    "intake: {hostile}".bytes,
    "vaccination: {hostile}, 2025, year".bytes,
    "vaccination: rabies, {hostile}, year".bytes,
    "vaccination: rabies, 2025, {hostile}".bytes,
    "{hostile}".bytes,
  ])

  for line in message.split('\n') {
    expect line.starts_with("in:") and line.chars.all(c => not c.is_unsafe_to_print())
  }
}
