// A card is judged by the fields that a person sees on it, whatever else is in its bytes.
import ./cards
import ./screen

// Each of these gets a good card rejected.
table BadField   | name: Str     | value: Str {
  late           | "vaccination" | " rabies, 2027, year"
  no_such_day    | "Vaccination" | "rabies, 2025-02-29, day"
  another_intake | "INTAKE"      | " 2020-01-01"
  another_animal | "animal"      | " Bo"
}

// Each of these is a name of a kennel's own, however near it is to a familiar one.
table OwnName | written: Str {
  plain       | "diet"
  longer      | "vaccinations"
  two_words   | "intake notes"
  split       | "ani mal"
  accented    | "animalé"
  persian     | "واکسن\u{200c}ها"
  closing     | "end"
}

type Ghost = soft_hyphen | character(u16)

fn Ghost.bytes(self) -> List<u8> {
  match self {
    :soft_hyphen => screen.latin1_soft_hyphen
    :character(index) => screen.invisible[Int(index) % screen.invisible.size]
  }
}

table Padding | bytes: [u8] {
  nothing     | ""
  space       | " "
  tab         | "\t"
  wide        | "\u{3000}"
  latin1      | screen.latin1_no_break_space
}

// A way to write a name that doesn't change how it reads.
data Disguise { before: Padding, after: Padding, ghosts: List<(u8, Ghost)> }

fn Disguise.field(self, name: Str, value: [u8]) -> List<u8> {
  var pieces = name.chars.map(c => "{c}".into_bytes())
  pieces.insert(0, @before.bytes)
  pieces.push(@after.bytes)
  for (place, ghost) in @ghosts { pieces.insert(Int(place) % (pieces.size + 1), ghost.bytes()) }
  concat([pieces.join(""), ":", value])
}

fn card_with(third_line: [u8]) -> List<List<u8>> {
  [copy "animal: Rex".bytes, copy "intake: 2026-03-14".bytes, third_line, copy "end".bytes]
}

fn lines_blamed(lines: [List<u8>]) -> List<Int> {
  _ = cards.check(cards.numbered(lines)) catch rejection {
    return rejection.faults.map(fault => fault.line)
  }

  []
}

test "a bad field is refused however its name is disguised" (bad: BadField, disguise: Disguise) {
  expect lines_blamed(card_with(disguise.field(bad.name, bad.value))) == [3]
}

test "a late vaccination is refused with any invisible character, anywhere in its field's name" {
  for ghost in screen.invisible {
    for at in 0..="vaccination".size {
      line = "vaccination: rabies, 2027, year".bytes
      expect lines_blamed(card_with(concat([line[..at], ghost, line[at..]]))) == [3]
    }
  }
}

test "a kennel's own field keeps its invisible characters" (own: OwnName, disguise: Disguise) {
  line = disguise.field(own.written, " vaccination: rabies, 2027, year")
  expect cards.check(cards.numbered(card_with(line))).extensions == [line]
}

const good_card: List<Text> = [
  "animal: Rex",
  "intake: 2026-03-14",
  "vaccination: lepto, 2025, year",
  "diet: a: b",
  "end",
]

test "a bad field is refused after any line break, anywhere in a card" (
  bad: BadField,
  disguise: Disguise,
) {
  field = disguise.field(bad.name, bad.value)
  for line_break in screen.line_breaks {
    for at, line in good_card {
      for cut in 1..=line.size {
        var lines = good_card.map(each => copy each.bytes)
        lines[at] = concat([line[..cut], line_break, field])
        expect lines_blamed(lines).has(at + 1)
      }
    }
  }
}

test "a kennel's own field keeps its line breaks" (own: OwnName, disguise: Disguise) {
  for line_break in screen.line_breaks {
    rest = disguise.field(own.written, " fish")
    line = concat(["note: see", line_break, "intake", line_break, rest, line_break])
    expect cards.check(cards.numbered(card_with(line))).extensions == [line]
  }
}

test "a line break at either end of a field is just white space" {
  line_break = each(screen.line_breaks)
  expect lines_blamed(good_card.map(line => concat([line_break, line, line_break]))) == []
}
