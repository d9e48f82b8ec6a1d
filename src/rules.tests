import ./screen

const rabies = Requirement { vaccine: "rabies", months: 36, wait: 21 }

fn bad_lines_of(file: [u8]) -> List<(Int, Mistake)> {
  _ = parse(file) catch :bad_lines(lines) { return lines.map(line => (line.number, line.mistake)) }
  []
}

test "each line is a requirement, and one name may count for several" {
  expect parse("rabies, 36, 21\nDistemper, 120, 90, DHPP, DA PP\nparvo,1,0,DHPP,rabies") == [
    rabies,
    Requirement { vaccine: "Distemper", months: 120, wait: 90, other_names: ["DHPP", "DA PP"] },
    Requirement { vaccine: "parvo", months: 1, wait: 0, other_names: ["DHPP", "rabies"] },
  ]
}

test "spaces, CR LF, a leading byte-order mark, blank lines and comments are ignored" {
  expect parse(
    each(
      "\u{feff} rabies ,\t36\u{a0},21\r\n",
      "\u{feff}# lepto, 12, 0\n\n \u{3000}\r\n\u{a0} #\nrabies, 036, 0000000000000000000000021\n",
    )
  ) == [rabies]
  expect parse(concat(["# caf", [u8(0xe9)], "\nrabies, 36, 21"])) == [rabies]
}

test "a comment is bad if anything but spaces follows a stray line break" {
  line_break = each(screen.line_breaks)
  start = each<List<u8>>([], copy " new\r ".bytes, [0xe9], [0xe2, 0x80], [0xf0])
  for rest in ["lepto, 12, 0", " \tx \r", "# more", "\u{200b}", "\u{feff}", "\u{0}"] {
    expect bad_lines_of(concat(["rabies, 36, 21\n #", start, line_break, rest]))
      == [(2, :broken_comment)]
  }

  expect bad_lines_of(concat(["\u{feff}#", start, line_break, screen.latin1_no_break_space]))
    == [(1, :broken_comment)]
}

test "a comment may have line breaks before its #, and among the spaces at its end" {
  line_break = each(screen.line_breaks)
  end = each("", "\r", " \t\u{3000}\u{2028} \r")
  comment = concat([line_break, " # caf", [u8(0xe9)], line_break, end])
  expect parse(concat([comment, "\n ", line_break, " \nrabies, 36, 21"])) == [rabies]
}

test "a comment has the same line breaks as a card" {
  singles = List.filled_by(256, code => concat([[u8(code)]]))
  characters = List.filled_by(0x2100, code => "{Char.of(u32(code)) else ' '}".into_bytes())
  for middle in (singles + characters).filter(bytes => bytes != "\n") {
    is_hiding = fields.kind_of(concat(["note: a", middle, "animal: Bo"])) is :disguised
    expect bad_lines_of(concat(["# a", middle, "b, 1, 1\nc, 1, 1"])).is_empty() == not is_hiding
  }
}

test "a bad comment is one bad line among the others, and requires nothing" {
  expect bad_lines_of("#\ra, 1, 1\rb, 1, 1\nc, 0, 1\n#\ra, 1, 1\na, 1, 1")
    == [(1, :broken_comment), (2, :bad_months("0")), (3, :broken_comment)]
}

test "a file needs a requirement" {
  expect parse(each("", "\u{feff}", "# nothing yet\n\n")) fails :no_requirement
}

test "the months and the wait are in range, and in digits alone" {
  odd = each("", "+1", "-0", "1.0", "1 2", "1_0", "0x1", "１", "7 #1", "18446744073709551617")
  for months in ["0", "121", odd] {
    expect bad_lines_of("rabies, {months}, 21") == [(1, :bad_months(months))]
  }

  for wait in ["-1", "91", odd] {
    expect bad_lines_of("rabies, 36, {wait}") == [(1, :bad_wait(wait))]
  }
}

test "every bad line is found, by its number in the file" {
  lines = "# rules\na, 1\n, 1, 1\nb, 1, 1,\n\nc, 1, 1\nd\te, 1, 1\nf, 1, 1, \u{200b}\n"
  expect bad_lines_of(concat([lines, [u8(0xe9)], ", 1, 1\n\u{200b}"])) == [
    (2, :too_few_parts),
    (3, :bad_name(:no_vaccine)),
    (4, :bad_name(:no_vaccine)),
    (7, :bad_name(:control_character)),
    (8, :bad_name(:no_vaccine)),
    (9, :not_utf8),
    (10, :too_few_parts),
  ]
}

test "a vaccine can't be repeated, in any case of A to Z, even from a bad line" {
  expect bad_lines_of("rabies, 36, 21\n RABIES ,12, 0\nRabies, 36, 21")
    == [(2, :repeated(1)), (3, :repeated(1))]
  expect bad_lines_of("lepto, 0, 7\nlepto, 12, 7") == [(1, :bad_months("0")), (2, :repeated(1))]
  expect parse("é, 1, 1\nÉ, 1, 1\né é, 1, 1\né  é, 1, 1").size == 4
}

fn is_misleading(name: Str) -> Bool {
  name.chars.all(c => c is '0'..='9')
    or name.chars.has('\u{feff}')
    or name.count("#") > "0123456789".chars.map(digit => name.count("#{digit}")).sum()
}

test "another name is allowed exactly when a card could give it, unless it's misleading" (
  start: List<u8>,
  end: Text,
) {
  middle = each("", " ", "\u{200b}", "\u{feff}", "\rintake:", "\u{2028}intake:", "\u{202e}")
  name = concat([start, middle, end]).filter(byte => byte is not ',' | '\n')
  line = concat(["vaccination:", name, ", 2025, year"])
  on_card: List<Text> = [fields.read_vaccination(line).vaccine] catch _ { [] }
  in_rules = parse(concat(["a, 1, 1,", name]))[0].other_names catch _ { [] }
  expect in_rules == on_card.filter(each => not is_misleading(each))
  expect in_rules.all(each => fields.kind_of("vaccination: {each}, 2025, year") == :vaccination)
}

// Each of these will do for a vaccine or for one of its other names.
table Name    | written: Str {
  word        | "rabies"
  phrase      | "Kennel Cough"
  with_digits | "5-in-1"
  two_numbers | "12 0"
  signed      | "+7"
  wide_digits | "１２"
  numbered    | "DHPP #2"
}

type Vaccine = named(Name) | number(u8)
type FewNames = List<Name> where it.size <= 5
data Rule { vaccine: Vaccine, months: Months, wait: Wait, others: FewNames }

fn Rule.requirement(self) -> Requirement {
  vaccine: Text = match @vaccine {
    :named(name) => name.written
    :number(number) => "{number}"
  }

  Requirement {
    vaccine,
    months: @months,
    wait: @wait,
    other_names: @others.map(name => "{name.written}"),
  }
}

fn Rule.line(self) -> Text {
  others = @others.map(name => ", {name.written}").join("")
  "{@requirement().vaccine}, {@months}, {@wait}{others}"
}

test "two good lines make a bad one, however they run together" (first: Rule, second: Rule) {
  expect parse(first.line()) == [first.requirement()]

  for gap in screen.line_breaks + ["", " "] {
    for joint in ["{gap}", ",{gap}", "{gap},"] {
      expect parse("{first.line()}{joint}{second.line()}") fails :bad_lines(_)
    }
  }
}

test "a vaccine may be all digits, but another name for it may not" {
  digits = each("0", "007", "121", "18446744073709551617")
  expect bad_lines_of("{digits}, 1, 1\na, 1, 1, b,\u{a0}{digits}\r, c")
    == [(2, :all_digits(digits))]
}

test "a stray line break beside a comma is a space" {
  line_break = each(screen.line_breaks)
  expect parse("rabies,{line_break}36, 21{line_break},{line_break}Rabisin")
    == [Requirement { ..rabies, other_names: ["Rabisin"] }]
}

fn inserted(chars: [Char], at: Int, extra: Str) -> Text {
  var pieces = chars.map(c => "{c}")
  pieces.insert(at, extra)
  pieces.join("")
}

test "a remark anywhere in a good line makes it bad, and never joins a name" (
  rule: Rule,
  remark: Text,
) {
  line = rule.line().char_list()
  start = each(" #", "# ", "##2", " #2#", "#２", "#\u{200b}2", ",\r#")
  rest = remark.replace("\n", " ").trim_start_chars(ascii_set("0123456789"))
  for at in 1..=line.size {
    if line.get(at) is none | some(',' | ' ') {
      expect bad_lines_of(inserted(line, at, start + rest)).map(bad => bad.0) == [1]
    }
  }
}

test "a byte-order mark anywhere in a good file makes its line bad, or changes nothing" (
  rule: Rule,
) {
  file = "{rule.line()}\n # ours\n other, 1, 1\r\n"
  chars = file.char_list()
  for at in 0..=chars.size {
    marked = inserted(chars, at, "\u{feff}")
    number = chars[..at].count(c => c == '\n') + 1
    is_in_comment = number == 2 and not chars[at..].has('#')
    if at == 0 or is_in_comment {
      expect parse(marked) == parse(file)
    } else {
      expect bad_lines_of(marked).map(bad => bad.0) == [number]
    }
  }
}

test "a stray # or byte-order mark is named, and not the part that it spoils" {
  for line in ["a, 7 # days, 21", "a, 12, 7 # days", "a #", "a, 1, 1, b #\r"] {
    expect bad_lines_of(line) == [(1, :stray_hash)]
  }

  for line in ["", "# theirs", "a, 1, 1"] {
    expect bad_lines_of("b, 1, 1\n\u{feff}{line}") == [(2, :stray_byte_order_mark)]
    expect bad_lines_of("\u{feff}\u{feff}{line}") == [(1, :stray_byte_order_mark)]
  }
}
